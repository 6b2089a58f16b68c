"""Prints a made-up log of PAIRS message and recipient pairs, which is the same each time.

Microsoft blocks everyone's mail, birch has a stale list, and Yahoo slows everyone down.
The counts that a digest should find go to standard error.
"""
import collections
import csv
import random
import sys

CUSTOMERS = ["acme", "birch", "cobalt", "dune"]
DOMAINS = ["gmail.com", "outlook.com", "yahoo.com"]
NAMES = ["ann", "bob", "carla", "dmitri", "eve"]

NO_USER = ("550-5.1.1 The email account that you tried to reach does\n"
           "550 5.1.1 not exist: <{to}> {id} - gsmtp")
FULL = "452 4.2.2 <{to}>: mailbox is full"
SLOW = "421 4.7.0 [TSS04] Messages from {ip} temporarily deferred due to unexpected volume"
BLOCKED = "550 5.7.1 Messages from [{ip}] weren't sent. Your network is on our block list (S3150)"
DISGUISED = "550 5.1.1 <news@{customer}.example>: Sender address rejected: User unknown"
ON_HOLD = "554 Mail from {customer} is on hold, see https://help.example/{id}"


def history(rng, customer, domain):
    """Returns a pair's cause, if it had trouble, and each attempt's status and reply."""
    delivery = [("delivered", "250 2.0.0 OK {id}")]
    if domain == "outlook.com" and rng.random() < 0.5:
        return "blocked sender", [("bounced", BLOCKED)]
    if domain == "yahoo.com" and rng.random() < 0.4:
        return "slowdown", [("deferred", SLOW)] * rng.randint(1, 3) + delivery
    if rng.random() < (0.4 if (customer, domain) == ("birch", "gmail.com") else 0.01):
        return "bad address", [("bounced", NO_USER)]
    if rng.random() < 0.02:
        return "full mailbox", [("deferred", FULL)] * 2 + rng.choice([[], [("expired", "")]])
    if rng.random() < 0.06:
        return "unclassified", [("bounced", rng.choice([DISGUISED, ON_HOLD, ON_HOLD]))]
    return None, delivery


def main(pairs):
    rng = random.Random(1)
    causes = collections.Counter()
    out = csv.writer(sys.stdout, lineterminator="\n")
    out.writerow(["time", "message_id", "recipient", "customer", "status", "reply"])
    for number in range(pairs):
        customer, domain = rng.choice(CUSTOMERS), rng.choice(DOMAINS)
        to = f"{rng.choice(NAMES)}{number}@{domain}"
        cause, attempts = history(rng, customer, domain)
        causes[cause] += 1
        for retry, (status, reply) in enumerate(attempts):
            text = reply.format(to=to, customer=customer, id=f"q{rng.getrandbits(32):x}7",
                                ip=f"192.0.2.{rng.randrange(256)}")
            time = f"2027-01-07T{9 + retry:02}:{number * 60 // pairs:02}:00Z"
            out.writerow([time, f"m{number}", to, customer, status, text])
    for cause, count in causes.most_common():
        if cause:
            print(f"{cause} {count:,}", file=sys.stderr)


main(int(sys.argv[1]))
