"""Prints a day of two million pairs, 2,000 customers and 20,000 providers.

Microsoft blocks everyone from 09:00 to 11:00. There are also 100,000 incidents of five pairs, which
stay open, and a thin spread of mail that gives their providers something in most minutes.
"""
import sys

BLOCKED = "bounced,550 5.7.1 Client 192.0.2.7 is blocklisted"


def pairs():
    for minute in range(1440):
        ending = BLOCKED if 540 <= minute < 660 else "sent,"
        for at in range(500):
            yield minute, "outlook.com", (minute * 500 + at) % 2000, ending
    for at in range(100_000):
        for _ in range(5):
            yield at // 100, f"p{at % 100}.example", at // 100, "bounced,550 5.1.1 User unknown"
    for at in range(780_000):
        provider = at // 2 % (100 if at % 2 else 19_999)
        yield at * 1440 // 780_000, f"p{provider}.example", 1000 + at % 997, "sent,"


print("time,message_id,recipient,customer,status,reply")
sys.stdout.writelines(
    f"2027-01-07T{minute // 60:02}:{minute % 60:02}:00Z,m{number},ann@{domain},c{customer},{ending}\n"
    for number, (minute, domain, customer, ending) in enumerate(pairs()))
