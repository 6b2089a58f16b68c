Bounce reason digest, 2027-01-07T09:00:00.000Z to 2027-01-07T12:59:00.000Z
469 attempts for 360 message and recipient pairs

FINAL OUTCOMES
outcome    pairs  share
delivered    209  58.1%
delayed       52  14.4%
waiting        2   0.6%
bounced       96  26.7%
expired        1   0.3%

TROUBLE BY CAUSE
cause           pairs  share  bounced  expired  waiting  delayed
blocked sender     60  39.7%       60        0        0        0
slowdown           52  34.4%        0        0        0       52
unclassified       22  14.6%       22        0        0        0
bad address        14   9.3%       14        0        0        0
full mailbox        3   2.0%        0        1        2        0

WHOSE PROBLEM
scope          provider   cause           who          their pairs        others' pairs
provider-wide  microsoft  blocked sender  4 customers  60 of 121 (49.6%)  -
provider-wide  yahoo      slowdown        4 customers  52 of 132 (39.4%)  -
one customer   google     bad address     birch        14 of 32 (43.8%)   0 of 75 (0.0%)
unclear        google     unclassified    cobalt       6 of 31 (19.4%)    5 of 76 (6.6%)

TROUBLE BY PROVIDER
provider   pairs  trouble   rate  bad address  full mailbox  slowdown  blocked sender  unclassified
microsoft    121       66  54.5%            0             1         0              60             5
yahoo        132       60  45.5%            0             2        52               0             6
google       107       25  23.4%           14             0         0               0            11

TROUBLE BY CUSTOMER
customer  pairs  trouble   rate  bad address  full mailbox  slowdown  blocked sender  unclassified
birch       100       47  47.0%           14             0        12              18             3
cobalt       97       43  44.3%            0             2        11              19            11
acme         79       31  39.2%            0             1        17               9             4
dune         84       30  35.7%            0             0        12              14             4

NEW TEMPLATES
not checked: name a file of known templates with --known

CLASSIFIED TEMPLATES
550 5.7.1 Messages from [<ip>] weren't sent. Your network is on our block list (<id>)
    blocked sender, by 5.7.1, "block list"
    60 pairs, 60 refusals, first at 2027-01-07T09:01:00.000Z
    example: 550 5.7.1 Messages from [192.0.2.180] weren't sent. Your network is on our block list (S3150)
421 4.7.0 [<id>] Messages from <ip> temporarily deferred due to unexpected volume
    slowdown, by "unexpected volume"
    52 pairs, 105 refusals, first at 2027-01-07T09:00:00.000Z
    example: 421 4.7.0 [TSS04] Messages from 192.0.2.216 temporarily deferred due to unexpected volume
550 5.1.1 The email account that you tried to reach does not exist: <recipient> <id> - gsmtp
    bad address, by 5.1.1, "tried to reach does not exist"
    14 pairs, 14 refusals, first at 2027-01-07T09:01:00.000Z
    example: 550 5.1.1 The email account that you tried to reach does not exist: <recipient> q326324d7 - gsmtp
452 4.2.2 <recipient>: mailbox is full
    full mailbox, by 4.2.2, "mailbox is full"
    3 pairs, 6 refusals, first at 2027-01-07T09:07:00.000Z

UNCLASSIFIED TEMPLATES
554 Mail from <*> is on hold, see <url>
    no code or phrase gives a cause
    13 pairs, 13 refusals, first at 2027-01-07T09:00:00.000Z
    example: 554 Mail from cobalt is on hold, see https://help.example/q8a9a021e7
550 5.1.1 <address>: Sender address rejected: User unknown
    conflicting evidence: 5.1.1 says bad address; "sender address rejected" says blocked sender; "user unknown" says bad address; "sender" may be about the sender; another address may be about the sender
    9 pairs, 9 refusals, first at 2027-01-07T09:05:00.000Z
(no reply)
    no code or phrase gives a cause
    0 pairs, 1 refusal, first at 2027-01-07T11:07:00.000Z
