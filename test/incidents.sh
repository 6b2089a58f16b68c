#!/bin/sh
# Finds the incidents of a large day, minute by minute, with the built program, $PROGRAM.
set -eu

python3 "$(dirname "$0")/make_day.py" | "$PROGRAM" --incidents 1 --top 2 > out
sed -n '/^INCIDENTS/,/^$/p' out > found
diff - found <<END
INCIDENTS
microsoft, blocked sender, provider-wide (2,000 customers), over
    2027-01-07T09:00:00.000Z to 2027-01-07T11:00:00.000Z
    60,000 of 60,000 (100.0%): 60,000 bounced, 0 expired, 0 waiting, 0 delayed
    60,000 pairs: 550 5.7.1 Client <ip> is blocklisted
p0.example, bad address, unclear (c0), open
    2027-01-07T00:00:00.000Z to 2027-01-07T00:01:00.000Z
    5 of 5 (100.0%): 5 bounced, 0 expired, 0 waiting, 0 delayed
    5 pairs: 550 5.1.1 User unknown
... and 99,999 more

END
