#!/bin/sh
# Runs large and awkward logs through --ids of the built program, $PROGRAM.
set -eu
header=time,message_id,recipient,customer,status,reply

# One message to half a million people, all refused in one second. Its id names the last of them.
{
  echo $header
  seq 500000 | sed 's/.*/2027-01-07T09:00:00Z,<c.r500000@x.example>,r&@x.example,acme,bounced,550 no/'
} | "$PROGRAM" --ids > out
grep -qx '    message: <c.<recipient>>' out

# 50,000 templates, each with an id of its own.
{
  echo $header
  seq 50000 | tr 0-9 g-p | sed 's/.*/2027-01-07T09:00:00Z,<&@m.example>,ann@x.example,acme,bounced,550 x&/'
} | "$PROGRAM" --ids --top 50000 > out
sed -n 's/^550 x//p' out > expected
sed -n 's/^    message: <\(.*\)@m.example>$/\1/p' out > found
[ "$(wc -l < found)" -eq 50000 ]
diff expected found

# Ids of megabytes, each made of one awkward piece.
python3 - > long.csv <<END
print("$header")
for at, piece in enumerate(["@", "=", "%40", "ann@", "@x.example", "ann@x.example", "\x1b"]):
    print(f"2027-01-07T09:00:00Z,{piece * 500000},ann@x.example,acme,bounced,55{at} no")
END
"$PROGRAM" --ids long.csv > out
[ "$(grep -c '^    message: ' out)" -eq 7 ]
if grep -q 'ann@x.example' out; then echo 'a recipient was printed'; exit 1; fi
