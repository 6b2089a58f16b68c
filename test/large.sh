#!/bin/sh
# Runs large and awkward logs through the built program, $PROGRAM. It runs in an empty folder.
set -eu
here=$(dirname "$0")
header=time,message_id,recipient,customer,status,reply

# A million pairs. Each cause's total has to be the one that the log was made with.
python3 "$here/make_log.py" 1000000 2> expected | "$PROGRAM" > out
grep -q 'for 1,000,000 message and recipient pairs' out
sed -n '/^TROUBLE BY CAUSE/,/^$/p' out | sed -nE 's/^([a-z ]*[a-z]) +([0-9,]+) .*/\1 \2/p' > found
diff expected found
grep -Eq '^provider-wide +microsoft +blocked sender' out
grep -Eq '^one customer +google +bad address +birch' out
if grep -Eq '@|(ann|bob|carla|dmitri|eve)[0-9]' out; then echo 'a recipient was printed'; exit 1; fi

# Every reply has a word of its own, which only learning can mask.
{
  echo $header
  seq 200000 | tr 0-9 g-p |
    sed 's/.*/2027-01-07T09:00:00Z,&,ann@x.example,acme,bounced,550 list x& is on hold/'
} | "$PROGRAM" --known seen --remember > out
grep -q '200,000 pairs, 200,000 refusals' out
[ "$(sed 1d seen)" = '550 list <*> is on hold' ]

# Replies of megabytes, each made of one awkward piece.
python3 - > long.csv <<END
print("$header")
pieces = ["@", "a@", ":", "=", ".", "ann ", "5.1.1;", "550-", "user ", '""@', "\n", "%3Cann", "a&#64;"]
for at, piece in enumerate(pieces):
    print(f'2027-01-07T09:00:00Z,m{at},ann@x.example,acme,bounced,"{piece * 1000000}"')
END
"$PROGRAM" long.csv > out
grep -q '^13 attempts' out

# The same for escapes, quoted codes and numeric names, and for recipients of megabytes.
python3 - > long.csv <<'END'
print("time,message_id,recipient,customer,status,reply")
pieces = ["\\n", "\\r\\n", "\\nancy", "'421 ", "'", "550:", "1.", "1 ", "5.1.1 1.2.3.4 "]
for at, piece in enumerate(pieces):
    for name in ["nancy", "1"]:
        print(f'2027-01-07T09:00:00Z,m{at},{name}@x.example,acme,bounced,"5.1.1 {piece * 300000}"')
for piece in ["(", "()", '\\""', "@"]:
    print(f'2027-01-07T09:00:00Z,m,"a@b ""{piece * 1000000} (c) d@x.example",acme,delivered,ok')
END
"$PROGRAM" long.csv > out
grep -q '^22 attempts' out

# One recipient, logged with names of megabytes.
python3 - > long.csv <<'END'
print("time,message_id,recipient,customer,status,reply")
for piece in ["(", " (", ")", "()", "\\", "\\(", '\\""', '""', "<", " "]:
    for form in ["a@x.example ({} (b))", "{} <a@x.example>"]:
        print(f'2027-01-07T09:00:00Z,m,"{form.format(piece * 1000000)}",acme,delivered,ok')
END
"$PROGRAM" long.csv > out
grep -q '^20 attempts for 1 message' out

# Replies that cite hundreds of thousands of sections.
python3 - > long.csv <<END
print("$header")
for at, piece in enumerate(["section 5.1.1 ", "sec. 5.2.2, ", "RFC 822 5.1.3;"]):
    print(f'2027-01-07T09:00:00Z,m{at},ann@x.example,acme,bounced,"{piece * 200000}"')
END
"$PROGRAM" long.csv > out
[ "$(grep -c '^    no code or phrase gives a cause' out)" -eq 3 ]
