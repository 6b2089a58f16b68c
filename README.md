# bounce-digest

Every mail server words its refusals differently, and a deliverability team sees millions of them.
This command reads the team's logs of delivery attempts, and prints a short digest. The digest says
how much mail had trouble, why, and whether that's one customer's problem or a whole provider's.

## What it reads
A log is a CSV file with one row for each attempt to deliver a message to a recipient:

    time,message_id,recipient,customer,status,reply
    2027-01-07T09:00:00Z,m1,ann@yahoo.com,acme,deferred,421 Too many connections from 192.0.2.7
    2027-01-07T09:30:00Z,m1,ann@yahoo.com,acme,delivered,250 OK
    2027-01-07T09:00:00Z,m1,bob@yahoo.com,acme,deferred,421 Too many connections from 192.0.2.9
    2027-01-07T09:05:00Z,m2,eve@gmail.com,birch,bounced,550 5.1.1 <eve@gmail.com>: User unknown

The *customer* is who sent the message, and the *provider* is who receives it, such as Yahoo.

A *pair* is one message and one of its recipients, however many attempts it took. The totals count
pairs. These four rows are three pairs, since m1 was tried twice for ann.

A *template* is a refusal's wording, with the parts that vary masked. These three refusals have two
templates: `421 Too many connections from <ip>` and `550 5.1.1 <recipient>: User unknown`.

Each template has a *cause*, which is a bad address, a full mailbox, a slowdown or a blocked sender.
If its evidence is missing or conflicts, it's left *unclassified*.

## Running it
Build the command, and give it one or more logs:

    stet release -o out/bounce-digest
    out/bounce-digest examples/attempts.csv

That prints [examples/digest.txt](examples/digest.txt). It ranks the causes, totals them by provider
and by customer, and lists the commonest templates. It also says whose problem the trouble is:

    WHOSE PROBLEM
    scope          provider   cause           who          their pairs        others' pairs
    provider-wide  microsoft  blocked sender  4 customers  60 of 121 (49.6%)  -
    provider-wide  yahoo      slowdown        4 customers  52 of 132 (39.4%)  -
    one customer   google     bad address     birch        14 of 32 (43.8%)   0 of 75 (0.0%)
    unclear        google     unclassified    cobalt       6 of 31 (19.4%)    5 of 76 (6.6%)

Here Microsoft is blocking everyone's mail, but the bad addresses at Google are birch's alone.

That table averages the whole log. To see when trouble began, what's behind it and whether it's
over, ask for *incidents*:

    out/bounce-digest --incidents 30 --top 1 examples/attempts.csv

This judges each 30 minutes of mail separately, and adds a section:

    INCIDENTS
    microsoft, blocked sender, provider-wide (4 customers), open
        2027-01-07T09:00:00.000Z to 2027-01-07T10:00:00.000Z
        60 of 121 (49.6%): 60 bounced, 0 expired, 0 waiting, 0 delayed
        60 pairs: 550 5.7.1 Messages from [<ip>] weren't sent. Your network is on our block list (<id>)
    ... and 4 more

To find a template's example in your logs, ask for ids:

    out/bounce-digest --ids examples/attempts.csv

In the lists of templates, each then ends with the `message_id` of the row that gave its example:

    550 5.7.1 Messages from [<ip>] weren't sent. Your network is on our block list (<id>)
        blocked sender, by 5.7.1, "block list"
        60 pairs, 60 refusals, first at 2027-01-07T09:01:00.000Z
        example: 550 5.7.1 Messages from [192.0.2.180] weren't sent. Your network is on our block list (S3150)
        message: m10

An id is shown as the log has it, unless it holds the address of one of that message's recipients.
Then the address is masked, so search for the rest: `<c42.ann@x.example>` is `<c42.<recipient>>`.

To see which templates are new since earlier runs, keep a file of the known ones:

    out/bounce-digest --known known.txt --remember examples/attempts.csv

The first run lists every template under NEW TEMPLATES, and a second run lists none.

| Option | What it does |
|-|-|
| `--rules FILE` | Uses the team's phrase rules and provider groups. They replace [default.rules](default.rules), which explains the format, so start from a copy of it. |
| `--known FILE` | Reads the templates seen before, and shows any other as new. |
| `--remember` | Adds this run's templates to that file, and creates it if need be. NEW TEMPLATES then lists every new one, whatever `--top` says. |
| `--threshold N` | Sets the percentage of a customer's pairs at which it's affected. The default is 10. |
| `--top N` | Sets how many entries each list shows. The default is 10. |
| `--incidents MINUTES` | Shows incidents, judging the mail in windows of that length. It has to divide 1,440. |
| `--ids` | Shows the id of the message behind each template's example. |

If you name no log, it reads standard input. It exits with 0 for a full digest, 1 for one that left
out bad rows, 2 if it couldn't use an option or a file, and 3 if it couldn't write.

Four million attempts take about 400 MB, and 5 to 20 seconds, depending on the machine and on how many
were refused. With `--incidents 1`, a day of two million pairs at 20,000 providers takes about 5
seconds and up to 850 MB.

## The log's columns
A log needs its header row. Columns and rows may be in any order, and a pair's retries may be spread
over several logs.

| Column | What it holds |
|-|-|
| `time` | The time of the attempt, such as `2027-01-07T09:30:00Z`, with any offset. |
| `message_id` | The message's id, which is the same in each retry. |
| `recipient` | The address that it was sent to. |
| `customer` | Who sent it. |
| `status` | `delivered` (or `sent`), `deferred`, `bounced` or `expired`. |
| `reply` | What the server said, with its codes. It may be empty, or span lines. `\n`, `\r` and `\t` count as white space, unless the letter starts the recipient's name. |
| `provider` | Who received it. This is optional, and defaults to the recipient's domain or that domain's group. |

A recipient may be an address alone, or be in one of these forms, which give the same answers:
`<ann@x.example>`, `Ann Lee <ann@x.example>`, `ann@x.example (Ann Lee)` or `rfc822;ann@x.example`.
Its *bare name* is the part before the `@`, which is masked in a reply too.

A row is for one recipient. If its `recipient` has an `@` on each side of a comma or a semicolon,
leaving aside all that's in double quotes or parentheses, it's a bad row.

## How it decides

### Outcomes
A pair's latest status other than `deferred` is its outcome. With only deferrals it's *waiting*, and
if it was delivered but also refused, it's *delayed*.

A pair's trouble is blamed on its latest bounce, or else its latest refusal. An expiry that gives no
reason leaves the blame with the deferral before it.

### Causes
Status codes such as 5.1.1 and the rules' phrases are evidence. If they name two causes, the template
is unclassified. So is a bad address with any hint of the sender: a policy code (x.7.x), a word such
as "sender" or "blocked", or an address other than the recipient's.

A reply whose own three-digit code starts with 4 is temporary. It's a bad address only if a status
code and a phrase both say so, as in `450 4.1.1 User unknown`. With just one of them it's
unclassified, and its evidence ends with that code, as in `450 says temporary`.

A number straight after "section", "sec.", or "RFC" and its number is a cited section, and is no
evidence. One that may be about the sender (x.7.x, x.1.7 or x.1.8) still counts.

### Templates
Addresses, IPs, hosts, URLs, ids, numbers and dates are masked by their form. A plain word becomes
`<*>` once four replies that are otherwise alike differ there. A template's example is its earliest
reply.

### Whose problem
Each cause is judged separately at each provider, by comparing the customers who send there. A
customer's *rate* is the share of its pairs there that have that trouble. Each customer is one of
three kinds:

- It's *affected* if its rate reaches the threshold, and at least 5 of its pairs have the trouble.
- It's *clear* if its rate is under the threshold, and it has at least 20 pairs.
- Otherwise it has too little mail to judge alone, and goes in the *pool* of small customers.

The pool's pairs are added up, and judged in the same way. An affected pool counts as one affected
customer. A clear pool counts as one clear customer for each 20 of its pairs.

The trouble is *provider-wide* if all three of these hold:

1. At least two customers reach the threshold.
2. At least two customers are affected, or the pool is.
3. The affected outnumber the clear.

Otherwise each affected customer gets a line of its own, and is compared with all the customers who
aren't affected, taken together. If they have at least 20 pairs, and its rate is at least three times
theirs, the trouble is that *one customer's*. If not, it's *unclear*. An affected pool is listed as
unclear too. Each line of the table is called a *finding*.

In the example above, birch's 43.8% stands against the others' 0%, so the trouble is birch's own.
Cobalt's 19.4% is just under three times the others' 6.6%, so it's unclear.

### Incidents
Windows are counted from midnight UTC, and a pair is in the window of its earliest attempt. Each
window is judged by the rule for whose problem. A finding joins the open incident with its provider,
cause and subject (the whole provider, a customer or the pool), or else opens one. An incident adds
up its findings' pairs, and shows the three templates that are blamed most.

An incident's customers are those of its subject who reached the threshold in any of its findings.
It's *open* until 20 of their pairs at that provider are delivered or delayed in later windows, and
then it's *over*. A customer's pairs only count in a window where it's under the threshold, judged on
all its pairs there. A finding that joins the incident restarts the count. An incident that's over
stays over, and later trouble opens another.

## Limits

### Logs and pairs
- Two customers' mail is one pair if they use the same message id and recipient.
- Of a pair's two equal refusals at the same moment, the later row is blamed. So reordering or
  repeating such rows can change its cause, though not its outcome.
- A list of recipients with no comma or semicolon between them isn't noticed, and counts as one pair.
- Damage that leaves a valid log isn't noticed, as when it's cut off between rows, or inside a last
  cell that isn't quoted.
- A row that's cut off inside quotes can swallow every row up to the next quote. They then count as
  one bad row, or as none.
- Logs that are joined by `cat` are all read by the first header. If their columns are in different
  orders, the totals are wrong, and the later headers may be the only bad rows.

### Masking recipients
- If a recipient is logged in a form that isn't listed above, its name or address may be printed, with
  no warning. Examples are `mailto:ann@x.example`, `smtp:ann@x.example`, `ann@x.example;`, an address
  in single or double quotes or after a no-break space, and two addresses with a space between them.
  It can also happen if a person's name has an `@` or a `>`, and parentheses that don't pair up.
- A bare name in a reply to someone else is printed and saved. If ann and bob both get "user ann
  unknown", that's the template of both.
- An address that's wrapped over two lines shows its first part.
- An address in base64 is printed, and so is a bare name that's spelled with escapes, as in `%61nn`.
- In an id, only the addresses of that message's recipients in these logs are masked, and not one
  whose only row was bad. A bare name and anyone else's address are printed.
- An address that's rearranged or encoded in an id is printed too. Examples are
  `SRS0=ab=cd=x.example=ann@esp.example`, `c42-ann-x.example`, `ann%40x%2Eexample`,
  `ann%252Bnews%2540x.example`, `ANN[AT]X.EXAMPLE`, base64 and a domain in Punycode.

### Causes
- A refusal of the sender with none of the listed hints can count as a bad address. That happens to
  `550 5.1.1 Rejected: 192.0.2.7 listed at bl.spamcop.net`, to `553 5.1.3 Invalid From: syntax`, and
  to a last row that's cut off at `550 5.1.1 Sen`.
- Other escapes for white space, such as `#012`, `\x0a` and `\u000a`, aren't read as white space. They
  can hide a hint, as in `User unknown#012SPF failed`, and a bare name after `#012` is printed.
- `450 4.1.1 User unknown` is a bad address even if the retry is delivered, and `450 User unknown`
  is unclassified even if the address is really gone. A reply with no three-digit code isn't taken
  to be temporary, whatever its status code or the row's status.
- Apart from a cited section, any number that looks like a status code is taken for one, such as the
  server's version in `CommuniGate Pro 5.1.2`.
- A citation can be misjudged. The 5.2.2 counts in `550 5.7.1 blocklisted, see RFC 561 5.2.2`, and
  doesn't in `550 5.1.1 See section 5.1.1 5.2.2`.
- The recipient's own name or domain is evidence where it stands alone. For spam@x.example,
  `550 5.1.1 user spam unknown` is unclassified, and the evidence prints that name. A timeout at
  `mx.blacklist.example` is a blocked sender.
- The recipient's own address can count as another, which leaves a bad address unclassified. It does
  if an escape, dots or non-ASCII text touch its start, and these are then masked with it. Examples
  are `%3Cann%40x.example%3E`, `unknown...ann@x.example`, `“ann@x.example”` and `用户ann@x.example`.
  It also does if only the reply spells its domain in Punycode.

### Rules
- A rule that can't match is accepted with no warning. That includes one with a `#` comment after its
  phrase, and a phrase that holds an address or a mask such as `<n>`.
- A phrase with a Turkish `ı` misses the same words in capitals, and a Thai phrase is missed inside a
  sentence.

### Templates
- Some values aren't masked alike, and can make a known template new again. They include
  `IP:2001:db8::1`, `2001:db8::1/64`, the full names of days and months, and hosts in capitals. A
  number is `<n>` up to 99999, but `<id>` from 100000.
- A recipient whose name is one of the reply's words, such as user@, can make a template of its own.
- A word with only two wordings can become `<*>` along with another word that varies, as in
  `Mail from <*> to this site is <*>`.
- A wording that a known `<*>` covers isn't shown as new, though it's counted under its own cause.
  So "mailbox is `<*>`" keeps "mailbox is full" from being shown as new.

### Whose problem and incidents
- One customer's block can read as provider-wide if the log spells its name in two ways, such as
  `acme` and `Acme`. It also can if two tiny customers have five blocked pairs between them, even
  though a large one delivers everything.
- Trouble is dated by when its mail was first tried. So a block that begins at 12:00, and refuses
  the retries of mail from 09:00, shows as an incident from 09:00. Mail that was delivered at 10:00
  can then make it over, though nothing got through after the block.
- A pair that a provider refused, and that was then delivered through another, counts toward the
  first one's recovery. So an incident can be over though its provider accepted nothing.
- Windows with too little mail show nothing, since a finding needs at least 5 troubled pairs in one
  window. For a quiet provider, use longer windows.

## What's proved
`stet prove --thorough` proves these for every input, in any run that doesn't panic. Overflow and
indexes are checked at run time, and so is the rule that a recipient has a name, and no `@` in its
domain.

- **Pairs.** Two attempts share a pair exactly when they have the same message id and recipient. An
  attempt updates its own pair and no other, with its time, status and reply's verdict. Swapping two
  attempts, or repeating one, doesn't change the outcome.
- **Totals.** Each total by cause, provider or customer counts every pair in its group exactly once.
- **Causes.** These proofs start from a reply's words. A reply is unclassified if its status codes
  and phrases name two causes. It's never a bad address if it has a policy code, a code or a rule's
  phrase for a blocked sender, one of the hints in src/hints.stet, or an address that was masked as
  `<address>`. If its three-digit code starts with 4, it's a bad address only with both a status code
  and a phrase for one.
- **Masking.** Each `@` in a reply is masked, along with the run of letters, digits, `.-_+` and
  non-ASCII characters before it. That goes for the other ways to write an `@` that are listed in
  src/spellings.stet, such as `%40`. Templates are made only from replies that were masked this way,
  and no example or template holds an `@`. One in a printed list of templates can only come from a
  rule's phrase or an id, and adding templates to the known file's text adds none.
- **Ids.** An example's time, reply and id stay together as refusals are merged into templates. Of
  two rows, the one that's kept is the first by time, then by reply, then by the id's bytes. An id
  that's been made printable has no ASCII control character.
- **Whose problem.** Given each customer's counts, the findings are exactly those of the rule above,
  with the right figures. So trouble is provider-wide only if at least two customers reach the
  threshold, and is one customer's only if another is unaffected. Nor is it provider-wide if the
  unaffected customers have none of it, and sent 20 pairs for each affected customer, counting at
  most 20 from each.
- **Incidents.** Each of these is proved for one step alone. A pair is put in just the window of its
  earliest attempt. In a window, no pair's trouble is in two findings for a cause, a provider-wide
  finding has at least two customers who reach the threshold, and each customer's pairs that got
  through are counted exactly. Each finding is in exactly one incident, whose customers are those of
  its findings. An incident is over exactly when, in the windows after its last finding, 20 pairs got
  through for those of its customers who were under the threshold.
- **Bad rows.** If a row is rejected, as CSV or as an attempt, the digest says INCOMPLETE. A run that
  doesn't fail exits with 1 exactly then. No digest is printed if reading a log failed.
- **Known templates.** No file is written without `--remember`, or before the digest has been
  printed. The text of each template that's remembered as new is in that digest.

## What's only tested
`stet test --thorough --scripts` tests the rest. It compares the totals, whose problem, incidents and
ids with slow models, and runs a log of a million pairs and the incidents of two million. No proof
covers these jobs:

- **Pairs.** Tests cover reading the id and the recipient from a row, passing each row on, and which
  refusal is blamed.
- **Totals.** Tests cover giving a pair the right provider and customer, and naming, ranking and
  printing the totals.
- **Causes.** Tests cover getting a reply's words from its lines and escapes, finding a phrase that a
  line break splits, finding the reply's own code, and telling a status code from a cited section or
  another number. They also cover the rules file, what each code means, the list of hints, telling
  the recipient's address from another, and that a plain reply does get its cause.
- **Masking.** It isn't proved that no recipient can be recognized. Tests cover masking a bare name
  or a name with other characters, the list of ways to write an `@`, and keeping the rest of a reply.
  They also check that changing the recipients' names in a log changes nothing that's printed or saved.
- **Ids.** Tests check that an example starts with its row's own time and id, and that a template
  gets the earliest of its own examples, whatever the order of rows. They also cover masking a
  recipient in an id, keeping the rest of it, and printing it.
- **Whose problem.** Tests cover gathering the counts, and naming the customer.
- **Incidents.** Tests cover passing each step's results to the next, in order and with nothing lost.
  They also cover judging all of a window's pairs together, which incident a finding joins, that an
  incident stays over, and its label, times, figures, templates and order.
- **Bad rows.** Tests cover damaged logs, that each line reaches the reader, noticing several
  recipients, the number of bad rows, and finding the next row after one.
- **Known templates.** Tests cover learning templates, which ones are new, and that they're listed
  under NEW TEMPLATES. They also cover runs that share a `--known` file, or crash while saving it.
