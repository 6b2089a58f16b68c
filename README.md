# bounce-digest

Reads logs of mail delivery attempts, learns the templates behind the servers' refusals, and prints
a digest. The digest ranks the causes (bad address, full mailbox, slowdown, blocked sender), totals
them by provider and by customer, says whose problem each is, and shows new templates.

Build it with `stet release -o out/bounce-digest`. Then:

    out/bounce-digest examples/attempts.csv
    out/bounce-digest --rules default.rules --top 3 < examples/attempts.csv
    out/bounce-digest --known known.txt --remember examples/attempts.csv

The first prints [examples/digest.txt](examples/digest.txt), which includes this:

    WHOSE PROBLEM
    scope          provider   cause           who          their pairs        others' pairs
    provider-wide  microsoft  blocked sender  4 customers  60 of 121 (49.6%)  -
    provider-wide  yahoo      slowdown        4 customers  52 of 132 (39.4%)  -
    one customer   google     bad address     birch        14 of 32 (43.8%)   0 of 75 (0.0%)

That averages the whole log. To see when trouble began, what's behind it and whether it's over, run:

    out/bounce-digest --incidents 30 --top 1 examples/attempts.csv

It adds this section:

    INCIDENTS
    microsoft, blocked sender, provider-wide (4 customers), open
        2027-01-07T09:00:00.000Z to 2027-01-07T10:00:00.000Z
        60 of 121 (49.6%): 60 bounced, 0 expired, 0 waiting, 0 delayed
        60 pairs: 550 5.7.1 Messages from [<ip>] weren't sent. Your network is on our block list (<id>)
    ... and 4 more

To find a template's example in your logs, add `--ids`. Each template in the three lists then ends
with the `message_id` of the row that gave its example:

    550 5.7.1 Client <ip> is blocklisted
        blocked sender, by 5.7.1, "blocklisted"
        2 pairs, 2 refusals, first at 2027-01-07T09:00:00.000Z
        example: 550 5.7.1 Client 192.0.2.7 is blocklisted
        message: 4F2A91C3D

An id is shown as the log has it, unless it holds the address of one of that message's recipients.
Then the address is masked, so search for the rest: `<c42.ann@x.example>` is `<c42.<recipient>>`.

| Option | |
|-|-|
| `--rules FILE` | The team's phrase rules and provider groups. They replace [default.rules](default.rules), which explains the format, so start from a copy of it. |
| `--known FILE` | The templates seen before. Any other is shown as new. |
| `--remember` | Adds this run's templates to that file, and creates it if need be. NEW TEMPLATES then lists every new one, whatever `--top` says. |
| `--threshold N` | The percentage of a customer's pairs at which it's affected (10). |
| `--top N` | How many entries each list shows (10). |
| `--incidents MINUTES` | Shows incidents, judging the mail in windows of that length. It has to divide 1,440. |
| `--ids` | Shows the id of the message behind each template's example. |

It exits with 0 for a full digest, 1 for one that left out bad rows, 2 if it couldn't use an option
or a file, and 3 if it couldn't write. Four million attempts take about 5 seconds and 400 MB.
With `--incidents 1`, a day of two million pairs at 20,000 providers takes about 5 seconds and up to
850 MB.

## The log
A log is CSV with a header row, and one row for each attempt. Columns and rows may be in any order,
and a pair's retries may be spread over several logs.

| Column | |
|-|-|
| `time` | Such as `2027-01-07T09:30:00Z`, with any offset. |
| `message_id`, `recipient` | Together they're a *pair*, which is what the totals count. |
| `customer` | Who sent it. |
| `status` | `delivered` (or `sent`), `deferred`, `bounced` or `expired`. |
| `reply` | What the server said, with its codes. It may be empty, or span lines. `\n`, `\r` and `\t` count as white space, unless the letter starts the recipient's name. |
| `provider` | Optional. Without it, the provider is the recipient's domain or that domain's group. |

A recipient may be an address alone, or be in one of these forms, which give the same answers:
`<ann@x.example>`, `Ann Lee <ann@x.example>`, `ann@x.example (Ann Lee)` or `rfc822;ann@x.example`.
With any other form, such as `mailto:ann@x.example`, a name or an address may be printed. That can
also happen if a person's name has an `@` or a `>`, and parentheses that don't pair up.

A row is for one recipient. If its `recipient` has an `@` on each side of a comma or a semicolon,
leaving aside all that's in double quotes or parentheses, it's a bad row. Other kinds of list, such
as addresses with only spaces between them, aren't noticed. Such a row counts as one pair, and the
bare names in its reply may be printed.

## How it decides
- **Outcome.** A pair's latest status other than `deferred` is its outcome. With only deferrals it's
  *waiting*, and if it was delivered but also refused, it's *delayed*.
- **Cause.** A pair's trouble is blamed on its latest bounce, or else its latest refusal. An expiry
  that gives no reason leaves the blame with the deferral before it.
- **Classifying.** Status codes such as 5.1.1 and the rules' phrases are evidence. If they name two
  causes, the template is unclassified. So is a bad address with any hint of the sender: a policy
  code (x.7.x), a word such as "sender" or "blocked", or an address other than the recipient's.
- **Temporary refusals.** A reply whose own three-digit code starts with 4 is a bad address only if
  a status code and a phrase both say so, as in `450 4.1.1 User unknown`. With just one of them it's
  unclassified, and its evidence ends with that code, as in `450 says temporary`.
- **Cited sections.** A number is no evidence straight after "section", "sec.", or "RFC" and its
  number. One that may be about the sender (x.7.x, x.1.7 or x.1.8) still counts.
- **Templates.** Addresses, IPs, hosts, URLs, ids, numbers and dates are masked by their form. A
  plain word becomes `<*>` once four replies that are otherwise alike differ there.
- **Whose problem.** For one cause at one provider, a customer is *affected* if at least 5 of its
  pairs have that trouble, at a rate that reaches the threshold. It's *clear* if it has 20 pairs and
  a lower rate. The rest are pooled, and judged as one, but a clear pool counts as a clear customer
  for each 20 of its pairs. The trouble is *provider-wide* if two or more customers reach the
  threshold, two of them or the pool are affected, and the affected outnumber the clear. Otherwise
  each affected customer is listed. It's that *one customer's* trouble if its rate is at least three
  times that of the unaffected, who have 20 pairs or more, and else it's *unclear*. An affected pool
  is listed as unclear too.
- **Incidents.** Windows are counted from midnight UTC, and a pair is in that of its earliest
  attempt. Each window is judged by the rule for whose problem. A finding joins the open incident
  with its provider, cause and subject (the whole provider, a customer or the pool), or opens one.
  An incident adds up its findings' pairs, and shows the three templates that are blamed most.
- **Recovery.** An incident's customers are those of its subject who reached the threshold in any of
  its findings. In each later window, those who are under the threshold, judged on all their pairs
  at that provider, have their delivered and delayed pairs there counted. At 20 pairs the incident
  is *over*, and until then it's *open*. A finding that joins it restarts the count.

## Limits
- Trouble is dated by when its mail was first tried. So a block that begins at 10:00, and refuses
  the retries of mail from 09:00, shows as an incident from 09:00.
- Windows with too little mail show nothing, since a finding needs at least 5 troubled pairs in one
  window. For a quiet provider, use longer windows.
- `450 4.1.1 User unknown` is a bad address even if the retry is delivered, and `450 User unknown`
  is unclassified even if the address is really gone. A reply with no three-digit code isn't taken
  to be temporary, whatever its status code or the row's status.
- Apart from a cited section, any number that looks like a status code is taken for one, such as the
  server's version in `CommuniGate Pro 5.1.2`.
- A bare name in a reply to someone else is printed, as when "user ann unknown" is sent to bob. So is
  an address in base64, or a bare name that's spelled with escapes.
- In an id, only the addresses of that message's recipients in these logs are masked. A bare name,
  anyone else's address, and an address in base64 or some other code are printed.
- Non-ASCII text that touches the start of an address is masked with it, as in `“ann@x.example”` or
  `用户ann@x.example`. That counts as another address, so such a bad address stays unclassified.
- Of two equal refusals at the same moment, the later row is blamed.
- A wording that a known `<*>` covers isn't shown as new, though it's counted under its own cause.
  So "mailbox is `<*>`" keeps "mailbox is full" from being shown as new.

## What's proved, and what's tested
Proved, for every input:
- **Pairs.** Two attempts share a pair exactly when they have the same message id and recipient. An
  attempt updates its own pair and no other, with its time, status and reply's verdict. Swapping two
  attempts, or repeating one, doesn't change the outcome. Reading the id and the recipient from a
  row, passing each row on, and which refusal is blamed are only tested.
- **Totals.** Each total by cause, provider or customer counts every pair in its group exactly once.
  Giving a pair the right provider and customer is only tested. So are naming, ranking and printing
  the totals.
- **Classifying.** A reply is unclassified if its status codes and phrases name two causes. It's
  never a bad address if it has a sign of the sender: a policy code, a code or a rule's phrase for a
  blocked sender, one of the hints in src/diagnosis.stet, or an address that was masked as
  `<address>`. A refusal of the sender that has none of these can't be told from a bad address.
  If a reply's three-digit code starts with 4, it's a bad address only with both a status code and a
  phrase for one.

  The proof starts from a reply's words. Getting those from its lines and escapes is only tested,
  as is finding a phrase that a line break splits. So are reading the rules file, finding a reply's
  own code, telling a status code from a cited section or another number, what each code means, the
  list of hints, telling the recipient's address from another, and that a plain reply does get its
  cause.
- **Masking.** Each `@` in a reply is masked, along with the run of letters, digits, `.-_+` and
  non-ASCII characters before it. That goes for the other ways to write an `@` that are listed in
  src/privacy.stet, such as `%40`. Templates are made only from replies that were masked this way,
  and no example or template holds an `@`. One in a printed list of templates can only come from a
  rule's phrase or an id, and adding templates to the known file's text adds none.

  That doesn't prove that no recipient can be recognized. Masking the recipient's name where it
  stands alone, or a name with other characters, is only tested. So are the list of ways to write an
  `@`, and that the rest of a reply is kept.
- **Ids.** An example's time, reply and id stay together as refusals are merged into templates. Of
  two rows, the one that's kept is the first by time, then by reply, then by the id's bytes. An id
  that's been made printable has no ASCII control character.

  It's only tested that an example starts with its row's own time and id, and that a template gets
  the earliest of its own examples, whatever the order of rows. So are masking a recipient in an id,
  keeping the rest of it, and printing it.
- **Whose problem.** Given each customer's counts, the findings are exactly those of the rule above,
  with the right figures. So trouble is provider-wide only if at least two customers reach the
  threshold, and is one customer's only if another is unaffected. Nor is it provider-wide if the
  unaffected customers have none of it, and sent 20 pairs for each affected customer, counting at
  most 20 from each. Gathering the counts, and naming the customer, are only tested.
- **Incidents.** A pair is put in just the window of its earliest attempt. In a window, no pair's
  trouble is in two findings for a cause, a provider-wide finding has at least two customers who
  reach the threshold, and each customer's pairs that got through are counted exactly. Each finding
  is in exactly one incident, whose customers are those of its findings. An incident is over exactly
  when, in the windows after its last finding, 20 pairs got through for those of its customers who
  were under the threshold.

  Each of these is proved for one step alone. Passing a step's results to the next, in order and
  with nothing lost, is only tested. So are judging all of a window's pairs together, which incident
  a finding joins, and that an incident stays over. An incident's label, times, figures, templates
  and order are only tested too.
- **Bad rows.** If a row is rejected, as CSV or as an attempt, the digest says INCOMPLETE. A run that
  doesn't fail exits with 1 exactly then. No digest is printed if reading a log failed. That each
  line reaches the reader, noticing several recipients, the number of bad rows, and finding the next
  row after one, are only tested. Damage that leaves a valid log can't be noticed, as when it's cut
  off between rows, or inside a last cell that isn't quoted.
- **Files.** No file is written without `--remember`, or before the digest has been printed. The
  text of each template that's remembered as new is in that digest. Which templates are new, and
  that they're listed under NEW TEMPLATES, are only tested.

The proofs are about runs that don't panic. Overflow and indexes are checked at run time, and so is
the rule that a recipient has a name, and no `@` in its domain.

Also tested: the totals, whose problem, incidents and ids against slow models, that changing the
recipients' names in a log changes nothing that's printed or saved, reading damaged logs, learning
templates, finding new ones, runs that share a `--known` file or crash while saving it, a log of a
million pairs, and the incidents of two million.
