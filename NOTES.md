# Notes

## Rules that must always hold
1. Each message and recipient pair has one final outcome, however many retries it took, and is
   counted once in each table of totals. Two different pairs are never taken for one.
2. A refusal of the sender is never counted as a bad address, whether its line breaks are real or
   escaped.
3. Conflicting evidence leaves a template unclassified.
4. Recipient addresses are masked in every printed example, and in every template, printed or saved.
   An example includes its message's id.
5. One customer's trouble is never called provider-wide, as a problem or as an incident.
6. A digest that left out some of the log says so.
7. Each finding is in exactly one incident, and no pair's trouble is counted in two, however its
   retries are spread over windows or logs.
8. An incident is never called over until 20 later pairs of its own customers have got through.
9. An example's id belongs to a row that got the example's reply at the time shown, whatever the
   order of rows and logs.
10. No template is remembered as new without being shown.

## Other rules

### Reading a log
- Recipients, providers and phrases ignore case. Customers and message ids don't. In a recipient,
  `İ` is the same letter as `I` and `i`, but `ı` isn't.
- Bytes that aren't UTF-8, and control characters, are shown as U+FFFD. Ids, recipients, customers
  and providers that differ only there are still different.
- The white space that's dropped around an id is ASCII's, so a no-break space is part of the id. A
  line break inside one shows as one U+FFFD, even if it's CR LF.
- The first ten bad rows are reported by file and line, without their contents, and the rest are
  counted. A run that left out bad rows still remembers its templates.

### Recipients
- A mistyped address, such as `ann@x,example`, is still a recipient.
- In a recipient, parentheses nest, the name before the `@` may be quoted, and a backslash escapes a
  quote or a parenthesis.
- In telling whether a row has several recipients, a backslash only escapes inside quotes or
  parentheses, and a quote or parenthesis that isn't closed sets nothing aside.
- `ann+news@x.example` and `ann@x.example` are different recipients, but a reply to the first may
  spell it as the second.

### Pairs
- A delayed pair counts as trouble, since that's how a slowdown shows.
- Of a pair's statuses at the same moment, a bounce beats an expiry, which beats a delivery.
- A pair belongs to the customer and provider of the refusal that's blamed, or else of its delivery.
- A row that's logged twice adds to the counts of attempts and refusals, but adds no pair.

### A reply's codes and escapes
- A reply's code starts it, or follows a colon or a semicolon, as in `smtp;550`, and may have a colon
  straight after it. It may also come straight after an opening `'` or `"`, if a space, hyphen or
  colon follows and the reply goes on. A quote that touches a letter or digit before it, as in
  `1'421`, opens nothing.
- Only a reply's first code is its code, and the template keeps it with its quote or colon. Its
  unquoted repeats are left out wherever they stand, since a log may have joined the reply's lines.
  Another code is kept only as a word by itself after a colon or a semicolon, and gives no cause.
- `\n`, `\r` or `\t` is kept if its letter is anywhere in the recipient's name or address, and all of
  that stands there as a word. So `CORP\nancy`, sent to nancy, is `CORP\<recipient>`, but the `\n` of
  `\nSPF` is white space even in a reply to n@.

### Evidence
- Three-digit codes are too vague to be evidence, except that 421 means a slowdown if nothing else
  gives a cause. So are 5.1.0, 5.2.1 and 5.4.1. src/codes.stet has the table.
- A rules file can't remove the hints of the sender. The longer ones count inside a word too, as in
  "InvalidSender".
- Phrases are matched after addresses are masked and before anything else is, so a rule can name a
  host, a code such as 5.4.1 or an id such as S3150. Text that's masked with an address matches nothing.
- The recipient's address matches the word "recipient" in a phrase, unless a colon or `...` follows
  it. Then it's a label, and is skipped.
- A reply is unclassified if it would have evidence against its cause with every `\n`, `\r` and `\t`
  read as white space, and every three-digit code left out. So neither a recipient called r, nor the
  repeated code of a second, quoted reply, can hide the "Mail from" that spans two lines.
- Punctuation may stand before a cited section, as in `RFC 5321, §4.1.3`. But "sec" needs its dot,
  and `(#5.1.3)` is a status code wherever it stands, since that's how qmail ends a reply.
- A rule that's just a status code doesn't match a cited section, unless it's for a blocked sender.
  A longer phrase, such as `section 5.4.1`, does.

### Masking
- Every address in an example is masked, and so is the recipient's bare name, even straight after an
  escape, as in `%3Cann%3E`. Links and ids are shown, since a link may explain a block. So are domains,
  IPs and a person's name that isn't in the address.
- The reply's code, a status code and an IPv4 address are never taken for the bare name, in whole or
  part. A numeric name is masked in any other number, such as `1.2.3` or `v5.1.1`. A name that has
  more than digits and dots, such as `ann.5.1.1`, is masked wherever it stands.
- A masked name is put back as a template's fixed word only if every reply of that shape had the same
  word there, and another recipient got that wording too.
- In an id, a recipient's address is masked in any case, and even inside a longer word. Its `@` may
  be written in any way that a reply's may, or as `=`.

### Templates and examples
- Replies with different codes or verdicts never share a template, so two templates may read the
  same. They're one entry in the known file, so changing a rule makes neither new.
- At most a third of a template's words, not counting codes, are learned as `<*>`.
- A template isn't new if any of its wordings is covered by a known one, with or without the
  recipient's bare name masked.
- Of the rows that give the same example at the same moment, the evidence that's shown is that of the
  first to be read. Their ids are compared before anything in them is masked or replaced.

### Incidents
- One outage may be several incidents, if its subject changes, and each recovers by itself.
- A customer of the pool's incident stays one, and counts toward its recovery, even in a window
  where it sends too much to be pooled.
- A customer who reaches the threshold with too few pairs to be affected doesn't restart a recovery.
