# Notes

## Open questions
None.

## Rules that must always hold
1. Each message and recipient pair has one final outcome, however many retries it took, and is
   counted once in each table of totals. Two different pairs are never taken for one.
2. A refusal of the sender is never counted as a bad address, whether its line breaks are real or
   escaped.
3. Conflicting evidence leaves a template unclassified.
4. Recipient addresses are masked in every printed example, and in every template, printed or saved.
   An example includes its message's id.
5. One customer's trouble is never called a provider-wide problem.
6. A digest that left out some of the log says so.
7. Each finding is in exactly one incident, and no pair's trouble is counted in two, however its
   retries are spread over windows or logs.
8. An incident is never called over until 20 later pairs of its own customers have got through.
9. One customer's trouble is never a provider-wide incident.
10. An example's id belongs to a row that got the example's reply at the time shown, whatever the
    order of rows and logs.
11. No template is remembered as new without being shown.

## Other rules
- Mail that got through after a refusal counts as trouble, since that's how a slowdown shows. It's
  delayed, and is counted apart from mail that failed.
- A team's phrase never overrules a code, so a provider that misuses a code stays unclassified.
- Any address but the recipient's could be the sender's, so "5.1.1 User unknown, ask postmaster@…"
  is unclassified. The words that hint at the sender are in src/diagnosis.stet, and a rules file
  can't remove them.
- Only a reply's own recipient has its bare name masked, or a recipient called "user" would erase
  that word from all templates. So "user ann unknown", sent to bob, is printed and remembered.
- A masked name is put back as a fixed word only if every reply of that shape had the same word
  there, and another recipient got that wording too.
- Examples show links and ids, since a link may explain a block. An address in base64 inside one is
  shown with it, as is a bare name that's spelled with escapes.
- Non-ASCII text that touches the start of an address could be part of its name. So it's masked with
  it, and is no evidence, and the whole counts as another address.
- Of two refusals that rank the same at the same moment, the later row is blamed. So reordering or
  repeating such rows can change a pair's cause, though not its outcome.
- The known file has no causes, so a reply that a known `<*>` covers isn't new, whatever its cause.
- Recipients, providers and phrases ignore case. Customers and message ids don't. In a recipient,
  `İ` is the same letter as `I` and `i`, but `ı` isn't.
- Of a pair's statuses at the same moment, a bounce beats an expiry, which beats a delivery.
- A pair belongs to the customer and provider of the refusal that's blamed, or else of its delivery.
- A row that's logged twice adds to the counts of attempts and refusals, but adds no pair.
- In a reply, `\n`, `\r` and `\t` are white space, unless the letter starts the recipient's name or
  is inside its name or address. So `CORP\nancy`, sent to nancy, is `CORP\<recipient>`. The whole
  name has to stand there as a word, so `\nSPF` is white space even in a reply to n@.
- A reply is unclassified if it would have evidence against its cause with every such escape read as
  white space, and every three-digit code left out. So neither a recipient called r, nor the
  repeated code of a second, quoted reply, can hide the "Mail from" that spans two lines.
- Three-digit codes are too vague to be evidence, except that 421 means a slowdown if nothing else
  gives a cause. So are 5.1.0, 5.2.1 and 5.4.1. src/codes.stet has the table.
- Phrases are matched after addresses are masked and before anything else is, so a rule can name a
  host, a code such as 5.4.1 or an id such as S3150.
- The recipient's address matches the word "recipient" in a phrase, unless a colon or `...` follows
  it. Then it's a label, and is skipped.
- Punctuation may stand before a cited section, as in `RFC 5321, §4.1.3`. But "sec" needs its dot,
  and `(#5.1.3)` is a status code wherever it stands, since that's how qmail ends a reply.
- A rule that's just a status code doesn't match a cited section, unless it's for a blocked sender.
  A longer phrase, such as `section 5.4.1`, does.
- Longer hints of the sender count inside a word too, as in "InvalidSender".
- A reply's code starts it, or follows a colon or a semicolon, as in `smtp;550`, and may have a colon
  straight after it. It may also come straight after an opening `'` or `"`, if a space, hyphen or
  colon follows and the reply goes on. A quote that touches a letter or digit before it, as in
  `1'421`, opens nothing.
- Only a reply's first code is its code, and the template keeps it with its quote or colon. Its
  unquoted repeats are left out wherever they stand, since a log may have joined the reply's lines.
  Another code is kept only as a word by itself after a colon or a semicolon, and gives no cause.
- Replies with different codes or verdicts never share a template, so two templates may read the
  same. They're one entry in the known file, so changing a rule makes neither new.
- At most a third of a template's words, not counting codes, are learned as `<*>`.
- A template isn't new if any of its wordings is covered by a known one, with or without the
  recipient's bare name masked.
- A template's example is its earliest reply. Every address in it is masked, and so is the
  recipient's name alone. Domains, IPs and a person's name that isn't in the address are shown.
- Of the rows that give the same example at the same moment, the id that's shown is the first in the
  order of the log's own bytes, before anything is masked or replaced. The evidence that's shown is
  still that of the first such row to be read.
- In an id, a recipient's address is masked in any case, and even inside a longer word. Its `@` may
  be written in any way that a reply's may, or as `=`.
- The white space that's dropped around an id is ASCII's, so a no-break space is part of the id. A
  line break inside one shows as one U+FFFD, even if it's CR LF.
- The reply's code, a status code and an IPv4 address are never taken for the bare name, in whole or
  part. A numeric name is masked in any other number, such as `1.2.3` or `v5.1.1`. A name that has
  more than digits and dots, such as `ann.5.1.1`, is masked wherever it stands.
- An `@` may be written as `%40`, `&#64;` or one of the other ways in src/privacy.stet. The
  recipient's name is also masked straight after an escape, as in `%3Cann%3E`.
- A log may give a recipient as `<ann@x.example>`, `Ann Lee <ann@x.example>`,
  `ann@x.example (Ann Lee)` or `rfc822;ann@x.example`. A mistyped one, such as `ann@x,example`, is
  still a recipient. In each form, parentheses nest, an address may be quoted, and a backslash
  escapes a quote or a parenthesis.
- In telling whether a row has several recipients, parentheses nest, a backslash inside quotes or
  parentheses escapes what follows it, and a quote or parenthesis that isn't closed sets nothing
  aside.
- `ann+news@x.example` and `ann@x.example` are different recipients, but a reply to the first may
  spell it as the second.
- The first ten bad rows are reported by file and line, without their contents, and the rest are
  counted. A run that left out bad rows still remembers its templates.
- Bytes that aren't UTF-8, and control characters, are shown as U+FFFD. Ids, recipients, customers
  and providers that differ only there are still different.
- A provider-wide finding adds nothing to a customer's or the pool's incident, nor theirs to a
  provider-wide one. So one outage may be several incidents, and each recovers by itself.
- A customer of the pool's incident stays one, and counts toward its recovery, even in a window
  where it sends too much to be pooled.
- Only delivered and delayed pairs count toward a recovery, whatever delayed them. Whether their
  customer is under the threshold is judged on all its pairs.
- A customer who reaches the threshold with too few pairs to be affected adds nothing to a recovery,
  and doesn't restart it either.
- An incident that's over stays over, and later trouble opens another.
