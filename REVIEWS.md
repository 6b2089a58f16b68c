# Reviews

## 2027-01-08, at 1195e5e
I ran the built program on about 100 odd replies, recipients and ids, and on 600 logs of random
fragments, which gave no panic and no template that was new again after `--remember`. I compared
incidents and ids on 400 shuffled logs with a model written from README.md, and all 1,066 incidents
matched. I also tried logs that were cut short, joined, repeated or had unclosed quotes, the years 0
and 9999, a linked known file, 20 runs saving at once, a full disk for the digest, piping the program
into itself, 300,000 random wordings (7 s), and two million pairs with `--ids --incidents 1` (4 s).

Each row below follows the header `time,message_id,recipient,customer,status,reply`. A reply that's
given alone was a bounce to ann@x.example.

### Bugs, worst first
**1. A recipient with a Turkish `İ` in its address isn't masked.** With
`--ids --known known.txt --remember`:

    2027-01-07T09:00:00Z,<c42.İpek@x.example>,İpek@x.example,acme,bounced,550 5.1.1 user İpek unknown

- Right: `550 5.1.1 user <recipient> unknown` and `message: <c42.<recipient>>`, as for `Émile`.
  SPEC.md and rule 4 of NOTES.md mask recipients, and all three cells spell this one the same way.
- Seen: `550 5.1.1 user İpek unknown` is printed and saved, and `message: <c42.İpek@x.example>` shows
  the whole address. So does the id `<c42.ALI.KAYA@GMAİL.COM>`, for that mistyped recipient.
- `550 5.1.1 <İpek@x.example>: user unknown`, sent to her, should be a bad address. It's
  unclassified, with her own address called "another address".

**2. A cited section that starts with 5 is taken for a status code.**

    2027-01-07T09:00:00Z,m1,ann@x.example,acme,bounced,"554 5.6.0 Malformed MIME boundary, see RFC 2046 section 5.1.1"

- Right: unclassified. NOTES.md says that such a number isn't a status code after "section", and
  nothing else here gives a cause.
- Seen: `bad address, by 5.1.1`. Likewise `554 Refused under our bulk mail policy, section 5.1.2`,
  which refuses the sender, is `bad address, by 5.1.2`. And `550 5.7.1 Client is blocklisted, see our
  policy, section 5.2.2` should be a blocked sender, but is unclassified: "5.2.2 says full mailbox".
- Other numbers that aren't codes make bad addresses too: `501 Bad greeting, see RFC 2821 sec. 4.1.1`,
  which has no cause, and the version in `421 mx.example ESMTP CommuniGate Pro 5.1.2 too busy,
  closing`, which is a slowdown.

### For the owner to decide
I saw each of these. They follow the written rules or fall in a named gap, but could hurt a user.

1. **An incident can be over by mail that arrived before the block.** Five pairs are greylisted at
   09:00, 20 others are delivered at 10:00, and the five bounce as blocklisted at 12:00, where the log
   ends. `--incidents 60` calls the block `over`, though nothing got through after it. Should "later"
   mean after the refusals?
2. **New templates can be remembered without ever being shown.** With 12 new ones, `--remember` shows
   10 and saves all 12. Running again with `--top 99` to see the other two gives `none`.
3. **`--ids` prints addresses that anyone can read.** For ann@x.example, these are shown whole:
   `SRS0=ab=cd=x.example=ann@esp.example`, `c42-ann-x.example`, `ann%40x%2Eexample` and
   `ANN[AT]X.EXAMPLE`. So is `ann%252Bnews%2540x.example` for ann+news@. So is `<c.ann@x.example>` if
   ann's row was a bad row and the message's other recipient gave the example.
4. **Other ways to log a recipient defeat masking, with no warning.** For `'ann@x.example'`,
   `smtp:ann@x.example`, `mailto:ann@x.example`, or the address after a no-break space, both "user ann
   unknown" and the id `<c.ann@x.example>` are printed. For `"ann@x.example"` or `ann@x.example;` the
   id is, and for `ann@x.example bob@y.example` the name is.
5. **A recipient's name is printed and saved if another gets the same reply.** If one message to ann
   and bob gets `550 5.1.1 user ann unknown` for both, that's the template of both pairs. An address
   in base64, and `%61nn`, are printed too.
6. **Only `\n`, `\r` and `\t` are read as escaped white space.** With syslog's `#012`, or with `\x0a`
   or `\u000a`, `550 5.1.1 User unknown#012SPF failed` is a bad address. `No such user:#012ann` shows
   the name.
7. **A refusal of the sender with no listed hint is a bad address,** as are `550 5.1.1 Rejected:
   192.0.2.7 listed at bl.spamcop.net` and `553 5.1.3 Invalid From: syntax`. So is a last row that's
   cut off at `550 5.1.1 Sen`, and that run exits with 0.
8. **One customer's block can read as provider-wide.** It does if the log spells it both `acme` and
   `Acme`, with five blocked pairs each. It also does if acme has 500 blocked and two tiny customers
   have five between them, while a fourth delivers all of its 10,000.
9. **Smaller gaps behave as described.** `550 5.1.1 “ann@x.example” unknown` is unclassified. Swapping
   a pair's two bounces at one moment turns a blocked sender into a bad address. A known `550 mailbox
   is <*>` keeps `550 mailbox is full` from being new.

## 2027-01-08, at 1bf5276
The code hasn't changed since the review above, so its two bugs are still open. I looked where it
didn't: learning templates, masking by form, rules files, options, the forms of a recipient, line
endings and time formats, a known file that's edited by hand or replaced during a run, and providers'
usual replies.

On 400 random logs, shuffling the rows, splitting them over two files and reordering the columns
changed nothing that was printed or remembered. On 500 more, no reply with four variants went
unlearned. I saw no panic, and nothing took over 7 s. That includes a million four-line refusals, a
million customers, one message to a million recipients, a 4 MB reply, and a known file of 265,000
templates.

Rows and replies are given as above.

### Bugs, worst first
**3. A recipient is misread if the person's name has parentheses or the address has quotes.** With
`--ids`:

    2027-01-07T09:00:00Z,<c42.ann@gmail.com>,ann@gmail.com (Ann Lee (Sales)),acme,bounced,550 5.1.1 <ann@gmail.com>: user unknown

- Right: a bad address at `google`, with `message: <c42.<recipient>>`, as for `ann@gmail.com (Ann
  Lee)`. NOTES.md allows that form of recipient, has parentheses nest, and masks addresses by rule 4.
- Seen: the provider is `gmail.com (ann lee`, the reply is unclassified for "another address", and
  `message: <c42.ann@gmail.com>` shows the whole address. It exits with 0.
- If one row defers m1 to that recipient and the next delivers m1 to `ann@gmail.com`, that should be
  one delayed pair, by rule 1. It's two, one waiting and one delivered.
- `Ann Lee <"ann lee"@x.example>` is in another allowed form. But `550 5.1.1 <"ann lee"@x.example>:
  user ann lee unknown` is unclassified and prints `user ann lee unknown`, and the id `<c42."ann
  lee"@x.example>` is shown whole. Without `Ann Lee` in front, all three are right.

**4. Some IPs, dates, hosts and numbers make a known template new again.** Run each line's first reply
with `--known known.txt --remember`, and then its second:

| First | Second |
|-|-|
| `550 5.7.1 Refused, IP:2001:db8::1` | `550 5.7.1 Refused, IP:2001:db8:0:1::25` |
| `550 Refused 2001:db8::1/64` | `550 Refused 2001:db8:1:2::/64` |
| `550 Account closed on Thursday, 7 January 2027` | `550 Account closed on Friday, 8 January 2027` |
| `550 Refused by MX.ACME.EXAMPLE` | `550 Refused by MX.BIRCH.EXAMPLE` |
| `552 Size 99999 is too big` | `552 Size 100000 is too big` |

- Right: `none` under NEW TEMPLATES. README.md says that IPs, dates, hosts and numbers are masked by
  their form, and `IP:192.0.2.7` does become `IP:<ip>`.
- Seen: each second reply is new. The first line gives `IP:<n>:<id>::<n>` and then
  `IP:<n>:<id>:<n>:<n>::<n>`. `Thursday`, `January` and the hosts are kept as fixed words, and the
  sizes are `<n>` and then `<id>`.

### For the owner to decide
I saw each of these. They follow the written rules or fall in a named gap, but could hurt a user.

10. **A temporary error can count as a bad address,** whose owner might then be dropped from a list.
    `451 4.3.0 <ann@x.example> Unknown error, try later` matches "recipient unknown". `451 4.3.0 Error
    delivering to user ann@x.example: unknown error` matches "user unknown". `421 Too many invalid
    recipient addresses from 192.0.2.7, closing connection`, which refuses the sender, matches
    "invalid recipient". Should a phrase alone make a 4xx reply a bad address?
11. **A few bad rows can stand for many lost ones.** Take a row that's cut off at `"550 cut`, 100 good
    rows with no quotes, and a row whose quoted reply starts with a line break. The digest has 1
    attempt and "1 bad row left out". If that last row's reply is `550 bad char "`, unquoted, the 100
    are lost with no warning, and it exits with 0. And where two logs are joined by `cat`, and the
    second has `customer` and `message_id` swapped, 10 pairs became 2, with "1 bad row" for the header.
12. **An incident can be over though its provider accepted nothing.** Provider p blocks five pairs at
    09:00. At 10:00 it bounces 20 with `554 Go away`, and they're then delivered through provider q.
    `--incidents 60` calls p's block `over`. Should only p's own deliveries count?
13. **A word with just two wordings can become `<*>`, and then hides new ones.** `554 Mail from acme
    to this site is held`, the same for birch and cobalt, and `… dune to this site is refused` are
    remembered as `554 Mail from <*> to this site is <*>`. After that, `… is blocklisted` isn't new.
14. **A rule that can't match is accepted in silence.** `slowdown: try later # added by Bo` misses `451
    try later`. A phrase that's copied from a template, as `retry in <n> seconds`, misses that
    template's replies, and one that holds an address misses too. `kullanıcı bulunamadı` misses
    `KULLANICI BULUNAMADI`, and a Thai phrase is missed inside a sentence.
15. **The recipient's own name or domain is evidence.** For spam@x.example, `550 5.1.1 user spam
    unknown` is unclassified, and the evidence line prints the masked name: `"spam" may be about the
    sender`. For ann@blacklist.example, `connect to mx.blacklist.example[192.0.2.1]:25: Connection
    timed out` is a blocked sender.
16. **The recipient's own address can count as another,** which leaves a plain bad address
    unclassified. It does in `550 5.1.1 %3Cann%40x.example%3E user unknown`, with `\u003c` for the
    bracket, in `550 5.1.1 User unknown...ann@x.example`, and where a reply to ann@bücher.example has
    ann@xn--bcher-kva.example. `--ids` prints that last spelling whole.
17. **Two customers' mail is one pair if they use the same id and recipient.** acme's message 1001 to
    ann bounces, and birch's 1001 to her is delivered an hour later. The digest has one delayed pair
    and no bounce, and doesn't list birch. Are the platform's ids unique across customers?
