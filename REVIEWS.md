# Reviews

## 2027-01-08, at 1195e5e
I ran the built program on about 100 odd replies, recipients and ids, and on 600 logs of random
fragments, which gave no panic and no template that was new again after `--remember`. I compared
incidents and ids on 400 shuffled logs with a model written from README.md, and all 1,066 incidents
matched. I also tried logs that were cut short, joined, repeated or had unclosed quotes, the years 0
and 9999, a linked known file, 20 runs saving at once, a full disk for the digest, piping the program
into itself, 300,000 random wordings (7 s), and two million pairs with `--ids --incidents 1` (4 s).

Each row below follows the header `time,message_id,recipient,customer,status,reply`. A reply that's
given alone was a bounce to ann@x.example.

### Bugs, worst first
**1. A recipient with a Turkish `İ` in its address isn't masked.** With
`--ids --known known.txt --remember`:

    2027-01-07T09:00:00Z,<c42.İpek@x.example>,İpek@x.example,acme,bounced,550 5.1.1 user İpek unknown

- Right: `550 5.1.1 user <recipient> unknown` and `message: <c42.<recipient>>`, as for `Émile`.
  SPEC.md and rule 4 of NOTES.md mask recipients, and all three cells spell this one the same way.
- Seen: `550 5.1.1 user İpek unknown` is printed and saved, and `message: <c42.İpek@x.example>` shows
  the whole address. So does the id `<c42.ALI.KAYA@GMAİL.COM>`, for that mistyped recipient.
- `550 5.1.1 <İpek@x.example>: user unknown`, sent to her, should be a bad address. It's
  unclassified, with her own address called "another address".

**2. A cited section that starts with 5 is taken for a status code.**

    2027-01-07T09:00:00Z,m1,ann@x.example,acme,bounced,"554 5.6.0 Malformed MIME boundary, see RFC 2046 section 5.1.1"

- Right: unclassified. NOTES.md says that such a number isn't a status code after "section", and
  nothing else here gives a cause.
- Seen: `bad address, by 5.1.1`. Likewise `554 Refused under our bulk mail policy, section 5.1.2`,
  which refuses the sender, is `bad address, by 5.1.2`. And `550 5.7.1 Client is blocklisted, see our
  policy, section 5.2.2` should be a blocked sender, but is unclassified: "5.2.2 says full mailbox".
- Other numbers that aren't codes make bad addresses too: `501 Bad greeting, see RFC 2821 sec. 4.1.1`,
  which has no cause, and the version in `421 mx.example ESMTP CommuniGate Pro 5.1.2 too busy,
  closing`, which is a slowdown.

### For the owner to decide
I saw each of these. They follow the written rules or fall in a named gap, but could hurt a user.

1. **An incident can be over by mail that arrived before the block.** Five pairs are greylisted at
   09:00, 20 others are delivered at 10:00, and the five bounce as blocklisted at 12:00, where the log
   ends. `--incidents 60` calls the block `over`, though nothing got through after it. Should "later"
   mean after the refusals?
2. **New templates can be remembered without ever being shown.** With 12 new ones, `--remember` shows
   10 and saves all 12. Running again with `--top 99` to see the other two gives `none`.
3. **`--ids` prints addresses that anyone can read.** For ann@x.example, these are shown whole:
   `SRS0=ab=cd=x.example=ann@esp.example`, `c42-ann-x.example`, `ann%40x%2Eexample` and
   `ANN[AT]X.EXAMPLE`. So is `ann%252Bnews%2540x.example` for ann+news@. So is `<c.ann@x.example>` if
   ann's row was a bad row and the message's other recipient gave the example.
4. **Other ways to log a recipient defeat masking, with no warning.** For `'ann@x.example'`,
   `smtp:ann@x.example`, `mailto:ann@x.example`, or the address after a no-break space, both "user ann
   unknown" and the id `<c.ann@x.example>` are printed. For `"ann@x.example"` or `ann@x.example;` the
   id is, and for `ann@x.example bob@y.example` the name is.
5. **A recipient's name is printed and saved if another gets the same reply.** If one message to ann
   and bob gets `550 5.1.1 user ann unknown` for both, that's the template of both pairs. An address
   in base64, and `%61nn`, are printed too.
6. **Only `\n`, `\r` and `\t` are read as escaped white space.** With syslog's `#012`, or with `\x0a`
   or `\u000a`, `550 5.1.1 User unknown#012SPF failed` is a bad address. `No such user:#012ann` shows
   the name.
7. **A refusal of the sender with no listed hint is a bad address,** as are `550 5.1.1 Rejected:
   192.0.2.7 listed at bl.spamcop.net` and `553 5.1.3 Invalid From: syntax`. So is a last row that's
   cut off at `550 5.1.1 Sen`, and that run exits with 0.
8. **One customer's block can read as provider-wide.** It does if the log spells it both `acme` and
   `Acme`, with five blocked pairs each. It also does if acme has 500 blocked and two tiny customers
   have five between them, while a fourth delivers all of its 10,000.
9. **Smaller gaps behave as described.** `550 5.1.1 “ann@x.example” unknown` is unclassified. Swapping
   a pair's two bounces at one moment turns a blocked sender into a bad address. A known `550 mailbox
   is <*>` keeps `550 mailbox is full` from being new.
