import ./recipients { Recipient }
import ./sample_mail { default_rules }

// Each refusal is a recipient's name and a reply. They're a second apart, and each is its own pair.
fn templates_of(refusals: [(Str, Str)], known: Known = Known.empty()) -> List<Template> {
  var catalog = Catalog.new(), blamed = Map<ShapeId, Int>()
  for second, (name, reply) in refusals {
    found = diagnosis.diagnose(reply, Recipient { name, domain: "x.example" }, default_rules)
    blamed.increment(catalog.add(found, Moment.from_seconds(second), "m{second}"))
  }

  catalog.templates(blamed, known)
}

fn summary(refusals: [(Str, Str)]) -> List<Text> {
  templates_of(refusals).map(it => "{it.pairs} {it.verdict.cause().name}: {it.text}")
}

test "replies that differ only in their values share a template, with the earliest as its example" {
  [template] = templates_of([
    ("ann", "550 5.1.1 <ann@x.example> unknown, id 9f3k"),
    ("bob", "550-5.1.1 bob unknown,\n550 5.1.1 id 1a2b"),
  ]) else panic("expected one template")
  expect template.text == "550 5.1.1 <recipient> unknown, id <id>"
  expect template.refusals == 2 and template.pairs == 2
  expect template.earliest.reply.text == "550 5.1.1 <recipient> unknown, id 9f3k"
  expect template.earliest.message_id == "m0"
}

// Each row is an id, a recipient's name and a reply. They're all at one moment, in one template.
fn example_of(rows: [(Str, Str, Str)]) -> Example {
  var catalog = Catalog.new()
  for (message_id, name, reply) in rows {
    found = diagnosis.diagnose(reply, Recipient { name, domain: "x.example" }, default_rules)
    _ = catalog.add(found, Moment.epoch(), message_id)
  }

  [template] = catalog.templates(Map(), Known.empty()) else panic("expected one template")
  template.earliest
}

test "of the rows that give the example, its id is the first in byte order" {
  not_utf8 = system.decode_file_name([0x80])
  (first, second) = each(("Q10", "Q9"), ("Q9", "q1"), ("q", "q1"), (not_utf8[..], "é"))
  var rows = [(first, "ann", "550 ann 7"), (second, "bob", "550 bob 7"), ("A", "cy", "550 cy 8")]
  rows.swap(0, each(0..3))
  expect example_of(rows).message_id == first
}

test "an id doesn't choose the example's evidence" {
  first = ("m2", "user", "550 5.1.1 user unknown")
  second = ("m1", "ann", "550 5.1.1 ann unknown")
  expect example_of([first]).clues != example_of([second]).clues
  expect example_of([first, second]) == Example { ..example_of([first]), message_id: "m1" }
}

test "learned templates add up their shapes, and the commonest comes first" {
  expect summary([
    ("ann", "552 mailbox full"),
    ("ann", "550 account acme is on hold"),
    ("ann", "550 account birch is on hold"),
    ("ann", "550 account cobalt is on hold"),
    ("ann", "550 account dune is on hold"),
  ]) == ["4 unclassified: 550 account <*> is on hold", "1 full_mailbox: 552 mailbox full"]
}

test "a refusal of the sender doesn't join a bad address that's worded the same" {
  expect summary([
    ("ann", "550 5.1.1 see https://x.example/users"),
    ("bob", "550 5.1.1 see https://x.example/users"),
    ("cat", "550 5.1.1 see https://x.example/sender"),
  ]) == ["2 bad_address: 550 5.1.1 see <url>", "1 unclassified: 550 5.1.1 see <url>"]
}

test "a recipient whose name is one of the fixed words doesn't make a template of its own" {
  expect summary([("mail", "550 mail is refused"), ("ann", "550 mail is refused")])
    == ["2 unclassified: 550 mail is refused"]
  expect summary([("ann", "550 ann is refused")]) == ["1 unclassified: 550 <recipient> is refused"]
}

test "a name that only its owner was sent stays masked, however often it's repeated" {
  expect summary([("ann", "550 ann is refused"), ("ann", "550 ann is refused"), ("bob", "550 no")])
    == ["2 unclassified: 550 <recipient> is refused", "1 unclassified: 550 no"]
}

test "one recipient's name isn't put back in a template that others share" {
  expect summary([
    ("mail", "550 mail is gone"),
    ("ann", "550 ann is gone"),
    ("bob", "550 mail is gone"),
  ]) == ["2 unclassified: 550 <recipient> is gone", "1 unclassified: 550 mail is gone"]
}

type Name = ann | mail
type Mentions = List<(Name, Name)> where it.size <= 6

// Each mention is a recipient, and the word that its reply has where a name could be.
test "in any order, a word is put back just if all that had it masked had the same one" (
  mentions: Mentions,
) {
  masked = Set.of(mentions.filter(((to, word)) => to == word).map(((_, word)) => word)).keys()
  is_put_back = masked.size == 1 and mentions.any(((to, word)) => to != word and word == masked[0])
  var pairs = Map<Text, Int>()
  for (to, word) in mentions {
    pairs.increment(if to == word and not is_put_back { "<recipient>" } else { word.name })
  }

  replies = mentions.map(((_, word)) => "550 {word.name} is refused")
  refusals = List.filled_by(mentions.size, at => (mentions[at].0.name, replies[at][..]))
  expect summary(refusals).sorted()
    == pairs.map((word, count) => "{count} unclassified: 550 {word} is refused").sorted()
}

// What may come before a reply's code, and how it reads in a template.
table Lead  | text: Str               | shown: Str {
  nothing   | ""                      | ""
  said      | "mx.example said: "     | "<host> said: "
  smtp      | "smtp;"                 | "smtp; "
  quote     | "'"                     | "'"
  returned  | "Server 7 returned '"   | "Server <n> returned '"
  double    | `Queue "450" got "`     | `Queue "<n>" got "`
  field     | `id=7 reply="`          | `id=<n> reply="`
  bracketed | "to <bob@y.example> ('" | "to <address> ('"
}

test "a code counts and is kept in each place that it may stand, and its repeats are left out" {
  lead = each(Lead.all)
  (gap, shown) = each((" ", " "), ("\n", " "), ("-", " "), (": ", ": "), (":", ":"))
  (code, cause) = each(("421", "slowdown"), ("450", "unclassified"), ("554", "unclassified"))
  rest = each("Not now", "Not\n{code}{gap}now")
  expect summary([("ann", "{lead.text}{code}{gap}{rest}")])
    == ["1 {cause}: {lead.shown}{code}{shown}Not now"]
}

test "a number that stands anywhere else isn't a code" {
  reply = each(
    `Queue "421" is closed`,
    "Queue '421",
    "Queue '421, closed",
    "Queue '4210 is closed",
    "Queue 421: closed",
    "Over 1'421 a day",
    `Queue "a"421 is closed`,
    "550 421 a day",
    "550 Server returned '421 Not now'",
    "Server returned '550 No' and then '421: Not now'",
  )
  [template] = templates_of([("ann", reply)]) else panic("expected one template")
  expect template.verdict == :no_evidence and not template.text.contains("421")
}

test "only the first code is the reply's" {
  first = each("550:", "Got '550")
  expect summary([("ann", "{first} No, said: 421 Not now")])
    == ["1 unclassified: {first} No, said: 421 Not now"]
}

test "a name that's any part of a code or an IPv4 address gets the same template as anyone" {
  reply = each(
    "550 5.1.10 User NAME unknown at [192.0.2.1]",
    "550-5.1.10 <NAME> at 192.0.2.1:x.\n550 5.1.10 for NAME.",
    "NAME said: 550: (#5.1.10) ip=<192.0.2.1>",
    "Got '550 5.1.10' for NAME from x-192.0.2.1... NAME",
  )
  usual = templates_of([("ann", reply.replace("NAME", "ann"))])[0]
  for value in ["550", "5.1.10", "192.0.2.1"] {
    for start in 0..value.size {
      for end in start + 1..=value.size {
        name = value[start..end]
        if name == "." { continue }  // That would be masked at the end of each sentence.

        // A code or an IP address is never the bare name, so such a recipient gets its address.
        is_whole = name == value or ["5.1.1", "92.0.2.1", "2.0.2.1"].has(name)
        mention = if is_whole { "{name}@x.example" } else { copy name }
        found = templates_of([(name, reply.replace("NAME", mention))])[0]
        expect found.text == usual.text
        expect found.earliest.reply == usual.earliest.reply
      }
    }
  }
}

test "a known reply is never new, and another one is, whoever they're sent to" {
  reply = "550 5.1.1 No such user at mail.x.example[192.0.2.1], see https://x.example/info"
  var known = Known.empty()
  known.add(templates_of([("ann", reply)])[0].text)
  for name in reply.split_in(ascii_set(" .,:/[]")) {
    if name.is_empty() { continue }
    expect not templates_of([(name, reply)], known)[0].is_new
    expect templates_of([(name, "{reply} now")], known)[0].is_new
  }
}
