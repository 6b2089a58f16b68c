const header = "time,message_id,recipient,customer,status,reply\n"
const good_row = "2027-01-07T09:00:00Z,m1,ann@x.example,acme,bounced,550 no\n"

// Describes each row of a log in a line.
fn rows_of(log: [u8]) -> List<Text> {
  var reader = LogReader.new(), rows = List<Text>()
  for line in log.lines() { reader.add_line(line, row => rows.push(describe(row))) }
  reader.finish(row => rows.push(describe(row)))
  rows
}

fn describe(row: Row) -> Text {
  match row {
    :attempt(it) => "{it.message_id} {it.recipient.name} {it.provider} {it.status.name} {it.reply}"
    :bad(bad) => "{bad.line}: {bad.reason}"
  }
}

test "columns are found by name, and others are ignored" {
  log = "\u{feff}Reply,ip,Status,provider,customer,recipient,message_id, time\r\n"
    + "250 ok,10.0.0.1,Sent,google,acme,<Ann@X.example>,m1,2027-01-07T09:00:00+01:00\r\n"
  expect rows_of(log) == ["m1 ann google delivered 250 ok"]
}

test "a reply may span lines, and needn't be UTF-8" {
  start = header + "2027-01-07T09:00:00Z,m1,ann@x.example,acme,bounced,"
  expect rows_of(start + "\"550-a, b\n550 c\"") == ["m1 ann  bounced 550-a, b\n550 c"]
  expect rows_of(concat([start, [u8(0xe9)]])) == ["m1 ann  bounced \u{10fee9}"]
}

test "a message's id and a recipient are read whole, so no two pairs become one" {
  part = each("a", "a@b", "a+b", "a.b", "a b", "é", "a".repeat(300))
  row = good_row.replace("m1", "<M{part}@mx.example>").replace("ann", "x{part}")
  expect rows_of(header + row) == ["<M{part}@mx.example> x{part}  bounced 550 no"]
}

// Each of these is one recipient, with a comma, a semicolon or an @ that could mislead.
const lone_recipients: List<Text> = [
  "ann@x.example",
  "ann@x,example",
  "ann@x.example,",
  "ann@@x.example",
  "rfc822;ann@x.example",
  "Lee, Ann <ann@x.example>",
  "ann@x.example <ann@x.example>",
  `"Lee, Ann" <ann@x.example>`,
  `"ann@x.example, home" <ann@x.example>`,
  `"Ann \"a@b; c\" Lee" <ann@x.example>`,
  `"a@b,(c"@x.example`,
  `"Ann :)" <ann@x.example>`,
  "ann@x.example (or; ann@y.example)",
  "(a@b (old), c@d) ann@x.example",
  `(a@b, 5" disk) ann@x.example`,
]

fn row_to(recipient: Str) -> Text {
  cell = "\"" + recipient.replace("\"", "\"\"") + "\""
  rows_of(header + good_row.replace("ann@x.example", cell)).join("\n")
}

test "one recipient makes an attempt, and any list of them makes a bad row" {
  first = each(lone_recipients)
  expect row_to(first).starts_with("m1 ")
  for second in lone_recipients {
    for separator in [",", ";", ", ", " ; ", ", Bob, "] {
      expect row_to(first + separator + second) == "2: the row has several recipients"
      expect row_to([first, second, first].join(separator)) == "2: the row has several recipients"
    }
  }
}

test "a quote or a parenthesis that isn't closed sets nothing aside" {
  stray = each("\"", "(", ")")
  expect row_to("{stray}ann@x.example, bob@y.example") == "2: the row has several recipients"
  expect row_to("ann@x.example{stray}; bob@y.example") == "2: the row has several recipients"
  aside = if stray == "\"" { "(a@b, c)" } else { `"a@b, c"` }
  expect row_to("{stray} {aside} <ann@x.example>").starts_with("m1 ann ")
}

table Damage | cell: Str    | damaged: Str | reason: Str {
  time       | "T09:00:00Z" | ""           | "the time isn't like 2027-01-07T09:30:00Z"
  message    | "m1"         | " "          | "the message_id is blank"
  name       | "ann"        | ""           | "the recipient isn't an address"
  domain     | "@x.example" | ""           | "the recipient isn't an address"
  customer   | "acme"       | ""           | "the customer is blank"
  status     | "bounced"    | "lost"       | "the status isn't delivered, deferred, bounced or expired"
  comma      | "550 no"     | "550, no"    | "expected 6 cells, but found 7"
  quote      | "550 no"     | "\"550 no"   | "a quote isn't closed"
}

test "a bad row is reported by its line, and costs no other row" {
  damage = each(Damage.all)
  log = header + good_row + good_row.replace(damage.cell, damage.damaged) + good_row
  good = "m1 ann  bounced 550 no"
  expect rows_of(log) == [good, "3: {damage.reason}", good]
}

type Entry = good | wrapped | blank | damaged(Damage)

test "each row is an attempt or is reported, whatever damage is around it" (entries: List<Entry>) {
  var log = copy header, expected = List<Text>()
  for entry in entries {
    match entry {
      :good => {
        log.add(good_row)
        expected.push("m1 ann  bounced 550 no")
      }
      :wrapped => {
        log.add(good_row.replace("550 no", "\"550-no\n550 never\""))
        expected.push("m1 ann  bounced 550-no\n550 never")
      }
      :blank => log.add("\n")
      :damaged(damage) => {
        expected.push("{log.count("\n") + 1}: ")
        log.add(good_row.replace(damage.cell, damage.damaged))
      }
    }
  }

  // What's wrong with an unclosed quote depends on what follows it, so the reasons are left out.
  rows =
    rows_of(log).map(row => if row.cut(':') is (line, some(_)) { "{line}: " } else { copy row })
  expect rows == expected
}

test "a log needs a header with each column once" {
  expect rows_of("") fails BadHeader { reason: "there's no header row" }
  expect rows_of(good_row) fails BadHeader { reason: "the header has no column named time" }
  expect rows_of("\"" + header + good_row) fails BadHeader {
    reason: "in the header, a quote isn't closed",
  }

  expect rows_of("time," + header) fails BadHeader {
    reason: "the header has two columns named time",
  }
}
