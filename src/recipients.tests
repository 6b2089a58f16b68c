test "a recipient is the same in each form that a log may give it" {
  name = each("ann", "a+b", `"a (b)"`, `"a<b"`, `"a;b"`, "rfc822")
  address = each("{name}@x.example", "<{name}@x.example>", "< {name}@x.example >")
  cell = "{each("", "rfc822;", "RFC822; ")}{address}{each("", " (Ann Lee)", " (ann@y.example)")}"
  expect Recipient.parse(cell) == Recipient { name, domain: "x.example" }
}

// What a person's name or a quoted address may hold, and how it's written in each place.
table Piece | in_quotes: Str | in_comment: Str {
  word      | "lee"          | "Lee"
  space     | " "            | " "
  address   | "b@y.example"  | "b@y.example"
  comma     | ","            | ";"
  less      | "<"            | "<"
  greater   | ">"            | ">"
  opening   | "("            | `\(`
  closing   | ")"            | `\)`
  quote     | `\"`           | `"`
  backslash | `\\`           | `\\`
}

// Each level is the pieces before and after the next level's parentheses.
fn comment_of(levels: [(List<Piece>, List<Piece>)]) -> Text {
  var comment = ""
  for (before, after) in levels {
    (start, end) = (before.map(it => it.in_comment), after.map(it => it.in_comment))
    comment = "({start.join("")}{comment}{end.join("")})"
  }

  comment
}

test "any address with any person's name, in any form, is read as the address alone" (
  mailbox: List<Piece>,
  person: List<Piece>,
  levels: List<(List<Piece>, List<Piece>)>,
) {
  quoted_mailbox = "\"" + mailbox.map(it => it.in_quotes).join("") + "\""
  quoted_person = "\"" + person.map(it => it.in_quotes).join("") + "\""
  comment = comment_of(levels)
  for name in ["ann", quoted_mailbox, "ann.{quoted_mailbox}"] {
    address = "{name}@x.example"
    for form in [
      address,
      "<{address}>",
      "Lee, Ann <{address}>",
      "{quoted_person}<{address}>",
      "Ann {quoted_person} Lee {comment} <{address}>",
      "{address} {comment}",
      "{address}{comment}",
      "{quoted_person} <{address}> {comment}",
    ] {
      for cell in [form, "rfc822;{form}"] {
        expect Recipient.parse(cell) == Recipient { name, domain: "x.example" }
        expect not lists_several(cell)
      }
    }
  }
}

test "a stray mark in a person's name, or in a mistyped address, doesn't move the address" {
  mark = each("", "\"", "(", ")", "<", ">", `\`, ",", "'", " ")
  person = "Ann {mark}{each("", " Lee", " (Sales)")}"
  for typo in ["", "\"", "(", ")", "(x)", ">", `\`, ",", " "] {
    for address in ["a{typo}nn@x.example", "ann@x{typo}example"] {
      expect Recipient.parse("{person} <{address}>") == Recipient.parse(address)

      // Together these make `ann@x(example (Ann ))`, which is a proper way to log ann@x.
      if address == "ann@x(example" and mark == ")" { continue }
      expect Recipient.parse("{address} ({person})") == Recipient.parse(address)
    }
  }
}

expect Recipient.parse("ann@(x.example)") == Recipient { name: "ann", domain: "(x.example)" }

test without_comment {
  "ann@x(y)z(Ann(Lee))"     => "ann@x(y)z"
  "ann@x (Ann (Lee)"        => "ann@x"
  "ann@x (Ann) Lee)"        => "ann@x"
  "ann@x(y)z(Ann) Lee)"     => "ann@x(y)z"
  "a@b (old) <ann@x> (Ann)" => "a@b (old) <ann@x>"
  `ann@x \(Ann)`            => `ann@x \(Ann)`
}
