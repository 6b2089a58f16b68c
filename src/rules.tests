test "a bad rule is refused by its line" {
  expect Rules.parse("# ours\n\nuser unknown") fails BadRule { line: 3, .. }
  expect Rules.parse(
    each("spam: junk", "unclassified: junk", "provider : a.example")
  ) fails BadRule { line: 1, .. }
  expect Rules.parse("slowdown: ...") fails BadRule { line: 1, reason: "the phrase has no words" }
  expect Rules.parse("provider a:") fails BadRule { line: 1, reason: "the provider has no domains" }
  expect Rules.parse("provider a: x.example\nprovider b: X.example") fails BadRule {
    line: 2,
    reason: "x.example already belongs to a",
  }
}

test "the provider is the log's, or else the recipient's domain, under the rules' name for it" {
  rules = Rules.parse("provider Big Mail: a.example, B.example")
  expect rules.provider("", "b.example") == "big mail"
  expect rules.provider("", "c.example") == "c.example"
  expect rules.provider("Hosted", "a.example") == "hosted"
  expect rules.provider("a.example", "c.example") == "big mail"
}

expect Rules.default().provider("", "hotmail.com") == "microsoft"
