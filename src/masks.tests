import ./recipients { Recipient }

fn shape(reply: Str) -> Text {
  shape_of(privacy.hide_addresses(reply, Recipient { name: "ann", domain: "x.example" }))
}

test "codes and words are kept" {
  reply = each(
    "550 5.1.1 RESOLVER.ADR.RecipientNotFound; e.g. and/or a decade...later (#5.1.1)",
    "said: 452 Boîte pleine",
    "",
  )
  expect shape(reply) == reply
}

test "values are masked by their form" {
  expect shape("550 <ann@x.example>: over 500 a day.") == "550 <recipient>: over <n> a day."
  expect shape("mx1.x.example[192.0.2.1]:25, ip=192.0.2.1:25.") == "<host>[<ip>]:<n>, ip=<ip>:<n>."
  expect shape("[2001:db8::1] ip=2001:db8::a. IPv6:::1") == "[<ip>] ip=<ip>. <id>:<ip>"
  expect shape("(see https://x.example/a?b=ann@x.example).") == "(see <url>)."
  expect shape("Thu, 7 Jan 2027 09:30:00 +0100") == "<date>, <n> <date> <n> <n>:<n>:<n> <n>"
}

test "a queue id is an id, whatever characters it happens to have" {
  expect shape("as {each("4F2A1B", "412345", "AFCADB", "d9443c01a7336-2a1si77.123")}") == "as <id>"
}

test "a server can't send a wildcard" { expect shape("550 <*>") == "550 *" }

test "a shape has as many words as its reply" (reply: Text) {
  redacted = privacy.hide_addresses(reply, Recipient { name: "ann", domain: "x.example" })
  expect shape_of(redacted).words().count() == redacted.text.words().count()
}
