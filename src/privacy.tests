import ./sample_mail { recipient_of }

fn hide(reply: Str, address: Str = "ann@x.example") -> Text {
  recipient = recipient_of(address)
  hide_addresses(reply, recipient).hide_name(recipient).text
}

test "the recipient's address is masked, however it's written" {
  expect hide("550 <Ann@X.Example>: unknown") == "550 <recipient>: unknown"
  expect hide("ann@x.example... User unknown") == "<recipient>... User unknown"
  expect hide("to='ann@x.example'.") == "to='<recipient>'."
  expect hide("https://x.example/?to=ann%40x.example&a") == "https://x.example/?to=<recipient>&a"
  expect hide("<ann@x.example>", "ann+news@x.example") == "<recipient>"
  expect hide("no ann@例え.jp", "ann@例え.jp") == "no <recipient>"
  expect hide("no JOSÉ@X.example", "josé@x.example") == "no <recipient>"
  expect hide(`no "a b"@x.example here`, `"a b"@x.example`) == "no <recipient> here"
}

test "other addresses are masked too, since one may be an alias of the recipient" {
  expect hide("<ann@x.example> forwards to <a@y.example>") == "<recipient> forwards to <address>"
  expect hide("jo.ann@x.example, ann@x.example.org") == "<address>, <address>"
  expect hide(`to "Jo Bloggs"@y.example`) == "to <address>"
  expect hide("bounce-ann=x.example@acme.example") == "<address>"
  expect hide("@@ a@b@c") == "<address><address> <address><address>"
}

test "each way to write an @ makes an address" {
  at = each(
    "@",
    "%40",
    "%2540",
    "&#64;",
    "&#064;",
    "&#x40;",
    "&commat;",
    `\u0040`,
    "＠",
    "﹫",
    "[at]",
    "(at)",
  )
  expect hide("to ann{at}x.example from news{at}y.example") == "to <recipient> from <address>"
}

test "the recipient's name is masked straight after an escaped character" {
  escape = each("%3C", "%3d", "=3D", `\u003c`, `\x3c`, `\n`, `\r`, `\t`, "&lt;")
  expect hide("u{escape}ann;") == "u{escape}<recipient>;"
  expect hide("3Cann %3Xann %C3Cann") == "3Cann %3Xann %C3Cann"
}

test "an escape neither splits a name nor hides its start" {
  expect hide("no jos&eacute;@x.example", "josé@x.example") == "no <address>"
  expect hide(`no such user:\nann`) == `no such user:\n<recipient>`
}

test "an address is masked whole, with any escape anywhere in its name" {
  escape = each("&eacute;", "&amp;", "&#39;", "&#x2E;", "&#0046;", "%2E", "=2E", `\u002e`, `\x2e`)
  at = each(0..=4)
  expect hide("to; {"zqvk"[..at]}{escape}{"zqvk"[at..]}@x.example") == "to; <address>"
}

test "the recipient's name is masked where it stands alone" {
  expect hide("User ANN unknown in /var/mail/ann")
    == "User <recipient> unknown in /var/mail/<recipient>"
  expect hide("<ann> cannot, annoyingly") == "<recipient> cannot, annoyingly"
  expect hide("zq.vka(Zq.Vk)", "zq.vk@x.example") == "zq.vka(<recipient>)"
  expect hide("用户ann不存在") == "用户<recipient>不存在"
  expect hide("ann+news or ann", "ann+news@x.example") == "<recipient> or <recipient>"
  expect hide("no ann+news", `"ann+news"@x.example`) == "no <recipient>"
  expect hide("no ann", "Ann Lee <ann@x.example>") == "no <recipient>"
  expect hide("a@y.example address", "address@x.example") == "<address> <recipient>"
  expect hide("recipient@x.example", "recipient@x.example") == "<recipient>"
}

test "a numeric name is masked wherever it's in no code or IPv4 address" {
  (name, reply, masked) = each(
    ("1", "550 1.1 1.2.3 5.9.1 1.2.3.256", "550 N.N N.2.3 5.9.N N.2.3.256"),
    ("1", "550 1.2.3.4.5 v5.1.1 5.1.1x 1...5.1.1-1", "550 N.2.3.4.5 v5.N.N 5.N.1x N...5.1.1-N"),
    ("421", "550 said: 421 or '421 x'", "550 said: N or 'N x'"),
    ("421", "User 421 said: 421 x", "User N said: 421 x"),
    ("ann.5.1.1", "550 5.1.1 ann.5.1.1", "550 5.1.1 N"),
    ("1+192.0.2.1", "550 1+192.0.2.1 at 192.0.2.1", "550 N at 192.0.2.1"),
  )
  expect hide(reply, "{name}@x.example") == masked.replace("N", recipient_mask)
}

table Spelling | text: Str {
  plain        | "zq.vk@x.example"
  upper        | "ZQ.VK@X.EXAMPLE"
  bracketed    | "<zq.vk@x.example>"
  encoded      | "zq.vk%40x.example"
  wide         | "zq.vk\u{ff20}x.example"
  other_domain | "zq.vk@[10.0.0.1]"
  name_alone   | "(Zq.Vk)"
}

// A longer word that starts like the name, such as zq.vka, isn't the name, and is rightly shown.
fn filler(text: Str) -> Text {
  text.replace("zq", "z").replace("ZQ", "Z").replace("Zq", "Z")
}

test "no text around an address lets its name through" (parts: List<(Text, Spelling)>, end: Text) {
  reply = parts.map(((text, spelling)) => filler(text) + spelling.text).join("") + filler(end)
  expect not hide(reply, "zq.vk@x.example").lower_ascii().contains("zq.vk")
}

test "any reply to any recipient can be masked" (reply: Text, recipient: Recipient) {
  echo = "{reply}{recipient.name}@{recipient.domain}{reply} {recipient.name}"
  expect not hide_addresses(echo, recipient).hide_name(recipient).text.has('@')
}

test "whatever follows an address and a mark or an unspaced script is kept" (text: Text) {
  rest = each(" ", ":", "—", "”", "»", "\u{a0}", "：", "不", "は")
    + with_plain_at_signs(text).replace("@", " ")
  recipient = Recipient { name: "ann", domain: "bücher.example" }
  expect hide_addresses("ann@bücher.example{rest}", recipient).text == "<recipient>{rest}"
  expect hide_addresses("bob@пример.рф{rest}", recipient).text == "<address>{rest}"
}
