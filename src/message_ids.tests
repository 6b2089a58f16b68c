import ./sample_mail { recipient_of }

fn shown_id(id: Str, addresses: [Str] = ["ann@x.example"]) -> Text {
  printable_id(id, addresses.map(it => recipient_of(it)))
}

test "an id without its recipient's address is shown whole" {
  id = each(
    "4F2A91C3D",
    "<20270107.7@mail.acme.example>",
    "<CAF+a=b_c@x.example>",
    "<ann@y.example>",
    "ann-7",
    `a  b\n%40"é"`,
  )
  expect shown_id(id) == id
}

test "a recipient's address in an id is masked, however it's written, and the rest is kept" {
  at = each("@", "=", "%40", "%2540", "&#64;", "＠", "[at]")
  name = each("josé+news", "JOSÉ+News", "josé", "jos%C3%A9%2bnews")
  expect shown_id("<c42{name}{at}X.example.7@acme.example>", ["josé+news@x.example"])
    == "<c42<recipient>.7@acme.example>"
}

test "addresses that overlap in an id are masked whole, in any order" {
  var addresses = ["ann@x.example", "jo.ann@x.example.org", "org@y.example"]
  addresses.swap(0, each(0..3))
  expect shown_id("1.jo.ann@x.example.org@y.example 2.ann@x.example", addresses)
    == "1.<recipient> 2.<recipient>"
}

test "no text around it lets a recipient's address through in an id" (
  around: List<Text>,
  recipient: Recipient,
) {
  address = "{recipient.name}@{recipient.domain}"
  shown = printable_id(around.join(address), [recipient])
  expect not shown.chars.any(char => char.is_unsafe_to_print())

  // The mask's own letters could spell the end of a name such as ">", which gives nothing away.
  expect not shown.split_text(recipient_mask).any(kept => kept.contains(address))
}
