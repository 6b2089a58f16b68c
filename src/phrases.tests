fn matches(phrase: Str, reply: Str) -> Bool {
  var phrases = Phrases.new()
  expect phrases.add(phrase, :about_sender)
  plain = plain_words(reply)
  not phrases.find(plain.words().list()).is_empty()
}

test "a phrase matches whole words, whatever their case and punctuation" {
  expect matches("user unknown", "550 (USER_unknown).")
  expect matches("Boîte pleine", "BOÎTE  PLEINE")
  expect matches("不存在", "用户不存在。")
  expect matches("5.4.1", "550 #5.4.1.")
  expect not matches("user unknown", each("superuser unknown", "user unknowns", "user", ""))
  expect not matches("5.4.1", "from 10.5.4.1")
}
