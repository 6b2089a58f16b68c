fn sign_of(word: Str) -> Sign? { status_clue(word)?.sign }

expect sign_of("5.1.1") == :cause(:bad_address)
expect sign_of("5.1.10") == :cause(:bad_address)
expect sign_of("5.1.8") == :cause(:blocked_sender)
expect sign_of("4.2.2") == :cause(:full_mailbox)
expect sign_of("4.7.28") == :cause(:slowdown)
expect sign_of("5.7.26") == :cause(:blocked_sender)
expect sign_of("4.7.0") == :about_sender

test "a vague code, an IP address and a version say nothing" {
  expect sign_of(each("5.0.0", "5.1.0", "5.2.1", "2.1.1", "5.1.1.1", "4.92.2", "5.1", "5.1."))
    is none
}

test "a wrapped reply reads as one line" {
  expect unwrap_lines("550-5.1.1 The account does\r\n550-5.1.1 not\n550 5.1.1  exist")
    == "550 5.1.1 The account does not exist"
  expect unwrap_lines("host mx said: 550-Sender 550 refused") == "host mx said: 550 Sender refused"
}

test "other numbers and other codes are kept" {
  reply = each("over 500 a day, or 500", "550 5.1.1 then 554 5.7.1", "")
  expect unwrap_lines(reply) == reply
}
