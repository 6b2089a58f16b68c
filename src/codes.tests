fn sign_of(word: Str) -> Sign? { status_clue(word)?.sign }

// The codes that have this sign, apart from the policy codes (x.7.x).
fn codes_for(sign: Sign) -> List<Text> {
  var found = List<Text>()
  for class in 4..=5 {
    for subject in 0..=6 {
      for detail in 0..=30 {
        code = "{class}.{subject}.{detail}"
        if sign_of(code) == sign { found.push(code) }
      }
    }
  }

  found
}

expect sign_of("5.1.1") == :cause(:bad_address)
expect sign_of("5.1.10") == :cause(:bad_address)
expect sign_of("5.1.8") == :cause(:blocked_sender)
expect sign_of("4.2.2") == :cause(:full_mailbox)
expect sign_of("4.7.28") == :cause(:slowdown)
expect sign_of("5.7.26") == :cause(:blocked_sender)
expect sign_of("4.7.0") == :about_sender

test "a disabled or reassigned mailbox isn't a block" {
  expect sign_of(each("5.7.13", "5.7.17", "5.7.18")) == :about_sender
}

test "just these codes point to each cause" {
  expect codes_for(:cause(:bad_address)).join(" ")
    == "4.1.1 4.1.2 4.1.3 4.1.6 4.1.10 5.1.1 5.1.2 5.1.3 5.1.6 5.1.10"
  expect codes_for(:cause(:full_mailbox)) == ["4.2.2", "5.2.2"]
  expect codes_for(:cause(:slowdown)) == ["4.3.2", "4.4.5", "4.5.3"]
  expect codes_for(:cause(:blocked_sender)) == ["4.1.7", "4.1.8", "5.1.7", "5.1.8"]
}

test "a vague code, an IP address and a version say nothing" {
  expect sign_of(each("5.0.0", "5.1.0", "5.2.1", "2.1.1", "5.1.1.1", "4.92.2", "5.1", "5.1."))
    is none
}

test "a wrapped reply reads as one line" {
  expect unwrap_lines("550-5.1.1 The account does\r\n550-5.1.1 not\n550 5.1.1  exist")
    == "550 5.1.1 The account does not exist"
  expect unwrap_lines("host mx said: 550-Sender 550 refused") == "host mx said: 550 Sender refused"
  expect unwrap_lines("smtp; 421-;550\n421 ") == "smtp; 421 ;550"
}

test "a code with a colon is unwrapped too, even with no space after it" {
  expect unwrap_lines("550:5.1.1 Not\n550:5.1.1 here") == "550:5.1.1 Not here"
}

test "other numbers and other codes are kept" {
  reply = each("over 500 a day, or 500", "550 5.1.1 then 554 5.7.1", "")
  expect unwrap_lines(reply) == reply
}

test "any reply reads the same with or without a space after smtp;" (first: Text, second: Text) {
  code = each(421, 550)
  reply = each("{code} {first}", "{code}-{first}\n{code} {second}")
  expect unwrap_lines("smtp;{reply}") == unwrap_lines("smtp; {reply}")
}
