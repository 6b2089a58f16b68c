part of privacy

proof fn replacing_leaves_none(text: [u8], sign: [u8], other: [u8]) {
  require sign.size > 0, other.size > 0, not other.has('@')
  require other == sign or not text.contains(other)
  claim not text.replace(sign, "@").contains(other)
  decreases text.size

  if text.find_bytes(sign) is some(at) {
    prove not text[..at].contains(other)
    prove other == sign or not text[at + sign.size..].contains(other)
    replacing_leaves_none(text[at + sign.size..], sign, other)
    at_sign_separates(text[..at], text[at + sign.size..].replace(sign, "@"), other)
  }
}

// Text without an @ can't be found across one.
proof fn at_sign_separates(left: [u8], right: [u8], part: [u8]) {
  require not part.has('@'), not left.contains(part), not right.contains(part)
  claim not (left + "@" + right).contains(part)

  prove every at in 0..left.size + right.size + 2 {
    not appears_at(left + "@" + right, part, at)
  } by {
    if at + part.size <= left.size {
      prove not appears_at(left, part, at)
    } else if at > left.size {
      prove not appears_at(right, part, at - left.size - 1)
    } else {
      prove part[left.size - at] != '@'
    }
  }
}

proof fn shows_no_at_sign(text: [u8], start: Int, end: Int) {
  require can_show(text, start, end)
  claim not text[start..end].has('@')

  prove every at in start..end { text[at] != '@' } by { prove not is_private(text, at) }
}
