part of privacy

proof fn replacing_leaves_none(text: [u8], sign: [u8], other: [u8]) {
  require sign.size > 0, other.size > 0, not other.has('@')
  require other == sign or not text.contains(other)
  claim not text.replace(sign, "@").contains(other)
  decreases text.size

  if text.find_bytes(sign) is some(at) {
    replacing_leaves_none(text[at + sign.size..], sign, other)
  }
}

proof fn shows_no_at_sign(text: [u8], start: Int, end: Int) {
  require can_show(text, start, end)
  claim not text[start..end].has('@')

  prove every at in start..end { text[at] != '@' } by { prove not is_private(text, at) }
}
