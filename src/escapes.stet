// Recognizes the escapes that logs and servers write, such as \n, %3C and &#39;.

// This is enough for any character by its number, as in &#x10FFFF;.
const max_entity_size = 10

// Puts a space for each \n, \r and \t, which is how many logs write white space. One is left if
// `is_plain_letter` is true of its letter's position.
pub fn with_plain_spaces(text: Str, is_plain_letter: fn(Int) -> Bool) -> Text {
  var plain = "", done = 0, from = 0
  while text[from..].find('\\') is some(offset) {
    at = from + offset
    from = at + 1
    if is_escaped_space(text, at) and not is_plain_letter(at + 1) {
      plain.add(text[done..at])
      plain.push(' ')
      done = at + 2
    }
  }

  plain + text[done..]
}

fn is_escaped_space(text: [u8], at: Int) -> Bool {
  text[at] == '\\' and text.get(at + 1) is some('n' | 'r' | 't')
}

// A link or a quoted reply may write <ann> as %3Cann%3E, and the C is no part of a word.
pub fn follows_escape(text: [u8], at: Int) -> Bool {
  if at < 2 { return false }
  if text[at - 2] == '\\' { return is_escaped_space(text, at - 2) }

  lead = text[..at - 2]
  (lead.ends_with("%") or lead.ends_with("=") or lead.ends_with(`\x`) or lead.ends_with(`\u00`))
    and text[at - 2..at].parse_digits(16) is not none
}

// The semicolon of an HTML escape, as in o&#39;brien, doesn't end a name.
pub fn ends_with_entity(text: [u8]) -> Bool {
  text.last_items(max_entity_size).cut_last('&').1 is some(entity)
    and entity.strip_suffix(";") is some(name)
    and name.all(byte => byte.is_letter() or byte.is_digit() or byte == '#')
}
