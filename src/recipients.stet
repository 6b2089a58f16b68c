// Reads a recipient's address from any of the forms that a log may give it in.
import unicode
import ./asides

// An address in lower case, so that two spellings of it are equal. Only a name may hold an @, so
// two recipients never read the same.
pub data Recipient { name: Text, domain: Text } where not name.is_empty() and not domain.has('@')

pub fn Recipient.parse(text: Str) -> Recipient? {
  lower = unicode.lower_simple(text.trim())

  // A bounce report puts the address's type before it.
  address = without_brackets(without_comment(lower.trim_prefix("rfc822;")).trim()).trim()
  (name, some(domain)) = address.cut_last('@') else return none
  if name.is_empty() or domain.is_empty() { return none }
  Recipient { name, domain }
}

// A log may write `ann@x.example (Ann Lee (Sales))`.
fn without_comment(text: Str) -> Str {
  rest = text.strip_suffix(")") else return text
  at_sign = rest.find('@') else return text
  start = comment_start(rest[at_sign..]) else return text
  rest[..at_sign + start].trim_end()
}

// `text` runs from the first @ up to the comment's closing parenthesis. The comment usually starts
// at that one's partner. But a person's name may hold a stray one, as in `(Ann (Lee)` or
// `(Ann) Lee)`, so an earlier opening that follows a space is preferred. With neither, it's the
// last opening.
fn comment_start(text: Str) -> Int? {
  partner = asides.find_last_outside(text, '(', :parentheses)

  // An @ or a > before the partner is still part of the address.
  in_address = text.bytes[..partner else 0].find_last_where(byte => byte is '@' | '>') else 0
  var last_opening: Int? = none
  for at in in_address..text.size {
    if not may_open_comment(text, at) { continue }
    if at == partner or text[at - 1].is_space() { return at }
    last_opening = at
  }

  last_opening
}

// In `ann@(x.example)`, a comment would leave no domain.
fn may_open_comment(text: [u8], at: Int) -> Bool {
  text[at] == '(' and not asides.is_escaped(text, at) and not text[..at].trim_end().ends_with("@")
}

// A log may write `<ann@x.example>`, or `Ann Lee <ann@x.example>`.
fn without_brackets(text: Str) -> Str {
  rest = text.strip_suffix(">") else return text.trim_prefix("<")

  // A quoted address may hold a bracket, and a mistyped one may hold a lone quote.
  opening = asides.find_last_outside(rest, '<', :quotes) else rest.find_last('<') else return rest
  rest[opening + 1..]
}

// Whether there's an @ on each side of a comma or a semicolon.
pub fn lists_several(recipient: Str) -> Bool {
  if recipient.find('@') == recipient.find_last('@') { return false }
  outside = asides.strip(recipient)
  after_first = outside.cut('@').1 else return false
  (between, some(_)) = after_first.cut_last('@') else return false
  between.has(',') or between.has(';')
}
