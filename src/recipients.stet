// Reads a recipient's address from any of the forms that a log may give it in.
import unicode

// An address in lower case, so that two spellings of it are equal. Only a name may hold an @, so
// two recipients never read the same.
pub data Recipient { name: Text, domain: Text } where not name.is_empty() and not domain.has('@')

pub fn Recipient.parse(text: Str) -> Recipient? {
  lower = unicode.lower_simple(text.trim())

  // A bounce report puts the address's type before it.
  address = without_brackets(without_comment(lower.trim_prefix("rfc822;")).trim()).trim()
  (name, some(domain)) = address.cut_last('@') else return none
  if name.is_empty() or domain.is_empty() { return none }
  Recipient { name, domain }
}

// A log may write `ann@x.example (Ann Lee (Sales))`. The comment is read from its end, since the
// address may hold parentheses too.
fn without_comment(text: Str) -> Str {
  rest = text.strip_suffix(")") else return text
  first_at_sign = rest.find('@') else return text
  var address = text, depth = 1
  for at in reverse first_at_sign..rest.size {
    if depth == 0 and rest[at] is '@' | '>' { break }
    if rest[at] is not '(' | ')' or follows_backslash(rest, at) { continue }

    // A name's parentheses may not pair up, so the last one may start it, or any after a space.
    if rest[at] == '(' and (depth == 1 or address.size == text.size or rest[at - 1].is_space()) {
      before = rest[..at].trim_end()
      if not before.ends_with("@") { address = before }
    }

    if depth > 0 {
      depth += if rest[at] == ')' { 1 } else { -1 }
    }
  }

  address
}

// A log may write `<ann@x.example>`, or `Ann Lee <ann@x.example>`.
fn without_brackets(text: Str) -> Str {
  rest = text.strip_suffix(">") else return text.trim_prefix("<")

  // A quoted address may hold a bracket, and a mistyped one may hold a lone quote.
  opening = last_unquoted_bracket(rest) else rest.find_last('<') else return rest
  rest[opening + 1..]
}

fn last_unquoted_bracket(text: [u8]) -> Int? {
  var is_quoted = false
  for at, byte in reverse text {
    if byte == '<' and not is_quoted { return at }
    if byte == '"' and not follows_backslash(text, at) { is_quoted = not is_quoted }
  }

  none
}

// A backslash that's itself escaped doesn't count.
fn follows_backslash(text: [u8], at: Int) -> Bool {
  (at - text[..at].trim_end_chars(`\`).size) % 2 == 1
}

// Whether there's an @ on each side of a comma or a semicolon.
pub fn lists_several(recipient: Str) -> Bool {
  if recipient.find('@') == recipient.find_last('@') { return false }
  outside = without_asides(recipient)
  after_first = outside.cut('@').1 else return false
  (between, some(_)) = after_first.cut_last('@') else return false
  between.has(',') or between.has(';')
}

// Leaves out all that's in double quotes or parentheses. As in a mail header, parentheses nest, and
// a backslash inside either escapes the next byte. One that's never closed leaves nothing out.
fn without_asides(text: [u8]) -> List<u8> {
  last_quote = text.find_last('"') else 0
  last_parenthesis = text.find_last(')') else 0
  var kept = List<u8>(), openings = List<Int>(), is_escaped = false
  for at, byte in text {
    kept.push(byte)
    opener = openings.last().map(opening => kept[opening])
    if is_escaped {
      is_escaped = false
    } else if (opener == '"' and byte == '"') or (opener == '(' and byte == ')') {
      kept.truncate(openings.pop() else panic("there's an opener"))
    } else if (byte == '"' and opener is none and at < last_quote)
        or (byte == '(' and opener != '"' and at < last_parenthesis) {
      openings.push(kept.size - 1)
    } else {
      is_escaped = byte == '\\' and opener is not none
    }
  }

  kept
}
