// Masks addresses in a server's reply. All later steps see only what this module lets through.
import unicode
import ./attempts { Recipient }
import ./phrases

pub const recipient_mask = "<recipient>"
pub const address_mask = "<address>"

// An address has to have an @, so text without one holds no address.
pub type Redacted { pub readonly text: Text }
  claim not @text.has('@')

// Other ways that servers write an @.
const at_signs: List<Text> = [
  "%40",
  "%2540",
  "&#64;",
  "&#064;",
  "&#x40;",
  "&commat;",
  `\u0040`,
  "＠",
  "﹫",
]

const name_ends = ascii_set(" \t\r\n<>()[],;:")

// Masks the recipient's address as <recipient>, and any other as <address>.
pub fn hide_addresses(reply: Str, recipient: Recipient) -> Redacted {
  var plain: Text = reply
  for sign in at_signs {
    if plain.contains(sign) { plain = plain.replace(sign, "@") }
  }

  var text = "", rest = plain[..]
  loop {
    invariant not text.has('@')

    (before, after) = rest.cut('@')
    tail = after else return Redacted { text: text + before }
    domain = tail.first_bytes(domain_size(tail))
    (start, mask) = find_name(before, domain, recipient)
    text.add(before.first_bytes(start))
    rest = tail.last_bytes(tail.size - domain.size)

    // A mask has brackets of its own, so it takes the place of those around the address.
    if text.ends_with("<") and rest.starts_with(">") {
      _ = text.pop()
      rest = rest.trim_prefix(">")
    }

    text.add(mask)
  }
}

// Returns where the address that ends with `before`, an @ and `domain` starts, and its mask.
fn find_name(before: Str, domain: Str, recipient: Recipient) -> (Int, Str) {
  claim not result.1.has('@')

  var start = before.size
  for name in names_of(recipient) {
    name_start = start_of_suffix(before, name) else continue
    is_whole = name_start == 0 or not continues_name(before[name_start - 1])
    if is_whole and unicode.equals_no_case(domain, recipient.domain) {
      return (name_start, recipient_mask)
    }

    start = min(start, name_start)
  }

  // A quoted name may hold spaces.
  if before.strip_suffix("\"") is some(quoted) and quoted.find_last('"') is some(opening) {
    start = min(start, opening)
  }

  while start > 0 and not name_ends.has(before[start - 1]) { start -= 1 }
  (start, address_mask)
}

fn domain_size(text: Str) -> Int {
  var size = 0
  for at, byte in text.bytes {
    if is_word_byte(byte) or byte is '-' | '_' {
      size = at + 1
    } else if byte != '.' or size < at {
      break
    }
  }

  size
}

// Masks the recipient's name where it stands without its domain, as in "user ann is unknown".
pub fn Redacted.hide_name(self, recipient: Recipient) -> Redacted {
  var text = copy @text
  for name in names_of(recipient) { text = hide_word(text, name) }

  Redacted { text }
}

fn hide_word(text: Str, word: Str) -> Text {
  claim if not text.has('@') { not result.has('@') }

  var hidden = "", rest = text
  while find_word(rest, word) is some((start, end)) {
    hidden.add(rest[..start])
    hidden.add(recipient_mask)
    rest = rest[end..]
  }

  hidden + rest
}

// Returns the start and end of the first `word` that isn't part of a longer one, or of a mask.
fn find_word(text: Str, word: Str) -> (Int, Int)? {
  var previous = ' '
  for (start, char) in unicode.char_indices(text) {
    is_boundary = not joins_words(previous) or follows_escape(text, start)
    previous = char
    if not is_boundary { continue }
    end = start + (size_of_prefix(text[start..], word) else continue)
    if text.bytes.decode_char(end) is some((next, _)) and joins_words(next) { continue }
    if text[..start].ends_with("<") and text[end..].starts_with(">") {
      if text[start - 1..end + 1] != address_mask { return (start - 1, end + 1) }
    } else {
      return (start, end)
    }
  }

  none
}

// A link or a quoted reply may write <ann> as %3Cann%3E, and the C is no part of a word.
fn follows_escape(text: [u8], at: Int) -> Bool {
  at >= 3
    and (text[at - 3] is '%' | '=' or (text[at - 3] == '0' and text[..at - 2].ends_with(`\u00`)))
    and text[at - 2..at].parse_digits(16) is not none
}

// A server may echo ann+news as it is, or as ann. A quoted name may lose its quotes.
fn names_of(recipient: Recipient) -> List<Str> {
  unquoted = recipient.name.trim_chars("\"")
  var names: List<Str> = [recipient.name]
  for name in [unquoted, unquoted.cut('+').0] {
    if not name.is_empty() { names.push_unique(name) }
  }

  names
}

// These two ignore case, which can change how many bytes a letter takes.
fn size_of_prefix(text: Str, prefix: Str) -> Int? {
  var rest = text
  for char in prefix.chars {
    if unicode.fold_char(try rest.next_char()) != unicode.fold_char(char) { return none }
  }

  text.size - rest.size
}

fn start_of_suffix(text: Str, suffix: Str) -> Int? {
  var rest = text, wanted = suffix
  while wanted.next_back() is some(char) {
    if unicode.fold_char(try rest.next_back()) != unicode.fold_char(char) { return none }
  }

  rest.size
}

fn is_word_byte(byte: u8) -> Bool { byte.is_letter() or byte.is_digit() or byte >= 0x80 }

fn continues_name(byte: u8) -> Bool { is_word_byte(byte) or byte is '.' | '-' | '_' | '+' }

fn joins_words(char: Char) -> Bool {
  char.is_digit() or (unicode.is_letter(char) and not phrases.is_unspaced(char))
}
