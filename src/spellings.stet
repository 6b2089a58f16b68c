// The ways that a reply or an id may spell a recipient, and how to find one of them in a text.
import unicode
import ./codes
import ./escapes
import ./phrases
import ./recipients { Recipient }

// How an address is spelled once it's been masked.
pub const recipient_mask = "<recipient>"
pub const address_mask = "<address>"

// Other ways that servers write an @.
pub const at_signs: List<Text> = [
  "%40",
  "%2540",
  "&#64;",
  "&#064;",
  "&#x40;",
  "&commat;",
  `\u0040`,
  "＠",
  "﹫",
  "[at]",
  "(at)",
]

// The recipient's addresses, and then its bare names.
pub fn spellings_of(recipient: Recipient) -> List<Text> {
  names = names_of(recipient)
  names.map(name => "{name}@{recipient.domain}") + names.map(name => copy name)
}

// A server may echo ann+news as it is, or as ann. A quoted name may lose its quotes, and unwrapping
// a reply takes the start of 550-ann for a repeated code.
pub fn names_of(recipient: Recipient) -> List<Str> {
  unquoted = recipient.name.trim_chars("\"").trim()
  var names: List<Str> = [recipient.name]
  for name in [unquoted, codes.after_code(unquoted), unquoted.cut('+').0] {
    if not name.is_empty() { names.push_unique(name) }
  }

  names
}

// Returns the start and end of the first `word` that isn't part of a longer one, or of a mask.
pub fn find_word(text: Str, word: Str) -> (Int, Int)? {
  var previous = ' '
  for (start, char) in unicode.char_indices(text) {
    is_boundary = not joins_words(previous) or escapes.follows_escape(text, start)
    previous = char
    if not is_boundary { continue }
    end = start + (size_of_prefix(text[start..], word) else continue)
    if text.bytes.decode_char(end) is some((next, _)) and joins_words(next) { continue }
    if text[..start].ends_with("<") and text[end..].starts_with(">") {
      if text[start - 1..end + 1] != address_mask { return (start - 1, end + 1) }
    } else {
      return (start, end)
    }
  }

  none
}

// These two ignore case, which can change how many bytes a letter takes.
pub fn size_of_prefix(text: Str, prefix: Str) -> Int? {
  var rest = text
  for char in prefix.chars {
    if without_case(try rest.next_char()) != without_case(char) { return none }
  }

  text.size - rest.size
}

pub fn start_of_suffix(text: Str, suffix: Str) -> Int? {
  var rest = text, wanted = suffix
  while wanted.next_back() is some(char) {
    if without_case(try rest.next_back()) != without_case(char) { return none }
  }

  rest.size
}

// A Recipient is in lower case, which turns İ into i. Folding alone would keep those two apart.
fn without_case(char: Char) -> Char { unicode.fold_char(unicode.lower_char(char)) }

pub fn joins_words(char: Char) -> Bool {
  char.is_digit() or (unicode.is_letter(char) and not phrases.is_unspaced(char))
}
