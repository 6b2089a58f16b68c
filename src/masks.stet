// Masks the parts of a reply that vary by their very form, such as ids, hosts and numbers.
import addr
import ./codes { StatusCode }
import ./privacy { Redacted }

// Stands for a word that was seen to vary. `shape_of` never returns one.
pub const wildcard = "<*>"

// A value is a run of these. The punctuation at its ends belongs to the sentence.
const value_bytes = ascii_set_where(c => {
  c is 'a'..='z' | 'A'..='Z' | '0'..='9' | '.' | '-' | '_' | '+' | ':' | '/' | '='
})

const sentence_marks = ascii_set(".-:/")
const field_separators = ascii_set(":/=")
const after_url = ascii_set(".,;:)]'\"")
const digits = ascii_set("0123456789")
const numeric = ascii_set("0123456789.-+")
const hex_digits = ascii_set("0123456789abcdefABCDEF")

const date_words: Set<Text> = Set.of([
  "Mon", "Tue", "Wed", "Thu", "Fri", "Sat", "Sun", "Jan", "Feb", "Mar", "Apr", "May", "Jun", "Jul",
  "Aug", "Sep", "Oct", "Nov", "Dec",
])

// A queue id is sometimes all digits or all letters by chance, and is still an id.
const min_id_size = 6

// The longest address has 45 bytes, and some punctuation may follow it.
const max_ipv6_size = 50

// Returns the reply's words, masked, with a space between them. The codes are kept.
pub fn shape_of(reply: Redacted) -> Text {
  claim not result.has('@')

  text = reply.text
  (start, end) = codes.find_reply_code(text) else (text.size, text.size)
  var shape = ""
  add_words(edit shape, text[..start], none)
  shape.add(text[start..end])
  add_words(edit shape, text[end..], text[start..end])
  shape
}

// A space at either end of the text is kept.
fn add_words(edit shape: Text, text: Str, word_before: Str?) {
  claim if not (old shape).has('@') and not text.has('@') { not shape.has('@') }

  var previous = word_before, needs_space = text.starts_with(" ")
  for word in text.words() {
    if needs_space { shape.push(' ') }
    if codes.is_plain_code(word, previous) { shape.add(word) } else { add_word(edit shape, word) }
    (previous, needs_space) = (word, true)
  }

  if text.ends_with(" ") { shape.push(' ') }
}

fn add_word(edit shape: Text, word: Str) {
  claim if not (old shape).has('@') and not word.has('@') { not shape.has('@') }

  if word == wildcard { return shape.add("*") }
  url_start = word.find_bytes("http://") else word.find_bytes("https://") else word.size
  add_values(edit shape, word[..url_start])
  if url_start < word.size {
    shape.add("<url>")
    shape.add(word[word.trim_end_chars(after_url).size..])
  }
}

fn add_values(edit shape: Text, text: Str) {
  claim if not (old shape).has('@') and not text.has('@') { not shape.has('@') }

  var rest = text
  while rest.find_in(value_bytes) is some(start) {
    end = rest.skip(start, value_bytes)
    shape.add(rest[..start])
    add_run(edit shape, rest[start..end])
    rest = rest[end..]
  }

  shape.add(rest)
}

// A run may hold several fields, as in ip=192.0.2.1:25.
fn add_run(edit shape: Text, run: Str) {
  claim if not (old shape).has('@') and not run.has('@') { not shape.has('@') }

  var rest = run, is_field_start = true
  loop {
    if is_field_start and ipv6_size(rest) is some(size) { return shape.add("<ip>{rest[size..]}") }
    end = rest.find_in_or_end(field_separators)
    add_field(edit shape, rest[..end])
    if end == rest.size { return }
    shape.add(rest[end..end + 1])
    is_field_start = rest[end] == '=' or rest[..end] == "IPv6"
    rest = rest[end + 1..]
  }
}

fn add_field(edit shape: Text, field: Str) {
  claim if not (old shape).has('@') and not field.has('@') { not shape.has('@') }

  tail = field.trim_start_chars(sentence_marks)
  value = tail.trim_end_chars(sentence_marks)
  shape.add(field[..field.size - tail.size])
  shape.add(mask_for(value) else value)
  shape.add(tail[value.size..])
}

fn mask_for(value: Str) -> Str? {
  claim result is not some(mask) or not mask.has('@')

  if is_host(value) { return "<host>" }
  if value.find_in(digits) is none {
    if date_words.has(value) { return "<date>" }
    return if is_hex_id(value) { "<id>" } else { none }
  }

  if StatusCode.parse(value) is not none { return none }
  if not is_all(value, numeric) { return "<id>" }
  if value.count(".") == 3 { "<ip>" } else if value.size < min_id_size { "<n>" } else { "<id>" }
}

fn is_all(text: Str, set: AsciiSet) -> Bool { text.skip(0, set) == text.size }

// Words such as "decade" are hex too, but ids are longer, or in capitals.
fn is_hex_id(value: Str) -> Bool {
  value.size >= min_id_size
    and is_all(value, hex_digits)
    and (value.size >= 8 or value == value.upper_ascii())
}

// The last label is in lower case, which leaves out "failed.Please" and "RESOLVER.ADR.NotFound".
fn is_host(value: Str) -> Bool {
  (name, some(top_level)) = value.cut_last('.') else return false
  not name.ends_with(".") and top_level.size >= 2 and top_level.bytes.all(c => c is 'a'..='z')
}

// Returns the size of the IPv6 address, if that's all that `text` holds apart from punctuation.
fn ipv6_size(text: Str) -> Int? {
  if text.size > max_ipv6_size or not text.has(':') { return none }
  value = text.trim_end_chars(sentence_marks)
  if value.has(':') and addr.parse(value) is not none { value.size } else { none }
}
