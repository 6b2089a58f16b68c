// Masks the recipient's name where it stands without its domain, as in "user ann is unknown".
import addr
import ./codes { StatusCode }
import ./escapes
import ./recipients { Recipient }
import ./spellings { find_word, names_of, recipient_mask }

const digits = ascii_set("0123456789")
const digits_and_dots = ascii_set("0123456789.")

pub fn hide(reply: Str, recipient: Recipient) -> Text {
  claim if not reply.has('@') { not result.has('@') }

  var text: Text = reply
  for name in names_of(recipient) {
    is_number = name.skip(0, digits_and_dots) == name.size
    text = if is_number { hide_number(text, name) } else { hide_word(text, name) }
  }

  text
}

// A name such as 1 is only looked for between the codes and the IPv4 addresses.
fn hide_number(text: Str, name: Str) -> Text {
  claim if not text.has('@') { not result.has('@') }

  code = codes.find_reply_code(text)
  var hidden = "", done = 0, from = 0
  while find_number(text, from) is some((start, end)) {
    from = end
    if code == (start, end) or is_status_code_or_ip(text, start, end) {
      hidden.add(hide_word(text[done..start], name))
      hidden.add(text[start..end])
      done = end
    }
  }

  hidden + hide_word(text[done..], name)
}

// Returns the start and end of the next run of digits, with any single dots between them.
fn find_number(text: Str, from: Int) -> (Int, Int)? {
  start = from + try text[from..].find_in(digits)
  var end = text.skip(start, digits)
  while text.get(end) == '.' and text.get(end + 1) is some('0'..='9') {
    end = text.skip(end + 1, digits)
  }

  (start, end)
}

fn is_status_code_or_ip(text: Str, start: Int, end: Int) -> Bool {
  if start > 0 and text[start - 1].is_letter() and not escapes.follows_escape(text, start) {
    return false
  }

  if end < text.size and text[end].is_letter() { return false }
  StatusCode.parse(text[start..end]) is not none or addr.parse(text[start..end]) is not none
}

fn hide_word(text: Str, word: Str) -> Text {
  claim if not text.has('@') { not result.has('@') }

  var hidden = "", rest = text
  while find_word(rest, word) is some((start, end)) {
    hidden.add(rest[..start])
    hidden.add(recipient_mask)
    rest = rest[end..]
  }

  hidden + rest
}
