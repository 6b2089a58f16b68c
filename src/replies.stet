// Puts a server's reply on one printable line, with its addresses masked.
import printf
import ./codes
import ./escapes
import ./privacy { Redacted }
import ./recipients { Recipient }
import ./spellings { find_word, spellings_of }

pub type Reply {
  lines: Text,                        // Its escaped white space has been made plain.
  pub readonly recipient: Recipient,  // As it's spelled in the printable line.
}

pub fn Reply.new(logged: Str, to: Recipient) -> Reply {
  recipient = Recipient { name: respelled(to.name), domain: respelled(to.domain) }
  lines: Text = if logged.has('\\') {
    with_plain_spaces(respelled(logged), recipient)
  } else {
    logged
  }

  Reply { lines, recipient }
}

pub fn Reply.line(self) -> Redacted { @redact(codes.unwrap_lines(@lines)) }

pub fn Reply.line_with_every_status(self) -> Redacted {
  @redact(codes.unwrap_with_every_status(@lines))
}

fn Reply.redact(self, line: Str) -> Redacted {
  privacy.hide_addresses(printf.replace_control_chars(line), @recipient)
}

// Spells text as the printable line will. The brackets keep a space at either end, as in the name
// of "ann @x.example".
fn respelled(text: Str) -> Text {
  spaced = "<{text}>".words().list().join(" ")
  printf.replace_control_chars(spaced[1..spaced.size - 1])
}

// An escape whose letter belongs to the recipient, as in CORP\nancy, is left, or the rest of the
// name wouldn't be masked.
fn with_plain_spaces(reply: Str, recipient: Recipient) -> Text {
  var is_recipient = List.filled(reply.size, false)
  for spelling in spellings_of(recipient) {
    var done = 0
    while find_word(reply[done..], spelling) is some((start, end)) {
      for at in done + start..done + end { is_recipient[at] = true }
      done += end
    }
  }

  escapes.with_plain_spaces(reply, is_plain_letter: at => is_recipient[at])
}
