// Makes a message's id safe to print.
import printf
import unicode
import ./catalog { Template }
import ./ledger { Ledger }
import ./recipients { Recipient }
import ./spellings { at_signs, names_of, recipient_mask, size_of_prefix, start_of_suffix }

// An id that's built like a return path writes ann@x.example as ann=x.example.
const at_signs_in_ids: List<Text> = at_signs + ["@", "="]

// Returns how each example's id is printed. An id may name another of its message's recipients than
// the one who got the example's reply.
pub fn of_examples(templates: [Template], ledger: Ledger) -> Map<Text, Text> {
  recipients = ledger.recipients_of(templates.map(it => copy it.earliest.message_id))
  Map.of_pairs(recipients.map((id, own) => (copy id, printable_id(id, own))))
}

// A Message-ID looks like an address, and has to be searchable. So all that's masked is what spells
// the address of one of the message's recipients.
pub fn printable_id(id: Str, recipients: [Recipient]) -> Text {
  // An id can't start a line of its own, or an escape sequence.
  claim every byte in result.bytes { byte >= ' ' and byte != 127 }

  var is_private_byte = List.filled(id.size, false)
  for (start, end) in find_in_id(id, recipients) {
    for at in start..end { is_private_byte[at] = true }
  }

  var text = ""
  for (at, char) in unicode.char_indices(id) {
    if not is_private_byte[at] {
      text.push_char(char)
    } else if at == 0 or not is_private_byte[at - 1] {
      text.add(recipient_mask)
    }
  }

  printf.replace_control_chars(text)
}

// Returns the start and end of each of the recipients' addresses. They may overlap.
fn find_in_id(id: Str, recipients: [Recipient]) -> List<(Int, Int)> {
  var found = List<(Int, Int)>()
  for (at, _) in unicode.char_indices(id) {
    sign = at_signs_in_ids.first_where(it => id[at..].starts_with(it)) else continue
    domain_start = at + sign.size
    for recipient in recipients {
      end = domain_start + (size_of_prefix(id[domain_start..], recipient.domain) else continue)
      for name in names_of(recipient) {
        for spelling in [copy name, name.percent_encode()] {
          if start_of_suffix(id[..at], spelling) is some(start) { found.push((start, end)) }
        }
      }
    }
  }

  found
}
