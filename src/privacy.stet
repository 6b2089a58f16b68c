// Masks addresses in a server's reply. All later steps see only what this module lets through.
part proofs/privacy

import unicode
import ./bare_names
import ./escapes
import ./recipients { Recipient }
import ./spellings {
  address_mask, at_signs, joins_words, recipient_mask, size_of_prefix, spellings_of,
  start_of_suffix,
}

// An address has to have an @, so text without one holds no address.
pub type Redacted { pub readonly text: Text }
  claim not @text.has('@')

const name_ends = ascii_set(" \t\r\n<>()[],;:")

// Masks the recipient's address as <recipient>, and any other as <address>.
pub fn hide_addresses(reply: Str, recipient: Recipient) -> Redacted {
  // All that's shown is masks, and the text between the addresses.
  spec whole = with_plain_at_signs(reply)
  claim result.text == masked(whole, find_addresses(whole, recipient), whole.size)

  plain = with_plain_at_signs(reply)
  addresses = find_addresses(plain, recipient)
  var text = "", done = 0
  for index, address in addresses {
    invariant done == end_of(addresses[..index])
    invariant text == masked(plain, addresses[..index], done)
    invariant not text.has('@')

    proof shows_no_at_sign(plain, done, address.start)
    text.add(plain[done..address.start])
    text.add(address.mask())
    done = address.end
  }

  proof shows_no_at_sign(plain, done, plain.size)
  text.add(plain[done..])
  Redacted { text }
}

pub fn Redacted.hide_name(self, recipient: Recipient) -> Redacted {
  Redacted { text: bare_names.hide(@text, recipient) }
}

fn with_plain_at_signs(reply: Str) -> Text {
  claim every sign in at_signs { not result.contains(sign) }

  var plain: Text = reply
  for index, sign in at_signs {
    prove every done in at_signs[..index + 1] {
      not plain.bytes.replace(sign, "@").contains(done)
    } by {
      replacing_leaves_none(plain, sign, done)
    }

    if plain.contains(sign) { plain = plain.replace(sign, "@") }
  }

  plain
}

// The bytes of a reply from `start` up to `end`.
data Address { start: Size, end: Size, is_recipient: Bool }

fn Address.mask(self) -> Str {
  if @is_recipient { recipient_mask } else { address_mask }
}

fn find_addresses(text: Str, recipient: Recipient) -> List<Address> {
  // The addresses are in order, each holds an @, and no private byte is left outside them.
  claim are_addresses(text, result) and can_show(text, end_of(result), text.size)

  var addresses = List<Address>(), done = 0
  while next_address(text, done, recipient) is some(address) {
    invariant done == end_of(addresses)
      and 0 <= done <= text.size
      and are_addresses(text, addresses)

    addresses.push(address)
    done = address.end
  }

  addresses
}

fn next_address(text: Str, from: Size, recipient: Recipient) -> Address? {
  require from <= text.size
  claim can_show(text, from, result?.start else text.size)
  claim if result is some(address) { part_of(text, address.start, address.end).has('@') }

  (before, some(tail)) = text[from..].cut('@') else return none
  extent = find_extent(before, tail, recipient)
  start = from + extent.name_start
  end = from + before.size + 1 + extent.domain_size

  // A mask has brackets of its own, so it takes the place of those around the address.
  brackets = Int(start > from and text[start - 1] == '<' and text.get(end) == '>')
  Address { start: start - brackets, end: end + brackets, is_recipient: extent.is_recipient }
}

// How far an address reaches into the text before its @, and the text after it.
data Extent { name_start: Int, domain_size: Int, is_recipient: Bool }

fn find_extent(before: Str, tail: Str, recipient: Recipient) -> Extent {
  claim 0 <= result.name_start <= before.size
    and (result.name_start == 0 or not is_usual_in_names(before[result.name_start - 1]))
  claim 0 <= result.domain_size <= tail.size

  // A bad address is often mistyped, so the recipient's is found by its spelling, and not its form.
  var start = before.size
  for spelling in spellings_of(recipient) {
    (head, some(rest)) = spelling.cut('@') else continue
    name_start = start_of_suffix(before, head) else continue
    is_whole = name_start == 0 or not continues_name(before[name_start - 1])
    if is_whole and size_of_prefix(tail, rest) is some(size) and domain_size(tail) <= size {
      return Extent { name_start, domain_size: size, is_recipient: true }
    }

    start = min(start, name_start)
  }

  // A quoted name may hold spaces.
  if before.strip_suffix("\"") is some(quoted) and quoted.find_last('"') is some(opening) {
    start = min(start, opening)
  }

  while start > 0
      and (not name_ends.has(before[start - 1])
        or escapes.ends_with_entity(before.bytes[..start])) {
    start -= 1
  }

  Extent { name_start: start, domain_size: domain_size(tail), is_recipient: false }
}

fn continues_name(byte: u8) -> Bool {
  byte.is_letter() or byte.is_digit() or byte >= 0x80 or byte is '.' | '-' | '_' | '+'
}

fn domain_size(text: Str) -> Int {
  var size = 0, previous = '.'
  for (at, char) in unicode.char_indices(text) {
    // A label may be in Chinese, but Chinese straight after another script starts a new word.
    is_letter = joins_words(char) or (unicode.is_letter(char) and not joins_words(previous))
    previous = char
    if is_letter or char is '-' | '_' | '\u{fffd}' {
      size = at + char.utf8_size()
    } else if char != '.' or size < at {
      break
    }
  }

  size
}

spec fn end_of(addresses: [Address]) -> Int { addresses.last()?.end else 0 }

// The text up to `end`, with a mask in place of each address.
spec fn masked(text: [u8], addresses: [Address], end: Int) -> [u8] {
  between = part_of(text, end_of(addresses), end)
  last = addresses.last() else return between
  masked(text, addresses[..addresses.size - 1], last.start) + last.mask() + between
}

spec fn part_of(text: [u8], start: Int, end: Int) -> [u8] {
  if 0 <= start <= end <= text.size { text[start..end] } else { [] }
}

// Whether this byte is an @, or is in the run of a name's usual characters that ends at one.
spec fn is_private(text: [u8], at: Int) -> Bool {
  0 <= at and any sign in at..text.size {
    text[sign] == '@' and every k in at..sign { is_usual_in_names(text[k]) }
  }
}

spec fn is_usual_in_names(byte: u8) -> Bool {
  byte is 'a'..='z' | 'A'..='Z' | '0'..='9' | '.' | '-' | '_' | '+' | 0x80..=0xff
}

spec fn can_show(text: [u8], start: Int, end: Int) -> Bool {
  0 <= start <= end <= text.size and every at in start..end { not is_private(text, at) }
}

spec fn are_addresses(text: [u8], addresses: [Address]) -> Bool {
  every index, address in addresses {
    can_show(text, if index == 0 { 0 } else { addresses[index - 1].end }, address.start)
      and part_of(text, address.start, address.end).has('@')
  }
}
