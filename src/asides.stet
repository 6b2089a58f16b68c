// Scans a recipient's cell around its asides, which are its parts in double quotes or parentheses.
// As in a mail header, parentheses nest, and a backslash escapes a quote or a parenthesis.

pub table Aside | opener: u8 | closer: u8 {
  quotes        | '"'        | '"'
  parentheses   | '('        | ')'
}

// A backslash that's itself escaped doesn't count.
pub fn is_escaped(text: [u8], at: Int) -> Bool {
  text[at] is '"' | '(' | ')' and (at - text[..at].trim_end_chars(`\`).size) % 2 == 1
}

// Returns the last `wanted` that's in no such aside. The asides are paired up from the end, so a
// stray mark further left changes nothing.
pub inline fn find_last_outside(text: [u8], wanted: u8, aside: Aside) -> Int? {
  var depth = 0
  for at, byte in reverse text {
    is_mark = byte == wanted or byte == aside.opener or byte == aside.closer
    if not is_mark or is_escaped(text, at) { continue }
    if depth == 0 and byte == wanted { return at }
    if depth > 0 and byte == aside.opener { depth -= 1 } else if byte == aside.closer { depth += 1 }
  }

  none
}

// `start` is where the aside begins in what's been kept.
data OpenAside { aside: Aside, start: Int }

// Leaves out the asides of both kinds. One that's never closed leaves nothing out.
pub fn strip(text: [u8]) -> List<u8> {
  last_quote = text.find_last('"') else 0
  last_parenthesis = text.find_last(')') else 0
  var kept = List<u8>(), open = List<OpenAside>()
  for at, byte in text {
    start = kept.size
    kept.push(byte)

    // Outside an aside, a backslash is only a typo.
    if open.last() is some(innermost) {
      if is_escaped(text, at) { continue }
      if byte == innermost.aside.closer {
        kept.truncate(innermost.start)
        _ = open.pop()
      }

      // Nothing opens inside quotes, or at the quote that closes them.
      if innermost.aside == :quotes { continue }
    }

    if byte == '"' and open.is_empty() and at < last_quote {
      open.push(OpenAside { aside: :quotes, start })
    } else if byte == '(' and at < last_parenthesis {
      open.push(OpenAside { aside: :parentheses, start })
    }
  }

  kept
}
