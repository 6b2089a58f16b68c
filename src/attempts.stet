// Reads a log of delivery attempts, which is CSV with a header row.
import csv
import system
import time
import unicode

// What the sending server made of an attempt. Only `deferred` leaves the message in its queue.
// Of two attempts at the same moment, the one whose status is later in this list stands.
pub type Status = deferred | delivered | expired | bounced

// An address in lower case, so that two spellings of it are equal. Only a name may hold an @, so
// two recipients never read the same.
pub data Recipient { name: Text, domain: Text } where not name.is_empty() and not domain.has('@')

pub data Attempt {
  at: Moment,
  message_id: Str,
  recipient: Recipient,
  customer: Str,
  provider: Str,  // Empty if the log doesn't say.
  status: Status,
  reply: Str,
}

// A row that can't be used. The reason never quotes the row, which may hold an address.
pub data BadRow { line: Int, reason: Text }

// The log's header is unusable, so none of its rows can be read.
pub data BadHeader { reason: Text }

pub type Row = attempt(Attempt) | bad(BadRow)

pub fn Recipient.parse(text: Str) -> Recipient? {
  lower = unicode.lower_simple(text.trim())

  // A bounce report puts the address's type before it.
  address = without_brackets(without_comment(lower.trim_prefix("rfc822;")).trim()).trim()
  (name, some(domain)) = address.cut_last('@') else return none
  if name.is_empty() or domain.is_empty() { return none }
  Recipient { name, domain }
}

// A log may write `ann@x.example (Ann Lee (Sales))`. The comment is read from its end, since the
// address may hold parentheses too.
fn without_comment(text: Str) -> Str {
  rest = text.strip_suffix(")") else return text
  first_at_sign = rest.find('@') else return text
  var address = text, depth = 1
  for at in reverse first_at_sign..rest.size {
    if depth == 0 and rest[at] is '@' | '>' { break }
    if rest[at] is not '(' | ')' or follows_backslash(rest, at) { continue }

    // A name's parentheses may not pair up, so the last one may start it, or any after a space.
    if rest[at] == '(' and (depth == 1 or address.size == text.size or rest[at - 1].is_space()) {
      before = rest[..at].trim_end()
      if not before.ends_with("@") { address = before }
    }

    if depth > 0 {
      depth += if rest[at] == ')' { 1 } else { -1 }
    }
  }

  address
}

// A log may write `<ann@x.example>`, or `Ann Lee <ann@x.example>`.
fn without_brackets(text: Str) -> Str {
  rest = text.strip_suffix(">") else return text.trim_prefix("<")

  // A quoted address may hold a bracket, and a mistyped one may hold a lone quote.
  opening = last_unquoted_bracket(rest) else rest.find_last('<') else return rest
  rest[opening + 1..]
}

fn last_unquoted_bracket(text: [u8]) -> Int? {
  var is_quoted = false
  for at, byte in reverse text {
    if byte == '<' and not is_quoted { return at }
    if byte == '"' and not follows_backslash(text, at) { is_quoted = not is_quoted }
  }

  none
}

// A backslash that's itself escaped doesn't count.
fn follows_backslash(text: [u8], at: Int) -> Bool {
  (at - text[..at].trim_end_chars(`\`).size) % 2 == 1
}

// Whether there's an @ on each side of a comma or a semicolon.
fn lists_several(recipient: Str) -> Bool {
  if recipient.find('@') == recipient.find_last('@') { return false }
  outside = without_asides(recipient)
  after_first = outside.cut('@').1 else return false
  (between, some(_)) = after_first.cut_last('@') else return false
  between.has(',') or between.has(';')
}

// Leaves out all that's in double quotes or parentheses. As in a mail header, parentheses nest, and
// a backslash inside either escapes the next byte. One that's never closed leaves nothing out.
fn without_asides(text: [u8]) -> List<u8> {
  last_quote = text.find_last('"') else 0
  last_parenthesis = text.find_last(')') else 0
  var kept = List<u8>(), openings = List<Int>(), is_escaped = false
  for at, byte in text {
    kept.push(byte)
    opener = openings.last().map(opening => kept[opening])
    if is_escaped {
      is_escaped = false
    } else if (opener == '"' and byte == '"') or (opener == '(' and byte == ')') {
      kept.truncate(openings.pop() else panic("there's an opener"))
    } else if (byte == '"' and opener is none and at < last_quote)
        or (byte == '(' and opener != '"' and at < last_parenthesis) {
      openings.push(kept.size - 1)
    } else {
      is_escaped = byte == '\\' and opener is not none
    }
  }

  kept
}

fn parse_status(text: Str) -> Status? {
  word = text.trim().lower_ascii()
  if word == "sent" { :delivered } else { Status.from_name(word) }
}

// Where each column is in a row.
type Columns {
  count: Int,
  time: Int,
  message_id: Int,
  recipient: Int,
  customer: Int,
  status: Int,
  reply: Int,
  provider: Int?,
}

fn find_column(names: [Text], name: Str) -> Int? {
  if names.count(each => each == name) > 1 {
    fail BadHeader { reason: "the header has two columns named {name}" }
  }

  names.find_where(each => each == name)
}

fn required_column(names: [Text], name: Str) -> Int {
  find_column(names, name) else fail BadHeader { reason: "the header has no column named {name}" }
}

fn Columns.of_header(cells: [Text]) -> Columns {
  names = cells.map(cell => cell.trim().lower_ascii())
  Columns {
    count: names.size,
    time: required_column(names, "time"),
    message_id: required_column(names, "message_id"),
    recipient: required_column(names, "recipient"),
    customer: required_column(names, "customer"),
    status: required_column(names, "status"),
    reply: required_column(names, "reply"),
    provider: find_column(names, "provider"),
  }
}

fn Columns.parse_row(self, cells: [Text], line: Int) -> Attempt {
  if cells.size != @count {
    fail BadRow { line, reason: "expected {@count} cells, but found {cells.size}" }
  }

  at = time.parse(cells[@time].trim())
    else fail BadRow { line, reason: "the time isn't like 2027-01-07T09:30:00Z" }
  message_id = cells[@message_id].trim()
  if message_id.is_empty() { fail BadRow { line, reason: "the message_id is blank" } }
  if lists_several(cells[@recipient]) {
    fail BadRow { line, reason: "the row has several recipients" }
  }

  recipient = Recipient.parse(cells[@recipient])
    else fail BadRow { line, reason: "the recipient isn't an address" }
  customer = cells[@customer].trim()
  if customer.is_empty() { fail BadRow { line, reason: "the customer is blank" } }
  status = parse_status(cells[@status])
    else fail BadRow { line, reason: "the status isn't delivered, deferred, bounced or expired" }
  provider = if @provider is some(column) { cells[column].trim() } else { "" }

  Attempt { at, message_id, recipient, customer, provider, status, reply: cells[@reply] }
}

// Whether any row so far wasn't CSV, or wasn't an attempt.
pub spec fn met_bad_row() -> Bool {
  csv.LineReader.add_line returned :invalid(_)
    or csv.LineReader.reread_next returned some(:invalid(_))
    or csv.LineReader.end returned :invalid(_)
    or Columns.parse_row failed _
}

// Takes a log one line at a time, so that the log never has to fit in memory.
pub unique type LogReader {
  rows: csv.LineReader,
  columns: Columns? = none,
  pub readonly bad_rows: Size = 0,
}

pub fn LogReader.new() -> LogReader {
  var rows = csv.line_reader(',')

  // A reply may span lines. Rereading keeps one unclosed quote from swallowing the rows after it.
  rows.reread_after_error = true
  rows.max_row_bytes = system.no_limit
  LogReader { rows }
}

pub fn LogReader.add_line(edit self, line: [u8], handle: fn(Row)) {
  claim if succeeds { (@bad_rows > 0) == (old @bad_rows > 0 or met_bad_row()) }

  // Servers reply in any encoding, and a stray byte is no reason to lose the attempt. Each such
  // byte becomes a character of its own, since making them all U+FFFD would merge different pairs.
  step = if line.utf8() is none {
    @rows.add_line(system.decode_file_name(line))
  } else {
    @rows.add_line(line)
  }

  @handle_steps(step, handle)
}

pub fn LogReader.finish(edit self, handle: fn(Row)) {
  claim if succeeds { (@bad_rows > 0) == (old @bad_rows > 0 or met_bad_row()) }

  while @rows.is_mid_row() {
    step = @rows.end()
    @handle_steps(step, handle)
  }

  if @columns is none { fail BadHeader { reason: "there's no header row" } }
}

fn LogReader.handle_steps(edit self, first: csv.LineResult, handle: fn(Row)) {
  claim if succeeds {
    (@bad_rows > 0) == (old @bad_rows > 0 or met_bad_row() or first is :invalid(_))
  }

  @handle_step(first, handle)
  while @rows.reread_next() is some(step) {
    invariant (@bad_rows > 0) == (old @bad_rows > 0 or met_bad_row() or first is :invalid(_))

    @handle_step(step, handle)
  }
}

fn LogReader.handle_step(edit self, step: csv.LineResult, handle: fn(Row)) {
  match step {
    :need_input => {}
    :invalid(kind) => {
      if @columns is none { fail BadHeader { reason: "in the header, {kind.message()}" } }
      @bad_rows += 1
      handle(:bad(BadRow { line: @rows.line, reason: "{kind.message()}" }))
    }
    :row => if @columns is some(columns) {
      attempt = columns.parse_row(@rows.row, @rows.line) catch bad {
        @bad_rows += 1
        return handle(:bad(bad))
      }

      handle(:attempt(attempt))
    } else {
      @columns = Columns.of_header(@rows.row)
    }
  }
}
