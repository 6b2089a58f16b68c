// Reads a log of delivery attempts, which is CSV with a header row.
import csv
import system
import time
import ./recipients { Recipient }

// What the sending server made of an attempt. Only `deferred` leaves the message in its queue.
// Of two attempts at the same moment, the one whose status is later in this list stands.
pub type Status = deferred | delivered | expired | bounced

pub data Attempt {
  at: Moment,
  message_id: Str,
  recipient: Recipient,
  customer: Str,
  provider: Str,  // Empty if the log doesn't say.
  status: Status,
  reply: Str,
}

// A row that can't be used. The reason never quotes the row, which may hold an address.
pub data BadRow { line: Int, reason: Text }

// The log's header is unusable, so none of its rows can be read.
pub data BadHeader { reason: Text }

pub type Row = attempt(Attempt) | bad(BadRow)

fn parse_status(text: Str) -> Status? {
  word = text.trim().lower_ascii()
  if word == "sent" { :delivered } else { Status.from_name(word) }
}

// Where each column is in a row.
type Columns {
  count: Int,
  time: Int,
  message_id: Int,
  recipient: Int,
  customer: Int,
  status: Int,
  reply: Int,
  provider: Int?,
}

fn find_column(names: [Text], name: Str) -> Int? {
  if names.count(each => each == name) > 1 {
    fail BadHeader { reason: "the header has two columns named {name}" }
  }

  names.find_where(each => each == name)
}

fn required_column(names: [Text], name: Str) -> Int {
  find_column(names, name) else fail BadHeader { reason: "the header has no column named {name}" }
}

fn Columns.of_header(cells: [Text]) -> Columns {
  names = cells.map(cell => cell.trim().lower_ascii())
  Columns {
    count: names.size,
    time: required_column(names, "time"),
    message_id: required_column(names, "message_id"),
    recipient: required_column(names, "recipient"),
    customer: required_column(names, "customer"),
    status: required_column(names, "status"),
    reply: required_column(names, "reply"),
    provider: find_column(names, "provider"),
  }
}

fn Columns.parse_row(self, cells: [Text], line: Int) -> Attempt {
  if cells.size != @count {
    fail BadRow { line, reason: "expected {@count} cells, but found {cells.size}" }
  }

  at = time.parse(cells[@time].trim())
    else fail BadRow { line, reason: "the time isn't like 2027-01-07T09:30:00Z" }
  message_id = cells[@message_id].trim()
  if message_id.is_empty() { fail BadRow { line, reason: "the message_id is blank" } }
  if recipients.lists_several(cells[@recipient]) {
    fail BadRow { line, reason: "the row has several recipients" }
  }

  recipient = Recipient.parse(cells[@recipient])
    else fail BadRow { line, reason: "the recipient isn't an address" }
  customer = cells[@customer].trim()
  if customer.is_empty() { fail BadRow { line, reason: "the customer is blank" } }
  status = parse_status(cells[@status])
    else fail BadRow { line, reason: "the status isn't delivered, deferred, bounced or expired" }
  provider = if @provider is some(column) { cells[column].trim() } else { "" }

  Attempt { at, message_id, recipient, customer, provider, status, reply: cells[@reply] }
}

// Whether any row so far wasn't CSV, or wasn't an attempt.
pub spec fn met_bad_row() -> Bool {
  csv.LineReader.add_line returned :invalid(_)
    or csv.LineReader.reread_next returned some(:invalid(_))
    or csv.LineReader.end returned :invalid(_)
    or Columns.parse_row failed _
}

// Takes a log one line at a time, so that the log never has to fit in memory.
pub unique type LogReader {
  rows: csv.LineReader,
  columns: Columns? = none,
  pub readonly bad_rows: Size = 0,
}

pub fn LogReader.new() -> LogReader {
  var rows = csv.line_reader(',')

  // A reply may span lines. Rereading keeps one unclosed quote from swallowing the rows after it.
  rows.reread_after_error = true
  rows.max_row_bytes = system.no_limit
  LogReader { rows }
}

pub fn LogReader.add_line(edit self, line: [u8], handle: fn(Row)) {
  claim if succeeds { (@bad_rows > 0) == (old @bad_rows > 0 or met_bad_row()) }

  // Servers reply in any encoding, and a stray byte is no reason to lose the attempt. Each such
  // byte becomes a character of its own, since making them all U+FFFD would merge different pairs.
  step = if line.utf8() is none {
    @rows.add_line(system.decode_file_name(line))
  } else {
    @rows.add_line(line)
  }

  @handle_steps(step, handle)
}

pub fn LogReader.finish(edit self, handle: fn(Row)) {
  claim if succeeds { (@bad_rows > 0) == (old @bad_rows > 0 or met_bad_row()) }

  while @rows.is_mid_row() {
    step = @rows.end()
    @handle_steps(step, handle)
  }

  if @columns is none { fail BadHeader { reason: "there's no header row" } }
}

fn LogReader.handle_steps(edit self, first: csv.LineResult, handle: fn(Row)) {
  claim if succeeds {
    (@bad_rows > 0) == (old @bad_rows > 0 or met_bad_row() or first is :invalid(_))
  }

  @handle_step(first, handle)
  while @rows.reread_next() is some(step) {
    invariant (@bad_rows > 0) == (old @bad_rows > 0 or met_bad_row() or first is :invalid(_))

    @handle_step(step, handle)
  }
}

fn LogReader.handle_step(edit self, step: csv.LineResult, handle: fn(Row)) {
  match step {
    :need_input => {}
    :invalid(kind) => {
      if @columns is none { fail BadHeader { reason: "in the header, {kind.message()}" } }
      @bad_rows += 1
      handle(:bad(BadRow { line: @rows.line, reason: "{kind.message()}" }))
    }
    :row => if @columns is some(columns) {
      attempt = columns.parse_row(@rows.row, @rows.line) catch bad {
        @bad_rows += 1
        return handle(:bad(bad))
      }

      handle(:attempt(attempt))
    } else {
      @columns = Columns.of_header(@rows.row)
    }
  }
}
