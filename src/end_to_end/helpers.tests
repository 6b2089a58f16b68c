// Builds a log's rows, runs the command on them, and picks sections out of its digest.
import server/scenarios { CommandResult, run_command, write_file }

pub const header = "time,message_id,recipient,customer,status,reply\n"
pub const known_header = "# bounce-digest known templates, version 1\n"

// The ends of rows, each with a status and a reply.
pub const sent = "sent,"
pub const blocklisted = "bounced,550 5.7.1 Client 192.0.2.7 is blocklisted"
pub const poor_reputation = "bounced,554 5.7.1 Poor reputation"
pub const no_user = "bounced,550 5.1.1 User unknown"
pub const slowed = "deferred,421 4.7.0 Too many connections"
pub const not_today = "bounced,554 Not today"

pub const delivery = row(1, "delivered,250 ok")

// A row for a numbered message, at a time on 2027-01-07.
pub fn row(
  number: Int,
  ending: Str,
  clock: Str = "09:00:00Z",
  recipient: Str = "ann@x.example",
  customer: Str = "acme",
) -> Text {
  "2027-01-07T{clock},m{number},{recipient},{customer},{ending}\n"
}

// The same row for each message from `first` to `last`.
pub fn rows(first: Int, last: Int, clock: Str, domain: Str, customer: Str, ending: Str) -> Text {
  var text = ""
  for number in first..=last {
    text.add(row(number, ending, clock, "ann@{domain}", customer))
  }

  text
}

// A message for each recipient and reply, a minute apart.
pub fn refusals(status: Str, replies: [(Str, Str)]) -> Text {
  var text = ""
  for at, (recipient, reply) in replies {
    text.add(row(at, "{status},{quoted(reply)}", "09:{at.zero_pad(2)}:00Z", quoted(recipient)))
  }

  text
}

pub fn bounces(replies: [Str]) -> Text {
  refusals("bounced", replies.map(reply => ("ann@x.example", reply)))
}

pub fn quoted(cell: Str) -> Text { "\"" + cell.replace("\"", "\"\"") + "\"" }

// These three take a log's rows, and add its header.
pub fn write_log(path: Str, log: Str) { write_file(path, header + log) }

pub fn run_log(log: [u8], options: Str = "") -> CommandResult {
  run_command(options, input: concat([header, log]))
}

pub fn digest_of(log: [u8], options: Str = "") -> Text {
  result = run_log(log, options)
  expect result.exit_code == 0
  result.stdout
}

pub fn refused(message: Str) -> CommandResult {
  CommandResult { exit_code: 2, stderr: "bounce-digest: {message}\n" }
}

// The rest of a digest after a section's title, without its last line break.
pub fn after_title(digest: Str, title: Str) -> Text {
  rest = digest.cut_text("\n{title}\n").1 else panic("the digest has that section")
  rest.trim_suffix("\n")
}

pub fn section(digest: Str, title: Str) -> Text { after_title(digest, title).cut_text("\n\n").0 }

pub fn without_section(digest: Str, title: Str) -> Text {
  digest.replace_first("\n{title}\n{section(digest, title)}\n", "")
}
