// These tests run the real main on a simulated machine. They cover reading logs, and the other
// subjects are in end_to_end/.
import tasks
import server/scenarios {
  CommandResult, check_all_or_nothing, check_concurrent, read_file, run_command, start_command,
  write_file,
}
import ./end_to_end/helpers {
  after_title, bounces, delivery, digest_of, header, refusals, refused, row, rows, run_log, section,
  sent, without_section, write_log,
}

pub fn with_tool(scene: fn()) {
  scenarios.run(main, autostart: false, files: [("log.csv", header + delivery)], scene)
}

test "logs come from files or standard input" with scenarios {
  with_tool(() => {
    from_file = run_command("log.csv")
    expect from_file.exit_code == 0 and from_file.stdout.contains("1 attempt")
    expect run_log(delivery) == from_file
    expect digest_of(delivery, "log.csv -").contains("2 attempts")
  })
}

test "a log that can't be read gives no digest" with scenarios {
  with_tool(() => {
    expect run_command("log.csv gone.csv") == refused("gone.csv: no such file or folder")
    expect run_command("", input: delivery)
      == refused("standard input: the header has no column named time")
  })
}

test "bad rows are reported without their addresses, and the rest is digested" with scenarios {
  with_tool(() => {
    write_log("bad.csv", delivery + "bob@x.example\n".repeat(12))
    result = run_command("bad.csv")
    expect result.exit_code == 1 and result.stdout.contains("1 attempt")
    expect result.stdout.contains("INCOMPLETE: 12 bad rows left out")

    messages = result.stderr.lines()
    expect messages.size == 11 and not result.stderr.contains("bob")
    expect messages[0] == "bounce-digest: bad.csv:3: expected 6 cells, but found 1"
    expect messages[10] == "bounce-digest: left out 12 bad rows"
  })
}

test "bad rows of any kind add up across logs, and a good log after them hides none"
    with scenarios {
  with_tool(() => {
    write_log("bad.csv", "short\n".repeat(4) + "stray\rreturn\n" + "\"cut off")
    result = run_command("bad.csv bad.csv log.csv")
    expect result.exit_code == 1 and result.stdout.contains("\nINCOMPLETE: 12 bad rows left out\n")
    expect result.stderr.lines().size == 11
  })
}

test "a pair's retries count once, even across logs" with scenarios {
  with_tool(() => {
    deferral = row(1, "deferred,421 busy", "08:00:00Z", "ANN@x.example")
    write_log("earlier.csv", deferral.repeat(3))
    output = run_command("log.csv earlier.csv").stdout
    expect output.contains("4 attempts for 1 message and recipient pair\n")
    expect output.contains("delayed        1  100.0%\n")
  })
}

test "pairs that differ only in bytes that aren't UTF-8 stay apart" with scenarios {
  with_tool(() => {
    log = "2027-01-07T09:00:00Z,m^,zq^vk@x^.example,caf^,bounced,550 5.1.1 zq^vk (zq^vk@x^.example) d^j^\n"
      + "2027-01-07T10:00:00Z,m^,zq~vk@x^.example,caf^,delivered,250 ok\n"
      + "2027-01-07T10:00:00Z,m~,zq^vk@x^.example,caf^,delivered,250 ok\n"
    latin1 = log.bytes.replace("^", [0xe9]).replace("~", [0xe8])
    output = digest_of(latin1)
    expect output.contains("3 attempts for 3 message and recipient pairs\n")
    expect output.contains("550 5.1.1 <recipient> (<recipient>) d�j�\n    bad address")
    expect output.contains("\ncaf� ") and output.contains("\nx�.example ")
  })
}

test "an escaped line break doesn't hide a refusal of the sender" with scenarios {
  with_tool(() => {
    log = refusals("bounced", [
      ("ann@x.example", `550 5.1.1 User unknown\nSPF failed`),
      ("bob@x.example", `550-Mail\n550 from refused: user unknown`),
    ])
    expect after_title(digest_of(log), "CLASSIFIED TEMPLATES") == """
      none

      UNCLASSIFIED TEMPLATES
      550 5.1.1 User unknown SPF failed
          conflicting evidence: 5.1.1 says bad address; "user unknown" says bad address; "spf" may be about the sender
          1 pair, 1 refusal, first at 2027-01-07T09:00:00.000Z
      550 Mail from refused: user unknown
          conflicting evidence: "user unknown" says bad address; "mail from" may be about the sender
          1 pair, 1 refusal, first at 2027-01-07T09:01:00.000Z
      """
  })
}

test "an escaped line break is white space, unless it starts the name" with scenarios {
  with_tool(() => {
    log = refusals("deferred", [
      ("ann@x.example", "452-4.2.2 The inbox is out of\n452 4.2.2 storage space"),
      ("bob@x.example", `452-4.2.2 The inbox is out of\n452 4.2.2 storage space`),
      ("cy@x.example", `452-4.2.2 The inbox is out of\r\n\t452 4.2.2 storage space`),
      ("nancy@x.example", `452 4.2.2 CORP\nancy is over quota`),
    ])
    expect after_title(digest_of(log), "CLASSIFIED TEMPLATES") == """
      452 4.2.2 The inbox is out of storage space
          full mailbox, by 4.2.2, "out of storage"
          3 pairs, 3 refusals, first at 2027-01-07T09:00:00.000Z
      452 4.2.2 CORP\\<recipient> is over quota
          full mailbox, by 4.2.2, "over quota"
          1 pair, 1 refusal, first at 2027-01-07T09:03:00.000Z

      UNCLASSIFIED TEMPLATES
      none
      """
  })
}

test "a code counts with a colon after it, or a quote before it" with scenarios {
  with_tool(() => {
    log = refusals("deferred", [
      ("ann@x.example", "421: Service not available"),
      ("bob@x.example", "Remote server returned '421 Service not available'"),
      ("cy@x.example", `Queue "421" is closed`),
    ])
    expect after_title(digest_of(log), "CLASSIFIED TEMPLATES") == """
      421: Service not available
          slowdown, by 421
          1 pair, 1 refusal, first at 2027-01-07T09:00:00.000Z
      Remote server returned '421 Service not available'
          slowdown, by 421
          1 pair, 1 refusal, first at 2027-01-07T09:01:00.000Z

      UNCLASSIFIED TEMPLATES
      Queue "<n>" is closed
          no code or phrase gives a cause
          1 pair, 1 refusal, first at 2027-01-07T09:02:00.000Z
          example: Queue "421" is closed
      """
  })
}

test "the team's rules replace the default ones" with scenarios {
  with_tool(() => {
    log = bounces(["550 ann@x.example is over quota", "550 error S3150"])
    expect digest_of(log).contains(`full mailbox, by "over quota"`)

    write_file("team.rules", "blocked_sender: S3150\n")
    output = digest_of(log, "--rules team.rules")
    expect output.contains(`blocked sender, by "S3150"`) and not output.contains("full mailbox, by")

    write_file("team.rules", "\nS3150\n")
    expect run_command("--rules team.rules") == refused("team.rules:2: expected CAUSE: PHRASE")
    expect run_command("--rules gone") == refused("gone: no such file or folder")
  })
}

test "a domain can't belong to two providers" with scenarios {
  with_tool(() => {
    write_file("team.rules", "provider one: x.example\nprovider two: X.example\n")
    expect run_command("--rules team.rules log.csv")
      == refused("team.rules:2: x.example already belongs to one")
  })
}

test "a temporary refusal isn't a bad address by a status code alone, or a phrase alone"
    with scenarios {
  with_tool(() => {
    log = refusals("deferred", [
      ("ann@x.example", "451 4.3.0 <ann@x.example> Unknown error, try later"),
      (
        "bob@x.example",
        "421 Too many invalid recipient addresses from 192.0.2.7, closing connection",
      ),
      (
        "cy@x.example",
        "450 4.1.1 <cy@x.example>: Recipient address rejected: unverified address: Address verification in progress",
      ),
      ("di@x.example", "450 4.1.1 User unknown"),
      ("eve@x.example", "550 No such user"),
      ("farid@x.example", "452 Mailbox full"),
    ])
    expect after_title(digest_of(log), "CLASSIFIED TEMPLATES") == """
      450 4.1.1 User unknown
          bad address, by 4.1.1, "user unknown"
          1 pair, 1 refusal, first at 2027-01-07T09:03:00.000Z
      452 Mailbox full
          full mailbox, by "mailbox full"
          1 pair, 1 refusal, first at 2027-01-07T09:05:00.000Z
      550 No such user
          bad address, by "no such user"
          1 pair, 1 refusal, first at 2027-01-07T09:04:00.000Z

      UNCLASSIFIED TEMPLATES
      421 Too many invalid recipient addresses from <ip>, closing connection
          conflicting evidence: "invalid recipient" says bad address; 421 says temporary
          1 pair, 1 refusal, first at 2027-01-07T09:01:00.000Z
          example: 421 Too many invalid recipient addresses from 192.0.2.7, closing connection
      450 4.1.1 <recipient>: Recipient address rejected: unverified address: Address verification in progress
          conflicting evidence: 4.1.1 says bad address; 450 says temporary
          1 pair, 1 refusal, first at 2027-01-07T09:02:00.000Z
      451 4.3.0 <recipient> Unknown error, try later
          conflicting evidence: "recipient unknown" says bad address; 451 says temporary
          1 pair, 1 refusal, first at 2027-01-07T09:00:00.000Z
      """
  })
}

test "a temporary code counts against a team's phrase too, unless something else already does"
    with scenarios {
  with_tool(() => {
    write_file("team.rules", "bad_address: domain not found\n")
    by_phrase = `conflicting evidence: "domain not found" says bad address`
    for (reply, evidence) in [
      ("450 4.1.2 Domain not found", `bad address, by 4.1.2, "domain not found"`),
      ("Remote server said: 450 Domain not found", "{by_phrase}; 450 says temporary"),
      (
        "451 4.1.1 Lookup failed",
        "conflicting evidence: 4.1.1 says bad address; 451 says temporary",
      ),
      ("550 5.1.1 Lookup failed", "bad address, by 5.1.1"),
      ("450 Domain not found for HELO", "{by_phrase}; \"helo\" may be about the sender"),
    ] {
      output = digest_of(bounces([reply]), "--rules team.rules")
      expect output.contains("\n{reply}\n    {evidence}\n")
    }
  })
}

test "a list that's cut short says so" with scenarios {
  with_tool(() => {
    output = digest_of(bounces(["550 no", "", "", "550 never"]), "--top 1")
    expect output.contains("UNCLASSIFIED TEMPLATES\n(no reply)\n")
    expect output.contains("... and 2 more\n") and not output.contains("550 n")
    expect run_command("--top 0 log.csv").exit_code == 2
    expect run_command("--top {Int.max_value()} log.csv") == run_command("log.csv")
  })
}

test "a table that's cut short still adds up" with scenarios {
  with_tool(() => {
    write_log("birch.csv", row(0, "bounced,550 5.1.1 no", customer: "birch"))
    write_log("cobalt.csv", row(2, sent, recipient: "bo@x.example", customer: "cobalt"))
    expect run_command("--top 1 log.csv birch.csv cobalt.csv").stdout.contains("""
      customer  pairs  trouble    rate  bad address  full mailbox  slowdown  blocked sender  unclassified
      birch         1        1  100.0%            1             0         0               0             0
      (2 more)      2        0    0.0%            0             0         0               0             0
      """)
  })
}

test "one customer's trouble is told from a provider-wide problem" with scenarios {
  with_tool(() => {
    log = rows(1, 20, "09:00:00Z", "gmail.com", "acme", sent)
      + rows(21, 29, "09:00:00Z", "gmail.com", "birch", "bounced,550 5.1.1 no")
      + rows(30, 40, "09:00:00Z", "gmail.com", "birch", sent)
      + rows(41, 45, "09:00:00Z", "hotmail.com", "acme", "bounced,550 5.7.1 no")
      + rows(46, 60, "09:00:00Z", "hotmail.com", "acme", sent)
      + rows(61, 75, "09:00:00Z", "outlook.com", "birch", "bounced,550 5.7.1 no")
      + rows(76, 80, "09:00:00Z", "outlook.com", "birch", sent)
      + rows(81, 86, "09:00:00Z", "x.example", "acme", "bounced,552 5.2.2 no")
      + rows(87, 100, "09:00:00Z", "x.example", "acme", sent)
    expect digest_of(log).contains("""
      WHOSE PROBLEM
      scope          provider   cause           who          their pairs       others' pairs
      provider-wide  microsoft  blocked sender  2 customers  20 of 40 (50.0%)  -
      one customer   google     bad address     birch        9 of 20 (45.0%)   0 of 20 (0.0%)
      unclear        x.example  full mailbox    acme         6 of 20 (30.0%)   none
      """)
    expect digest_of(log, "--threshold 80").contains("WHOSE PROBLEM\nnone\n")
  })
}

test "small customers are judged together" with scenarios {
  with_tool(() => {
    log = rows(1, 20, "09:00:00Z", "x.example", "acme", sent)
      + rows(21, 22, "09:00:00Z", "x.example", "birch", "bounced,421 no")
      + rows(23, 40, "09:00:00Z", "x.example", "birch", sent)
      + rows(41, 42, "09:00:00Z", "x.example", "cobalt", "bounced,421 no")
      + rows(43, 60, "09:00:00Z", "x.example", "cobalt", sent)
      + rows(61, 62, "09:00:00Z", "x.example", "dune", "bounced,421 no")
      + rows(63, 80, "09:00:00Z", "x.example", "dune", sent)
    expect digest_of(log).contains("""
      scope    provider   cause     who                their pairs      others' pairs
      unclear  x.example  slowdown  3 small customers  6 of 60 (10.0%)  -

      """)
  })
}

test "the pool's problem comes before a named customer's with as much trouble" with scenarios {
  with_tool(() => {
    log = rows(1, 6, "09:00:00Z", "x.example", "acme", "bounced,421 no")
      + rows(7, 20, "09:00:00Z", "x.example", "acme", sent)
      + rows(21, 40, "09:00:00Z", "x.example", "birch", sent)
      + rows(41, 60, "09:00:00Z", "x.example", "cobalt", sent)
      + rows(61, 63, "09:00:00Z", "x.example", "dune", "bounced,421 no")
      + rows(64, 80, "09:00:00Z", "x.example", "dune", sent)
      + rows(81, 83, "09:00:00Z", "x.example", "elm", "bounced,421 no")
      + rows(84, 100, "09:00:00Z", "x.example", "elm", sent)
    expect digest_of(log).contains("""
      unclear       x.example  slowdown  2 small customers  6 of 40 (15.0%)  -
      one customer  x.example  slowdown  acme               6 of 20 (30.0%)  6 of 80 (7.5%)

      """)
  })
}

// The texts of the new templates that a run prints.
fn new_templates(options: Str, log: Str) -> List<Text> {
  entries = section(digest_of(log, options), "NEW TEMPLATES")
  entries.lines().filter(line => not line.starts_with(" ")).map(line => copy line)
}

test "a template is new until it's remembered" with scenarios {
  with_tool(() => {
    monday = bounces(["550 <ann@x.example> is gone, id 1f"])
    tuesday = bounces(["550 ann is gone, id 2e", "550 go away"])
    expect new_templates("--known seen --remember", monday) == ["550 <recipient> is gone, id <id>"]
    expect new_templates("--known seen", tuesday) == ["550 go away"]
    expect new_templates("--known seen --remember", tuesday) == ["550 go away"]
    expect new_templates("--known seen", tuesday) == ["none"]
    expect read_file("seen") == """
      # bounce-digest known templates, version 1
      550 <recipient> is gone, id <id>
      550 go away

      """
  })
}

test "--remember lists every new template, and --top still limits the rest" with scenarios {
  with_tool(() => {
    replies = ["550 5.1.1 User unknown", "552 5.2.2 Mailbox full", "554 Not today"]
    monday = bounces([replies[0]] + replies[..])
    tuesday = bounces(replies[..] + ["553 Go away", "451 Greylisted"])
    expect new_templates("--known seen --remember --top 1", monday) == replies.map(it => copy it)
    expect new_templates("--known seen --top 1", tuesday) == ["451 Greylisted", "... and 1 more"]
  })
}

type Code = Int where 550 <= it < 570
type Codes = List<Code> where it.size <= 20

// Replies with different codes never share a template.
fn bounces_with(codes: [Code]) -> Text {
  replies = codes.map(code => "{code} {if code % 2 == 0 { "No such user" } else { "No" }}")
  bounces(replies.map(reply => reply[..]))
}

test "a run lists as new just what it adds to the file, whatever --top is" (
  earlier: Codes,
  later: Codes,
) with scenarios {
  with_tool(() => {
    _ = run_log(bounces_with(earlier), "--known seen --remember")
    before = read_file("seen") else panic("it was saved")
    log = bounces_with(later + List.filled_by(12, at => Code(550 + at)))
    all = new_templates("--known seen --top 99", log)
    for top in ["", "--top 1", "--top 3"] {
      write_file("seen", before)
      expect new_templates("--known seen --remember {top}", log) == all
      expect read_file("seen") == before + if all == ["none"] { "" } else { all.join("\n") + "\n" }

      write_file("seen", before)
      looked = digest_of(log, "--known seen {top}")
      remembered = digest_of(log, "--known seen --remember {top}")
      expect without_section(remembered, "NEW TEMPLATES")
        == without_section(looked, "NEW TEMPLATES")
    }
  })
}

test "a template isn't new just because a run has more or fewer of its variants" with scenarios {
  with_tool(() => {
    one = bounces(["550 list a is held"])
    four = bounces([
      "550 list a is held", "550 list b is held", "550 list c is held", "550 list d is held",
    ])
    expect new_templates("--known seen --remember", one) == ["550 list a is held"]
    expect new_templates("--known seen --remember", four) == ["none"]
    expect new_templates("--known seen", bounces(["550 list z is held"])) == ["none"]
  })
}

test "a template isn't new just because its recipient's name is one of its words" with scenarios {
  with_tool(() => {
    log = bounces(["550 No such user here"])
    expect new_templates("--known seen --remember", log) == ["550 No such user here"]
    expect new_templates("--known seen", log.replace("ann@", "user@")) == ["none"]
  })
}

test "a wrong --known is refused, and left alone" with scenarios {
  with_tool(() => {
    expect run_command("--known log.csv --remember log.csv")
      == refused("log.csv: this isn't a file of known templates")
    expect read_file("log.csv") == header + delivery

    write_file("notes.txt", "Call the postmaster\n")
    expect run_log(bounces(["550 5.1.1 User unknown"]), "--known notes.txt --remember")
      == refused("notes.txt: this isn't a file of known templates")
    expect read_file("notes.txt") == "Call the postmaster\n"

    expect run_command("--known gone log.csv") == refused("gone: no such file or folder")
    expect run_command("--remember log.csv").stderr.contains("--remember needs --known")
  })
}

test "nothing is remembered if the digest couldn't be printed" with scenarios {
  with_tool(() => {
    process = start_command("--known seen --remember log.csv")
    process.close_output()
    expect process.wait_for_exit(1m) == 3 and read_file("seen") is none
  })
}

test "runs at the same time keep each other's templates" with scenarios {
  with_tool(() => {
    replies = ["550 one", "550 two", "550 three"]
    simulate(only: [], () => {
      _ = tasks.map(replies, reply => new_templates("--known seen --remember", bounces([reply])))
    })

    expect new_templates("--known seen", bounces(replies)) == ["none"]
  })
}

test "two runs at once act as if one ran after the other" with scenarios {
  with_tool(() => {
    write_log("one.csv", bounces(["550 one"]))
    write_log("two.csv", bounces(["550 two"]))
    write_log("both.csv", bounces(["550 one", "550 two"]))
    write_file("seen", "")
    check_concurrent(
      "--known seen --remember one.csv",
      each("--known seen --remember two.csv", "--known seen one.csv"),
      reads: ["--known seen both.csv"],
    )
  })
}

test "whatever fails, the known templates are the old ones or the new ones" with scenarios {
  with_tool(() => {
    _ = new_templates("--known seen --remember", bounces(["550 one"]))
    write_log("two.csv", bounces(["550 one", "550 two"]))
    check_all_or_nothing("--known seen --remember two.csv", reads: ["--known seen two.csv"])
  })
}

const example_log: [u8] = embed "../examples/attempts.csv"
const example_digest: [u8] = embed "../examples/digest.txt"

test "the example log gives the example digest" with scenarios {
  with_tool(() => {
    expect run_command("", input: example_log)
      == CommandResult { stdout: example_digest.utf8_lossy() }
  })
}

test "a damaged log is digested or refused, and no recipient is printed" (
  position: u16,
  new_byte: u8?,
) with scenarios {
  var log = concat([
    header,
    row(0, "bounced,\"550-5.1.1 <ann@x.example>\n550 gone\""),
    row(1, `bounced,"421 ann@x.example waits"`),
  ])
  index = Int(position) % log.size
  if new_byte is some(byte) { log[index] = byte } else { log.truncate(index) }
  with_tool(() => {
    result = run_command("", input: log)
    expect result.exit_code <= 2
    expect (result.exit_code == 1) == result.stdout.contains("INCOMPLETE")
    expect (result.exit_code == 2) == result.stdout.is_empty()
    expect not (result.stdout + result.stderr).contains("ann@")
  })
}
