// These tests run the real main on a simulated machine. They cover reading logs, and the other
// subjects are in end_to_end/.
import server/scenarios { CommandResult, run_command }
import ./end_to_end/helpers {
  bounces, delivery, digest_of, header, refused, row, rows, run_log, sent, write_log,
}

pub fn with_tool(scene: fn()) {
  scenarios.run(main, autostart: false, files: [("log.csv", header + delivery)], scene)
}

test "logs come from files or standard input" with scenarios {
  with_tool(() => {
    from_file = run_command("log.csv")
    expect from_file.exit_code == 0 and from_file.stdout.contains("1 attempt")
    expect run_log(delivery) == from_file
    expect digest_of(delivery, "log.csv -").contains("2 attempts")
  })
}

test "a log that can't be read gives no digest" with scenarios {
  with_tool(() => {
    expect run_command("log.csv gone.csv") == refused("gone.csv: no such file or folder")
    expect run_command("", input: delivery)
      == refused("standard input: the header has no column named time")
  })
}

test "bad rows are reported without their addresses, and the rest is digested" with scenarios {
  with_tool(() => {
    write_log("bad.csv", delivery + "bob@x.example\n".repeat(12))
    result = run_command("bad.csv")
    expect result.exit_code == 1 and result.stdout.contains("1 attempt")
    expect result.stdout.contains("INCOMPLETE: 12 bad rows left out")

    messages = result.stderr.lines()
    expect messages.size == 11 and not result.stderr.contains("bob")
    expect messages[0] == "bounce-digest: bad.csv:3: expected 6 cells, but found 1"
    expect messages[10] == "bounce-digest: left out 12 bad rows"
  })
}

test "bad rows of any kind add up across logs, and a good log after them hides none"
    with scenarios {
  with_tool(() => {
    write_log("bad.csv", "short\n".repeat(4) + "stray\rreturn\n" + "\"cut off")
    result = run_command("bad.csv bad.csv log.csv")
    expect result.exit_code == 1 and result.stdout.contains("\nINCOMPLETE: 12 bad rows left out\n")
    expect result.stderr.lines().size == 11
  })
}

test "a pair's retries count once, even across logs" with scenarios {
  with_tool(() => {
    deferral = row(1, "deferred,421 busy", "08:00:00Z", "ANN@x.example")
    write_log("earlier.csv", deferral.repeat(3))
    output = run_command("log.csv earlier.csv").stdout
    expect output.contains("4 attempts for 1 message and recipient pair\n")
    expect output.contains("delayed        1  100.0%\n")
  })
}

test "pairs that differ only in bytes that aren't UTF-8 stay apart" with scenarios {
  with_tool(() => {
    log = "2027-01-07T09:00:00Z,m^,zq^vk@x^.example,caf^,bounced,550 5.1.1 zq^vk (zq^vk@x^.example) d^j^\n"
      + "2027-01-07T10:00:00Z,m^,zq~vk@x^.example,caf^,delivered,250 ok\n"
      + "2027-01-07T10:00:00Z,m~,zq^vk@x^.example,caf^,delivered,250 ok\n"
    latin1 = log.bytes.replace("^", [0xe9]).replace("~", [0xe8])
    output = digest_of(latin1)
    expect output.contains("3 attempts for 3 message and recipient pairs\n")
    expect output.contains("550 5.1.1 <recipient> (<recipient>) d�j�\n    bad address")
    expect output.contains("\ncaf� ") and output.contains("\nx�.example ")
  })
}

test "a list that's cut short says so" with scenarios {
  with_tool(() => {
    output = digest_of(bounces(["550 no", "", "", "550 never"]), "--top 1")
    expect output.contains("UNCLASSIFIED TEMPLATES\n(no reply)\n")
    expect output.contains("... and 2 more\n") and not output.contains("550 n")
    expect run_command("--top 0 log.csv").exit_code == 2
    expect run_command("--top {Int.max_value()} log.csv") == run_command("log.csv")
  })
}

test "a table that's cut short still adds up" with scenarios {
  with_tool(() => {
    write_log("birch.csv", row(0, "bounced,550 5.1.1 no", customer: "birch"))
    write_log("cobalt.csv", row(2, sent, recipient: "bo@x.example", customer: "cobalt"))
    expect run_command("--top 1 log.csv birch.csv cobalt.csv").stdout.contains("""
      customer  pairs  trouble    rate  bad address  full mailbox  slowdown  blocked sender  unclassified
      birch         1        1  100.0%            1             0         0               0             0
      (2 more)      2        0    0.0%            0             0         0               0             0
      """)
  })
}

test "one customer's trouble is told from a provider-wide problem" with scenarios {
  with_tool(() => {
    log = rows(1, 20, "09:00:00Z", "gmail.com", "acme", sent)
      + rows(21, 29, "09:00:00Z", "gmail.com", "birch", "bounced,550 5.1.1 no")
      + rows(30, 40, "09:00:00Z", "gmail.com", "birch", sent)
      + rows(41, 45, "09:00:00Z", "hotmail.com", "acme", "bounced,550 5.7.1 no")
      + rows(46, 60, "09:00:00Z", "hotmail.com", "acme", sent)
      + rows(61, 75, "09:00:00Z", "outlook.com", "birch", "bounced,550 5.7.1 no")
      + rows(76, 80, "09:00:00Z", "outlook.com", "birch", sent)
      + rows(81, 86, "09:00:00Z", "x.example", "acme", "bounced,552 5.2.2 no")
      + rows(87, 100, "09:00:00Z", "x.example", "acme", sent)
    expect digest_of(log).contains("""
      WHOSE PROBLEM
      scope          provider   cause           who          their pairs       others' pairs
      provider-wide  microsoft  blocked sender  2 customers  20 of 40 (50.0%)  -
      one customer   google     bad address     birch        9 of 20 (45.0%)   0 of 20 (0.0%)
      unclear        x.example  full mailbox    acme         6 of 20 (30.0%)   none
      """)
    expect digest_of(log, "--threshold 80").contains("WHOSE PROBLEM\nnone\n")
  })
}

test "small customers are judged together" with scenarios {
  with_tool(() => {
    log = rows(1, 20, "09:00:00Z", "x.example", "acme", sent)
      + rows(21, 22, "09:00:00Z", "x.example", "birch", "bounced,421 no")
      + rows(23, 40, "09:00:00Z", "x.example", "birch", sent)
      + rows(41, 42, "09:00:00Z", "x.example", "cobalt", "bounced,421 no")
      + rows(43, 60, "09:00:00Z", "x.example", "cobalt", sent)
      + rows(61, 62, "09:00:00Z", "x.example", "dune", "bounced,421 no")
      + rows(63, 80, "09:00:00Z", "x.example", "dune", sent)
    expect digest_of(log).contains("""
      scope    provider   cause     who                their pairs      others' pairs
      unclear  x.example  slowdown  3 small customers  6 of 60 (10.0%)  -

      """)
  })
}

test "the pool's problem comes before a named customer's with as much trouble" with scenarios {
  with_tool(() => {
    log = rows(1, 6, "09:00:00Z", "x.example", "acme", "bounced,421 no")
      + rows(7, 20, "09:00:00Z", "x.example", "acme", sent)
      + rows(21, 40, "09:00:00Z", "x.example", "birch", sent)
      + rows(41, 60, "09:00:00Z", "x.example", "cobalt", sent)
      + rows(61, 63, "09:00:00Z", "x.example", "dune", "bounced,421 no")
      + rows(64, 80, "09:00:00Z", "x.example", "dune", sent)
      + rows(81, 83, "09:00:00Z", "x.example", "elm", "bounced,421 no")
      + rows(84, 100, "09:00:00Z", "x.example", "elm", sent)
    expect digest_of(log).contains("""
      unclear       x.example  slowdown  2 small customers  6 of 40 (15.0%)  -
      one customer  x.example  slowdown  acme               6 of 20 (30.0%)  6 of 80 (7.5%)

      """)
  })
}

const example_log: [u8] = embed "../examples/attempts.csv"
const example_digest: [u8] = embed "../examples/digest.txt"

test "the example log gives the example digest" with scenarios {
  with_tool(() => {
    expect run_command("", input: example_log)
      == CommandResult { stdout: example_digest.utf8_lossy() }
  })
}

test "a damaged log is digested or refused, and no recipient is printed" (
  position: u16,
  new_byte: u8?,
) with scenarios {
  var log = concat([
    header,
    row(0, "bounced,\"550-5.1.1 <ann@x.example>\n550 gone\""),
    row(1, `bounced,"421 ann@x.example waits"`),
  ])
  index = Int(position) % log.size
  if new_byte is some(byte) { log[index] = byte } else { log.truncate(index) }
  with_tool(() => {
    result = run_command("", input: log)
    expect result.exit_code <= 2
    expect (result.exit_code == 1) == result.stdout.contains("INCOMPLETE")
    expect (result.exit_code == 2) == result.stdout.is_empty()
    expect not (result.stdout + result.stderr).contains("ann@")
  })
}
