// These tests run the real main on a simulated machine. They cover reading logs, and the other
// subjects are in end_to_end/.
import server/scenarios { run_command }
import ./end_to_end/helpers { delivery, digest_of, header, refused, row, run_log, write_log }

pub fn with_tool(scene: fn()) {
  scenarios.run(main, autostart: false, files: [("log.csv", header + delivery)], scene)
}

test "logs come from files or standard input" with scenarios {
  with_tool(() => {
    from_file = run_command("log.csv")
    expect from_file.exit_code == 0 and from_file.stdout.contains("1 attempt")
    expect run_log(delivery) == from_file
    expect digest_of(delivery, "log.csv -").contains("2 attempts")
  })
}

test "a log that can't be read gives no digest" with scenarios {
  with_tool(() => {
    expect run_command("log.csv gone.csv") == refused("gone.csv: no such file or folder")
    expect run_command("", input: delivery)
      == refused("standard input: the header has no column named time")
  })
}

test "bad rows are reported without their addresses, and the rest is digested" with scenarios {
  with_tool(() => {
    write_log("bad.csv", delivery + "bob@x.example\n".repeat(12))
    result = run_command("bad.csv")
    expect result.exit_code == 1 and result.stdout.contains("1 attempt")
    expect result.stdout.contains("INCOMPLETE: 12 bad rows left out")

    messages = result.stderr.lines()
    expect messages.size == 11 and not result.stderr.contains("bob")
    expect messages[0] == "bounce-digest: bad.csv:3: expected 6 cells, but found 1"
    expect messages[10] == "bounce-digest: left out 12 bad rows"
  })
}

test "bad rows of any kind add up across logs, and a good log after them hides none"
    with scenarios {
  with_tool(() => {
    write_log("bad.csv", "short\n".repeat(4) + "stray\rreturn\n" + "\"cut off")
    result = run_command("bad.csv bad.csv log.csv")
    expect result.exit_code == 1 and result.stdout.contains("\nINCOMPLETE: 12 bad rows left out\n")
    expect result.stderr.lines().size == 11
  })
}

test "a pair's retries count once, even across logs" with scenarios {
  with_tool(() => {
    deferral = row(1, "deferred,421 busy", "08:00:00Z", "ANN@x.example")
    write_log("earlier.csv", deferral.repeat(3))
    output = run_command("log.csv earlier.csv").stdout
    expect output.contains("4 attempts for 1 message and recipient pair\n")
    expect output.contains("delayed        1  100.0%\n")
  })
}

test "pairs that differ only in bytes that aren't UTF-8 stay apart" with scenarios {
  with_tool(() => {
    log = "2027-01-07T09:00:00Z,m^,zq^vk@x^.example,caf^,bounced,550 5.1.1 zq^vk (zq^vk@x^.example) d^j^\n"
      + "2027-01-07T10:00:00Z,m^,zq~vk@x^.example,caf^,delivered,250 ok\n"
      + "2027-01-07T10:00:00Z,m~,zq^vk@x^.example,caf^,delivered,250 ok\n"
    latin1 = log.bytes.replace("^", [0xe9]).replace("~", [0xe8])
    output = digest_of(latin1)
    expect output.contains("3 attempts for 3 message and recipient pairs\n")
    expect output.contains("550 5.1.1 <recipient> (<recipient>) d�j�\n    bad address")
    expect output.contains("\ncaf� ") and output.contains("\nx�.example ")
  })
}

test "a damaged log is digested or refused, and no recipient is printed" (
  position: u16,
  new_byte: u8?,
) with scenarios {
  var log = concat([
    header,
    row(0, "bounced,\"550-5.1.1 <ann@x.example>\n550 gone\""),
    row(1, `bounced,"421 ann@x.example waits"`),
  ])
  index = Int(position) % log.size
  if new_byte is some(byte) { log[index] = byte } else { log.truncate(index) }
  with_tool(() => {
    result = run_command("", input: log)
    expect result.exit_code <= 2
    expect (result.exit_code == 1) == result.stdout.contains("INCOMPLETE")
    expect (result.exit_code == 2) == result.stdout.is_empty()
    expect not (result.stdout + result.stderr).contains("ann@")
  })
}
