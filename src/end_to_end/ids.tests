// Runs the command with --ids.
import server/scenarios { CommandResult, read_file, write_file }
import ../main { with_tool }
import ./helpers { after_title, blocklisted, known_header, no_user, run_log, write_log }

// Returns the digest from NEW TEMPLATES on, and checks that --ids only adds lines there.
fn printed_with_ids(log: [u8], options: Str = "", exit_code: u8 = 0) -> Text {
  result = run_log(log, "--ids {options}")
  expect result.exit_code == exit_code
  lists = after_title(result.stdout, "NEW TEMPLATES")
  plain = lists.lines().filter(line => not line.starts_with("    message: ")).join("\n")
  expect run_log(log, options)
    == CommandResult { ..result, stdout: result.stdout.replace_first(lists, plain) }
  lists
}

pub fn printed_ids(log: [u8], options: Str = "", exit_code: u8 = 0) -> List<Text> {
  printed_with_ids(log, options, exit_code)
    .lines()
    .filter_map(line => copy try line.strip_prefix("    message: "))
}

const log_with_ids = """
  2027-01-07T09:05:00Z,1B7E0045A,bob@x.example,acme,bounced,550 5.7.1 Client 192.0.2.9 is blocklisted
  2027-01-07T09:00:00Z,4F2A91C3D,ann@x.example,acme,bounced,550 5.7.1 Client 192.0.2.7 is blocklisted
  2027-01-07T08:00:00Z,0C3D55E21,carla@x.example,acme,delivered,250 ok
  2027-01-07T09:10:00Z, 7c9e6679-7425-40de-944b-e07fc1f90ae7 ,dmitri@x.example,acme,bounced,550 5.1.1 User unknown
  2027-01-07T09:20:00Z,9D11F0B62,eve@x.example,acme,bounced,554 Not today
  """

test "--ids ends each template with its example's message, even if the example is left out"
    with scenarios {
  with_tool(() => {
    expect printed_with_ids(log_with_ids) == """
      not checked: name a file of known templates with --known

      CLASSIFIED TEMPLATES
      550 5.7.1 Client <ip> is blocklisted
          blocked sender, by 5.7.1, "blocklisted"
          2 pairs, 2 refusals, first at 2027-01-07T09:00:00.000Z
          example: 550 5.7.1 Client 192.0.2.7 is blocklisted
          message: 4F2A91C3D
      550 5.1.1 User unknown
          bad address, by 5.1.1, "user unknown"
          1 pair, 1 refusal, first at 2027-01-07T09:10:00.000Z
          message: 7c9e6679-7425-40de-944b-e07fc1f90ae7

      UNCLASSIFIED TEMPLATES
      554 Not today
          no code or phrase gives a cause
          1 pair, 1 refusal, first at 2027-01-07T09:20:00.000Z
          message: 9D11F0B62
      """
  })
}

test "new templates show their ids too, and no id is remembered" with scenarios {
  with_tool(() => {
    known = known_header + "550 5.7.1 Client <ip> is blocklisted\n"
    write_file("seen", known)
    expect printed_with_ids(log_with_ids, "--known seen --top 1").starts_with("""
      550 5.1.1 User unknown
          bad address, by 5.1.1, "user unknown"
          1 pair, 1 refusal, first at 2027-01-07T09:10:00.000Z
          message: 7c9e6679-7425-40de-944b-e07fc1f90ae7
      ... and 1 more
      """)
    result = run_log(log_with_ids, "--ids --known seen --remember --top 1")
    expect result.stdout.contains("    message: 9D11F0B62\n\nCLASSIFIED TEMPLATES\n")
    expect read_file("seen") == known + "550 5.1.1 User unknown\n554 Not today\n"
  })
}

test "of the rows that give an example at one moment, the first id is shown, from any log"
    with scenarios {
  with_tool(() => {
    write_log(
      "one.csv",
      """
        2027-01-07T09:00:00Z,q1,ann@x.example,acme,bounced,550 5.1.1 <ann@x.example>: User unknown
        2027-01-07T09:00:00Z,Q9,bob@x.example,acme,bounced,550 5.1.1 <bob@x.example>: User unknown
        2027-01-07T09:30:00Z,K1,eve@x.example,acme,bounced,550 5.7.1 Client 192.0.2.8 is blocklisted
        """,
    )
    write_log(
      "two.csv",
      """
        2027-01-07T10:00:00+01:00,Q10,carla@x.example,acme,bounced,550 5.1.1 <carla@x.example>: User unknown
        2027-01-07T09:00:01Z,A1,dmitri@x.example,acme,bounced,550 5.1.1 <dmitri@x.example>: User unknown
        2027-01-07T09:30:00Z,K5,maria@x.example,acme,bounced,550 5.7.1 Client 192.0.2.7 is blocklisted
        """,
    )
    expect printed_ids("", each("one.csv two.csv", "two.csv one.csv")) == ["Q10", "K5"]
  })
}

test "a learned template, a deferral and a bare expiry each show their own row's id"
    with scenarios {
  with_tool(() => {
    log = """
      2027-01-07T09:04:00Z,H1,ann@x.example,acme,bounced,554 Mail for account red is on hold
      2027-01-07T09:03:00Z,H2,ann@x.example,acme,bounced,554 Mail for account green is on hold
      2027-01-07T09:01:00Z,H3,ann@x.example,acme,bounced,554 Mail for account white is on hold
      2027-01-07T09:02:00Z,H4,ann@x.example,acme,bounced,554 Mail for account blue is on hold
      2027-01-07T08:00:00Z,"R7\u{1b}\n2",bob@x.example,acme,deferred,421 4.7.0 Too many connections
      2027-01-07T11:00:00Z,"R7\u{1b}\n2",bob@x.example,acme,expired,
      2027-01-07T08:30:00Z,R1,eve@x.example,acme,deferred,421 4.7.0 Too many connections
      2027-01-07T08:40:00Z,R1,eve@x.example,acme,delivered,
      """
    expect printed_ids(log) == ["R7��2", "H3", "R7��2"]
  })
}

test "--ids leaves the incidents and the exit code alone, and a bad row gives no id"
    with scenarios {
  with_tool(() => {
    var log = ""
    for at in 0..6 {
      log.add("2027-01-07T09:{30 - at}:00Z,B{at},jane@outlook.com,acme,{blocklisted}\n")
    }

    log.add(
      "2027-01-07T08:00:00Z,A0,jane@outlook.com,acme,{blocklisted.replace("bounced", "lost")}\n"
    )
    expect printed_ids(log, "--incidents 60", exit_code: 1) == ["B5"]
  })
}

test "ids are ordered by the log's bytes, and each that isn't UTF-8 shows as U+FFFD"
    with scenarios {
  with_tool(() => {
    log = "2027-01-07T09:00:00Z,mé,ann@x.example,acme,{no_user}\n"
      + "2027-01-07T09:00:00Z,m^,ann@x.example,acme,{no_user}\n"
    expect printed_ids(log.bytes.replace("^", [0x80, 0xe9])) == ["m��"]
  })
}

test "a Message-ID is shown whole, but for the address of any of its recipients" with scenarios {
  with_tool(() => {
    log = """
      2027-01-07T09:00:00Z,<7.news@x.example>,ann@x.example,acme,bounced,550 a
      2027-01-07T09:00:00Z,<8.Ann@x.example>,Ann Lee <ann@x.example>,acme,bounced,550 b
      2027-01-07T09:00:00Z,<9.bob=y.example@acme.example>,ann@x.example,acme,bounced,550 c
      2027-01-07T09:00:00Z,<9.bob=y.example@acme.example>,bob@y.example,acme,sent,
      """
    expect printed_ids(log)
      == ["<7.news@x.example>", "<8.<recipient>>", "<9.<recipient>@acme.example>"]
  })
}
