// Runs the command with --incidents.
import server/scenarios { CommandResult, read_file, run_command, write_file }
import ../main { with_tool }
import ./helpers {
  blocklisted, known_header, no_user, not_today, poor_reputation, rows, run_log, section, sent,
  slowed, without_section, write_log,
}

// Returns the section's lines, and checks that the option changes nothing else.
fn printed_incidents(minutes: Int, log: Str, options: Str = "", exit_code: u8 = 0) -> Text {
  result = run_log(log, "--incidents {minutes} {options}")
  expect result.exit_code == exit_code
  lines = section(result.stdout, "INCIDENTS")
  expect result.stdout.contains("\nINCIDENTS\n{lines}\n\nTROUBLE BY PROVIDER\n")
  expect run_log(log, options)
    == CommandResult { ..result, stdout: without_section(result.stdout, "INCIDENTS") }
  lines
}

test "a provider's block of two hours is one incident, which later mail ends" with scenarios {
  with_tool(() => {
    log = rows(1, 2, "08:59:59Z", "outlook.com", "acme", sent)
      + rows(3, 8, "09:00:00Z", "outlook.com", "acme", blocklisted)
      + rows(9, 13, "09:30:00Z", "outlook.com", "birch", blocklisted)
      + rows(14, 16, "09:40:00Z", "outlook.com", "birch", sent)
      + rows(17, 21, "10:10:00Z", "outlook.com", "acme", blocklisted)
      + rows(22, 26, "10:59:59Z", "outlook.com", "cobalt", poor_reputation)
      + rows(27, 33, "11:00:00Z", "outlook.com", "acme", sent)
      + rows(34, 38, "11:30:00Z", "outlook.com", "birch", sent)
      + rows(39, 46, "15:00:00Z", "outlook.com", "cobalt", sent)
    write_file("seen", known_header + "550 5.7.1 Client <ip> is blocklisted\n")
    expect printed_incidents(60, log, "--known seen") == """
      microsoft, blocked sender, provider-wide (3 customers), over
          2027-01-07T09:00:00.000Z to 2027-01-07T11:00:00.000Z
          21 of 24 (87.5%): 21 bounced, 0 expired, 0 waiting, 0 delayed
          16 pairs: 550 5.7.1 Client <ip> is blocklisted
          5 pairs, new: 554 5.7.1 Poor reputation
      """
  })
}

test "a pair's trouble is in the window of its first attempt, in any log" with scenarios {
  with_tool(() => {
    late = rows(1, 5, "09:45:00Z", "yahoo.com", "acme", slowed)
      + rows(1, 5, "10:20:00Z", "yahoo.com", "acme", sent)
      + rows(6, 8, "10:05:00Z", "yahoo.com", "birch", slowed)
      + rows(9, 9, "13:00:00Z", "yahoo.com", "birch", "expired,")
      + rows(10, 10, "09:50:00Z", "yahoo.com", "birch", sent)
      + rows(11, 11, "11:00:00Z", "yahoo.com", "birch", no_user)
    early = rows(1, 5, "14:50:00+05:45", "yahoo.com", "acme", slowed)
      + rows(6, 8, "09:29:00Z", "yahoo.com", "birch", slowed)
      + rows(9, 10, "09:10:00Z", "yahoo.com", "birch", slowed)
      + rows(11, 11, "09:15:00Z", "yahoo.com", "birch", slowed)
    write_log("late.csv", late)
    write_log("early.csv", early)
    expect printed_incidents(30, "", each("late.csv early.csv", "early.csv late.csv")) == """
      yahoo, slowdown, provider-wide (2 customers), open
          2027-01-07T09:00:00.000Z to 2027-01-07T09:30:00.000Z
          10 of 11 (90.9%): 0 bounced, 1 expired, 3 waiting, 6 delayed
          10 pairs: 421 4.7.0 Too many connections
      """
  })
}

test "a customer's incident goes on until 20 pairs follow its last finding" with scenarios {
  with_tool(() => {
    log = rows(1, 5, "09:00:00Z", "gmail.com", "birch", no_user)
      + rows(6, 24, "10:00:00Z", "gmail.com", "birch", sent)
      + rows(25, 29, "11:00:00Z", "gmail.com", "birch", no_user)
      + rows(30, 49, "11:00:00Z", "gmail.com", "acme", sent)
      + rows(50, 50, "12:00:00Z", "gmail.com", "birch", sent)
      + rows(51, 55, "13:00:00Z", "gmail.com", "birch", no_user)
      + rows(56, 74, "14:00:00Z", "gmail.com", "birch", sent)
      + rows(75, 75, "14:00:00Z", "gmail.com", "birch", no_user)
      + rows(76, 81, "15:00:00Z", "gmail.com", "birch", no_user)
    expect printed_incidents(60, log) == """
      google, bad address, one customer (birch), open
          2027-01-07T09:00:00.000Z to 2027-01-07T16:00:00.000Z
          21 of 21 (100.0%): 21 bounced, 0 expired, 0 waiting, 0 delayed
          21 pairs: 550 5.1.1 User unknown
      """
    expect printed_incidents(60, log + rows(82, 82, "14:00:00Z", "gmail.com", "birch", sent)) == """
      google, bad address, one customer (birch), over
          2027-01-07T09:00:00.000Z to 2027-01-07T14:00:00.000Z
          15 of 15 (100.0%): 15 bounced, 0 expired, 0 waiting, 0 delayed
          15 pairs: 550 5.1.1 User unknown
      google, bad address, unclear (birch), open
          2027-01-07T15:00:00.000Z to 2027-01-07T16:00:00.000Z
          6 of 6 (100.0%): 6 bounced, 0 expired, 0 waiting, 0 delayed
          6 pairs: 550 5.1.1 User unknown
      """
  })
}

test "a block isn't over when later mail bounces with other wording" with scenarios {
  with_tool(() => {
    var log = rows(0, 4, "09:10:00Z", "outlook.com", "acme", blocklisted)
    for at in 0..5 {
      log.add(rows(5 + 4 * at, 8 + 4 * at, "{10 + at}:10:00Z", "outlook.com", "acme", not_today))
    }

    expect printed_incidents(60, log) == """
      microsoft, blocked sender, unclear (acme), open
          2027-01-07T09:00:00.000Z to 2027-01-07T10:00:00.000Z
          5 of 5 (100.0%): 5 bounced, 0 expired, 0 waiting, 0 delayed
          5 pairs: 550 5.7.1 Client <ip> is blocklisted
      """
  })
}

test "only delivered and delayed pairs end an incident, but the threshold is judged on all"
    with scenarios {
  with_tool(() => {
    log = rows(0, 4, "09:10:00Z", "outlook.com", "acme", blocklisted)
      + rows(5, 23, "10:10:00Z", "outlook.com", "acme", sent)
      + rows(24, 24, "10:10:00Z", "outlook.com", "acme", slowed)
      + rows(25, 25, "10:10:00Z", "outlook.com", "acme", "expired,")
      + rows(26, 26, "10:10:00Z", "outlook.com", "acme", blocklisted)
      + rows(27, 31, "09:10:00Z", "gmail.com", "acme", blocklisted)
      + rows(32, 37, "10:10:00Z", "gmail.com", "acme", sent)
      + rows(38, 38, "10:10:00Z", "gmail.com", "acme", blocklisted)
      + rows(39, 42, "10:10:00Z", "gmail.com", "acme", no_user)
      + rows(43, 52, "11:10:00Z", "gmail.com", "acme", sent)
      + rows(53, 56, "11:10:00Z", "gmail.com", "acme", slowed)
      + rows(53, 56, "11:20:00Z", "gmail.com", "acme", sent)
    expect printed_incidents(60, log) == """
      google, blocked sender, unclear (acme), over
          2027-01-07T09:00:00.000Z to 2027-01-07T10:00:00.000Z
          5 of 5 (100.0%): 5 bounced, 0 expired, 0 waiting, 0 delayed
          5 pairs: 550 5.7.1 Client <ip> is blocklisted
      microsoft, blocked sender, unclear (acme), open
          2027-01-07T09:00:00.000Z to 2027-01-07T10:00:00.000Z
          5 of 5 (100.0%): 5 bounced, 0 expired, 0 waiting, 0 delayed
          5 pairs: 550 5.7.1 Client <ip> is blocklisted
      """
  })
}

test "mail from other customers, or to other providers, ends no incident" with scenarios {
  with_tool(() => {
    log = rows(1, 5, "09:00:00Z", "outlook.com", "acme", blocklisted)
      + rows(6, 10, "09:00:00Z", "outlook.com", "birch", blocklisted)
      + rows(11, 30, "10:00:00Z", "outlook.com", "cobalt", sent)
      + rows(31, 36, "10:00:00Z", "outlook.com", "birch", blocklisted)
      + rows(37, 37, "10:00:00Z", "outlook.com", "birch", sent)
      + rows(38, 56, "10:00:00Z", "outlook.com", "acme", sent)
      + rows(57, 57, "10:00:00Z", "gmail.com", "acme", sent)
    expect printed_incidents(60, log) == """
      microsoft, blocked sender, provider-wide (2 customers), open
          2027-01-07T09:00:00.000Z to 2027-01-07T10:00:00.000Z
          10 of 10 (100.0%): 10 bounced, 0 expired, 0 waiting, 0 delayed
          10 pairs: 550 5.7.1 Client <ip> is blocklisted
      microsoft, blocked sender, one customer (birch), open
          2027-01-07T10:00:00.000Z to 2027-01-07T11:00:00.000Z
          6 of 7 (85.7%): 6 bounced, 0 expired, 0 waiting, 0 delayed
          6 pairs: 550 5.7.1 Client <ip> is blocklisted
      """
  })
}

test "the pool's incident comes after a named customer's, and --top limits them" with scenarios {
  with_tool(() => {
    log = rows(1, 3, "23:00:00Z", "x.example", "elm", not_today)
      + rows(4, 6, "23:59:00Z", "x.example", "fir", "bounced,")
      + rows(7, 8, "22:30:00Z", "x.example", "gum", sent)
      + rows(9, 28, "23:00:00Z", "x.example", "acme", sent)
      + rows(29, 48, "23:00:00Z", "x.example", "birch", sent)
      + rows(49, 54, "23:00:00Z", "x.example", "zinc", not_today)
      + rows(55, 60, "23:00:00-01:00", "gmail.com", "acme", "bounced,452 4.2.2 Mailbox full")
    expect printed_incidents(90, log, "--top 2") == """
      x.example, unclassified, one customer (zinc), open
          2027-01-07T22:30:00.000Z to 2027-01-08T00:00:00.000Z
          6 of 6 (100.0%): 6 bounced, 0 expired, 0 waiting, 0 delayed
          6 pairs: 554 Not today
      x.example, unclassified, unclear (small customers), open
          2027-01-07T22:30:00.000Z to 2027-01-08T00:00:00.000Z
          6 of 8 (75.0%): 6 bounced, 0 expired, 0 waiting, 0 delayed
          3 pairs: 554 Not today
          3 pairs: (no reply)
      ... and 1 more
      """
  })
}

test "an incident shows three templates whatever --top is, with ties in the digest's order"
    with scenarios {
  with_tool(() => {
    log = rows(1, 3, "01:00:00Z", "outlook.com", "acme", "bounced,554 5.7.1 Banned sending IP")
      + rows(4, 5, "12:00:00Z", "outlook.com", "acme", poor_reputation)
      + rows(6, 7, each("13:00:00Z", "11:00:00Z"), "outlook.com", "acme", blocklisted)
      + rows(8, 8, "23:00:00Z", "outlook.com", "acme", "bounced,550 5.7.1 Rejected as spam")
      + rows(9, 10, "23:00:00Z", "outlook.com", "birch", poor_reputation)
      + "yesterday,m99,ann@x.example,acme,sent,\n"
    expect printed_incidents(1440, log, "--top 1", exit_code: 1) == """
      microsoft, blocked sender, unclear (acme), open
          2027-01-07T00:00:00.000Z to 2027-01-08T00:00:00.000Z
          8 of 8 (100.0%): 8 bounced, 0 expired, 0 waiting, 0 delayed
          3 pairs: 554 5.7.1 Banned sending IP
          2 pairs: 554 5.7.1 Poor reputation
          2 pairs: 550 5.7.1 Client <ip> is blocklisted
          ... and 1 more
      """
  })
}

test "an incident's templates are masked, and learned from the whole log" with scenarios {
  with_tool(() => {
    log = rows(1, 2, "09:00:00Z", "x.example", "acme", "bounced,550 list a is held")
      + rows(3, 4, "09:00:00Z", "x.example", "acme", "bounced,550 list b is held")
      + rows(5, 5, "09:00:00Z", "x.example", "acme", "bounced,550 ann has left")
      + rows(6, 6, "10:00:00Z", "y.example", "acme", "bounced,550 list c is held")
      + rows(7, 7, "10:00:00Z", "y.example", "acme", "bounced,550 list d is held")
    expect printed_incidents(60, log).lines()[3..]
      == ["    4 pairs: 550 list <*> is held", "    1 pair: 550 <recipient> has left"]

    _ = run_log(log, "--known plain --remember")
    _ = run_log(log, "--known other --remember --incidents 60")
    expect read_file("plain") is not none and read_file("other") == read_file("plain")
  })
}

test "a window under --threshold, or with too little mail, gives no incident" with scenarios {
  with_tool(() => {
    log = rows(1, 5, "09:00:00Z", "gmail.com", "acme", no_user)
      + rows(6, 11, "09:14:00Z", "gmail.com", "acme", sent)
      + rows(12, 15, "09:15:00Z", "gmail.com", "acme", no_user)
    expect printed_incidents(15, log, "--threshold 50") == "none"
    expect printed_incidents(15, "") == "none"
  })
}

test "--incidents only takes a number of minutes that divides a day" with scenarios {
  with_tool(() => {
    minutes = each("7", "0", "-60", "2880", "1.5", "60.0", "1h", "0x3c", "99999999999999999999", "")
    result = run_command("log.csv --incidents {minutes}")
    expect result.exit_code == 2 and result.stdout.is_empty()
    expect result.stderr.lines()[0].contains("--incidents")
  })
}

test "control characters in an incident's names aren't printed" with scenarios {
  with_tool(() => {
    log = rows(1, 5, "09:00:00Z", "x\u{1b}.example", "\"a\n\nb\u{202e}\"", no_user)
    expect printed_incidents(60, log).lines()[0] == "x�.example, bad address, unclear (a��b�), open"
  })
}
