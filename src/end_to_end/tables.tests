// Checks whose problem the command prints, and how --top cuts its lists and tables short.
import server/scenarios { run_command }
import ../main { with_tool }
import ./helpers { bounces, digest_of, row, rows, sent, write_log }

test "one customer's trouble is told from a provider-wide problem" with scenarios {
  with_tool(() => {
    log = rows(1, 20, "09:00:00Z", "gmail.com", "acme", sent)
      + rows(21, 29, "09:00:00Z", "gmail.com", "birch", "bounced,550 5.1.1 no")
      + rows(30, 40, "09:00:00Z", "gmail.com", "birch", sent)
      + rows(41, 45, "09:00:00Z", "hotmail.com", "acme", "bounced,550 5.7.1 no")
      + rows(46, 60, "09:00:00Z", "hotmail.com", "acme", sent)
      + rows(61, 75, "09:00:00Z", "outlook.com", "birch", "bounced,550 5.7.1 no")
      + rows(76, 80, "09:00:00Z", "outlook.com", "birch", sent)
      + rows(81, 86, "09:00:00Z", "x.example", "acme", "bounced,552 5.2.2 no")
      + rows(87, 100, "09:00:00Z", "x.example", "acme", sent)
    expect digest_of(log).contains("""
      WHOSE PROBLEM
      scope          provider   cause           who          their pairs       others' pairs
      provider-wide  microsoft  blocked sender  2 customers  20 of 40 (50.0%)  -
      one customer   google     bad address     birch        9 of 20 (45.0%)   0 of 20 (0.0%)
      unclear        x.example  full mailbox    acme         6 of 20 (30.0%)   none
      """)
    expect digest_of(log, "--threshold 80").contains("WHOSE PROBLEM\nnone\n")
  })
}

test "small customers are judged together" with scenarios {
  with_tool(() => {
    log = rows(1, 20, "09:00:00Z", "x.example", "acme", sent)
      + rows(21, 22, "09:00:00Z", "x.example", "birch", "bounced,421 no")
      + rows(23, 40, "09:00:00Z", "x.example", "birch", sent)
      + rows(41, 42, "09:00:00Z", "x.example", "cobalt", "bounced,421 no")
      + rows(43, 60, "09:00:00Z", "x.example", "cobalt", sent)
      + rows(61, 62, "09:00:00Z", "x.example", "dune", "bounced,421 no")
      + rows(63, 80, "09:00:00Z", "x.example", "dune", sent)
    expect digest_of(log).contains("""
      scope    provider   cause     who                their pairs      others' pairs
      unclear  x.example  slowdown  3 small customers  6 of 60 (10.0%)  -

      """)
  })
}

test "the pool's problem comes before a named customer's with as much trouble" with scenarios {
  with_tool(() => {
    log = rows(1, 6, "09:00:00Z", "x.example", "acme", "bounced,421 no")
      + rows(7, 20, "09:00:00Z", "x.example", "acme", sent)
      + rows(21, 40, "09:00:00Z", "x.example", "birch", sent)
      + rows(41, 60, "09:00:00Z", "x.example", "cobalt", sent)
      + rows(61, 63, "09:00:00Z", "x.example", "dune", "bounced,421 no")
      + rows(64, 80, "09:00:00Z", "x.example", "dune", sent)
      + rows(81, 83, "09:00:00Z", "x.example", "elm", "bounced,421 no")
      + rows(84, 100, "09:00:00Z", "x.example", "elm", sent)
    expect digest_of(log).contains("""
      unclear       x.example  slowdown  2 small customers  6 of 40 (15.0%)  -
      one customer  x.example  slowdown  acme               6 of 20 (30.0%)  6 of 80 (7.5%)

      """)
  })
}

test "a list that's cut short says so" with scenarios {
  with_tool(() => {
    output = digest_of(bounces(["550 no", "", "", "550 never"]), "--top 1")
    expect output.contains("UNCLASSIFIED TEMPLATES\n(no reply)\n")
    expect output.contains("... and 2 more\n") and not output.contains("550 n")
    expect run_command("--top 0 log.csv").exit_code == 2
    expect run_command("--top {Int.max_value()} log.csv") == run_command("log.csv")
  })
}

test "a table that's cut short still adds up" with scenarios {
  with_tool(() => {
    write_log("birch.csv", row(0, "bounced,550 5.1.1 no", customer: "birch"))
    write_log("cobalt.csv", row(2, sent, recipient: "bo@x.example", customer: "cobalt"))
    expect run_command("--top 1 log.csv birch.csv cobalt.csv").stdout.contains("""
      customer  pairs  trouble    rate  bad address  full mailbox  slowdown  blocked sender  unclassified
      birch         1        1  100.0%            1             0         0               0             0
      (2 more)      2        0    0.0%            0             0         0               0             0
      """)
  })
}
