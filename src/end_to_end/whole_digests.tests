// Runs the command on small logs, and compares all that it prints.
import server/scenarios { CommandResult, run_command, write_file }
import ../main { with_tool }

test "a log's own columns and providers are read, and the team's rules group them" with scenarios {
  with_tool(() => {
    write_file(
      "team.rules",
      "# Ours\nslowdown: slow down\nprovider Big Mail: a.example, B.example\n",
    )
    log = """
      Status,provider,ip,reply,customer,recipient,message_id,time
      deferred,Relay,192.0.2.1,451 Slow down,acme,ann@a.example,m1,2027-01-07T09:00:00Z
      sent,,192.0.2.1,250 ok,acme,ann@a.example,m1,2027-01-07T09:10:00Z
      sent,,192.0.2.1,250 ok,acme,bob@B.example,m2,2027-01-07T09:01:00Z
      bounced,a.example,192.0.2.1,552 Mailbox full,birch,cy@c.example,m3,2027-01-07T09:02:00Z
      sent,,192.0.2.1,250 ok,birch,di@gmail.com,m4,2027-01-07T09:03:00Z

      """
    stdout = """
      Bounce reason digest, 2027-01-07T09:00:00.000Z to 2027-01-07T09:10:00.000Z
      5 attempts for 4 message and recipient pairs

      FINAL OUTCOMES
      outcome    pairs  share
      delivered      2  50.0%
      delayed        1  25.0%
      waiting        0   0.0%
      bounced        1  25.0%
      expired        0   0.0%

      TROUBLE BY CAUSE
      cause         pairs  share  bounced  expired  waiting  delayed
      slowdown          1  50.0%        0        0        0        1
      unclassified      1  50.0%        1        0        0        0

      WHOSE PROBLEM
      none

      TROUBLE BY PROVIDER
      provider   pairs  trouble    rate  bad address  full mailbox  slowdown  blocked sender  unclassified
      big mail       2        1   50.0%            0             0         0               0             1
      relay          1        1  100.0%            0             0         1               0             0
      gmail.com      1        0    0.0%            0             0         0               0             0

      TROUBLE BY CUSTOMER
      customer  pairs  trouble   rate  bad address  full mailbox  slowdown  blocked sender  unclassified
      acme          2        1  50.0%            0             0         1               0             0
      birch         2        1  50.0%            0             0         0               0             1

      NEW TEMPLATES
      not checked: name a file of known templates with --known

      CLASSIFIED TEMPLATES
      451 Slow down
          slowdown, by "slow down"
          1 pair, 1 refusal, first at 2027-01-07T09:00:00.000Z

      UNCLASSIFIED TEMPLATES
      552 Mailbox full
          no code or phrase gives a cause
          1 pair, 1 refusal, first at 2027-01-07T09:02:00.000Z

      """
    expect run_command("--rules team.rules", input: log) == CommandResult { stdout }
  })
}

test "ties, late deferrals and repeated rows leave each pair one outcome" with scenarios {
  with_tool(() => {
    log = """
      time,message_id,recipient,customer,status,reply
      2027-01-07T09:00:00Z,m1,ann@x.example,acme,bounced,550 5.1.1 User unknown
      2027-01-07T09:00:00Z,m1,ann@x.example,acme,sent,
      2027-01-07T09:00:00Z,m2,ann@x.example,acme,expired,452 4.2.2 Mailbox full
      2027-01-07T09:00:00Z,m2,ann@x.example,acme,sent,
      2027-01-07T09:00:00Z,m3,ann@x.example,acme,bounced,550 5.1.1 User unknown
      2027-01-07T09:30:00Z,m3,ann@x.example,acme,deferred,452 4.2.2 Mailbox full
      2027-01-07T09:00:00Z,m4,ann@x.example,acme,bounced,550 5.1.1 User unknown
      2027-01-07T09:30:00Z,m4,ANN@x.example,acme,sent,
      2027-01-07T09:00:00Z,M4,ann@x.example,acme,sent,
      2027-01-07T09:00:00Z,M4,ann@x.example,acme,sent,

      """
    stdout = """
      Bounce reason digest, 2027-01-07T09:00:00.000Z to 2027-01-07T09:30:00.000Z
      10 attempts for 5 message and recipient pairs

      FINAL OUTCOMES
      outcome    pairs  share
      delivered      1  20.0%
      delayed        1  20.0%
      waiting        0   0.0%
      bounced        2  40.0%
      expired        1  20.0%

      TROUBLE BY CAUSE
      cause         pairs  share  bounced  expired  waiting  delayed
      bad address       3  75.0%        2        0        0        1
      full mailbox      1  25.0%        0        1        0        0

      WHOSE PROBLEM
      none

      TROUBLE BY PROVIDER
      provider   pairs  trouble   rate  bad address  full mailbox  slowdown  blocked sender  unclassified
      x.example      5        4  80.0%            3             1         0               0             0

      TROUBLE BY CUSTOMER
      customer  pairs  trouble   rate  bad address  full mailbox  slowdown  blocked sender  unclassified
      acme          5        4  80.0%            3             1         0               0             0

      NEW TEMPLATES
      not checked: name a file of known templates with --known

      CLASSIFIED TEMPLATES
      550 5.1.1 User unknown
          bad address, by 5.1.1, "user unknown"
          3 pairs, 3 refusals, first at 2027-01-07T09:00:00.000Z
      452 4.2.2 Mailbox full
          full mailbox, by 4.2.2, "mailbox full"
          1 pair, 2 refusals, first at 2027-01-07T09:00:00.000Z

      UNCLASSIFIED TEMPLATES
      none

      """
    expect run_command("", input: log) == CommandResult { stdout }
  })
}

test "values are masked by their form, and addresses in any spelling" with scenarios {
  with_tool(() => {
    log = """
      time,message_id,recipient,customer,status,reply
      2027-01-07T09:00:00Z,m1,ann@x.example,acme,bounced,"554 mx1.x.example refused [2001:db8::1] on Thu, 7 Jan 2027 as 4F2A1B, see https://x.example/why?to=ann%40x.example."
      2027-01-07T09:01:00Z,m2,ann+news@x.example,acme,bounced,550 5.1.1 <ann@x.example> is gone
      2027-01-07T09:02:00Z,m3,ann@x.example,acme,bounced,550 5.1.1 ann[at]x.example forwards to bo&#64;y.example

      """
    stdout = """
      Bounce reason digest, 2027-01-07T09:00:00.000Z to 2027-01-07T09:02:00.000Z
      3 attempts for 3 message and recipient pairs

      FINAL OUTCOMES
      outcome    pairs   share
      delivered      0    0.0%
      delayed        0    0.0%
      waiting        0    0.0%
      bounced        3  100.0%
      expired        0    0.0%

      TROUBLE BY CAUSE
      cause         pairs  share  bounced  expired  waiting  delayed
      unclassified      2  66.7%        2        0        0        0
      bad address       1  33.3%        1        0        0        0

      WHOSE PROBLEM
      none

      TROUBLE BY PROVIDER
      provider   pairs  trouble    rate  bad address  full mailbox  slowdown  blocked sender  unclassified
      x.example      3        3  100.0%            1             0         0               0             2

      TROUBLE BY CUSTOMER
      customer  pairs  trouble    rate  bad address  full mailbox  slowdown  blocked sender  unclassified
      acme          3        3  100.0%            1             0         0               0             2

      NEW TEMPLATES
      not checked: name a file of known templates with --known

      CLASSIFIED TEMPLATES
      550 5.1.1 <recipient> is gone
          bad address, by 5.1.1
          1 pair, 1 refusal, first at 2027-01-07T09:01:00.000Z

      UNCLASSIFIED TEMPLATES
      550 5.1.1 <recipient> forwards to <address>
          conflicting evidence: 5.1.1 says bad address; another address may be about the sender
          1 pair, 1 refusal, first at 2027-01-07T09:02:00.000Z
      554 <host> refused [<ip>] on <date>, <n> <date> <n> as <id>, see <url>.
          no code or phrase gives a cause
          1 pair, 1 refusal, first at 2027-01-07T09:00:00.000Z
          example: 554 mx1.x.example refused [2001:db8::1] on Thu, 7 Jan 2027 as 4F2A1B, see https://x.example/why?to=<recipient>.

      """
    expect run_command("", input: log) == CommandResult { stdout }
  })
}

test "a wording that a known wildcard covers isn't new, but has its own cause" with scenarios {
  with_tool(() => {
    write_file("known.txt", "# bounce-digest known templates, version 1\n550 mailbox is <*>\n")
    log = """
      time,message_id,recipient,customer,status,reply
      2027-01-07T09:00:00Z,m1,ann@x.example,acme,bounced,550 mailbox is full
      2027-01-07T09:01:00Z,m2,ann@x.example,acme,bounced,550 mailbox is not ready

      """
    stdout = """
      Bounce reason digest, 2027-01-07T09:00:00.000Z to 2027-01-07T09:01:00.000Z
      2 attempts for 2 message and recipient pairs

      FINAL OUTCOMES
      outcome    pairs   share
      delivered      0    0.0%
      delayed        0    0.0%
      waiting        0    0.0%
      bounced        2  100.0%
      expired        0    0.0%

      TROUBLE BY CAUSE
      cause         pairs  share  bounced  expired  waiting  delayed
      full mailbox      1  50.0%        1        0        0        0
      unclassified      1  50.0%        1        0        0        0

      WHOSE PROBLEM
      none

      TROUBLE BY PROVIDER
      provider   pairs  trouble    rate  bad address  full mailbox  slowdown  blocked sender  unclassified
      x.example      2        2  100.0%            0             1         0               0             1

      TROUBLE BY CUSTOMER
      customer  pairs  trouble    rate  bad address  full mailbox  slowdown  blocked sender  unclassified
      acme          2        2  100.0%            0             1         0               0             1

      NEW TEMPLATES
      550 mailbox is not ready
          no code or phrase gives a cause
          1 pair, 1 refusal, first at 2027-01-07T09:01:00.000Z

      CLASSIFIED TEMPLATES
      550 mailbox is full
          full mailbox, by "mailbox is full"
          1 pair, 1 refusal, first at 2027-01-07T09:00:00.000Z

      UNCLASSIFIED TEMPLATES
      550 mailbox is not ready
          no code or phrase gives a cause
          1 pair, 1 refusal, first at 2027-01-07T09:01:00.000Z

      """
    expect run_command("--known known.txt", input: log) == CommandResult { stdout }
  })
}

test "repeated codes hide no evidence, and seconds and qmail's codes aren't citations"
    with scenarios {
  with_tool(() => {
    log = """
      time,message_id,recipient,customer,status,reply
      2027-01-07T09:00:00Z,m1,ann@x.example,acme,bounced,"550-See section 5.2.2
      550 5.2.2 No such user"
      2027-01-07T09:01:00Z,m2,ann@x.example,acme,bounced,"554 5.0.0 host said: 550-5.1.1 Mail
      550 5.1.1 from refused"
      2027-01-07T09:02:00Z,m3,ann@x.example,acme,deferred,452 Wait 30 sec 4.2.2
      2027-01-07T09:03:00Z,m4,ann@x.example,acme,bounced,553 Not valid by RFC 822 (#5.1.3)

      """
    stdout = """
      Bounce reason digest, 2027-01-07T09:00:00.000Z to 2027-01-07T09:03:00.000Z
      4 attempts for 4 message and recipient pairs

      FINAL OUTCOMES
      outcome    pairs  share
      delivered      0   0.0%
      delayed        0   0.0%
      waiting        1  25.0%
      bounced        3  75.0%
      expired        0   0.0%

      TROUBLE BY CAUSE
      cause         pairs  share  bounced  expired  waiting  delayed
      unclassified      2  50.0%        2        0        0        0
      bad address       1  25.0%        1        0        0        0
      full mailbox      1  25.0%        0        0        1        0

      WHOSE PROBLEM
      none

      TROUBLE BY PROVIDER
      provider   pairs  trouble    rate  bad address  full mailbox  slowdown  blocked sender  unclassified
      x.example      4        4  100.0%            1             1         0               0             2

      TROUBLE BY CUSTOMER
      customer  pairs  trouble    rate  bad address  full mailbox  slowdown  blocked sender  unclassified
      acme          4        4  100.0%            1             1         0               0             2

      NEW TEMPLATES
      not checked: name a file of known templates with --known

      CLASSIFIED TEMPLATES
      452 Wait <n> sec 4.2.2
          full mailbox, by 4.2.2
          1 pair, 1 refusal, first at 2027-01-07T09:02:00.000Z
          example: 452 Wait 30 sec 4.2.2
      553 Not valid by RFC <n> (#5.1.3)
          bad address, by 5.1.3
          1 pair, 1 refusal, first at 2027-01-07T09:03:00.000Z
          example: 553 Not valid by RFC 822 (#5.1.3)

      UNCLASSIFIED TEMPLATES
      550 See section 5.2.2 No such user
          conflicting evidence: "no such user" says bad address; 5.2.2 says full mailbox
          1 pair, 1 refusal, first at 2027-01-07T09:00:00.000Z
      554 5.0.0 host said: <id> Mail <n> 5.1.1 from refused
          conflicting evidence: 5.1.1 says bad address; "mail from" may be about the sender
          1 pair, 1 refusal, first at 2027-01-07T09:01:00.000Z
          example: 554 5.0.0 host said: 550-5.1.1 Mail 550 5.1.1 from refused

      """
    expect run_command("", input: log) == CommandResult { stdout }
  })
}

test "a quote that isn't closed costs only its own row" with scenarios {
  with_tool(() => {
    log = """
      time,message_id,recipient,customer,status,reply
      2027-01-07T09:00:00Z,m1,ann@x.example,acme,bounced,"550 cut off
      2027-01-07T09:01:00Z,m2,ann@x.example,acme,sent,
      2027-01-07T09:02:00Z,m3,ann@x.example,acme,bounced,550 5.1.1 User unknown

      """
    stdout = """
      Bounce reason digest, 2027-01-07T09:01:00.000Z to 2027-01-07T09:02:00.000Z
      2 attempts for 2 message and recipient pairs
      INCOMPLETE: 1 bad row left out

      FINAL OUTCOMES
      outcome    pairs  share
      delivered      1  50.0%
      delayed        0   0.0%
      waiting        0   0.0%
      bounced        1  50.0%
      expired        0   0.0%

      TROUBLE BY CAUSE
      cause        pairs   share  bounced  expired  waiting  delayed
      bad address      1  100.0%        1        0        0        0

      WHOSE PROBLEM
      none

      TROUBLE BY PROVIDER
      provider   pairs  trouble   rate  bad address  full mailbox  slowdown  blocked sender  unclassified
      x.example      2        1  50.0%            1             0         0               0             0

      TROUBLE BY CUSTOMER
      customer  pairs  trouble   rate  bad address  full mailbox  slowdown  blocked sender  unclassified
      acme          2        1  50.0%            1             0         0               0             0

      NEW TEMPLATES
      not checked: name a file of known templates with --known

      CLASSIFIED TEMPLATES
      550 5.1.1 User unknown
          bad address, by 5.1.1, "user unknown"
          1 pair, 1 refusal, first at 2027-01-07T09:02:00.000Z

      UNCLASSIFIED TEMPLATES
      none

      """
    stderr = """
      bounce-digest: standard input:2: a quote isn't closed
      bounce-digest: left out 1 bad row

      """
    expect run_command("", input: log) == CommandResult { exit_code: 1, stdout, stderr }
  })
}

const example_log: [u8] = embed "../../examples/attempts.csv"
const example_digest: [u8] = embed "../../examples/digest.txt"

test "the example log gives the example digest" with scenarios {
  with_tool(() => {
    expect run_command("", input: example_log)
      == CommandResult { stdout: example_digest.utf8_lossy() }
  })
}
