// Runs the command on replies and rules, and checks the causes and the evidence that it prints.
import server/scenarios { run_command, write_file }
import ../main { with_tool }
import ./helpers { after_title, bounces, digest_of, refusals, refused }

test "an escaped line break doesn't hide a refusal of the sender" with scenarios {
  with_tool(() => {
    log = refusals("bounced", [
      ("ann@x.example", `550 5.1.1 User unknown\nSPF failed`),
      ("bob@x.example", `550-Mail\n550 from refused: user unknown`),
    ])
    expect after_title(digest_of(log), "CLASSIFIED TEMPLATES") == """
      none

      UNCLASSIFIED TEMPLATES
      550 5.1.1 User unknown SPF failed
          conflicting evidence: 5.1.1 says bad address; "user unknown" says bad address; "spf" may be about the sender
          1 pair, 1 refusal, first at 2027-01-07T09:00:00.000Z
      550 Mail from refused: user unknown
          conflicting evidence: "user unknown" says bad address; "mail from" may be about the sender
          1 pair, 1 refusal, first at 2027-01-07T09:01:00.000Z
      """
  })
}

test "an escaped line break is white space, unless it starts the name" with scenarios {
  with_tool(() => {
    log = refusals("deferred", [
      ("ann@x.example", "452-4.2.2 The inbox is out of\n452 4.2.2 storage space"),
      ("bob@x.example", `452-4.2.2 The inbox is out of\n452 4.2.2 storage space`),
      ("cy@x.example", `452-4.2.2 The inbox is out of\r\n\t452 4.2.2 storage space`),
      ("nancy@x.example", `452 4.2.2 CORP\nancy is over quota`),
    ])
    expect after_title(digest_of(log), "CLASSIFIED TEMPLATES") == """
      452 4.2.2 The inbox is out of storage space
          full mailbox, by 4.2.2, "out of storage"
          3 pairs, 3 refusals, first at 2027-01-07T09:00:00.000Z
      452 4.2.2 CORP\\<recipient> is over quota
          full mailbox, by 4.2.2, "over quota"
          1 pair, 1 refusal, first at 2027-01-07T09:03:00.000Z

      UNCLASSIFIED TEMPLATES
      none
      """
  })
}

test "a code counts with a colon after it, or a quote before it" with scenarios {
  with_tool(() => {
    log = refusals("deferred", [
      ("ann@x.example", "421: Service not available"),
      ("bob@x.example", "Remote server returned '421 Service not available'"),
      ("cy@x.example", `Queue "421" is closed`),
    ])
    expect after_title(digest_of(log), "CLASSIFIED TEMPLATES") == """
      421: Service not available
          slowdown, by 421
          1 pair, 1 refusal, first at 2027-01-07T09:00:00.000Z
      Remote server returned '421 Service not available'
          slowdown, by 421
          1 pair, 1 refusal, first at 2027-01-07T09:01:00.000Z

      UNCLASSIFIED TEMPLATES
      Queue "<n>" is closed
          no code or phrase gives a cause
          1 pair, 1 refusal, first at 2027-01-07T09:02:00.000Z
          example: Queue "421" is closed
      """
  })
}

test "a temporary refusal isn't a bad address by a status code alone, or a phrase alone"
    with scenarios {
  with_tool(() => {
    log = refusals("deferred", [
      ("ann@x.example", "451 4.3.0 <ann@x.example> Unknown error, try later"),
      (
        "bob@x.example",
        "421 Too many invalid recipient addresses from 192.0.2.7, closing connection",
      ),
      (
        "cy@x.example",
        "450 4.1.1 <cy@x.example>: Recipient address rejected: unverified address: Address verification in progress",
      ),
      ("di@x.example", "450 4.1.1 User unknown"),
      ("eve@x.example", "550 No such user"),
      ("farid@x.example", "452 Mailbox full"),
    ])
    expect after_title(digest_of(log), "CLASSIFIED TEMPLATES") == """
      450 4.1.1 User unknown
          bad address, by 4.1.1, "user unknown"
          1 pair, 1 refusal, first at 2027-01-07T09:03:00.000Z
      452 Mailbox full
          full mailbox, by "mailbox full"
          1 pair, 1 refusal, first at 2027-01-07T09:05:00.000Z
      550 No such user
          bad address, by "no such user"
          1 pair, 1 refusal, first at 2027-01-07T09:04:00.000Z

      UNCLASSIFIED TEMPLATES
      421 Too many invalid recipient addresses from <ip>, closing connection
          conflicting evidence: "invalid recipient" says bad address; 421 says temporary
          1 pair, 1 refusal, first at 2027-01-07T09:01:00.000Z
          example: 421 Too many invalid recipient addresses from 192.0.2.7, closing connection
      450 4.1.1 <recipient>: Recipient address rejected: unverified address: Address verification in progress
          conflicting evidence: 4.1.1 says bad address; 450 says temporary
          1 pair, 1 refusal, first at 2027-01-07T09:02:00.000Z
      451 4.3.0 <recipient> Unknown error, try later
          conflicting evidence: "recipient unknown" says bad address; 451 says temporary
          1 pair, 1 refusal, first at 2027-01-07T09:00:00.000Z
      """
  })
}

test "a temporary code counts against a team's phrase too, unless something else already does"
    with scenarios {
  with_tool(() => {
    write_file("team.rules", "bad_address: domain not found\n")
    by_phrase = `conflicting evidence: "domain not found" says bad address`
    for (reply, evidence) in [
      ("450 4.1.2 Domain not found", `bad address, by 4.1.2, "domain not found"`),
      ("Remote server said: 450 Domain not found", "{by_phrase}; 450 says temporary"),
      (
        "451 4.1.1 Lookup failed",
        "conflicting evidence: 4.1.1 says bad address; 451 says temporary",
      ),
      ("550 5.1.1 Lookup failed", "bad address, by 5.1.1"),
      ("450 Domain not found for HELO", "{by_phrase}; \"helo\" may be about the sender"),
    ] {
      output = digest_of(bounces([reply]), "--rules team.rules")
      expect output.contains("\n{reply}\n    {evidence}\n")
    }
  })
}

test "the team's rules replace the default ones" with scenarios {
  with_tool(() => {
    log = bounces(["550 ann@x.example is over quota", "550 error S3150"])
    expect digest_of(log).contains(`full mailbox, by "over quota"`)

    write_file("team.rules", "blocked_sender: S3150\n")
    output = digest_of(log, "--rules team.rules")
    expect output.contains(`blocked sender, by "S3150"`) and not output.contains("full mailbox, by")

    write_file("team.rules", "\nS3150\n")
    expect run_command("--rules team.rules") == refused("team.rules:2: expected CAUSE: PHRASE")
    expect run_command("--rules gone") == refused("gone: no such file or folder")
  })
}

test "a domain can't belong to two providers" with scenarios {
  with_tool(() => {
    write_file("team.rules", "provider one: x.example\nprovider two: X.example\n")
    expect run_command("--rules team.rules log.csv")
      == refused("team.rules:2: x.example already belongs to one")
  })
}
