// Runs the command on each form of a recipient, and checks that none is printed.
import server/scenarios { CommandResult, read_file }
import ../main { with_tool }
import ./helpers { after_title, delivery, digest_of, quoted, refusals, row, run_log }
import ./ids { printed_ids }

test "a comment or an address's type is no part of the recipient" with scenarios {
  with_tool(() => {
    cell = each("ann@x.example (Ann Lee)", "rfc822;ann@x.example")
    deferral = row(1, "deferred,421 ann is busy", "08:00:00Z", cell)
    output = digest_of(deferral + delivery)
    expect not output.contains("ann")
    expect output.contains("2 attempts for 1 message and recipient pair\n")
  })
}

test "a recipient's name may hold parentheses" with scenarios {
  with_tool(() => {
    log = """
      2027-01-07T09:00:00Z,<c42.ann@gmail.com>,ann@gmail.com (Ann Lee (Sales)),acme,bounced,550 5.1.1 <ann@gmail.com>: user unknown
      2027-01-07T09:01:00Z,m2,bob@gmail.com (Bob (the (new) boss) Ray),acme,deferred,451 Greylisted
      2027-01-07T09:11:00Z,m2,bob@gmail.com,acme,delivered,250 ok
      """
    output = digest_of(log)
    expect output.contains("3 attempts for 2 message and recipient pairs\n")
    expect output.contains("\ngoogle        2        2  100.0% ")
    expect output.contains("\n550 5.1.1 <recipient>: user unknown\n    bad address")
    expect printed_ids(log) == ["m2", "<c42.<recipient>>"]
  })
}

test "a quoted address may follow a recipient's name" with scenarios {
  with_tool(() => {
    address = `"ann lee"@x.example`
    (id, named) = (quoted("<c42.{address}>"), quoted("Ann Lee <{address}>"))
    reply = quoted("550 5.1.1 <{address}>: user ann lee unknown")
    log = """
      2027-01-07T09:00:00Z,{id},{named},acme,deferred,451 Greylisted
      2027-01-07T09:10:00Z,{id},{quoted(address)},acme,deferred,451 Greylisted
      2027-01-07T09:20:00Z,{id},{named},acme,bounced,{reply}
      """
    output = digest_of(log)
    expect output.contains("3 attempts for 1 message and recipient pair\n")
    expect output.contains("\n550 5.1.1 <recipient>: user <recipient> unknown\n    bad address")
    expect printed_ids(log) == ["<c42.<recipient>>", "<c42.<recipient>>"]
  })
}

test "a row with several recipients is a bad row" with scenarios {
  with_tool(() => {
    log = refusals("bounced", [
      (`"Lee, Ann" <ann@x.example>`, "550 5.1.1 user ann not found"),
      ("ann@x.example <ann@x.example>", "550 5.1.1 user ann not found"),
      (`"ann@x.example, home" <ann@x.example>`, "550 5.1.1 user ann not found"),
      ("ann@x.example, bob@y.example", "550 5.1.1 user ann not found"),
      ("Ann <ann@x.example>; Bob <bob@y.example>", "550 5.1.1 user ann not found"),
    ])
    result = run_log(log)
    expect result.stdout.contains(
      "3 message and recipient pairs\nINCOMPLETE: 2 bad rows left out\n"
    )
    expect result.stderr == """
      bounce-digest: standard input:5: the row has several recipients
      bounce-digest: standard input:6: the row has several recipients
      bounce-digest: left out 2 bad rows

      """
    expect result.exit_code == 1
    expect after_title(result.stdout, "CLASSIFIED TEMPLATES") == """
      550 5.1.1 user <recipient> not found
          bad address, by 5.1.1
          3 pairs, 3 refusals, first at 2027-01-07T09:00:00.000Z

      UNCLASSIFIED TEMPLATES
      none
      """
  })
}

test "a recipient with a Turkish İ is masked and recognized like any other" with scenarios {
  with_tool(() => {
    log = """
      2027-01-07T09:00:00Z,<c42.İpek@x.example>,İpek@x.example,acme,bounced,550 5.1.1 user İpek unknown
      2027-01-07T09:01:00Z,<c43.İpek@x.example>,İpek@x.example,acme,bounced,550 5.1.1 <İpek@x.example>: user unknown
      2027-01-07T09:02:00Z,<c44.ALİ.KAYA@x.example>,ALİ.KAYA@x.example,acme,bounced,552 5.2.2 ALİ.KAYA is over quota
      """
    expect printed_ids(log) == ["<c43.<recipient>>", "<c42.<recipient>>", "<c44.<recipient>>"]
    expect run_log(log, "--ids --known seen --remember")
      == run_log(log.replace("İ", "É"), "--ids --known other --remember")
    expect read_file("seen") == """
      # bounce-digest known templates, version 1
      550 5.1.1 <recipient>: user unknown
      550 5.1.1 user <recipient> unknown
      552 5.2.2 <recipient> is over quota

      """
  })
}

test "a numeric name doesn't garble the codes or an IP address" with scenarios {
  with_tool(() => {
    log = refusals("bounced", [
      ("1@x.example", "550 5.1.1 User 1 unknown at [192.0.2.1]"),
      ("550@x.example", "550 5.1.1 No such user"),
      ("ann@x.example", "550 5.1.1 User ann unknown at [192.0.2.1]"),
    ])
    expect after_title(digest_of(log), "CLASSIFIED TEMPLATES") == """
      550 5.1.1 User <recipient> unknown at [<ip>]
          bad address, by 5.1.1
          2 pairs, 2 refusals, first at 2027-01-07T09:00:00.000Z
          example: 550 5.1.1 User <recipient> unknown at [192.0.2.1]
      550 5.1.1 No such user
          bad address, by 5.1.1, "no such user"
          1 pair, 1 refusal, first at 2027-01-07T09:01:00.000Z

      UNCLASSIFIED TEMPLATES
      none
      """
  })
}

test "a name is put back only if every reply of its shape had it" with scenarios {
  with_tool(() => {
    log = refusals("bounced", [
      ("ann@x.example", "550 ann is refused"),
      ("mail@x.example", "550 mail is refused"),
      ("bob@x.example", "550 mail is refused"),
    ])
    expect after_title(digest_of(log), "CLASSIFIED TEMPLATES") == """
      none

      UNCLASSIFIED TEMPLATES
      550 <recipient> is refused
          no code or phrase gives a cause
          2 pairs, 2 refusals, first at 2027-01-07T09:00:00.000Z
      550 mail is refused
          no code or phrase gives a cause
          1 pair, 1 refusal, first at 2027-01-07T09:02:00.000Z
      """
  })
}

// Ways for a reply to name NAME, who's the recipient, or OTHER, who isn't.
table Mention | text: Str {
  address     | "<NAME@x.example>"
  name_alone  | "user NAME"
  path        | "/var/mail/NAME/new"
  link        | "https://x.example/?u=NAME%40x.example"
  escaped     | "%3CNAME%3E"
  return_path | "bounce-NAME=x.example@acme.example"
  alias       | "OTHER@y.example"
  html_alias  | "OTHER&#64;y.example"
  wrapped     | "to\n550 NAME"
  nobody      | "that"
}

table Ending | text: Str {
  unknown    | "5.1.1 unknown"
  full       | "is over quota"
  held       | "is on hold here"
  kept       | "is on hold there"
  torn       | `", torn`
}

type Person = Int where 0 <= it <= 3
type Mentions = List<(Person, Mention, Ending)> where it.size <= 12

// What a run prints and saves, if the people in its log have these names.
fn run_with_names(mentions: Mentions, names: [Str], known: Str) -> (CommandResult, Text?) {
  var log = ""
  for at, (person, mention, ending) in mentions {
    name = names[person]
    who = mention.text.replace("NAME", name.upper_ascii()).replace("OTHER", names[3 - person])
    log.add(row(at, "bounced,\"550 {who} {ending.text}\"", recipient: "{name}@x.example"))
  }

  (run_log(log, "--known {known} --remember --top 99"), read_file(known))
}

test "nothing that's printed or saved depends on anyone's name" (mentions: Mentions)
    with scenarios {
  with_tool(() => {
    one = run_with_names(mentions, ["ann", "bob", "cy.young", "di+news"], "one")
    other = run_with_names(mentions, ["zq_vk", "wolfgang", "x9", "li-na"], "other")
    expect one == other
    expect one.0.exit_code == u8(mentions.any(it => it.2 == :torn)) and one.1 is not none
  })
}
