import unicode
import ./causes { Cause }
import ./hints { sender_hints, sender_stems }
import ./message_ids
import ./sample_mail { default_rules, recipient_of }

fn diagnosis_of(
  reply: Str,
  address: Str = "ann@x.example",
  rules: Rules = default_rules,
) -> Diagnosis {
  diagnose(reply, recipient_of(address), rules)
}

fn cause_of(reply: Str, address: Str = "ann@x.example") -> Cause {
  diagnosis_of(reply, address).verdict.cause()
}

fn sources_of(found: Diagnosis) -> List<Text> { found.clues.map(clue => copy clue.source) }

test "bad addresses" {
  reply = each(
    "550-5.0.0 The email account that you tried to reach does\n550 5.0.0 not exist.",
    "550 5.1.1 <ann@x.example>: Recipient address rejected: User unknown in relay recipient table",
    "550 5.1.10 RESOLVER.ADR.RecipientNotFound; Recipient not found by SMTP address lookup",
    "554 delivery error: dd This user doesn't have a yahoo.com account (ann@x.example) [0]",
    "Sorry, no mailbox here by that name. (#5.1.1)",
  )
  expect cause_of(reply) == :bad_address
}

test "full mailboxes" {
  reply = each(
    "452 4.2.2 The recipient's inbox is out of storage space. Try again later",
    "552 <ann@x.example>: user is over quota",
    "421 mailbox full",
  )
  expect cause_of(reply) == :full_mailbox
}

test "slowdowns" {
  reply = each(
    "421-4.7.28 Our system has detected an unusual rate of unsolicited mail from your IP address.",
    "421 4.7.0 [TSS04] Messages from 192.0.2.1 temporarily deferred due to unexpected volume",
    "450 4.2.0 <ann@x.example>: Recipient address rejected: Greylisted",
    "host mx.x.example said: 421 Try again later",
    "smtp;421 Try again later",
  )
  expect cause_of(reply) == :slowdown
}

test "blocked senders" {
  reply = each(
    "554 5.7.1 Service unavailable; Client host [192.0.2.1] blocked using zen.spamhaus.org",
    "553 5.1.8 <news@acme.example>: Sender address rejected: Domain not found",
    "550 5.7.26 Unauthenticated email is not accepted due to the domain's DMARC policy",
    "421 4.7.0 Your IP has been blocked",
  )
  expect cause_of(reply) == :blocked_sender
}

test "a refusal of the sender that's dressed as a bad address is left unclassified" {
  reply = each(
    "550 5.1.0 <news@acme.example>: Sender address rejected: User unknown in virtual mailbox table",
    "550 5.1.1 <news@acme.example> does not exist",
    "550 5.1.1 news&#x40;acme.example does not exist",
    "550 5.1.1 User unknown (in reply to MAIL FROM command)",
    "550-Verification failed\n550-No such user here\n550 Sender verify failed",
    "550 5.7.1 No such user",
    "450 4.7.1 Unknown user",
    "550 5.1.1 Your IP is listed",
    "550 5.1.1 Absender unbekannt",
    "550 5.1.1 RESOLVER.ADR.InvalidSender",
    "550 5.1.1 Absenderadresse unbekannt",
    `550 User unknown\nSender verify failed`,
  )
  expect diagnosis_of(reply).verdict == :conflicting
}

// Each of these has just one hint of the sender, so a hint that's lost fails a case. Don't build
// them from `sender_hints`.
const sender_wordings: List<Text> = [
  "Sender unknown",
  "Approved senders only",
  "Originator unknown",
  "Bad MAIL FROM:",
  "From address unknown",
  "Invalid From: header",
  "Envelope-From unknown",
  "Return-Path unknown",
  "Reverse-path unknown",
  "Absender unbekannt",
  "Afzender onbekend",
  "L'EXPÉDITEUR est inconnu",
  "Expediteur inconnu",
  "Exp�diteur inconnu",
  "Mittente sconosciuto",
  "Remetente inválido",
  "Remitente desconocido",
  "Not from your IP",
  "Your domain is unknown",
  "Your server is unknown",
  "Your host is unknown",
  "Bad sending IP",
  "Bad sending domain",
  "Client host unknown",
  "Bad HELO",
  "Bad EHLO",
  "No PTR record",
  "No rDNS",
  "No reverse DNS",
  "SPF failed",
  "DKIM failed",
  "DMARC failed",
  "Unauthenticated mail",
  "Bad reputation",
  "You're blocked",
  "You're banned",
  "On our block list",
  "On our blocklist",
  "Blocklisted",
  "On our black-list",
  "On our blacklist",
  "Blacklisted",
  "On our denylist",
  "Denylisted",
  "192.0.2.1 is listed",
  "In an RBL",
  "In a DNSBL",
  "See spamhaus.org",
  "Looks like spam",
  "Unsolicited mail",
  "Relaying denied",
  "Relay access denied",
  "Relay not permitted",
  "Relay denied",
  "Unable to relay",
  "From: domain not found",
  "Bad MAILFROM",
  "Your address is unknown",
  "Your email address is not valid",
  "Not from your network",
  "Your mail server is unknown",
  "Bad sending address",
  "Authentication required",
  "Nieznany adres nadawcy",
  "Отправитель не найден",
  "发件人不存在",
  "寄件者不存在",
  "送信者が不明です",
  "差出人が不明です",
]

const no_rules = Rules.parse("")

test "each way to speak of the sender rules out a bad address, with no help from the rules" {
  wording = each(sender_wordings)
  found = diagnosis_of("550 5.1.1 {wording}", rules: no_rules)
  expect found.verdict == :conflicting
  expect found.clues.map(clue => clue.sign) == [:cause(:bad_address), :about_sender]
}

test "every hint of the sender has a wording above" {
  found = sender_wordings.flat_map(wording => diagnosis_of(wording, rules: no_rules).clues)
  expect Set.of(found.map(clue => copy clue.source))
    == Set.of((sender_hints + sender_stems).map(hint => "\"{hint}\""))
}

test "every code for a policy or for the sender's address rules out a bad address" {
  code = "{each(4, 5)}.{each("1.7", "1.8", "7.0", "7.1", "7.13", "7.28", "7.708")}"
  reply = each("550 {code} User unknown", "550-User unknown\n550-{code}", "No such user (#{code}).")
  expect diagnosis_of(reply).verdict == :conflicting
}

test "no rule of the team's can make a refusal of the sender a bad address" {
  rules = Rules.parse("bad_address: rejected")
  reply =
    each("550 Sender rejected", "550 5.7.1 Rejected", "550 Rejected as spam", "550 5.1.7 Rejected")
  expect diagnosis_of(reply, rules: rules).verdict == :conflicting
  expect diagnosis_of("550 Rejected", rules: rules).verdict == :classified(:bad_address)
}

test "a code and a phrase that disagree leave it unclassified, as do two of either" {
  reply = each("550 5.1.1 Mailbox full", "550 5.2.2 (5.1.1)", "Over quota, or throttled")
  expect diagnosis_of(reply).verdict == :conflicting
}

test "a code that starts with 4 changes just a bad address that lacks a status code or a phrase" {
  rules = Rules.parse("bad_address: gone\nbad_address: left\nfull_mailbox: full")
  form = each(
    "CODE TEXT",
    "CODE-TEXT\nCODE bye",
    "mx said: CODE: TEXT",
    "smtp;CODE TEXT",
    "Got 'CODE TEXT'",
  )
  code = each("400", "421", "450", "499")
  for status in ["", "4.3.0", "4.1.1", "5.1.2", "4.1.1 (4.1.3)", "4.2.2", "4.7.1"] {
    for phrase in ["", "gone", "gone or left", "full", "gone, bad HELO"] {
      reply = form.replace("TEXT", "{status} No {phrase}")
      lasting = diagnosis_of(reply.replace("CODE", "550"), rules: rules)
      found = diagnosis_of(reply.replace("CODE", code), rules: rules)
      has_both = status.contains(".1.") and phrase.starts_with("gone")
      if lasting.verdict == :classified(:bad_address) and not has_both {
        expect found.verdict == :conflicting
        expect sources_of(found) == sources_of(lasting) + [code]
      } else if lasting.verdict == :no_evidence and code == "421" {
        expect found.verdict == :classified(:slowdown)
      } else {
        expect found.verdict == lasting.verdict and found.clues == lasting.clues
      }
    }
  }
}

test "only a reply's own code makes it temporary" {
  reply =
    each("550 mx said: 450 No such user", "No such user in 450 days", "4.1.1 No", "550 4.1.1 No")
  expect cause_of(reply) == :bad_address
}

test "a vague reply has no evidence" {
  reply = each("", "550 Requested action not taken", "552 5.3.4 Too big", "timeout at 10.5.1.1")
  expect diagnosis_of(reply).verdict == :no_evidence
}

test "a section of an RFC isn't a status code" {
  expect cause_of("550 Access denied - Invalid name (See RFC2821 4.1.3)") == :unclassified
  expect cause_of("550 5.7.1 Bad HELO, see RFC 5321 section 4.1.1") == :blocked_sender
}

test "a cited section gives no cause, unless it may be about the sender" {
  reply = each(
    "554 5.6.0 Malformed MIME boundary, see RFC 2046 section 5.1.1",
    "554 Refused under our bulk mail policy, section 5.1.2",
    "501 Bad greeting, see RFC 2821 sec. 4.1.1",
    "555 Bad part, see RFC 2046 5.1.3",
  )
  expect diagnosis_of(reply).verdict == :no_evidence and diagnosis_of(reply).example.text == reply
  expect cause_of("550 5.7.1 Client is blocklisted, see our policy, section 5.2.2")
    == :blocked_sender
  expect diagnosis_of("550 5.1.1 User unknown, see section 5.7.1").verdict == :conflicting
  expect cause_of("550 No mailbox here (#5.1.1)") == :bad_address
}

test "citing any section of SMTP's chapter 4 changes no evidence" {
  reply = each("550 Refused", "550 5.7.1 Refused", "452 4.2.2 Refused", "No, by RFC 822 (#5.1.3)")
  citation = each("RFC5321", "RFC 5321,", "rfc-2821 §", "Section", "rfc5321#section-")
  for subject in 1..=5 {
    for detail in 1..=5 {
      expect diagnosis_of("{reply} ({citation} 4.{subject}.{detail})").clues
        == diagnosis_of(reply).clues
    }
  }

  expect diagnosis_of(reply).clues.is_empty() == (reply == "550 Refused")
}

test "no cited number is evidence, but for those that may be about the sender" {
  citation = each(
    "section ",
    "SECTION: ",
    "Sec. ",
    "sec.",
    "RFC 2046 ",
    "RFC2046, ",
    "rfc-822 §",
    "见RFC 822 ",
    "rfc2046#section-",
    "section\n550 ",
    `sec.\n550 `,
  )
  for reply in ["550 Refused", "550 5.0.0 Over quota"] {
    for class in 4..=5 {
      for subject in 0..=7 {
        for detail in [0, 1, 2, 3, 5, 6, 7, 8, 10, 13, 28] {
          number = "{class}.{subject}.{detail}"
          counts = subject == 7 or (subject == 1 and detail is 7 | 8)
          expect diagnosis_of("{reply}, see {citation}{number}.").clues
            == diagnosis_of(if counts { "{reply} {number}" } else { "{reply}" }).clues
        }
      }
    }
  }
}

test "any other number that looks like a status code is taken for one" {
  before = each(
    "CommuniGate Pro ",
    "wait 30 sec ",
    "wait 30 msec. ",
    "intersection ",
    "section 2, ",
    "RFC ",
    "RFC 822 says ",
    "RFC 822 (#",
    "rfc x 822 ",
    "section 5.1.1 ",
    "5.0.0 İſ.发件 sec. 5.1.1, 9 sec ",
  )
  expect sources_of(diagnosis_of("550 {before}5.2.2")) == ["5.2.2"]
}

test "a reply's own code isn't an RFC's number" {
  expect cause_of("Not valid by RFC: 553{each(" ", "-")}5.1.3 Bad syntax") == :bad_address
}

test "a team's rule for a code doesn't match a cited section, but one for that section does" {
  (phrase, is_for_section) = each(("5.4.1", false), ("section 5.4.1", true), ("5.4.1 of our", true))
  rules = Rules.parse("{each("bad_address", "full_mailbox", "slowdown")}: {phrase}")
  expect sources_of(diagnosis_of("550 See section 5.4.1 of our terms", rules: rules)).size
    == Int(is_for_section)
  expect sources_of(diagnosis_of("550 (5.4.1) See section 5.4.1 of our terms", rules: rules))
    == ["\"{phrase}\""]
}

test "a status code counts even if its number is cited too, and the repeat is still left out" {
  (reply, example) = each(
    ("550 5.2.2 See section 5.2.2 No such user", "550 5.2.2 See section No such user"),
    ("550-See section 5.2.2\n550 5.2.2 No such user", "550 See section 5.2.2 No such user"),
  )
  expect diagnosis_of(reply).verdict == :conflicting and diagnosis_of(reply).example.text == example
  expect diagnosis_of("550 See section 5.2.2 and sec. 5.2.2").verdict == :no_evidence
}

test "a number that the team calls a blocked sender counts even where it's cited" {
  rules = Rules.parse("blocked_sender: 5.4.1")
  expect diagnosis_of("550 5.1.1 See section 5.4.1", rules: rules).verdict == :conflicting
}

test "the recipient's address neither adds evidence nor hides any" {
  expect cause_of("550 5.1.1 <spam@blacklist.example>", "spam@blacklist.example") == :bad_address
  expect cause_of("550 5.1.1 Sender unknown", "sender@x.example") == :unclassified
  expect cause_of("552 mailbox full", "full@x.example") == :full_mailbox
  expect cause_of("552 5.2.2 ann@x.example—user unknown") == :unclassified
  expect cause_of("550 5.1.1 ann@x.example不存在") == :bad_address
  expect cause_of("451 4.3.0 <ann@x.example>: Unknown error, try later") == :unclassified
  expect cause_of("550 <ann@x.example>... Unknown client, go away") == :unclassified
}

test "a label with the recipient's address changes no evidence, whatever the rules are" {
  wording = each("unknown", "not found", "address rejected", "is full", "5.1.1 is full")
  rules = Rules.parse("{each("bad_address", "slowdown")}: {each("", "recipient")} {wording}")
  label = "{each("<ann@x.example>", "ANN@x.example")}{each(":", "...")}"
  expect diagnosis_of("550 {label} {wording}", rules: rules).clues
    == diagnosis_of("550 {wording}", rules: rules).clues
}

test "inside a sentence, the recipient's address stands for the word" {
  expect cause_of("550 <ann@x.example> does not exist") == :bad_address
}

test "an example is one line that's safe for a terminal" {
  expect diagnosis_of("550-ann@x.example\r\n550 \u{1b}[2J ann").example.text
    == "550 <recipient> \u{fffd}[2J <recipient>"
}

table Break | real: Str | escaped: Str {
  space     | " "       | " "
  line      | "\n"      | `\n`
  cr        | "\r"      | `\r`
  tab       | "\t"      | `\t`
  folded    | "\r\n\t"  | `\r\n\t`
}

type Piece = other(Text) | word(Word)

table Word  | text: Str {
  code      | "550"
  first     | "550-5.1.1"
  status    | "5.1.1"
  preamble  | "said:"
  mail      | "Mail"
  from      | "from"
  hint      | "SPF"
  name      | "ann"
  address   | "ann@x.example"
  backslash | `\`
}

test "a reply reads the same whether its white space is real or escaped" (
  pieces: List<(Piece, Break)>,
) {
  var real = "", escaped = ""
  for (piece, gap) in pieces {
    text: Text = match piece {
      :other(other) => other
      :word(word) => word.text
    }

    real.add(text + gap.real)
    escaped.add(text + gap.escaped)
  }

  expect diagnosis_of(escaped) == diagnosis_of(real)
}

test "a name is masked whole after a backslash, and with backslashes in it" {
  name = each("nancy", "rob", "tom", "n", "ann", "tom  lee", "ren\u{1}e", `corp\nancy`, `zq\t`)
  address = "{name}@x.example{each("", `\r`)}"
  echo = each(name, name.upper_ascii(), address)
  (before, shown) = each((`CORP\`, `CORP\`), (`is\n`, "is "), (`is\r\nCORP\`, `is CORP\`))
  found = diagnosis_of("550 5.1.1 {before}{echo}\\ngone", address)
  expect found.example.text == "550 5.1.1 {shown}<recipient> gone"
  expect found.verdict == :classified(:bad_address)
}

test "a word that only starts like the name doesn't keep its escape" {
  expect diagnosis_of(`550 No\nancyx\nSPF`, "{each("nancy", "n", "ns")}@x.example").example.text
    == "550 No ancyx SPF"
}

test "a line break that's taken for the name, or is followed by a second code, hides no evidence" {
  (reply, address) = each(
    (`550-Mail\r\n550 from refused: user unknown`, "r@x.example"),
    (`550 5.1.1 User unknown\nSPF failed`, "nspf@x.example"),
    ("554 5.0.0 host said: 550-5.1.1 Mail\n550 5.1.1 from refused", "ann@x.example"),
    ("554 5.0.0 host said: 550-5.1.1 Mailbox\n550 5.1.1 full", "ann@x.example"),
  )
  expect diagnosis_of(reply, address).verdict == :conflicting
}

test "no way to wrap a refusal of the sender makes it a bad address, whoever it's sent to" {
  words = each(sender_wordings).words().list()
  for preamble in ["", "554 5.0.0 host said: ", "Server returned '554 5.0.0 smtp;"] {
    for gap in ["\n", `\n`, `\r\n`, `\n\t`] {
      for repeat in ["", "550 ", "550-5.1.1 ", "550: "] {
        reply = "{preamble}550-5.1.1 No{gap}{repeat}{words.join(gap + repeat)}"
        for name in ["ann", "n", "r", "t", "n550"] + words.map(word => "n{word}") {
          expect diagnosis_of(reply, "{name}@x.example", no_rules).verdict == :conflicting
        }
      }
    }
  }
}

test "a recipient with a control character is still masked" {
  expect diagnosis_of("550 zq\u{1}vk unknown", "zq\u{1}vk@x.example").example.text
    == "550 <recipient> unknown"
}

test "an odd recipient is masked whole, and known as the recipient" {
  (address, echo) = each(
    (`"zq vk@c"@x.example`, `<"zq vk@c"@x.example>`),
    ("550-zq@x.example", "550-zq"),
    ("550:zq@x.example", "550:zq"),
    (`"zq  vk"@x.example`, "zq  vk"),
    ("zq@gmail,com", "<zq@gmail,com>"),
    ("zq@@gmail.com", "<zq@@gmail.com>"),
  )
  found = diagnosis_of("550 5.1.3 {echo} is wrong", address)
  expect found.example.text == "550 5.1.3 <recipient> is wrong"
  expect found.verdict == :classified(:bad_address)
}

// Expects the recipient to be known in a reply and in an id, with this in its name and its domain.
fn expect_recognized(letter: Char) {
  name = "{letter}zq{letter}"
  address = "{name}@{letter}x.example{letter}"
  found = diagnosis_of("550 5.1.1 <{address}>: no {name} here", address)
  expect found.example.text == "550 5.1.1 <recipient>: no <recipient> here"
  expect found.verdict == :classified(:bad_address)
  expect message_ids.printable_id("<c42.{address}>", [recipient_of(address)]) == "<c42.<recipient>>"
}

test "a recipient is recognized as its row spells it, with each letter that has another case" {
  // No later plane has such a letter.
  for code in 0..0x20000 {
    letter = Char.of(u32(code)) else continue
    cases = [unicode.lower_char(letter), unicode.upper_char(letter), unicode.fold_char(letter)]
    if cases.any(other => other != letter) { expect_recognized(letter) }
  }
}

test "a recipient is recognized as its row spells it, in any script" (codes: List<u16>) {
  for code in codes {
    if Char.of(code) is some(letter) and unicode.is_letter(letter) { expect_recognized(letter) }
  }
}

const typos: List<Text> = ["zq", "É", " ", "  ", "\t", "@", ",", ".", ";", "+", "'", "-"]

type Typo = Int where 0 <= it < 12
type Typos = List<Typo> where it.size <= 4

test "however a recipient is mistyped, its echo is one mask" (in_name: Typos, in_domain: Typos) {
  quote = each("", "\"")
  name = "{quote}{each("", "550-")}zq{in_name.map(at => typos[at]).join("")}vk{quote}"
  domain = "x{in_domain.map(at => typos[at]).join("").replace("@", "")}example{each("", ".")}"
  for echo in [name, "{name}@{domain}", "<{name}@{domain}>"] {
    found = diagnosis_of("550 5.1.3 {echo} is wrong", "{name}@{domain}")
    expect found.example.text == "550 5.1.3 <recipient> is wrong"
    expect found.verdict == :classified(:bad_address)
  }
}

test "whatever else a reply says, a word about the sender rules out a bad address" (
  before: Text,
  after: Text,
) {
  expect cause_of("550 5.1.1 {before} sender {after}") != :bad_address
}

test "a word for the sender or for a block rules out a bad address, whatever it's joined to" (
  before: Text,
  after: Text,
) {
  word = each("Sender", "Afzender", "Originator", "Blocked", "Blacklist", "Spamhaus")
  expect cause_of("550 5.1.1 {before}{word}{after}") != :bad_address
}
