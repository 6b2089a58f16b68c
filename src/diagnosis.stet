// Turns a server's raw reply into a printable example and a verdict on its cause.
import printf
import ./attempts { Recipient }
import ./causes { Clue, Verdict }
import ./codes
import ./phrases { Phrases }
import ./privacy { Redacted }
import ./rules { Rules }

// A reply with one of these may be about the sender, so it's never taken for a bad address. They
// aren't in the team's rules, so that no edit there can lose them. Many servers can't send an
// accent, or send it in Latin-1, which reads as U+FFFD.
const sender_hints: List<Text> = [
  "sender", "senders", "originator", "mail from", "from address", "from header", "envelope from",
  "return path", "reverse path", "absender", "afzender", "expéditeur", "expediteur", "exp�diteur",
  "mittente", "remetente", "remitente", "your ip", "your domain", "your server", "your host",
  "sending ip", "sending domain", "client host", "helo", "ehlo", "ptr", "rdns", "reverse dns",
  "spf", "dkim", "dmarc", "unauthenticated", "reputation", "blocked", "banned", "block list",
  "blocklist", "blocklisted", "black list", "blacklist", "blacklisted", "denylist", "denylisted",
  "is listed", "rbl", "dnsbl", "spamhaus", "spam", "unsolicited", "relaying", "relay access",
]

const sender_phrases = phrases_about_sender()

fn phrases_about_sender() -> Phrases {
  var found = Phrases.new()
  for hint in sender_hints {
    if not found.add(hint, :about_sender) { panic("each hint has a word") }
  }

  found
}

pub type Diagnosis {
  pub readonly example: Redacted,
  pub readonly with_name: Redacted?,  // The reply before the bare name was masked, if it had one.
  pub readonly clues: List<Clue>,
  pub readonly verdict: Verdict,
}
  // Whatever the codes and the rules found, no verdict goes against any of it.
  claim if @verdict is :classified(cause) {
    every clue in @clues { not clue.sign.contradicts(cause) }
  }

pub fn diagnose(reply: Str, recipient: Recipient, rules: Rules) -> Diagnosis {
  line = printf.replace_control_chars(codes.unwrap_lines(reply))
  redacted = privacy.hide_addresses(line, recipient)

  // Addresses are masked first, so that spam@x.example isn't evidence. The bare name is masked
  // last, or a recipient called "sender" would erase the evidence in "sender unknown".
  clues = find_clues(redacted.text, rules)
  example = redacted.hide_name(recipient)
  with_name = if example.text == redacted.text { none } else { some(redacted) }
  Diagnosis { example, with_name, clues, verdict: causes.judge(clues) }
}

fn find_clues(text: Str, rules: Rules) -> List<Clue> {
  plain = phrases.plain_words(text)
  words = plain.words().list()
  var clues = List<Clue>()
  for word in words {
    if codes.status_clue(word) is some(clue) { clues.push_unique(clue) }
  }

  rules.phrases.find(words, edit clues)
  sender_phrases.find(words, edit clues)

  // An address that isn't the recipient's may be the sender's.
  if text.contains(privacy.address_mask) {
    clues.push(Clue { sign: :about_sender, source: "another address" })
  }

  // Servers use 421 for blocks too, so it only counts when nothing else gives a cause.
  if codes.reply_code(text) == "421" and not clues.any(clue => clue.sign is :cause(_)) {
    clues.push(Clue { sign: :cause(:slowdown), source: "421" })
  }

  clues
}
