// Turns a server's raw reply into a printable example and a verdict on its cause.
import printf
import ./attempts { Recipient }
import ./causes { Clue, KnownCause, Sign, Verdict, has_sign }
import ./codes { StatusCode }
import ./phrases { Phrases, mentions, plain_words }
import ./privacy { Redacted }
import ./rules { Rules }

// A reply with one of these may be about the sender, so it's never taken for a bad address. They
// aren't in the team's rules, so that no edit there can lose them. Many servers can't send an
// accent, or send it in Latin-1, which reads as U+FFFD.
const sender_hints: List<Text> = [
  "mail from",
  "from address",
  "from domain",
  "from header",
  "envelope from",
  "return path",
  "reverse path",
  "exp�diteur",
  "mittente",
  "remetente",
  "remitente",
  "发件人",
  "寄件者",
  "送信者",
  "差出人",
  "your address",
  "your email address",
  "your ip",
  "your network",
  "your domain",
  "your server",
  "your mail server",
  "your host",
  "sending address",
  "sending ip",
  "sending domain",
  "client host",
  "helo",
  "ehlo",
  "ptr",
  "rdns",
  "reverse dns",
  "spf",
  "dkim",
  "dmarc",
  "authentication required",
  "banned",
  "block list",
  "black list",
  "is listed",
  "rbl",
  "dnsbl",
  "spam",
  "relaying",
  "relay access",
  "relay denied",
  "relay not",
  "unable to relay",
]

// These count inside a longer word too, as in "InvalidSender" or "Absenderadresse".
const sender_stems: List<Text> = [
  "sender", "originator", "mailfrom", "afzender", "expéditeur", "expediteur", "nadawc",
  "отправител", "unauthenticated", "reputation", "blocked", "blocklist", "blacklist", "denylist",
  "spamhaus", "unsolicited",
]

// The type carries the claim, since a proof can't see how a constant was made.
type SenderPhrases { phrases: Phrases }
  claim every hint in sender_hints { @phrases.has(hint, :about_sender) }

const sender_phrases = phrases_about_sender()

fn phrases_about_sender() -> SenderPhrases {
  var found = Phrases.new()
  for hint in sender_hints {
    if not found.add(hint, :about_sender) { panic("each hint has a word") }
  }

  SenderPhrases { phrases: found }
}

pub type Diagnosis {
  pub readonly example: Redacted,
  pub readonly with_name: Redacted?,  // The reply before the bare name was masked, if it had one.
  pub readonly clues: List<Clue>,
  pub readonly verdict: Verdict,
}
  // Whatever the codes and the rules found, no verdict goes against any of it.
  claim if @verdict is :classified(cause) {
    every clue in @clues { not clue.sign.contradicts(cause) }
  }

// The reply on one line, with its addresses masked.
fn redact(reply: Str, recipient: Recipient) -> Redacted {
  line = if reply.has('\\') {
    codes.unwrap_lines(privacy.with_plain_spaces(respelled(reply), recipient))
  } else {
    codes.unwrap_lines(reply)
  }

  privacy.hide_addresses(printf.replace_control_chars(line), recipient)
}

// The recipient as `redact` would spell it in a reply.
fn printable(recipient: Recipient) -> Recipient {
  Recipient { name: respelled(recipient.name), domain: respelled(recipient.domain) }
}

// The brackets keep a space at either end, as in the name of "ann @x.example".
fn respelled(text: Str) -> Text {
  spaced = "<{text}>".words().list().join(" ")
  printf.replace_control_chars(spaced[1..spaced.size - 1])
}

// The recipient's mask reads as the word "recipient", which suits "<recipient> not found". But in
// "<recipient>: Unknown error" it's only a label, and no part of what's said.
fn evidence_words(text: Str) -> Text {
  mask = privacy.recipient_mask
  plain_words(text.replace("{mask}:", " ").replace("{mask}...", " "))
}

spec fn has_code(words: [Str], sign: Sign) -> Bool {
  any at, word in words {
    StatusCode.parse(word) is some(code)
      and code.sign() == sign
      and not codes.is_cited_section(word, words[..at])
  }
}

// Whether a status code or one of the team's phrases gives this sign, anywhere in the words.
spec fn gives(words: [Str], rules: Rules, sign: Sign) -> Bool {
  has_code(words, sign)
    or any phrase: Text { rules.phrases.has(phrase, sign) and mentions(words, phrase) }
}

spec fn hints_at_sender(plain: Str) -> Bool {
  (any hint in sender_hints { mentions(plain.words().list(), hint) })
    or any stem in sender_stems { plain.contains(stem) }
}

pub fn diagnose(reply: Str, recipient: Recipient, rules: Rules) -> Diagnosis {
  spec text = redact(reply, printable(recipient)).text
  spec words = evidence_words(text).words().list()

  // A reply with any sign of the sender is never a bad address.
  claim if hints_at_sender(evidence_words(text))
      or text.contains(privacy.address_mask)
      or gives(words, rules, :about_sender)
      or gives(words, rules, :cause(:blocked_sender)) {
    result.verdict.cause() != :bad_address
  }

  // A temporary refusal is only a bad address if a status code and a phrase both say so.
  claim if codes.reply_code(text) is some(code)
      and code.starts_with("4")
      and result.verdict.cause() == :bad_address {
    has_code(words, :cause(:bad_address)) and rules.phrases.point_to(:cause(:bad_address), words)
  }

  // Evidence for a cause is never passed over, so evidence for two leaves a reply unclassified.
  claim every cause: KnownCause {
    if gives(words, rules, :cause(cause)) {
      result.verdict == :classified(cause) or result.verdict == :conflicting
    }
  }

  spelled = printable(recipient)
  redacted = redact(reply, spelled)

  // Addresses are masked first, so that spam@x.example isn't evidence. The bare name is masked
  // last, or a recipient called "sender" would erase the evidence in "sender unknown".
  var clues = find_clues(redacted.text, rules)
  if causes.judge(clues) is :classified(cause) {
    for clue in clues_across_breaks(redacted.text, rules) {
      if clue.sign.contradicts(cause) { clues.push(clue) }
    }
  }

  if causes.judge(clues) == :classified(:bad_address)
      and codes.reply_code(redacted.text) is some(code)
      and code.starts_with("4")
      and not confirms_bad_address(redacted.text, rules) {
    clues.push(Clue { sign: :temporary, source: code })
  }

  example = redacted.hide_name(spelled)
  with_name = if example.text == redacted.text { none } else { some(redacted) }
  Diagnosis { example, with_name, clues, verdict: causes.judge(clues) }
}

// Whether a status code and a phrase both say that the address is bad.
fn confirms_bad_address(text: Str, rules: Rules) -> Bool {
  plain = evidence_words(text)
  words = plain.words().list()
  var phrase_clues = List<Clue>()
  rules.phrases.find(words, edit phrase_clues)
  status_clues(words).any(clue => clue.sign == :cause(:bad_address))
    and phrase_clues.any(clue => clue.sign == :cause(:bad_address))
}

// What was taken for the start of the recipient's name may have been a line break after all, and a
// number may be the repeated code of a quoted reply. Either could split a phrase that counts
// against the cause, so such a reply is read again without them.
fn clues_across_breaks(text: Str, rules: Rules) -> List<Clue> {
  if not text.has('\\') and not codes.has_other_code(text) { return [] }
  spaced = text.replace(`\n`, " ").replace(`\r`, " ").replace(`\t`, " ")
  find_clues(codes.without_codes(spaced), rules)
}

fn find_clues(text: Str, rules: Rules) -> List<Clue> {
  spec all_words = evidence_words(text).words().list()
  claim every sign: Sign {
    if gives(all_words, rules, sign) { has_sign(result, sign) }
  }

  claim if hints_at_sender(evidence_words(text)) or text.contains(privacy.address_mask) {
    has_sign(result, :about_sender)
  }

  plain = evidence_words(text)
  words = plain.words().list()
  var clues = status_clues(words)
  rules.phrases.find(words, edit clues)
  sender_phrases.phrases.find(words, edit clues)
  for stem in sender_stems {
    if plain.contains(stem) {
      clues.push(Clue { sign: :about_sender, source: "\"{stem}\"" })
    }
  }

  // An address that isn't the recipient's may be the sender's.
  if text.contains(privacy.address_mask) {
    clues.push(Clue { sign: :about_sender, source: "another address" })
  }

  // Servers use 421 for blocks too, so it only counts when nothing else gives a cause.
  if codes.reply_code(text) == "421" and not clues.any(clue => clue.sign is :cause(_)) {
    clues.push(Clue { sign: :cause(:slowdown), source: "421" })
  }

  clues
}

fn status_clues(words: [Str]) -> List<Clue> {
  claim every sign: Sign { has_sign(result, sign) == has_code(words, sign) }

  var clues = List<Clue>()
  for at, word in words {
    clue = codes.status_clue(word) else continue
    if not codes.is_cited_section(word, words[..at]) { clues.push_unique(clue) }
  }

  clues
}
