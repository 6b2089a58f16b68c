// Finds the hints that a reply is about its sender.
import ./causes { Clue, has_sign }
import ./phrases { Phrases, mentions_at }
import ./spellings { address_mask }

// `plain` has the text's plain words, and `words` lists them.
pub fn find(text: Str, plain: Str, words: [Str]) -> List<Clue> {
  claim if hints_at_sender(plain, words) or text.contains(address_mask) {
    has_sign(result, :about_sender)
  }

  var clues = List<Clue>()
  matches = sender_phrases.phrases.find(words)
  prove every hint in sender_hints {
    every at in 0..words.size {
      if mentions_at(words, hint, at) { matches.any(found => found.clue.sign == :about_sender) }
    }
  }

  for found in matches { clues.push_unique(found.clue) }
  prove every found in matches { has_sign(clues, found.clue.sign) }
  for stem in sender_stems {
    if plain.contains(stem) {
      clues.push(Clue { sign: :about_sender, source: "\"{stem}\"" })
    }
  }

  // An address that isn't the recipient's may be the sender's.
  if text.contains(address_mask) {
    clues.push(Clue { sign: :about_sender, source: "another address" })
  }

  clues
}

pub spec fn hints_at_sender(plain: Str, words: [Str]) -> Bool {
  (any hint in sender_hints {
    any at in 0..words.size { mentions_at(words, hint, at) }
  }) or any stem in sender_stems { plain.contains(stem) }
}

// A reply with one of these may be about the sender, so it's never taken for a bad address. They
// aren't in the team's rules, so that no edit there can lose them. Many servers can't send an
// accent, or send it in Latin-1, which reads as U+FFFD.
pub const sender_hints: List<Text> = [
  "mail from",
  "from address",
  "from domain",
  "from header",
  "envelope from",
  "return path",
  "reverse path",
  "exp�diteur",
  "mittente",
  "remetente",
  "remitente",
  "发件人",
  "寄件者",
  "送信者",
  "差出人",
  "your address",
  "your email address",
  "your ip",
  "your network",
  "your domain",
  "your server",
  "your mail server",
  "your host",
  "sending address",
  "sending ip",
  "sending domain",
  "client host",
  "helo",
  "ehlo",
  "ptr",
  "rdns",
  "reverse dns",
  "spf",
  "dkim",
  "dmarc",
  "authentication required",
  "banned",
  "block list",
  "black list",
  "is listed",
  "rbl",
  "dnsbl",
  "spam",
  "relaying",
  "relay access",
  "relay denied",
  "relay not",
  "unable to relay",
]

// These count inside a longer word too, as in "InvalidSender" or "Absenderadresse".
pub const sender_stems: List<Text> = [
  "sender", "originator", "mailfrom", "afzender", "expéditeur", "expediteur", "nadawc",
  "отправител", "unauthenticated", "reputation", "blocked", "blocklist", "blacklist", "denylist",
  "spamhaus", "unsolicited",
]

// The type carries the claim, since a proof can't see how a constant was made.
type SenderPhrases { phrases: Phrases }
  claim every hint in sender_hints { @phrases.has(hint, :about_sender) }

const sender_phrases = phrases_about_sender()

fn phrases_about_sender() -> SenderPhrases {
  var found = Phrases.new()
  for hint in sender_hints {
    if not found.add(hint, :about_sender) { panic("each hint has a word") }
  }

  SenderPhrases { phrases: found }
}
