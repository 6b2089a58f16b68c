// Turns a server's raw reply into a printable example and a verdict on its cause.
import ./causes { Clue, KnownCause, Sign, Verdict, has_sign }
import ./citations
import ./codes { StatusCode }
import ./escapes
import ./hints { hints_at_sender }
import ./phrases { mentions_at, plain_words }
import ./privacy { Redacted }
import ./recipients { Recipient }
import ./replies { Reply }
import ./rules { Rules }
import ./spellings

pub type Diagnosis {
  pub readonly example: Redacted,
  pub readonly with_name: Redacted?,  // The reply before the bare name was masked, if it had one.
  pub readonly clues: List<Clue>,
  pub readonly verdict: Verdict,
}
  // Whatever the codes and the rules found, no verdict goes against any of it.
  claim if @verdict is :classified(cause) {
    every clue in @clues { not clue.sign.contradicts(cause) }
  }

// The recipient's mask reads as the word "recipient", which suits "<recipient> not found". But in
// "<recipient>: Unknown error" it's only a label, and no part of what's said.
fn without_labels(text: Str) -> Text {
  mask = spellings.recipient_mask
  text.replace("{mask}:", " ").replace("{mask}...", " ")
}

spec fn has_code(words: [Str], sections: Set<Int>, sign: Sign) -> Bool {
  any at, word in words { codes.is_code_for(word, sign) and not sections.has(at) }
}

// Whether a status code or one of the team's phrases gives this sign, anywhere in the words.
spec fn gives(words: [Str], sections: Set<Int>, rules: Rules, sign: Sign) -> Bool {
  has_code(words, sections, sign) or any phrase: Text {
    rules.phrases.has(phrase, sign) and any at in 0..words.size {
      mentions_at(words, phrase, at)
        and citations.is_evidence(sign, at, plain_words(phrase).word_list().size, sections)
    }
  }
}

pub fn diagnose(logged: Str, recipient: Recipient, rules: Rules) -> Diagnosis {
  spec text = Reply(logged, recipient).line().text
  spec plain = plain_words(without_labels(text))
  spec words = plain.words().list()
  spec sections = citations.find_sections(without_labels(text), words)

  // A reply with any sign of the sender is never a bad address.
  claim if hints_at_sender(plain, words)
      or text.contains(spellings.address_mask)
      or gives(words, sections, rules, :about_sender)
      or gives(words, sections, rules, :cause(:blocked_sender)) {
    result.verdict.cause() != :bad_address
  }

  // A temporary refusal is only a bad address if a status code and a phrase both say so.
  claim if codes.reply_code(text) is some(code)
      and code.starts_with("4")
      and result.verdict.cause() == :bad_address {
    has_code(words, sections, :cause(:bad_address))
      and rules.phrases.point_to(:cause(:bad_address), words)
  }

  // Evidence for a cause is never passed over, so evidence for two leaves a reply unclassified.
  claim every cause: KnownCause {
    if gives(words, sections, rules, :cause(cause)) {
      result.verdict == :classified(cause) or result.verdict == :conflicting
    }
  }

  reply = Reply(logged, recipient)
  redacted = reply.line()

  // Addresses are masked first, so that spam@x.example isn't evidence. The bare name is masked
  // last, or a recipient called "sender" would erase the evidence in "sender unknown".
  evidence = find_evidence(redacted.text, rules)
  var clues = take evidence.clues
  if evidence.cites_section and repeated_status_clue(reply, rules) is some(clue) {
    clues.push_unique(clue)
  }

  if causes.judge(clues) is :classified(cause) {
    for clue in clues_across_breaks(redacted.text, rules) {
      if clue.sign.contradicts(cause) { clues.push(clue) }
    }
  }

  if causes.judge(clues) == :classified(:bad_address)
      and codes.reply_code(redacted.text) is some(code)
      and code.starts_with("4")
      and not evidence.confirms_bad_address {
    clues.push(Clue { sign: :temporary, source: code })
  }

  // No sign was lost along the way. Without this step, the proof takes over a minute.
  prove every sign: Sign {
    if has_sign(find_evidence(text, rules).clues, sign) { has_sign(clues, sign) }
  }

  example = redacted.hide_name(reply.recipient)
  with_name = if example.text == redacted.text { none } else { some(redacted) }
  Diagnosis { example, with_name, clues, verdict: causes.judge(clues) }
}

// Unwrapping leaves out the repeats of the first number that looks like a status code. That one may
// be a cited section, and a repeat the real code.
fn repeated_status_clue(reply: Reply, rules: Rules) -> Clue? {
  text = reply.line_with_every_status().text
  first = try text.words().first_where(word => StatusCode.parse(word) is not none)
  clue = try codes.status_clue(first)
  if find_evidence(text, rules).clues.has(clue) { clue } else { none }
}

// What was taken for the start of the recipient's name may have been a line break after all, and a
// number may be the repeated code of a quoted reply. Either could split a phrase that counts
// against the cause, so such a reply is read again without them.
fn clues_across_breaks(text: Str, rules: Rules) -> List<Clue> {
  if not text.has('\\') and not codes.has_other_code(text) { return [] }
  spaced = escapes.with_plain_spaces(text, is_plain_letter: _ => false)
  find_evidence(codes.without_codes(spaced), rules).clues
}

// A bad address is confirmed if a status code and a phrase both say so.
data Evidence { clues: List<Clue>, confirms_bad_address: Bool, cites_section: Bool }

fn find_evidence(text: Str, rules: Rules) -> Evidence {
  spec all_plain = plain_words(without_labels(text))
  spec all_words = all_plain.words().list()
  spec cited = citations.find_sections(without_labels(text), all_words)
  claim every sign: Sign {
    if gives(all_words, cited, rules, sign) { has_sign(result.clues, sign) }
  }

  claim if hints_at_sender(all_plain, all_words) or text.contains(spellings.address_mask) {
    has_sign(result.clues, :about_sender)
  }

  claim if result.confirms_bad_address {
    has_code(all_words, cited, :cause(:bad_address))
      and rules.phrases.point_to(:cause(:bad_address), all_words)
  }

  said = without_labels(text)
  plain = plain_words(said)
  words = plain.words().list()
  sections = citations.find_sections(said, words)
  var clues = citations.uncited_clues(codes.find_status_codes(words), sections)
  phrase_clues = citations.uncited_clues(rules.phrases.find(words), sections)
  confirms_bad_address = says_bad_address(clues) and says_bad_address(phrase_clues)
  clues.append(phrase_clues)
  clues.append(hints.find(text, plain, words))

  // Servers use 421 for blocks too, so it only counts when nothing else gives a cause.
  if codes.reply_code(text) == "421" and not clues.any(clue => clue.sign is :cause(_)) {
    clues.push(Clue { sign: :cause(:slowdown), source: "421" })
  }

  Evidence { clues, confirms_bad_address, cites_section: not sections.is_empty() }
}

fn says_bad_address(clues: [Clue]) -> Bool { clues.any(clue => clue.sign == :cause(:bad_address)) }
