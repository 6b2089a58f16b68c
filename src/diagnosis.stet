// Turns a server's raw reply into a printable example and a verdict on its cause.
import ./causes { Clue, KnownCause, Verdict }
import ./citations
import ./codes { StatusCode }
import ./escapes
import ./evidence { Evidence, gives, has_code, without_labels }
import ./hints { hints_at_sender }
import ./phrases { plain_words }
import ./privacy { Redacted }
import ./recipients { Recipient }
import ./replies { Reply }
import ./rules { Rules }
import ./spellings { address_mask }

pub type Diagnosis {
  pub readonly example: Redacted,
  pub readonly with_name: Redacted?,  // The reply before the bare name was masked, if it had one.
  pub readonly clues: List<Clue>,
  pub readonly verdict: Verdict,
}
  // Whatever the codes and the rules found, no verdict goes against any of it.
  claim if @verdict is :classified(cause) {
    every clue in @clues { not clue.sign.contradicts(cause) }
  }

pub fn diagnose(logged: Str, recipient: Recipient, rules: Rules) -> Diagnosis {
  spec text = Reply(logged, recipient).line().text
  spec plain = plain_words(without_labels(text))
  spec words = plain.words().list()
  spec sections = citations.find_sections(without_labels(text), words)

  // A reply with any sign of the sender is never a bad address.
  claim if hints_at_sender(plain, words)
      or text.contains(address_mask)
      or gives(words, sections, rules, :about_sender)
      or gives(words, sections, rules, :cause(:blocked_sender)) {
    result.verdict.cause() != :bad_address
  }

  // A temporary refusal is only a bad address if a status code and a phrase both say so.
  claim if codes.reply_code(text) is some(code)
      and code.starts_with("4")
      and result.verdict.cause() == :bad_address {
    has_code(words, sections, :cause(:bad_address))
      and rules.phrases.point_to(:cause(:bad_address), words)
  }

  // Evidence for a cause is never passed over, so evidence for two leaves a reply unclassified.
  claim every cause: KnownCause {
    if gives(words, sections, rules, :cause(cause)) {
      result.verdict == :classified(cause) or result.verdict == :conflicting
    }
  }

  // Addresses are masked first, so that spam@x.example isn't evidence.
  reply = Reply(logged, recipient)
  line = reply.line()

  found = evidence.find(line.text, rules)
  var clues = found.clues()
  if status_behind_citation(reply, found, rules) is some(clue) { clues.push_unique(clue) }

  var verdict = causes.judge(clues)
  if verdict is :classified(cause) {
    objections = objections_to(cause, found, rules)
    if not objections.is_empty() { verdict = :conflicting }
    clues.append(objections)
  }

  // The bare name is masked last, or a recipient called "sender" would erase the evidence in
  // "sender unknown".
  example = line.hide_name(reply.recipient)
  with_name = if example.text == line.text { none } else { some(line) }
  Diagnosis { example, with_name, clues, verdict }
}

// A reply's line leaves out the repeats of the first number that looks like a status code. That one
// may be a cited section, and a repeat the real code.
fn status_behind_citation(reply: Reply, found: Evidence, rules: Rules) -> Clue? {
  if found.cited_sections.is_empty() { return none }
  text = reply.line_with_every_status().text
  first = try text.words().first_where(word => StatusCode.parse(word) is not none)
  clue = try codes.status_clue(first)
  if evidence.find(text, rules).status_codes.has(clue) { clue } else { none }
}

// These clues are too unsure to give a cause, but each is enough to take one away.
fn objections_to(cause: KnownCause, found: Evidence, rules: Rules) -> List<Clue> {
  split = clues_across_breaks(found.text, rules).filter(clue => clue.sign.contradicts(cause))
  if split.is_empty() and cause == :bad_address and temporary_clue(found) is some(clue) {
    [clue]
  } else {
    split
  }
}

// What was taken for the start of the recipient's name may have been a line break after all, and a
// number may be the repeated code of a quoted reply. Either could split a phrase, so such a reply
// is read again without them.
fn clues_across_breaks(text: Str, rules: Rules) -> List<Clue> {
  if not text.has('\\') and not codes.has_other_code(text) { return [] }
  spaced = escapes.with_plain_spaces(text, is_plain_letter: _ => false)
  evidence.find(codes.without_codes(spaced), rules).clues()
}

// A code that starts with 4 counts against a bad address, unless a status code and a phrase agree.
fn temporary_clue(found: Evidence) -> Clue? {
  if says_bad_address(found.status_codes) and says_bad_address(found.phrases) { return none }
  code = try codes.reply_code(found.text)
  if code.starts_with("4") { Clue { sign: :temporary, source: code } } else { none }
}

fn says_bad_address(clues: [Clue]) -> Bool { clues.any(clue => clue.sign == :cause(:bad_address)) }
