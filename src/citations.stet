// The rule that a section which a reply cites, as in "see RFC 5321 4.1.3", is no evidence.
import ./causes { Clue, Match, Sign, has_sign }
import ./codes { StatusCode }
import ./phrases

// Returns the positions of the cited sections in `words`, which are the text's plain words.
pub fn find_sections(text: Str, words: [Str]) -> Set<Int> {
  // No code that's about the sender is ever taken for one.
  claim every at in result { 0 <= at < words.size and not is_sender_code(words[at]) }

  var sections = Set<Int>()
  for at, word in words {
    invariant every found in sections { 0 <= found < at and not is_sender_code(words[found]) }

    code = StatusCode.parse(word) else continue
    if not may_be_about_sender(code) and ends_with_citation(words[..at]) { sections.add(at) }
  }

  if sections.is_empty() { return sections }
  gaps = phrases.gaps_before(words, text)

  // In "not valid by RFC: 553 5.1.3", the 553 is no RFC's number.
  own_code = codes.reply_code(text)
  sections.retain(at => own_code != words[at - 1] and continues_citation(words[at - 1], gaps[at]))
  sections
}

fn may_be_about_sender(code: StatusCode) -> Bool {
  code.subject == 7 or (code.subject == 1 and code.detail is 7 | 8)
}

fn ends_with_citation(words: [Str]) -> Bool {
  last = words.last() else return false
  if last == "section" or last == "sec" { return true }
  is_number = last.trim_prefix("rfc").parse_digits(10) is not none
  is_number and (last.starts_with("rfc") or words.last_items(2)[0] == "rfc")
}

// Without its dot, "sec" means seconds. And qmail ends any sentence with its code, as in (#5.1.3).
fn continues_citation(word: Str, gap: Str) -> Bool {
  (word != "sec" or gap.starts_with(".")) and not gap.ends_with("(#")
}

// Returns the matches' clues, once each, apart from those that are only a cited section.
pub fn uncited_clues(take matches: List<Match>, sections: Set<Int>) -> List<Clue> {
  claim every sign: Sign {
    has_sign(result, sign) == any found in old matches {
      found.clue.sign == sign and is_evidence(sign, found.at, found.size, sections)
    }
  }

  var clues = List<Clue>()
  for found in take matches {
    if counts(found, sections) { clues.push_unique(found.clue) }
  }

  clues
}

// A longer phrase may name a section, and a number that a rule calls a blocked sender still counts.
fn counts(found: Match, sections: Set<Int>) -> Bool {
  not sections.has(found.at)
    or found.size > 1
    or found.clue.sign is :about_sender | :cause(:blocked_sender)
}

spec fn is_sender_code(word: Str) -> Bool {
  StatusCode.parse(word) is some(code) and code.sign() is some(sign) and sign.concerns_sender()
}

// A cited section is no evidence by itself, unless the team says that it's about the sender.
pub spec fn is_evidence(sign: Sign, at: Int, size: Int, sections: Set<Int>) -> Bool {
  size > 1 or sign.concerns_sender() or not sections.has(at)
}
