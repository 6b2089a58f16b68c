// Finds the clues to a cause in a reply that's on one line, with its addresses masked.
import ./causes { Clue, Sign, has_sign }
import ./citations
import ./codes
import ./hints { hints_at_sender }
import ./phrases { mentions_at, plain_words }
import ./rules { Rules }
import ./spellings { address_mask, recipient_mask }

// The recipient's mask reads as the word "recipient", which suits "<recipient> not found". But in
// "<recipient>: Unknown error" it's only a label, and no part of what's said.
const label_with_colon = "{recipient_mask}:"
const label_with_dots = "{recipient_mask}..."

pub data Evidence {
  text: Str,
  status_codes: List<Clue>,
  phrases: List<Clue>,
  hints: List<Clue>,
  cited_sections: Set<Int>,
}

pub fn find(text: Str, rules: Rules) -> Evidence {
  from text
  spec all_plain = plain_words(without_labels(text))
  spec all_words = all_plain.words().list()
  spec cited = citations.find_sections(without_labels(text), all_words)

  // No code, phrase or hint is missed.
  claim every sign: Sign {
    has_sign(result.status_codes, sign) == has_code(all_words, cited, sign)
  }

  claim every sign: Sign {
    if has_phrase(all_words, cited, rules, sign) { has_sign(result.phrases, sign) }
  }

  claim if hints_at_sender(all_plain, all_words) or text.contains(address_mask) {
    has_sign(result.hints, :about_sender)
  }

  // No phrase is made up.
  claim every sign: Sign {
    if has_sign(result.phrases, sign) { rules.phrases.point_to(sign, all_words) }
  }

  said = without_labels(text)
  plain = plain_words(said)
  words = plain.words().list()
  sections = citations.find_sections(said, words)
  Evidence {
    text,
    status_codes: citations.uncited_clues(codes.find_status_codes(words), sections),
    phrases: citations.uncited_clues(rules.phrases.find(words), sections),
    hints: hints.find(text, plain, words),
    cited_sections: sections,
  }
}

pub fn without_labels(text: Str) -> Text {
  if not text.contains(recipient_mask) { return text }
  text.replace(label_with_colon, " ").replace(label_with_dots, " ")
}

// All the clues, in the order in which they're printed.
pub fn Evidence.clues(self) -> List<Clue> {
  claim every sign: Sign {
    if has_sign(@status_codes, sign) or has_sign(@phrases, sign) or has_sign(@hints, sign) {
      has_sign(result, sign)
    }
  }

  var clues = @status_codes + @phrases + @hints

  // Servers use 421 for blocks too, so it only counts when nothing else gives a cause.
  if not clues.any(clue => clue.sign is :cause(_)) and codes.reply_code(@text) == "421" {
    clues.push(Clue { sign: :cause(:slowdown), source: "421" })
  }

  clues
}

// Whether a status code or one of the team's phrases gives this sign, anywhere in the words.
pub spec fn gives(words: [Str], sections: Set<Int>, rules: Rules, sign: Sign) -> Bool {
  has_code(words, sections, sign) or has_phrase(words, sections, rules, sign)
}

pub spec fn has_code(words: [Str], sections: Set<Int>, sign: Sign) -> Bool {
  any at, word in words { codes.is_code_for(word, sign) and not sections.has(at) }
}

spec fn has_phrase(words: [Str], sections: Set<Int>, rules: Rules, sign: Sign) -> Bool {
  any phrase: Text {
    rules.phrases.has(phrase, sign) and any at in 0..words.size {
      mentions_at(words, phrase, at)
        and citations.is_evidence(sign, at, plain_words(phrase).word_list().size, sections)
    }
  }
}
