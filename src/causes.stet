// The causes of delivery trouble, and how evidence decides among them.

pub table Cause  | label: Str {
  bad_address    | "bad address"
  full_mailbox   | "full mailbox"
  slowdown       | "slowdown"
  blocked_sender | "blocked sender"
  unclassified   | "unclassified"
}

pub type KnownCause = Cause where it != :unclassified

// What a clue suggests. The last two name no cause, but they contradict a bad address.
pub type Sign = cause(KnownCause) | about_sender | temporary

// `source` is the code or the phrase that was found.
pub data Clue { sign: Sign, source: Text }

// A clue that was found in a reply's words: `size` of them, starting at `at`.
pub data Match { clue: Clue, at: Int, size: Int }

pub spec fn has_sign(clues: [Clue], sign: Sign) -> Bool { clues.any(clue => clue.sign == sign) }

pub spec fn has_match(matches: [Match], sign: Sign, at: Int, size: Int) -> Bool {
  any found in matches {
    found.clue.sign == sign and found.at == at and found.size == size
  }
}

pub type Verdict = classified(KnownCause) | no_evidence | conflicting

pub fn Verdict.cause(self) -> Cause {
  if self is :classified(cause) { cause } else { :unclassified }
}

pub spec fn Sign.concerns_sender(self) -> Bool { self is :about_sender | :cause(:blocked_sender) }

pub fn Sign.contradicts(self, cause: Cause) -> Bool {
  match self {
    :cause(other) => other != cause
    :about_sender | :temporary => cause == :bad_address
  }
}

pub fn judge(clues: [Clue]) -> Verdict {
  // A refusal of the sender is never counted as a bad address.
  claim if clues.any(clue => clue.sign.concerns_sender()) { result.cause() != :bad_address }

  // Conflicting evidence leaves it unclassified.
  claim every a in clues {
    every b in clues {
      if a.sign is :cause(one) and b.sign is :cause(other) and one != other {
        result == :conflicting
      }
    }
  }

  // No clue to a cause is passed over.
  claim every cause: KnownCause {
    if has_sign(clues, :cause(cause)) { result == :classified(cause) or result == :conflicting }
  }

  // It gets a cause exactly when some clue points there and none contradicts it.
  claim every cause: KnownCause {
    (result == :classified(cause))
      == (clues.any(clue => clue.sign == :cause(cause))
        and not clues.any(clue => clue.sign.contradicts(cause)))
  }

  for clue in clues {
    :cause(cause) = clue.sign else continue
    is_contradicted = clues.any(other => other.sign.contradicts(cause))
    return if is_contradicted { :conflicting } else { :classified(cause) }
  }

  :no_evidence
}
