// Finds SMTP's codes in a reply, and says what they mean.
import ./causes { Clue, Sign }

const code_size = 3

// An enhanced status code (RFC 3463), such as 5.1.1.
pub data StatusCode { class: Int, subject: Int, detail: Int }

pub fn StatusCode.parse(word: Str) -> StatusCode? {
  if word.size > 7 or not (word.starts_with("4.") or word.starts_with("5.")) { return none }
  [class, subject, detail] = word.split('.').list() else return none
  code = StatusCode {
    class: try class.parse_digits(10),
    subject: try subject.parse_digits(10),
    detail: try detail.parse_digits(10),
  }

  if code.subject <= 7 { code } else { none }
}

// A code that servers use for several causes, such as 5.1.0, 5.2.1 or 5.4.1, says nothing.
table meaning(class: Int, subject: Int, detail: Int) -> Sign? {
  _ | 1 | 1 or 2 or 3 or 6 or 10 => :cause(:bad_address)
  _ | 1 | 7 or 8                 => :cause(:blocked_sender)  // The sender's address is bad.
  _ | 2 | 2                      => :cause(:full_mailbox)
  4 | 3 | 2                      => :cause(:slowdown)  // The server isn't taking mail just now.
  4 | 4 | 5                      => :cause(:slowdown)  // It's congested.
  4 | 5 | 3                      => :cause(:slowdown)  // There are too many recipients.
  4 | 7 | 28                     => :cause(:slowdown)  // It detected a flood of mail.
  5 | 7 | 13 or 17 or 18         => :about_sender  // The mailbox is disabled or has a new owner.
  5 | 7 | _                      => :cause(:blocked_sender)
  _ | 7 | _                      => :about_sender  // A slowdown or a block, by the server's policy.
  _ | _ | _                      => none
}

pub fn StatusCode.sign(self) -> Sign? {
  // Only a code for the destination's address points to a bad address.
  claim if result == :cause(:bad_address) { @subject == 1 and @detail != 7 and @detail != 8 }

  // A code for a policy or for the sender's address always counts against a bad address.
  claim if @subject == 7 or (@subject == 1 and 7 <= @detail <= 8) {
    result is some(sign) and sign.contradicts(:bad_address)
  }

  meaning(@class, @subject, @detail)
}

pub fn status_clue(word: Str) -> Clue? {
  Clue { sign: try (try StatusCode.parse(word)).sign(), source: word }
}

// Servers cite SMTP's own chapter 4, as in "see RFC 5321 4.1.3", and its sections look like codes.
pub fn is_cited_section(word: Str, before: [Str]) -> Bool {
  // No code that's about the sender is ever taken for one.
  claim if result and StatusCode.parse(word) is some(code) {
    code.sign() != :about_sender and code.sign() != :cause(:blocked_sender)
  }

  code = StatusCode.parse(word) else return false
  code.class == 4 and code.subject <= 5 and code.detail <= 5 and ends_with_citation(before)
}

fn ends_with_citation(words: [Str]) -> Bool {
  last = words.last() else return false
  is_number = last.trim_prefix("rfc").parse_digits(10) is not none
  last == "section" or (is_number and (last.starts_with("rfc") or words.last_items(2)[0] == "rfc"))
}

// A three-digit code starts a reply, or follows a preamble such as "host mx.example said:".
pub fn is_reply_code(word: Str, previous: Str?) -> Bool {
  is_refusal_number(word)
    and (previous is not some(before) or before.ends_with(":") or before.ends_with(";"))
}

pub fn reply_code(line: Str) -> Str? {
  var previous: Str? = none
  for word in line.words() {
    if is_reply_code(word, previous) { return word }
    previous = word
  }

  none
}

// Whether the line has more that could be codes than its own code and one status code.
pub fn has_other_code(line: Str) -> Bool {
  words = line.words().list()
  words.count(word => starts_with_code(word)) > Int(reply_code(line) is not none)
    or words.count(word => StatusCode.parse(word) is not none) > 1
}

// Leaves out all that could be a code, and the repeats of every status code.
pub fn without_codes(line: Str) -> Text {
  var words = List<Str>(), status_codes = Set<Text>()
  for whole in line.words() {
    word = if starts_with_code(whole) { whole[min(code_size + 1, whole.size)..] } else { whole }
    if status_codes.has(word) { continue }
    if StatusCode.parse(word) is not none { status_codes.add(word) }
    words.push(word)
  }

  words.join(" ")
}

fn starts_with_code(word: Str) -> Bool {
  is_refusal_number(word.first_bytes(code_size)) and word.get(code_size) is none | some('-' | ':')
}

fn is_refusal_number(word: Str) -> Bool {
  word.size == code_size and word.parse_digits(10) is some(number) and 400 <= number <= 599
}

pub fn without_code(word: Str) -> Str {
  if word.cut('-') is (head, some(tail)) and is_refusal_number(head) { tail } else { word }
}

// Puts a reply on one line. Each line of a long reply repeats its codes, often in the middle of a
// phrase, so only the first of each is kept.
pub fn unwrap_lines(reply: Str) -> Text {
  var words = List<Str>(), first_code: Str? = none, status_code: Str? = none
  for spaced in reply.words() {
    var word = spaced

    // A bounce report may put no space before the code, as in "smtp;550".
    if first_code is none
        and spaced.cut(';') is (preamble, some(rest))
        and not is_refusal_number(preamble.cut('-').0)
        and is_refusal_number(rest.cut('-').0) {
      words.push(spaced[..preamble.size + 1])
      word = rest
    }

    (head, tail) = word.cut('-')
    if first_code is none and is_reply_code(head, words.last()) {
      first_code = head
      words.push(head)
    }

    if first_code == head { word = tail else "" }
    if word.is_empty() or status_code == word { continue }
    if status_code is none and StatusCode.parse(word) is not none { status_code = word }
    words.push(word)
  }

  words.join(" ")
}
