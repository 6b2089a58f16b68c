// Finds SMTP's codes in a reply, and says what they mean.
import ./causes { Clue, Match, Sign, has_match }

const code_size = 3
const first_digits = ascii_set("45")

// An enhanced status code (RFC 3463), such as 5.1.1.
pub data StatusCode { class: Int, subject: Int, detail: Int }

pub fn StatusCode.parse(word: Str) -> StatusCode? {
  if word.size > 7 or not (word.starts_with("4.") or word.starts_with("5.")) { return none }
  (class, some(rest)) = word.cut('.') else return none
  (subject, some(detail)) = rest.cut('.') else return none
  code = StatusCode {
    class: try class.parse_digits(10),
    subject: try subject.parse_digits(10),
    detail: try detail.parse_digits(10),
  }

  if code.subject <= 7 { code } else { none }
}

// A code that servers use for several causes, such as 5.1.0, 5.2.1 or 5.4.1, says nothing.
table meaning(class: Int, subject: Int, detail: Int) -> Sign? {
  _ | 1 | 1 or 2 or 3 or 6 or 10 => :cause(:bad_address)
  _ | 1 | 7 or 8                 => :cause(:blocked_sender)  // The sender's address is bad.
  _ | 2 | 2                      => :cause(:full_mailbox)
  4 | 3 | 2                      => :cause(:slowdown)  // The server isn't taking mail just now.
  4 | 4 | 5                      => :cause(:slowdown)  // It's congested.
  4 | 5 | 3                      => :cause(:slowdown)  // There are too many recipients.
  4 | 7 | 28                     => :cause(:slowdown)  // It detected a flood of mail.
  5 | 7 | 13 or 17 or 18         => :about_sender  // The mailbox is disabled or has a new owner.
  5 | 7 | _                      => :cause(:blocked_sender)
  _ | 7 | _                      => :about_sender  // A slowdown or a block, by the server's policy.
  _ | _ | _                      => none
}

pub fn StatusCode.sign(self) -> Sign? {
  // Only a code for the destination's address points to a bad address.
  claim if result == :cause(:bad_address) { @subject == 1 and @detail != 7 and @detail != 8 }

  // A code for a policy or for the sender's address always counts against a bad address.
  claim if @subject == 7 or (@subject == 1 and 7 <= @detail <= 8) {
    result is some(sign) and sign.contradicts(:bad_address)
  }

  meaning(@class, @subject, @detail)
}

pub fn status_clue(word: Str) -> Clue? {
  Clue { sign: try (try StatusCode.parse(word)).sign(), source: word }
}

pub fn find_status_codes(words: [Str]) -> List<Match> {
  // It finds each status code that has a sign, and nothing else.
  claim every found in result {
    found.size == 1 and 0 <= found.at < words.size and is_code_for(words[found.at], found.clue.sign)
  }

  claim every at, word in words {
    every sign: Sign {
      if is_code_for(word, sign) { has_match(result, sign, at, 1) }
    }
  }

  var matches = List<Match>()
  for at, word in words {
    if status_clue(word) is some(clue) { matches.push(Match { clue, at, size: 1 }) }
  }

  matches
}

pub spec fn is_code_for(word: Str, sign: Sign) -> Bool {
  StatusCode.parse(word) is some(code) and code.sign() == sign
}

// A three-digit code starts a reply, or follows a preamble such as "host mx.example said:".
fn may_precede_code(previous: Str?) -> Bool {
  previous is not some(before) or before.ends_with(":") or before.ends_with(";")
}

// Whether a word is a code by itself. A reply that quotes another has several.
pub fn is_plain_code(word: Str, previous: Str?) -> Bool {
  is_refusal_number(word) and may_precede_code(previous)
}

// Returns where a code starts in a word. After an opening quote, it needs no preamble.
fn code_start(word: Str, previous: Str? = none) -> Int? {
  if starts_with_code(word) and may_precede_code(previous) { return 0 }
  for at in 0..word.size - code_size {
    if is_opening_quote(word, at) and starts_with_code(word[at + 1..]) { return at + 1 }
  }

  none
}

// The one in 1'500 opens nothing.
fn is_opening_quote(word: [u8], at: Int) -> Bool {
  word[at] is '\'' | '"' and (at == 0 or not (word[at - 1].is_letter() or word[at - 1].is_digit()))
}

fn starts_with_code(word: Str) -> Bool {
  is_refusal_number(word.first_bytes(code_size)) and word.get(code_size) is none | some('-' | ':')
}

fn is_refusal_number(word: Str) -> Bool {
  word.size == code_size and word.parse_digits(10) is some(number) and 400 <= number <= 599
}

// Returns the start and end of the reply's own code, which is its first, in an unwrapped line.
pub fn find_reply_code(line: Str) -> (Int, Int)? {
  var done = 0, previous: Str? = none
  for word in line.split(' ') {
    if code_start(word, previous) is some(start) {
      // Something has to follow a quoted code.
      end = done + start + code_size
      if start == 0 or end < line.size { return (done + start, end) }
    }

    done += word.size + 1
    previous = word
  }

  none
}

pub fn reply_code(line: Str) -> Str? {
  (start, end) = try find_reply_code(line)
  line[start..end]
}

// Returns what follows a word's code and its hyphen or colon, or all of a word that has no code.
pub fn after_code(word: Str) -> Str {
  start = code_start(word) else return word
  word[min(start + code_size + 1, word.size)..]
}

// Whether the line has more that could be codes than its own code and one status code.
pub fn has_other_code(line: Str) -> Bool {
  var codes = 0, status_codes = 0, rest = line

  // Nearly every refusal is asked this, so only the words with a 4 or a 5 are looked at.
  while rest.find_in(first_digits) is some(at) {
    start = (rest[..at].find_last(' ') else -1) + 1
    end = at + rest[at..].find_or_end(' ')
    codes += Int(code_start(rest[start..end]) is not none)
    status_codes += Int(StatusCode.parse(rest[start..end]) is not none)
    rest = rest[end..]
  }

  codes > Int(find_reply_code(line) is not none) or status_codes > 1
}

// Leaves out all that could be a code, and the repeats of every status code.
pub fn without_codes(line: Str) -> Text {
  var words = List<Str>(), status_codes = Set<Text>()
  for whole in line.words() {
    if code_start(whole) is some(start) { words.push(whole[..start]) }
    word = after_code(whole)
    if status_codes.has(word) { continue }
    if StatusCode.parse(word) is not none { status_codes.add(word) }
    words.push(word)
  }

  words.join(" ")
}

// Puts a reply on one line. Each line of a long reply repeats its codes, often in the middle of a
// phrase, so only the first of each is kept.
pub fn unwrap_lines(reply: Str) -> Text {
  var line = Line {}
  for whole in reply.words() {
    word = line.read_code(whole)
    if line.status_code != word { line.add(word) }
  }

  line.words.join(" ")
}

// This only leaves out the repeats of the three-digit code.
pub fn unwrap_with_every_status(reply: Str) -> Text {
  var line = Line {}
  for whole in reply.words() {
    word = line.read_code(whole)
    line.add(word)
  }

  line.words.join(" ")
}

// A reply that's being unwrapped, with the first code of each kind so far.
type Line { words: List<Str> = [], code: Str? = none, status_code: Str? = none }

fn Line.add(edit self, word: Str) {
  from word

  if word.is_empty() { return }
  if @status_code is none and StatusCode.parse(word) is not none { @status_code = word }
  @words.push(word)
}

// Notes the reply's code, or drops a repeat of it. Returns the part of the word that's left to add.
fn Line.read_code(edit self, take whole: Str) -> Str {
  if @code is some(code) {
    is_repeat = whole.starts_with(code) and starts_with_code(whole)
    return if is_repeat { after_code(whole) } else { whole }
  }

  // A bounce report may put no space before the code, as in "smtp;550".
  var word = whole
  if whole.cut(';') is (preamble, some(rest))
      and not starts_with_code(preamble)
      and starts_with_code(rest) {
    @words.push(whole[..preamble.size + 1])
    word = rest
  }

  start = code_start(word, @words.last()) else return word
  end = start + code_size
  @code = word[start..end]
  if word.get(end) == '-' {
    @words.push(word[..end])
    return word[end + 1..]
  }

  // "550:5.1.1" stays one word, but its status code is still the first.
  if @status_code is none and StatusCode.parse(after_code(word)) is not none {
    @status_code = after_code(word)
  }

  word
}
