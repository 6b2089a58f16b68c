// Finds phrases in a reply, by whole words, whatever their case and punctuation.
import unicode
import ./causes { Clue, Match, Sign, has_match }

// Returns the text's words in lower case, with a space between them. A dot between digits stays, so
// 5.1.1 is one word, and isn't found in 10.5.1.1.
pub fn plain_words(text: Str) -> Text {
  var plain = ""
  for (at, char) in unicode.char_indices(text) {
    if char.is_digit() or (char == '.' and is_between_digits(text, at)) {
      plain.push_char(char)
    } else if not unicode.is_letter(char) {
      end_word(edit plain)
    } else if is_unspaced(char) {
      end_word(edit plain)
      plain.push_char(char)
      end_word(edit plain)
    } else {
      plain.push_char(unicode.fold_char(char))
    }
  }

  plain
}

// Returns the spaces and punctuation before each of `words`, which are the text's plain words.
pub fn gaps_before(words: [Str], text: Str) -> List<Str> {
  var gaps = List<Str>(), rest = text
  for word in words {
    (gap, after) =
      unicode.split_prefix_where(rest, char => not char.is_digit() and not unicode.is_letter(char))
    gaps.push(gap)
    rest = after

    // Folding a word's case may change its size in bytes, but not in characters.
    for _ in word.chars { _ = rest.next_char() }
  }

  gaps
}

fn end_word(edit plain: Text) {
  if not plain.is_empty() and not plain.ends_with(" ") { plain.push(' ') }
}

fn is_between_digits(text: Str, at: Int) -> Bool {
  text.get(at - 1) is some(before)
    and before.is_digit()
    and text.get(at + 1) is some(after)
    and after.is_digit()
}

// Chinese and Japanese put no spaces between words, so each of their characters counts as one.
pub fn is_unspaced(char: Char) -> Bool { char >= '\u{2e80}' }

// Whether `words` has all of `phrase`, in order, starting at `at`.
spec fn is_run_at(words: [[u8]], phrase: [[u8]], at: Int) -> Bool {
  0 <= at <= words.size - phrase.size and every k in 0..phrase.size { words[at + k] == phrase[k] }
}

pub spec fn mentions_at(words: [[u8]], phrase: Str, at: Int) -> Bool {
  is_run_at(words, plain_words(phrase).word_list(), at)
}

type Phrase { words: List<Text>, clue: Clue }

pub type Phrases { by_first_word: Map<Text, List<Phrase>> = Map() }

pub fn Phrases.new() -> Phrases { Phrases {} }

// Whether this phrase was added with this sign, in any spelling.
pub spec fn Phrases.has(self, text: Str, sign: Sign) -> Bool {
  words = plain_words(text).word_list()
  words.size > 0
    and @by_first_word.get(words[0]) is some(phrases)
    and any phrase in phrases { phrase.words == words and phrase.clue.sign == sign }
}

// Whether any phrase that was added with this sign is among the words.
pub spec fn Phrases.point_to(self, sign: Sign, words: [[u8]]) -> Bool {
  any at, word in words {
    @by_first_word.get(word) is some(phrases) and any phrase in phrases {
      phrase.clue.sign == sign and is_run_at(words, phrase.words, at)
    }
  }
}

// Returns false if the phrase has no words.
pub fn Phrases.add(edit self, phrase: Str, sign: Sign) -> Bool {
  claim if result { @has(phrase, sign) }
  claim every earlier: Text {
    every its_sign: Sign {
      if (old self).has(earlier, its_sign) { @has(earlier, its_sign) }
    }
  }

  plain = plain_words(phrase)
  words: List<Text> = plain.words().map(word => copy word)
  prove words == plain.word_list()
  first = words.first() else return false
  clue = Clue { sign, source: "\"{phrase}\"" }
  @by_first_word.get_or_insert(first, []).push(Phrase { words, clue })
  true
}

// Finds each phrase that's among `words`, which come from `plain_words`.
pub fn Phrases.find(self, words: [Str]) -> List<Match> {
  // No phrase is missed, wherever it stands.
  claim every phrase: Text {
    every sign: Sign {
      every at in 0..words.size {
        if @has(phrase, sign) and mentions_at(words, phrase, at) {
          has_match(result, sign, at, plain_words(phrase).word_list().size)
        }
      }
    }
  }

  // No clue is made up.
  claim every found in result { @point_to(found.clue.sign, words) }

  var matches = List<Match>()
  for at, word in words {
    invariant @has_found_before(at, words, matches)

    for index, phrase in @by_first_word.get(word) else continue {
      invariant @by_first_word.get(word) is some(phrases)
        and has_found(phrases[..index], words, at, matches)

      if starts_with_words(words[at..], phrase.words) {
        matches.push(Match { clue: phrase.clue, at, size: phrase.words.size })
      }
    }
  }

  matches
}

spec fn has_found(phrases: [Phrase], words: [[u8]], at: Int, matches: [Match]) -> Bool {
  every phrase in phrases {
    if is_run_at(words, phrase.words, at) {
      has_match(matches, phrase.clue.sign, at, phrase.words.size)
    }
  }
}

spec fn Phrases.has_found_before(self, end: Int, words: [[u8]], matches: [Match]) -> Bool {
  every at in 0..min(end, words.size) {
    if @by_first_word.get(words[at]) is some(phrases) { has_found(phrases, words, at, matches) }
  }
}

fn starts_with_words(words: [Str], start: [Text]) -> Bool {
  claim result == is_run_at(words, start, 0)

  if words.size < start.size { return false }
  for at, word in start {
    if words[at] != word { return false }
  }

  true
}
