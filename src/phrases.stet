// Finds phrases in a reply, by whole words, whatever their case and punctuation.
import unicode
import ./causes { Clue, Sign }

// Returns the text's words in lower case, with a space between them. A dot between digits stays, so
// 5.1.1 is one word, and isn't found in 10.5.1.1.
pub fn plain_words(text: Str) -> Text {
  var plain = ""
  for (at, char) in unicode.char_indices(text) {
    if char.is_digit() or (char == '.' and is_between_digits(text, at)) {
      plain.push_char(char)
    } else if not unicode.is_letter(char) {
      end_word(edit plain)
    } else if is_unspaced(char) {
      end_word(edit plain)
      plain.push_char(char)
      end_word(edit plain)
    } else {
      plain.push_char(unicode.fold_char(char))
    }
  }

  plain
}

fn end_word(edit plain: Text) {
  if not plain.is_empty() and not plain.ends_with(" ") { plain.push(' ') }
}

fn is_between_digits(text: Str, at: Int) -> Bool {
  text.get(at - 1) is some(before)
    and before.is_digit()
    and text.get(at + 1) is some(after)
    and after.is_digit()
}

// Chinese and Japanese put no spaces between words, so each of their characters counts as one.
pub fn is_unspaced(char: Char) -> Bool { char >= '\u{2e80}' }

type Phrase { words: List<Text>, clue: Clue }

pub type Phrases { by_first_word: Map<Text, List<Phrase>> = Map() }

pub fn Phrases.new() -> Phrases { Phrases {} }

// Returns false if the phrase has no words.
pub fn Phrases.add(edit self, phrase: Str, sign: Sign) -> Bool {
  plain = plain_words(phrase)
  words: List<Text> = plain.words().map(word => copy word)
  first = words.first() else return false
  clue = Clue { sign, source: "\"{phrase}\"" }
  @by_first_word.get_or_insert(first, []).push(Phrase { words, clue })
  true
}

// Adds a clue for each phrase that's among `words`, which come from `plain_words`.
pub fn Phrases.find(self, words: [Str], edit clues: List<Clue>) {
  for at, word in words {
    for phrase in @by_first_word.get(word) else continue {
      if starts_with_words(words[at..], phrase.words) { clues.push_unique(phrase.clue) }
    }
  }
}

fn starts_with_words(words: [Str], start: [Text]) -> Bool {
  if words.size < start.size { return false }
  for at, word in start {
    if words[at] != word { return false }
  }

  true
}
