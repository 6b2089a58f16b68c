// Learns which plain words vary, such as a customer's name, by comparing shapes with each other.
// The answer doesn't depend on their order.
import ./causes { Verdict }
import ./masks { wildcard }
import ./privacy { Redacted }

// Fewer wordings than this are more likely different messages than one with a variable in it.
const min_variants = 4

// At most one word in this many may become a wildcard, so that a template still says something.
const words_per_wildcard = 3

// A masked reply. Its verdict is part of it, so replies with different causes are never merged.
pub type Shape { pub readonly text: Text, pub readonly verdict: Verdict }
  claim not @text.has('@')

// Other modules have no other way to make one, so no template comes from an unmasked reply.
pub fn Shape.of(reply: Redacted, verdict: Verdict) -> Shape {
  Shape { text: masks.shape_of(reply), verdict }
}

// Returns each shape's template, which is the shape with a wildcard for each word that varies.
pub fn generalize(shapes: [Shape]) -> List<Shape> {
  claim result.size == shapes.size
  claim every at in 0..shapes.size { result[at].verdict == shapes[at].verdict }

  var templates = copy shapes
  loop {
    // One round's merges can reveal more.
    merges = find_merges(Set.of(templates).keys())
    if merges.is_empty() { return templates }
    for at in 0..templates.size {
      if merges.get(templates[at]) is some(text) { templates[at].text = text }
    }
  }
}

// Returns a new text for each shape that has enough variants. It always has more wildcards.
fn find_merges(shapes: [Shape]) -> Map<Shape, Text> {
  claim every _, text in result { not text.has('@') }

  var merges = Map<Shape, Text>()
  for _, family in shapes.group_by(shape => family_of(shape)) {
    if family.size < min_variants { continue }

    // When two words vary independently, each of their values is in many shapes, and is only rare
    // beside the fixed words.
    count_before = merges.size
    for max_uses in [min_variants - 1, family.size / min_variants] {
      for text, variants in proposals(family, max_uses) {
        if variants.size < min_variants { continue }
        for at in variants {
          if family[at].text != text { merges[family[at]] = text }
        }
      }

      if merges.size > count_before { break }
    }

    // Among several wordings, a word that varies may be no rarer than the fixed ones.
    if merges.size == count_before { merge_by_one_word(family, edit merges) }
  }

  merges
}

// Only shapes with the same verdict, length and codes are compared.
data Family { verdict: Verdict, word_count: Int, codes: List<(Int, Text)> }

fn family_of(shape: Shape) -> Family {
  words = shape.text.words().list()
  var code_words = List<(Int, Text)>()
  for at, word in words {
    if has_code(word) { code_words.push((at, word)) }
  }

  Family { verdict: shape.verdict, word_count: words.size, codes: code_words }
}

// Masking leaves no digits but those of the codes.
fn has_code(word: Str) -> Bool { word.bytes.any(byte => byte.is_digit()) }

// Each shape proposes to mask its rare words, which at most `max_uses` shapes have in that place.
// Returns the positions in `family` of the shapes behind each proposal.
fn proposals(family: [Shape], max_uses: Int) -> Map<Text, List<Int>> {
  claim every text, _ in result { not text.has('@') }

  var uses = Map<(Int, Text), Int>()
  for shape in family {
    for position, word in shape.text.words().list() { uses.increment((position, word)) }
  }

  var proposed = Map<Text, List<Int>>()
  for at, shape in family {
    var words = shape.text.words().list()
    for position, edit word in words {
      if uses[(position, word)] <= max_uses { word = wildcard }
    }

    if says_enough(words) { proposed.get_or_insert(words.join(" "), []).push(at) }
  }

  proposed
}

fn says_enough(words: [Str]) -> Bool {
  plain_words = words.count(word => not has_code(word))
  words.count(word => word == wildcard) * words_per_wildcard <= plain_words
}

// Masks the word of each shape that has the most variants, where all the other words are the same.
fn merge_by_one_word(family: [Shape], edit merges: Map<Shape, Text>) {
  claim if every _, text in old merges { not text.has('@') } {
    every _, text in merges { not text.has('@') }
  }

  counts = variant_counts(family.map(shape => shape.text.words().list()))
  for at, shape in family {
    var words = shape.text.words().list(), best: Int? = none, most = min_variants - 1
    for position, word in words {
      if word != wildcard and counts[position][at] > most {
        (best, most) = (position, counts[position][at])
      }
    }

    varying = best else continue
    words[varying] = wildcard
    if says_enough(words) { merges[shape] = words.join(" ") }
  }
}

// For each position and each row, how many rows are the same as that one at all other positions.
// Numbering their starts and ends keeps the work in proportion to the words, however long a row is.
fn variant_counts(take rows: List<List<Str>>) -> List<List<Int>> {
  size = rows[0].size
  starts = start_numbers(rows)
  for edit row in rows { row.reverse() }
  ends = start_numbers(rows)
  List.filled_by(size, position => {
    rests = List.filled_by(rows.size, at => (starts[position][at], ends[size - 1 - position][at]))
    var uses = Map<(Int, Int), Int>()
    for rest in rests { uses.increment(rest) }
    rests.map(rest => uses[rest])
  })
}

// In list n, two rows have the same number exactly when their first n words are the same.
fn start_numbers(rows: [List<Str>]) -> List<List<Int>> {
  var numbers: List<List<Int>> = [List.filled(rows.size, 0)]
  for position in 0..rows[0].size {
    var seen = Map<(Int, Text), ()>()
    next = List.filled_by(rows.size, at => {
      seen.position_or_insert((numbers[position][at], rows[at][position]), ())
    })

    numbers.push(next)
  }

  numbers
}
