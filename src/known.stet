// The templates that earlier runs saw. Their file has a header, and then one template on each line.
import ./masks { wildcard }

// This keeps a mistyped --known from adding lines to some other file.
const header = "# bounce-digest known templates, version 1"

pub data NotAKnownFile {}

pub type Known {
  templates: Set<Text> = Set(),
  // For each number of words, the ways that wildcards are placed in templates of that length.
  layouts: Map<Int, Set<List<Int>>> = Map(),
}

pub fn Known.empty() -> Known { Known {} }

pub fn Known.parse(file: [u8]) -> Known {
  claim if succeeds and not file.has('@') { not result.has_at_sign() }

  lines = (file.utf8() else fail NotAKnownFile {}).lines()
  if not lines.is_empty() and lines[0] != header { fail NotAKnownFile {} }

  var known = Known {}
  for template in lines.last_items(max(lines.size - 1, 0)) { known.add(template) }
  known
}

pub fn Known.add(edit self, template: Str) {
  // Nothing that was known is forgotten, and nothing else is added.
  claim @templates.has(template) and @templates.has_all(old @templates)
  claim every each in @templates { each == template or (old @templates).has(each) }

  @templates.add(template)
  words = template.words().list()
  var layout = List<Int>()
  for position, word in words {
    if word == wildcard { layout.push(position) }
  }

  @layouts.get_or_insert(words.size, Set()).add(layout)
}

// Returns true if a known template stands for this shape. Which words a run learns to mask depends
// on what else is in its log, so comparing templates with each other would find false new ones.
pub fn Known.covers(self, shape: Str) -> Bool {
  words = shape.words().list()
  layouts = @layouts.get(words.size) else return false
  layouts.any(layout => {
    var masked = copy words
    for position in layout { masked[position] = wildcard }
    @templates.has(masked.join(" "))
  })
}

pub spec fn Known.has_at_sign(self) -> Bool {
  any template in @templates { template.has('@') }
}

pub fn Known.file_text(self) -> Text {
  claim if not @has_at_sign() { not result.has('@') }

  var text = "{header}\n"
  for template in @templates { text.add("{template}\n") }
  text
}
