// Collects the shapes of all refusals as they're read, and then groups them into templates.
import system
import ./causes { Clue, Verdict }
import ./diagnosis { Diagnosis }
import ./known { Known }
import ./learning { Shape }
import ./privacy { Redacted }

// A shape's position in its Catalog.
pub type ShapeId = distinct u32

// `message_id` is as it was read, so it isn't safe to print.
pub data Example { at: Moment, reply: Redacted, clues: List<Clue>, message_id: Text }

// Breaking a tie by the text, and then by the id's bytes in the log, keeps the choice from
// depending on the log's order. Replies that read the same may have other clues, which an id
// doesn't choose.
fn Example.keep_earlier(edit self, at: Moment, reply: Redacted, clues: [Clue], message_id: Str) {
  // The time, the reply and the id all come from one row, and the other row isn't before it.
  claim @is_from(at, reply, message_id) or self == old self
  claim not @comes_after(at, reply, message_id)
  claim not @comes_after(old @at, old @reply, old @message_id)

  if (at, reply.text[..]) < (@at, @reply.text[..]) {
    self = Example { at, reply, clues, message_id }
  } else if at == @at
      and reply.text == @reply.text
      and system.raw_name_bytes(message_id) < system.raw_name_bytes(@message_id) {
    @message_id = message_id
  }
}

spec fn Example.is_from(self, at: Moment, reply: Redacted, message_id: Str) -> Bool {
  @at == at and @reply == reply and @message_id == message_id
}

spec fn Example.comes_after(self, at: Moment, reply: Redacted, message_id: Str) -> Bool {
  if @at != at { return @at > at }
  if @reply != reply { return @reply.text > reply.text }
  system.raw_name_bytes(@message_id) > system.raw_name_bytes(message_id)
}

// `with_name` is the shape with the recipient's bare name left in, if that's the same every time.
type Sightings { refusals: Int, earliest: Example, with_name: Shape? }

pub type Catalog { shapes: Map<Shape, Sightings> = Map() }

pub fn Catalog.new() -> Catalog { Catalog {} }

pub fn Catalog.add(edit self, diagnosis: Diagnosis, at: Moment, message_id: Str) -> ShapeId {
  // Each shape's example is the one that it had, or else it's this row's.
  claim every key, seen in @shapes {
    seen.earliest.is_from(at, diagnosis.example, message_id)
      or (old @shapes).get(key)?.earliest == seen.earliest
  }

  shape = Shape.of(diagnosis.example, diagnosis.verdict)
  with_name = diagnosis.with_name.map(reply => Shape.of(reply, diagnosis.verdict))
  position = @shapes.position(shape) else {
    earliest = Example { at, reply: diagnosis.example, clues: diagnosis.clues, message_id }
    @shapes.position_or_insert(shape, Sightings { refusals: 0, earliest, with_name })
  }

  edit sightings = @shapes.value_at(position)
  sightings.refusals += 1
  sightings.earliest.keep_earlier(at, diagnosis.example, diagnosis.clues, message_id)
  if sightings.with_name != with_name { sightings.with_name = none }
  ShapeId(u32(position))
}

pub type Template {
  pub readonly text: Text,
  pub readonly verdict: Verdict,
  pub readonly refusals: Int,  // Every attempt that was refused this way, including retries.
  pub readonly pairs: Int,     // The pairs whose trouble is blamed on it.
  pub readonly shapes: List<ShapeId>,
  pub readonly earliest: Example,
  pub readonly is_new: Bool,  // No known template stands for any of its shapes.
}
  claim not @text.has('@')

// `blamed` says how many pairs blame each shape. The templates with the most pairs come first.
pub fn Catalog.templates(self, blamed: Map<ShapeId, Int>, known: Known) -> List<Template> {
  // Merging shapes never puts one row's id with another's time or reply.
  claim every template in result { @has_row_of(template.earliest) }

  shapes = @shapes.map((shape, sightings) => @usual_shape(shape, sightings))
  var templates = Map<Shape, Template>()
  for position, general in learning.generalize(shapes) {
    invariant every _, it in templates { @has_row_of(it.earliest) }

    Sightings { refusals, earliest, with_name } = @shapes.value_at(position)
    edit template = templates.get_or_insert_by(general, () => {
      Template {
        text: general.text,
        verdict: general.verdict,
        refusals: 0,
        pairs: 0,
        shapes: [],
        earliest,
        is_new: true,
      }
    })

    id = ShapeId(u32(position))
    template.refusals += refusals
    template.pairs += blamed.get(id) else 0
    template.shapes.push(id)
    template.earliest.keep_earlier(earliest.at, earliest.reply, earliest.clues, earliest.message_id)
    if known.covers(shapes[position].text) { template.is_new = false }
    if with_name is some(usual) and known.covers(usual.text) { template.is_new = false }
  }

  templates.values()
    .sorted_by(it => (-it.pairs, -it.refusals, it.text[..], it.earliest.reply.text[..]))
}

spec fn Catalog.has_row_of(self, example: Example) -> Bool {
  any _, seen in @shapes {
    seen.earliest.is_from(example.at, example.reply, example.message_id)
  }
}

// In "mail is refused", sent to mail@x.example, the masked name was really one of the fixed words.
// That shows when other recipients got the same words.
fn Catalog.usual_shape(self, shape: Shape, sightings: Sightings) -> Shape {
  // A name is only put back if some reply still reads that way with its own recipient masked.
  claim result == shape or @shapes.has(result)

  usual = sightings.with_name else return shape
  if @shapes.has(usual) { usual } else { shape }
}
