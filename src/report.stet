// Lays out a digest as text for a terminal.
import unicode
import ./catalog { Template }
import ./digest { Digest }

// No list has more than `top` entries, and each says what it leaves out.
pub fn render(digest: Digest, top: Size) -> Text {
  classified = digest.templates.filter(template => template.verdict is :classified(_))
  unclassified = digest.templates.filter(template => template.verdict is not :classified(_))
  [
    heading(digest),
    outcomes(digest),
    section("CLASSIFIED TEMPLATES", template_list(classified, top)),
    section("UNCLASSIFIED TEMPLATES", template_list(unclassified, top)),
  ].join("\n")
}

fn heading(digest: Digest) -> Text {
  pairs = digest.outcomes.sum(((_, count)) => count)
  var text = "Bounce reason digest"
  if digest.period is some(period) { text.add(", {period.first} to {period.last}") }
  text.add("\n{digest.attempts.with_noun("attempt", "attempts")} for ")
  text.add("{pairs.with_noun("message and recipient pair", "message and recipient pairs")}\n")
  if digest.bad_rows > 0 {
    text.add("INCOMPLETE: {digest.bad_rows.with_noun("bad row", "bad rows")} left out\n")
  }

  text
}

fn outcomes(digest: Digest) -> Text {
  pairs = digest.outcomes.sum(((_, count)) => count)
  var rows: List<List<Text>> = [["outcome", "pairs", "share"]]
  for (outcome, count) in digest.outcomes {
    rows.push([outcome.name, count.with_commas(), percent(count, pairs)])
  }

  section("FINAL OUTCOMES", unicode.format_table(rows, [:left, :right, :right]))
}

fn template_list(templates: [Template], top: Size) -> Text {
  var text = ""
  for template in templates.first_items(top) {
    text.add(if template.text.is_empty() { "(no reply)\n" } else { "{template.text}\n" })
    text.add("    {verdict_with_evidence(template)}\n")
    text.add("    {template.pairs.with_noun("pair", "pairs")}, ")
    text.add("{template.refusals.with_noun("refusal", "refusals")}, ")
    text.add("first at {template.earliest.at}\n")
    example = template.earliest.reply.text
    if example != template.text { text.add("    example: {example}\n") }
  }

  text + more_line(templates.size, top)
}

fn verdict_with_evidence(template: Template) -> Text {
  clues = template.earliest.clues
  match template.verdict {
    :classified(cause) => {
      sources = clues.filter(clue => clue.sign is :cause(_)).map(clue => clue.source)
      "{cause.label}, by {sources.join(", ")}"
    }
    :conflicting => {
      sides = clues.map(clue => match clue.sign {
        :cause(cause) => "{clue.source} says {cause.label}"
        :about_sender => "{clue.source} may be about the sender"
      })

      "conflicting evidence: {sides.join("; ")}"
    }
    :no_evidence => "no code or phrase gives a cause"
  }
}

fn more_line(count: Int, top: Size) -> Text {
  if count > top { "... and {(count - top).with_commas()} more\n" } else { "" }
}

fn section(title: Str, body: Str) -> Text {
  "{title}\n{if body.is_empty() { "none\n" } else { body }}"
}

fn percent(part: Int, whole: Int) -> Text {
  if whole == 0 { "-" } else { "{(100.0 * F64(part) / F64(whole)).to_fixed(1)}%" }
}
