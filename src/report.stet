// Lays out a digest as text for a terminal.
import unicode
import ./catalog { Template }
import ./causes { Cause }
import ./digest { Digest }
import ./incidents { Blame, IncidentSummary }
import ./ledger { Outcome }
import ./problems { Problem }
import ./scope { Tally }
import ./totals { Counts, Group }
import ./whose { Whose }

const troubled_outcomes: List<Outcome> = [:bounced, :expired, :waiting, :delayed]
const max_templates_per_incident = 3

pub type Top = Int where it >= 1

// A list has at most `top` entries, and says what it leaves out. `lists_all_new` lifts that limit
// for the new templates.
pub fn render(digest: Digest, top: Top, lists_all_new: Bool) -> Text {
  claim if digest.bad_rows > 0 { is_marked_incomplete(result) }
  claim if lists_all_new and digest.has_history { shows_all_new(result, digest.templates) }

  classified = digest.templates.filter(template => template.verdict is :classified(_))
  unclassified = digest.templates.filter(template => template.verdict is not :classified(_))
  [
    heading(digest),
    section("FINAL OUTCOMES", outcome_table(digest.total)),
    section("TROUBLE BY CAUSE", cause_table(digest)),
    section("WHOSE PROBLEM", problem_table(digest.problems, top)) + incident_section(digest, top),
    section("TROUBLE BY PROVIDER", group_table("provider", digest.providers, top)),
    section("TROUBLE BY CUSTOMER", group_table("customer", digest.customers, top)),
    section("NEW TEMPLATES", new_templates(digest, top, lists_all_new)),
    section("CLASSIFIED TEMPLATES", template_list(classified, digest.shown_ids, top)),
    section("UNCLASSIFIED TEMPLATES", template_list(unclassified, digest.shown_ids, top)),
  ].join("\n")
}

pub spec fn is_marked_incomplete(text: [u8]) -> Bool { text.contains("\nINCOMPLETE: ") }

pub spec fn shows_all_new(text: [u8], templates: [Template]) -> Bool {
  every template in templates {
    if template.is_new { text.contains(template_text(template)) }
  }
}

fn heading(digest: Digest) -> Text {
  claim if digest.bad_rows > 0 { is_marked_incomplete(result) }

  pairs = digest.total.pairs
  var text = "Bounce reason digest"
  if digest.period is some(period) { text.add(", {period.first} to {period.last}") }
  text.add("\n{digest.attempts.with_noun("attempt", "attempts")} for ")
  text.add("{pairs.with_noun("message and recipient pair", "message and recipient pairs")}\n")
  if digest.bad_rows > 0 {
    spec start = text.size - 1
    text.add("INCOMPLETE: {digest.bad_rows.with_noun("bad row", "bad rows")} left out\n")
    prove appears_at(text, "\nINCOMPLETE: ", start)
  }

  text
}

fn outcome_table(total: Counts) -> Text {
  var rows: List<List<Text>> = [["outcome", "pairs", "share"]]
  for outcome in Outcome.all {
    count = total.with_outcome(outcome)
    rows.push([outcome.name, count.with_commas(), percent(count, total.pairs)])
  }

  number_table(rows)
}

fn cause_table(digest: Digest) -> Text {
  var rows: List<List<Text>> = [
    ["cause", "pairs", "share"] + troubled_outcomes.map(it => copy it.name),
  ]
  for (cause, counts) in digest.causes {
    rows.push(
      [cause.label, counts.pairs.with_commas(), percent(counts.pairs, digest.total.troubled())]
        + troubled_outcomes.map(outcome => counts.with_outcome(outcome).with_commas())
    )
  }

  number_table(rows)
}

fn problem_table(problems: [Problem], top: Top) -> Text {
  if problems.is_empty() { return "" }
  var rows: List<List<Text>> = [
    ["scope", "provider", "cause", "who", "their pairs", "others' pairs"],
  ]
  for problem in problems.first_items(top) {
    (scope, who) = scope_and_who(problem.whose)
    others = problem.others.map(it => tally_text(it)) else "-"
    rows.push([
      scope,
      problem.provider,
      problem.cause.label,
      who,
      tally_text(problem.tally),
      others,
    ])
  }

  unicode.format_table(rows, []) + more_line(problems.size, top)
}

fn scope_and_who(whose: Whose) -> (Text, Text) {
  match whose {
    :provider_wide(count) => ("provider-wide", "{count.with_commas()} customers")
    :one_customer(name) => ("one customer", name)
    :unclear(name) => ("unclear", name)
    :small_customers(count) => ("unclear", "{count.with_commas()} small customers")
  }
}

// This brings its own blank line, since it may be left out.
fn incident_section(digest: Digest, top: Top) -> Text {
  incidents = digest.incidents else return ""
  entries = incidents.first_items(top)
    .map(incident => incident_text(incident) + blame_lines(incident.blamed, digest))
  "\n" + section("INCIDENTS", entries.join("") + more_line(incidents.size, top))
}

fn incident_text(incident: IncidentSummary) -> Text {
  state = if incident.is_over { "over" } else { "open" }
  title = "{incident.provider}, {incident.cause.label}, {whose_text(incident.whose)}, {state}"
  outcomes = troubled_outcomes.map(outcome => {
    "{incident.troubled.with_outcome(outcome).with_commas()} {outcome.name}"
  })

  // A table of one cell makes the log's names safe to print, just as they are in the other tables.
  var text = unicode.format_table([[title]], [])
  text.add("    {incident.span.start} to {incident.span.end}\n")
  text.add("    {tally_text(incident.tally)}: {outcomes.join(", ")}\n")
  text
}

fn blame_lines(blamed: [Blame], digest: Digest) -> Text {
  claim not result.has('@')

  var text = ""
  for blame in blamed.first_items(max_templates_per_incident) {
    template = digest.templates[blame.template]
    mark = if digest.has_history and template.is_new { ", new" } else { "" }
    text.add("    {blame.pairs.with_noun("pair", "pairs")}{mark}: {template_text(template)}\n")
  }

  more = more_line(blamed.size, max_templates_per_incident)
  if more.is_empty() { text } else { "{text}    {more}" }
}

// The pool's members change from window to window, so an incident doesn't say how many they are.
fn whose_text(whose: Whose) -> Text {
  (scope, who) = scope_and_who(whose)
  "{scope} ({if whose is :small_customers(_) { "small customers" } else { who }})"
}

fn tally_text(tally: Tally) -> Text {
  if tally.pairs == 0 { return "none" }
  share = percent(tally.troubled, tally.pairs)
  "{tally.troubled.with_commas()} of {tally.pairs.with_commas()} ({share})"
}

// The groups past `top` share a last row, so that each column still adds up to its total.
fn group_table(title: Str, groups: [Group], top: Top) -> Text {
  var rows: List<List<Text>> = [
    [title, "pairs", "trouble", "rate"] + Cause.all.map(cause => copy cause.label),
  ]
  for at in 0..min(top, groups.size) { rows.push(group_row(groups[at].name, groups[at..at + 1])) }
  if groups.size > top {
    rows.push(group_row("({(groups.size - top).with_commas()} more)", groups[top..]))
  }

  number_table(rows)
}

fn group_row(name: Str, groups: [Group]) -> List<Text> {
  pairs = groups.sum(group => group.counts.pairs)
  troubled = groups.sum(group => group.counts.troubled())
  by_cause =
    Cause.all.map(cause => groups.sum(group => group.counts.with_cause(cause)).with_commas())
  [name, pairs.with_commas(), troubled.with_commas(), percent(troubled, pairs)] + by_cause
}

// The first row has the headings, and the first column the names.
fn number_table(rows: [List<Text>]) -> Text {
  if rows.size == 1 { return "" }
  unicode.format_table(rows, List.filled_by(rows[0].size, at => if at == 0 {
    :left
  } else {
    :right
  }))
}

fn new_templates(digest: Digest, top: Top, lists_all: Bool) -> Text {
  claim if lists_all and digest.has_history { shows_all_new(result, digest.templates) }

  if not digest.has_history {
    return "not checked: name a file of known templates with --known\n"
  }

  templates = digest.templates.filter(template => template.is_new)
  template_list(templates, digest.shown_ids, if lists_all { max(top, templates.size) } else { top })
}

fn template_list(templates: [Template], shown_ids: Map<Text, Text>?, top: Top) -> Text {
  // An @ could only come from one of the team's phrases, or from an id that was asked for.
  claim if templates.all(it => not it.earliest.clues.any(clue => clue.source.has('@')))
      and (shown_ids is not some(ids) or every _, id in ids { not id.has('@') }) {
    not result.has('@')
  }

  claim every template in templates.first_items(top) { result.contains(template_text(template)) }

  var text = ""
  for at, template in templates.first_items(top) {
    invariant every done in templates[..at] { text.contains(template_text(done)) }

    text.add(template_entry(template, shown_ids))
  }

  text + more_line(templates.size, top)
}

fn template_entry(template: Template, shown_ids: Map<Text, Text>?) -> Text {
  claim result.starts_with(template_text(template))
  claim if not template.earliest.clues.any(clue => clue.source.has('@'))
      and (shown_ids is not some(ids) or every _, id in ids { not id.has('@') }) {
    not result.has('@')
  }

  var text = "{template_text(template)}\n"
  text.add("    {verdict_with_evidence(template)}\n")
  text.add("    {template.pairs.with_noun("pair", "pairs")}, ")
  text.add("{template.refusals.with_noun("refusal", "refusals")}, ")
  text.add("first at {template.earliest.at}\n")
  example = template.earliest.reply.text
  if example != template.text { text.add("    example: {example}\n") }
  if shown_ids is some(ids) {
    text.add("    message: {ids[template.earliest.message_id]}\n")
  }

  text
}

fn template_text(template: Template) -> Str {
  if template.text.is_empty() { "(no reply)" } else { template.text }
}

fn verdict_with_evidence(template: Template) -> Text {
  claim if not template.earliest.clues.any(clue => clue.source.has('@')) { not result.has('@') }

  clues = template.earliest.clues
  match template.verdict {
    :classified(cause) => {
      sources = clues.filter(clue => clue.sign is :cause(_)).map(clue => clue.source)
      "{cause.label}, by {sources.join(", ")}"
    }
    :conflicting => {
      sides = clues.map(clue => match clue.sign {
        :cause(cause) => "{clue.source} says {cause.label}"
        :about_sender => "{clue.source} may be about the sender"
        :temporary => "{clue.source} says temporary"
      })

      "conflicting evidence: {sides.join("; ")}"
    }
    :no_evidence => "no code or phrase gives a cause"
  }
}

fn more_line(count: Int, top: Top) -> Text {
  if count > top { "... and {(count - top).with_commas()} more\n" } else { "" }
}

fn section(title: Str, body: Str) -> Text {
  "{title}\n{if body.is_empty() { "none\n" } else { body }}"
}

fn percent(part: Int, whole: Int) -> Text {
  if whole == 0 { "-" } else { "{(100.0 * F64(part) / F64(whole)).to_fixed(1)}%" }
}
