// Lays out a digest as text for a terminal.
import unicode
import ./digest { Digest }

pub fn render(digest: Digest) -> Text { [heading(digest), outcomes(digest)].join("\n") }

fn heading(digest: Digest) -> Text {
  pairs = digest.outcomes.sum(((_, count)) => count)
  var text = "Bounce reason digest"
  if digest.period is some(period) { text.add(", {period.first} to {period.last}") }
  text.add("\n{digest.attempts.with_noun("attempt", "attempts")} for ")
  text.add("{pairs.with_noun("message and recipient pair", "message and recipient pairs")}\n")
  if digest.bad_rows > 0 {
    text.add("INCOMPLETE: {digest.bad_rows.with_noun("bad row", "bad rows")} left out\n")
  }

  text
}

fn outcomes(digest: Digest) -> Text {
  pairs = digest.outcomes.sum(((_, count)) => count)
  var rows: List<List<Text>> = [["outcome", "pairs", "share"]]
  for (outcome, count) in digest.outcomes {
    rows.push([outcome.name, count.with_commas(), percent(count, pairs)])
  }

  section("FINAL OUTCOMES", unicode.format_table(rows, [:left, :right, :right]))
}

fn section(title: Str, body: Str) -> Text { "{title}\n{body}" }

fn percent(part: Int, whole: Int) -> Text {
  if whole == 0 { "-" } else { "{(100.0 * F64(part) / F64(whole)).to_fixed(1)}%" }
}
