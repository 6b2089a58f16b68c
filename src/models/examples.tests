// Compares each template's example, and its id, with those that a slow model chooses.
import random
import ../attempts { Status }
import ../digest { Digest }
import ../sample_mail { Row, intake_of }

table Wording | text: Str                         | family: Int {
  low_ip      | "554 Client 192.0.2.7 is refused" | 0
  high_ip     | "554 Client 192.0.2.9 is refused" | 0
  red         | "550 account red is on hold"      | 1
  blue        | "550 account blue is on hold"     | 1
  green       | "550 account green is on hold"    | 1
  white       | "550 account white is on hold"    | 1
}

table Id | text: Str {
  short  | "Q9"
  long   | "Q10"
  lower  | "q1"
  header | "<7@mail.example>"
}

data Logged { second: Int, id: Id, status: Status, wording: Wording }

// Each template's example, with its time and the id that's shown.
fn examples_of(rows: [Logged]) -> List<(Int, Text, Text)> {
  intake = intake_of(rows.map(it => {
    Row { second: it.second, message_id: it.id.text, status: it.status, reply: it.wording.text }
  }))

  digest = Digest.of(intake, threshold: 10, known: none, with_ids: true)
  ids = digest.shown_ids else panic("they were asked for")
  digest.templates
    .map(it => {
      (it.earliest.at.seconds(), copy it.earliest.reply.text, copy ids[it.earliest.message_id])
    })
    .sorted()
}

test "in any order, each example and its id are those of its template's first row" (seed: u64) {
  var rng = random.new(seed)
  var rows = List.filled_by(rng.below(40), _ => Logged {
    second: rng.below(3),
    id: Id.all[rng.below(4)],
    status: Status.all[rng.below(4)],
    wording: Wording.all[rng.below(6)],
  })

  // The accounts only share a template once all four have been seen.
  refusals = rows.filter(row => row.status != :delivered)
  is_learned = Wording.all.all(it => it.family == 0 or refusals.any(row => row.wording == it))
  expected = refusals
    .group_by(row => if is_learned or row.wording.family == 0 {
      row.wording.family
    } else {
      Int(row.wording)
    })
    .map((_, own) => own.map(it => (it.second, copy it.wording.text, copy it.id.text)).sorted()[0])
    .sorted()
  expect examples_of(rows) == expected
  rng.shuffle(edit rows)
  expect examples_of(rows) == expected
}
