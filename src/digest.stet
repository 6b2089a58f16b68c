// Gathers attempts as they're read, and then works out all that the digest says.
import ./attempts { Attempt }
import ./catalog { Catalog, ShapeId, Template }
import ./diagnosis
import ./ledger { Event, Ledger, Outcome }
import ./rules { Rules }

pub data Period { first: Moment, last: Moment }

pub data Digest {
  attempts: Int,
  bad_rows: Int,
  period: Period?,
  outcomes: List<(Outcome, Int)>,
  templates: List<Template>,
}

pub type Intake {
  rules: Rules,
  attempts: Int = 0,
  pub readonly bad_rows: Int = 0,
  period: Period? = none,
  ledger: Ledger = Ledger.new(),
  catalog: Catalog = Catalog.new(),
}

pub fn Intake.new(take rules: Rules) -> Intake { Intake { rules } }

pub fn Intake.add_bad_row(edit self) { @bad_rows += 1 }

pub fn Intake.add(edit self, attempt: Attempt) {
  at = attempt.at
  @attempts += 1
  @period = Period { first: min(@period?.first else at, at), last: max(@period?.last else at, at) }

  var event = Event { at, status: attempt.status }
  if attempt.status != :delivered {
    found = diagnosis.diagnose(attempt.reply, attempt.recipient, @rules)
    event.shape = @catalog.add(found, at)
    event.verdict = found.verdict
  }

  @ledger.record(ledger.pair_key(attempt.message_id, attempt.recipient), event)
}

pub fn Intake.digest(self) -> Digest {
  outcomes = Outcome.all.map(outcome => {
    (outcome, @ledger.pairs.count((_, pair) => pair.outcome() == outcome))
  })

  var blamed = Map<ShapeId, Int>()
  for _, pair in @ledger.pairs {
    if pair.refusal?.shape is some(shape) { blamed.increment(shape) }
  }

  templates = @catalog.templates(blamed)
  Digest { attempts: @attempts, bad_rows: @bad_rows, period: @period, outcomes, templates }
}
