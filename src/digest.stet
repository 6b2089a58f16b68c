// Gathers attempts as they're read, and then works out all that the digest says.
import ./attempts { Attempt }
import ./ledger { Event, Ledger, Outcome }

pub data Period { first: Moment, last: Moment }

pub data Digest { attempts: Int, bad_rows: Int, period: Period?, outcomes: List<(Outcome, Int)> }

pub type Intake {
  attempts: Int = 0,
  pub readonly bad_rows: Int = 0,
  period: Period? = none,
  ledger: Ledger = Ledger.new(),
}

pub fn Intake.new() -> Intake { Intake {} }

pub fn Intake.add_bad_row(edit self) { @bad_rows += 1 }

pub fn Intake.add(edit self, attempt: Attempt) {
  at = attempt.at
  @attempts += 1
  @period = Period { first: min(@period?.first else at, at), last: max(@period?.last else at, at) }

  key = ledger.pair_key(attempt.message_id, attempt.recipient)
  @ledger.record(key, Event { at, status: attempt.status })
}

pub fn Intake.digest(self) -> Digest {
  outcomes = Outcome.all.map(outcome => {
    (outcome, @ledger.pairs.count((_, pair) => pair.outcome() == outcome))
  })

  Digest { attempts: @attempts, bad_rows: @bad_rows, period: @period, outcomes }
}
