// Compares the digest's totals with a slow model, which is written from README.md and NOTES.md and
// shares no code with them.
import ../attempts { Status }
import ../causes { Cause }
import ../digest { Digest }
import ../ledger { Outcome }
import ../sample_mail { Customer, Domain, Reply, Row, intake_of }
import ../totals { Counts }

type Message = m1 | m2 | m3
type Second = Int where 0 <= it <= 3

data Line {
  second: Second,
  message: Message,
  domain: Domain,
  customer: Customer,
  status: Status,
  reply: Reply,
}

fn row_of(line: Line) -> Row {
  Line { second, message, domain, customer, status, reply } = line
  Row { second, message_id: message.name, domain, customer, status, reply: reply.text }
}

data Final { outcome: Outcome, cause: Cause?, provider: Text, customer: Text }

// `lines` are one pair's, by time and then in the log's order.
fn final_of(lines: [Line]) -> Final {
  refusals = lines.filter(line => line.status != :delivered)
  endings = lines.filter(line => line.status != :deferred)
  last_endings = endings.filter(line => endings.all(other => other.second <= line.second))
  outcome: Outcome = if endings.is_empty() {
    :waiting
  } else if last_endings.any(line => line.status == :bounced) {
    :bounced
  } else if last_endings.any(line => line.status == :expired) {
    :expired
  } else if refusals.is_empty() {
    :delivered
  } else {
    :delayed
  }

  blamed = refusals.last_where(line => line.status == :bounced)
    else refusals.last_where(line => line.status == :deferred or line.reply != :vague)
    else refusals.last()
  owner = blamed else last_endings[0]
  Final {
    outcome,
    cause: blamed?.reply.cause,
    provider: owner.domain.provider,
    customer: owner.customer.name,
  }
}

fn expect_counts(counts: Counts, finals: [Final]) {
  expect counts.pairs == finals.size
  expect counts.troubled() == finals.count(it => it.cause is not none)
  for outcome in Outcome.all {
    expect counts.with_outcome(outcome) == finals.count(it => it.outcome == outcome)
  }

  for cause in Cause.all {
    expect counts.with_cause(cause) == finals.count(it => it.cause == cause)
  }
}

test "every total matches the model" (lines: List<Line>) {
  by_pair = lines.sorted_by(line => Int(line.second)).group_by(line => (line.message, line.domain))
  finals = by_pair.map((_, attempts) => final_of(attempts))
  digest = Digest.of(intake_of(lines.map(line => row_of(line))), threshold: 10, known: none)

  expect digest.attempts == lines.size
  expect_counts(digest.total, finals)
  for (cause, counts) in digest.causes {
    expect_counts(counts, finals.filter(it => it.cause == cause))
  }

  for group in digest.providers {
    expect_counts(group.counts, finals.filter(it => it.provider == group.name))
  }

  for group in digest.customers {
    expect_counts(group.counts, finals.filter(it => it.customer == group.name))
  }

  expect digest.causes.sum(((_, counts)) => counts.pairs) == digest.total.troubled()
  expect digest.causes.is_sorted_by(((_, counts)) => -counts.pairs)
  for groups in [digest.providers, digest.customers] {
    expect groups.sum(group => group.counts.pairs) == finals.size
    expect groups.is_sorted_by(group => -group.counts.troubled())
  }

  expect digest.templates.sum(it => it.refusals) == lines.count(line => line.status != :delivered)
  for cause in Cause.all {
    templates = digest.templates.filter(it => it.verdict.cause() == cause)
    expect templates.sum(it => it.pairs) == finals.count(it => it.cause == cause)
  }
}
