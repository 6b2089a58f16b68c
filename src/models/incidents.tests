// Compares the digest's incidents with a slow model of the rules in README.md and NOTES.md. It
// takes every window in turn, and keeps the pairs themselves. They share only `scope.findings`,
// which has a model of its own.
import random
import ../attempts { Status }
import ../catalog { Template }
import ../causes { Cause }
import ../digest { Digest }
import ../incidents { Blame, IncidentSummary }
import ../ledger { Outcome }
import ../sample_mail { Customer, Domain, Reply, Row, intake_of }
import ../scope { Percent, Tally }
import ../whose { Whose }
import ../windows { Minutes }

type Minute = Int where -1 <= it <= 18
type Refusal = Reply where it is :blocked | :disguised | :vague
type Fate = Outcome where it != :delivered

// A customer's pairs that were all first tried in one minute.
data Burst {
  minute: Minute,
  customer: Customer,
  domain: Domain,
  reply: Refusal,
  fate: Fate,
  refused: Int,
  delivered: Int,
}

// Generated lists are too sparse for customers to meet, so these are drawn around each limit.
fn random_bursts(seed: u64) -> List<Burst> {
  var rng = random.new(seed)
  minutes = 2 + rng.below(19)
  List.filled_by(rng.below(120), _ => Burst {
    minute: rng.below(minutes) - 1,
    customer: Customer.all[rng.below(4)],
    domain: Domain.all[rng.below(3)],
    reply: [Reply.blocked, :disguised, :vague][rng.below(3)],
    fate: [Outcome.bounced, :expired, :waiting, :delayed][rng.below(4)],
    refused: [0, 0, 1, 2, 3, 4, 5, 5][rng.below(8)],
    delivered: [0, 0, 1, 9, 10, 19, 20][rng.below(7)],
  })
}

fn rows_of(bursts: [Burst]) -> List<Row> {
  var rows = List<Row>()
  for number, burst in bursts {
    for at in 0..burst.refused + burst.delivered {
      first = Row {
        second: 60 * burst.minute + 59 * (at % 2),
        message_id: "m{number}",
        name: "r{at}",
        domain: burst.domain,
        customer: burst.customer,
        status: if at < burst.refused { :deferred } else { :delivered },
        reply: burst.reply.text,
      }

      // The retry is in a later window, but comes first in the log.
      if at < burst.refused {
        rows.push(Row { ..first, second: first.second + 120, status: last_status(burst.fate) })
      }

      rows.push(first)
    }
  }

  rows
}

table last_status(outcome: Outcome) -> Status {
  :bounced               => :bounced
  :expired               => :expired
  :waiting               => :deferred
  :delayed or :delivered => :delivered
}

// `subject` is "", a customer's name or "~pool", which is the order of ties.
data ModelIncident {
  provider: Text,
  cause: Cause,
  subject: Text,
  start: Int,
  end: Int = 0,
  bursts: List<Burst> = [],
  customers: Set<Customer> = Set(),
  stood_out: Bool = false,
  count: Int = 0,
}

fn tally_of(bursts: [Burst], cause: Cause) -> Tally {
  Tally {
    pairs: bursts.sum(it => it.refused + it.delivered),
    troubled: bursts.filter(it => it.reply.cause == cause).sum(it => it.refused),
  }
}

fn model_incidents(
  provider: Str,
  bursts: [Burst],
  cause: Cause,
  threshold: Percent,
  window: Minutes,
) -> List<ModelIncident> {
  var all = List<ModelIncident>()
  for number in -1..=18 {
    start = number * window
    here = bursts.filter(it => start <= it.minute < start + window)
    tallies =
      Customer.all.map(customer => tally_of(here.filter(it => it.customer == customer), cause))
    high = Customer.all.filter(customer => {
      tally = tallies[Int(customer)]
      tally.pairs > 0 and 100 * tally.troubled / tally.pairs >= threshold
    })

    small = Customer.all.filter(customer => {
      tally = tallies[Int(customer)]
      if high.has(customer) { tally.troubled < 5 } else { tally.pairs < 20 }
    })

    for finding in scope.findings(tallies, threshold) {
      (subject, members) = match finding.scope {
        :provider_wide(_) => ("", copy Customer.all[..])
        :one_customer(at) | :unclear(at) => (Customer.all[at].name, copy Customer.all[at..at + 1])
        :small_customers(_) => ("~pool", copy small)
      }

      if not all.any(it => it.subject == subject and it.count < 20) {
        all.push(ModelIncident { provider, cause, subject, start })
      }

      edit incident = all.last_where(it => it.subject == subject) else panic("one is open")
      incident.end = start + window
      incident.bursts.append(here.filter(it => members.has(it.customer)))
      incident.customers.extend(members.filter(it => high.has(it)))
      incident.stood_out = incident.stood_out or finding.scope is :one_customer(_)
      incident.count = 0
    }

    for edit incident in all {
      if incident.end > start { continue }
      fine = here.filter(it => incident.customers.has(it.customer) and not high.has(it.customer))
      incident.count += fine.sum(
        it => it.delivered + if it.fate == :delayed { it.refused } else { 0 }
      )
    }
  }

  all
}

fn expect_summary(summary: IncidentSummary, model: ModelIncident, templates: [Template]) {
  whose: Whose = match model.subject {
    "" => :provider_wide(model.customers.size)
    "~pool" => :small_customers(model.customers.size)
    else => if model.stood_out { :one_customer(model.subject) } else { :unclear(model.subject) }
  }

  expect (summary.provider, summary.cause, summary.whose) == (model.provider, model.cause, whose)
  expect summary.is_over == (model.count >= 20)
  expect summary.span.start == Moment.from_seconds(60 * model.start)
  expect summary.span.end == Moment.from_seconds(60 * model.end)
  expect summary.tally == tally_of(model.bursts, model.cause)
  for outcome in Outcome.all {
    expect summary.troubled.with_outcome(outcome)
      == tally_of(model.bursts.filter(it => it.fate == outcome), model.cause).troubled
  }

  blamed = List.filled_by(templates.size, template => {
    same_reply = model.bursts.filter(it => it.reply.text == templates[template].text)
    Blame { template, pairs: tally_of(same_reply, model.cause).troubled }
  })

  expect summary.blamed == blamed.filter(it => it.pairs > 0).sorted_by(it => -it.pairs)
}

test "the incidents match the model, and count no trouble twice" (seed: u64) {
  (threshold, window) = each((10, 1), (10, 2), (25, 1))
  bursts = random_bursts(seed)
  var expected = List<ModelIncident>()
  for provider, here in bursts.group_by(it => copy it.domain.provider) {
    for cause in Cause.all {
      expected.append(model_incidents(provider, here, cause, threshold, window))
    }
  }

  expected.sort_by(it => {
    troubled = tally_of(it.bursts, it.cause).troubled
    (-troubled, it.start, it.provider[..], Int(it.cause), it.subject[..])
  })

  digest = Digest.of(intake_of(rows_of(bursts)), threshold, known: none, window: window)
  found = digest.incidents else panic("they were asked for")
  expect found.size == expected.size
  for at, summary in found { expect_summary(summary, expected[at], digest.templates) }

  blamed = found.flat_map(it => it.blamed)
  for at, template in digest.templates {
    expect blamed.filter(it => it.template == at).sum(it => it.pairs) <= template.pairs
  }
}
