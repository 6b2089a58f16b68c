// Compares the digest with a slow model, which is written from README.md and shares no code with
// it, except for `scope.findings`, which has a model of its own.
import random
import ./attempts { Attempt, Status }
import ./incidents { Blame }
import ./ledger { Outcome }
import ./recipients { Recipient }
import ./rules { Rules }
import ./scope { Tally }
import ./whose { Whose }

table Reply | text: Str                  | cause: Cause {
  unknown   | "550 5.1.1 User unknown"   | :bad_address
  full      | "452 Mailbox full"         | :full_mailbox
  slow      | "421 Too many connections" | :slowdown
  blocked   | "554 5.7.1 Go away"        | :blocked_sender
  disguised | "550 5.1.1 Sender unknown" | :unclassified
  vague     | "Timed out"                | :unclassified
}

table Domain | text: Str        | provider: Str {
  gmail      | "gmail.com"      | "google"
  googlemail | "googlemail.com" | "google"
  other      | "x.example"      | "x.example"
}

type Message = m1 | m2 | m3
type Customer = acme | birch
type Second = Int where 0 <= it <= 3

data Line {
  second: Second,
  message: Message,
  domain: Domain,
  customer: Customer,
  status: Status,
  reply: Reply,
}

const default_rules = Rules.default()

fn digest_of(lines: [Line]) -> Digest {
  var intake = Intake.new(default_rules)
  for line in lines {
    intake.add(Attempt {
      at: Moment.from_seconds(line.second),
      message_id: line.message.name,
      recipient: Recipient { name: "ann", domain: line.domain.text },
      customer: line.customer.name,
      provider: "",
      status: line.status,
      reply: line.reply.text,
    })
  }

  Digest.of(intake, threshold: 10, known: none)
}

data Final { outcome: Outcome, cause: Cause?, provider: Text, customer: Text }

// `lines` are one pair's, by time and then in the log's order.
fn final_of(lines: [Line]) -> Final {
  refusals = lines.filter(line => line.status != :delivered)
  endings = lines.filter(line => line.status != :deferred)
  last_endings = endings.filter(line => endings.all(other => other.second <= line.second))
  outcome: Outcome = if endings.is_empty() {
    :waiting
  } else if last_endings.any(line => line.status == :bounced) {
    :bounced
  } else if last_endings.any(line => line.status == :expired) {
    :expired
  } else if refusals.is_empty() {
    :delivered
  } else {
    :delayed
  }

  blamed = refusals.last_where(line => line.status == :bounced)
    else refusals.last_where(line => line.status == :deferred or line.reply != :vague)
    else refusals.last()
  owner = blamed else last_endings[0]
  Final {
    outcome,
    cause: blamed?.reply.cause,
    provider: owner.domain.provider,
    customer: owner.customer.name,
  }
}

fn expect_counts(counts: Counts, finals: [Final]) {
  expect counts.pairs == finals.size
  expect counts.troubled() == finals.count(it => it.cause is not none)
  for outcome in Outcome.all {
    expect counts.with_outcome(outcome) == finals.count(it => it.outcome == outcome)
  }

  for cause in Cause.all {
    expect counts.with_cause(cause) == finals.count(it => it.cause == cause)
  }
}

test "every total matches the model" (lines: List<Line>) {
  by_pair = lines.sorted_by(line => Int(line.second)).group_by(line => (line.message, line.domain))
  finals = by_pair.map((_, attempts) => final_of(attempts))
  digest = digest_of(lines)

  expect digest.attempts == lines.size
  expect_counts(digest.total, finals)
  for (cause, counts) in digest.causes {
    expect_counts(counts, finals.filter(it => it.cause == cause))
  }

  for group in digest.providers {
    expect_counts(group.counts, finals.filter(it => it.provider == group.name))
  }

  for group in digest.customers {
    expect_counts(group.counts, finals.filter(it => it.customer == group.name))
  }

  expect digest.causes.sum(((_, counts)) => counts.pairs) == digest.total.troubled()
  expect digest.causes.is_sorted_by(((_, counts)) => -counts.pairs)
  for groups in [digest.providers, digest.customers] {
    expect groups.sum(group => group.counts.pairs) == finals.size
    expect groups.is_sorted_by(group => -group.counts.troubled())
  }

  expect digest.templates.sum(it => it.refusals) == lines.count(line => line.status != :delivered)
  for cause in Cause.all {
    templates = digest.templates.filter(it => it.verdict.cause() == cause)
    expect templates.sum(it => it.pairs) == finals.count(it => it.cause == cause)
  }
}

table Wording | text: Str                         | family: Int {
  low_ip      | "554 Client 192.0.2.7 is refused" | 0
  high_ip     | "554 Client 192.0.2.9 is refused" | 0
  red         | "550 account red is on hold"      | 1
  blue        | "550 account blue is on hold"     | 1
  green       | "550 account green is on hold"    | 1
  white       | "550 account white is on hold"    | 1
}

table Id | text: Str {
  short  | "Q9"
  long   | "Q10"
  lower  | "q1"
  header | "<7@mail.example>"
}

data Logged { second: Second, id: Id, status: Status, wording: Wording }

// Each template's example, with its time and the id that's shown.
fn examples_of(rows: [Logged]) -> List<(Int, Text, Text)> {
  var intake = Intake.new(default_rules)
  for row in rows {
    intake.add(Attempt {
      at: Moment.from_seconds(row.second),
      message_id: row.id.text,
      recipient: Recipient { name: "ann", domain: "x.example" },
      customer: "acme",
      provider: "",
      status: row.status,
      reply: row.wording.text,
    })
  }

  digest = Digest.of(intake, threshold: 10, known: none, with_ids: true)
  ids = digest.shown_ids else panic("they were asked for")
  digest.templates
    .map(it => {
      (it.earliest.at.seconds(), copy it.earliest.reply.text, copy ids[it.earliest.message_id])
    })
    .sorted()
}

test "in any order, each example and its id are those of its template's first row" (seed: u64) {
  var rng = random.new(seed)
  var rows = List.filled_by(rng.below(40), _ => Logged {
    second: rng.below(3),
    id: Id.all[rng.below(4)],
    status: Status.all[rng.below(4)],
    wording: Wording.all[rng.below(6)],
  })

  // The accounts only share a template once all four have been seen.
  refusals = rows.filter(row => row.status != :delivered)
  is_learned = Wording.all.all(it => it.family == 0 or refusals.any(row => row.wording == it))
  expected = refusals
    .group_by(row => if is_learned or row.wording.family == 0 {
      row.wording.family
    } else {
      Int(row.wording)
    })
    .map(
      (_, own) => own.map(it => (Int(it.second), copy it.wording.text, copy it.id.text)).sorted()[0]
    )
    .sorted()
  expect examples_of(rows) == expected
  rng.shuffle(edit rows)
  expect examples_of(rows) == expected
}

type Few = Int where 0 <= it <= 30
type Client = acme | birch | cobalt

// A customer's messages to one domain, of which some are refused twice and the rest delivered.
data Campaign { customer: Client, domain: Domain, reply: Reply, refused: Few, delivered: Few }
type Campaigns = List<Campaign> where it.size <= 8

fn digest_of_campaigns(campaigns: [Campaign], threshold: Percent) -> Digest {
  var intake = Intake.new(default_rules)
  for number, campaign in campaigns {
    for at in 0..campaign.refused + campaign.delivered {
      statuses: List<Status> = if at < campaign.refused {
        [:deferred, :bounced]
      } else {
        [:delivered]
      }

      for status in statuses {
        intake.add(Attempt {
          at: Moment.epoch(),
          message_id: "m{number}",
          recipient: Recipient { name: "r{at}", domain: campaign.domain.text },
          customer: campaign.customer.name,
          provider: "",
          status,
          reply: campaign.reply.text,
        })
      }
    }
  }

  Digest.of(intake, threshold, known: none)
}

fn describe(problem: Problem) -> Text {
  Problem { provider, cause, whose, tally, others } = problem
  "{provider} {cause} {whose} {tally} {others.map(it => "{it}") else "-"}"
}

test "each cause at each provider is judged on its own customers' pairs" (
  campaigns: Campaigns,
  threshold: Percent,
) {
  var expected = List<Text>()
  for provider, here in campaigns.group_by(it => copy it.domain.provider) {
    senders = Client.all.filter(
      client => here.any(it => it.customer == client and it.refused + it.delivered > 0)
    )
    for cause in Cause.all {
      tallies = senders.map(client => {
        own = here.filter(it => it.customer == client)
        Tally {
          pairs: own.sum(it => it.refused + it.delivered),
          troubled: own.sum(it => if it.reply.cause == cause { it.refused } else { 0 }),
        }
      })

      for finding in scope.findings(tallies, threshold) {
        whose: Whose = match finding.scope {
          :provider_wide(count) => :provider_wide(count)
          :one_customer(at) => :one_customer(senders[at].name)
          :unclear(at) => :unclear(senders[at].name)
          :small_customers(count) => :small_customers(count)
        }

        problem = Problem { provider, cause, whose, tally: finding.tally, others: finding.others }
        expected.push(describe(problem))
      }
    }
  }

  problems = digest_of_campaigns(campaigns, threshold).problems
  expect problems.map(problem => describe(problem)).sorted() == expected.sorted()
  expect problems.is_sorted_by(problem => -problem.tally.troubled)
}

// The rest is a slow model of incidents, written from the ticket. It takes every window in turn,
// and keeps the pairs themselves.
type Minute = Int where -1 <= it <= 18
type Sender = dune | acme | cobalt | birch
type Refusal = Reply where it is :blocked | :disguised | :vague
type Fate = Outcome where it != :delivered

// A customer's pairs that were all first tried in one minute.
data Burst {
  minute: Minute,
  customer: Sender,
  domain: Domain,
  reply: Refusal,
  fate: Fate,
  refused: Int,
  delivered: Int,
}

// Generated lists are too sparse for customers to meet, so these are drawn around each limit.
fn random_bursts(seed: u64) -> List<Burst> {
  var rng = random.new(seed)
  minutes = 2 + rng.below(19)
  List.filled_by(rng.below(120), _ => Burst {
    minute: rng.below(minutes) - 1,
    customer: Sender.all[rng.below(4)],
    domain: Domain.all[rng.below(3)],
    reply: [Reply.blocked, :disguised, :vague][rng.below(3)],
    fate: [Outcome.bounced, :expired, :waiting, :delayed][rng.below(4)],
    refused: [0, 0, 1, 2, 3, 4, 5, 5][rng.below(8)],
    delivered: [0, 0, 1, 9, 10, 19, 20][rng.below(7)],
  })
}

fn digest_of_bursts(bursts: [Burst], threshold: Percent, window: Minutes) -> Digest {
  var intake = Intake.new(default_rules)
  for number, burst in bursts {
    for at in 0..burst.refused + burst.delivered {
      message_id = "m{number}"
      first = Attempt {
        at: Moment.from_seconds(60 * burst.minute + 59 * (at % 2)),
        message_id,
        recipient: Recipient { name: "r{at}", domain: burst.domain.text },
        customer: burst.customer.name,
        provider: "",
        status: if at < burst.refused { :deferred } else { :delivered },
        reply: burst.reply.text,
      }

      // The retry is in a later window, but comes first in the log.
      if at < burst.refused {
        intake.add(Attempt { ..first, at: first.at + 2m, status: last_status(burst.fate) })
      }

      intake.add(first)
    }
  }

  Digest.of(intake, threshold, known: none, window: window)
}

table last_status(outcome: Outcome) -> Status {
  :bounced               => :bounced
  :expired               => :expired
  :waiting               => :deferred
  :delayed or :delivered => :delivered
}

// `subject` is "", a customer's name or "~pool", which is the order of ties.
data ModelIncident {
  provider: Text,
  cause: Cause,
  subject: Text,
  start: Int,
  end: Int = 0,
  bursts: List<Burst> = [],
  customers: Set<Sender> = Set(),
  stood_out: Bool = false,
  count: Int = 0,
}

fn tally_of(bursts: [Burst], cause: Cause) -> Tally {
  Tally {
    pairs: bursts.sum(it => it.refused + it.delivered),
    troubled: bursts.filter(it => it.reply.cause == cause).sum(it => it.refused),
  }
}

fn model_incidents(
  provider: Str,
  bursts: [Burst],
  cause: Cause,
  threshold: Percent,
  window: Minutes,
) -> List<ModelIncident> {
  var all = List<ModelIncident>()
  for number in -1..=18 {
    start = number * window
    here = bursts.filter(it => start <= it.minute < start + window)
    tallies = Sender.all.map(sender => tally_of(here.filter(it => it.customer == sender), cause))
    high = Sender.all.filter(sender => {
      tally = tallies[Int(sender)]
      tally.pairs > 0 and 100 * tally.troubled / tally.pairs >= threshold
    })

    small = Sender.all.filter(sender => {
      tally = tallies[Int(sender)]
      if high.has(sender) { tally.troubled < 5 } else { tally.pairs < 20 }
    })

    for finding in scope.findings(tallies, threshold) {
      (subject, members) = match finding.scope {
        :provider_wide(_) => ("", copy Sender.all[..])
        :one_customer(at) | :unclear(at) => (Sender.all[at].name, copy Sender.all[at..at + 1])
        :small_customers(_) => ("~pool", copy small)
      }

      if not all.any(it => it.subject == subject and it.count < 20) {
        all.push(ModelIncident { provider, cause, subject, start })
      }

      edit incident = all.last_where(it => it.subject == subject) else panic("one is open")
      incident.end = start + window
      incident.bursts.append(here.filter(it => members.has(it.customer)))
      incident.customers.extend(members.filter(it => high.has(it)))
      incident.stood_out = incident.stood_out or finding.scope is :one_customer(_)
      incident.count = 0
    }

    for edit incident in all {
      if incident.end > start { continue }
      fine = here.filter(it => incident.customers.has(it.customer) and not high.has(it.customer))
      incident.count += fine.sum(
        it => it.delivered + if it.fate == :delayed { it.refused } else { 0 }
      )
    }
  }

  all
}

fn expect_summary(summary: IncidentSummary, model: ModelIncident, templates: [Template]) {
  whose: Whose = match model.subject {
    "" => :provider_wide(model.customers.size)
    "~pool" => :small_customers(model.customers.size)
    else => if model.stood_out { :one_customer(model.subject) } else { :unclear(model.subject) }
  }

  expect (summary.provider, summary.cause, summary.whose) == (model.provider, model.cause, whose)
  expect summary.is_over == (model.count >= 20)
  expect summary.span.start == Moment.from_seconds(60 * model.start)
  expect summary.span.end == Moment.from_seconds(60 * model.end)
  expect summary.tally == tally_of(model.bursts, model.cause)
  for outcome in Outcome.all {
    expect summary.troubled.with_outcome(outcome)
      == tally_of(model.bursts.filter(it => it.fate == outcome), model.cause).troubled
  }

  blamed = List.filled_by(templates.size, template => {
    same_reply = model.bursts.filter(it => it.reply.text == templates[template].text)
    Blame { template, pairs: tally_of(same_reply, model.cause).troubled }
  })

  expect summary.blamed == blamed.filter(it => it.pairs > 0).sorted_by(it => -it.pairs)
}

test "the incidents match the model, and count no trouble twice" (seed: u64) {
  (threshold, window) = each((10, 1), (10, 2), (25, 1))
  bursts = random_bursts(seed)
  var expected = List<ModelIncident>()
  for provider, here in bursts.group_by(it => copy it.domain.provider) {
    for cause in Cause.all {
      expected.append(model_incidents(provider, here, cause, threshold, window))
    }
  }

  expected.sort_by(it => {
    troubled = tally_of(it.bursts, it.cause).troubled
    (-troubled, it.start, it.provider[..], Int(it.cause), it.subject[..])
  })

  digest = digest_of_bursts(bursts, threshold, window)
  found = digest.incidents else panic("they were asked for")
  expect found.size == expected.size
  for at, summary in found { expect_summary(summary, expected[at], digest.templates) }

  blamed = found.flat_map(it => it.blamed)
  for at, template in digest.templates {
    expect blamed.filter(it => it.template == at).sum(it => it.pairs) <= template.pairs
  }
}
