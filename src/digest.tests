// Compares the digest with a slow model, which is written from README.md and shares no code with
// it, except for `scope.findings`, which has a model of its own.
import ./attempts { Recipient, Status }
import ./ledger { Outcome }

table Reply | text: Str                  | cause: Cause {
  unknown   | "550 5.1.1 User unknown"   | :bad_address
  full      | "452 Mailbox full"         | :full_mailbox
  slow      | "421 Too many connections" | :slowdown
  blocked   | "554 5.7.1 Go away"        | :blocked_sender
  disguised | "550 5.1.1 Sender unknown" | :unclassified
  vague     | "Timed out"                | :unclassified
}

table Domain | text: Str        | provider: Str {
  gmail      | "gmail.com"      | "google"
  googlemail | "googlemail.com" | "google"
  other      | "x.example"      | "x.example"
}

type Message = m1 | m2 | m3
type Customer = acme | birch
type Second = Int where 0 <= it <= 3

data Line {
  second: Second,
  message: Message,
  domain: Domain,
  customer: Customer,
  status: Status,
  reply: Reply,
}

const default_rules = Rules.default()

fn digest_of(lines: [Line]) -> Digest {
  var intake = Intake.new(default_rules)
  for line in lines {
    intake.add(Attempt {
      at: Moment.from_seconds(line.second),
      message_id: line.message.name,
      recipient: Recipient { name: "ann", domain: line.domain.text },
      customer: line.customer.name,
      provider: "",
      status: line.status,
      reply: line.reply.text,
    })
  }

  intake.digest(threshold: 10, known: none)
}

data Final { outcome: Outcome, cause: Cause?, provider: Text, customer: Text }

// `lines` are one pair's, by time and then in the log's order.
fn final_of(lines: [Line]) -> Final {
  refusals = lines.filter(line => line.status != :delivered)
  endings = lines.filter(line => line.status != :deferred)
  last_endings = endings.filter(line => endings.all(other => other.second <= line.second))
  outcome: Outcome = if endings.is_empty() {
    :waiting
  } else if last_endings.any(line => line.status == :bounced) {
    :bounced
  } else if last_endings.any(line => line.status == :expired) {
    :expired
  } else if refusals.is_empty() {
    :delivered
  } else {
    :delayed
  }

  blamed = refusals.last_where(line => line.status == :bounced)
    else refusals.last_where(line => line.status == :deferred or line.reply != :vague)
    else refusals.last()
  owner = blamed else last_endings[0]
  Final {
    outcome,
    cause: blamed?.reply.cause,
    provider: owner.domain.provider,
    customer: owner.customer.name,
  }
}

fn expect_counts(counts: Counts, finals: [Final]) {
  expect counts.pairs == finals.size
  expect counts.troubled() == finals.count(it => it.cause is not none)
  for outcome in Outcome.all {
    expect counts.with_outcome(outcome) == finals.count(it => it.outcome == outcome)
  }

  for cause in Cause.all {
    expect counts.with_cause(cause) == finals.count(it => it.cause == cause)
  }
}

test "every total matches the model" (lines: List<Line>) {
  by_pair = lines.sorted_by(line => Int(line.second)).group_by(line => (line.message, line.domain))
  finals = by_pair.map((_, attempts) => final_of(attempts))
  digest = digest_of(lines)

  expect digest.attempts == lines.size
  expect_counts(digest.total, finals)
  for (cause, counts) in digest.causes {
    expect_counts(counts, finals.filter(it => it.cause == cause))
  }

  for group in digest.providers {
    expect_counts(group.counts, finals.filter(it => it.provider == group.name))
  }

  for group in digest.customers {
    expect_counts(group.counts, finals.filter(it => it.customer == group.name))
  }

  expect digest.causes.sum(((_, counts)) => counts.pairs) == digest.total.troubled()
  expect digest.causes.is_sorted_by(((_, counts)) => -counts.pairs)
  for groups in [digest.providers, digest.customers] {
    expect groups.sum(group => group.counts.pairs) == finals.size
    expect groups.is_sorted_by(group => -group.counts.troubled())
  }

  expect digest.templates.sum(it => it.refusals) == lines.count(line => line.status != :delivered)
  for cause in Cause.all {
    templates = digest.templates.filter(it => it.verdict.cause() == cause)
    expect templates.sum(it => it.pairs) == finals.count(it => it.cause == cause)
  }
}

type Few = Int where 0 <= it <= 30
type Client = acme | birch | cobalt

// A customer's messages to one domain, of which some are refused twice and the rest delivered.
data Campaign { customer: Client, domain: Domain, reply: Reply, refused: Few, delivered: Few }
type Campaigns = List<Campaign> where it.size <= 8

fn digest_of_campaigns(campaigns: [Campaign], threshold: Percent) -> Digest {
  var intake = Intake.new(default_rules)
  for number, campaign in campaigns {
    for at in 0..campaign.refused + campaign.delivered {
      statuses: List<Status> = if at < campaign.refused {
        [:deferred, :bounced]
      } else {
        [:delivered]
      }

      for status in statuses {
        intake.add(Attempt {
          at: Moment.epoch(),
          message_id: "m{number}",
          recipient: Recipient { name: "r{at}", domain: campaign.domain.text },
          customer: campaign.customer.name,
          provider: "",
          status,
          reply: campaign.reply.text,
        })
      }
    }
  }

  intake.digest(threshold, known: none)
}

// Leaves out a customer's position, which depends on the log's order.
fn describe(problem: Problem) -> Text {
  Finding { scope, tally, others } = problem.finding
  kind = match scope {
    :one_customer(_) => "own"
    :unclear(_) => "unclear"
    else => "{scope}"
  }

  "{problem.provider} {problem.cause} {kind} {problem.customer else "-"} {tally} {others.map(it => "{it}") else "-"}"
}

test "each cause at each provider is judged on its own customers' pairs" (
  campaigns: Campaigns,
  threshold: Percent,
) {
  var expected = List<Text>()
  for provider, here in campaigns.group_by(it => copy it.domain.provider) {
    senders = Client.all.filter(
      client => here.any(it => it.customer == client and it.refused + it.delivered > 0)
    )
    for cause in Cause.all {
      tallies = senders.map(client => {
        own = here.filter(it => it.customer == client)
        Tally {
          pairs: own.sum(it => it.refused + it.delivered),
          troubled: own.sum(it => if it.reply.cause == cause { it.refused } else { 0 }),
        }
      })

      for finding in scope.findings(tallies, threshold) {
        customer: Text? = if finding.scope is :one_customer(at) | :unclear(at) {
          senders[at].name
        } else {
          none
        }

        expected.push(describe(Problem { provider, cause, customer, finding }))
      }
    }
  }

  problems = digest_of_campaigns(campaigns, threshold).problems
  expect problems.map(problem => describe(problem)).sorted() == expected.sorted()
  expect problems.is_sorted_by(problem => -problem.finding.tally.troubled)
}
