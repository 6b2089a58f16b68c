// Compares the digest's problems with a slow model. They share only `scope.findings`, which has a
// model of its own.
import ../causes { Cause }
import ../digest { Digest }
import ../problems { Problem }
import ../sample_mail { Customer, Domain, Reply, Row, intake_of }
import ../scope { Percent, Tally }
import ../whose { Whose }

type Few = Int where 0 <= it <= 30

// A customer's messages to one domain, of which some are refused twice and the rest delivered.
data Campaign { customer: Customer, domain: Domain, reply: Reply, refused: Few, delivered: Few }
type Campaigns = List<Campaign> where it.size <= 8

fn rows_of(campaigns: [Campaign]) -> List<Row> {
  var rows = List<Row>()
  for number, campaign in campaigns {
    for at in 0..campaign.refused + campaign.delivered {
      first = Row {
        message_id: "m{number}",
        name: "r{at}",
        domain: campaign.domain,
        customer: campaign.customer,
        status: if at < campaign.refused { :deferred } else { :delivered },
        reply: campaign.reply.text,
      }

      rows.push(first)
      if at < campaign.refused { rows.push(Row { ..first, status: :bounced }) }
    }
  }

  rows
}

fn describe(problem: Problem) -> Text {
  Problem { provider, cause, whose, tally, others } = problem
  "{provider} {cause} {whose} {tally} {others.map(it => "{it}") else "-"}"
}

test "each cause at each provider is judged on its own customers' pairs" (
  campaigns: Campaigns,
  threshold: Percent,
) {
  var expected = List<Text>()
  for provider, here in campaigns.group_by(it => copy it.domain.provider) {
    customers = Customer.all.filter(
      customer => here.any(it => it.customer == customer and it.refused + it.delivered > 0)
    )
    for cause in Cause.all {
      tallies = customers.map(customer => {
        own = here.filter(it => it.customer == customer)
        Tally {
          pairs: own.sum(it => it.refused + it.delivered),
          troubled: own.sum(it => if it.reply.cause == cause { it.refused } else { 0 }),
        }
      })

      for finding in scope.findings(tallies, threshold) {
        whose: Whose = match finding.scope {
          :provider_wide(count) => :provider_wide(count)
          :one_customer(at) => :one_customer(customers[at].name)
          :unclear(at) => :unclear(customers[at].name)
          :small_customers(count) => :small_customers(count)
        }

        problem = Problem { provider, cause, whose, tally: finding.tally, others: finding.others }
        expected.push(describe(problem))
      }
    }
  }

  problems = Digest.of(intake_of(rows_of(campaigns)), threshold, known: none).problems
  expect problems.map(problem => describe(problem)).sorted() == expected.sorted()
  expect problems.is_sorted_by(problem => -problem.tally.troubled)
}
