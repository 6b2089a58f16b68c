// Finds whose problem each cause of trouble is, at each provider, over the whole log.
import ./causes { Cause }
import ./intake { Intake }
import ./ledger { ProviderId }
import ./scope { Percent, Tally }
import ./totals { Group }
import ./whose { Whose }

// A cause of trouble at a provider. `others` are the customers that it was compared with.
pub data Problem { provider: Text, cause: Cause, whose: Whose, tally: Tally, others: Tally? }

// The problems with the most trouble come first.
pub fn find(intake: Intake, threshold: Percent) -> List<Problem> {
  var customers_by_provider = Map<ProviderId, List<Group>>()
  for route, counts in totals.count_by(intake.ledger.pairs, pair => pair.route()) {
    customer = Group { name: intake.customer_name(route.customer), counts }
    customers_by_provider.get_or_insert(route.provider, []).push(customer)
  }

  var problems = List<Problem>()
  for provider, customers in customers_by_provider {
    for cause in Cause.all {
      problems.append(problems_at(intake.provider_name(provider), cause, customers, threshold))
    }
  }

  problems.sort_by(it => {
    (-it.tally.troubled, it.provider[..], Int(it.cause), it.whose.customer() else "")
  })

  problems
}

fn problems_at(
  provider: Str,
  cause: Cause,
  customers: [Group],
  threshold: Percent,
) -> List<Problem> {
  tallies =
    customers.map(it => Tally { pairs: it.counts.pairs, troubled: it.counts.with_cause(cause) })
  scope.findings(tallies, threshold).map(finding => {
    whose: Whose = match finding.scope {
      :provider_wide(count) => :provider_wide(count)
      :one_customer(at) => :one_customer(customers[at].name)
      :unclear(at) => :unclear(customers[at].name)
      :small_customers(count) => :small_customers(count)
    }

    Problem { provider, cause, whose, tally: finding.tally, others: finding.others }
  })
}
