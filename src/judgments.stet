// Judges one provider's pairs in one window by the rule for whose problem, and finds the customers
// and the pairs behind each finding.
import ./causes { Cause }
import ./ledger { CustomerId, Pair }
import ./scope { Percent, Scope, Tally }
import ./windows { Span, Window }

// Who a finding is about. The pool is the customers who have too few pairs to judge alone.
pub type Subject = provider | customer(CustomerId) | pool

pub data WindowFinding {
  span: Span,
  scope: Scope,
  tally: Tally,
  customers: Set<CustomerId>,    // Those of its subject who reached the threshold.
  troubled: Frozen<List<Pair>>,  // There may be millions, so its incident shares them.
}

// What one window shows of one cause.
pub data Judgment {
  span: Span,
  tallies: Map<CustomerId, Tally>,
  findings: Map<Subject, WindowFinding>,
}

pub fn judge(window: Window, cause: Cause, threshold: Percent) -> Judgment {
  tallies = tally_by_customer(window.pairs, cause)
  Judgment { span: window.span, findings: findings_in(window, cause, tallies, threshold), tallies }
}

fn tally_by_customer(pairs: [Pair], cause: Cause) -> Map<CustomerId, Tally> {
  var tallies = Map<CustomerId, Tally>()
  for pair in pairs {
    edit tally = tallies.get_or_insert(pair.route().customer, Tally { pairs: 0, troubled: 0 })
    tally.pairs += 1
    tally.troubled += Int(pair.cause() == cause)
  }

  tallies
}

fn findings_in(
  window: Window,
  cause: Cause,
  tallies: Map<CustomerId, Tally>,
  threshold: Percent,
) -> Map<Subject, WindowFinding> {
  found = scope.findings(tallies.values(), threshold)
  if found.is_empty() { return Map() }

  is_wide = found.any(finding => finding.scope is :provider_wide(_))
  customers = tallies.keys()
    .filter(customer => tallies[customer].reaches(threshold))
    .group_by(customer => subject_of(customer, tallies, is_wide, threshold))
  troubled = window.pairs
    .filter(pair => pair.cause() == cause)
    .group_by(pair => subject_of(pair.route().customer, tallies, is_wide, threshold))

  Map.of(found, finding => {
    subject = subject_named(finding.scope, tallies)
    (
      subject,
      WindowFinding {
        span: window.span,
        scope: finding.scope,
        tally: finding.tally,
        customers: Set.of(customers[subject]),
        troubled: Frozen.of(troubled[subject]),
      },
    )
  })
}

fn subject_named(finding_scope: Scope, tallies: Map<CustomerId, Tally>) -> Subject {
  match finding_scope {
    :provider_wide(_) => :provider
    :one_customer(at) | :unclear(at) => :customer(tallies.key_at(at))
    :small_customers(_) => :pool
  }
}

// A customer belongs to just one subject in a window, so its trouble can't be in two findings.
fn subject_of(
  customer: CustomerId,
  tallies: Map<CustomerId, Tally>,
  is_provider_wide: Bool,
  threshold: Percent,
) -> Subject {
  if is_provider_wide { return :provider }
  if tallies.get(customer)?.standing(threshold) == :too_few { :pool } else { :customer(customer) }
}
