// Judges one provider's pairs in one window by the rule for whose problem, and finds the customers
// and the pairs behind each finding.
import ./causes { Cause }
import ./ledger { CustomerId, Pair }
import ./scope { Percent, Scope, Tally }
import ./windows { Span, Window }

// Who a finding is about. The pool is the customers who have too few pairs to judge alone.
pub type Subject = provider | customer(CustomerId) | pool

pub data WindowFinding {
  span: Span,
  scope: Scope,
  tally: Tally,
  customers: Set<CustomerId>,    // Those of its subject who reached the threshold.
  troubled: Frozen<List<Pair>>,  // There may be millions, so its incident shares them.
}

// What one window shows of one cause.
pub data Judgment {
  tallies: Map<CustomerId, Tally>,
  got_through: Map<CustomerId, Int>,  // Leaves out the customers with no pair that did.
  findings: Map<Subject, WindowFinding>,
}

pub fn judge(window: Window, cause: Cause, threshold: Percent) -> Judgment {
  tallies = tally_by_customer(window.pairs, cause)
  findings = findings_in(window, cause, tallies, threshold)
  Judgment { tallies, got_through: count_got_through(window.pairs), findings }
}

fn count_got_through(pairs: [Pair]) -> Map<CustomerId, Int> {
  // Mail that never arrived isn't counted, and all that did arrive is.
  claim every customer: CustomerId { (result.get(customer) else 0) == arrived(customer, pairs) }

  var counts = Map<CustomerId, Int>()
  for pair in pairs {
    if pair.outcome() is :delivered | :delayed { counts.increment(pair.route().customer) }
  }

  counts
}

spec fn arrived(customer: CustomerId, pairs: [Pair]) -> Int {
  pairs.count(it => it.route().customer == customer and it.ending.status == :delivered)
}

fn tally_by_customer(pairs: [Pair], cause: Cause) -> Map<CustomerId, Tally> {
  claim every customer: CustomerId { is_tallied(result, customer, pairs, cause) }

  var tallies = Map<CustomerId, Tally>()
  for at, pair in pairs {
    invariant every customer: CustomerId { is_tallied(tallies, customer, pairs[..at], cause) }

    edit tally = tallies.get_or_insert(pair.route().customer, Tally { pairs: 0, troubled: 0 })
    tally.pairs += 1
    tally.troubled += Int(pair.cause() == cause)
  }

  tallies
}

spec fn is_tallied(
  tallies: Map<CustomerId, Tally>,
  customer: CustomerId,
  pairs: [Pair],
  cause: Cause,
) -> Bool {
  tally = tallies.get(customer) else Tally { pairs: 0, troubled: 0 }
  tally.pairs == pairs.count(it => it.route().customer == customer)
    and tally.troubled == pairs.count(it => it.route().customer == customer and it.cause() == cause)
}

fn findings_in(
  window: Window,
  cause: Cause,
  tallies: Map<CustomerId, Tally>,
  threshold: Percent,
) -> Map<Subject, WindowFinding> {
  // A provider-wide finding has at least two customers, and each of them had trouble.
  claim if result.get(:provider) is some(finding) { finding.customers.size >= 2 }
  claim every _, finding in result {
    every customer in finding.customers { is_at_threshold(customer, tallies, threshold) }
  }

  // No pair's trouble is in two findings.
  claim every subject, finding in result {
    every other_subject, other in result {
      subject == other_subject or every pair in finding.troubled { not other.troubled.has(pair) }
    }
  }

  found = scope.findings(tallies.values(), threshold)
  var findings = Map<Subject, WindowFinding>()
  if found.is_empty() { return findings }

  is_wide = found.any(finding => finding.scope is :provider_wide(_))
  customers = customers_by_subject(tallies, is_wide, threshold)
  troubled = troubled_by_subject(window.pairs, cause, tallies, is_wide, threshold)
  for finding in found {
    invariant if findings.get(:provider) is some(it) { it.customers.size >= 2 }
    invariant every _, it in findings {
      every customer in it.customers { is_at_threshold(customer, tallies, threshold) }
    }

    invariant every subject, it in findings {
      every pair in it.troubled {
        subject_of(pair.route().customer, tallies, is_wide, threshold) == subject
      }
    }

    subject = subject_named(finding.scope, tallies)
    findings[subject] = WindowFinding {
      span: window.span,
      scope: finding.scope,
      tally: finding.tally,
      customers: customers[subject],
      troubled: Frozen.of(troubled[subject]),
    }
  }

  findings
}

fn troubled_by_subject(
  pairs: [Pair],
  cause: Cause,
  tallies: Map<CustomerId, Tally>,
  is_provider_wide: Bool,
  threshold: Percent,
) -> Map<Subject, List<Pair>> {
  claim every subject, group in result {
    every pair in group {
      subject_of(pair.route().customer, tallies, is_provider_wide, threshold) == subject
    }
  }

  var groups = Map<Subject, List<Pair>>()
  for pair in pairs {
    if pair.cause() != cause { continue }
    subject = subject_of(pair.route().customer, tallies, is_provider_wide, threshold)
    groups.get_or_insert(subject, []).push(pair)
  }

  groups
}

// Leaves out the customers who are under the threshold.
fn customers_by_subject(
  tallies: Map<CustomerId, Tally>,
  is_provider_wide: Bool,
  threshold: Percent,
) -> Map<Subject, Set<CustomerId>> {
  claim every _, customers in result {
    every customer in customers { is_at_threshold(customer, tallies, threshold) }
  }

  claim if is_provider_wide {
    (result.get(:provider)?.size else 0)
      == tallies.values().count(it => scope.is_over(it, threshold))
  }

  var groups = Map<Subject, Set<CustomerId>>()
  for at in 0..tallies.size {
    invariant every _, customers in groups {
      every customer in customers {
        is_at_threshold(customer, tallies, threshold) and tallies.keys()[..at].has(customer)
      }
    }

    invariant if is_provider_wide {
      (groups.get(:provider)?.size else 0)
        == tallies.values()[..at].count(it => scope.is_over(it, threshold))
    }

    if not tallies.value_at(at).reaches(threshold) { continue }
    customer = tallies.key_at(at)
    subject = subject_of(customer, tallies, is_provider_wide, threshold)
    groups.get_or_insert(subject, Set()).add(customer)
  }

  groups
}

spec fn is_at_threshold(
  customer: CustomerId,
  tallies: Map<CustomerId, Tally>,
  threshold: Percent,
) -> Bool {
  tallies.get(customer) is some(tally) and scope.is_over(tally, threshold)
}

fn subject_named(finding_scope: Scope, tallies: Map<CustomerId, Tally>) -> Subject {
  match finding_scope {
    :provider_wide(_) => :provider
    :one_customer(at) | :unclear(at) => :customer(tallies.key_at(at))
    :small_customers(_) => :pool
  }
}

// A customer belongs to just one subject in a window, so its trouble can't be in two findings.
fn subject_of(
  customer: CustomerId,
  tallies: Map<CustomerId, Tally>,
  is_provider_wide: Bool,
  threshold: Percent,
) -> Subject {
  if is_provider_wide { return :provider }
  if tallies.get(customer)?.standing(threshold) == :too_few { :pool } else { :customer(customer) }
}
