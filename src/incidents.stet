// Joins the findings for one cause at one provider into incidents, and decides which are over.
import ./judgments { Judgment, Subject, WindowFinding }
import ./ledger { CustomerId }
import ./scope { Percent, Tally }
import ./windows { Span }

const pairs_to_recover = 20

pub type Incident {
  pub readonly findings: List<WindowFinding>,
  pub readonly span: Span,
  pub readonly customers: Set<CustomerId>,
  recovered: Int = 0,  // The pairs since its last finding that count toward its recovery.
}

pub fn Incident.is_over(self) -> Bool { @recovered >= pairs_to_recover }

fn Incident.new(finding: WindowFinding) -> Incident {
  Incident { findings: [finding], span: finding.span, customers: finding.customers }
}

fn Incident.join(edit self, finding: WindowFinding) {
  @findings.push(finding)
  @span.end = finding.span.end
  @customers.add_all(finding.customers)
  @recovered = 0
}

fn Incident.count_recovery(edit self, customer: CustomerId, mail: Mail, threshold: Percent) {
  if @customers.has(customer) and not mail.tally.reaches(threshold) {
    @recovered += mail.got_through
  }
}

// A finding about a subject, or a customer's mail in a window that has no such finding.
type Observation = finding(WindowFinding) | mail(CustomerId, Mail)
data Mail { tally: Tally, got_through: Size }

// Returns each subject's incidents. The judgments are in the order of their windows.
pub fn find(judgments: [Judgment], threshold: Percent) -> List<(Subject, List<Incident>)> {
  histories(judgments).map((subject, history) => (subject, follow(history, threshold)))
}

// A subject's history starts at its first finding. A customer's has only the windows in which its
// mail got through, so that open incidents cost nothing while their customers are silent.
fn histories(judgments: [Judgment]) -> Map<Subject, List<Observation>> {
  var by_subject = Map<Subject, List<Observation>>()
  for judgment in judgments {
    for subject, finding in judgment.findings {
      by_subject.get_or_insert(subject, []).push(:finding(finding))
    }

    for customer, got_through in judgment.got_through {
      for subject in [Subject.provider, :customer(customer), :pool] {
        if not judgment.findings.has(subject) and edit by_subject.get(subject) is some(history) {
          history.push(:mail(customer, Mail { tally: judgment.tallies[customer], got_through }))
        }
      }
    }
  }

  by_subject
}

fn follow(history: [Observation], threshold: Percent) -> List<Incident> {
  // Each finding is in exactly one incident.
  claim identical(result.flat_map(it => it.findings), findings_of(history))

  // An incident's customers are those of its findings.
  claim every incident in result { incident.has_own_customers() }

  // It's over just if 20 later pairs of those customers have got through.
  claim every incident in result {
    any last in 0..history.size {
      incident.ends_at(history, last)
        and incident.is_over() == (incident.recovery_in(history[last + 1..], threshold) >= 20)
    }
  }

  var incidents = List<Incident>()
  spec var lasts: [Int] = []  // Where each incident's last finding is in the history.
  for at, observation in history {
    invariant identical(incidents.flat_map(it => it.findings), findings_of(history[..at]))
    invariant every incident in incidents { incident.has_own_customers() }
    invariant lasts.size == incidents.size
    invariant every i, incident in incidents {
      0 <= lasts[i] < at and incident.ends_at(history, lasts[i])
    }

    invariant every i, incident in incidents {
      shown = incident.recovery_in(history[lasts[i] + 1..at], threshold)
      if incident.is_over() {
        shown >= 20
      } else {
        shown == incident.recovered and i == incidents.size - 1
      }
    }

    if edit incidents.last() is some(latest) and not latest.is_over() {
      match observation {
        :finding(finding) => {
          latest.join(finding)
          spec lasts = lasts[..lasts.size - 1] + [at]
        }
        :mail(customer, mail) => latest.count_recovery(customer, mail, threshold)
      }
    } else if observation is :finding(finding) {
      incidents.push(Incident.new(finding))
      spec lasts = lasts + [at]
    }
  }

  incidents
}

spec fn findings_of(history: [Observation]) -> [WindowFinding] {
  history.flat_map(it => if it is :finding(finding) { [finding] } else { [] })
}

spec fn Incident.has_own_customers(self) -> Bool {
  every customer: CustomerId {
    @customers.has(customer) == @findings.any(finding => finding.customers.has(customer))
  }
}

spec fn Incident.ends_at(self, history: [Observation], at: Int) -> Bool {
  history.get(at) is some(:finding(finding)) and identical(@findings.last(), some(finding))
}

spec fn Incident.recovery_in(self, later: [Observation], threshold: Percent) -> Int {
  later.sum(it => recovered_pairs(it, @customers, threshold))
}

spec fn recovered_pairs(
  observation: Observation,
  customers: Set<CustomerId>,
  threshold: Percent,
) -> Int {
  :mail(customer, Mail { tally, got_through }) = observation else return 0
  is_under = tally.troubled <= 0 or tally.troubled * 100 < tally.pairs * threshold
  if customers.has(customer) and is_under { got_through } else { 0 }
}
