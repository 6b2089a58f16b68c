// Joins the findings for one cause at one provider into incidents, and decides which are over.
import ./judgments { Judgment, Subject, WindowFinding }
import ./ledger { CustomerId }
import ./scope { Percent, Tally }
import ./windows { Span }

const pairs_to_recover = 20

pub type Incident {
  pub readonly findings: List<WindowFinding>,
  pub readonly span: Span,
  pub readonly customers: Set<CustomerId>,
  recovered: Int = 0,  // The pairs since its last finding that count toward its recovery.
}

pub fn Incident.is_over(self) -> Bool { @recovered >= pairs_to_recover }

fn Incident.new(finding: WindowFinding) -> Incident {
  Incident { findings: [finding], span: finding.span, customers: finding.customers }
}

fn Incident.join(edit self, finding: WindowFinding) {
  @findings.push(finding)
  @span.end = finding.span.end
  @customers.add_all(finding.customers)
  @recovered = 0
}

fn Incident.count_recovery(edit self, customer: CustomerId, tally: Tally, threshold: Percent) {
  if @customers.has(customer) and not tally.reaches(threshold) { @recovered += tally.pairs }
}

// A finding about a subject, or a customer's mail in a window that has no such finding.
type Observation = finding(WindowFinding) | mail(CustomerId, Tally)

// Returns each subject's incidents. The judgments are in the order of their windows.
pub fn find(judgments: [Judgment], threshold: Percent) -> List<(Subject, List<Incident>)> {
  histories(judgments).map((subject, history) => (subject, follow(history, threshold)))
}

// A subject's history starts at its first finding. A customer's has only the windows in which it
// had mail, so that open incidents cost nothing while their customers are silent.
fn histories(judgments: [Judgment]) -> Map<Subject, List<Observation>> {
  var by_subject = Map<Subject, List<Observation>>()
  for judgment in judgments {
    for subject, finding in judgment.findings {
      by_subject.get_or_insert(subject, []).push(:finding(finding))
    }

    for customer, tally in judgment.tallies {
      for subject in [Subject.provider, :customer(customer), :pool] {
        if not judgment.findings.has(subject) and edit by_subject.get(subject) is some(history) {
          history.push(:mail(customer, tally))
        }
      }
    }
  }

  by_subject
}

fn follow(history: [Observation], threshold: Percent) -> List<Incident> {
  var incidents = List<Incident>()
  for observation in history {
    if edit incidents.last() is some(latest) and not latest.is_over() {
      match observation {
        :finding(finding) => latest.join(finding)
        :mail(customer, tally) => latest.count_recovery(customer, tally, threshold)
      }
    } else if observation is :finding(finding) {
      incidents.push(Incident.new(finding))
    }
  }

  incidents
}
