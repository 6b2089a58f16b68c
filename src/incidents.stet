// Finds incidents, by joining the findings of a provider's windows, and decides which are over.
import ./catalog { ShapeId, Template }
import ./causes { Cause }
import ./intake { Intake }
import ./judgments { Judgment, Subject, WindowFinding }
import ./ledger { CustomerId, ProviderId }
import ./scope { Percent, Tally }
import ./totals { Counts }
import ./whose { Whose }
import ./windows { Minutes, Span }

const pairs_to_recover = 20

// How many of an incident's pairs blame a template, which is given by its position in the digest.
pub data Blame { template: Int, pairs: Int }

pub data IncidentSummary {
  provider: Text,
  cause: Cause,
  whose: Whose,
  is_over: Bool,
  span: Span,
  tally: Tally,
  troubled: Counts,
  blamed: List<Blame>,
}

// The incidents with the most trouble come first.
pub fn find(
  intake: Intake,
  minutes: Minutes,
  threshold: Percent,
  templates: [Template],
) -> List<IncidentSummary> {
  template_of = positions_by_shape(templates)
  var summaries = List<IncidentSummary>()
  for provider, positions in positions_by_provider(intake) {
    var pairs = positions.map(position => intake.ledger.pairs.value_at(position))
    pairs.sort_by(pair => pair.first_tried)
    by_window = windows.split(pairs, minutes)
    for cause in Cause.all {
      judged = by_window.map(window => judgments.judge(window, cause, threshold))
      for (subject, found) in by_subject(judged, threshold) {
        for incident in found {
          summaries.push(summarize(intake, provider, cause, subject, incident, template_of))
        }
      }
    }
  }

  summaries.sort_by(it => {
    (-it.tally.troubled, it.span.start, it.provider[..], Int(it.cause), rank(it.whose))
  })

  summaries
}

// With these, only one provider's pairs have to be copied at a time.
fn positions_by_provider(intake: Intake) -> Map<ProviderId, List<Int>> {
  List
    .filled_by(intake.ledger.pairs.size, position => position)
    .group_by(position => intake.ledger.pairs.value_at(position).route().provider)
}

fn positions_by_shape(templates: [Template]) -> Map<ShapeId, Int> {
  var positions = Map<ShapeId, Int>()
  for position, template in templates {
    for shape in template.shapes { positions[shape] = position }
  }

  positions
}

fn summarize(
  intake: Intake,
  provider: ProviderId,
  cause: Cause,
  subject: Subject,
  incident: Incident,
  template_of: Map<ShapeId, Int>,
) -> IncidentSummary {
  var troubled = Counts.new(), by_template = Map<Int, Int>()
  for finding in incident.findings {
    for pair in finding.troubled {
      troubled.add(pair)
      shape = pair.refusal?.shape else panic("a troubled pair has a refusal, with a shape")
      by_template.increment(template_of[shape])
    }
  }

  IncidentSummary {
    provider: intake.provider_name(provider),
    cause,
    whose: whose_incident(intake, subject, incident),
    is_over: incident.is_over(),
    span: incident.span,
    tally: scope.sum(incident.findings.map(finding => finding.tally)),
    troubled,
    blamed: by_template
      .map((template, pairs) => Blame { template, pairs })
      .sorted_by(blame => (-blame.pairs, blame.template)),
  }
}

// It's one customer's if any of its findings said so.
fn whose_incident(intake: Intake, subject: Subject, incident: Incident) -> Whose {
  match subject {
    :provider => :provider_wide(incident.customers.size)
    :customer(customer) => {
      name = intake.customer_name(customer)
      stood_out = incident.findings.any(finding => finding.scope is :one_customer(_))
      if stood_out { :one_customer(name) } else { :unclear(name) }
    }
    :pool => :small_customers(incident.customers.size)
  }
}

fn rank(whose: Whose) -> (Int, Str) {
  match whose {
    :provider_wide(_) => (0, "")
    :one_customer(name) | :unclear(name) => (1, name)
    :small_customers(_) => (2, "")
  }
}

// One subject's findings for one cause at one provider, up to its recovery.
type Incident {
  findings: List<WindowFinding>,
  span: Span,
  customers: Set<CustomerId>,
  recovered: Int = 0,  // The pairs since its last finding that count toward its recovery.
}

fn Incident.is_over(self) -> Bool { @recovered >= pairs_to_recover }

fn Incident.new(finding: WindowFinding) -> Incident {
  Incident { findings: [finding], span: finding.span, customers: finding.customers }
}

fn Incident.join(edit self, finding: WindowFinding) {
  @findings.push(finding)
  @span.end = finding.span.end
  @customers.add_all(finding.customers)
  @recovered = 0
}

fn Incident.count_recovery(edit self, customer: CustomerId, mail: Mail, threshold: Percent) {
  if @customers.has(customer) and not mail.tally.reaches(threshold) {
    @recovered += mail.got_through
  }
}

// A finding about a subject, or a customer's mail in a window that has no such finding.
type Observation = finding(WindowFinding) | mail(CustomerId, Mail)
data Mail { tally: Tally, got_through: Size }

// Returns each subject's incidents. The judgments are in the order of their windows.
fn by_subject(judgments: [Judgment], threshold: Percent) -> List<(Subject, List<Incident>)> {
  histories(judgments).map((subject, history) => (subject, follow(history, threshold)))
}

// A subject's history starts at its first finding. A customer's has only the windows in which its
// mail got through, so that open incidents cost nothing while their customers are silent.
fn histories(judgments: [Judgment]) -> Map<Subject, List<Observation>> {
  var found = Map<Subject, List<Observation>>()
  for judgment in judgments {
    for subject, finding in judgment.findings {
      found.get_or_insert(subject, []).push(:finding(finding))
    }

    for customer, got_through in judgment.got_through {
      for subject in [Subject.provider, :customer(customer), :pool] {
        if not judgment.findings.has(subject) and edit found.get(subject) is some(history) {
          history.push(:mail(customer, Mail { tally: judgment.tallies[customer], got_through }))
        }
      }
    }
  }

  found
}

fn follow(history: [Observation], threshold: Percent) -> List<Incident> {
  // Each finding is in exactly one incident.
  claim identical(result.flat_map(it => it.findings), findings_of(history))

  // An incident's customers are those of its findings.
  claim every incident in result { incident.has_own_customers() }

  // It's over just if 20 later pairs of those customers have got through.
  claim every incident in result {
    any last in 0..history.size {
      incident.ends_at(history, last)
        and incident.is_over() == (incident.recovery_in(history[last + 1..], threshold) >= 20)
    }
  }

  var incidents = List<Incident>()
  spec var lasts: [Int] = []  // Where each incident's last finding is in the history.
  for at, observation in history {
    invariant identical(incidents.flat_map(it => it.findings), findings_of(history[..at]))
    invariant every incident in incidents { incident.has_own_customers() }
    invariant lasts.size == incidents.size
    invariant every i, incident in incidents {
      0 <= lasts[i] < at and incident.ends_at(history, lasts[i])
    }

    invariant every i, incident in incidents {
      shown = incident.recovery_in(history[lasts[i] + 1..at], threshold)
      if incident.is_over() {
        shown >= 20
      } else {
        shown == incident.recovered and i == incidents.size - 1
      }
    }

    if edit incidents.last() is some(latest) and not latest.is_over() {
      match observation {
        :finding(finding) => {
          latest.join(finding)
          spec lasts = lasts[..lasts.size - 1] + [at]
        }
        :mail(customer, mail) => latest.count_recovery(customer, mail, threshold)
      }
    } else if observation is :finding(finding) {
      incidents.push(Incident.new(finding))
      spec lasts = lasts + [at]
    }
  }

  incidents
}

spec fn findings_of(history: [Observation]) -> [WindowFinding] {
  history.flat_map(it => if it is :finding(finding) { [finding] } else { [] })
}

spec fn Incident.has_own_customers(self) -> Bool {
  every customer: CustomerId {
    @customers.has(customer) == @findings.any(finding => finding.customers.has(customer))
  }
}

spec fn Incident.ends_at(self, history: [Observation], at: Int) -> Bool {
  history.get(at) is some(:finding(finding)) and identical(@findings.last(), some(finding))
}

spec fn Incident.recovery_in(self, later: [Observation], threshold: Percent) -> Int {
  later.sum(it => recovered_pairs(it, @customers, threshold))
}

spec fn recovered_pairs(
  observation: Observation,
  customers: Set<CustomerId>,
  threshold: Percent,
) -> Int {
  :mail(customer, Mail { tally, got_through }) = observation else return 0
  is_under = tally.troubled <= 0 or tally.troubled * 100 < tally.pairs * threshold
  if customers.has(customer) and is_under { got_through } else { 0 }
}
