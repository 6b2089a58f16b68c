// Gathers attempts as they're read, and then works out all that the digest says.
import ./attempts { Attempt }
import ./catalog { Catalog, ShapeId, Template }
import ./causes { Cause }
import ./diagnosis
import ./incidents { Incident }
import ./judgments { Subject }
import ./known { Known }
import ./ledger { CustomerId, Event, Ledger, PairKey, ProviderId, Route }
import ./message_ids
import ./rules { Rules }
import ./scope { Percent, Tally }
import ./totals { Counts }
import ./whose { Whose }
import ./windows { Minutes, Span }

pub data Period { first: Moment, last: Moment }

// A provider or a customer.
pub data Group { name: Text, counts: Counts }

// A cause of trouble at a provider. `others` are the customers that it was compared with.
pub data Problem { provider: Text, cause: Cause, whose: Whose, tally: Tally, others: Tally? }

// How many of an incident's pairs blame a template, which is given by its position in the digest.
pub data Blame { template: Int, pairs: Int }

pub data IncidentSummary {
  provider: Text,
  cause: Cause,
  whose: Whose,
  is_over: Bool,
  span: Span,
  tally: Tally,
  troubled: Counts,
  blamed: List<Blame>,
}

// Each list has the most trouble first.
pub data Digest {
  attempts: Int,
  bad_rows: Int,
  period: Period?,
  total: Counts,
  causes: List<(Cause, Counts)>,
  problems: List<Problem>,
  incidents: List<IncidentSummary>?,  // This is none unless they were asked for.
  providers: List<Group>,
  customers: List<Group>,
  templates: List<Template>,
  shown_ids: Map<Text, Text>?,  // How each example's id is printed, if ids were asked for.
  has_history: Bool,            // If this is false, nothing says which templates are new.
}

// Numbers each name by when it was first seen.
type Names { seen: Map<Text, ()> = Map() }

fn Names.id(edit self, name: Str) -> u32 { u32(@seen.position_or_insert(name, ())) }

fn Names.name(self, id: u32) -> Str { @seen.key_at(id) }

pub type Intake {
  rules: Rules,
  attempts: Int = 0,
  pub readonly bad_rows: Size = 0,
  period: Period? = none,
  ledger: Ledger = Ledger.new(),
  catalog: Catalog = Catalog.new(),
  customers: Names = Names {},
  providers: Names = Names {},
}

pub fn Intake.new(take rules: Rules) -> Intake { Intake { rules } }

pub fn Intake.add_bad_rows(edit self, count: Size) { @bad_rows += count }

pub fn Intake.add(edit self, attempt: Attempt) {
  spec key = ledger.pair_key(attempt.message_id, attempt.recipient)

  // The attempt goes to its own pair, with its time, its status and its reply's verdict.
  claim any event: Event {
    stands_for(event, attempt, @rules)
      and @ledger.pairs.get(key) == (old @ledger).pair_after(key, event)
  }

  claim every other: PairKey {
    other == key or @ledger.pairs.get(other) == (old @ledger).pairs.get(other)
  }

  at = attempt.at
  @attempts += 1
  @period = Period { first: min(@period?.first else at, at), last: max(@period?.last else at, at) }

  provider = @rules.provider(attempt.provider, attempt.recipient.domain)
  route = Route {
    customer: CustomerId(@customers.id(attempt.customer)),
    provider: ProviderId(@providers.id(provider)),
  }

  var event = Event { at, status: attempt.status, route }
  if attempt.status != :delivered {
    found = diagnosis.diagnose(attempt.reply, attempt.recipient, @rules)
    event.shape = @catalog.add(found, at, attempt.message_id)
    event.verdict = found.verdict
  }

  @ledger.record(ledger.pair_key(attempt.message_id, attempt.recipient), event)
}

spec fn stands_for(event: Event, attempt: Attempt, rules: Rules) -> Bool {
  event.at == attempt.at
    and event.status == attempt.status
    and (attempt.status == :delivered
      or event.verdict == diagnosis.diagnose(attempt.reply, attempt.recipient, rules).verdict)
}

pub fn Intake.digest(
  self,
  threshold: Percent,
  known: Known?,
  window: Minutes? = none,
  with_ids: Bool = false,
) -> Digest {
  claim result.bad_rows == @bad_rows
  claim result.has_history == (known is not none)

  templates = @templates(known else Known.empty())
  Digest {
    attempts: @attempts,
    bad_rows: @bad_rows,
    period: @period,
    total: totals.count_by(@ledger.pairs, _ => true).get(true) else Counts.new(),
    causes: @ranked_causes(),
    problems: @problems(threshold),
    incidents: window.map(minutes => @incidents(minutes, threshold, templates)),
    providers: ranked(
      totals.count_by(@ledger.pairs, pair => u32(pair.route().provider)),
      @providers,
    ),
    customers: ranked(
      totals.count_by(@ledger.pairs, pair => u32(pair.route().customer)),
      @customers,
    ),
    shown_ids: if with_ids { @shown_ids(templates) } else { none },
    templates,
    has_history: known is not none,
  }
}

fn Intake.ranked_causes(self) -> List<(Cause, Counts)> {
  totals
    .count_by(@ledger.pairs, pair => pair.cause())
    .filter_map((cause, counts) => (try cause, counts))
    .sorted_by(((cause, counts)) => (-counts.pairs, Int(cause)))
}

fn Intake.problems(self, threshold: Percent) -> List<Problem> {
  var customers_by_provider = Map<ProviderId, List<Group>>()
  for route, counts in totals.count_by(@ledger.pairs, pair => pair.route()) {
    customer = Group { name: @customers.name(u32(route.customer)), counts }
    customers_by_provider.get_or_insert(route.provider, []).push(customer)
  }

  var problems = List<Problem>()
  for provider, customers in customers_by_provider {
    for cause in Cause.all {
      problems.append(problems_at(@providers.name(u32(provider)), cause, customers, threshold))
    }
  }

  problems.sort_by(it => {
    (-it.tally.troubled, it.provider[..], Int(it.cause), it.whose.customer() else "")
  })

  problems
}

fn problems_at(
  provider: Str,
  cause: Cause,
  customers: [Group],
  threshold: Percent,
) -> List<Problem> {
  tallies =
    customers.map(it => Tally { pairs: it.counts.pairs, troubled: it.counts.with_cause(cause) })
  scope.findings(tallies, threshold).map(finding => {
    whose: Whose = match finding.scope {
      :provider_wide(count) => :provider_wide(count)
      :one_customer(at) => :one_customer(customers[at].name)
      :unclear(at) => :unclear(customers[at].name)
      :small_customers(count) => :small_customers(count)
    }

    Problem { provider, cause, whose, tally: finding.tally, others: finding.others }
  })
}

fn Intake.incidents(
  self,
  minutes: Minutes,
  threshold: Percent,
  templates: [Template],
) -> List<IncidentSummary> {
  template_of = positions_by_shape(templates)
  var summaries = List<IncidentSummary>()
  for provider, positions in @positions_by_provider() {
    var pairs = positions.map(position => @ledger.pairs.value_at(position))
    pairs.sort_by(pair => pair.first_tried)
    by_window = windows.split(pairs, minutes)
    for cause in Cause.all {
      judged = by_window.map(window => judgments.judge(window, cause, threshold))
      for (subject, found) in incidents.find(judged, threshold) {
        for incident in found {
          summaries.push(@summary(provider, cause, subject, incident, template_of))
        }
      }
    }
  }

  summaries.sort_by(it => {
    (-it.tally.troubled, it.span.start, it.provider[..], Int(it.cause), rank(it.whose))
  })

  summaries
}

// With these, only one provider's pairs have to be copied at a time.
fn Intake.positions_by_provider(self) -> Map<ProviderId, List<Int>> {
  List
    .filled_by(@ledger.pairs.size, position => position)
    .group_by(position => @ledger.pairs.value_at(position).route().provider)
}

fn positions_by_shape(templates: [Template]) -> Map<ShapeId, Int> {
  var positions = Map<ShapeId, Int>()
  for position, template in templates {
    for shape in template.shapes { positions[shape] = position }
  }

  positions
}

fn Intake.summary(
  self,
  provider: ProviderId,
  cause: Cause,
  subject: Subject,
  incident: Incident,
  template_of: Map<ShapeId, Int>,
) -> IncidentSummary {
  var troubled = Counts.new(), by_template = Map<Int, Int>()
  for finding in incident.findings {
    for pair in finding.troubled {
      troubled.add(pair)
      shape = pair.refusal?.shape else panic("a troubled pair has a refusal, with a shape")
      by_template.increment(template_of[shape])
    }
  }

  IncidentSummary {
    provider: @providers.name(u32(provider)),
    cause,
    whose: @whose(subject, incident),
    is_over: incident.is_over(),
    span: incident.span,
    tally: scope.sum(incident.findings.map(finding => finding.tally)),
    troubled,
    blamed: by_template
      .map((template, pairs) => Blame { template, pairs })
      .sorted_by(blame => (-blame.pairs, blame.template)),
  }
}

// It's one customer's if any of its findings said so.
fn Intake.whose(self, subject: Subject, incident: Incident) -> Whose {
  match subject {
    :provider => :provider_wide(incident.customers.size)
    :customer(customer) => {
      name = @customers.name(u32(customer))
      stood_out = incident.findings.any(finding => finding.scope is :one_customer(_))
      if stood_out { :one_customer(name) } else { :unclear(name) }
    }
    :pool => :small_customers(incident.customers.size)
  }
}

fn rank(whose: Whose) -> (Int, Str) {
  match whose {
    :provider_wide(_) => (0, "")
    :one_customer(name) | :unclear(name) => (1, name)
    :small_customers(_) => (2, "")
  }
}

fn ranked(counts_by_id: Map<u32, Counts>, names: Names) -> List<Group> {
  counts_by_id
    .map((id, counts) => Group { name: names.name(id), counts })
    .sorted_by(group => (-group.counts.troubled(), -group.counts.pairs, group.name[..]))
}

fn Intake.templates(self, known: Known) -> List<Template> {
  var blamed = Map<ShapeId, Int>()
  for _, pair in @ledger.pairs {
    if pair.refusal?.shape is some(shape) { blamed.increment(shape) }
  }

  @catalog.templates(blamed, known)
}

// An id may name another of its message's recipients than the one who got the example's reply.
fn Intake.shown_ids(self, templates: [Template]) -> Map<Text, Text> {
  recipients = @ledger.recipients_of(templates.map(it => copy it.earliest.message_id))
  Map.of_pairs(recipients.map((id, own) => (copy id, message_ids.printable_id(id, own))))
}
