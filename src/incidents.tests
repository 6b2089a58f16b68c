import ./sample_mail { Batch, batch, pairs_of }

// Takes each minute's mail. An incident reads as its subject, its customers, its minutes and state.
fn incidents_in(minutes: [List<Batch>]) -> List<Text> {
  pairs = List.filled_by(minutes.size, minute => pairs_of(minutes[minute], minute)).join([])
  judged = windows.split(pairs, 1).map(window => judgments.judge(window, :blocked_sender, 10))
  by_subject(judged, 10)
    .flat_map(((subject, incidents)) => incidents.map(it => describe(subject, it)))
}

fn describe(subject: Subject, incident: Incident) -> Text {
  kind = if subject is :customer(_) { "customer" } else { "{subject}" }
  customers = incident.customers.map(it => "{u32(it)}").join(",")
  minutes = "{incident.span.start.seconds() / 60}-{incident.span.end.seconds() / 60}"
  "{kind} {customers} at {minutes} {if incident.is_over() { "over" } else { "open" }}"
}

const one_blocked: List<Batch> = [batch(1, blocked: 5)]
const two_blocked: List<Batch> = [batch(1, blocked: 5), batch(2, blocked: 5)]

fn fine(customer: u32, pairs: Int) -> List<Batch> { [batch(customer, delivered: pairs)] }

test "an incident is over at the twentieth pair, however they're spread" {
  expect incidents_in([two_blocked, fine(1, 10), [], fine(2, 9)]) == ["provider 1,2 at 0-1 open"]
  expect incidents_in([two_blocked, fine(1, 10), [], fine(2, 10)]) == ["provider 1,2 at 0-1 over"]
}

test "silence, earlier mail and other customers' mail end nothing" {
  expect incidents_in([fine(1, 99), two_blocked, [], fine(3, 99)]) == ["provider 1,2 at 1-2 open"]
}

test "a finding joins the open incident, and restarts its count" {
  expect incidents_in([one_blocked, fine(1, 19), one_blocked, fine(1, 19)])
    == ["customer 1 at 0-3 open"]
}

test "trouble after a recovery is another incident, with customers of its own" {
  others: List<Batch> = [batch(3, blocked: 5), batch(4, blocked: 5)]
  expect incidents_in([two_blocked, fine(1, 20), others, fine(1, 20)])
    == ["provider 1,2 at 0-1 over", "provider 3,4 at 2-3 open"]
}

test "a customer of an earlier finding counts toward recovery, but not in a finding's window" {
  others = fine(1, 20) + [batch(3, blocked: 5), batch(4, blocked: 5)]
  expect incidents_in([two_blocked, others]) == ["provider 1,2,3,4 at 0-2 open"]
  expect incidents_in([two_blocked, others, fine(1, 20)]) == ["provider 1,2,3,4 at 0-2 over"]
}

test "a customer's deliveries count if it's under the threshold, and none do if it isn't" {
  expect incidents_in([one_blocked, [batch(1, 1, 19)]]) == ["customer 1 at 0-1 open"]
  expect incidents_in([one_blocked, [batch(1, 1, 20)]]) == ["customer 1 at 0-1 over"]
  expect incidents_in([one_blocked, [batch(1, 4, 36)]]) == ["customer 1 at 0-1 open"]
  expect incidents_in([one_blocked, fine(1, 19), [batch(1, blocked: 4)], fine(1, 1)])
    == ["customer 1 at 0-1 over"]
}

test "a finding about another subject neither joins an incident nor holds it open" {
  expect incidents_in([two_blocked, one_blocked + fine(2, 20)])
    == ["provider 1,2 at 0-1 over", "customer 1 at 1-2 open"]
}

test "customers who take turns at trouble don't make it provider-wide" {
  expect incidents_in([one_blocked, [batch(2, blocked: 5)]])
    == ["customer 1 at 0-1 open", "customer 2 at 1-2 open"]
}

test "the pool recovers by its own customers, even once they're too large to be pooled" {
  pooled = fine(9, 20) + [batch(1, blocked: 3), batch(2, blocked: 3)] + fine(3, 2)
  expect incidents_in([pooled, fine(3, 10), fine(3, 10), fine(9, 20)]) == ["pool 1,2 at 0-1 open"]
  expect incidents_in([pooled, fine(1, 20)]) == ["pool 1,2 at 0-1 over"]
}
