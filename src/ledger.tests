import ./sample_mail { recipient_of }

type Second = Int where 0 <= it <= 3

fn route_to(provider: u32) -> Route {
  Route { customer: CustomerId(0), provider: ProviderId(provider) }
}

fn event_at(second: Int, status: Status) -> Event {
  Event { at: Moment.from_seconds(second), status, route: route_to(0) }
}

fn pair_of(events: [Event]) -> Pair {
  var pair = Pair.new(events[0])
  for event in events[1..] { pair = pair.after(event) }
  pair
}

// The outcome of attempts that are a second apart.
fn outcome_of(statuses: [Status]) -> Outcome {
  pair_of(List.filled_by(statuses.size, at => event_at(at, statuses[at]))).outcome()
}

expect outcome_of([:delivered]) == :delivered
expect outcome_of([:deferred, :deferred]) == :waiting
expect outcome_of([:deferred, :deferred, :delivered]) == :delayed
expect outcome_of([:deferred, :bounced]) == :bounced
expect outcome_of([:deferred, :expired]) == :expired
expect outcome_of([:delivered, :bounced]) == :bounced
expect outcome_of([:bounced, :delivered]) == :delayed
expect outcome_of([:bounced, :deferred]) == :bounced

test "a bounce wins a tie" {
  expect pair_of([event_at(0, :delivered), event_at(0, :bounced)]).outcome() == :bounced
  expect pair_of([event_at(0, :bounced), event_at(0, :expired)]).outcome() == :bounced
}

test "a bounce is blamed, even if a deferral is logged after it" {
  bounce = event_at(1, :bounced)
  expect pair_of([event_at(0, :deferred), bounce, event_at(2, :deferred)]).refusal == bounce
}

test "an expiry is only blamed if it gives a reason, or there's nothing else" {
  deferral = event_at(0, :deferred)
  bare = event_at(1, :expired)
  explained = Event { ..bare, verdict: :classified(:blocked_sender) }
  expect pair_of([deferral, bare]).refusal == deferral
  expect pair_of([deferral, explained]).refusal == explained
  expect pair_of([bare]).refusal == bare
}

test "trouble belongs to the provider that refused" {
  delivery = Event { ..event_at(1, :delivered), route: route_to(1) }
  expect pair_of([event_at(0, :deferred), delivery]).route() == route_to(0)
  expect pair_of([delivery]).route() == route_to(1)
}

test "a pair was first tried at its earliest attempt, wherever that is in the log" {
  events = [event_at(2, :bounced), event_at(1, each(Status.all)), event_at(3, :deferred)]
  expect pair_of(events).first_tried == Moment.from_seconds(1)
}

test "a log that's read backward, or twice, has the same outcome" (
  first: (Second, Status),
  rest: List<(Second, Status)>,
) {
  events = ([first] + rest).map(((second, status)) => event_at(second, status))
  expect pair_of(events.reversed()).outcome() == pair_of(events).outcome()
  expect pair_of(events + events) == pair_of(events)
}

fn key_of(message_id: Str, address: Str) -> PairKey { pair_key(message_id, recipient_of(address)) }

expect key_of("m1", "<Ann@X.example>") == key_of("m1", "ann@x.example")
expect key_of("m1", "Ann Lee <ann@x.example>") == key_of("m1", "ann@x.example")
expect key_of("m1", `<"a<b"@x.example>`) != key_of("m1", `<"c<b"@x.example>`)
expect key_of("m1", "ann@x.example") != key_of("m1", "bob@x.example")
expect key_of("m1", "ann@x.example") != key_of("m1a", "nn@x.example")
expect key_of("1", "1a@x.example") != key_of("11", "a@x.example")
expect key_of("m1", "ann@x.example") != key_of("M1", "ann@x.example")
expect key_of("m1", "ann@x.example") != key_of("m1", "ann+news@x.example")
expect key_of("m1", "ann@x.example") != key_of("m1", "an@nx.example")

test "a message's recipients are those of its pairs" (
  pairs: List<(Text, Recipient)>,
  id: Text,
  to: Recipient,
) {
  all = Set.of(pairs + [(id, to)] + pairs.map(((_, other)) => (copy id, copy other))).keys()
  var ledger = Ledger.new()
  for (message_id, recipient) in all {
    ledger.record(pair_key(message_id, recipient), event_at(0, :delivered))
  }

  expect ledger.recipients_of([id])[id] == all.filter(it => it.0 == id).map(it => copy it.1)
}
