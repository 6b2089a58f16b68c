import time
import ./ledger { CustomerId, Event, ProviderId, Route }

fn moment(text: Str) -> Moment { time.parse(text) else panic("that's a time") }

fn span_text(at: Str, minutes: Minutes) -> Text {
  span = span_at(moment(at), minutes)
  "{span.start} {span.end}"
}

test span_text {
  "2027-01-07T09:00:00Z", 60        => "2027-01-07T09:00:00.000Z 2027-01-07T10:00:00.000Z"
  "2027-01-07T09:59:59.999999Z", 60 => "2027-01-07T09:00:00.000Z 2027-01-07T10:00:00.000Z"
  "2027-01-07T14:50:00+05:45", 30   => "2027-01-07T09:00:00.000Z 2027-01-07T09:30:00.000Z"
  "2027-01-07T23:00:00Z", 90        => "2027-01-07T22:30:00.000Z 2027-01-08T00:00:00.000Z"
  "1969-12-31T23:59:59.999999Z", 1  => "1969-12-31T23:59:00.000Z 1970-01-01T00:00:00.000Z"
}

test "windows of every length meet at midnight, on any day" {
  midnight = moment(each("0001-01-01", "1969-12-31", "2027-01-07", "9999-12-31") + "T00:00:00Z")
  for number in -1440..=2880 {
    minutes = Minutes.of(number) else continue
    expect span_at(midnight, minutes) == Span { start: midnight, end: midnight + 1m * number }
    expect span_at(midnight - 1us, minutes).end == midnight
  }
}

fn pair_at(second: Int) -> Pair {
  route = Route { customer: CustomerId(0), provider: ProviderId(0) }
  Pair.new(Event { at: Moment.from_seconds(second), status: :delivered, route })
}

test "each pair is in its own window, and empty windows are left out" {
  pairs = [0, 59, 60, 600].map(second => pair_at(second))
  expect split(pairs, 1).map(it => (it.span.start.seconds(), it.pairs.size))
    == [(0, 2), (60, 1), (600, 1)]
  expect split([], 1).is_empty()
}
