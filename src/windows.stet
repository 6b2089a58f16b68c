// Splits pairs into windows of time, by when each was first tried.
import ./ledger { Pair }

const minutes_per_day = 1440

pub type Minutes = Int
  where it >= 1 and minutes_per_day % it == 0, "must be a positive whole number that divides 1,440"

// It includes its start, but not its end.
pub data Span { start: Moment, end: Moment }

pub data Window { span: Span, pairs: [Pair] }

// The length divides a day, so counting from 1970 is the same as counting from midnight UTC.
fn span_at(at: Moment, minutes: Minutes) -> Span {
  spec size = minutes * 60_000_000

  // Only the ends of a Moment's range, 18,000 years away, could cut a window short.
  claim if at.micros().abs() < 1 << 58 {
    result.start <= at < result.end
      and result.end.micros() - result.start.micros() == size
      and result.start.micros().floor_mod(size) == 0
  }

  length = 1m * minutes
  start = at.round_down(length)
  Span { start, end: start + length }
}

// Returns the windows that have any pairs, in order.
pub fn split(pairs: [Pair], minutes: Minutes) -> List<Window> {
  require pairs.is_sorted_by(pair => pair.first_tried)

  // Each pair is in just one window, which is the one in which it was first tried.
  claim result.flat_map(window => window.pairs) == pairs
  claim every window in result {
    every pair in window.pairs { window.span == span_at(pair.first_tried, minutes) }
  }

  runs = pairs.chunks_by(pair => span_at(pair.first_tried, minutes))
  found = runs.map(run => Window { span: span_at(run[0].first_tried, minutes), pairs: run })
  prove identical(runs.flat_map(run => run), pairs)
  found
}
