// Splits pairs into windows of time, by when each was first tried.
import ./ledger { Pair }

const minutes_per_day = 1440

pub type Minutes = Int
  where it >= 1 and minutes_per_day % it == 0, "must be a positive whole number that divides 1,440"

// It includes its start, but not its end.
pub data Span { start: Moment, end: Moment }

pub data Window { span: Span, pairs: [Pair] }

// The length divides a day, so counting from 1970 is the same as counting from midnight UTC.
fn span_at(at: Moment, minutes: Minutes) -> Span {
  length = 1m * minutes
  start = at.round_down(length)
  Span { start, end: start + length }
}

// Returns the windows that have any pairs, in order.
pub fn split(pairs: [Pair], minutes: Minutes) -> List<Window> {
  require pairs.is_sorted_by(pair => pair.first_tried)

  pairs
    .chunks_by(pair => span_at(pair.first_tried, minutes))
    .map(run => Window { span: span_at(run[0].first_tried, minutes), pairs: run })
}
