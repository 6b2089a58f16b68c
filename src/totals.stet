// Counts pairs by their outcome and by the cause of their trouble, and ranks the totals.
import ./causes { Cause }
import ./intake { Intake }
import ./ledger { Outcome, Pair, PairKey }

pub type Counts {
  pub readonly pairs: Int = 0,
  by_outcome: [Int; Outcome.all.size] = [0; Outcome.all.size],
  by_cause: [Int; Cause.all.size] = [0; Cause.all.size],
}

pub fn Counts.new() -> Counts { Counts {} }

pub fn Counts.with_outcome(self, outcome: Outcome) -> Int { @by_outcome[Int(outcome)] }

pub fn Counts.with_cause(self, cause: Cause) -> Int { @by_cause[Int(cause)] }

pub fn Counts.troubled(self) -> Int { @pairs - @with_outcome(:delivered) }

pub fn Counts.add(edit self, pair: Pair) {
  @pairs += 1
  @by_outcome[Int(pair.outcome())] += 1
  if pair.cause() is some(cause) { @by_cause[Int(cause)] += 1 }
}

// A provider or a customer.
pub data Group { name: Text, counts: Counts }

pub fn overall(intake: Intake) -> Counts {
  count_by(intake.ledger.pairs, _ => true).get(true) else Counts.new()
}

// These three put the most trouble first.
pub fn by_cause(intake: Intake) -> List<(Cause, Counts)> {
  count_by(intake.ledger.pairs, pair => pair.cause())
    .filter_map((cause, counts) => (try cause, counts))
    .sorted_by(((cause, counts)) => (-counts.pairs, Int(cause)))
}

pub fn by_provider(intake: Intake) -> List<Group> {
  groups = count_by(intake.ledger.pairs, pair => pair.route().provider)
  ranked(groups.map((id, counts) => Group { name: intake.provider_name(id), counts }))
}

pub fn by_customer(intake: Intake) -> List<Group> {
  groups = count_by(intake.ledger.pairs, pair => pair.route().customer)
  ranked(groups.map((id, counts) => Group { name: intake.customer_name(id), counts }))
}

fn ranked(take groups: List<Group>) -> List<Group> {
  groups.sort_by(group => (-group.counts.troubled(), -group.counts.pairs, group.name[..]))
  groups
}

// Totals the pairs in each group that `group_of` gives.
pub fn count_by<K: Key + Plain>(
  pairs: Map<PairKey, Pair>,
  group_of: pure fn(Pair) -> K,
) -> Map<K, Counts> {
  // Each pair is counted once, in its own group, under its own outcome and cause.
  claim result.values().sum(counts => counts.pairs) == pairs.size
  claim every group: K {
    is_count_of(result.get(group) else Counts {}, pairs.values(), group_of, group)
  }

  var groups = Map<K, Counts>()
  for at in 0..pairs.size {
    invariant groups.values().sum(counts => counts.pairs) == at
    invariant every group: K {
      is_count_of(groups.get(group) else Counts {}, pairs.values()[..at], group_of, group)
    }

    pair = pairs.value_at(at)
    groups.get_or_insert(group_of(pair), Counts {}).add(pair)
  }

  groups
}

spec fn is_count_of<K: Key + Plain>(
  counts: Counts,
  pairs: [Pair],
  group_of: pure fn(Pair) -> K,
  group: K,
) -> Bool {
  counts.pairs == pairs.count(pair => group_of(pair) == group)
    and every outcome: Outcome {
      counts.with_outcome(outcome)
        == pairs.count(pair => group_of(pair) == group and pair.outcome() == outcome)
    }
    and every cause: Cause {
      counts.with_cause(cause)
        == pairs.count(pair => group_of(pair) == group and pair.cause() == cause)
    }
}
