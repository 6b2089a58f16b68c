// Decides whether one cause of trouble at one provider is the provider's problem or a customer's,
// by comparing the customers who send there.

pub type Percent = Int where 1 <= it <= 100

// A rate means little on fewer pairs than these.
const min_troubled_to_be_affected = 5
const min_pairs_to_be_clear = 20

// The trouble is a customer's own only if its rate is this many times that of the unaffected.
const own_trouble_factor = 3

pub data Tally { pairs: Int, troubled: Int }

type Standing = affected | clear | too_few

fn Tally.reaches(self, threshold: Percent) -> Bool {
  @troubled > 0 and @troubled * 100 >= @pairs * threshold
}

fn Tally.standing(self, threshold: Percent) -> Standing {
  if @reaches(threshold) {
    if @troubled >= min_troubled_to_be_affected { :affected } else { :too_few }
  } else {
    if @pairs >= min_pairs_to_be_clear { :clear } else { :too_few }
  }
}

pub fn sum(tallies: [Tally]) -> Tally {
  Tally { pairs: tallies.sum(it => it.pairs), troubled: tallies.sum(it => it.troubled) }
}

// The customers with too few pairs to judge alone, taken together.
fn pool(customers: [Tally], threshold: Percent) -> Tally {
  sum(customers.filter(it => it.standing(threshold) == :too_few))
}

// Each customer has one vote, whatever its size, so a large one can't speak for the provider. The
// pool of small ones has one vote too.
fn is_provider_wide(customers: [Tally], threshold: Percent) -> Bool {
  pooled = pool(customers, threshold).standing(threshold)
  affected = customers.count(it => it.standing(threshold) == :affected)
  clear = customers.count(it => it.standing(threshold) == :clear)

  customers.count(it => it.reaches(threshold)) >= 2
    and (affected >= 2 or pooled == :affected)
    and affected + Int(pooled == :affected) > clear + Int(pooled == :clear)
}

// A customer is given by its position.
pub type Scope =
  | provider_wide(customers_over_threshold: Int)
  | one_customer(Int)
  | unclear(Int)  // It's affected, but the others are too few, or too much like it, to tell why.
  | small_customers(Int)  // This many are affected as a pool, and the larger ones mostly aren't.

// `others` are the unaffected customers that `tally` was compared with.
pub data Finding { scope: Scope, tally: Tally, others: Tally? = none }

pub fn findings(customers: [Tally], threshold: Percent) -> List<Finding> {
  // One customer's trouble is never called provider-wide.
  claim if result.any(finding => finding.scope is :provider_wide(_)) {
    customers.count(it => it.troubled > 0 and it.troubled * 100 >= it.pairs * threshold) >= 2
  }

  // Trouble that all of several customers have is never put down to one of them.
  claim if customers.size >= 2
      and customers.all(it => it.troubled >= 5 and it.troubled * 100 >= it.pairs * threshold) {
    result.size == 1 and result[0].scope is :provider_wide(_)
  }

  if is_provider_wide(customers, threshold) {
    over_threshold = customers.count(it => it.reaches(threshold))
    return [Finding { scope: :provider_wide(over_threshold), tally: sum(customers) }]
  }

  var found = List<Finding>()
  others = sum(customers.filter(it => it.standing(threshold) != :affected))
  for at, tally in customers {
    if tally.standing(threshold) != :affected { continue }
    scope: Scope = if stands_out(tally, others) { :one_customer(at) } else { :unclear(at) }
    found.push(Finding { scope, tally, others })
  }

  pooled = pool(customers, threshold)
  if pooled.standing(threshold) == :affected {
    count = customers.count(it => it.standing(threshold) == :too_few)
    found.push(Finding { scope: :small_customers(count), tally: pooled })
  }

  found
}

fn stands_out(tally: Tally, others: Tally) -> Bool {
  others.pairs >= min_pairs_to_be_clear
    and tally.troubled * others.pairs >= own_trouble_factor * others.troubled * tally.pairs
}
