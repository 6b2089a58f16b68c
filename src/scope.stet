// Decides whether one cause of trouble at one provider is the provider's problem or a customer's,
// by comparing the customers who send there.

pub type Percent = Int where 1 <= it <= 100

// A rate means little on fewer pairs than these.
const min_troubled_to_be_affected = 5
const min_pairs_to_be_clear = 20

// The trouble is a customer's own only if its rate is this many times that of the unaffected.
const own_trouble_factor = 3

pub data Tally { pairs: Int, troubled: Int }

pub type Standing = affected | clear | too_few

pub fn Tally.reaches(self, threshold: Percent) -> Bool {
  @troubled > 0 and @troubled * 100 >= @pairs * threshold
}

pub fn Tally.standing(self, threshold: Percent) -> Standing {
  if @reaches(threshold) {
    if @troubled >= min_troubled_to_be_affected { :affected } else { :too_few }
  } else {
    if @pairs >= min_pairs_to_be_clear { :clear } else { :too_few }
  }
}

pub fn sum(tallies: [Tally]) -> Tally {
  Tally { pairs: tallies.sum(it => it.pairs), troubled: tallies.sum(it => it.troubled) }
}

// The customers with too few pairs to judge alone, taken together.
fn pool(customers: [Tally], threshold: Percent) -> Tally {
  claim is_total_of(result, small_ones(customers, threshold))

  sum(customers.filter(it => it.standing(threshold) == :too_few))
}

// Each customer has one vote, whatever its size, so a large one can't speak for the provider. The
// pool of small ones has one vote if it's affected. If it's clear, it has as many as the clear
// customers that its pairs could make up.
fn is_provider_wide(customers: [Tally], threshold: Percent) -> Bool {
  claim result == is_shared(customers, threshold)

  small = pool(customers, threshold)
  pooled = small.standing(threshold)
  clear_in_pool = if pooled == :clear { small.pairs / min_pairs_to_be_clear } else { 0 }
  affected = customers.count(it => it.standing(threshold) == :affected)
  clear = customers.count(it => it.standing(threshold) == :clear)
  prove (pooled == :affected) == (pool_vote(customers, threshold) == 1)
  prove Int(pooled == :affected) - clear_in_pool == pool_vote(customers, threshold)
  prove affected == customers.count(it => is_affected(it, threshold))
  prove clear == customers.count(it => is_clear(it, threshold))

  customers.count(it => it.reaches(threshold)) >= 2
    and (affected >= 2 or pooled == :affected)
    and affected + Int(pooled == :affected) > clear + clear_in_pool
}

// A customer is given by its position.
pub type Scope =
  | provider_wide(customers_over_threshold: Int)
  | one_customer(Int)
  | unclear(Int)  // It's affected, but the others are too few, or too much like it, to tell why.
  | small_customers(Int)  // This many are affected as a pool, and the larger ones mostly aren't.

// `others` are the unaffected customers that `tally` was compared with.
pub data Finding { scope: Scope, tally: Tally, others: Tally? = none }

pub fn findings(customers: [Tally], threshold: Percent) -> List<Finding> {
  // One customer's trouble is never called provider-wide.
  claim if result.any(finding => finding.scope is :provider_wide(_)) {
    customers.count(it => it.troubled > 0 and it.troubled * 100 >= it.pairs * threshold) >= 2
  }

  // Nor is the trouble of a few, when the rest have none and outweigh them.
  claim if customers.all(it => is_affected(it, threshold) or (it.troubled == 0 and it.pairs >= 0))
      and customers.sum(it => weight_against_provider(it)) <= 0 {
    not result.any(finding => finding.scope is :provider_wide(_))
  }

  // Trouble that all of several customers have is never put down to one of them.
  claim if customers.size >= 2
      and customers.all(it => it.troubled >= 5 and it.troubled * 100 >= it.pairs * threshold) {
    result.size == 1 and result[0].scope is :provider_wide(_)
  }

  // No customer is blamed unless some other customer at that provider is unaffected.
  claim if result.any(finding => finding.scope is :one_customer(_)) {
    customers.any(it => it.troubled < 5 or it.troubled * 100 < it.pairs * threshold)
  }

  // Each finding has the scope and the figures that README.md's rule gives.
  claim every finding in result { finding.is_right(customers, threshold) }

  // No finding is left out or repeated.
  claim if is_shared(customers, threshold) {
    result.size == 1
  } else {
    result.count(it => it.scope is :small_customers(_)) == Int(pool_vote(customers, threshold) == 1)
      and every at, tally in customers {
        result.count(it => it.names(at)) == Int(is_affected(tally, threshold))
      }
  }

  prove if customers.all(it => is_affected(it, threshold)) {
    small_ones(customers, threshold).size == 0
      and is_shared(customers, threshold) == (customers.size >= 2)
  }

  if is_provider_wide(customers, threshold) {
    proof weights_add_up(customers, threshold)
    over_threshold = customers.count(it => it.reaches(threshold))
    return [Finding { scope: :provider_wide(over_threshold), tally: sum(customers) }]
  }

  var found = List<Finding>()
  others = sum(customers.filter(it => it.standing(threshold) != :affected))
  for at, tally in customers {
    invariant every finding in found { finding.is_right(customers, threshold) }
    invariant found.count(it => it.scope is :small_customers(_)) == 0
    invariant every other, its_tally in customers {
      found.count(it => it.names(other)) == Int(other < at and is_affected(its_tally, threshold))
    }

    if tally.standing(threshold) != :affected { continue }
    scope: Scope = if stands_out(tally, others) { :one_customer(at) } else { :unclear(at) }
    found.push(Finding { scope, tally, others })
  }

  pooled = pool(customers, threshold)
  if pooled.standing(threshold) == :affected {
    count = customers.count(it => it.standing(threshold) == :too_few)
    found.push(Finding { scope: :small_customers(count), tally: pooled })
  }

  found
}

fn stands_out(tally: Tally, others: Tally) -> Bool {
  others.pairs >= min_pairs_to_be_clear
    and tally.troubled * others.pairs >= own_trouble_factor * others.troubled * tally.pairs
}

// The claims' terms, from README.md. They share no code or constant with what they judge.
pub spec fn is_over(tally: Tally, threshold: Percent) -> Bool {
  tally.troubled > 0 and tally.troubled * 100 >= tally.pairs * threshold
}

spec fn is_affected(tally: Tally, threshold: Percent) -> Bool {
  is_over(tally, threshold) and tally.troubled >= 5
}

spec fn is_clear(tally: Tally, threshold: Percent) -> Bool {
  not is_over(tally, threshold) and tally.pairs >= 20
}

// Each untroubled pair speaks for the provider, however small its customer, but no customer weighs
// more than 20 pairs.
spec fn weight_against_provider(tally: Tally) -> Int {
  if tally.troubled > 0 { 20 } else { -min(tally.pairs, 20) }
}

proof fn weights_add_up(customers: [Tally], threshold: Percent) {
  claim if customers.all(it => is_affected(it, threshold) or (it.troubled == 0 and it.pairs >= 0)) {
    small_ones(customers, threshold).sum(it => it.troubled) == 0
      and customers.sum(it => weight_against_provider(it))
        == 20 * customers.count(it => is_affected(it, threshold))
          - 20 * customers.count(it => is_clear(it, threshold))
          - small_ones(customers, threshold).sum(it => it.pairs)
  }

  if customers.size > 0 { weights_add_up(customers[..customers.size - 1], threshold) }
}

spec fn is_total_of(total: Tally, tallies: [Tally]) -> Bool {
  total.pairs == tallies.sum(it => it.pairs) and total.troubled == tallies.sum(it => it.troubled)
}

spec fn small_ones(customers: [Tally], threshold: Percent) -> [Tally] {
  customers.filter(it => not is_affected(it, threshold) and not is_clear(it, threshold))
}

// This is 1 if the pool is affected, -1 for each 20 pairs if it's clear, and otherwise 0.
spec fn pool_vote(customers: [Tally], threshold: Percent) -> Int {
  pairs = small_ones(customers, threshold).sum(it => it.pairs)
  troubled = small_ones(customers, threshold).sum(it => it.troubled)
  if troubled > 0 and troubled * 100 >= pairs * threshold {
    Int(troubled >= 5)
  } else {
    -(max(pairs, 0) / 20)
  }
}

spec fn is_shared(customers: [Tally], threshold: Percent) -> Bool {
  affected = customers.count(it => is_affected(it, threshold))
  clear = customers.count(it => is_clear(it, threshold))
  customers.count(it => is_over(it, threshold)) >= 2
    and (affected >= 2 or pool_vote(customers, threshold) == 1)
    and affected - clear + pool_vote(customers, threshold) > 0
}

spec fn is_alone(tally: Tally, customers: [Tally], threshold: Percent) -> Bool {
  unaffected = customers.filter(it => not is_affected(it, threshold))
  pairs = unaffected.sum(it => it.pairs)
  pairs >= 20 and tally.troubled * pairs >= 3 * unaffected.sum(it => it.troubled) * tally.pairs
}

spec fn Finding.is_right(self, customers: [Tally], threshold: Percent) -> Bool {
  match @scope {
    :provider_wide(count) => is_shared(customers, threshold)
      and count == customers.count(it => is_over(it, threshold))
      and is_total_of(@tally, customers)
    :one_customer(at) | :unclear(at) => not is_shared(customers, threshold)
      and customers.get(at) == @tally
      and is_affected(@tally, threshold)
      and (@scope is :one_customer(_)) == is_alone(@tally, customers, threshold)
      and @others is some(others)
      and is_total_of(others, customers.filter(it => not is_affected(it, threshold)))
    :small_customers(count) => not is_shared(customers, threshold)
      and pool_vote(customers, threshold) == 1
      and count == small_ones(customers, threshold).size
      and is_total_of(@tally, small_ones(customers, threshold))
  }
}

spec fn Finding.names(self, customer: Int) -> Bool {
  @scope is :one_customer(at) | :unclear(at) and at == customer
}
