// Each customer is given as its troubled pairs and all its pairs.
fn scopes(customers: [(Int, Int)], threshold: Percent = 10) -> List<Scope> {
  tallies = customers.map(((troubled, pairs)) => Tally { pairs, troubled })
  findings(tallies, threshold).map(finding => finding.scope)
}

test "trouble that most customers have is provider-wide" {
  expect scopes([(30, 100), (5, 50)]) == [:provider_wide(2)]
  expect scopes([(30, 100), (30, 100), (0, 100_000)]) == [:provider_wide(2)]
}

test "a customer's trouble is its own, even if it sends most of the mail" {
  expect scopes([(1, 100), (90_000, 100_000)]) == [:one_customer(1)]
  expect scopes([(50, 100), (50, 100), (0, 20), (0, 20)]) == [:one_customer(0), :one_customer(1)]
  expect scopes([(50, 100), (0, 10), (0, 10)]) == [:one_customer(0)]
}

test "it's unclear if there's nobody to compare with, or they're nearly as bad" {
  expect scopes([(50, 100)]) == [:unclear(0)]
  expect scopes([(50, 100), (0, 19)]) == [:unclear(0)]
  expect scopes([(50, 100), (1, 1)]) == [:unclear(0)]
  expect scopes([(11, 100), (9, 100)]) == [:unclear(0)]
  expect scopes([(26, 100), (9, 100)]) == [:unclear(0)]
  expect scopes([(27, 100), (9, 100)]) == [:one_customer(0)]
}

test "small customers count together" {
  small = List.filled(5, (1, 2))
  expect scopes(small) == [:provider_wide(5)]
  expect scopes(small + [(50, 100)]) == [:provider_wide(6)]
  expect scopes(small + [(0, 100)]) == [:small_customers(5)]
  expect scopes([(4, 4), (1, 19)]) == [:small_customers(2)]
}

test "a clear pool votes against a provider-wide problem" {
  two_against_one: List<(Int, Int)> = [(50, 100), (50, 100), (0, 20)]
  expect scopes(two_against_one + [(0, 10), (0, 9)]) == [:provider_wide(2)]
  expect scopes(two_against_one + [(0, 10), (0, 10)]) == [:one_customer(0), :one_customer(1)]

  two_and_a_pool: List<(Int, Int)> = [(50, 100), (50, 100), (0, 15), (0, 15)]
  expect scopes(two_and_a_pool + [(0, 9)]) == [:provider_wide(2)]
  expect scopes(two_and_a_pool + [(0, 10)]) == [:one_customer(0), :one_customer(1)]
}

test "two stale lists among a thousand small customers aren't the provider's problem" {
  expect scopes([(5, 5), (5, 5)] + List.filled(1000, (0, 19)))
    == [:one_customer(0), :one_customer(1)]
}

test "a little trouble is no finding" {
  expect scopes([]) == []
  expect scopes([(4, 4)]) == []
  expect scopes([(99, 1000), (99, 1000)]) == []
  expect scopes([(99, 1000), (99, 1000)], threshold: 9) == [:provider_wide(2)]
}

// A slow model, which is written from README.md and shares no code with `findings` or its claims.
fn model_findings(customers: [Tally], threshold: Int) -> List<Finding> {
  var affected = List<Int>(), clear = 0, small = 0, over = 0
  var all = Tally { pairs: 0, troubled: 0 }, unaffected = all, pooled = all
  for at, tally in customers {
    add_to(edit all, tally)
    over += Int(percent_of(tally) >= threshold)
    vote = vote_of(tally, threshold)
    if vote == "affected" { affected.push(at) } else { add_to(edit unaffected, tally) }
    if vote == "clear" { clear += 1 }
    if vote == "none" {
      small += 1
      add_to(edit pooled, tally)
    }
  }

  pool_is_affected = vote_of(pooled, threshold) == "affected"
  votes_for = affected.size + Int(pool_is_affected)
  votes_against = clear + Int(vote_of(pooled, threshold) == "clear") * (pooled.pairs / 20)
  if over >= 2 and (affected.size >= 2 or pool_is_affected) and votes_for > votes_against {
    return [Finding { scope: :provider_wide(over), tally: all }]
  }

  var found = affected.map(at => {
    tally = customers[at]
    is_own = unaffected.pairs >= 20
      and tally.troubled * unaffected.pairs / tally.pairs >= 3 * unaffected.troubled
    Finding {
      scope: if is_own { :one_customer(at) } else { :unclear(at) },
      tally,
      others: unaffected,
    }
  })

  if pool_is_affected {
    found.push(Finding { scope: :small_customers(small), tally: pooled })
  }

  found
}

fn add_to(edit total: Tally, tally: Tally) {
  total.pairs += tally.pairs
  total.troubled += tally.troubled
}

fn percent_of(tally: Tally) -> Int {
  if tally.pairs == 0 { 0 } else { 100 * tally.troubled / tally.pairs }
}

fn vote_of(tally: Tally, threshold: Int) -> Str {
  is_high = percent_of(tally) >= threshold
  if is_high and tally.troubled >= 5 { return "affected" }
  if not is_high and tally.pairs >= 20 { "clear" } else { "none" }
}

// Customers on each side of each limit, as their troubled pairs and all their pairs.
const borderline: List<(Int, Int)> = [
  (0, 1),
  (1, 1),
  (4, 4),
  (0, 10),
  (0, 19),
  (1, 19),
  (0, 20),
  (2, 20),
  (5, 50),
  (5, 51),
  (15, 51),
  (900, 1000),
]

test "every mix of up to four borderline customers matches the model" {
  tallies = borderline.map(((troubled, pairs)) => Tally { pairs, troubled })
  var mixes: List<List<Tally>> = [[]]
  for _ in 0..4 {
    mixes = mixes.flat_map(mix => tallies.map(tally => mix + [tally]))
    for mix in mixes { expect findings(mix, 10) == model_findings(mix, 10) }
  }
}

type Few = Int where 0 <= it <= 40

test "any customers match the model, at any threshold" (
  sizes: List<(Few, Few)>,
  threshold: Percent,
) {
  customers = sizes.map(((troubled, fine)) => Tally { pairs: troubled + fine, troubled })
  expect findings(customers, threshold) == model_findings(customers, threshold)
}
