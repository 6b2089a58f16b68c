// Each customer is given as its troubled pairs and all its pairs.
fn scopes(customers: [(Int, Int)], threshold: Percent = 10) -> List<Scope> {
  tallies = customers.map(((troubled, pairs)) => Tally { pairs, troubled })
  findings(tallies, threshold).map(finding => finding.scope)
}

test "trouble that most customers have is provider-wide" {
  expect scopes([(30, 100), (5, 50)]) == [:provider_wide(2)]
  expect scopes([(30, 100), (30, 100), (0, 100_000)]) == [:provider_wide(2)]
}

test "a customer's trouble is its own, even if it sends most of the mail" {
  expect scopes([(1, 100), (90_000, 100_000)]) == [:one_customer(1)]
  expect scopes([(50, 100), (50, 100), (0, 20), (0, 20)]) == [:one_customer(0), :one_customer(1)]
  expect scopes([(50, 100), (0, 10), (0, 10)]) == [:one_customer(0)]
}

test "it's unclear if there's nobody to compare with, or they're nearly as bad" {
  expect scopes([(50, 100)]) == [:unclear(0)]
  expect scopes([(50, 100), (0, 19)]) == [:unclear(0)]
  expect scopes([(50, 100), (1, 1)]) == [:unclear(0)]
  expect scopes([(11, 100), (9, 100)]) == [:unclear(0)]
  expect scopes([(26, 100), (9, 100)]) == [:unclear(0)]
  expect scopes([(27, 100), (9, 100)]) == [:one_customer(0)]
}

test "small customers count together" {
  small = List.filled(5, (1, 2))
  expect scopes(small) == [:provider_wide(5)]
  expect scopes(small + [(50, 100)]) == [:provider_wide(6)]
  expect scopes(small + [(0, 100)]) == [:small_customers(5)]
  expect scopes([(4, 4), (1, 19)]) == [:small_customers(2)]
}

test "a little trouble is no finding" {
  expect scopes([]) == []
  expect scopes([(4, 4)]) == []
  expect scopes([(99, 1000), (99, 1000)]) == []
  expect scopes([(99, 1000), (99, 1000)], threshold: 9) == [:provider_wide(2)]
}
