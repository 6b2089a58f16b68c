import ./sample_mail { Batch, batch, pairs_of }

// Gives each finding's subject, its customers, and whose its troubled pairs are.
fn judged(batches: [Batch], cause: Cause = :blocked_sender) -> List<(Subject, Text, Text)> {
  pairs = pairs_of(batches)
  judge(windows.split(pairs, 1)[0], cause, 10).findings.map((subject, finding) => {
    expect finding.troubled.size == finding.tally.troubled
    owners = finding.troubled.map(pair => pair.route().customer)
    (subject, digits(finding.customers.keys()), digits(owners))
  })
}

fn digits(customers: [CustomerId]) -> Text { customers.map(it => "{u32(it)}").join("") }

test "a provider-wide finding has everyone's trouble, but only the customers at the threshold" {
  expect judged([batch(1, blocked: 5), batch(2, blocked: 5), batch(3, 1, 9), batch(4, 1, 10)])
    == [(:provider, "123", "111112222234")]
}

test "a customer's finding and the pool's share no pair, and a clear customer is in neither" {
  large = [batch(1, blocked: 5), batch(2, 1, 19), batch(3, delivered: 20)]
  small = [batch(4, blocked: 4), batch(5, blocked: 1), batch(6, 1, 10)]
  expect judged(large[..] + small)
    == [(:customer(CustomerId(1)), "1", "11111"), (:pool, "45", "444456")]
}

test "too little trouble, or trouble with another cause, is no finding" {
  expect judged([batch(1, blocked: 4)]) == []
  expect judged([batch(1, blocked: 5)], cause: :slowdown) == []
}
