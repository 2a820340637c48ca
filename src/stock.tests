test "the stock holds 10,000 logs" {
  var stock = Stock()
  for i in 0..10_000 { stock.add_log("log{i}", "teak") }

  expect stock.add_log("more", "teak") fails Rejection { reason: :full, .. }
}
