test "a price that breaks any one rule isn't safe" {
  policy = Policy { min_margin: 20, max_move: 10, endings: [49, 99] }
  cheap = Item { cost: 1, rate: 1, price: 10.49, target_margin: 40 }
  expect is_safe(cheap, policy, each(9.49, 9.99, 11.49))
  expect not is_safe(cheap, policy, each(10, 8.99, 11.99, -0.01))
  expect not is_safe(Item { ..cheap, cost: 8 }, policy, 9.99)
}
