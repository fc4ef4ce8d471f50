const terms = Terms { percent: 30, ceiling: 200 }

fn figures(share: Share) -> Text {
  "{share.rent} of {share.ceiling}, {share.left_to_take} to go"
}

test "a barber pays the shop's cut until the ceiling" {
  expect figures(for_chair(terms, [], 0).regular) == "0.00 of 200.00, 666.67 to go"
  expect figures(for_chair(terms, [], 500).regular) == "150.00 of 200.00, 166.67 to go"
  expect figures(for_chair(terms, [], 666.66).regular) == "199.99 of 200.00, 0.01 to go"
  expect figures(for_chair(terms, [], 666.67).regular) == "200.00 of 200.00, 0.00 to go"
  expect figures(for_chair(terms, [], 7_000_000).regular) == "200.00 of 200.00, 0.00 to go"
}

test "a guest's rent lowers the lender's ceiling, and only then their bill" {
  expect figures(for_chair(terms, [150], 300).regular) == "90.00 of 155.00, 216.67 to go"
  busy_week = for_chair(terms, [150], 900)
  expect figures(busy_week.guests[0]) == "45.00 of 200.00, 516.67 to go"
  expect figures(busy_week.regular) == "155.00 of 155.00, 0.00 to go"
}

test "guests who pass the ceiling pay in order, and the lender pays nothing" {
  chair = for_chair(terms, [500, 500, 500], 900)
  expect chair.guests.map(share => "{share.rent}") == ["150.00", "50.00", "0.00"]
  expect figures(chair.regular) == "0.00 of 0.00, 0.00 to go"
}

test "a ceiling of nothing makes a week free" {
  chair = for_chair(Terms { percent: 100, ceiling: 0 }, [80], 900)
  expect chair.guests[0].rent == 0 and chair.regular.rent == 0
}
