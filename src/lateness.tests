import ./fixtures { dinner, plan_of, truck }

// Days 1 to 9 are checked and have guests, and the last truck has the plan foresee day 12.
fn days_tried(due: Int, due_in: Period, longest: Int) -> List<Int> {
  plan = plan_of(Camp { deliveries: [truck(due, []), truck(12, [])] })
  delays_of(plan, 0, due_in, longest).map(delay => Int(delay.days))
}

test "delays stop at the longest, or at the first that misses every meal" {
  checked = Period { first: 1, last: 9 }
  expect days_tried(2, checked, 3) == [1, 2, 3]
  expect days_tried(8, checked, 3) == [1, 2]
  expect days_tried(2, checked, 0) == []
  expect days_tried(each(10, 11), Period { first: 1, last: 12 }, 3) == []
}

test "a delivery is only delayed if it's due in the days given" {
  expect days_tried(each(2, 6), Period { first: 3, last: 5 }, 1) == []
  expect days_tried(each(3, 5), Period { first: 3, last: 5 }, 1) == [1]
}

test "a delay moves its own delivery, and no other" {
  camp = Camp { deliveries: [truck(2, []), truck(5, [])] }
  delay = Delay { delivery: 1, days: 3 }
  expect comes_at(camp, 0, delay) == dinner(2) and comes_at(camp, 1, delay) == dinner(8)
  expect comes_at(camp, 1, none) == dinner(5)
}
