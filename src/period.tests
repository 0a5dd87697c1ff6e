import ./camp { Booking }
import ./fixtures { dinner, truck }

fn camp_with_stay(first: Day, last: Day) -> Camp {
  Camp {
    bookings: [Booking { first: dinner(first), last: dinner(last), diet: 0, guests: 1 }],
    deliveries: [truck(3, [])],
  }
}

test "the period ends with the last booking or delivery, unless its end is given" {
  expect choose(camp_with_stay(5, 8), 4, none) == Period { first: 4, last: 8 }
  expect choose(camp_with_stay(1, 2), 1, none) == Period { first: 1, last: 3 }
  expect choose(camp_with_stay(5, 8), 8, 20) == Period { first: 8, last: 20 }
}

test "a period with no guests isn't passed as safe" {
  expect choose(Camp {}, 1, 2) fails Mistake { .. }
  expect choose(camp_with_stay(5, 8), 9, none) fails Mistake { .. }
  expect choose(camp_with_stay(5, 8), 3, 4) fails Mistake { .. }
  expect choose(camp_with_stay(5, 8), 7, 6) fails Mistake { .. }
}

test "a plan of many years has to be asked for" {
  expect choose(camp_with_stay(5, 9000), 5, none) fails Mistake { .. }
  expect choose(camp_with_stay(5, 9000), 5, 9000).last == 9000
}
