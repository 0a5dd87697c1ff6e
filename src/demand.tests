import ./camp { Booking, MenuDays }

const monday = 4
const tuesday = 5
const week = Period { first: monday, last: monday + 6 }

fn booking(diet: DietId, guests: Count) -> Booking {
  Booking {
    first: Sitting { day: monday, meal: :dinner },
    last: Sitting { day: tuesday, meal: :dinner },
    diet,
    guests,
  }
}

fn dinner(days: MenuDays, take diets: List<DietId>, item: ItemId, units: Count) -> Portion {
  Portion { days, meal: :dinner, diets, item, units }
}

fn camp_with(take bookings: List<Booking>, take menu: List<Portion>) -> Camp {
  Camp { diets: ["standard", "vegan"], bookings, menu }
}

test "guests eat from their first meal to their last, within the period" {
  camp = camp_with([booking(0, 2)], [])
  expect services(camp, week).map(each_meal => (each_meal.at.day, each_meal.at.meal))
    == [(monday, :dinner), (tuesday, :breakfast), (tuesday, :lunch), (tuesday, :dinner)]
  expect services(camp, Period { first: monday, last: monday }).size == 1
}

test "bookings add up, and so do daily, weekly and dated portions" {
  camp = camp_with(
    [booking(0, 2), booking(0, 3), booking(1, 1)],
    [
      dinner(:once(tuesday), [0], 1, 7),
      dinner(:daily, [0, 1], 0, 100),
      dinner(:weekly(2), [1], 0, 50),
    ],
  )
  all = services(camp, week)
  expect all[0].needs
    == [Need { item: 0, diet: 0, units: 500 }, Need { item: 0, diet: 1, units: 100 }]
  expect all[3].needs == [
    Need { item: 0, diet: 0, units: 500 },
    Need { item: 0, diet: 1, units: 150 },
    Need { item: 1, diet: 0, units: 35 },
  ]
}

test "a diet with guests and no menu is noticed, unless its portion is 0" {
  bookings = [booking(0, 2), booking(1, 1)]
  expect services(camp_with(bookings, [dinner(:daily, [0], 0, 1)]), week)[0].unplanned == [1]
  expect services(camp_with(bookings, [dinner(:daily, [0, 1], 0, 0)]), week)[0].unplanned == []
}

test "a need that's too large to count is refused" {
  camp = camp_with([booking(0, 1_000_000_000)], [dinner(:daily, [0], 3, 1_000_000_000)])
  expect services(camp, week) fails TooMuch { item: 3, .. }
}
