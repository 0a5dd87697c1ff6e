import ./calendar
import ./camp { Booking, Period, Portion, Rate, Substitute, max_count }
import ./fixtures { beans, beef, chicken, dinner, dish, goods, plan_of, standard, truck, vegan }

fn open_row(item: ItemId, expires: Int = calendar.no_expiry) -> Goods {
  Goods { item, units: 0, expires, is_open: true }
}

fn instead_of(item: ItemId, substitute: ItemId, take suits: List<Size>) -> Substitute {
  Substitute { item, substitute, rate: Rate {}, suits }
}

fn quantities(plan: Plan, longest: Int) -> List<Int> {
  fill(plan, longest).deliveries.flat_map(delivery => delivery.goods.map(row => Int(row.units)))
}

test "a substitute is ordered for a meal that only a late truck would fail" {
  plan = plan_of(Camp {
    deliveries: [truck(1, [open_row(beans)]), truck(3, [open_row(beef)])],
    menu: [dish(3, beef, 7), dish(4, beef, 20)],
    substitutes: [instead_of(beef, beans, [standard])],
  })

  expect quantities(plan, 0) == [0, 27]
  expect quantities(plan, 1) == [7, 27]
  expect quantities(plan, max_count) == [27, 27]
}

test "a lack goes to the rows in the order listed, and is never passed on" {
  plan = plan_of(Camp {
    stock: [goods(beef, 4)],
    deliveries: [truck(1, [open_row(chicken, expires: each(0, 9)), open_row(beans)])],
    menu: [dish(1, beef, 10), dish(1, beef, 5, vegan)],
    substitutes: [
      instead_of(beef, chicken, [standard]),
      instead_of(beef, beans, [standard, vegan]),
      instead_of(chicken, beans, [standard]),
    ],
  })

  chicken_keeps = plan.camp.deliveries[0].goods[0].expires == 9
  expect quantities(plan, 0) == [if chicken_keeps { 10 } else { 0 }, 1]
}

test "a need that's too large for an Int is only refused if an order could reach it" {
  diets = List.filled_by(12, diet => Size(diet))
  due = each(1, 2)
  small = plan_of(Camp { stock: [goods(beans, 5)], deliveries: [truck(due, [open_row(beans)])] })
  huge = Camp {
    ..small.camp,
    diets: diets.map(diet => "{diet}"),
    bookings: diets.map(diet => Booking { first: dinner(1), last: dinner(2), diet, guests: 1 }),
    menu: [Portion { ..dish(1, beef, max_count), diets }, dish(2, beans, 3)],
    substitutes: [Substitute { ..instead_of(beef, beans, diets), rate: Rate { takes: max_count } }],
  }

  plan = Plan.new(huge, small.period)
  if due == 1 {
    expect fill(plan, 0) fails TooLarge { delivery: 0, item: 2 }
  } else {
    expect quantities(plan, 0) == [3]
  }
}
