import ./camp { Camp, Goods, Portion }
import ./fixtures { beans, beef, chicken, dish, goods, plan_of, standard, truck, vegan }
import ./forecast

fn rule(
  item: ItemId,
  substitute: ItemId,
  take suits: List<DietId>,
  rate: Rate = Rate {},
) -> Substitute {
  Substitute { item, substitute, rate, suits }
}

// Returns the day, the item and the amount of each shortage.
fn shortages_in(take camp: Camp) -> List<(Int, Int, Int)> {
  forecast.run(plan_of(camp)).shortages
    .map(short => (short.at.day, Int(short.item), Int(short.units)))
}

test "a substitute covers only what's missing, at its rate" {
  result = forecast.run(plan_of(Camp {
    stock: [goods(beef, 100), goods(beans, 9)],
    menu: [dish(1, beef, 600)],
    substitutes: [rule(beef, beans, [standard], Rate { replaces: 400, takes: 1 })],
  }))

  expect result.shortages == []
  expect result.swaps.map(swap => (swap.covered, swap.units())) == [(500, 2)]
  expect result.balances.map(balance => balance.eaten) == [100, 0, 2]
}

test "a substitute that doesn't suit the guests, or has expired, doesn't count" {
  expect shortages_in(Camp {
    stock: [goods(chicken, 50, 1)],
    menu: [dish(1, beans, 10, vegan), dish(2, beans, 10)],
    substitutes: [rule(beans, chicken, [standard])],
  }) == [(1, beans, 10), (2, beans, 10)]
}

test "the real thing goes to the guests whom the substitute doesn't suit" {
  expect shortages_in(Camp {
    stock: [goods(beans, 10), goods(chicken, 10)],
    menu: [dish(1, beans, 10), dish(1, beans, 10, vegan)],
    substitutes: [rule(beans, chicken, [standard])],
  }) == []
}

test "a substitute isn't taken from this meal's menu or a later one's" {
  expect shortages_in(Camp {
    stock: [goods(chicken, each(13, 14))],
    menu: [dish(1, beef, 10), dish(each(1, 5), chicken, 13)],
    substitutes: [rule(beef, chicken, [standard])],
  }).map(short => short.1) == [beef]
}

test "a substitute may be borrowed from a later meal if a truck replaces it in time" {
  due = each(5, 6)
  expect shortages_in(Camp {
    stock: [goods(chicken, 10)],
    deliveries: [truck(due, [goods(chicken, 10)])],
    menu: [dish(1, beef, 10), dish(5, chicken, 10)],
    substitutes: [rule(beef, chicken, [standard])],
  }) == if due == 5 { [] } else { [(1, beef, 10)] }
}

test "one substitute can't cover two shortages, or stand in through another" {
  expect shortages_in(Camp {
    stock: [goods(beans, 15)],
    menu: [dish(1, beef, 10), dish(1, chicken, 10)],
    substitutes: [rule(beef, beans, [standard]), rule(chicken, beans, [standard])],
  }) == [(1, chicken, 5)]

  expect shortages_in(Camp {
    stock: [goods(beans, 15)],
    menu: [dish(1, beef, 10)],
    substitutes: [rule(beef, chicken, [standard]), rule(chicken, beans, [standard])],
  }) == [(1, beef, 10)]
}
