import ./camp { Camp, Goods, Portion, Rate }
import ./fixtures { beans, beef, chicken, dish, goods, plan_of, standard, truck, vegan }
import ./forecast

fn rule(
  item: ItemId,
  substitute: ItemId,
  take suits: List<DietId>,
  rate: Rate = Rate {},
) -> Substitute {
  Substitute { item, substitute, rate, suits }
}

// Returns the day, the item and the amount of each shortage.
fn shortages_in(take camp: Camp) -> List<(Int, Int, Int)> {
  forecast.run(plan_of(camp)).shortages
    .map(short => (short.at.day, Int(short.item), Int(short.units)))
}

test "a substitute covers only what's missing, at its rate" {
  result = forecast.run(plan_of(Camp {
    stock: [goods(beef, 100), goods(beans, 9)],
    menu: [dish(1, beef, 600)],
    substitutes: [rule(beef, beans, [standard], Rate { replaces: 400, takes: 1 })],
  }))

  expect result.shortages == []
  expect result.swaps.map(swap => (swap.covered(), swap.units())) == [(500, 2)]
  expect result.balances.map(balance => balance.eaten) == [100, 0, 2]
}

test "a substitute that doesn't suit the guests, or has expired, doesn't count" {
  expect shortages_in(Camp {
    stock: [goods(chicken, 50, 1)],
    menu: [dish(1, beans, 10, vegan), dish(2, beans, 10)],
    substitutes: [rule(beans, chicken, [standard])],
  }) == [(1, beans, 10), (2, beans, 10)]
}

test "the real thing goes to the guests whom the substitute doesn't suit" {
  expect shortages_in(Camp {
    stock: [goods(beans, 10), goods(chicken, 10)],
    menu: [dish(1, beans, 10), dish(1, beans, 10, vegan)],
    substitutes: [rule(beans, chicken, [standard])],
  }) == []
}

test "a substitute isn't taken from this meal's menu or a later one's" {
  expect shortages_in(Camp {
    stock: [goods(chicken, each(13, 14))],
    menu: [dish(1, beef, 10), dish(each(1, 5), chicken, 13)],
    substitutes: [rule(beef, chicken, [standard])],
  }).map(short => short.1) == [beef]
}

test "a substitute may be borrowed from a later meal if a truck replaces it in time" {
  due = each(5, 6)
  expect shortages_in(Camp {
    stock: [goods(chicken, 10)],
    deliveries: [truck(due, [goods(chicken, 10)])],
    menu: [dish(1, beef, 10), dish(5, chicken, 10)],
    substitutes: [rule(beef, chicken, [standard])],
  }) == if due == 5 { [] } else { [(1, beef, 10)] }
}

test "one substitute can't cover two shortages, or stand in through another" {
  expect shortages_in(Camp {
    stock: [goods(beans, 15)],
    menu: [dish(1, beef, 10), dish(1, chicken, 10)],
    substitutes: [rule(beef, beans, [standard]), rule(chicken, beans, [standard])],
  }) == [(1, chicken, 5)]

  expect shortages_in(Camp {
    stock: [goods(beans, 15)],
    menu: [dish(1, beef, 10)],
    substitutes: [rule(beef, chicken, [standard]), rule(chicken, beans, [standard])],
  }) == [(1, beef, 10)]
}

type Few = Int where 0 <= it <= 6
type Helping = Int where 1 <= it <= 6
data Tins { in_stock: Few, rate: (Helping, Helping), suits: [Bool; 3] }

// Returns the most of these needs that any cook could meet. By the max-flow min-cut theorem, that's
// the least, over every group of diets, of the food that suits the group plus the needs outside it.
fn most_fed(needs: [Helping], fresh: Int, rows: [Tins]) -> Int {
  var most = needs.sum()
  for group in 1..(1 << needs.size) {
    var bound = fresh
    for diet, units in needs {
      if (group >> diet) % 2 == 0 { bound += units }
    }

    for tins in rows {
      if [0, 1, 2].any(diet => tins.suits[diet] and (group >> diet) % 2 == 1) {
        bound += tins.in_stock * tins.rate.0 / tins.rate.1
      }
    }

    most = min(most, bound)
  }

  most
}

// Item 0 is on the menu, and items 1 and 2 may replace it.
test "a dish feeds the earlier diets as well as any cook could, and opens no spare tin" (
  needs: [Helping; 3],
  fresh: Few,
  rows: [Tins; 2],
) {
  rules = List.filled_by(
    2,
    row => rule(
      0,
      row + 1,
      [0, 1, 2].map(diet => Size(diet)).filter(diet => rows[row].suits[diet]),
      Rate { replaces: rows[row].rate.0, takes: rows[row].rate.1 },
    ),
  )
  by_item: List<List<Substitute>> = [rules, [], []]
  uses = List.filled(3, List<Use>())
  shelves = [fresh, rows[0].in_stock, rows[1].in_stock].map(left => Shelf.new([
    shelf.Lot { left, arrives: none, expires: 1 },
  ]))
  var kitchen = Kitchen { rules: by_item, uses, shelves }
  kitchen.serve(Service {
    at: fixtures.dinner(1),
    needs: List.filled_by(3, diet => Need { item: 0, diet, units: needs[diet] }),
    unplanned: [],
  })

  fed = List.filled_by(4, count => most_fed(needs[..count], fresh, rows))
  expect kitchen.shortages.sum(short => short.units) == needs.sum() - fed[3]
  for diet, units in needs {
    expect kitchen.shortages.any(short => short.diets.has(diet))
      == (fed[diet + 1] - fed[diet] < units)
  }

  for row, tins in rows {
    covered = kitchen.swaps.filter(swap => swap.rule == rules[row]).sum(swap => swap.covered())
    opened = kitchen.shelves[row + 1].eaten
    expect (opened - 1) * tins.rate.0 < covered * tins.rate.1 <= opened * tins.rate.0
  }
}

// The sheets only allow two such rows if they suit different diets. The kitchen and its claims
// don't rely on that, so it's also given rows that share a diet.
test "two rows for the same tin each open their own" {
  second: List<DietId> = if each(false, true) { [standard, vegan] } else { [vegan] }
  tin = Rate { replaces: 400, takes: 1 }
  result = forecast.run(plan_of(Camp {
    stock: [goods(beans, 9)],
    menu: [dish(1, beef, 100), dish(1, beef, 100, vegan)],
    substitutes: [rule(beef, beans, [standard], tin), rule(beef, beans, second, tin)],
  }))

  expect result.shortages == [] and result.balances[beans].eaten == 2
}
