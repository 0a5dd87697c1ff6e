import ./camp { Camp, Period }
import ./fixtures { beans, beef, chicken, dinner, dish, goods, plan_of, standard, truck, vegan }
import ./storage { Overfill }

test "a meal fails when the stock runs out before the truck comes" {
  forecast = run(plan_of(Camp {
    stock: [goods(beef, 15)],
    deliveries: [truck(3, [goods(beef, 12)])],
    menu: [dish(1, beef, 10), dish(2, beef, 10), dish(3, beef, 10)],
  }))

  expect forecast.shortages
    == [Shortage { at: dinner(2), item: beef, units: 5, diets: [standard], spoiled: 0 }]
  expect forecast.balances[beef].eaten == 25 and forecast.balances[beef].left == 2
}

test "a meal fails when its food has expired, which is then waste" {
  forecast = run(plan_of(Camp {
    stock: [goods(beans, 20, 2), goods(beans, 10, 2), goods(beef, 1, 9), goods(beef, 1, 10)],
    menu: [dish(2, beans, 10, vegan), dish(3, beans, 10, vegan)],
  }))

  expect forecast.shortages
    == [Shortage { at: dinner(3), item: beans, units: 10, diets: [vegan], spoiled: 20 }]
  expect forecast.waste
    == [Waste { expires: 2, item: beans, units: 20 }, Waste { expires: 9, item: beef, units: 1 }]
}

test "food that expires on the road is delivered and spoiled, once it has come" {
  forecast = run(plan_of(Camp {
    deliveries: [truck(5, [goods(beef, 10, 2)])],
    menu: [dish(4, beef, 1), dish(5, beef, 1)],
  }))

  expect forecast.shortages.map(shortage => shortage.spoiled) == [0, 10]
  expect forecast.balances[beef].delivered == 10 and forecast.balances[beef].spoiled == 10
}

test "deliveries outside the period aren't counted" {
  forecast =
    run(plan_of(Camp { deliveries: [truck(0, [goods(beef, 5)]), truck(10, [goods(beef, 5)])] }))
  expect forecast.balances[beef].delivered == 0
}

fn overfills_with(take stock: List<camp.Goods>, take load: List<camp.Goods>) -> List<Overfill> {
  menu: List<camp.Portion> = [dish(2, beef, 10), dish(3, beef, 10)]
  run(plan_of(Camp { stock, deliveries: [truck(3, load)], menu })).space.overfills
}

test "a delivery has to fit beside what's left before its first meal" {
  expect overfills_with([goods(beef, 50)], [goods(chicken, 60)]) == []
  expect overfills_with([goods(beef, 50)], [goods(chicken, 61)])
    == [Overfill { delivery: 0, at: dinner(3), store: 0, litres: 51 }]
}

test "expired food takes no space, and a full store isn't blamed on a delivery for another" {
  expect overfills_with([goods(beef, 500, 2)], [goods(chicken, 100)]) == []
  expect overfills_with([goods(beef, 500)], [goods(beans, 100)]) == []
}

test "a late truck takes no space or food from an identical one that's on time" {
  plan = plan_of(Camp {
    deliveries: [truck(3, [goods(beef, 60)]), truck(3, [goods(beef, 60)])],
    menu: [dish(3, beef, 60)],
  })

  days = each(1, 7)
  forecast = run(plan, Delay { delivery: each(0, 1), days })
  expect forecast.space.overfills == [] and forecast.shortages == []
  expect forecast.balances[beef].delivered == if days == 1 { 120 } else { 60 }
}

test "a need that's over the limit is refused as far as food is kept back, and no further" {
  due = each(4, 5)
  camp = Camp {
    ..plan_of(Camp { deliveries: [truck(due, [])] }).camp,
    menu: [dish(5, beef, 1_000_000_000), dish(5, beef, 1)],
  }

  if due == 4 {
    expect run(Plan.new(camp, Period { first: 1, last: 2 })).shortages == []
  } else {
    expect Plan.new(camp, Period { first: 1, last: 2 }) fails demand.TooMuch {
      at: dinner(5),
      item: beef,
    }
  }
}
