import ./camp { Camp, Rate, Substitute }
import ./fixtures { beans, beef, dinner, dish, goods, plan_of, standard, truck }

fn trials_of(take camp: Camp, longest: Int) -> List<Trial> {
  plan = plan_of(camp)
  try_each(plan, forecast.run(plan), longest)
}

fn short_of_beef(days_late: Int, day: Int, units: Units, is_first: Bool) -> Setback {
  shortage = Shortage { at: dinner(day), item: beef, units, diets: [standard], spoiled: 0 }
  Setback { days_late, problem: :short(shortage, is_first) }
}

test "each failed meal is reported once, at the shortest delay that causes it" {
  trials = trials_of(
    Camp {
      stock: [goods(beef, 15)],
      deliveries: [truck(2, [goods(beef, 50)]), truck(8, [goods(beef, 5)]), truck(10, [])],
      menu: [dish(2, beef, 10), dish(3, beef, 10), dish(4, beef, 10), dish(2, beans, 1)],
    },
    each(3, 1_000_000_000),
  )
  expect trials.map(trial => trial.breaking_point()) == [2, none]
  expect trials[0].setbacks == [short_of_beef(2, 3, 5, true), short_of_beef(3, 4, 10, false)]
}

test "a meal that's already short is reported if the delay makes it worse" {
  trials =
    trials_of(Camp { deliveries: [truck(9, [goods(beef, 4)])], menu: [dish(9, beef, 10)] }, 3)
  expect trials[0].setbacks == [short_of_beef(1, 9, 10, true)]
}

test "a late truck can overfill the freezer, by missing the meal that would have made room" {
  trials = trials_of(
    Camp {
      deliveries: [truck(2, [goods(beef, 70)]), truck(4, [goods(beef, 70)])],
      menu: [dish(3, beef, 70)],
    },
    2,
  )
  overfill = Overfill { delivery: 1, at: dinner(4), store: 0, litres: 70 }
  expect trials[0].setbacks.has(Setback { days_late: 2, problem: :overfill(overfill) })
}

test "food keeps its expiry date on the road, and a substitute can save the meal" {
  trials = trials_of(
    Camp {
      stock: [goods(beans, 10)],
      deliveries: [truck(2, [goods(beef, 10, 2)])],
      menu: [dish(2, beef, 10)],
      substitutes: [Substitute { item: beef, substitute: beans, rate: Rate {}, suits: [standard] }],
    },
    3,
  )
  expect trials[0].setbacks.map(setback => setback.problem)
    == [:substituted(beef, 10), :waste(beef, 10)]
  expect trials[0].breaking_point() is none
}

test "a delivery in the far future doesn't make a check, or its delays, run on until then" {
  far_off = truck(1_000_000_000_000, [goods(beef, 5)])
  trials = trials_of(
    Camp { deliveries: [truck(9, [goods(beef, 10)]), far_off], menu: [dish(9, beef, 10)] },
    1_000_000_000,
  )
  expect trials == [Trial { delivery: 0, setbacks: [short_of_beef(1, 9, 10, true)] }]
}
