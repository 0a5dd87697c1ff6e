import ./camp { Portion }
import ./fixtures { beans, beef, dish, goods, plan_of, truck }

type NearbyDay = Int where -2 <= it <= 13  // Days 1 to 9 are checked.

// Each dated row is for one unit of beef, so what's eaten says how many of them were served.
test "a dated menu row is either served or counted in the last of the opening lines" (
  days: List<NearbyDay>,
  due: NearbyDay,
) {
  undated: List<Portion> = [
    Portion { ..dish(1, beans, 1), days: :daily },
    Portion { ..dish(1, beans, 1), days: :weekly(1) },
  ]
  plan = plan_of(Camp {
    stock: [goods(beef, days.size)],
    deliveries: [truck(due, [])],
    menu: days.map(day => dish(day, beef, 1)) + undated,
  })

  text = introduction(plan)
  match days.size - forecast.run(plan).balances[beef].eaten {
    0 => expect not text.contains("menu")
    1 => expect text.ends_with(".\nLeft out 1 menu row dated on other days.\n")
    count => expect text.ends_with(".\nLeft out {count} menu rows dated on other days.\n")
  }
}
