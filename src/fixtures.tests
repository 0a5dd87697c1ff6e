// A small camp for tests to build on. Its days are numbered from 1.
import ./calendar { Day, Sitting }
import ./camp {
  Booking, Camp, Count, Delivery, DietId, Goods, Item, ItemId, Period, Portion, Space, Store,
}
import ./plan { Plan }

pub const beef = 0
pub const chicken = 1
pub const beans = 2

pub const standard = 0
pub const vegan = 1

pub fn dinner(day: Day) -> Sitting { Sitting { day, meal: :dinner } }

pub fn goods(item: ItemId, units: Count, expires: Day = calendar.no_expiry) -> Goods {
  Goods { item, units, expires }
}

pub fn truck(day: Day, take load: List<Goods>) -> Delivery {
  Delivery { name: "truck", due: dinner(day), goods: load }
}

pub fn dish(day: Day, item: ItemId, units: Count, diet: DietId = standard) -> Portion {
  Portion { days: :once(day), meal: :dinner, diets: [diet], item, units }
}

// Fills in the items, and one guest on each diet for days 1 to 9. The freezer holds 100 units of
// meat.
pub fn plan_of(take camp: Camp) -> Plan {
  camp.items = ["beef", "chicken", "beans"].map(name => Item { name, unit: "g" })
  for meat in [beef, chicken] { camp.items[meat].space = Space { store: 0, each_unit: 0.5 } }
  camp.stores = [Store { name: "freezer", litres: 50 }]
  camp.diets = ["standard", "vegan"]
  camp.bookings =
    [standard, vegan].map(diet => Booking { first: dinner(1), last: dinner(9), diet, guests: 1 })
  Plan.new(camp, Period { first: 1, last: 9 }) catch _ { panic("a test's needs are small") }
}
