// What the manager tells us about the camp.
import ./calendar { Day, Meal, Sitting }
import ./shelf { Units }

// Numbers stop at a billion, so that their products and totals are exact.
pub const max_count = 1_000_000_000
pub type Count = Int where 0 <= it <= max_count
pub type PositiveCount = Count where it >= 1

pub type Litres = Decimal(6)
pub type UnitSize = Litres where 0 <= it <= 1_000_000_000

// Positions in a Camp's lists.
pub type ItemId = Size
pub type DietId = Size
pub type StoreId = Size
pub type DeliveryId = Size

pub data Camp {
  items: List<Item> = [],
  diets: List<Text> = [],
  stores: List<Store> = [],
  stock: List<Goods> = [],
  deliveries: List<Delivery> = [],  // These are in order of arrival.
  bookings: List<Booking> = [],
  menu: List<Portion> = [],
  substitutes: List<Substitute> = [],  // An item's earlier substitutes are preferred.
}

// An item has no `space` if there's always room for it, and no `pack` if any quantity can be
// ordered.
pub data Item { name: Text, unit: Text, space: Space? = none, pack: PositiveCount? = none }

pub data Space { store: StoreId, each_unit: UnitSize }

// A freezer, a fridge or any other place that can fill up. What it can't hold goes in `overflow`.
pub data Store { name: Text, litres: Count, overflow: StoreId? = none }

// An open row is an order whose quantity is ours to work out. It's 0 until then.
pub data Goods { item: ItemId, units: Count, expires: Day, is_open: Bool = false }

// `due` is the first meal that the goods can be used for.
pub data Delivery { name: Text, due: Sitting, goods: List<Goods> }

// Guests on one diet, who eat every meal from `first` to `last`.
pub data Booking { first: Sitting, last: Sitting, diet: DietId, guests: Count }

// How much of an item each guest on these diets is given.
pub data Portion { days: MenuDays, meal: Meal, diets: List<DietId>, item: ItemId, units: Count }

pub type MenuDays = daily | weekly(weekday: Int) | once(Day)

// The days that are checked, both included. The stock was counted before breakfast on the first.
pub data Period { first: Day, last: Day }

pub fn Period.has(self, day: Day) -> Bool { @first <= day <= @last }

// Returns the days whose meals have food kept back for them. Those are the days checked, and any
// more up to the last delivery. The manager can still order for a meal after that.
pub fn Camp.foreseen(self, checked: Period) -> Period {
  claim result.first == checked.first and result.last >= checked.last
  claim every delivery in @deliveries { delivery.due.day <= result.last }
  claim result.last == checked.last
    or any delivery in @deliveries { delivery.due.day == result.last }

  var days = checked
  for delivery in @deliveries { days.last = max(days.last, delivery.due.day) }
  days
}

pub data Substitute { item: ItemId, substitute: ItemId, rate: Rate, suits: List<DietId> }

// `takes` units of a substitute stand in for `replaces` units of an item.
pub data Rate { replaces: PositiveCount = 1, takes: PositiveCount = 1 }

// `cost`, for an amount of any size.
pub spec fn Rate.exact_cost(self, covered: Int) -> Int {
  (covered * @takes + @replaces - 1) / @replaces
}

// Returns the fewest whole units of the substitute that stand in for this much of the item.
pub fn Rate.cost(self, covered: Units) -> i128 {
  claim result * @replaces >= covered * @takes and (result - 1) * @replaces < covered * @takes
  claim result == @exact_cost(covered)

  (i128(covered) * @takes + @replaces - 1) / @replaces
}

// Returns how much of the item these units of the substitute stand in for, up to `most`.
pub fn Rate.covers(self, units: Units, most: Units) -> Units {
  claim result <= most and result * @takes <= units * @replaces
  claim result == most or (result + 1) * @takes > units * @replaces

  if units >= @cost(most) { most } else { Int(i128(units) * @replaces / @takes) }
}
