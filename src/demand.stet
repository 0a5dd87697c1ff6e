// Works out what each meal needs, from the bookings and the menus.
import ./calendar { Meal, Sitting }
import ./camp { Camp, Count, DietId, ItemId, Period, Portion }
import ./shelf { Use }

// How much of an item all the guests on one diet need at a meal.
pub data Need { item: ItemId, diet: DietId, units: Count }

pub data Service {
  at: Sitting,
  needs: List<Need>,  // These are in order of item and then diet, with one for each pair at most.
  unplanned: List<DietId>,  // The diets that have guests at this meal, and nothing on its menu.
}

// One diet needs more of an item at one meal than a Count holds.
pub data TooMuch { at: Sitting, item: ItemId }

// Returns each meal in the period that has guests, in order.
pub fn services(camp: Camp, period: Period) -> List<Service> {
  var all = List<Service>()
  for day in period.first..=period.last {
    for meal in Meal.all {
      at = Sitting { day, meal }
      guests = guests_by_diet(camp, at)
      if guests.any(count => count > 0) { all.push(service(camp.menu, at, guests)) }
    }
  }

  all
}

// Returns, for each item, the meals that have it on the menu, in order.
pub fn uses_by_item(all: [Service], item_count: Size) -> List<List<Use>> {
  var uses = List.filled(item_count, List<Use>())
  for each_meal in all {
    for needs in each_meal.needs.chunks_by(need => need.item) {
      uses[needs[0].item].push(Use { at: each_meal.at, units: needs.sum(need => need.units) })
    }
  }

  uses
}

fn guests_by_diet(camp: Camp, at: Sitting) -> List<Int> {
  var guests = List.filled(camp.diets.size, 0)
  for booking in camp.bookings {
    if not at.is_before(booking.first) and not booking.last.is_before(at) {
      guests[booking.diet] += booking.guests
    }
  }

  guests
}

fn is_served(portion: Portion, at: Sitting) -> Bool {
  portion.meal == at.meal and match portion.days {
    :daily => true
    :weekly(weekday) => weekday == calendar.weekday(at.day)
    :once(day) => day == at.day
  }
}

fn service(menu: [Portion], at: Sitting, guests: [Int]) -> Service {
  var totals = Map<(ItemId, DietId), Count>(), has_menu = List.filled(guests.size, false)
  for portion in menu {
    if not is_served(portion, at) { continue }
    for diet in portion.diets {
      has_menu[diet] = true
      edit total = totals.get_or_insert((portion.item, diet), 0)
      total = Count.of(i128(guests[diet]) * portion.units + total)
        else fail TooMuch { at, item: portion.item }
    }
  }

  var needs = List<Need>(), unplanned = List<DietId>()
  for (item, diet), units in totals {
    if units > 0 { needs.push(Need { item, diet, units }) }
  }

  needs.sort_by(need => (need.item, need.diet))
  for diet, count in guests {
    if count > 0 and not has_menu[diet] { unplanned.push(diet) }
  }

  Service { at, needs, unplanned }
}
