// Works out what each meal needs, from the bookings and the menus.
part proofs/demand

import ./calendar { Meal, Sitting }
import ./camp { Camp, Count, DietId, ItemId, Period, Portion }
import ./shelf { Use }

// How much of an item all the guests on one diet need at a meal.
pub data Need { item: ItemId, diet: DietId, units: Count }

pub data Service {
  at: Sitting,
  needs: List<Need>,  // These are in order of item and then diet, with one for each pair at most.
  unplanned: List<DietId>,  // The diets that have guests at this meal, and nothing on its menu.
}

// One diet needs more of an item at one meal than a Count holds.
pub data TooMuch { at: Sitting, item: ItemId }

// How many guests on a diet are booked for a meal.
spec fn booked(camp: Camp, at: Sitting, diet: Int) -> Int {
  camp.bookings.sum(booking => {
    is_there = not at.is_before(booking.first) and not booking.last.is_before(at)
    if booking.diet == diet and is_there { booking.guests } else { 0 }
  })
}

// How much of an item the menu gives this many guests on a diet.
spec fn portions(menu: [Portion], at: Sitting, item: Int, diet: Int, guests: Int) -> Int {
  menu.sum(portion => if portion.item == item and is_served(portion, at) {
    portion.diets.sum(listed => if listed == diet { guests * portion.units } else { 0 })
  } else {
    0
  })
}

spec fn is_planned(menu: [Portion], at: Sitting, diet: DietId) -> Bool {
  any portion in menu { is_served(portion, at) and portion.diets.has(diet) }
}

// True if the meal has just the needs that the bookings and menus give, and lists every diet that
// has guests and no menu.
spec fn Service.is_as_booked(self, camp: Camp) -> Bool {
  (every need in @needs {
    need.units == portions(camp.menu, @at, need.item, need.diet, booked(camp, @at, need.diet))
  })
    and every diet in 0..camp.diets.size {
      @unplanned.has(diet) == (booked(camp, @at, diet) > 0 and not is_planned(camp.menu, @at, diet))
        and every item: ItemId {
          (portions(camp.menu, @at, item, diet, booked(camp, @at, diet)) > 0)
            == any need in @needs { need.item == item and need.diet == diet }
        }
    }
}

// True if these are all the meals that are booked in the period, in order and each with its needs.
pub spec fn are_meals_of(all: [Service], camp: Camp, period: Period) -> Bool {
  are_strictly_by_time(all)
    and (every meal in all {
      period.has(meal.at.day) and are_by_item(meal.needs) and meal.is_as_booked(camp)
    })
    and every at: Sitting {
      if period.has(at.day) { is_listed(all, camp, at) }
    }
}

spec fn is_listed(all: [Service], camp: Camp, at: Sitting) -> Bool {
  (any meal in all { meal.at == at })
    or every diet in 0..camp.diets.size { booked(camp, at, diet) == 0 }
}

pub spec fn are_by_item(needs: [Need]) -> Bool {
  every i in 0..needs.size {
    every j in 0..i {
      (needs[j].item, needs[j].diet) < (needs[i].item, needs[i].diet)
    }
  }
}

pub spec fn are_strictly_by_time(all: [Service]) -> Bool {
  every i in 0..all.size {
    every j in 0..i { all[j].at.is_before(all[i].at) }
  }
}

pub spec fn needed(needs: [Need], item: Int) -> Int {
  needs.sum(need => if need.item == item { need.units } else { 0 })
}

// True if `uses` has just the meals that need this item, with all that each needs of it.
pub spec fn are_uses_of(uses: [Use], all: [Service], item: Int) -> Bool {
  meals = all.filter(meal => meal.needs.any(need => need.item == item))
  uses.size == meals.size and every i, meal in meals {
    uses[i].at == meal.at and uses[i].units == needed(meal.needs, item)
  }
}

// Returns each meal in the period that has guests, in order.
pub fn services(camp: Camp, period: Period) -> List<Service> {
  claim if succeeds { are_meals_of(result, camp, period) }

  // A mistyped delivery can make the period run for centuries after the last guest has gone.
  last_booked = camp.bookings.map(booking => booking.last.day).max() else return []
  var all = List<Service>()
  for day in period.first..=min(period.last, last_booked) {
    for position, meal in Meal.all {
      invariant every done in all {
        period.has(done.at.day) and are_by_item(done.needs) and done.is_as_booked(camp)
      }

      invariant are_strictly_by_time(all)
        and every done in all { 3 * done.at.day + Int(done.at.meal) < 3 * day + position }
      invariant every at: Sitting {
        if period.first <= at.day and 3 * at.day + Int(at.meal) < 3 * day + position {
          is_listed(all, camp, at)
        }
      }

      at = Sitting { day, meal }
      guests = guests_by_diet(camp, at)
      if guests.any(count => count > 0) { all.push(service(camp.menu, at, guests)) }
    }
  }

  all
}

// Returns, for each item, the meals that have it on the menu, in order.
pub fn uses_by_item(all: [Service], item_count: Size) -> List<List<Use>> {
  proved require every meal in all { are_by_item(meal.needs) }
  claim result.size == item_count
  claim every item, uses in result { are_uses_of(uses, all, item) }

  var uses = List.filled(item_count, List<Use>())
  for done, each_meal in all {
    invariant every item, listed in uses { are_uses_of(listed, all[..done], item) }

    groups = by_item(each_meal.needs)
    for at, needs in groups {
      invariant every item, listed in uses {
        if any i in 0..at { groups[i][0].item == item } {
          are_uses_of(listed, all[..done + 1], item)
        } else {
          are_uses_of(listed, all[..done], item)
        }
      }

      uses[needs[0].item].push(Use { at: each_meal.at, units: needs.sum(need => need.units) })
    }
  }

  uses
}

// Returns the needs for each item that has any.
pub fn by_item(needs: [Need]) -> List<[Need]> {
  proved require are_by_item(needs)
  claim every group in result {
    group.size > 0
      and needs.has(group[0])
      and group.sum(need => need.units) == needed(needs, group[0].item)
  }

  claim every group in result {
    are_by_item(group) and every need in group { need.item == group[0].item }
  }

  claim every i in 0..result.size {
    every j in 0..i { result[j][0].item < result[i][0].item }
  }

  claim every need in needs {
    any group in result { group[0].item == need.item }
  }

  proof runs_are_whole_items(needs)
  needs.chunks_by(need => need.item)
}

fn guests_by_diet(camp: Camp, at: Sitting) -> List<Int> {
  claim result.size == camp.diets.size
  claim every diet, count in result { count == booked(camp, at, diet) }

  var guests = List.filled(camp.diets.size, 0)
  for booking in camp.bookings {
    if not at.is_before(booking.first) and not booking.last.is_before(at) {
      guests[booking.diet] += booking.guests
    }
  }

  guests
}

fn is_served(portion: Portion, at: Sitting) -> Bool {
  portion.meal == at.meal and match portion.days {
    :daily => true
    :weekly(weekday) => weekday == calendar.weekday(at.day)
    :once(day) => day == at.day
  }
}

fn service(menu: [Portion], at: Sitting, guests: [Int]) -> Service {
  claim if succeeds { result.at == at and are_by_item(result.needs) }
  claim if succeeds {
    every need in result.needs {
      need.diet < guests.size
        and 0 < need.units
        and need.units == portions(menu, at, need.item, need.diet, guests[need.diet])
    }
  }

  claim if succeeds {
    every diet, count in guests {
      every item: ItemId {
        if portions(menu, at, item, diet, count) > 0 {
          any need in result.needs { need.item == item and need.diet == diet }
        }
      }
    }
  }

  claim if succeeds {
    every diet, count in guests {
      result.unplanned.has(diet) == (count > 0 and not is_planned(menu, at, diet))
    }
  }

  var totals = Map<(ItemId, DietId), Count>(), has_menu = List.filled(guests.size, false)
  for row, portion in menu {
    invariant every key, _ in totals { key.1 < guests.size }
    invariant every diet, count in guests {
      every item: ItemId {
        (totals.get((item, diet)) else 0) == portions(menu[..row], at, item, diet, count)
      }
    }

    invariant every diet in 0..guests.size { has_menu[diet] == is_planned(menu[..row], at, diet) }

    if not is_served(portion, at) { continue }
    for done, diet in portion.diets {
      invariant every key, _ in totals { key.1 < guests.size }
      invariant every other, count in guests {
        every item: ItemId {
          (totals.get((item, other)) else 0)
            == portions(menu[..row], at, item, other, count)
              + if portion.item == item {
                portion.diets[..done].sum(listed => if listed == other {
                  count * portion.units
                } else {
                  0
                })
              } else {
                0
              }
        }
      }

      invariant every other in 0..guests.size {
        has_menu[other] == (is_planned(menu[..row], at, other) or portion.diets[..done].has(other))
      }

      has_menu[diet] = true
      edit total = totals.get_or_insert((portion.item, diet), 0)
      total = Count.of(i128(guests[diet]) * portion.units + total)
        else fail TooMuch { at, item: portion.item }
    }
  }

  var unplanned = List<DietId>()
  for diet, count in guests {
    invariant every other: DietId {
      unplanned.has(other) == (other < diet and guests[other] > 0 and not has_menu[other])
    }

    if count > 0 and not has_menu[diet] { unplanned.push(diet) }
  }

  Service { at, needs: needs_in(totals), unplanned }
}

fn needs_in(totals: Map<(ItemId, DietId), Count>) -> List<Need> {
  claim are_by_item(result)
  claim every need in result {
    need.units > 0 and totals.get((need.item, need.diet)) == need.units
  }

  claim every key, units in totals {
    units == 0 or result.has(Need { item: key.0, diet: key.1, units })
  }

  var needs = List<Need>()
  for (item, diet), units in totals {
    invariant every i in 0..needs.size {
      every j in 0..i {
        needs[j].item != needs[i].item or needs[j].diet != needs[i].diet
      }
    }

    if units > 0 { needs.push(Need { item, diet, units }) }
  }

  needs.sort_by(need => (need.item, need.diet))
  needs
}
