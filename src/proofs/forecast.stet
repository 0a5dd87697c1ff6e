// What's true of the kitchen partway through a forecast.
part of forecast

// True if the kitchen's records account for the first `count` meals, and no others.
spec fn has_served(kitchen: Kitchen, plan: Plan, count: Int) -> Bool {
  0 <= count <= plan.services.size
    and kitchen.rules == plan.rules
    and kitchen.uses == plan.uses
    and (count == plan.services.size or is_all_before(kitchen, plan.services[count].at))
    and uses_each_row_once(kitchen.swaps, plan)
    and (every shortage in kitchen.shortages { shortage.units > 0 })
    and every item, shelf in kitchen.shelves {
      shelf.eaten
        == plan.services[..count].sum(service => needed(service.needs, item))
          - replaced(kitchen.swaps, item)
          - short_of(kitchen.shortages, item)
          + opened(kitchen.swaps, item)
    }
}

// Until the miss, the kitchen is the on-time one. By then every earlier meal has been served.
spec fn is_on_time_until_miss(
  kitchen: Kitchen,
  plan: Plan,
  delay: Delay?,
  served: Int,
  past: [Event],
) -> Bool {
  if misses(past) == 0 {
    planned_kitchen(plan, served) == kitchen
  } else {
    every meal, service in plan.services {
      meal < served or not is_before_any_miss(plan, delay, service.at)
    }
  }
}

// So the meals that were served before the miss are the on-time ones, and stay so.
spec fn has_kept_early_meals(kitchen: Kitchen, plan: Plan, delay: Delay?, served: Int) -> Bool {
  every meal, service in plan.services {
    if meal < served and is_before_any_miss(plan, delay, service.at) {
      is_as_planned(kitchen.swaps, kitchen.shortages, plan, meal)
    }
  }
}

// The cook only knows of a delay once the delivery is missed.
spec fn known_delay(delay: Delay?, past: [Event]) -> Delay? {
  if misses(past) == 0 { none } else { delay }
}

// True if these events all come after the first `served` meals.
spec fn are_still_ahead(events: [Event], plan: Plan, served: Int) -> Bool {
  last = plan.services.get(served - 1) else return true
  every event in events { last.at.is_before(event.at) }
}

spec fn are_checked_for_space(events: [Event]) -> Bool {
  every event in events {
    event.news is not :arrives or is_checked_for_space(event.delivery)
  }
}

// True if the shelves agree with the camp's rows, given the delay that the cook knows of.
spec fn are_stocked(shelves: [Shelf], plan: Plan, known: Delay?) -> Bool {
  shelves.size == plan.camp.items.size and every item, shelf in shelves {
    shelf.opening == units_of(plan.camp.stock, item)
      and shelf.received(plan.period.last) == delivered(plan, known, item)
      and every now: Sitting { edible(shelf.lots, now) <= supplied(plan, known, item, now) }
  }
}

spec fn is_within_supply(shelves: [Shelf], plan: Plan, delay: Delay?, now: Sitting) -> Bool {
  every item, shelf in shelves { edible(shelf.lots, now) <= supplied(plan, delay, item, now) }
}

spec fn come_by(load: [Goods], arrives: Sitting?, item: Int, now: Sitting) -> Int {
  if arrives is some(first) and now.is_before(first) { 0 } else { in_date(load, item, now) }
}

spec fn come_by_day(load: [Goods], arrives: Sitting?, item: Int, day: Day) -> Int {
  if arrives is some(first) and first.day <= day { units_of(load, item) } else { 0 }
}

spec fn have_only_given(shelves: [Shelf], before: [Shelf], last_day: Day) -> Bool {
  shelves.size == before.size and every item, shelf in shelves {
    shelf.opening == before[item].opening
      and shelf.delivered == before[item].delivered
      and shelf.received(last_day) == before[item].received(last_day)
      and every now: Sitting { edible(shelf.lots, now) <= edible(before[item].lots, now) }
  }
}

spec fn are_postponed(
  shelves: [Shelf],
  before: [Shelf],
  load: [Goods],
  due: Sitting,
  until: Sitting?,
) -> Bool {
  shelves.size == before.size and every item, shelf in shelves {
    shelf.opening == before[item].opening
      and shelf.eaten == before[item].eaten
      and shelf.delivered
        == before[item].delivered - if until is none { units_of(load, item) } else { 0 }
      and (every day: Day {
        shelf.received(day)
          == before[item].received(day)
            - come_by_day(load, due, item, day)
            + come_by_day(load, until, item, day)
      })
      and every now: Sitting {
        edible(shelf.lots, now)
          == edible(before[item].lots, now)
            - come_by(load, due, item, now)
            + if until is none { 0 } else { come_by(load, until, item, now) }
      }
  }
}

spec fn from_stock(lots: [Lot]) -> Int {
  lots.sum(lot => if lot.arrives is none { lot.left } else { 0 })
}

spec fn from_trucks(lots: [Lot]) -> Int {
  lots.sum(lot => if lot.arrives is none { 0 } else { lot.left })
}

spec fn spoiled_by(lots: [Lot], day: Day) -> Int {
  lots.sum(lot => if lot.expires > day { 0 } else { lot.left })
}

spec fn have_gained(
  lots: [List<Lot>],
  before: [List<Lot>],
  load: [Goods],
  arrives: Sitting?,
) -> Bool {
  lots.size == before.size and every item, item_lots in lots {
    units = units_of(load, item)
    from_stock(item_lots) == from_stock(before[item]) + (if arrives is none { units } else { 0 })
      and from_trucks(item_lots)
        == from_trucks(before[item]) + (if arrives is none { 0 } else { units })
      and (every day: Day {
        still_to_come(item_lots, day)
          == still_to_come(before[item], day)
            + if arrives is some(first) and first.day > day { units } else { 0 }
      })
      and every now: Sitting {
        edible(item_lots, now) == edible(before[item], now) + come_by(load, arrives, item, now)
      }
  }
}

spec fn Event.is_true(self, plan: Plan, delay: Delay?) -> Bool {
  match @news {
    :arrives => arrival(plan, @delivery, delay) == @at
    :missed(until) => delay?.delivery == @delivery
      and missed_at(plan, delay) == @at
      and expected(plan, @delivery, delay) == until
  }
}

spec fn misses(events: [Event]) -> Int { events.count(event => event.news is :missed(_)) }

// While the shelves still have the on-time dates, only meals before the due date are served. So no
// meal before the next event has more than has really come.
proof fn supply_until_event(
  shelves: [Shelf],
  plan: Plan,
  delay: Delay?,
  events: [Event],
  done: Size,
) {
  require done < events.size, every event in events { event.is_true(plan, delay) }

  spec has_missed = misses(events[..done]) > 0

  require every later in events[done..] { not later.at.is_before(events[done].at) }
  require misses(events) == if missed_at(plan, delay) is none { 0 } else { 1 }
  require are_stocked(shelves, plan, known_delay(delay, events[..done]))

  claim if not has_missed and missed_at(plan, delay) is some(due) {
    not due.is_before(events[done].at)
  } by {
    // The miss is still to come, and the events are in order.
    prove any later in events[done..] { later.news is :missed(_) }
  }

  claim every service in plan.services {
    if service.at.is_before(events[done].at) { is_within_supply(shelves, plan, delay, service.at) }
  } by {
    if not has_missed { nothing_missed_yet(plan, delay, service.at) }
  }
}

proof fn one_delivery_moves(plan: Plan, late: Delay) {
  require late.delivery < plan.camp.deliveries.size

  spec ids = range_list(0, plan.camp.deliveries.size)
  claim every item: ItemId {
    delivered(plan, late, item) - brought(plan, late.delivery, late, item)
      == delivered(plan, none, item) - brought(plan, late.delivery, none, item)
  } by {
    sum_differs_at(
      ids,
      late.delivery,
      id => brought(plan, id, late, item),
      id => brought(plan, id, none, item),
    )
  }

  claim every item: ItemId {
    every now: Sitting {
      supplied(plan, late, item, now) - unloaded(plan, late.delivery, late, item, now)
        == supplied(plan, none, item, now) - unloaded(plan, late.delivery, none, item, now)
    }
  } by {
    sum_differs_at(
      ids,
      late.delivery,
      id => unloaded(plan, id, late, item, now),
      id => unloaded(plan, id, none, item, now),
    )
  }
}

proof fn no_delivery_moves(plan: Plan, delay: Delay?) {
  require missed_at(plan, delay) is none
  claim every item: ItemId { delivered(plan, delay, item) == delivered(plan, none, item) }
  claim every item: ItemId {
    every now: Sitting {
      supplied(plan, delay, item, now) == supplied(plan, none, item, now)
    }
  }

  prove every id in 0..plan.camp.deliveries.size {
    arrival(plan, id, delay) == arrival(plan, id, none)
      and expected(plan, id, delay) == expected(plan, id, none)
  }
}

proof fn nothing_missed_yet(plan: Plan, delay: Delay?, now: Sitting) {
  require is_before_any_miss(plan, delay, now)
  claim every item: ItemId {
    supplied(plan, delay, item, now) == supplied(plan, none, item, now)
  } by {
    prove every id in 0..plan.camp.deliveries.size {
      unloaded(plan, id, delay, item, now) == unloaded(plan, id, none, item, now)
    }
  }
}

spec fn is_all_before(kitchen: Kitchen, now: Sitting) -> Bool {
  (every swap in kitchen.swaps { swap.at.is_before(now) })
    and every shortage in kitchen.shortages { shortage.at.is_before(now) }
}

proof fn records_of_one_meal(after: Kitchen, before: Kitchen, now: Sitting) {
  require after.only_adds_to(before, now) and is_all_before(before, now)

  spec swaps = after.swaps[before.swaps.size..]
  claim swaps_at(after.swaps, now) == swaps
  claim every at: Sitting {
    at == now or swaps_at(after.swaps, at) == swaps_at(before.swaps, at)
  }

  claim every at: Sitting {
    at == now or shortages_at(after.shortages, at) == shortages_at(before.shortages, at)
  }

  claim every at: Sitting {
    if now.is_before(at) { is_all_before(after, at) }
  }
}

proof fn rows_are_the_camps(plan: Plan) {
  claim every rule: Substitute {
    times_listed(plan.rules, rule) <= plan.camp.substitutes.count(row => row == rule)
  }
}

// To a proof, these two are none if their code doesn't return.
fn opening_kitchen(plan: Plan) -> Kitchen? { stocked_kitchen(plan) }

fn after_serving(kitchen: Kitchen, service: Service) -> Kitchen? {
  proved require demand.are_by_item(service.needs)

  var after = copy kitchen
  after.serve(service)
  after
}

// The kitchen after the first `count` meals, if it hears of no delay.
spec fn planned_kitchen(plan: Plan, count: Int) -> Kitchen? {
  if count <= 0 { return opening_kitchen(plan) }
  after_serving(try planned_kitchen(plan, count - 1), try plan.services.get(count - 1))
}

spec fn is_before_any_miss(plan: Plan, delay: Delay?, now: Sitting) -> Bool {
  not (missed_at(plan, delay) is some(due) and not now.is_before(due))
}

spec fn is_as_planned(swaps: [Swap], shortages: [Shortage], plan: Plan, meal: Int) -> Bool {
  plan.services.get(meal) is some(service)
    and planned_kitchen(plan, meal + 1) is some(planned)
    and swaps_at(swaps, service.at) == swaps_at(planned.swaps, service.at)
    and shortages_at(shortages, service.at) == shortages_at(planned.shortages, service.at)
}

// True if serving some meals left the earlier ones' records alone, and added no surprise of its
// own.
spec fn keeps_to_plan(after: Kitchen, before: Kitchen, plan: Plan, from: Int, to: Int) -> Bool {
  was_on_plan = planned_kitchen(plan, from) == before
  (not was_on_plan or planned_kitchen(plan, to) == after) and every meal in 0..to {
    should_be = if meal < from {
      is_as_planned(before.swaps, before.shortages, plan, meal)
    } else {
      was_on_plan
    }

    not should_be or is_as_planned(after.swaps, after.shortages, plan, meal)
  }
}
