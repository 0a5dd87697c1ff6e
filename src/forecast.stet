// Uses up the stock meal by meal, and records what goes wrong.
part proofs/forecast

import ./calendar { Day, Sitting }
import ./camp { Delivery, DeliveryId, Goods, ItemId, Substitute }
import ./demand { Service, needed }
import ./kitchen { Kitchen, Shortage, Swap, opened, replaced, short_of, times_listed, times_used }
import ./lateness { Delay }
import ./plan { Plan }
import ./shelf { Balance, Lot, Shelf, Units, edible, still_to_come }
import ./storage { Ledger }

pub data Forecast {
  shortages: List<Shortage>,  // These are in order of meal and then item.
  swaps: List<Swap>,          // So are these.
  waste: List<Waste>,         // This is in order of day and then item.
  space: Ledger,
  balances: List<Balance>,  // There's one for each item.
}

pub data Waste { expires: Day, item: ItemId, units: Units }

// What happens to a delivery, just before the meal `at`.
data Event { delivery: DeliveryId, at: Sitting, news: News }

// When a delivery is missed, the cook learns when it will come, if that's in the days foreseen.
type News = arrives | missed(until: Sitting?)

// The first meal that a delivery can be used for, if it's due in the period and comes within it.
spec fn arrival(plan: Plan, id: Int, delay: Delay?) -> Sitting? {
  due = (try plan.camp.deliveries.get(id)).due
  days_late = if delay is some(late) and late.delivery == id { late.days } else { 0 }
  if due.day < plan.period.first or due.day + days_late > plan.period.last { return none }
  Sitting { day: due.day + days_late, meal: due.meal }
}

// When the cook expects a delivery, by the end of the period, if that's in the days foreseen.
spec fn expected(plan: Plan, id: Int, delay: Delay?) -> Sitting? {
  due = (try plan.camp.deliveries.get(id)).due
  days_late = if delay is some(late) and late.delivery == id and plan.period.has(due.day) {
    late.days
  } else {
    0
  }

  if due.day < plan.foreseen.first or due.day + days_late > plan.foreseen.last { return none }
  Sitting { day: due.day + days_late, meal: due.meal }
}

// The meal at which a late delivery is missed.
spec fn missed_at(plan: Plan, delay: Delay?) -> Sitting? {
  arrival(plan, (try delay).delivery, none)
}

spec fn units_of(load: [Goods], item: Int) -> Int {
  load.sum(goods => if goods.item == item { goods.units } else { 0 })
}

spec fn brought(plan: Plan, id: Int, delay: Delay?, item: Int) -> Int {
  if arrival(plan, id, delay) is none { 0 } else { units_of(plan.camp.deliveries[id].goods, item) }
}

spec fn delivered(plan: Plan, delay: Delay?, item: Int) -> Int {
  range_list(0, plan.camp.deliveries.size).sum(id => brought(plan, id, delay, item))
}

// How much of an item in this load hasn't expired by a meal.
spec fn in_date(load: [Goods], item: Int, now: Sitting) -> Int {
  load.sum(goods => if goods.item == item and now.day <= goods.expires { goods.units } else { 0 })
}

spec fn unloaded(plan: Plan, id: Int, delay: Delay?, item: Int, now: Sitting) -> Int {
  has_come = expected(plan, id, delay) is some(first) and not now.is_before(first)
  if has_come { in_date(plan.camp.deliveries[id].goods, item, now) } else { 0 }
}

// How much of an item has really come by this meal, and hasn't expired, whether or not it's eaten.
spec fn supplied(plan: Plan, delay: Delay?, item: Int, now: Sitting) -> Int {
  in_date(plan.camp.stock, item, now)
    + range_list(0, plan.camp.deliveries.size).sum(id => unloaded(plan, id, delay, item, now))
}

spec fn wasted(waste: [Waste], item: Int) -> Int {
  waste.sum(lost => if lost.item == item { lost.units } else { 0 })
}

// True if the meals before `at` are just the first `count`.
spec fn is_next_meal(plan: Plan, count: Int, at: Sitting) -> Bool {
  every meal, service in plan.services { service.at.is_before(at) == (meal < count) }
}

// True if the ledger is as the last delivery left it, or is blank if none has come.
spec fn is_up_to_date(space: Ledger) -> Bool {
  (Ledger.unload never called and space.is_blank())
    or (last Ledger.unload(latest) returned _ and identical(latest, space))
}

spec fn is_checked_for_space(delivery: Int) -> Bool {
  any Ledger.unload(delivery: checked) returned _ { checked == delivery }
}

spec fn swaps_at(swaps: [Swap], at: Sitting) -> List<Swap> { swaps.filter(swap => swap.at == at) }

spec fn shortages_at(shortages: [Shortage], at: Sitting) -> List<Shortage> {
  shortages.filter(shortage => shortage.at == at)
}

spec fn uses_each_row_once(swaps: [Swap], plan: Plan) -> Bool {
  every at: Sitting {
    every rule: Substitute {
      times_used(swaps_at(swaps, at), rule) <= plan.camp.substitutes.count(row => row == rule)
    }
  }
}

// A late delivery never changes the substitutes or shortages of a meal before it was due.
pub proof fn delay_changes_no_earlier_meal(plan: Plan, late: Delay, meal: Size) {
  require late.delivery < plan.camp.deliveries.size and meal < plan.services.size

  spec at = plan.services[meal].at

  require at.is_before(plan.camp.deliveries[late.delivery].due)

  claim if run(plan) returns on_time and run(plan, late) returns delayed {
    swaps_at(delayed.swaps, at) == swaps_at(on_time.swaps, at)
      and shortages_at(delayed.shortages, at) == shortages_at(on_time.shortages, at)
  }
}

// The cook chooses substitutes by the dates on the shelves, so a delay mustn't reach those until
// the delivery is missed.
pub fn run(plan: Plan, delay: Delay? = none) -> Forecast {
  claim result.balances.size == plan.camp.items.size

  // What comes in is what the camp's rows say, and the waste is all that spoiled.
  claim every item, balance in result.balances {
    balance.opening == units_of(plan.camp.stock, item)
      and balance.delivered == delivered(plan, delay, item)
      and balance.spoiled == wasted(result.waste, item)
  }

  // What's eaten is what the meals need, less what was replaced or short, plus what stood in.
  claim every item, balance in result.balances {
    balance.eaten
      == plan.services.sum(service => needed(service.needs, item))
        - replaced(result.swaps, item)
        - short_of(result.shortages, item)
        + opened(result.swaps, item)
  }

  claim every shortage in result.shortages { shortage.units > 0 }

  // Each row of substitutes has one swap at most at a meal, and there are no other swaps.
  claim uses_each_row_once(result.swaps, plan)

  // Until a delivery is missed, the meals are those of a kitchen that hears of no delay.
  claim every meal, service in plan.services {
    if is_before_any_miss(plan, delay, service.at) {
      is_as_planned(result.swaps, result.shortages, plan, meal)
    }
  }

  // No meal has more to draw on than has really come and is in date, by the camp's own rows.
  claim before Kitchen.serve(cook, service) {
    every item, shelf in cook.shelves {
      edible(shelf.lots, service.at) <= supplied(plan, delay, item, service.at)
    }
  }

  // Substitutes are kept back for every meal that's foreseen, and not just for those checked.
  claim before Kitchen.serve(cook, _) { cook.uses == plan.uses }

  // Each delivery that comes is checked for space, just before its first meal.
  claim every id in 0..plan.camp.deliveries.size {
    arrival(plan, id, delay) is none or is_checked_for_space(id)
  }

  claim before Ledger.unload(_, camp, _, id, at) {
    camp == plan.camp
      and arrival(plan, id, delay) == at
      and is_next_meal(plan, Kitchen.serve.calls.size, at)
  }

  // Only those checks write in the ledger, so nothing that they find or refuse is dropped, and
  // nothing is made up.
  claim before Ledger.unload(space) { is_up_to_date(space) }
  claim is_up_to_date(result.space)

  var kitchen = stocked_kitchen(plan), space = Ledger.new(), served = 0
  prove opening_kitchen(plan) == kitchen
  events = delivery_events(plan, delay)
  for done, event in events {
    invariant has_served(kitchen, plan, served) and Kitchen.serve.calls.size == served
    invariant is_on_time_until_miss(kitchen, plan, delay, served, events[..done])
    invariant has_kept_early_meals(kitchen, plan, delay, served)
    invariant are_stocked(kitchen.shelves, plan, known_delay(delay, events[..done]))
    invariant are_still_ahead(events[done..], plan, served)
    invariant is_up_to_date(space) and are_checked_for_space(events[..done])

    earlier = plan.services.partition_point(service => service.at.is_before(event.at))
    proof supply_until_event(kitchen.shelves, plan, delay, events, done)
    serve_meals(edit kitchen, plan, served, earlier)
    served = earlier
    match event.news {
      :arrives => space.unload(plan.camp, kitchen.shelves, event.delivery, event.at)
      :missed(until) => {
        prove misses(events[..done]) == 0
        proof if delay is some(late) { one_delivery_moves(plan, late) }
        postpone(edit kitchen.shelves, plan.camp.deliveries[event.delivery], until)
      }
    }
  }

  proof if missed_at(plan, delay) is none { no_delivery_moves(plan, delay) }
  serve_meals(edit kitchen, plan, served, plan.services.size)
  for edit shelf in kitchen.shelves { shelf.drop_after(plan.period.last) }

  Forecast {
    shortages: kitchen.shortages,
    swaps: kitchen.swaps,
    waste: find_waste(kitchen.shelves, plan.period.last),
    space,
    balances: kitchen.shelves.map(shelf => shelf.balance(plan.period.last)),
  }
}

fn stocked_kitchen(plan: Plan) -> Kitchen {
  Kitchen.new(plan.rules, plan.uses, stock_shelves(plan))
}

// Serves the plan's meals from position `from` up to `to`.
fn serve_meals(edit kitchen: Kitchen, plan: Plan, from: Int, to: Int) {
  proved require has_served(kitchen, plan, from) and from <= to <= plan.services.size
  proved require opening_kitchen(plan) is not none
  claim has_served(kitchen, plan, to)
    and have_only_given(kitchen.shelves, old kitchen.shelves, plan.period.last)
  claim keeps_to_plan(kitchen, old kitchen, plan, from, to)
  claim Kitchen.serve.calls.size == to - from

  for meal in from..to {
    invariant has_served(kitchen, plan, meal)
      and have_only_given(kitchen.shelves, old kitchen.shelves, plan.period.last)
    invariant keeps_to_plan(kitchen, old kitchen, plan, from, meal)
    invariant Kitchen.serve.calls.size == meal - from

    spec before = kitchen
    service = plan.services[meal]
    kitchen.serve(service)
    prove after_serving(before, service) == kitchen
    proof records_of_one_meal(kitchen, before, service.at)
    prove every item, after in kitchen.shelves {
      every now: Sitting {
        edible(after.lots, now) <= edible(before.shelves[item].lots, now)
      }
    } by {
      shelf.eating_adds_nothing(
        before.shelves[item].lots,
        service.at,
        after.eaten - before.shelves[item].eaten,
      )
    }

    prove every item, after in kitchen.shelves {
      after.received(plan.period.last) == before.shelves[item].received(plan.period.last)
    } by {
      shelf.eating_leaves_later_lots(
        before.shelves[item].lots,
        service.at,
        after.eaten - before.shelves[item].eaten,
        plan.period.last,
      )
    }

    proof rows_are_the_camps(plan)
  }
}

fn postpone(edit shelves: List<Shelf>, delivery: Delivery, until: Sitting?) {
  claim are_postponed(shelves, old shelves, delivery.goods, delivery.due, until)

  for done, goods in delivery.goods {
    invariant are_postponed(shelves, old shelves, delivery.goods[..done], delivery.due, until)

    if goods.units > 0 {
      shelves[goods.item].postpone(lot_of(goods, delivery.due), until)
    }
  }
}

// Returns what happens to the deliveries that are due in the period, in order.
fn delivery_events(plan: Plan, delay: Delay?) -> List<Event> {
  claim every i in 0..result.size {
    every j in 0..i { not result[i].at.is_before(result[j].at) }
  }

  claim every event in result { event.is_true(plan, delay) }
  claim every id in 0..plan.camp.deliveries.size {
    if arrival(plan, id, delay) is some(at) {
      result.has(Event { delivery: id, at, news: :arrives })
    }
  }

  claim misses(result) == if missed_at(plan, delay) is none { 0 } else { 1 }

  var events = List<Event>()
  for id, delivery in plan.camp.deliveries {
    invariant every done in 0..id {
      if arrival(plan, done, delay) is some(first) {
        events.has(Event { delivery: done, at: first, news: :arrives })
      }
    }

    invariant misses(events)
      == if delay is some(late) and late.delivery < id and missed_at(plan, delay) is not none {
        1
      } else {
        0
      }

    if not plan.period.has(delivery.due.day) { continue }
    at = lateness.comes_at(plan.camp, id, delay)
    if delay?.delivery == id {
      until: Sitting? = if plan.foreseen.has(at.day) { at } else { none }
      events.push(Event { delivery: id, at: delivery.due, news: :missed(until) })
    }

    if plan.period.has(at.day) { events.push(Event { delivery: id, at, news: :arrives }) }
  }

  // A delivery that's missed takes no space from another that comes for the same meal.
  events.sorted_by(event => (event.at.day, Int(event.at.meal), event.news is :arrives))
}

// Returns a shelf for each item, with its opening stock and all that's due in the days foreseen.
fn stock_shelves(plan: Plan) -> List<Shelf> {
  claim are_stocked(result, plan, none) and every shelf in result { shelf.eaten == 0 }

  var lots = List.filled(plan.camp.items.size, List<Lot>())
  add_lots(edit lots, plan.camp.stock, none)
  for id, delivery in plan.camp.deliveries {
    invariant lots.size == plan.camp.items.size
    invariant every item, item_lots in lots {
      from_stock(item_lots) == units_of(plan.camp.stock, item)
        and from_trucks(item_lots) - still_to_come(item_lots, plan.period.last)
          == range_list(0, id).sum(done => brought(plan, done, none, item))
    }

    invariant every item, item_lots in lots {
      every now: Sitting {
        edible(item_lots, now)
          == in_date(plan.camp.stock, item, now)
            + range_list(0, id).sum(done => unloaded(plan, done, none, item, now))
      }
    }

    if plan.foreseen.has(delivery.due.day) { add_lots(edit lots, delivery.goods, delivery.due) }
  }

  lots.map(item_lots => Shelf.new(item_lots))
}

fn add_lots(edit lots: List<List<Lot>>, load: [Goods], arrives: Sitting?) {
  claim have_gained(lots, old lots, load, arrives)

  for done, goods in load {
    invariant have_gained(lots, old lots, load[..done], arrives)

    if goods.units > 0 { lots[goods.item].push(lot_of(goods, arrives)) }
  }
}

fn lot_of(goods: Goods, arrives: Sitting?) -> Lot {
  Lot { left: goods.units, arrives, expires: goods.expires }
}

fn find_waste(shelves: [Shelf], last_day: Day) -> List<Waste> {
  claim every item, shelf in shelves { wasted(result, item) == spoiled_by(shelf.lots, last_day) }

  var waste = List<Waste>()
  for item, shelf in shelves {
    invariant every other, each_shelf in shelves {
      wasted(waste, other) == if other < item { spoiled_by(each_shelf.lots, last_day) } else { 0 }
    }

    spec before = waste
    batches = shelf.lots.chunks_by(lot => lot.expires)
    for done, lots in batches {
      invariant every other in 0..shelves.size {
        wasted(waste, other)
          == wasted(before, other)
            + if other == item {
              batches[..done].sum(batch => spoiled_by(batch, last_day))
            } else {
              0
            }
      }

      expires = lots[0].expires
      units = lots.sum(lot => lot.left)
      prove every lot in lots { lot.expires == expires }
      prove spoiled_by(lots, last_day) == if expires <= last_day { units } else { 0 }
      if expires <= last_day and units > 0 { waste.push(Waste { expires, item, units }) }
    }

    proof sum_by_pieces(
      shelf.lots,
      shelf.lots.chunks_by(lot => lot.expires),
      lot => if lot.expires > last_day { 0 } else { lot.left },
    )
  }

  waste.sort_by(each_waste => each_waste.expires)
  waste
}
