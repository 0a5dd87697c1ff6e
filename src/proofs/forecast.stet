// What's true of the kitchen partway through a forecast.
part of forecast

// True if the kitchen's records account for the first `count` meals, and no others.
spec fn has_served(kitchen: Kitchen, plan: Plan, count: Int) -> Bool {
  0 <= count <= plan.services.size
    and (every shortage in kitchen.shortages { shortage.units > 0 })
    and every item, shelf in kitchen.shelves {
      shelf.eaten
        == plan.services[..count].sum(service => needed(service.needs, item))
          - replaced(kitchen.swaps, item)
          - short_of(kitchen.shortages, item)
          + opened(kitchen.swaps, item)
    }
}

// True if the shelves agree with the camp's rows, given the delay that the cook knows of.
spec fn are_stocked(shelves: [Shelf], plan: Plan, known: Delay?) -> Bool {
  shelves.size == plan.camp.items.size and every item, shelf in shelves {
    shelf.opening == units_of(plan.camp.stock, item)
      and shelf.delivered == delivered(plan, known, item)
      and every now: Sitting { edible(shelf.lots, now) <= supplied(plan, known, item, now) }
  }
}

spec fn is_within_supply(shelves: [Shelf], plan: Plan, delay: Delay?, now: Sitting) -> Bool {
  every item, shelf in shelves { edible(shelf.lots, now) <= supplied(plan, delay, item, now) }
}

spec fn come_by(load: [Goods], arrives: Sitting?, item: Int, now: Sitting) -> Int {
  if arrives is some(first) and now.is_before(first) { 0 } else { in_date(load, item, now) }
}

spec fn have_only_given(shelves: [Shelf], before: [Shelf]) -> Bool {
  shelves.size == before.size and every item, shelf in shelves {
    shelf.opening == before[item].opening
      and shelf.delivered == before[item].delivered
      and every now: Sitting { edible(shelf.lots, now) <= edible(before[item].lots, now) }
  }
}

spec fn are_postponed(
  shelves: [Shelf],
  before: [Shelf],
  load: [Goods],
  due: Sitting,
  until: Sitting?,
) -> Bool {
  shelves.size == before.size and every item, shelf in shelves {
    shelf.opening == before[item].opening
      and shelf.eaten == before[item].eaten
      and shelf.delivered
        == before[item].delivered - if until is none { units_of(load, item) } else { 0 }
      and every now: Sitting {
        edible(shelf.lots, now)
          == edible(before[item].lots, now)
            - come_by(load, due, item, now)
            + if until is none { 0 } else { come_by(load, until, item, now) }
      }
  }
}

spec fn from_stock(lots: [Lot]) -> Int {
  lots.sum(lot => if lot.arrives is none { lot.left } else { 0 })
}

spec fn from_trucks(lots: [Lot]) -> Int {
  lots.sum(lot => if lot.arrives is none { 0 } else { lot.left })
}

spec fn spoiled_by(lots: [Lot], day: Day) -> Int {
  lots.sum(lot => if lot.expires > day { 0 } else { lot.left })
}

spec fn have_gained(
  lots: [List<Lot>],
  before: [List<Lot>],
  load: [Goods],
  arrives: Sitting?,
) -> Bool {
  lots.size == before.size and every item, item_lots in lots {
    units = units_of(load, item)
    from_stock(item_lots) == from_stock(before[item]) + (if arrives is none { units } else { 0 })
      and from_trucks(item_lots)
        == from_trucks(before[item]) + (if arrives is none { 0 } else { units })
      and every now: Sitting {
        edible(item_lots, now) == edible(before[item], now) + come_by(load, arrives, item, now)
      }
  }
}

spec fn Event.is_true(self, plan: Plan, delay: Delay?) -> Bool {
  match @news {
    :arrives => arrival(plan, @delivery, delay) == @at
    :missed(until) => delay?.delivery == @delivery
      and missed_at(plan, delay) == @at
      and arrival(plan, @delivery, delay) == until
  }
}

spec fn misses(events: [Event]) -> Int { events.count(event => event.news is :missed(_)) }

proof fn one_delivery_moves(plan: Plan, late: Delay) {
  require late.delivery < plan.camp.deliveries.size

  spec ids = range_list(0, plan.camp.deliveries.size)
  claim every item: ItemId {
    delivered(plan, late, item) - brought(plan, late.delivery, late, item)
      == delivered(plan, none, item) - brought(plan, late.delivery, none, item)
  } by {
    sum_differs_at(
      ids,
      late.delivery,
      id => brought(plan, id, late, item),
      id => brought(plan, id, none, item),
    )
  }

  claim every item: ItemId {
    every now: Sitting {
      supplied(plan, late, item, now) - unloaded(plan, late.delivery, late, item, now)
        == supplied(plan, none, item, now) - unloaded(plan, late.delivery, none, item, now)
    }
  } by {
    sum_differs_at(
      ids,
      late.delivery,
      id => unloaded(plan, id, late, item, now),
      id => unloaded(plan, id, none, item, now),
    )
  }
}

proof fn no_delivery_moves(plan: Plan, delay: Delay?) {
  require missed_at(plan, delay) is none
  claim every item: ItemId { delivered(plan, delay, item) == delivered(plan, none, item) }
  claim every item: ItemId {
    every now: Sitting {
      supplied(plan, delay, item, now) == supplied(plan, none, item, now)
    }
  }

  prove every id in 0..plan.camp.deliveries.size {
    arrival(plan, id, delay) == arrival(plan, id, none)
  }
}

proof fn nothing_missed_yet(plan: Plan, delay: Delay?, now: Sitting) {
  require if missed_at(plan, delay) is some(due) { now.is_before(due) }
  claim every item: ItemId {
    supplied(plan, delay, item, now) == supplied(plan, none, item, now)
  } by {
    prove every id in 0..plan.camp.deliveries.size {
      unloaded(plan, id, delay, item, now) == unloaded(plan, id, none, item, now)
    }
  }
}
