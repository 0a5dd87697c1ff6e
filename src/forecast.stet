// Uses up the stock meal by meal, and records what goes wrong.
import ./calendar { Day, Sitting }
import ./camp { Camp, DeliveryId, ItemId, Period, Substitute }
import ./demand { Service }
import ./kitchen { Kitchen, Shortage, Swap }
import ./shelf { Balance, Lot, Shelf, Units, Use }
import ./storage { Overflow }

// A camp's plan for a period, which can be run with any timetable of deliveries. `uses` and `rules`
// are by item, and are worked out here so that the runs can share them.
pub data Plan {
  camp: Camp,
  period: Period,
  services: List<Service>,
  uses: List<List<Use>>,
  rules: List<List<Substitute>>,
}

pub fn Plan.new(take camp: Camp, period: Period) -> Plan {
  services = demand.services(camp, period)
  uses = demand.uses_by_item(services, camp.items.size)
  var rules = List.filled(camp.items.size, List<Substitute>())
  for rule in camp.substitutes { rules[rule.item].push(rule) }
  Plan { camp, period, services, uses, rules }
}

pub data Forecast {
  shortages: List<Shortage>,  // These are in order of meal and then item.
  swaps: List<Swap>,          // So are these.
  waste: List<Waste>,         // This is in order of day and then item.
  overflows: List<Overflow>,  // These are in order of arrival.
  balances: List<Balance>,    // There's one for each item.
}

pub data Waste { expires: Day, item: ItemId, units: Units }

// A late delivery comes at the same time of day, and its food keeps its expiry dates.
pub data Delay { delivery: DeliveryId, days: Int }

data Arrival { delivery: DeliveryId, at: Sitting }

pub fn run(plan: Plan, delay: Delay? = none) -> Forecast {
  arrivals = timetable(plan, delay)
  shelves = stock_shelves(plan.camp, arrivals)
  var kitchen = Kitchen { rules: plan.rules, uses: plan.uses, shelves }
  var overflows = List<Overflow>(), served = 0
  for arrival in arrivals {
    earlier = plan.services.partition_point(service => service.at.is_before(arrival.at))
    for service in plan.services[served..earlier] { kitchen.serve(service) }
    served = earlier
    overflows.append(storage.overflows(plan.camp, kitchen.shelves, arrival.delivery, arrival.at))
  }

  for service in plan.services[served..] { kitchen.serve(service) }

  Forecast {
    shortages: kitchen.shortages,
    swaps: kitchen.swaps,
    waste: find_waste(kitchen.shelves, plan.period.last),
    overflows,
    balances: kitchen.shelves.map(shelf => shelf.balance(plan.period.last)),
  }
}

// Returns the deliveries that arrive in the period, in order.
fn timetable(plan: Plan, delay: Delay?) -> List<Arrival> {
  var arrivals = List<Arrival>()
  for id, delivery in plan.camp.deliveries {
    var at = delivery.due
    if delay is some(late) and late.delivery == id { at.day += late.days }
    if plan.period.has(at.day) { arrivals.push(Arrival { delivery: id, at }) }
  }

  arrivals.sorted_by(arrival => (arrival.at.day, Int(arrival.at.meal)))
}

// Returns a shelf for each item, with its opening stock and all that will arrive.
fn stock_shelves(camp: Camp, arrivals: [Arrival]) -> List<Shelf> {
  var lots = List.filled(camp.items.size, List<Lot>())
  for goods in camp.stock {
    lots[goods.item].push(Lot { left: goods.units, arrives: none, expires: goods.expires })
  }

  for arrival in arrivals {
    for goods in camp.deliveries[arrival.delivery].goods {
      lots[goods.item].push(Lot { left: goods.units, arrives: arrival.at, expires: goods.expires })
    }
  }

  lots.map(item_lots => Shelf.new(item_lots))
}

fn find_waste(shelves: [Shelf], last_day: Day) -> List<Waste> {
  var waste = List<Waste>()
  for item, shelf in shelves {
    for lots in shelf.lots.chunks_by(lot => lot.expires) {
      expires = lots[0].expires
      units = lots.sum(lot => lot.left)
      if expires <= last_day and units > 0 { waste.push(Waste { expires, item, units }) }
    }
  }

  waste.sort_by(each_waste => each_waste.expires)
  waste
}
