// Uses up the stock meal by meal, and records what goes wrong.
import ./calendar { Day, Sitting }
import ./camp { Camp, DeliveryId, Goods, ItemId, Period, Substitute }
import ./demand { Service }
import ./kitchen { Kitchen, Shortage, Swap }
import ./shelf { Balance, Lot, Shelf, Units, Use }
import ./storage { Overflow }

// A camp's plan for a period, which can be run with any timetable of deliveries. `uses` and `rules`
// are by item, and are worked out here so that the runs can share them.
pub type Plan {
  pub readonly camp: Camp,
  pub readonly period: Period,
  pub readonly services: List<Service>,
  pub readonly uses: List<List<Use>>,
  pub readonly rules: List<List<Substitute>>,
}
  claim demand.are_meals_of(@services, @camp, @period)
  claim @uses.size == @camp.items.size and @rules.size == @camp.items.size
  claim every item, uses in @uses { demand.are_uses_of(uses, @services, item) }
  claim every item, rules in @rules { rules == @camp.substitutes.filter(rule => rule.item == item) }

pub fn Plan.new(take camp: Camp, period: Period) -> Plan {
  claim if succeeds { result.camp == camp and result.period == period }

  services = demand.services(camp, period)
  uses = demand.uses_by_item(services, camp.items.size)
  var rules = List.filled(camp.items.size, List<Substitute>())
  for rule in camp.substitutes { rules[rule.item].push(rule) }
  Plan { camp, period, services, uses, rules }
}

pub data Forecast {
  shortages: List<Shortage>,  // These are in order of meal and then item.
  swaps: List<Swap>,          // So are these.
  waste: List<Waste>,         // This is in order of day and then item.
  overflows: List<Overflow>,  // These are in order of arrival.
  balances: List<Balance>,    // There's one for each item.
}

pub data Waste { expires: Day, item: ItemId, units: Units }

// A late delivery comes at the same time of day, and its food keeps its expiry dates.
pub data Delay { delivery: DeliveryId, days: Int }

// What happens to a delivery, just before the meal `at`.
data Event { delivery: DeliveryId, at: Sitting, news: News }

// When a delivery is missed, the cook learns when it will come, if that's within the period.
type News = arrives | missed(until: Sitting?)

// The cook chooses substitutes by the dates on the shelves, so a delay mustn't reach those until
// the delivery is missed.
pub fn run(plan: Plan, delay: Delay? = none) -> Forecast {
  var kitchen = Kitchen.new(plan.rules, plan.uses, stock_shelves(plan))
  var overflows = List<Overflow>(), served = 0
  for event in timetable(plan, delay) {
    earlier = plan.services.partition_point(service => service.at.is_before(event.at))
    for service in plan.services[served..earlier] { kitchen.serve(service) }
    served = earlier
    match event.news {
      :arrives =>
        overflows.append(storage.overflows(plan.camp, kitchen.shelves, event.delivery, event.at))
      :missed(until) => for goods in plan.camp.deliveries[event.delivery].goods {
        kitchen.shelves[goods.item].postpone(lot_of(goods, event.at), until)
      }
    }
  }

  for service in plan.services[served..] { kitchen.serve(service) }

  Forecast {
    shortages: kitchen.shortages,
    swaps: kitchen.swaps,
    waste: find_waste(kitchen.shelves, plan.period.last),
    overflows,
    balances: kitchen.shelves.map(shelf => shelf.balance(plan.period.last)),
  }
}

// Returns what happens to the deliveries that are due in the period, in order.
fn timetable(plan: Plan, delay: Delay?) -> List<Event> {
  var events = List<Event>()
  for id, delivery in plan.camp.deliveries {
    var at = delivery.due
    if not plan.period.has(at.day) { continue }
    if delay is some(late) and late.delivery == id {
      at.day += late.days
      until: Sitting? = if plan.period.has(at.day) { at } else { none }
      events.push(Event { delivery: id, at: delivery.due, news: :missed(until) })
      if until is none { continue }
    }

    events.push(Event { delivery: id, at, news: :arrives })
  }

  // A delivery that's missed takes no space from another that comes for the same meal.
  events.sorted_by(event => (event.at.day, Int(event.at.meal), event.news is :arrives))
}

// Returns a shelf for each item, with its opening stock and all that's due in the period.
fn stock_shelves(plan: Plan) -> List<Shelf> {
  var lots = List.filled(plan.camp.items.size, List<Lot>())
  for goods in plan.camp.stock { lots[goods.item].push(lot_of(goods, none)) }
  for delivery in plan.camp.deliveries {
    if not plan.period.has(delivery.due.day) { continue }
    for goods in delivery.goods { lots[goods.item].push(lot_of(goods, delivery.due)) }
  }

  lots.map(item_lots => Shelf.new(item_lots))
}

fn lot_of(goods: Goods, arrives: Sitting?) -> Lot {
  Lot { left: goods.units, arrives, expires: goods.expires }
}

fn find_waste(shelves: [Shelf], last_day: Day) -> List<Waste> {
  var waste = List<Waste>()
  for item, shelf in shelves {
    for lots in shelf.lots.chunks_by(lot => lot.expires) {
      expires = lots[0].expires
      units = lots.sum(lot => lot.left)
      if expires <= last_day and units > 0 { waste.push(Waste { expires, item, units }) }
    }
  }

  waste.sort_by(each_waste => each_waste.expires)
  waste
}
