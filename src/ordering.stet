// Works out the quantities of the open rows. They're for all the meals that a plan foresees.
import ./calendar { Sitting }
import ./camp { Camp, Count, DeliveryId, Goods, ItemId }
import ./forecast { Delay, Plan }
import ./shelf { Units }
import ./sizing { Timetable, Window }

// This delivery would have to bring more of the item, on one row, than a Count holds.
pub data TooLarge { delivery: DeliveryId, item: ItemId }

// A row of the opening stock, which has no `delivery`, or of an order. `position` is its place
// among the goods of either.
data Supply { goods: Goods, delivery: DeliveryId?, position: Size }

// Returns what the row holds before any is settled.
fn Supply.units(self) -> Units {
  if @goods.is_open { sizing.unlimited } else { @goods.units }
}

// Returns the plan's camp, with a quantity in each open row that's due in the days foreseen. Those
// allow for any one delivery being up to `longest` days late.
pub fn fill(plan: Plan, longest: Int) -> Camp {
  var camp = copy plan.camp
  delays = delays_to_allow_for(plan, longest)
  for item, supplies in supplies_by_item(plan) {
    open = open_rows(supplies)
    if open.is_empty() { continue }
    timetables = delays.map(delay => Timetable {
      windows: windows(plan.camp, supplies, delay),
      needs: plan.uses[item],
    })

    given = supplies.map(supply => supply.units())
    units = sizing.settle(timetables, given, open, plan.camp.items[item].pack else 1) catch e {
      fail TooLarge { delivery: supplies[e.row].order(), item }
    }

    for row in open {
      camp.deliveries[supplies[row].order()].goods[supplies[row].position].units = Count(units[row])
    }
  }

  camp
}

fn Supply.order(self) -> DeliveryId { @delivery else panic("only an order can be open") }

// Returns the delay in each timetable. Unlike the check, this has the deliveries after the days
// checked come late too.
fn delays_to_allow_for(plan: Plan, longest: Int) -> List<Delay?> {
  var delays: List<Delay?> = [none]
  for delivery, planned in plan.camp.deliveries {
    if not plan.foreseen.has(planned.due.day) { continue }

    // Once it misses every meal, a longer delay changes nothing.
    for days in 1..min(longest, plan.last_useful_day() - planned.due.day + 1) + 1 {
      delays.push(Delay { delivery, days })
    }
  }

  delays
}

// Returns each item's stock and its orders in the days foreseen, in order of expiry.
fn supplies_by_item(plan: Plan) -> List<List<Supply>> {
  var supplies = List.filled(plan.camp.items.size, List<Supply>())
  for position, goods in plan.camp.stock {
    supplies[goods.item].push(Supply { goods, delivery: none, position })
  }

  for delivery, planned in plan.camp.deliveries {
    if not plan.foreseen.has(planned.due.day) { continue }
    for position, goods in planned.goods {
      supplies[goods.item].push(Supply { goods, delivery, position })
    }
  }

  supplies.map(rows => rows.sorted_by(supply => supply.goods.expires))
}

// Returns the positions of the open rows, in the order that they're settled.
fn open_rows(supplies: [Supply]) -> List<Size> {
  List
    .filled_by(supplies.size, row => Size(row))
    .filter(row => supplies[row].goods.is_open)
    .sorted_by(row => (supplies[row].order(), supplies[row].position))
}

fn windows(camp: Camp, supplies: [Supply], delay: Delay?) -> List<Window> {
  supplies.map(supply => Window {
    arrives: supply.delivery.map(delivery => arrival(camp, delivery, delay)),
    expires: supply.goods.expires,
  })
}

fn arrival(camp: Camp, delivery: DeliveryId, delay: Delay?) -> Sitting {
  var at = camp.deliveries[delivery].due
  if delay is some(late) and late.delivery == delivery { at.day += late.days }
  at
}
