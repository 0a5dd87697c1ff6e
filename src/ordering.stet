// Works out the quantities of the open rows. They're for all the meals that a plan foresees.
import ./camp { Camp, Count, DeliveryId, Goods, ItemId }
import ./lateness { Delay }
import ./plan { Plan }
import ./shelf { Units, Use }
import ./sizing { Timetable, Window }
import ./stand_ins { StandIn }

// This delivery would have to bring more of the item, on one row, than a Count holds.
pub data TooLarge { delivery: DeliveryId, item: ItemId }

// A row of the opening stock, which has no `delivery`, or of an order. `position` is its place
// among the goods of either.
data Supply { goods: Goods, delivery: DeliveryId?, position: Size }

// Returns what the row holds before any is settled.
fn Supply.units(self) -> Units {
  if @goods.is_open { sizing.unlimited } else { @goods.units }
}

spec fn are_by_expiry(supplies: [Supply]) -> Bool {
  every i in 0..supplies.size {
    every j in 0..i { supplies[j].goods.expires <= supplies[i].goods.expires }
  }
}

// True if it's a row that the plan draws on.
spec fn Supply.is_in(self, plan: Plan) -> Bool {
  id = @delivery else return plan.camp.stock.get(@position) == @goods
  plan.camp.deliveries.get(id) is some(planned)
    and plan.foreseen.has(planned.due.day)
    and planned.goods.get(@position) == @goods
}

// True if this is the plan's camp, but for the quantities in open rows that are due in the days
// foreseen.
spec fn is_filled_in(camp: Camp, plan: Plan) -> Bool {
  Camp { ..camp, deliveries: plan.camp.deliveries } == plan.camp
    and camp.deliveries.size == plan.camp.deliveries.size
    and every id, planned in plan.camp.deliveries {
      filled = camp.deliveries[id]
      filled.name == planned.name
        and filled.due == planned.due
        and filled.goods.size == planned.goods.size
        and every position, goods in planned.goods {
          may_change = goods.is_open and plan.foreseen.has(planned.due.day)
          filled.goods[position]
            == if may_change {
              Goods { ..goods, units: filled.goods[position].units }
            } else {
              goods
            }
        }
    }
}

// Returns the plan's camp, with a quantity in each open row that's due in the days foreseen. Those
// allow for any one delivery being up to `longest` days late.
pub fn fill(plan: Plan, longest: Int) -> Camp {
  claim if succeeds { is_filled_in(result, plan) }

  var camp = copy plan.camp
  delays = delays_to_allow_for(plan, longest)
  by_item = supplies_by_item(plan)
  for item, supplies in by_item {
    // The items that are settled so far have changed nothing but their open rows.
    invariant is_filled_in(camp, plan)

    if not supplies.any(supply => supply.goods.is_open) { continue }
    units = settle(plan, by_item, item, delays)
    for row, supply in supplies {
      // Each quantity goes to the row that its supply came from, and only if that's open.
      invariant is_filled_in(camp, plan)

      if supply.goods.is_open {
        camp.deliveries[supply.order()].goods[supply.position].units = Count(units[row])
      }
    }
  }

  camp
}

// Returns what each of an item's supplies holds, once the open ones are settled.
fn settle(plan: Plan, by_item: [List<Supply>], item: ItemId, delays: [Delay?]) -> List<Units> {
  proved require every supplies in by_item { are_by_expiry(supplies) }

  supplies = by_item[item]
  roles = stand_ins.of(plan, item)
  timetables = delays.map(delay => Timetable {
    windows: windows(plan.camp, supplies, delay),
    needs: needs(plan, by_item, item, roles, delay),
  })

  given = supplies.map(supply => supply.units())
  sizing.settle(timetables, given, open_rows(supplies), plan.camp.items[item].pack else 1) catch e {
    fail TooLarge { delivery: supplies[e.row].order(), item }
  }
}

fn Supply.order(self) -> DeliveryId { @delivery else panic("only an order can be open") }

// True for each delay up to `longest`, as far as the first that misses every meal.
spec fn is_allowed_for(plan: Plan, late: Delay, longest: Int) -> Bool {
  plan.camp.deliveries.get(late.delivery) is some(planned)
    and plan.foreseen.has(planned.due.day)
    and 1 <= late.days <= longest
    and planned.due.day + late.days <= plan.last_useful_day() + 1
}

// Returns the delay in each timetable. Unlike the check, this has the deliveries after the days
// checked come late too.
fn delays_to_allow_for(plan: Plan, longest: Int) -> List<Delay?> {
  claim result.has(none)
  claim every late: Delay { result.has(late) == is_allowed_for(plan, late, longest) }

  var delays: List<Delay?> = [none]
  for delivery in 0..plan.camp.deliveries.size {
    invariant every late: Delay {
      delays.has(late) == (late.delivery < delivery and is_allowed_for(plan, late, longest))
    }

    its_own = lateness.delays_of(plan, delivery, due_in: plan.foreseen, longest: longest)
    delays.append(its_own.map(late => some(late)))
  }

  delays
}

// Returns each item's stock and its orders in the days foreseen, in order of expiry.
fn supplies_by_item(plan: Plan) -> List<List<Supply>> {
  claim every supplies in result { are_by_expiry(supplies) }
  claim every item, supplies in result {
    every supply in supplies { supply.goods.item == item and supply.is_in(plan) }
  }

  var by_item = List.filled(plan.camp.items.size, List<Supply>())
  for position, goods in plan.camp.stock {
    by_item[goods.item].push(Supply { goods, delivery: none, position })
  }

  for delivery, planned in plan.camp.deliveries {
    if not plan.foreseen.has(planned.due.day) { continue }
    for position, goods in planned.goods {
      by_item[goods.item].push(Supply { goods, delivery, position })
    }
  }

  by_item.map(supplies => supplies.sorted_by(supply => supply.goods.expires))
}

// Returns the positions of the open rows, in the order that they're settled.
fn open_rows(supplies: [Supply]) -> List<Size> {
  claim every at, row in result {
    row < supplies.size and supplies[row].goods.is_open and not result[..at].has(row)
  }

  List
    .filled_by(supplies.size, row => Size(row))
    .filter(row => supplies[row].goods.is_open)
    .sorted_by(row => (supplies[row].order(), supplies[row].position))
}

// Returns an item's needs in one timetable, in order. Those are its own place on the menus, and
// what it stands in for where no order of the real thing would do.
fn needs(
  plan: Plan,
  by_item: [List<Supply>],
  item: ItemId,
  roles: [StandIn],
  delay: Delay?,
) -> List<Use> {
  proved require every supplies in by_item { are_by_expiry(supplies) }
  claim shelf.are_by_time(result)
  claim every use in plan.uses[item] { result.has(use) }

  // A steep rate can ask for more than an Int holds. Any need above what all the item's rows could
  // bring has the same effect: it's refused if an open row is in reach, or else empties the shelf.
  too_much = by_item[item].size * camp.max_count + 1

  var all = copy plan.uses[item]
  for role in roles {
    supplies = by_item[role.item]
    menu = Timetable { windows: windows(plan.camp, supplies, delay), needs: plan.uses[role.item] }
    for meal, served in menu.serve(supplies.map(supply => supply.units())) {
      use = menu.needs[meal]
      units = role.units(meal, use.units - served)
      if units > 0 {
        all.push(Use { at: use.at, units: Int(min(units, too_much)) })
      }
    }
  }

  all.sorted_by(use => (use.at.day, Int(use.at.meal)))
}

fn windows(camp: Camp, supplies: [Supply], delay: Delay?) -> List<Window> {
  claim result.size == supplies.size
  claim every row, window in result { window.expires == supplies[row].goods.expires }

  supplies.map(supply => Window {
    arrives: supply.delivery.map(delivery => lateness.comes_at(camp, delivery, delay)),
    expires: supply.goods.expires,
  })
}
