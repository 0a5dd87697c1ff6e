// Compares the checker with a slow model, written from the spec, in which every unit of food is a
// separate thing. Where the rules leave one way to choose substitutes, the model chooses its own.
// Elsewhere it replays the checker's, and audits them.
import ./calendar { Meal, Sitting }
import ./camp {
  Booking, Camp, Delivery, Goods, Item, Period, Portion, Rate, Space, Store, Substitute, UnitSize,
}
import ./delays
import ./demand { Need }
import ./forecast { Forecast }
import ./kitchen
import ./lateness { Delay }
import ./plan { Plan }
import ./storage { Extra, Overfill }

// The worlds are small, so that things collide: 4 items, 3 diets, 3 stores, and 12 meals over days
// 0 to 3. A check may end on any of those days.
const item_count = 4
const diet_count = 3
const store_count = 3

type ItemNumber = Int where 0 <= it < item_count
type DietNumber = Int where 0 <= it < diet_count
type StoreNumber = Int where 0 <= it < store_count
type Diets = Int where 1 <= it <= 7  // There's a bit for each diet.
type DayNumber = Int where 0 <= it < 4
type Slot = Int where 0 <= it < 12
type Few = Int where 0 <= it <= 12
type Small = Int where 1 <= it <= 3
type Expiry = Int where -1 <= it <= 5
type Repeat = daily | weekly | once

data Packing { store: StoreNumber?, quarter_litres: Small }
data Crate { item: ItemNumber, units: Few, expires: Expiry }
data Truck { due: Slot, crates: [Crate; 3] }
type Trucks = List<Truck> where 2 <= it.size <= 5
data Stay { ends: [Slot; 2], diet: DietNumber, guests: Small }
data Dish { slot: Slot, repeat: Repeat, diets: Diets, item: ItemNumber, units: Small }
data Rule { item: ItemNumber, step: Small, suits: Diets, replaces: Small, takes: Small }

data World {
  packing: [Packing; item_count],
  litres: [Few; store_count],
  overflow: [StoreNumber; store_count],  // A store's own number means that it has none.
  stock: [Crate; 6],
  trucks: Trucks,
  stays: [Stay; 4],
  dishes: List<Dish>,
  rules: List<Rule>,
  last_day: DayNumber,
}

fn World.until(self, last_day: DayNumber) -> World { World { ..self, last_day } }

fn World.has_overflow(self, store: Int) -> Bool { @overflow[store] != store }

fn World.slots(self) -> Int { 3 * (@last_day + 1) }

fn World.last_due(self) -> DayNumber {
  (@trucks.map(truck => truck.due).max() else panic("there are trucks")) / 3
}

// The days that food is kept back for. After those, the manager can still order.
fn World.foreseen(self) -> World { @until(max(@last_day, @last_due())) }

fn sitting(slot: Int) -> Sitting { Sitting { day: slot / 3, meal: Meal.all[slot % 3] } }

fn has_bit(bits: Int, at: Int) -> Bool { (bits >> at) % 2 == 1 }

fn diet_ids(diets: Diets) -> List<Size> {
  List.filled_by(diet_count, diet => Size(diet)).filter(diet => has_bit(diets, diet))
}

fn Rule.substitute(self) -> Int { (@item + @step) % item_count }

fn Rule.row(self) -> Substitute {
  Substitute {
    item: @item,
    substitute: @substitute(),
    rate: Rate { replaces: @replaces, takes: @takes },
    suits: diet_ids(@suits),
  }
}

fn Packing.item(self) -> Item {
  sizes: [UnitSize; 3] = [0.25, 0.5, 0.75]
  space = @store.map(store => Space { store, each_unit: sizes[@quarter_litres - 1] })
  Item { name: "", unit: "", space }
}

fn Crate.goods(self) -> Goods { Goods { item: @item, units: @units, expires: @expires } }

fn World.plan(self) -> Plan {
  camp = Camp {
    items: @packing.map(packing => packing.item()),
    diets: ["a", "b", "c"],
    stores: List.filled_by(store_count, store => Store {
      name: "",
      litres: @litres[store],
      overflow: if @has_overflow(store) { Size(@overflow[store]) } else { none },
    }),
    stock: @stock.map(crate => crate.goods()),
    deliveries: @trucks.map(truck => Delivery {
      name: "",
      due: sitting(truck.due),
      goods: truck.crates.map(crate => crate.goods()),
    }),
    bookings: @stays.map(stay => Booking {
      first: sitting(min(stay.ends[0], stay.ends[1])),
      last: sitting(max(stay.ends[0], stay.ends[1])),
      diet: stay.diet,
      guests: stay.guests,
    }),
    menu: @dishes.map(dish => Portion {
      days: match dish.repeat {
        :daily => :daily
        :weekly => :weekly(4 + dish.slot / 3)  // Day 0 was a Thursday.
        :once => :once(dish.slot / 3)
      },
      meal: sitting(dish.slot).meal,
      diets: diet_ids(dish.diets),
      item: dish.item,
      units: dish.units,
    }),
    substitutes: @rules.map(rule => rule.row()),
  }

  Plan.new(camp, Period { first: 0, last: @last_day }) catch _ { panic("the world is small") }
}

fn World.need(self, slot: Int, item: Int, diet: Int) -> Int {
  var total = 0
  for stay in @stays {
    is_absent = stay.ends.all(end => end < slot) or stay.ends.all(end => end > slot)
    if stay.diet != diet or is_absent { continue }
    for dish in @dishes {
      is_on = dish.slot == slot or (dish.repeat is :daily and dish.slot % 3 == slot % 3)
      if is_on and dish.item == item and has_bit(dish.diets, diet) {
        total += stay.guests * dish.units
      }
    }
  }

  total
}

fn World.arrival(self, truck: Int, delay: Delay?) -> Int {
  days_late = if delay is some(late) and late.delivery == truck { late.days } else { 0 }
  @trucks[truck].due + 3 * days_late
}

fn World.wanted(self, slot: Int, item: Int) -> Int {
  List.filled_by(diet_count, diet => @need(slot, item, diet)).sum()
}

// `arrived` is a slot, or -1 for the opening stock.
data Unit { item: Int, arrived: Int, expires: Int, is_eaten: Bool = false }

fn Unit.is_edible(self, slot: Int) -> Bool {
  not @is_eaten and @arrived <= slot and slot / 3 <= @expires
}

fn unload(edit food: List<Unit>, crates: [Crate], arrived: Int) {
  for crate in crates {
    food.grow_by(crate.units, Unit { item: crate.item, arrived, expires: crate.expires })
  }
}

// Returns how many there were to eat.
fn eat(edit food: List<Unit>, item: Int, slot: Int, wanted: Int) -> Int {
  for count in 0..wanted {
    var oldest: Int? = none
    for at, unit in food {
      if unit.item != item or not unit.is_edible(slot) { continue }
      if not (oldest is some(best) and food[best].expires <= unit.expires) { oldest = at }
    }

    food[oldest else return count].is_eaten = true
  }

  wanted
}

// How much of its item a row of substitutes stands in for at a meal.
data Cover { at: Sitting, row: Substitute, units: Int }

data Outcome {
  food: List<Unit> = [],
  from_menu: List<Int> = [],  // What each meal got of each item, before any substitutes.
  shortages: List<(Sitting, Int, Int)> = [],  // The meal, the item and how much.
  spoiled: List<Int> = [],  // For each shortage, how much waste it can be put down to.
  covers: List<Cover> = [],
  overfills: List<Overfill> = [],
  extras: List<Extra> = [],
  refused: [Bool; store_count] = [false; store_count],  // By store, as its last truck left it.
  has_homeless_food: Bool = false,  // True if a truck ever brought food that had nowhere to go.
}

fn World.brings_some(self, truck: Int, slot: Int, store: Int) -> Bool {
  @trucks[truck].crates.any(
    crate => @packing[crate.item].store == store and crate.units > 0 and crate.expires >= slot / 3
  )
}

// Returns how many quarter litres of food belong in a store.
fn World.quarters(self, food: [Unit], slot: Int, store: Int) -> Int {
  food
    .filter(unit => @packing[unit.item].store == store and unit.is_edible(slot))
    .sum(unit => @packing[unit.item].quarter_litres)
}

// Puts the food away, a quarter litre at a time. For each store, it returns whose each of those is.
// An extra that's `refused` is left outside its overflow store.
fn World.put_away(self, food: [Unit], slot: Int, refused: [Bool]) -> List<List<Int>> {
  var inside = List.filled(store_count, List<Int>())
  for store, litres in @litres {
    for quarter in 0..@quarters(food, slot, store) {
      stays = quarter < 4 * litres or refused[store]
      inside[if stays { store } else { Int(@overflow[store]) }].push(store)
    }
  }

  inside
}

// Each store that a truck supplies has its extra refused if that's more than its whole overflow
// store holds, and accepted if not.
fn World.judge_extras(self, edit outcome: Outcome, truck: Int, slot: Int) {
  for store, litres in @litres {
    if not @brings_some(truck, slot, store) { continue }
    extra = @quarters(outcome.food, slot, store) - 4 * litres
    outcome.refused[store] = extra > 4 * @litres[@overflow[store]]
  }
}

// Checks a truck against each store, once all that comes for this meal is unloaded.
fn World.check_space(self, edit outcome: Outcome, truck: Size, slot: Int) {
  inside = @put_away(outcome.food, slot, outcome.refused)
  for store, holds in @litres {
    if not @brings_some(truck, slot, store) { continue }
    own = @quarters(outcome.food, slot, store)
    lodged = inside[store].count(from => not @brings_some(truck, slot, from))
    if own + lodged <= 4 * holds { continue }

    put_in = @overflow[store]
    at = sitting(slot)
    litres = (own + lodged + 3) / 4
    if put_in != store
        and inside[put_in].has(store)
        and lodged == 0
        and inside[put_in].size <= 4 * @litres[put_in]
        and @quarters(outcome.food, slot, put_in) <= 4 * @litres[put_in] {
      outcome.extras.push(Extra { delivery: truck, at, store, litres: litres - holds, put_in })
    } else {
      outcome.overfills.push(Overfill { delivery: truck, at, store, litres })
    }
  }
}

// True if a store that this truck's food belongs in, or has gone to, is over its limit. This knows
// nothing of what's reported.
fn World.is_crammed(self, food: [Unit], truck: Int, slot: Int) -> Bool {
  for store, inside in @put_away(food, slot, refused: [false; store_count]) {
    is_used =
      @brings_some(truck, slot, store) or inside.any(from => @brings_some(truck, slot, from))
    if is_used and inside.size > 4 * @litres[store] { return true }
  }

  false
}

// Returns what each meal after `now` would get of an item, if `taken` were eaten now. The cook
// expects a truck on time until it's missed.
fn later_meals(
  world: World,
  delay: Delay?,
  food: [Unit],
  item: Int,
  now: Int,
  taken: Int,
) -> List<Int> {
  var left = food.filter(unit => unit.item == item and unit.is_edible(now)), meals = List<Int>()
  _ = eat(edit left, item, now, taken)
  for id, truck in world.trucks {
    expected = if truck.due > now { Int(truck.due) } else { world.arrival(id, delay) }
    if expected > now {
      unload(edit left, truck.crates.filter(crate => crate.item == item), expected)
    }
  }

  for slot in now + 1..world.foreseen().slots() {
    meals.push(eat(edit left, item, slot, world.wanted(slot, item)))
  }

  meals
}

// Returns how much of an item can be eaten now before any later meal gets less, by trying it.
fn spare(world: World, delay: Delay?, food: [Unit], item: Int, now: Int) -> Int {
  on_hand = food.count(unit => unit.item == item and unit.is_edible(now))
  if on_hand == 0 { return 0 }
  planned = later_meals(world, delay, food, item, now, 0)
  for taken in 0..on_hand {
    if later_meals(world, delay, food, item, now, taken + 1) != planned { return taken }
  }

  on_hand
}

// A row opens whole units until there's enough for all of the guests that it feeds.
fn units_to_open(rate: Rate, covered: Int) -> Int {
  var opened = 0
  while opened * rate.replaces < covered * rate.takes { opened += 1 }
  opened
}

// `food` is all of one item that has come by this meal. Waste only counts if it was still in date
// on the day of each truck that has brought some in date.
fn waste_to_blame(food: [Unit], slot: Int) -> Int {
  came_fresh = food.filter(unit => unit.arrived >= 0 and unit.expires >= unit.arrived / 3)
  food.count(unit => {
    not unit.is_eaten
      and unit.expires < slot / 3
      and came_fresh.all(fresh => unit.expires >= fresh.arrived / 3)
  })
}

// `cook` is given the slot, the food and what's missing of each item, and chooses the substitutes.
fn live(world: World, delay: Delay?, cook: fn(Int, [Unit], [Int]) -> List<Cover>) -> Outcome {
  var outcome = Outcome {}
  unload(edit outcome.food, world.stock, -1)
  for slot in 0..world.slots() {
    var unloaded = List<Int>()
    for id, truck in world.trucks {
      if world.arrival(id, delay) != slot { continue }
      unload(edit outcome.food, truck.crates, slot)
      unloaded.push(id)
    }

    for id in unloaded { world.judge_extras(edit outcome, id, slot) }

    for id in unloaded {
      world.check_space(edit outcome, id, slot)
      if world.is_crammed(outcome.food, id, slot) { outcome.has_homeless_food = true }
    }

    var missing = List<Int>()
    for item in 0..item_count {
      wanted = world.wanted(slot, item)
      eaten = eat(edit outcome.food, item, slot, wanted)
      outcome.from_menu.push(eaten)
      missing.push(wanted - eaten)
    }

    for cover in cook(slot, outcome.food, missing) {
      opened = units_to_open(cover.row.rate, cover.units)
      expect eat(edit outcome.food, cover.row.substitute, slot, opened) == opened
      missing[cover.row.item] -= cover.units
      outcome.covers.push(cover)
    }

    for item, units in missing {
      if units == 0 { continue }
      outcome.shortages.push((sitting(slot), item, units))
      outcome.spoiled.push(waste_to_blame(outcome.food.filter(unit => unit.item == item), slot))
    }
  }

  outcome
}

// Lives through the world with these swaps, and expects each to be one that the sheets allow.
fn replay(world: World, delay: Delay?, swaps: [kitchen.Swap]) -> Outcome {
  live(world, delay, (slot, _, _) => audited_covers(world, slot, swaps))
}

fn audited_covers(world: World, slot: Int, swaps: [kitchen.Swap]) -> List<Cover> {
  now = swaps.filter(swap => swap.at == sitting(slot))
  for (item, diet), fed in now.flat_map(swap => swap.fed).group_by(need => (need.item, need.diet)) {
    expect fed.sum(need => need.units) <= world.need(slot, item, diet)
  }

  var covers = List<Cover>()
  for row, by_row in now.group_by(swap => swap.rule) {
    fed = by_row.flat_map(swap => swap.fed)
    units = fed.sum(need => need.units)
    expect world.rules.any(rule => rule.row() == row)
    expect fed.all(need => need.item == row.item and row.suits.has(need.diet))
    expect by_row.sum(swap => swap.units()) == units_to_open(row.rate, units)
    covers.push(Cover { at: sitting(slot), row, units })
  }

  covers
}

// Returns the swaps that were made before a late truck was missed, when the cook still expected it.
fn swaps_until_missed(world: World, delay: Delay?) -> List<kitchen.Swap> {
  late = delay else return []
  due = sitting(world.trucks[late.delivery].due)
  forecast.run(world.plan()).swaps.filter(swap => swap.at.is_before(due))
}

// Replays a cook who follows the on-time plan until the truck is missed, and the late one after.
fn replay_surprised(world: World, delay: Delay) -> Outcome {
  due = sitting(world.trucks[delay.delivery].due)
  afterwards = forecast.run(world.plan(), delay).swaps.filter(swap => not swap.at.is_before(due))
  replay(world, delay, swaps_until_missed(world, delay) + afterwards)
}

fn expect_agreement(world: World, delay: Delay?, actual: Forecast) {
  model = replay(world, delay, actual.swaps)
  expect actual.shortages.map(short => (short.at, Int(short.item), Int(short.units)))
    == model.shortages
  expect actual.shortages.map(short => Int(short.spoiled)) == model.spoiled
  expect actual.space.overfills == model.overfills and actual.space.extras == model.extras
  expect actual.space.overfills.is_empty() == not model.has_homeless_food

  for item, balance in actual.balances {
    food = model.food.filter(unit => unit.item == item)
    expect balance.opening == food.count(unit => unit.arrived < 0)
    expect balance.delivered == food.count(unit => unit.arrived >= 0)
    expect balance.eaten == food.count(unit => unit.is_eaten)
    expect balance.left == food.count(unit => not unit.is_eaten and unit.expires > world.last_day)
    for day in -1..=world.last_day {
      expect actual.waste
          .filter(lost => lost.item == item and lost.expires == day)
          .sum(lost => lost.units)
        == food.count(unit => not unit.is_eaten and unit.expires == day)
    }
  }

  expect actual.waste.map(lost => (lost.expires, lost.item)).is_sorted()
  expect actual.waste.all(lost => lost.units > 0 and lost.expires <= world.last_day)

  // No substitute costs a meal any of its own menu, by the dates that the cook knew at the time.
  onward = replay(world.foreseen(), delay, actual.swaps)
  expect onward.from_menu
    == replay(world.foreseen(), delay, swaps_until_missed(world, delay)).from_menu

  // Nobody goes without while enough of a suitable substitute sits there, never to be eaten.
  for short in actual.shortages {
    slot = short.at.day * 3 + Int(short.at.meal)
    for rule in world.rules {
      if rule.item == short.item and short.diets.any(diet => has_bit(rule.suits, diet)) {
        expect onward.food.count(unit => unit.item == rule.substitute() and unit.is_edible(slot))
          < rule.takes
      }
    }
  }
}

test "a forecast agrees with the model, on time or late" (drawn: World, days_late: Small) {
  world = drawn.until(each(0..4))
  delay: Delay? = if each(false, true) { Delay { delivery: 0, days: days_late } } else { none }
  expect_agreement(world, delay, forecast.run(world.plan(), delay))
}

// Most worlds have a store that's far too small, so here each is within 3 litres of enough.
test "with little room to spare, a delivery fails just when some food has nowhere to go" (
  drawn: World,
  days_late: Small?,
) {
  var world = World { ..drawn, last_day: 3 }, food = List<Unit>()
  unload(edit food, world.stock, -1)
  for truck in world.trucks { unload(edit food, truck.crates, truck.due) }
  for store, edit litres in world.litres {
    most = drawn.trucks.map(truck => drawn.quarters(food, truck.due, store)).max() else 0
    litres = (most / 4 + litres % 7 - 3).clamp(0, 12)
  }

  delay = days_late.map(days => Delay { delivery: 0, days })
  expect_agreement(world, delay, forecast.run(world.plan(), delay))
}

data Load { day: DayNumber, store: StoreNumber, units: Few }

// Two stores overflow into a third. Their food is eaten daily, and the trucks all come for
// breakfast, so an extra often shrinks between two trucks, and two often come together.
test "an extra that's refused takes no room until its store's next delivery" (
  drawn: World,
  loads: [Load; 5],
  litres: [Small; store_count],
  portion: Small,
  days_late: Small?,
) {
  nothing = Crate { item: 0, units: 0, expires: 5 }
  guest = Stay { ends: [0, 11], diet: 0, guests: 1 }
  others = Stay { ..guest, diet: 1 }
  world = World {
    ..drawn,
    packing: [
      Packing { store: 0, quarter_litres: 3 },
      Packing { store: 1, quarter_litres: 2 },
      Packing { store: 2, quarter_litres: 1 },
      drawn.packing[3],
    ],
    litres: [litres[0], litres[1], litres[2]],
    overflow: [2, 2, 2],
    stock: [drawn.stock[0], nothing, nothing, nothing, nothing, nothing],
    trucks: loads.map(load => Truck {
      due: 3 * load.day,
      crates: [Crate { item: load.store, units: load.units, expires: 5 }, nothing, nothing],
    }),
    stays: [guest, others, others, others],
    dishes: [Dish { slot: 2, repeat: :daily, diets: 1, item: each(0, 1), units: portion }],
    last_day: 3,
  }

  delay = days_late.map(days => Delay { delivery: 0, days })
  expect_agreement(world, delay, forecast.run(world.plan(), delay))
}

test "naming overflow stores changes nothing but what fits" (world: World, days_late: Small?) {
  delay = days_late.map(days => Delay { delivery: 0, days })
  plain = forecast.run(World { ..world, overflow: [0, 1, 2] }.plan(), delay)
  expect plain.space.extras == []
  expect plain == Forecast { ..forecast.run(world.plan(), delay), space: plain.space }
}

test "a delivery's breaking point is the first delay at which the model is worse off" (
  drawn: World,
) {
  world = drawn.until(each(0..4))
  plan = world.plan()
  on_time = forecast.run(plan)
  before = replay(world, none, on_time.swaps)
  trials = delays.try_each(plan, on_time, 5)
  expect trials.map(trial => Int(trial.delivery))
    == List
      .filled_by(world.trucks.size, id => Int(id))
      .filter(id => world.trucks[id].due < world.slots())

  for trial in trials {
    worse = [1, 2, 3, 4, 5].first_where(days => {
      after = replay_surprised(world, Delay { delivery: trial.delivery, days })
      after.shortages.any(
        late => not before.shortages.any(
          due => due.0 == late.0 and due.1 == late.1 and due.2 >= late.2
        )
      )
        or after.overfills.any(
          late => not before.overfills.any(
            due => due.delivery == late.delivery
              and due.store == late.store
              and due.litres >= late.litres
          )
        )
    })

    expect trial.breaking_point() == worse
  }
}

// Returns everything that a late delivery's table could mention, by name and with its amount.
fn Outcome.troubles(self, last_day: Int) -> List<(Text, Int)> {
  var troubles = List<(Text, Int)>()
  for (at, item, units) in @shortages { troubles.push(("{at} lacks {item}", units)) }

  for over in @overfills {
    troubles.push(("{over.delivery} overfills {over.store}", Int(over.litres)))
  }

  for item in 0..item_count {
    troubles.push(
      (
        "{item} is replaced",
        @covers.filter(cover => cover.row.item == item).sum(cover => cover.units),
      )
    )
  }

  for item in 0..item_count {
    troubles.push(
      (
        "{item} spoils",
        @food.count(unit => unit.item == item and not unit.is_eaten and unit.expires <= last_day),
      )
    )
  }

  troubles
}

fn as_trouble(problem: delays.Problem) -> (Text, Int) {
  match problem {
    :short(short, _) => ("{short.at} lacks {short.item}", short.units)
    :overfill(over) => ("{over.delivery} overfills {over.store}", Int(over.litres))
    :substituted(item, units) => ("{item} is replaced", units)
    :waste(item, units) => ("{item} spoils", units)
  }
}

// The model goes on past the last day that's foreseen, where the checker stops trying.
test "a late delivery's table has just what's worse than with any shorter delay" (drawn: World) {
  world = drawn.until(each(0..4))
  plan = world.plan()
  on_time = forecast.run(plan)
  trials = delays.try_each(plan, on_time, 5)
  trial = trials.get(each(0, 1)) else return
  var seen = replay(world, none, on_time.swaps).troubles(world.last_day)
  for days in 1..=5 {
    late = replay_surprised(world, Delay { delivery: trial.delivery, days })
    worse = late.troubles(world.last_day).filter(((name, units)) => {
      units > 0 and not seen.any(earlier => earlier.0 == name and earlier.1 >= units)
    })

    setbacks = trial.setbacks.filter(setback => setback.days_late == days)
    expect setbacks.map(setback => as_trouble(setback.problem)) == worse
    for setback in setbacks {
      :short(short, is_first) = setback.problem else continue
      expect is_first
        == not late.shortages.any(((at, item, _)) => item == short.item and at.is_before(short.at))
    }

    seen.append(worse)
  }
}

test "a late delivery never changes a meal that comes before it was due" (drawn: World) {
  world = drawn.until(each(0..4))
  delay = Delay { delivery: each(0, 1), days: each(1, 2, 4) }
  due = sitting(world.trucks[delay.delivery].due)
  on_time = forecast.run(world.plan())
  late = forecast.run(world.plan(), delay)
  expect late.swaps.filter(swap => swap.at.is_before(due))
    == on_time.swaps.filter(swap => swap.at.is_before(due))
  expect late.shortages.filter(short => short.at.is_before(due))
    == on_time.shortages.filter(short => short.at.is_before(due))
}

test "checks that end by the last delivery's day serve their common meals alike" (
  world: World,
  days_late: Small?,
) {
  delay = days_late.map(days => Delay { delivery: each(0, 1), days })
  long = forecast.run(world.until(world.last_due()).plan(), delay)
  for last_day in 0..world.last_due() {
    short = forecast.run(world.until(last_day).plan(), delay)
    expect short.swaps == long.swaps.filter(swap => swap.at.day <= last_day)
    expect short.shortages == long.shortages.filter(shortage => shortage.at.day <= last_day)
    expect short.space.overfills
      == long.space.overfills.filter(overfill => overfill.at.day <= last_day)
    expect short.space.extras == long.space.extras.filter(extra => extra.at.day <= last_day)
  }
}

// With a row for each substitute at most, and all of them for everyone, there's only one way.
test "substitutes that nobody competes for are the ones that the model chooses" (
  drawn: World,
  days_late: Small?,
) {
  var world = World { ..drawn, rules: [], last_day: each(0..4) }
  for rule in drawn.rules {
    if world.rules.any(other => other.substitute() == rule.substitute()) { continue }
    world.rules.push(Rule { ..rule, suits: 7 })
  }

  delay = days_late.map(days => Delay { delivery: 0, days })
  model = live(world, delay, (slot, food, missing) => {
    var covers = List<Cover>(), lacking = copy missing
    for rule in world.rules {
      if lacking[rule.item] == 0 { continue }
      most = spare(world, delay, food, rule.substitute(), slot) * rule.replaces / rule.takes
      units = min(lacking[rule.item], most)
      lacking[rule.item] -= units
      if units > 0 {
        covers.push(Cover { at: sitting(slot), row: rule.row(), units })
      }
    }

    covers
  })

  actual = forecast.run(world.plan(), delay)
  covers = actual.swaps.map(swap => Cover { at: swap.at, row: swap.rule, units: swap.covered() })
  expect covers.size == model.covers.size and Set.of(covers) == Set.of(model.covers)
  expect_agreement(world, delay, actual)
}

// Returns the most of these needs that any cook could meet, one for one, from this much of each
// item. By the max-flow min-cut theorem, that's the least, over every group of items, of the food
// in the group plus the needs that something outside it suits. An item that's short itself stands
// in for nothing.
fn most_fed(world: World, needs: [Need], food: [Int], missing: [Int]) -> Int {
  var most = needs.sum(need => need.units)
  for group in 0..(1 << item_count) {
    var bound = 0
    for item, units in food {
      if has_bit(group, item) { bound += units }
    }

    for need in needs {
      has_other_food = not has_bit(group, need.item) or world.rules.any(rule => {
        rule.item == need.item
          and has_bit(rule.suits, need.diet)
          and not has_bit(group, rule.substitute())
          and missing[rule.substitute()] == 0
      })

      if has_other_food { bound += need.units }
    }

    most = min(most, bound)
  }

  most
}

// Returns what each need lacks, for a cook who does the best for each in turn, by item and diet.
fn unmet_needs(world: World, delay: Delay?, slot: Int, food: [Unit], missing: [Int]) -> List<Need> {
  if missing.sum() == 0 { return [] }
  to_share = List.filled_by(item_count, item => if missing[item] > 0 {
    world.wanted(slot, item) - missing[item]
  } else {
    spare(world, delay, food, item, slot)
  })

  var needs = List<Need>(), unmet = List<Need>(), fed = 0
  for item in 0..item_count {
    for diet in 0..diet_count {
      units = world.need(slot, item, diet)
      if missing[item] == 0 or units == 0 { continue }
      needs.push(Need { item, diet, units })
      more = most_fed(world, needs, to_share, missing) - fed
      fed += more
      if more < units { unmet.push(Need { item, diet, units: units - more }) }
    }
  }

  unmet
}

test "one for one, each shortage and its diets are what the best cook would be left with" (
  drawn: World,
  days_late: Small?,
) {
  world = World {
    ..drawn,
    rules: drawn.rules.map(rule => Rule { ..rule, replaces: 1, takes: 1 }),
    last_day: each(0..4),
  }

  delay = days_late.map(days => Delay { delivery: 0, days })
  actual = forecast.run(world.plan(), delay)
  _ = live(world, delay, (slot, food, missing) => {
    unmet = unmet_needs(world, delay, slot, food, missing).group_by(need => need.item)
    expect actual.shortages
        .filter(short => short.at == sitting(slot))
        .map(short => (short.item, Int(short.units), short.diets))
      == unmet.map(
        (item, needs) => (item, needs.sum(need => need.units), needs.map(need => need.diet))
      )
    audited_covers(world, slot, actual.swaps)
  })
}
