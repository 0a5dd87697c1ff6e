// Compares --order with a slow model, written from the rules in README.md and NOTES.md, that tries
// one pack after another in every timetable. The program is given the model's camp as sheets.
import ./calendar { Meal }
import ./camp { Period }
import ./command/sheets { Sheets }
import ./input
import ./ordering
import ./plan { Plan }

// The camps are small, so that things collide: 3 items, 3 diets, 3 trucks, and 18 meals over days 0
// to 5 of 1970. The stock is counted on day 1, so a truck on day 0 is in the past.
const first_day = 1
const plenty = 1_000_000

type Three = Int where 0 <= it < 3
type Diets = Int where 1 <= it <= 7  // There's a bit for each diet.
type Slot = Int where 0 <= it < 18
type Few = Int where 0 <= it <= 30
type Small = Int where 1 <= it <= 3
type Life = Int where 0 <= it <= 5
type LastDay = Int where first_day <= it <= 5

data Crate { item: Three, units: Few, expires: Life }
data Order { truck: Three, item: Three, units: Few, is_fixed: Bool, life: Life }
data Dish { slot: Slot, is_once: Bool, diets: Diets, item: Three, units: Small }
data Rule { item: Three, is_next: Bool, suits: Diets, replaces: Small, takes: Small }

pub data World {
  packs: [Small?; 3],
  stock: [Crate; 3],
  dues: [Slot; 3],
  orders: [Order; 9],
  guests: [Small; 3],
  dishes: [Dish; 5],
  rules: List<Rule>,
  last_day: LastDay,
  delay: Life,
}

fn Rule.substitute(self) -> Int {
  (@item + if @is_next { 1 } else { 2 }) % 3
}

// A sheet can't give a diet the same substitute twice, so each row keeps only its new diets.
fn World.substitutes(self) -> List<Rule> {
  var rows = List<Rule>()
  for rule in @rules {
    same = rows.filter(row => row.item == rule.item and row.substitute() == rule.substitute())
    suits = Diets.of(rule.suits & ~same.sum(row => row.suits)) else continue
    rows.push(Rule { ..rule, suits })
  }

  rows
}

fn has_bit(bits: Int, at: Int) -> Bool { (bits >> at) % 2 == 1 }

fn date(day: Int) -> Text { "1970-01-0{day + 1}" }

fn meal(slot: Int) -> Str { Meal.all[slot % 3].name }

fn diet_names(diets: Diets) -> Text {
  [0, 1, 2].filter(diet => has_bit(diets, diet)).map(diet => "diet {diet}").join("/")
}

// The open rows have a `?`, unless `units` is given.
pub fn World.sheets(self, units: [Int]? = none) -> Sheets {
  Sheets {
    storage: ["shed,100"],
    items: List.filled_by(@packs.size, item => {
      "{item},g,shed,1,{@packs[item].map(size => "{size}") else ""}"
    }),
    stock: @stock.map(crate => "{crate.item},{crate.units},{date(crate.expires)}"),
    orders: List.filled_by(@orders.size, row => {
      order = @orders[row]
      due = @dues[order.truck]
      open = if units is some(settled) { "{settled[row]}" } else { "?" }
      quantity = if order.is_fixed { "{order.units}" } else { open }
      "{order.truck},{date(due / 3)},{meal(due)},{order.item},{quantity},{order.life} days"
    }),
    diets: "diet 0,diet 1,diet 2",
    bookings: ["{date(0)},breakfast,{date(5)},dinner,{@guests[0]},{@guests[1]},{@guests[2]}"],
    menus: @dishes.map(dish => {
      day = if dish.is_once { date(dish.slot / 3) } else { "daily" }
      "{day},{meal(dish.slot)},{diet_names(dish.diets)},{dish.item},{dish.units}"
    }),
    substitutes: @substitutes().map(rule => {
      "{rule.item},{rule.replaces},{rule.substitute()},{rule.takes},{diet_names(rule.suits)}"
    }),
  }
}

// Returns the command's arguments for this camp's days and delay.
pub fn World.arguments(self) -> Text {
  "camp --from {date(first_day)} --to {date(@last_day)} --delay {@delay}"
}

fn World.is_past(self, order: Order) -> Bool { @dues[order.truck] / 3 < first_day }

// Returns the meals that are ordered for.
fn World.slots(self) -> List<Int> {
  last = max(@last_day, @orders.map(order => @dues[order.truck] / 3).max() else 0)
  List.filled_by(3 * (last + 1), slot => Int(slot)).filter(slot => slot / 3 >= first_day)
}

// Returns the meal that each truck comes for, in each timetable.
fn World.timetables(self) -> List<List<Int>> {
  on_time = @dues.map(due => Int(due))
  var all: List<List<Int>> = [on_time]
  for truck, due in @dues {
    if due / 3 < first_day { continue }
    for days in 1..=@delay {
      var late = copy on_time
      late[truck] += 3 * days
      all.push(late)
    }
  }

  all
}

fn World.need(self, slot: Int, item: Int, diet: Int) -> Int {
  @dishes
    .filter(dish => dish.slot == slot or (not dish.is_once and dish.slot % 3 == slot % 3))
    .filter(dish => dish.item == item and has_bit(dish.diets, diet))
    .sum(dish => dish.units * @guests[diet])
}

fn World.menu(self, item: Int) -> List<Int> {
  @slots().map(slot => [0, 1, 2].sum(diet => @need(slot, item, diet)))
}

data Heap { from: Int, expires: Int, left: Int }

// Returns how much of each meal's need is unmet, if the orders have these units and come then.
fn World.unmet(self, item: Int, needs: [Int], units: [Int], arrivals: [Int]) -> List<Int> {
  var heaps = @stock
    .filter(crate => crate.item == item)
    .map(crate => Heap { from: 0, expires: crate.expires, left: crate.units })
  for row, order in @orders {
    if order.item != item or @is_past(order) { continue }
    expires = @dues[order.truck] / 3 + order.life
    heaps.push(Heap { from: arrivals[order.truck], expires, left: units[row] })
  }

  var unmet = copy needs
  for at, slot in @slots() {
    while unmet[at] > 0 {
      oldest = List
          .filled_by(heaps.size, heap => heap)
          .filter(
            heap => heaps[heap].left > 0
              and heaps[heap].from <= slot
              and slot / 3 <= heaps[heap].expires
          )
          .min_by(heap => heaps[heap].expires)
        else break
      eaten = min(unmet[at], heaps[oldest].left)
      heaps[oldest].left -= eaten
      unmet[at] -= eaten
    }
  }

  unmet
}

fn World.unlimited(self) -> List<Int> {
  @orders.map(order => if order.is_fixed { Int(order.units) } else { plenty })
}

// Returns each item's need at each meal. That's its own place on the menus, and its share of what
// other items would lack with every open row unlimited.
fn World.needs(self, arrivals: [Int]) -> List<List<Int>> {
  var needs = [0, 1, 2].map(item => @menu(item))
  for item in 0..3 {
    lacks = @unmet(item, @menu(item), @unlimited(), arrivals)
    for at, slot in @slots() {
      var left = lacks[at], waiting: List<Int> = [0, 1, 2]
      for rule in @substitutes().filter(rule => rule.item == item) {
        firsts = waiting.filter(diet => has_bit(rule.suits, diet))
        waiting.retain(diet => not firsts.has(diet))
        taken = min(left, firsts.sum(diet => @need(slot, item, diet)))
        left -= taken
        needs[rule.substitute()][at] += (taken * rule.takes).ceil_div(rule.replaces)
      }
    }
  }

  needs
}

// A timetable, with each item's needs in it.
data Case { arrivals: List<Int>, needs: List<List<Int>> }

fn World.cases(self) -> List<Case> {
  @timetables().map(arrivals => Case { arrivals, needs: @needs(arrivals) })
}

// Returns how much of an item's need is unmet in each timetable.
fn World.shortfalls(self, cases: [Case], item: Int, units: [Int]) -> List<Int> {
  cases.map(case => @unmet(item, case.needs[item], units, case.arrivals).sum())
}

// Returns the rows of orders.csv by arrival, then by their truck's first row, and then as they are.
fn World.rows_by_arrival(self) -> List<Int> {
  List.filled_by(@orders.size, row => Int(row)).sorted_by(row => {
    truck = @orders[row].truck
    (Int(@dues[truck]), @orders.find_where(order => order.truck == truck) else 0)
  })
}

// Returns the quantity in each row of orders.csv. Each open row in turn gets the fewest packs that
// leave no more unmet, in any timetable, than if it were unlimited.
pub fn World.settled(self) -> List<Int> {
  cases = @cases()
  var units = @unlimited()
  for row in @rows_by_arrival() {
    order = @orders[row]
    if order.is_fixed { continue }
    least = @shortfalls(cases, order.item, units)
    units[row] = 0
    while @shortfalls(cases, order.item, units) != least { units[row] += @packs[order.item] else 1 }
  }

  units
}

// Returns the quantity that the program puts in each row of orders.csv.
fn World.ordered(self) -> List<Int> {
  files = @sheets().files()
  camp = input.read_camp(true, name => files.get(name) else panic("every sheet is there"))
  filled = ordering.fill(Plan.new(camp, Period { first: first_day, last: @last_day }), @delay)
  List.filled_by(@orders.size, row => {
    truck = @orders[row].truck
    delivery = filled.deliveries.first_where(delivery => delivery.name == "{truck}")
      else panic("every truck with a row is there")
    Int(delivery.goods[@orders[..row].count(order => order.truck == truck)].units)
  })
}

test "the quantities are the model's" (world: World) { expect world.ordered() == world.settled() }

test "substitutes aside, no meal lacks what larger open rows could have supplied" (world: World) {
  ordered = world.ordered()
  for arrivals in world.timetables() {
    for item in 0..3 {
      expect world.unmet(item, world.menu(item), ordered, arrivals)
        == world.unmet(item, world.menu(item), world.unlimited(), arrivals)
    }
  }
}

test "no open row could be one pack smaller" (world: World) {
  ordered = world.ordered()
  cases = world.cases()
  for row, order in world.orders {
    if order.is_fixed or ordered[row] == 0 { continue }
    var smaller = copy ordered
    smaller[row] -= world.packs[order.item] else 1
    expect world.shortfalls(cases, order.item, smaller).sum()
      > world.shortfalls(cases, order.item, ordered).sum()
  }
}
