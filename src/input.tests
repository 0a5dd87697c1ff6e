import ./calendar { Sitting }

const valid: List<(Str, Str)> = [
  ("storage.csv", "store,litres\nFreezer,300\n"),
  ("items.csv", "item,unit,store,litres each\nBeef,g,freezer,0.0015\nBeans,tin,none,\n"),
  ("stock.csv", "item,quantity,expires\nbeef,500,1970-01-04\nBEANS,3,never\n"),
  (
    "orders.csv",
    "delivery,due,first meal,item,quantity,expires\nTruck,1970-01-09,lunch,beef,1,5 days\n",
  ),
  (
    "bookings.csv",
    "party,arrives,first meal,leaves,last meal,Standard,Vegan,\nLee,1970-01-02,dinner,1970-01-03,lunch,,2,\n",
  ),
  ("menus.csv", "day,meal,diets,item,per guest\ndaily,lunch,all,beans,1\n"),
  (
    "substitutes.csv",
    "item,quantity,substitute,substitute quantity,suits\nbeef,400,beans,1,vegan\n",
  ),
]

fn valid_sheet(name: Str) -> Text {
  (_, text) = valid.first_where(pair => pair.0 == name) else panic("every sheet is there")
  text
}

// Reads the valid sheets, with more rows at the end of one.
fn read_with(file: Str, rows: Str, is_ordering: Bool = false) -> Camp {
  read_camp(is_ordering, name => valid_sheet(name) + if name == file { "{rows}\n" } else { "" })
}

fn mistake_in(file: Str, rows: Str, is_ordering: Bool = false) -> Text {
  _ = read_with(file, rows, is_ordering) catch e { return e.message }
  "none"
}

test "stock and bookings are read, with names in any case" {
  camp = read_with("", "")
  expect camp.diets == ["standard", "vegan"]
  expect camp.stock == [
    Goods { item: 0, units: 500, expires: 3 },
    Goods { item: 1, units: 3, expires: calendar.no_expiry },
  ]
  expect camp.bookings == [
    Booking {
      first: Sitting { day: 1, meal: :dinner },
      last: Sitting { day: 2, meal: :lunch },
      diet: 1,
      guests: 2,
    },
  ]
}

test "orders are grouped by name and date, in order of arrival" {
  camp = read_with(
    "orders.csv",
    "Truck,1970-01-02,dinner,beef,1,1970-01-05\ntruck,1970-01-09,lunch,beef,1,1 day",
  )
  expect camp.deliveries.map(delivery => delivery.due.day) == [1, 8]
  expect camp.deliveries[1].goods.map(goods => goods.expires) == [13, 9]
}

test "a delivery that's spelled differently, other than in case and spacing, is another" {
  other = each("Mauntruck", "Maun-truck", "Maun truck.")
  rows = ["Maun truck", other].map(name => "{name},1970-01-02,lunch,beef,1,never")
  expect read_with("orders.csv", rows.join("\n")).deliveries.map(delivery => delivery.name)
    == ["Maun truck", other, "Truck"]
}

test "a menu row is for a weekday or a date, and counts each diet once" {
  menu = read_with(
    "menus.csv",
    "Sun,dinner,Vegan / vegan,beans,1\nmonday,dinner,all,beef,1\n1970-01-03,dinner,vegan/standard,beef,1",
  ).menu
  expect menu.map(portion => portion.days) == [:daily, :weekly(7), :weekly(1), :once(2)]
  expect menu.map(portion => portion.diets) == [[0, 1], [1], [0, 1], [1, 0]]
}

test "a slip is refused, and never guessed at" {
  expect mistake_in("items.csv", "beef,kg,none,") == `items.csv, row 4: "beef" is listed twice`
  expect mistake_in("items.csv", "sea bream,g,none,\nsea  bream,g,none,").ends_with("listed twice")
  expect mistake_in("stock.csv", "bef,1,never")
    == `stock.csv, row 4: "item" should be an item from items.csv, not "bef"`
  expect mistake_in("stock.csv", "beef,1,").ends_with("or never, but it's blank")
  expect mistake_in("orders.csv", "Truck,1970-01-09,dinner,beef,1,never")
    .contains("lunch, like the rest")
  expect mistake_in("orders.csv", "Truck,1970-01-09,lunch,beef,1,5 weeks")
    .ends_with(`not "5 weeks"`)
  expect mistake_in("menus.csv", "daily,lunch,vegn,beans,1")
    .ends_with(`all, or some of standard / vegan, not "vegn"`)
  expect mistake_in("menus.csv", "daily,lunch,,beans,1").ends_with("but it's blank")
  expect mistake_in("menus.csv", "daily,tea,all,beans,1").ends_with(`lunch or dinner, not "tea"`)
  expect mistake_in("menus.csv", "someday,lunch,all,beans,1").ends_with(`not "someday"`)
  expect mistake_in("bookings.csv", ",1970-01-02,dinner,1970-01-02,lunch,1,,")
    .ends_with("before the first")
  expect mistake_in("bookings.csv", ",1970-01-02,lunch,1970-01-02,lunch,,,")
    .ends_with("a number of guests")
  expect mistake_in("bookings.csv", ",1970-01-02,lunch,1970-01-02,lunch,1,,4")
    .ends_with("has no heading")
}

test "bookings need a diet, with a name that a menu can use" {
  heading = "arrives,first meal,leaves,last meal{each("", ",all", ",a/b")}\n"
  expect diet_columns(sheet.parse("bookings.csv", heading, [])) fails Mistake { .. }
}

test "an item takes space in a listed store, or says that it takes none" {
  camp = read_with("", "")
  expect camp.stores == [Store { name: "Freezer", litres: 300 }]
  expect camp.items[0].space == Space { store: 0, each_unit: 0.0015 }
    and camp.items[1].space is none
  expect mistake_in("items.csv", "ice,g,{each("", "fridge")},1")
    .contains("a store from storage.csv")
  expect mistake_in("items.csv", "ice,g,freezer,{each("", "-1", "0.0000001")}")
    .contains("six decimal places")
  expect mistake_in("storage.csv", "freezer,1").ends_with("is listed twice")
  expect mistake_in("storage.csv", "None,1").ends_with(`can't be called "none"`)
}

// Returns each store's overflow, if this is what the sheet says for the second of three.
fn overflow_stores(cell: Str) -> List<StoreId?> {
  stores = "store,litres,Overflow\nShed,9,\nFreezer,40,{cell}\nChest freezer,10,freezer\n"
  camp = read_camp(false, name => if name == "storage.csv" { stores } else { valid_sheet(name) })
  camp.stores.map(store => store.overflow)
}

test "an overflow store is another store, on any row" {
  expect overflow_stores("Shed") == [none, 0, 1]
  expect overflow_stores(" CHEST freezer ") == [none, 2, 1]
  expect overflow_stores(each("", " ", "none", "None")) == [none, none, 1]

  bad = each("Deep freeze", "Freezer", " FREEZER")
  expect overflow_stores(bad) fails Mistake { .. }
}

test "a substitute has a rate, and has to say whom it suits" {
  expect read_with("", "").substitutes
    == [Substitute { item: 0, substitute: 1, rate: Rate { replaces: 400, takes: 1 }, suits: [1] }]
  expect mistake_in("substitutes.csv", "beans,1,beef,400,").ends_with("but it's blank")
  expect mistake_in("substitutes.csv", "beans,{each("0,beef,1", "1,beef,0")},all")
    .ends_with(`not "0"`)
  expect mistake_in("substitutes.csv", "beef,1,beef,1,all").ends_with("its own substitute")
}

type Three = Int where 0 <= it < 3
type Small = Int where 1 <= it <= 3

// `suits` has a bit for each diet.
data Rule { item: Three, is_next: Bool, replaces: Small, suits: Small }

test "substitutes are refused at the first row that gives a diet the same one again" (
  rules: List<Rule>,
) {
  items: List<Str> = ["beef", "beans", "rice"]
  suits: List<Str> = ["standard", "vegan", "all"]
  var text = "item,quantity,substitute,substitute quantity,suits\n"
  for rule in rules {
    substitute = items[(rule.item + if rule.is_next { 1 } else { 2 }) % 3]
    text.add("{items[rule.item]},{rule.replaces},{substitute},1,{suits[rule.suits - 1]}\n")
  }

  repeat = List.filled_by(rules.size, at => at).first_where(at => rules[..at].any(earlier => {
    earlier.item == rules[at].item
      and earlier.is_next == rules[at].is_next
      and (earlier.suits & rules[at].suits) != 0
  }))

  camp = read_camp(false, name => match name {
    "substitutes.csv" => text
    "items.csv" => valid_sheet(name) + "Rice,g,none,\n"
    else => valid_sheet(name)
  }) catch e {
    expect repeat is some(at) and e.message.starts_with("substitutes.csv, row {at + 2}: ")
    return
  }

  expect repeat is none and camp.substitutes.size == rules.size
}

test "only an order may be left open, and only when ordering" {
  row = "Truck,1970-01-09,lunch,beef, ? ,2 days"
  expect read_with("orders.csv", row, is_ordering: true).deliveries[0].goods == [
    Goods { item: 0, units: 1, expires: 13 },
    Goods { item: 0, units: 0, expires: 10, is_open: true },
  ]
  expect mistake_in("orders.csv", row)
    == `orders.csv, row 3: "quantity" is "?". Give a number, or use --order to work it out`
  expect mistake_in("stock.csv", "beef,?,never", is_ordering: true).ends_with(`not "?"`)
  expect mistake_in("orders.csv", "Truck,1970-01-09,lunch,beef,{each(",never", "?,")}", true)
    .ends_with("but it's blank")
}

// Returns each item's pack, if this is what the sheet says for beef and it's blank for beans.
fn packs(cell: Str, is_ordering: Bool) -> List<Int?> {
  items = "item,unit,store,litres each,Pack\nBeef,g,none,,{cell}\nBeans,tin,none,,\n"
  camp = read_camp(is_ordering, name => if name == "items.csv" { items } else { valid_sheet(name) })
  camp.items.map(item => item.pack.map(units => Int(units)))
}

test "a pack is a whole number of at least 1, and is only read when ordering" {
  expect packs("1", is_ordering: true) == [1, none]
  expect read_with("", "", is_ordering: true) == read_with("", "")

  bad = each("0", "-6", "1.5", "a box", "?", "1000000001")
  expect packs(bad, is_ordering: false) == [none, none]
  expect packs(bad, is_ordering: true) fails Mistake { .. }
}
