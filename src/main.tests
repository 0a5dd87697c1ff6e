// These tests run the real main on a simulated machine.
import unicode
import server/scenarios { CommandResult, run_command, write_file }

// Two guests have three dinners of 200 g of beef each, and the truck comes in time for the third.
const sheets: List<(Str, Str)> = [
  (
    "camp/substitutes.csv",
    "item,quantity,substitute,substitute quantity,suits\nbeef,300,beans,1,all\n",
  ),
  ("camp/storage.csv", "store,litres\nfreezer,2\n"),
  ("camp/items.csv", "item,unit,store,litres each\nbeef,g,freezer,0.002\nbeans,tin,none,\n"),
  ("camp/stock.csv", "item,quantity,expires\nbeef,800,2027-03-05\n"),
  (
    "camp/orders.csv",
    "delivery,due,first meal,item,quantity,expires\nTruck,2027-03-03,dinner,beef,400,9 days\n",
  ),
  (
    "camp/bookings.csv",
    "arrives,first meal,leaves,last meal,standard\n2027-03-01,dinner,2027-03-03,dinner,2\n",
  ),
  (
    "camp/menus.csv",
    "day,meal,diets,item,per guest\ndaily,breakfast,all,beans,0\ndaily,lunch,all,beans,0\ndaily,dinner,all,beef,200\n",
  ),
]

fn with_camp(scene: fn()) {
  scenarios.run(main, autostart: false, files: sheets.map(x => (x.0, x.1.bytes)), scene)
}

test "a sound plan passes" with scenarios {
  with_camp(() => {
    expect run_command("camp --from 2027-03-01 --delay 0") == CommandResult {
      stdout: """
        Checked 7 meals from Mon 1 Mar 2027 to Wed 3 Mar 2027.
        Diets: standard.

        Stock, with every delivery on time
          Item   Unit  Opening  Delivered  Eaten  Spoiled  Left
          beef   g         800        400  1,200        0     0
          beans  tin         0          0      0        0     0

        The stores will last if every delivery is on time.

        """,
    }
  })
}

test "input that can't be checked exits with 2, and prints no report" with scenarios {
  with_camp(() => {
    expect run_command("nowhere --from 2027-03-01") == CommandResult {
      exit_code: 2,
      stderr: "stores: nowhere/storage.csv: no such file or folder\n",
    }

    write_file("camp/menus.csv", "day,meal,diets,item,per guest\ndaily,lunch,all,beef,1000000000\n")
    expect run_command("camp --from 2027-03-01 --delay 0") == CommandResult {
      exit_code: 2,
      stderr: "stores: Tue 2 Mar 2027 lunch needs more than a billion g of beef\n",
    }

    expect run_command("camp --from soon").exit_code == 2
  })
}

test "a booking's notes may have a line for each guest" with scenarios {
  with_camp(() => {
    plain = run_command("camp --from 2027-03-01 --delay 0")
    write_file(
      "camp/bookings.csv",
      """
        arrives,first meal,leaves,last meal,standard,notes
        2027-03-01,dinner,2027-03-03,dinner,2,"Ann; no nuts
        Bob; no fish
        Guide; eats with the staff"
        """,
    )
    expect plain.exit_code == 0 and run_command("camp --from 2027-03-01 --delay 0") == plain
  })
}

// Ten guests stay from breakfast on Monday 1 March until `leaves`. There's always room, and each
// meal has nothing but what `menu` gives it.
fn write_sheets(items: [Str], stock: [Str], orders: [Str], leaves: Str, menu: [Str]) {
  write_sheet("items", "item,unit,store,litres each", items.map(item => "{item},none,").join("\n"))
  write_sheet("stock", "item,quantity,expires", stock.join("\n"))
  write_sheet("orders", "delivery,due,first meal,item,quantity,expires", orders.join("\n"))
  write_sheet(
    "bookings",
    "arrives,first meal,leaves,last meal,standard",
    "2027-03-01,breakfast,{leaves},10",
  )
  (item, _) = items[0].cut(',')
  nothing = ["breakfast", "lunch", "dinner"].map(meal => "daily,{meal},standard,{item},0\n")
  write_sheet("menus", "day,meal,diets,item,per guest", nothing.join("") + menu.join("\n"))
  write_sheet("substitutes", "item,quantity,substitute,substitute quantity,suits", "")
}

fn write_sheet(name: Str, headings: Str, rows: Str) {
  write_file("camp/{name}.csv", "{headings}\n{rows}")
}

test "an overflow store that's unknown, or the store itself, is refused" with scenarios {
  with_camp(() => {
    name = each("Deep freeze", "Freezer")
    write_sheet("storage", "store,litres,overflow", "Freezer,40,{name}\nChest freezer,10,")
    expect run_command("camp --from 2027-03-01 --delay 0") == CommandResult {
      exit_code: 2,
      stderr: `stores: storage.csv, row 2: "overflow" should be another store from storage.csv,`
        + " or none, not \"{name}\"\n",
    }
  })
}

// A week in which 2,000 g of beef, or 3 litres, is eaten at each dinner.
fn write_freezers(stores: [Str], stock: [Str], orders: [Str], more_items: [Str] = []) {
  write_sheets(["Beef,g"], stock, orders, "2027-03-07,dinner", ["daily,dinner,standard,Beef,200"])
  write_sheet("storage", "store,litres,overflow", stores.join("\n"))
  write_sheet(
    "items",
    "item,unit,store,litres each",
    "Beef,g,Freezer,0.0015\n" + more_items.join("\n"),
  )
}

const two_freezers: List<Str> = ["Freezer,40,Chest freezer", "Chest freezer,10,"]

fn write_beef_order(stores: [Str], grams: Int) {
  write_freezers(
    stores,
    ["Beef,10000,never"],
    ["Maun truck,2027-03-03,lunch,Beef,{grams},2027-05-30"],
  )
}

// Returns the exit code, and what the report says after the stock. Ice cream goes in the chest
// freezer and milk in the cold room, by the millilitre, and neither is eaten.
fn check_space(stores: [Str], stock: [Str], orders: [Str], delay: Int = 0) -> (Int, Text) {
  write_freezers(
    stores + ["Cold room,20,Chest freezer"],
    stock,
    [orders.map(order => "{order},never").join("\n")],
    ["Ice cream,ml,Chest freezer,0.001", "Milk,ml,Cold room,0.001"],
  )
  result = run_command("camp --from 2027-03-01 --delay {delay}")
  (result.exit_code, result.stdout.split_text("\n\n").list()[2..].join("\n\n"))
}

// With 10,000 g in stock, this makes 44.25 litres. That's down to 41.25 a day later.
const extra_beef: Str = "Truck,2027-03-03,lunch,Beef,23500"

const beef_wont_fit: Str = """
  Deliveries that won't fit
    Delivery  Due             Store    Litres needed  Litres it holds
    Truck     Wed 3 Mar 2027  Freezer             45               40

  The plan needs attention:
    1 delivery won't fit.

  """

const beef_goes_in_chest: Str = """
  Deliveries that need an overflow store
    Delivery  Due             Store    Extra litres  Put in
    Truck     Wed 3 Mar 2027  Freezer             5  Chest freezer

  The stores will last if every delivery is on time.

  """

test "an extra has to fit beside the overflow store's own food, before rounding" with scenarios {
  with_camp(() => {
    (ice_cream, expected) = each((5750, (0, beef_goes_in_chest)), (5751, (1, beef_wont_fit)))
    (code, text) = if each(true, false) {
      check_space(two_freezers, ["Beef,10000,never", "Ice cream,{ice_cream},never"], [extra_beef])
    } else {
      same_truck = "Truck,2027-03-03,lunch,Ice cream,{ice_cream}"
      check_space(two_freezers, ["Beef,10000,never"], [extra_beef, same_truck])
    }

    expect code == expected.0 and text == expected.1
  })
}

test "two extras can't have the same room, unless one could never have gone there" with scenarios {
  with_camp(() => {
    stock: List<Str> = ["Beef,10000,never"]
    (code, text) =
      check_space(two_freezers, stock, [extra_beef, "Truck,2027-03-03,lunch,Milk,25750"])
    expect code == 0 and text.contains("""
        Truck     Wed 3 Mar 2027  Freezer               5  Chest freezer
        Truck     Wed 3 Mar 2027  Cold room             6  Chest freezer
      """)

    expect check_space(two_freezers, stock, [extra_beef, "Truck,2027-03-03,lunch,Milk,25751"]).1
      .starts_with("""
        Deliveries that won't fit
          Delivery  Due             Store      Litres needed  Litres it holds
          Truck     Wed 3 Mar 2027  Freezer               45               40
          Truck     Wed 3 Mar 2027  Cold room             26               20

        The plan
        """)

    expect check_space(two_freezers, stock, [extra_beef, "Truck,2027-03-03,lunch,Milk,30001"]).1
      .starts_with("""
        Deliveries that won't fit
          Delivery  Due             Store      Litres needed  Litres it holds
          Truck     Wed 3 Mar 2027  Cold room             31               20

        Deliveries that need an overflow store
          Delivery  Due             Store    Extra litres  Put in
          Truck     Wed 3 Mar 2027  Freezer             5  Chest freezer
        """)

    expect check_space(two_freezers, stock, [extra_beef, "Van,2027-03-02,lunch,Milk,25751"]).1
      .starts_with(beef_wont_fit.cut_text("The plan").0)
  })
}

test "a later delivery has to fit beside an extra, until that's eaten" with scenarios {
  with_camp(() => {
    stock: List<Str> = ["Beef,10000,never"]
    (code, text) =
      check_space(two_freezers, stock, [extra_beef, "Van,2027-03-04,lunch,Ice cream,8751"])
    expect code == 1 and text.starts_with("""
      Deliveries that won't fit
        Delivery  Due             Store          Litres needed  Litres it holds
        Van       Thu 4 Mar 2027  Chest freezer             11               10
      """)

    van = each("Van,2027-03-04,lunch,Ice cream,8750", "Van,2027-03-05,lunch,Ice cream,10000")
    expect check_space(two_freezers, stock, [extra_beef, van]) == (0, beef_goes_in_chest)
  })
}

test "a late truck's extra is still there for longer, if it misses a meal" with scenarios {
  with_camp(() => {
    orders: List<Str> = [
      "Truck,2027-03-03,lunch,Beef,29500",
      "Van,2027-03-05,lunch,Ice cream,10000",
    ]
    (code, text) = check_space(two_freezers, ["Beef,4000,never"], orders, delay: 1)
    expect code == 1 and text.starts_with("Deliveries that need an overflow store")
    expect text.contains(
      "Van won't fit on Fri 5 Mar 2027: Chest freezer needs 12 litres and holds 10"
    )
  })
}

test "the opening stock's extra takes up room, however large it is" with scenarios {
  with_camp(() => {
    (milk, needed) = each((25000, 11), (31000, 17))
    stock: List<Str> = ["Beef,14000,never", "Milk,{milk},never"]
    expect check_space(two_freezers, stock, []).0 == 0

    (code, text) = check_space(two_freezers, stock, ["Van,2027-03-04,lunch,Ice cream,6000"])
    expect code == 1 and text.contains("Chest freezer             {needed}               10\n")
  })
}

test "no room is made for an extra by moving food on to a third store" with scenarios {
  with_camp(() => {
    stores: List<Str> = ["Freezer,40,Chest freezer", "Chest freezer,10,Lodge", "Lodge,100,"]
    expect check_space(stores, ["Beef,10000,never", "Ice cream,8000,never"], [extra_beef])
      == (1, beef_wont_fit)

    (ice_cream, needed) = each((9000, 11), (10750, 12), (11000, 13))
    van = "Van,2027-03-04,lunch,Ice cream,{ice_cream}"
    (code, text) = check_space(stores, ["Beef,10000,never"], [extra_beef, van])
    expect code == 1 and text.contains("Chest freezer             {needed}               10\n")
  })
}

// Returns rows of menus.csv that serve nothing, on purpose, at each of these meals.
fn nothing_for(meals: [Str], diets: Str, item: Str) -> Text {
  meals.map(meal => "daily,{meal},{diets},{item},0\n").join("")
}

test "a truck is one delivery, however its name is spaced, and is printed as on its first row"
    with scenarios {
  with_camp(() => {
    (first, second) = each(("Maun truck", "Maun  truck"), ("Maun  truck", "Maun truck"))
    write_sheets(
      items: ["Beef,kg", "Chicken,kg", "Sea bream,kg"],
      stock: [],
      orders: [
        "{first},2027-03-01,lunch,Beef,1,never",
        "{second},2027-03-01,lunch,Chicken,1,never",
        "Maun\u{a0}truck,2027-03-01,lunch,Sea bream,1,never",
      ],
      leaves: "2027-03-07,dinner",
      menu: ["Mon,dinner,standard,Beef,1"],
    )
    write_guests("standard", "2027-03-01,breakfast,2027-03-07,dinner,1")
    write_substitutes(["Beef,1,Chicken,1,standard", "Beef,1,Sea bream,1,standard"])
    expect run_command("camp --from 2027-03-01") == CommandResult {
      exit_code: 1,
      stdout: """
        Checked 21 meals from Mon 1 Mar 2027 to Sun 7 Mar 2027.
        Diets: standard.

        Stock, with every delivery on time
          Item       Unit  Opening  Delivered  Eaten  Spoiled  Left
          Beef       kg          0          1      1        0     0
          Chicken    kg          0          1      0        0     1
          Sea bream  kg          0          1      0        0     1

        If {first}, due Mon 1 Mar 2027, is late
          Late by  What's new or worse
          1 day    Mon 1 Mar 2027 dinner fails: Beef is short by 1 kg for standard (its first shortage)

        The plan needs attention:
          1 delivery would fail a meal or overfill a store if up to 3 days late.

        """,
    }
  })
}

fn write_guests(diets: Str, booking: Str) {
  write_sheet("bookings", "arrives,first meal,leaves,last meal,{diets}", booking)
}

fn write_substitutes(rows: [Str]) {
  write_sheet("substitutes", "item,quantity,substitute,substitute quantity,suits", rows.join("\n"))
}

test "stores, items, diets and headings match however they're spaced" with scenarios {
  with_camp(() => {
    diets = "standard / teetotal / gluten free"
    write_sheet("storage", "store,litres", "Dry store,5")
    write_sheet(
      "items",
      "item,unit,store,litres each",
      "Tomatoes,g,none,\nTinned tomatoes,tin,Dry\u{a0}store,0.5",
    )
    write_sheet("stock", "item,quantity,expires", "Tinned  tomatoes,3,never")
    write_sheet("orders", "delivery,due,first meal,item,quantity,expires", "")
    write_guests("standard,teetotal,gluten free", "2027-03-01,lunch,2027-03-01,lunch,2,1,1")
    write_sheet(
      "menus",
      "day,meal,diets,item,per  guest",
      nothing_for(["breakfast", "dinner"], diets, "Tomatoes") + "daily,lunch,{diets},Tomatoes,100",
    )
    write_substitutes([
      "Tomatoes,400,Tinned tomatoes,1,standard / teetotal",
      "Tomatoes,400,Tinned tomatoes,1,gluten  free",
    ])
    expect run_command("camp --from 2027-03-01 --delay 0") == CommandResult {
      stdout: """
        Checked 1 meal from Mon 1 Mar 2027 to Mon 1 Mar 2027.
        Diets: standard, teetotal, gluten free.

        Stock, with every delivery on time
          Item             Unit  Opening  Delivered  Eaten  Spoiled  Left
          Tomatoes         g           0          0      0        0     0
          Tinned tomatoes  tin         3          0      2        0     1

        Shortfalls that substitutes cover
          Item      First needed          In all  Replaced by            For
          Tomatoes  Mon 1 Mar 2027 lunch   400 g  2 tin Tinned tomatoes  standard, teetotal, gluten free

        The stores will last if every delivery is on time.

        """,
    }
  })
}

// Unicode has these 17 kinds of space.
const spaces: List<Str> = [
  " ",
  "\u{a0}",
  "\u{202f}",
  "\u{2007}",
  "\u{1680}",
  "\u{2000}",
  "\u{2001}",
  "\u{2002}",
  "\u{2003}",
  "\u{2004}",
  "\u{2005}",
  "\u{2006}",
  "\u{2008}",
  "\u{2009}",
  "\u{200a}",
  "\u{205f}",
  "\u{3000}",
]

type SpaceKind = Int where 0 <= it < 17
data Gap { first: SpaceKind, more: List<SpaceKind> }

fn Gap.text(self) -> Text { spaces[@first] + @more.map(kind => spaces[kind]).join("") }

// Every kind of name has two words here, and is used on more than one row.
const wordy_sheets: List<(Str, Str)> = [
  ("storage", "store;litres;overflow\nBig freezer;4;Chest freezer\nChest freezer;9;"),
  (
    "items",
    """
      item;unit;store;litres each;pack
      Beef mince;kg;Big freezer;1;
      Sea bream;kg;Chest freezer;1;2
      """,
  ),
  ("stock", "item;quantity;expires\nBeef mince;2;never\nSea bream;1;never"),
  (
    "orders",
    """
      delivery;due;first meal;item;quantity;expires
      Maun truck;2027-03-02;lunch;Beef mince;6;never
      Maun truck;2027-03-02;lunch;Sea bream;?;never
      """,
  ),
  (
    "bookings",
    """
      arrives;first meal;leaves;last meal;no pork;gluten free
      2027-03-01;dinner;2027-03-05;dinner;1;1
      """,
  ),
  (
    "menus",
    """
      day;meal;diets;item;per guest
      daily;breakfast;all;Sea bream;0
      daily;lunch;all;Sea bream;0
      daily;dinner;no pork / gluten free;Beef mince;1
      """,
  ),
  (
    "substitutes",
    """
      item;quantity;substitute;substitute quantity;suits
      Beef mince;1;Sea bream;1;no pork / gluten free
      """,
  ),
]

// Checks the wordy sheets, with each space in turn replaced by the next of these.
fn check_spaced(gaps: [Text]) -> CommandResult {
  var used = 0
  for (name, text) in wordy_sheets {
    var spaced = ""
    for word in text.split(' ') {
      if not spaced.is_empty() {
        spaced.add(gaps[used % gaps.size])
        used += 1
      }

      spaced.add(word)
    }

    write_file("camp/{name}.csv", spaced)
  }

  run_command("camp --from 2027-03-01 --order")
}

test "the spaces between words change no word or number of the report" (gaps: [Gap; 7])
    with scenarios {
  with_camp(() => {
    plain = check_spaced([" "])
    spaced = check_spaced(gaps.map(gap => gap.text()))
    expect plain.exit_code == 1 and spaced.exit_code == 1
    expect unicode.words(spaced.stdout) == unicode.words(plain.stdout)
  })
}

// Orders a week's lettuce for 6 standard and 2 vegan guests, whose booking has one more column.
fn order_lettuce(heading: Str) -> CommandResult {
  write_sheets(
    items: ["Lettuce,g"],
    stock: [],
    orders: ["Maun truck,2027-03-01,breakfast,Lettuce,?,never"],
    leaves: "2027-03-07,dinner",
    menu: [nothing_for(["breakfast", "dinner"], "all", "Lettuce"), "daily,lunch,all,Lettuce,50"],
  )
  write_guests("standard,vegan,{heading}", "2027-03-01,breakfast,2027-03-07,dinner,6,2,8")
  run_command("camp --from 2027-03-01 --delay 0 --order")
}

test "a total of the guests is refused, and isn't fed" with scenarios {
  with_camp(() => {
    expect order_lettuce("Total guests") == CommandResult {
      exit_code: 2,
      stderr: `stores: bookings.csv: "total guests" is a total and not a diet,`
        + " so remove the column\n",
    }

    expect order_lettuce("notes").stdout.contains(" 2,800 g\n")
  })
}

table Word    | text: Str  | is_total: Bool {
  total       | "total"    | true
  capitalized | "Total"    | true
  shouted     | "TOTAL"    | true
  guests      | "guests"   | false
  teetotal    | "teetotal" | false
  totally     | "Totally"  | false
}

test "a column of guests is fed unless one of its words is total" (
  first: Word,
  rest: List<(Gap, Word)>,
) with scenarios {
  with_camp(() => {
    result = order_lettuce(first.text + rest.map(((gap, word)) => gap.text() + word.text).join(""))
    if first.is_total or rest.any(((_, word)) => word.is_total) {
      expect result.exit_code == 2 and result.stdout == ""
      expect result.stderr.ends_with("is a total and not a diet, so remove the column\n")
    } else {
      expect result.exit_code == 0 and result.stdout.contains(" 5,600 g\n")
    }
  })
}

// One guest stays a week, and eats only `dinner`. A kg of beef takes a litre of the 40-litre
// freezer, and a tub of ice cream takes one of the 10-litre chest that it overflows into.
fn check_chest(stock: [Str], orders: [Str], dinner: Str, delay: Int) -> CommandResult {
  write_sheets(
    items: ["Beef,kg"],
    stock: [stock.map(row => "{row},never").join("\n")],
    orders: [orders.map(row => "{row},never").join("\n")],
    leaves: "2027-03-07,dinner",
    menu: ["daily,dinner,standard,{dinner}"],
  )
  write_sheet("storage", "store,litres,overflow", "Freezer,40,Chest\nChest,10,")
  write_sheet("items", "item,unit,store,litres each", "Beef,kg,Freezer,1\nIce cream,tub,Chest,1")
  write_guests("standard", "2027-03-01,breakfast,2027-03-07,dinner,1")
  run_command("camp --from 2027-03-01 --delay {delay}")
}

test "a late delivery that leaves the chest fuller is worse" with scenarios {
  with_camp(() => {
    orders: List<Str> = [
      "Meat,2027-03-01,lunch,Beef,45",
      "Dairy,2027-03-03,lunch,Ice cream,8",
      "Flight,2027-03-04,breakfast,Ice cream,3",
    ]
    expect check_chest([], orders, dinner: "Beef,0", delay: 1) == CommandResult {
      exit_code: 1,
      stdout: """
        Checked 21 meals from Mon 1 Mar 2027 to Sun 7 Mar 2027.
        Diets: standard.

        Stock, with every delivery on time
          Item       Unit  Opening  Delivered  Eaten  Spoiled  Left
          Beef       kg          0         45      0        0    45
          Ice cream  tub         0         11      0        0    11

        Deliveries that won't fit
          Delivery  Due             Store  Litres needed  Litres it holds
          Dairy     Wed 3 Mar 2027  Chest             13               10
          Flight    Thu 4 Mar 2027  Chest             16               10

        Deliveries that need an overflow store
          Delivery  Due             Store    Extra litres  Put in
          Meat      Mon 1 Mar 2027  Freezer             5  Chest

        If Meat, due Mon 1 Mar 2027, is late
          Up to 1 day late, nothing gets worse.

        If Dairy, due Wed 3 Mar 2027, is late
          Late by  What's new or worse
          1 day    Dairy won't fit on Thu 4 Mar 2027: Chest needs 16 litres and holds 10

        If Flight, due Thu 4 Mar 2027, is late
          Up to 1 day late, nothing gets worse.

        The plan needs attention:
          2 deliveries won't fit.
          1 delivery would fail a meal or overfill a store if up to 1 day late.

        """,
    }
  })
}

test "a late delivery that leaves the chest emptier is no worse" with scenarios {
  with_camp(() => {
    orders: List<Str> = ["Meat,2027-03-01,lunch,Beef,45", "Dairy,2027-03-03,lunch,Ice cream,8"]
    expect check_chest(["Ice cream,5"], orders, dinner: "Ice cream,1", delay: 1) == CommandResult {
      exit_code: 1,
      stdout: """
        Checked 21 meals from Mon 1 Mar 2027 to Sun 7 Mar 2027.
        Diets: standard.

        Stock, with every delivery on time
          Item       Unit  Opening  Delivered  Eaten  Spoiled  Left
          Beef       kg          0         45      0        0    45
          Ice cream  tub         5          8      7        0     6

        Deliveries that won't fit
          Delivery  Due             Store  Litres needed  Litres it holds
          Dairy     Wed 3 Mar 2027  Chest             16               10

        Deliveries that need an overflow store
          Delivery  Due             Store    Extra litres  Put in
          Meat      Mon 1 Mar 2027  Freezer             5  Chest

        If Meat, due Mon 1 Mar 2027, is late
          Up to 1 day late, nothing gets worse.

        If Dairy, due Wed 3 Mar 2027, is late
          Up to 1 day late, nothing gets worse.

        The plan needs attention:
          1 delivery won't fit.

        """,
    }
  })
}

const too_much_beef: Str = "Meat,2027-03-01,lunch,Beef,55"

test "a refused extra doesn't turn up in the chest once some is eaten" with scenarios {
  with_camp(() => {
    orders: List<Str> = [too_much_beef, "Dairy,2027-03-03,lunch,Ice cream,2"]
    expect check_chest([], orders, dinner: "Beef,3", delay: 1) == CommandResult {
      exit_code: 1,
      stdout: """
        Checked 21 meals from Mon 1 Mar 2027 to Sun 7 Mar 2027.
        Diets: standard.

        Stock, with every delivery on time
          Item       Unit  Opening  Delivered  Eaten  Spoiled  Left
          Beef       kg          0         55     21        0    34
          Ice cream  tub         0          2      0        0     2

        Deliveries that won't fit
          Delivery  Due             Store    Litres needed  Litres it holds
          Meat      Mon 1 Mar 2027  Freezer             55               40

        If Meat, due Mon 1 Mar 2027, is late
          Late by  What's new or worse
          1 day    Mon 1 Mar 2027 dinner fails: Beef is short by 3 kg for standard (its first shortage)

        If Dairy, due Wed 3 Mar 2027, is late
          Up to 1 day late, nothing gets worse.

        The plan needs attention:
          1 delivery won't fit.
          1 delivery would fail a meal or overfill a store if up to 1 day late.

        """,
    }
  })
}

test "the next delivery for a store has its extra judged afresh" with scenarios {
  with_camp(() => {
    orders: List<Str> = [
      too_much_beef,
      "Top-up,2027-03-04,lunch,Beef,2",
      "Dairy,2027-03-05,lunch,Ice cream,6",
    ]
    expect check_chest([], orders, dinner: "Beef,3", delay: 0) == CommandResult {
      exit_code: 1,
      stdout: """
        Checked 21 meals from Mon 1 Mar 2027 to Sun 7 Mar 2027.
        Diets: standard.

        Stock, with every delivery on time
          Item       Unit  Opening  Delivered  Eaten  Spoiled  Left
          Beef       kg          0         57     21        0    36
          Ice cream  tub         0          6      0        0     6

        Deliveries that won't fit
          Delivery  Due             Store    Litres needed  Litres it holds
          Meat      Mon 1 Mar 2027  Freezer             55               40
          Dairy     Fri 5 Mar 2027  Chest               11               10

        Deliveries that need an overflow store
          Delivery  Due             Store    Extra litres  Put in
          Top-up    Thu 4 Mar 2027  Freezer             8  Chest

        The plan needs attention:
          2 deliveries won't fit.

        """,
    }
  })
}

test "deliveries for one meal see each other's extras, whichever is first on the sheet"
    with scenarios {
  with_camp(() => {
    is_beef_first = each(true, false)
    dairy = "Dairy,2027-03-04,lunch,Ice cream,6"

    // There are 46 litres of beef by then, so 2 more have an extra of 8, and 5 more have one of 11.
    (beef, is_chest_full) = each((2, true), (5, false))
    top_up = "Top-up,2027-03-04,lunch,Beef,{beef}"
    together: List<Str> = if is_beef_first { [top_up, dairy] } else { [dairy, top_up] }
    report = check_chest([], [too_much_beef] + together, dinner: "Beef,3", delay: 0).stdout
    expect report.contains("Top-up    Thu 4 Mar 2027  Freezer             {46 + beef} ")
    expect report.contains("Dairy     Thu 4 Mar 2027  Chest               14 ") == is_chest_full
    expect report.ends_with("{if is_chest_full { 3 } else { 2 }} deliveries won't fit.\n")
  })
}
