// These tests run the real main on a simulated machine.
import unicode
import server/scenarios { CommandResult, run_command, write_file }

// Two guests have three dinners of 200 g of beef each, and the truck comes in time for the third.
const sheets: List<(Str, Str)> = [
  (
    "camp/substitutes.csv",
    "item,quantity,substitute,substitute quantity,suits\nbeef,300,beans,1,all\n",
  ),
  ("camp/storage.csv", "store,litres\nfreezer,2\n"),
  ("camp/items.csv", "item,unit,store,litres each\nbeef,g,freezer,0.002\nbeans,tin,none,\n"),
  ("camp/stock.csv", "item,quantity,expires\nbeef,800,2027-03-05\n"),
  (
    "camp/orders.csv",
    "delivery,due,first meal,item,quantity,expires\nTruck,2027-03-03,dinner,beef,400,9 days\n",
  ),
  (
    "camp/bookings.csv",
    "arrives,first meal,leaves,last meal,standard\n2027-03-01,dinner,2027-03-03,dinner,2\n",
  ),
  (
    "camp/menus.csv",
    "day,meal,diets,item,per guest\ndaily,breakfast,all,beans,0\ndaily,lunch,all,beans,0\ndaily,dinner,all,beef,200\n",
  ),
]

fn with_camp(scene: fn()) {
  scenarios.run(main, autostart: false, files: sheets.map(x => (x.0, x.1.bytes)), scene)
}

test "a sound plan passes" with scenarios {
  with_camp(() => {
    expect run_command("camp --from 2027-03-01 --delay 0") == CommandResult {
      stdout: """
        Checked 7 meals from Mon 1 Mar 2027 to Wed 3 Mar 2027.
        Diets: standard.

        Stock, with every delivery on time
          Item   Unit  Opening  Delivered  Eaten  Spoiled  Left
          beef   g         800        400  1,200        0     0
          beans  tin         0          0      0        0     0

        The stores will last if every delivery is on time.

        """,
    }
  })
}

test "input that can't be checked exits with 2, and prints no report" with scenarios {
  with_camp(() => {
    expect run_command("nowhere --from 2027-03-01") == CommandResult {
      exit_code: 2,
      stderr: "stores: nowhere/storage.csv: no such file or folder\n",
    }

    write_file("camp/menus.csv", "day,meal,diets,item,per guest\ndaily,lunch,all,beef,1000000000\n")
    expect run_command("camp --from 2027-03-01 --delay 0") == CommandResult {
      exit_code: 2,
      stderr: "stores: Tue 2 Mar 2027 lunch needs more than a billion g of beef\n",
    }

    expect run_command("camp --from soon").exit_code == 2
  })
}

test "a booking's notes may have a line for each guest" with scenarios {
  with_camp(() => {
    plain = run_command("camp --from 2027-03-01 --delay 0")
    write_file(
      "camp/bookings.csv",
      """
        arrives,first meal,leaves,last meal,standard,notes
        2027-03-01,dinner,2027-03-03,dinner,2,"Ann; no nuts
        Bob; no fish
        Guide; eats with the staff"
        """,
    )
    expect plain.exit_code == 0 and run_command("camp --from 2027-03-01 --delay 0") == plain
  })
}

// Ten guests stay from breakfast on Monday 1 March until `leaves`. There's always room, and each
// meal has nothing but what `menu` gives it.
fn write_sheets(items: [Str], stock: [Str], orders: [Str], leaves: Str, menu: [Str]) {
  write_sheet("items", "item,unit,store,litres each", items.map(item => "{item},none,").join("\n"))
  write_sheet("stock", "item,quantity,expires", stock.join("\n"))
  write_sheet("orders", "delivery,due,first meal,item,quantity,expires", orders.join("\n"))
  write_sheet(
    "bookings",
    "arrives,first meal,leaves,last meal,standard",
    "2027-03-01,breakfast,{leaves},10",
  )
  (item, _) = items[0].cut(',')
  nothing = ["breakfast", "lunch", "dinner"].map(meal => "daily,{meal},standard,{item},0\n")
  write_sheet("menus", "day,meal,diets,item,per guest", nothing.join("") + menu.join("\n"))
  write_sheet("substitutes", "item,quantity,substitute,substitute quantity,suits", "")
}

fn write_sheet(name: Str, headings: Str, rows: Str) {
  write_file("camp/{name}.csv", "{headings}\n{rows}")
}

test "an overflow store that's unknown, or the store itself, is refused" with scenarios {
  with_camp(() => {
    name = each("Deep freeze", "Freezer")
    write_sheet("storage", "store,litres,overflow", "Freezer,40,{name}\nChest freezer,10,")
    expect run_command("camp --from 2027-03-01 --delay 0") == CommandResult {
      exit_code: 2,
      stderr: `stores: storage.csv, row 2: "overflow" should be another store from storage.csv,`
        + " or none, not \"{name}\"\n",
    }
  })
}

// Returns rows of menus.csv that serve nothing, on purpose, at each of these meals.
fn nothing_for(meals: [Str], diets: Str, item: Str) -> Text {
  meals.map(meal => "daily,{meal},{diets},{item},0\n").join("")
}

test "a truck is one delivery, however its name is spaced, and is printed as on its first row"
    with scenarios {
  with_camp(() => {
    (first, second) = each(("Maun truck", "Maun  truck"), ("Maun  truck", "Maun truck"))
    write_sheets(
      items: ["Beef,kg", "Chicken,kg", "Sea bream,kg"],
      stock: [],
      orders: [
        "{first},2027-03-01,lunch,Beef,1,never",
        "{second},2027-03-01,lunch,Chicken,1,never",
        "Maun\u{a0}truck,2027-03-01,lunch,Sea bream,1,never",
      ],
      leaves: "2027-03-07,dinner",
      menu: ["Mon,dinner,standard,Beef,1"],
    )
    write_guests("standard", "2027-03-01,breakfast,2027-03-07,dinner,1")
    write_substitutes(["Beef,1,Chicken,1,standard", "Beef,1,Sea bream,1,standard"])
    expect run_command("camp --from 2027-03-01") == CommandResult {
      exit_code: 1,
      stdout: """
        Checked 21 meals from Mon 1 Mar 2027 to Sun 7 Mar 2027.
        Diets: standard.

        Stock, with every delivery on time
          Item       Unit  Opening  Delivered  Eaten  Spoiled  Left
          Beef       kg          0          1      1        0     0
          Chicken    kg          0          1      0        0     1
          Sea bream  kg          0          1      0        0     1

        If {first}, due Mon 1 Mar 2027, is late
          Late by  What's new or worse
          1 day    Mon 1 Mar 2027 dinner fails: Beef is short by 1 kg for standard (its first shortage)

        The plan needs attention:
          1 delivery would fail a meal or overfill a store if up to 3 days late.

        """,
    }
  })
}

fn write_guests(diets: Str, booking: Str) {
  write_sheet("bookings", "arrives,first meal,leaves,last meal,{diets}", booking)
}

fn write_substitutes(rows: [Str]) {
  write_sheet("substitutes", "item,quantity,substitute,substitute quantity,suits", rows.join("\n"))
}

test "stores, items, diets and headings match however they're spaced" with scenarios {
  with_camp(() => {
    diets = "standard / teetotal / gluten free"
    write_sheet("storage", "store,litres", "Dry store,5")
    write_sheet(
      "items",
      "item,unit,store,litres each",
      "Tomatoes,g,none,\nTinned tomatoes,tin,Dry\u{a0}store,0.5",
    )
    write_sheet("stock", "item,quantity,expires", "Tinned  tomatoes,3,never")
    write_sheet("orders", "delivery,due,first meal,item,quantity,expires", "")
    write_guests("standard,teetotal,gluten free", "2027-03-01,lunch,2027-03-01,lunch,2,1,1")
    write_sheet(
      "menus",
      "day,meal,diets,item,per  guest",
      nothing_for(["breakfast", "dinner"], diets, "Tomatoes") + "daily,lunch,{diets},Tomatoes,100",
    )
    write_substitutes([
      "Tomatoes,400,Tinned tomatoes,1,standard / teetotal",
      "Tomatoes,400,Tinned tomatoes,1,gluten  free",
    ])
    expect run_command("camp --from 2027-03-01 --delay 0") == CommandResult {
      stdout: """
        Checked 1 meal from Mon 1 Mar 2027 to Mon 1 Mar 2027.
        Diets: standard, teetotal, gluten free.

        Stock, with every delivery on time
          Item             Unit  Opening  Delivered  Eaten  Spoiled  Left
          Tomatoes         g           0          0      0        0     0
          Tinned tomatoes  tin         3          0      2        0     1

        Shortfalls that substitutes cover
          Item      First needed          In all  Replaced by            For
          Tomatoes  Mon 1 Mar 2027 lunch   400 g  2 tin Tinned tomatoes  standard, teetotal, gluten free

        The stores will last if every delivery is on time.

        """,
    }
  })
}

// Unicode has these 17 kinds of space.
const spaces: List<Str> = [
  " ",
  "\u{a0}",
  "\u{202f}",
  "\u{2007}",
  "\u{1680}",
  "\u{2000}",
  "\u{2001}",
  "\u{2002}",
  "\u{2003}",
  "\u{2004}",
  "\u{2005}",
  "\u{2006}",
  "\u{2008}",
  "\u{2009}",
  "\u{200a}",
  "\u{205f}",
  "\u{3000}",
]

type SpaceKind = Int where 0 <= it < 17
data Gap { first: SpaceKind, more: List<SpaceKind> }

fn Gap.text(self) -> Text { spaces[@first] + @more.map(kind => spaces[kind]).join("") }

// Every kind of name has two words here, and is used on more than one row.
const wordy_sheets: List<(Str, Str)> = [
  ("storage", "store;litres;overflow\nBig freezer;4;Chest freezer\nChest freezer;9;"),
  (
    "items",
    """
      item;unit;store;litres each;pack
      Beef mince;kg;Big freezer;1;
      Sea bream;kg;Chest freezer;1;2
      """,
  ),
  ("stock", "item;quantity;expires\nBeef mince;2;never\nSea bream;1;never"),
  (
    "orders",
    """
      delivery;due;first meal;item;quantity;expires
      Maun truck;2027-03-02;lunch;Beef mince;6;never
      Maun truck;2027-03-02;lunch;Sea bream;?;never
      """,
  ),
  (
    "bookings",
    """
      arrives;first meal;leaves;last meal;no pork;gluten free
      2027-03-01;dinner;2027-03-05;dinner;1;1
      """,
  ),
  (
    "menus",
    """
      day;meal;diets;item;per guest
      daily;breakfast;all;Sea bream;0
      daily;lunch;all;Sea bream;0
      daily;dinner;no pork / gluten free;Beef mince;1
      """,
  ),
  (
    "substitutes",
    """
      item;quantity;substitute;substitute quantity;suits
      Beef mince;1;Sea bream;1;no pork / gluten free
      """,
  ),
]

// Checks the wordy sheets, with each space in turn replaced by the next of these.
fn check_spaced(gaps: [Text]) -> CommandResult {
  var used = 0
  for (name, text) in wordy_sheets {
    var spaced = ""
    for word in text.split(' ') {
      if not spaced.is_empty() {
        spaced.add(gaps[used % gaps.size])
        used += 1
      }

      spaced.add(word)
    }

    write_file("camp/{name}.csv", spaced)
  }

  run_command("camp --from 2027-03-01 --order")
}

test "the spaces between words change no word or number of the report" (gaps: [Gap; 7])
    with scenarios {
  with_camp(() => {
    plain = check_spaced([" "])
    spaced = check_spaced(gaps.map(gap => gap.text()))
    expect plain.exit_code == 1 and spaced.exit_code == 1
    expect unicode.words(spaced.stdout) == unicode.words(plain.stdout)
  })
}

// Orders a week's lettuce for 6 standard and 2 vegan guests, whose booking has one more column.
fn order_lettuce(heading: Str) -> CommandResult {
  write_sheets(
    items: ["Lettuce,g"],
    stock: [],
    orders: ["Maun truck,2027-03-01,breakfast,Lettuce,?,never"],
    leaves: "2027-03-07,dinner",
    menu: [nothing_for(["breakfast", "dinner"], "all", "Lettuce"), "daily,lunch,all,Lettuce,50"],
  )
  write_guests("standard,vegan,{heading}", "2027-03-01,breakfast,2027-03-07,dinner,6,2,8")
  run_command("camp --from 2027-03-01 --delay 0 --order")
}

test "a total of the guests is refused, and isn't fed" with scenarios {
  with_camp(() => {
    expect order_lettuce("Total guests") == CommandResult {
      exit_code: 2,
      stderr: `stores: bookings.csv: "total guests" is a total and not a diet,`
        + " so remove the column\n",
    }

    expect order_lettuce("notes").stdout.contains(" 2,800 g\n")
  })
}

table Word    | text: Str  | is_total: Bool {
  total       | "total"    | true
  capitalized | "Total"    | true
  shouted     | "TOTAL"    | true
  guests      | "guests"   | false
  teetotal    | "teetotal" | false
  totally     | "Totally"  | false
}

test "a column of guests is fed unless one of its words is total" (
  first: Word,
  rest: List<(Gap, Word)>,
) with scenarios {
  with_camp(() => {
    result = order_lettuce(first.text + rest.map(((gap, word)) => gap.text() + word.text).join(""))
    if first.is_total or rest.any(((_, word)) => word.is_total) {
      expect result.exit_code == 2 and result.stdout == ""
      expect result.stderr.ends_with("is a total and not a diet, so remove the column\n")
    } else {
      expect result.exit_code == 0 and result.stdout.contains(" 5,600 g\n")
    }
  })
}
