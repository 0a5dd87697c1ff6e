// How the sheets are read: the spelling of names, the columns that are diets, and slips.
import unicode
import server/scenarios { CommandResult }
import ./sheets { Sheets, run, three_dinners }

test "a booking's notes may have a line for each guest" with scenarios {
  plain = three_dinners.check("--delay 0")
  with_notes = Sheets {
    ..three_dinners,
    diets: "standard,notes",
    bookings: [
      """
        2027-03-01,dinner,2027-03-03,dinner,2,"Ann; no nuts
        Bob; no fish
        Guide; eats with the staff"
        """,
    ],
  }

  expect plain.exit_code == 0 and with_notes.check("--delay 0") == plain
}

test "an overflow store that's unknown, or the store itself, is refused" with scenarios {
  name = each("Deep freeze", "Freezer")
  storage: List<Text> = ["Freezer,40,{name}", "Chest freezer,10,"]
  expect Sheets { ..three_dinners, storage }.check("--delay 0") == CommandResult {
    exit_code: 2,
    stderr: `stores: storage.csv, row 2: "overflow" should be another store from storage.csv,`
      + " or none, not \"{name}\"\n",
  }
}

test "a truck is one delivery, however its name is spaced, and is printed as on its first row"
    with scenarios {
  (first, second) = each(("Maun truck", "Maun  truck"), ("Maun  truck", "Maun truck"))
  camp = Sheets {
    items: ["Beef,kg,none,", "Chicken,kg,none,", "Sea bream,kg,none,"],
    orders: [
      "{first},2027-03-01,lunch,Beef,1,never",
      "{second},2027-03-01,lunch,Chicken,1,never",
      "Maun\u{a0}truck,2027-03-01,lunch,Sea bream,1,never",
    ],
    bookings: ["2027-03-01,breakfast,2027-03-07,dinner,1"],
    menus: ["Mon,dinner,standard,Beef,1"],
    substitutes: ["Beef,1,Chicken,1,standard", "Beef,1,Sea bream,1,standard"],
  }

  expect camp.check() == CommandResult {
    exit_code: 1,
    stdout: """
      Checked 21 meals from Mon 1 Mar 2027 to Sun 7 Mar 2027.
      Diets: standard.

      Stock, with every delivery on time
        Item       Unit  Opening  Delivered  Eaten  Spoiled  Left
        Beef       kg          0          1      1        0     0
        Chicken    kg          0          1      0        0     1
        Sea bream  kg          0          1      0        0     1

      If {first}, due Mon 1 Mar 2027, is late
        Late by  What's new or worse
        1 day    Mon 1 Mar 2027 dinner fails: Beef is short by 1 kg for standard (its first shortage)

      The plan needs attention:
        1 delivery would fail a meal or overfill a store if up to 3 days late.

      """,
  }
}

test "stores, items, diets and headings match however they're spaced" with scenarios {
  camp = Sheets {
    storage: ["Dry store,5"],
    items: ["Tomatoes,g,none,", "Tinned tomatoes,tin,Dry\u{a0}store,0.5"],
    stock: ["Tinned  tomatoes,3,never"],
    diets: "standard,teetotal,gluten free",
    bookings: ["2027-03-01,lunch,2027-03-01,lunch,2,1,1"],
    menus: ["daily,lunch,standard / teetotal / gluten free,Tomatoes,100"],
    substitutes: [
      "Tomatoes,400,Tinned tomatoes,1,standard / teetotal",
      "Tomatoes,400,Tinned tomatoes,1,gluten  free",
    ],
  }

  var files = camp.files()
  files["menus.csv"] = camp.files()["menus.csv"].replace("per guest", "per  guest")
  expect run(files, "camp --from 2027-03-01 --delay 0") == CommandResult {
    stdout: """
      Checked 1 meal from Mon 1 Mar 2027 to Mon 1 Mar 2027.
      Diets: standard, teetotal, gluten free.

      Stock, with every delivery on time
        Item             Unit  Opening  Delivered  Eaten  Spoiled  Left
        Tomatoes         g           0          0      0        0     0
        Tinned tomatoes  tin         3          0      2        0     1

      Shortfalls that substitutes cover
        Item      First needed          In all  Replaced by            For
        Tomatoes  Mon 1 Mar 2027 lunch   400 g  2 tin Tinned tomatoes  standard, teetotal, gluten free

      The stores will last if every delivery is on time.

      """,
  }
}

// Unicode has these 17 kinds of space.
const spaces: List<Str> = [
  " ",
  "\u{a0}",
  "\u{202f}",
  "\u{2007}",
  "\u{1680}",
  "\u{2000}",
  "\u{2001}",
  "\u{2002}",
  "\u{2003}",
  "\u{2004}",
  "\u{2005}",
  "\u{2006}",
  "\u{2008}",
  "\u{2009}",
  "\u{200a}",
  "\u{205f}",
  "\u{3000}",
]

type SpaceKind = Int where 0 <= it < 17
data Gap { first: SpaceKind, more: List<SpaceKind> }

fn Gap.text(self) -> Text { spaces[@first] + @more.map(kind => spaces[kind]).join("") }

// Every kind of name has two words here, and is used on more than one row.
const wordy = Sheets {
  storage: ["Big freezer,4,Chest freezer", "Chest freezer,9,"],
  items: ["Beef mince,kg,Big freezer,1,", "Sea bream,kg,Chest freezer,1,2"],
  stock: ["Beef mince,2,never", "Sea bream,1,never"],
  orders: [
    "Maun truck,2027-03-02,lunch,Beef mince,6,never",
    "Maun truck,2027-03-02,lunch,Sea bream,?,never",
  ],
  diets: "no pork,gluten free",
  bookings: ["2027-03-01,dinner,2027-03-05,dinner,1,1"],
  menus: ["daily,dinner,no pork / gluten free,Beef mince,1"],
  substitutes: ["Beef mince,1,Sea bream,1,no pork / gluten free"],
}

// Checks the wordy sheets, with semicolons between cells, and each space in turn replaced by the
// next of these.
fn check_spaced(gaps: [Text]) -> CommandResult {
  var files = Map<Text, Text>(), used = 0
  for name, text in wordy.files() {
    var spaced = ""
    for word in text.replace(",", ";").split(' ') {
      if not spaced.is_empty() {
        spaced.add(gaps[used % gaps.size])
        used += 1
      }

      spaced.add(word)
    }

    files[name] = spaced
  }

  run(files, "camp --from 2027-03-01 --order")
}

test "the spaces between words change no word or number of the report" (gaps: [Gap; 7])
    with scenarios {
  plain = check_spaced([" "])
  spaced = check_spaced(gaps.map(gap => gap.text()))
  expect plain.exit_code == 1 and spaced.exit_code == 1
  expect unicode.words(spaced.stdout) == unicode.words(plain.stdout)
}

// Orders a week's lettuce for 6 standard and 2 vegan guests, whose booking has one more column.
fn order_lettuce(heading: Str) -> CommandResult {
  camp = Sheets {
    items: ["Lettuce,g,none,"],
    orders: ["Maun truck,2027-03-01,breakfast,Lettuce,?,never"],
    diets: "standard,vegan,{heading}",
    bookings: ["2027-03-01,breakfast,2027-03-07,dinner,6,2,8"],
    menus: ["daily,lunch,all,Lettuce,50"],
  }

  camp.check("--delay 0 --order")
}

test "a total of the guests is refused, and isn't fed" with scenarios {
  expect order_lettuce("Total guests") == CommandResult {
    exit_code: 2,
    stderr: `stores: bookings.csv: "total guests" is a total and not a diet,`
      + " so remove the column\n",
  }

  expect order_lettuce("notes").stdout.contains(" 2,800 g\n")
}

table Word    | text: Str  | is_total: Bool {
  total       | "total"    | true
  capitalized | "Total"    | true
  shouted     | "TOTAL"    | true
  guests      | "guests"   | false
  teetotal    | "teetotal" | false
  totally     | "Totally"  | false
}

test "a column of guests is fed unless one of its words is total" (
  first: Word,
  rest: List<(Gap, Word)>,
) with scenarios {
  result = order_lettuce(first.text + rest.map(((gap, word)) => gap.text() + word.text).join(""))
  if first.is_total or rest.any(((_, word)) => word.is_total) {
    expect result.exit_code == 2 and result.stdout == ""
    expect result.stderr.ends_with("is a total and not a diet, so remove the column\n")
  } else {
    expect result.exit_code == 0 and result.stdout.contains(" 5,600 g\n")
  }
}

test "a spreadsheet's export is read, with its own separators, line ends and capitals"
    with scenarios {
  camp = Sheets {
    items: ["Rice,g,none,", "Lettuce,g,none,"],
    stock: ["Rice,3000,never"],
    bookings: [],
    menus: [
      "daily,breakfast,all,Rice,0", "Daily,lunch,all,Lettuce,50", "daily,dinner,all,Rice,100",
      "Tuesday,dinner,vegan,rice,50",
    ],
    pads_menus: false,
  }

  var files = camp.files()
  files["orders.csv"] = "delivery\tdue\tfirst meal\titem\tquantity\texpires\tprice\n"
    + "Maun truck\t2027-03-01\tlunch\tLETTUCE\t1000\t2 days\t85,50\n"
  files["bookings.csv"] =
    "\u{feff}Party;Arrives;First meal;Leaves;Last meal;Standard;Vegan;Notes\r\n"
      + "Lee;2027-03-01;Lunch;2027-03-03;Dinner;2;;\"No nuts; no fish,\r\nlate flight\"\r\n"
      + ";;;;;;;\r\n"
      + "Moyo;2027-03-02;lunch;2027-03-03;dinner;;1;\r\n"
  expect run(files, "camp --from 2027-03-01 --delay 0") == CommandResult {
    stdout: """
      Checked 8 meals from Mon 1 Mar 2027 to Wed 3 Mar 2027.
      Diets: standard, vegan.

      Stock, with every delivery on time
        Item     Unit  Opening  Delivered  Eaten  Spoiled   Left
        Rice     g       3,000          0    850        0  2,150
        Lettuce  g           0      1,000    400      600      0

      Likely waste
        Item     Uneaten  Expires
        Lettuce    600 g  Wed 3 Mar 2027

      The stores will last if every delivery is on time.

      """,
  }
}

test "an item that isn't in items.csv is refused" with scenarios {
  camp = Sheets {
    items: ["Beef,g,none,"],
    stock: ["Beef,4000,never", "Impala,4000,never"],
    bookings: ["2027-03-01,dinner,2027-03-01,dinner,4"],
    menus: ["daily,dinner,standard,Beef,200"],
  }

  expect camp.check() == CommandResult {
    exit_code: 2,
    stderr: `stores: stock.csv, row 3: "item" should be an item from items.csv, not "Impala"`
      + "\n",
  }
}
