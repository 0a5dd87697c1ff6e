// What substitutes cover, how they're rounded to whole tins, and which rows of them are refused.
import server/scenarios { CommandResult }
import ./sheets { Sheets, three_dinners }

test "a substitute saves a meal, and the report says so" with scenarios {
  camp = Sheets { ..three_dinners, stock: ["beef,400,never", "beans,9,never"] }
  result = camp.check("--delay 0")
  expect result.exit_code == 0
  expect result.stdout.contains("""
    Shortfalls that substitutes cover
      Item  First needed           In all  Replaced by  For
      beef  Tue 2 Mar 2027 dinner   400 g  2 tin beans  standard
    """)
}

// Three guests, on three diets, have 100 g of tomatoes each for one lunch. There's only a tin,
// which stands in for 400 g.
const tomato_lunch = Sheets {
  items: ["Tomatoes,g,none,", "Tinned tomatoes,tin,none,"],
  stock: ["Tomatoes,0,never", "Tinned tomatoes,1,never"],
  diets: "standard,vegetarian,vegan",
  bookings: ["2027-03-01,lunch,2027-03-01,lunch,1,1,1"],
  menus: ["daily,lunch,all,Tomatoes,100"],
  substitutes: ["Tomatoes,400,Tinned tomatoes,1,all"],
}

test "one tin feeds three diets" with scenarios {
  expect tomato_lunch.check() == CommandResult {
    stdout: """
      Checked 1 meal from Mon 1 Mar 2027 to Mon 1 Mar 2027.
      Diets: standard, vegetarian, vegan.

      Stock, with every delivery on time
        Item             Unit  Opening  Delivered  Eaten  Spoiled  Left
        Tomatoes         g           0          0      0        0     0
        Tinned tomatoes  tin         1          0      1        0     0

      Shortfalls that substitutes cover
        Item      First needed          In all  Replaced by            For
        Tomatoes  Mon 1 Mar 2027 lunch   300 g  1 tin Tinned tomatoes  standard, vegetarian, vegan

      The stores will last, even with any one delivery 3 days late.

      """,
  }
}

test "an opened tin isn't kept for the next meal, and the last diet goes short" with scenarios {
  camp = Sheets {
    ..tomato_lunch,
    stock: ["Tomatoes,0,never", "Tinned tomatoes,3,never"],
    bookings: ["2027-03-01,lunch,2027-03-02,lunch,1,1,1"],
    menus: ["daily,lunch,all,Tomatoes,150"],
  }

  result = camp.check()
  expect result.exit_code == 1
  expect result.stdout.ends_with("""
      Tinned tomatoes  tin         3          0      3        0     0

    Meals that fail
      Meal                  Item      Short by  For
      Tue 2 Mar 2027 lunch  Tomatoes      50 g  vegan

    First shortage of each item
      Item      Meal                  Short by  In all  Cause
      Tomatoes  Tue 2 Mar 2027 lunch      50 g    50 g  ran out

    Shortfalls that substitutes cover
      Item      First needed          In all  Replaced by            For
      Tomatoes  Mon 1 Mar 2027 lunch   850 g  3 tin Tinned tomatoes  standard, vegetarian, vegan

    The plan needs attention:
      1 meal fails with every delivery on time.

    """)
}

test "two diets share a tin, so that the fresh food goes to the one it doesn't suit"
    with scenarios {
  camp = Sheets {
    ..tomato_lunch,
    stock: ["Tomatoes,100,never", "Tinned tomatoes,1,never"],
    substitutes: ["Tomatoes,400,Tinned tomatoes,1,standard / vegetarian"],
  }

  result = camp.check()
  expect result.exit_code == 0
  expect result.stdout.contains(
    "Tomatoes  Mon 1 Mar 2027 lunch   200 g  1 tin Tinned tomatoes  standard, vegetarian\n"
  )
}

// The same lunch, for just a standard guest and a vegan.
fn lunch_for_two(tins: Int, substitutes: [Text]) -> Sheets {
  Sheets {
    ..tomato_lunch,
    stock: ["Tinned tomatoes,{tins},never"],
    diets: "standard,vegan",
    bookings: ["2027-03-01,lunch,2027-03-01,lunch,1,1"],
    substitutes,
  }
}

test "two rows for one substitute can't suit the same diet" with scenarios {
  rows: List<Text> = [
    "Tomatoes,400,Tinned tomatoes,1,standard",
    "Tomatoes,400,Tinned tomatoes,1,standard / vegan",
  ]
  expect lunch_for_two(1, rows).check("--delay 0") == CommandResult {
    exit_code: 2,
    stderr: `stores: substitutes.csv, row 3: "Tinned tomatoes" already stands in for "Tomatoes"`
      + " for standard, on an earlier row\n",
  }
}

table Suits | text: Str          | has_standard: Bool | has_vegan: Bool {
  standard  | "standard"         | true               | false
  vegan     | "Vegan"            | false              | true
  both      | "vegan / standard" | true               | true
  all       | "all"              | true               | true
}

type TinGrams = Int where 1 <= it <= 400
data TinRow { grams: TinGrams, suits: Suits }

// Returns the fewest tins that feed both guests, trying every row for each.
fn fewest_tins(rows: [TinRow]) -> Int? {
  var counts = List<Int>()
  for i, first in rows {
    for j, second in rows {
      if not first.suits.has_standard or not second.suits.has_vegan { continue }
      counts.push(
        if i == j {
          Int(200).ceil_div(first.grams)
        } else {
          Int(100).ceil_div(first.grams) + Int(100).ceil_div(second.grams)
        }
      )
    }
  }

  counts.min()
}

test "rows for one substitute are refused, or else serve any meal that they could" (
  drawn: [TinRow; 3],
) with scenarios {
  rows = drawn[..each(1, 2, 3)]
  tins = fewest_tins(rows) else return
  lines = rows.map(row => "Tomatoes,{row.grams},Tinned tomatoes,1,{row.suits.text}")
  result = lunch_for_two(tins, lines).check("--delay 0")
  has_one_row_each =
    rows.count(row => row.suits.has_standard) == 1 and rows.count(row => row.suits.has_vegan) == 1
  expect result.exit_code == if has_one_row_each { 0 } else { 2 }
  if has_one_row_each {
    expect lunch_for_two(tins - 1, lines).check("--delay 0").exit_code == 1
  }
}

test "a dish makes way for another that has only the one substitute" with scenarios {
  camp = Sheets {
    items: ["Beef,g,none,", "Bream,g,none,", "Chicken,g,none,", "Lentils,g,none,"],
    stock: ["Chicken,1000,never", "Lentils,1000,never"],
    bookings: ["2027-03-01,dinner,2027-03-01,dinner,4"],
    menus: ["daily,dinner,standard,Beef,200", "daily,dinner,standard,Bream,150"],
    pads_menus: false,
    substitutes: [
      "Beef,1,Chicken,1,standard", "Beef,1,Lentils,1,standard", "Bream,1,Chicken,1,standard",
    ],
  }

  expect camp.check("--delay 0") == CommandResult {
    stdout: """
      Checked 1 meal from Mon 1 Mar 2027 to Mon 1 Mar 2027.
      Diets: standard.

      Stock, with every delivery on time
        Item     Unit  Opening  Delivered  Eaten  Spoiled  Left
        Beef     g           0          0      0        0     0
        Bream    g           0          0      0        0     0
        Chicken  g       1,000          0  1,000        0     0
        Lentils  g       1,000          0    400        0   600

      Shortfalls that substitutes cover
        Item   First needed           In all  Replaced by    For
        Beef   Mon 1 Mar 2027 dinner   400 g  400 g Chicken  standard
        Beef   Mon 1 Mar 2027 dinner   400 g  400 g Lentils  standard
        Bream  Mon 1 Mar 2027 dinner   600 g  600 g Chicken  standard

      The stores will last if every delivery is on time.

      """,
  }
}
