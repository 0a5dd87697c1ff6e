// The room that an extra takes in an overflow store, and for how long.
import server/scenarios { CommandResult }
import ./sheets { Sheets }
import ./space { beef_week }

// Ice cream goes in the chest freezer, and milk in a cold room that overflows into it too. They're
// measured by the millilitre, and neither is eaten.
const shared_chest = Sheets {
  ..beef_week,
  storage: ["Freezer,40,Chest freezer", "Chest freezer,10,", "Cold room,20,Chest freezer"],
  items: ["Beef,g,Freezer,0.0015", "Ice cream,ml,Chest freezer,0.001", "Milk,ml,Cold room,0.001"],
}

// Returns the exit code, and what the report says after the stock.
fn findings(camp: Sheets, delay: Int = 0) -> (Int, Text) {
  result = camp.check("--delay {delay}")
  (result.exit_code, result.stdout.split_text("\n\n").list()[2..].join("\n\n"))
}

// With the 10,000 g in stock, this makes 44.25 litres. That's down to 41.25 a day later.
const extra_beef: Str = "Truck,2027-03-03,lunch,Beef,23500,never"

fn extra_beef_and(order: Str) -> Sheets { Sheets { ..shared_chest, orders: [extra_beef, order] } }

const beef_wont_fit: Str = """
  Deliveries that won't fit
    Delivery  Due             Store    Litres needed  Litres it holds
    Truck     Wed 3 Mar 2027  Freezer             45               40

  The plan needs attention:
    1 delivery won't fit.

  """

const beef_goes_in_chest: Str = """
  Deliveries that need an overflow store
    Delivery  Due             Store    Extra litres  Put in
    Truck     Wed 3 Mar 2027  Freezer             5  Chest freezer

  The stores will last if every delivery is on time.

  """

test "an extra has to fit beside the overflow store's own food, before rounding" with scenarios {
  (ice_cream, expected) = each((5750, (0, beef_goes_in_chest)), (5751, (1, beef_wont_fit)))
  camp = if each(true, false) {
    stock: List<Text> = ["Beef,10000,never", "Ice cream,{ice_cream},never"]
    Sheets { ..shared_chest, stock, orders: [extra_beef] }
  } else {
    extra_beef_and("Truck,2027-03-03,lunch,Ice cream,{ice_cream},never")
  }

  (code, text) = findings(camp)
  expect code == expected.0 and text == expected.1
}

test "two extras can't have the same room, unless one could never have gone there" with scenarios {
  (code, text) = findings(extra_beef_and("Truck,2027-03-03,lunch,Milk,25750,never"))
  expect code == 0 and text.contains("""
      Truck     Wed 3 Mar 2027  Freezer               5  Chest freezer
      Truck     Wed 3 Mar 2027  Cold room             6  Chest freezer
    """)

  expect findings(extra_beef_and("Truck,2027-03-03,lunch,Milk,25751,never")).1.starts_with("""
    Deliveries that won't fit
      Delivery  Due             Store      Litres needed  Litres it holds
      Truck     Wed 3 Mar 2027  Freezer               45               40
      Truck     Wed 3 Mar 2027  Cold room             26               20

    The plan
    """)

  expect findings(extra_beef_and("Truck,2027-03-03,lunch,Milk,30001,never")).1.starts_with("""
    Deliveries that won't fit
      Delivery  Due             Store      Litres needed  Litres it holds
      Truck     Wed 3 Mar 2027  Cold room             31               20

    Deliveries that need an overflow store
      Delivery  Due             Store    Extra litres  Put in
      Truck     Wed 3 Mar 2027  Freezer             5  Chest freezer
    """)

  expect findings(extra_beef_and("Van,2027-03-02,lunch,Milk,25751,never")).1
    .starts_with(beef_wont_fit.cut_text("The plan").0)
}

test "a later delivery has to fit beside an extra, until that's eaten" with scenarios {
  (code, text) = findings(extra_beef_and("Van,2027-03-04,lunch,Ice cream,8751,never"))
  expect code == 1 and text.starts_with("""
    Deliveries that won't fit
      Delivery  Due             Store          Litres needed  Litres it holds
      Van       Thu 4 Mar 2027  Chest freezer             11               10
    """)

  van = each(
    "Van,2027-03-04,lunch,Ice cream,8750,never",
    "Van,2027-03-05,lunch,Ice cream,10000,never",
  )
  expect findings(extra_beef_and(van)) == (0, beef_goes_in_chest)
}

test "a late truck's extra is still there for longer, if it misses a meal" with scenarios {
  camp = Sheets {
    ..shared_chest,
    stock: ["Beef,4000,never"],
    orders: [
      "Truck,2027-03-03,lunch,Beef,29500,never",
      "Van,2027-03-05,lunch,Ice cream,10000,never",
    ],
  }

  (code, text) = findings(camp, delay: 1)
  expect code == 1 and text.starts_with("Deliveries that need an overflow store")
  expect text.contains(
    "Van won't fit on Fri 5 Mar 2027: Chest freezer needs 12 litres and holds 10"
  )
}

test "the opening stock's extra takes up room, however large it is" with scenarios {
  (milk, needed) = each((25000, 11), (31000, 17))
  camp = Sheets { ..shared_chest, stock: ["Beef,14000,never", "Milk,{milk},never"] }
  expect findings(camp).0 == 0

  (code, text) = findings(Sheets { ..camp, orders: ["Van,2027-03-04,lunch,Ice cream,6000,never"] })
  expect code == 1 and text.contains("Chest freezer             {needed}               10\n")
}

test "no room is made for an extra by moving food on to a third store" with scenarios {
  camp = Sheets {
    ..shared_chest,
    storage: [
      "Freezer,40,Chest freezer",
      "Chest freezer,10,Lodge",
      "Lodge,100,",
      "Cold room,20,Chest freezer",
    ],
  }

  stock: List<Text> = ["Beef,10000,never", "Ice cream,8000,never"]
  expect findings(Sheets { ..camp, stock, orders: [extra_beef] }) == (1, beef_wont_fit)

  (ice_cream, needed) = each((9000, 11), (10750, 12), (11000, 13))
  van = "Van,2027-03-04,lunch,Ice cream,{ice_cream},never"
  (code, text) = findings(Sheets { ..camp, orders: [extra_beef, van] })
  expect code == 1 and text.contains("Chest freezer             {needed}               10\n")
}

// One guest stays a week, and eats 3 kg of beef at each dinner. A kg takes a litre of the 40-litre
// freezer, and a tub of ice cream takes one of the 10-litre chest that it overflows into.
const beef_and_tubs = Sheets {
  storage: ["Freezer,40,Chest", "Chest,10,"],
  items: ["Beef,kg,Freezer,1", "Ice cream,tub,Chest,1"],
  bookings: ["2027-03-01,breakfast,2027-03-07,dinner,1"],
  menus: ["daily,dinner,standard,Beef,3"],
}

test "a late delivery that leaves the chest fuller is worse" with scenarios {
  camp = Sheets {
    ..beef_and_tubs,
    orders: [
      "Meat,2027-03-01,lunch,Beef,45,never",
      "Dairy,2027-03-03,lunch,Ice cream,8,never",
      "Flight,2027-03-04,breakfast,Ice cream,3,never",
    ],
    menus: [],
  }

  expect camp.check("--delay 1") == CommandResult {
    exit_code: 1,
    stdout: """
      Checked 21 meals from Mon 1 Mar 2027 to Sun 7 Mar 2027.
      Diets: standard.

      Stock, with every delivery on time
        Item       Unit  Opening  Delivered  Eaten  Spoiled  Left
        Beef       kg          0         45      0        0    45
        Ice cream  tub         0         11      0        0    11

      Deliveries that won't fit
        Delivery  Due             Store  Litres needed  Litres it holds
        Dairy     Wed 3 Mar 2027  Chest             13               10
        Flight    Thu 4 Mar 2027  Chest             16               10

      Deliveries that need an overflow store
        Delivery  Due             Store    Extra litres  Put in
        Meat      Mon 1 Mar 2027  Freezer             5  Chest

      If Meat, due Mon 1 Mar 2027, is late
        Up to 1 day late, nothing gets worse.

      If Dairy, due Wed 3 Mar 2027, is late
        Late by  What's new or worse
        1 day    Dairy won't fit on Thu 4 Mar 2027: Chest needs 16 litres and holds 10

      If Flight, due Thu 4 Mar 2027, is late
        Up to 1 day late, nothing gets worse.

      The plan needs attention:
        2 deliveries won't fit.
        1 delivery would fail a meal or overfill a store if up to 1 day late.

      """,
  }
}

test "a late delivery that leaves the chest emptier is no worse" with scenarios {
  camp = Sheets {
    ..beef_and_tubs,
    stock: ["Ice cream,5,never"],
    orders: ["Meat,2027-03-01,lunch,Beef,45,never", "Dairy,2027-03-03,lunch,Ice cream,8,never"],
    menus: ["daily,dinner,standard,Ice cream,1"],
  }

  expect camp.check("--delay 1") == CommandResult {
    exit_code: 1,
    stdout: """
      Checked 21 meals from Mon 1 Mar 2027 to Sun 7 Mar 2027.
      Diets: standard.

      Stock, with every delivery on time
        Item       Unit  Opening  Delivered  Eaten  Spoiled  Left
        Beef       kg          0         45      0        0    45
        Ice cream  tub         5          8      7        0     6

      Deliveries that won't fit
        Delivery  Due             Store  Litres needed  Litres it holds
        Dairy     Wed 3 Mar 2027  Chest             16               10

      Deliveries that need an overflow store
        Delivery  Due             Store    Extra litres  Put in
        Meat      Mon 1 Mar 2027  Freezer             5  Chest

      If Meat, due Mon 1 Mar 2027, is late
        Up to 1 day late, nothing gets worse.

      If Dairy, due Wed 3 Mar 2027, is late
        Up to 1 day late, nothing gets worse.

      The plan needs attention:
        1 delivery won't fit.

      """,
  }
}

const too_much_beef: Str = "Meat,2027-03-01,lunch,Beef,55,never"

test "a refused extra doesn't turn up in the chest once some is eaten" with scenarios {
  orders: List<Text> = [too_much_beef, "Dairy,2027-03-03,lunch,Ice cream,2,never"]
  expect Sheets { ..beef_and_tubs, orders }.check("--delay 1") == CommandResult {
    exit_code: 1,
    stdout: """
      Checked 21 meals from Mon 1 Mar 2027 to Sun 7 Mar 2027.
      Diets: standard.

      Stock, with every delivery on time
        Item       Unit  Opening  Delivered  Eaten  Spoiled  Left
        Beef       kg          0         55     21        0    34
        Ice cream  tub         0          2      0        0     2

      Deliveries that won't fit
        Delivery  Due             Store    Litres needed  Litres it holds
        Meat      Mon 1 Mar 2027  Freezer             55               40

      If Meat, due Mon 1 Mar 2027, is late
        Late by  What's new or worse
        1 day    Mon 1 Mar 2027 dinner fails: Beef is short by 3 kg for standard (its first shortage)

      If Dairy, due Wed 3 Mar 2027, is late
        Up to 1 day late, nothing gets worse.

      The plan needs attention:
        1 delivery won't fit.
        1 delivery would fail a meal or overfill a store if up to 1 day late.

      """,
  }
}

test "the next delivery for a store has its extra judged afresh" with scenarios {
  orders: List<Text> = [
    too_much_beef,
    "Top-up,2027-03-04,lunch,Beef,2,never",
    "Dairy,2027-03-05,lunch,Ice cream,6,never",
  ]
  expect Sheets { ..beef_and_tubs, orders }.check("--delay 0") == CommandResult {
    exit_code: 1,
    stdout: """
      Checked 21 meals from Mon 1 Mar 2027 to Sun 7 Mar 2027.
      Diets: standard.

      Stock, with every delivery on time
        Item       Unit  Opening  Delivered  Eaten  Spoiled  Left
        Beef       kg          0         57     21        0    36
        Ice cream  tub         0          6      0        0     6

      Deliveries that won't fit
        Delivery  Due             Store    Litres needed  Litres it holds
        Meat      Mon 1 Mar 2027  Freezer             55               40
        Dairy     Fri 5 Mar 2027  Chest               11               10

      Deliveries that need an overflow store
        Delivery  Due             Store    Extra litres  Put in
        Top-up    Thu 4 Mar 2027  Freezer             8  Chest

      The plan needs attention:
        2 deliveries won't fit.

      """,
  }
}

test "deliveries for one meal see each other's extras, whichever is first on the sheet"
    with scenarios {
  is_beef_first = each(true, false)
  dairy = "Dairy,2027-03-04,lunch,Ice cream,6,never"

  // There are 46 litres of beef by then, so 2 more have an extra of 8, and 5 more have one of 11.
  (beef, is_chest_full) = each((2, true), (5, false))
  top_up = "Top-up,2027-03-04,lunch,Beef,{beef},never"
  orders: List<Text> = if is_beef_first {
    [too_much_beef, top_up, dairy]
  } else {
    [too_much_beef, dairy, top_up]
  }

  report = Sheets { ..beef_and_tubs, orders }.check("--delay 0").stdout
  expect report.contains("Top-up    Thu 4 Mar 2027  Freezer             {46 + beef} ")
  expect report.contains("Dairy     Thu 4 Mar 2027  Chest               14 ") == is_chest_full
  expect report.ends_with("{if is_chest_full { 3 } else { 2 }} deliveries won't fit.\n")
}

test "a top-up's extra is in the chest for another delivery at the same meal" with scenarios {
  orders: List<Text> = [
    too_much_beef,
    "Dairy,2027-03-04,lunch,Ice cream,6,never",
    "Top-up,2027-03-04,lunch,Beef,2,never",
  ]
  expect Sheets { ..beef_and_tubs, orders }.check("--delay 0") == CommandResult {
    exit_code: 1,
    stdout: """
      Checked 21 meals from Mon 1 Mar 2027 to Sun 7 Mar 2027.
      Diets: standard.

      Stock, with every delivery on time
        Item       Unit  Opening  Delivered  Eaten  Spoiled  Left
        Beef       kg          0         57     21        0    36
        Ice cream  tub         0          6      0        0     6

      Deliveries that won't fit
        Delivery  Due             Store    Litres needed  Litres it holds
        Meat      Mon 1 Mar 2027  Freezer             55               40
        Dairy     Thu 4 Mar 2027  Chest               14               10
        Top-up    Thu 4 Mar 2027  Freezer             48               40

      The plan needs attention:
        3 deliveries won't fit.

      """,
  }
}

test "the opening stock's extra isn't refused, and shrinks as it's eaten" with scenarios {
  camp = Sheets {
    ..beef_and_tubs,
    stock: ["Beef,55,never"],
    orders: ["Dairy,2027-03-03,lunch,Ice cream,2,never"],
  }

  expect camp.check("--delay 0") == CommandResult {
    exit_code: 1,
    stdout: """
      Checked 21 meals from Mon 1 Mar 2027 to Sun 7 Mar 2027.
      Diets: standard.

      Stock, with every delivery on time
        Item       Unit  Opening  Delivered  Eaten  Spoiled  Left
        Beef       kg         55          0     21        0    34
        Ice cream  tub         0          2      0        0     2

      Deliveries that won't fit
        Delivery  Due             Store  Litres needed  Litres it holds
        Dairy     Wed 3 Mar 2027  Chest             11               10

      The plan needs attention:
        1 delivery won't fit.

      """,
  }
}
