// Whether a delivery fits its stores, or their overflow stores, and how that's reported.
import server/scenarios { CommandResult }
import ./sheets { Sheets, three_dinners }

test "a delivery that won't fit is named" with scenarios {
  result = Sheets { ..three_dinners, stock: ["beef,1401,never"] }.check("--delay 0")
  expect result.exit_code == 1
  expect result.stdout.contains("""
    Deliveries that won't fit
      Delivery  Due             Store    Litres needed  Litres it holds
      Truck     Wed 3 Mar 2027  freezer              3                2
    """)
  expect result.stdout.ends_with("The plan needs attention:\n  1 delivery won't fit.\n")
}

test "each store that's overfilled is named, and its delivery is counted once" with scenarios {
  camp = Sheets {
    ..three_dinners,
    storage: ["freezer,2", "pantry,5"],
    items: ["beef,g,freezer,0.002", "beans,tin,pantry,1"],
    orders: [
      "Plane,2027-03-01,dinner,beans,1,never",
      "Truck,2027-03-03,dinner,beef,1500,never",
      "Truck,2027-03-03,dinner,beans,5,never",
    ],
  }

  result = camp.check()
  expect result.exit_code == 1
  expect result.stdout.contains("""
    Deliveries that won't fit
      Delivery  Due             Store    Litres needed  Litres it holds
      Truck     Wed 3 Mar 2027  freezer              3                2
      Truck     Wed 3 Mar 2027  pantry               6                5

    If Plane, due Mon 1 Mar 2027, is late
      Late by  What's new or worse
      2 days   Plane won't fit on Wed 3 Mar 2027: pantry needs 6 litres and holds 5

    """)
  expect result.stdout.contains("The plan needs attention:\n  1 delivery won't fit.\n")
}

// A week in which 2,000 g of beef, or 3 litres, is eaten at each dinner.
pub const beef_week = Sheets {
  storage: ["Freezer,40,Chest freezer", "Chest freezer,10,"],
  items: ["Beef,g,Freezer,0.0015"],
  stock: ["Beef,10000,never"],
  bookings: ["2027-03-01,breakfast,2027-03-07,dinner,10"],
  menus: ["daily,dinner,standard,Beef,200"],
}

fn with_beef_order(grams: Int) -> Sheets {
  Sheets { ..beef_week, orders: ["Maun truck,2027-03-03,lunch,Beef,{grams},2027-05-30"] }
}

test "an extra that fits the overflow store is listed, and needs no attention" with scenarios {
  expect with_beef_order(24000).check("--delay 2") == CommandResult {
    stdout: """
      Checked 21 meals from Mon 1 Mar 2027 to Sun 7 Mar 2027.
      Diets: standard.

      Stock, with every delivery on time
        Item  Unit  Opening  Delivered   Eaten  Spoiled    Left
        Beef  g      10,000     24,000  14,000        0  20,000

      Deliveries that need an overflow store
        Delivery    Due             Store    Extra litres  Put in
        Maun truck  Wed 3 Mar 2027  Freezer             5  Chest freezer

      If Maun truck, due Wed 3 Mar 2027, is late
        Up to 2 days late, nothing gets worse.

      The stores will last, even with any one delivery 2 days late.

      """,
  }
}

test "an extra may fill the overflow store, and no more" with scenarios {
  expect with_beef_order(27333).check("--delay 0") == CommandResult {
    stdout: """
      Checked 21 meals from Mon 1 Mar 2027 to Sun 7 Mar 2027.
      Diets: standard.

      Stock, with every delivery on time
        Item  Unit  Opening  Delivered   Eaten  Spoiled    Left
        Beef  g      10,000     27,333  14,000        0  23,333

      Deliveries that need an overflow store
        Delivery    Due             Store    Extra litres  Put in
        Maun truck  Wed 3 Mar 2027  Freezer            10  Chest freezer

      The stores will last if every delivery is on time.

      """,
  }

  expect with_beef_order(27334).check("--delay 0") == CommandResult {
    exit_code: 1,
    stdout: """
      Checked 21 meals from Mon 1 Mar 2027 to Sun 7 Mar 2027.
      Diets: standard.

      Stock, with every delivery on time
        Item  Unit  Opening  Delivered   Eaten  Spoiled    Left
        Beef  g      10,000     27,334  14,000        0  23,334

      Deliveries that won't fit
        Delivery    Due             Store    Litres needed  Litres it holds
        Maun truck  Wed 3 Mar 2027  Freezer             51               40

      The plan needs attention:
        1 delivery won't fit.

      """,
  }
}

test "a late delivery's table has only the extras that won't fit" with scenarios {
  camp = Sheets {
    ..beef_week,
    storage: ["Freezer,15,Chest freezer", "Chest freezer,6,"],
    items: ["Beef,g,Freezer,0.0015", "Corned beef,tin,none,"],
    stock: ["Beef,2000,never", "Corned beef,12,never"],
    orders: [
      "Supply flight,2027-03-02,lunch,Beef,8000,2027-05-30",
      "Maun truck,2027-03-05,lunch,Beef,10000,2027-05-30",
    ],
    substitutes: ["Beef,400,Corned beef,1,standard"],
  }

  expect camp.check("--delay 2") == CommandResult {
    exit_code: 1,
    stdout: """
      Checked 21 meals from Mon 1 Mar 2027 to Sun 7 Mar 2027.
      Diets: standard.

      Stock, with every delivery on time
        Item         Unit  Opening  Delivered   Eaten  Spoiled   Left
        Beef         g       2,000     18,000  14,000        0  6,000
        Corned beef  tin        12          0       0        0     12

      Deliveries that need an overflow store
        Delivery    Due             Store    Extra litres  Put in
        Maun truck  Fri 5 Mar 2027  Freezer             3  Chest freezer

      If Supply flight, due Tue 2 Mar 2027, is late
        Late by  What's new or worse
        1 day    Substitutes cover 2,000 g of Beef in all
        2 days   Maun truck won't fit on Fri 5 Mar 2027: Freezer needs 24 litres and holds 15
                 Substitutes cover 4,000 g of Beef in all

      If Maun truck, due Fri 5 Mar 2027, is late
        Late by  What's new or worse
        2 days   Substitutes cover 2,000 g of Beef in all

      The plan needs attention:
        1 delivery would fail a meal or overfill a store if up to 2 days late.

      """,
  }
}

test "an extra isn't passed on to the overflow store's own overflow" with scenarios {
  camp = Sheets {
    ..with_beef_order(24000),
    storage: [
      "Freezer,40,Chest freezer",
      "Chest freezer,4,Lodge freezer",
      "Lodge freezer,100,none",
    ],
  }

  expect camp.check("--delay 0") == CommandResult {
    exit_code: 1,
    stdout: """
      Checked 21 meals from Mon 1 Mar 2027 to Sun 7 Mar 2027.
      Diets: standard.

      Stock, with every delivery on time
        Item  Unit  Opening  Delivered   Eaten  Spoiled    Left
        Beef  g      10,000     24,000  14,000        0  20,000

      Deliveries that won't fit
        Delivery    Due             Store    Litres needed  Litres it holds
        Maun truck  Wed 3 Mar 2027  Freezer             45               40

      The plan needs attention:
        1 delivery won't fit.

      """,
  }
}

test "extras are listed by store, as on the sheet, and include what's ordered" with scenarios {
  camp = Sheets {
    ..beef_week,
    storage: [
      "Freezer,10,Chest freezer",
      "Cold room,20,Bar fridge",
      "Chest freezer,30,",
      "Bar fridge,30,",
    ],
    items: ["Milk,ml,Cold room,0.0012,", "Beef,g,Freezer,0.0015,1000"],
    stock: ["Beef,4000,never", "Milk,12000,2027-03-10"],
    orders: [
      "Maun truck,2027-03-03,lunch,Milk,19000,2027-03-13",
      "Maun truck,2027-03-03,lunch,Beef,?,2027-05-30",
    ],
    menus: ["daily,dinner,standard,Beef,200", "daily,breakfast,standard,Milk,400"],
  }

  expect camp.check("--delay 0 --order") == CommandResult {
    stdout: """
      Checked 21 meals from Mon 1 Mar 2027 to Sun 7 Mar 2027.
      Diets: standard.

      Stock, with every delivery on time
        Item  Unit  Opening  Delivered   Eaten  Spoiled   Left
        Milk  ml     12,000     19,000  28,000        0  3,000
        Beef  g       4,000     10,000  14,000        0      0

      Deliveries that need an overflow store
        Delivery    Due             Store      Extra litres  Put in
        Maun truck  Wed 3 Mar 2027  Freezer               5  Chest freezer
        Maun truck  Wed 3 Mar 2027  Cold room             3  Bar fridge

      What to order, for meals up to Sun 7 Mar 2027
        Delivery    Due             Item  Packs  Quantity
        Maun truck  Wed 3 Mar 2027  Beef     10  10,000 g

      The stores will last if every delivery is on time.

      """,
  }
}
