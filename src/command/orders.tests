// What --order works out.
import server/scenarios { CommandResult }
import ../order_model { World }
import ./sheets { Sheets, run }

test "an open row tops up the other rows, and is refused without --order" with scenarios {
  camp = Sheets {
    items: ["Rice,g,none,", "Oats,g,none,"],
    stock: ["Rice,2500,never", "Oats,9000,never"],
    orders: [
      "Maun truck,2027-03-03,lunch,Rice,2000,never",
      "Maun truck,2027-03-03,lunch,Rice,?,never",
      "Maun truck,2027-03-03,lunch,Oats,?,never",
    ],
    bookings: ["2027-03-01,breakfast,2027-03-07,dinner,10"],
    menus: ["daily,breakfast,standard,Oats,60", "daily,dinner,standard,Rice,100"],
  }

  expect camp.check("--delay 0 --order") == CommandResult {
    stdout: """
      Checked 21 meals from Mon 1 Mar 2027 to Sun 7 Mar 2027.
      Diets: standard.

      Stock, with every delivery on time
        Item  Unit  Opening  Delivered  Eaten  Spoiled   Left
        Rice  g       2,500      4,500  7,000        0      0
        Oats  g       9,000          0  4,200        0  4,800

      What to order, for meals up to Sun 7 Mar 2027
        Delivery    Due             Item  Packs  Quantity
        Maun truck  Wed 3 Mar 2027  Rice          2,500 g
                                    Oats              0 g

      The stores will last if every delivery is on time.

      """,
  }

  refused = camp.check("--delay 0")
  expect refused.exit_code == 2 and refused.stdout == "" and refused.stderr.contains("--order")
}

test "orders are in whole packs, and last until the next truck comes late" with scenarios {
  camp = Sheets {
    items: ["Beef,g,none,,5000", "Eggs,egg,none,,30"],
    stock: ["Beef,8000,never", "Eggs,100,never"],
    orders: [
      "Maun truck,2027-03-03,lunch,Eggs,?,2027-03-31",
      "Maun truck,2027-03-03,lunch,Beef,?,2027-05-30",
      "Maun truck,2027-03-10,lunch,Beef,?,2027-06-06",
      "Maun truck,2027-03-10,lunch,Eggs,?,2027-04-07",
    ],
    bookings: ["2027-03-01,breakfast,2027-03-14,dinner,10"],
    menus: ["daily,breakfast,standard,Eggs,2", "daily,dinner,standard,Beef,200"],
  }

  expect camp.check("--delay 2 --order") == CommandResult {
    stdout: """
      Checked 42 meals from Mon 1 Mar 2027 to Sun 14 Mar 2027.
      Diets: standard.

      Stock, with every delivery on time
        Item  Unit  Opening  Delivered   Eaten  Spoiled  Left
        Beef  g       8,000     20,000  28,000        0     0
        Eggs  egg       100        180     280        0     0

      If Maun truck, due Wed 3 Mar 2027, is late
        Up to 2 days late, nothing gets worse.

      If Maun truck, due Wed 10 Mar 2027, is late
        Up to 2 days late, nothing gets worse.

      What to order, for meals up to Sun 14 Mar 2027
        Delivery    Due              Item  Packs  Quantity
        Maun truck  Wed 3 Mar 2027   Eggs      5   150 egg
                                     Beef      3  15,000 g
        Maun truck  Wed 10 Mar 2027  Beef      1   5,000 g
                                     Eggs      1    30 egg

      The stores will last, even with any one delivery 2 days late.

      """,
  }

  empty_pack = Sheets { ..camp, items: ["Beef,g,none,,5000", "Eggs,egg,none,,0"] }
  refused = empty_pack.check("--delay 2 --order")
  expect refused.exit_code == 2 and refused.stdout == "" and refused.stderr.contains("pack")
}

test "a meal that no order can reach still fails" with scenarios {
  camp = Sheets {
    items: ["Lettuce,g,none,"],
    stock: ["Lettuce,1000,2027-03-02"],
    orders: [
      "Maun truck,2027-03-02,lunch,Lettuce,?,2027-03-05",
      "Supply flight,2027-03-07,lunch,Lettuce,?,2027-03-12",
    ],
    bookings: ["2027-03-01,breakfast,2027-03-09,dinner,10"],
    menus: ["daily,lunch,standard,Lettuce,50"],
  }

  expect camp.check("--delay 1 --order") == CommandResult {
    exit_code: 1,
    stdout: """
      Checked 27 meals from Mon 1 Mar 2027 to Tue 9 Mar 2027.
      Diets: standard.

      Stock, with every delivery on time
        Item     Unit  Opening  Delivered  Eaten  Spoiled  Left
        Lettuce  g       1,000      3,000  4,000        0     0

      Meals that fail
        Meal                  Item     Short by  For
        Sat 6 Mar 2027 lunch  Lettuce     500 g  standard

      First shortage of each item
        Item     Meal                  Short by  In all  Cause
        Lettuce  Sat 6 Mar 2027 lunch     500 g   500 g  ran out

      If Maun truck, due Tue 2 Mar 2027, is late
        Up to 1 day late, nothing gets worse.

      If Supply flight, due Sun 7 Mar 2027, is late
        Late by  What's new or worse
        1 day    Sun 7 Mar 2027 lunch fails: Lettuce is short by 500 g for standard

      What to order, for meals up to Tue 9 Mar 2027
        Delivery       Due             Item     Packs  Quantity
        Maun truck     Tue 2 Mar 2027  Lettuce          1,500 g
        Supply flight  Sun 7 Mar 2027  Lettuce          1,500 g

      The plan needs attention:
        1 meal fails with every delivery on time.
        1 delivery would fail a meal or overfill a store if up to 1 day late.

      """,
  }
}

test "an order isn't cut to fit a store" with scenarios {
  camp = Sheets {
    storage: ["Freezer,15"],
    items: ["Beef,g,Freezer,0.0015,1000"],
    stock: ["Beef,4000,never"],
    orders: ["Maun truck,2027-03-01,dinner,Beef,?,2027-05-30"],
    bookings: ["2027-03-01,breakfast,2027-03-07,dinner,10"],
    menus: ["daily,dinner,standard,Beef,220"],
  }

  expect camp.check("--delay 1 --order") == CommandResult {
    exit_code: 1,
    stdout: """
      Checked 21 meals from Mon 1 Mar 2027 to Sun 7 Mar 2027.
      Diets: standard.

      Stock, with every delivery on time
        Item  Unit  Opening  Delivered   Eaten  Spoiled  Left
        Beef  g       4,000     12,000  15,400        0   600

      Deliveries that won't fit
        Delivery    Due             Store    Litres needed  Litres it holds
        Maun truck  Mon 1 Mar 2027  Freezer             24               15

      If Maun truck, due Mon 1 Mar 2027, is late
        Up to 1 day late, nothing gets worse.

      What to order, for meals up to Sun 7 Mar 2027
        Delivery    Due             Item  Packs  Quantity
        Maun truck  Mon 1 Mar 2027  Beef     12  12,000 g

      The plan needs attention:
        1 delivery won't fit.

      """,
  }
}

test "a short check orders up to the last delivery, and lists only its own days" with scenarios {
  camp = Sheets {
    items: ["Rice,g,none,"],
    stock: ["Rice,3000,never"],
    orders: [
      "Maun truck,2027-02-24,lunch,Rice,?,never",
      "Maun truck,2027-03-03,lunch,Rice,?,never",
      "Maun truck,2027-03-10,lunch,Rice,?,never",
    ],
    bookings: ["2027-03-01,breakfast,2027-03-14,dinner,10"],
    menus: ["daily,dinner,standard,Rice,100"],
  }

  expect camp.check("--to 2027-03-04 --delay 1 --order") == CommandResult {
    stdout: """
      Checked 12 meals from Mon 1 Mar 2027 to Thu 4 Mar 2027.
      Diets: standard.
      Left out 2 deliveries due on other days.

      Stock, with every delivery on time
        Item  Unit  Opening  Delivered  Eaten  Spoiled   Left
        Rice  g       3,000      7,000  4,000        0  6,000

      If Maun truck, due Wed 3 Mar 2027, is late
        Up to 1 day late, nothing gets worse.

      What to order, for meals up to Wed 10 Mar 2027
        Delivery    Due             Item  Packs  Quantity
        Maun truck  Wed 3 Mar 2027  Rice          7,000 g

      The stores will last, even with any one delivery 1 day late.

      """,
  }

  none_due = camp.check("--to 2027-03-02 --order")
  expect none_due.stdout.ends_with(
    "1,000\n\nThe stores will last, even with any one delivery 3 days late.\n"
  )
}

test "deliveries that tie are settled by their first row, and the last one brings it all"
    with scenarios {
  camp = Sheets {
    items: ["Rice,g,none,", "Oats,g,none,"],
    orders: [
      "Truck,2027-03-01,lunch,Oats,5,never",
      "Boat,2027-03-01,lunch,Rice,?,never",
      "Truck,2027-03-01,lunch,Rice,?,never",
      "Boat,2027-03-01,lunch,Rice,?,never",
    ],
    bookings: ["2027-03-01,breakfast,2027-03-02,dinner,10"],
    menus: ["daily,dinner,standard,Rice,100"],
  }

  expect camp.check("--delay 0 --order").stdout.contains("""
    What to order, for meals up to Tue 2 Mar 2027
      Delivery  Due             Item  Packs  Quantity
      Truck     Mon 1 Mar 2027  Rice              0 g
      Boat      Mon 1 Mar 2027  Rice              0 g
                                Rice          2,000 g

    """)
}

test "a quantity over a billion is refused" with scenarios {
  camp = Sheets {
    items: ["Rice,g,none,"],
    orders: ["Truck,2027-03-01,lunch,Rice,?,never"],
    bookings: ["2027-03-01,breakfast,2027-03-02,dinner,10"],
    menus: ["daily,dinner,standard,Rice,50000001"],
  }

  expect camp.check("--order") == CommandResult {
    exit_code: 2,
    stderr: "stores: Truck, due Mon 1 Mar 2027, would have to bring more than a billion g of Rice\n",
  }
}

test "a diet's first substitute is ordered for the meals that the real thing can't reach"
    with scenarios {
  camp = Sheets {
    items: [
      "Tomatoes,g,none,,",
      "Tinned tomatoes,tin,none,,3",
      "Milk,ml,none,,",
      "Milk powder,g,none,,",
      "Soya milk,ml,none,,1000",
    ],
    orders: [
      "Maun truck,2027-03-01,breakfast,Tomatoes,?,2027-03-02",
      "Maun truck,2027-03-01,breakfast,Tinned tomatoes,?,never",
      "Maun truck,2027-03-01,breakfast,Milk,?,2027-03-02",
      "Maun truck,2027-03-01,breakfast,Milk powder,?,never",
      "Maun truck,2027-03-01,breakfast,Soya milk,?,never",
    ],
    diets: "standard,vegetarian,vegan",
    bookings: ["2027-03-01,breakfast,2027-03-04,dinner,3,1,1"],
    menus: [
      "daily,breakfast,standard / vegetarian,Milk,200",
      "daily,breakfast,vegan,Soya milk,200",
      "daily,lunch,standard / vegetarian / vegan,Tomatoes,100",
      "daily,dinner,standard / vegetarian / vegan,Tomatoes,0",
    ],
    pads_menus: false,
    substitutes: [
      "Tomatoes,400,Tinned tomatoes,1,standard / vegetarian / vegan",
      "Milk,1000,Milk powder,125,standard",
      "Milk,1,Soya milk,1,standard / vegetarian / vegan",
    ],
  }

  expect camp.check("--delay 0 --order") == CommandResult {
    stdout: """
      Checked 12 meals from Mon 1 Mar 2027 to Thu 4 Mar 2027.
      Diets: standard, vegetarian, vegan.

      Stock, with every delivery on time
        Item             Unit  Opening  Delivered  Eaten  Spoiled  Left
        Tomatoes         g           0      1,000  1,000        0     0
        Tinned tomatoes  tin         0          6      4        0     2
        Milk             ml          0      1,600  1,600        0     0
        Milk powder      g           0        150    150        0     0
        Soya milk        ml          0      2,000  1,200        0   800

      Shortfalls that substitutes cover
        Item      First needed                In all  Replaced by            For
        Milk      Wed 3 Mar 2027 breakfast  1,200 ml  150 g Milk powder      standard
        Milk      Wed 3 Mar 2027 breakfast    400 ml  400 ml Soya milk       vegetarian
        Tomatoes  Wed 3 Mar 2027 lunch       1,000 g  4 tin Tinned tomatoes  standard, vegetarian, vegan

      What to order, for meals up to Thu 4 Mar 2027
        Delivery    Due             Item             Packs  Quantity
        Maun truck  Mon 1 Mar 2027  Tomatoes                 1,000 g
                                    Tinned tomatoes      2     6 tin
                                    Milk                    1,600 ml
                                    Milk powder                150 g
                                    Soya milk            2  2,000 ml

      The stores will last if every delivery is on time.

      """,
  }
}

test "writing the quantities in place of each ? changes nothing but the table" (world: World)
    with scenarios {
  ordered = run(world.sheets().files(), "{world.arguments()} --order")
  expect ordered.exit_code < 2

  written_in = run(world.sheets(world.settled()).files(), world.arguments())
  sections = ordered.stdout.split_text("\n\n").filter(text => not text.starts_with("What to order"))
  expect written_in == CommandResult { ..ordered, stdout: sections.join("\n\n") }
}

test "a roomy overflow store gives the same report and orders as a roomy store" (world: World)
    with scenarios {
  arguments = "{world.arguments()} --order"
  roomy = run(Sheets { ..world.sheets(), storage: ["shed,1000000,"] }.files(), arguments)
  expect roomy.exit_code < 2

  storage: List<Text> = ["shed,5,barn", "barn,1000000,"]
  split = run(Sheets { ..world.sheets(), storage }.files(), arguments)
  sections = split.stdout.split_text("\n\n").filter(text => {
    not text.starts_with("Deliveries that need an overflow store")
  })

  expect roomy == CommandResult { ..split, stdout: sections.join("\n\n") }
}

test "a substitute is ordered for a truck that's late past the last meal" with scenarios {
  camp = Sheets {
    items: ["Beef,g,none,,1000", "Corned beef,tin,none,,6"],
    stock: ["Beef,4000,never", "Corned beef,0,never"],
    orders: [
      "Supply flight,2027-03-01,lunch,Corned beef,?,never",
      "Maun truck,2027-03-03,lunch,Beef,?,never",
    ],
    bookings: ["2027-03-01,breakfast,2027-03-05,dinner,10"],
    menus: [
      "daily,breakfast,standard,Beef,0", "daily,lunch,standard,Beef,0",
      "daily,dinner,standard,Beef,200",
    ],
    pads_menus: false,
    substitutes: ["Beef,400,Corned beef,1,standard"],
  }

  expect camp.check("--delay 30 --order") == CommandResult {
    stdout: """
      Checked 15 meals from Mon 1 Mar 2027 to Fri 5 Mar 2027.
      Diets: standard.

      Stock, with every delivery on time
        Item         Unit  Opening  Delivered   Eaten  Spoiled  Left
        Beef         g       4,000      6,000  10,000        0     0
        Corned beef  tin         0         18       0        0    18

      If Supply flight, due Mon 1 Mar 2027, is late
        Up to 30 days late, nothing gets worse.

      If Maun truck, due Wed 3 Mar 2027, is late
        Late by  What's new or worse
        1 day    Substitutes cover 2,000 g of Beef in all
        2 days   Substitutes cover 4,000 g of Beef in all
        3 days   Substitutes cover 6,000 g of Beef in all

      What to order, for meals up to Fri 5 Mar 2027
        Delivery       Due             Item         Packs  Quantity
        Supply flight  Mon 1 Mar 2027  Corned beef      3    18 tin
        Maun truck     Wed 3 Mar 2027  Beef             6   6,000 g

      The stores will last, even with any one delivery 30 days late.

      """,
  }
}
