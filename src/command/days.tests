// Which days are checked, and how far past them food is kept back.
import server/scenarios { CommandResult }
import ./sheets { Sheets, run, three_dinners }

test "--from and --to choose the days, and the report says what that leaves out" with scenarios {
  expect run(three_dinners.files(), "camp --from 2027-03-02 --to 2027-03-02").stdout.starts_with("""
    Checked 3 meals from Tue 2 Mar 2027 to Tue 2 Mar 2027.
    Diets: standard.
    Left out 1 delivery due on other days.
    """)
}

// Ten guests need 7,500 g of beef, and that much came a week before the stock was counted.
const old_order = Sheets {
  items: ["Beef,g,none,"],
  orders: ["Old truck,2027-02-22,lunch,Beef,7500,2027-05-20"],
  bookings: ["2027-03-01,breakfast,2027-03-03,dinner,10"],
  menus: ["daily,dinner,standard,Beef,250"],
}

test "an old order isn't added to stock that was counted after it came" with scenarios {
  camp = Sheets { ..old_order, stock: ["Beef,2500,2027-04-30"] }
  counted = camp.check()
  expect counted.exit_code == 1
  expect counted.stdout.ends_with("2 meals fail with every delivery on time.\n")

  undated = run(camp.files(), each("camp", "camp --to 2027-03-03"))
  expect undated.exit_code == 2 and undated.stdout == "" and undated.stderr.contains("--from")
}

test "the report says that a menu row with a mistyped year was left out" with scenarios {
  camp = Sheets {
    ..old_order,
    stock: ["Beef,7500,2027-04-30"],
    menus: ["daily,dinner,standard,Beef,250", "2026-03-02,dinner,standard,Beef,100"],
  }

  expect camp.check() == CommandResult {
    stdout: """
      Checked 9 meals from Mon 1 Mar 2027 to Wed 3 Mar 2027.
      Diets: standard.
      Left out 1 delivery due on other days.
      Left out 1 menu row dated on other days.

      Stock, with every delivery on time
        Item  Unit  Opening  Delivered  Eaten  Spoiled  Left
        Beef  g       7,500          0  7,500        0     0

      The stores will last, even with any one delivery 3 days late.

      """,
  }
}

const fridays_beef: Str = "Truck,2027-03-05,lunch,Beef,2500,2027-05-30"

// Ten guests stay until Friday. There's no beef until then, and chicken may stand in for it.
const beefless_week = Sheets {
  items: ["Beef,g,none,", "Chicken,g,none,"],
  stock: ["Chicken,2500,never"],
  orders: [fridays_beef],
  bookings: ["2027-03-01,breakfast,2027-03-05,dinner,10"],
  substitutes: ["Beef,1,Chicken,1,standard"],
}

test "a short check doesn't serve the chicken that a later dinner needs" with scenarios {
  menus: List<Text> = ["Mon,dinner,standard,Beef,250", "Wed,dinner,standard,Chicken,250"]
  expect Sheets { ..beefless_week, menus }.check("--to 2027-03-02") == CommandResult {
    exit_code: 1,
    stdout: """
      Checked 6 meals from Mon 1 Mar 2027 to Tue 2 Mar 2027.
      Diets: standard.
      Left out 1 delivery due on other days.

      Stock, with every delivery on time
        Item     Unit  Opening  Delivered  Eaten  Spoiled   Left
        Beef     g           0          0      0        0      0
        Chicken  g       2,500          0      0        0  2,500

      Meals that fail
        Meal                   Item  Short by  For
        Mon 1 Mar 2027 dinner  Beef   2,500 g  standard

      First shortage of each item
        Item  Meal                   Short by   In all  Cause
        Beef  Mon 1 Mar 2027 dinner   2,500 g  2,500 g  ran out

      The plan needs attention:
        1 meal fails with every delivery on time.

      """,
  }
}

test "a short check counts on a later delivery, and reports nothing after its end" with scenarios {
  camp = Sheets {
    ..beefless_week,
    orders: ["Flight,2027-03-03,lunch,Chicken,2500,2027-04-30", fridays_beef],
    menus: [
      "Mon,dinner,standard,Beef,250", "Wed,dinner,standard,Chicken,250",
      "Thu,dinner,standard,Beef,250",
    ],
  }

  expect camp.check("--to 2027-03-02") == CommandResult {
    stdout: """
      Checked 6 meals from Mon 1 Mar 2027 to Tue 2 Mar 2027.
      Diets: standard.
      Left out 2 deliveries due on other days.

      Stock, with every delivery on time
        Item     Unit  Opening  Delivered  Eaten  Spoiled  Left
        Beef     g           0          0      0        0     0
        Chicken  g       2,500          0  2,500        0     0

      Shortfalls that substitutes cover
        Item  First needed            In all  Replaced by      For
        Beef  Mon 1 Mar 2027 dinner  2,500 g  2,500 g Chicken  standard

      The stores will last, even with any one delivery 3 days late.

      """,
  }
}

test "a longer delay still matters once a truck has missed the last day checked" with scenarios {
  camp = Sheets {
    ..beefless_week,
    orders: ["Flight,2027-03-02,lunch,Chicken,2500,2027-04-30", fridays_beef],
    menus: ["Tue,dinner,standard,Beef,250", "Thu,dinner,standard,Chicken,250"],
  }

  result = camp.check("--to 2027-03-02")
  expect result.exit_code == 1
  expect result.stdout.ends_with("""
      Chicken  g       2,500      2,500  2,500        0  2,500

    Shortfalls that substitutes cover
      Item  First needed            In all  Replaced by      For
      Beef  Tue 2 Mar 2027 dinner  2,500 g  2,500 g Chicken  standard

    If Flight, due Tue 2 Mar 2027, is late
      Late by  What's new or worse
      3 days   Tue 2 Mar 2027 dinner fails: Beef is short by 2,500 g for standard (its first shortage)

    The plan needs attention:
      1 delivery would fail a meal or overfill a store if up to 3 days late.

    """)
}

test "food is kept back through the last delivery's day, and no further" with scenarios {
  camp = Sheets {
    ..beefless_week,
    stock: ["Chicken,4000,never"],
    orders: ["Truck,2027-03-03,breakfast,Beef,2500,2027-05-30"],
    menus: [
      "Mon,dinner,standard,Beef,250",
      "2027-03-03,dinner,standard,Chicken,250",
      "2027-03-04,dinner,standard,Chicken,250",
    ],
  }

  result = camp.check("--to 2027-03-01")
  expect result.exit_code == 1
  expect result.stdout.contains("days.\nLeft out 2 menu rows dated on other days.\n\n")
  expect result.stdout.contains("Chicken  g       4,000          0  1,500        0  2,500\n")
  expect result.stdout.contains("Mon 1 Mar 2027 dinner  Beef   1,000 g  standard\n")
}
