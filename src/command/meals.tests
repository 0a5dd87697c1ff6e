// Meals that fail, guests with no menu, and the waste that a shortage is put down to.
import server/scenarios { CommandResult }
import ./sheets { Sheets, four_dinners, three_dinners }

test "failed meals, first shortages and waste are named" with scenarios {
  result = Sheets { ..three_dinners, stock: ["beef,800,2027-03-01"] }.check("--delay 0")
  expect result.exit_code == 1
  expect result.stdout.ends_with("""
    Meals that fail
      Meal                   Item  Short by  For
      Tue 2 Mar 2027 dinner  beef     400 g  standard

    First shortage of each item
      Item  Meal                   Short by  In all  Cause
      beef  Tue 2 Mar 2027 dinner     400 g   400 g  spoilage: 400 g had expired

    Likely waste
      Item  Uneaten  Expires
      beef    400 g  Mon 1 Mar 2027

    The plan needs attention:
      1 meal fails with every delivery on time.

    """)
}

test "a meal that lacks two items is named and counted once" with scenarios {
  orders: List<Text> = [
    "Truck,2027-03-01,dinner,beef,1000,never",
    "Truck,2027-03-01,dinner,beans,5,2027-03-02",
  ]
  result = Sheets { ..four_dinners, orders }.check("--delay 0")
  expect result.exit_code == 1
  expect result.stdout.ends_with("""
    Meals that fail
      Meal                   Item   Short by  For
      Wed 3 Mar 2027 dinner  beef      200 g  halal
                             beans     2 tin  standard, halal
      Thu 4 Mar 2027 dinner  beef      400 g  standard, halal
                             beans     2 tin  standard, halal

    First shortage of each item
      Item   Meal                   Short by  In all  Cause
      beef   Wed 3 Mar 2027 dinner     200 g   600 g  ran out
      beans  Wed 3 Mar 2027 dinner     2 tin   4 tin  ran out

    Likely waste
      Item   Uneaten  Expires
      beans    1 tin  Tue 2 Mar 2027

    The plan needs attention:
      2 meals fail with every delivery on time.

    """)
}

test "a forgotten menu doesn't pass as a meal that needs nothing" with scenarios {
  result = Sheets { ..three_dinners, menus: [], pads_menus: false }.check("--delay 0")
  expect result.exit_code == 1
  expect result.stdout.contains("standard  lunch      Tue 2 Mar 2027     2\n")

  // With nothing eaten, the freezer is still full when the truck comes.
  expect result.stdout.ends_with(
    "7 meals have guests with nothing on the menu.\n  1 delivery won't fit.\n"
  )
}

test "waste from before the last truck isn't blamed for a shortage" with scenarios {
  camp = Sheets {
    items: ["Milk,ml,none,"],
    stock: ["Milk,10000,2027-03-02"],
    orders: ["Truck,2027-03-03,breakfast,Milk,5000,2027-03-10"],
    bookings: ["2027-03-01,breakfast,2027-03-05,dinner,10"],
    menus: ["daily,breakfast,standard,Milk,200"],
  }

  result = camp.check("--delay 0")
  expect result.exit_code == 1
  expect result.stdout.ends_with("""
    First shortage of each item
      Item  Meal                      Short by    In all  Cause
      Milk  Fri 5 Mar 2027 breakfast  1,000 ml  1,000 ml  ran out

    Likely waste
      Item   Uneaten  Expires
      Milk  6,000 ml  Tue 2 Mar 2027

    The plan needs attention:
      1 meal fails with every delivery on time.

    """)
}

test "waste counts from the day of the last truck that brought some in date" with scenarios {
  camp = Sheets {
    items: ["Milk,ml,none,", "Lettuce,g,none,"],
    stock: ["Milk,5000,2027-03-02", "Milk,6000,2027-03-03", "Lettuce,3000,2027-03-02"],
    orders: [
      "Truck,2027-03-03,breakfast,Milk,1000,2027-03-10",
      "Truck,2027-03-03,breakfast,Lettuce,0,2027-03-08",
      "Truck,2027-03-03,breakfast,Lettuce,400,2027-03-02",
    ],
    bookings: ["2027-03-01,breakfast,2027-03-04,lunch,10"],
    menus: ["daily,breakfast,standard,Milk,200", "daily,lunch,standard,Lettuce,50"],
  }

  result = camp.check("--delay 0")
  expect result.exit_code == 1
  expect result.stdout.contains("""
    First shortage of each item
      Item     Meal                      Short by    In all  Cause
      Lettuce  Wed 3 Mar 2027 lunch         500 g   1,000 g  spoilage: 2,400 g had expired
      Milk     Thu 4 Mar 2027 breakfast  1,000 ml  1,000 ml  spoilage: 4,000 ml had expired
    """)
}

test "a diet with no menu at a meal is named, though the others have one" with scenarios {
  camp = Sheets {
    items: ["Oats,g,none,", "Beef,g,none,"],
    stock: ["Oats,2000,never", "Beef,3000,never"],
    diets: "standard,vegan",
    bookings: [
      "2027-03-01,dinner,2027-03-04,breakfast,4,0", "2027-03-02,dinner,2027-03-04,breakfast,0,1",
    ],
    menus: [
      "daily,breakfast,standard / vegan,Oats,60",
      "daily,lunch,standard / vegan,Oats,0",
      "daily,dinner,standard,Beef,200",
    ],
    pads_menus: false,
  }

  expect camp.check("--delay 0") == CommandResult {
    exit_code: 1,
    stdout: """
      Checked 8 meals from Mon 1 Mar 2027 to Thu 4 Mar 2027.
      Diets: standard, vegan.

      Stock, with every delivery on time
        Item  Unit  Opening  Delivered  Eaten  Spoiled   Left
        Oats  g       2,000          0    840        0  1,160
        Beef  g       3,000          0  2,400        0    600

      Guests with nothing on the menu
        Diet   Meal    First on        Days
        vegan  dinner  Tue 2 Mar 2027     2

      The plan needs attention:
        2 meals have guests with nothing on the menu.

      """,
  }
}
