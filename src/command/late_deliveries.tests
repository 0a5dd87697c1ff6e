// What a late delivery makes worse, and what the cook knows about it when.
import server/scenarios { CommandResult }
import ./sheets { Sheets, four_dinners, three_dinners }

test "a plan that only works if the truck is on time needs attention" with scenarios {
  result = three_dinners.check()
  expect result.exit_code == 1
  expect result.stdout.ends_with("""
    If Truck, due Wed 3 Mar 2027, is late
      Late by  What's new or worse
      1 day    Wed 3 Mar 2027 dinner fails: beef is short by 400 g for standard (its first shortage)

    The plan needs attention:
      1 delivery would fail a meal or overfill a store if up to 3 days late.

    """)
  expect three_dinners.check("--delay -1").exit_code == 2
}

test "a plan with something in reserve survives a late truck" with scenarios {
  result = Sheets { ..three_dinners, stock: ["beef,1200,never"] }.check("--delay 5")
  expect result.exit_code == 0
  expect result.stdout.ends_with("""
      Up to 5 days late, nothing gets worse.

    The stores will last, even with any one delivery 5 days late.

    """)
}

test "a late truck's table has each failed meal, overfill and rise in waste" with scenarios {
  orders: List<Text> = [
    "First,2027-03-01,dinner,beef,800,never",
    "First,2027-03-01,dinner,beans,4,2027-03-02",
    "Second,2027-03-03,dinner,beef,800,never",
    "Second,2027-03-03,dinner,beans,4,never",
  ]
  result = Sheets { ..four_dinners, orders }.check("--delay 2")
  expect result.exit_code == 1
  expect result.stdout.contains("""
    If First, due Mon 1 Mar 2027, is late
      Late by  What's new or worse
      1 day    Mon 1 Mar 2027 dinner fails: beef is short by 400 g for standard, halal (its first shortage)
               Mon 1 Mar 2027 dinner fails: beans is short by 2 tin for standard, halal (its first shortage)
               Second won't fit on Wed 3 Mar 2027: freezer needs 3 litres and holds 2
               Waste rises to 2 tin of beans
      2 days   Tue 2 Mar 2027 dinner fails: beef is short by 400 g for standard, halal
               Tue 2 Mar 2027 dinner fails: beans is short by 2 tin for standard, halal
               First won't fit on Wed 3 Mar 2027: freezer needs 4 litres and holds 2
               Second won't fit on Wed 3 Mar 2027: freezer needs 4 litres and holds 2
               Waste rises to 4 tin of beans

    If Second, due Wed 3 Mar 2027, is late
    """)
  expect result.stdout.ends_with(
    "attention:\n  2 deliveries would fail a meal or overfill a store if up to 2 days late.\n"
  )
}

// Ten guests have beef on Monday, and chicken on Wednesday. There's no beef, and one dinner's worth
// of chicken, with as much again on Wednesday's truck.
const late_chicken = Sheets {
  items: ["Beef,g,none,", "Chicken,g,none,", "Bream,g,none,"],
  stock: ["Chicken,2500,never", "Bream,2500,never"],
  orders: ["Maun truck,2027-03-03,lunch,Chicken,2500,never"],
  bookings: ["2027-03-01,breakfast,2027-03-04,dinner,10"],
  menus: ["Mon,dinner,standard,Beef,250", "Wed,dinner,standard,Chicken,250"],
  substitutes: ["Beef,1,Chicken,1,standard", "Beef,1,Bream,1,standard"],
}

test "chicken that was eaten before the truck was due stays eaten" with scenarios {
  expect late_chicken.check() == CommandResult {
    exit_code: 1,
    stdout: """
      Checked 12 meals from Mon 1 Mar 2027 to Thu 4 Mar 2027.
      Diets: standard.

      Stock, with every delivery on time
        Item     Unit  Opening  Delivered  Eaten  Spoiled   Left
        Beef     g           0          0      0        0      0
        Chicken  g       2,500      2,500  5,000        0      0
        Bream    g       2,500          0      0        0  2,500

      Shortfalls that substitutes cover
        Item  First needed            In all  Replaced by      For
        Beef  Mon 1 Mar 2027 dinner  2,500 g  2,500 g Chicken  standard

      If Maun truck, due Wed 3 Mar 2027, is late
        Late by  What's new or worse
        1 day    Wed 3 Mar 2027 dinner fails: Chicken is short by 2,500 g for standard (its first shortage)

      The plan needs attention:
        1 delivery would fail a meal or overfill a store if up to 3 days late.

      """,
  }
}

test "a late truck is blamed for the later meal, and not for one already eaten" with scenarios {
  camp = Sheets {
    ..late_chicken,
    stock: ["Chicken,2500,never", "Bream,0,never"],
    substitutes: ["Beef,1,Chicken,1,standard"],
  }

  result = camp.check()
  expect result.exit_code == 1
  expect result.stdout.ends_with("""
      Late by  What's new or worse
      1 day    Wed 3 Mar 2027 dinner fails: Chicken is short by 2,500 g for standard (its first shortage)

    The plan needs attention:
      1 delivery would fail a meal or overfill a store if up to 3 days late.

    """)
}

test "a meal that a late truck leaves short may use its own substitutes" with scenarios {
  substitutes: List<Text> = ["Beef,1,Chicken,1,standard", "Chicken,1,Bream,1,standard"]
  result = Sheets { ..late_chicken, substitutes }.check()
  expect result.exit_code == 0
  expect result.stdout.ends_with("""
      Late by  What's new or worse
      1 day    Substitutes cover 2,500 g of Chicken in all

    The stores will last, even with any one delivery 3 days late.

    """)
}

test "the cook learns of a delay at the delivery's first meal, and no sooner" with scenarios {
  menus: List<Text> = ["Mon,dinner,standard,Beef,250", "Tue,dinner,standard,Chicken,250"]
  camp = Sheets { ..late_chicken, menus }

  warned = Sheets { ..camp, orders: ["Maun truck,2027-03-01,dinner,Chicken,2500,never"] }.check()
  expect warned.exit_code == 0
  expect warned.stdout.contains("is late\n  Up to 3 days late, nothing gets worse.\n")

  surprised =
    Sheets { ..camp, orders: ["Maun truck,2027-03-02,breakfast,Chicken,2500,never"] }.check()
  expect surprised.exit_code == 1
  expect surprised.stdout.contains(
    "1 day    Tue 2 Mar 2027 dinner fails: Chicken is short by 2,500 g for standard"
  )
}

test "food that spoils on the road is waste, and then fails a meal" with scenarios {
  camp = Sheets {
    items: ["Milk,ml,none,", "Milk powder,g,none,"],
    stock: ["Milk powder,500,never"],
    orders: ["Supply flight,2027-03-01,breakfast,Milk,6000,2027-03-03"],
    bookings: ["2027-03-01,breakfast,2027-03-03,dinner,10"],
    menus: [
      "daily,breakfast,standard,Milk,200", "daily,lunch,standard,Milk,0",
      "daily,dinner,standard,Milk,0",
    ],
    pads_menus: false,
    substitutes: ["Milk,1000,Milk powder,125,standard"],
  }

  expect camp.check("--delay 3") == CommandResult {
    exit_code: 1,
    stdout: """
      Checked 9 meals from Mon 1 Mar 2027 to Wed 3 Mar 2027.
      Diets: standard.

      Stock, with every delivery on time
        Item         Unit  Opening  Delivered  Eaten  Spoiled  Left
        Milk         ml          0      6,000  6,000        0     0
        Milk powder  g         500          0      0        0   500

      If Supply flight, due Mon 1 Mar 2027, is late
        Late by  What's new or worse
        1 day    Substitutes cover 2,000 ml of Milk in all
                 Waste rises to 2,000 ml of Milk
        2 days   Substitutes cover 4,000 ml of Milk in all
                 Waste rises to 4,000 ml of Milk
        3 days   Wed 3 Mar 2027 breakfast fails: Milk is short by 2,000 ml for standard (its first shortage)

      The plan needs attention:
        1 delivery would fail a meal or overfill a store if up to 3 days late.

      """,
  }
}
