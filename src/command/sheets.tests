// How a test describes its camp, and runs the real main on it. The other files in this folder each
// test one subject that way.
import server/scenarios { CommandResult, run_command }
import ../calendar { Meal }
import ../main

// Each list has the rows of one sheet, without its headings. storage.csv has an `overflow` column,
// and items.csv a `pack`, if their rows have a cell for it.
pub data Sheets {
  storage: List<Text> = [],
  items: List<Text>,
  stock: List<Text> = [],
  orders: List<Text> = [],
  diets: Text = "standard",  // The last headings of bookings.csv.
  bookings: List<Text>,
  menus: List<Text> = [],
  pads_menus: Bool = true,  // Adds a row of 0 for every meal, so that nobody lacks a menu.
  substitutes: List<Text> = [],
}

// Two guests have three dinners of 200 g of beef each, and the truck comes in time for the third.
pub const three_dinners = Sheets {
  storage: ["freezer,2"],
  items: ["beef,g,freezer,0.002", "beans,tin,none,"],
  stock: ["beef,800,2027-03-05"],
  orders: ["Truck,2027-03-03,dinner,beef,400,9 days"],
  bookings: ["2027-03-01,dinner,2027-03-03,dinner,2"],
  menus: ["daily,dinner,all,beef,200"],
  substitutes: ["beef,300,beans,1,all"],
}

// Two guests, on two diets, need 400 g of beef and 2 tins of beans at each of four dinners. There's
// no food until a test orders some.
pub const four_dinners = Sheets {
  ..three_dinners,
  stock: [],
  orders: [],
  diets: "standard,halal",
  bookings: ["2027-03-01,dinner,2027-03-04,dinner,1,1"],
  menus: ["daily,dinner,all,beef,200", "daily,dinner,all,beans,1"],
}

// Checks the camp from Monday 1 March 2027.
pub fn Sheets.check(self, options: Str = "") -> CommandResult {
  run(@files(), "camp --from 2027-03-01 {options}")
}

// Runs the command on a simulated machine that has these files in the folder camp/.
pub fn run(files: Map<Text, Text>, arguments: Str) -> CommandResult {
  var result = CommandResult {}
  named = files.map((name, text) => ("camp/{name}", copy text))
  on_disk = named.map(file => (file.0[..], file.1.bytes))
  scenarios.run(main.main, autostart: false, files: on_disk, () => {
    result = run_command(arguments)
  })

  result
}

// Returns each file's name and text.
pub fn Sheets.files(self) -> Map<Text, Text> {
  (first_item, _) = @items[0].cut(',')
  padding = if @pads_menus {
    Meal.all.map(meal => "daily,{meal.name},all,{first_item},0")
  } else {
    []
  }

  Map.of_pairs([
    ("storage.csv", csv("store,litres", @storage, optional: "overflow")),
    ("items.csv", csv("item,unit,store,litres each", @items, optional: "pack")),
    ("stock.csv", csv("item,quantity,expires", @stock)),
    ("orders.csv", csv("delivery,due,first meal,item,quantity,expires", @orders)),
    ("bookings.csv", csv("arrives,first meal,leaves,last meal,{@diets}", @bookings)),
    ("menus.csv", csv("day,meal,diets,item,per guest", padding + @menus)),
    ("substitutes.csv", csv("item,quantity,substitute,substitute quantity,suits", @substitutes)),
  ])
}

fn csv(headings: Str, rows: [Text], optional: Str? = none) -> Text {
  var text = copy headings
  if optional is some(heading) and rows.any(row => row.count(",") > headings.count(",")) {
    text.add(",{heading}")
  }

  "{text}\n{rows.join("\n")}"
}
