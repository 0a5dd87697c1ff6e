// Reads the manager's sheets into a Camp. README.md describes them. Each sheet has a function here
// that names its columns, followed by the helpers that hold its rules.
import unicode
import ./calendar { Day }
import ./camp {
  Booking, Camp, Count, Delivery, DietId, Goods, Item, ItemId, Litres, MenuDays, Portion, Rate,
  Space, Store, StoreId, Substitute,
}
import ./sheet { Mistake, Row, Sheet }

// What the sheets call things, by `sheet.name_key`.
type Names {
  stores: Map<Text, StoreId> = Map(),
  items: Map<Text, ItemId> = Map(),
  diets: List<Text> = [],
}

// `text_of` returns the contents of the file with that name. Packs and open rows are only read if
// `is_ordering`.
pub fn read_camp(is_ordering: Bool, text_of: fn(Str) -> Text fails Mistake) -> Camp {
  var names = Names {}
  stores = read_storage(text_of, edit names)
  items = read_items(text_of, edit names, is_ordering)
  bookings = read_bookings(text_of, edit names)
  stock = read_stock(text_of, names)
  deliveries = read_orders(text_of, names, is_ordering)
  menu = read_menus(text_of, names)
  substitutes = read_substitutes(text_of, names)
  Camp { items, diets: names.diets, stores, stock, deliveries, bookings, menu, substitutes }
}

fn open(text_of: fn(Str) -> Text fails Mistake, file: Str, columns: [Str]) -> Sheet {
  sheet.parse(file, text_of(file), columns)
}

// Gives the name in this cell the next id, and returns it as it was written.
fn add_name(edit ids: Map<Text, Size>, row: Row, column: Str) -> Text {
  name = row.name(column)
  if ids.has(row.key(column)) { fail row.mistake("\"{name}\" is listed twice") }
  id = ids.size
  ids[row.key(column)] = id
  name
}

fn Names.item(self, row: Row, column: Str) -> ItemId {
  @items.get(row.key(column)) else fail row.expected(column, "an item from items.csv")
}

// Reads "all", or a list such as "standard / vegan".
fn Names.diets_in(self, row: Row, column: Str) -> List<DietId> {
  if row.key(column) == "all" { return List.filled_by(@diets.size, diet => diet) }
  var diets = List<DietId>()
  for name in row.cell(column).split('/') {
    diet = @diets.find(sheet.name_key(name))
      else fail row.expected(column, "all, or some of {@diets.join(" / ")}")
    diets.push_unique(diet)
  }

  diets
}

fn read_storage(text_of: fn(Str) -> Text fails Mistake, edit names: Names) -> List<Store> {
  storage = open(text_of, "storage.csv", ["store", "litres"])
  var stores = List<Store>()
  for row in storage.rows {
    if row.key("store") == "none" { fail row.mistake("a store can't be called \"none\"") }
    name = add_name(edit names.stores, row, "store")
    stores.push(Store { name, litres: row.count("litres") })
  }

  // An overflow store may be on a later row, so these wait until every store has its id.
  if storage.columns.has("overflow") {
    for store, row in storage.rows { stores[store].overflow = read_overflow(row, names) }
  }

  stores
}

fn read_overflow(row: Row, names: Names) -> StoreId? {
  name = row.key("overflow")
  if row.cell("overflow").is_empty() or name == "none" { return none }
  if name != row.key("store") and names.stores.get(name) is some(store) { return store }
  fail row.expected("overflow", "another store from storage.csv, or none")
}

fn read_items(
  text_of: fn(Str) -> Text fails Mistake,
  edit names: Names,
  is_ordering: Bool,
) -> List<Item> {
  items = open(text_of, "items.csv", ["item", "unit", "store", "litres each"])
  reads_packs = is_ordering and items.columns.has("pack")
  items.rows.map(row => Item {
    name: add_name(edit names.items, row, "item"),
    unit: row.name("unit"),
    space: read_space(row, names),
    pack: if reads_packs { read_pack(row) } else { none },
  })
}

fn read_space(row: Row, names: Names) -> Space? {
  if row.key("store") == "none" { return none }
  store = names.stores.get(row.key("store"))
    else fail row.expected("store", "a store from storage.csv, or none")
  each_unit = parse_size(row.cell("litres each"))
    else fail row.expected("litres each", "a number such as 0.0015, with up to six decimal places")
  Space { store, each_unit }
}

fn parse_size(text: Str) -> camp.UnitSize? { camp.UnitSize.of(try Litres.read(text)) }

fn read_pack(row: Row) -> camp.PositiveCount? {
  if row.cell("pack").is_empty() { none } else { row.count("pack", least: 1) }
}

const booking_columns: List<Str> = ["arrives", "first meal", "leaves", "last meal"]
const remark_columns: List<Str> = ["party", "notes"]

fn read_bookings(text_of: fn(Str) -> Text fails Mistake, edit names: Names) -> List<Booking> {
  bookings = open(text_of, "bookings.csv", booking_columns)
  names.diets = diet_columns(bookings)
  bookings.rows.flat_map(row => read_party(row, names))
}

// Every column of bookings.csv that isn't known to be something else counts the guests on a diet.
fn diet_columns(bookings: Sheet) -> List<Text> {
  var diets = List<Text>()
  for column in bookings.columns {
    if booking_columns.has(column) or remark_columns.has(column) { continue }
    if column.is_empty() {
      if bookings.rows.first_where(row => not row.cell("").is_empty()) is some(row) {
        fail row.mistake("\"{row.cell("")}\" is in a column that has no heading")
      }
    } else if unicode.words(column).has("total") {
      fail Mistake {
        message: "bookings.csv: \"{column}\" is a total and not a diet, so remove the column",
      }
    } else if column == "all" or column.has('/') or not sheet.is_name(column) {
      fail Mistake { message: "bookings.csv: a diet can't be called \"{column}\"" }
    } else {
      diets.push(column)
    }
  }

  if diets.is_empty() {
    fail Mistake { message: "bookings.csv: add a column of guests for each diet" }
  }

  diets
}

// Returns a booking for each diet that has guests on this row.
fn read_party(row: Row, names: Names) -> List<Booking> {
  first = row.sitting("arrives", "first meal")
  last = row.sitting("leaves", "last meal")
  if last.is_before(first) { fail row.mistake("the last meal is before the first") }
  if names.diets.all(diet => row.cell(diet).is_empty()) {
    fail row.mistake("no diet has a number of guests")
  }

  var bookings = List<Booking>()
  for diet, column in names.diets {
    if row.cell(column).is_empty() { continue }
    guests = row.count(column)
    if guests > 0 { bookings.push(Booking { first, last, diet, guests }) }
  }

  bookings
}

fn read_stock(text_of: fn(Str) -> Text fails Mistake, names: Names) -> List<Goods> {
  open(text_of, "stock.csv", ["item", "quantity", "expires"]).rows.map(row => {
    expires =
      expiry_date(row) else fail row.expected("expires", "a date such as 2027-03-01, or never")
    Goods { item: names.item(row, "item"), units: row.count("quantity"), expires }
  })
}

// A blank isn't taken for "never", since a forgotten date would make fresh food last for good.
fn expiry_date(row: Row) -> Day? {
  if row.key("expires") == "never" {
    calendar.no_expiry
  } else {
    sheet.parse_day(row.cell("expires"))
  }
}

// Rows with the same name and date are one delivery. The result is in order of arrival.
fn read_orders(
  text_of: fn(Str) -> Text fails Mistake,
  names: Names,
  is_ordering: Bool,
) -> List<Delivery> {
  columns = ["delivery", "due", "first meal", "item", "quantity", "expires"]
  var deliveries = Map<(Text, Day), Delivery>()
  for row in open(text_of, "orders.csv", columns).rows {
    name = row.name("delivery")
    due = row.sitting("due", "first meal")
    edit delivery =
      deliveries.get_or_insert((row.key("delivery"), due.day), Delivery { name, due, goods: [] })
    if delivery.due != due {
      fail row.expected("first meal", "{delivery.due.meal.name}, like the rest of this delivery")
    }

    expires = expiry_date(row)
      else shelf_life(row).map(days => due.day + days)
      else fail row.expected(
        "expires",
        "a date such as 2027-03-01, a time such as 5 days, or never",
      )
    is_open = row.cell("quantity") == "?"
    if is_open and not is_ordering {
      fail row.mistake("\"quantity\" is \"?\". Give a number, or use --order to work it out")
    }

    delivery.goods.push(Goods {
      item: names.item(row, "item"),
      units: if is_open { 0 } else { row.count("quantity") },
      expires,
      is_open,
    })
  }

  deliveries.values().sorted_by(delivery => (delivery.due.day, Int(delivery.due.meal)))
}

fn shelf_life(row: Row) -> Count? {
  text = row.key("expires")
  (digits, some("day" | "days")) = text.cut(' ') else return none
  Count.of(try digits.parse_digits(10))
}

fn read_menus(text_of: fn(Str) -> Text fails Mistake, names: Names) -> List<Portion> {
  columns = ["day", "meal", "diets", "item", "per guest"]
  open(text_of, "menus.csv", columns).rows.map(row => Portion {
    days: menu_days(row),
    meal: row.meal("meal"),
    diets: names.diets_in(row, "diets"),
    item: names.item(row, "item"),
    units: row.count("per guest"),
  })
}

const weekdays: List<Str> = [
  "monday", "tuesday", "wednesday", "thursday", "friday", "saturday", "sunday",
]

fn menu_days(row: Row) -> MenuDays {
  word = row.key("day")
  if word == "daily" { return :daily }
  if weekdays.find_where(name => word == name or word == name[..3]) is some(at) {
    return :weekly(at + 1)
  }

  :once(
    sheet.parse_day(word)
      else fail row.expected("day", "daily, a weekday or a date such as 2027-03-01")
  )
}

// Rows are rounded up separately, so if a diet had two for one substitute, the first could use up
// what the second would have shared.
fn read_substitutes(text_of: fn(Str) -> Text fails Mistake, names: Names) -> List<Substitute> {
  columns = ["item", "quantity", "substitute", "substitute quantity", "suits"]
  var rules = List<Substitute>(), allowed = Set<(ItemId, ItemId, DietId)>()
  for row in open(text_of, "substitutes.csv", columns).rows {
    rule = read_substitute(row, names)
    for diet in rule.suits {
      if allowed.add((rule.item, rule.substitute, diet)) { continue }
      fail row.mistake(
        "\"{row.cell("substitute")}\" already stands in for \"{row.cell("item")}\""
          + " for {names.diets[diet]}, on an earlier row"
      )
    }

    rules.push(rule)
  }

  rules
}

fn read_substitute(row: Row, names: Names) -> Substitute {
  item = names.item(row, "item")
  substitute = names.item(row, "substitute")
  if substitute == item { fail row.mistake("an item can't be its own substitute") }
  rate = Rate {
    replaces: row.count("quantity", least: 1),
    takes: row.count("substitute quantity", least: 1),
  }

  Substitute { item, substitute, rate, suits: names.diets_in(row, "suits") }
}
