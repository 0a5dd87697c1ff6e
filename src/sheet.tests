fn row_with(cell: Str) -> Row {
  sheet = parse("a.csv", "x,meal\n{cell},Lunch\n", ["x"]) catch e { panic("{e.message}") }
  sheet.rows[0]
}

test "a spreadsheet's export is read, with its marks, spaces and blank rows" {
  sheet = parse("a.csv", "\u{feff} Item ;Quantity\r\n;\r\n\r\n Rice ; 5\r\n", ["item", "quantity"])
  [row] = sheet.rows else panic("there's one row")
  expect row.name("item") == "Rice" and row.key("item") == "rice" and row.count("quantity") == 5
  expect row.mistake("no").message == "a.csv, row 4: no"
}

test "a missing column or a ragged row is refused" {
  expect parse("a.csv", each("", "y\n1\n"), ["x"]) fails Mistake {
    message: `a.csv: the first row has no column called "x"`,
  }

  expect parse("a.csv", "x,y\n1,200,3\n", ["x"]) fails Mistake { .. }
}

test "headings that differ only in their spaces are the same heading twice" {
  expect parse("a.csv", "x,no pork,no\u{a0} pork\n", ["x"]) fails Mistake { .. }
}

test "the column that's missing is the one named, whatever the separator" {
  expect parse("a.csv", "x{each(",", ";", "\t", "|")}z\n", ["x", "y"]) fails Mistake {
    message: `a.csv: the first row has no column called "y"`,
  }
}

test "commas in a heading don't hide the separator" {
  expect parse("a.csv", "a,a,a|Item|Quantity\n", ["item", "quantity"]).columns.size == 3
}

test "a count is whole and in range" {
  expect row_with("1000000000").count("x") == 1_000_000_000
  expect row_with(each("", "-1", "1.5", "1.500", "2 kg", "1000000001", "99999999999999999999"))
    .count("x") fails Mistake { .. }
  expect row_with("0").count("x", least: 1) fails Mistake {
    message: `a.csv, row 2: "x" should be a whole number from 1 to 1000000000, not "0"`,
  }
}

test "a date has to exist, and be written year first" {
  expect row_with("1970-01-03").sitting("x", "meal") == Sitting { day: 2, meal: :lunch }
  expect row_with(each("2027-02-29", "01/03/2027", "")).sitting("x", "meal") fails Mistake { .. }
}

test "a name can't be blank or control the terminal" {
  expect row_with(each("", "a\u{1b}[2J", "\"a\nb\"")).name("x") fails Mistake { .. }
}

// Marks that mean something in CSV, and that people also write in notes.
table Mark  | text: Str {
  comma     | ","
  semicolon | ";"
  tab       | "\t"
  bar       | "|"
  quote     | "\""
  new_line  | "\n"
}

fn note(marks: [Mark]) -> Text { marks.map(mark => "a{mark.text}").join("") + "a" }

test "a sheet reads back as it was saved, whatever is in its cells and its extra headings" (
  heading: List<Mark>,
  cells: List<List<Mark>>,
) {
  separator: csv.Separator = each(',', ';', '\t', '|')
  var saved = csv.Writer.for_programs(separator)
  saved.write_row([note(heading), "Item", "Quantity"])
  for at, marks in cells { saved.write_row([note(marks), "Rice", "{at}"]) }

  sheet = parse("a.csv", saved.take_text(), ["item", "quantity"])
  expect sheet.columns == [note(heading), "item", "quantity"] and sheet.rows.size == cells.size
  for at, row in sheet.rows {
    expect row.cell(note(heading)) == note(cells[at])
    expect row.name("item") == "Rice" and row.count("quantity") == at
  }
}
