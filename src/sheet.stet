// Reads a CSV file that a person keeps, with mistakes reported by file, row and column.
import csv
import time
import unicode
import ./calendar { Day, Meal, Sitting }
import ./camp { Count }

// Something for the manager to correct. The message says where it is.
pub data Mistake { message: Text }

pub data Sheet { columns: List<Text>, rows: List<Row> }

pub type Row { file: Text, number: Int, cells: Map<Text, Text> }

// Which of these a spreadsheet puts between cells depends on the computer.
const separators: List<csv.Separator> = [',', ';', '\t', '|']

// Headings become their `name_key`, cells are trimmed, and blank rows are skipped.
pub fn parse(file: Str, text: Str, required: [Str]) -> Sheet {
  separator = separators.max_by(separator => columns_found(text, separator, required))
    else panic("there are separators")
  sheet = split(file, text, separator) catch e { fail Mistake { message: "{file}: {e}" } }
  for column in required {
    if not sheet.columns.has(column) {
      fail Mistake { message: "{file}: the first row has no column called \"{column}\"" }
    }
  }

  sheet
}

// Returns how many of these columns the first row has, if it's split at this separator. The other
// rows are no guide, since a note may hold any of the separators, on any number of lines.
fn columns_found(text: Str, separator: csv.Separator, required: [Str]) -> Size {
  var reader = csv.reader(text, separator)
  _ = reader.next() catch _ { return 0 }  // A quoted heading only parses with the right separator.
  required.count(column => reader.row.any(heading => name_key(heading) == column))
}

fn split(file: Str, text: Str, separator: csv.Separator) -> Sheet {
  var reader = csv.named_reader(text, separator), rows = List<Row>()
  reader.rename_columns(name => name_key(name))
  while reader.next() {
    if reader.row.all(cell => unicode.trim(cell).is_empty()) { continue }
    var cells = Map<Text, Text>()
    for at, name in reader.names {
      // Several columns may have no heading, and what any of them holds has to be kept.
      cells.get_or_insert(name, "").add(unicode.trim(reader.row[at]))
    }

    rows.push(Row { file, number: reader.row_number, cells })
  }

  Sheet { columns: reader.names, rows }
}

// Every name and heading is compared by this. It's in lower case, with no outer spaces, and with
// one ordinary space for each run of spaces of any kind. A tab or a line break isn't such a space.
pub fn name_key(name: Str) -> Text {
  unicode
    .split_where(unicode.name_key(name), char => unicode.category(char) is :space_separator)
    .filter(word => not word.is_empty())
    .join(" ")
}

pub fn Row.mistake(self, problem: Str) -> Mistake {
  Mistake { message: "{@file}, row {@number}: {problem}" }
}

// Returns the mistake of having the wrong kind of thing in a cell.
pub fn Row.expected(self, column: Str, wanted: Str) -> Mistake {
  found = if @cell(column).is_empty() { "but it's blank" } else { "not \"{@cell(column)}\"" }
  @mistake("\"{column}\" should be {wanted}, {found}")
}

pub fn Row.cell(self, column: Str) -> Str {
  @cells.get(column) else panic("parse was told to require the column")
}

// Returns a cell in the form to compare with a keyword or a name.
pub fn Row.key(self, column: Str) -> Text { name_key(@cell(column)) }

pub fn Row.name(self, column: Str) -> Text {
  name = @cell(column)
  if not is_name(name) { fail @expected(column, "a name on one line") }
  name
}

// Names are printed in the report, so they can't hold anything that a terminal would act on.
pub fn is_name(text: Str) -> Bool {
  not text.is_empty() and not text.char_list().any(char => char.is_unsafe_to_print())
}

pub fn Row.count(self, column: Str, least: Count = 0) -> Count {
  if @cell(column).parse_digits(10) is some(number)
      and Count.of(number) is some(count)
      and count >= least {
    return count
  }

  fail @expected(column, "a whole number from {least} to {camp.max_count}")
}

pub fn parse_day(text: Str) -> Day? { (try time.Date.parse(text)).day_number() }

pub fn Row.meal(self, column: Str) -> Meal {
  Meal.from_name(@key(column)) else fail @expected(column, "breakfast, lunch or dinner")
}

pub fn Row.sitting(self, day_column: Str, meal_column: Str) -> Sitting {
  day = parse_day(@cell(day_column)) else fail @expected(day_column, "a date such as 2027-03-01")
  Sitting { day, meal: @meal(meal_column) }
}
