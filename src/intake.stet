// Reads a day's intake: a CSV file with a row for each batch that comes to the factory.
import csv
import unicode
import ./net { Net, PlaceId }
import ./token { Leaf }
import ./units { Time }
import ./words { InputError }

pub data Delivery { name: Text, arrives: Time, leaf: Leaf, place: PlaceId }

table Column | is_required: Bool {
  batch      | true
  arrives    | true
  kg         | true
  grade      | true
  age        | true
  place      | false
}

// Returns the deliveries in the order of the file.
pub fn parse(text: Str, net: Net) -> List<Delivery> {
  parse_rows(unicode.nfc(text), net) catch csv.ParseError(e) {
    fail InputError { line: e.line, message: "{e.kind.message()}" }
  }
}

fn parse_rows(text: Str, net: Net) -> List<Delivery> {
  var reader = csv.named_reader(text, ',')
  reader.rename_columns(name => unicode.trim(name).lower_ascii())
  check_columns(reader)

  var deliveries = List<Delivery>(), names = Set<Text>(), total_grams = 0
  while reader.next() {
    if reader.row.all(cell => cell.is_blank()) { continue }  // Spreadsheets leave these behind.

    delivery = parse_row(reader, net)
    if not names.add(delivery.name) {
      fail mistake(reader, "there is already a batch called `{delivery.name}`")
    }

    // No step adds weight, so this also keeps every blend within the range of Grams.
    total_grams += delivery.leaf.grams
    if total_grams > units.max_grams {
      fail mistake(reader, "the intake weighs more than a million tonnes")
    }

    if deliveries.last() is some(above) { check_day(reader, delivery.arrives, above.arrives) }
    deliveries.push(delivery)
  }

  deliveries
}

const max_jump_back = 18 * 60

// A time with no day that's long before the row above may be from after midnight, or may not.
fn check_day(row: csv.Reader, arrives: Time, above: Time) {
  written = cell(row, :arrives)
  excess = above - arrives - max_jump_back
  if written.has('+') or excess <= 0 { return }

  later_day = excess.ceil_div(units.minutes_per_day)
  fail mistake(
    row,
    "`{written}` is more than {units.duration_text(max_jump_back)} before the row above,"
      + " so give its day, as in `{written}+{later_day}` or `{written}+0`",
  )
}

// An unknown column is refused, since a misspelled `place` would otherwise be ignored.
fn check_columns(reader: csv.Reader) {
  for name in reader.names {
    if Column.from_name(name) is none {
      known = Column.all.map(column => copy column.name).join(", ")
      fail mistake(reader, "`{name}` isn't one of the columns {known}")
    }
  }

  for column in Column.all {
    if column.is_required and not reader.names.any(name => name == column.name) {
      fail mistake(reader, "the heading has no `{column.name}` column")
    }
  }
}

fn parse_row(row: csv.Reader, net: Net) -> Delivery {
  name = cell(row, :batch)
  if name.is_empty() or name.char_list().any(char => char.is_unsafe_to_print()) {
    fail bad_cell(row, :batch, "a name on one line")
  }

  arrives =
    units.parse_time(cell(row, :arrives)) else fail bad_cell(row, :arrives, "a time such as 06:30")
  grams =
    units.parse_kilograms(cell(row, :kg)) else fail bad_cell(row, :kg, "a number such as 412.5")
  if grams == 0 { fail bad_cell(row, :kg, "more than 0") }
  grade = cell(row, :grade)
  if not net.grades.has(grade) { fail bad_cell(row, :grade, "one of the net's grades") }
  age = units.parse_duration(cell(row, :age))
    else fail bad_cell(row, :age, "a length of time such as 1h30m")

  Delivery {
    name,
    arrives,
    leaf: Leaf { grams, grade, plucked: arrives - age },
    place: place_of(row, net),
  }
}

fn place_of(row: csv.Reader, net: Net) -> PlaceId {
  name = cell(row, :place)
  if name.is_empty() {
    return net.intake_place
      else fail mistake(row, "the row names no place, and the net has no `intake goes into` line")
  }

  if net.find_place(name) is some(id) and net.places[id].kind == :batch { return id }
  fail bad_cell(row, :place, "a place that holds batches")
}

// A column that's left out is the same as a blank cell.
fn cell(row: csv.Reader, column: Column) -> Str { unicode.trim(row.get(column.name) else "") }

fn bad_cell(row: csv.Reader, column: Column, expected: Str) -> InputError {
  mistake(row, "`{column.name}` should be {expected}, but is `{cell(row, column)}`")
}

fn mistake(row: csv.Reader, message: Str) -> InputError { InputError { line: row.line, message } }
