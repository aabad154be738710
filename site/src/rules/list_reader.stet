// Finds the rows of a channel list, in a CSV file or in cells that were pasted from a spreadsheet.
import csv { Separator }
import unicode
import ./sensor { Tenths }

pub type Heading = sensor | min_rate_hz | max_gap_ms | channel

// `number` is the one that a spreadsheet shows beside the row. A cell that isn't there is blank.
pub data Row {
  number: Size,
  name: Text,
  min_rate: Text,
  max_gap: Text,
  channel: Text = "",
  has_extra_cell: Bool = false,
}

pub type Unreadable =
  | missing(List<Heading>)
  | repeated(Heading)
  | unclosed_quote(row: Size)
  | quoted_tab(row: Size)
  | stray_return(row: Size)
  | no_rows

// Returns the rows that say something about a sensor, of which there's at least one.
pub fn read_rows(text: Str) -> List<Row> fails Unreadable {
  unmarked = text.strip_prefix("\u{feff}") else text
  separators: [Separator; 3] = [',', ';', '\t']
  separator = separators.min_by(it => -headings_found(unmarked, it)) else panic("there are three")
  cells = cells_of(unmarked, separator)
  first = cells.find_where(is_filled) else fail Unreadable.no_rows
  headings = cells[first].map(heading_in)
  check_headings(headings)

  // A spreadsheet pads the headings with blank cells, out to its longest row.
  width = (cells[first].find_last_where(cell => cell != "") else panic("it's filled")) + 1
  var rows = List<Row>()
  for at in first + 1..cells.size {
    row = Row {
      number: at + 1,
      name: unicode.trim(csv.unescape_formula(cell_under(:sensor, headings, cells[at]))),
      min_rate: cell_under(:min_rate_hz, headings, cells[at]),
      max_gap: cell_under(:max_gap_ms, headings, cells[at]),
      channel: cell_under(:channel, headings, cells[at]),
      has_extra_cell: cells[at].size > width and is_filled(cells[at][width..]),
    }

    if row != (Row { number: row.number, name: "", min_rate: "", max_gap: "" }) { rows.push(row) }
  }

  if rows.is_empty() { fail Unreadable.no_rows }
  rows
}

// A quote inside a cell is only a character, as in 12" pipe, which is how a spreadsheet pastes it.
fn repaired(text: Str, separator: Separator) -> Text {
  csv.repair(text, separator, csv.Leniency { quotes: :allow_stray, trim_around_quotes: true })
}

// Returns every row, even a blank one, with no spaces around its cells.
fn cells_of(text: Str, separator: Separator) -> List<List<Text>> fails Unreadable {
  strict = repaired(text, separator)
  var reader = csv.reader_with_blank_lines(strict, separator), cells = List<List<Text>>()
  loop {
    has_row = reader.next() catch e {
      row = cells.size + 1
      fail if e.kind is :bare_cr { Unreadable.stray_return(row) } else { :unclosed_quote(row) }
    }

    if not has_row { return cells }

    // A spreadsheet pastes a ditto mark as a bare quote, so this may be several cells run together.
    if separator == '\t' and reader.row.any(cell => cell.has('\t')) {
      fail Unreadable.quoted_tab(cells.size + 1)
    }

    cells.push(trimmed(reader.row))
  }
}

// Counts the known headings in the first row that isn't blank, if this separator splits it.
fn headings_found(text: Str, separator: Separator) -> Int {
  strict = repaired(text, separator)
  var reader = csv.reader(strict, separator)
  while (reader.next() catch _ { false }) {
    row = trimmed(reader.row)
    if is_filled(row) { return row.count(cell => heading_in(cell) is not none) }
  }

  0
}

fn trimmed(row: [Text]) -> List<Text> { row.map(cell => Text(unicode.trim(cell))) }

fn is_filled(cells: [Text]) -> Bool { cells.any(cell => cell != "") }

fn heading_in(cell: Str) -> Heading? { Heading.from_name(cell.lower_ascii()) }

fn check_headings(headings: [Heading?]) fails Unreadable {
  missing = Heading.all.filter(it => it is not :channel and not headings.has(it))
  if not missing.is_empty() { fail Unreadable.missing(missing) }
  for heading in Heading.all {
    if headings.count(it => it == heading) > 1 { fail Unreadable.repeated(heading) }
  }
}

fn cell_under(heading: Heading, headings: [Heading?], cells: [Text]) -> Text {
  column = headings.find(heading) else return ""
  cells.get(column) else ""
}

// A need has at most one digit after its point or comma, so that 2,000 is never taken for 2.
pub fn read_need(cell: Str) -> Tenths? {
  pointed = cell.replace(",", ".")
  (whole, after) = pointed.cut('.')
  tenth = after else ""
  if tenth.size > 1 or (whole == "" and tenth == "") { return none }
  Tenths.units(try "{whole}{tenth.pad_end(1, fill: '0')}".parse_digits(10))
}
