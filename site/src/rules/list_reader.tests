const headings = "sensor,min_rate_hz,max_gap_ms\n"

// Each row as its number, name, needs and channel.
fn found(text: Str) -> List<Text> {
  read_rows(text).map(row => {
    extra = if row.has_extra_cell { " and more" } else { "" }
    "{row.number}|{row.name}|{row.min_rate}|{row.max_gap}|{row.channel}{extra}"
  })
}

test "headings come in any order or case, and other columns are ignored" {
  expect found("Sensor,Notes,max_gap_ms, MIN_RATE_HZ ,Channel,Notes\nYaw,\"a, b\",25,50,12,c")
    == ["2|Yaw|50|25|12"]
  expect found("notes,{headings}Chassis,,,\nx,Yaw,50") == ["3|Yaw|50||"]
}

test "the headings show the separator, whatever the rows or other headings hold" {
  expect found("sensor;a, b, c, d, e;min_rate_hz;max_gap_ms\nBrake, front, left;;0,5;12,5")
    == ["2|Brake, front, left|0,5|12,5|"]
  expect found("channel\tnotes\tsensor\tmin_rate_hz\tmax_gap_ms\n\t\t\"a;b\"\t1\t2")
    == ["2|a;b|1|2|"]
}

test "rows are numbered as a spreadsheet does, with blank ones but not a cell's line breaks" {
  ending = each("\n", "\r\n", "\r")
  lines = [
    "", ";;", "sensor;min_rate_hz;max_gap_ms;notes", "a;1;2;\"x\ny\"", "", " ; ;", "b;3;4", "",
  ]
  expect found("\u{feff}" + lines.join(ending)) == ["4|a|1|2|", "7|b|3|4|"]
}

test "quotes, and spaces around cells, aren't part of them" {
  expect found("\u{feff}\"sensor\",min_rate_hz,max_gap_ms\n \"a \"\"b\"\"\" ,\u{a0}1 ,\" 2\"")
    == [`2|a "b"|1|2|`]
  expect found("{headings}12\" pipe,1,2\n\"Fast\" lap,1,2\n '+5V,1,2\n'A' pillar,1,2")
    == [`2|12" pipe|1|2|`, `3|"Fast" lap|1|2|`, "4|+5V|1|2|", "5|'A' pillar|1|2|"]
}

test "a filled cell beyond the headings is noted, even if they're padded with blanks" {
  padding = each("", ",,")
  expect found("sensor,min_rate_hz,max_gap_ms{padding}\na,0,5,2000\nb,1,2,, \n,,,,x")
    == ["2|a|0|5| and more", "3|b|1|2|", "4|||| and more"]
}

test "a list that can't be read as a whole is refused" {
  expect read_rows("channel;sensor;min_rate_hz\n1;a;1") fails Unreadable.missing([:max_gap_ms])
  expect read_rows("Yaw,50,25") fails Unreadable.missing([:sensor, :min_rate_hz, :max_gap_ms])
  expect read_rows("SENSOR,{headings}a,a,1,1") fails Unreadable.repeated(:sensor)
  expect read_rows("{headings}\n\"a,1,1\nb,1,1") fails Unreadable.unclosed_quote(3)
  expect read_rows("{headings}\"a,1,1\n\"b\",1,1") fails Unreadable.unclosed_quote(2)
  expect read_rows("{headings}a,1,1\rb,1,1\n") fails Unreadable.stray_return(2)
  expect read_rows(each("", " \n", headings, "{headings},,\n")) fails Unreadable.no_rows
}

test "where tabs separate cells, a quoted tab is refused in any column, with its row" {
  start = "sensor\tmin_rate_hz\tmax_gap_ms\tnotes\na\t1\t2\t\"x\ny\"\n\n"
  row = each("b\t1\t2\t\"\t\"", "\"b\tc\"\t1\t2", "b\t1\t2\t\"\nc\t3\t4\t\"", "\"b\tc\" d\t1\t2")
  expect read_rows(start + row) fails Unreadable.quoted_tab(4)
  expect read_rows("sensor\t\"\tmin_rate_hz\tmax_gap_ms\na\t\"\t1\t2") fails Unreadable.quoted_tab(
    1
  )
}

test "a need has at most one digit after its point or comma" {
  expect read_need(each("0,5", "0.5", ".5", "00.5")) == 0.5
  expect read_need(each("2000", "2000.", "2000,0")) == 2000
  for cell in ["2,000", "7.96", "5.00", "1,000.5", "1.,", "", ".", "-1", "1e3", "5 Hz", "1 000"] {
    expect read_need(cell) is none
  }

  expect read_need("9".repeat(each(18, 40))) is none
}

type Piece = comma | semicolon | tab | quote | space | line | letter

test "whatever a spreadsheet has in its cells comes back, except a tab where tabs separate them" (
  names: [List<Piece>; 3],
) {
  separator: Separator = each(',', ';', '\t')
  cells = names.map(
    pieces => pieces.map(piece => [",", ";", "\t", "\"", " ", "\n", "é"][Int(piece)]).join("")
  )
  var out = csv.Writer.for_programs(separator)
  out.write_row(["sensor", "notes", "min_rate_hz", "max_gap_ms"])
  for cell in cells { out.write_row([cell, cells[0], "0,5", "2"]) }
  text = out.take_text()
  if separator == '\t' and cells.find_where(cell => cell.has('\t')) is some(at) {
    expect read_rows(text) fails Unreadable.quoted_tab(at + 2)
  } else {
    expect found(text) == List.filled_by(3, at => "{at + 2}|{cells[at].trim()}|0,5|2|")
  }
}

type Mark = quote | space | letter
type Column = Int where 0 <= it <= 3

// A spreadsheet copies a cell of one line just as it is, whatever quotes it has.
test "pasted cells are refused, or else each line is a row with its own needs" (
  notes: [[Mark?; 3]; 4],
  column: Column,
) {
  var lines: List<List<Text>> = [["sensor", "min_rate_hz", "max_gap_ms"]]
  lines[0].insert(column, "notes")
  for at, marks in notes {
    lines.push(["S{at}", "{at}", "1{at}"])
    note = marks.filter_map(mark => mark).map(mark => ["\"", " ", "x"][Int(mark)]).join("")
    lines[at + 1].insert(column, note)
  }

  rows = found(lines.map(cells => cells.join("\t")).join("\n")) catch Unreadable(_) { return }
  expect rows == List.filled_by(4, at => "{at + 2}|S{at}|{at}|1{at}|")
}
