// Reads a table export: delimited text whose first row holds the headings.
import csv
import ./encodings { Encoding }

// Each distinct value is stored once, so that work on a value needn't be repeated for each row.
pub data Column {
  heading: Text,
  values: List<Text>,
  value_ids: List<Size>,  // For each row, its value's position in `values`.
}

pub fn Column.of(cells: [Str], take heading: Text = "") -> Column {
  var seen = Map<Text, ()>()
  value_ids = cells.map(cell => Size(seen.position_or_insert(cell, ())))
  Column { heading, values: seen.keys(), value_ids }
}

pub fn Column.cell(self, row: Int) -> Str { @values[@value_ids[row]] }

pub spec fn Column.cell_or_blank(self, row: Int) -> Str {
  if @value_ids.get(row) is some(id) and id < @values.size { @values[id] } else { "" }
}

pub data Export {
  columns: List<Column>,
  lines: List<Size>,  // For each row, the line of the file on which it starts.
  encoding: Encoding,
}

pub fn Export.row_count(self) -> Size { @lines.size }

// Lets a claim name any cell. One that's outside the table is blank.
pub spec fn Export.cell(self, column: Int, row: Int) -> Str {
  if @columns.get(column) is some(found) { found.cell_or_blank(row) } else { "" }
}

pub fn Export.find_column(self, heading: Str) -> Int? {
  @columns.find_where(column => column.heading == heading)
}

// Returns a table of just these rows.
pub fn Export.excerpt(self, rows: [Size]) -> Export {
  columns = @columns.map(column => Column.of(rows.map(row => column.cell(row)), column.heading))
  Export { columns, lines: rows.map(row => @lines[row]), encoding: @encoding }
}

pub data Unreadable { reason: Text }

pub fn parse(bytes: [u8]) -> Export {
  if bytes.has(0) {
    fail Unreadable {
      reason: "it has NUL bytes, so it's UTF-16 or not text. Export it as UTF-8 CSV",
    }
  }

  {
    if bytes.utf8() is some(text) {
      parse_text(text, :utf8)
    } else {
      (text, encoding) = encodings.decode(bytes)
      parse_text(text, encoding)
    }
  } catch csv.ParseError(e) {
    fail Unreadable { reason: "{e}" }
  }
}

fn parse_text(text: Str, encoding: Encoding) -> Export {
  var reader = csv.reader(text, find_separator(text))
  if not reader.next() { fail Unreadable { reason: "it has no row of headings" } }

  var columns =
    distinct_headings(reader.row).map(heading => Column { heading, values: [], value_ids: [] })
  var seen = List.filled_by(columns.size, _ => Map<Text, ()>()), lines = List<Size>()
  while reader.next() {
    if reader.row.size != columns.size {
      cells = reader.row.size.with_noun("cell")
      headings = columns.size.with_noun("heading")
      fail Unreadable { reason: "a row has {cells} for {headings}, on line {reader.line}" }
    }

    lines.push(reader.line)
    for at, cell in reader.row {
      columns[at].value_ids.push(seen[at].position_or_insert(cell, ()))
    }
  }

  for at, edit column in columns { column.values = seen[at].keys() }
  Export { columns, lines, encoding }
}

// A tie goes to the earlier one, which is less likely to be part of a value.
const separators: [csv.Separator; 4] = ['\t', '|', ';', ',']
const rows_to_judge_by = 20

// Picks a separator that splits the headings, preferring one that the first rows agree with. Unlike
// csv.guess_separator, this isn't misled by what's inside quoted cells.
fn find_separator(text: Str) -> csv.Separator {
  separators.min_by(separator => {
    var reader = csv.reader(text, separator), widths = List<Int>(), is_valid = true
    {
      while widths.size < rows_to_judge_by and reader.next() { widths.push(reader.row.size) }
    } catch _ {
      is_valid = false
    }

    headings = widths.first() else 0
    (headings < 2, not is_valid or widths.any(width => width != headings), -headings)
  }) else panic("there are separators")
}

// Adds its column's number to a blank or repeated heading, so that each column can be named.
fn distinct_headings(headings: [Text]) -> List<Text> {
  var names = Set<Text>()
  for at, heading in headings {
    var name = copy heading
    while name.is_empty() or names.has(name) { name.add("#{at + 1}") }
    names.add(name)
  }

  names.keys()
}
