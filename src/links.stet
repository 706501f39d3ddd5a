// Which columns are compared with which: one with one, several old ones that were merged into a new
// one, or an old one that was split into several. The several are called parts.
import ./cells { Cell, Parts }
import ./exports { Column, Export }
import ./pairing { RowPair }

// The parts are in the order that they're joined.
pub data Link { before: List<Size>, after: List<Size>, separator: Text = " " }

pub const most_parts = 4

pub fn Link.part_count(self) -> Size { max(@before.size, @after.size) }

pub fn Link.is_merge(self) -> Bool { @before.size > 1 }

pub fn Link.is_split(self) -> Bool { @after.size > 1 }

// It's reported where its leftmost old column would be.
pub fn Link.place(self) -> Size { @before.min() else panic("a link has an old column") }

pub fn Link.overlaps(self, other: Link) -> Bool {
  @before.any(at => other.before.has(at)) or @after.any(at => other.after.has(at))
}

// Each side is compared as if it were one column.
pub fn Link.old_column(self, before: Export) -> Column { column_of(before, @before, @separator) }

pub fn Link.new_column(self, after: Export) -> Column { column_of(after, @after, @separator) }

pub fn Link.parts(self, before: Export, after: Export, pair: RowPair) -> Parts {
  from before, after

  Parts { before: parts(before, @before, pair.before), after: parts(after, @after, pair.after) }
}

pub fn Link.all_parts(self, before: Export, after: Export, pairs: [RowPair]) -> List<Parts> {
  from before, after
  claim @has_parts(result, before, after, pairs)

  pairs.map(pair => @parts(before, after, pair))
}

// Whether these are the paired rows, with any parts joined.
pub spec fn Link.has_cells(
  self,
  rows: [Cell],
  before: Export,
  after: Export,
  pairs: [RowPair],
) -> Bool {
  rows.size == pairs.size and every at, pair in pairs {
    is_cell(rows[at].before, before, @before, pair.before, @separator)
      and is_cell(rows[at].after, after, @after, pair.after, @separator)
  }
}

spec fn is_cell(value: Str, export: Export, columns: [Size], row: Int, separator: Str) -> Bool {
  if columns is [only] {
    value == export.cell(only, row)
  } else {
    value == joined_cell(export, columns, row, separator)
  }
}

// Whether these are the paired rows, as they were exported.
pub spec fn Link.has_parts(
  self,
  rows: [Parts],
  before: Export,
  after: Export,
  pairs: [RowPair],
) -> Bool {
  rows.size == pairs.size and every at, pair in pairs {
    are_parts(rows[at].before, before, @before, pair.before)
      and are_parts(rows[at].after, after, @after, pair.after)
  }
}

pub spec fn are_parts(values: [Str], export: Export, columns: [Size], row: Int) -> Bool {
  values.size == columns.size
    and every at, column in columns { values[at] == export.cell(column, row) }
}

// Whether the row's joined parts differ from the other side. A report asks this of every row, so
// cells that stand alone aren't copied.
pub fn Link.is_changed(self, before: Export, after: Export, pair: RowPair) -> Bool {
  if @before is [old_column] and @after is [new_column] {
    return before.columns[old_column].cell(pair.before)
      != after.columns[new_column].cell(pair.after)
  }

  row = @parts(before, after, pair)
  join(row.before, @separator) != join(row.after, @separator)
}

// Returns the cells of a merge's or a split's row, whichever side its parts are on.
pub fn Link.parts_and_whole(self, row: Parts) -> ([Str], Str) {
  from row

  if @is_split() { (row.after, row.before[0]) } else { (row.before, row.after[0]) }
}

// Returns a row's cells in these columns, as they were exported.
pub fn parts(export: Export, columns: [Size], row: Int) -> List<Str> {
  from export
  claim are_parts(result, export, columns, row)

  columns.map(at => export.columns[at].cell(row))
}

// Null parts are left out. A cell that stands alone isn't a part, and keeps its spelling of null.
pub fn join(values: [Str], separator: Str) -> Text {
  if values is [only] { return only }
  values.filter(value => not cells.is_null(value)).join(separator)
}

fn joined_cell(export: Export, columns: [Size], row: Int, separator: Str) -> Text {
  join(parts(export, columns, row), separator)
}

fn column_of(export: Export, columns: [Size], separator: Str) -> Column {
  if columns is [only] { export.columns[only] } else { joined_column(export, columns, separator) }
}

fn joined_column(export: Export, columns: [Size], separator: Str) -> Column {
  claim every row in 0..result.value_ids.size {
    result.cell_or_blank(row) == joined_cell(export, columns, row, separator)
  }

  var seen = Map<Text, ()>(), value_ids = List<Size>()
  for row in 0..export.row_count() {
    invariant value_ids.size == row
    invariant every done in 0..row {
      seen.keys().get(value_ids[done]) is some(value)
        and value == joined_cell(export, columns, done, separator)
    }

    value_ids.push(seen.position_or_insert(joined_cell(export, columns, row, separator), ()))
  }

  Column { heading: "", values: seen.keys(), value_ids }
}

// One old column with one new one.
pub data ColumnPair { before: Size, after: Size }

// Whether the two would give one column two counterparts.
pub fn ColumnPair.clashes_with(self, other: Link) -> Bool {
  link = @link()
  link.overlaps(other) and link != other
}

pub fn ColumnPair.link(self) -> Link { Link { before: [@before], after: [@after] } }
