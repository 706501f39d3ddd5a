// The two exports, as the searches see them.
import parallel
import ./cells
import ./exports { Column, Export }
import ./pairing { RowPair }
import ./profiles { Profile }

// An export, with what's known of how each of its columns is written.
pub data Side { export: read Export, profiles: List<Profile> }

pub fn Side.new(export: Export) -> Side {
  Side { export, profiles: parallel.map(export.columns, column => profiles.of(column)) }
}

pub spec fn Side.is_profiled(self) -> Bool {
  @profiles == @export.columns.map(column => profiles.of(column))
}

// Returns the profile of `joined`, which is what these columns make when they're joined.
pub fn Side.profile(self, columns: [Size], joined: Column) -> Profile {
  if columns is [only] { @profiles[only] } else { profiles.of(joined) }
}

// Both exports, with the rows that were paired.
pub data Tables { before: read Side, after: read Side, pairs: [RowPair] }

pub spec fn Tables.are_profiled(self) -> Bool { @before.is_profiled() and @after.is_profiled() }

pub fn Tables.old_rows_with_values(self, at: Size) -> List<RowPair> {
  column = @before.export.columns[at]
  @pairs.filter(pair => not cells.is_null(column.cell(pair.before)))
}

pub fn Tables.new_rows_with_values(self, at: Size) -> List<RowPair> {
  column = @after.export.columns[at]
  @pairs.filter(pair => not cells.is_null(column.cell(pair.after)))
}

// Studies tables that have just these rows.
pub fn Tables.with_excerpt<T: Owned>(self, rows: [RowPair], study: fn(Tables) -> T) -> T {
  old_rows = @before.export.excerpt(rows.map(pair => pair.before))
  new_rows = @after.export.excerpt(rows.map(pair => pair.after))
  before = Side { export: old_rows, profiles: @before.profiles }
  after = Side { export: new_rows, profiles: @after.profiles }
  pairs = List.filled_by(rows.size, row => RowPair { before: row, after: row })
  study(Tables { before, after, pairs })
}
