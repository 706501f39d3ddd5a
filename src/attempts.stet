// Tries ways of joining some parts, to see which explains most rows. Like the other searches, it
// only proposes, and audits.stet does the counting that's reported.
import ./cells { Cell }
import ./changes
import ./explaining
import ./links { Link }
import ./matching { Side }
import ./omissions
import ./pairing { RowPair }
import ./rules { Rule }
import ./separators { Example }

pub data Tables { before: read Side, after: read Side, pairs: [RowPair] }

pub data Attempt {
  columns: Link,
  rules: List<Rule>,
  formulas: List<Rule>,  // Those that work values out, and any that a recoding hides.
  explained: Int,        // The rows that it explains without recoding them.
  unchanged: Int,
  misses: List<RowPair>,  // A sample of the rows that it doesn't explain.
}

const sample_size = 64

pub fn sample(pairs: [RowPair]) -> List<RowPair> {
  changes.spread(pairs.size, sample_size).map(at => pairs[at])
}

// Finds the separator that explains most rows, for parts whose order is known.
pub fn Tables.best_separator(self, columns: Link) -> Attempt { @best(columns, _ => []) }

// Chooses among this link, its rivals and their separators by a sample, and tries the winner on
// every row. The rows that it misses then join the sample, until they bring no better one to light.
pub fn Tables.best(self, columns: Link, rivals: fn([RowPair]) -> List<Link>) -> Attempt {
  var rows = @telling_rows(columns)
  var best = @attempt(@favorite([columns] + rivals(rows.keys()), rows.keys()))
  while not best.misses.is_empty() {
    rows.extend(best.misses)
    favorite = @favorite([copy columns] + rivals(rows.keys()), rows.keys())
    if favorite == best.columns { break }
    challenger = @attempt(favorite)
    if challenger.merit() <= best.merit() { break }
    best = challenger
  }

  best
}

fn Attempt.merit(self) -> (Int, Int) { (@explained, @unchanged) }

// Rows picked evenly could miss every value of a sparse part, such as a middle name.
fn Tables.telling_rows(self, columns: Link) -> Set<RowPair> {
  var rows = Set<RowPair>()
  for at in columns.before { rows.extend(sample(@old_rows_with_values(at))) }
  for at in columns.after { rows.extend(sample(@new_rows_with_values(at))) }
  rows
}

pub fn Tables.old_rows_with_values(self, at: Size) -> List<RowPair> {
  column = @before.export.columns[at]
  @pairs.filter(pair => not cells.is_null(column.cell(pair.before)))
}

pub fn Tables.new_rows_with_values(self, at: Size) -> List<RowPair> {
  column = @after.export.columns[at]
  @pairs.filter(pair => not cells.is_null(column.cell(pair.after)))
}

fn Tables.favorite(self, proposals: [Link], rows: [RowPair]) -> Link {
  @with_excerpt(rows, few => few.best_of(proposals).columns)
}

// Whether these rows suggest that the link would be accepted. The bar is lower for a sample.
pub fn Tables.is_promising(self, columns: Link, rows: [RowPair]) -> Bool {
  @with_excerpt(rows, few => few.bears_out(few.best_of([columns]), one_in: 3))
}

fn Tables.with_excerpt<T: Owned>(self, rows: [RowPair], study: fn(Tables) -> T) -> T {
  old_rows = @before.export.excerpt(rows.map(pair => pair.before))
  new_rows = @after.export.excerpt(rows.map(pair => pair.after))
  before = Side { export: old_rows, profiles: @before.profiles }
  after = Side { export: new_rows, profiles: @after.profiles }
  pairs = List.filled_by(rows.size, row => RowPair { before: row, after: row })
  study(Tables { before, after, pairs })
}

// A tie goes to the earlier proposal.
fn Tables.best_of(self, proposals: [Link]) -> Attempt {
  tried =
    Set.of(proposals).keys().flat_map(link => @with_separators(link)).map(link => @attempt(link))
  tried.max_by(attempt => attempt.merit()) else panic("a space is always tried")
}

fn Tables.with_separators(self, link: Link) -> List<Link> {
  rows = @pairs.map(pair => link.parts(@before.export, @after.export, pair))
  examples = rows.map(row => {
    (parts, whole) = link.parts_and_whole(row)
    Example { parts, whole }
  })

  separators.propose(examples).map(separator => Link { ..link, separator })
}

pub fn Tables.attempt(self, columns: Link) -> Attempt {
  (old_column, new_column) = (columns.old_column(@before.export), columns.new_column(@after.export))
  all = changes.between(old_column, new_column, @pairs)
  old_profile = @before.profile(columns.before, old_column)
  new_profile = @after.profile(columns.after, new_column)
  rules = explaining.explain(all, old_profile, new_profile).rules
  var formulas = rules.filter(is_formula)
  if rules is [:recoded(_), ..] {
    formulas += [explaining.best_formula(all, old_profile, new_profile)].filter(is_formula)
  }

  var unchanged = 0, misses = List<RowPair>()
  for at, cell in changes.cells_between(old_column, new_column, @pairs) {
    if not cell.is_changed() { unchanged += 1 }
    if formula_for(formulas, cell) is none { misses.push(@pairs[at]) }
  }

  Attempt {
    columns,
    rules,
    formulas,
    explained: @pairs.size - misses.size,
    unchanged,
    misses: sample(misses),
  }
}

// Whether, for each part, it explains most rows where that part has a value, without recoding or
// cutting that part away.
pub fn Tables.accepts(self, attempt: Attempt) -> Bool { @bears_out(attempt, one_in: 2) }

fn Tables.bears_out(self, attempt: Attempt, one_in: Int) -> Bool {
  for place in 0..attempt.columns.part_count() {
    if not @bears_out_part(attempt, place, one_in) { return false }
  }

  true
}

fn Tables.bears_out_part(self, attempt: Attempt, place: Size, one_in: Int) -> Bool {
  columns = attempt.columns
  pairs = if columns.is_split() {
    @new_rows_with_values(columns.after[place])
  } else {
    @old_rows_with_values(columns.before[place])
  }

  var kept = 0, is_ever_needed = false
  for pair in pairs {
    row = columns.parts(@before.export, @after.export, pair)
    before = links.join(row.before, columns.separator)
    after = links.join(row.after, columns.separator)
    rule = formula_for(attempt.formulas, Cell { before, after }) else continue
    is_needed = rule is :unchanged or not omissions.is_omitted(columns, row, place, rule)
    if is_needed { is_ever_needed = true }

    // A time of midnight isn't needed to tell the instant, but it isn't lost either.
    if is_needed or (rule is :date(_) | :number(_) and rule.damage() is none) { kept += 1 }
    if is_ever_needed and kept * one_in > pairs.size { return true }
  }

  false
}

fn formula_for(formulas: [Rule], cell: Cell) -> Rule? {
  if not cell.is_changed() { return :unchanged }
  formulas.first_where(rule => rule.fits(cell))
}

// Whether it works the new value out from the old one. Any parts at all could be recoded as a
// whole, or overwritten by it.
fn is_formula(rule: Rule) -> Bool {
  rule.keeps_meaning() or rule is :edited(_) | :number(_) | :date(_)
}
