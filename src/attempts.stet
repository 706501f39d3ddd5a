// Tries ways of joining some parts, to see which explains most rows. Like the other searches, it
// only proposes, and audits.stet does the counting that's reported.
import ./cells { Cell }
import ./changes
import ./explaining
import ./links { Link }
import ./omissions
import ./pairing { RowPair }
import ./rules { Rule }
import ./separators { Example }
import ./tables { Tables }

pub data Attempt {
  columns: Link,
  rules: List<Rule>,
  formulas: List<Rule>,  // Those that work values out, and any that a recoding hides.
  explained: Int,        // The rows that it explains without recoding them.
  unchanged: Int,
  misses: List<RowPair>,  // A sample of the rows that it doesn't explain.
}

const sample_size = 64

pub fn sample(pairs: [RowPair]) -> List<RowPair> {
  changes.spread(pairs.size, sample_size).map(at => pairs[at])
}

// Finds the separator that explains most rows, for parts whose order is known.
pub fn best_separator(tables: Tables, columns: Link) -> Attempt {
  best_link(tables, columns, _ => [])
}

// Chooses among this link, its rivals and their separators by a sample, and tries the winner on
// every row. The rows that it misses then join the sample, until they bring no better one to light.
pub fn best_link(tables: Tables, columns: Link, rivals: fn([RowPair]) -> List<Link>) -> Attempt {
  var rows = telling_rows(tables, columns)
  var best = try_link(tables, choose(tables, [columns] + rivals(rows.keys()), rows.keys()))
  while not best.misses.is_empty() {
    rows.extend(best.misses)
    favorite = choose(tables, [copy columns] + rivals(rows.keys()), rows.keys())
    if favorite == best.columns { break }
    challenger = try_link(tables, favorite)
    if challenger.merit() <= best.merit() { break }
    best = challenger
  }

  best
}

fn Attempt.merit(self) -> (Int, Int) { (@explained, @unchanged) }

// Rows picked evenly could miss every value of a sparse part, such as a middle name.
fn telling_rows(tables: Tables, columns: Link) -> Set<RowPair> {
  var rows = Set<RowPair>()
  for at in columns.before { rows.extend(sample(tables.old_rows_with_values(at))) }
  for at in columns.after { rows.extend(sample(tables.new_rows_with_values(at))) }
  rows
}

fn choose(tables: Tables, proposals: [Link], rows: [RowPair]) -> Link {
  tables.with_excerpt(rows, few => best_of(few, proposals).columns)
}

// Whether these rows suggest that the link would be confirmed. The bar is lower for a sample.
pub fn is_promising(tables: Tables, columns: Link, rows: [RowPair]) -> Bool {
  tables.with_excerpt(rows, few => bears_out(few, best_of(few, [columns]), one_in: 3))
}

// A tie goes to the earlier proposal.
fn best_of(tables: Tables, proposals: [Link]) -> Attempt {
  tried = Set.of(proposals)
    .keys()
    .flat_map(link => with_separators(tables, link))
    .map(link => try_link(tables, link))
  tried.max_by(attempt => attempt.merit()) else panic("a space is always tried")
}

fn with_separators(tables: Tables, link: Link) -> List<Link> {
  rows = tables.pairs.map(pair => link.parts(tables.before.export, tables.after.export, pair))
  examples = rows.map(row => {
    (parts, whole) = link.parts_and_whole(row)
    Example { parts, whole }
  })

  separators.propose(examples).map(separator => Link { ..link, separator })
}

pub fn try_link(tables: Tables, columns: Link) -> Attempt {
  (old_column, new_column) =
    (columns.old_column(tables.before.export), columns.new_column(tables.after.export))
  all = changes.between(old_column, new_column, tables.pairs)
  old_profile = tables.before.profile(columns.before, old_column)
  new_profile = tables.after.profile(columns.after, new_column)
  rules = explaining.explain(all, old_profile, new_profile).rules
  var formulas = rules.filter(is_formula)
  if rules is [:recoded(_), ..] {
    formulas += [explaining.best_formula(all, old_profile, new_profile)].filter(is_formula)
  }

  var unchanged = 0, misses = List<RowPair>()
  for at, cell in changes.cells_between(old_column, new_column, tables.pairs) {
    if not cell.is_changed() { unchanged += 1 }
    if formula_for(formulas, cell) is none { misses.push(tables.pairs[at]) }
  }

  Attempt {
    columns,
    rules,
    formulas,
    explained: tables.pairs.size - misses.size,
    unchanged,
    misses: sample(misses),
  }
}

// Whether, for each part, it explains most rows where that part has a value, without recoding or
// cutting that part away.
pub fn is_confirmed(tables: Tables, attempt: Attempt) -> Bool {
  bears_out(tables, attempt, one_in: 2)
}

fn bears_out(tables: Tables, attempt: Attempt, one_in: Int) -> Bool {
  for place in 0..attempt.columns.part_count() {
    if not bears_out_part(tables, attempt, place, one_in) { return false }
  }

  true
}

fn bears_out_part(tables: Tables, attempt: Attempt, place: Size, one_in: Int) -> Bool {
  columns = attempt.columns
  pairs = if columns.is_split() {
    tables.new_rows_with_values(columns.after[place])
  } else {
    tables.old_rows_with_values(columns.before[place])
  }

  var kept = 0, is_ever_needed = false
  for pair in pairs {
    row = columns.parts(tables.before.export, tables.after.export, pair)
    before = links.join(row.before, columns.separator)
    after = links.join(row.after, columns.separator)
    rule = formula_for(attempt.formulas, Cell { before, after }) else continue
    is_needed = rule is :unchanged or not omissions.is_omitted(columns, row, place, rule)
    if is_needed { is_ever_needed = true }

    // A time of midnight isn't needed to tell the instant, but it isn't lost either.
    if is_needed or (rule is :date(_) | :number(_) and rule.damage() is none) { kept += 1 }
    if is_ever_needed and kept * one_in > pairs.size { return true }
  }

  false
}

fn formula_for(formulas: [Rule], cell: Cell) -> Rule? {
  if not cell.is_changed() { return :unchanged }
  formulas.first_where(rule => rule.fits(cell))
}

// Whether it works the new value out from the old one. Any parts at all could be recoded as a
// whole, or overwritten by it.
fn is_formula(rule: Rule) -> Bool {
  rule.keeps_meaning() or rule is :edited(_) | :number(_) | :date(_)
}
