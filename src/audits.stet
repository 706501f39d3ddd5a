// Checks proposed rules against every paired row. The searches only suggest rules, and each count
// and loss that's reported comes from here.
import ./amount_losses
import ./amounts { Reader }
import ./cells { Cell, Parts }
import ./conversions
import ./merged_amounts
import ./numbers { Mark }
import ./profiles { Profile }
import ./rules { Rule }

// A row is named by its position among the paired rows.
pub data Tally {
  rule: Rule,
  fits: Int,
  misfits: Int,
  first_to_fit: List<Size>,  // The rows that it fits, and no earlier rule does.
  harmed: List<Size>,        // Those of them that it damaged.
}

// A way of reading the old numbers that none of them shows to be right. A column with one can't be
// accepted (rule 12 in NOTES.md). A guessed order of day and month can be, which is why that isn't
// here, but is `is_order_assumed` in `date_rules.Reading`.
pub table Guess | title: Str {
  dates         | "the old numbers were dates"
  point         | "the old decimal mark is a point"
}

// Each new value that several old ones became, with those. A value is a list of its parts.
pub type Collapses = Map<List<Text>, Set<List<Text>>>

pub data Audit {
  tallies: List<Tally>,
  unexplained: List<Size>,
  collapses: Collapses,
  lost_signs: Set<Size>,
  lost_marks: Set<Size>,
  is_emptied: Bool,  // It had values, and now all are missing.
  is_partly_converted: Bool,
  guess: Guess?,
  doubtful: List<Size>,  // The rows that could have been split another way.
}

// Any parts are joined in `rows`, and apart in `exported`.
pub fn audit(
  rules: [Rule],
  rows: [Cell],
  exported: [Parts],
  before: Profile = Profile {},
  after: Profile = Profile {},
  separator: Str = " ",
) -> Audit {
  claim identical(result.rules(), rules)
  claim counts_exactly(result.tallies, rows)
  claim lists_unexplained(result.unexplained, result.tallies, rows)
  claim lists_first_fits(result.tallies, rows)
  claim result.lists_harm(rows)
  claim result.lists_collapses(exported)
  claim every row in 0..exported.size {
    result.doubtful.has(row) == is_doubtful(exported[row].after, separator)
  }

  claim if before.numeric_mark() is some(known) { result.lists_lost_signs(rows, known) }

  claim if before.is_amounts and conversions.are_partly_rescaled(rows, Reader(before, after)) {
    result.is_partly_converted
  }

  claim if before.is_amounts and conversions.are_partly_in_cents(rows, Reader(before, after)) {
    result.is_partly_converted
  }

  // Nothing is found in a column that was left alone.
  claim if has_identical_cells(rows) and has_identical_parts(exported) {
    result.collapses.is_empty()
      and result.lost_signs.is_empty()
      and result.lost_marks.is_empty()
      and not result.is_emptied
      and not result.is_partly_converted
      and result.doubtful.is_empty()
  }

  claim if has_identical_cells(rows) and has_identical_parts(exported) and rules is [:unchanged] {
    result.health() is :intact
  }

  (tallies, unexplained) = count_rows(rules, rows)
  prove if has_identical_cells(rows) and rules is [:unchanged] {
    tallies is [only]
      and only.rule is :unchanged
      and only.harmed.is_empty()
      and unexplained.is_empty()
  } by {
    prove tallies.size == 1 and tallies[0].rule is :unchanged
    prove if tallies[0].harmed.size > 0 { tallies[0].harmed.has(tallies[0].harmed[0]) }
    prove if unexplained.size > 0 { unexplained.has(unexplained[0]) }
  }

  var losses = amount_losses.find(rules, rows, known: rows, before, after)
  losses.add(merged_amounts.find(rules, rows, exported, separator))
  Audit {
    tallies,
    unexplained,
    collapses: find_collapses(exported),
    lost_signs: losses.signs,
    lost_marks: losses.marks,
    is_emptied: rows.all(cell => cells.is_missing(cell.after))
      and rows.any(cell => not cells.is_missing(cell.before)),
    is_partly_converted: losses.is_partly_converted,
    guess: find_guess(rules, rows, before),
    doubtful: List
      .filled_by(exported.size, row => Size(row))
      .filter(row => is_doubtful(exported[row].after, separator)),
  }
}

// An export can't show where a value should have been cut.
pub fn is_doubtful(parts: [Str], separator: Str) -> Bool {
  if parts.size == 1 { return false }
  parts.any(part => part.contains(separator))
    or (parts.any(cells.is_null) and not parts.all(cells.is_null))
}

// Returns what has to be guessed, for these rules to tell what became of the old numbers.
fn find_guess(rules: [Rule], rows: [Cell], before: Profile) -> Guess? {
  if rules.any(rule => rule.reads_numbers_as_dates()) { return :dates }
  if before.shows_mark { return none }

  // A formula may leave a value spelled as it was: 1,250 divided by 1,000 is 1,250 with a new mark.
  has_formula = rules.any(rule => rule is :number(_) and not rule.keeps_meaning())
  if rows.any(cell => (has_formula or cell.is_changed()) and numbers.is_ambiguous(cell.before)) {
    :point
  } else {
    none
  }
}

pub spec fn has_identical_cells(rows: [Cell]) -> Bool {
  every cell in rows { cell.before == cell.after }
}

pub spec fn has_identical_parts(rows: [Parts]) -> Bool {
  every row in rows { row.before == row.after and row.after.size == 1 }
}

pub spec fn Audit.rules(self) -> [Rule] { @tallies.map(tally => tally.rule) }

// Each rule comes with exact counts of the rows that it fits and the rows that it doesn't.
pub spec fn counts_exactly(tallies: [Tally], rows: [Cell]) -> Bool {
  every tally in tallies {
    tally.fits == rows.count(cell => tally.rule.fits(cell))
      and tally.misfits == rows.count(cell => not tally.rule.fits(cell))
  }
}

// A row is unexplained exactly when no rule fits it.
pub spec fn lists_unexplained(unexplained: [Size], tallies: [Tally], rows: [Cell]) -> Bool {
  (every row in unexplained { row < rows.size }) and every row in 0..rows.size {
    unexplained.has(row) == every tally in tallies { not tally.rule.fits(rows[row]) }
  }
}

// Each row goes to the first rule that fits it.
pub spec fn lists_first_fits(tallies: [Tally], rows: [Cell]) -> Bool {
  every at, tally in tallies {
    every row in 0..rows.size {
      tally.first_to_fit.has(row)
        == (tally.rule.fits(rows[row])
          and every earlier in 0..at { not tallies[earlier].rule.fits(rows[row]) })
    }
  }
}

// Every explained row is under a rule that fits it, and is harmed if it needed the damaging part.
pub spec fn Audit.lists_harm(self, rows: [Cell]) -> Bool {
  (every row in 0..rows.size {
    @unexplained.has(row) or any tally in @tallies { tally.first_to_fit.has(row) }
  }) and every tally in @tallies { tally.lists_harm(rows) }
}

pub spec fn Tally.lists_harm(self, rows: [Cell]) -> Bool {
  (every row in @harmed { @first_to_fit.has(row) }) and every row in @first_to_fit {
    row < rows.size and @rule.fits(rows[row]) and @harmed.has(row) == is_harmed(@rule, rows[row])
  }
}

pub spec fn is_harmed(rule: Rule, cell: Cell) -> Bool {
  (cell.before != cell.after or (rule is :date(date) and date.reading.is_reordered()))
    and rule.damage() is some(damage)
    and not damage.without.fits(cell)
}

// Whatever the rules are, a collapse is reported.
pub spec fn Audit.lists_collapses(self, rows: [Parts]) -> Bool {
  every a in rows {
    every b in rows {
      if is_collapse(a, b) { lists(@collapses, a) }
    }
  }
}

// So is a debt that became a credit.
pub spec fn Audit.lists_lost_signs(self, rows: [Cell], mark: Mark) -> Bool {
  every row in 0..rows.size {
    if amount_losses.is_credited(@rules(), rows, row, mark) { @lost_signs.has(row) }
  }
}

// Returns each rule's tally, and the rows that none fits.
fn count_rows(rules: [Rule], rows: [Cell]) -> (List<Tally>, List<Size>) {
  claim identical(result.0.map(tally => tally.rule), rules)
  claim counts_exactly(result.0, rows)
  claim lists_unexplained(result.1, result.0, rows)
  claim lists_first_fits(result.0, rows)
  claim every tally in result.0 { tally.lists_harm(rows) }
  claim every row in 0..rows.size {
    result.1.has(row) or any tally in result.0 { tally.first_to_fit.has(row) }
  }

  var tallies = List<Tally>(), unexplained = List.filled_by(rows.size, row => Size(row))
  for done, rule in rules {
    invariant tallies.size == done
    invariant every at in 0..done { identical(tallies[at].rule, rules[at]) }
    invariant counts_exactly(tallies, rows)
    invariant lists_unexplained(unexplained, tallies, rows)
    invariant lists_first_fits(tallies, rows)
    invariant every tally in tallies { tally.lists_harm(rows) }
    invariant every row in 0..rows.size {
      unexplained.has(row) or any tally in tallies { tally.first_to_fit.has(row) }
    }

    tallies.push(apply(rule, rows, edit unexplained))
  }

  (tallies, unexplained)
}

// Counts a rule over all the rows, and takes those that it fits from the unexplained ones.
fn apply(rule: Rule, rows: [Cell], edit unexplained: List<Size>) -> Tally {
  claim identical(result.rule, rule)
  claim result.fits == rows.count(cell => rule.fits(cell))
  claim result.misfits == rows.count(cell => not rule.fits(cell))
  claim every row in unexplained { row < rows.size }
  claim every row in 0..rows.size {
    was_left = (old unexplained).has(row)
    unexplained.has(row) == (was_left and not rule.fits(rows[row]))
      and result.first_to_fit.has(row) == (was_left and rule.fits(rows[row]))
  }

  claim result.lists_harm(rows)

  is_fit = rows.map(cell => rule.fits(cell))
  fits = is_fit.count(fit => fit)
  first_to_fit = unexplained.filter(row => is_fit[row])
  harmed = harmed_rows(rule, rows, first_to_fit)
  unexplained.retain(row => not is_fit[row])
  Tally { rule, fits, misfits: rows.size - fits, first_to_fit, harmed }
}

fn harmed_rows(rule: Rule, rows: [Cell], fitting: [Size]) -> List<Size> {
  claim every row in result { fitting.has(row) }
  claim every row in fitting {
    if row < rows.size { result.has(row) == is_harmed(rule, rows[row]) }
  }

  damage = rule.damage() else return []

  // Once a column puts the month first, a 04/03 that was left alone is another date.
  is_reread = rule is :date(date) and date.reading.is_reordered()
  fitting.filter(
    row => (is_reread or rows[row].is_changed()) and not damage.without.fits(rows[row])
  )
}

// Two values are distinct if any of their parts differs.
pub spec fn is_collapse(a: Parts, b: Parts) -> Bool { a.before != b.before and a.after == b.after }

pub spec fn lists(collapses: Collapses, row: Parts) -> Bool {
  collapses.get(owned(row.after)) is some(olds) and olds.has(owned(row.before))
}

fn owned(parts: [Str]) -> List<Text> { parts.map(part => copy part) }

pub fn find_collapses(rows: [Parts]) -> Collapses {
  // When two distinct old values became one new value, both are listed under it.
  claim every a in rows {
    every b in rows {
      if is_collapse(a, b) { lists(result, a) }
    }
  }

  // Nothing else is listed.
  claim every row: Parts {
    if lists(result, row) {
      rows.has(row) and any other in rows { is_collapse(row, other) }
    }
  }

  claim if has_identical_parts(rows) { result.is_empty() }

  var first_olds = Map<[Str], [Str]>(), collapses: Collapses = Map()
  for done, row in rows {
    invariant every after, before in first_olds { rows.has(Parts { before, after }) }
    invariant every seen in rows[..done] {
      first_olds.get(seen.after) is some(first)
        and (first == seen.before
          or (lists(collapses, seen)
            and lists(collapses, Parts { before: first, after: seen.after })))
    }

    invariant every listed: Parts {
      if lists(collapses, listed) {
        rows.has(listed) and any other in rows { is_collapse(listed, other) }
      }
    }

    first_old = first_olds.get_or_insert(row.after, row.before)
    if first_old != row.before {
      edit olds = collapses.get_or_insert(owned(row.after), Set())
      olds.add(owned(first_old))
      olds.add(owned(row.before))
    }
  }

  collapses
}

// An altered column is fully explained and lost nothing, but only its owner knows whether the
// change was intended.
pub type Health = intact | altered | damaged

pub fn Audit.health(self) -> Health {
  if @assumption() is none { @health_as_read() } else { :altered }
}

// Returns the guess, if it's all that keeps the column from being intact.
pub fn Audit.assumption(self) -> Guess? {
  if @health_as_read() is :intact { @guess } else { none }
}

fn Audit.health_as_read(self) -> Health {
  if @has_damaged_rows() or @is_inconsistent() { return :damaged }
  if not @doubtful.is_empty() { return :altered }
  if @tallies.all(tally => tally.rule.keeps_meaning()) { :intact } else { :altered }
}

fn Audit.has_damaged_rows(self) -> Bool {
  not @collapses.is_empty()
    or not @unexplained.is_empty()
    or not @lost_signs.is_empty()
    or not @lost_marks.is_empty()
    or @is_emptied
    or @tallies.any(tally => not tally.harmed.is_empty())
}

// Whether some rows were transformed in a way that others weren't, as when only some are in cents.
// Even two harmless rules don't mix: once 7,25 has become 7.25, a 1.000 that was left alone is 1.
pub fn Audit.is_inconsistent(self) -> Bool {
  // Damage such as rounding changes only some amounts, though it treats them all alike.
  (@is_partly_converted and not @has_damaged_rows())
    or @tallies.count(tally => not tally.rule.is_about_particular_values()) > 1
}
