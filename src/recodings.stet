// Rules that are about particular values, recoded categories and filled-in blanks, and how to guess
// them.
import ./cells { Cell }
import ./changes { Change }
import ./conversions { Exclusion }
import ./rules { Rule }
import ./spoilage

// Only the categories that changed are listed.
pub data Recoding { codes: Map<Text, Text>, excluded: Exclusion = Exclusion {} }

// A category that isn't listed fits if it was left alone.
pub fn Recoding.fits(self, cell: Cell) -> Bool {
  if @codes.get(cell.before) is some(code) { return cell.after == code }
  not cell.is_changed() and not @excluded.covers(cell)
}

// Returns how many rows have each old value.
pub fn old_totals(changes: [Change]) -> Map<Str, Int> {
  var totals = Map<Str, Int>()
  for change in changes { totals.get_or_insert(change.cell.before, 0) += change.rows }
  totals
}

// Whether this is what usually became of its old value. The totals are the whole column's, or else
// a few corrupt rows would look like a category of their own once the rest were explained.
fn is_usual(change: Change, totals: Map<Str, Int>) -> Bool {
  change.rows >= 2 and change.rows * 3 >= totals[change.cell.before] * 2
}

// A lookup table can fit any column at all, so an entry needs a category that recurs. A value that
// occurs once gets one only among categories that were all recoded.
pub fn propose_recoding(
  changes: [Change],
  totals: Map<Str, Int>,
  excluded: Exclusion = Exclusion {},
) -> Rule? {
  var codes = Map<Text, Text>(), recoded_rows = 0, is_any_kept = false, singles = 0
  least_rows = least_category_rows(totals)
  for change in changes {
    if cells.is_missing(change.cell.before) { continue }
    if is_single(change, totals) { singles += 1 }
    if not is_usual(change, totals) { continue }
    if not change.cell.is_changed() {
      is_any_kept = true
    } else if change.rows >= least_rows {
      codes[change.cell.before] = change.cell.after
      recoded_rows += change.rows
    }
  }

  if codes.is_empty() { return none }
  if not is_any_kept and singles * 2 <= recoded_rows {
    for change in changes {
      if is_single(change, totals) { codes[change.cell.before] = change.cell.after }
    }
  }

  codes.retain((before, after) => {
    cell = Cell { before, after }
    not excluded.covers(cell) and not spoilage.is_spoiled(cell)
  })

  if codes.is_empty() { none } else { :recoded(Recoding { codes, excluded }) }
}

// Where most rows have a value of their own, a few share one by chance. It takes more to show a
// placeholder, such as "unknown".
fn least_category_rows(totals: Map<Str, Int>) -> Int {
  counts = totals.filter_map((value, rows) => if cells.is_missing(value) { none } else { rows })
  if counts.count(rows => rows == 1) * 2 > counts.sum() { 5 } else { 2 }
}

fn is_single(change: Change, totals: Map<Str, Int>) -> Bool {
  change.rows == 1
    and change.cell.is_changed()
    and not cells.is_missing(change.cell.before)
    and totals[change.cell.before] == 1
}

pub fn propose_fillings(changes: [Change], totals: Map<Str, Int>) -> List<Rule> {
  changes.filter_map(change => {
    cell = change.cell
    is_filling = cell.is_changed()
      and cells.is_missing(cell.before)
      and (cells.is_missing(cell.after) or is_usual(change, totals))
    if is_filling { :filled(cell.before, cell.after) } else { none }
  })
}
