// Finds amounts that lost their sign or their decimal mark, or were only partly converted,
// whichever rules explain them. An edit or a recoding sees only text, and would fit them without
// noticing.
import ./amounts { Reader }
import ./cells { Cell }
import ./conversions
import ./numbers { Mark, Number }
import ./profiles { Profile }
import ./rules { Rule }
import ./signs

pub data Losses {
  signs: Set<Size> = Set(),  // The rows that lost their sign.
  marks: Set<Size> = Set(),  // The rows that lost their decimal mark.
  is_partly_converted: Bool = false,
}

pub fn Losses.add(edit self, other: Losses) {
  @signs.add_all(other.signs)
  @marks.add_all(other.marks)
  if other.is_partly_converted { @is_partly_converted = true }
}

// Checks a column, or one part of a merge. `known` has the rows whose new value is known, since a
// part can't always be told from the others. The rest are blank, and didn't miss a conversion.
pub fn find(rules: [Rule], rows: [Cell], known: [Cell], before: Profile, after: Profile) -> Losses {
  var losses = Losses {}
  if before.numeric_mark() is some(mark) {
    losses.signs = lost_signs(rules, rows, mark)
    losses.marks = lost_marks(rules, rows, mark)
  }

  losses.is_partly_converted =
    before.is_amounts and conversions.is_partial(rules, known, Reader(before, after))
  losses
}

// Returns the rows whose negative number is now written just as some positive one is.
fn lost_signs(rules: [Rule], rows: [Cell], mark: Mark) -> Set<Size> {
  // If a positive number stayed positive, every negative one that became positive is found.
  claim every row in 0..rows.size {
    if is_credited(rules, rows, row, mark) { result.has(row) }
  }

  // A row that was left alone lost nothing.
  claim every row in result { row < rows.size and rows[row].before != rows[row].after }

  looks = rows.map(cell => debt_look(rules, cell, mark))
  if looks.all(look => look is none) { return Set() }
  credit_looks = Set.of(rows.filter_map(cell => credit_look(cell, mark)))

  // Whichever of CR and DR is the debt, the other is a credit.
  dr_looks = Set.of(rows.filter_map(cell => if signs.is_marked(cell.before, "DR") {
    unsigned_look(cell.after)
  } else {
    none
  }))

  Set.of(List.filled_by(rows.size, row => Size(row)).filter(row => {
    looks[row] is some(look)
      and (credit_looks.has(look)
        or (dr_looks.has(look) and signs.is_marked(rows[row].before, "CR")))
  }))
}

pub spec fn is_credited(rules: [Rule], rows: [Cell], row: Int, mark: Mark) -> Bool {
  (numbers.is_negative(rows[row].before, mark) or signs.of(rows[row].before) is some(:negative))
    and is_positive(rows[row].after)
    and rows[row].is_changed()
    and not rules.any(rule => rule.may_cross_zero() and rule.fits(rows[row]))
    and rows.any(other => {
      (numbers.is_positive(other.before, mark)
          or signs.of(other.before, :currency) is some(:positive))
        and is_positive(other.after)
    })
}

fn debt_look(rules: [Rule], cell: Cell, mark: Mark) -> Text? {
  if not cell.is_changed() or not is_debt(cell.before, mark) { return none }
  look = try unsigned_look(cell.after)
  if rules.any(rule => rule.may_cross_zero() and rule.fits(cell)) { none } else { look }
}

fn credit_look(cell: Cell, mark: Mark) -> Text? {
  if is_credit(cell.before, mark) { unsigned_look(cell.after) } else { none }
}

// Only the reader of numbers knows exponents, as in -1.2E+3, and only `signs` knows 12.50-.
fn is_debt(value: Str, mark: Mark) -> Bool {
  signs.of(value) is some(:negative) or numbers.is_negative(value, mark)
}

fn is_credit(value: Str, mark: Mark) -> Bool {
  signs.of(value, :currency) is some(:positive)
    or numbers.is_positive(value, mark)
    or (value.strip_prefix("+") is some(size) and numbers.is_positive(size, mark))
}

fn is_positive(value: Str) -> Bool {
  numbers.is_positive(value, :point) or numbers.is_positive(value, :comma)
}

const figure = ascii_set("0123456789.,' ")

// Returns what's written around a value's figures, such as "USD" or "CR", which is all that could
// still show a sign. It's none for a negative number, a zero or a word.
fn unsigned_look(value: Str) -> Text? {
  if is_positive(value) { return "" }
  if not signs.has_nonzero_digit(value) or Mark.all.any(mark => numbers.is_negative(value, mark)) {
    return none
  }

  value.split_in(figure).join("")
}

// Returns the rows whose digits were run together, if others that had more or fewer decimals are
// now written just as they are. A number rule has one factor, so only other rules can hide this.
fn lost_marks(rules: [Rule], rows: [Cell], mark: Mark) -> Set<Size> {
  // A row that was left alone lost nothing.
  claim every row in result { row < rows.size and rows[row].before != rows[row].after }

  if not rules.any(rule => rule is :edited(_) | :recoded(_))
      or not rows.any(cell => cell.before.has(mark.decimal)) {
    return Set()
  }

  var groups = Map<Text, List<(Size, Int)>>()
  for row, cell in rows {
    before = numbers.read(cell.before, mark) else continue
    look = unmarked_look(before.number, cell.after) else continue
    groups.get_or_insert(look, []).push((row, -before.number.exponent))
  }

  var lost = Set<Size>()
  for _, group in groups {
    if group.all(((_, places)) => places == group[0].1) { continue }
    for (row, places) in group {
      if places > 0 and rows[row].is_changed() { lost.add(row) }
    }
  }

  lost
}

const sign = ascii_set("-()")

// Returns what's written around the old number's digits, if the new value has them with no mark.
fn unmarked_look(before: Number, after: Str) -> Text? {
  if before.digits.is_zero() { return none }
  digits = before.digits.magnitude.decimal()
  (prefix, suffix) = after.cut_text(digits)
  lead = prefix.trim_end_chars("0")

  // The digits still have a mark in 0.05, but not in Rs.5.
  if (lead.strip_suffix(".") else lead.strip_suffix(",")) is some(whole)
      and whole.bytes.last() is not some('a'..='z' | 'A'..='Z') {
    return none
  }

  "{lead}#{try suffix}".split_in(sign).join("")
}
