// Finds amounts that were damaged as they were merged with other parts. Once joined they're only
// text, so dropped punctuation or a recoding would fit them without noticing.
import ./amount_losses { Losses }
import ./cells { Cell, Parts }
import ./exports { Column }
import ./profiles
import ./rules { Rule }
import ./text_edits

// The parts are joined in `rows`, and apart in `exported`.
pub fn find(rules: [Rule], rows: [Cell], exported: [Parts], separator: Str) -> Losses {
  claim if every row in exported { row.before.size == 1 } { result == Losses {} }

  part_count = exported.first()?.before.size else 0
  if part_count < 2 or not rules.any(may_hide_damage) { return Losses {} }

  var losses = Losses {}
  for place in 0..part_count {
    olds = exported.map(row => row.before[place])
    before = profiles.of(Column.of(olds))
    if not before.is_amounts { continue }

    found = List.filled_by(rows.size, row => {
      new_part(rules, rows[row], exported[row].before, place, separator)
    })

    news = found.map(part => copy part else "")
    part_rows = List.filled_by(rows.size, row => Cell { before: olds[row], after: news[row] })
    known = List.filled_by(rows.size, row => row).filter(row => found[row] is not none)
    after = profiles.of(Column.of(part_rows.map(cell => cell.after)))
    losses.add(
      amount_losses.find(rules, part_rows, known.map(row => part_rows[row]), before, after)
    )
  }

  losses
}

fn may_hide_damage(rule: Rule) -> Bool {
  rule is :recoded(_)
    or (rule is :edited(chain) and chain.any(step => step is :drop_punctuation | :remove_ends(_)))
}

// Returns what a part became, if the rule or the other parts show that.
fn new_part(rules: [Rule], cell: Cell, parts: [Str], place: Size, separator: Str) -> Text? {
  if not cell.is_changed() { return parts[place] }
  if rules.first_where(rule => rule.fits(cell)) is some(:edited(chain))
      and chain.has(:drop_punctuation) {
    return text_edits.without_punctuation(parts[place])
  }

  var rest = cell.after
  for part in parts[..place] {
    if cells.is_null(part) { continue }
    if not rest.first_bytes(part.size).equals_no_case_ascii(part) { return none }
    rest = rest[part.size..].trim_prefix(separator)
  }

  for part in reverse parts[place + 1..] {
    if cells.is_null(part) { continue }
    if not rest.last_bytes(part.size).equals_no_case_ascii(part) { return none }
    rest = rest[..rest.size - part.size].trim_suffix(separator)
  }

  rest
}
