// Tells whether a rule that fits a row of a merge or a split does so by cutting a part away.
import ./cells { Cell, Parts }
import ./date_rules { DateRule }
import ./dates { nanos_per_day }
import ./links { Link }
import ./number_rules { NumberRule }
import ./rules { Rule }
import ./text_edits

// Whether none of the part at this place is left, or the rule only makes up for its being there.
pub fn is_omitted(columns: Link, row: Parts, place: Size, rule: Rule) -> Bool {
  (parts, whole) = columns.parts_and_whole(row)
  if is_in_affix(parts[place], rule) { return true }
  without_part(parts, place, columns.separator).any(rest => {
    cell = if columns.is_split() {
      Cell { before: whole, after: rest }
    } else {
      Cell { before: rest, after: whole }
    }

    rule.fits(cell) or without_offset(rule).any(plainer => plainer.fits(cell))
  })
}

// A cut may fall before the part's separator, or after it.
fn without_part(parts: [Str], place: Size, separator: Str) -> [Text; 2] {
  (earlier, later) = (parts[..place].filter(is_value), parts[place + 1..].filter(is_value))
  [(earlier + later).join(separator), (earlier + [""] + later).join(separator)]
}

fn is_value(part: Str) -> Bool { not cells.is_null(part) }

fn is_in_affix(part: Str, rule: Rule) -> Bool {
  :edited(chain) = rule else return false
  chain.any(step => {
    step is :add_ends(ends) | :remove_ends(ends)
      and [ends.prefix, ends.suffix].any(affix => plain(affix).contains(plain(part)))
  })
}

fn plain(text: Str) -> Text {
  text_edits.apply_all([:strip_accents, :drop_punctuation, :upper], text)
}

// An offset can make up for a part that's the same in every row, such as a time of 09:00. This
// returns what the rule might have been without that.
fn without_offset(rule: Rule) -> List<Rule> {
  match rule {
    :date(date) => {
      whole_days = date.shift_nanos - date.shift_nanos.floor_mod(nanos_per_day)
      [whole_days, whole_days + nanos_per_day].map(shift_nanos => {
        Rule.date(DateRule { ..date, shift_nanos, zone: :kept })
      })
    }
    :number(number) if number.operation is :add(_) => [
      :number(NumberRule { ..number, operation: :keep }),
    ]
    else => []
  }
}
