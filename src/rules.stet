// A rule is one explanation of how a column's old values became its new ones.
import ./cells { Cell }
import ./date_rules { DateRule }
import ./number_rules { NumberRule }
import ./recodings { Recoding }
import ./text_edits { Edit }
import ./wording { quote }

pub type Rule =
  | unchanged
  | edited(List<Edit>)
  | number(NumberRule)
  | date(DateRule)
  | recoded(Recoding)
  | filled(missing: Text, by: Text)
  | overwritten(by: Text)

// A rule that transforms values also fits a row that it doesn't apply to, if that was left alone.
pub fn Rule.fits(self, cell: Cell) -> Bool {
  match self {
    :unchanged => not cell.is_changed()
    :edited(chain) => {
      if cells.is_missing(cell.before) and not cell.is_changed() { return true }
      text_edits.apply_all(chain, cell.before) == cell.after
    }
    :number(rule) => rule.fits(cell)
    :date(rule) => rule.fits(cell)
    :recoded(recoding) => recoding.fits(cell)
    :filled(missing, by) => cell.before == missing and cell.after == by
    :overwritten(by) => cell.after == by
  }
}

pub fn Rule.describe(self) -> Text {
  match self {
    :unchanged => "unchanged"
    :edited(chain) => chain.map(step => step.describe()).join(", ")
    :number(rule) => rule.describe()
    :date(rule) => rule.describe()
    :recoded(_) => "categories recoded"
    :filled(missing, by) => "{quote(missing)} became {quote(by)}"
    :overwritten(by) => "overwritten with {quote(by)}"
  }
}

// The part of a rule that nobody would intend, or that can't be undone. It harms the rows that the
// rule fits and that `without` doesn't.
pub data Damage { outcome: Text, without: Rule }

pub const lost_mark = "lost the decimal mark"
pub const lost_sign = "lost the sign"

// The kinds of damage that NOTES.md lists.
pub spec fn is_lossy(rule: Rule) -> Bool {
  match rule {
    :unchanged | :recoded(_) | :filled(_, _) => false
    :overwritten(_) => true
    :edited(chain) => any step in chain {
      step is :cut_chars(_) | :cut_bytes(_) | :garble | :strip_accents | :drop_leading_zeros
        or step is :mask_non_ascii(_) | :drop_non_ascii | :drop_century
    }
    :number(number) =>
      number.rounding is not :exact or number.drops_sign or number.operation is :drop_mark
    :date(date) => date.swap is not :never_swapped
      or date.precision is not :full
      or date.zone is :dropped
      or date.century is :dropped
  }
}

pub fn Rule.damage(self) -> Damage? {
  claim (result is not none) == is_lossy(self)
  claim if result is some(damage) { not is_lossy(damage.without) }

  var outcomes = List<Str>()
  without: Rule = match self {
    :unchanged | :recoded(_) | :filled(_, _) => return none
    :overwritten(_) => {
      outcomes.push("lost the old value")
      :unchanged
    }
    :edited(chain) => {
      outcomes = chain.filter_map(step => step.damage())
      :edited(chain.filter(step => step.damage() is none))
    }
    :number(rule) => {
      if rule.rounding is not :exact { outcomes.push("lost digits") }
      if rule.operation is :drop_mark { outcomes.push(lost_mark) }
      if rule.drops_sign { outcomes.push(lost_sign) }
      :number(NumberRule {
        ..rule,
        operation: if rule.operation is :drop_mark { :keep } else { rule.operation },
        rounding: :exact,
        drops_sign: false,
      })
    }
    :date(rule) => {
      if rule.swap is not :never_swapped { outcomes.push("got the wrong date") }
      if rule.century is :dropped { outcomes.push("lost the century") }
      if rule.zone is :dropped { outcomes.push("lost the time zone") }
      if rule.precision is not :full { outcomes.push("lost all or part of the time of day") }
      :date(DateRule {
        ..rule,
        swap: :never_swapped,
        century: if rule.century is :dropped { :kept } else { rule.century },
        zone: if rule.zone is :dropped { :kept } else { rule.zone },
        precision: :full,
      })
    }
  }

  if outcomes.is_empty() { none } else { Damage { outcome: outcomes.join(" or "), without } }
}

// Whether every value that the rule fits means what it did, if the old one was read rightly.
pub fn Rule.keeps_meaning(self) -> Bool {
  match self {
    :unchanged => true
    :edited(_) | :recoded(_) | :overwritten(_) => false
    :filled(missing, by) => cells.is_null(missing) and cells.is_null(by)
    :number(rule) => rule == NumberRule { old_mark: rule.old_mark, new_mark: rule.new_mark }
    :date(rule) => rule == DateRule { reading: rule.reading }
      and not rule.reading.is_order_assumed
      and not rule.reading.is_reordered()
  }
}

// Whether the rule takes the old numbers for Unix or spreadsheet times.
pub fn Rule.reads_numbers_as_dates(self) -> Bool {
  self is :date(rule) and rule.reading.before is not :day_first | :month_first
}

pub fn Rule.has_factor(self) -> Bool { self is :number(rule) and rule.has_factor() }

// Whether the rule can turn a negative number into a positive one or a date, and lose nothing.
pub fn Rule.may_cross_zero(self) -> Bool {
  self is :date(_) or (self is :number(rule) and rule.operation is :add(_))
}

// Whether the rule is about particular values, so that it's natural for it to cover only some rows.
pub fn Rule.is_about_particular_values(self) -> Bool { self is :recoded(_) | :filled(_, _) }
