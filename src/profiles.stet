// Works out how a column writes its numbers and dates, as far as its own values show.
import ./cells
import ./dates { Order }
import ./exports { Column }
import ./numbers { Mark }
import ./signs { Prefix }

pub data Profile {
  mark: Mark? = none,
  shows_mark: Bool = false,    // If no value does, its mark is taken to be a point.
  figure_mark: Mark = :point,  // The mark in its amounts, even if they aren't plain numbers.
  is_amounts: Bool = false,    // Whether most of its values are amounts, in any spelling.
  prefix: Prefix = :code,
  is_numeric: Bool = false,  // Whether most are plain numbers, or amounts with a debt among them.
  order: Order = :no_dates,
}

pub fn of(column: Column) -> Profile {
  // Only a value that's a number under just one of the marks can show which it is.
  claim if result.shows_mark {
    any value in column.values {
      (numbers.read(value, :point) is none) != (numbers.read(value, :comma) is none)
    }
  }

  mark = numbers.likely_mark(column.values)
  shows_mark = mark is not none and numbers.is_mark_shown(column.values)
  is_plain = mark is some(known) and is_mostly_numbers(column, known)
  prefix = signs.likely_prefix(column.values)
  is_amounts = is_plain or is_mostly(column, value => signs.of(value, prefix) is not none)
  Profile {
    mark,
    shows_mark,
    figure_mark: if shows_mark and mark is some(shown) {
      shown
    } else {
      likely_figure_mark(column.values)
    },
    is_amounts,
    prefix,
    is_numeric: is_plain or (is_amounts and has_debt(column)),
    order: dates.likely_order(column.values),
  }
}

// Returns the decimal mark of a column of numbers, and none for any other column.
pub fn Profile.numeric_mark(self) -> Mark? {
  if @is_numeric { @mark else :point } else { none }
}

// Unlike `numbers.likely_mark`, this learns from amounts such as 2,5 kg and 12,50- too.
fn likely_figure_mark(values: [Text]) -> Mark {
  figures = values.filter_map(value => if numbers.has_mark(value) {
    signs.figures_of(value, :currency)
  } else {
    none
  })

  numbers.likely_mark(figures) else :point
}

fn is_mostly_numbers(column: Column, mark: Mark) -> Bool {
  is_mostly(column, value => numbers.read(value, mark) is not none)
}

// Values such as +7, 007 and USD 7 could be codes, until a debt among them shows that they aren't.
fn has_debt(column: Column) -> Bool {
  column.values.any(value => signs.of(value) is some(:negative))
}

// Whether more of its rows hold such a value than hold anything else, leaving out missing values.
fn is_mostly(column: Column, is_counted: fn(Str) -> Bool) -> Bool {
  votes = column.values.map(value => {
    if cells.is_missing(value) { 0 } else if is_counted(value) { 1 } else { -1 }
  })

  column.value_ids.sum(id => votes[id]) > 0
}
