// The ways that a migration changes dates, and how to guess them from examples.
import ./cells { Cell }
import ./changes { Change }
import ./dates { Notation, Order, Stamp, nanos_per_day, nanos_per_second }

// A parser with the wrong locale swaps only the days up to 12, since a later one can't be a month.
pub type Swap = never_swapped | always | where_possible

// What became of the century or the time zone.
pub type Treatment = kept | dropped | added

pub table Precision | nanos: Int            | title: Str {
  full              | 1                     | ""
  milliseconds      | 1_000_000             | "cut to milliseconds"
  seconds           | nanos_per_second      | "fractions of a second dropped"
  minutes           | 60 * nanos_per_second | "seconds dropped"
  days              | nanos_per_day         | "time of day dropped"
}

// How the two columns are read. The order of day and month is assumed if no value shows it. That
// makes the column altered, but --accept can lift it (rule 12 in NOTES.md). So it isn't an
// `audits.Guess`, which can never be accepted.
pub data Reading { before: Notation, after: Notation, is_order_assumed: Bool = false }

pub data DateRule {
  reading: Reading,
  swap: Swap = :never_swapped,
  century: Treatment = :kept,
  zone: Treatment = :kept,
  shift_nanos: i128 = 0,
  precision: Precision = :full,
}

// A value that isn't a date fits if it was left alone.
pub fn DateRule.fits(self, cell: Cell) -> Bool {
  before = dates.read(cell.before, @reading.before) else return not cell.is_changed()
  if not before.is_real() { return not cell.is_changed() }
  after = dates.read(cell.after, @reading.after) else return false
  (start, end) = @instants(before, after) else return false
  shifted = start + @shift_nanos
  shifted - shifted.floor_mod(@precision.nanos) == end
}

// Undoes any swap and leaves out what only one side has, so that the two can be compared.
fn DateRule.instants(self, old_stamp: Stamp, new_stamp: Stamp) -> (i128, i128)? {
  var before = old_stamp, after = new_stamp
  is_swappable = after.day <= 12 and after.month <= 12
  if @swap is :always or (@swap is :where_possible and is_swappable) { after = after.swapped() }
  if treatment(before.has_century, after.has_century) != @century { return none }
  match @century {
    :kept => {}
    :dropped => after.year = in_nearest_century(after.year, before.year)
    :added => before.year = in_nearest_century(before.year, after.year)
  }

  if @zone is not :kept {
    if zone_treatment(before, after) != @zone { return none }
    before.zone_minutes = none
    after.zone_minutes = none
  }

  (try before.instant(), try after.instant())
}

// A shift or a zone can carry a date from 1999 into 00.
fn in_nearest_century(year: Int, near: Int) -> Int { near + (year - near + 50).floor_mod(100) - 50 }

fn treatment(had: Bool, has: Bool) -> Treatment {
  if had == has { :kept } else if had { :dropped } else { :added }
}

fn zone_treatment(before: Stamp, after: Stamp) -> Treatment {
  treatment(before.zone_minutes is not none, after.zone_minutes is not none)
}

// Whether both columns write the day and month as numbers, but in opposite orders.
pub fn Reading.is_reordered(self) -> Bool {
  (@before, @after) is (:day_first, :month_first) | (:month_first, :day_first)
}

pub fn DateRule.describe(self) -> Text {
  var phrases = List<Text>()
  match @swap {
    :never_swapped => {}
    :always => phrases.push("day and month swapped")
    :where_possible => phrases.push("day and month swapped where the day is 12 or less")
  }

  if @reading.is_reordered() {
    phrases.push(
      "day and month swapped in writing, from {@reading.before.title} to {@reading.after.title}"
    )
  }

  if @century is not :kept { phrases.push("century {@century.name}") }
  if @zone is not :kept { phrases.push("time zone {@zone.name}") }
  if @shift_nanos != 0 {
    phrases.push(
      "moved {span(@shift_nanos.abs())} {if @shift_nanos > 0 { "later" } else { "earlier" }}"
    )
  }

  if @precision is not :full { phrases.push(@precision.title) }
  if phrases.is_empty() { phrases.push("the same date, written differently") }
  if @reading.before is not :day_first | :month_first {
    phrases.push("from {@reading.before.title}")
  }

  if @reading.after is not :day_first | :month_first { phrases.push("as {@reading.after.title}") }
  if @reading.is_order_assumed {
    assumed = if @reading.before is :day_first | :month_first {
      @reading.before
    } else {
      @reading.after
    }

    phrases.push("assuming {assumed.title}, which no value shows")
  }

  phrases.join(", ")
}

fn span(nanos: i128) -> Text {
  seconds = Int(nanos / nanos_per_second)
  for (size, unit) in [(86_400, "day"), (3_600, "hour"), (60, "minute")] {
    if seconds % size == 0 { return (seconds / size).with_noun(unit) }
  }

  seconds.with_noun("second")
}

// Each column's order comes from its own values where they show it. Choosing whichever made the
// columns agree would explain a swap away.
pub fn readings(before: Order, after: Order, all: [Change]) -> List<Reading> {
  match (before, after) {
    (:no_dates, :no_dates) => []
    (:no_dates, _) => readings_from(after).map(reading => {
      Reading { ..reading, before: reading.after, after: reading.before }
    })
    (_, :no_dates) => readings_from(before)
    (:shown(first), :shown(second)) => [Reading { before: first, after: second }]
    (:shown(both), _) | (_, :shown(both)) => [Reading { before: both, after: both }]
    (:ambiguous, :self_evident) | (:self_evident, :ambiguous) => either_order
    (:ambiguous, :ambiguous) if all.any(change => needs_order(change.cell)) => either_order
    else => [Reading { before: :day_first, after: :day_first }]
  }
}

const either_order: List<Reading> = [
  Reading { before: :day_first, after: :day_first, is_order_assumed: true },
  Reading { before: :month_first, after: :month_first, is_order_assumed: true },
]

// Whether it kept its day or its instant under one order of day and month, and not the other.
fn needs_order(cell: Cell) -> Bool {
  cell.is_changed() and agreement(cell, :day_first) != agreement(cell, :month_first)
}

fn agreement(cell: Cell, order: Notation) -> (Bool, Bool)? {
  before = try dates.read(cell.before, order)
  after = try dates.read(cell.after, order)
  ((before.month, before.day) == (after.month, after.day), before.instant() == after.instant())
}

// A new column with no dates may hold counts of time, or dates that are no longer real.
fn readings_from(order: Order) -> List<Reading> {
  notations: List<Notation> = match order {
    :shown(shown) => [shown]
    :ambiguous => [:day_first, :month_first]
    :no_dates | :self_evident => [:day_first]
  }

  notations.flat_map(before => {
    [Notation.unix_seconds, :unix_milliseconds, :spreadsheet_days, before].map(after => {
      Reading { before, after, is_order_assumed: order is :ambiguous }
    })
  })
}

// Returns rules that fit the examples. A shift in time has to recur among them.
pub fn propose(examples: [Cell], reading: Reading) -> List<DateRule> {
  var rules = List<DateRule>(), shifts = Map<DateRule, Int>()
  for cell in examples {
    before = dates.read(cell.before, reading.before) else continue
    after = dates.read(cell.after, reading.after) else continue
    for swap in Swap.all {
      for zone in [Treatment.kept, zone_treatment(before, after)] {
        rule = DateRule {
          reading,
          swap,
          zone,
          century: treatment(before.has_century, after.has_century),
        }

        (start, end) = rule.instants(before, after) else continue
        for precision in Precision.all {
          if start - start.floor_mod(precision.nanos) != end { continue }
          rules.push_unique(DateRule { ..rule, precision })
          if precision is :full { break }
        }

        if start != end and (end - start) % nanos_per_second == 0 {
          shifts.increment(DateRule { ..rule, shift_nanos: end - start })
        }

        if zone_treatment(before, after) is :kept { break }
      }
    }
  }

  // Row numbers would pass for the day numbers of any daily series, given a shift.
  if reading.before is :spreadsheet_days or reading.after is :spreadsheet_days { return rules }
  rules + shifts.filter((_, votes) => votes >= 2).keys()
}
