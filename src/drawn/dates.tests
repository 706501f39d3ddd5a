// Draws columns of dates, which were damaged, written another way or read by a guess.
import sim
import time
import ../samples { Detail, Layout, Style, When }
import ./shapes { Shape }

type Whens = List<When> where it.size <= 6
type DateLoss = swapped | swapped_up_to_12 | time(Detail) | zone | century

// The first shows the order of day and month, and the second can be swapped. Each has a day of its
// own, which isn't that of another when it's swapped.
fn whens(others: [When]) -> List<When> {
  var all: List<When> = [
    When {
      year: 1999,
      month: 12,
      day: 25,
      hour: 9,
      minute: 5,
      second: 7,
      millisecond: 250,
      zone_hours: 2,
    },
    When { year: 2000, month: 3, day: 4, hour: 17, zone_hours: 1 },
  ]

  for other in others {
    is_taken = all.any(when => {
      when.year == other.year and when.month + when.day == other.month + other.day
    })

    if other.day <= 28 and not is_taken { all.push(other) }
  }

  all
}

test "dates that were swapped, or lost their time, zone or century, mean no" (
  others: Whens,
  loss: DateLoss,
  layouts: (Layout, Layout),
  shape: Shape,
) {
  if loss is :time(:milliseconds) { return }  // That's all of the time.
  before = Style { layout: layouts.0, detail: :milliseconds, has_zone: loss is :zone }
  kept = Style { ..before, layout: layouts.1 }
  values = whens(others).map(when => {
    after = match loss {
      // Swapping every day and month in another layout would just write the opposite order.
      :swapped => Style { ..kept, layout: :year_first, is_swapped: true }
      :swapped_up_to_12 => Style { ..kept, is_swapped: when.day <= 12 }
      :time(detail) => Style { ..kept, detail }
      :zone => Style { ..kept, has_zone: false }
      :century => Style {
        ..kept,
        layout: if layouts.1 is :year_first { :day_first } else { layouts.1 },
        has_century: false,
      }
    }

    (before.write(when), after.write(when))
  })

  shape.expect_no(values)
}

test "dates in another layout mean yes, or maybe if day and month changed places" (
  others: Whens,
  layouts: (Layout, Layout),
  detail: Detail,
  has_zone: Bool,
  shape: Shape,
) {
  before = Style { layout: layouts.0, detail, has_zone }
  after = Style { ..before, layout: layouts.1 }
  is_reordered = layouts is (:day_first, :month_first) | (:month_first, :day_first)
  expect shape.verdict(whens(others).map(when => (before.write(when), after.write(when))))
    == if is_reordered { :maybe } else { :yes }
}

type Count = seconds | milliseconds | spreadsheet_days

fn Count.write(self, date: time.Date) -> Text {
  match self {
    :seconds => "{date.day_number() * 86_400}"
    :milliseconds => "{date.day_number() * 86_400_000}"
    :spreadsheet_days => "{date.day_number() + 25_569}"
  }
}

test "dates that could be read either way mean maybe, whatever the other export has" (
  others: Whens,
  is_day_first: Bool,
  count: Count?,
  is_old: Bool,
  shape: Shape,
) {
  unclear = Style { layout: if is_day_first { :day_first } else { :month_first } }
  values = whens(others).filter(when => when.day <= 12).map(when => {
    date = time.Date.of(when.year, when.month, when.day) else panic("every month has 12 days")
    clear = count?.write(date) else Style {}.write(when)
    if is_old { (unclear.write(when), clear) } else { (clear, unclear.write(when)) }
  })

  expect shape.verdict(values) == :maybe
}

// A date whose day could be its month, with the way that each export writes it.
data Unclear {
  month: samples.Month,
  day: samples.Month,
  is_year_first: (Bool, Bool),
  is_late: Bool,
}

type Unclears = List<Unclear> where it.size <= 6

// A late time is on the next day in the new export's zone, which may be the 13th.
fn Unclear.write(self, at: Int, layout: Layout) -> (Text, Text) {
  before = When {
    year: 2000,
    month: @month,
    day: @day,
    hour: if @is_late { 23 } else { 9 },
    minute: at,
  }

  after = if @is_late { When { ..before, day: @day + 1, hour: 0, zone_hours: 1 } } else { before }
  styles = [@is_year_first.0, @is_year_first.1].map(is_year_first => Style {
    layout: if is_year_first { :year_first } else { layout },
    detail: :minutes,
    has_zone: true,
  })

  (styles[0].write(before), styles[1].write(after))
}

// Whether it would be another migration, if its day and month were read the other way around.
fn Unclear.needs_order(self) -> Bool {
  match @is_year_first {
    (true, true) => false
    (false, false) => @is_late
    (false, true) => @day != @month
    (true, false) => @day + Int(@is_late) != @month
  }
}

test "the right dates mean maybe if they need an order that no value shows, in any mix of layouts" (
  dates: Unclears,
  is_day_first: Bool,
  shape: Shape,
) {
  layout: Layout = if is_day_first { :day_first } else { :month_first }
  left_alone = Unclear { month: 5, day: 1, is_year_first: (false, false), is_late: false }
  all = [left_alone] + dates
  is_shown = all.any(date => date.is_late and date.day == 12 and not date.is_year_first.1)
  expect shape.verdict(List.filled_by(all.size, at => all[at].write(at, layout)))
    == if all.any(date => date.needs_order()) and not is_shown { :maybe } else { :yes }
}

test "times that became Unix seconds mean yes, and the reverse maybe, even if one spells a date" (
  spelled: When,
  is_old: Bool,
  shape: Shape,
) {
  lookalike = (spelled.year * 100 + spelled.month) * 100 + spelled.day
  values = [lookalike, -86_399, 1_577_923_201].map(seconds => {
    (written, count) = ("{Moment.from_seconds(seconds)}", "{seconds}")
    if is_old { (count, written) } else { (written, count) }
  })

  expect shape.verdict(values) == if is_old { :maybe } else { :yes }
}

test "whole numbers that became dates mean maybe" (
  days: List<u16>,
  count: Count,
  layout: Layout,
  shape: Shape,
) {
  // The first is the 25th of a month, which shows the order.
  values = Set.of([24] + days.first_items(6).map(day => Int(day) - 25_569)).map(day => {
    date = time.Date.from_day_number(day)
    written = match layout {
      :year_first => "{date.year}-{date.month}-{date.day}"
      :day_first => "{date.day}/{date.month}/{date.year}"
      :month_first => "{date.month}/{date.day}/{date.year}"
    }

    (count.write(date), written)
  })

  expect shape.verdict(values) == :maybe
}

test "one date that became any other means no" (others: Whens, wrong: When, shape: Shape) {
  var values = whens(others).map(when => (Style {}.write(when), Style {}.write(when)))
  values[0].1 = Style { detail: :minutes }.write(When { ..wrong, minute: 30 })
  shape.expect_no(values)
}

test "a year that comes first and lost its century means no" (
  others: Whens,
  is_one_century: Bool,
  detail: Detail,
  shape: Shape,
) {
  separator = sim.one_of(["-", "/", ""])
  shape.expect_no(whens(others).map(when => {
    dated = Style { detail }.write(when).replace("-", separator)
    text = if is_one_century { "19{dated[2..]}" } else { dated }
    (copy text, copy text[2..])
  }))
}
