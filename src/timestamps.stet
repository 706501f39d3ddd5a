// Recognizes a date and a time that make up a timestamp, though they may not spell it.
import ./dates { Notation, nanos_per_second }
import ./separators { Example }

pub fn is_time(value: Str) -> Bool { dates.read("2000-01-01 {value}", :day_first) is not none }

// Each example's parts are a date and a time. Returns whether over a third of them are as far from
// their wholes as each other, which allows for a change of zone.
pub fn keep_step(examples: [Example]) -> Bool {
  joined = examples.map(example => example.parts.join(" "))
  starts = [Notation.day_first, :month_first].map(order => joined.map(text => minute(text, order)))
  Notation.all.any(notation => {
    ends = examples.map(example => minute(example.whole, notation))
    starts.any(minutes => has_usual_gap(minutes, ends))
  })
}

fn has_usual_gap(starts: [i128?], ends: [i128?]) -> Bool {
  var counts = Map<i128, Int>()
  for at in 0..starts.size {
    if starts[at] is some(start) and ends[at] is some(end) { counts.increment(end - start) }
  }

  counts.any((_, rows) => rows * 3 > starts.size)
}

// One side may have dropped its seconds.
fn minute(text: Str, notation: Notation) -> i128? {
  stamp = try dates.read(text, notation)
  (try stamp.instant()).floor_div(60 * nanos_per_second)
}
