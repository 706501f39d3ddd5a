// Recognizes a date and a time that make up a timestamp, though they may not spell it.
import ./dates { Notation, nanos_per_second }
import ./separators { Example }

pub fn is_time(value: Str) -> Bool { dates.read("2000-01-01 {value}", :day_first) is not none }

// Each example's parts are a date and a time. Returns whether over a third of them are as far from
// their wholes as each other, which allows for a change of zone.
pub fn keep_step(examples: [Example]) -> Bool {
  [Notation.day_first, :month_first].any(order => {
    Notation.all.any(notation => {
      var counts = Map<i128, Int>()
      for example in examples {
        joined = minute(example.parts.join(" "), order) else continue
        whole = minute(example.whole, notation) else continue
        counts.increment(whole - joined)
      }

      counts.any((_, rows) => rows * 3 > examples.size)
    })
  })
}

// One side may have dropped its seconds.
fn minute(text: Str, notation: Notation) -> i128? {
  stamp = try dates.read(text, notation)
  (try stamp.instant()).floor_div(60 * nanos_per_second)
}
