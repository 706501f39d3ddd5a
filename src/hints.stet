// What the user has said on the command line, in place of what would be discovered.
import ./exports { Export }
import ./links { ColumnPair, Link, most_parts }
import ./wording { label, quote }

// A separator can't be named, so that of a merge or a split is still to be found.
pub data Hints { key: List<ColumnPair> = [], matches: List<Link> = [] }

pub data BadHint { reason: Text }

pub fn read(before: Export, after: Export, key: [Text], matches: [Text]) -> Hints {
  key_links = read_all(before, after, key, 1)
  hints = Hints {
    key: key_links.map(link => ColumnPair { before: link.before[0], after: link.after[0] }),
    matches: read_all(before, after, matches, most_parts),
  }

  named = Set.of(key_links + hints.matches).keys()
  refuse_repeats(before, named.flat_map(link => link.before))
  refuse_repeats(after, named.flat_map(link => link.after))
  hints
}

// Returns the old columns that --accept names. They're kept out of Hints, so that they can't sway
// the comparison.
pub fn read_intended(before: Export, headings: [Text]) -> List<Size> {
  headings.map(
    heading => Size(before.find_column(heading) else fail refusal("old", before, heading, 1))
  )
}

fn refuse_repeats(export: Export, columns: [Size]) {
  repeated = columns.first_where(at => columns.count(other => other == at) > 1) else return
  heading = export.columns[repeated].heading
  fail BadHint { reason: "the column {quote(heading)} is given two counterparts" }
}

fn read_all(before: Export, after: Export, options: [Text], most: Int) -> List<Link> {
  Set.of(options.map(option => read_link(before, after, option, most))).keys()
}

// Reads OLD=NEW, or one heading that both exports have. A heading may itself have an = in it. One
// side may have up to `most` parts.
fn read_link(before: Export, after: Export, option: Str, most: Int) -> Link {
  var sides: List<(Str, Str)> = [(option, option)]
  for at, byte in option.bytes {
    if byte == '=' { sides.push((option[..at], option[at + 1..])) }
  }

  readings = sides.filter_map(((olds, news)) => Link {
    before: try find_parts(before, olds, most),
    after: try find_parts(after, news, most),
  })

  link = readings.min_by(reading => reading.before.size + reading.after.size) else {
    (olds, news) = option.cut('=')
    if find_parts(before, olds, most) is none { fail refusal("old", before, olds, most) }
    fail refusal("new", after, news else olds, most)
  }

  if link.is_merge() and link.is_split() {
    fail BadHint { reason: "{quote(option)} has parts on both sides" }
  }

  link
}

// Reads headings with a + between them. One that has a + in it is tried whole first.
fn find_parts(export: Export, headings: Str, most: Int) -> List<Size>? {
  if export.find_column(headings) is some(only) { return [Size(only)] }
  if most == 1 { return none }
  for at, byte in reverse headings.bytes {
    if byte == '+'
        and export.find_column(headings[..at]) is some(first)
        and find_parts(export, headings[at + 1..], most - 1) is some(rest) {
      return [Size(first)] + rest
    }
  }

  none
}

fn refusal(side: Str, export: Export, headings: Str, most: Int) -> BadHint {
  parts: List<Str> = if most == 1 { [headings] } else { headings.split_text("+") }
  unknown = parts.first_where(part => export.find_column(part) is none)
    else return BadHint { reason: "{quote(headings)} has more than {most} parts" }

  known = export.columns.map(column => label(column.heading)).join(", ")
  BadHint { reason: "the {side} export has no column {quote(unknown)}. It has {known}" }
}
