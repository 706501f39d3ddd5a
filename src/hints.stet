// What the user has said on the command line, in place of what would be discovered.
import ./exports { Export }
import ./matching { ColumnPair }
import ./wording { label, quote }

pub data Hints { key: List<ColumnPair> = [], matches: List<ColumnPair> = [] }

pub data BadHint { reason: Text }

pub fn read(before: Export, after: Export, key: [Text], matches: [Text]) -> Hints {
  hints = Hints { key: read_all(before, after, key), matches: read_all(before, after, matches) }
  named = hints.key + hints.matches
  for first in named {
    second = named.first_where(other => other.clashes_with(first)) else continue
    shared = if first.before == second.before {
      before.columns[first.before].heading
    } else {
      after.columns[first.after].heading
    }

    fail BadHint { reason: "the column {quote(shared)} is given two counterparts" }
  }

  hints
}

fn read_all(before: Export, after: Export, options: [Text]) -> List<ColumnPair> {
  Set.of(options.map(option => read_pair(before, after, option))).keys()
}

// Reads OLD=NEW, or one heading that both exports have. A heading may itself have an = in it.
fn read_pair(before: Export, after: Export, option: Str) -> ColumnPair {
  if find_pair(before, after, option, option) is some(columns) { return columns }
  for at, byte in option.bytes {
    if byte == '=' and find_pair(before, after, option[..at], option[at + 1..]) is some(columns) {
      return columns
    }
  }

  (old_heading, new_heading) = option.cut('=')
  if before.find_column(old_heading) is none { fail unknown("old", before, old_heading) }
  fail unknown("new", after, new_heading else old_heading)
}

fn find_pair(before: Export, after: Export, old_heading: Str, new_heading: Str) -> ColumnPair? {
  ColumnPair {
    before: try before.find_column(old_heading),
    after: try after.find_column(new_heading),
  }
}

fn unknown(side: Str, export: Export, heading: Str) -> BadHint {
  headings = export.columns.map(column => label(column.heading)).join(", ")
  BadHint { reason: "the {side} export has no column {quote(heading)}. It has {headings}" }
}
