// Guesses what stands between the parts of a merge or a split.
import unicode
import ./cells
import ./text_edits

// A row of a merge or a split, whichever side its parts are on.
pub data Example { parts: List<Str>, whole: Str }

const most_chars = 3
const most_tried = 3

// Returns the separators that follow the parts in their wholes, the commonest first. Then come a
// space, and whatever else the wholes have if no part shows one, as when all were rewritten.
pub fn propose(examples: [Example]) -> List<Text> {
  shown = commonest(examples.flat_map(example => gaps(example)))
  others = if shown.is_empty() {
    commonest(
      examples.flat_map(
        example => unicode.split_where(example.whole, is_in_word).map(run => copy run)
      )
    )
  } else {
    []
  }

  Set.of(shown + [" "] + others).keys()
}

fn commonest(runs: [Text]) -> List<Text> {
  var counts = Map<Text, Int>()
  for run in runs {
    if 1 <= run.char_count() <= most_chars { counts.increment(run) }
  }

  counts.keys().sorted_by(run => -counts[run]).first_items(most_tried)
}

// Returns what follows each part but the last, up to the next part or word.
fn gaps(example: Example) -> List<Text> {
  parts = example.parts.filter(part => not cells.is_null(part)).map(part => folded(part))
  whole = folded(example.whole)
  var rest: Str = whole, found = List<Text>()
  for at in 1..parts.size {
    rest = text_after(parts[at - 1], rest) else continue
    found.push(leading_run(rest).trim_suffix(leading_run(parts[at])))
  }

  found
}

fn text_after(part: Str, whole: Str) -> Str? {
  from whole

  whole.cut_text(part).1 else whole.cut_text(part.trim()).1
}

fn leading_run(text: Str) -> Str { unicode.split_prefix_where(text, c => not is_in_word(c)).0 }

fn is_in_word(c: Char) -> Bool { unicode.is_letter(c) or unicode.is_digit(c) }

fn folded(value: Str) -> Text { text_edits.apply_all([:strip_accents, :upper], value) }
