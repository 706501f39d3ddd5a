// The ways that a migration changes text, and how to guess them from one changed value.
import unicode
import ./dates
import ./windows_1252
import ./wording { quote }

pub type Edit =
  | trim
  | squeeze_spaces
  | strip_accents
  | mask_non_ascii(Char)
  | drop_non_ascii
  | garble
  | drop_punctuation
  | drop_leading_zeros
  | drop_century
  | upper
  | lower
  | capitalize
  | cut_chars(Size)
  | cut_bytes(Size)
  | pad_zeros(Size)
  | remove_ends(Ends)
  | add_ends(Ends)

pub data Ends { prefix: Text = "", suffix: Text = "" }

// Edits are made in the order of their stages, and a chain has at most one from each.
pub table Edit.stage(self) -> Int {
  :trim or :squeeze_spaces                       => 0
  :strip_accents or :mask_non_ascii(_) or :drop_non_ascii or :garble => 1
  :drop_punctuation                              => 2
  :upper or :lower or :capitalize                => 3
  :remove_ends(_) or :drop_century               => 4
  :drop_leading_zeros or :pad_zeros(_)           => 5
  :cut_chars(_) or :cut_bytes(_) or :add_ends(_) => 6
}

pub fn Edit.apply(self, value: Str) -> Text {
  match self {
    :trim => unicode.trim(value)
    :squeeze_spaces => unicode.words(value).join(" ")
    :strip_accents => unicode.nfc(keep(unicode.nfd(value), c => c is not '\u{300}'..='\u{36f}'))
    :mask_non_ascii(mask) => map_chars(value, c => if Int(c) < 128 { c } else { mask })
    :drop_non_ascii => keep(value, c => Int(c) < 128)
    :garble => windows_1252.decode(value)
    :drop_punctuation => without_punctuation(value)
    :drop_leading_zeros => without_leading_zeros(value)
    :drop_century => without_century(value)
    :upper => unicode.upper(value)
    :lower => unicode.lower(value)
    :capitalize => capitalize(value)
    :cut_chars(width) => value.first_chars(width)
    :cut_bytes(width) => value.first_bytes(width)
    :pad_zeros(width) => value.pad_start(width, '0')
    :remove_ends(ends) => value.trim_prefix(ends.prefix).trim_suffix(ends.suffix)
    :add_ends(ends) => "{ends.prefix}{value}{ends.suffix}"
  }
}

pub fn apply_all(chain: [Edit], value: Str) -> Text {
  var edited = copy value
  for step in chain { edited = step.apply(edited) }
  edited
}

pub fn without_punctuation(value: Str) -> Text {
  keep(value, c => not c.is_space() and not unicode.is_punctuation_or_symbol(c))
}

pub fn without_leading_zeros(value: Str) -> Str {
  var rest = value
  while rest.strip_prefix("0") is some(shorter) and shorter.get(0) is some('0'..='9') {
    rest = shorter
  }

  rest
}

// No date rule can find this, since 65-01-22 is read with its year last.
fn without_century(value: Str) -> Str {
  starts_with_year = value.first_bytes(4).parse_digits(10) is not none
    and dates.read(value, :day_first)?.is_real() == true
  if starts_with_year { value[2..] } else { value }
}

fn keep(value: Str, is_kept: fn(Char) -> Bool) -> Text {
  var kept = ""
  for c in value.chars {
    if is_kept(c) { kept.push_char(c) }
  }

  kept
}

fn map_chars(value: Str, change: fn(Char) -> Char) -> Text {
  var changed = ""
  for c in value.chars { changed.push_char(change(c)) }
  changed
}

fn capitalize(value: Str) -> Text {
  var is_in_word = false
  map_chars(value, c => {
    if replace(edit is_in_word, unicode.is_letter(c)) {
      unicode.lower_char(c)
    } else {
      unicode.title_char(c)
    }
  })
}

pub fn Edit.describe(self) -> Text {
  match self {
    :trim => "trimmed"
    :squeeze_spaces => "trimmed, with runs of spaces squeezed"
    :strip_accents => "accents stripped"
    :mask_non_ascii(mask) => "non-ASCII characters replaced by \"{mask}\""
    :drop_non_ascii => "non-ASCII characters dropped"
    :garble => "garbled by reading UTF-8 as Windows-1252"
    :drop_punctuation => "spaces and punctuation dropped"
    :drop_leading_zeros => "leading zeros dropped"
    :drop_century => "century dropped"
    :upper => "upper-cased"
    :lower => "lower-cased"
    :capitalize => "each word capitalized"
    :cut_chars(width) => "truncated to {width.with_noun("character")}"
    :cut_bytes(width) => "truncated to {width.with_noun("byte")}"
    :pad_zeros(width) => "padded with zeros to a width of {width}"
    :remove_ends(ends) => ends.describe("removed")
    :add_ends(ends) => ends.describe("added")
  }
}

fn Ends.describe(self, verb: Str) -> Text {
  var phrases = List<Text>()
  if @prefix != "" { phrases.push("prefix {quote(@prefix)} {verb}") }
  if @suffix != "" { phrases.push("suffix {quote(@suffix)} {verb}") }
  phrases.join(", ")
}

// What happened to a row that this edit changed, if that's damage whatever was intended.
pub table Edit.damage(self) -> Str? {
  :strip_accents                        => "lost accents"
  :mask_non_ascii(_) or :drop_non_ascii => "lost non-ASCII characters"
  :garble                               => "got garbled characters"
  :drop_leading_zeros                   => "lost leading zeros"
  :drop_century                         => "lost the century"
  :cut_chars(_) or :cut_bytes(_)        => "lost the end of the text"
  :trim or :squeeze_spaces or :drop_punctuation or :upper or :lower or :capitalize => none
  :pad_zeros(_) or :remove_ends(_) or :add_ends(_) => none
}

const fixed_edits: List<Edit> = [
  :trim,
  :squeeze_spaces,
  :strip_accents,
  :mask_non_ascii('?'),
  :mask_non_ascii('\u{fffd}'),
  :drop_non_ascii,
  :garble,
  :drop_punctuation,
  :upper,
  :lower,
  :capitalize,
  :drop_century,
  :drop_leading_zeros,
]

// Anything shorter, such as "F" for "Female", is likelier a code than a truncated value.
const least_cut_width = 4

// Returns chains of edits that turn `before` into `after`, the shortest first.
pub fn propose(before: Str, after: Str) -> List<List<Edit>> {
  var reached: List<(List<Edit>, Text)> = [([], before)]
  for step in fixed_edits {
    for at in 0..reached.size {
      (chain, value) = reached[at]
      if chain.last() is some(last) and last.stage() == step.stage() { continue }
      edited = step.apply(value)
      if edited != value { reached.push((chain + [step], edited)) }
    }
  }

  var chains = List<List<Edit>>()
  for (chain, value) in reached {
    if value == after {
      chains.push(chain)
      continue
    }

    for ending in endings(value, after) {
      is_in_order = chain.all(step => step.stage() < ending[0].stage())
      if is_in_order and apply_all(ending, value) == after { chains.push(chain + ending) }
    }
  }

  chains.sorted_by(chain => chain.size)
}

// Guesses the edits that take a width or an affix from the example.
fn endings(before: Str, after: Str) -> List<List<Edit>> {
  var guesses = List<List<Edit>>()
  if before.is_empty() or after.is_empty() { return guesses }
  if before.starts_with(after) and after.char_count() >= least_cut_width {
    guesses.push([:cut_chars(after.char_count())])
    guesses.push([:cut_bytes(after.size)])
  }

  // Zeros at the end of a prefix may be padding, as in CUST-0042.
  if ends_around(before, after) is some(added) {
    guesses.push([:add_ends(added)])
    bare = added.without_padding()
    padding = Edit.pad_zeros(before.size + added.prefix.size - bare.prefix.size)
    if bare != added {
      guesses.push(if bare == Ends {} { [padding] } else { [padding, :add_ends(bare)] })
    }
  }

  if ends_around(after, before) is some(removed) {
    guesses.push([:remove_ends(removed)])
    bare = removed.without_padding()
    if bare != removed and bare != Ends {} {
      guesses.push([:remove_ends(bare), :drop_leading_zeros])
    }
  }

  guesses
}

fn Ends.without_padding(self) -> Ends {
  Ends { prefix: @prefix.trim_end_chars("0"), suffix: @suffix }
}

fn ends_around(middle: Str, whole: Str) -> Ends? {
  if whole.strip_suffix(middle) is some(prefix) { return Ends { prefix } }
  (prefix, suffix) = whole.cut_text(middle)
  Ends { prefix, suffix: try suffix }
}

// Returns the chain with this edit in place of any other from the same stage.
pub fn with_edit(chain: [Edit], step: Edit) -> List<Edit> {
  (chain.filter(other => other.stage() != step.stage()) + [step]).sorted_by(other => other.stage())
}

// Returns a chain that keeps the prefix that this one removes, and another that keeps the suffix.
pub fn without_each_removal(chain: [Edit]) -> List<List<Edit>> {
  some(:remove_ends(ends)) = chain.first_where(step => step is :remove_ends(_)) else return []
  [Ends { suffix: ends.suffix }, Ends { prefix: ends.prefix }]
    .filter(fewer => fewer != ends)
    .map(fewer => with_edit(chain, :remove_ends(fewer)))
}
