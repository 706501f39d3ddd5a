// Draws columns of text, which was damaged or only changed case.
import sim
import ../samples { Letter, Word }
import ./shapes { Repeats, Shape }

type Words = List<Word> where it.size <= 6
type Width = Int where 4 <= it <= 8
type TextLoss = cut(Width) | cut_bytes(Width) | accents | masked | non_ascii | garbled | zeros

fn TextLoss.apply(self, initial: Str, word: [Letter]) -> Text {
  text = "{initial}{samples.spell(word)}"
  match self {
    :cut(width) => text.first_chars(width)
    // Under four characters would pass for a code.
    :cut_bytes(width) => text.first_bytes(width + 1)
    :accents => initial + word.map(letter => letter.bare).join("")
    :masked => text.replace("é", "?").replace("É", "?")
    :non_ascii => text.replace("é", "").replace("É", "")
    :garbled => initial + word.map(letter => letter.garbled).join("")
    :zeros => text.trim_start_chars("0")
  }
}

type Casing = kept | upper | lower

fn Casing.apply(self, text: Str) -> Text {
  match self {
    :kept => text
    :upper => text.upper_ascii().replace("é", "É").replace("ã", "Ã")
    :lower => text.lower_ascii().replace("É", "é").replace("Ã", "ã")
  }
}

// Each loss harms this word, whose initial is a zero and a digit.
const victim: List<Letter> = [:small, :accented, :capital, :small, :small, :seven, :small]

// The initial keeps the values distinct.
fn initial(at: Int) -> Text { "{if at % 2 == 0 { "0" } else { "" }}{at + 1}" }

test "text that was cut, garbled or lost its accents or zeros means no" (
  others: Words,
  loss: TextLoss,
  casing: Casing,
  shape: Shape,
) {
  words = [copy victim] + others.map(word => copy word[..])
  values = List.filled_by(words.size, at => {
    ("{initial(at)}{samples.spell(words[at])}", casing.apply(loss.apply(initial(at), words[at])))
  })

  shape.expect_no(values)
}

test "text that only changed case means maybe" (others: Words, casing: Casing, shape: Shape) {
  words = [copy victim] + others.map(word => copy word[..])
  olds = List.filled_by(words.size, at => "x{initial(at)}{samples.spell(words[at])}")
  expect shape.verdict(olds.map(text => (copy text, casing.apply(text))))
    == if casing is :kept { :yes } else { :maybe }
}

test "accents that became anything else mean no" (
  others: Words,
  stand_in: Word,
  casing: Casing,
  shape: Shape,
) {
  words = [copy victim] + others.map(word => copy word[..])
  shape.expect_no(List.filled_by(words.size, at => {
    text = "name{at}{samples.spell(words[at])}"
    (copy text, casing.apply(text.replace("é", "?{samples.spell(stand_in)}")))
  }))
}

test "a column that has no values left means no" (word: Word, repeats: Repeats, has_null: Bool) {
  var values: List<(Text, Text)> = [("*{samples.spell(word)}", sim.one_of(["", "NULL", "NaN"]))]
  if has_null { values.push(("null", "null")) }
  expect Shape { repeats, blanks: :absent }.verdict(values) == :no
}
