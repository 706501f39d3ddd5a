// The tests in this folder draw a column, migrate it, and check the answer. Each kind of damage has
// a harmless twin, so that the answer can't just be no to everything. This file has the shapes that
// such a column may take.
import ../comparisons { Verdict }
import ../fixtures

// Values that recur can be explained as recoded categories, whatever was done to them.
pub type Repeats = Int where 1 <= it <= 3

pub type Blanks = absent | kept | respelled

pub data Shape { repeats: Repeats, blanks: Blanks }

// No two values may collapse and the headings match, so the answer has to come from recognizing the
// damage.
pub fn Shape.verdict(self, take values: List<(Text, Text)>) -> Verdict {
  if @blanks is not :absent {
    values.push(("", if @blanks is :kept { "" } else { "NULL" }))
  }

  found = fixtures.compare_column(values, @repeats)
  expect found.dropped.is_empty()
  expect found.findings.all(finding => finding.audit.collapses.is_empty())
  found.verdict()
}

// One more value, which no formula fits, mustn't hide what happened to the rest.
pub fn Shape.expect_no(self, values: [(Text, Text)]) {
  expect @verdict(values) == :no
  if values.size > 1 { expect @verdict(copy values + [("unknown", "TBD")]) == :no }
}
