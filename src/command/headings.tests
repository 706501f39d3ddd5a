// The command's reports on values that moved under another heading.
import server/scenarios
import ../fixtures
import ../main { expect_ending, expect_report }

test "the two columns of a key that changed places need a look" with scenarios {
  before = fixtures.csv_text("user_id,group_id", 12, at => "{at / 3},{100 + at % 3}")
  after = fixtures.csv_text("user_id,group_id", 12, at => "{100 + at % 3},{at / 3}")
  expect_report(before, after, "", 3, [
    "Columns whose heading now names another: user_id, group_id",
  ])
  expect_report(before, after, "--key user_id=group_id --key group_id=user_id", 0, [])
}

test "columns that changed places need a look, however alike their headings are" with scenarios {
  before = "id,Margin,Margin %\na,120,4\nb,350,9\nc,80,2\n"
  expect_report(before, "id,Margin,Margin %\na,4,120\nb,9,350\nc,2,80\n", "", 3, [
    "Columns whose heading now names another: Margin, Margin %",
  ])
}

// Checks the whole report on two columns of numbers, given their old headings, their new ones and
// what follows the key's lines.
fn expect_margins(before: Str, after: Str, is_swapped: Bool, exit_code: u8, ending: Str) {
  (first, second) = (["120", "340", "75", "910"], ["12.5", "8.1", "22.4", "5.9"])
  old_text = fixtures.csv_text("id,{before}", 4, at => "{101 + at},{first[at]},{second[at]}")
  new_text = fixtures.csv_text("no,{after}", 4, at => {
    if is_swapped {
      "{101 + at},{second[at]},{first[at]}"
    } else {
      "{101 + at},{first[at]},{second[at]}"
    }
  })

  expect_ending(old_text, new_text, "", exit_code, ending)
}

test "swapped columns need a look, though their headings changed case" with scenarios {
  (first, second) = each(("Margin", "Margin %"), ("Price ($)", "Price (€)"))
  ending = """
      {first} → {second.lower_ascii()}: intact
        Its old heading is now over a different column
        Best: unchanged (fits 4 rows, doesn't fit 0)
      {second} → {first.lower_ascii()}: intact
        Its old heading is now over a different column
        Best: unchanged (fits 4 rows, doesn't fit 0)

    Did the migration work? Maybe. No loss was found, but check that this is what you intended.
      Columns whose heading now names another: {first}, {second}
    """
  headings = "{first},{second}"
  expect_margins(headings, headings.lower_ascii(), true, 3, ending)
}

test "a heading hasn't moved to a column that matches its own old one better" with scenarios {
  ending = """
      Margin → margin: intact
        Best: unchanged (fits 4 rows, doesn't fit 0)
      Margin % → margin_pct: intact
        Best: unchanged (fits 4 rows, doesn't fit 0)

    Did the migration work? Yes. Every row was paired, and every value is intact.
    """
  expect_margins("Margin,Margin %", "margin,margin_pct", false, 0, ending)
}

test "columns that were swapped under such headings still need a look" with scenarios {
  ending = """
      Margin → margin_pct: intact
        Its old heading is now over a different column
        Best: unchanged (fits 4 rows, doesn't fit 0)
      Margin % → margin: intact
        Best: unchanged (fits 4 rows, doesn't fit 0)

    Did the migration work? Maybe. No loss was found, but check that this is what you intended.
      Columns whose heading now names another: Margin
    """
  expect_margins("Margin,Margin %", "margin,margin_pct", true, 3, ending)
}
