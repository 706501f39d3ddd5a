import ./fixtures
import ./pairing { RowPair }

fn form_for(old_keys: [Str], new_keys: [Str]) -> Form {
  before = fixtures.export("id,x", old_keys.size, at => "{old_keys[at]},x")
  after = fixtures.export("id,x", new_keys.size, at => "{new_keys[at]},x")
  best_part(Side(before), Side(after), ColumnPair { before: 0, after: 0 }).form
}

test "a key's spelling is ignored only as far as it has to be" {
  expect form_for(["a", "A"], ["A", "a"]) == :exact
  expect form_for(["007", " b", "9"], ["7", "B", "9.0"]) == :loose
  expect form_for(["25/12/2020", "01/02/2021"], ["2020-12-25", "2021-02-01"]) == :date
  expect form_for(["ab-cd", "é-f"], ["ABCD", "EF"]) == :alphanumeric
  expect form_for(["1", "2"], ["CUST-001", "CUST-002"]) == :digits
}

test "one stray key doesn't loosen the rest" {
  expect form_for(["A-1", "A-2", "A-3"], ["B-1", "A-2", "A-3"]) == :exact
}

test "two old keys that became one are seen as the same key" {
  expect form_for(["007", "7", "8"], ["7", "8"]) == :loose
}

test "the parts of a key don't run together, and a null is no key" {
  before = fixtures.export("a,b", 4, at => ["1,23", "5,", ",5", "NULL,"][at])
  after = fixtures.export("a,b", 3, at => ["12,3", ",5", "NULL,"][at])
  key = List.filled_by(2, at => KeyPart {
    columns: ColumnPair { before: at, after: at },
    form: :exact,
  })

  expect pair(Side(before), Side(after), key).pairs == [RowPair { before: 2, after: 1 }]
}
