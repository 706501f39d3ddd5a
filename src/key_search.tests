import ./exports { Export }
import ./fixtures { scatter }

fn key_of(before: Export, after: Export) -> Text {
  key = find_key(Side(before), Side(after)) else return "none"
  key
    .map(
      part => "{before.columns[part.columns.before].heading}={after.columns[part.columns.after].heading}"
    )
    .join(" ")
}

// Visits each of 100 rows once, in another order.
fn shuffled(at: Int) -> Int { at * 37 % 100 }

test "the key is found under another heading, spelling and row order" {
  before = fixtures.export("town,Customer", 100, at => "t{at % 7},{at}")
  after =
    fixtures.export("account,place", 100, at => "C-{shuffled(at).zero_pad(4)},T{shuffled(at) % 7}")
  expect key_of(before, after) == "Customer=account"
}

test "ids that were dealt out afresh aren't the key" {
  before =
    fixtures.export("id,email,town", 100, at => "{at},u{scatter(at, 1, 1_000_000)}@x,t{at % 7}")
  after = fixtures.export(
    "id,mail,town",
    95,
    at => "{at},u{scatter(shuffled(at), 1, 1_000_000)}@x,t{shuffled(at) % 7}",
  )
  expect key_of(before, after) == "email=mail"
}

test "an id with duplicates isn't passed over for a column that happens to be unique" {
  export = fixtures.export("name,id", 3, at => ["Ann,1", "Bob,1", "Cy,2"][at])
  expect key_of(export, export) == "id=id"
}

test "the key is found when every row was loaded twice" {
  before = fixtures.export("id,town", 50, at => "{at},t{at % 7}")
  after = fixtures.export("id,town", 100, at => "{at / 2},t{at / 2 % 7}")
  expect key_of(before, after) == "id=id"
}

test "categories aren't a key, and nor are a few chance matches" {
  before = fixtures.export("town,size", 100, at => "t{at % 7},{scatter(at, 1, 2000)}")
  after = fixtures.export("town,size", 100, at => "t{scatter(at, 3, 7)},{scatter(at, 2, 2000)}")
  expect key_of(before, after) == "none"
}

test "a key may take two columns, or three" {
  line = each("order_id,line,price", "order,item,price")
  before = fixtures.export(line, 100, at => "{at / 4},{at % 4},{at}.5")
  after =
    fixtures.export("c,b,a", 100, at => "{shuffled(at)}.5,{shuffled(at) % 4},{shuffled(at) / 4}")
  expect key_of(before, after) == "{before.columns[0].heading}=a {before.columns[1].heading}=b"

  grid = fixtures.export(
    "shop,day,item,sold",
    100,
    at => "s{at % 4},d{at / 4 % 5},i{at / 20},{scatter(at, 1, 3)}",
  )
  expect key_of(grid, grid) == "shop=shop day=day item=item"
}

test "another column isn't added to an id to tell its duplicates apart" {
  export = fixtures.export("id,town", 100, at => "{at * 2 / 3},t{at % 7}")
  expect key_of(export, export) == "id=id"
}

test "a key that nothing backs is kept, if nothing contradicts it" {
  export = fixtures.export("a,b", 3, at => ["k0,2020", "k1,2020", "k2,1"][at])
  expect key_of(export, export) == "a=a"
}

test "a copy of the id that now comes first isn't taken for it" {
  before = fixtures.export("id,position,town", 100, at => "{at},{at},t{at % 7}")
  after = fixtures.export("position,id,town", 100, at => "{at},{at},t{at % 7}")
  expect key_of(before, after) == "id=id"
}

test "an id's exact copy is preferred to an earlier column that only has its digits" {
  before = fixtures.export("id,fee,name", 8, at => "{at},{at + 10},n{at}")
  after = fixtures.export("who,fee,id", 8, at => "n{at},{at},{at + 10}")
  expect key_of(before, after) == "id=fee"
}
