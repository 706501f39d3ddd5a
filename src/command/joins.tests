// The command's reports on merges and splits.
import server/scenarios
import ../fixtures
import ../main { expect_ending, expect_report, refusal, with_result }

test "three merged names are found, and are intact" with scenarios {
  before = """
    id,first,middle,last
    101,Ann,,Lee
    102,Bob,J,Ray
    103,Carla,Marie,Diaz
    104,Dmitri,NULL,Novak
    105,Eve,K,van Dyke
    106,Ann,,Okafor
    """
  after = """
    no,full_name
    106,Ann Okafor
    101,Ann Lee
    102,Bob J Ray
    103,Carla Marie Diaz
    104,Dmitri Novak
    105,Eve K van Dyke
    """
  ending = """
      first + middle + last → full_name: intact
        Merged with " "
        Best: unchanged (fits 6 rows, doesn't fit 0)

    Did the migration work? Yes. Every row was paired, and every value is intact.
    """
  expect_ending(before, after, "", 0, ending)
}

test "a merge is found in another order and case, beside a lost column" with scenarios {
  before = """
    id,first,last,fax
    101,Ann,Lee,
    102,Bob,Ray,555-0141
    103,Carla,Diaz,
    104,Dmitri,Novak,
    105,Eve,Patel,
    106,Fay,Okafor,
    """
  after = """
    no,name
    101,"LEE, ANN"
    102,"RAY, BOB"
    103,"DIAZ, CARLA"
    104,"NOVAK, DMITRI"
    105,"PATEL, EVE"
    106,"OKAFOR, FAY"
    """
  ending = """
      last + first → name: altered
        Merged with ", "
        Best: upper-cased (fits 6 rows, doesn't fit 0)
          6 rows changed, such as "Lee" + "Ann" → "LEE, ANN"
      fax: LOST, since no new column corresponds to it

    Did the migration work? No.
      Lost columns: fax
      Altered columns: last + first
    """
  expect_ending(before, after, "", 1, ending)
}

test "a merge is found with a wrong row, and its collapse is a loss" with scenarios {
  before = """
    id,first,last
    101,Mary Ann,Lee
    102,Bob,Ray
    103,Mary,Ann Lee
    104,Dmitri,Novak
    105,Eve,Patel
    106,Fay,Okafor
    """
  after = """
    no,name
    101,Mary Ann Lee
    102,Bob Ray
    103,Mary Ann Lee
    104,Dmitri Novak
    105,Gus Silva
    106,Fay Okafor
    """
  ending = """
      first + last → name: DAMAGED
        Merged with " "
        Best: unchanged (fits 5 rows, doesn't fit 1)
        Lost: 2 distinct old values collapsed into 1
          "Mary Ann" + "Lee", "Mary" + "Ann Lee" → "Mary Ann Lee"
        Unexplained: 1 row
          key "105" (old line 6; new line 6): "Eve" + "Patel" → "Gus Silva"

    Did the migration work? No.
      Damaged columns: first + last
    """
  expect_ending(before, after, "", 1, ending)
}

test "a merge of a date and a time may be written another way, named or not" with scenarios {
  before = """
    id,day,time
    101,15/03/2021,09:30:00
    102,02/11/2021,17:05:10
    103,28/02/2022,08:00:45
    104,15/03/2021,23:59:59
    """
  after = """
    no,placed_at
    101,2021-03-15T09:30:00
    102,2021-11-02T17:05:10
    103,2022-02-28T08:00:45
    104,2021-03-15T23:59:59
    """
  ending = """
      day + time → placed_at: intact
        Merged with " "
        Best: the same date, written differently (fits 4 rows, doesn't fit 0)
          4 rows changed, such as "15/03/2021" + "09:30:00" → "2021-03-15T09:30:00"

    Did the migration work? Yes. Every row was paired, and every value is intact.
    """
  expect_ending(before, after, each("--pair day+time=placed_at", ""), 0, ending)
}

test "a named merge that was truncated is damaged" with scenarios {
  before = """
    id,street,town
    101,4 Elm St,Reno
    102,118 Harbour Road,Portland
    103,9 Oak Ave,Waco
    104,27 Chestnut Lane,Springfield
    105,350 Lakeside Dr,Sacramento
    106,61 Mill Rd,Austin
    """
  after = """
    no,address
    101,"4 Elm St, Reno"
    102,"118 Harbour Road, Po"
    103,"9 Oak Ave, Waco"
    104,"27 Chestnut Lane, Sp"
    105,"350 Lakeside Dr, Sac"
    106,"61 Mill Rd, Austin"
    """
  ending = """
      street + town → address: DAMAGED
        Merged with ", "
        Best: truncated to 20 characters (fits 6 rows, doesn't fit 0)
          3 rows lost the end of the text
            key "102" (old line 3; new line 3): "118 Harbour Road" + "Portland" → "118 Harbour Road, Po"
            key "104" (old line 5; new line 5): "27 Chestnut Lane" + "Springfield" → "27 Chestnut Lane, Sp"
            key "105" (old line 6; new line 6): "350 Lakeside Dr" + "Sacramento" → "350 Lakeside Dr, Sac"

    Did the migration work? No.
      Damaged columns: street + town
    """
  expect_ending(before, after, "--pair street+town=address", 1, ending)
}

test "each debt that lost its sign in a merge is listed" with scenarios {
  before = """
    id,who,owes
    101,Ann,-12
    102,Bob,7
    103,Cy,48
    104,Di,-305
    105,Ed,61
    """
  after = """
    no,tag
    101,Ann12
    102,Bob7
    103,Cy48
    104,Di305
    105,Ed61
    """
  ending = """
      who + owes → tag: DAMAGED
        Merged with " "
        Best: spaces and punctuation dropped (fits 5 rows, doesn't fit 0)
          2 rows lost the sign
            key "101" (old line 2; new line 2): "Ann" + "-12" → "Ann12"
            key "104" (old line 5; new line 5): "Di" + "-305" → "Di305"

    Did the migration work? No.
      Damaged columns: who + owes
    """
  expect_ending(before, after, "", 1, ending)
}

test "debts that lost their sign in a merge are listed" with scenarios {
  before = "id,who,owes\n101,Ann,-12\n102,Bob,7\n103,Cy,48\n"
  ending = """
      who + owes → tag: DAMAGED
        Merged with " "
        Best: spaces and punctuation dropped (fits 3 rows, doesn't fit 0)
          1 row lost the sign
            key "101" (old line 2; new line 2): "Ann" + "-12" → "Ann12"

    Did the migration work? No.
      Damaged columns: who + owes
    """
  expect_ending(before, "no,tag\n101,Ann12\n102,Bob7\n103,Cy48\n", "", 1, ending)
}

test "an amount that missed the move to cents inside a merge gets a no" with scenarios {
  before =
    fixtures.csv_text("id,who,owes", 6, at => "k{at},{["Ann", "Bob", "Cy"][at % 3]},{at % 3 + 4}")
  (last, exit_code) = each<(Str, u8)>(("Cy 6", 1), ("Cy 600", 3))
  after = fixtures.csv_text("id,tag", 6, at => "k{at},{["Ann 400", "Bob 500", last][at % 3]}")
  expect_report(before, after, "--pair who+owes=tag", exit_code, [`Merged with " "`])
}

test "a split is found, and two Portlands aren't a collapse" with scenarios {
  before = """
    id,place
    101,"Austin, TX"
    102,"Portland, OR"
    103,"Portland, ME"
    104,"New York, NY"
    105,
    106,"Dallas, TX"
    """
  after = """
    no,state,city
    101,TX,Austin
    102,OR,Portland
    103,ME,Portland
    104,NY,New York
    105,,
    106,TX,Dallas
    """
  ending = """
      place → city + state: intact
        Split at ", "
        Best: unchanged (fits 6 rows, doesn't fit 0)

    Did the migration work? Yes. Every row was paired, and every value is intact.
    """
  expect_ending(before, after, "", 0, ending)
}

test "a split that could have been made another way is altered" with scenarios {
  before = """
    id,name
    101,Ann Lee
    102,Mary Jo Ray
    103,Carla Diaz
    104,Cher
    105,Eve Patel
    106,Fay Okafor
    """
  after = """
    no,given,family
    101,Ann,Lee
    102,Mary,Jo Ray
    103,Carla,Diaz
    104,,Cher
    105,Eve,Patel
    106,Fay,Okafor
    """
  ending = """
      name → given + family: altered
        Split at " "
        Best: unchanged (fits 6 rows, doesn't fit 0)
        Could have been split another way: 2 rows
          key "102" (old line 3; new line 3): "Mary Jo Ray" → "Mary" + "Jo Ray"
          key "104" (old line 5; new line 5): "Cher" → "" + "Cher"

    Did the migration work? Maybe. No loss was found, but check that this is what you intended.
      Altered columns: name
    """
  expect_ending(before, after, "", 3, ending)
}

test "doubtful rows follow the unexplained ones, and are cut short in the same way" with scenarios {
  before = fixtures.csv_text("id,name", 7, at => "{at},A{at} B C")
  after = fixtures.csv_text("no,x,y", 7, at => "{at},{if at == 1 { "Z" } else { "A{at}" }},B C")
  ending = """
      name → x + y: DAMAGED
        Split at " "
        Best: unchanged (fits 6 rows, doesn't fit 1)
        Unexplained: 1 row
          key "1" (old line 3; new line 3): "A1 B C" → "Z" + "B C"
        Could have been split another way: 7 rows
          key "0" (old line 2; new line 2): "A0 B C" → "A0" + "B C"
          key "1" (old line 3; new line 3): "A1 B C" → "Z" + "B C"
          key "2" (old line 4; new line 4): "A2 B C" → "A2" + "B C"
          key "3" (old line 5; new line 5): "A3 B C" → "A3" + "B C"
          key "4" (old line 6; new line 6): "A4 B C" → "A4" + "B C"
          and 2 more (--all lists them)

    Did the migration work? No.
      Damaged columns: name
    """
  expect_ending(before, after, "--pair name=x+y", 1, ending)
  expect_report(before, after, "--pair name=x+y --all", 1, [
    `key "6" (old line 8; new line 8): "A6 B C" → "A6" + "B C"`,
  ])
}

test "a column of the key can't be named as a part" with scenarios {
  options = "--key id=no --pair id+last=name"
  with_result("id,first,last\n101,Bob,Ray\n", "no,name\n101,Bob Ray\n", options, result => {
    expect result == refusal(`the column "id" is given two counterparts`)
  })
}

test "a named part isn't taken for the key" with scenarios {
  after = "id,name,tag\n1,Ann,1-Ann\n2,Bob,2-Bob\n3,Cy,3-Cy\n"
  before = "id,name,nick\n1,Ann,Ann\n2,Bob,Bob\n3,Cy,Cy\n"
  expect_report(before, after, "--pair id+nick=tag", 0, ["Key: name → name", `Merged with "-"`])
}
