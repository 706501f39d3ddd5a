// Searches for merges and splits, once the columns have been matched one to one.
import parallel
import ./attempts { Attempt }
import ./changes
import ./links { Link }
import ./matching { Match }
import ./orders
import ./pairing { RowPair }
import ./separators { Example }
import ./tables { Tables }
import ./timestamps

type Kind = merge | split

// A column that may be a part, with a sample of the rows where it has a value.
data Candidate {
  column: Size,
  rows: List<RowPair>,
  is_spare: Bool,  // It would otherwise be lost, or only in the new export.
  has_dates: Bool,
  has_times: Bool,
}

data Search { tables: read Tables, kind: Kind, loose: [Link] }

// Returns merges and splits that share no column. They take none from the `settled` links, but may
// break up the `loose` ones.
pub fn find(tables: Tables, settled: [Link], loose: [Link]) -> List<Match> {
  claim every found in result { found.columns.part_count() > 1 }

  confirmed = Kind.all.flat_map(kind => Search { tables, kind, loose }.run(settled))
  var found = List<Match>()
  for attempt in confirmed.sorted_by(attempt => rank(attempt)) {
    if attempt.columns.part_count() < 2 { panic("a merge or a split has several parts") }
    if not found.any(earlier => earlier.columns.overlaps(attempt.columns)) {
      found.push(Match { columns: attempt.columns, basis: :contents, rules: attempt.rules })
    }
  }

  found
}

fn rank(attempt: Attempt) -> (Int, Int, Int) {
  (-attempt.columns.part_count(), -attempt.explained, -attempt.unchanged)
}

// Returns the best parts for each whole that has any.
fn Search.run(self, settled: [Link]) -> List<Attempt> {
  free = Link {
    before: others(@tables.before.export.columns.size, settled.flat_map(link => link.before)),
    after: others(@tables.after.export.columns.size, settled.flat_map(link => link.after)),
  }

  if not @parts_of(free).any(column => @is_spare(column)) { return [] }
  candidates = parallel.map(@parts_of(free), column => @candidate(column))
  parallel.map(@wholes_of(free), whole => @best_for(whole, candidates)).filter_map(best => best)
}

fn others(count: Size, taken: [Size]) -> List<Size> {
  List.filled_by(count, at => Size(at)).filter(at => not taken.has(at))
}

fn Search.is_spare(self, column: Size) -> Bool {
  not @loose.any(link => @parts_of(link).has(column))
}

fn Search.candidate(self, column: Size) -> Candidate {
  (side, rows) = match @kind {
    :merge => (@tables.before, attempts.sample(@tables.old_rows_with_values(column)))
    :split => (@tables.after, attempts.sample(@tables.new_rows_with_values(column)))
  }

  values = side.export.columns[column].values
  Candidate {
    column,
    rows,
    is_spare: @is_spare(column),
    has_dates: side.profiles[column].order is not :no_dates,
    has_times: changes.spread(values.size, rows.size).any(at => timestamps.is_time(values[at])),
  }
}

// The proposals are tried on a sample first, since most columns aren't the whole of any.
fn Search.best_for(self, whole: Size, all: [Candidate]) -> Attempt? {
  (spellers, stamps) = (@likeliest(whole, all), @dates_and_times(whole, all))
  var rows = Set<RowPair>()
  for candidate in all {
    if spellers.has(candidate) or stamps.any(link => @parts_of(link).has(candidate.column)) {
      rows.extend(candidate.rows)
    }
  }

  for link in @spellings(whole, spellers, rows.keys()) + stamps {
    if not attempts.is_promising(@tables, link, rows.keys()) { continue }
    best = attempts.best_link(@tables, link, telling => {
      rivals = @spellings(whole, spellers, telling) + stamps
      rivals.filter(rival => rival.part_count() == link.part_count())
    })

    if attempts.is_confirmed(@tables, best) and not @has_better_counterpart(best) { return best }
  }

  none
}

const most_candidates = 12

// Returns the candidates that spell most of the whole, in the order of their columns.
fn Search.likeliest(self, whole: Size, all: [Candidate]) -> List<Candidate> {
  all
    .filter_map(candidate => {
      (try orders.presence(@examples([candidate.column], whole, candidate.rows)), copy candidate)
    })
    .sorted_by(((presence, _)) => -presence)
    .first_items(most_candidates)
    .map(((_, candidate)) => copy candidate)
    .sorted_by(candidate => candidate.column)
}

// Returns the likeliest ways for the candidates to spell the whole, the longest first.
fn Search.spellings(self, whole: Size, candidates: [Candidate], rows: [RowPair]) -> List<Link> {
  if not candidates.any(candidate => candidate.is_spare) { return [] }
  examples = @examples(candidates.map(candidate => candidate.column), whole, rows)
  orders.propose(examples, candidates.size)
    .filter(order => order.any(at => candidates[at].is_spare))
    .map(order => @link(order.map(at => candidates[at].column), whole))
}

// A date and a time needn't spell their whole, since all three can be written in many ways.
fn Search.dates_and_times(self, whole: Size, all: [Candidate]) -> List<Link> {
  var found = List<Link>()
  for time in all {
    if not time.has_times { continue }
    for day in all {
      parts = [day.column, time.column]
      if day.has_dates
          and day.column != time.column
          and (day.is_spare or time.is_spare)
          and timestamps.keep_step(@examples(parts, whole, time.rows)) {
        found.push(@link(parts, whole))
      }
    }
  }

  found
}

// Whether the whole is already matched with a column that's no part, and that explains more rows.
fn Search.has_better_counterpart(self, attempt: Attempt) -> Bool {
  @loose.any(pair => {
    @wholes_of(pair) == @wholes_of(attempt.columns)
      and not @parts_of(attempt.columns).has(@parts_of(pair)[0])
      and attempts.try_link(@tables, pair).explained > attempt.explained
  })
}

// The rest of the search is the same for both kinds. These say which export holds the parts.
fn Search.parts_of(self, link: Link) -> [Size] {
  from link

  if @kind is :merge { link.before } else { link.after }
}

fn Search.wholes_of(self, link: Link) -> [Size] {
  from link

  if @kind is :merge { link.after } else { link.before }
}

fn Search.link(self, parts: [Size], whole: Size) -> Link {
  match @kind {
    :merge => Link { before: parts, after: [whole] }
    :split => Link { before: [whole], after: parts }
  }
}

fn Search.examples(self, parts: [Size], whole: Size, rows: [RowPair]) -> List<Example> {
  from self

  link = @link(parts, whole)
  rows.map(pair => {
    row = link.parts(@tables.before.export, @tables.after.export, pair)
    match @kind {
      :merge => Example { parts: row.before, whole: row.after[0] }
      :split => Example { parts: row.after, whole: row.before[0] }
    }
  })
}
