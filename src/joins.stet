// Searches for merges and splits, once the columns have been matched one to one.
import parallel
import ./attempts { Attempt, Tables }
import ./links { Link }
import ./matching { Match }
import ./orders
import ./pairing { RowPair }
import ./separators { Example }

type Kind = merge | split

// A column that may be a part, with a sample of the rows where it has a value.
data Candidate {
  column: Size,
  rows: List<RowPair>,
  is_spare: Bool,  // It would otherwise be lost, or only in the new export.
}

data Search { tables: read Tables, kind: Kind, loose: [Link] }

// Returns merges and splits that share no column. They take none from the `settled` links, but may
// break up the `loose` ones.
pub fn find(tables: Tables, settled: [Link], loose: [Link]) -> List<Match> {
  accepted = Kind.all.flat_map(kind => Search { tables, kind, loose }.run(settled))
  var found = List<Match>()
  for attempt in accepted.sorted_by(attempt => rank(attempt)) {
    if not found.any(earlier => earlier.columns.overlaps(attempt.columns)) {
      found.push(Match { columns: attempt.columns, basis: :contents, rules: attempt.rules })
    }
  }

  found
}

fn rank(attempt: Attempt) -> (Int, Int, Int) {
  (-attempt.columns.part_count(), -attempt.explained, -attempt.unchanged)
}

// Returns the best parts for each whole that has any.
fn Search.run(self, settled: [Link]) -> List<Attempt> {
  free = Link {
    before: others(@tables.before.export.columns.size, settled.flat_map(link => link.before)),
    after: others(@tables.after.export.columns.size, settled.flat_map(link => link.after)),
  }

  if not @parts_of(free).any(column => @is_spare(column)) { return [] }
  candidates = parallel.map(@parts_of(free), column => Candidate {
    column,
    rows: attempts.sample(@rows_with_values(column)),
    is_spare: @is_spare(column),
  })

  parallel.map(@wholes_of(free), whole => @best_for(whole, candidates)).filter_map(best => best)
}

fn others(count: Size, taken: [Size]) -> List<Size> {
  List.filled_by(count, at => Size(at)).filter(at => not taken.has(at))
}

fn Search.is_spare(self, column: Size) -> Bool {
  not @loose.any(link => @parts_of(link).has(column))
}

// The proposals are tried on a sample first, since most columns aren't the whole of any.
fn Search.best_for(self, whole: Size, all: [Candidate]) -> Attempt? {
  candidates = @likeliest(whole, all)
  if candidates.size < 2 or not candidates.any(candidate => candidate.is_spare) { return none }
  rows = Set.of(candidates.flat_map(candidate => candidate.rows)).keys()
  for link in @proposals(whole, candidates, rows) {
    if not @tables.is_promising(link, rows) { continue }
    best = @tables.best(link, telling => {
      @proposals(whole, candidates, telling)
        .filter(rival => rival.part_count() == link.part_count())
    })

    if @tables.accepts(best) and not @has_better_counterpart(best) { return best }
  }

  none
}

const most_candidates = 12

// Returns the candidates that spell most of the whole, in the order of their columns.
fn Search.likeliest(self, whole: Size, all: [Candidate]) -> List<Candidate> {
  all
    .filter_map(candidate => {
      (try orders.presence(@examples([candidate.column], whole, candidate.rows)), copy candidate)
    })
    .sorted_by(((presence, _)) => -presence)
    .first_items(most_candidates)
    .map(((_, candidate)) => copy candidate)
    .sorted_by(candidate => candidate.column)
}

fn Search.proposals(self, whole: Size, candidates: [Candidate], rows: [RowPair]) -> List<Link> {
  examples = @examples(candidates.map(candidate => candidate.column), whole, rows)
  orders.propose(examples, candidates.size)
    .filter(order => order.any(at => candidates[at].is_spare))
    .map(order => @link(order.map(at => candidates[at].column), whole))
}

// Whether the whole is already matched with a column that's no part, and that explains more rows.
fn Search.has_better_counterpart(self, attempt: Attempt) -> Bool {
  @loose.any(pair => {
    @wholes_of(pair) == @wholes_of(attempt.columns)
      and not @parts_of(attempt.columns).has(@parts_of(pair)[0])
      and @tables.attempt(pair).explained > attempt.explained
  })
}

// The rest of the search is the same for both kinds. These say which export holds the parts.
fn Search.parts_of(self, link: Link) -> [Size] {
  from link

  if @kind is :merge { link.before } else { link.after }
}

fn Search.wholes_of(self, link: Link) -> [Size] {
  from link

  if @kind is :merge { link.after } else { link.before }
}

fn Search.link(self, parts: [Size], whole: Size) -> Link {
  match @kind {
    :merge => Link { before: parts, after: [whole] }
    :split => Link { before: [whole], after: parts }
  }
}

fn Search.rows_with_values(self, part: Size) -> List<RowPair> {
  match @kind {
    :merge => @tables.old_rows_with_values(part)
    :split => @tables.new_rows_with_values(part)
  }
}

fn Search.examples(self, parts: [Size], whole: Size, rows: [RowPair]) -> List<Example> {
  from self

  link = @link(parts, whole)
  rows.map(pair => {
    row = link.parts(@tables.before.export, @tables.after.export, pair)
    match @kind {
      :merge => Example { parts: row.before, whole: row.after[0] }
      :split => Example { parts: row.after, whole: row.before[0] }
    }
  })
}
