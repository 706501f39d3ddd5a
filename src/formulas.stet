// Searches for the formula that best explains some rows: any rule but a recoding. It also judges
// whether the rows give enough evidence for a rule.
import ./cells { Cell }
import ./changes { Change, row_count }
import ./date_rules { Reading }
import ./number_rules { NumberRule }
import ./numbers
import ./profiles { Profile }
import ./recodings
import ./rules { Rule }
import ./text_edits

pub const sample_size = 96
const example_count = 12

// What's known of a pair of columns, and how they're to be searched.
pub data Search {
  before: Profile,
  after: Profile,
  old_totals: Map<Str, Int> = Map(),
  readings: List<Reading> = [],    // The ways to read the two columns as dates.
  found: List<Rule> = [],          // The rules that were already chosen.
  settled: List<Change> = [],      // A sample of what those rules explain.
  has_known_factor: Bool = false,  // Whether its amounts are known to have been scaled.

  // Only `best_number_rule` sets these.
  tries_only_numbers: Bool = false,
  reads_unmarked: Bool = false,  // Whether 050 is a number, and not a code, if it came from 0.50.
  counts_repeats: Bool = false,  // Whether a value is evidence once for each of its rows.
}

pub fn Search.new(all: [Change], before: Profile, after: Profile) -> Search {
  from all
  claim result.found.is_empty()

  readings = date_rules.readings(before.order, after.order, all)
  Search { before, after, old_totals: recodings.old_totals(all), readings }
}

// A rule, and how it divides some changes.
pub data Trial { rule: Rule, fitting: List<Change>, others: List<Change> }

pub fn Trial.new(take rule: Rule, changes: [Change]) -> Trial {
  claim identical(result.rule, old rule)
  claim result.fitting.size + result.others.size == changes.size
  claim every change in result.others { changes.has(change) and not result.rule.fits(change.cell) }

  var trial = Trial { rule, fitting: [], others: [] }
  for change in changes {
    if trial.rule.fits(change.cell) {
      trial.fitting.push(change)
    } else {
      trial.others.push(change)
    }
  }

  trial
}

// Each entry of a lookup table costs half a row, so that a formula beats a table of its results.
pub fn Trial.score(self) -> Int {
  2 * row_count(@fitting) - if @rule is :recoded(recoding) { recoding.codes.size } else { 0 }
}

// Whether it's a damaging formula that most of the values bear out. A lookup table could fit more
// rows, but would hide the damage. It can't hide overwriting, which shows as a collapse.
pub fn Trial.shows_damage(self) -> Bool {
  @rule.damage() is not none
    and @rule is not :overwritten(_)
    and value_count(@fitting) > value_count(@others)
}

fn value_count(changes: [Change]) -> Int {
  changes.count(change => not cells.is_missing(change.cell.before))
}

const most_setbacks = 4

// Starts from "unchanged", and improves on the best rule so far by studying the rows it misses.
// Rows that tripped up an earlier rule stay in the sample, so that the same mistake isn't made
// again.
pub fn Search.best_formula(self, remaining: [Change]) -> Trial {
  from remaining
  claim if changes.are_unchanged(remaining) {
    result.rule is :unchanged and result.fitting.size == remaining.size and result.others.is_empty()
  }

  var best = Trial(:unchanged, remaining), hard_cases = List<Change>(), setbacks = 0
  var witnesses = List<Change>()  // A sample could miss the few values that confirm an affix.
  while not best.others.is_empty() and setbacks < most_setbacks {
    invariant if changes.are_unchanged(remaining) {
      best.rule is :unchanged and best.fitting.size == remaining.size and best.others.is_empty()
    }

    misses = changes.sample(best.others, sample_size)
    sample = misses + changes.sample(best.fitting, sample_size) + copy witnesses
    trials = @candidates(best.rule, misses, sample + copy hard_cases)
      .map(rule => Trial(rule, sample))
      .filter(trial => @is_credible(trial))
    favorite = trials.min_by(trial => (-trial.score(), complexity(trial.rule))) else break
    if favorite.score() <= Trial(copy best.rule, sample).score() { break }

    challenger = Trial(favorite.rule, remaining)
    if challenger.rule is :number(_) {
      hard_cases += changes.sample(challenger.others, sample_size)
    }

    if challenger.score() > best.score() {
      best = challenger
      witnesses = affix_witnesses(best.rule, sample).flat_map(found => copy found.first_items(2))
    } else {
      setbacks += 1
    }
  }

  best
}

// Returns the number rule that best fits rows which are already believed to hold amounts. So a new
// value needn't look like a number, and two values that recur are enough to name a factor.
pub fn Search.best_number_rule(self, amounts: [Change]) -> Trial {
  from amounts

  Search {
    ..self,
    tries_only_numbers: true,
    reads_unmarked: true,
    counts_repeats: true,
  }.best_formula(amounts)
}

fn Search.candidates(self, best: Rule, misses: [Change], sample: [Change]) -> List<Rule> {
  changed =
    misses.filter(change => change.cell.is_changed() and not cells.is_missing(change.cell.before))
  examples = changes.spread(changed.size, example_count).map(at => changed[at].cell)
  if @tries_only_numbers { return @number_candidates(examples, sample) }

  var candidates = recodings.propose_fillings(misses, @old_totals)
  for cell in examples {
    candidates.push_unique(:overwritten(cell.after))
    for chain in text_edits.propose(cell.before, cell.after) {
      candidates.push_unique(:edited(chain))
      if best is :edited(known) {
        var merged = copy known
        for step in chain { merged = text_edits.with_edit(merged, step) }
        candidates.push_unique(:edited(merged))
      }
    }
  }

  candidates += @number_candidates(examples, sample)
  for reading in @readings {
    for rule in date_rules.propose(examples, reading) { candidates.push(:date(rule)) }
  }

  candidates
}

fn Search.number_candidates(self, examples: [Cell], sample: [Change]) -> List<Rule> {
  old_mark = @before.mark else return []
  new_mark = @after.mark else old_mark
  all = sample.map(change => change.cell)
  var found = List<NumberRule>()
  if @before.is_numeric {
    found += number_rules.propose_losses(all, old_mark, new_mark)
  }

  if @after.mark is not none or @reads_unmarked {
    base = NumberRule { old_mark, new_mark, reads_unmarked: @reads_unmarked }
    found += number_rules.propose(examples, all, base)
  }

  if @before.is_numeric {
    found += number_rules.propose_unmarked(examples, old_mark, new_mark)
  }

  found.map(rule => :number(rule))
}

// One changed value can show how a column was treated. Once that's known, a lone exception is
// better listed as unexplained than given a story of its own.
pub fn Search.least_evidence(self) -> Int {
  if @found.all(rule => rule is :filled(_, _)) { 1 } else { 2 }
}

// A rule with a free parameter takes one more. But two values will do for a factor that the column
// is known to have, and that rules about particular values only outnumbered.
fn Search.least_support(self, rule: Rule) -> Int {
  is_known = @has_known_factor
    and rule.has_factor()
    and @found.all(other => other.is_about_particular_values())
  if is_known { 2 } else { @least_evidence() + 1 }
}

// Some rule with a free parameter fits any one row, so such a rule has to be confirmed by others.
pub fn Search.is_credible(self, trial: Trial) -> Bool {
  evidence = trial.fitting.filter(change => change.cell.is_changed())
  rows = row_count(evidence)
  missed = row_count(trial.others.filter(change => not cells.is_missing(change.cell.before)))
  support = if @counts_repeats and evidence.size > 1 { rows } else { evidence.size }
  is_confirmed = support >= @least_support(trial.rule) and rows * 2 >= missed
  match trial.rule {
    :unchanged | :filled(_, _) => true
    :recoded(_) => rows * 2 >= missed
    :overwritten(by) => is_confirmed
      and (cells.is_missing(by) or rows >= missed * 9)
      and not @found.any(rule => rule is :overwritten(_))
    :edited(_) if affix_witnesses(trial.rule, evidence).any(found => found.size < 2) => false
    :number(rule) if not @shows_losses(rule, trial.fitting) => false
    else => if has_free_parameter(trial.rule) {
      is_confirmed
    } else {
      evidence.size >= @least_evidence()
    }
  }
}

// For each prefix or suffix that's removed, returns the changes that need it. The other rows fit
// whatever it is, so they confirm nothing.
fn affix_witnesses(rule: Rule, changes: [Change]) -> List<List<Change>> {
  from changes

  :edited(chain) = rule else return []
  var witnesses = List<List<Change>>()
  for rest in text_edits.without_each_removal(chain) {
    plainer = Rule.edited(rest)
    witnesses.push(
      changes.filter(change => rule.fits(change.cell) and not plainer.fits(change.cell))
    )
  }

  witnesses
}

// Nothing was lost if every number was scaled alike, even by -1. So it takes two factors to show a
// dropped mark, and a positive number that stayed so to show a dropped sign.
fn Search.shows_losses(self, rule: NumberRule, fitting: [Change]) -> Bool {
  if not rule.drops_sign and rule.operation is not :drop_mark { return true }
  witnesses = @settled.filter(change => rule.fits(change.cell)) + copy fitting
  if rule.operation is :drop_mark {
    Set.of(witnesses.filter_map(change => rule.growth(change.cell))).size > 1
  } else {
    witnesses.any(change => numbers.is_positive(change.cell.before, rule.old_mark))
  }
}

fn has_free_parameter(rule: Rule) -> Bool {
  match rule {
    :edited(chain) => chain.any(step => step is :remove_ends(_) | :add_ends(_))
    :number(number) => number.operation is not :keep | :drop_mark
    :date(date) => date.shift_nanos != 0
    :recoded(_) | :overwritten(_) => true
    :unchanged | :filled(_, _) => false
  }
}

// Breaks ties. Cents are better explained as a multiplication than as a dropped decimal point.
fn complexity(rule: Rule) -> Int {
  match rule {
    :unchanged => 0
    :filled(_, _) | :edited([:trim]) => 1
    :date(date) => 2
      + Int(date.swap is not :never_swapped)
      + Int(date.zone is not :kept)
      + Int(date.precision is not :full)
      + Int(date.shift_nanos != 0)
    :number(number) => 10
      + Int(number.operation is not :keep)
      + Int(number.rounding is not :exact)
      + 2 * Int(number.operation is :drop_mark)
    :edited(chain) => 20 + chain.size + 2 * Int(has_free_parameter(rule))
    :overwritten(_) => 30
    :recoded(_) => 40
  }
}
