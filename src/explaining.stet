// Searches for the rules that best explain a pair of columns. It works from samples and may miss a
// rule, but it can't misreport one, since audits.stet does the counting.
import ./amounts { Reader }
import ./cells { Cell }
import ./changes { Change, row_count }
import ./conversions { Exclusion }
import ./date_rules { DateRule, Reading }
import ./number_rules { NumberRule }
import ./numbers
import ./profiles { Profile }
import ./recodings
import ./rules { Rule }
import ./text_edits

// The rules are in order of merit, and each fits some rows that the earlier ones don't.
pub data Explanation { rules: List<Rule>, explained: List<List<Change>> }

const sample_size = 96
const example_count = 12

type Search {
  before: Profile,
  after: Profile,
  old_totals: Map<Str, Int>,
  excluded: Exclusion = Exclusion {},
  readings: List<Reading> = [],  // The ways to read the two columns as dates.
  found: List<Rule> = [],
  settled: List<Change> = [],  // A sample of what those rules explain.
  is_restating: Bool = false,  // Whether only number rules are tried, in place of an edit.
}

pub fn explain(all: [Change], before: Profile, after: Profile) -> Explanation {
  // No story is told of a column that was left alone.
  claim if not all.is_empty() and changes.are_unchanged(all) { result.rules is [:unchanged] }

  revise(draft(all, before, after), all, before, after)
}

// This may still take amounts that missed a conversion for categories, until it's revised. That
// shows how well the two columns correspond.
pub fn draft(all: [Change], before: Profile, after: Profile) -> Explanation {
  claim if not all.is_empty() and changes.are_unchanged(all) { result.rules is [:unchanged] }

  find_rules(all, before, after, conversions.first_exclusion(all, Reader(before, after)))
}

// If the column's amounts were scaled, its recodings mustn't fit them. That takes another search,
// unless the draft explains every row without their doing so.
pub fn revise(
  take first: Explanation,
  all: [Change],
  before: Profile,
  after: Profile,
) -> Explanation {
  claim if (old first).rules is [:unchanged] { result.rules is [:unchanged] }

  if not before.is_amounts { return first }
  drafted = first.exclusion() else return first
  scope = conversions.find_scope(first.rules, all.map(change => change.cell), before, after)
  if scope is :nothing { return first }
  excluded = Exclusion { ..drafted, scope }
  if not first.is_complete_under(excluded, all) { return find_rules(all, before, after, excluded) }

  for edit rule in first.rules {
    if edit rule is :recoded(recoding) { recoding.excluded = excluded }
  }

  first
}

// Returns the exclusion that its recodings share, or none if it has no recoding.
fn Explanation.exclusion(self) -> Exclusion? {
  for rule in @rules {
    if rule is :recoded(recoding) { return recoding.excluded }
  }

  none
}

// Whether it would still explain every row, if its recodings had this wider scope of exclusion.
fn Explanation.is_complete_under(self, excluded: Exclusion, all: [Change]) -> Bool {
  @explained.sum(rows => rows.size) == all.size
    and List.filled_by(@rules.size, at => at).all(at => {
      @rules[at] is not :recoded(_)
        or not @explained[at].any(change => excluded.is_in_scope(change.cell))
    })
}

// Takes the best rule for the rows that are left, until none is credible.
fn find_rules(all: [Change], before: Profile, after: Profile, excluded: Exclusion) -> Explanation {
  claim if not all.is_empty() and changes.are_unchanged(all) { result.rules is [:unchanged] }

  old_totals = recodings.old_totals(all)
  readings = date_rules.readings(before.order, after.order, all)
  var search = Search { before, after, old_totals, excluded, readings }
  var remaining = copy all, explained = List<List<Change>>()
  while search.best_trial(remaining) is some(trial) {
    search.found.push(trial.rule)
    search.settled += changes.sample(trial.fitting, sample_size)
    explained.push(trial.fitting)
    remaining = trial.others
  }

  Explanation { rules: search.found, explained }
}

pub fn best_number_rule(all: [Change], before: Profile, after: Profile) -> Rule {
  Search { before, after, old_totals: Map(), is_restating: true }.best_formula(all).rule
}

// Returns the best rule that isn't a lookup table, even if a table would fit more rows.
pub fn best_formula(all: [Change], before: Profile, after: Profile) -> Rule {
  old_totals = recodings.old_totals(all)
  readings = date_rules.readings(before.order, after.order, all)
  Search { before, after, old_totals, readings }.best_formula(all).rule
}

// Returns the lookup table that would fit a column of numbers, if it converts some amounts with
// decimals and leaves others alone. It's never reported, but it can show that two columns
// correspond.
pub fn partial_conversion(all: [Change], before: Profile, after: Profile) -> Explanation? {
  reader = Reader(before, after)
  if not before.is_numeric
      or not all.any(
        change => change.rows > 1
          and change.cell.is_changed()
          and conversions.is_converted(change.cell, reader)
      ) {
    return none
  }

  if not all.any(change => conversions.is_unconverted(change.cell, reader)) { return none }
  trial = Trial(try recodings.propose_recoding(all, recodings.old_totals(all)), all)
  Explanation { rules: [trial.rule], explained: [trial.fitting] }
}

// A rule, and how it divides some changes.
data Trial { rule: Rule, fitting: List<Change>, others: List<Change> }

fn Trial.new(take rule: Rule, changes: [Change]) -> Trial {
  claim identical(result.rule, old rule)
  claim result.fitting.size + result.others.size == changes.size
  claim every change in result.others { changes.has(change) and not result.rule.fits(change.cell) }

  var trial = Trial { rule, fitting: [], others: [] }
  for change in changes {
    if trial.rule.fits(change.cell) {
      trial.fitting.push(change)
    } else {
      trial.others.push(change)
    }
  }

  trial
}

// Each entry of a lookup table costs half a row, so that a formula beats a table of its results.
fn Trial.score(self) -> Int {
  2 * row_count(@fitting) - if @rule is :recoded(recoding) { recoding.codes.size } else { 0 }
}

// Whether it's a damaging formula that most of the values bear out. A lookup table could fit more
// rows, but would hide the damage. It can't hide overwriting, which shows as a collapse.
fn Trial.shows_damage(self) -> Bool {
  @rule.damage() is not none
    and @rule is not :overwritten(_)
    and value_count(@fitting) > value_count(@others)
}

fn value_count(changes: [Change]) -> Int {
  changes.count(change => not cells.is_missing(change.cell.before))
}

// The best formula is found before a lookup table is considered. A table fits at the first try, and
// would otherwise beat a formula that only needed refining.
fn Search.best_trial(self, remaining: [Change]) -> Trial? {
  from remaining
  claim if remaining.is_empty() { result is none }
  claim if @found.is_empty() and not remaining.is_empty() and changes.are_unchanged(remaining) {
    result is some(trial) and trial.rule is :unchanged and trial.others.is_empty()
  }

  var best = @best_formula(remaining)
  if (@as_division(best) else @restated(best)) is some(rule) {
    best = Trial(:number(rule), remaining)
  }

  is_lone = best.rule is :unchanged and best.fitting.size < @least_evidence()
  if not best.others.is_empty()
      and not best.shows_damage()
      and recodings.propose_recoding(remaining, @old_totals, @excluded) is some(rule) {
    recoding = Trial(rule, remaining)
    if (is_lone or recoding.score() > best.score()) and @is_credible(recoding) { return recoding }
  }

  if is_lone { none } else { best }
}

// An edit can beat the number rule that it amounts to, by also fitting a "-" that became blank, or
// a 0.50 that became 050. This returns that rule, if it names a loss or fits the same changed rows.
fn Search.restated(self, edited: Trial) -> NumberRule? {
  mark = try @before.numeric_mark()
  :edited(chain) = edited.rule else return none
  if not chain.any(step => step is :drop_punctuation | :remove_ends(_)) { return none }

  amounts = edited.fitting.filter(change => numbers.read(change.cell.before, mark) is not none)
  best = Search { ..self, is_restating: true }.best_formula(amounts)
  :number(rule) = best.rule else return none
  if not best.others.is_empty() { return none }
  if rule.drops_sign or rule.operation is :drop_mark { return rule }
  is_alike = rule.operation is :multiply(_)
    and edited.fitting.all(change => rule.fits(change.cell) or not change.cell.is_changed())
    and not edited.others.any(change => rule.fits(change.cell))
  if is_alike { rule } else { none }
}

// Removing a suffix of zeros divides the numbers that have it, and fits the rest. This returns that
// division, if it missed an amount that can't be a category.
fn Search.as_division(self, edited: Trial) -> NumberRule? {
  :edited(chain) = edited.rule else return none
  if not @before.is_numeric or not chain.any(step => step is :remove_ends(_)) { return none }
  left = edited.fitting.filter(change => not change.cell.is_changed())
  if left.is_empty() { return none }

  changed = edited.fitting.filter(change => change.cell.is_changed())
  best = Search { ..self, is_restating: true }.best_formula(changed)
  :number(rule) = best.rule else return none
  :divide(divisor) = rule.operation else return none
  excluded = Exclusion { ..@excluded, scope: conversions.scope_of_division(divisor) }
  if best.others.is_empty() and left.any(change => excluded.covers(change.cell)) {
    rule
  } else {
    none
  }
}

const most_setbacks = 4

// Starts from "unchanged", and improves on the best rule so far by studying the rows it misses.
// Rows that tripped up an earlier rule stay in the sample, so that the same mistake isn't made
// again.
fn Search.best_formula(self, remaining: [Change]) -> Trial {
  from remaining
  claim if changes.are_unchanged(remaining) {
    result.rule is :unchanged and result.fitting.size == remaining.size and result.others.is_empty()
  }

  var best = Trial(:unchanged, remaining), hard_cases = List<Change>(), setbacks = 0
  var witnesses = List<Change>()  // A sample could miss the few values that confirm an affix.
  while not best.others.is_empty() and setbacks < most_setbacks {
    invariant if changes.are_unchanged(remaining) {
      best.rule is :unchanged and best.fitting.size == remaining.size and best.others.is_empty()
    }

    misses = changes.sample(best.others, sample_size)
    sample = misses + changes.sample(best.fitting, sample_size) + copy witnesses
    trials = @candidates(best.rule, misses, sample + copy hard_cases)
      .map(rule => Trial(rule, sample))
      .filter(trial => @is_credible(trial))
    favorite = trials.min_by(trial => (-trial.score(), complexity(trial.rule))) else break
    if favorite.score() <= Trial(copy best.rule, sample).score() { break }

    challenger = Trial(favorite.rule, remaining)
    if challenger.rule is :number(_) {
      hard_cases += changes.sample(challenger.others, sample_size)
    }

    if challenger.score() > best.score() {
      best = challenger
      witnesses = affix_witnesses(best.rule, sample).flat_map(found => copy found.first_items(2))
    } else {
      setbacks += 1
    }
  }

  best
}

fn Search.candidates(self, best: Rule, misses: [Change], sample: [Change]) -> List<Rule> {
  changed =
    misses.filter(change => change.cell.is_changed() and not cells.is_missing(change.cell.before))
  examples = changes.spread(changed.size, example_count).map(at => changed[at].cell)
  if @is_restating { return @number_candidates(examples, sample) }

  var candidates = recodings.propose_fillings(misses, @old_totals)
  for cell in examples {
    candidates.push_unique(:overwritten(cell.after))
    for chain in text_edits.propose(cell.before, cell.after) {
      candidates.push_unique(:edited(chain))
      if best is :edited(known) {
        var merged = copy known
        for step in chain { merged = text_edits.with_edit(merged, step) }
        candidates.push_unique(:edited(merged))
      }
    }
  }

  candidates += @number_candidates(examples, sample)
  for reading in @readings {
    for rule in date_rules.propose(examples, reading) { candidates.push(:date(rule)) }
  }

  candidates
}

fn Search.number_candidates(self, examples: [Cell], sample: [Change]) -> List<Rule> {
  old_mark = @before.mark else return []
  new_mark = @after.mark else old_mark
  all = sample.map(change => change.cell)
  var found = List<NumberRule>()
  if @before.is_numeric {
    found += number_rules.propose_losses(all, old_mark, new_mark)
  }

  if @after.mark is not none or @is_restating {
    base = NumberRule { old_mark, new_mark, reads_unmarked: @is_restating }
    found += number_rules.propose(examples, all, base)
  }

  if @before.is_numeric {
    found += number_rules.propose_unmarked(examples, old_mark, new_mark)
  }

  found.map(rule => :number(rule))
}

// One changed value can show how a column was treated. Once that's known, a lone exception is
// better listed as unexplained than given a story of its own.
fn Search.least_evidence(self) -> Int {
  if @found.all(rule => rule is :filled(_, _)) { 1 } else { 2 }
}

// Some rule with a free parameter fits any one row, so such a rule has to be confirmed by others.
fn Search.is_credible(self, trial: Trial) -> Bool {
  evidence = trial.fitting.filter(change => change.cell.is_changed())
  rows = row_count(evidence)
  missed = row_count(trial.others.filter(change => not cells.is_missing(change.cell.before)))

  // An edit that's being restated is already believed, so two values that recur can name its
  // factor.
  support = if @is_restating and evidence.size > 1 { rows } else { evidence.size }
  is_confirmed =
    support > (if @expects(trial.rule) { 1 } else { @least_evidence() }) and rows * 2 >= missed
  match trial.rule {
    :unchanged | :filled(_, _) => true
    :recoded(_) => rows * 2 >= missed
    :overwritten(by) => is_confirmed
      and (cells.is_missing(by) or rows >= missed * 9)
      and not @found.any(rule => rule is :overwritten(_))
    :edited(_) if affix_witnesses(trial.rule, evidence).any(found => found.size < 2) => false
    :number(rule) if not @shows_losses(rule, trial.fitting) => false
    else => if has_free_parameter(trial.rule) {
      is_confirmed
    } else {
      evidence.size >= @least_evidence()
    }
  }
}

// Whether it's the factor that the column is known to have, which a recoding only outnumbered.
// Two values will do for it, so long as no other amount can pass as a category.
fn Search.expects(self, rule: Rule) -> Bool {
  @excluded.scope is :amounts
    and rule.has_factor()
    and @found.all(other => other.is_about_particular_values())
}

// For each prefix or suffix that's removed, returns the changes that need it. The other rows fit
// whatever it is, so they confirm nothing.
fn affix_witnesses(rule: Rule, changes: [Change]) -> List<List<Change>> {
  from changes

  :edited(chain) = rule else return []
  var witnesses = List<List<Change>>()
  for rest in text_edits.without_each_removal(chain) {
    plainer = Rule.edited(rest)
    witnesses.push(
      changes.filter(change => rule.fits(change.cell) and not plainer.fits(change.cell))
    )
  }

  witnesses
}

// Nothing was lost if every number was scaled alike, even by -1. So it takes two factors to show a
// dropped mark, and a positive number that stayed so to show a dropped sign.
fn Search.shows_losses(self, rule: NumberRule, fitting: [Change]) -> Bool {
  if not rule.drops_sign and rule.operation is not :drop_mark { return true }
  witnesses = @settled.filter(change => rule.fits(change.cell)) + copy fitting
  if rule.operation is :drop_mark {
    Set.of(witnesses.filter_map(change => rule.growth(change.cell))).size > 1
  } else {
    witnesses.any(change => numbers.is_positive(change.cell.before, rule.old_mark))
  }
}

fn has_free_parameter(rule: Rule) -> Bool {
  match rule {
    :edited(chain) => chain.any(step => step is :remove_ends(_) | :add_ends(_))
    :number(number) => number.operation is not :keep | :drop_mark
    :date(date) => date.shift_nanos != 0
    :recoded(_) | :overwritten(_) => true
    :unchanged | :filled(_, _) => false
  }
}

// Breaks ties. Cents are better explained as a multiplication than as a dropped decimal point.
fn complexity(rule: Rule) -> Int {
  match rule {
    :unchanged => 0
    :filled(_, _) | :edited([:trim]) => 1
    :date(date) => 2
      + Int(date.swap is not :never_swapped)
      + Int(date.zone is not :kept)
      + Int(date.precision is not :full)
      + Int(date.shift_nanos != 0)
    :number(number) => 10
      + Int(number.operation is not :keep)
      + Int(number.rounding is not :exact)
      + 2 * Int(number.operation is :drop_mark)
    :edited(chain) => 20 + chain.size + 2 * Int(has_free_parameter(rule))
    :overwritten(_) => 30
    :recoded(_) => 40
  }
}
