// Chooses the rules that best explain a pair of columns, from formulas and recodings. It works from
// samples and may miss a rule, but it can't misreport one, since audits.stet does the counting.
//
// It takes two steps. A draft is enough to tell whether the columns correspond. It also shows if
// their amounts were scaled, and is then revised so that no recoding hides one that wasn't.
import ./amounts { Reader }
import ./changes { Change }
import ./conversions { Exclusion }
import ./formulas { Search, Trial }
import ./profiles { Profile }
import ./recodings
import ./restatements
import ./rules { Rule }

// The rules are in order of merit, and each fits some rows that the earlier ones don't.
pub data Explanation { rules: List<Rule>, explained: List<List<Change>> }

pub fn explain(all: [Change], before: Profile, after: Profile) -> Explanation {
  // No story is told of a column that was left alone.
  claim if not all.is_empty() and changes.are_unchanged(all) { result.rules is [:unchanged] }

  revise(draft(all, before, after), all, before, after)
}

// This may still take amounts that missed a conversion for categories.
pub fn draft(all: [Change], before: Profile, after: Profile) -> Explanation {
  claim if not all.is_empty() and changes.are_unchanged(all) { result.rules is [:unchanged] }

  find_rules(all, before, after, conversions.first_exclusion(all, Reader(before, after)))
}

// If the column's amounts were scaled, its recodings mustn't fit them. That takes another search,
// unless the draft explains every row without their doing so.
pub fn revise(
  take first: Explanation,
  all: [Change],
  before: Profile,
  after: Profile,
) -> Explanation {
  claim if (old first).rules is [:unchanged] { result.rules is [:unchanged] }

  if not before.is_amounts { return first }
  drafted = first.exclusion() else return first
  scope = conversions.find_scope(first.rules, all.map(change => change.cell), before, after)
  if scope is :nothing { return first }
  excluded = Exclusion { ..drafted, scope }
  if not first.is_complete_under(excluded, all) { return find_rules(all, before, after, excluded) }

  for edit rule in first.rules {
    if edit rule is :recoded(recoding) { recoding.excluded = excluded }
  }

  first
}

// Returns the exclusion that its recodings share, or none if it has no recoding.
fn Explanation.exclusion(self) -> Exclusion? {
  for rule in @rules {
    if rule is :recoded(recoding) { return recoding.excluded }
  }

  none
}

// Whether it would still explain every row, if its recodings had this wider scope of exclusion.
fn Explanation.is_complete_under(self, excluded: Exclusion, all: [Change]) -> Bool {
  @explained.sum(rows => rows.size) == all.size
    and List.filled_by(@rules.size, at => at).all(at => {
      @rules[at] is not :recoded(_)
        or not @explained[at].any(change => excluded.is_in_scope(change.cell))
    })
}

// Takes the best rule for the rows that are left, until none is credible.
fn find_rules(all: [Change], before: Profile, after: Profile, excluded: Exclusion) -> Explanation {
  claim if not all.is_empty() and changes.are_unchanged(all) { result.rules is [:unchanged] }

  var search = Search(all, before, after)

  // With every amount excluded, none can pass as a category and hide that it missed the factor.
  search.has_known_factor = excluded.scope is :amounts
  var remaining = copy all, explained = List<List<Change>>()
  while best_trial(search, remaining, excluded) is some(trial) {
    search.found.push(trial.rule)
    search.settled += changes.sample(trial.fitting, formulas.sample_size)
    explained.push(trial.fitting)
    remaining = trial.others
  }

  Explanation { rules: search.found, explained }
}

// The best formula is found before a lookup table is considered. A table fits at the first try, and
// would otherwise beat a formula that only needed refining.
fn best_trial(search: Search, remaining: [Change], excluded: Exclusion) -> Trial? {
  from remaining
  claim if remaining.is_empty() { result is none }
  claim if search.found.is_empty()
      and not remaining.is_empty()
      and changes.are_unchanged(remaining) {
    result is some(trial) and trial.rule is :unchanged and trial.others.is_empty()
  }

  var best = search.best_formula(remaining)
  if restatements.find(search, best) is some(rule) { best = Trial(:number(rule), remaining) }

  is_lone = best.rule is :unchanged and best.fitting.size < search.least_evidence()
  if not best.others.is_empty()
      and not best.shows_damage()
      and recodings.propose_recoding(remaining, search.old_totals, excluded) is some(rule) {
    recoding = Trial(rule, remaining)
    if (is_lone or recoding.score() > best.score()) and search.is_credible(recoding) {
      return recoding
    }
  }

  if is_lone { none } else { best }
}

// Returns the best rule that isn't a lookup table, even if a table would fit more rows.
pub fn best_formula(all: [Change], before: Profile, after: Profile) -> Rule {
  Search(all, before, after).best_formula(all).rule
}

// Returns the lookup table that would fit a column of numbers, if it converts some amounts with
// decimals and leaves others alone. It's never reported, but it can show that two columns
// correspond.
pub fn partial_conversion(all: [Change], before: Profile, after: Profile) -> Explanation? {
  reader = Reader(before, after)
  if not before.is_numeric
      or not all.any(
        change => change.rows > 1
          and change.cell.is_changed()
          and conversions.is_converted(change.cell, reader)
      ) {
    return none
  }

  if not all.any(change => conversions.is_unconverted(change.cell, reader)) { return none }
  trial = Trial(try recodings.propose_recoding(all, recodings.old_totals(all)), all)
  Explanation { rules: [trial.rule], explained: [trial.fitting] }
}
