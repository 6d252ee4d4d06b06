// Finds the combinations that deserve a block.
//
// A fault in one slice raises the failure rate of every combination that overlaps it, so a high
// rate isn't enough. A combination is only a suspect if it fails throughout, which is judged from
// its parts: the tracked combinations that add more attributes to it. The parts that aren't tracked
// are counted from its outcomes, just before it's chosen.

import ./attributes { Attribute, Attributes }
import ./counting { is_count_in }
import ./ledger { Ledger }
import ./luck { is_healthy }
import ./peers { name_that_works_in_peers }
import ./policy { Policy }
import ./reports { Report, narrowest_scope, optional_names, tallies_by_name }
import ./tally { Tally }

must only panic explicitly

// The most suspects that a search turns down on a closer look, since each look reads every outcome.
pub const max_closer_looks = 16

pub data Suspect { combination: Attributes, tally: Tally }

// Returns the worst suspect that the caller can use, and that stands up to a closer look.
pub fn worst(ledger: Ledger, is_usable: pure fn(Suspect) -> Bool) -> Suspect? {
  claim if result is some(suspect) { is_usable(suspect) and is_sound(suspect, ledger) }

  var looks = 0
  for suspect in suspects(ledger) {
    if not is_usable(suspect) { continue }
    if closer_look(suspect, ledger) is some(found) and is_usable(found) { return found }
    looks += 1
    if looks == max_closer_looks { break }
  }

  none
}

pub spec fn is_sound(suspect: Suspect, ledger: Ledger) -> Bool {
  suspect.tally.is_failing(ledger.policy)
    and is_count_in(suspect.tally, ledger.reports(), suspect.combination)
}

// Judges a suspect on its own outcomes, which show the parts that aren't tracked: those beyond
// `max_width`, and those that have a name or lack it. While it has a flaw, its worst part takes its
// place.
pub fn closer_look(
  suspect: Suspect,
  ledger: Ledger,
  ramp_successes: [Attributes] = [],
) -> Suspect? {
  proved require is_sound(suspect, ledger)

  claim if result is some(found) { is_sound(found, ledger) }

  policy = ledger.policy
  var found = suspect
  loop {
    reports = ledger.reports_in(found.combination)
    parts = parts_by_attribute(reports)
    flaw = flaw_in(found, reports, parts, ledger, ramp_successes) else return found
    worst_part = try flaw.parts_to_try(parts, reports, policy)
      .entry_list()
      .max_by(part => part.value.excess(policy))
    combination = Attributes.of(found.combination.pairs + [worst_part.key])
    found = Suspect { combination, tally: ledger.count_in(combination) }
    if not found.tally.is_failing(policy) { return none }
  }
}

// The tally of the outcomes that have each attribute.
type Parts = Map<Attribute, Tally>

// Why a suspect can't be blocked as it is.
type Flaw =
  // The requests without this name are healthy.
  | name_fails(Text)
  // One part explains its failures, or is healthy.
  | uneven
  // The requests with this name are healthy.
  | name_works(Text)
  // A block on it would match these successes of a ramp.
  | cuts_ramp(List<Attributes>)

fn flaw_in(
  suspect: Suspect,
  reports: [Report],
  parts: Parts,
  ledger: Ledger,
  ramp_successes: [Attributes],
) -> Flaw? {
  (whole, policy) = (suspect.tally, ledger.policy)
  if name_that_fails(reports, whole, parts.size, policy) is some(name) { return :name_fails(name) }
  if not fails_throughout(whole, parts.values(), policy) { return :uneven }

  working =
    name_that_works(reports, whole, policy) else name_that_works_in_peers(suspect, reports, ledger)
  if working is some(name) { return :name_works(name) }

  if ramp_successes.is_empty() { return none }
  scope = narrowest_scope(reports)
  matched = ramp_successes.filter(request => scope.covers(request))
  if matched.is_empty() { none } else { :cuts_ramp(matched) }
}

// Returns the parts that may be free of this flaw.
fn Flaw.parts_to_try(self, take parts: Parts, reports: [Report], policy: Policy) -> Parts {
  match self {
    :name_fails(name) => parts.retain((pair, _) => pair.0 == name)
    :uneven => {}
    // No scope names the requests that lack it, but they may hide a fault among the others.
    :name_works(name) => {
      parts = parts_by_attribute(reports.filter(report => report.attributes.has_name(name)))
    }
    // One attribute has to set a part apart. With several, some slice would miss them all by
    // chance.
    :cuts_ramp(matched) => parts.retain((pair, tally) => {
      tally.is_failing(policy) and not matched.any(request => request.pairs.has(pair))
    })
  }

  parts
}

// Tallies the outcomes that have each attribute, apart from those that they all have.
fn parts_by_attribute(reports: [Report]) -> Parts {
  var parts = Map<Attribute, Tally>()
  for report in reports {
    for pair in report.attributes.pairs {
      edit tally = parts.get_or_insert(pair, Tally {})
      tally = tally.plus(report.outcome)
    }
  }

  parts.retain((_, tally) => tally.outcomes < reports.size)
  parts
}

// Returns a name without which these requests are healthy, if there is one.
fn name_that_fails(reports: [Report], whole: Tally, part_count: Size, policy: Policy) -> Text? {
  for name, tally in tallies_by_name(reports) {
    if is_healthy(whole.minus(tally), whole, part_count, policy) { return name }
  }

  none
}

// Returns a name with which these requests are healthy, if there is one. Each name is one part, so
// it has as good a chance with a thousand values as with one.
fn name_that_works(reports: [Report], whole: Tally, policy: Policy) -> Text? {
  names = optional_names(reports)
  for name, tally in names {
    if is_healthy(tally, whole, names.size, policy) { return name }
  }

  none
}

// Returns the suspects, starting with the one whose failures are furthest above the threshold.
pub fn suspects(ledger: Ledger) -> List<Suspect> {
  claim every suspect in result { is_sound(suspect, ledger) }

  survey = survey_of(ledger)
  var found = List<Suspect>()
  for combination, tally in ledger.tallies {
    if not tally.is_failing(ledger.policy) or survey.redundant.has(combination) { continue }
    if fails_throughout(tally, survey.parts.get(combination) else [], ledger.policy) {
      found.push(Suspect { combination, tally })
    }
  }

  found.sorted_by(suspect => (-suspect.tally.excess(ledger.policy), suspect.combination))
}

// A suspect's tally is also the count of any narrower scope that has all of its outcomes.
pub proof fn narrowing_keeps_count(suspect: Suspect, reports: [Report], scope: Attributes) {
  spec inside = reports.filter(report => suspect.combination.covers(report.attributes))

  require is_count_in(suspect.tally, reports, suspect.combination),
    suspect.combination.covers(scope)
  require every report in inside { scope.covers(report.attributes) }

  claim is_count_in(suspect.tally, reports, scope)

  prove every report in reports {
    scope.covers(report.attributes) == suspect.combination.covers(report.attributes)
  }
}

type Survey {
  // The tallies of each failing combination's parts, apart from any that are the whole of it.
  parts: Map<Attributes, List<Tally>> = Map(),
  // Combinations that have the same outcomes as a shorter one. The shorter one stands for both,
  // since more of its parts are tracked. So an attribute that never varies uses up no width.
  redundant: Set<Attributes> = Set(),
}

fn survey_of(ledger: Ledger) -> Survey {
  var survey = Survey {}
  for part, tally in ledger.tallies {
    for whole in part.combinations(ledger.policy.max_width) {
      whole_tally = ledger.tallies.get(whole) else panic("a part's outcomes count in the whole")
      if whole == part or not whole_tally.is_failing(ledger.policy) { continue }
      if tally.outcomes == whole_tally.outcomes {
        survey.redundant.add(part)
      } else {
        survey.parts.get_or_insert(whole, []).push(tally)
      }
    }
  }

  survey
}

fn fails_throughout(whole: Tally, parts: [Tally], policy: Policy) -> Bool {
  not parts.any(
    part => explains(part, whole, policy) or is_healthy(part, whole, parts.size, policy)
  )
}

// Whether the fault lies in this part. It does if the rest of the whole is below the threshold, or
// if the part could be blocked by itself and next to nothing is known about the rest.
fn explains(part: Tally, whole: Tally, policy: Policy) -> Bool {
  rest = whole.minus(part)
  rest.excess(policy) < 0 or (part.is_failing(policy) and 4 * rest.outcomes < policy.min_outcomes)
}
