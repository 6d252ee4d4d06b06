// Reported outcomes, and the ways to sum up a list of them.

import ./attributes { Attributes }
import ./counting { is_count_in }
import ./tally { Outcome, Tally }

must only panic explicitly

pub data Report { attributes: Attributes, outcome: Outcome }

// Adds a report to a scope's tally, if it's in that scope.
pub fn count_if_in(edit tally: Tally, scope: Attributes, report: Report) {
  if scope.covers(report.attributes) { tally = tally.plus(report.outcome) }
}

pub fn tally_in(scope: Attributes, reports: [Report]) -> Tally {
  claim is_count_in(result, reports, scope)

  var tally = Tally {}
  for report in reports { count_if_in(edit tally, scope, report) }
  tally
}

// Tallies the outcomes that have each name, whatever its value.
pub fn tallies_by_name(reports: [Report]) -> Map<Text, Tally> {
  var tallies = Map<Text, Tally>()
  for report in reports {
    pairs = report.attributes.pairs
    for at, pair in pairs {
      // The pairs are sorted, so this counts a name once, however many values it has.
      if at > 0 and pairs[at - 1].0 == pair.0 { continue }
      edit tally = tallies.get_or_insert(pair.0, Tally {})
      tally = tally.plus(report.outcome)
    }
  }

  tallies
}

// Tallies the outcomes that have each name, apart from those that they all have.
pub fn optional_names(reports: [Report]) -> Map<Text, Tally> {
  var names = tallies_by_name(reports)
  names.retain((_, tally) => tally.outcomes < reports.size)
  names
}

// Returns the attributes that all of a suspect's outcomes share. They have the same evidence
// against them as the suspect's own, and a block on them leaves out requests unlike any of those.
pub fn narrowest_scope(reports: [Report]) -> Attributes {
  claim every report in reports { result.covers(report.attributes) }
  claim every wider: Attributes {
    if every report in reports { wider.covers(report.attributes) } { wider.covers(result) }
  }

  first = reports.first() else panic("a suspect has outcomes")
  var scope = first.attributes
  for report in reports { scope = scope.shared_with(report.attributes) }
  scope
}
