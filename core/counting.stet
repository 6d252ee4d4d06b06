// Terms and lemmas for claims about lists of outcomes. None of this runs.

import ./attributes { Attributes, choices, few_choices }
import ./reports { Report }
import ./tally { Tally }

pub spec fn outcomes_in(reports: [Report], scope: Attributes) -> Int {
  reports.count(report => scope.covers(report.attributes))
}

pub spec fn failures_in(reports: [Report], scope: Attributes) -> Int {
  reports.count(report => scope.covers(report.attributes) and report.outcome is :failure)
}

// Whether a tally counts all of the reports in a scope, and nothing else.
pub spec fn is_count_in(tally: Tally, reports: [Report], scope: Attributes) -> Bool {
  tally.outcomes == outcomes_in(reports, scope) and tally.failures == failures_in(reports, scope)
}

// Whether a tally counts some of the reports in a scope, and nothing else.
pub spec fn is_backed_by(tally: Tally, reports: [Report], scope: Attributes) -> Bool {
  tally.failures <= failures_in(reports, scope)
    and tally.outcomes - tally.failures <= outcomes_in(reports, scope) - failures_in(reports, scope)
}

// Whether each of `part` can be paired with its own one of `whole`.
pub spec fn is_drawn_from(part: [Report], whole: [Report]) -> Bool {
  every report: Report { part.count_of(report) <= whole.count_of(report) }
}

pub proof fn stays_backed(tally: Tally, part: [Report], whole: [Report], scope: Attributes) {
  require is_drawn_from(part, whole), is_backed_by(tally, part, scope)

  claim is_backed_by(tally, whole, scope)

  counts_no_more(
    part,
    whole,
    report => scope.covers(report.attributes) and report.outcome is :failure,
  )
  counts_no_more(
    part,
    whole,
    report => scope.covers(report.attributes) and report.outcome is :success,
  )
  successes_are_the_rest(part, scope)
}

proof fn successes_are_the_rest(reports: [Report], scope: Attributes) {
  claim outcomes_in(reports, scope) - failures_in(reports, scope)
    == reports.count(report => scope.covers(report.attributes) and report.outcome is :success)
}

proof fn counts_no_more(part: [Report], whole: [Report], test: fn(Report) -> Bool) {
  require is_drawn_from(part, whole)
  decreases part.size

  claim part.count(test) <= whole.count(test)

  if part.last() is some(last) {
    if whole.find_where(report => report == last) is some(at) {
      counts_no_more(part[..part.size - 1], whole[..at] + whole[at + 1..], test)
    }
  }
}

pub proof fn counts_split(reports: [Report], scope: Attributes, other: Attributes) {
  spec inside = reports.filter(report => scope.covers(report.attributes))
  spec outside = reports.filter(report => not scope.covers(report.attributes))

  claim outcomes_in(reports, other) == outcomes_in(inside, other) + outcomes_in(outside, other)
  claim failures_in(reports, other) == failures_in(inside, other) + failures_in(outside, other)
}

// If no report has more than `share` combinations besides the empty one, that limits them all.
pub proof fn few_scopes(scopes: [Attributes], reports: [Report], max_width: Int, share: Int) {
  require max_width >= 0, share >= 0, scopes.all_distinct(scope => scope)
  require every report in reports {
    choices(report.attributes.pairs.size, max_width) <= 1 + share
  }

  require every scope in scopes {
    scope.pairs.is_empty() or (scope.pairs.size <= max_width and outcomes_in(reports, scope) > 0)
  }

  decreases reports.size

  claim scopes.size <= 1 + reports.size * share

  empty = Attributes.of([])
  if reports.last() is some(last) {
    own = scopes.filter(scope => scope != empty and scope.covers(last.attributes))
    rest = scopes.filter(scope => scope == empty or not scope.covers(last.attributes))
    few_scopes(rest, reports[..reports.size - 1], max_width, share)
    few_choices(own + [empty], last.attributes, last.attributes.pairs.size, max_width)
  }
}
