// Compares a slice with its peers, which are the requests that have other values for its names.
//
// When the requests without a name fail all over, some small slice will have had too few with it to
// show that they work. Its peers can show that instead (rule 12).

import ./attributes { Attribute, Attributes }
import ./ledger { Ledger }
import ./luck { fail_alike, is_healthy, split_alike }
import ./reports { Report, narrowest_scope, optional_names, tallies_by_name, tally_in }
import ./search { Suspect }
import ./tally { Tally }

must only panic explicitly

// Returns a name that works in a suspect's peers, unless the suspect differs from them by more than
// luck. The reports are the suspect's own.
pub fn name_that_works_in_peers(suspect: Suspect, reports: [Report], ledger: Ledger) -> Text? {
  (combination, policy) = (suspect.combination, ledger.policy)
  peers = ledger.reports_where(request => {
    not combination.covers(request) and combination.pairs.all(pair => request.has_name(pair.0))
  })

  if optional_names(peers).is_empty() { return none }

  own_names = tallies_by_name(reports)
  for wider in wider_scopes(combination, narrowest_scope(reports), narrowest_scope(peers)) {
    // A fault of its own usually stands out by its failures alone, which is quick to see.
    around = tally_in(wider, peers)
    if not fail_alike(suspect.tally, around) { continue }

    near = peers.filter(peer => wider.covers(peer.attributes))
    names = optional_names(near)
    for name, named in names {
      own = own_names.get(name) else Tally {}
      if not own.is_failing(policy)
          and split_alike(suspect.tally, own, around, named)
          and is_healthy(named, tally_beside(name, near, combination), names.size, policy) {
        return name
      }
    }
  }

  none
}

// The requests without a name may only fail in one region, say. So besides all of a slice's peers,
// it's compared with those that share one of its attributes, or all but one of its combination.
fn wider_scopes(combination: Attributes, scope: Attributes, common: Attributes) -> Set<Attributes> {
  var scopes = Set.of([Attributes.of([])])
  for pair in scope.pairs {
    if not common.pairs.has(pair) { scopes.add(Attributes.of([pair])) }
  }

  for pair in combination.pairs {
    scopes.add(Attributes.of(combination.pairs.filter(other => other != pair)))
  }

  scopes
}

// Tallies the peers in just the slices where some have this name. A scope can name the other
// slices, so their failures don't show that lacking it matters.
fn tally_beside(name: Str, peers: [Report], combination: Attributes) -> Tally {
  var slices = Set<List<Attribute>>(), tally = Tally {}
  for peer in peers {
    if peer.attributes.has_name(name) { slices.add(slice_of(peer, combination)) }
  }

  for peer in peers {
    if slices.has(slice_of(peer, combination)) { tally = tally.plus(peer.outcome) }
  }

  tally
}

fn slice_of(peer: Report, combination: Attributes) -> List<Attribute> {
  peer.attributes.pairs.filter(pair => combination.has_name(pair.0))
}
