// Counts cards by how they end. A screen takes away the cards that may have changed, as they were,
// and counts them again, so it needn't count the whole trace each time.
import ./coverage { Gap }
import ./meaning {
  all_ids, are_totals_of, has_failed, is_a, is_coverage_of, is_covered, is_passing, is_untouched,
  is_verified, standing_of,
}
import ./state { Item, State, Totals }
import ./words { Id }

// An open test hasn't been run, or its pass is outdated or from another build.
pub type Standing = covered | open_risk | verified | open_requirement | passing | failed | open_test

pub fn standing_from(item: Item, gap: Gap?) -> Standing {
  match (item.kind, gap?.reason) {
    (:risk, none) => :covered
    (:risk, some(_)) => :open_risk
    (:requirement, none) => :verified
    (:requirement, some(_)) => :open_requirement
    (:test, none) => :passing
    (:test, some(:test_failed)) => :failed
    (:test, some(_)) => :open_test
  }
}

// Every screen has one of these, so it keeps no ids.
pub type Tally { counts: Map<Standing, Int> = Map() }

pub fn Tally.new() -> Tally { Tally {} }

pub fn Tally.add(edit self, standing: Standing) { @counts.get_or_insert(standing, 0) += 1 }

pub fn Tally.subtract(edit self, standing: Standing) { @counts[standing] -= 1 }

pub fn Tally.count(self, standing: Standing) -> Int { @counts.get(standing) else 0 }

pub fn Tally.risks(self) -> Int { @count(:covered) + @count(:open_risk) }

pub fn Tally.totals(self) -> Totals {
  Totals {
    verified: @count(:verified),
    requirements: @count(:verified) + @count(:open_requirement),
    passing: @count(:passing),
    tests: @count(:passing) + @count(:failed) + @count(:open_test),
    failed: @count(:failed),
  }
}

// It has counted just these items, each as what it is.
pub spec fn Tally.is_of(self, state: State, ids: [Id]) -> Bool {
  every standing: Standing { @count(standing) == number_of(state, ids, standing) }
}

// Once it has counted these items too, it will have counted the whole trace.
pub spec fn Tally.lacks_just(self, state: State, ids: [Id]) -> Bool {
  every standing: Standing {
    @count(standing) + number_of(state, ids, standing) == number_of(state, all_ids(state), standing)
  }
}

// A whole tally's numbers depend on the trace alone, and not on the order of counting.
pub proof fn counts_the_trace(tally: Tally, state: State) {
  require tally.is_of(state, all_ids(state))

  claim are_totals_of(state, tally.totals())
  claim is_coverage_of(state, tally.count(:covered), tally.risks())

  standings_add_up(state, all_ids(state))
}

pub spec fn number_of(state: State, ids: [Id], standing: Standing) -> Int {
  ids.count(id => standing_of(state, id) == standing)
}

// A list that has every item once counts for the whole trace, whatever its order.
pub proof fn all_are_counted(state: State, ids: [Id]) {
  require ids.all_distinct(id => id), every id in all_ids(state) { ids.has(id) }

  claim every standing: Standing {
    number_of(state, ids, standing) == number_of(state, all_ids(state), standing)
  } by {
    split_count(state, ids, standing)
  }
}

// If only the items in `changed` can differ, then the rest count for the same in both States.
pub proof fn the_rest_count_alike(earlier: State, later: State, changed: [Id]) {
  require changed.all_distinct(id => id)
  require every id: Id { changed.has(id) or is_untouched(earlier, later, id) }

  claim every standing: Standing {
    number_of(earlier, all_ids(earlier), standing) - number_of(earlier, changed, standing)
      == number_of(later, all_ids(later), standing) - number_of(later, changed, standing)
  } by {
    prove every id: Id {
      changed.has(id) or standing_of(earlier, id) == standing_of(later, id)
    }

    split_count(earlier, changed, standing)
    split_count(later, changed, standing)
    same_ids_count_alike(others(earlier, changed, standing), others(later, changed, standing))
  }
}

// The items with this standing that aren't among `ids`.
spec fn others(state: State, ids: [Id], standing: Standing) -> List<Id> {
  all_ids(state).filter(id => standing_of(state, id) == standing and not ids.has(id))
}

proof fn split_count(state: State, ids: [Id], standing: Standing) {
  require ids.all_distinct(id => id)

  claim number_of(state, all_ids(state), standing)
    == number_of(state, ids, standing) + others(state, ids, standing).size

  same_ids_count_alike(
    all_ids(state).filter(id => standing_of(state, id) == standing),
    ids.filter(id => standing_of(state, id) == standing) + others(state, ids, standing),
  )
}

proof fn same_ids_count_alike(a: [Id], b: [Id]) {
  require a.all_distinct(id => id), b.all_distinct(id => id)
  require every id: Id { a.has(id) == b.has(id) }

  claim a.size == b.size

  prove is_permutation(a, b)
}

proof fn standings_add_up(state: State, ids: [Id]) {
  spec verified = number_of(state, ids, :verified)
  spec passing = number_of(state, ids, :passing)
  spec failed = number_of(state, ids, :failed)
  claim verified == ids.count(id => is_a(state, id, :requirement) and is_verified(state, id))
  claim passing == ids.count(id => is_a(state, id, :test) and is_passing(state, id))
  claim failed == ids.count(id => is_a(state, id, :test) and has_failed(state, id))
  claim verified + number_of(state, ids, :open_requirement)
    == ids.count(id => is_a(state, id, :requirement))
  claim passing + failed + number_of(state, ids, :open_test)
    == ids.count(id => is_a(state, id, :test))
  claim number_of(state, ids, :covered)
    == ids.count(id => is_a(state, id, :risk) and is_covered(state, id))
  claim number_of(state, ids, :covered) + number_of(state, ids, :open_risk)
    == ids.count(id => is_a(state, id, :risk))

  if not ids.is_empty() { standings_add_up(state, ids[..ids.size - 1]) }
}
