// Counts cards by how they end. An item that's counted again replaces its earlier self, so a screen
// only has to count the cards that may have changed.
import ./coverage { Gap }
import ./meaning {
  all_ids, are_totals_of, has_failed, is_a, is_coverage_of, is_covered, is_passing, is_verified,
  standing_of,
}
import ./state { Item, State, Totals }
import ./words { Id }

// An open test hasn't been run, or its pass is outdated or from another build.
pub type Standing = covered | open_risk | verified | open_requirement | passing | failed | open_test

fn standing_from(item: Item, gap: Gap?) -> Standing {
  match (item.kind, gap?.reason) {
    (:risk, none) => :covered
    (:risk, some(_)) => :open_risk
    (:requirement, none) => :verified
    (:requirement, some(_)) => :open_requirement
    (:test, none) => :passing
    (:test, some(:test_failed)) => :failed
    (:test, some(_)) => :open_test
  }
}

// Every screen has one of these, so it keeps each id just once.
pub type Tally { standings: Map<Id, Standing> = Map(), counts: Map<Standing, Int> = Map() }
  claim every standing: Standing {
    (@counts.get(standing) else 0) == @standings.values().count(it => it == standing)
  }

pub fn Tally.new() -> Tally { Tally {} }

pub fn Tally.put(edit self, id: Id, item: Item, gap: Gap?) {
  @remove(id)
  standing = standing_from(item, gap)
  @standings[id] = standing
  @counts.increment(standing)
}

pub fn Tally.remove(edit self, id: Id) {
  standing = @standings.swap_remove(id) else return
  @counts[standing] -= 1
}

pub fn Tally.count(self, standing: Standing) -> Int { @counts.get(standing) else 0 }

pub fn Tally.risks(self) -> Int { @count(:covered) + @count(:open_risk) }

pub fn Tally.totals(self) -> Totals {
  Totals {
    verified: @count(:verified),
    requirements: @count(:verified) + @count(:open_requirement),
    passing: @count(:passing),
    tests: @count(:passing) + @count(:failed) + @count(:open_test),
    failed: @count(:failed),
  }
}

pub spec fn Tally.standing(self, id: Id) -> Standing? { @standings.get(id) }

// It has each of the trace's items as what it is, and nothing else.
pub spec fn Tally.is_of(self, state: State) -> Bool {
  every id: Id { @standing(id) == standing_of(state, id) }
}

// Such a tally's numbers depend on the trace alone, and not on the order of counting.
pub proof fn counts_the_trace(tally: Tally, state: State) {
  require tally.is_of(state)

  claim are_totals_of(state, tally.totals())
  claim is_coverage_of(state, tally.count(:covered), tally.risks())

  prove every standing: Standing {
    tally.count(standing) == number_of(state, all_ids(state), standing)
  } by {
    counts_each_standing(tally, state, standing)
  }

  standings_add_up(state, all_ids(state))
}

spec fn number_of(state: State, ids: [Id], standing: Standing) -> Int {
  ids.count(id => standing_of(state, id) == standing)
}

proof fn counts_each_standing(tally: Tally, state: State, standing: Standing) {
  require tally.is_of(state)

  claim tally.count(standing) == number_of(state, all_ids(state), standing)

  counted = tally.standings.keys()
  prove tally.count(standing) == number_of(state, counted, standing)
  same_ids_count_alike(counted, all_ids(state), id => standing_of(state, id) == standing)
}

proof fn same_ids_count_alike(a: [Id], b: [Id], f: fn(Id) -> Bool) {
  require a.all_distinct(id => id), b.all_distinct(id => id)
  require every id: Id { a.has(id) == b.has(id) }

  claim a.count(f) == b.count(f)

  prove is_permutation(a, b)
}

proof fn standings_add_up(state: State, ids: [Id]) {
  spec verified = number_of(state, ids, :verified)
  spec passing = number_of(state, ids, :passing)
  spec failed = number_of(state, ids, :failed)
  claim verified == ids.count(id => is_a(state, id, :requirement) and is_verified(state, id))
  claim passing == ids.count(id => is_a(state, id, :test) and is_passing(state, id))
  claim failed == ids.count(id => is_a(state, id, :test) and has_failed(state, id))
  claim verified + number_of(state, ids, :open_requirement)
    == ids.count(id => is_a(state, id, :requirement))
  claim passing + failed + number_of(state, ids, :open_test)
    == ids.count(id => is_a(state, id, :test))
  claim number_of(state, ids, :covered)
    == ids.count(id => is_a(state, id, :risk) and is_covered(state, id))
  claim number_of(state, ids, :covered) + number_of(state, ids, :open_risk)
    == ids.count(id => is_a(state, id, :risk))

  if not ids.is_empty() { standings_add_up(state, ids[..ids.size - 1]) }
}
