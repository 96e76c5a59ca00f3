// Counts cards by how they end. An item that's counted again replaces its earlier self, so a screen
// only has to count the cards that may have changed.
import ./coverage { Gap }
import ./state { Item, Totals }
import ./words { Id }

// An open test hasn't been run, or its pass is outdated or from another build.
pub type Standing = covered | open_risk | verified | open_requirement | passing | failed | open_test

fn standing_from(item: Item, gap: Gap?) -> Standing {
  match (item.kind, gap?.reason) {
    (:risk, none) => :covered
    (:risk, some(_)) => :open_risk
    (:requirement, none) => :verified
    (:requirement, some(_)) => :open_requirement
    (:test, none) => :passing
    (:test, some(:test_failed)) => :failed
    (:test, some(_)) => :open_test
  }
}

// Every screen has one of these, so it keeps each id just once.
pub type Tally { standings: Map<Id, Standing> = Map(), counts: Map<Standing, Int> = Map() }

pub fn Tally.new() -> Tally { Tally {} }

pub fn Tally.put(edit self, id: Id, item: Item, gap: Gap?) {
  @remove(id)
  standing = standing_from(item, gap)
  @standings[id] = standing
  @counts[standing] = @count(standing) + 1
}

pub fn Tally.remove(edit self, id: Id) {
  standing = @standings.swap_remove(id) else return
  @counts[standing] = @count(standing) - 1
}

pub fn Tally.count(self, standing: Standing) -> Int { @counts.get(standing) else 0 }

pub fn Tally.risks(self) -> Int { @count(:covered) + @count(:open_risk) }

pub fn Tally.totals(self) -> Totals {
  Totals {
    verified: @count(:verified),
    requirements: @count(:verified) + @count(:open_requirement),
    passing: @count(:passing),
    tests: @count(:passing) + @count(:failed) + @count(:open_test),
    failed: @count(:failed),
  }
}

pub spec fn Tally.standing(self, id: Id) -> Standing? { @standings.get(id) }
