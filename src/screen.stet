// What one client has been shown of the whole trace.
import ./cards
import ./coverage
import ./state { State }
import ./words { Id }

pub type Screen { risks: Set<Id> = Set(), covered: Set<Id> = Set() }

pub fn Screen.new() -> Screen { Screen {} }

// Returns the item's card, and counts it toward the totals.
pub fn Screen.draw(edit self, state: State, id: Id) -> Text {
  item = state.items.get(id) else panic("the caller found this item")
  gap = coverage.find_gap(state, id, item)
  if item.kind is :risk {
    @risks.add(id)
    if gap is none { @covered.add(id) }
  }

  cards.card(state, id, item, gap)
}

pub fn Screen.totals(self) -> Text { "coverage {@covered.size}/{@risks.size}\n" }
