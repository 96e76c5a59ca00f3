// What one client has been shown of the whole trace, and what it needs in order to catch up. A
// client that falls behind skips to the latest revision, so nothing queues up for it.
import ./cards
import ./coverage { Survey }
import ./state { State }
import ./words { Id }

// `revision` is none until it has been shown anything.
pub type Screen { revision: Int? = none, risks: Set<Id> = Set(), covered: Set<Id> = Set() }

pub fn Screen.new() -> Screen { Screen {} }

pub fn Screen.is_behind(self, state: State) -> Bool { @revision != state.revision }

// Returns the ids whose cards may have changed, in order. To catch up, `draw` each of them and then
// `finish`, all from the same State.
pub fn Screen.ids_to_draw(self, state: State) -> List<Id> {
  shown = @revision else return state.items.all().keys()

  // Doubt spreads up from a test to its requirements, and from those to their risks.
  changed = Set.of(state.changed_since(shown))
  with_dependents(state, with_dependents(state, changed)).keys().sorted()
}

fn with_dependents(state: State, ids: Set<Id>) -> Set<Id> {
  var reached = copy ids
  for id in ids { reached.extend(state.above(id)) }
  reached
}

// Returns the item's card, and counts it toward the totals.
pub fn Screen.draw(edit self, edit survey: Survey, id: Id) -> Text {
  @risks.swap_remove(id)
  @covered.swap_remove(id)
  item = survey.state.items.get(id) else return "removed {id}\n"
  gap = survey.gap(id)
  if item.kind is :risk {
    @risks.add(id)
    if gap is none { @covered.add(id) }
  }

  cards.card(survey.state, id, item, gap)
}

// Returns the line that ends a report or an update.
pub fn Screen.finish(edit self, state: State) -> Text {
  @revision = state.revision
  "coverage {@covered.size}/{@risks.size} revision {state.revision}\n"
}
