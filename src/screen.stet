// What one client has been shown of the whole trace, and what it needs in order to catch up. A
// client that falls behind skips to the latest revision, so nothing queues up for it.
import ./cards { build_line, says_covered, totals_line }
import ./coverage { Survey }
import ./meaning { current_build, is_linked, is_untouched, leads_to, standing_of }
import ./state { State }
import ./tally { Tally }
import ./words { Id }

// `revision` is none until it has been shown anything.
pub type Screen { revision: Int? = none, build: Id? = none, tally: Tally = Tally.new() }

pub fn Screen.new() -> Screen {
  claim result.is_blank()

  Screen {}
}

pub spec fn Screen.is_blank(self) -> Bool {
  @revision is none and every id: Id { @tally.standing(id) is none }
}

// It has caught up with this State, and it counts every item as what it is.
pub spec fn Screen.shows(self, state: State) -> Bool {
  @revision == state.revision
    and @build == current_build(state)
    and every id: Id { @counts(state, id) }
}

spec fn Screen.counts(self, state: State, id: Id) -> Bool {
  @tally.standing(id) == standing_of(state, id)
}

pub fn Screen.is_behind(self, state: State) -> Bool {
  // A screen that isn't behind has missed nothing.
  claim every earlier: State, id: Id {
    if not result and @shows(earlier) and leads_to(earlier, state) {
      is_untouched(earlier, state, id)
    }
  }

  @revision != state.revision
}

// Passes `send` each card that may have changed, in order. Returns the lines that end the report or
// update.
pub fn Screen.catch_up<E>(edit self, state: State, send: fn(Str) fails E) -> Text {
  claim if succeeds and (old self).is_blank() { @shows(state) }
  claim every earlier: State {
    if succeeds and (old self).shows(earlier) and leads_to(earlier, state) { @shows(state) }
  }

  claim if succeeds {
    result
      == totals_line(@tally.totals())
        + build_line(state.build)
        + "coverage {@tally.count(:covered)}/{@tally.risks()} revision {state.revision}\n"
  }

  // It draws every card at first, and later leaves one out only if nothing behind it has changed.
  claim every id: Id {
    if succeeds and (old self).is_blank() and state.items.row(id) is not none { was_drawn(id) }
  }

  claim every earlier: State, id: Id {
    if succeeds and (old self).shows(earlier) and leads_to(earlier, state) {
      was_drawn(id) or is_untouched(earlier, state, id)
    }
  }

  var survey = Survey(state)
  ids = @ids_to_draw(state)
  for at, id in ids {
    invariant identical(survey.state, state)
    invariant every done in ids[..at] { was_drawn(done) }
    invariant every other: Id {
      if ids[..at].has(other) {
        @counts(state, other)
      } else {
        @tally.standing(other) == (old @tally).standing(other)
      }
    }

    send(@draw(edit survey, id))
  }

  @revision = state.revision
  @build = state.build?.name
  totals_line(@tally.totals())
    + build_line(state.build)
    + cards.coverage_line(@tally.count(:covered), @tally.risks(), state.revision)
}

spec fn was_drawn(id: Id) -> Bool {
  any Screen.draw(_, _, drawn) returned _ { drawn == id }
}

fn Screen.ids_to_draw(self, state: State) -> List<Id> {
  claim if @revision is none {
    every id: Id { result.has(id) == (state.items.row(id) is not none) }
  }

  claim every earlier: State, id: Id {
    if @revision == earlier.revision
        and @build == current_build(earlier)
        and leads_to(earlier, state) {
      result.has(id) or is_untouched(earlier, state, id)
    }
  }

  shown = @revision else return state.items.all().keys()

  var changed = Set.of(state.changed_since(shown))

  // A switch of build stamps no item, since it may change every verdict.
  if @build != state.build?.name { changed.extend(state.items.all().keys()) }

  // Doubt spreads up from a test to its requirements, and from those to their risks.
  with_dependents(state, with_dependents(state, changed)).keys().sorted()
}

fn with_dependents(state: State, ids: Set<Id>) -> Set<Id> {
  claim every id: Id {
    if ids.has(id) { result.has(id) }
  }

  claim every upper: Id, lower: Id {
    if ids.has(lower) and is_linked(state, upper, lower) { result.has(upper) }
  }

  var reached = copy ids
  for id in ids { reached.extend(state.above(id)) }
  reached
}

// Returns the item's card, and counts it toward the totals.
fn Screen.draw(edit self, edit survey: Survey, id: Id) -> Text {
  claim identical(survey.state, old survey.state) and @revision == old @revision
  claim @counts(survey.state, id)
  claim every other: Id {
    other == id or @tally.standing(other) == (old @tally).standing(other)
  }

  // The total counts a risk just when its card says so.
  claim says_covered(result) == (@tally.standing(id) == :covered)

  item = survey.state.items.get(id) else {
    @tally.remove(id)
    return "removed {id}\n"
  }

  gap = survey.gap(id)
  @tally.put(id, item, gap)
  cards.card(survey.state, id, item, gap)
}
