// What one client has been shown of the whole trace, and what it needs in order to catch up. A
// client that falls behind skips to the latest revision, so nothing queues up for it.
import ./cards { build_line, totals_line }
import ./coverage { Survey }
import ./meaning {
  are_totals_of, current_build, is_coverage_of, is_linked, is_untouched, leads_to, standing_of,
}
import ./state { State }
import ./tally { Tally, counts_the_trace }
import ./words { Id }

// `revision` is none until it has been shown anything.
pub type Screen { revision: Int? = none, build: Id? = none, tally: Tally = Tally.new() }

pub fn Screen.new() -> Screen {
  claim result.is_blank()

  Screen {}
}

pub spec fn Screen.is_blank(self) -> Bool {
  @revision is none and every id: Id { @tally.standing(id) is none }
}

// It has caught up with this State, and it counts every item as what it is.
pub spec fn Screen.shows(self, state: State) -> Bool {
  @revision == state.revision and @build == current_build(state) and @tally.is_of(state)
}

// However two screens reached a State, they have the same totals. A report is a new screen's.
pub proof fn screens_agree(one: Screen, other: Screen, state: State) {
  require one.shows(state), other.shows(state)

  claim one.tally.totals() == other.tally.totals()

  counts_the_trace(one.tally, state)
  counts_the_trace(other.tally, state)  // So both are the State's own totals.
}

spec fn Screen.counts(self, state: State, id: Id) -> Bool {
  @tally.standing(id) == standing_of(state, id)
}

pub fn Screen.is_behind(self, state: State) -> Bool {
  // A screen that isn't behind has missed nothing.
  claim every earlier: State, id: Id {
    if not result and @shows(earlier) and leads_to(earlier, state) {
      is_untouched(earlier, state, id)
    }
  }

  @revision != state.revision
}

// Passes `send` each line of each card that may have changed, in order. Returns the lines that end
// the report or update.
pub fn Screen.catch_up<E>(edit self, state: State, send: fn(Str) fails E) -> Text {
  claim if succeeds and (old self).is_blank() { @shows(state) }
  claim every earlier: State {
    if succeeds and (old self).shows(earlier) and leads_to(earlier, state) { @shows(state) }
  }

  claim if succeeds and @shows(state) {
    are_totals_of(state, @tally.totals())
      and is_coverage_of(state, @tally.count(:covered), @tally.risks())
  } by {
    counts_the_trace(@tally, state)
  }

  claim if succeeds {
    totals = @tally.totals()
    result
      == "totals verified {totals.verified}/{totals.requirements} "
        + "passing {totals.passing}/{totals.tests} failed {totals.failed}\n"
        + build_line(state.build)
        + "coverage {@tally.count(:covered)}/{@tally.risks()} revision {state.revision}\n"
  }

  // It draws every card at first, and later leaves one out only if nothing behind it has changed.
  claim every id: Id {
    if succeeds and (old self).is_blank() and state.items.row(id) is not none { was_drawn(id) }
  }

  claim every earlier: State, id: Id {
    if succeeds and (old self).shows(earlier) and leads_to(earlier, state) {
      was_drawn(id) or is_untouched(earlier, state, id)
    }
  }

  var survey = Survey(state)
  ids = @ids_to_draw(state)
  for at, id in ids {
    invariant every done in ids[..at] { was_drawn(done) }
    invariant every other: Id {
      if ids[..at].has(other) {
        @counts(state, other)
      } else {
        @tally.standing(other) == (old @tally).standing(other)
      }
    }

    @draw(edit survey, id, send)
  }

  @revision = state.revision
  @build = state.build?.name
  totals_line(@tally.totals())
    + build_line(state.build)
    + cards.coverage_line(@tally.count(:covered), @tally.risks(), state.revision)
}

spec fn was_drawn(id: Id) -> Bool {
  any Screen.draw(_, _, drawn, _) returned _ { drawn == id }
}

fn Screen.ids_to_draw(self, state: State) -> List<Id> {
  claim if @revision is none {
    every id: Id { result.has(id) == (state.items.row(id) is not none) }
  }

  claim every earlier: State, id: Id {
    if @revision == earlier.revision
        and @build == current_build(earlier)
        and leads_to(earlier, state) {
      result.has(id) or is_untouched(earlier, state, id)
    }
  }

  shown = @revision else return state.items.all().keys()

  var changed = Set.of(state.changed_since(shown))

  // A switch of build stamps no item, since it may change every verdict.
  if @build != state.build?.name { changed.extend(state.items.all().keys()) }

  // Doubt spreads up from a test to its requirements, and from those to their risks.
  with_dependents(state, with_dependents(state, changed)).keys().sorted()
}

fn with_dependents(state: State, ids: Set<Id>) -> Set<Id> {
  claim every id: Id {
    if ids.has(id) { result.has(id) }
  }

  claim every upper: Id, lower: Id {
    if ids.has(lower) and is_linked(state, upper, lower) { result.has(upper) }
  }

  var reached = copy ids
  for id in ids { reached.extend(state.above(id)) }
  reached
}

// Sends the item's card, and counts it toward the totals.
fn Screen.draw<E>(edit self, edit survey: Survey, id: Id, send: fn(Str) fails E) {
  claim identical(survey.state, old survey.state) and @revision == old @revision
  claim @counts(survey.state, id)
  claim every other: Id {
    other == id or @tally.standing(other) == (old @tally).standing(other)
  }

  item = survey.state.items.get(id) else {
    @tally.remove(id)
    return send("removed {id}\n")
  }

  gap = survey.gap(id)
  @tally.put(id, item, gap)
  cards.write(survey.state, id, item, gap, send)
}
