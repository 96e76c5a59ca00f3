// What one client has been shown of the whole trace, and what it needs in order to catch up. A
// client that falls behind skips to the latest revision, so nothing queues up for it.
import ./cards { build_line, totals_line }
import ./coverage { Survey }
import ./meaning {
  all_ids, are_totals_of, current_build, is_coverage_of, is_linked, is_untouched, leads_to,
  standing_of,
}
import ./state { State }
import ./tally {
  Standing, Tally, all_are_counted, counts_the_trace, number_of, standing_from,
  the_rest_count_alike,
}
import ./transcript { Line, Transcript }
import ./words { Id }

// `shown` shares its rows with the store, so it takes no room of its own until they change.
pub type Screen { shown: Frozen<State>? = none, tally: Tally = Tally.new() }

pub fn Screen.new() -> Screen {
  claim result.is_blank()

  Screen {}
}

pub spec fn Screen.is_blank(self) -> Bool { @shown is none }

// It has caught up with this State, and it counts every item as what it is.
pub spec fn Screen.shows(self, state: State) -> Bool {
  @shown is some(shown) and identical(shown.value, state) and @tally.is_of(state, all_ids(state))
}

// However two screens reached a State, they have the same totals. A report is a new screen's.
pub proof fn screens_agree(one: Screen, other: Screen, state: State) {
  require one.shows(state), other.shows(state)

  claim one.tally.totals() == other.tally.totals()

  counts_the_trace(one.tally, state)    // One has the State's own totals,
  counts_the_trace(other.tally, state)  // and so has the other.
}

pub fn Screen.is_behind(self, state: State) -> Bool {
  // A screen that isn't behind has missed nothing.
  claim every earlier: State, id: Id {
    if not result and @shows(earlier) and leads_to(earlier, state) {
      is_untouched(earlier, state, id)
    }
  }

  @shown?.revision != state.revision
}

// Passes `send` each line of each card that may have changed, in order, and calls `pause` now and
// then until there's one to send. Returns the lines that end the report or update.
pub fn Screen.catch_up<E>(
  edit self,
  state: Frozen<State>,
  pause: fn() fails E,
  send: fn(Line) fails E,
) -> Text {
  // Rule 12: however the screen got here, it ends with the totals of the whole trace.
  claim if succeeds and (old self).is_blank() { @shows(state) }
  claim every earlier: State {
    if succeeds and (old self).shows(earlier) and leads_to(earlier, state) { @shows(state) }
  }

  claim if succeeds and @shows(state) {
    are_totals_of(state, @tally.totals())
      and is_coverage_of(state, @tally.count(:covered), @tally.risks())
  } by {
    counts_the_trace(@tally, state)
  }

  claim if succeeds {
    totals = @tally.totals()
    result
      == "totals verified {totals.verified}/{totals.requirements} "
        + "passing {totals.passing}/{totals.tests} failed {totals.failed}\n"
        + build_line(state.build)
        + "coverage {@tally.count(:covered)}/{@tally.risks()} revision {state.revision}\n"
  }

  // Rule 13: it draws every card at first, and later leaves one out only if nothing behind it has
  // changed.
  claim every id: Id {
    if succeeds and (old self).is_blank() and state.items.row(id) is not none { was_drawn(id) }
  }

  claim every earlier: State, id: Id {
    if succeeds and (old self).shows(earlier) and leads_to(earlier, state) {
      was_drawn(id) or is_untouched(earlier, state, id)
    }
  }

  // All that it sends is those cards, as they are in this State.
  claim never uses Transcript.emit except [Screen.draw]
  claim before Screen.draw(_, survey, _, _) { identical(survey.state, state.value) }

  // The earlier State is given away before anything is sent, so a slow client doesn't keep it.
  ids = uncount_stale_cards(edit @tally, @shown.take(), state, pause)
  @draw_each(state, ids, send)
  @shown = state

  totals_line(@tally.totals())
    + build_line(state.build)
    + cards.coverage_line(@tally.count(:covered), @tally.risks(), state.revision)
}

// ## Finding the cards to draw

// Takes each card that may have changed since `shown` out of the tally, and returns their ids.
fn uncount_stale_cards<E>(
  edit tally: Tally,
  take shown: Frozen<State>?,
  state: State,
  pause: fn() fails E,
) -> List<Id> {
  claim if succeeds { result.all_distinct(id => id) }
  claim if succeeds and shown is none {
    tally.lacks_just(state, result)
      and every id: Id { result.has(id) == (state.items.row(id) is not none) }
  }

  claim if succeeds and shown is some(earlier) and leads_to(earlier, state) {
    (every id: Id { result.has(id) or is_untouched(earlier, state, id) })
      and if (old tally).is_of(earlier, all_ids(earlier)) { tally.lacks_just(state, result) }
  }

  earlier = shown else {
    ids = state.items.all().keys()
    tally = Tally.new()
    proof all_are_counted(state, ids)
    return ids
  }

  has_new_build = earlier.build?.name != state.build?.name
  ids = stale_ids(earlier, state, has_new_build)
  if has_new_build {
    tally = Tally.new()
    proof all_are_counted(state, ids)
  } else {
    uncount(edit tally, earlier, ids, pause)
    proof if leads_to(earlier, state) { the_rest_count_alike(earlier, state, ids) }
  }

  ids
}

// This is a function of its own so that its sets are freed before the screen waits for anything.
fn stale_ids(earlier: State, state: State, has_new_build: Bool) -> List<Id> {
  proved require has_new_build == (current_build(earlier) != current_build(state))

  claim result.all_distinct(id => id)
  claim if has_new_build {
    every id in all_ids(state) { result.has(id) }
  }

  claim every id: Id {
    if leads_to(earlier, state) { result.has(id) or is_untouched(earlier, state, id) }
  }

  var changed = Set.of(state.changed_since(earlier.revision))

  // A switch of build stamps no item, since it may change every verdict.
  if has_new_build { changed.extend(state.items.all().keys()) }

  // Doubt spreads up from a test to its requirements, and from those to their risks.
  with_dependents(state, with_dependents(state, changed)).keys().sorted()
}

fn with_dependents(state: State, ids: Set<Id>) -> Set<Id> {
  claim every id: Id {
    if ids.has(id) { result.has(id) }
  }

  claim every upper: Id, lower: Id {
    if ids.has(lower) and is_linked(state, upper, lower) { result.has(upper) }
  }

  var reached = copy ids
  for id in ids { reached.extend(state.above(id)) }
  reached
}

// Takes these cards out of the tally, as they were in the earlier State.
fn uncount<E>(edit tally: Tally, earlier: State, ids: [Id], pause: fn() fails E) {
  claim every standing: Standing {
    fails
      or tally.count(standing) == (old tally).count(standing) - number_of(earlier, ids, standing)
  }

  var survey = Survey(earlier)
  for at, id in ids {
    invariant every standing: Standing {
      tally.count(standing) == (old tally).count(standing) - number_of(earlier, ids[..at], standing)
    }

    if earlier.items.get(id) is some(item) { tally.subtract(standing_from(item, survey.gap(id))) }
    pause()
  }
}

// ## Drawing them

spec fn was_drawn(id: Id) -> Bool {
  any Screen.draw(_, _, drawn, _) returned _ { drawn == id }
}

fn Screen.draw_each<E>(edit self, state: State, ids: [Id], send: fn(Line) fails E) {
  claim if succeeds {
    every id in ids { was_drawn(id) }
  }

  claim if succeeds and (old @tally).lacks_just(state, ids) { @tally.is_of(state, all_ids(state)) }

  var survey = Survey(state)
  for at, id in ids {
    invariant every done in ids[..at] { was_drawn(done) }
    invariant every standing: Standing {
      @tally.count(standing) == (old @tally).count(standing) + number_of(state, ids[..at], standing)
    }

    @draw(edit survey, id, send)
  }
}

// Sends the item's card, and counts it toward the totals.
fn Screen.draw<E>(edit self, edit survey: Survey, id: Id, send: fn(Line) fails E) {
  spec drawn = standing_of((old survey).state, id)
  claim identical(survey.state, old survey.state)
  claim every standing: Standing {
    @tally.count(standing) == (old @tally).count(standing) + if drawn == standing { 1 } else { 0 }
  }

  // All that it sends is the item's card, once, or else word that the item is gone.
  claim never uses Transcript.emit except [cards.write, cards.write_removal]
  claim before cards.write(state, written, _, _, _) {
    identical(state, (old survey).state) and written == id
  }

  claim before cards.write_removal(removed, _) { removed == id and drawn is none }
  claim if succeeds { cards.write.calls.size + cards.write_removal.calls.size == 1 }

  if survey.state.items.get(id) is some(item) {
    gap = survey.gap(id)
    @tally.add(standing_from(item, gap))
    _ = cards.write(survey.state, id, item, gap, send)
  } else {
    _ = cards.write_removal(id, send)
  }
}
