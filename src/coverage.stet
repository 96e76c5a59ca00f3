// Works out which links are confirmed and which risks are covered. No verdict is saved, so none can
// be left over from before an edit.
import ./meaning {
  current_build, explains, fits_its_item, has_failed, is_a, is_confirmed, is_covered,
  is_current_review, is_layered, last_run, latest_review, is_linked, is_passing, is_verified,
  was_reviewed,
}
import ./state { Item, Kind, Link, Review, State }
import ./words { Id }

// A suspect link has been confirmed, but not with the wording that it has now. It holds its latest
// review.
pub type LinkStatus = unreviewed | suspect(Review) | confirmed(Review)

pub fn link_status(state: State, upper: Id, lower: Id) -> LinkStatus {
  // Rule 4: a link is confirmed just while one of its reviews saw what both ends say now.
  claim (result is :confirmed(_)) == is_confirmed(state, upper, lower)
  claim (result is :unreviewed) == not was_reviewed(state, upper, lower)
  claim if result is :confirmed(review) { is_current_review(state, upper, lower, review) }
  claim if result is :suspect(review) { review == latest_review(state, upper, lower) }

  link = state.links.get((upper, lower)) else panic("the caller found this link")
  status_of(link, known_item(state, upper), known_item(state, lower))
}

fn status_of(link: Link, upper: Item, lower: Item) -> LinkStatus {
  review = link.review_of(upper.fingerprint, lower.fingerprint)
  if review is some(current) { return :confirmed(current) }
  :suspect(link.reviews.last() else return :unreviewed)
}

pub type Reason =
  | no_safeguard
  | no_test
  | link_unreviewed
  | link_suspect
  | test_not_run
  | test_failed
  | pass_outdated     // The test passed, but not with the wording that it has now.
  | pass_other_build  // It passed with that wording, but not on the current build.

// Why an item is open. The chain leads from the item down its links, and the reason is about the
// chain's last item, or its last link.
pub data Gap { chain: List<Id>, reason: Reason }

// Finds gaps in one State. Many risks can share a safeguard, so it remembers the answers that are
// costly. It borrows the State, which therefore can't change under those answers.
pub type Survey { pub readonly state: read State, requirement_gaps: Map<Id, Gap?> = Map() }
  claim every id, gap in @requirement_gaps {
    (gap is none) == is_verified(@state, id)
      and if gap is some(found) { explains(@state, id, found) }
  }
  claim every id, gap in @requirement_gaps { fits(@state, id, :requirement, gap) }

// The gap fits the item where it ends, provided that it starts from an item of this kind.
spec fn fits(state: State, id: Id, kind: Kind, gap: Gap?) -> Bool {
  if is_layered(state) and is_a(state, id, kind) and gap is some(found) {
    fits_its_item(state, found)
  }
}

pub fn Survey.new(state: State) -> Survey { Survey { state } }

// Returns none for a covered risk, a verified requirement or a passing test. If there are several
// gaps, it returns the first in the order of ids.
pub fn Survey.gap(edit self, id: Id) -> Gap? {
  claim identical(@state, old @state)

  // Rule 6: the verdict is the true one, and so is the reason for an open item.
  claim if @state.items.row(id) is some(item) {
    (result is none) == match item.kind {
      :risk => is_covered(@state, id)
      :requirement => is_verified(@state, id)
      :test => is_passing(@state, id)
    }
  }

  claim if result is some(gap) { explains(@state, id, gap) }
  claim if is_layered(@state) and result is some(gap) { fits_its_item(@state, gap) }

  // Whatever else is true, a risk is never covered while a test below it is failing.
  claim if @state.items.row(id)?.kind == :risk and result is none {
    every safeguard: Id, test: Id {
      not (is_linked(@state, id, safeguard)
        and is_linked(@state, safeguard, test)
        and has_failed(@state, test))
    }
  }

  // Nor is it covered on a pass from another build.
  claim if @state.items.row(id)?.kind == :risk and result is none {
    every safeguard: Id, test: Id {
      if is_linked(@state, id, safeguard) and is_linked(@state, safeguard, test) {
        last_run(@state, test) is some(run) and run.build == current_build(@state)
      }
    }
  }

  item = known_item(@state, id)
  match item.kind {
    :risk => @gap_below(id, :risk)
    :requirement => @requirement_gap(id)
    :test => test_gap(@state, id, item)
  }
}

// Walks the links down from a risk or a requirement, and returns the first gap in a link or under
// it.
fn Survey.gap_below(edit self, id: Id, kind: Kind) -> Gap? {
  proved require kind is not :test
  decreases if kind is :risk { 2 } else { 0 }  // A risk's walk only leads to a requirement's.

  claim identical(@state, old @state)
  claim (result is none)
    == if kind is :risk { is_covered(@state, id) } else { is_verified(@state, id) }
  claim if result is some(gap) { explains(@state, id, gap) }
  claim fits(@state, id, kind, result)

  state = @state
  if state.links.count_under(id) == 0 {
    return Gap { chain: [id], reason: if kind is :risk { :no_safeguard } else { :no_test } }
  }

  // Most of an update's time goes here, so it looks up just one row for each link.
  upper = known_item(state, id)
  for link in state.links.all().under(id) {
    invariant every done: Id {
      if is_linked(state, id, done) and not _rest.rows_left().has((id, done)) {
        is_confirmed(state, id, done)
          and if kind is :risk { is_verified(state, done) } else { is_passing(state, done) }
      }
    }

    lower_id = link.key().1
    prove state.links.row((id, lower_id)) == link.value()
    lower = known_item(state, lower_id)
    if link_gap(id, lower_id, status_of(link.value(), upper, lower)) is some(gap) { return gap }

    under = if kind is :risk {
      @requirement_gap(lower_id)
    } else {
      test_gap(state, lower_id, lower)
    }

    if under is some(gap) { return gap.reached_from(id) }
  }

  none
}

fn Survey.requirement_gap(edit self, id: Id) -> Gap? {
  decreases 1

  claim identical(@state, old @state)
  claim (result is none) == is_verified(@state, id)
  claim if result is some(gap) { explains(@state, id, gap) }
  claim fits(@state, id, :requirement, result)

  if @requirement_gaps.get(id) is some(known) { return known }
  gap = @gap_below(id, :requirement)
  if is_worth_remembering(@state, id) { @requirement_gaps[id] = gap }
  gap
}

// Each screen has its own Survey, so it only keeps the answers that save the most work. With this
// threshold, the quota on links allows 3,500 of those, and all the others together take under half
// a second.
const min_visits_to_remember = 200

// Without the answer, each of the requirement's risks would visit each of its tests.
fn is_worth_remembering(state: State, requirement: Id) -> Bool {
  risks = state.links.count_by(it => it.lower, requirement)
  tests = state.links.count_under(requirement)
  risks * tests >= min_visits_to_remember
}

fn test_gap(state: State, id: Id, item: Item) -> Gap? {
  proved require state.items.row(id) == item
  claim (result is none) == is_passing(state, id)
  claim if result is some(gap) { explains(state, id, gap) }
  claim fits(state, id, :test, result)

  reason: Reason = match item.last_run?.outcome {
    none => :test_not_run
    some(:failed) => :test_failed
    some(:passed(seen)) if seen != item.fingerprint => :pass_outdated
    some(:passed(_)) if item.last_run?.build != state.build?.name => :pass_other_build
    some(:passed(_)) => return none
  }

  Gap { chain: [id], reason }
}

fn link_gap(upper: Id, lower: Id, status: LinkStatus) -> Gap? {
  match status {
    :unreviewed => Gap { chain: [upper, lower], reason: :link_unreviewed }
    :suspect(_) => Gap { chain: [upper, lower], reason: :link_suspect }
    :confirmed(_) => none
  }
}

fn Gap.reached_from(self, upper: Id) -> Gap { Gap { chain: [upper] + @chain, reason: @reason } }

fn known_item(state: State, id: Id) -> Item {
  state.items.get(id) else panic("the caller found this item, or a link to it")
}
