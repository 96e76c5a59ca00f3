// What SPEC.md's words mean, for the claims. These read the saved rows directly, and share no
// function with the code that they judge.
import ./coverage { Gap }
import ./state { Deletion, Kind, Review, Run, State, Totals }
import ./tally { Standing }
import ./words { Fingerprint, Id, Wording, fingerprint_of }

pub spec fn is_current(state: State, id: Id, seen: Fingerprint) -> Bool {
  state.items.row(id) is some(item) and item.fingerprint == seen
}

pub spec fn is_a(state: State, id: Id, kind: Kind) -> Bool {
  state.items.row(id) is some(item) and item.kind == kind
}

pub spec fn is_linked(state: State, upper: Id, lower: Id) -> Bool {
  state.links.row((upper, lower)) is not none
}

pub spec fn has_links(state: State, upper: Id) -> Bool {
  any lower: Id { is_linked(state, upper, lower) }
}

// Both ends of every link exist, and the lower is one level down. `State.rules` proves that each
// change keeps this true.
pub spec fn is_layered(state: State) -> Bool {
  every upper: Id, lower: Id {
    if is_linked(state, upper, lower) {
      (is_a(state, upper, :risk) and is_a(state, lower, :requirement))
        or (is_a(state, upper, :requirement) and is_a(state, lower, :test))
    }
  }
}

pub spec fn was_reviewed(state: State, upper: Id, lower: Id) -> Bool {
  state.links.row((upper, lower)) is some(link) and link.reviews.size > 0
}

pub spec fn is_confirmed(state: State, upper: Id, lower: Id) -> Bool {
  state.links.row((upper, lower)) is some(link) and any review in link.reviews {
    is_current(state, upper, review.upper) and is_current(state, lower, review.lower)
  }
}

// One of the link's own reviews, which saw what both of its ends say now.
pub spec fn is_current_review(state: State, upper: Id, lower: Id, review: Review) -> Bool {
  state.links.row((upper, lower)) is some(link)
    and link.reviews.has(review)
    and is_current(state, upper, review.upper)
    and is_current(state, lower, review.lower)
}

pub spec fn latest_review(state: State, upper: Id, lower: Id) -> Review? {
  link = state.links.row((upper, lower)) else return none
  link.reviews.last()
}

pub spec fn last_run(state: State, test: Id) -> Run? { state.items.row(test)?.last_run }

pub spec fn has_failed(state: State, test: Id) -> Bool {
  state.items.row(test) is some(item) and item.last_run is some(run) and run.outcome is :failed
}

// The item is a test whose last run failed, or is linked to one.
pub spec fn leads_to_failure(state: State, id: Id) -> Bool {
  has_failed(state, id) or any test: Id { is_linked(state, id, test) and has_failed(state, test) }
}

pub spec fn current_build(state: State) -> Id? { state.build?.name }

pub spec fn is_passing(state: State, test: Id) -> Bool {
  state.items.row(test) is some(item)
    and item.last_run is some(run)
    and run.outcome is :passed(seen)
    and seen == item.fingerprint
    and run.build == current_build(state)
}

pub spec fn is_verified(state: State, requirement: Id) -> Bool {
  has_links(state, requirement) and every test: Id {
    if is_linked(state, requirement, test) {
      is_confirmed(state, requirement, test) and is_passing(state, test)
    }
  }
}

pub spec fn is_covered(state: State, risk: Id) -> Bool {
  has_links(state, risk) and every safeguard: Id {
    if is_linked(state, risk, safeguard) {
      is_confirmed(state, risk, safeguard) and is_verified(state, safeguard)
    }
  }
}

// There's a risk, and none is open.
pub spec fn is_fully_covered(state: State) -> Bool {
  (any risk: Id { is_a(state, risk, :risk) }) and every risk: Id {
    if is_a(state, risk, :risk) { is_covered(state, risk) }
  }
}

// A risk that's covered, a requirement that's verified or a test that's passing.
pub spec fn is_in_order(state: State, id: Id) -> Bool {
  (is_a(state, id, :risk) and is_covered(state, id))
    or (is_a(state, id, :requirement) and is_verified(state, id))
    or (is_a(state, id, :test) and is_passing(state, id))
}

// What the item counts as, or none if there's no such item.
pub spec fn standing_of(state: State, id: Id) -> Standing? {
  item = state.items.row(id) else return none
  match item.kind {
    :risk => if is_covered(state, id) { :covered } else { :open_risk }
    :requirement => if is_verified(state, id) { :verified } else { :open_requirement }
    :test if is_passing(state, id) => :passing
    :test => if has_failed(state, id) { :failed } else { :open_test }
  }
}

// The gap's chain starts at the item and follows real links, and its reason is true where it ends.
pub spec fn explains(state: State, id: Id, gap: Gap) -> Bool {
  chain = gap.chain
  chain.size >= 1
    and chain[0] == id
    and (every i in 1..chain.size { is_linked(state, chain[i - 1], chain[i]) })
    and is_reason_true(state, gap)
}

// The reason is one that the item at the chain's end can have. A risk has never been run, and a
// test has no links below it, but that's not why either is open.
pub spec fn fits_its_item(state: State, gap: Gap) -> Bool {
  last = gap.chain.last() else return false
  match gap.reason {
    :no_safeguard => is_a(state, last, :risk)
    :no_test => is_a(state, last, :requirement)
    :link_unreviewed | :link_suspect => is_a(state, last, :requirement) or is_a(state, last, :test)
    :test_not_run | :test_failed | :pass_outdated | :pass_other_build => is_a(state, last, :test)
  }
}

// Whatever gap these two allow is a real obstacle: no covered risk has one.
pub proof fn no_gap_fits_a_covered_risk(state: State, risk: Id, gap: Gap) {
  require is_layered(state), is_a(state, risk, :risk)
  require explains(state, risk, gap), fits_its_item(state, gap)

  claim not is_covered(state, risk)
}

spec fn is_reason_true(state: State, gap: Gap) -> Bool {
  last = gap.chain.last() else return false
  before_last = gap.chain.get(gap.chain.size - 2)
  match gap.reason {
    :no_safeguard | :no_test => not has_links(state, last)
    :link_unreviewed => before_last is some(upper) and not was_reviewed(state, upper, last)
    :link_suspect => before_last is some(upper)
      and was_reviewed(state, upper, last)
      and not is_confirmed(state, upper, last)
    :test_not_run => state.items.row(last) is some(item) and item.last_run is none
    :test_failed => has_failed(state, last)
    :pass_outdated => state.items.row(last) is some(item)
      and item.last_run is some(run)
      and run.outcome is :passed(seen)
      and seen != item.fingerprint
    :pass_other_build => last_run(state, last) is some(run)
      and run.outcome is :passed(seen)
      and is_current(state, last, seen)
      and run.build != current_build(state)
  }
}

// ## Totals

// The id of each item, once.
pub spec fn all_ids(state: State) -> [Id] {
  claim result.all_distinct(id => id)
  claim every id: Id { result.has(id) == (state.items.row(id) is not none) }

  state.items.contents().keys()
}

pub spec fn are_totals_of(state: State, totals: Totals) -> Bool {
  ids = all_ids(state)
  totals.requirements == ids.count(id => is_a(state, id, :requirement))
    and totals.verified == ids.count(id => is_a(state, id, :requirement) and is_verified(state, id))
    and totals.tests == ids.count(id => is_a(state, id, :test))
    and totals.passing == ids.count(id => is_a(state, id, :test) and is_passing(state, id))
    and totals.failed == ids.count(id => is_a(state, id, :test) and has_failed(state, id))
}

pub spec fn is_coverage_of(state: State, covered: Int, risks: Int) -> Bool {
  ids = all_ids(state)
  risks == ids.count(id => is_a(state, id, :risk))
    and covered == ids.count(id => is_a(state, id, :risk) and is_covered(state, id))
}

// ## Fingerprints and exact wording

pub spec fn wording_of(state: State, id: Id, fingerprint: Fingerprint) -> Wording? {
  state.versions.row((id, fingerprint))?.wording
}

pub spec fn wording_now(state: State, id: Id) -> Wording? {
  item = state.items.row(id) else return none
  wording_of(state, id, item.fingerprint)
}

// Every item's wording is saved, and every saved wording is under its own fingerprint.
// `State.rules` proves that each change keeps this true.
pub spec fn is_valid(state: State) -> Bool {
  (every id: Id {
    if state.items.row(id) is not none { wording_now(state, id) is not none }
  })
    and every id: Id, fingerprint: Fingerprint {
      if wording_of(state, id, fingerprint) is some(wording) {
        fingerprint_of(wording) == fingerprint
      }
    }
}

pub proof fn new_state_is_valid() { claim is_valid(State.new()) and is_layered(State.new()) }

// A link is confirmed just when one of its reviews saw what both ends say now, byte for byte,
// whatever they said in between. This doesn't assume that fingerprints never clash.
pub proof fn only_exact_wording_counts(state: State, upper: Id, lower: Id) {
  require is_valid(state), state.items.row(upper) is not none, state.items.row(lower) is not none

  claim is_confirmed(state, upper, lower)
    == (state.links.row((upper, lower)) is some(link) and any review in link.reviews {
      wording_of(state, upper, review.upper) == wording_now(state, upper)
        and wording_of(state, lower, review.lower) == wording_now(state, lower)
    })
}

// ## Deletions

// The item has just one more deletion on record, which is this one, under the count of its others.
pub spec fn adds_to_history(before: State, after: State, id: Id, deletion: Deletion) -> Bool {
  count = before.deletions.count_under(id)
  before.deletions.row((id, count)) is none
    and after.deletions.row((id, count)) == deletion
    and every number: Int {
      number == count or after.deletions.row((id, number)) == before.deletions.row((id, number))
    }
}

// ## Releases

// The release has a card for the item, with the kind and the wording that it has now.
pub spec fn has_card(state: State, release: Id, id: Id) -> Bool {
  state.signed_cards.row((release, id)) is some(card)
    and is_a(state, id, card.kind)
    and is_current(state, id, card.fingerprint)
}

pub spec fn has_every_card(state: State, release: Id) -> Bool {
  every id: Id {
    if state.items.row(id) is not none { has_card(state, release, id) }
  }
}

pub spec fn keeps_other_cards(earlier: State, later: State, release: Id) -> Bool {
  every key: (Id, Id) {
    key.0 == release or later.signed_cards.row(key) == earlier.signed_cards.row(key)
  }
}

// Nothing differs but the releases.
pub spec fn has_same_trace(earlier: State, later: State) -> Bool {
  later.revision == earlier.revision
    and later.build == earlier.build
    and identical(later.stamps, earlier.stamps)
    and identical(later.items, earlier.items)
    and identical(later.versions, earlier.versions)
    and identical(later.links, earlier.links)
    and identical(later.deletions, earlier.deletions)
}

// ## Revisions

pub spec fn has_same_rows(earlier: State, later: State, id: Id) -> Bool {
  earlier.items.row(id) == later.items.row(id) and every lower: Id {
    earlier.links.row((id, lower)) == later.links.row((id, lower))
  }
}

// Nothing that the item's card is made from differs: its own row, those of the items up to two
// levels below it, their links, and the build. An id that has no item has no card.
pub spec fn is_untouched(earlier: State, later: State, id: Id) -> Bool {
  (current_build(earlier) == current_build(later) or later.items.row(id) is none)
    and has_same_rows(earlier, later, id)
    and every lower: Id {
      if is_linked(later, id, lower) {
        has_same_rows(earlier, later, lower) and every lowest: Id {
          if is_linked(later, lower, lowest) { has_same_rows(earlier, later, lowest) }
        }
      }
    }
}

pub proof fn untouched_keeps_its_verdict(earlier: State, later: State, id: Id) {
  require is_untouched(earlier, later, id)

  about is_untouched(earlier, later, id)

  claim is_covered(earlier, id) == is_covered(later, id)
  claim is_in_order(earlier, id) == is_in_order(later, id)
}

pub spec fn is_stamped_after(state: State, id: Id, revision: Int) -> Bool {
  state.stamps.row(id) is some(stamp) and stamp.revision > revision
}

// Each row that differs between the two has a stamp from in between, and another build has a later
// revision. `State.rules` proves this of each change that its guard lets through, and the lemma
// below extends that to any number of them.
pub spec fn leads_to(earlier: State, later: State) -> Bool {
  earlier.revision <= later.revision
    and (earlier.build == later.build or earlier.revision < later.revision)
    and every id: Id {
      (has_same_rows(earlier, later, id) and earlier.stamps.row(id) == later.stamps.row(id))
        or (earlier.revision < later.revision and is_stamped_after(later, id, earlier.revision))
    }
}

pub proof fn changes_add_up(first: State, second: State, third: State) {
  require leads_to(first, second), leads_to(second, third)

  claim leads_to(first, third)
}
