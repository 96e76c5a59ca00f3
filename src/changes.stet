// The changes that a client can ask for. Nothing here waits, so each is made whole or not at all.
//
// The claims on `apply` are grouped by the numbered rules in NOTES.md. These rules have claims in
// other files too, where a comment names the rule:
// - 1 and 2, on signing in: main.stet, talk.stet and team.stet
// - 4 and 6, on what a card shows: coverage.stet and cards.stet
// - 12 and 13, on totals and updates: screen.stet
// - 14, on saving: saving.stet
import ./meaning {
  adds_to_history, are_totals_of, current_build, has_every_card, has_failed, has_same_trace, is_a,
  is_confirmed, is_covered, is_current, is_fully_covered, is_layered, is_linked, is_passing,
  is_valid, last_run, leads_to_failure, was_reviewed, wording_now, wording_of,
}
import ./refusal { Refusal }
import ./releases
import ./team { Role, User }
import ./state { Build, Deletion, Kind, Outcome, Signature, State }
import ./words { Fingerprint, Id, Wording, fingerprint_of }

// `seen` is the fingerprint of the wording that the client was looking at.
pub type Change =
  | add(kind: Kind, id: Id, wording: Wording)
  | reword(id: Id, seen: Fingerprint, wording: Wording)
  | remove(id: Id, seen: Fingerprint)
  | link(upper: Id, lower: Id)
  | unlink(upper: Id, lower: Id)
  | confirm(upper: Id, upper_seen: Fingerprint, lower: Id, lower_seen: Fingerprint)
  | record_run(id: Id, outcome: Outcome, build: Id?)
  | switch_build(name: Id)
  | release(name: Id, revision: Int)

fn is_allowed(state: State, role: Role, change: Change) -> Bool {
  match role {
    :viewer => false
    :member => not needs_reviewer(state, change)
    :reviewer => true
  }
}

// A link or an item that isn't there needs no reviewer, so a member is told that it's missing.
fn needs_reviewer(state: State, change: Change) -> Bool {
  match change {
    :confirm(_, _, _, _) | :release(_, _) => true
    :unlink(upper, lower) => state.links.get((upper, lower)) is some(link)
      and (not link.reviews.is_empty() or has_failure_at_or_below(state, lower))
    :remove(id, _) => state.items.get(id)?.kind == :risk
    :add(_, _, _) | :reword(_, _, _) | :link(_, _) | :record_run(_, _, _) | :switch_build(_) =>
      false
  }
}

fn has_failure_at_or_below(state: State, id: Id) -> Bool {
  claim result == leads_to_failure(state, id)

  last_run_failed(state, id) or state.below(id).any(test => last_run_failed(state, test))
}

fn last_run_failed(state: State, id: Id) -> Bool {
  state.items.get(id)?.last_run?.outcome is some(:failed)
}

// Returns the item's fingerprint, if the change gave it a wording.
pub fn apply(edit state: State, user: User, now: Moment, change: Change) -> Fingerprint? {
  spec signature = Signature { name: user.name, at: now }

  // ## Every change

  // A refusal changes nothing, so the claims below only have to say that a change fails.
  claim if fails { identical(state, old state) }

  // What's acknowledged has been done, so no risk or link goes quietly missing from the trace.
  claim if succeeds {
    match change {
      :add(kind, id, wording) => is_a(state, id, kind) and wording_now(state, id) == wording
      :remove(id, _) => state.items.row(id) is none
      :link(upper, lower) => is_linked(state, upper, lower)
      :unlink(upper, lower) => not is_linked(state, upper, lower)
      else => true
    }
  }

  // An item keeps its kind until it's removed, so that's the only way for a risk to leave the
  // total.
  claim every id: Id, kind: Kind {
    if is_a(old state, id, kind) and not is_a(state, id, kind) {
      change is :remove(removed, _) and removed == id
    }
  }

  // A removed item's id never comes to mean something else.
  claim every id: Id, fingerprint: Fingerprint {
    if wording_of(old state, id, fingerprint) is not none and (old state).items.row(id) is none {
      state.items.row(id) is none
    }
  }

  // A new wording is saved in its author's own name.
  claim every key: (Id, Fingerprint) {
    if (old state).versions.row(key) is none and state.versions.row(key) is some(version) {
      version.author.name == user.name
    }
  }

  // `State.rules` asks for these.
  claim state.is_draft_of(old state)
  claim if is_layered(old state) { is_layered(state) }

  // ## Rule 1: who may change and confirm

  claim if user.role is :viewer { fails }

  // Whatever the change is, a review can only come from a reviewer, in their own name.
  claim every ends: (Id, Id) {
    if state.links.row(ends) is some(link) {
      every review in link.reviews {
        ((old state).links.row(ends) is some(earlier) and earlier.reviews.has(review))
          or (user.role is :reviewer and review.reviewer.name == user.name)
      }
    }
  }

  // ## Rule 3: a confirmation of outdated wording is refused

  // The fingerprints that count are the ones that the client sent.
  claim if change is :confirm(upper, upper_seen, lower, lower_seen) {
    if not is_current(old state, upper, upper_seen)
        or not is_current(old state, lower, lower_seen) {
      fails
    }
  }

  // A reviewer's confirmation of current wording is accepted, and counts at once.
  claim if user.role is :reviewer
      and change is :confirm(upper, upper_seen, lower, lower_seen)
      and is_current(old state, upper, upper_seen)
      and is_current(old state, lower, lower_seen)
      and (old state).links.row((upper, lower)) is some(link)
      and link.reviews.size < 1_000 {
    succeeds and is_confirmed(state, upper, lower)
  }

  // ## Rule 4: a review stays with the wording that it saw

  // Only `link` makes a link, and only `confirm` adds a review, of the wording that was seen.
  claim every upper: Id, lower: Id {
    if state.links.row((upper, lower)) is some(link) {
      match (old state).links.row((upper, lower)) {
        none => change == :link(upper, lower) and link.reviews.is_empty()
        some(earlier) => every review in link.reviews {
          earlier.reviews.has(review)
            or change == :confirm(upper, review.upper, lower, review.lower)
        }
      }
    }
  }

  // A link keeps every review for as long as it's linked.
  claim every upper: Id, lower: Id {
    if (old state).links.row((upper, lower)) is some(earlier) and change != :unlink(upper, lower) {
      state.links.row((upper, lower)) is some(link)
        and every review in earlier.reviews { link.reviews.has(review) }
    }
  }

  // An edit back to a wording that the item has had is accepted. `restoring_undoes_an_edit`, below,
  // says what that restores.
  claim if user.role is not :viewer
      and change is :reword(id, seen, wording)
      and is_current(old state, id, seen)
      and wording_of(old state, id, fingerprint_of(wording)) == wording {
    succeeds
  }

  // ## Rule 5: no edit is overwritten by someone who hasn't seen it

  claim if succeeds and change is :reword(id, seen, wording) {
    is_current(old state, id, seen) and wording_now(state, id) == wording
  }

  claim if change is :remove(id, seen) and not is_current(old state, id, seen) { fails }

  // Whatever the change is, an item only loses its wording to someone who has seen it.
  claim every id: Id, seen: Fingerprint {
    if is_current(old state, id, seen) and not is_current(state, id, seen) {
      change == :remove(id, seen)
        or (change is :reword(edited, saw, _) and edited == id and saw == seen)
    }
  }

  // ## Rule 6: only a pass of the current wording, on the current build, counts

  // A pass of outdated wording is refused.
  claim if change is :record_run(id, :passed(seen), _) and not is_current(old state, id, seen) {
    fails
  }

  // So is a pass on any build but the current one.
  claim if change is :record_run(_, :passed(_), build) and build != current_build(old state) {
    fails
  }

  // A pass of a test's current wording on the current build is accepted, and so is any failure.
  claim if user.role is not :viewer
      and change is :record_run(id, outcome, build)
      and is_a(old state, id, :test) {
    match outcome {
      :failed => succeeds
      :passed(seen) => if is_current(old state, id, seen) and build == current_build(old state) {
        succeeds and is_passing(state, id)
      }
    }
  }

  // Only a report changes a test's last run, which is then just what was reported, and by whom.
  claim every test: Id {
    if state.items.row(test) is not none and last_run(state, test) != last_run(old state, test) {
      change is :record_run(id, outcome, build)
        and id == test
        and last_run(state, test) is some(run)
        and run.outcome == outcome
        and run.build == build
        and run.reporter.name == user.name
    }
  }

  // Only a switch changes the build, in its maker's name. Naming the current one changes nothing.
  claim if user.role is not :viewer and change is :switch_build(name) {
    succeeds
      and if current_build(old state) == name {
        identical(state, old state)
      } else {
        state.build == Build { name, by: signature }
      }
  } else {
    state.build == (old state).build
  }

  // A test never starts to pass on wording or a build that nobody ran. Either this is a pass of
  // both, or it's a return to the very wording or build of its last pass.
  claim every test: Id {
    if is_passing(state, test) and not is_passing(old state, test) {
      match change {
        :record_run(id, :passed(seen), build) =>
          id == test and is_current(old state, test, seen) and build == current_build(state)
        :reword(id, _, wording) => id == test
          and last_run(old state, test)?.outcome is some(:passed(ran))
          and wording_of(state, test, ran) == wording
        :switch_build(name) => last_run(old state, test)?.build == name
        else => false
      }
    }
  }

  // ## Rule 7: no edit or switch of build hides a failure

  // A failure that's accepted counts at once.
  claim if succeeds and change is :record_run(id, :failed, _) { has_failed(state, id) }

  // Whatever the change is, a failed test stays failed unless it's removed, or someone reports a
  // pass of the wording that it has then.
  claim every test: Id {
    if has_failed(old state, test)
        and not has_failed(state, test)
        and state.items.row(test) is not none {
      change is :record_run(id, :passed(seen), _) and id == test and is_current(state, test, seen)
    }
  }

  // ## Rule 8: what a member can't unlink or remove

  // Only a reviewer may unlink a link that has a review or leads to a failed test. Members may
  // unlink the rest.
  claim if user.role is not :viewer and change is :unlink(upper, lower) {
    if not is_linked(old state, upper, lower) {
      fails Refusal.no_such_link
    } else if user.role is :member
        and (was_reviewed(old state, upper, lower) or leads_to_failure(old state, lower)) {
      fails Refusal.forbidden
    } else {
      succeeds
    }
  }

  // Only a reviewer may remove a risk. Members may remove the rest.
  claim if user.role is not :viewer and change is :remove(id, _) {
    (fails Refusal.forbidden) == (user.role is :member and is_a(old state, id, :risk))
  }

  // Whatever a member does, a failed test stays under its risk, and stays failed unless this is
  // its pass.
  claim every risk: Id, safeguard: Id, test: Id {
    if user.role is not :reviewer
        and is_linked(old state, risk, safeguard)
        and is_linked(old state, safeguard, test)
        and has_failed(old state, test) {
      is_linked(state, risk, safeguard)
        and is_linked(state, safeguard, test)
        and (has_failed(state, test) or (change is :record_run(id, :passed(_), _) and id == test))
    }
  }

  // Nor is any review dropped.
  claim every ends: (Id, Id) {
    if user.role is not :reviewer and (old state).links.row(ends) is some(earlier) {
      every review in earlier.reviews {
        state.links.row(ends) is some(link) and link.reviews.has(review)
      }
    }
  }

  // Nor does any risk leave the total.
  claim every id: Id {
    if user.role is not :reviewer and is_a(old state, id, :risk) { is_a(state, id, :risk) }
  }

  // ## Rule 9: every unlink and removal is in the history

  // Whatever the change is, a link or an item only goes with a record of who took it out, and when.
  claim every upper: Id, lower: Id {
    if is_layered(old state)
        and is_linked(old state, upper, lower)
        and not is_linked(state, upper, lower) {
      deletion = Deletion { what: :link(upper, lower), by: signature }
      adds_to_history(old state, state, upper, deletion)
        and adds_to_history(old state, state, lower, deletion)
    }
  }

  claim every id: Id {
    if (old state).items.row(id) is not none and state.items.row(id) is none {
      adds_to_history(old state, state, id, Deletion { what: :item(id), by: signature })
    }
  }

  // Nothing else is put on record, and nothing that's there is changed or lost.
  claim every id: Id, number: Int {
    if state.deletions.row((id, number)) != (old state).deletions.row((id, number)) {
      succeeds and (old state).deletions.row((id, number)) is none and match change {
        :unlink(upper, lower) => id == upper or id == lower
        :remove(removed, _) => id == removed
        else => false
      }
    }
  }

  // ## Rules 10 and 11: a release is signed as the reviewer saw it, and never changes

  // A release gets the first error that applies, and is signed if none does.
  claim if change is :release(name, revision) {
    if user.role is not :reviewer {
      fails Refusal.forbidden
    } else if (old state).releases.row(name) is not none {
      fails Refusal.id_taken
    } else if revision != (old state).revision {
      fails Refusal.outdated
    } else if current_build(old state) is none {
      fails Refusal.no_build
    } else if not is_fully_covered(old state) {
      fails Refusal.not_covered
    } else {
      succeeds and state.releases.row(name) is not none
    }
  }

  // Signing leaves the trace as it was.
  claim if change is :release(_, _) { has_same_trace(old state, state) }

  // Whatever the change is, a release is never changed or lost. A new one is signed by a reviewer,
  // in their own name, at the revision that they named, with every risk covered.
  claim every name: Id {
    if state.releases.row(name) != (old state).releases.row(name) {
      (old state).releases.row(name) is none
        and user.role is :reviewer
        and change == :release(name, state.revision)
        and is_fully_covered(old state)
        and state.releases.row(name) is some(release)
        and release.signer == signature
        and release.revision == state.revision
        and release.build == state.build
        and has_every_card(state, name)
        and release.totals is some(totals)
        and are_totals_of(old state, totals)
    }
  }

  // Nor is a card of a signed release changed, added or lost.
  claim every name: Id, id: Id {
    if (old state).releases.row(name) is not none {
      state.signed_cards.row((name, id)) == (old state).signed_cards.row((name, id))
    }
  }

  // ## The code

  if not is_allowed(state, user.role, change) { fail Refusal.forbidden }
  by = Signature { name: user.name, at: now }
  match change {
    :add(kind, id, wording) => return state.add(kind, id, wording, by)
    :reword(id, seen, wording) => return state.reword(id, seen, wording, by)
    :remove(id, seen) => state.remove(id, seen, by)
    :link(upper, lower) => state.link(upper, lower)
    :unlink(upper, lower) => state.unlink(upper, lower, by)
    :confirm(upper, upper_seen, lower, lower_seen) =>
      state.confirm(upper, upper_seen, lower, lower_seen, by)
    :record_run(id, outcome, build) => state.record_run(id, outcome, build, by)
    :switch_build(name) => state.switch_build(name, by)
    :release(name, revision) => releases.sign(edit state, name, revision, by)
  }

  none
}

// This is only here for its proof. After any edit, any member can restore the wording, and then
// just the same links are confirmed, and the same risks covered, as before.
pub fn restoring_undoes_an_edit(
  edit state: State,
  editor: User,
  restorer: User,
  now: Moment,
  id: Id,
  wording: Wording,
) -> ProofOnly<Bool> {
  proved require is_valid(state), restorer.role is not :viewer
  claim succeeds and result

  seen = state.items.get(id)?.fingerprint else return proof_only(true)
  original = state.version(id, seen).wording
  _ = apply(edit state, editor, now, :reword(id, seen, wording)) catch _ { return proof_only(true) }
  _ = apply(edit state, restorer, now, :reword(id, fingerprint_of(wording), original))

  // Every row that a verdict reads is back as it was.
  prove identical(state.links, (old state).links) and state.build == (old state).build
  prove every other: Id { state.items.row(other) == (old state).items.row(other) }

  proof_only(
    every upper: Id,
    lower: Id {
      is_confirmed(state, upper, lower) == is_confirmed(old state, upper, lower)
        and is_covered(state, upper) == is_covered(old state, upper)
    },
  )
}
