// The changes that a client can ask for. Nothing here waits, so each is made whole or not at all.
import ./refusal { Refusal }
import ./team { Role, User }
import ./state { Kind, Outcome, Signature, State }
import ./words { Fingerprint, Id, Wording }

// `seen` is the fingerprint of the wording that the client was looking at.
pub type Change =
  | add(kind: Kind, id: Id, wording: Wording)
  | reword(id: Id, seen: Fingerprint, wording: Wording)
  | remove(id: Id, seen: Fingerprint)
  | link(upper: Id, lower: Id)
  | unlink(upper: Id, lower: Id)
  | confirm(upper: Id, upper_seen: Fingerprint, lower: Id, lower_seen: Fingerprint)
  | record_run(id: Id, outcome: Outcome)

fn is_allowed(role: Role, change: Change) -> Bool {
  match role {
    :viewer => false
    :member => change is not :confirm(_, _, _, _)
    :reviewer => true
  }
}

// Returns the item's fingerprint, if the change gave it a wording.
pub fn apply(edit state: State, user: User, now: Moment, change: Change) -> Fingerprint? {
  if not is_allowed(user.role, change) { fail Refusal.forbidden }
  by = Signature { name: user.name, at: now }
  match change {
    :add(kind, id, wording) => return state.add(kind, id, wording, by)
    :reword(id, seen, wording) => return state.reword(id, seen, wording, by)
    :remove(id, seen) => state.remove(id, seen)
    :link(upper, lower) => state.link(upper, lower)
    :unlink(upper, lower) => state.unlink(upper, lower)
    :confirm(upper, upper_seen, lower, lower_seen) =>
      state.confirm(upper, upper_seen, lower, lower_seen, by)
    :record_run(id, outcome) => state.record_run(id, outcome, by)
  }

  none
}
