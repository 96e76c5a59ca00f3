// The changes that a client can ask for. Nothing here waits, so each is made whole or not at all.
import ./refusal { Refusal }
import ./team { Role, User }
import ./state { Kind, State }
import ./words { Fingerprint, Id, Wording }

pub type Change = | add(kind: Kind, id: Id, wording: Wording)

fn is_allowed(role: Role, _change: Change) -> Bool { role is not :viewer }

// Returns the item's fingerprint, if the change gave it a wording.
pub fn apply(edit state: State, user: User, change: Change) -> Fingerprint? {
  if not is_allowed(user.role, change) { fail Refusal.forbidden }
  match change {
    :add(kind, id, wording) => state.add(kind, id, wording)
  }
}
