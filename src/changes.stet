// The changes that a client can ask for. Nothing here waits, so each is made whole or not at all.
import ./state { Kind, State }
import ./words { Fingerprint, Id, Wording }

pub type Change = | add(kind: Kind, id: Id, wording: Wording)

// Returns the item's fingerprint, if the change gave it a wording.
pub fn apply(edit state: State, change: Change) -> Fingerprint? {
  match change {
    :add(kind, id, wording) => state.add(kind, id, wording)
  }
}
