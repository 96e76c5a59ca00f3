// What several modules' tests start from.
import ./state { Kind, Signature, State }
import ./words { Id, Wording }

pub const ann = Signature { name: "ann", at: Moment.epoch() }
pub const rita = Signature { name: "rita", at: Moment.epoch() }

// Risk R is linked to safeguard S, and that to test T. Each one's wording is its id.
pub fn chain() -> State {
  var state = State.new()
  for (kind, id) in [(Kind.risk, "R"), (Kind.requirement, "S"), (Kind.test, "T")] {
    _ = state.add(kind, id, id, ann)
  }

  state.link("R", "S")
  state.link("S", "T")
  state
}

pub fn covered_chain() -> State {
  var state = chain()
  confirm(edit state, "R", "S")
  confirm(edit state, "S", "T")
  pass(edit state, "T")
  state
}

// These act as a client that has just read the items.

pub fn reword(edit state: State, id: Id, wording: Wording) {
  _ = state.reword(id, state.item(id).fingerprint, wording, ann)
}

pub fn confirm(edit state: State, upper: Id, lower: Id) {
  state.confirm(upper, state.item(upper).fingerprint, lower, state.item(lower).fingerprint, rita)
}

pub fn pass(edit state: State, id: Id) {
  state.record_run(id, :passed(state.item(id).fingerprint), state.build?.name, ann)
}
