const ann = Signature { name: "ann", at: Moment.epoch() }

// Returns whether `State.rules` allows the edit. The commands never break one, so these tests do.
fn is_allowed(before: State, make_edit: fn(edit State)) -> Bool {
  var after = copy before, tx = saved_state.fake_tx("", Moment.epoch())
  make_edit(edit after)
  saved_state.run_rules(before, after, edit tx)
  tx.broken_rule is none
}

test "a wording can't be changed or removed once it's saved" {
  var state = State.new()
  key = ("R", state.add(:risk, "R", "Overdose", ann))
  expect is_allowed(state, after => { _ = after.reword("R", key.1, "Underdose", ann) })
  expect not is_allowed(state, after => after.versions.remove(key))
  expect not is_allowed(state, after => {
    _ = after.versions.update(key, version => { version.wording = "Underdose" })
  })
}

test "a different wording with the same fingerprint is refused" {
  var state = State.new()
  first = state.add(:risk, "R", "Overdose", ann)

  // Finding a real clash takes billions of tries, so this one is planted.
  clash = Version { wording: "Its twin", number: 2, author: ann }
  state.versions.insert(("R", fingerprint_of("Underdose")), clash)
  expect state.reword("R", first, "Underdose", ann) fails Refusal.fingerprint_clash
}

test "an item that has had too many wordings can still go back to an old one" {
  var state = State.new()
  var seen = state.add(:risk, "R", "1", ann)
  for n in 2..=10_000 { seen = state.reword("R", seen, "{n}", ann) }
  expect state.reword("R", seen, "one more", ann) fails Refusal.full
  expect state.reword("R", seen, "1", ann) == fingerprint_of("1")
}
