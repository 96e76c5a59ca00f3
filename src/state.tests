import ./helpers { ann, chain, confirm, covered_chain, pass, reword, rita }
import ./releases

// Returns whether `State.rules` allows the edit. The commands never break one, so these tests do.
fn is_allowed(before: State, make_edit: fn(edit State)) -> Bool {
  var after = copy before, tx = saved_state.fake_tx("", Moment.epoch())
  make_edit(edit after)
  saved_state.run_rules(before, after, edit tx)
  tx.broken_rule is none
}

// Saves a pass of that wording for test T, with no checks.
fn State.plant_pass(edit self, wording: Wording) {
  run = Run { outcome: :passed(fingerprint_of(wording)), reporter: rita }
  @items.put("T", Item { ..@item("T"), last_run: run })
}

test "a wording can't be changed or removed once it's saved" {
  var state = State.new()
  key = ("R", state.add(:risk, "R", "Overdose", ann))
  expect is_allowed(state, after => { _ = after.reword("R", key.1, "Underdose", ann) })
  expect not is_allowed(state, after => after.versions.remove(key))
  expect not is_allowed(state, after => {
    _ = after.versions.update(key, version => { version.wording = "Underdose" })
  })
}

test "a deletion can't be changed or removed once it's on record" {
  var state = State.new()
  state.deletions.insert(("R", 0), Deletion { what: :item("R"), by: ann })
  expect not is_allowed(state, after => after.deletions.remove(("R", 0)))
  expect not is_allowed(state, after => {
    _ = after.deletions.update(("R", 0), deletion => { deletion.by = rita })
  })
}

test "nothing in a release can be changed, added or removed once it's signed" {
  var state = covered_chain()
  state.switch_build("B1", ann)
  pass(edit state, "T")
  releases.sign(edit state, "V1", state.revision, rita)
  card = SignedCard { kind: :risk, fingerprint: fingerprint_of("R"), body: "" }

  expect not is_allowed(state, after => after.releases.remove("V1"))
  expect not is_allowed(state, after => {
    _ = after.releases.update("V1", release => { release.signer = ann })
  })

  expect not is_allowed(state, after => after.signed_cards.remove(("V1", "R")))
  for key in [("V1", "R"), ("V1", "Q"), ("V2", "R")] {
    expect not is_allowed(state, after => after.signed_cards.put(key, card))
  }

  expect is_allowed(state, after => releases.sign(edit after, "V2", state.revision, rita))
}

test "a different wording with the same fingerprint is refused" {
  var state = State.new()
  first = state.add(:risk, "R", "Overdose", ann)

  // Finding a real clash takes billions of tries, so this one is planted.
  clash = Version { wording: "Its twin", number: 2, author: ann }
  state.versions.insert(("R", fingerprint_of("Underdose")), clash)
  expect state.reword("R", first, "Underdose", ann) fails Refusal.fingerprint_clash
}

test "an item that has had too many wordings can still go back to an old one" {
  var state = State.new()
  var seen = state.add(:risk, "R", "1", ann)
  for n in 2..=10_000 { seen = state.reword("R", seen, "{n}", ann) }
  expect state.reword("R", seen, "one more", ann) fails Refusal.full
  expect state.reword("R", seen, "1", ann) == fingerprint_of("1")
}

test "a link can only go one level down" {
  var state = chain()
  (upper, lower) = each(("R", "T"), ("S", "R"), ("T", "S"), ("T", "R"), ("S", "S"))
  expect state.link(upper, lower) fails Refusal.wrong_kind
  expect not is_allowed(state, after => after.links.put((upper, lower), Link {}))
}

test "a link's ends have to exist for as long as it does" {
  var state = chain()
  expect state.link("S", "U") fails Refusal.no_such_item
  expect not is_allowed(state, after => after.links.put(("S", "U"), Link {}))

  id = each("R", "S", "T")
  expect state.remove(id, fingerprint_of(id), rita) fails Refusal.still_linked
  expect not is_allowed(state, after => after.items.remove(id))
}

test "an id that begins with another doesn't share its links" {
  var state = chain()
  _ = state.add(:requirement, "S1", "S1", ann)
  state.link("S1", "T")
  state.unlink("S", "T", rita)
  expect state.below("S").is_empty()
}

test "a confirmation of outdated wording is refused, even if that wording was confirmed before" {
  var state = chain()
  if each(false, true) { confirm(edit state, "R", "S") }
  reword(edit state, each("R", "S"), "new")
  expect state.confirm(
    "R",
    fingerprint_of("R"),
    "S",
    fingerprint_of("S"),
    rita,
  ) fails Refusal.outdated
}

test "a review of outdated wording can't be saved by any other route" {
  var state = chain()
  link = Link {
    reviews: [Review { upper: fingerprint_of("R"), lower: fingerprint_of("S"), reviewer: rita }],
  }

  expect is_allowed(state, after => after.links.put(("R", "S"), link))
  reword(edit state, each("R", "S"), "new")
  expect not is_allowed(state, after => after.links.put(("R", "S"), link))
}

test "no route can carry a pass over to new wording, or save one of outdated wording" {
  var state = covered_chain()
  expect is_allowed(state, after => reword(edit after, "T", "new"))
  expect not is_allowed(state, after => {
    reword(edit after, "T", "new")
    after.plant_pass("new")
  })

  reword(edit state, "T", "new")
  expect is_allowed(state, after => after.plant_pass("new"))
  expect not is_allowed(state, after => after.plant_pass("T"))
}

test "no route can save a pass on another build" {
  var state = chain()
  expect is_allowed(state, after => after.plant_pass("T"))
  state.switch_build("B1", ann)
  expect not is_allowed(state, after => after.plant_pass("T"))
}

test "a link holds a thousand reviews" {
  var state = chain()
  for n in 1..=1_000 {
    reword(edit state, "R", "{n}")
    confirm(edit state, "R", "S")
  }

  reword(edit state, "R", "one more")
  expect confirm(edit state, "R", "S") fails Refusal.full
}

test "a change that the screens wouldn't hear of can't be saved" {
  before = chain()
  var after = copy before
  if each(false, true) { reword(edit after, "S", "new") } else { after.unlink("S", "T", rita) }
  expect not after.stamps_every_change(before)

  after.stamp_changes(before)
  expect after.stamps_every_change(before)
  expect after.changed_since(before.revision) == ["S"]

  // Nor can a stamp be dropped, which a screen that's behind may still need.
  expect not is_allowed(after, later => later.stamps.remove("S"))
}

test "a switch of build that the screens wouldn't hear of can't be saved" {
  before = chain()
  var after = copy before
  after.switch_build("B1", ann)
  expect not after.stamps_every_change(before)

  after.stamp_changes(before)
  expect after.stamps_every_change(before) and after.revision == before.revision + 1
}
