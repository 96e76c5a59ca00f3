import ./helpers { ann, chain, confirm, covered_chain, pass, reword, rita }
import ./words { fingerprint_of }

fn why_open(state: State, id: Id) -> Text {
  var survey = Survey(state)
  gap = survey.gap(id) else return "it isn't"
  "{gap.chain.join(" ")} {gap.reason.name}"
}

test "an edit at either end makes a link suspect, until the exact wording is restored" {
  var state = chain()
  expect link_status(state, "R", "S") is :unreviewed
  confirm(edit state, "R", "S")
  review = Review { upper: fingerprint_of("R"), lower: fingerprint_of("S"), reviewer: rita }
  expect link_status(state, "R", "S") == :confirmed(review)

  id = each("R", "S")
  for nearly in ["other", "{id} ", "{id}\n", id.lower_ascii()] {
    reword(edit state, id, nearly)
    expect link_status(state, "R", "S") == :suspect(review)
  }

  reword(edit state, id, id)
  expect link_status(state, "R", "S") == :confirmed(review)
}

test "an older review is restored too, but two reviews don't add up to a third" {
  var state = chain()
  confirm(edit state, "R", "S")
  reword(edit state, "R", "R2")
  reword(edit state, "S", "S2")
  confirm(edit state, "R", "S")

  reword(edit state, "R", "R")
  expect link_status(state, "R", "S") is :suspect(_)
  reword(edit state, "S", "S")
  expect link_status(state, "R", "S") is :confirmed(_)
}

test "a link that's removed and made again needs a new review" {
  var state = chain()
  confirm(edit state, "R", "S")
  state.unlink("R", "S", rita)
  state.link("R", "S")
  expect link_status(state, "R", "S") is :unreviewed
}

test "confirming a confirmed link leaves the first reviewer's name on it" {
  var state = chain()
  confirm(edit state, "R", "S")
  state.confirm("R", fingerprint_of("R"), "S", fingerprint_of("S"), ann)
  expect link_status(state, "R", "S") is :confirmed(review) and review.reviewer == rita
}

test "a risk is open until the last piece is in place, and says which is missing" {
  var state = chain()
  state.unlink("R", "S", rita)
  state.unlink("S", "T", rita)
  expect why_open(state, "R") == "R no_safeguard"
  state.link("R", "S")
  expect why_open(state, "R") == "R S link_unreviewed"
  confirm(edit state, "R", "S")
  expect why_open(state, "R") == "R S no_test"
  state.link("S", "T")
  expect why_open(state, "R") == "R S T link_unreviewed"
  confirm(edit state, "S", "T")
  expect why_open(state, "R") == "R S T test_not_run"
  state.record_run("T", :failed, none, ann)
  expect why_open(state, "R") == "R S T test_failed"
  pass(edit state, "T")
  expect why_open(state, "R") == "it isn't"
}

test "an edit anywhere below a risk opens it, and restoring the wording covers it again" {
  var state = covered_chain()
  (id, chain_to_it) = each(("R", "R S"), ("S", "R S"), ("T", "R S T"))
  reword(edit state, id, "new")
  expect why_open(state, "R") == "{chain_to_it} link_suspect"
  reword(edit state, id, id)
  expect why_open(state, "R") == "it isn't"
}

test "doubt doesn't spread down" {
  var state = covered_chain()
  reword(edit state, "R", "new")
  expect why_open(state, "S") == "it isn't"
}

test "a reworded test has to be run again, as well as reviewed" {
  var state = covered_chain()
  reword(edit state, "T", "new")
  confirm(edit state, "S", "T")
  expect why_open(state, "R") == "R S T pass_outdated"
}

test "going back to a wording that once passed doesn't hide a later failure" {
  var state = covered_chain()
  reword(edit state, "T", "new")
  state.record_run("T", :failed, none, ann)
  reword(edit state, "T", "T")
  expect why_open(state, "R") == "R S T test_failed"
}

test "one good safeguard or test doesn't make up for another" {
  var state = covered_chain()
  _ = state.add(:requirement, "S2", "S2", ann)
  state.link("R", "S2")
  confirm(edit state, "R", "S2")
  expect why_open(state, "R") == "R S2 no_test"

  _ = state.add(:test, "T2", "T2", ann)
  for test in ["T", "T2"] {
    state.link("S2", test)
    confirm(edit state, "S2", test)
  }

  expect why_open(state, "R") == "R S2 T2 test_not_run"
}
