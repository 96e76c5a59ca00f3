import ./helpers { ann, chain, confirm, reword, rita }
import ./words { fingerprint_of }

test "an edit at either end makes a link suspect, until the exact wording is restored" {
  var state = chain()
  expect link_status(state, "R", "S") is :unreviewed
  confirm(edit state, "R", "S")
  review = Review { upper: fingerprint_of("R"), lower: fingerprint_of("S"), reviewer: rita }
  expect link_status(state, "R", "S") == :confirmed(review)

  id = each("R", "S")
  for nearly in ["other", "{id} ", "{id}\n", id.lower_ascii()] {
    reword(edit state, id, nearly)
    expect link_status(state, "R", "S") == :suspect(review)
  }

  reword(edit state, id, id)
  expect link_status(state, "R", "S") == :confirmed(review)
}

test "an older review is restored too, but two reviews don't add up to a third" {
  var state = chain()
  confirm(edit state, "R", "S")
  reword(edit state, "R", "R2")
  reword(edit state, "S", "S2")
  confirm(edit state, "R", "S")

  reword(edit state, "R", "R")
  expect link_status(state, "R", "S") is :suspect(_)
  reword(edit state, "S", "S")
  expect link_status(state, "R", "S") is :confirmed(_)
}

test "a link that's removed and made again needs a new review" {
  var state = chain()
  confirm(edit state, "R", "S")
  state.unlink("R", "S")
  state.link("R", "S")
  expect link_status(state, "R", "S") is :unreviewed
}

test "confirming a confirmed link leaves the first reviewer's name on it" {
  var state = chain()
  confirm(edit state, "R", "S")
  state.confirm("R", fingerprint_of("R"), "S", fingerprint_of("S"), ann)
  expect link_status(state, "R", "S") is :confirmed(review) and review.reviewer == rita
}
