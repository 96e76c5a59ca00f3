// Signs a release, and writes it out.
import ./cards { build_line, signed }
import ./coverage { Survey }
import ./meaning { current_build, is_a, is_covered, is_fully_covered }
import ./refusal { Refusal }
import ./state { Release, Signature, SignedCard, State }
import ./words { Id }

// `revision` is the one that the reviewer was looking at.
pub fn sign(edit state: State, name: Id, revision: Int, signer: Signature) {
  if state.releases.has(name) { fail Refusal.id_taken }
  if revision != state.revision { fail Refusal.outdated }
  build = state.build else fail Refusal.no_build
  risks = state.items.all().keys().filter(id => state.items.get(id)?.kind == :risk)
  if risks.is_empty() or not are_covered(state, risks) { fail Refusal.not_covered }

  number = state.releases.size() + 1
  state.add_release(name, Release { number, build, revision, risks: risks.size, signer })
  keep_cards(edit state, name)
}

fn are_covered(state: State, risks: [Id]) -> Bool {
  var survey = Survey(state)
  for risk in risks {
    if survey.gap(risk) is not none { return false }
  }

  true
}

// Each card is saved as it's drawn, since together they can come to 30 MB.
fn keep_cards(edit state: State, name: Id) {
  trace = copy state
  var survey = Survey(trace)
  for (id, item) in trace.items.all().to_list() {
    body = cards.body(trace, id, item, survey.gap(id))
    state.add_signed_card(name, id, SignedCard {
      kind: item.kind,
      fingerprint: item.fingerprint,
      body,
    })
  }
}

pub fn release_line(name: Id, release: Release) -> Text {
  "release {name} {release.build.name} {release.revision} {signed(release.signer)}\n"
}

// Passes `send` the release's line, and then its report in pieces.
pub fn read_back<E>(state: State, name: Id, send: fn(Str) fails E) {
  release = state.releases.get(name) else fail Refusal.no_such_release
  send(release_line(name, release))
  for row in state.signed_cards.all().under(name) {
    card = row.value()
    send(cards.first_line(state, row.key().1, card.kind, card.fingerprint) + card.body)
  }

  send(
    build_line(release.build) + cards.coverage_line(release.risks, release.risks, release.revision)
  )
}
