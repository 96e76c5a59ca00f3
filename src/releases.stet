// Signs a release, and writes it out.
import ./cards { signed }
import ./coverage { Survey }
import ./meaning { current_build, is_a, is_covered, is_fully_covered }
import ./refusal { Refusal }
import ./state { Release, Signature, State }
import ./words { Id }

// `revision` is the one that the reviewer was looking at.
pub fn sign(edit state: State, name: Id, revision: Int, signer: Signature) {
  if state.releases.has(name) { fail Refusal.id_taken }
  if revision != state.revision { fail Refusal.outdated }
  build = state.build else fail Refusal.no_build
  risks = state.items.all().keys().filter(id => state.items.get(id)?.kind == :risk)
  if risks.is_empty() or not are_covered(state, risks) { fail Refusal.not_covered }

  number = state.releases.size() + 1
  state.add_release(name, Release { number, build, revision, risks: risks.size, signer })
}

fn are_covered(state: State, risks: [Id]) -> Bool {
  var survey = Survey(state)
  for risk in risks {
    if survey.gap(risk) is not none { return false }
  }

  true
}

pub fn release_line(name: Id, release: Release) -> Text {
  "release {name} {release.build.name} {release.revision} {signed(release.signer)}\n"
}
