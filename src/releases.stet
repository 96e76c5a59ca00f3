// Signs a release, and writes it out.
import ./cards { build_line, signed }
import ./coverage { Survey }
import ./meaning {
  are_totals_of, has_card, has_every_card, has_same_trace, is_a, is_covered, is_fully_covered,
  keeps_other_cards, standing_of,
}
import ./refusal { Refusal }
import ./state { Release, Signature, SignedCard, State, Totals }
import ./tally { Tally, all_are_counted, counts_the_trace, standing_from }
import ./transcript { Transcript }
import ./words { Id }

// `revision` is the one that the reviewer was looking at.
pub fn sign(edit state: State, name: Id, revision: Int, signer: Signature) {
  claim if (old state).releases.row(name) is not none {
    fails Refusal.id_taken
  } else if revision != (old state).revision {
    fails Refusal.outdated
  } else if (old state).build is none {
    fails Refusal.no_build
  } else if not is_fully_covered(old state) {
    fails Refusal.not_covered
  } else {
    succeeds
  }

  claim if succeeds {
    state.releases.row(name) is some(release)
      and release.signer == signer
      and release.revision == revision
      and release.build == state.build
      and has_every_card(state, name)
      and release.totals is some(totals)
      and are_totals_of(old state, totals)
  } else {
    identical(state, old state)
  }

  claim has_same_trace(old state, state) and keeps_other_cards(old state, state, name)
  claim state.releases.differs_only_at((old state).releases, name) and state.is_draft_of(old state)

  if state.releases.has(name) { fail Refusal.id_taken }
  if revision != state.revision { fail Refusal.outdated }
  build = state.build else fail Refusal.no_build
  risks = risk_ids(state)
  if risks.is_empty() or not are_covered(state, risks) { fail Refusal.not_covered }

  number = state.releases.size() + 1
  totals = keep_cards(edit state, name)
  state.add_release(name, Release { number, build, revision, risks: risks.size, signer, totals })
}

fn risk_ids(state: State) -> List<Id> {
  claim every id: Id { result.has(id) == is_a(state, id, :risk) }

  state.items.all().keys().filter(id => state.items.get(id)?.kind == :risk)
}

fn are_covered(state: State, risks: [Id]) -> Bool {
  proved require every risk in risks { is_a(state, risk, :risk) }
  claim result == every risk in risks { is_covered(state, risk) }

  var survey = Survey(state)
  for risk in risks {
    if survey.gap(risk) is not none { return false }
  }

  true
}

// Each card is saved as it's drawn, since together they can come to 30 MB. Returns their totals.
fn keep_cards(edit state: State, name: Id) -> Totals {
  claim has_every_card(state, name) and keeps_other_cards(old state, state, name)
  claim has_same_trace(old state, state) and identical(state.releases, (old state).releases)
  claim state.is_draft_of(old state)
  claim are_totals_of(old state, result)

  trace = copy state
  var survey = Survey(trace), tally = Tally.new()
  ids = trace.items.all().keys()
  for at, id in ids {
    invariant every done in ids[..at] { has_card(state, name, done) }
    invariant tally.is_of(trace, ids[..at])

    item = trace.items.get(id) else panic("this is one of its keys")
    gap = survey.gap(id)
    prove standing_from(item, gap) == standing_of(trace, id)
    tally.add(standing_from(item, gap))
    var body = "", sent = Transcript()
    cards.write_body(trace, id, item, gap, edit sent, line => body.add(line.text))
    state.add_signed_card(name, id, SignedCard {
      kind: item.kind,
      fingerprint: item.fingerprint,
      body,
    })
  }

  proof all_are_counted(trace, ids)
  proof counts_the_trace(tally, trace)
  tally.totals()
}

fn release_line(name: Id, release: Release) -> Text {
  "release {name} {release.build.name} {release.revision} {signed(release.signer)}\n"
}

// Passes `send` each release's line, in the order of signing.
pub fn write_list<E>(state: State, send: fn(Str) fails E) {
  for row in state.releases.all_by(it => it.number) { send(release_line(row.key(), row.value())) }
}

// Passes `send` the release's line, and then its report in pieces.
pub fn read_back<E>(state: State, name: Id, send: fn(Str) fails E) {
  release = state.releases.get(name) else fail Refusal.no_such_release
  send(release_line(name, release))
  for row in state.signed_cards.all().under(name) {
    // `row.value()` would copy the card, which can come to several MB.
    _ = state.signed_cards.read(row.key(), card => {
      send(cards.first_line(state, row.key().1, card.kind, card.fingerprint))
      for line in card.body.trim_suffix("\n").split('\n') { send("{line}\n") }
    })
  }

  if release.totals is some(totals) { send(cards.totals_line(totals)) }
  send(
    build_line(release.build) + cards.coverage_line(release.risks, release.risks, release.revision)
  )
}
