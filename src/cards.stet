// A card is all that a screen shows of one item.
import json
import ./coverage { Gap, LinkStatus }
import ./state { Item, Kind, Review, Run, Signature, State }
import ./words { Fingerprint, Id }

pub fn card(state: State, id: Id, item: Item, gap: Gap?) -> Text {
  wording = state.version(id, item.fingerprint).wording
  var text = "{item.kind.name} {id} {item.fingerprint} {json.quote(wording)}\n"
  for lower in state.below(id) {
    text.add("  link {lower} {describe_link(coverage.link_status(state, id, lower))}\n")
  }

  if item.last_run is some(run) { text.add("  run {describe_run(run)}\n") }
  text.add("  {describe_verdict(item.kind, gap)}\n")
  text
}

fn describe_verdict(kind: Kind, gap: Gap?) -> Text {
  if gap is some(found) { return "open {found.chain.join(" > ")} {found.reason.name}" }
  match kind {
    :risk => "covered"
    :requirement => "verified"
    :test => "passing"
  }
}

fn describe_run(run: Run) -> Text {
  match run.outcome {
    :passed(fingerprint) => "passed {fingerprint} {signed(run.reporter)}"
    :failed => "failed {signed(run.reporter)}"
  }
}

fn describe_link(status: LinkStatus) -> Text {
  match status {
    :unreviewed => "unreviewed"
    :suspect(review) => "suspect {describe_review(review)}"
    :confirmed(review) => "confirmed {describe_review(review)}"
  }
}

fn describe_review(review: Review) -> Text {
  "{review.upper} {review.lower} {signed(review.reviewer)}"
}

// Returns the fingerprint of each wording that the item has had, oldest first.
pub fn history(state: State, id: Id) -> List<Fingerprint> {
  numbered = state.versions.all().under(id).map(row => (row.value().number, row.key().1))
  numbered.sorted().map(((_, fingerprint)) => fingerprint)
}

pub fn version_line(state: State, id: Id, fingerprint: Fingerprint) -> Text {
  version = state.version(id, fingerprint)
  "wording {fingerprint} {signed(version.author)} {json.quote(version.wording)}\n"
}

fn signed(signature: Signature) -> Text { "{signature.name} {signature.at}" }
