// A card is all that a screen shows of one item.
import json
import unicode
import ./coverage { Gap, LinkStatus }
import ./meaning {
  explains, fits_its_item, is_a, is_confirmed, is_covered, is_current_review, is_in_order,
  is_layered, is_passing, is_verified, latest_review, wording_of,
}
import ./state { Build, Deletion, Item, Kind, Review, Run, Signature, State, Totals }
import ./transcript { Line, Transcript }
import ./words { Fingerprint, Id, Wording }

// The item and the gap are the true ones.
spec fn are_true(state: State, id: Id, item: Item, gap: Gap?) -> Bool {
  state.items.row(id) == item
    and (gap is none) == is_in_order(state, id)
    and if gap is some(found) {
      explains(state, id, found) and if is_layered(state) { fits_its_item(state, found) }
    }
}

// The text's last line says that the item is in order just when it is, and otherwise gives the gap.
spec fn ends_with_verdict(text: [u8], state: State, id: Id, gap: Gap?) -> Bool {
  text.ends_with("\n  covered\n") == (is_a(state, id, :risk) and is_covered(state, id))
    and text.ends_with("\n  verified\n")
      == (is_a(state, id, :requirement) and is_verified(state, id))
    and text.ends_with("\n  passing\n") == (is_a(state, id, :test) and is_passing(state, id))
    and if gap is some(found) {
      text.ends_with("\n  open {found.chain.join(" > ")} {found.reason.name}\n")
    }
}

// Passes `send` the card one line at a time, since one with many links comes to several MB.
pub fn write<E>(state: State, id: Id, item: Item, gap: Gap?, send: fn(Line) fails E) -> Transcript {
  proved require are_true(state, id, item, gap)

  // The result is the only Transcript, so it has all that was sent.
  claim Transcript.new.calls.size <= 1

  // Rule 6: the last line is the true verdict.
  claim if succeeds { ends_with_verdict(result.bytes, state, id, gap) }

  // No line is left out, and there are no others.
  claim if succeeds {
    result.bytes
      == first_line(state, id, item.kind, item.fingerprint).bytes
        + link_lines(state, id)
        + run_line(item.last_run).bytes
        + verdict_line(item.kind, gap).bytes
  }

  var sent = Transcript()
  sent.emit(first_line(state, id, item.kind, item.fingerprint), send)
  write_body(state, id, item, gap, edit sent, send)
  sent
}

// An update has this in place of the card of an item that's gone.
pub fn write_removal<E>(id: Id, send: fn(Line) fails E) -> Transcript {
  claim Transcript.new.calls.size <= 1
  claim if succeeds { result.bytes == "removed {id}\n".bytes }

  var sent = Transcript()
  sent.emit("removed {id}\n", send)
  sent
}

// Writes all of the card but its first line.
pub fn write_body<E>(
  state: State,
  id: Id,
  item: Item,
  gap: Gap?,
  edit sent: Transcript,
  send: fn(Line) fails E,
) {
  proved require are_true(state, id, item, gap)

  claim if succeeds {
    sent.bytes
      == old sent.bytes
        + link_lines(state, id)
        + run_line(item.last_run).bytes
        + verdict_line(item.kind, gap).bytes
  }

  claim if succeeds and (old sent.bytes).ends_with("\n") {
    ends_with_verdict(sent.bytes, state, id, gap)
  }

  write_links(state, id, edit sent, send)
  if item.last_run is not none { sent.emit(run_line(item.last_run), send) }
  write_verdict(state, id, item, gap, edit sent, send)
}

fn write_verdict<E>(
  state: State,
  id: Id,
  item: Item,
  gap: Gap?,
  edit sent: Transcript,
  send: fn(Line) fails E,
) {
  proved require are_true(state, id, item, gap)

  claim if succeeds {
    sent.bytes == old sent.bytes + verdict_line(item.kind, gap).bytes
  }

  claim if succeeds and (old sent.bytes).ends_with("\n") {
    ends_with_verdict(sent.bytes, state, id, gap)
  }

  sent.emit(verdict_line(item.kind, gap), send)
}

pub fn first_line(state: State, id: Id, kind: Kind, fingerprint: Fingerprint) -> Text {
  claim wording_of(state, id, fingerprint) is some(wording)
    and result == "{kind.name} {id} {fingerprint} {quote(wording)}\n"

  wording = state.version(id, fingerprint).wording
  "{kind.name} {id} {fingerprint} {quote(wording)}\n"
}

spec fn link_lines(state: State, id: Id) -> List<u8> {
  state.links.all().under(id).keys().flat_map(ends => link_line(state, id, ends.1).bytes)
}

// This walks the links, since even a list of their ids can come to 2 MB.
fn write_links<E>(state: State, id: Id, edit sent: Transcript, send: fn(Line) fails E) {
  claim if succeeds and (old sent.bytes).ends_with("\n") { sent.bytes.ends_with("\n") }
  spec links = state.links.all().under(id).keys()
  claim if succeeds {
    sent.bytes == old sent.bytes + links.flat_map(ends => link_line(state, id, ends.1).bytes)
  }

  spec var done = 0
  for link in state.links.all().under(id) {
    invariant 0 <= done <= links.size
    invariant every ends: (Id, Id) { _rest.rows_left().has(ends) == links[done..].has(ends) }
    invariant sent.bytes
      == old sent.bytes + links[..done].flat_map(ends => link_line(state, id, ends.1).bytes)

    prove link.key() == links[done]
    sent.emit(link_line(state, id, link.key().1), send)
    spec done += 1
  }

  prove if done < links.size { links[done..].has(links[done]) }
  prove done == links.size
}

fn link_line(state: State, upper: Id, lower: Id) -> Text {
  // Rule 4: the line says `confirmed` just when the link is.
  claim if is_confirmed(state, upper, lower) {
    any review: Review {
      is_current_review(state, upper, lower, review)
        and result == "  link {lower} confirmed " + spelled(review) + "\n"
    }
  } else if latest_review(state, upper, lower) is some(review) {
    result == "  link {lower} suspect " + spelled(review) + "\n"
  } else {
    result == "  link {lower} unreviewed\n"
  }

  "  link {lower} {describe_link(coverage.link_status(state, upper, lower))}\n"
}

spec fn spelled(review: Review) -> [u8] {
  "{review.upper} {review.lower} {review.reviewer.name} {review.reviewer.at}".bytes
}

fn run_line(last_run: Run?) -> Text {
  run = last_run else return ""
  match run.outcome {
    :passed(fingerprint) => match run.build {
      some(build) => "  run passed {fingerprint} {signed(run.reporter)} {build}\n"
      none => "  run passed {fingerprint} {signed(run.reporter)}\n"
    }
    :failed => "  run failed {signed(run.reporter)}\n"
  }
}

fn verdict_line(kind: Kind, gap: Gap?) -> Text {
  if gap is some(found) {
    return "  open {found.chain.join(" > ")} {found.reason.name}\n"
  }

  match kind {
    :risk => "  covered\n"
    :requirement => "  verified\n"
    :test => "  passing\n"
  }
}

fn describe_link(status: LinkStatus) -> Text {
  match status {
    :unreviewed => "unreviewed"
    :suspect(review) => "suspect {describe_review(review)}"
    :confirmed(review) => "confirmed {describe_review(review)}"
  }
}

fn describe_review(review: Review) -> Text {
  "{review.upper} {review.lower} {signed(review.reviewer)}"
}

pub fn totals_line(totals: Totals) -> Text {
  Totals { verified, requirements, passing, tests, failed } = totals
  "totals verified {verified}/{requirements} passing {passing}/{tests} failed {failed}\n"
}

pub fn build_line(current: Build?) -> Text {
  build = current else return ""
  "build {build.name} {signed(build.by)}\n"
}

pub fn coverage_line(covered: Int, risks: Int, revision: Int) -> Text {
  "coverage {covered}/{risks} revision {revision}\n"
}

// Returns the fingerprint of each wording that the item has had, oldest first.
pub fn history(state: State, id: Id) -> List<Fingerprint> {
  numbered = state.versions.all().under(id).map(row => (row.value().number, row.key().1))
  numbered.sorted().map(((_, fingerprint)) => fingerprint)
}

pub fn version_line(state: State, id: Id, fingerprint: Fingerprint) -> Text {
  version = state.version(id, fingerprint)
  "wording {fingerprint} {signed(version.author)} {quote(version.wording)}\n"
}

pub fn deletion_line(deletion: Deletion) -> Text {
  match deletion.what {
    :link(upper, lower) => "unlinked {upper} {lower} {signed(deletion.by)}\n"
    :item(id) => "removed {id} {signed(deletion.by)}\n"
  }
}

pub fn signed(signature: Signature) -> Text { "{signature.name} {signature.at}" }

// Returns the wording as a JSON string, with an escape for each character that a reviewer couldn't
// otherwise see.
fn quote(wording: Wording) -> Text {
  claim result == json.quote(wording) or json.unquote(result) == wording

  plain = json.quote(wording)
  if plain.is_ascii() or plain.chars.all(c => is_visible(c)) { return plain }

  var quoted = ""
  for c in plain.chars {
    if is_visible(c) {
      quoted.push_char(c)
    } else {
      for unit in "{c}".to_utf16() { quoted.add("\\u{unit.hex(4)}") }
    }
  }

  if json.unquote(quoted) != wording { panic("an escape doesn't change what a string says") }
  quoted
}

fn is_visible(c: Char) -> Bool {
  c is ' '..='~' or (unicode.is_printable(c) and not unicode.is_default_ignorable(c))
}
