// Parses a line into a request. A line is some words, and may end with a wording as a JSON string.
import json
import ./changes { Change }
import ./refusal { Refusal }
import ./state { Kind }
import ./words { Fingerprint, Id, Wording }

// JSON can spend six bytes on each byte of a wording.
pub const max_line_size = 6 * words.max_wording_size + 256

pub type Request = change(Change) | query(Query) | watch | ping

// A request that only reads the trace.
pub type Query = show(Id) | history(Id) | report | report_release(Id) | releases

const commands: List<Text> = [
  "add", "edit", "remove", "link", "unlink", "confirm", "pass", "fail", "build", "release", "show",
  "history", "report", "releases", "watch", "ping",
]

pub const max_login_size = 1_024

// Returns the token from a connection's first line.
pub fn parse_login(line: [u8]) -> Text {
  ["login", token] =
    (line.utf8() else fail Refusal.login_first).words().list() else fail Refusal.login_first
  token
}

pub fn parse(line: [u8]) -> Request {
  if not commands.any(command => line.words().first() == command.bytes) {
    fail Refusal.unknown_command
  }

  parse_command(line) else fail Refusal.bad_request
}

fn parse_command(line: [u8]) -> Request? {
  text = try line.utf8()
  quote_at = text.find_or_end('"')
  arguments = text[..quote_at].words().list()
  if quote_at == text.size { return parse_without_wording(arguments) }

  wording = try Wording.of(try json.try_decode<Text>(text[quote_at..]))
  match arguments {
    ["add", kind, id] => :change(:add(try Kind.from_name(kind), try Id.of(id), wording))
    ["edit", id, seen] => :change(:reword(try Id.of(id), try Fingerprint.of(seen), wording))
    else => none
  }
}

fn parse_without_wording(arguments: [Str]) -> Request? {
  match arguments {
    ["remove", id, seen] => :change(:remove(try Id.of(id), try Fingerprint.of(seen)))
    ["link", upper, lower] => :change(:link(try Id.of(upper), try Id.of(lower)))
    ["unlink", upper, lower] => :change(:unlink(try Id.of(upper), try Id.of(lower)))
    ["confirm", upper, upper_seen, lower, lower_seen] => :change(
      :confirm(
        try Id.of(upper),
        try Fingerprint.of(upper_seen),
        try Id.of(lower),
        try Fingerprint.of(lower_seen),
      )
    )
    ["pass", id, seen] =>
      :change(:record_run(try Id.of(id), :passed(try Fingerprint.of(seen)), none))
    ["pass", id, seen, build] =>
      :change(:record_run(try Id.of(id), :passed(try Fingerprint.of(seen)), try Id.of(build)))
    ["fail", id] => :change(:record_run(try Id.of(id), :failed, none))
    ["build", name] => :change(:switch_build(try Id.of(name)))
    ["release", name, revision] =>
      :change(:release(try Id.of(name), try Int.of(try revision.to_u64())))
    ["report"] => :query(:report)
    ["report", name] => :query(:report_release(try Id.of(name)))
    ["releases"] => :query(:releases)
    ["watch"] => :watch
    ["ping"] => :ping
    ["show", id] => :query(:show(try Id.of(id)))
    ["history", id] => :query(:history(try Id.of(id)))
    else => none
  }
}
