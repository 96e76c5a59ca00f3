// What the scenes share. The usual team is vic, a viewer, ann and bo, who are members, and rita, a
// reviewer.
import codec
import fake_net
import sha256
import server/listener
import server/scenarios { close, kill, power_loss, send_sigterm, start, write_bytes }
import ../words { Wording, fingerprint_of }

with scenarios

// ## Talking to the server

// Sends a request on the named connection, which stays open, and returns what comes back.
pub fn ask(connection: Str, request: Str) -> Text {
  write_bytes(connection, "{request}\n", 10s).bytes().utf8_lossy().trim_end()
}

// Returns what the server has sent without being asked.
pub fn receive(connection: Str) -> Text {
  write_bytes(connection, "", 1s).bytes().utf8_lossy().trim_end()
}

// Every scene runs on the same day.
pub fn without_times(reply: Str) -> Text {
  reply.lines()
    .map(line => {
      line.split(' ')
        .map(word => if word.starts_with("2027-03-01T09:") { "TIME" } else { word })
        .join(" ")
    })
    .join("\n")
}

// Expects the reply to end with these lines and `ok`.
pub fn expect_ending(request: Str, lines: Str) {
  expect without_times(ask("vic", request)).ends_with("\n{lines}\nok")
}

pub const no_totals = "totals verified 0/0 passing 0/0 failed 0"

// ## Signing in

const team_names: List<Text> = ["vic", "ann", "bo", "rita"]

// The request that signs in one of the usual team.
pub fn login(name: Str) -> Text { "login {name}-0123456789abcdef" }

pub fn sign_in_team() {
  for name in team_names { expect ask(name, login(name)).starts_with("ok {name} ") }
}

pub fn reconnect_team() {
  for name in team_names { close(name) }
  sign_in_team()
}

// Tries a token on a new connection from that address, and returns the reply.
pub fn log_in_from(address: Str, token: Str) -> Text {
  fake_net.at(address)
  :ok(socket) = Net.connect("127.0.0.1", 8090) else panic("the server is listening")
  var connection = listener.wrap_outgoing(socket.id(), 1s)
  connection.send("login {token}\n")
  connection.read_line(100).utf8_lossy()
}

// How the team's file lists a token by its hash.
pub fn hashed(token: Str) -> Text { "sha256:{codec.hex(sha256.sha256(token))}" }

// ## Restarting

pub type Ending = killed | stopped | power_lost

pub fn restart(ending: Ending) {
  match ending {
    :killed => kill()
    :stopped => send_sigterm()
    :power_lost => power_loss()
  }

  start_again()
}

pub fn start_again() {
  start([])
  reconnect_team()
}

// ## The trace that scenes start from

// Each of these is the fingerprint of the wording that it's named for, such as "Overdose". They're
// written out, so that the tests don't take the code's word for them.
pub const overdose = "ee85387cbd8ca231"
pub const underdose = "5cea481c11482e47"
pub const air = "aa42ff595bdb92d6"
pub const limit = "674b0ed54bf76673"
pub const cap = "1257ac04471db97b"
pub const bolus = "93b5944d6168f9d5"
pub const alarm = "f3b67957357963f7"

// No wording has this one.
pub const zero = "0000000000000000"

// The risk R is linked to its safeguard S, with no review. That's revision 3.
pub fn add_linked_risk() {
  expect ask("ann", `add risk R "Overdose"`) == "ok {overdose}"
  expect ask("ann", `add requirement S "Limit"`) == "ok {limit}"
  expect ask("ann", "link R S") == "ok"
}

// R > S > T is covered. That's revision 8, or 9 with a build.
pub fn add_covered_risk(build: Str = "") {
  add_linked_risk()
  expect ask("rita", "confirm R {overdose} S {limit}") == "ok"
  if build != "" { expect ask("ann", "build {build}") == "ok" }
  add_passing_test("T", "Bolus", build)
}

// Adds a test under S, confirms the link and reports a pass. That takes four revisions.
pub fn add_passing_test(id: Str, wording: Wording, build: Str = "") {
  seen = fingerprint_of(wording)
  expect ask("ann", "add test {id} \"{wording}\"") == "ok {seen}"
  expect ask("ann", "link S {id}") == "ok"
  expect ask("ann", "pass {id} {seen} {build}".trim_end()) == "ok"
  expect ask("rita", "confirm S {limit} {id} {seen}") == "ok"
}
