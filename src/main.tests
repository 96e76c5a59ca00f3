// These tests run the real main on a simulated network, disk and clock.
import codec
import fake_net
import runtime
import sha256
import tasks
import server/listener
import server/scenarios {
  becomes_true, checkpoint, close, kill, move_clock, power_loss, send_sigterm, set_disk_fault,
  start, wait, write_bytes,
}
import ./words { Wording, fingerprint_of }

with scenarios

const flags: List<Text> = ["--listen", "127.0.0.1:8090", "--data", "data", "--team", "team"]
const team_names: List<Text> = ["vic", "ann", "bo", "rita"]
const team_file = """
  vic 0 vic-0123456789abcdef
  ann 1 ann-0123456789abcdef
  bo 1 bo-0123456789abcdef
  rita 2 rita-0123456789abcdef
  """

// Runs the scene on a server that has this team's file.
fn with_team(file: Str, scene: fn()) {
  scenarios.run(main, settings: flags.map(flag => flag[..]), files: [("team", file)], scene)
}

// Each of the usual team is signed in, on a connection that has their name.
fn with_server(scene: fn()) {
  with_team(team_file, () => {
    sign_in_team()
    scene()
  })
}

// The request that signs in one of the usual team.
fn login(name: Str) -> Text { "login {name}-0123456789abcdef" }

fn sign_in_team() {
  for name in team_names { expect ask(name, login(name)).starts_with("ok {name} ") }
}

fn reconnect_team() {
  for name in team_names { close(name) }
  sign_in_team()
}

type Ending = killed | stopped | power_lost

fn restart(ending: Ending) {
  match ending {
    :killed => kill()
    :stopped => send_sigterm()
    :power_lost => power_loss()
  }

  start_again()
}

fn start_again() {
  start([])
  reconnect_team()
}

// Sends a request on the named connection, which stays open, and returns what comes back.
fn ask(connection: Str, request: Str) -> Text {
  write_bytes(connection, "{request}\n", 10s).bytes().utf8_lossy().trim_end()
}

// Returns what the server has sent without being asked.
fn receive(connection: Str) -> Text {
  write_bytes(connection, "", 1s).bytes().utf8_lossy().trim_end()
}

// Every scene runs on the same day.
fn without_times(reply: Str) -> Text {
  reply.lines()
    .map(line => {
      line.split(' ')
        .map(word => if word.starts_with("2027-03-01T09:") { "TIME" } else { word })
        .join(" ")
    })
    .join("\n")
}

// Each of these is the fingerprint of the wording that it's named for, such as "Overdose". They're
// written out, so that the tests don't take the code's word for them.
const overdose = "ee85387cbd8ca231"
const underdose = "5cea481c11482e47"
const air = "aa42ff595bdb92d6"
const limit = "674b0ed54bf76673"
const cap = "1257ac04471db97b"
const bolus = "93b5944d6168f9d5"
const alarm = "f3b67957357963f7"

// No wording has this one.
const zero = "0000000000000000"

// The risk R is linked to its safeguard S, with no review. That's revision 3.
fn add_linked_risk() {
  expect ask("ann", `add risk R "Overdose"`) == "ok {overdose}"
  expect ask("ann", `add requirement S "Limit"`) == "ok {limit}"
  expect ask("ann", "link R S") == "ok"
}

// R > S > T is covered. That's revision 8, or 9 with a build.
fn add_covered_risk(build: Str = "") {
  add_linked_risk()
  expect ask("rita", "confirm R {overdose} S {limit}") == "ok"
  if build != "" { expect ask("ann", "build {build}") == "ok" }
  add_passing_test("T", "Bolus", build)
}

// Adds a test under S, confirms the link and reports a pass. That takes four revisions.
fn add_passing_test(id: Str, wording: Wording, build: Str = "") {
  seen = fingerprint_of(wording)
  expect ask("ann", "add test {id} \"{wording}\"") == "ok {seen}"
  expect ask("ann", "link S {id}") == "ok"
  expect ask("ann", "pass {id} {seen} {build}".trim_end()) == "ok"
  expect ask("rita", "confirm S {limit} {id} {seen}") == "ok"
}

test "an item that one client adds is there for another, even after a power failure" {
  with_server(() => {
    expect ask("ann", `add risk R "Overdose"`) == "ok {overdose}"
    restart(:power_lost)
    expect ask("bo", "show R") == "risk R {overdose} \"Overdose\"\n  open R no_safeguard\nok"
    expect ask("bo", "show S") == "error no_such_item"
  })
}

test "when several clients add the same id at once, one gets it" {
  with_server(() => {
    replies = simulate(
      only: [],
      () => tasks.map(["ann", "bo", "rita"], name => ask(name, `add risk R "Overdose"`)),
    )
    expect replies.sorted() == ["error id_taken", "error id_taken", "ok {overdose}"]
  })
}

test "a change that can't be saved says so, and isn't shown" {
  with_server(() => {
    set_disk_fault(:full)
    expect ask("ann", `add risk R "Overdose"`) == "error not_saved"
    expect ask("ann", "show R") == "error no_such_item"

    set_disk_fault(:ok)
    expect ask("ann", `add risk R "Overdose"`) == "ok {overdose}"
  })
}

test "a line that isn't a command, or is too long, closes the connection" {
  with_server(() => {
    reply = write_bytes("ann", "show\nhello\nadd risk R \"Overdose\"\n", 1s)
    expect reply.bytes() == "error bad_request\nerror unknown_command\n"
    expect reply.is_closed()
    expect ask("bo", "show R") == "error no_such_item"
    expect ask("bo", "x".repeat(50_000)) == "bye line_too_long"
  })
}

test "a shutdown doesn't wait for an idle client" {
  with_server(() => {
    expect ask("ann", "show R") == "error no_such_item"
    since = checkpoint()
    send_sigterm()
    expect since.exit_codes() == [0]
    expect checkpoint().at - since.at < 1000
  })
}

test "a stranger is told nothing, and none of their later lines are run" {
  with_server(() => {
    (greeting, refusal) =
      each(("show R", "login_first"), ("login", "login_first"), ("login ann", "bad_token"))
    since = checkpoint()
    lines = "{greeting}\nlogin ann-0123456789abcdef\nadd risk R \"Overdose\"\n"
    reply = write_bytes("stranger", lines, 1s)
    expect reply.bytes() == "error {refusal}\n".bytes
    expect reply.is_closed()
    expect ask("ann", "show R") == "error no_such_item"
    expect since.places_reached("ann-0123456789abcdef").is_empty()
  })
}

// Tries a token on a new connection from that address, and returns the reply.
fn log_in_from(address: Str, token: Str) -> Text {
  fake_net.at(address)
  :ok(socket) = Net.connect("127.0.0.1", 8090) else panic("the server is listening")
  var connection = listener.wrap_outgoing(socket.id(), 1s)
  connection.send("login {token}\n")
  connection.read_line(100).utf8_lossy()
}

type Origin = public_v4 | public_v6 | loopback | private_v4 | private_v6 | link_local | unknown

fn Origin.address(self) -> Text {
  match self {
    :public_v4 => fake_net.nth_address(1)
    :public_v6 => "2a00:1:1::1"
    :loopback => "127.0.0.1"
    :private_v4 => "10.0.0.1"
    :private_v6 => "fd00::1"
    :link_local => "169.254.0.1"
    :unknown => ""
  }
}

// How the team's file lists a token by its hash.
fn hashed(token: Str) -> Text { "sha256:{codec.hex(sha256.sha256(token))}" }

test "a token of 15 bytes is refused, even if it's listed, and one of 16 is let in" {
  file = "ann 1 ann-0123456789a\nbob 2 {hashed("bob-0123456789a")}\ncy 2 cy-0123456789abc\n"
  with_team(file, () => {
    expect ask("ann", "login ann-0123456789a") == "error bad_token"
    expect ask("bob", "login bob-0123456789a") == "error bad_token"
    expect ask("cy", "login cy-0123456789abc") == "ok cy reviewer"
  })
}

test "only its size in bytes decides whether a listed token is let in, wherever it comes from" {
  origin = each(Origin.all)
  is_hashed = each(false, true)
  tokens = List.filled_by(20, n => "x".repeat(n + 1)) + ["é".repeat(7) + "x", "é".repeat(8)]
  file = tokens.map(token => "cy 2 {if is_hashed { hashed(token) } else { token }}\n").join("")
  with_team(file, () => {
    // However many wrong tokens an address has sent, the replies are the same.
    for _ in 0..5 {
      for token in tokens {
        reply = if token.bytes.size < 16 { "error bad_token" } else { "ok cy reviewer" }
        expect log_in_from(origin.address(), token) == reply
        expect log_in_from(origin.address(), "{token}?") == "error bad_token"
      }
    }
  })
}

test "padding doesn't make a short token long enough" {
  padding = each(" ", "\t", "\r", "\u{0}", "\u{a0}", "=").repeat(16)
  file = "cy 2 1234\n"
  with_team(file, () => {
    for token in ["1234{padding}", "{padding}1234", hashed("1234")] {
      expect log_in_from("127.0.0.1", token) == "error bad_token"
    }
  })
}

test "a stranger hears the same, however near their guess and whatever is saved" {
  with_server(() => {
    if each(false, true) { add_covered_risk() }
    for guess in [
      "x", "rita", "rita-0123456789abcde", "rita-0123456789abcdefg", "RITA-0123456789ABCDEF",
    ] {
      expect log_in_from("", guess) == "error bad_token"
    }

    reply = write_bytes("stranger", concat(["login ", [0xff], "\nreport\n"]), 1s)
    expect reply.bytes() == "error login_first\n" and reply.is_closed()
  })
}

test "a token never reaches a reply, the log or the saved data, even if it's mistyped" {
  with_server(() => {
    secret = "0123456789abcdef"
    since = checkpoint()
    reconnect_team()
    add_covered_risk()
    expect log_in_from("", "rita-{secret}x") == "error bad_token"
    expect ask("stranger", "rita-{secret}") == "error login_first"
    expect ask("bo", "login bo-{secret}") == "error unknown_command"
    set_disk_fault(:full)
    expect ask("ann", "fail T") == "error not_saved"

    for request in ["report", "history R", "watch"] {
      expect not ask("vic", request).contains(secret)
    }

    expect since.places_reached(secret).is_empty()
    expect scenarios.count_writes_containing(secret) == 0

    // Those two do find what's there.
    expect since.places_reached("can't save a change") == [:log]
    expect scenarios.count_writes_containing("Overdose") > 0
  })
}

test "a client has a minute to log in" {
  with_server(() => {
    expect receive("stranger") == ""
    wait(55s)
    expect receive("stranger") == ""
    wait(5s)
    expect receive("stranger") == "bye idle"
  })
}

test "a viewer can read, but can't change anything" {
  with_server(() => {
    expect ask("wall", login("vic")) == "ok vic viewer"
    expect ask("wall", `add risk R "Overdose"`) == "error forbidden"
    expect ask("wall", "show R") == "error no_such_item"
  })
}

test "the server doesn't start if the team's file leaves someone's name or role in doubt" {
  line =
    each("ann 2 another-0123456789abcdef", "cy 3 cy-0123456789abcdef", "c>y 1 cy-0123456789abcdef")
  scenarios.run(main, autostart: false, files: [("team", "{team_file}\n{line}\n")], () => {
    expect scenarios.start_command(flags.join(" ")).wait_for_exit(5s) == 2
  })
}

const old_token: Text = "o".repeat(32)
const new_token: Text = "n".repeat(32)

test "a bad role stops the server, even if another line gives that name a good one" {
  bad = each("rita 9 {old_token}\n", "rita 3 {old_token}\n", "rita {old_token}\n")
  good = "rita 2 {new_token}\n"
  file = each(bad + good, good + bad)
  scenarios.run(main, autostart: false, files: [("team", file)], () => {
    server = scenarios.start_command(flags.join(" "))
    expect server.wait_for_exit(5s) == 2

    message = server.stdout() + server.stderr()
    expect message.contains("role")
    expect not message.contains(old_token) and not message.contains(new_token)
  })
}

test "one name may have several tokens with the same role" {
  file = "rita 2 {old_token}\nrita 2 {new_token}\n"
  with_team(file, () => {
    for token in [old_token, new_token] { expect ask(token, "login {token}") == "ok rita reviewer" }
  })
}

table WrittenRole | digits: Str  | reply: Str {
  viewer          | "0"          | "viewer"
  member          | "1"          | "member"
  reviewer        | "2"          | "reviewer"
  padded          | "02"         | "reviewer"
  next            | "3"          | ""
  begins_well     | "20"         | ""
  largest         | "1073741824" | ""
}

type Holder = ann | rita
type LineStyle = plain | hashed | spaced | commented_out
data TeamLine { holder: Holder, role: WrittenRole, style: LineStyle }
type TeamLines = List<TeamLine> where it.size <= 4

fn TeamLine.text(self, token: Str) -> Text {
  match @style {
    :plain => "{@holder} {@role.digits} {token}\n"
    :hashed => "{@holder} {@role.digits} {hashed(token)}\n"
    :spaced => "\n \t{@holder}\t{@role.digits}  {token} \r\n"
    :commented_out => " # {@holder} {@role.digits} {token}\n"
  }
}

fn nth_token(n: Int) -> Text { "{n}-0123456789abcdef" }

test "a token signs in with the role on its own line, or else the server doesn't start" (
  lines: TeamLines,
  has_byte_order_mark: Bool,
) {
  set_time_limit(120s)
  var file: Text = if has_byte_order_mark { "\u{feff}# The team\n" } else { "# The team\n" }
  for n, line in lines { file.add(line.text(nth_token(n))) }

  listed = lines.filter(line => line.style is not :commented_out)
  is_sound = listed.all(line => line.role.reply != "")
    and listed.all(a => listed.all(b => a.holder != b.holder or a.role.reply == b.role.reply))
  scenarios.run(main, autostart: false, files: [("team", file)], () => {
    exit_code = scenarios.start_command(flags.join(" ")).wait_for_exit(1s)
    expect exit_code == if is_sound { none } else { some(2) }
    if not is_sound { return }

    for n, line in lines {
      expect log_in_from("", nth_token(n)) == match line.style {
        :commented_out => "error bad_token"
        else => "ok {line.holder} {line.role.reply}"
      }
    }
  })
}

test "when several members edit the same wording at once, one wins and the others are told" {
  with_server(() => {
    expect ask("ann", `add risk R "Overdose"`) == "ok {overdose}"
    names = ["ann", "bo", "rita"]
    replies =
      simulate(only: [], () => tasks.map(names, name => ask(name, "edit R {overdose} \"{name}\"")))
    expect replies.count(reply => reply == "error outdated") == 2

    winner = names[replies.find_where(reply => reply.starts_with("ok")) else panic("nobody won")]
    expect ask("vic", "show R").starts_with("risk R {fingerprint_of(winner)} \"{winner}\"\n")
  })
}

test "each wording is listed once, oldest first, even after the item is removed" {
  with_server(() => {
    expect ask("vic", "history R") == "error no_such_item"
    expect ask("ann", `add risk R "Overdose"`) == "ok {overdose}"
    expect ask("bo", "edit R {overdose} \"Underdose\"") == "ok {underdose}"
    expect ask("rita", "edit R {underdose} \"Overdose\"") == "ok {overdose}"
    expect ask("rita", "remove R {underdose}") == "error outdated"
    expect ask("rita", "remove R {overdose}") == "ok"
    expect ask("vic", "show R") == "error no_such_item"
    expect ask("ann", `add test R "Overdose"`) == "error id_taken"

    expect without_times(ask("vic", "history R")) == """
      wording {overdose} ann TIME "Overdose"
      wording {underdose} bo TIME "Underdose"
      removed R rita TIME
      ok
      """
  })
}

test "a card lists an item's links" {
  with_server(() => {
    add_linked_risk()
    expect ask("bo", "link R S") == "error already_linked"
    expect ask("vic", "show R").contains("\n  link S unreviewed\n")
    expect ask("bo", "unlink R S") == "ok"
    expect ask("ann", "unlink R S") == "error no_such_link"
    expect not ask("vic", "show R").contains("link")
  })
}

test "when one member links an item as another removes it, only one succeeds" {
  with_server(() => {
    expect ask("ann", `add risk R "Overdose"`) == "ok {overdose}"
    expect ask("ann", `add requirement S "Limit"`) == "ok {limit}"
    (linked, removed) = simulate(
      only: [],
      () => tasks.all(() => ask("ann", "link R S"), () => ask("bo", "remove S {limit}")),
    )
    expect (linked == "ok" and removed == "error still_linked")
      or (linked == "error no_such_item" and removed == "ok")
  })
}

test "only a reviewer can confirm, and the card names them and what they saw" {
  with_server(() => {
    add_linked_risk()
    request = "confirm R {overdose} S {limit}"
    for name in ["vic", "ann"] { expect ask(name, request) == "error forbidden" }
    expect ask("rita", request) == "ok"
    expect without_times(ask("vic", "show R"))
      .contains("link S confirmed {overdose} {limit} rita TIME")

    expect ask("ann", "edit R {overdose} \"Underdose\"") == "ok {underdose}"
    expect without_times(ask("vic", "show R"))
      .contains("link S suspect {overdose} {limit} rita TIME")
  })
}

test "a confirmation that races with an edit never confirms the new wording" {
  with_server(() => {
    add_linked_risk()
    (confirmed, edited) = simulate(
      only: [],
      () => tasks.all(
        () => ask("rita", "confirm R {overdose} S {limit}"),
        () => ask("ann", "edit R {overdose} \"Underdose\""),
      ),
    )
    expect edited == "ok {underdose}"

    card = ask("vic", "show R")
    expect (confirmed == "ok" and card.contains("link S suspect"))
      or (confirmed == "error outdated" and card.contains("link S unreviewed"))
  })
}

test "a card has a test's last run, and a pass of outdated wording isn't one" {
  with_server(() => {
    expect ask("ann", `add test T "Bolus"`) == "ok {bolus}"
    expect ask("bo", "pass T {bolus}") == "ok"
    expect without_times(ask("vic", "show T")).contains("\n  run passed {bolus} bo TIME\n")

    expect ask("ann", "edit T {bolus} \"Limit\"") == "ok {limit}"
    expect ask("bo", "fail T") == "ok"
    expect ask("bo", "pass T {bolus}") == "error outdated"
    expect without_times(ask("vic", "show T")).contains("\n  run failed bo TIME\n")
  })
}

test "only a test can pass or fail" {
  with_server(() => {
    add_linked_risk()
    expect ask("ann", "pass R {overdose}") == "error wrong_kind"
    expect ask("ann", "fail S") == "error wrong_kind"
  })
}

const no_totals = "totals verified 0/0 passing 0/0 failed 0"

test "a report has every card, and counts the risks that are covered" {
  with_server(() => {
    expect ask("vic", "report") == "{no_totals}\ncoverage 0/0 revision 0\nok"
    add_covered_risk()
    expect ask("ann", `add risk Q "Underdose"`) == "ok {underdose}"
    expect without_times(ask("vic", "report")) == """
      risk Q {underdose} "Underdose"
        open Q no_safeguard
      risk R {overdose} "Overdose"
        link S confirmed {overdose} {limit} rita TIME
        covered
      requirement S {limit} "Limit"
        link T confirmed {limit} {bolus} rita TIME
        verified
      test T {bolus} "Bolus"
        run passed {bolus} ann TIME
        passing
      totals verified 1/1 passing 1/1 failed 0
      coverage 1/2 revision 9
      ok
      """
  })
}

// This runs many times, with a crash, a power loss, a full disk or a failed sync at each write.
test "whatever fails, an acknowledged edit is kept, and its doubt is kept with it" {
  with_server(() => {
    add_covered_risk()
    reply = simulate(() => ask("ann", "edit T {bolus} \"Limit\""))

    reconnect_team()
    report = ask("vic", "report")
    was_saved = report.contains("test T {limit}") and report.contains("coverage 0/1")
    was_dropped = report.contains("test T {bolus}") and report.contains("coverage 1/1")
    expect was_saved or was_dropped
    if reply == "ok {limit}" { expect was_saved }
    if reply == "error not_saved" { expect was_dropped }
  })
}

test "whatever fails, any change is kept whole or not at all, and its reply tells the truth" {
  set_time_limit(120s)
  (request, sign) = each(
    ("fail T", "open R > S > T test_failed"),
    ("unlink S T", "open R > S no_test"),
    ("build B1", "open R > S > T pass_other_build"),
    ("confirm R {overdose} S {limit}", "link S confirmed"),
  )

  with_server(() => {
    if request.starts_with("confirm") { add_linked_risk() } else { add_covered_risk() }
    before = ask("vic", "report")
    reply = simulate(() => ask("rita", request))

    restart(:power_lost)
    after = ask("vic", "report")
    expect not before.contains(sign)
    expect after.contains(sign) or after == before
    if reply == "ok" { expect after.contains(sign) }
    if reply == "error not_saved" { expect after == before }
  })
}

// The second has nothing to write, so its reply depends on whether the first is saved.
test "whatever fails, a confirmation that repeats an unsaved one isn't acknowledged early" {
  set_time_limit(120s)
  with_server(() => {
    add_linked_risk()
    expect ask("laptop", login("rita")) == "ok rita reviewer"
    request = "confirm R {overdose} S {limit}"
    replies = simulate(() => tasks.map(["rita", "laptop"], name => ask(name, request)))

    restart(:power_lost)
    card = ask("vic", "show R")
    if replies.has("ok") { expect card.contains("link S confirmed") }
    if replies.all(reply => reply == "error not_saved") {
      expect card.contains("link S unreviewed")
    }
  })
}

test "a screen is sent everything once, and then just the cards that an edit casts doubt on" {
  with_server(() => {
    add_covered_risk()
    expect ask("ann", `add risk Q "Underdose"`) == "ok {underdose}"
    report = ask("vic", "report").trim_suffix("ok")
    expect ask("vic", "watch") == "ok\n{report.lines().map(line => "* {line}").join("\n")}"

    expect ask("ann", "edit T {bolus} \"Limit\"") == "ok {limit}"
    expect without_times(receive("vic")) == """
      * risk R {overdose} "Overdose"
      *   link S confirmed {overdose} {limit} rita TIME
      *   open R > S > T link_suspect
      * requirement S {limit} "Limit"
      *   link T suspect {limit} {bolus} rita TIME
      *   open S > T link_suspect
      * test T {limit} "Limit"
      *   run passed {bolus} ann TIME
      *   open T pass_outdated
      * totals verified 0/1 passing 0/1 failed 0
      * coverage 0/2 revision 10
      """

    expect ask("bo", "edit T {limit} \"Bolus\"") == "ok {bolus}"
    expect receive("vic").ends_with("\n* coverage 1/2 revision 11")
    expect ask("rita", "remove Q {underdose}") == "ok"
    expect receive("vic")
      == "* removed Q\n* totals verified 1/1 passing 1/1 failed 0\n* coverage 1/1 revision 12"
  })
}

test "a screen hears nothing of a change that's refused, isn't saved or makes no difference" {
  with_server(() => {
    add_covered_risk()
    _ = ask("vic", "watch")
    expect ask("ann", "edit T {limit} \"Limit\"") == "error outdated"
    expect ask("ann", "edit T {bolus} \"Bolus\"") == "ok {bolus}"
    set_disk_fault(:full)
    expect ask("ann", "fail T") == "error not_saved"
    expect receive("vic") == ""
  })
}

test "a watcher can stay silent for days, and can still make changes" {
  with_server(() => {
    expect ask("ann", "watch") == "ok\n* {no_totals}\n* coverage 0/0 revision 0"
    wait(48h, jumps: 4)
    expect receive("bo") == "bye idle"
    expect ask("ann", "watch\nping") == "ok\nok"
    expect ask("ann", `add risk R "Overdose"`) == """
      ok {overdose}
      * risk R {overdose} "Overdose"
      *   open R no_safeguard
      * {no_totals}
      * coverage 0/1 revision 1
      """

    since = checkpoint()
    send_sigterm()
    expect checkpoint().at - since.at < 1000
    expect receive("ann") == "bye shutting_down"
  })
}

test "a screen that stops reading holds nobody up, and then skips ahead" {
  with_server(() => {
    add_covered_risk()
    _ = ask("vic", "watch")
    var seen: Text = overdose
    for n in 1..=40 {
      wording: Wording = "{n} {"long ".repeat(1_500)}"
      expect ask("ann", "edit R {seen} \"{wording}\"") == "ok {fingerprint_of(wording)}"
      seen = fingerprint_of(wording)
    }

    updates = receive("vic")
    expect updates.count("* coverage") < 20
    expect updates.ends_with("* coverage 0/1 revision 48")
  })
}

// These make a report far longer than a connection's buffers. Their cards come before R's.
fn add_long_cards() {
  for n in 0..20 {
    expect ask("ann", "add test A{n} \"{"long ".repeat(1_500)}\"").starts_with("ok")
  }
}

test "a change that comes partway through a long update waits for the next one" {
  with_server(() => {
    add_covered_risk()
    add_long_cards()
    report = ask("bo", "report").trim_suffix("ok")

    // Vic reads just the start, so the server stops to wait for him.
    opening = scenarios.write_bytes_until("vic", "watch\n", 0s, _ => true).bytes().utf8_lossy()
    wait(1s)
    expect not opening.contains("risk R")
    expect ask("ann", "fail T") == "ok"

    (first, second) = (opening + receive("vic")).cut_text("* coverage 1/1 revision 28\n")
    expect first + "* coverage 1/1 revision 28\n"
      == "ok\n" + report.lines().map(line => "* {line}\n").join("")
    update = second else ""
    expect update.contains("open R > S > T test_failed")
    expect update.ends_with("* coverage 0/1 revision 29")
  })
}

test "a screen that reads nothing for a minute is disconnected" {
  with_server(() => {
    _ = ask("vic", "watch")
    add_long_cards()
    pause = each(50s, 70s)
    wait(pause)
    expect write_bytes("vic", "", 1s).is_closed() == (pause > 1m)
  })
}

test "when several people work at once, each update is whole, and the last has everything" {
  with_server(() => {
    add_covered_risk()
    _ = ask("vic", "watch")
    simulate(only: [], () => {
      requests = [
        ("ann", "fail T"),
        ("bo", `add risk Q "Underdose"`),
        ("rita", "edit S {limit} \"Bolus\""),
      ]
      expect tasks
        .map(requests, ((name, line)) => ask(name, line))
        .all(reply => reply.starts_with("ok"))
    })

    updates = receive("vic")
    expect updates.ends_with("* coverage 0/2 revision 11")
    for update in updates.split_text("* coverage") {
      has_doubt = update.contains("run failed") or update.contains("suspect")
      expect has_doubt == update.contains("*   open R > S")
    }
  })
}

test "a wording can't forge a line of a card or of an update" {
  with_server(() => {
    quoted = `"x\n  covered\nok\n* coverage 1/1 revision 1\n"`
    print = fingerprint_of("x\n  covered\nok\n* coverage 1/1 revision 1\n")
    _ = ask("vic", "watch")
    expect ask("ann", "add risk R {quoted}") == "ok {print}"
    expect ask("bo", "show R") == "risk R {print} {quoted}\n  open R no_safeguard\nok"
    expect receive("vic") == """
      * risk R {print} {quoted}
      *   open R no_safeguard
      * {no_totals}
      * coverage 0/1 revision 1
      """
  })
}

test "a wording can't hide characters from its reviewer" {
  with_server(() => {
    // A soft hyphen, which looks blank, and an invisible "0" that makes 25 into 250.
    quoted = each(`"\u00ad"`, `"At most 25\udb40\udc30 units"`)
    expect ask("ann", "add requirement S {quoted}").starts_with("ok")
    expect ask("rita", each("show S", "history S", "report", "watch")).contains(" {quoted}\n")
  })
}

// ## Unlinking and removing

test "a member can't cover a risk by unlinking its failed test" {
  with_server(() => {
    add_covered_risk()
    add_passing_test("U", "Alarm")
    expect ask("ann", "fail U") == "ok"
    expect ask("ann", "unlink S U") == "error forbidden"
    expect ask("vic", "show R").ends_with("  open R > S > U test_failed\nok")
    expect ask("vic", "report").ends_with("\ncoverage 0/1 revision 13\nok")
  })
}

test "a member can't take an open risk out of the count" {
  with_server(() => {
    add_covered_risk()
    expect ask("ann", `add risk Q "Underdose"`) == "ok {underdose}"
    expect ask("ann", "remove Q {underdose}") == "error forbidden"
    expect ask("vic", "report").ends_with("\ncoverage 1/2 revision 9\nok")
  })
}

test "a member hears that something is missing before they're forbidden, and the rest after" {
  with_server(() => {
    add_covered_risk()
    for (request, to_member, to_reviewer) in [
      ("remove Q {overdose}", "no_such_item", "no_such_item"),
      ("unlink R T", "no_such_link", "no_such_link"),
      ("unlink Q S", "no_such_link", "no_such_link"),
      ("remove R {limit}", "forbidden", "outdated"),
      ("remove R {overdose}", "forbidden", "still_linked"),
      ("remove S {bolus}", "outdated", "outdated"),
      ("remove S {limit}", "still_linked", "still_linked"),
    ] {
      expect ask("vic", request) == "error forbidden"
      expect ask("ann", request) == "error {to_member}"
      expect ask("rita", request) == "error {to_reviewer}"
    }
  })
}

test "a member's unlink that races with a confirmation never drops the review" {
  with_server(() => {
    add_linked_risk()
    replies = simulate(
      only: [],
      () => tasks.all(
        () => ask("ann", "unlink R S"),
        () => ask("rita", "confirm R {overdose} S {limit}"),
      ),
    )
    expect replies == ("ok", "error no_such_link") or replies == ("error forbidden", "ok")
  })
}

fn history(id: Str) -> Text { without_times(ask("vic", "history {id}")) }

test "a history says who unlinked an item and who removed it" {
  with_server(() => {
    add_linked_risk()
    expect ask("bo", "unlink R S") == "ok"
    expect ask("rita", "remove R {overdose}") == "ok"
    expect history("S") == "wording {limit} ann TIME \"Limit\"\nunlinked R S bo TIME\nok"
    expect history("R") == """
      wording {overdose} ann TIME "Overdose"
      unlinked R S bo TIME
      removed R rita TIME
      ok
      """
  })
}

test "a release can be explained from its histories, even after a crash" {
  with_server(() => {
    add_covered_risk()
    add_passing_test("U", "Alarm")
    safeguard_wording = "wording {limit} ann TIME \"Limit\""
    test_wording = "wording {alarm} ann TIME \"Alarm\""
    by_rita = "unlinked S U rita TIME"
    by_bo = "unlinked S U bo TIME"

    // A refusal leaves no line.
    expect ask("bo", "fail U") == "ok"
    expect ask("bo", "unlink S U") == "error forbidden"
    expect history("U") == "{test_wording}\nok"

    // A reviewer's unlink is in the history of its two ends, and no other.
    expect ask("rita", "unlink S U") == "ok"
    expect ask("vic", "show R").ends_with("\n  covered\nok")
    expect history("S") == "{safeguard_wording}\n{by_rita}\nok"
    expect history("U") == "{test_wording}\n{by_rita}\nok"
    expect history("R") == "wording {overdose} ann TIME \"Overdose\"\nok"

    // A failed test holds even an unreviewed link, until it passes.
    expect ask("bo", "link S U") == "ok"
    expect ask("vic", "show S").contains("\n  link U unreviewed\n")
    expect ask("bo", "unlink S U") == "error forbidden"
    expect ask("bo", "pass U {alarm}") == "ok"
    expect ask("bo", "unlink S U") == "ok"
    expect ask("bo", "remove U {alarm}") == "ok"
    expect history("U") == "{test_wording}\n{by_rita}\n{by_bo}\nremoved U bo TIME\nok"

    // A suspect link still has its review. A later wording comes before the earlier unlinks.
    expect ask("bo", "edit S {limit} \"Cap\"") == "ok {cap}"
    expect ask("bo", "unlink R S") == "error forbidden"
    expect ask("bo", "unlink S T") == "error forbidden"
    expect ask("bo", "edit S {cap} \"Limit\"") == "ok {limit}"
    expect ask("vic", "show R").ends_with("\n  covered\nok")
    expect history("S")
      == "{safeguard_wording}\nwording {cap} bo TIME \"Cap\"\n{by_rita}\n{by_bo}\nok"

    // A failed test also holds the links above its requirement.
    expect ask("bo", `add risk Q "Air"`) == "ok {air}"
    expect ask("bo", "link Q S") == "ok"
    expect ask("bo", "fail T") == "ok"
    expect ask("bo", "unlink Q S") == "error forbidden"
    expect ask("bo", "pass T {bolus}") == "ok"
    expect ask("bo", "unlink Q S") == "ok"
    expect ask("bo", "unlink Q S") == "error no_such_link"
    expect ask("bo", "remove Q {air}") == "error forbidden"
    expect ask("bo", "remove Q {zero}") == "error forbidden"
    expect ask("rita", "remove Q {zero}") == "error outdated"
    expect ask("rita", "remove Q {air}") == "ok"
    expect history("Q") == """
      wording {air} bo TIME "Air"
      unlinked Q S bo TIME
      removed Q rita TIME
      ok
      """

    ids = ["R", "Q", "S", "T", "U"]
    before = ids.map(id => ask("vic", "history {id}"))
    restart(:killed)
    expect ids.map(id => ask("vic", "history {id}")) == before
    expect ask("vic", "report").contains("\ncoverage 1/1 ")
  })
}

test "unlinks stay in order, each with its own time, even if the clock is set back" {
  with_server(() => {
    add_linked_risk()
    for _ in 1..=12 {
      move_clock(-24h)
      expect ask("bo", "unlink R S\nlink R S") == "ok\nok"
    }

    lines = ask("vic", "history R").lines()
    expect lines.size == 14
    for n in 1..=12 {
      expect lines[n].starts_with("unlinked R S bo 2027-02-{29 - n}T")
    }
  })
}

test "when several people unlink the same link at once, the one who gets ok is on record" {
  with_server(() => {
    add_linked_risk()
    names = ["ann", "bo", "rita"]
    replies = simulate(only: [], () => tasks.map(names, name => ask(name, "unlink R S")))
    expect replies.sorted() == ["error no_such_link", "error no_such_link", "ok"]

    winner = names[replies.find("ok") else panic("nobody won")]
    for id in ["R", "S"] {
      expect history(id).lines()[1..] == ["unlinked R S {winner} TIME", "ok"]
    }
  })
}

test "whatever fails, an unlink or a removal is on record just when it was done" {
  set_time_limit(120s)
  (request, line, ids) = each(
    ("unlink R S", "unlinked R S bo TIME", "R S"),
    ("remove T {bolus}", "removed T bo TIME", "T"),
  )

  with_server(() => {
    add_linked_risk()
    expect ask("ann", `add test T "Bolus"`) == "ok {bolus}"
    before = ask("vic", "report")
    reply = simulate(() => ask("bo", request))

    restart(:power_lost)
    was_done = ask("vic", "report") != before
    if reply == "ok" { expect was_done }
    if reply == "error not_saved" { expect not was_done }
    for id in ["R", "S", "T"] {
      is_on_record = was_done and ids.contains(id)
      expect history(id).lines()[1..].join("\n") == if is_on_record { "{line}\nok" } else { "ok" }
    }
  })
}

// ## Builds

// Expects the reply to end with these lines and `ok`.
fn expect_ending(request: Str, lines: Str) {
  expect without_times(ask("vic", request)).ends_with("\n{lines}\nok")
}

test "a switch of build opens the risks that passed before it, in one update" {
  with_server(() => {
    add_covered_risk()
    expect ask("ann", "pass T {bolus} B1") == "error wrong_build"
    _ = ask("vic", "watch")
    expect ask("vic", "build B1") == "error forbidden"
    expect ask("ann", "build B1") == "ok"
    expect ask("rita", "build B1") == "ok"
    expect without_times(receive("vic")) == """
      * risk R {overdose} "Overdose"
      *   link S confirmed {overdose} {limit} rita TIME
      *   open R > S > T pass_other_build
      * requirement S {limit} "Limit"
      *   link T confirmed {limit} {bolus} rita TIME
      *   open S > T pass_other_build
      * test T {bolus} "Bolus"
      *   run passed {bolus} ann TIME
      *   open T pass_other_build
      * totals verified 0/1 passing 0/1 failed 0
      * build B1 ann TIME
      * coverage 0/1 revision 9
      """

    // Later updates name the build too, and are back to just the cards that may have changed.
    expect ask("ann", `add risk B1 "Underdose"`) == "ok {underdose}"
    expect without_times(receive("vic")) == """
      * risk B1 {underdose} "Underdose"
      *   open B1 no_safeguard
      * totals verified 0/1 passing 0/1 failed 0
      * build B1 ann TIME
      * coverage 0/2 revision 10
      """
  })
}

test "a pass hears that its build is wrong after any other error" {
  with_server(() => {
    add_covered_risk()
    expect ask("ann", "build B1") == "ok"
    build = each("", " B0", " b1")
    expect ask("vic", "pass T {bolus}{build}") == "error forbidden"
    expect ask("ann", "pass U {bolus}{build}") == "error no_such_item"
    expect ask("ann", "pass S {limit}{build}") == "error wrong_kind"
    expect ask("ann", "pass T {limit}{build}") == "error outdated"
    expect ask("ann", "pass T {bolus}{build}") == "error wrong_build"
    expect ask("ann", "pass T {bolus} B1") == "ok"
    expect_ending("show T", "  run passed {bolus} ann TIME B1\n  passing")
  })
}

test "a pass that races with a switch of build never counts on the new one" {
  with_server(() => {
    add_covered_risk()
    expect ask("ann", "build B1") == "ok"
    (passed, switched) = simulate(
      only: [],
      () => tasks.all(() => ask("ann", "pass T {bolus} B1"), () => ask("bo", "build B2")),
    )
    expect switched == "ok" and (passed == "ok" or passed == "error wrong_build")
    expect_ending("show R", "  open R > S > T pass_other_build")

    expect ask("bo", "build B1") == "ok"
    expect_ending("show T", if passed == "ok" { "  passing" } else { "  open T pass_other_build" })
  })
}

// ## Releases

test "a release gets the first error that applies" {
  with_server(() => {
    for name in ["vic", "ann"] { expect ask(name, "release V1 1") == "error forbidden" }
    expect ask("rita", "release V1 1") == "error outdated"
    expect ask("rita", "release V1 0") == "error no_build"

    // First there are no risks, and then one of two is open.
    expect ask("rita", "build B1\nrelease V1 1") == "ok\nerror not_covered"
    add_linked_risk()
    expect ask("ann", "add test T \"Bolus\"\nlink S T\npass T {bolus} B1") == "ok {bolus}\nok\nok"
    expect ask("rita", "confirm R {overdose} S {limit}\nconfirm S {limit} T {bolus}") == "ok\nok"
    expect ask("rita", "release V1 9") == "ok"
    expect ask("ann", `add risk Z "Underdose"`) == "ok {underdose}"
    expect ask("rita", "release V2 10") == "error not_covered"

    expect ask("ann", "release V1 9") == "error forbidden"
    expect ask("rita", "release V1 9") == "error id_taken"
    expect without_times(ask("vic", "releases")) == "release V1 B1 9 rita TIME\nok"
  })
}

test "releases are listed in the order of signing, and signing changes nothing else" {
  with_server(() => {
    add_covered_risk(build: "B1")
    reads = "report\nhistory R\nhistory S\nhistory T"
    before = ask("bo", reads)
    _ = ask("vic", "watch")

    names: List<Text> = ["T", "R", "B1"] + List.filled_by(10, n => "{9 - n}")
    for name in names { expect ask("rita", "release {name} 9") == "ok" }
    expect without_times(ask("bo", "releases"))
      == names.map(name => "release {name} B1 9 rita TIME\n").join("") + "ok"
    expect receive("vic") == "" and ask("bo", reads) == before
  })
}

test "a release that races with a failure or a switch is of the trace before it, or is refused" {
  with_server(() => {
    add_covered_risk(build: "B1")
    expect ask("laptop", login("rita")) == "ok rita reviewer"
    change = each("fail T", "build B2")
    requests = [("ann", change), ("rita", "release V1 9"), ("laptop", "release V1 9")]
    replies = simulate(only: [], () => tasks.map(requests, ((name, line)) => ask(name, line)))

    list = without_times(ask("vic", "releases"))
    if replies.sorted() == ["error outdated", "error outdated", "ok"] {
      expect list == "ok"
    } else {
      expect replies.sorted() == ["error id_taken", "ok", "ok"]
      expect list == "release V1 B1 9 rita TIME\nok"
    }
  })
}

test "whatever fails, a release is kept whole or not at all, and its reply tells the truth" {
  set_time_limit(120s)
  with_server(() => {
    add_covered_risk(build: "B1")
    report = ask("vic", "report")
    reply = simulate(() => ask("rita", "release V1 9"))

    restart(:power_lost)
    list = ask("vic", "releases")
    if reply == "ok" { expect list != "ok" }
    if reply == "error not_saved" { expect list == "ok" }
    expect ask("vic", "report V1")
      == if list == "ok" { "error no_such_release" } else { list.trim_suffix("ok") + report }
  })
}

test "a release keeps its wordings, with their escapes, after they're edited and removed" {
  with_server(() => {
    add_covered_risk(build: "B1")
    quoted = `"25\u00ad0 µg\n  covered\nok"`
    print = ask("ann", "add test U {quoted}").trim_prefix("ok ")
    report = ask("vic", "report")
    expect report.contains(quoted) and ask("rita", "release V1 10") == "ok"

    expect ask("ann", "edit U {print} \"Bolus\"\nremove U {bolus}") == "ok {bolus}\nok"
    expect ask("vic", "report V1") == ask("vic", "releases").trim_suffix("ok") + report
  })
}

test "an auditor can see which build was tested, who signed it and what they saw" {
  with_server(() => {
    expect ask("wall", login("vic")) == "ok vic viewer"
    add_covered_risk()
    add_passing_test("U", "Alarm")

    // There's no build yet.
    expect_ending(
      "report",
      "  passing\ntotals verified 1/1 passing 2/2 failed 0\ncoverage 1/1 revision 12",
    )
    expect ask("rita", "release V1 12") == "error no_build"
    expect ask("rita", "pass T {bolus} B1") == "error wrong_build"
    expect ask("vic", "releases") == "ok"

    // Naming one opens the risk, in one update.
    _ = ask("wall", "watch")
    expect ask("wall", "build B1") == "error forbidden"
    for name in ["bo", "rita"] { expect ask(name, "build B1") == "ok" }
    expect_ending("report", "build B1 bo TIME\ncoverage 0/1 revision 13")
    expect_ending("show R", "  open R > S > T pass_other_build")
    whole = ask("vic", "report").trim_suffix("ok").lines().map(line => "* {line}").join("\n")
    expect receive("wall") == whole
    expect ask("rita", "release V1 13") == "error not_covered"

    // The tests pass on it, and it's signed.
    expect ask("bo", "pass T {bolus}") == "error wrong_build"
    expect ask("bo", "pass T {bolus} B0") == "error wrong_build"
    expect ask("bo", "pass T {zero} B0") == "error outdated"
    expect ask("bo", "pass T {bolus} B1\npass U {alarm} B1") == "ok\nok"
    expect ask("bo", "release V1 15") == "error forbidden"
    for revision in [14, 16] {
      expect ask("rita", "release V1 {revision}") == "error outdated"
    }

    expect ask("rita", "release V1 15") == "ok"
    expect ask("rita", "release V1 14") == "error id_taken"
    expect_ending("report", "coverage 1/1 revision 15")
    as_signed = ask("vic", "report")

    // Going back to a build restores its passes, but not over a failure.
    expect ask("bo", "build B2") == "ok"
    expect_ending("report", "coverage 0/1 revision 16")
    expect ask("bo", "build B1") == "ok"
    expect_ending("report", "coverage 1/1 revision 17")
    expect ask("bo", "build B2\nfail T") == "ok\nok"
    expect ask("bo", "pass T {bolus} B1") == "error wrong_build"
    expect ask("bo", "build B1") == "ok"
    expect_ending("show R", "  open R > S > T test_failed")
    expect ask("bo", "build B2\npass T {bolus} B2") == "ok\nok"
    expect_ending("show R", "  open R > S > U pass_other_build")
    expect_ending("report", "coverage 0/1 revision 22")

    // An open test that's under no risk is in the release, even after it's removed.
    expect ask("bo", "edit U {alarm} \"Cap\"") == "ok {cap}"
    expect_ending("show U", "  open U pass_outdated")
    expect ask("rita", "unlink S U\nrelease V0 24\nremove U {cap}") == "ok\nok\nok"
    expect ask("rita", "edit R {overdose} \"Air\"") == "ok {air}"
    expect_ending("report", "coverage 0/1 revision 26")
    expect_ending(
      "report V0",
      """
        test U {cap} "Cap"
          run passed {alarm} bo TIME B1
          open U pass_outdated
        totals verified 1/1 passing 1/2 failed 0
        build B2 bo TIME
        coverage 1/1 revision 24
        """,
    )

    expect ask("vic", "report V1").ends_with("\n{as_signed}")
    expect without_times(ask("vic", "report V1")) == """
      release V1 B1 15 rita TIME
      risk R {overdose} "Overdose"
        link S confirmed {overdose} {limit} rita TIME
        covered
      requirement S {limit} "Limit"
        link T confirmed {limit} {bolus} rita TIME
        link U confirmed {limit} {alarm} rita TIME
        verified
      test T {bolus} "Bolus"
        run passed {bolus} bo TIME B1
        passing
      test U {alarm} "Alarm"
        run passed {alarm} bo TIME B1
        passing
      totals verified 1/1 passing 2/2 failed 0
      build B1 bo TIME
      coverage 1/1 revision 15
      ok
      """

    expect without_times(ask("vic", "releases"))
      == "release V1 B1 15 rita TIME\nrelease V0 B2 24 rita TIME\nok"
    expect ask("vic", "report R") == "error no_such_release"

    reads = "report\nreleases\nreport V1\nreport V0"
    before = ask("vic", reads)
    restart(:killed)
    expect ask("vic", reads) == before
  })
}

// ## Totals

// Expects what the wall was last sent, and a new report, to end with these lines. Returns the
// first.
fn expect_totals(totals: Str, build: Str, coverage: Str) -> ignorable Text {
  lines = "totals {totals}\nbuild {build} ann TIME\ncoverage {coverage}"
  expect_ending("report", lines)
  updates = without_times(receive("wall"))
  expect updates.ends_with("\n* {lines.replace("\n", "\n* ")}")
  updates
}

test "the totals follow every requirement and test, whether or not it's under a risk" {
  with_server(() => {
    // Since V1 was signed, a test has been removed and the risk reworded, which opened it.
    add_covered_risk(build: "B1")
    add_passing_test("U", "Alarm", build: "B1")
    expect ask("rita", "release V1 13\nunlink S U\nremove U {alarm}") == "ok\nok\nok"
    expect ask("ann", "edit R {overdose} \"Air\"") == "ok {air}"
    restart(:killed)
    expect ask("wall", login("vic")) == "ok vic viewer"
    release = ask("vic", "report V1")

    // A report and an update have the line, and a card doesn't.
    ending = """
      test T {bolus} "Bolus"
        run passed {bolus} ann TIME B1
        passing
      totals verified 1/1 passing 1/1 failed 0
      build B1 ann TIME
      coverage 0/1 revision 16
      """
    expect_ending("report", ending)
    expect without_times(ask("wall", "watch")).ends_with("\n* {ending.replace("\n", "\n* ")}")
    expect not ask("vic", "show S").contains("totals")

    // A failure that's under no risk is counted, though every risk is covered.
    expect ask("rita", "confirm R {air} S {limit}") == "ok"
    for request in [
      `add requirement S2 "Alarm"`,
      `add test T3 "Cap"`,
      `add test T4 "Overdose"`,
      "link S2 T",
      "link S2 T3",
      "fail T3",
    ] {
      expect ask("ann", request).starts_with("ok")
    }

    expect_totals("verified 1/2 passing 1/3 failed 1", "B1", "1/1 revision 23")

    // A requirement needs its links confirmed, as well as its passes.
    expect ask("ann", "pass T3 {cap} B1") == "ok"
    expect_totals("verified 1/2 passing 2/3 failed 0", "B1", "1/1 revision 24")
    expect ask("rita", "confirm S2 {alarm} T {bolus}\nconfirm S2 {alarm} T3 {cap}") == "ok\nok"
    expect_totals("verified 2/2 passing 2/3 failed 0", "B1", "1/1 revision 26")

    // A test with two links counts once, and no edit hides its failure.
    expect ask("ann", "fail T") == "ok"
    expect_totals("verified 0/2 passing 1/3 failed 1", "B1", "0/1 revision 27")
    expect ask("ann", "edit T {bolus} \"Air\"") == "ok {air}"
    expect_totals("verified 0/2 passing 1/3 failed 1", "B1", "0/1 revision 28")
    expect ask("ann", "edit T {air} \"Bolus\"\npass T {bolus} B1") == "ok {bolus}\nok"
    expect_totals("verified 2/2 passing 2/3 failed 0", "B1", "1/1 revision 30")

    // A failure counts on every build, and a pass only on its own.
    expect ask("ann", "fail T4\nbuild B2") == "ok\nok"
    expect_totals("verified 0/2 passing 0/3 failed 1", "B2", "0/1 revision 32")
    expect ask("ann", "build B1") == "ok"
    expect_totals("verified 2/2 passing 2/3 failed 1", "B1", "1/1 revision 33")

    // A removed test doesn't count, and a crash changes nothing.
    expect ask("ann", "remove T4 {overdose}") == "ok"
    update = expect_totals("verified 2/2 passing 2/2 failed 0", "B1", "1/1 revision 34")
    expect update.starts_with("* removed T4\n* totals ")
    before = ask("vic", "report")
    restart(:killed)
    expect ask("vic", "report") == before
    expect ask("vic", "report V1") == release
  })
}

test "when several people report runs at once, each update's totals are of its own revision" {
  with_server(() => {
    names = ["ann", "bo", "rita"]
    for name in names {
      expect ask(name, "add test {name} \"Bolus\"") == "ok {bolus}"
    }

    _ = ask("vic", "watch")
    replies = simulate(only: [], () => tasks.map(names, name => ask(name, "fail {name}")))
    expect replies == ["ok", "ok", "ok"]

    // Each revision after the third is one more failure.
    endings =
      receive("vic").split_text("* totals ").list()[1..].map(rest => rest.lines()[..2].join("\n"))
    expected = List.filled_by(3, n => {
      "verified 0/0 passing 0/3 failed {n + 1}\n* coverage 0/0 revision {n + 4}"
    })

    expect endings.all(ending => expected.has(ending)) and endings.last() == expected.last()
  })
}

// ## When memory is full

test "with the memory full, an unlink, a removal or a release is refused, but not a failure" {
  with_server(() => {
    add_covered_risk(build: "B1")
    expect ask("ann", `add test U "Bolus"`) == "ok {bolus}"
    reads = "report\nreleases\nhistory R\nhistory S\nhistory U"
    before = ask("vic", reads)

    runtime.simulate_memory_shortage(true)
    for request in [`add risk Q "Underdose"`, "unlink R S", "remove U {bolus}", "release V1 10"] {
      expect ask("rita", request) == "error not_saved"
    }

    expect ask("ann", "unlink R S") == "error forbidden"
    expect ask("rita", "unlink R T") == "error no_such_link"
    expect ask("rita", "remove T {bolus}") == "error still_linked"
    expect ask("rita", "release V1 9") == "error outdated"
    expect ask("vic", reads) == before

    expect ask("ann", "fail T") == "ok"
    expect ask("vic", "show R").ends_with("\n  open R > S > T test_failed\nok")

    runtime.simulate_memory_shortage(false)
    expect ask("rita", "unlink R S\nremove U {bolus}") == "ok\nok"
  })
}

// ## A line that's cut short

// Sends the input on a new connection, and closes that side after the pause. Returns all that the
// server sent before it closed its own.
fn pipe_in(input: [u8], pause: Duration = 0s) -> Text {
  :ok(socket) = Net.connect("127.0.0.1", 8090) else panic("the server is listening")
  expect Net.write(socket, input) is :sent
  wait(pause)
  Net.shutdown(socket)

  var received = List<u8>()
  while Net.read(socket, edit received, 4_096) is :ok(_) {}
  received.utf8_lossy()
}

test "a last line with no line break isn't carried out, and its sender is told" {
  with_server(() => {
    add_covered_risk(build: "B1")
    expect pipe_in("{login("bo")}\nfail T") == "ok bo member\nerror incomplete_line\n"
    expect pipe_in("{login("bo")}\nwatch\nfail T").ends_with("\nerror incomplete_line\n")
    expect pipe_in(login("bo")) == "error incomplete_line\n"
    expect_ending("report", "coverage 1/1 revision 9")
  })
}

test "a client that closes its side after a whole line, or none, gets no error" {
  with_server(() => {
    add_covered_risk(build: "B1")
    expect pipe_in("{login("bo")}\nfail T\n") == "ok bo member\nok\n"
    expect_ending("report", "coverage 0/1 revision 10")
    expect pipe_in("") == ""
  })
}

test "wherever a client's input is cut, each line that it began gets one reply" {
  set_time_limit(120s)
  pause = each(0s, 1s)
  script = "{login("bo")}\r\nfail T12\nshow µ\nwatch\nfail T12\r\nping\n".bytes
  replies = ["ok bo member", "ok", "error bad_request", "ok", "ok", "ok"]
  with_server(() => {
    add_covered_risk(build: "B1")
    expect ask("rita", `add test T12 "Alarm"`) == "ok {alarm}"
    for size in 0..=script.size {
      input = script[..size]
      var expected = copy replies[..input.count(byte => byte == '\n')]
      if size > 0 and not input.ends_with("\n") { expected.push("error incomplete_line") }

      lines = pipe_in(input, pause).lines()
      expect lines.filter(line => not line.starts_with("* ")) == expected
      if expected.last() == "error incomplete_line" { expect lines.last() == expected.last() }
    }

    // The start of `fail T12` was never taken for a request of its own.
    expect_ending("show T", "  passing")
  })
}

test "what a browser sends gets no reply, even if it doesn't end with a line break" {
  with_server(() => {
    expect pipe_in("POST / HTTP/1.1\r\nhost: a\r\n\r\n{login("bo")}") == ""
    expect pipe_in([0x16, 3, 1, 2, 0, 1, 0, 1, 0xfc, 3, 3]) == ""
  })
}

// ## Changes that are left in doubt

// The disk refuses to sync, and also its next few truncations, which would undo an unsynced change.
fn break_disk(truncations: Int) {
  set_disk_fault(:error)
  for _ in 0..truncations { Disk.truncate_and_reopen.answer_next(:failed(:other)) }
}

fn ask_until_ok(request: Str) {
  expect becomes_true(1m, () => ask("rita", request).starts_with("ok"))
}

fn look() -> Text { ask("vic", "report\nreleases\nhistory T") }

test "naming the current build isn't acknowledged while a switch may still come back" {
  with_server(() => {
    add_covered_risk(build: "B1")
    break_disk(truncations: 3)
    expect ask("rita", "build B2") == "error maybe_saved"
    expect ask("rita", "build B1") == "error not_saved"

    set_disk_fault(:ok)
    ask_until_ok("build B1")
    expect_ending("report", "build B1 ann TIME\ncoverage 1/1 revision 9")
    before = ask("vic", "report")
    restart(:killed)
    expect ask("vic", "report") == before
  })
}

test "once any later change gets ok, no restart alters what became of one that was in doubt" {
  set_time_limit(120s)
  doubtful = each("build B2", "fail T", "unlink S T", "release V1 9")
  later = each(
    "build B1",
    "confirm R {overdose} S {limit}",
    "edit T {bolus} \"Bolus\"",
    `add test U "Alarm"`,
  )

  with_server(() => {
    add_covered_risk(build: "B1")
    break_disk(truncations: each(0, 2))
    expect ask("rita", doubtful) == "error maybe_saved"

    set_disk_fault(:ok)
    ask_until_ok(later)
    before = look()
    restart(each(Ending.all))
    expect look() == before
  })
}

test "a change that's in doubt may come back whole at a restart, and a look then settles it" {
  with_server(() => {
    add_covered_risk(build: "B1")
    report = ask("vic", "report")
    break_disk(truncations: 1)
    expect ask("rita", "release V1 9") == "error maybe_saved"
    expect ask("vic", "releases") == "ok"

    kill()
    set_disk_fault(:ok)
    start_again()
    expect ask("vic", "report V1") == ask("vic", "releases").trim_suffix("ok") + report

    before = look()
    restart(each(Ending.all))
    expect look() == before
  })
}

// A release is signed in a task of its own, so it's also in doubt if that task is stopped.
test "whatever fails, a look after an ok that altered nothing is still true after a restart" {
  set_time_limit(120s)
  doubtful = each("fail T", "release V1 9")
  with_server(() => {
    add_covered_risk(build: "B1")
    (later_reply, seen) = simulate(() => {
      _ = ask("rita", doubtful)
      reply = ask("ann", "build B1")
      (reply, look())
    })

    restart(each(Ending.killed, Ending.power_lost))
    if later_reply == "ok" and seen.ends_with("\nok") { expect look() == seen }
  })
}
