// How a scene starts the real main, on a simulated network, disk and clock, and the scenes about
// starting it. The rest are in scenes/, with a file for each subject.
import server/scenarios
import ./scenes/steps { add_covered_risk, ask, expect_ending, hashed, log_in_from, sign_in_team }

with scenarios

const flags: List<Text> = ["--listen", "127.0.0.1:8090", "--data", "data", "--team", "team"]
const team_file = """
  vic 0 vic-0123456789abcdef
  ann 1 ann-0123456789abcdef
  bo 1 bo-0123456789abcdef
  rita 2 rita-0123456789abcdef
  """

// Runs the scene on a server that has this team's file.
pub fn with_team(file: Str, scene: fn()) {
  scenarios.run(main, settings: flags.map(flag => flag[..]), files: [("team", file)], scene)
}

// Each of the usual team is signed in, on a connection that has their name.
pub fn with_server(scene: fn()) {
  with_team(team_file, () => {
    sign_in_team()
    scene()
  })
}

// ## The data's folder

test "a second server on the same data exits with 3, and leaves the first alone" {
  with_server(() => {
    add_covered_risk(build: "B1")
    second = scenarios.start_command(flags.join(" ").replace("8090", "8091"))
    expect second.wait_for_exit(1m) == 3
    expect_ending("report", "coverage 1/1 revision 9")
  })
}

// ## The team's file

test "the server doesn't start if the team's file leaves someone's name or role in doubt" {
  line =
    each("ann 2 another-0123456789abcdef", "cy 3 cy-0123456789abcdef", "c>y 1 cy-0123456789abcdef")
  scenarios.run(main, autostart: false, files: [("team", "{team_file}\n{line}\n")], () => {
    expect scenarios.start_command(flags.join(" ")).wait_for_exit(5s) == 2
  })
}

test "the server doesn't start without the team's file" {
  scenarios.run(main, autostart: false, () => {
    expect scenarios.start_command(flags.join(" ")).wait_for_exit(5s) == 2
  })
}

const old_token: Text = "o".repeat(32)
const new_token: Text = "n".repeat(32)

test "a bad role stops the server, even if another line gives that name a good one" {
  bad = each("rita 9 {old_token}\n", "rita 3 {old_token}\n", "rita {old_token}\n")
  good = "rita 2 {new_token}\n"
  file = each(bad + good, good + bad)
  scenarios.run(main, autostart: false, files: [("team", file)], () => {
    server = scenarios.start_command(flags.join(" "))
    expect server.wait_for_exit(5s) == 2

    message = server.stdout() + server.stderr()
    expect message.contains("role")
    expect not message.contains(old_token) and not message.contains(new_token)
  })
}

test "one name may have several tokens with the same role" {
  file = "rita 2 {old_token}\nrita 2 {new_token}\n"
  with_team(file, () => {
    for token in [old_token, new_token] { expect ask(token, "login {token}") == "ok rita reviewer" }
  })
}

table WrittenRole | digits: Str  | reply: Str {
  viewer          | "0"          | "viewer"
  member          | "1"          | "member"
  reviewer        | "2"          | "reviewer"
  padded          | "02"         | "reviewer"
  next            | "3"          | ""
  begins_well     | "20"         | ""
  largest         | "1073741824" | ""
}

type Holder = ann | rita
type LineStyle = plain | hashed | spaced | commented_out
data TeamLine { holder: Holder, role: WrittenRole, style: LineStyle }
type TeamLines = List<TeamLine> where it.size <= 4

fn TeamLine.text(self, token: Str) -> Text {
  match @style {
    :plain => "{@holder} {@role.digits} {token}\n"
    :hashed => "{@holder} {@role.digits} {hashed(token)}\n"
    :spaced => "\n \t{@holder}\t{@role.digits}  {token} \r\n"
    :commented_out => " # {@holder} {@role.digits} {token}\n"
  }
}

fn nth_token(n: Int) -> Text { "{n}-0123456789abcdef" }

test "a token signs in with the role on its own line, or else the server doesn't start" (
  lines: TeamLines,
  has_byte_order_mark: Bool,
) {
  set_time_limit(120s)
  var file: Text = if has_byte_order_mark { "\u{feff}# The team\n" } else { "# The team\n" }
  for n, line in lines { file.add(line.text(nth_token(n))) }

  listed = lines.filter(line => line.style is not :commented_out)
  is_sound = listed.all(line => line.role.reply != "")
    and listed.all(a => listed.all(b => a.holder != b.holder or a.role.reply == b.role.reply))
  scenarios.run(main, autostart: false, files: [("team", file)], () => {
    exit_code = scenarios.start_command(flags.join(" ")).wait_for_exit(1s)
    expect exit_code == if is_sound { none } else { some(2) }
    if not is_sound { return }

    for n, line in lines {
      expect log_in_from("", nth_token(n)) == match line.style {
        :commented_out => "error bad_token"
        else => "ok {line.holder} {line.role.reply}"
      }
    }
  })
}
