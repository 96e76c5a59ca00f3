// Who is let in, and what a stranger or a viewer can do.
import fake_net
import server/scenarios { checkpoint, set_disk_fault, wait, write_bytes }
import ../main { with_server, with_team }
import ./steps { add_covered_risk, ask, hashed, log_in_from, login, receive, reconnect_team }

with scenarios

test "a stranger is told nothing, and none of their later lines are run" {
  with_server(() => {
    (greeting, refusal) =
      each(("show R", "login_first"), ("login", "login_first"), ("login ann", "bad_token"))
    since = checkpoint()
    lines = "{greeting}\nlogin ann-0123456789abcdef\nadd risk R \"Overdose\"\n"
    reply = write_bytes("stranger", lines, 1s)
    expect reply.bytes() == "error {refusal}\n".bytes
    expect reply.is_closed()
    expect ask("ann", "show R") == "error no_such_item"
    expect since.places_reached("ann-0123456789abcdef").is_empty()
  })
}

test "a stranger hears the same, however near their guess and whatever is saved" {
  with_server(() => {
    if each(false, true) { add_covered_risk() }
    for guess in [
      "x", "rita", "rita-0123456789abcde", "rita-0123456789abcdefg", "RITA-0123456789ABCDEF",
    ] {
      expect log_in_from("", guess) == "error bad_token"
    }

    reply = write_bytes("stranger", concat(["login ", [0xff], "\nreport\n"]), 1s)
    expect reply.bytes() == "error login_first\n" and reply.is_closed()
  })
}

test "a client has a minute to log in" {
  with_server(() => {
    expect receive("stranger") == ""
    wait(55s)
    expect receive("stranger") == ""
    wait(5s)
    expect receive("stranger") == "bye idle"
  })
}

test "a viewer can read, but can't change anything" {
  with_server(() => {
    expect ask("wall", login("vic")) == "ok vic viewer"
    expect ask("wall", `add risk R "Overdose"`) == "error forbidden"
    expect ask("wall", "show R") == "error no_such_item"
  })
}

test "a token never reaches a reply, the log or the saved data, even if it's mistyped" {
  with_server(() => {
    secret = "0123456789abcdef"
    since = checkpoint()
    reconnect_team()
    add_covered_risk()
    expect log_in_from("", "rita-{secret}x") == "error bad_token"
    expect ask("stranger", "rita-{secret}") == "error login_first"
    expect ask("bo", "login bo-{secret}") == "error unknown_command"
    set_disk_fault(:full)
    expect ask("ann", "fail T") == "error not_saved"

    for request in ["report", "history R", "watch"] {
      expect not ask("vic", request).contains(secret)
    }

    expect since.places_reached(secret).is_empty()
    expect scenarios.count_writes_containing(secret) == 0

    // Those two do find what's there.
    expect since.places_reached("can't save a change") == [:log]
    expect scenarios.count_writes_containing("Overdose") > 0
  })
}

// ## Short tokens

test "a token of 15 bytes is refused, even if it's listed, and one of 16 is let in" {
  file = "ann 1 ann-0123456789a\nbob 2 {hashed("bob-0123456789a")}\ncy 2 cy-0123456789abc\n"
  with_team(file, () => {
    expect ask("ann", "login ann-0123456789a") == "error bad_token"
    expect ask("bob", "login bob-0123456789a") == "error bad_token"
    expect ask("cy", "login cy-0123456789abc") == "ok cy reviewer"
  })
}

type Origin = public_v4 | public_v6 | loopback | private_v4 | private_v6 | link_local | unknown

fn Origin.address(self) -> Text {
  match self {
    :public_v4 => fake_net.nth_address(1)
    :public_v6 => "2a00:1:1::1"
    :loopback => "127.0.0.1"
    :private_v4 => "10.0.0.1"
    :private_v6 => "fd00::1"
    :link_local => "169.254.0.1"
    :unknown => ""
  }
}

test "only its size in bytes decides whether a listed token is let in, wherever it comes from" {
  origin = each(Origin.all)
  is_hashed = each(false, true)
  tokens = List.filled_by(20, n => "x".repeat(n + 1)) + ["é".repeat(7) + "x", "é".repeat(8)]
  file = tokens.map(token => "cy 2 {if is_hashed { hashed(token) } else { token }}\n").join("")
  with_team(file, () => {
    // However many wrong tokens an address has sent, the replies are the same.
    for _ in 0..5 {
      for token in tokens {
        reply = if token.bytes.size < 16 { "error bad_token" } else { "ok cy reviewer" }
        expect log_in_from(origin.address(), token) == reply
        expect log_in_from(origin.address(), "{token}?") == "error bad_token"
      }
    }
  })
}

test "padding doesn't make a short token long enough" {
  padding = each(" ", "\t", "\r", "\u{0}", "\u{a0}", "=").repeat(16)
  file = "cy 2 1234\n"
  with_team(file, () => {
    for token in ["1234{padding}", "{padding}1234", hashed("1234")] {
      expect log_in_from("127.0.0.1", token) == "error bad_token"
    }
  })
}
