// How a connection ends.
import server/scenarios { checkpoint, send_sigterm, wait, write_bytes }
import ../main { with_server }
import ./steps { add_covered_risk, alarm, ask, expect_ending, login }

with scenarios

test "a line that isn't a command, or is too long, closes the connection" {
  with_server(() => {
    reply = write_bytes("ann", "show\nhello\nadd risk R \"Overdose\"\n", 1s)
    expect reply.bytes() == "error bad_request\nerror unknown_command\n"
    expect reply.is_closed()
    expect ask("bo", "show R") == "error no_such_item"
    expect ask("bo", "x".repeat(50_000)) == "bye line_too_long"
  })
}

test "a shutdown doesn't wait for an idle client" {
  with_server(() => {
    expect ask("ann", "show R") == "error no_such_item"
    since = checkpoint()
    send_sigterm()
    expect since.exit_codes() == [0]
    expect checkpoint().at - since.at < 1000
  })
}

// ## A line that's cut short

// Sends the input on a new connection, and closes that side after the pause. Returns all that the
// server sent before it closed its own.
fn pipe_in(input: [u8], pause: Duration = 0s) -> Text {
  :ok(socket) = Net.connect("127.0.0.1", 8090) else panic("the server is listening")
  expect Net.write(socket, input) is :sent
  wait(pause)
  Net.shutdown(socket)

  var received = List<u8>()
  while Net.read(socket, edit received, 4_096) is :ok(_) {}
  received.utf8_lossy()
}

test "a last line with no line break isn't carried out, and its sender is told" {
  with_server(() => {
    add_covered_risk(build: "B1")
    expect pipe_in("{login("bo")}\nfail T") == "ok bo member\nerror incomplete_line\n"
    expect pipe_in("{login("bo")}\nwatch\nfail T").ends_with("\nerror incomplete_line\n")
    expect pipe_in(login("bo")) == "error incomplete_line\n"
    expect_ending("report", "coverage 1/1 revision 9")
  })
}

test "a last line with no line break is incomplete, unless it's already too long" {
  (size, reply) = each((40_000, "error incomplete_line"), (50_000, "bye line_too_long"))
  with_server(() => {
    expect pipe_in("{login("bo")}\n{"x".repeat(size)}") == "ok bo member\n{reply}\n"
  })
}

test "a client that closes its side after a whole line, or none, gets no error" {
  with_server(() => {
    add_covered_risk(build: "B1")
    expect pipe_in("{login("bo")}\nfail T\n") == "ok bo member\nok\n"
    expect_ending("report", "coverage 0/1 revision 10")
    expect pipe_in("") == ""
  })
}

test "wherever a client's input is cut, each line that it began gets one reply" {
  set_time_limit(120s)
  pause = each(0s, 1s)
  script = "{login("bo")}\r\nfail T12\nshow µ\nwatch\nfail T12\r\nping\n".bytes
  replies = ["ok bo member", "ok", "error bad_request", "ok", "ok", "ok"]
  with_server(() => {
    add_covered_risk(build: "B1")
    expect ask("rita", `add test T12 "Alarm"`) == "ok {alarm}"
    for size in 0..=script.size {
      input = script[..size]
      var expected = copy replies[..input.count(byte => byte == '\n')]
      if size > 0 and not input.ends_with("\n") { expected.push("error incomplete_line") }

      lines = pipe_in(input, pause).lines()
      expect lines.filter(line => not line.starts_with("* ")) == expected
      if expected.last() == "error incomplete_line" { expect lines.last() == expected.last() }
    }

    // The start of `fail T12` was never taken for a request of its own.
    expect_ending("show T", "  passing")
  })
}

test "what a browser sends gets no reply, even if it doesn't end with a line break" {
  with_server(() => {
    expect pipe_in("POST / HTTP/1.1\r\nhost: a\r\n\r\n{login("bo")}") == ""
    expect pipe_in([0x16, 3, 1, 2, 0, 1, 0, 1, 0xfc, 3, 3]) == ""
  })
}
