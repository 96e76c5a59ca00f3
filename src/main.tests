// These tests run the real main on a simulated network, disk and clock.
import tasks
import server/scenarios { checkpoint, power_loss, send_sigterm, set_disk_fault, start, write_bytes }
import ./words { fingerprint_of }

with scenarios

fn with_server(scenario: fn()) {
  scenarios.run(main, settings: ["--listen", "127.0.0.1:8090", "--data", "data"], scenario)
}

// Sends a request on the named connection, which stays open, and returns what comes back.
fn ask(connection: Str, request: Str) -> Text {
  write_bytes(connection, "{request}\n", 10s).bytes().utf8_lossy().trim_end()
}

const overdose = fingerprint_of("Overdose")

test "an item that one client adds is there for another, even after a power failure" {
  with_server(() => {
    expect ask("ann", `add risk R "Overdose"`) == "ok {overdose}"
    power_loss()
    start([])
    expect ask("bo", "show R") == "risk R {overdose} \"Overdose\"\nok"
    expect ask("bo", "show S") == "error no_such_item"
  })
}

test "when several clients add the same id at once, one gets it" {
  with_server(() => {
    replies = simulate(only: [], () => tasks.map_index(3, i => ask("{i}", `add risk R "Overdose"`)))
    expect replies.sorted() == ["error id_taken", "error id_taken", "ok {overdose}"]
  })
}

test "a change that can't be saved says so, and isn't shown" {
  with_server(() => {
    set_disk_fault(:full)
    expect ask("ann", `add risk R "Overdose"`) == "error not_saved"
    expect ask("ann", "show R") == "error no_such_item"

    set_disk_fault(:ok)
    expect ask("ann", `add risk R "Overdose"`) == "ok {overdose}"
  })
}

test "a line that isn't a command, or is too long, closes the connection" {
  with_server(() => {
    reply = write_bytes("ann", "show\nhello\nadd risk R \"Overdose\"\n", 1s)
    expect reply.bytes() == "error bad_request\nerror unknown_command\n"
    expect reply.is_closed()
    expect ask("bo", "show R") == "error no_such_item"
    expect ask("bo", "x".repeat(50_000)) == "bye line_too_long"
  })
}

test "a shutdown doesn't wait for an idle client" {
  with_server(() => {
    expect ask("ann", "show R") == "error no_such_item"
    since = checkpoint()
    send_sigterm()
    expect since.exit_codes() == [0]
    expect checkpoint().at - since.at < 1000
  })
}
