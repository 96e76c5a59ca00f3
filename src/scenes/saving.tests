// What becomes of a change when the disk fails or the memory is full.
import runtime
import tasks
import server/scenarios { becomes_true, kill, set_disk_fault }
import ../main { with_server }
import ./steps {
  Ending, add_covered_risk, add_linked_risk, ask, bolus, expect_ending, limit, login, overdose,
  reconnect_team, restart, start_again,
}

with scenarios

test "a change that can't be saved says so, and isn't shown" {
  with_server(() => {
    set_disk_fault(:full)
    expect ask("ann", `add risk R "Overdose"`) == "error not_saved"
    expect ask("ann", "show R") == "error no_such_item"

    set_disk_fault(:ok)
    expect ask("ann", `add risk R "Overdose"`) == "ok {overdose}"
  })
}

test "with the memory full, an unlink, a removal or a release is refused, but not a failure" {
  with_server(() => {
    add_covered_risk(build: "B1")
    expect ask("ann", `add test U "Bolus"`) == "ok {bolus}"
    reads = "report\nreleases\nhistory R\nhistory S\nhistory U"
    before = ask("vic", reads)

    runtime.simulate_memory_shortage(true)
    for request in [`add risk Q "Underdose"`, "unlink R S", "remove U {bolus}", "release V1 10"] {
      expect ask("rita", request) == "error not_saved"
    }

    expect ask("ann", "unlink R S") == "error forbidden"
    expect ask("rita", "unlink R T") == "error no_such_link"
    expect ask("rita", "remove T {bolus}") == "error still_linked"
    expect ask("rita", "release V1 9") == "error outdated"
    expect ask("vic", reads) == before

    expect ask("ann", "fail T") == "ok"
    expect ask("vic", "show R").ends_with("\n  open R > S > T test_failed\nok")

    runtime.simulate_memory_shortage(false)
    expect ask("rita", "unlink R S\nremove U {bolus}") == "ok\nok"
  })
}

// ## Crashes and disk faults

// This runs many times, with a crash, a power loss, a full disk or a failed sync at each write.
test "whatever fails, an acknowledged edit is kept, and its doubt is kept with it" {
  with_server(() => {
    add_covered_risk()
    reply = simulate(() => ask("ann", "edit T {bolus} \"Limit\""))

    reconnect_team()
    report = ask("vic", "report")
    was_saved = report.contains("test T {limit}") and report.contains("coverage 0/1")
    was_dropped = report.contains("test T {bolus}") and report.contains("coverage 1/1")
    expect was_saved or was_dropped
    if reply == "ok {limit}" { expect was_saved }
    if reply == "error not_saved" { expect was_dropped }
  })
}

test "whatever fails, any change is kept whole or not at all, and its reply tells the truth" {
  set_time_limit(120s)
  (request, sign) = each(
    ("fail T", "open R > S > T test_failed"),
    ("unlink S T", "open R > S no_test"),
    ("build B1", "open R > S > T pass_other_build"),
    ("confirm R {overdose} S {limit}", "link S confirmed"),
  )

  with_server(() => {
    if request.starts_with("confirm") { add_linked_risk() } else { add_covered_risk() }
    before = ask("vic", "report")
    reply = simulate(() => ask("rita", request))

    restart(:power_lost)
    after = ask("vic", "report")
    expect not before.contains(sign)
    expect after.contains(sign) or after == before
    if reply == "ok" { expect after.contains(sign) }
    if reply == "error not_saved" { expect after == before }
  })
}

// The second has nothing to write, so its reply depends on whether the first is saved.
test "whatever fails, a confirmation that repeats an unsaved one isn't acknowledged early" {
  set_time_limit(120s)
  with_server(() => {
    add_linked_risk()
    expect ask("laptop", login("rita")) == "ok rita reviewer"
    request = "confirm R {overdose} S {limit}"
    replies = simulate(() => tasks.map(["rita", "laptop"], name => ask(name, request)))

    restart(:power_lost)
    card = ask("vic", "show R")
    if replies.has("ok") { expect card.contains("link S confirmed") }
    if replies.all(reply => reply == "error not_saved") {
      expect card.contains("link S unreviewed")
    }
  })
}

// ## Changes that are left in doubt

// The disk refuses to sync, and also its next few truncations, which would undo an unsynced change.
fn break_disk(truncations: Int) {
  set_disk_fault(:error)
  for _ in 0..truncations { Disk.truncate_and_reopen.answer_next(:failed(:other)) }
}

fn ask_until_ok(request: Str) {
  expect becomes_true(1m, () => ask("rita", request).starts_with("ok"))
}

fn look() -> Text { ask("vic", "report\nreleases\nhistory T") }

test "naming the current build isn't acknowledged while a switch may still come back" {
  with_server(() => {
    add_covered_risk(build: "B1")
    break_disk(truncations: 3)
    expect ask("rita", "build B2") == "error maybe_saved"
    expect ask("rita", "build B1") == "error not_saved"

    set_disk_fault(:ok)
    ask_until_ok("build B1")
    expect_ending("report", "build B1 ann TIME\ncoverage 1/1 revision 9")
    before = ask("vic", "report")
    restart(:killed)
    expect ask("vic", "report") == before
  })
}

test "once any later change gets ok, no restart alters what became of one that was in doubt" {
  set_time_limit(120s)
  doubtful = each("build B2", "fail T", "unlink S T", "release V1 9")
  later = each(
    "build B1",
    "confirm R {overdose} S {limit}",
    "edit T {bolus} \"Bolus\"",
    `add test U "Alarm"`,
  )

  with_server(() => {
    add_covered_risk(build: "B1")
    break_disk(truncations: each(0, 2))
    expect ask("rita", doubtful) == "error maybe_saved"

    set_disk_fault(:ok)
    ask_until_ok(later)
    before = look()
    restart(each(Ending.all))
    expect look() == before
  })
}

test "a change that's in doubt may come back whole at a restart, and a look then settles it" {
  with_server(() => {
    add_covered_risk(build: "B1")
    report = ask("vic", "report")
    break_disk(truncations: 1)
    expect ask("rita", "release V1 9") == "error maybe_saved"
    expect ask("vic", "releases") == "ok"

    kill()
    set_disk_fault(:ok)
    start_again()
    expect ask("vic", "report V1") == ask("vic", "releases").trim_suffix("ok") + report

    before = look()
    restart(each(Ending.all))
    expect look() == before
  })
}

// A release is signed in a task of its own, so it's also in doubt if that task is stopped.
test "whatever fails, a look after an ok that altered nothing is still true after a restart" {
  set_time_limit(120s)
  doubtful = each("fail T", "release V1 9")
  with_server(() => {
    add_covered_risk(build: "B1")
    (later_reply, seen) = simulate(() => {
      _ = ask("rita", doubtful)
      reply = ask("ann", "build B1")
      (reply, look())
    })

    restart(each(Ending.killed, Ending.power_lost))
    if later_reply == "ok" and seen.ends_with("\nok") { expect look() == seen }
  })
}
