// Reporting tests' runs, and the builds that they're run on.
import tasks
import server/scenarios
import ../main { with_server }
import ./steps {
  add_covered_risk, add_linked_risk, ask, bolus, expect_ending, limit, no_totals, overdose, receive,
  underdose, without_times,
}

with scenarios

test "a card has a test's last run, and a pass of outdated wording isn't one" {
  with_server(() => {
    expect ask("ann", `add test T "Bolus"`) == "ok {bolus}"
    expect ask("bo", "pass T {bolus}") == "ok"
    expect without_times(ask("vic", "show T")).contains("\n  run passed {bolus} bo TIME\n")

    expect ask("ann", "edit T {bolus} \"Limit\"") == "ok {limit}"
    expect ask("bo", "fail T") == "ok"
    expect ask("bo", "pass T {bolus}") == "error outdated"
    expect without_times(ask("vic", "show T")).contains("\n  run failed bo TIME\n")
  })
}

test "a second failure replaces the first, and makes a revision" {
  with_server(() => {
    add_covered_risk(build: "B1")
    for name in ["ann", "rita"] { expect ask(name, "fail T") == "ok" }
    expect_ending("show T", "  run failed rita TIME\n  open T test_failed")
    expect_ending(
      "report",
      "totals verified 0/1 passing 0/1 failed 1\nbuild B1 ann TIME\ncoverage 0/1 revision 11",
    )
  })
}

test "only a test can pass or fail" {
  with_server(() => {
    add_linked_risk()
    expect ask("ann", "pass R {overdose}") == "error wrong_kind"
    expect ask("ann", "fail S") == "error wrong_kind"
  })
}

// ## Builds

test "a switch of build opens the risks that passed before it, in one update" {
  with_server(() => {
    add_covered_risk()
    expect ask("ann", "pass T {bolus} B1") == "error wrong_build"
    _ = ask("vic", "watch")
    expect ask("vic", "build B1") == "error forbidden"
    expect ask("ann", "build B1") == "ok"
    expect ask("rita", "build B1") == "ok"
    expect without_times(receive("vic")) == """
      * risk R {overdose} "Overdose"
      *   link S confirmed {overdose} {limit} rita TIME
      *   open R > S > T pass_other_build
      * requirement S {limit} "Limit"
      *   link T confirmed {limit} {bolus} rita TIME
      *   open S > T pass_other_build
      * test T {bolus} "Bolus"
      *   run passed {bolus} ann TIME
      *   open T pass_other_build
      * totals verified 0/1 passing 0/1 failed 0
      * build B1 ann TIME
      * coverage 0/1 revision 9
      """

    // Later updates name the build too, and are back to just the cards that may have changed.
    expect ask("ann", `add risk B1 "Underdose"`) == "ok {underdose}"
    expect without_times(receive("vic")) == """
      * risk B1 {underdose} "Underdose"
      *   open B1 no_safeguard
      * totals verified 0/1 passing 0/1 failed 0
      * build B1 ann TIME
      * coverage 0/2 revision 10
      """
  })
}

test "a switch of build is an update even if there are no items" {
  with_server(() => {
    _ = ask("vic", "watch")
    expect ask("ann", "build B1") == "ok"
    expect without_times(receive("vic"))
      == "* {no_totals}\n* build B1 ann TIME\n* coverage 0/0 revision 1"
  })
}

test "a pass hears that its build is wrong after any other error" {
  with_server(() => {
    add_covered_risk()
    expect ask("ann", "build B1") == "ok"
    build = each("", " B0", " b1")
    expect ask("vic", "pass T {bolus}{build}") == "error forbidden"
    expect ask("ann", "pass U {bolus}{build}") == "error no_such_item"
    expect ask("ann", "pass S {limit}{build}") == "error wrong_kind"
    expect ask("ann", "pass T {limit}{build}") == "error outdated"
    expect ask("ann", "pass T {bolus}{build}") == "error wrong_build"
    expect ask("ann", "pass T {bolus} B1") == "ok"
    expect_ending("show T", "  run passed {bolus} ann TIME B1\n  passing")
  })
}

test "a pass that races with a switch of build never counts on the new one" {
  with_server(() => {
    add_covered_risk()
    expect ask("ann", "build B1") == "ok"
    (passed, switched) = simulate(
      only: [],
      () => tasks.all(() => ask("ann", "pass T {bolus} B1"), () => ask("bo", "build B2")),
    )
    expect switched == "ok" and (passed == "ok" or passed == "error wrong_build")
    expect_ending("show R", "  open R > S > T pass_other_build")

    expect ask("bo", "build B1") == "ok"
    expect_ending("show T", if passed == "ok" { "  passing" } else { "  open T pass_other_build" })
  })
}
