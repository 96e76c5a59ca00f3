// Signing a release, and reading it back.
import tasks
import server/scenarios
import ../main { with_server }
import ./steps {
  add_covered_risk, add_linked_risk, add_passing_test, air, alarm, ask, bolus, cap, expect_ending,
  limit, login, overdose, receive, restart, underdose, without_times, zero,
}

with scenarios

test "a release gets the first error that applies" {
  with_server(() => {
    for name in ["vic", "ann"] { expect ask(name, "release V1 1") == "error forbidden" }
    expect ask("rita", "release V1 1") == "error outdated"
    expect ask("rita", "release V1 0") == "error no_build"

    // First there are no risks, and then one of two is open.
    expect ask("rita", "build B1\nrelease V1 1") == "ok\nerror not_covered"
    add_linked_risk()
    expect ask("ann", "add test T \"Bolus\"\nlink S T\npass T {bolus} B1") == "ok {bolus}\nok\nok"
    expect ask("rita", "confirm R {overdose} S {limit}\nconfirm S {limit} T {bolus}") == "ok\nok"
    expect ask("rita", "release V1 9") == "ok"
    expect ask("ann", `add risk Z "Underdose"`) == "ok {underdose}"
    expect ask("rita", "release V2 10") == "error not_covered"

    expect ask("ann", "release V1 9") == "error forbidden"
    expect ask("rita", "release V1 9") == "error id_taken"
    expect without_times(ask("vic", "releases")) == "release V1 B1 9 rita TIME\nok"
  })
}

test "releases are listed in the order of signing, and signing changes nothing else" {
  with_server(() => {
    add_covered_risk(build: "B1")
    reads = "report\nhistory R\nhistory S\nhistory T"
    before = ask("bo", reads)
    _ = ask("vic", "watch")

    names: List<Text> = ["T", "R", "B1"] + List.filled_by(10, n => "{9 - n}")
    for name in names { expect ask("rita", "release {name} 9") == "ok" }
    expect without_times(ask("bo", "releases"))
      == names.map(name => "release {name} B1 9 rita TIME\n").join("") + "ok"
    expect receive("vic") == "" and ask("bo", reads) == before
  })
}

test "a release that races with a failure or a switch is of the trace before it, or is refused" {
  with_server(() => {
    add_covered_risk(build: "B1")
    expect ask("laptop", login("rita")) == "ok rita reviewer"
    change = each("fail T", "build B2")
    requests = [("ann", change), ("rita", "release V1 9"), ("laptop", "release V1 9")]
    replies = simulate(only: [], () => tasks.map(requests, ((name, line)) => ask(name, line)))

    list = without_times(ask("vic", "releases"))
    if replies.sorted() == ["error outdated", "error outdated", "ok"] {
      expect list == "ok"
    } else {
      expect replies.sorted() == ["error id_taken", "ok", "ok"]
      expect list == "release V1 B1 9 rita TIME\nok"
    }
  })
}

test "whatever fails, a release is kept whole or not at all, and its reply tells the truth" {
  set_time_limit(120s)
  with_server(() => {
    add_covered_risk(build: "B1")
    report = ask("vic", "report")
    reply = simulate(() => ask("rita", "release V1 9"))

    restart(:power_lost)
    list = ask("vic", "releases")
    if reply == "ok" { expect list != "ok" }
    if reply == "error not_saved" { expect list == "ok" }
    expect ask("vic", "report V1")
      == if list == "ok" { "error no_such_release" } else { list.trim_suffix("ok") + report }
  })
}

test "a release keeps its wordings, with their escapes, after they're edited and removed" {
  with_server(() => {
    add_covered_risk(build: "B1")
    quoted = `"25\u00ad0 µg\n  covered\nok"`
    print = ask("ann", "add test U {quoted}").trim_prefix("ok ")
    report = ask("vic", "report")
    expect report.contains(quoted) and ask("rita", "release V1 10") == "ok"

    expect ask("ann", "edit U {print} \"Bolus\"\nremove U {bolus}") == "ok {bolus}\nok"
    expect ask("vic", "report V1") == ask("vic", "releases").trim_suffix("ok") + report
  })
}

test "an auditor can see which build was tested, who signed it and what they saw" {
  with_server(() => {
    expect ask("wall", login("vic")) == "ok vic viewer"
    add_covered_risk()
    add_passing_test("U", "Alarm")

    // There's no build yet.
    expect_ending(
      "report",
      "  passing\ntotals verified 1/1 passing 2/2 failed 0\ncoverage 1/1 revision 12",
    )
    expect ask("rita", "release V1 12") == "error no_build"
    expect ask("rita", "pass T {bolus} B1") == "error wrong_build"
    expect ask("vic", "releases") == "ok"

    // Naming one opens the risk, in one update.
    _ = ask("wall", "watch")
    expect ask("wall", "build B1") == "error forbidden"
    for name in ["bo", "rita"] { expect ask(name, "build B1") == "ok" }
    expect_ending("report", "build B1 bo TIME\ncoverage 0/1 revision 13")
    expect_ending("show R", "  open R > S > T pass_other_build")
    whole = ask("vic", "report").trim_suffix("ok").lines().map(line => "* {line}").join("\n")
    expect receive("wall") == whole
    expect ask("rita", "release V1 13") == "error not_covered"

    // The tests pass on it, and it's signed.
    expect ask("bo", "pass T {bolus}") == "error wrong_build"
    expect ask("bo", "pass T {bolus} B0") == "error wrong_build"
    expect ask("bo", "pass T {zero} B0") == "error outdated"
    expect ask("bo", "pass T {bolus} B1\npass U {alarm} B1") == "ok\nok"
    expect ask("bo", "release V1 15") == "error forbidden"
    for revision in [14, 16] {
      expect ask("rita", "release V1 {revision}") == "error outdated"
    }

    expect ask("rita", "release V1 15") == "ok"
    expect ask("rita", "release V1 14") == "error id_taken"
    expect_ending("report", "coverage 1/1 revision 15")
    as_signed = ask("vic", "report")

    // Going back to a build restores its passes, but not over a failure.
    expect ask("bo", "build B2") == "ok"
    expect_ending("report", "coverage 0/1 revision 16")
    expect ask("bo", "build B1") == "ok"
    expect_ending("report", "coverage 1/1 revision 17")
    expect ask("bo", "build B2\nfail T") == "ok\nok"
    expect ask("bo", "pass T {bolus} B1") == "error wrong_build"
    expect ask("bo", "build B1") == "ok"
    expect_ending("show R", "  open R > S > T test_failed")
    expect ask("bo", "build B2\npass T {bolus} B2") == "ok\nok"
    expect_ending("show R", "  open R > S > U pass_other_build")
    expect_ending("report", "coverage 0/1 revision 22")

    // An open test that's under no risk is in the release, even after it's removed.
    expect ask("bo", "edit U {alarm} \"Cap\"") == "ok {cap}"
    expect_ending("show U", "  open U pass_outdated")
    expect ask("rita", "unlink S U\nrelease V0 24\nremove U {cap}") == "ok\nok\nok"
    expect ask("rita", "edit R {overdose} \"Air\"") == "ok {air}"
    expect_ending("report", "coverage 0/1 revision 26")
    expect_ending(
      "report V0",
      """
        test U {cap} "Cap"
          run passed {alarm} bo TIME B1
          open U pass_outdated
        totals verified 1/1 passing 1/2 failed 0
        build B2 bo TIME
        coverage 1/1 revision 24
        """,
    )

    expect ask("vic", "report V1").ends_with("\n{as_signed}")
    expect without_times(ask("vic", "report V1")) == """
      release V1 B1 15 rita TIME
      risk R {overdose} "Overdose"
        link S confirmed {overdose} {limit} rita TIME
        covered
      requirement S {limit} "Limit"
        link T confirmed {limit} {bolus} rita TIME
        link U confirmed {limit} {alarm} rita TIME
        verified
      test T {bolus} "Bolus"
        run passed {bolus} bo TIME B1
        passing
      test U {alarm} "Alarm"
        run passed {alarm} bo TIME B1
        passing
      totals verified 1/1 passing 2/2 failed 0
      build B1 bo TIME
      coverage 1/1 revision 15
      ok
      """

    expect without_times(ask("vic", "releases"))
      == "release V1 B1 15 rita TIME\nrelease V0 B2 24 rita TIME\nok"
    expect ask("vic", "report R") == "error no_such_release"

    reads = "report\nreleases\nreport V1\nreport V0"
    before = ask("vic", reads)
    restart(:killed)
    expect ask("vic", reads) == before
  })
}
