// Reports, and the totals that they share with updates.
import tasks
import server/scenarios
import ../main { with_server }
import ./steps {
  add_covered_risk, add_passing_test, air, alarm, ask, bolus, cap, expect_ending, limit, login,
  no_totals, overdose, receive, restart, underdose, without_times,
}

with scenarios

test "a report has every card, and counts the risks that are covered" {
  with_server(() => {
    expect ask("vic", "report") == "{no_totals}\ncoverage 0/0 revision 0\nok"
    add_covered_risk()
    expect ask("ann", `add risk Q "Underdose"`) == "ok {underdose}"
    expect without_times(ask("vic", "report")) == """
      risk Q {underdose} "Underdose"
        open Q no_safeguard
      risk R {overdose} "Overdose"
        link S confirmed {overdose} {limit} rita TIME
        covered
      requirement S {limit} "Limit"
        link T confirmed {limit} {bolus} rita TIME
        verified
      test T {bolus} "Bolus"
        run passed {bolus} ann TIME
        passing
      totals verified 1/1 passing 1/1 failed 0
      coverage 1/2 revision 9
      ok
      """
  })
}

// Expects what the wall was last sent, and a new report, to end with these lines. Returns the
// first.
fn expect_totals(totals: Str, build: Str, coverage: Str) -> ignorable Text {
  lines = "totals {totals}\nbuild {build} ann TIME\ncoverage {coverage}"
  expect_ending("report", lines)
  updates = without_times(receive("wall"))
  expect updates.ends_with("\n* {lines.replace("\n", "\n* ")}")
  updates
}

test "the totals follow every requirement and test, whether or not it's under a risk" {
  with_server(() => {
    // Since V1 was signed, a test has been removed and the risk reworded, which opened it.
    add_covered_risk(build: "B1")
    add_passing_test("U", "Alarm", build: "B1")
    expect ask("rita", "release V1 13\nunlink S U\nremove U {alarm}") == "ok\nok\nok"
    expect ask("ann", "edit R {overdose} \"Air\"") == "ok {air}"
    restart(:killed)
    expect ask("wall", login("vic")) == "ok vic viewer"
    release = ask("vic", "report V1")

    // A report and an update have the line, and a card doesn't.
    ending = """
      test T {bolus} "Bolus"
        run passed {bolus} ann TIME B1
        passing
      totals verified 1/1 passing 1/1 failed 0
      build B1 ann TIME
      coverage 0/1 revision 16
      """
    expect_ending("report", ending)
    expect without_times(ask("wall", "watch")).ends_with("\n* {ending.replace("\n", "\n* ")}")
    expect not ask("vic", "show S").contains("totals")

    // A failure that's under no risk is counted, though every risk is covered.
    expect ask("rita", "confirm R {air} S {limit}") == "ok"
    for request in [
      `add requirement S2 "Alarm"`,
      `add test T3 "Cap"`,
      `add test T4 "Overdose"`,
      "link S2 T",
      "link S2 T3",
      "fail T3",
    ] {
      expect ask("ann", request).starts_with("ok")
    }

    expect_totals("verified 1/2 passing 1/3 failed 1", "B1", "1/1 revision 23")

    // A requirement needs its links confirmed, as well as its passes.
    expect ask("ann", "pass T3 {cap} B1") == "ok"
    expect_totals("verified 1/2 passing 2/3 failed 0", "B1", "1/1 revision 24")
    expect ask("rita", "confirm S2 {alarm} T {bolus}\nconfirm S2 {alarm} T3 {cap}") == "ok\nok"
    expect_totals("verified 2/2 passing 2/3 failed 0", "B1", "1/1 revision 26")

    // A test with two links counts once, and no edit hides its failure.
    expect ask("ann", "fail T") == "ok"
    expect_totals("verified 0/2 passing 1/3 failed 1", "B1", "0/1 revision 27")
    expect ask("ann", "edit T {bolus} \"Air\"") == "ok {air}"
    expect_totals("verified 0/2 passing 1/3 failed 1", "B1", "0/1 revision 28")
    expect ask("ann", "edit T {air} \"Bolus\"\npass T {bolus} B1") == "ok {bolus}\nok"
    expect_totals("verified 2/2 passing 2/3 failed 0", "B1", "1/1 revision 30")

    // A failure counts on every build, and a pass only on its own.
    expect ask("ann", "fail T4\nbuild B2") == "ok\nok"
    expect_totals("verified 0/2 passing 0/3 failed 1", "B2", "0/1 revision 32")
    expect ask("ann", "build B1") == "ok"
    expect_totals("verified 2/2 passing 2/3 failed 1", "B1", "1/1 revision 33")

    // A removed test doesn't count, and a crash changes nothing.
    expect ask("ann", "remove T4 {overdose}") == "ok"
    update = expect_totals("verified 2/2 passing 2/2 failed 0", "B1", "1/1 revision 34")
    expect update.starts_with("* removed T4\n* totals ")
    before = ask("vic", "report")
    restart(:killed)
    expect ask("vic", "report") == before
    expect ask("vic", "report V1") == release
  })
}

test "when several people report runs at once, each update's totals are of its own revision" {
  with_server(() => {
    names = ["ann", "bo", "rita"]
    for name in names {
      expect ask(name, "add test {name} \"Bolus\"") == "ok {bolus}"
    }

    _ = ask("vic", "watch")
    replies = simulate(only: [], () => tasks.map(names, name => ask(name, "fail {name}")))
    expect replies == ["ok", "ok", "ok"]

    // Each revision after the third is one more failure.
    endings =
      receive("vic").split_text("* totals ").list()[1..].map(rest => rest.lines()[..2].join("\n"))
    expected = List.filled_by(3, n => {
      "verified 0/0 passing 0/3 failed {n + 1}\n* coverage 0/0 revision {n + 4}"
    })

    expect endings.all(ending => expected.has(ending)) and endings.last() == expected.last()
  })
}
