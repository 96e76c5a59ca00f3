// Live updates.
import tasks
import server/scenarios { checkpoint, send_sigterm, set_disk_fault, wait, write_bytes }
import ../main { with_server }
import ../words { Wording, fingerprint_of }
import ./steps {
  add_covered_risk, add_linked_risk, add_passing_test, air, ask, bolus, limit, no_totals, overdose,
  receive, underdose, without_times,
}

with scenarios

test "a screen is sent everything once, and then just the cards that an edit casts doubt on" {
  with_server(() => {
    add_covered_risk()
    expect ask("ann", `add risk Q "Underdose"`) == "ok {underdose}"
    report = ask("vic", "report").trim_suffix("ok")
    expect ask("vic", "watch") == "ok\n{report.lines().map(line => "* {line}").join("\n")}"

    expect ask("ann", "edit T {bolus} \"Limit\"") == "ok {limit}"
    expect without_times(receive("vic")) == """
      * risk R {overdose} "Overdose"
      *   link S confirmed {overdose} {limit} rita TIME
      *   open R > S > T link_suspect
      * requirement S {limit} "Limit"
      *   link T suspect {limit} {bolus} rita TIME
      *   open S > T link_suspect
      * test T {limit} "Limit"
      *   run passed {bolus} ann TIME
      *   open T pass_outdated
      * totals verified 0/1 passing 0/1 failed 0
      * coverage 0/2 revision 10
      """

    expect ask("bo", "edit T {limit} \"Bolus\"") == "ok {bolus}"
    expect receive("vic").ends_with("\n* coverage 1/2 revision 11")
    expect ask("rita", "remove Q {underdose}") == "ok"
    expect receive("vic")
      == "* removed Q\n* totals verified 1/1 passing 1/1 failed 0\n* coverage 1/1 revision 12"
  })
}

test "a screen hears nothing of a change that's refused, isn't saved or makes no difference" {
  with_server(() => {
    add_covered_risk()
    _ = ask("vic", "watch")
    expect ask("ann", "edit T {limit} \"Limit\"") == "error outdated"
    expect ask("ann", "edit T {bolus} \"Bolus\"") == "ok {bolus}"
    set_disk_fault(:full)
    expect ask("ann", "fail T") == "error not_saved"
    expect receive("vic") == ""
  })
}

test "a watcher can stay silent for days, and can still make changes" {
  with_server(() => {
    expect ask("ann", "watch") == "ok\n* {no_totals}\n* coverage 0/0 revision 0"
    wait(48h, jumps: 4)
    expect receive("bo") == "bye idle"
    expect ask("ann", "watch\nping") == "ok\nok"
    expect ask("ann", `add risk R "Overdose"`) == """
      ok {overdose}
      * risk R {overdose} "Overdose"
      *   open R no_safeguard
      * {no_totals}
      * coverage 0/1 revision 1
      """

    since = checkpoint()
    send_sigterm()
    expect checkpoint().at - since.at < 1000
    expect receive("ann") == "bye shutting_down"
  })
}

test "a watcher's queries get the same bytes as anyone's, and a release is no update" {
  with_server(() => {
    add_covered_risk(build: "B1")
    _ = ask("vic", "watch")
    expect ask("rita", "release V1 009") == "ok"
    expect without_times(ask("rita", "releases")) == "release V1 B1 9 rita TIME\nok"
    for query in ["show T", "history T", "report", "report V1"] {
      expect ask("vic", query) == ask("rita", query)
    }

    expect receive("vic") == ""
  })
}

// With 14 tests, it takes 15 risks for a Survey to remember their requirement's verdict.
test "every risk above a shared requirement names its first failed test, in the order of ids" {
  risks = each(14, 15)
  with_server(() => {
    add_linked_risk()
    expect ask("rita", "confirm R {overdose} S {limit}\nbuild B1") == "ok\nok"
    for n in 1..=14 { add_passing_test("T{n}", "Bolus", build: "B1") }
    other_risks = List.filled_by(risks - 1, n => "R{n}")
    for id in other_risks {
      expect ask("rita", "add risk {id} \"Air\"\nlink {id} S\nconfirm {id} {air} S {limit}")
        == "ok {air}\nok\nok"
    }

    _ = ask("vic", "watch")
    var update = ""
    for failed in ["T2", "T10"] {
      expect ask("ann", "fail {failed}") == "ok"
      update = without_times(receive("vic"))
      for id in other_risks + ["R"] {
        expect update.contains("\n*   open {id} > S > {failed} test_failed\n")
      }

      expect update.count("* test ") == 1 and update.contains("* test {failed} ")
    }

    expect update.ends_with("""
      * totals verified 0/1 passing 12/14 failed 2
      * build B1 rita TIME
      * coverage 0/{risks} revision {if risks == 15 { 105 } else { 102 }}
      """)
  })
}

test "when several people work at once, each update is whole, and the last has everything" {
  with_server(() => {
    add_covered_risk()
    _ = ask("vic", "watch")
    simulate(only: [], () => {
      requests = [
        ("ann", "fail T"),
        ("bo", `add risk Q "Underdose"`),
        ("rita", "edit S {limit} \"Bolus\""),
      ]
      expect tasks
        .map(requests, ((name, line)) => ask(name, line))
        .all(reply => reply.starts_with("ok"))
    })

    updates = receive("vic")
    expect updates.ends_with("* coverage 0/2 revision 11")
    for update in updates.split_text("* coverage") {
      has_doubt = update.contains("run failed") or update.contains("suspect")
      expect has_doubt == update.contains("*   open R > S")
    }
  })
}

// ## Slow screens

test "a screen that stops reading holds nobody up, and then skips ahead" {
  with_server(() => {
    add_covered_risk()
    _ = ask("vic", "watch")
    var seen: Text = overdose
    for n in 1..=40 {
      wording: Wording = "{n} {"long ".repeat(1_500)}"
      expect ask("ann", "edit R {seen} \"{wording}\"") == "ok {fingerprint_of(wording)}"
      seen = fingerprint_of(wording)
    }

    updates = receive("vic")
    expect updates.count("* coverage") < 20
    expect updates.ends_with("* coverage 0/1 revision 48")
  })
}

// These make a report far longer than a connection's buffers. Their cards come before R's.
fn add_long_cards() {
  for n in 0..20 {
    expect ask("ann", "add test A{n} \"{"long ".repeat(1_500)}\"").starts_with("ok")
  }
}

test "a change that comes partway through a long update waits for the next one" {
  with_server(() => {
    add_covered_risk()
    add_long_cards()
    report = ask("bo", "report").trim_suffix("ok")

    // Vic reads just the start, so the server stops to wait for him.
    opening = scenarios.write_bytes_until("vic", "watch\n", 0s, _ => true).bytes().utf8_lossy()
    wait(1s)
    expect not opening.contains("risk R")
    expect ask("ann", "fail T") == "ok"

    (first, second) = (opening + receive("vic")).cut_text("* coverage 1/1 revision 28\n")
    expect first + "* coverage 1/1 revision 28\n"
      == "ok\n" + report.lines().map(line => "* {line}\n").join("")
    update = second else ""
    expect update.contains("open R > S > T test_failed")
    expect update.ends_with("* coverage 0/1 revision 29")
  })
}

test "a screen that reads nothing for a minute is disconnected" {
  with_server(() => {
    _ = ask("vic", "watch")
    add_long_cards()
    pause = each(50s, 70s)
    wait(pause)
    expect write_bytes("vic", "", 1s).is_closed() == (pause > 1m)
  })
}
