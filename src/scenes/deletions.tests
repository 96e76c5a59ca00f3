// Unlinking and removing.
import tasks
import server/scenarios { move_clock }
import ../main { with_server }
import ./steps {
  add_covered_risk, add_linked_risk, add_passing_test, air, alarm, ask, bolus, cap, limit, overdose,
  restart, underdose, without_times, zero,
}

with scenarios

// ## What a member can't do

test "a member can't cover a risk by unlinking its failed test" {
  with_server(() => {
    add_covered_risk()
    add_passing_test("U", "Alarm")
    expect ask("ann", "fail U") == "ok"
    expect ask("ann", "unlink S U") == "error forbidden"
    expect ask("vic", "show R").ends_with("  open R > S > U test_failed\nok")
    expect ask("vic", "report").ends_with("\ncoverage 0/1 revision 13\nok")
  })
}

test "a member can't take an open risk out of the count" {
  with_server(() => {
    add_covered_risk()
    expect ask("ann", `add risk Q "Underdose"`) == "ok {underdose}"
    expect ask("ann", "remove Q {underdose}") == "error forbidden"
    expect ask("vic", "report").ends_with("\ncoverage 1/2 revision 9\nok")
  })
}

test "a member hears that something is missing before they're forbidden, and the rest after" {
  with_server(() => {
    add_covered_risk()
    for (request, to_member, to_reviewer) in [
      ("remove Q {overdose}", "no_such_item", "no_such_item"),
      ("unlink R T", "no_such_link", "no_such_link"),
      ("unlink Q S", "no_such_link", "no_such_link"),
      ("remove R {limit}", "forbidden", "outdated"),
      ("remove R {overdose}", "forbidden", "still_linked"),
      ("remove S {bolus}", "outdated", "outdated"),
      ("remove S {limit}", "still_linked", "still_linked"),
    ] {
      expect ask("vic", request) == "error forbidden"
      expect ask("ann", request) == "error {to_member}"
      expect ask("rita", request) == "error {to_reviewer}"
    }
  })
}

test "a member's unlink that races with a confirmation never drops the review" {
  with_server(() => {
    add_linked_risk()
    replies = simulate(
      only: [],
      () => tasks.all(
        () => ask("ann", "unlink R S"),
        () => ask("rita", "confirm R {overdose} S {limit}"),
      ),
    )
    expect replies == ("ok", "error no_such_link") or replies == ("error forbidden", "ok")
  })
}

// ## What's on record

fn history(id: Str) -> Text { without_times(ask("vic", "history {id}")) }

test "a history says who unlinked an item and who removed it" {
  with_server(() => {
    add_linked_risk()
    expect ask("bo", "unlink R S") == "ok"
    expect ask("rita", "remove R {overdose}") == "ok"
    expect history("S") == "wording {limit} ann TIME \"Limit\"\nunlinked R S bo TIME\nok"
    expect history("R") == """
      wording {overdose} ann TIME "Overdose"
      unlinked R S bo TIME
      removed R rita TIME
      ok
      """
  })
}

test "a release can be explained from its histories, even after a crash" {
  with_server(() => {
    add_covered_risk()
    add_passing_test("U", "Alarm")
    safeguard_wording = "wording {limit} ann TIME \"Limit\""
    test_wording = "wording {alarm} ann TIME \"Alarm\""
    by_rita = "unlinked S U rita TIME"
    by_bo = "unlinked S U bo TIME"

    // A refusal leaves no line.
    expect ask("bo", "fail U") == "ok"
    expect ask("bo", "unlink S U") == "error forbidden"
    expect history("U") == "{test_wording}\nok"

    // A reviewer's unlink is in the history of its two ends, and no other.
    expect ask("rita", "unlink S U") == "ok"
    expect ask("vic", "show R").ends_with("\n  covered\nok")
    expect history("S") == "{safeguard_wording}\n{by_rita}\nok"
    expect history("U") == "{test_wording}\n{by_rita}\nok"
    expect history("R") == "wording {overdose} ann TIME \"Overdose\"\nok"

    // A failed test holds even an unreviewed link, until it passes.
    expect ask("bo", "link S U") == "ok"
    expect ask("vic", "show S").contains("\n  link U unreviewed\n")
    expect ask("bo", "unlink S U") == "error forbidden"
    expect ask("bo", "pass U {alarm}") == "ok"
    expect ask("bo", "unlink S U") == "ok"
    expect ask("bo", "remove U {alarm}") == "ok"
    expect history("U") == "{test_wording}\n{by_rita}\n{by_bo}\nremoved U bo TIME\nok"

    // A suspect link still has its review. A later wording comes before the earlier unlinks.
    expect ask("bo", "edit S {limit} \"Cap\"") == "ok {cap}"
    expect ask("bo", "unlink R S") == "error forbidden"
    expect ask("bo", "unlink S T") == "error forbidden"
    expect ask("bo", "edit S {cap} \"Limit\"") == "ok {limit}"
    expect ask("vic", "show R").ends_with("\n  covered\nok")
    expect history("S")
      == "{safeguard_wording}\nwording {cap} bo TIME \"Cap\"\n{by_rita}\n{by_bo}\nok"

    // A failed test also holds the links above its requirement.
    expect ask("bo", `add risk Q "Air"`) == "ok {air}"
    expect ask("bo", "link Q S") == "ok"
    expect ask("bo", "fail T") == "ok"
    expect ask("bo", "unlink Q S") == "error forbidden"
    expect ask("bo", "pass T {bolus}") == "ok"
    expect ask("bo", "unlink Q S") == "ok"
    expect ask("bo", "unlink Q S") == "error no_such_link"
    expect ask("bo", "remove Q {air}") == "error forbidden"
    expect ask("bo", "remove Q {zero}") == "error forbidden"
    expect ask("rita", "remove Q {zero}") == "error outdated"
    expect ask("rita", "remove Q {air}") == "ok"
    expect history("Q") == """
      wording {air} bo TIME "Air"
      unlinked Q S bo TIME
      removed Q rita TIME
      ok
      """

    ids = ["R", "Q", "S", "T", "U"]
    before = ids.map(id => ask("vic", "history {id}"))
    restart(:killed)
    expect ids.map(id => ask("vic", "history {id}")) == before
    expect ask("vic", "report").contains("\ncoverage 1/1 ")
  })
}

test "unlinks stay in order, each with its own time, even if the clock is set back" {
  with_server(() => {
    add_linked_risk()
    for _ in 1..=12 {
      move_clock(-24h)
      expect ask("bo", "unlink R S\nlink R S") == "ok\nok"
    }

    lines = ask("vic", "history R").lines()
    expect lines.size == 14
    for n in 1..=12 {
      expect lines[n].starts_with("unlinked R S bo 2027-02-{29 - n}T")
    }
  })
}

test "when several people unlink the same link at once, the one who gets ok is on record" {
  with_server(() => {
    add_linked_risk()
    names = ["ann", "bo", "rita"]
    replies = simulate(only: [], () => tasks.map(names, name => ask(name, "unlink R S")))
    expect replies.sorted() == ["error no_such_link", "error no_such_link", "ok"]

    winner = names[replies.find("ok") else panic("nobody won")]
    for id in ["R", "S"] {
      expect history(id).lines()[1..] == ["unlinked R S {winner} TIME", "ok"]
    }
  })
}

test "whatever fails, an unlink or a removal is on record just when it was done" {
  set_time_limit(120s)
  (request, line, ids) = each(
    ("unlink R S", "unlinked R S bo TIME", "R S"),
    ("remove T {bolus}", "removed T bo TIME", "T"),
  )

  with_server(() => {
    add_linked_risk()
    expect ask("ann", `add test T "Bolus"`) == "ok {bolus}"
    before = ask("vic", "report")
    reply = simulate(() => ask("bo", request))

    restart(:power_lost)
    was_done = ask("vic", "report") != before
    if reply == "ok" { expect was_done }
    if reply == "error not_saved" { expect not was_done }
    for id in ["R", "S", "T"] {
      is_on_record = was_done and ids.contains(id)
      expect history(id).lines()[1..].join("\n") == if is_on_record { "{line}\nok" } else { "ok" }
    }
  })
}
