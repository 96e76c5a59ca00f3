// Adding and rewording items, and linking and confirming them.
import tasks
import server/scenarios
import ../main { with_server }
import ../words { fingerprint_of }
import ./steps {
  add_covered_risk, add_linked_risk, ask, expect_ending, limit, no_totals, overdose, receive,
  restart, underdose, without_times, zero,
}

with scenarios

// ## Items

test "an item that one client adds is there for another, even after a power failure" {
  with_server(() => {
    expect ask("ann", `add risk R "Overdose"`) == "ok {overdose}"
    restart(:power_lost)
    expect ask("bo", "show R") == "risk R {overdose} \"Overdose\"\n  open R no_safeguard\nok"
    expect ask("bo", "show S") == "error no_such_item"
  })
}

test "when several clients add the same id at once, one gets it" {
  with_server(() => {
    replies = simulate(
      only: [],
      () => tasks.map(["ann", "bo", "rita"], name => ask(name, `add risk R "Overdose"`)),
    )
    expect replies.sorted() == ["error id_taken", "error id_taken", "ok {overdose}"]
  })
}

test "when several members edit the same wording at once, one wins and the others are told" {
  with_server(() => {
    expect ask("ann", `add risk R "Overdose"`) == "ok {overdose}"
    names = ["ann", "bo", "rita"]
    replies =
      simulate(only: [], () => tasks.map(names, name => ask(name, "edit R {overdose} \"{name}\"")))
    expect replies.count(reply => reply == "error outdated") == 2

    winner = names[replies.find_where(reply => reply.starts_with("ok")) else panic("nobody won")]
    expect ask("vic", "show R").starts_with("risk R {fingerprint_of(winner)} \"{winner}\"\n")
  })
}

test "each wording is listed once, oldest first, even after the item is removed" {
  with_server(() => {
    expect ask("vic", "history R") == "error no_such_item"
    expect ask("ann", `add risk R "Overdose"`) == "ok {overdose}"
    expect ask("bo", "edit R {overdose} \"Underdose\"") == "ok {underdose}"
    expect ask("rita", "edit R {underdose} \"Overdose\"") == "ok {overdose}"
    expect ask("rita", "remove R {underdose}") == "error outdated"
    expect ask("rita", "remove R {overdose}") == "ok"
    expect ask("vic", "show R") == "error no_such_item"
    expect ask("ann", `add test R "Overdose"`) == "error id_taken"

    expect without_times(ask("vic", "history R")) == """
      wording {overdose} ann TIME "Overdose"
      wording {underdose} bo TIME "Underdose"
      removed R rita TIME
      ok
      """
  })
}

test "a wording can't forge a line of a card or of an update" {
  with_server(() => {
    quoted = `"x\n  covered\nok\n* coverage 1/1 revision 1\n"`
    print = fingerprint_of("x\n  covered\nok\n* coverage 1/1 revision 1\n")
    _ = ask("vic", "watch")
    expect ask("ann", "add risk R {quoted}") == "ok {print}"
    expect ask("bo", "show R") == "risk R {print} {quoted}\n  open R no_safeguard\nok"
    expect receive("vic") == """
      * risk R {print} {quoted}
      *   open R no_safeguard
      * {no_totals}
      * coverage 0/1 revision 1
      """
  })
}

test "a wording can't hide characters from its reviewer" {
  with_server(() => {
    // A soft hyphen, which looks blank, and an invisible "0" that makes 25 into 250.
    quoted = each(`"\u00ad"`, `"At most 25\udb40\udc30 units"`)
    expect ask("ann", "add requirement S {quoted}").starts_with("ok")
    expect ask("rita", each("show S", "history S", "report", "watch")).contains(" {quoted}\n")
  })
}

// ## Links and reviews

test "a card lists an item's links" {
  with_server(() => {
    add_linked_risk()
    expect ask("bo", "link R S") == "error already_linked"
    expect ask("vic", "show R").contains("\n  link S unreviewed\n")
    expect ask("bo", "unlink R S") == "ok"
    expect ask("ann", "unlink R S") == "error no_such_link"
    expect not ask("vic", "show R").contains("link")
  })
}

test "a change that's wrong in two ways gets the first error, and changes nothing" {
  with_server(() => {
    add_covered_risk(build: "B1")
    for (name, request, refusal) in [
      ("vic", `add risk Q ""`, "bad_request"),
      ("vic", `add risk R "Overdose"`, "forbidden"),
      ("ann", "confirm R {zero} T {zero}", "forbidden"),
      ("rita", "confirm R {zero} T {zero}", "no_such_link"),
      ("rita", "link T U", "no_such_item"),
      ("rita", "link T R", "wrong_kind"),
    ] {
      expect ask(name, request) == "error {refusal}"
    }

    expect_ending("report", "coverage 1/1 revision 9")
  })
}

test "when one member links an item as another removes it, only one succeeds" {
  with_server(() => {
    expect ask("ann", `add risk R "Overdose"`) == "ok {overdose}"
    expect ask("ann", `add requirement S "Limit"`) == "ok {limit}"
    (linked, removed) = simulate(
      only: [],
      () => tasks.all(() => ask("ann", "link R S"), () => ask("bo", "remove S {limit}")),
    )
    expect (linked == "ok" and removed == "error still_linked")
      or (linked == "error no_such_item" and removed == "ok")
  })
}

test "only a reviewer can confirm, and the card names them and what they saw" {
  with_server(() => {
    add_linked_risk()
    request = "confirm R {overdose} S {limit}"
    for name in ["vic", "ann"] { expect ask(name, request) == "error forbidden" }
    expect ask("rita", request) == "ok"
    expect without_times(ask("vic", "show R"))
      .contains("link S confirmed {overdose} {limit} rita TIME")

    expect ask("ann", "edit R {overdose} \"Underdose\"") == "ok {underdose}"
    expect without_times(ask("vic", "show R"))
      .contains("link S suspect {overdose} {limit} rita TIME")
  })
}

test "a confirmation that races with an edit never confirms the new wording" {
  with_server(() => {
    add_linked_risk()
    (confirmed, edited) = simulate(
      only: [],
      () => tasks.all(
        () => ask("rita", "confirm R {overdose} S {limit}"),
        () => ask("ann", "edit R {overdose} \"Underdose\""),
      ),
    )
    expect edited == "ok {underdose}"

    card = ask("vic", "show R")
    expect (confirmed == "ok" and card.contains("link S suspect"))
      or (confirmed == "error outdated" and card.contains("link S unreviewed"))
  })
}
