// Sends the answers to queries, and the updates for screens. Either can come to many MB, so they go
// out in batches, which need little memory and don't hold up other clients.
import tasks
import server/listener
import ./cards
import ./coverage { Survey }
import ./protocol { Query }
import ./refusal { Refusal }
import ./releases
import ./screen { Screen }
import ./state { State }
import ./words { Id }

const batch_size = 32 << 10

pub fn send_answer(edit connection: listener.Connection, state: Frozen<State>, query: Query) {
  in_batches(edit connection, send => {
    match query {
      :show(id) => write_card(state, id, send)
      :history(id) => write_history(state, id, send)
      :report => write_report(state, send)
      :report_release(name) => releases.read_back(state, name, send)
      :releases => releases.write_list(state, send)
    }

    "ok\n"
  })
}

pub fn send_update(
  edit connection: listener.Connection,
  edit screen: Screen,
  state: Frozen<State>,
) {
  in_batches(edit connection, send => {
    ending = screen.catch_up(state, pause, line => send(pushed(line.text)))
    pushed(ending)
  })
}

// Sends each piece that `write` passes to its argument, and then the ending that it returns.
fn in_batches<E>(
  edit connection: listener.Connection,
  write: fn(fn(Str) fails listener.EndReason) -> Text fails E,
) {
  var batch = ""
  ending = write(text => {
    batch.add(text)
    if batch.size >= batch_size { connection.send(replace(edit batch, "")) }
    pause()
  })

  connection.send("{batch}{ending}")
}

fn pause() {
  if not tasks.yield_now() { fail listener.EndReason.aborted }
}

// Marks each line as one that isn't part of a reply.
fn pushed(text: Str) -> Text { text.lines().map(line => "* {line}\n").join("") }

fn write_card<E>(state: State, id: Id, send: fn(Str) fails E) {
  item = state.item(id)
  var survey = Survey(state)
  _ = cards.write(state, id, item, survey.gap(id), line => send(line.text))
}

// A report is a new screen's first update.
fn write_report(state: Frozen<State>, send: fn(Str) fails listener.EndReason) {
  var screen = Screen.new()
  send(screen.catch_up(state, pause, line => send(line.text)))
}

fn write_history<E>(state: State, id: Id, send: fn(Str) fails E) {
  if not state.has_used(id) { fail Refusal.no_such_item }
  for version in cards.history(state, id) { send(cards.version_line(state, id, version)) }

  // There's no limit on these, so they aren't collected first.
  for row in state.deletions.all().under(id) { send(cards.deletion_line(row.value())) }
}
