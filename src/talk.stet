// Runs one connection: it signs the client in, and then reads requests and answers each in turn.
import net
import serving
import tasks
import server/listener
import server/saved_state
import ./protocol { Request }
import ./refusal { Refusal }
import ./replies
import ./saving { save }
import ./screen { Screen }
import ./seats { Seats }
import ./state { State, database }
import ./team { Team, User }

pub const options: listener.Options = listener.Options {
  shutdown_timeout: 4s,
  read_timeout: 30s,
  request_read_timeout: 30s,
  files_per_connection: 0,
  memory_per_connection: 2 << 20,
  // Signing the largest trace takes nearly half of this memory.
  limits: tasks.Limits { cpu: :per_slice(10s), memory: 128 << 20 },
}

pub fn handle_connection(edit connection: listener.Connection, team: Team) {
  // Rule 1: nothing is read or changed for a stranger.
  claim never uses saved_state.Store except [serve_requests]
  claim before serve_requests(_, _) { Team.sign_in returned _ }

  // Every change is the request that was last read, made as the user who signed in.
  claim before save(user, change) {
    (any Team.sign_in returned signed_in { signed_in == user })
      and last protocol.parse returned request
      and request == :change(change)
  }

  connection.mark_idle()
  greeting = connection.read_line(protocol.max_login_size) catch :closed {
    return refuse_partial_line(edit connection)
  }

  user = team.sign_in(connection.socket, protocol.parse_login(greeting)) catch reason {
    return connection.send("error {reason.name}\n")
  }

  _seat = Seats.reserve(user.name)
    else return connection.send("error {Refusal.too_many_connections.name}\n")

  connection.send("ok {user.name} {user.role.name}\n")
  connection.idle_timeout = 1h
  serve_requests(edit connection, user) catch :closed { refuse_partial_line(edit connection) }
}

// What a client sent after its last line break may have been cut short, so it's never carried out.
fn refuse_partial_line(edit connection: listener.Connection) {
  // This fails if there's nothing left, or if it was the listener that shut out a browser.
  _ = connection.read_some(1)
  connection.send("error {Refusal.incomplete_line.name}\n")
}

fn serve_requests(edit connection: listener.Connection, user: User) {
  var watching: Screen? = none
  loop {
    connection.mark_idle()  // A shutdown doesn't wait for a connection that is between requests.
    line = if edit watching is some(screen) {
      update_until_request(edit connection, edit screen)
    } else {
      connection.read_line(protocol.max_line_size)
    }

    respond(edit connection, user, edit watching, protocol.parse(line)) catch Refusal(reason) {
      connection.send("error {reason.name}\n")

      // The client may be speaking another protocol, so its later lines mustn't run as commands.
      if reason is :unknown_command { return }
    }
  }
}

// Keeps the screen up to date until the client sends a line, and returns that.
fn update_until_request(edit connection: listener.Connection, edit screen: Screen) -> List<u8> {
  loop {
    if screen.is_behind(database.state()) {
      send_update(edit connection, edit screen, database.state())
    }

    news = database.watch(state => screen.is_behind(state)) catch _ {
      fail listener.EndReason.aborted
    }

    connection.mark_idle()
    return connection.read_line_or(protocol.max_line_size, news.key, () => news.is_due())
      else continue
  }
}

fn send_update(edit connection: listener.Connection, edit screen: Screen, state: Frozen<State>) {
  // One change can wake every screen, and the next request shouldn't have to wait for them all.
  serving.behind(options.effective_max_connections())
  replies.send_update(edit connection, edit screen, state)
}

fn respond(
  edit connection: listener.Connection,
  user: User,
  edit watching: Screen?,
  request: Request,
) {
  // A change is only answered with what `save` said of it.
  claim before listener.Connection.send(_, reply) {
    if request is :change(_) { last save returned outcome and reply == outcome.bytes }
  }

  match request {
    :change(change) => connection.send(save(user, change))
    :query(query) => replies.send_answer(edit connection, database.state(), query)
    :watch => {
      if watching is none { watching = Screen.new() }

      // A screen may only listen. TCP keepalive drops a dead one.
      connection.idle_timeout = forever
      connection.send("ok\n")
    }
    :ping => connection.send("ok\n")
  }
}

// The listener calls this whenever a connection ends, unless handle_connection returned normally.
pub fn send_goodbye(socket: net.Conn, reason: listener.EndReason) {
  why = match reason {
    :full | :stopped(:memory) => "busy"
    :idle => "idle"
    :draining => "shutting_down"
    :too_long => "line_too_long"
    :stopped(_) | :closed | :aborted => return
  }

  _ = Net.write(socket, "bye {why}\n")

  // The listener resets a connection that was stopped, which would lose what's still on its way.
  if reason is :stopped(_) {
    Net.shutdown(socket)
    _ = Net.wait_for_close(socket)
  }
}
