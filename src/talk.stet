// Handles one connection: it passes each line to the lobby, and sends what's in the outbox.
import net
import shared_state
import tasks
import server/listener
import ./command { Typo }
import ./crew { ConnectionId }
import ./lobby { Lobby, Shared }
import ./narrator

const max_line_size = 256
const max_silence = 30m             // People think, and wait for their friends.
const max_wait_for_first_byte = 2m  // Connections that never type would fill the server.

pub const options: listener.Options = listener.Options {
  // The listener's clock can't be restarted, so each connection keeps its own.
  idle_timeout: forever,
  shutdown_timeout: 4s,
  limits: tasks.Limits { cpu: :per_slice(10s), memory: 2 << 20 },
  files_per_connection: 0,
  memory_per_connection: 20_480 + 2 * lobby.max_outbox_size,  // One is sent while the next fills.
}

// However the connection ends, even in a panic, its Presence is dropped and the player departs.
unique type Presence { id: ConnectionId } cleanup depart(id)

fn depart(id: ConnectionId) {
  claim before Lobby.depart(_, _, leaver) { leaver == id }

  shared_state.change(Shared, (state, tx) => state.depart(edit tx, id))
}

fn tell(id: ConnectionId, lines: Str) {
  claim before Lobby.tell(_, _, hearer, _) { hearer == id }

  shared_state.change(Shared, (state, tx) => state.tell(edit tx, id, lines))
}

pub fn handle_connection(edit connection: listener.Connection) {
  // A connection reads the outbox of the player who arrived on it, and moves only for them.
  claim before Lobby.take_outbox(_, id) { Lobby.arrive returned id }
  claim before Lobby.run(_, _, id, _) { Lobby.arrive returned id }
  claim before tell(id, _) { Lobby.arrive returned id }
  claim before listener.Connection.send(_, bytes) {
    last Lobby.take_outbox returned outbox and bytes == outbox.text.bytes
  }

  // It has no other way to put words in an outbox, or to remove a player.
  claim never uses Lobby.tell except [Lobby.arrive, Lobby.run, tell, depart]
  claim never uses Lobby.depart except [depart]

  // It waits for the player's input only in ways that news can interrupt.
  claim never uses network except [
    listener.Connection.wait_for_more_input_or,
    listener.Connection.read_line_or,
    listener.Connection.send,
  ]

  presence = Presence { id: shared_state.change(Shared, (state, tx) => state.arrive(edit tx)) }
  var is_too_long = false  // Whether the line that's being typed has passed the limit.
  var deadline = Clock.monotonic() + max_wait_for_first_byte
  loop {
    outbox = shared_state.change(Shared, (state, _) => state.take_outbox(presence.id))
    if outbox.restarts_clock { deadline = Clock.monotonic() + max_silence }
    is_overdue = Clock.monotonic() >= deadline
    connection.send(outbox.text)
    if outbox.is_last { return }

    connection.mark_idle()
    if is_overdue { fail listener.EndReason.idle }
    if not await_input(edit connection, presence.id, deadline) { continue }

    deadline = Clock.monotonic() + max_silence
    take_line(edit connection, presence.id, edit is_too_long) catch Typo(mistake) {
      tell(presence.id, narrator.typo(mistake))
    }
  }
}

// Returns true if the player has typed, even part of a line. It returns false at the deadline, or
// as soon as there's something to send.
fn await_input(
  edit connection: listener.Connection,
  id: ConnectionId,
  deadline: MonotonicTime,
) -> Bool {
  connection.wait_for_more_input_or(
    lobby.output_for(id),
    deadline - Clock.monotonic(),
    () => shared_state.read(Shared, state => state.has_output(id)),
  ) is :input
}

// Carries out a line if a whole one has arrived, and doesn't wait for one.
fn take_line(edit connection: listener.Connection, id: ConnectionId, edit is_too_long: Bool) {
  arrived = connection.read_line_or(
    max_line_size,
    lobby.output_for(id),
    () => true,
  ) catch :too_long {
    // Drop what has come of it, and wait for its end as for any other line's.
    connection.skip(connection.buffered().find_or_end('\n'))
    is_too_long = true
    return
  }

  line = arrived else return
  if replace(edit is_too_long, false) { fail Typo.too_long }
  if line.trim().is_empty() { return }
  order = command.parse(line)
  shared_state.change(Shared, (state, tx) => state.run(edit tx, id, order)) catch why {
    tell(id, narrator.refusal(why))
  }
}

pub fn send_goodbye(socket: net.Conn, reason: listener.EndReason) {
  last_words = match reason {
    :full => narrator.server_is_full
    :draining => narrator.shutting_down
    :idle => narrator.timed_out
    :too_long | :stopped(_) | :closed | :aborted => return
  }

  _ = Net.write(socket, "{last_words}\n")
}
