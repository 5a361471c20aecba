// The state that all connections share: who is here, and what each has yet to be sent. A change
// runs on a draft, so if it fails or panics, the state stays as it was.
import shared_state { SharedState, Table, Tx, Visitor }
import tasks
import ./command { Command }
import ./narrator

pub const max_outbox_size = 64 << 10  // A player who falls further behind is disconnected.
const output_added = tasks.Notify.new()

pub type PlayerId = distinct Int

// What a player has yet to be sent. If `is_last` is set, the connection ends after that.
pub data Outbox { text: Text = "", is_last: Bool = false }

type Player { outbox: Outbox = Outbox {} }

pub shared port Shared = SharedState<Lobby>
pub type Lobby { players: Table<PlayerId, Player> = Table(), arrivals: Int = 0 }

fn Lobby.visit_tables(edit self, edit visitor: Visitor) { @players.visit(edit visitor) }

pub fn new() -> SharedState<Lobby> { shared_state.new(Lobby {}, Lobby.visit_tables) }

// What a connection waits on for its outbox to fill.
pub fn output_for(id: PlayerId) -> tasks.Notify { output_added.derive(Int(id)) }

pub fn Lobby.arrive(edit self, edit tx: Tx) -> PlayerId {
  @arrivals += 1
  id = PlayerId(@arrivals)
  @players.put(id, Player {})
  @tell(edit tx, id, narrator.welcome)
  id
}

pub fn Lobby.depart(edit self, id: PlayerId) { @players.remove(id) }

pub fn Lobby.run(edit self, edit tx: Tx, id: PlayerId, order: Command) {
  match order {
    :help => @tell(edit tx, id, narrator.help)
    :quit => {
      @tell(edit tx, id, narrator.goodbye)
      @players.at_to_edit(id).outbox.is_last = true
    }
  }
}

pub fn Lobby.tell(edit self, edit tx: Tx, id: PlayerId, lines: Str) {
  edit outbox = @players.at_to_edit(id).outbox
  if outbox.is_last { return }
  outbox.is_last = outbox.text.size + lines.size >= max_outbox_size
  outbox.text.add("{if outbox.is_last { narrator.fell_behind } else { lines }}\n")
  tx.wake_all(output_for(id))
}

pub fn Lobby.has_output(self, id: PlayerId) -> Bool { @players.at(id).outbox.text != "" }

pub fn Lobby.take_outbox(edit self, id: PlayerId) -> Outbox {
  replace(edit @players.at_to_edit(id).outbox, Outbox {})
}
