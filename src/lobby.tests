import clock { FakeRandom }

test "nothing is kept of players who have gone" {
  var state = Lobby {}, tx = Tx.for_test()
  id = state.arrive(edit tx)
  state.run(edit tx, id, :join("ritz", "ann"))
  for _ in 0..2 { state.depart(edit tx, id) }
  expect state.players.is_empty() and state.crews.is_empty()
}

test "the outbox of a player who doesn't read stops growing" {
  var state = Lobby {}, tx = Tx.for_test()
  id = state.arrive(edit tx)
  for _ in 0..1000 { state.run(edit tx, id, :help) }
  outbox = state.take_outbox(id)
  expect outbox.is_last and outbox.text.ends_with("too far behind in reading. Goodbye.\n")
  expect outbox.text.size < max_outbox_size + 100
}

test "a line that was on its way from a replaced connection does nothing" {
  var state = Lobby {}, tx = Tx.for_test()
  ids = List.filled_by(4, _ => state.arrive(edit tx))
  for seat in 0..3 {
    state.run(edit tx, ids[seat], :join("ritz", Name("p{seat}")))
  }

  state.run(edit tx, ids[0], :start)
  rejoin = Command.rejoin("ritz", state.crews.at("ritz").members[0].key)
  state.run(edit tx, ids[3], rejoin)
  late = each(rejoin, :signal(:low), :join("savoy", "p0"), :look, :stop, :leave, :quit)
  expect state.run(edit tx, ids[0], late) fails :was_replaced
}

// The gauges that three players are dealt, in a server that has only just started.
fn first_deal() -> Text {
  var state = Lobby {}, tx = Tx.for_test()
  ids = List.filled_by(3, _ => state.arrive(edit tx))
  for seat, id in ids { state.run(edit tx, id, :join("ritz", Name("p{seat}"))) }

  // Their keys would make any two deals look different.
  for id in ids { _ = state.take_outbox(id) }
  state.run(edit tx, ids[0], :start)
  ids.map(id => state.take_outbox(id).text).join("")
}

// The crew and the time are always the same here, so a deal that came from either would repeat.
test "a thousand servers deal a thousand different hotels" {
  var deals = Set<Text>()
  for seed in 1..=1000 {
    with Random = FakeRandom { seed: u64(seed) } { deals.add(first_deal()) }
  }

  expect deals.size == 1000
}

type Client = Int where 0 <= it <= 7

type Step =
  | join(Client, is_ritz: Bool)
  | leave(Client)
  | start(Client)
  | stop(Client)
  | reconnect(Client)

// A seat has none in place of its client while that player is cut off.
data Team { name: Name, clients: List<Int?> = [], is_working: Bool = false }

// Runs an order as the server does, on a draft that's dropped if the order is refused.
fn Lobby.accepts(edit self, id: PlayerId, order: Command) -> Bool {
  var draft = copy self, tx = Tx.for_test()
  draft.run(edit tx, id, order) catch _ { return false }
  self = draft
  true
}

fn remove_client(edit teams: [Team], client: Client) {
  edit team = teams.first_where(team => team.clients.has(client)) else return
  team.clients.retain(other => other != client)
  team.end_job()
}

fn Team.end_job(edit self) {
  @is_working = false
  @clients.retain(client => client is not none)
}

fn lose_client(edit teams: [Team], client: Client) {
  edit team = teams.first_where(team => team.clients.has(client)) else return
  team.clients = team.clients.map(other => if other == client { none } else { other })
  if not team.is_working or team.clients.all(other => other is none) { team.end_job() }
}

// The proofs send a crew's news to its members. This checks who those are.
test "crews agree with a plain list of who joined and left" (steps: List<Step>) {
  var state = Lobby {}, tx = Tx.for_test()
  var ids = List.filled_by(8, _ => state.arrive(edit tx))
  var teams = [Team { name: "savoy" }, Team { name: "ritz" }]

  // Generated steps would seldom fill a crew from nothing.
  opening = List.filled_by(each(0, 5), client => Step.join(Client(client), true))
  for step in opening + steps {
    match step {
      :join(client, is_ritz) => {
        is_free = not teams.any(team => team.clients.has(client))
        edit team = teams[Int(is_ritz)]
        may_join = is_free and not team.is_working and team.clients.size < 6
        expect state.accepts(ids[client], :join(team.name, Name("p{client}"))) == may_join
        if may_join { team.clients.push(client) }
      }
      :leave(client) => {
        expect state.accepts(ids[client], :leave) == teams.any(team => team.clients.has(client))
        remove_client(edit teams, client)
      }
      :start(client) => {
        ready = teams.find_where(
          team => team.clients.has(client) and team.clients.size >= 3 and not team.is_working
        )
        expect state.accepts(ids[client], :start) == (ready is not none)
        if ready is some(at) { teams[at].is_working = true }
      }
      :stop(client) => {
        busy = teams.find_where(team => team.clients.has(client) and team.is_working)
        expect state.accepts(ids[client], :stop) == (busy is not none)
        if busy is some(at) { teams[at].end_job() }
      }
      :reconnect(client) => {
        state.depart(edit tx, ids[client])
        ids[client] = state.arrive(edit tx)
        lose_client(edit teams, client)
      }
    }

    expect Set.of(ids).size == 8 and state.players.size() == 8
    for client, id in ids {
      expect state.players.at(id).crew == teams.first_where(team => team.clients.has(client))?.name
    }

    for team in teams {
      expect state.crews.has(team.name) == not team.clients.is_empty()
      real = state.crews.get(team.name) else continue
      expect real.members.map(member => member.id)
        == team.clients.map(seat => seat.map(client => ids[client]))
      expect real.is_working() == team.is_working
    }
  }
}
