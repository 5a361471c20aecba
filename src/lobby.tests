import clock { FakeRandom }

test "nothing is kept of players who have gone" {
  var state = Lobby {}, tx = Tx.for_test()
  id = state.arrive(edit tx)
  state.run(edit tx, id, :join("ritz", "ann"))
  for _ in 0..2 { state.depart(edit tx, id) }
  expect state.connections.is_empty() and state.crews.is_empty()
}

test "the outbox of a player who doesn't read stops growing" {
  var state = Lobby {}, tx = Tx.for_test()
  id = state.arrive(edit tx)
  for _ in 0..1000 { state.run(edit tx, id, :help) }
  outbox = state.take_outbox(id)
  expect outbox.is_last and outbox.text.ends_with("too far behind in reading. Goodbye.\n")
  expect outbox.text.size < max_outbox_size + 100
}

test "a line that was on its way from a replaced connection does nothing" {
  var state = Lobby {}, tx = Tx.for_test()
  ids = List.filled_by(4, _ => state.arrive(edit tx))
  for seat in 0..3 {
    state.run(edit tx, ids[seat], :join("ritz", Name("p{seat}")))
  }

  state.run(edit tx, ids[0], :start(none))
  rejoin = Command.rejoin("ritz", Text(state.crews.at("ritz").members[0].key))
  state.run(edit tx, ids[3], rejoin)
  late = each(rejoin, :signal(:low), :join("savoy", "p0"), :look, :stop, :leave, :quit)
  expect state.run(edit tx, ids[0], late) fails :was_replaced
}

// The gauges that three players are dealt, in a server that has only just started.
fn first_deal() -> Text {
  var state = Lobby {}, tx = Tx.for_test()
  ids = List.filled_by(3, _ => state.arrive(edit tx))
  for seat, id in ids { state.run(edit tx, id, :join("ritz", Name("p{seat}"))) }

  // Their keys would make any two deals look different.
  for id in ids { _ = state.take_outbox(id) }
  state.run(edit tx, ids[0], :start(none))
  ids.map(id => state.take_outbox(id).text).join("")
}

// The crew and the time are always the same here, so a deal that came from either would repeat.
test "a thousand servers deal a thousand different hotels" {
  var deals = Set<Text>()
  for seed in 1..=1000 {
    with Random = FakeRandom { seed: u64(seed) } { deals.add(first_deal()) }
  }

  expect deals.size == 1000
}

type Client = Int where 0 <= it <= 7
type KeyChoice = Int where 0 <= it <= 15

type Step =
  | join(Client, is_ritz: Bool)
  | rejoin(Client, is_ritz: Bool, KeyChoice)
  | leave(Client)
  | quit(Client)
  | start(Client)
  | retry(Client)
  | stop(Client)
  | reconnect(Client)

data Seat {
  client: Int?,  // none while its player is cut off
  name: Name,
  key: Text,
  corner: Int? = none,  // its player's, in the latest hotel
}

data Team {
  name: Name,
  seats: List<Seat> = [],
  away: List<Seat> = [],  // those who left with a corner, with their clients if still open
  is_working: Bool = false,
  first_screens: List<Text> = [],  // of its latest hotel
}

// What a member is told if their retry is refused.
fn Team.bar_to_retry(self) -> Text? {
  absent = @away.sorted_by(seat => seat.corner else panic("they had one")).map(seat => seat.name)
  visitors = @seats.filter(seat => seat.corner is none).map(seat => seat.name)
  if @is_working { return "Sorry, that crew is in the middle of a job." }
  if @first_screens.is_empty() { return "Sorry, there's no hotel to try again. Type start." }
  if not absent.is_empty() {
    return "Sorry, a retry has to wait for {absent.join(", ")} to rejoin."
  }

  if not visitors.is_empty() {
    return "Sorry, a retry has to wait for {visitors.join(", ")} to leave."
  }

  none
}

fn Team.bar_to_join(self, name: Name) -> Refusal? {
  if @is_working { return :job_under_way }
  if @seats.size == 6 { return :crew_is_full }
  if @seats.any(seat => seat.name == name) { :name_is_taken } else { none }
}

fn Team.bar_to_rejoin(self, key: Str) -> Refusal? {
  if @seats.any(seat => seat.key == key) { return none }
  absent = @away.first_where(seat => seat.key == key) else return :no_such_key
  @bar_to_join(absent.name)
}

fn Team.has(self, client: Client) -> Bool { @seats.any(seat => seat.client == client) }

fn Team.unseat(edit self, is_leaving: fn(Seat) -> Bool) {
  @away.append(@seats.filter(seat => is_leaving(seat) and seat.corner is not none))
  @seats.retain(seat => not is_leaving(seat))
}

fn Team.end_job(edit self) {
  @is_working = false
  @unseat(seat => seat.client is none)
}

// From now on, only its key gets the corner that this client left.
fn Team.forget(edit self, client: Int) {
  for edit seat in @away {
    if seat.client == client { seat.client = none }
  }
}

// Returns the client that had the seat, if there was one.
fn Team.take_seat(edit self, client: Client, key: Str) -> Int? {
  if @away.find_where(seat => seat.key == key) is some(at) {
    @seats.push(Seat { ..@away.remove(at), client: none })
  }

  at = @seats.find_where(seat => seat.key == key) else panic("the key fits")
  if @seats[at].corner is not none { @forget(client) }
  replace(edit @seats[at].client, client)
}

// Runs an order as the server does, on a draft that's dropped if the order is refused.
fn Lobby.refusal(edit self, id: ConnectionId, order: Command) -> Refusal? {
  var draft = copy self, tx = Tx.for_test()
  draft.run(edit tx, id, order) catch why { return why }
  self = draft
  none
}

fn Lobby.accepts(edit self, id: ConnectionId, order: Command) -> Bool {
  @refusal(id, order) is none
}

fn remove_client(edit teams: [Team], client: Client) {
  edit team = teams.first_where(team => team.has(client)) else return
  team.unseat(seat => seat.client == client)
  team.end_job()
}

fn lose_client(edit teams: [Team], client: Client) {
  edit team = teams.first_where(team => team.has(client)) else return
  for edit seat in team.seats {
    if seat.client == client { seat.client = none }
  }

  if not team.is_working or team.seats.all(seat => seat.client is none) { team.end_job() }
}

// Ends a connection, and returns the one that the same client opens next.
fn Lobby.reconnect(edit self, id: ConnectionId) -> ConnectionId {
  var tx = Tx.for_test()
  @depart(edit tx, id)
  @arrive(edit tx)
}

// The gauges that each seat has been sent.
fn Lobby.gauges_sent(self, ids: [ConnectionId], team: Team) -> List<Text> {
  team.seats.map(seat => {
    sent = @connections.at(ids[seat.client else panic("it's cut off")]).outbox.text
    sent.lines().filter(line => line.starts_with("  JACK ")).join("\n")
  })
}

// The proofs send a crew's news to its members. This checks who those are.
test "crews agree with a plain list of who joined, left, was cut off and came back" (
  steps: List<Step>,
) {
  var state = Lobby {}, tx = Tx.for_test()
  var ids = List.filled_by(8, _ => state.arrive(edit tx))
  var teams = [Team { name: "savoy" }, Team { name: "ritz" }]
  var keys = List<Text>()  // every key that has been given out, even if it's no good now

  // Generated steps would seldom fill a crew from nothing.
  five = List.filled_by(5, client => Step.join(Client(client), true))
  opening = each(
    List<Step>(),
    five,
    five + [Step.start(0), Step.reconnect(1)],
    five + [Step.start(0), Step.stop(0)],
    five + [Step.start(0), Step.leave(4)],
    five + [Step.start(0), Step.leave(0), Step.join(0, true)],
    five + [Step.start(0), Step.reconnect(1), Step.leave(0)],
    five + [Step.start(0), Step.quit(1), Step.join(5, true), Step.join(6, true)],
  )
  for step in opening + steps {
    earlier_ids = copy ids
    match step {
      :join(client, is_ritz) => {
        is_free = not teams.any(team => team.has(client))
        name = Name("p{client}")
        edit team = teams[Int(is_ritz)]
        may_join = is_free and team.bar_to_join(name) is none
        expect state.accepts(ids[client], :join(team.name, name)) == may_join
        if may_join {
          told = state.take_outbox(ids[client]).text.cut_text("type: rejoin {team.name} ").1
          key = told?.cut('\n').0 else panic("no key was sent")
          expect not keys.has(key)
          keys.push(key)
          corner = team.away.first_where(seat => seat.client == client)?.corner
          team.away.retain(seat => seat.client != client)
          team.seats.push(Seat { client, name, key, corner })
        }
      }
      :rejoin(client, is_ritz, choice) => {
        is_free = not teams.any(team => team.has(client))
        key: Text = if keys.is_empty() { "0" } else { keys[choice % keys.size] }
        edit team = teams[Int(is_ritz)]
        bar = if is_free { team.bar_to_rejoin(key) } else { some(Refusal.has_crew) }
        expect state.refusal(ids[client], :rejoin(team.name, key)) == bar
        if bar is none and team.take_seat(client, key) is some(former) {
          expect state.take_outbox(ids[former]).is_last
          ids[former] = state.reconnect(ids[former])
        }
      }
      :leave(client) => {
        expect state.accepts(ids[client], :leave) == teams.any(team => team.has(client))
        remove_client(edit teams, client)
      }
      :quit(client) => {
        expect state.accepts(ids[client], :quit)
        ids[client] = state.reconnect(ids[client])
        remove_client(edit teams, client)
      }
      :start(client) => {
        ready = teams.find_where(
          team => team.has(client) and team.seats.size >= 3 and not team.is_working
        )
        expect state.accepts(ids[client], :start(none)) == (ready is not none)
        if ready is some(at) {
          edit team = teams[at]
          team.is_working = true
          team.first_screens = state.gauges_sent(ids, team)
          team.away.clear()
          for corner, edit seat in team.seats { seat.corner = corner }
        }
      }
      :retry(client) => {
        refusal = state.refusal(ids[client], :retry)
        edit team = teams.first_where(team => team.has(client)) else {
          expect refusal == :no_crew
          continue
        }

        expect refusal.map(why => narrator.refusal(why)) == team.bar_to_retry()
        if refusal is none {
          team.is_working = true
          team.seats.sort_by(seat => seat.corner else panic("they all have one"))
          expect state.gauges_sent(ids, team) == team.first_screens
        }
      }
      :stop(client) => {
        busy = teams.find_where(team => team.has(client) and team.is_working)
        expect state.accepts(ids[client], :stop) == (busy is not none)
        if busy is some(at) { teams[at].end_job() }
      }
      :reconnect(client) => {
        ids[client] = state.reconnect(ids[client])
        lose_client(edit teams, client)
      }
    }

    for edit team in teams {
      if team.seats.is_empty() { team = Team { name: team.name } }

      // Whoever opens a new connection may be a stranger.
      for client, id in ids {
        if id != earlier_ids[client] { team.forget(client) }
      }
    }

    expect Set.of(ids).size == 8 and state.connections.size() == 8
    for client, id in ids {
      expect state.connections.at(id).crew
        == teams.first_where(team => team.has(Client(client)))?.name

      // A joiner has read their own key by now, so any key here would be one too many.
      heard = state.take_outbox(id).text
      expect not keys.any(key => heard.contains(key))
    }

    for team in teams {
      expect state.crews.has(team.name) == not team.seats.is_empty()
      real = state.crews.get(team.name) else continue
      expect real.members.map(member => member.connection)
        == team.seats.map(seat => seat.client.map(client => ids[client]))
      expect real.names() == team.seats.map(seat => seat.name)
      expect real.is_working() == team.is_working
    }
  }
}
