// Runs the built server on real sockets. Fifty full crews play at once until their walls give way,
// after each crew's last seat is taken up from a new connection. Two crews in three work in
// weather, and use all their props. Then five of each crew drop out and come back, and it retries
// its hotel with the same moves. One player sends a line of 10 MB.
import exec
import net
import settings

const crews = 50
const crew_size = 6

// Reads until one of the endings has arrived, and returns all that came.
fn read_until(client: net.Conn, endings: [Text]) -> Text {
  var text = ""
  while not endings.any(ending => text.contains(ending)) {
    text.add((client.next() else panic("the server hung up")).utf8_lossy())
  }

  text
}

// Returns the load on each jack, and checks that the player was shown only their own two.
fn loads_in(screen: Str, seat: Int) -> List<Int> {
  gauges = screen.lines().filter_map(line => line.strip_prefix("  JACK "))
  jacks = gauges.filter_map(gauge => gauge.cut(' ').0.to_int())
  if jacks != [2 * seat + 1, 2 * seat + 2] { panic("a player saw the wrong gauges") }
  gauges.map(gauge => gauge.cut_text("load ").1?.cut(' ').0.to_int() else panic("no load"))
}

// Plays a round in which only the first player pumps. Returns false if the job was over.
fn play_round(players: [net.Conn], edit story: List<List<Int>>) -> Bool {
  screens = players.map(player => read_until(player, ["Type signal", "IS LOST"]))
  if screens.all(screen => screen.contains("IS LOST")) { return false }

  loads = List.filled_by(crew_size, seat => loads_in(screens[seat], seat)).flat_map(own => own)
  if story.first() is some(known) and known.sum() != loads.sum() { panic("the loads don't add up") }
  story.push(loads)

  for player in players { player.add("signal quiet\n".bytes) }
  for player in players { _ = read_until(player, ["The signals are in."]) }
  for seat, player in players { player.add("pump {if seat == 0 { 9 } else { 0 }} 0\n".bytes) }
  true
}

// Returns the loads that each crew read in each round.
fn play_until_lost(teams: [List<net.Conn>]) -> List<List<List<Int>>> {
  var stories = List.filled(crews, List<List<Int>>()), is_playing = List.filled(crews, true)
  for _ in 0..40 {
    for team, players in teams {
      if is_playing[team] { is_playing[team] = play_round(players, edit stories[team]) }
    }
  }

  if is_playing.has(true) { panic("a wall never gave way") }
  stories
}

// The first three seats prop two walls each, all at once.
fn use_all_props(players: [net.Conn], witness: net.Conn) {
  for seat in 0..3 {
    left = 2 * seat + 1
    players[seat].add("prop {left}-{left + 1}\nprop {left + 1}-{left + 2}\n".bytes)
  }

  heard = read_until(witness, ["The crew has 0 props left."])
  if heard.count(" props wall ") != crew_size { panic("the props don't add up") }
}

// All but the last seat hang up, and come back in reverse order.
fn drop_out_and_return(edit players: List<net.Conn>, rejoins: [Text], port: net.Port) {
  witness = players.pop() else panic("the crew is empty")
  players.clear()
  _ = read_until(witness, ["Crew: p5. You need 2 more.\n"])
  witness.add("retry\n".bytes)
  if read_until(witness, ["\n"])
      != "Sorry, a retry has to wait for p0, p1, p2, p3, p4 to rejoin.\n" {
    panic("the retry didn't wait for those who are away")
  }

  players.push(witness)
  for seat in reverse 0..crew_size - 1 {
    player = net.connect("127.0.0.1", port)
    player.add("{rejoins[seat]}\n".bytes)
    _ = read_until(player, ["p{seat} is back."])
    players.insert(0, player)
  }
}

fn main() {
  program = Env.get("PROGRAM") else panic("PROGRAM isn't set")
  port = settings.port("PORT") else panic("PORT isn't set")
  command = exec.any_program(program, ["--listen", "127.0.0.1:{port}"])
  :started(server) = exec.start(command, exec.Start { output: :pipe, error: :inherit })
    else panic("the server didn't start")
  if Exec.stream(server, :output)?.next() is none { panic("the server didn't start") }

  var teams = List<List<net.Conn>>(), rejoins = List.filled(crews, List<Text>())
  for team in 0..crews {
    var players = List<net.Conn>()
    for seat in 0..crew_size {
      player = net.connect("127.0.0.1", port)
      player.add("join crew-{team} p{seat}\n".bytes)
      reply = read_until(player, ["p{seat} joins"])
      rejoins[team].push(reply.cut_text("and type: ").1?.cut('\n').0 else panic("no key was sent"))
      players.push(player)
    }

    weather = ["", "storm", "gale"][team % 3]
    players[0].add("start {weather}\n".bytes)
    former = players.pop() else panic("the crew is empty")
    _ = read_until(former, ["Type signal"])
    if weather != "" { use_all_props(players, former) }

    successor = net.connect("127.0.0.1", port)
    successor.add("{rejoins[team][crew_size - 1]}\n".bytes)
    _ = read_until(former, ["taken up from another connection. Goodbye.\n"])
    if former.next() is not none { panic("a replaced connection was sent more") }
    players.push(successor)
    teams.push(players)
  }

  rambler = net.connect("127.0.0.1", port)
  rambler.add("{"x".repeat(10 << 20)}\nquit\n".bytes)
  if not read_until(rambler, ["Goodbye."]).contains("too long") { panic("a long line got through") }

  first_try = play_until_lost(teams)
  for team, edit players in teams {
    drop_out_and_return(edit players, rejoins[team], port)
    witness = players[crew_size - 1]
    witness.add("retry\n".bytes)
    opening = read_until(witness, ["Type signal"])
    if not opening.contains("for try 2.") { panic("that wasn't a retry") }
    if opening.contains("is blowing") { use_all_props(players, witness) }
    witness.add("look\n".bytes)
  }

  if play_until_lost(teams) != first_try { panic("the same moves gave other results") }
  if exec.stop(server, :term, 10s) is not :exited(0) { panic("the server didn't stop cleanly") }
}
