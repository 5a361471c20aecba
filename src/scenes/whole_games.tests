// Whole games with generated moves, in which a referee expects every byte that's sent.
import random
import server/scenarios { close }
import ../deal { CornerCount }
import ../game { Signal }
import ../main { with_server }
import ../referee { Referee, readings, signal_prompt }
import ./players { call_in, gather, move, play, pump_line, receive, send, toward_top, trio }
import ./replies { already_pumped, already_signaled, cut_off, pump_prompt }

type Style = careful | careless | stalling

fn choose_strokes(heights: [Int], is_careful: Bool, edit rng: random.Rng) -> List<Int> {
  if is_careful { toward_top(heights) } else { heights.map(_ => rng.below(10)) }
}

// Keeps the floor just short of level, and moves its one high jack along to spare the walls.
fn stall(heights: [Int], round: Int) -> List<Int> {
  top = heights.max() else panic("no gauges")
  high = 2 * round % heights.size
  List.filled_by(heights.size, at => min(top - heights[at] + if at == high { 4 } else { 0 }, 9))
}

// Anybody asks for a prop, on a wall that's theirs or just beyond.
fn try_prop(names: [Text], signals: [Text], edit referee: Referee, edit rng: random.Rng) {
  seat = rng.below(names.size)
  wall = (2 * seat + rng.between(-2, 2)).floor_mod(2 * names.size)
  heard = move(names, seat, "prop {referee.wall_word(wall)}")
  expect heard == referee.prop(seat, wall, has_signaled: signals[seat] != "")
}

// Everybody signals, in any order, with some props in between. Returns the signals that were heard,
// in the order of the seats.
fn pass_signals(names: [Text], edit referee: Referee, edit rng: random.Rng) -> Text {
  var heard = List.filled(names.size, Text(""))
  for turn, seat in rng.sample(List.filled_by(names.size, at => at), names.size) {
    if rng.chance(0.5) { try_prop(names, heard, edit referee, edit rng) }
    expect send(names[seat], "look\n") == referee.corner(seat) + heard.join("") + signal_prompt
    signal = Signal.all[rng.below(Signal.all.size)]
    heard[seat] = "{names[seat]} signals {signal.name}: \"{signal.meaning}\"\n"
    news = heard[seat] + if turn == names.size - 1 { pump_prompt } else { "" }
    expect move(names, seat, "signal {signal.name}") == names.map(_ => news)
    expect send(names[seat], "signal low\n") == already_signaled
  }

  try_prop(names, heard, edit referee, edit rng)
  heard.join("")
}

fn play_refereed_round(names: [Text], strokes: [Int], edit referee: Referee, edit rng: random.Rng) {
  signals = pass_signals(names, edit referee, edit rng)
  for turn, seat in rng.sample(List.filled_by(names.size, at => at), names.size) {
    expect send(names[seat], "look\n") == referee.corner(seat) + signals + pump_prompt
    heard = move(names, seat, pump_line(strokes, seat))
    ready = "{names[seat]} is ready.\n"
    if turn < names.size - 1 {
      expect heard == names.map(_ => ready)
      expect send(names[seat], "pump 9 9\n") == already_pumped
    } else {
      expect heard.all(text => text.starts_with(ready))
      screens = heard.map(text => Text(text.trim_prefix(ready)))
      referee.judge(strokes, screens, screens)
    }
  }
}

// Everybody pumps in any order, and all but the last may then be cut off. Returns what the last
// pump set off.
fn pump_and_drop(
  names: [Text],
  strokes: [Int],
  edit referee: Referee,
  edit rng: random.Rng,
) -> List<Text> {
  for turn, seat in rng.sample(List.filled_by(names.size, at => at), names.size) {
    heard = move(names, seat, pump_line(strokes, seat), referee.cut_off_names())
    rest = heard.map(text => Text(text.trim_prefix("{names[seat]} is ready.\n")))
    if turn == names.size - 1 { return rest }
    expect rest.all(text => text == "")
    if rng.chance(0.5) { continue }

    close(names[seat])
    referee.set_cut_off(seat, true)
    for at, name in names {
      if not referee.is_cut_off(at) { expect receive(name) == cut_off(names[seat]) }
    }
  }

  panic("nobody pumped")
}

// Brings back all who are cut off, in seat order, and returns what each seat got for its own
// rejoin.
fn bring_back(names: [Text], keys: [Text], take referee: Referee) -> List<Text> {
  List.filled_by(names.size, seat => {
    if not referee.is_cut_off(seat) { return "" }
    referee.set_cut_off(seat, false)
    _ = receive(names[seat])
    heard = move(names, seat, "rejoin ritz {keys[seat]}", referee.cut_off_names())
    for at, text in heard {
      if at != seat and not referee.is_cut_off(at) { expect text == "{names[seat]} is back.\n" }
    }

    heard[seat]
  })
}

// Plays up to that many rounds, with moves that come from the seed alone. Returns how each ended.
fn play_by_seed(names: [Text], take referee: Referee, rounds: Int, seed: u32) -> List<Referee> {
  var rng = random.new(seed), story = List<Referee>()
  is_careful = rng.chance(0.5)
  for _ in 0..rounds {
    strokes = choose_strokes(referee.heights(), is_careful, edit rng)
    play_refereed_round(names, strokes, edit referee, edit rng)
    story.push(referee)
    if referee.is_over() { return story }
  }

  _ = move(names, 0, "stop")
  story
}

// Every byte is compared, so a line that gave away a gauge or a stroke would fail, however worded.
test "in a whole game, each player is sent just what a referee would tell them" (
  size: CornerCount,
  seed: u32,
) with scenarios {
  is_careful = each(true, false)
  names = List.filled_by(size, seat => "p{seat}")
  with_server(() => {
    var rng = random.new(seed)
    _ = gather(trio, crew_name: "savoy")
    _ = play(["start", "", ""])
    _ = send("stranger", "\n")
    _ = gather(names)
    screens = move(names, rng.below(size), "start")
    var referee = Referee(names, screens)
    for seat, screen in screens { expect screen == referee.first_screen(seat) }

    for round in 0..40 {
      strokes = choose_strokes(referee.heights(), is_careful and round > 0, edit rng)
      play_refereed_round(names, strokes, edit referee, edit rng)
      if referee.is_over() { break }
    }

    expect referee.is_over()
    for name in names { expect send(name, "look\n") == referee.roster() }
    for outsider in trio + ["stranger"] { expect receive(outsider) == "" }
  })
}

test "in a whole game in weather, each player is sent just what a referee would tell them" (
  size: CornerCount,
  style: Style,
  seed: u32,
) with scenarios {
  weather = each("storm", "gale")
  names = List.filled_by(size, seat => "p{seat}")
  with_server(() => {
    var rng = random.new(seed)
    _ = gather(names)
    screens = move(names, rng.below(size), "start {weather}")
    var referee = Referee(names, screens, weather)
    for seat, screen in screens { expect screen == referee.first_screen(seat) }

    for round in 0..40 {
      strokes = if style is :stalling {
        stall(referee.heights(), round)
      } else {
        choose_strokes(referee.heights(), style is :careful, edit rng)
      }

      play_refereed_round(names, strokes, edit referee, edit rng)
      if referee.is_over() { break }
    }

    expect referee.is_over()
  })
}

test "in a whole game on bad links, each player is sent just what a referee would tell them" (
  size: CornerCount,
  seed: u32,
) with scenarios {
  is_careful = each(true, false)
  weather = each("", "storm")
  names = List.filled_by(size, seat => "p{seat}")
  with_server(() => {
    var rng = random.new(seed)
    keys = gather(names)
    var referee = Referee(names, move(names, 0, "start {weather}"), weather)
    for _ in 0..40 {
      _ = pass_signals(names, edit referee, edit rng)
      strokes = choose_strokes(referee.heights(), is_careful, edit rng)
      screens = pump_and_drop(names, strokes, edit referee, edit rng)
      if readings(screens, "height").is_empty() {
        referee.judge(strokes, screens, [])
        break
      }

      replies = bring_back(names, keys, referee)
      referee.judge(strokes, screens, List.filled_by(size, seat => screens[seat] + replies[seat]))
      for seat, reply in replies {
        if not referee.is_cut_off(seat) { continue }
        referee.set_cut_off(seat, false)
        look = referee.corner(seat) + referee.cut_off_line() + signal_prompt
        expect reply == "{names[seat]} is back.\n{referee.report()}{look}"
      }
    }

    expect referee.is_over()
    var returned = List<Text>()
    for seat, key in keys {
      if referee.is_cut_off(seat) { returned.push(names[seat]) }
      expect call_in("late {seat}", "rejoin ritz {key}")
        == "{names[seat]} is back.\n{referee.roster(returned)}"
    }
  })
}

test "retries are refereed like any job, and the same moves end the same way whatever came between" (
  size: CornerCount,
  seed: u32,
  other_seed: u32,
) with scenarios {
  set_time_limit(120s)
  weather = each("", "storm", "gale")
  names = List.filled_by(size, seat => "p{seat}")
  with_server(() => {
    _ = gather(names)
    as_dealt = Referee(names, move(names, 0, "start {weather}"), weather)
    story = play_by_seed(names, as_dealt, 8, seed)
    for attempt in 2..=3 {
      screens = move(names, attempt - 1, "retry")
      for seat, screen in screens { expect screen == as_dealt.retry_screen(seat, attempt) }
      if attempt == 2 {
        _ = play_by_seed(names, as_dealt, 2, other_seed)
      } else {
        expect play_by_seed(names, as_dealt, 8, seed) == story
      }
    }
  })
}
