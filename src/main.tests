// These tests run the real main on a simulated network and clock.
import random
import tasks
import server/scenarios { checkpoint, close, send_sigterm, start, wait, write_bytes }
import ./deal { CornerCount }
import ./game { Signal }
import ./referee { Referee, readings, signal_prompt }
import ./scenes/players {
  all_type, call_in, gather, jacks_in, key_in, level_up, move, play, pump_line, race, receive, send,
  start_trio, toward_top, trio,
}
import ./scenes/replies {
  already_pumped, already_signaled, crew_is_full, cut_off, has_crew, key_line, mid_job,
  name_is_taken, no_crew, no_job, pump_prompt, signals_come_first, stopped_by, too_few, too_long,
  unknown_command, you_left,
}

pub fn with_server(scenario: fn()) {
  scenarios.run(main, settings: ["--listen", "127.0.0.1:8090"], scenario)
}

test "a player is greeted, gets help and quits" with scenarios {
  with_server(() => {
    expect receive("ann").starts_with("LEVEL THE OLD HOTEL\n")
    help = send("ann", "Help\r\n")
    expect help.contains("Commands:\n") and help.contains("  sinking           My ground is")

    reply = write_bytes("ann", "quit\nhelp\n", 1s)
    expect reply.bytes() == "Goodbye.\n"
    expect reply.is_closed()
  })
}

test "a typo doesn't cost a player the connection" with scenarios {
  with_server(() => {
    _ = receive("ann")
    expect send("ann", "\n \n") == ""
    expect send("ann", "hlep\n") == unknown_command
    expect send("ann", "{"x".repeat(5000)}\nquit\n") == "{too_long}Goodbye.\n"
  })
}

test "a line may have 256 bytes, and no more" with scenarios {
  with_server(() => {
    _ = receive("ann")
    expect send("ann", "{"help".pad_end(256)}\n").contains("Commands:\n")
    expect send("ann", "{"help".pad_end(257)}\n") == too_long
  })
}

test "a web page's request is hung up on" with scenarios {
  with_server(() => {
    reply = write_bytes("browser", "POST / HTTP/1.1\r\nHost: x\r\n\r\nhelp\n", 1s)
    expect not reply.bytes().contains("Commands:")
    expect reply.is_closed()
  })
}

test "a shutdown tells idle players, and doesn't wait for them" with scenarios {
  with_server(() => {
    _ = receive("ann")
    since = checkpoint()
    send_sigterm()
    expect since.exit_codes() == [0]
    expect receive("ann") == "The server is shutting down. Goodbye.\n"
  })
}

test "a crew hears who comes and goes, and another crew doesn't" with scenarios {
  with_server(() => {
    _ = gather(["ann", "bob"])
    _ = gather(["zed"], crew_name: "savoy")
    expect send("cy", "join ritz cy\n").contains("cy joins the crew.\nCrew: ann, bob, cy.")
    expect receive("ann").starts_with("cy joins the crew.\n")

    expect send("bob", "leave\n").ends_with(you_left)
    expect receive("ann").starts_with("bob leaves the crew.\nCrew: ann, cy.")
    close("cy")
    expect receive("ann").starts_with("cy leaves the crew.\nCrew: ann.")
    expect send("ann", "look\n").starts_with("Crew: ann.")
    expect receive("bob") == ""
    expect receive("zed") == ""
  })
}

test "a player has one crew, and a name of their own in it" with scenarios {
  with_server(() => {
    _ = gather(["ann"])
    expect send("ann", "join savoy ann\n") == has_crew
    expect send("bob", "join ritz ANN\n").ends_with(name_is_taken)
    expect send("bob", each("leave\n", "look\n")) == no_crew
    expect receive("ann") == ""

    close("ann")
    wait(1s)
    reply = send("bob", "join ritz ann\n")
    expect reply == key_line(key_in(reply)) + "ann joins the crew.\nCrew: ann. You need 2 more.\n"
  })
}

test "of three who want the last place at once, one gets it" with scenarios {
  with_server(() => {
    _ = gather(["a", "b", "c", "d", "e"])
    replies = simulate(only: [], () => tasks.map_index(3, i => send("p{i}", "join ritz p{i}\n")))
    expect replies.count(reply => reply.contains("joins the crew")) == 1
    expect replies.count(reply => reply.contains(crew_is_full)) == 2
  })
}

test "a job starts with three to six, and each sees only their own jacks" with scenarios {
  names = List.filled_by(each(3..=6), i => "p{i}")
  with_server(() => {
    _ = gather(names)
    expect jacks_in(send("p0", "start\n")) == [1, 2]
    for seat in 1..names.size {
      expect jacks_in(receive(names[seat])) == [2 * seat + 1, 2 * seat + 2]
      expect jacks_in(send(names[seat], "look\n")) == [2 * seat + 1, 2 * seat + 2]
    }

    expect receive("p0") == ""
  })
}

test "two can't start, and a job under way can't be joined or restarted" with scenarios {
  with_server(() => {
    _ = gather(["ann", "bob"])
    expect send("ann", "start\n") == too_few
    _ = gather(["cy"])
    expect send("cy", "pump 1 1\n") == no_job
    _ = send("ann", "start\n")
    expect send("ann", "start\n") == mid_job
    expect send("di", "join ritz di\n").ends_with(mid_job)
  })
}

test "a round is a signal each, and then strokes that nobody else hears" with scenarios {
  with_server(() => {
    _ = start_trio()
    expect send("ann", "pump 1 1\n") == signals_come_first
    expect send("ann", "signal 412\n").starts_with("Sorry, the signals are: low, high,")
    expect send("ann", "signal easy\n") == "ann signals easy: \"Go easy, everybody.\"\n"
    expect send("ann", "signal low\n") == already_signaled
    expect send("ann", "look\n").ends_with("Waiting for bob, cy.\n")
    expect receive("bob") == "ann signals easy: \"Go easy, everybody.\"\n"
    for heard in play(["", "signal quiet", "signal low"]) { expect heard.ends_with(pump_prompt) }

    before = send("bob", "look\n")
    expect play(["pump 2 1", "", ""]) == List.filled(3, Text("ann is ready.\n"))
    expect send("ann", "pump 0 0\n") == already_pumped
    expect send("bob", "look\n") == before
    for seat, heard in play(["", "pump 0 0", "pump 0 0"]) {
      expect heard.contains("Heave!") and heard.contains("Round 2.")
      expect jacks_in(heard) == [2 * seat + 1, 2 * seat + 2]
    }
  })
}

test "news reaches a player who is halfway through a line, and the line still counts"
    with scenarios {
  with_server(() => {
    _ = start_trio()
    expect send("ann", "signal ea") == ""
    news = send("bob", "signal quiet\n")
    expect receive("ann") == news
    expect send("ann", "sy\n") == "ann signals easy: \"Go easy, everybody.\"\n"
  })
}

test "news reaches a player who is halfway through a line that's too long" with scenarios {
  with_server(() => {
    _ = start_trio()
    expect send("ann", "x".repeat(300)) == ""
    news = send("bob", "signal quiet\n")
    expect receive("ann") == news
    expect send("ann", "quit\n") == too_long
  })
}

type SpaceCount = Int where 0 <= it <= 600
type NearLimit = Int where 255 <= it <= 258
type Typing = spaces(SpaceCount) | pad_to(NearLimit) | look | carriage_return | enter

// The reply to a line of those keys, from a player who is alone in a crew.
fn reply_to(typed: Str) -> Text {
  line = typed.trim_suffix("\r")
  if line.size > 256 { return too_long }
  match line.trim() {
    "" => ""
    "look" => "Crew: ann. You need 2 more.\n"
    else => unknown_command
  }
}

test "whatever a player is typing, news reaches them at once, and a line counts only as a whole" (
  steps: [Typing; 12],
) with scenarios {
  with_server(() => {
    _ = gather(["ann"])
    var line = ""
    for step in steps {
      keys: Text = match step {
        :spaces(count) => " ".repeat(count)
        :pad_to(size) => " ".repeat(max(size - line.size, 0))
        :look => "look"
        :carriage_return => "\r"
        :enter => "\n"
      }

      expect send("ann", keys) == if step is :enter { reply_to(line) } else { "" }
      if step is :enter { line.clear() } else { line.add(keys) }

      _ = send("bob", "join ritz bob\nleave\n")
      expect receive("ann").ends_with("bob leaves the crew.\nCrew: ann. You need 2 more.\n")
    }
  })
}

const called_off = "The job is called off.\nCrew: bob, cy. You need 1 more.\n"

test "a player who goes in mid-round calls the job off, and no stroke is applied" with scenarios {
  with_server(() => {
    _ = start_trio()
    _ = all_type("signal low")
    _ = play(["", "pump 9 0", "pump 9 0"])
    _ = send("ann", each("leave\n", "quit\n"))
    expect receive("bob") == "ann leaves the crew.\n{called_off}"
    expect send("bob", "pump 1 1\n") == no_job
  })
}

test "any member may stop the job, and the crew stays together" with scenarios {
  with_server(() => {
    expect send("di", "stop\n").ends_with(no_crew)
    _ = start_trio()
    _ = all_type("signal low")
    _ = play(["pump 9 0", "", "pump 9 0"])
    roster = "Crew: ann, bob, cy. Type start when all are here.\n"
    for heard in play(["", "stop", ""]) { expect heard == stopped_by("bob") + roster }

    expect play(["", "stop", ""]) == ["", no_job, ""]
    expect send("cy", "start\n").contains("Round 1.")
  })
}

test "if a player leaves as another pumps last, the whole crew hears the same order"
    with scenarios {
  with_server(() => {
    _ = start_trio()
    _ = all_type("signal low")
    _ = play(["pump 0 0", "pump 0 0", ""])
    heard = race(["leave", "", "pump 0 0"])
    was_played = heard[0].contains("Heave!")
    for seat, text in heard {
      expect text.count("Heave!") == Int(was_played)
      expect jacks_in(text) == if was_played { [2 * seat + 1, 2 * seat + 2] } else { List<Int>() }
    }

    expect heard[1].ends_with(called_off)
    expect heard[2].ends_with(if was_played { called_off } else { no_job })
  })
}

test "players who all move at once play exactly one round" with scenarios {
  with_server(() => {
    _ = start_trio()
    heard = simulate(only: [], () => {
      _ = tasks.map(trio, name => send(name, "signal quiet\n"))
      tasks.map(trio, name => send(name, "pump 1 1\n") + receive(name))
    })

    for seat, text in heard {
      expect text.count("is ready.") == 3 and text.count("Heave!") == 1
      expect jacks_in(text) == [2 * seat + 1, 2 * seat + 2]
    }
  })
}

test "a reckless crew brings a wall down, and can start again" with scenarios {
  with_server(() => {
    _ = start_trio()
    var story = ""
    for _ in 0..6 {
      _ = play(["signal lift", "signal easy", "signal easy"])
      story.add(play(["pump 9 0", "pump 0 0", "pump 0 0"])[2])
      if story.contains("THE HOTEL IS LOST") { break }
    }

    expect story.contains("CRACK! Wall 1-2 (ann) splits, and")
    expect story.contains("gives way!\n")
    expect jacks_in(story.cut_text("THE HOTEL IS LOST").1 else panic("it stands")).is_empty()
    expect send("cy", "signal low\n") == no_job
    expect send("cy", "start\n").contains("Round 1.")
  })
}

test "start never deals a crew the same hotel again, even after a restart" with scenarios {
  with_server(() => {
    var deals = Set<List<Int>>()
    for _ in 0..2 {
      _ = gather(trio)
      for _ in 0..10 {
        expect deals.add(readings(play(["start", "", ""]), "height"))
        _ = play(["", "", "leave\njoin ritz cy"])
      }

      for name in trio { close(name) }
      send_sigterm()
      start(["--listen", "127.0.0.1:8090"])
    }
  })
}

test "a crew that compares gauges levels the floor, and its loads always add up" with scenarios {
  with_server(() => {
    _ = start_trio()
    var screens = all_type("look")
    weight = readings(screens, "load").sum()
    for _ in 0..20 {
      expect readings(screens, "load").sum() == weight
      screens = level_up(screens)
      if screens[0].contains("THE FLOOR IS LEVEL!") { break }
    }

    for screen in screens {
      expect screen.contains("THE FLOOR IS LEVEL!") and jacks_in(screen).is_empty()
    }
  })
}

// Anybody asks for a prop, on a wall that's theirs or just beyond.
fn try_prop(names: [Text], signals: [Text], edit referee: Referee, edit rng: random.Rng) {
  seat = rng.below(names.size)
  wall = (2 * seat + rng.between(-2, 2)).floor_mod(2 * names.size)
  heard = move(names, seat, "prop {referee.wall_word(wall)}")
  expect heard == referee.prop(seat, wall, has_signaled: signals[seat] != "")
}

// Everybody signals, in any order, with some props in between. Returns the signals that were heard,
// in the order of the seats.
fn pass_signals(names: [Text], edit referee: Referee, edit rng: random.Rng) -> Text {
  var heard = List.filled(names.size, Text(""))
  for turn, seat in rng.sample(List.filled_by(names.size, at => at), names.size) {
    if rng.chance(0.5) { try_prop(names, heard, edit referee, edit rng) }
    expect send(names[seat], "look\n") == referee.corner(seat) + heard.join("") + signal_prompt
    signal = Signal.all[rng.below(Signal.all.size)]
    heard[seat] = "{names[seat]} signals {signal.name}: \"{signal.meaning}\"\n"
    news = heard[seat] + if turn == names.size - 1 { pump_prompt } else { "" }
    expect move(names, seat, "signal {signal.name}") == names.map(_ => news)
    expect send(names[seat], "signal low\n") == already_signaled
  }

  try_prop(names, heard, edit referee, edit rng)
  heard.join("")
}

fn play_refereed_round(names: [Text], strokes: [Int], edit referee: Referee, edit rng: random.Rng) {
  signals = pass_signals(names, edit referee, edit rng)
  for turn, seat in rng.sample(List.filled_by(names.size, at => at), names.size) {
    expect send(names[seat], "look\n") == referee.corner(seat) + signals + pump_prompt
    heard = move(names, seat, pump_line(strokes, seat))
    ready = "{names[seat]} is ready.\n"
    if turn < names.size - 1 {
      expect heard == names.map(_ => ready)
      expect send(names[seat], "pump 9 9\n") == already_pumped
    } else {
      expect heard.all(text => text.starts_with(ready))
      screens = heard.map(text => Text(text.trim_prefix(ready)))
      referee.judge(strokes, screens, screens)
    }
  }
}

fn choose_strokes(heights: [Int], is_careful: Bool, edit rng: random.Rng) -> List<Int> {
  if is_careful { toward_top(heights) } else { heights.map(_ => rng.below(10)) }
}

// Every byte is compared, so a line that gave away a gauge or a stroke would fail, however worded.
test "in a whole game, each player is sent just what a referee would tell them" (
  size: CornerCount,
  seed: u32,
) with scenarios {
  is_careful = each(true, false)
  names = List.filled_by(size, seat => "p{seat}")
  with_server(() => {
    var rng = random.new(seed)
    _ = gather(trio, crew_name: "savoy")
    _ = play(["start", "", ""])
    _ = send("stranger", "\n")
    _ = gather(names)
    screens = move(names, rng.below(size), "start")
    var referee = Referee(names, screens)
    for seat, screen in screens { expect screen == referee.first_screen(seat) }

    for round in 0..40 {
      strokes = choose_strokes(referee.heights(), is_careful and round > 0, edit rng)
      play_refereed_round(names, strokes, edit referee, edit rng)
      if referee.is_over() { break }
    }

    expect referee.is_over()
    for name in names { expect send(name, "look\n") == referee.roster() }
    for outsider in trio + ["stranger"] { expect receive(outsider) == "" }
  })
}

type Style = careful | careless | stalling

// Keeps the floor just short of level, and moves its one high jack along to spare the walls.
fn stall(heights: [Int], round: Int) -> List<Int> {
  top = heights.max() else panic("no gauges")
  high = 2 * round % heights.size
  List.filled_by(heights.size, at => min(top - heights[at] + if at == high { 4 } else { 0 }, 9))
}

test "in a whole game in weather, each player is sent just what a referee would tell them" (
  size: CornerCount,
  style: Style,
  seed: u32,
) with scenarios {
  weather = each("storm", "gale")
  names = List.filled_by(size, seat => "p{seat}")
  with_server(() => {
    var rng = random.new(seed)
    _ = gather(names)
    screens = move(names, rng.below(size), "start {weather}")
    var referee = Referee(names, screens, weather)
    for seat, screen in screens { expect screen == referee.first_screen(seat) }

    for round in 0..40 {
      strokes = if style is :stalling {
        stall(referee.heights(), round)
      } else {
        choose_strokes(referee.heights(), style is :careful, edit rng)
      }

      play_refereed_round(names, strokes, edit referee, edit rng)
      if referee.is_over() { break }
    }

    expect referee.is_over()
  })
}

// Everybody pumps in any order, and all but the last may then be cut off. Returns what the last
// pump set off.
fn pump_and_drop(
  names: [Text],
  strokes: [Int],
  edit referee: Referee,
  edit rng: random.Rng,
) -> List<Text> {
  for turn, seat in rng.sample(List.filled_by(names.size, at => at), names.size) {
    heard = move(names, seat, pump_line(strokes, seat), referee.cut_off_names())
    rest = heard.map(text => Text(text.trim_prefix("{names[seat]} is ready.\n")))
    if turn == names.size - 1 { return rest }
    expect rest.all(text => text == "")
    if rng.chance(0.5) { continue }

    close(names[seat])
    referee.set_cut_off(seat, true)
    for at, name in names {
      if not referee.is_cut_off(at) { expect receive(name) == cut_off(names[seat]) }
    }
  }

  panic("nobody pumped")
}

// Brings back all who are cut off, in seat order, and returns what each seat got for its own
// rejoin.
fn bring_back(names: [Text], keys: [Text], take referee: Referee) -> List<Text> {
  List.filled_by(names.size, seat => {
    if not referee.is_cut_off(seat) { return "" }
    referee.set_cut_off(seat, false)
    _ = receive(names[seat])
    heard = move(names, seat, "rejoin ritz {keys[seat]}", referee.cut_off_names())
    for at, text in heard {
      if at != seat and not referee.is_cut_off(at) { expect text == "{names[seat]} is back.\n" }
    }

    heard[seat]
  })
}

test "in a whole game on bad links, each player is sent just what a referee would tell them" (
  size: CornerCount,
  seed: u32,
) with scenarios {
  is_careful = each(true, false)
  weather = each("", "storm")
  names = List.filled_by(size, seat => "p{seat}")
  with_server(() => {
    var rng = random.new(seed)
    keys = gather(names)
    var referee = Referee(names, move(names, 0, "start {weather}"), weather)
    for _ in 0..40 {
      _ = pass_signals(names, edit referee, edit rng)
      strokes = choose_strokes(referee.heights(), is_careful, edit rng)
      screens = pump_and_drop(names, strokes, edit referee, edit rng)
      if readings(screens, "height").is_empty() {
        referee.judge(strokes, screens, [])
        break
      }

      replies = bring_back(names, keys, referee)
      referee.judge(strokes, screens, List.filled_by(size, seat => screens[seat] + replies[seat]))
      for seat, reply in replies {
        if not referee.is_cut_off(seat) { continue }
        referee.set_cut_off(seat, false)
        look = referee.corner(seat) + referee.cut_off_line() + signal_prompt
        expect reply == "{names[seat]} is back.\n{referee.report()}{look}"
      }
    }

    expect referee.is_over()
    var returned = List<Text>()
    for seat, key in keys {
      if referee.is_cut_off(seat) { returned.push(names[seat]) }
      expect call_in("late {seat}", "rejoin ritz {key}")
        == "{names[seat]} is back.\n{referee.roster(returned)}"
    }
  })
}

// Plays up to that many rounds, with moves that come from the seed alone. Returns how each ended.
fn play_by_seed(names: [Text], take referee: Referee, rounds: Int, seed: u32) -> List<Referee> {
  var rng = random.new(seed), story = List<Referee>()
  is_careful = rng.chance(0.5)
  for _ in 0..rounds {
    strokes = choose_strokes(referee.heights(), is_careful, edit rng)
    play_refereed_round(names, strokes, edit referee, edit rng)
    story.push(referee)
    if referee.is_over() { return story }
  }

  _ = move(names, 0, "stop")
  story
}

test "retries are refereed like any job, and the same moves end the same way whatever came between" (
  size: CornerCount,
  seed: u32,
  other_seed: u32,
) with scenarios {
  set_time_limit(120s)
  weather = each("", "storm", "gale")
  names = List.filled_by(size, seat => "p{seat}")
  with_server(() => {
    _ = gather(names)
    as_dealt = Referee(names, move(names, 0, "start {weather}"), weather)
    story = play_by_seed(names, as_dealt, 8, seed)
    for attempt in 2..=3 {
      screens = move(names, attempt - 1, "retry")
      for seat, screen in screens { expect screen == as_dealt.retry_screen(seat, attempt) }
      if attempt == 2 {
        _ = play_by_seed(names, as_dealt, 2, other_seed)
      } else {
        expect play_by_seed(names, as_dealt, 8, seed) == story
      }
    }
  })
}

test "stop, leave, look and quit do nothing with a word after them" with scenarios {
  with_server(() => {
    _ = start_trio()
    before = send("ann", "look\n")
    for line in ["stop now", "leave ritz", "look around", "quit now"] {
      expect play([line, "", ""]) == [unknown_command, "", ""]
      expect send("ann", "look\n") == before
    }
  })
}

test "a stroke may have leading zeros and any spacing, but no sign" with scenarios {
  with_server(() => {
    _ = start_trio()
    _ = all_type("signal low")
    expect send("ann", "pump +5 0\n") == "Sorry, type pump LEFT RIGHT, each from 0 to 9 mm.\n"
    expect send("ann", "pump\t05   00\n") == "ann is ready.\n"
    heard = play(["", "pump 0 0", "pump 0 0"])
    expect heard.all(text => text.contains("Heave!") and text.contains("Round 2."))

    _ = play(["stop", "retry", ""])
    _ = all_type("signal low")
    expect send("ann", "pump 5 0\n") == "ann is ready.\n"
    expect play(["", "pump 0 0", "pump 0 0"]) == heard
  })
}
