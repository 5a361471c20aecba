// All the words that players read. Each text here is whole lines, without the last line ending.
import ./command { Typo }
import ./crew { Name, Refusal }
import ./game { Propping, Report, Signal, View, WallName, Weather }
import ./hotel { Gauge, Wall }
import ./key { Key }

pub const welcome = """
  LEVEL THE OLD HOTEL
  The hotel is sinking, and it takes three to six people to jack it level.
  Type join CREW NAME to meet your friends, as in: join ritz ann. Or type help.
  """

pub fn help() -> Text {
  signals = Signal.all.map(signal => "  {signal.name.pad_end(18)}{signal.meaning}")
  """
    The hotel stands on a ring of jacks, with a wall between each two. You work two jacks,
    and only you see their gauges. Win by getting every jack within {hotel.level_tolerance} mm of every other.
    Each round, everybody passes one signal. Then everybody pumps, in secret and all at once.
      - On a flat floor a jack carries about 100 t. It takes {hotel.stiffness} t from a neighbor for each mm
        that it stands above it. So a light jack is low, and a heavy one is high.
      - Soft ground sinks under too much load, and slowly packs firm.
      - A wall creaks as the difference between its jacks nears its limit. It cracks in
        each round that ends past the limit, and at {hotel.fatal_cracks} cracks it gives way.
      - Jacks only go up.
    For a harder job, work through a storm or a gale.
      - After each round, every wall's limit falls: by {Weather.storm.loss} mm in a storm, and {Weather.gale.loss} mm in a gale.
      - The crew shares one prop for each player. A prop adds {hotel.prop_strength} mm to a wall's limit.
        A wall takes one prop in a job, and you can't take it back.
    Between jobs, retry gives you another go at your latest hotel, just as it was dealt and in
    the same weather. It takes the same players and nobody else, and puts each back in their seat.
    If you drop out, leave or quit, rejoin with your key. It's good until your crew starts a new
    hotel or is gone.
    Commands:
      join CREW NAME    join a crew, or found it
      rejoin CREW KEY   get your seat back, with the key that you were given on joining
      start             start the job, once your crew has three to six
      start storm       start it in a storm
      start gale        start it in a gale
      retry             try your latest hotel again
      prop WALL         prop one of your three walls before you signal, as in: prop 1-2
      signal WORD       pass your one signal of the round
      pump LEFT RIGHT   raise your two jacks, by 0 to {hotel.max_stroke} mm each
      stop              call off the job, and stay in your crew
      look              see where things stand
      leave             leave your crew, which calls off its job
      help              show this page
      quit              hang up
    Signals:
    {signals.join("\n")}
    """
}

pub const goodbye = "Goodbye."
pub const replaced = "Your seat was taken up from another connection. Goodbye."
pub const fell_behind = "You fell too far behind in reading. Goodbye."
pub const timed_out = "You have been silent for too long. Goodbye."
pub const server_is_full = "The server is full. Try again later."
pub const shutting_down = "The server is shutting down. Goodbye."

const pump_usage = "type pump LEFT RIGHT, each from 0 to {hotel.max_stroke} mm."
pub const time_to_pump = "The signals are in. Now {pump_usage}"

fn signal_names() -> Text { Signal.all.map(signal => signal.name).join(", ") }

pub fn typo(mistake: Typo) -> Text {
  reason = match mistake {
    :unknown_command => "that isn't a command. Type help for the list."
    :too_long => "that line is too long."
    :bad_join => "type join CREW NAME. Each is 1 to 16 letters, digits, - or _."
    :bad_rejoin => "type rejoin CREW KEY."
    :bad_start => "type start, start storm or start gale."
    :bad_retry => "type retry by itself."
    :bad_prop => "type prop WALL, as in: prop 1-2."
    :bad_signal => "the signals are: {signal_names()}."
    :bad_pump => "{pump_usage}"
  }

  "Sorry, {reason}"
}

pub fn refusal(why: Refusal) -> Text {
  reason = match why {
    :no_crew => "you aren't in a crew. Type join CREW NAME."
    :has_crew => "you're in a crew already. Type leave first."
    :crew_is_full => "that crew is full."
    :name_is_taken => "somebody in that crew has that name."
    :no_such_key => "no seat there has that key."
    :was_replaced => "your seat was taken up from another connection."
    :too_few => "it takes at least {crew.min_size} to work the jacks."
    :job_under_way => "that crew is in the middle of a job."
    :no_job => "the job hasn't started. Type start."
    :no_hotel => "there's no hotel to try again. Type start."
    :players_away(names) => "a retry has to wait for {names.join(", ")} to rejoin."
    :has_visitors(names) => "a retry has to wait for {names.join(", ")} to leave."
    :out_of_turn(:already_signaled) => "you have had your signal for this round."
    :out_of_turn(:signals_come_first) => "everybody signals before anybody pumps."
    :out_of_turn(:already_pumped) => "you have chosen your strokes for this round."
    :cant_prop(:no_weather) => "there are props only in a storm or a gale."
    :cant_prop(:has_signaled) => "props go in before your signal."
    :cant_prop(:not_own_wall) => "that isn't one of your walls."
    :cant_prop(:already_propped) => "that wall is propped already."
    :cant_prop(:none_left) => "the crew has no props left."
  }

  "Sorry, {reason}"
}

pub const you_left = "You left the crew."
pub const called_off = "The job is called off."

pub fn your_key(crew_name: Name, own: Key) -> Text {
  "If you're cut off, connect again and type: rejoin {crew_name} {own}"
}

pub fn joined(name: Name) -> Text { "{name} joins the crew." }

pub fn is_cut_off(name: Name) -> Text { "{name} is cut off. Wait for them, or type stop." }

pub fn back(name: Name) -> Text { "{name} is back." }

pub fn left(name: Name) -> Text { "{name} leaves the crew." }

pub fn all_left(names: [Name]) -> Text { names.map(name => left(name)).join("\n") }

pub fn stopped(name: Name) -> Text { "{name} stops the job." }

pub fn roster(names: [Name]) -> Text {
  missing = crew.min_size - names.size
  advice = if missing > 0 { "You need {missing} more." } else { "Type start when all are here." }
  "Crew: {names.join(", ")}. {advice}"
}

pub fn opening(names: [Name], weather: Weather?, attempt: Int = 1) -> Text {
  places = List.filled_by(names.size, seat => "{names[seat]} {2 * seat + 1}-{2 * seat + 2}")
  entrance: Text = if attempt == 1 {
    "You crawl in under the old hotel. Somewhere overhead, a piano rolls across the ballroom."
  } else {
    "You crawl back under the same hotel, for try {attempt}."
  }

  briefing = """

    {entrance}
    The jacks stand in a ring: {places.join(", ")}.
    Bring them all within {hotel.level_tolerance} mm of each other before a wall gives way.
    """

  wind = weather else return briefing
  "{briefing}\nA {wind.name} is blowing. After each round, every wall's limit falls by {wind.loss} mm."
}

// Shows a player their own corner, in order around the ring.
pub fn situation(names: [Name], cut_off: [Name], view: View) -> Text {
  corner = view.corner
  left = 2 * view.seat
  conditions = match view.weather {
    some(weather) => ", in a {weather.name}, with {props(view.props_left)} left"
    none => ""
  }

  lines = [
    "",
    "Round {view.round}{conditions}. Your corner:",
    wall_line(names, (left - 1).floor_mod(2 * names.size), corner.left_wall),
    gauge_line(left, corner.left),
    wall_line(names, left, corner.middle_wall),
    gauge_line(left + 1, corner.right),
    wall_line(names, left + 1, corner.right_wall),
  ]

  (lines + progress(names, cut_off, view)).join("\n")
}

// Lists the round's signals so far, and says who is cut off and whose move it is.
fn progress(names: [Name], cut_off: [Name], view: View) -> List<Text> {
  var lines = List<Text>(), awaited = List<Name>()
  is_signaling = view.signals.has(none)
  for seat, name in names {
    if view.signals[seat] is some(signal) { lines.push(signaled(name, signal)) }
    has_moved = if is_signaling { view.signals[seat] is not none } else { view.has_pumped[seat] }
    if not has_moved { awaited.push(name) }
  }

  if not cut_off.is_empty() { lines.push("Cut off: {cut_off.join(", ")}.") }
  lines.push(
    if not awaited.has(names[view.seat]) {
      "Waiting for {awaited.join(", ")}."
    } else if is_signaling {
      "Type signal and one of: {signal_names()}."
    } else {
      time_to_pump
    }
  )
  lines
}

pub fn propped(names: [Name], name: Name, news: Propping) -> Text {
  "{name} props wall {wall_name(names, news.wall)}. The crew has {props(news.props_left)} left."
}

fn props(count: Size) -> Text { count.with_noun("prop", "props") }

pub fn signaled(name: Name, signal: Signal) -> Text {
  "{name} signals {signal.name}: \"{signal.meaning}\""
}

pub fn ready(name: Name) -> Text { "{name} is ready." }

pub fn round_report(names: [Name], report: Report) -> Text {
  var lines: List<Text> = ["", "Heave!"]
  for at, sound in report.sounds {
    match sound {
      :silence => {}
      :creak => lines.push("Wall {wall_name(names, at)} creaks.")
      :crack => lines.push("CRACK! Wall {wall_name(names, at)} {damage(report.cracks[at])}")
    }
  }

  if report.sounds.all(sound => sound is :silence) { lines.push("The walls are quiet.") }
  rounds = report.round.with_noun("round", "rounds")
  match report.outcome {
    none => if report.weather is some(weather) {
      lines.push("The {weather.name} weakens the walls.")
    }
    some(:level) => {
      lines.push("THE FLOOR IS LEVEL! Upstairs, the piano rolls to a stop.")
      lines.push("You did it in {rounds}, with {report.cracks.sum().with_noun("crack", "cracks")}.")
      if report.weather is some(weather) {
        lines.push("You beat the {weather.name}, with {props(report.props_left)} to spare.")
      }

      lines.push("")
    }
    some(:collapsed) => {
      lines.push("THE HOTEL IS LOST, after {rounds}. You scramble out, just ahead of the piano.\n")
    }
  }

  lines.join("\n")
}

table damage(cracks: Size) -> Str {
  0..=1 => "splits, and plaster patters down."
  2     => "splits again. One more and it goes."
  else  => "gives way!"
}

fn gauge_line(at: Int, gauge: Gauge) -> Text {
  sinking = if gauge.settled > 0 { ", the ground sank {gauge.settled} mm" } else { "" }
  "  JACK {at + 1} ({if at % 2 == 0 { "left" } else { "right" }}): height {gauge.height} mm, load {gauge.load} t{sinking}"
}

fn wall_line(names: [Name], at: Int, wall: Wall) -> Text {
  scars = if wall.cracks > 0 { ", {wall.cracks.with_noun("crack", "cracks")}" } else { "" }
  "    | wall {wall_name(names, at)}: limit {wall.limit} mm{scars}{if wall.is_propped { ", propped" } else { "" }}"
}

fn wall_name(names: [Name], at: Int) -> Text {
  WallName { from, to } = game.name_of_wall(at, 2 * names.size)
  owners = if at % 2 == 0 { names[at / 2] } else { "{names[at / 2]} to {names[(to - 1) / 2]}" }
  "{from}-{to} ({owners})"
}
