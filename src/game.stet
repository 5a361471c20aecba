// The turns of one game. In each round everybody signals, and then everybody pumps in secret.
import ./hotel { Corner, Hotel, Outcome, Sound, Stroke }

pub table Signal | meaning: Str {
  low            | "I think I'm low, so I'm coming up."
  high           | "I think I'm high, so I'm waiting for you."
  even           | "I think I'm even with my neighbors."
  lift           | "Everybody lift with me."
  easy           | "Go easy, everybody."
  sinking        | "My ground is giving way."
  quiet          | "I have nothing to say."
}

// `loss` is the millimeters that every wall's limit falls after each round.
pub table Weather | loss: Size {
  storm           | 1
  gale            | 2
}

// One player's strokes, for the two jacks of their corner.
pub data Pump { left: Stroke, right: Stroke }

// A wall as players know it, by the numbers of its two jacks. They count from 1.
pub data WallName { from: Int, to: Int }

pub type OutOfTurn = already_signaled | signals_come_first | already_pumped
pub type CantProp = no_weather | has_signaled | not_own_wall | already_propped | none_left

// What everybody learns when a round ends. The lists have an item for each wall.
pub data Report {
  round: Int,
  sounds: List<Sound>,
  cracks: List<Size>,
  outcome: Outcome?,
  weather: Weather? = none,
  props_left: Size = 0,
}

// What everybody learns when a wall is propped.
pub data Propping { wall: Int, props_left: Size }

// All that one player may know of a game. The lists have an item for each seat.
pub data View {
  seat: Int,
  round: Int,
  corner: Corner,
  signals: List<Signal?>,
  has_pumped: List<Bool>,
  latest_report: Report?,
  weather: Weather? = none,
  props_left: Size = 0,
}

pub type Game {
  building: Hotel,
  pub readonly weather: Weather?,  // none in a plain job
  props_left: Size,
  round: Int,
  signals: List<Signal?>,
  pumps: List<Pump?>,
  latest_report: Report? = none,  // for a player who comes back
}
  claim @pumps.size == @signals.size and @building.size() == 2 * @signals.size

  // In weather there's a prop for each player, in the stock or on a wall. A plain job has none.
  claim @props_left + @building.props_in_use() == if @weather is none { 0 } else { @signals.size }

  // Nobody pumps until everybody has signaled.
  claim every pump in @pumps { pump is none } or every signal in @signals { signal is not none }

pub fn Game.new(take building: Hotel, weather: Weather? = none) -> Game {
  require building.size() % 2 == 0 and building.props_in_use() == 0
  claim identical(result.building, building) and result.round == 1
  claim result.signals.all(signal => signal is none) and result.pumps.all(pump => pump is none)
  claim result.latest_report is none and result.weather == weather

  seats = building.size() / 2
  Game {
    building,
    weather,
    props_left: if weather is none { 0 } else { seats },
    round: 1,
    signals: List.filled(seats, none),
    pumps: List.filled(seats, none),
  }
}

pub fn Game.seats(self) -> Size { @signals.size }

pub fn Game.view(self, seat: Int) -> View {
  claim result.seat == seat and result.corner == @building.corner(seat)
  claim result.round == @round and result.signals == @signals
  claim result.latest_report == @latest_report and result.weather == @weather
  claim result.props_left == @props_left
  claim result.has_pumped.size == @pumps.size
    and every at, pump in @pumps { result.has_pumped[at] == (pump is not none) }

  View {
    seat,
    round: @round,
    corner: @building.corner(seat),
    signals: @signals,
    has_pumped: @pumps.map(pump => pump is not none),
    latest_report: @latest_report,
    weather: @weather,
    props_left: @props_left,
  }
}

// `name` is none for a word that names no wall at all.
pub fn Game.prop(edit self, seat: Int, name: WallName?) -> Propping fails CantProp {
  require 0 <= seat < @signals.size
  claim (old self).bar_to_prop(seat, name) == if fails why { some(why) } else { none }
  claim if fails { identical(self, old self) }

  // Once the last signal is given, the limits stay as they are until the walls are judged.
  claim if (old self).has_all_signals() { fails }

  // One prop goes from the stock to the wall that was named, and nothing else changes.
  claim identical(self, Game { ..old self, building: @building, props_left: @props_left })
  claim if (old self).is_wearing_out() { @is_wearing_out() }
  claim if succeeds {
    (old self).wall_on_screen(seat, name) == result.wall
      and @building.gained_prop(old @building, result.wall)
      and @props_left == old @props_left - 1
      and result.props_left == @props_left
  }

  if @weather is none { fail CantProp.no_weather }
  if @signals[seat] is not none { fail CantProp.has_signaled }
  size = @building.size()
  own_walls = [(2 * seat - 1).floor_mod(size), 2 * seat, 2 * seat + 1]
  wall = own_walls.first_where(at => name == name_of_wall(at, size)) else fail CantProp.not_own_wall
  if @building.is_propped(wall) { fail CantProp.already_propped }
  if @props_left == 0 { fail CantProp.none_left }

  @building.prop(wall)
  proof hotel.prop_adds_four(old @building, @building, wall, @round)
  @props_left -= 1
  Propping { wall, props_left: @props_left }
}

pub fn name_of_wall(at: Int, ring_size: Int) -> WallName {
  WallName { from: at + 1, to: (at + 1) % ring_size + 1 }
}

// Returns true if that was the round's last signal.
pub fn Game.signal(edit self, seat: Int, signal: Signal) -> Bool fails OutOfTurn {
  require 0 <= seat < @signals.size
  claim fails == ((old @signals)[seat] is not none)
  claim if fails why { (old self).bar_to_signal(seat) == why }
  claim if fails { identical(self, old self) } else { @signals[seat] == signal }
  claim identical(self, Game { ..old self, signals: @signals })
  claim every other in 0..@signals.size {
    other == seat or @signals[other] == (old @signals)[other]
  }

  claim if succeeds { result == @has_all_signals() }

  if @signals[seat] is not none { fail OutOfTurn.already_signaled }
  @signals[seat] = signal
  not @signals.has(none)
}

// Returns a report if that was the round's last pump.
pub fn Game.pump(edit self, seat: Int, pump: Pump) -> Report? fails OutOfTurn {
  require 0 <= seat < @pumps.size
  claim fails == ((old @signals).has(none) or (old @pumps)[seat] is not none)
  claim if fails why { (old self).bar_to_pump(seat) == why }
  claim if fails { identical(self, old self) }

  // Nothing moves until everybody has chosen.
  claim if succeeds {
    (result is none)
      == any other in 0..@pumps.size { other != seat and (old @pumps)[other] is none }
  }

  claim if succeeds and result is none {
    identical(self, Game { ..old self, pumps: @pumps })
      and @pumps[seat] == pump
      and every other in 0..@pumps.size { other == seat or @pumps[other] == (old @pumps)[other] }
  }

  // Then each jack has had its own player's stroke, and the report is true of the hotel that's
  // left. Everybody hears it, so it's built whole here, which leaves no field that could hide a
  // gauge.
  claim if succeeds and result is some(report) {
    report == Report {
      round: old @round,
      sounds: report.sounds,
      cracks: @building.cracks(),
      outcome: @building.outcome(),
      weather: @weather,
      props_left: @props_left,
    }
      and report.sounds.size == @building.size()
      and every wall, sound in report.sounds {
        (sound is :crack) == @building.is_overstrained(wall, old @building)
          and (sound is :creak) == @building.is_near_limit(wall, old @building)
      }
  }

  // No wall gets a crack that the crew didn't hear. Limits fall only in weather, if the job goes
  // on.
  claim if succeeds and result is some(report) {
    @building.was_judged_once(old @building, if report.outcome is none { @loss() } else { 0 })
  }

  claim if succeeds and result is not none {
    every at, earlier in old @pumps {
      chosen = earlier else pump
      @building.pumped_since(old @building, 2 * at) == chosen.left
        and @building.pumped_since(old @building, 2 * at + 1) == chosen.right
    }
  }

  claim if succeeds and result is not none {
    @round == old @round + 1
      and @latest_report == result
      and @signals.all(signal => signal is none)
      and @pumps.all(next => next is none)
  }

  claim if (old self).is_wearing_out() and succeeds and result?.outcome is none {
    @is_wearing_out()
  }

  claim @building.weight == (old @building).weight and @weather == old @weather

  if @signals.has(none) { fail OutOfTurn.signals_come_first }
  if @pumps[seat] is not none { fail OutOfTurn.already_pumped }
  @pumps[seat] = pump
  if @pumps.has(none) { return none }

  sounds = @building.jack(strokes_of(@pumps))
  report = Report {
    round: @round,
    sounds,
    cracks: @building.cracks(),
    outcome: @building.outcome(),
    weather: @weather,
    props_left: @props_left,
  }

  if report.outcome is none and @weather is some(weather) {
    @building.weaken(weather.loss)
    proof hotel.weather_wears(old @building, @building, weather.loss, @round)
  }

  @latest_report = report
  @round += 1
  @signals = List.filled(@signals.size, none)
  @pumps = List.filled(@pumps.size, none)
  report
}

// Lists the strokes in the order of the supports.
fn strokes_of(pumps: [Pump?]) -> List<Stroke> {
  List.filled_by(2 * pumps.size, at => {
    pump = pumps[at / 2] else panic("everybody has pumped")
    if at % 2 == 0 { pump.left } else { pump.right }
  })
}

// Why a move is refused, if it is. That depends only on who has moved, which everybody has heard.
pub spec fn Game.bar_to_signal(self, seat: Int) -> OutOfTurn? {
  if 0 <= seat < @signals.size and @signals[seat] is not none { :already_signaled } else { none }
}

pub spec fn Game.bar_to_pump(self, seat: Int) -> OutOfTurn? {
  if not @has_all_signals() { return :signals_come_first }
  if 0 <= seat < @pumps.size and @pumps[seat] is not none { :already_pumped } else { none }
}

// This also depends on which walls were propped, which everybody has heard too.
pub spec fn Game.bar_to_prop(self, seat: Int, name: WallName?) -> CantProp? {
  if @weather is none { return :no_weather }
  if 0 <= seat < @signals.size and @signals[seat] is not none { return :has_signaled }
  wall = @wall_on_screen(seat, name) else return :not_own_wall
  if @building.is_propped(wall) { return :already_propped }
  if @props_left == 0 { :none_left } else { none }
}

// Which wall that is, if it's one of the three that touch the seat's jacks.
spec fn Game.wall_on_screen(self, seat: Int, name: WallName?) -> Int? {
  WallName { from, to } = try name
  last = 2 * @signals.size
  is_wall = 1 <= from <= last and to == if from == last { 1 } else { from + 1 }
  is_own = (from - 1) / 2 == seat or (to - 1) / 2 == seat
  if is_wall and is_own { from - 1 } else { none }
}

pub spec fn Game.has_all_signals(self) -> Bool {
  every signal in @signals { signal is not none }
}

// What each limit loses after a round.
spec fn Game.loss(self) -> Int {
  match @weather {
    none => 0
    some(:storm) => 1
    some(:gale) => 2
  }
}

// wear.stet shows why this keeps a job on time.
pub spec fn Game.is_wearing_out(self) -> Bool {
  @weather is none or @building.is_wearing_out(@round, @props_left, @signals.size)
}

pub spec fn Game.is_on_time(self) -> Bool { @weather is none or @round <= 40 }

// Nobody has moved yet, no wall is propped, and the hotel is neither cracking nor level.
pub spec fn Game.is_fresh(self) -> Bool {
  @round == 1
    and @latest_report is none
    and every signal in @signals { signal is none }
    and @building.props_in_use() == 0
    and @building.is_intact()
    and not @building.is_level()
}

// A player's view doesn't depend on anybody's strokes, or on any corner but their own.
pub proof fn secrets_are_hidden(a: Game, b: Game, seat: Int) {
  require 0 <= seat < a.signals.size and a.round == b.round and a.signals == b.signals
  require a.building.corner(seat) == b.building.corner(seat) and a.latest_report == b.latest_report
  require a.weather == b.weather and a.props_left == b.props_left
  require every at in 0..a.pumps.size { (a.pumps[at] is none) == (b.pumps[at] is none) }
  claim a.view(seat) == b.view(seat)
}

// Two tries stand alike if they differ at most in who has moved in this round, and how.
spec fn Game.stands_like(self, other: Game) -> Bool {
  identical(self, Game { ..other, signals: @signals, pumps: @pumps })
}

// These make a move on a copy, so that a lemma can compare two tries. They're none if it's refused.
fn Game.after_prop(self, seat: Int, name: WallName?) -> Game? {
  var next = copy self
  _ = next.prop(seat, name) catch _ { return none }
  next
}

fn Game.after_pump(self, seat: Int, pump: Pump) -> Game? {
  var next = copy self
  _ = next.pump(seat, pump) catch _ { return none }
  next
}

// Tries that stand alike still do after the same prop, from either side of the wall. Signals and
// all but a round's last pump keep them alike too, as their own claims say.
pub proof fn props_repeat(a: Game, b: Game, seat_a: Int, seat_b: Int, name: WallName) {
  require a.stands_like(b) and 0 <= seat_a < a.seats() and 0 <= seat_b < b.seats()
  claim if a.after_prop(seat_a, name) is some(next_a)
      and b.after_prop(seat_b, name) is some(next_b) {
    next_a.stands_like(next_b)
  }
}

// It doesn't matter which of two props goes in first.
pub proof fn props_commute(game: Game, seat_a: Int, a: WallName, seat_b: Int, b: WallName) {
  require 0 <= seat_a < game.seats() and 0 <= seat_b < game.seats()
  claim if game.after_prop(seat_a, a)?.after_prop(seat_b, b) is some(one)
      and game.after_prop(seat_b, b)?.after_prop(seat_a, a) is some(other) {
    identical(one, other)
  }
}

// The same strokes then end the round with the same hotel and report, whoever pumps last.
pub proof fn rounds_repeat(a: Game, b: Game, last_a: Int, last_b: Int, pumps: [Pump]) {
  require a.stands_like(b) and a.awaits_only(last_a, pumps) and b.awaits_only(last_b, pumps)
  claim if a.after_pump(last_a, pumps[last_a]) is some(next_a)
      and b.after_pump(last_b, pumps[last_b]) is some(next_b) {
    next_a.stands_like(next_b)
  }
}

// Everybody else has chosen their strokes from `pumps`.
spec fn Game.awaits_only(self, last: Int, pumps: [Pump]) -> Bool {
  @has_all_signals()
    and pumps.size == @pumps.size
    and 0 <= last < pumps.size
    and every at, pump in pumps {
      @pumps[at] == if at == last { none } else { some(pump) }
    }
}
