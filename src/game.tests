import ./hotel { Support, Wall }

fn game_at(heights: [Int], limit: Size = 9, weather: Weather? = none) -> Game {
  supports = heights.map(height => Support { height, share: 100, bearing: 200 })
  Game(Hotel(supports, heights.map(_ => Wall { limit })), weather)
}

fn Game.heights(self) -> List<Int> {
  corners = List.filled_by(@signals.size, seat => @view(seat).corner)
  corners.flat_map(corner => [corner.left.height, corner.right.height])
}

fn Game.signal_all(edit self) {
  for seat in 0..@signals.size { _ = @signal(seat, :quiet) }
}

test "each player signals once, before anybody pumps" {
  var game = game_at([0, 2, 4, 6, 4, 2])
  expect not game.signal(2, :high)
  expect game.signal(2, :low) fails :already_signaled
  expect not game.signal(0, :low)
  expect game.pump(0, Pump { left: 1, right: 1 }) fails :signals_come_first
  expect game.signal(1, :quiet)
  expect game.view(1).signals == [:low, :quiet, :high]
}

test "nothing moves until the last pump, and then each stroke goes to its own jack" {
  var game = game_at([10, 10, 10, 10, 10, 10])
  game.signal_all()
  expect game.pump(2, Pump { left: 5, right: 6 }) is none
  expect game.pump(2, Pump { left: 0, right: 0 }) fails :already_pumped
  expect game.pump(0, Pump { left: 1, right: 2 }) is none
  expect game.heights() == [10, 10, 10, 10, 10, 10]
  expect game.view(1).has_pumped == [true, false, true]

  expect game.pump(1, Pump { left: 3, right: 4 }) is some(Report { round: 1, outcome: none, .. })
  expect game.heights() == [11, 12, 13, 14, 15, 16]
  view = game.view(0)
  expect view.round == 2 and view.signals == [none, none, none] and not view.has_pumped.has(true)
}

test "the round that levels the floor says so" {
  var game = game_at([0, 2, 6, 6, 6, 6])
  game.signal_all()
  for seat in 1..3 { _ = game.pump(seat, Pump { left: 0, right: 0 }) }
  expect game.pump(0, Pump { left: 6, right: 4 })?.outcome == :level
}

// Plays a round in which everybody signals who hasn't yet.
fn Game.play(edit self, strokes: [Stroke]) -> Report {
  for seat in 0..@seats() {
    if @signals[seat] is none { _ = @signal(seat, :quiet) }
  }

  for seat in 0..@seats() {
    ending = @pump(seat, Pump { left: strokes[2 * seat], right: strokes[2 * seat + 1] })
    if ending is some(report) { return report }
  }

  panic("the round didn't end")
}

fn Game.rest(edit self) -> Report { @play(List.filled(2 * @seats(), Stroke(0))) }

// Wall 1-2.
fn Game.first_wall(self) -> Wall { @view(0).corner.middle_wall }

test "a round is judged before the storm weakens the walls, and the next by what it left" {
  var game = game_at([10, 0, 2, 4, 6, 8], limit: 10, weather: :storm)
  expect game.rest().sounds[0] == :creak
  expect game.first_wall() == Wall { limit: 9 }

  (gap, sound) = each((6, Sound.silence), (7, Sound.creak), (9, Sound.creak), (10, Sound.crack))
  expect game.play([0, Stroke(10 - gap), 0, 0, 0, 0]).sounds[0] == sound
}

// Walls 2-3 and 6-1 take the whole lean, which is just too much to be level.
fn stepped_game(weather: Weather?) -> Game { game_at([0, 0, 4, 4, 4, 4], limit: 11, weather) }

// A gale cracks those two in rounds 5 and 6. So round 7 passes the lean to walls 3-4 and 5-6.
fn Game.hold_out(edit self) -> Report {
  if @round == 7 { @play([4, 4, 0, 4, 4, 0]) } else { @rest() }
}

test "limits fall by the weather's loss, to 0 and no further" {
  (weather, expected) = each(
    (some(Weather.gale), [11, 9, 7, 5, 3, 1, 0, 0]),
    (some(Weather.storm), [11, 10, 9, 8, 7, 6, 5, 4]),
    (none, [11, 11, 11, 11, 11, 11, 11, 11]),
  )
  var game = stepped_game(weather)
  for limit in expected {
    expect game.first_wall().limit == limit
    if game.round < 8 { expect game.hold_out().outcome is none }
  }
}

test "at a limit of 0 any gap cracks a wall, and a third crack loses even a level floor" {
  var game = game_at([4, 0, 0, 0, 0, 0], limit: 0, weather: :gale)
  for _ in 0..2 { expect game.rest().outcome is none }

  report = game.play([0, 3, 4, 4, 4, 4])
  expect game.heights() == [4, 3, 4, 4, 4, 4]
  expect report.sounds == [:crack, :crack, :silence, :silence, :silence, :silence]
  expect report.outcome == :collapsed
}

fn wall(from: Int, to: Int) -> WallName { WallName { from, to } }

test "a propped wall keeps its crack, is judged by 4 mm more, and goes on weakening" {
  var game = game_at([6, 12, 0, 0, 0, 0], limit: 11, weather: :storm)
  _ = game.rest()
  before = game.view(0).corner
  expect before.right_wall == Wall { limit: 10, cracks: 1 }

  _ = game.signal(0, :quiet)
  expect game.prop(1, wall(2, 3)) == Propping { wall: 1, props_left: 2 }
  expect game.view(0).corner
    == Corner { ..before, right_wall: Wall { limit: 14, cracks: 1, is_propped: true } }
  expect game.view(0).signals == [:quiet, none, none]

  (gap, sound) = each((9, Sound.silence), (10, Sound.creak), (14, Sound.creak), (15, Sound.crack))
  expect game.play([0, Stroke(gap - 9), 3, 0, 0, 0]).sounds[1] == sound
  expect game.view(0).corner.right_wall.limit == 13
  expect game.prop(0, wall(2, 3)) fails :already_propped
}

test "a prop on a wall that's worn to 0 lasts two rounds of a gale" {
  var game = stepped_game(:gale)
  for _ in 0..6 { _ = game.hold_out() }

  _ = game.prop(0, wall(1, 2))
  for limit in [4, 2, 0] {
    expect game.first_wall().limit == limit
    if game.round < 9 { expect game.hold_out().outcome is none }
  }
}

test "a player may prop just the three walls that touch their jacks" {
  seats = each(3..=6)
  last = 2 * seats
  for seat in 0..seats {
    var propped = List<Int>()
    for from in -1..=last + 2 {
      for to in -1..=last + 2 {
        var game = game_at(List.filled(last, 0), weather: :storm)
        _ = game.prop(seat, wall(from, to)) catch :not_own_wall { continue }
        expect to == from % last + 1 and game.building.is_propped(from - 1)
        propped.push(from)
      }
    }

    expect propped == [if seat == 0 { last } else { 2 * seat }, 2 * seat + 1, 2 * seat + 2].sorted()
  }
}

test "a prop is refused for the first reason that applies" {
  var plain = stepped_game(none), game = stepped_game(:storm)
  _ = plain.signal(0, :quiet)
  expect plain.prop(0, none) fails :no_weather

  for name in [wall(6, 1), wall(1, 2), wall(2, 3)] { _ = game.prop(0, name) }
  _ = game.signal(0, :quiet)
  expect game.prop(0, none) fails :has_signaled
  expect game.prop(1, wall(1, 2)) fails :not_own_wall
  expect game.prop(1, wall(2, 3)) fails :already_propped
  expect game.prop(1, wall(3, 4)) fails :none_left
}
