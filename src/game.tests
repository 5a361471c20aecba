import ./hotel { Support, Wall }

fn game_at(heights: [Int]) -> Game {
  supports = heights.map(height => Support { height, share: 100, bearing: 200 })
  Game(Hotel(supports, heights.map(_ => Wall { limit: 9 })))
}

fn Game.heights(self) -> List<Int> {
  corners = List.filled_by(@signals.size, seat => @view(seat).corner)
  corners.flat_map(corner => [corner.left.height, corner.right.height])
}

fn Game.signal_all(edit self) {
  for seat in 0..@signals.size { _ = @signal(seat, :quiet) }
}

test "each player signals once, before anybody pumps" {
  var game = game_at([0, 2, 4, 6, 4, 2])
  expect not game.signal(2, :high)
  expect game.signal(2, :low) fails :already_signaled
  expect not game.signal(0, :low)
  expect game.pump(0, Pump { left: 1, right: 1 }) fails :signals_come_first
  expect game.signal(1, :quiet)
  expect game.view(1).signals == [:low, :quiet, :high]
}

test "nothing moves until the last pump, and then each stroke goes to its own jack" {
  var game = game_at([10, 10, 10, 10, 10, 10])
  game.signal_all()
  expect game.pump(2, Pump { left: 5, right: 6 }) is none
  expect game.pump(2, Pump { left: 0, right: 0 }) fails :already_pumped
  expect game.pump(0, Pump { left: 1, right: 2 }) is none
  expect game.heights() == [10, 10, 10, 10, 10, 10]
  expect game.view(1).has_pumped == [true, false, true]

  expect game.pump(1, Pump { left: 3, right: 4 }) is some(Report { round: 1, outcome: none, .. })
  expect game.heights() == [11, 12, 13, 14, 15, 16]
  view = game.view(0)
  expect view.round == 2 and view.signals == [none, none, none] and not view.has_pumped.has(true)
}

test "the round that levels the floor says so" {
  var game = game_at([0, 2, 6, 6, 6, 6])
  game.signal_all()
  for seat in 1..3 { _ = game.pump(seat, Pump { left: 0, right: 0 }) }
  expect game.pump(0, Pump { left: 6, right: 4 })?.outcome == :level
}
