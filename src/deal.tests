// Crews of bots play the dealt hotels, to check that the game is fair and worth playing.
import ./game { Game, Pump, Report, Signal, View, Weather }
import ./hotel { Gauge, Outcome, Stroke }

type Style = careful | careless | idle

// A jack's load says roughly how far above it the neighbor's jack stands.
fn neighbor_height(own: Gauge, partner: Gauge) -> Int {
  2 * own.height - partner.height + (100 - own.load) / 4
}

// How far each jack is below the highest one that its player can make out.
fn shortfalls(view: View) -> (Int, Int) {
  (left, right) = (view.corner.left, view.corner.right)
  neighbors = max(neighbor_height(left, right), neighbor_height(right, left))
  top = max(max(left.height, right.height), neighbors - 1)
  (top - left.height, top - right.height)
}

fn choose_signal(view: View) -> Signal {
  if shortfalls(view) == (0, 0) { :even } else { :low }
}

fn careful_pump(view: View) -> Pump {
  (left, right) = (view.corner.left, view.corner.right)

  // Everybody feels even, yet the floor isn't level. So those who carry little come up a hair.
  if view.signals.all(signal => signal == :even) {
    nudge = Stroke(if left.load + right.load < 200 { 1 } else { 0 })
    return Pump { left: nudge, right: nudge }
  }

  (left_short, right_short) = shortfalls(view)
  Pump {
    left: Stroke(min(left_short + left.settled / 2, 5)),
    right: Stroke(min(right_short + right.settled / 2, 5)),
  }
}

// Returns the last round's report, after at most `rounds`. Each bot has only its own view.
fn play(style: Style, corners: CornerCount, weather: Weather?, seed: Int, rounds: Int) -> Report {
  var rng = random.new(seed)
  var job = Game(leaning_hotel(corners, edit rng), weather)
  loop {
    for seat in 0..corners { _ = job.signal(seat, choose_signal(job.view(seat))) }
    for seat in 0..corners {
      pump = match style {
        :careful => careful_pump(job.view(seat))
        :careless => Pump { left: Stroke(rng.below(10)), right: Stroke(rng.below(10)) }
        :idle => Pump { left: 0, right: 0 }
      }

      report = job.pump(seat, pump) else continue
      if report.outcome is not none or report.round == rounds { return report }
    }
  }
}

fn count_games(
  style: Style,
  corners: CornerCount,
  outcome: Outcome?,
  weather: Weather? = none,
) -> Int {
  List
    .filled_by(100, seed => play(style, corners, weather, seed, 40).outcome)
    .count(end => end == outcome)
}

test "a careful crew nearly always wins, from its own gauges and the signals" {
  expect count_games(:careful, CornerCount(each(3..=6)), :level) >= 90
}

test "a crew that pumps at random nearly always loses" {
  expect count_games(:careless, CornerCount(each(3..=6)), :collapsed) >= 95
}

test "a hotel doesn't level itself" {
  expect count_games(:idle, CornerCount(each(3..=6)), :level) == 0
}

test "a careful crew that uses no props can beat a gale, though less often than a storm" {
  corners = CornerCount(each(3..=6))
  expect 0
    < count_games(:careful, corners, :level, :gale)
    < count_games(:careful, corners, :level, :storm)
}

test "in weather, no crew is still at work after 40 rounds" {
  expect count_games(each(Style.all), CornerCount(each(3..=6)), none, each(Weather.all)) == 0
}
