// Why no job in weather goes past round 40, though nothing counts the rounds to stop it.
//
// 1. No wall is dealt a limit over 12 mm, and weather takes at least 1 mm a round. So only a prop
//    can keep a limit above the *ceiling*, which is 12 mm in round 1 and 0 from round 13.
// 2. The walls' *reserve* is the cracks that they can still survive, and each millimeter of limit
//    above the ceiling. A player brings 8: two cracks on each of two walls, and a prop's 4 mm.
// 3. From round 13, each round that doesn't end the job uses up 2. A ring that isn't level has at
//    least two sloping walls, and each either cracks or loses a millimeter that its prop gave it.
// 4. Six players bring 48, which lasts 24 such rounds. So no job goes past round 13 + 24 = 37,
//    which is within the 40 that we promise.
//
// Only claims and proofs use this file.
part of hotel

// deal.leaning_hotel claims that it keeps to this.
pub const max_dealt_limit = 12
const first_worn_round = max_dealt_limit + 1

spec fn ceiling_in(round: Int) -> Int { max(first_worn_round - round, 0) }

pub spec fn Hotel.reserve(self, ceiling: Int) -> Int { @walls.sum(wall => wall.reserve(ceiling)) }

spec fn Wall.reserve(self, ceiling: Int) -> Int { 2 - @cracks + max(@limit - ceiling, 0) }

// The hotel stands, and what's in its walls, in the stock and used up is no more than the players
// brought. This holds of a job in weather from its start until it ends.
pub spec fn Hotel.is_wearing_out(self, round: Int, props_left: Size, players: Size) -> Bool {
  // That's step 4, since a hotel that stands has no less than 0 in reserve.
  claim if result { round <= first_worn_round + 4 * players }

  used_up = 2 * max(round - first_worn_round, 0)
  @reserve(ceiling_in(round)) + 4 * props_left + used_up <= 8 * players and not @has_fallen()
}

// A prop adds no more to the reserve than the 4 that it counted for in the stock.
pub proof fn prop_adds_four(before: Hotel, after: Hotel, wall: Int, round: Int) {
  require after.gained_prop(before, wall)
  claim after.reserve(ceiling_in(round)) <= before.reserve(ceiling_in(round)) + 4
}

// A round in weather never adds to the reserve, and step 3 says when it takes 2.
pub proof fn weather_wears(before: Hotel, after: Hotel, loss: Int, round: Int) {
  require loss >= 1 and after.was_judged_once(before, loss)

  spec used_up = if round >= first_worn_round and not after.is_level() { 2 } else { 0 }
  claim after.reserve(ceiling_in(round + 1)) + used_up <= before.reserve(ceiling_in(round))

  each_slope_wears(before, after, loss, round, after.walls.size)
  slopes_come_in_pairs(after, after.walls.size - 1)
}

// How many of the first walls have one end higher than the other.
spec fn Hotel.slopes(self, count: Int) -> Int { range_list(0, count).count(wall => @gap(wall) > 0) }

// A sloping wall either cracks, or has some limit left for the weather to take.
proof fn each_slope_wears(before: Hotel, after: Hotel, loss: Int, round: Int, count: Int) {
  require loss >= 1 and after.was_judged_once(before, loss)
  require 0 <= count <= after.walls.size
  claim after.walls[..count].sum(wall => wall.reserve(ceiling_in(round + 1)))
      + (if round >= first_worn_round { after.slopes(count) } else { 0 })
    <= before.walls[..count].sum(wall => wall.reserve(ceiling_in(round)))

  if count > 0 { each_slope_wears(before, after, loss, round, count - 1) }
}

// A run of walls with no slope is flat, and one with a single slope can't close the ring.
proof fn slopes_come_in_pairs(hotel: Hotel, count: Int) {
  require 0 <= count < hotel.supports.size
  claim if hotel.slopes(count) == 0 {
    every at in 0..=count { hotel.supports[at].height == hotel.supports[0].height }
  }

  claim if hotel.slopes(count) == 1 { hotel.supports[count].height != hotel.supports[0].height }

  if count > 0 { slopes_come_in_pairs(hotel, count - 1) }
}
