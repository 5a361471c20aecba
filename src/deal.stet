// Makes a leaning hotel for a new game.
import random
import ./hotel { Hotel, Share, Support, Wall }

const firm_bearing = 200  // No support ever carries more, so only soft ground settles.

pub type CornerCount = Int where 3 <= it <= 6

// The floor rises both ways around the ring from its lowest support. That one stands on soft
// ground, and so do about a quarter of the others.
pub fn leaning_hotel(corners: CornerCount, edit rng: random.Rng) -> Hotel {
  claim result.size() == 2 * corners
  claim result.is_intact() and not result.is_level() and result.props_in_use() == 0

  // No limit is over the one that wear.stet starts from, so each wall has just its two cracks.
  claim result.reserve(hotel.max_dealt_limit) == 4 * corners

  size = 2 * corners
  lowest = rng.below(size)
  slope = rng.between(5, 7)

  // This varies widely, so that a height alone doesn't tell a player whether they're high or low.
  base = rng.between(200, 800)

  var supports = List<Support>(), walls = List<Wall>()
  for at in 0..size {
    invariant every wall in walls {
      wall.cracks == 0 and 10 <= wall.limit <= 12 and not wall.is_propped
    }

    invariant every i in 0..at {
      0 <= supports[i].height - base - rise(i, lowest, size, slope) <= 3
    }

    is_soft = at == lowest or rng.chance(0.25)
    supports.push(Support {
      height: base + rise(at, lowest, size, slope) + rng.between(0, 3),
      share: Share(rng.between(94, 106)),
      bearing: if is_soft { rng.between(70, 95) } else { firm_bearing },
    })

    walls.push(Wall { limit: rng.between(10, 12) })
  }

  spec opposite = if lowest < corners { lowest + corners } else { lowest - corners }
  prove supports[opposite].height > supports[lowest].height + 3
  Hotel(supports, walls)
}

// How far a support stands above the lowest, going the shorter way around the ring.
fn rise(at: Int, lowest: Int, size: Int, slope: Int) -> Int {
  steps = (at - lowest).abs()
  slope * min(steps, size - steps)
}

test "a new hotel is neither won nor lost" (corners: CornerCount, seed: Int) {
  var rng = random.new(seed)
  expect leaning_hotel(corners, edit rng).outcome() is none
}
