// The building. Its supports stand in a ring, and wall i runs from support i to the next one.
// Heights are in millimeters, and loads in tonnes.

const stiffness = 4   // The tonnes that a wall moves to its higher end, for each millimeter.
const max_shift = 45  // The most that one wall moves. Two of them can't take more than a share.

pub type Share = Int where 90 <= it <= 110

pub data Support {
  height: Int,
  share: Share,  // what it carries when the floor is flat
}

// The fields are private, so that the rest of the program has to read them through the gauges.
pub type Hotel { supports: List<Support>, pub readonly weight: Int }
  claim @supports.size >= 2
  claim @weight == @supports.sum(support => support.share)

pub fn Hotel.new(take supports: List<Support>) -> Hotel {
  require supports.size >= 2

  Hotel { weight: supports.sum(support => support.share), supports }
}

fn Hotel.next(self, at: Int) -> Int {
  if at + 1 == @supports.size { 0 } else { at + 1 }
}

fn Hotel.previous(self, at: Int) -> Int {
  if at == 0 { @supports.size - 1 } else { at - 1 }
}

// The weight that a support takes from a neighbor. It's negative if the neighbor is higher.
fn weight_taken(own: Support, neighbor: Support) -> Int {
  (stiffness * (own.height - neighbor.height)).clamp(-max_shift, max_shift)
}

fn Hotel.load(self, at: Int) -> Int {
  require 0 <= at < @supports.size
  claim result >= 0
  claim result == @exact_load(at)

  own = @supports[at]
  own.share + weight_taken(own, @supports[@next(at)]) + weight_taken(own, @supports[@previous(at)])
}

// The weight that crosses a wall, toward the support that it starts at.
spec fn Hotel.shift(self, wall: Int) -> Int {
  if not 0 <= wall < @supports.size { return 0 }
  far_end = if wall + 1 == @supports.size { 0 } else { wall + 1 }
  max(-max_shift, min(max_shift, stiffness * (@supports[wall].height - @supports[far_end].height)))
}

spec fn Hotel.exact_load(self, at: Int) -> Int {
  if not 0 <= at < @supports.size { return 0 }
  @supports[at].share + @shift(at) - @shift(if at == 0 { @supports.size - 1 } else { at - 1 })
}

// However the hotel leans, the loads add up to its weight.
pub proof fn loads_add_up(hotel: Hotel) {
  claim range_list(0, hotel.supports.size).sum(at => hotel.exact_load(at)) == hotel.weight

  inner_shifts_cancel(hotel, hotel.supports.size)
}

// A run of supports carries its shares, and whatever crosses the walls at its two ends.
proof fn inner_shifts_cancel(hotel: Hotel, count: Int) {
  require 1 <= count <= hotel.supports.size
  claim range_list(0, count).sum(at => hotel.exact_load(at))
    == hotel.supports[..count].sum(support => support.share)
      + hotel.shift(count - 1)
      - hotel.shift(hotel.supports.size - 1)

  if count > 1 { inner_shifts_cancel(hotel, count - 1) }
}
