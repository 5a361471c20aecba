// The building. Its supports stand in a ring, and wall i runs from support i to the next one.
// Heights are in millimeters, and loads in tonnes.
part wear

pub const stiffness = 4  // The tonnes that a wall moves to its higher end, for each millimeter.
const max_shift = 45     // The most that one wall moves. Two of them can't take more than a share.

// Ground sinks a millimeter for each such overload, or part of one.
const tonnes_per_settlement = 20
const packing = 2  // Ground bears this many more tonnes for each millimeter that it has sunk.

pub const max_stroke = 9
pub const level_tolerance = 3  // The floor is level when no two supports differ by more.
pub const fatal_cracks = 3     // A wall gives way at this many.
pub const prop_strength = 4    // What a prop adds to a wall's limit.

pub type Stroke = Int where 0 <= it <= max_stroke
pub type Share = Int where 90 <= it <= 110

pub data Support {
  height: Int,
  share: Share,       // what it carries when the floor is flat
  bearing: Int,       // the most that the ground under it can carry without settling
  settled: Size = 0,  // how far it sank in the last round
}

pub data Wall {
  limit: Size,  // the greatest difference between its supports that it can stand
  cracks: Size = 0,
  is_propped: Bool = false,
}

pub type Sound = silence | creak | crack
pub type Outcome = level | collapsed

pub data Gauge { height: Int, load: Int, settled: Size }

// All that one player can see of the hotel: two supports, and the three walls that touch them.
pub data Corner { left: Gauge, right: Gauge, left_wall: Wall, middle_wall: Wall, right_wall: Wall }

// The fields are private, so that the rest of the program has to read them through the gauges.
pub type Hotel { supports: List<Support>, walls: List<Wall>, pub readonly weight: Int }
  claim @supports.size >= 2 and @walls.size == @supports.size
  claim @weight == @supports.sum(support => support.share)

pub fn Hotel.new(take supports: List<Support>, take walls: List<Wall>) -> Hotel {
  require supports.size >= 2 and walls.size == supports.size

  Hotel { weight: supports.sum(support => support.share), supports, walls }
}

// The number of supports.
pub fn Hotel.size(self) -> Size { @supports.size }

// How often each wall has cracked, which is no secret, since everybody hears it.
pub fn Hotel.cracks(self) -> List<Size> {
  claim result.size == @walls.size and every at, wall in @walls { result[at] == wall.cracks }

  @walls.map(wall => wall.cracks)
}

// Which walls are propped is no secret either.
pub fn Hotel.is_propped(self, wall: Int) -> Bool {
  claim result == @walls[wall].is_propped

  @walls[wall].is_propped
}

pub fn Hotel.props_in_use(self) -> Size {
  claim result == @walls.count(wall => wall.is_propped)

  @walls.count(wall => wall.is_propped)
}

// The player in seat i has supports 2i and 2i + 1.
pub fn Hotel.corner(self, seat: Int) -> Corner {
  require 0 <= seat and 2 * seat + 1 < @supports.size
  claim @is_reading(result.left, 2 * seat) and @is_reading(result.right, 2 * seat + 1)

  // The limits and cracks that it shows are the ones that those walls are judged by.
  claim result.left_wall == @walls[(if seat == 0 { @walls.size } else { 2 * seat }) - 1]
    and result.middle_wall == @walls[2 * seat]
    and result.right_wall == @walls[2 * seat + 1]

  left = 2 * seat
  Corner {
    left: @gauge(left),
    right: @gauge(left + 1),
    left_wall: @walls[@previous(left)],
    middle_wall: @walls[left],
    right_wall: @walls[left + 1],
  }
}

fn Hotel.gauge(self, at: Int) -> Gauge {
  Gauge { height: @supports[at].height, load: @load(at), settled: @supports[at].settled }
}

// Applies a stroke to each support, all together, and returns the sound that each wall then makes.
// Meanwhile the ground settles under the loads that the round began with.
pub fn Hotel.jack(edit self, strokes: [Stroke]) -> List<Sound> {
  require strokes.size == @supports.size
  claim @weight == old @weight and @supports.size == old @supports.size

  // A support moves only by its stroke and by settling, and only overloaded ground settles.
  claim every at in 0..@supports.size {
    @supports[at].height == (old @supports)[at].height + strokes[at] - @supports[at].settled
      and (@supports[at].settled > 0) == ((old self).exact_load(at) > (old @supports)[at].bearing)
  }

  // Ground sinks a millimeter for each 20 t of overload or part of that, and packs as it does.
  claim every at, was in old @supports {
    overload = max((old self).exact_load(at) - was.bearing, 0)
    20 * @supports[at].settled - 20 < overload <= 20 * @supports[at].settled
      and @supports[at].bearing == was.bearing + 2 * @supports[at].settled
      and @supports[at].share == was.share
  }

  // A wall cracks, once, exactly when its supports end up differing by more than its limit.
  claim result.size == @walls.size
  claim every at in 0..@walls.size {
    (result[at] is :crack) == @is_overstrained(at, old self)
      and @walls[at].cracks == (old @walls)[at].cracks + (if result[at] is :crack { 1 } else { 0 })
      and @walls[at].limit == (old @walls)[at].limit
      and @walls[at].is_propped == (old @walls)[at].is_propped
  }

  claim every at in 0..@walls.size { (result[at] is :creak) == @is_near_limit(at, old self) }

  loads = List.filled_by(@supports.size, at => @load(at))
  for at, edit support in @supports { support.move(strokes[at], loads[at]) }

  sounds = List.filled_by(@walls.size, at => @sound(at))
  for at, edit wall in @walls {
    if sounds[at] is :crack { wall.cracks += 1 }
  }

  sounds
}

// Lowers every wall's limit. That cracks nothing, since only `jack` judges the walls.
pub fn Hotel.weaken(edit self, loss: Size) {
  claim identical(self, Hotel { ..old self, walls: @walls }) and @walls.size == old @walls.size
  claim every at, was in old @walls {
    @walls[at] == Wall { ..was, limit: max(was.limit - loss, 0) }
  }

  for edit wall in @walls { wall.limit = max(wall.limit - loss, 0) }
}

pub fn Hotel.prop(edit self, wall: Int) {
  require 0 <= wall < @walls.size and not @walls[wall].is_propped
  claim @gained_prop(old self, wall)

  @walls[wall].limit += prop_strength
  @walls[wall].is_propped = true
}

// Packing makes soft ground firm in the end, so that no corner is beyond saving.
fn Support.move(edit self, stroke: Stroke, load: Int) {
  @settled = if load > @bearing { (load - @bearing).ceil_div(tonnes_per_settlement) } else { 0 }
  @height += stroke - @settled
  @bearing += packing * @settled
}

// A wall creaks past two thirds of its limit, as a warning.
fn Hotel.sound(self, wall: Int) -> Sound {
  gap = (@supports[wall].height - @supports[@next(wall)].height).abs()
  limit = @walls[wall].limit
  if gap > limit { :crack } else if 3 * gap > 2 * limit { :creak } else { :silence }
}

// Returns none while the job goes on.
pub fn Hotel.outcome(self) -> Outcome? {
  claim (result == :collapsed) == @has_fallen()
  claim (result == :level) == (@is_level() and not @has_fallen())

  if @walls.any(wall => wall.cracks >= fatal_cracks) { return :collapsed }
  is_level = @supports.all(a => @supports.all(b => a.height - b.height <= level_tolerance))
  if is_level { :level } else { none }
}

fn Hotel.next(self, at: Int) -> Int {
  if at + 1 == @supports.size { 0 } else { at + 1 }
}

fn Hotel.previous(self, at: Int) -> Int {
  if at == 0 { @supports.size - 1 } else { at - 1 }
}

// The weight that a support takes from a neighbor. It's negative if the neighbor is higher.
fn weight_taken(own: Support, neighbor: Support) -> Int {
  (stiffness * (own.height - neighbor.height)).clamp(-max_shift, max_shift)
}

fn Hotel.load(self, at: Int) -> Int {
  require 0 <= at < @supports.size
  claim result >= 0
  claim result == @exact_load(at)

  own = @supports[at]
  own.share + weight_taken(own, @supports[@next(at)]) + weight_taken(own, @supports[@previous(at)])
}

// How far a wall's two supports differ.
spec fn Hotel.gap(self, wall: Int) -> Int {
  if not 0 <= wall < @supports.size { return 0 }
  near = @supports[wall].height
  far = @supports[if wall + 1 == @supports.size { 0 } else { wall + 1 }].height
  max(near - far, far - near)
}

// The wall is now past the limit that it had in `before`.
pub spec fn Hotel.is_overstrained(self, wall: Int, before: Hotel) -> Bool {
  0 <= wall < before.walls.size and @gap(wall) > before.walls[wall].limit
}

// The wall is now past two thirds of that limit, but not past the limit.
pub spec fn Hotel.is_near_limit(self, wall: Int, before: Hotel) -> Bool {
  0 <= wall < before.walls.size
    and 3 * @gap(wall) > 2 * before.walls[wall].limit
    and not @is_overstrained(wall, before)
}

// Each wall has one more crack if it's past the limit that it had in `before`. It has kept that
// limit, less any loss.
pub spec fn Hotel.was_judged_once(self, before: Hotel, loss: Int) -> Bool {
  @walls.size == before.walls.size and every at, was in before.walls {
    @walls[at].limit == max(was.limit - loss, 0)
      and @walls[at].cracks == was.cracks + (if @is_overstrained(at, before) { 1 } else { 0 })
      and @walls[at].is_propped == was.is_propped
  }
}

// All that has changed since `before` is that the wall has its one prop, and stands 4 mm more.
pub spec fn Hotel.gained_prop(self, before: Hotel, wall: Int) -> Bool {
  @supports == before.supports
    and @weight == before.weight
    and 0 <= wall < @walls.size
    and every at, was in before.walls {
      now = @walls[at]
      if at == wall {
        not was.is_propped
          and now.is_propped
          and now.limit == was.limit + 4
          and now.cracks == was.cracks
      } else {
        now == was
      }
    }
}

pub spec fn Hotel.has_fallen(self) -> Bool {
  any wall in @walls { wall.cracks >= 3 }
}

// How far a support has been pumped since `before`, whatever the ground then gave back.
pub spec fn Hotel.pumped_since(self, before: Hotel, at: Int) -> Int {
  if not (0 <= at < @supports.size and at < before.supports.size) { return 0 }
  @supports[at].height + @supports[at].settled - before.supports[at].height
}

// No wall has a crack, or is past its limit.
pub spec fn Hotel.is_intact(self) -> Bool {
  every at in 0..@walls.size { @walls[at].cracks == 0 and not @is_overstrained(at, self) }
}

pub spec fn Hotel.is_level(self) -> Bool {
  every a in @supports {
    every b in @supports { a.height <= b.height + 3 }
  }
}

spec fn Hotel.is_reading(self, gauge: Gauge, at: Int) -> Bool {
  0 <= at < @supports.size
    and gauge.height == @supports[at].height
    and gauge.load == @exact_load(at)
    and gauge.settled == @supports[at].settled
}

// The weight that crosses a wall, toward the support that it starts at.
spec fn Hotel.shift(self, wall: Int) -> Int {
  if not 0 <= wall < @supports.size { return 0 }
  far_end = if wall + 1 == @supports.size { 0 } else { wall + 1 }
  max(-max_shift, min(max_shift, stiffness * (@supports[wall].height - @supports[far_end].height)))
}

spec fn Hotel.exact_load(self, at: Int) -> Int {
  if not 0 <= at < @supports.size { return 0 }
  @supports[at].share + @shift(at) - @shift(if at == 0 { @supports.size - 1 } else { at - 1 })
}

// Other supports affect what a player sees only by the load that they put on the player's own.
pub proof fn other_gauges_are_hidden(a: Hotel, b: Hotel, seat: Int) {
  require a.walls == b.walls and 0 <= seat and 2 * seat + 1 < a.supports.size
  require every at in 2 * seat..2 * seat + 2 {
    a.supports[at] == b.supports[at] and a.exact_load(at) == b.exact_load(at)
  }

  claim a.corner(seat) == b.corner(seat)
}

// However the hotel leans, the loads add up to its weight.
pub proof fn loads_add_up(hotel: Hotel) {
  claim range_list(0, hotel.supports.size).sum(at => hotel.exact_load(at)) == hotel.weight

  inner_shifts_cancel(hotel, hotel.supports.size)
}

// A run of supports carries its shares, and whatever crosses the walls at its two ends.
proof fn inner_shifts_cancel(hotel: Hotel, count: Int) {
  require 1 <= count <= hotel.supports.size
  claim range_list(0, count).sum(at => hotel.exact_load(at))
    == hotel.supports[..count].sum(support => support.share)
      + hotel.shift(count - 1)
      - hotel.shift(hotel.supports.size - 1)

  if count > 1 { inner_shifts_cancel(hotel, count - 1) }
}
