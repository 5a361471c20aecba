import random
import ./deal { CornerCount }

type Height = Int where 0 <= it <= 40

fn hotel_at(heights: [Int]) -> Hotel {
  Hotel(
    heights.map(height => Support { height, share: 100, bearing: 200 }),
    heights.map(_ => Wall { limit: 9 }),
  )
}

fn Hotel.loads(self) -> List<Int> { List.filled_by(@supports.size, at => @load(at)) }

test "a raised support takes weight from its two neighbors" {
  expect hotel_at([7, 7, 7, 7, 7, 7]).loads() == [100, 100, 100, 100, 100, 100]
  expect hotel_at([7, 7, 9, 7, 7, 7]).loads() == [100, 92, 116, 92, 100, 100]
  expect hotel_at([8, 7, 7, 7, 7, 7]).loads() == [108, 96, 100, 100, 100, 96]
}

test "a support far below its neighbors can't give more than it has" {
  expect hotel_at([90, 0, 90, 90, 90, 90]).loads() == [145, 10, 145, 100, 100, 100]
}

test "the loads add up to the weight" (ground: [(Height, Share); 8], rounds: List<[Stroke; 8]>) {
  supports = ground.map(((height, share)) => Support { height, share, bearing: 100 })
  var hotel = Hotel(supports, List.filled(8, Wall { limit: 9 }))
  weight = ground.sum(((_, share)) => share)
  expect hotel.loads().sum() == weight
  for strokes in rounds {
    _ = hotel.jack(strokes)
    expect hotel.loads().sum() == weight
  }
}

test "a wall is silent, creaks or cracks by how far its supports differ" {
  (gap, sound) = each((6, Sound.silence), (7, Sound.creak), (9, Sound.creak), (10, Sound.crack))
  var hotel = hotel_at([gap, 0, 0, 0])
  expect hotel.jack([0, 0, 0, 0]) == [sound, :silence, :silence, sound]
}

test "walls are judged only after all the strokes" {
  var hotel = hotel_at([9, 0, 0, 9])  // Taken first, either high stroke would crack a wall.
  expect not hotel.jack([9, 9, 9, 9]).has(:crack)
}

test "a wall gives way at its third crack" {
  var hotel = hotel_at([10, 0, 0, 5])
  for _ in 0..3 {
    expect hotel.outcome() is none
    expect hotel.jack([0, 0, 0, 0]) == [:crack, :silence, :silence, :silence]
  }

  expect hotel.outcome() == :collapsed
}

test "the whole floor has to be level, and not just each wall" {
  expect hotel_at([0, 2, 4, 2]).outcome() is none
  expect hotel_at([0, 2, 3, 2]).outcome() == :level
}

test "ground settles by how far it's overloaded" {
  (bearing, settled) = each((100, 0), (99, 1), (80, 1), (79, 2), (59, 3))
  var hotel = hotel_at([20, 20, 20, 20])
  hotel.supports[1].bearing = bearing
  _ = hotel.jack([0, 5, 0, 0])
  expect hotel.supports.map(support => support.height) == [20, 25 - settled, 20, 20]
}

test "settling alone can crack a wall" {
  var hotel = hotel_at([20, 11, 11, 11])
  hotel.supports[1].bearing = 60
  expect hotel.jack([0, 0, 0, 0]) == [:crack, :silence, :silence, :creak]
}

test "soft ground packs until it bears its share" {
  var hotel = hotel_at([20, 20, 20, 20])
  hotel.supports[1].bearing = 70
  for _ in 0..20 {
    _ = hotel.jack([0, Stroke(20 - hotel.supports[1].height), 0, 0])
  }

  expect hotel.supports[1].height == 20 and hotel.supports[1].settled == 0
}

test "a corner shows its own two supports and the walls that touch them" {
  var hotel = hotel_at([10, 12, 20, 21, 18, 15])
  for at, edit wall in hotel.walls { wall.limit = 10 + at }
  expect hotel.corner(0) == Corner {
    left: Gauge { height: 10, load: 72, settled: 0 },
    right: Gauge { height: 12, load: 76, settled: 0 },
    left_wall: Wall { limit: 15 },
    middle_wall: Wall { limit: 10 },
    right_wall: Wall { limit: 11 },
  }

  expect hotel.corner(2).left.height == 18 and hotel.corner(2).left_wall.limit == 13
}

// The next tests are about deal.stet. They're here because they read what no gauge shows.
fn dealt_hotels(corners: CornerCount) -> List<Hotel> {
  var rng = random.new(1)
  List.filled_by(1000, _ => deal.leaning_hotel(corners, edit rng))
}

fn values_in(numbers: [Int]) -> List<Int> { Set.of(numbers).keys().sorted() }

fn span(low: Int, high: Int) -> List<Int> { List.filled_by(high - low + 1, i => low + i) }

test "deals use every share, limit and soft bearing in NOTES.md, and no others" {
  hotels = dealt_hotels(CornerCount(each(3..=6)))
  supports = hotels.flat_map(hotel => hotel.supports)
  expect values_in(supports.map(support => support.share)) == span(94, 106)
  expect values_in(supports.map(support => support.bearing)) == span(70, 95) + [200]
  expect values_in(hotels.flat_map(hotel => hotel.walls.map(wall => wall.limit))) == span(10, 12)
}

test "the lowest support is on soft ground, and so are about a quarter of the others" {
  corners = CornerCount(each(3..=6))
  var soft_others = 0
  for hotel in dealt_hotels(corners) {
    expect (hotel.supports.min_by(support => support.height)?.bearing else 200) <= 95
    soft_others += hotel.supports.count(support => support.bearing <= 95) - 1
  }

  expect 220 <= soft_others / (2 * corners - 1) <= 280
}

test "neither a seat nor a height says where the hotel is lowest" {
  corners = CornerCount(each(3..=6))
  hotels = dealt_hotels(corners)
  lowest = hotels.filter_map(hotel => hotel.supports.find_min_by(support => support.height))
  for at in 0..2 * corners { expect lowest.count(each => each == at) >= 300 / corners }

  // The floors are spread far more widely than any hotel leans.
  floors = hotels.filter_map(hotel => hotel.supports.map(support => support.height).min())
  expect values_in(floors).size >= 400
}
