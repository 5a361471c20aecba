type Height = Int where 0 <= it <= 40

fn hotel_at(heights: [Int]) -> Hotel {
  Hotel(
    heights.map(height => Support { height, share: 100, bearing: 200 }),
    heights.map(_ => Wall { limit: 9 }),
  )
}

fn Hotel.loads(self) -> List<Int> { List.filled_by(@supports.size, at => @load(at)) }

test "a raised support takes weight from its two neighbors" {
  expect hotel_at([7, 7, 7, 7, 7, 7]).loads() == [100, 100, 100, 100, 100, 100]
  expect hotel_at([7, 7, 9, 7, 7, 7]).loads() == [100, 92, 116, 92, 100, 100]
  expect hotel_at([8, 7, 7, 7, 7, 7]).loads() == [108, 96, 100, 100, 100, 96]
}

test "a support far below its neighbors can't give more than it has" {
  expect hotel_at([90, 0, 90, 90, 90, 90]).loads() == [145, 10, 145, 100, 100, 100]
}

test "the loads add up to the weight" (ground: [(Height, Share); 8], rounds: List<[Stroke; 8]>) {
  supports = ground.map(((height, share)) => Support { height, share, bearing: 100 })
  var hotel = Hotel(supports, List.filled(8, Wall { limit: 9 }))
  weight = ground.sum(((_, share)) => share)
  expect hotel.loads().sum() == weight
  for strokes in rounds {
    _ = hotel.jack(strokes)
    expect hotel.loads().sum() == weight
  }
}

test "a wall is silent, creaks or cracks by how far its supports differ" {
  (gap, sound) = each((6, Sound.silence), (7, Sound.creak), (9, Sound.creak), (10, Sound.crack))
  var hotel = hotel_at([gap, 0, 0, 0])
  expect hotel.jack([0, 0, 0, 0]) == [sound, :silence, :silence, sound]
}

test "walls are judged only after all the strokes" {
  var hotel = hotel_at([9, 0, 0, 9])  // Taken first, either high stroke would crack a wall.
  expect not hotel.jack([9, 9, 9, 9]).has(:crack)
}

test "a wall gives way at its third crack" {
  var hotel = hotel_at([10, 0, 0, 5])
  for _ in 0..3 {
    expect hotel.outcome() is none
    expect hotel.jack([0, 0, 0, 0]) == [:crack, :silence, :silence, :silence]
  }

  expect hotel.outcome() == :collapsed
}

test "the whole floor has to be level, and not just each wall" {
  expect hotel_at([0, 2, 4, 2]).outcome() is none
  expect hotel_at([0, 2, 3, 2]).outcome() == :level
}

test "ground settles by how far it's overloaded" {
  (bearing, settled) = each((100, 0), (99, 1), (80, 1), (79, 2), (59, 3))
  var hotel = hotel_at([20, 20, 20, 20])
  hotel.supports[1].bearing = bearing
  _ = hotel.jack([0, 5, 0, 0])
  expect hotel.supports.map(support => support.height) == [20, 25 - settled, 20, 20]
}

test "settling alone can crack a wall" {
  var hotel = hotel_at([20, 11, 11, 11])
  hotel.supports[1].bearing = 60
  expect hotel.jack([0, 0, 0, 0]) == [:crack, :silence, :silence, :creak]
}

test "soft ground packs until it bears its share" {
  var hotel = hotel_at([20, 20, 20, 20])
  hotel.supports[1].bearing = 70
  for _ in 0..20 {
    _ = hotel.jack([0, Stroke(20 - hotel.supports[1].height), 0, 0])
  }

  expect hotel.supports[1].height == 20 and hotel.supports[1].settled == 0
}

test "a corner shows its own two supports and the walls that touch them" {
  var hotel = hotel_at([10, 12, 20, 21, 18, 15])
  for at, edit wall in hotel.walls { wall.limit = 10 + at }
  expect hotel.corner(0) == Corner {
    left: Gauge { height: 10, load: 72, settled: 0 },
    right: Gauge { height: 12, load: 76, settled: 0 },
    left_wall: Wall { limit: 15 },
    middle_wall: Wall { limit: 10 },
    right_wall: Wall { limit: 11 },
  }

  expect hotel.corner(2).left.height == 18 and hotel.corner(2).left_wall.limit == 13
}
