type Height = Int where 0 <= it <= 40

fn hotel_at(heights: [Int]) -> Hotel {
  Hotel(heights.map(height => Support { height, share: 100 }))
}

fn Hotel.loads(self) -> List<Int> { List.filled_by(@supports.size, at => @load(at)) }

test "a raised support takes weight from its two neighbors" {
  expect hotel_at([7, 7, 7, 7, 7, 7]).loads() == [100, 100, 100, 100, 100, 100]
  expect hotel_at([7, 7, 9, 7, 7, 7]).loads() == [100, 92, 116, 92, 100, 100]
  expect hotel_at([8, 7, 7, 7, 7, 7]).loads() == [108, 96, 100, 100, 100, 96]
}

test "a support far below its neighbors can't give more than it has" {
  expect hotel_at([90, 0, 90, 90, 90, 90]).loads() == [145, 10, 145, 100, 100, 100]
}

test "the loads add up to the weight" (ground: [(Height, Share); 8]) {
  hotel = Hotel(ground.map(((height, share)) => Support { height, share }))
  expect hotel.loads().sum() == ground.sum(((_, share)) => share)
}
