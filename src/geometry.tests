fn disc(x: Coordinate, y: Coordinate, diameter: Length) -> Disc { Disc { x, y, diameter } }

test "discs may touch, but not come a millimeter closer" {
  expect not disc(200, 200, 300).overlaps(disc(500, 200, 300))
  expect disc(200, 200, 300).overlaps(disc(499, 200, 300))
  expect not disc(200, 200, 400).overlaps(disc(500, 600, 600))
  expect disc(200, 200, 400).overlaps(disc(500, 599, 600))
}

test "half a millimeter of radius counts" {
  expect disc(200, 200, 301).overlaps(disc(500, 200, 300))
  expect not Floor.round(1000).holds(disc(150, 500, 301))
}

test "a disc overlaps one that's wholly inside it" {
  expect disc(500, 500, 900).overlaps(disc(each(500, 600), 500, 100))
}

test "a disc may touch each wall of a rectangular floor, but not cross it" {
  floor = Floor.rectangular(Rectangle { width: 900, depth: 600 })
  expect floor.holds(disc(each(150, 750), each(150, 450), 300))
  expect not floor.holds(disc(each(149, 751), 300, 300))
  expect not floor.holds(disc(400, each(149, 451), 300))
}

test "a round floor has no corners" {
  floor = Floor.round(1000)
  expect floor.holds(disc(150, 500, 300)) and floor.holds(disc(710, 780, 300))
  expect not floor.holds(disc(150, 150, 300)) and not floor.holds(disc(710, 781, 300))
  expect floor.has(Point { x: 500, y: 0 }) and not floor.has(Point { x: 0, y: 0 })
}

test "a round floor holds a disc of its own size, and no larger" {
  expect Floor.round(400).holds(disc(200, 200, 400))
  expect not Floor.round(400).holds(disc(200, 200, 401))
}

test "a point that's far away is on no floor" {
  point = Point { x: each(Int.min_value(), -1, Int.max_value()), y: 50 }
  expect not Floor.round(5000).has(point) and Disc.at(point, 300) is none
}

test "the largest floor includes its far walls" {
  floor = Floor.rectangular(Rectangle { width: 5000, depth: 5000 })
  expect floor.has(Point { x: each(0, 5000), y: each(0, 5000) })
}

// Their claims allow a cautious answer, which would only make the search for a place slow.
test "the tests for a whole square of centers are exact" {
  obstacle = disc(300, 250, 131)
  for left in 160..440 by 7 {
    for front in 110..390 by 7 {
      centers = Square { left, front, right: left + 5, back: front + 5 }
      blocked = List.filled_by(36, i => obstacle.overlaps(disc(left + i % 6, front + i / 6, 100)))
      expect obstacle.blocks_all(centers, 100) == not blocked.has(false)
      expect obstacle.blocks_any(centers, 100) == blocked.has(true)
    }
  }
}
