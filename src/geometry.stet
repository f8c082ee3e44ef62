// Shapes on the oven's floor. They're in whole millimeters, so that whether two overlap is exact.

// The longest side of a floor, in millimeters. The stone's memory and time grow with the floor's
// area.
export const max_length = 5000

pub type Coordinate = Int where 0 <= it <= max_length

// The proofs in chamber.stet and stone.stet have bounds that follow from this range.
pub type Length = Int where 100 <= it <= max_length

// A position in millimeters. x runs from the left wall to the right, and y from the door to the
// back.
pub data Point { x: Int, y: Int }

// A circle, by its center and its diameter in millimeters.
pub data Disc { x: Coordinate, y: Coordinate, diameter: Length }

pub data Rectangle { width: Length, depth: Length }

// The points from (left, front) to (right, back), with both included.
pub data Square { left: Coordinate, front: Coordinate, right: Coordinate, back: Coordinate }

// The floor's outline in millimeters. A round one has a diameter, and touches the lines x = 0 and
// y = 0.
pub type Floor = rectangular(Rectangle) | round(Length)

// The centers are at least as far apart as the two radii together.
pub spec fn are_apart(a: Disc, b: Disc) -> Bool {
  4 * squared_length(a.x - b.x, a.y - b.y) >= (a.diameter + b.diameter) * (a.diameter + b.diameter)
}

// No part of the disc is beyond a wall.
pub spec fn is_within(disc: Disc, floor: Floor) -> Bool {
  match floor {
    :rectangular(sides) => 2 * min(disc.x, sides.width - disc.x) >= disc.diameter
      and 2 * min(disc.y, sides.depth - disc.y) >= disc.diameter
    :round(across) => {
      (dx, dy, slack) = (2 * disc.x - across, 2 * disc.y - across, across - disc.diameter)
      slack >= 0 and squared_length(dx, dy) <= slack * slack
    }
  }
}

// The square of twice the distance from the floor's middle to the disc's center.
pub spec fn remoteness(disc: Disc, floor: Floor) -> Int {
  match floor {
    :rectangular(sides) => squared_length(2 * disc.x - sides.width, 2 * disc.y - sides.depth)
    :round(across) => squared_length(2 * disc.x - across, 2 * disc.y - across)
  }
}

pub spec fn Square.has_center_of(self, disc: Disc) -> Bool {
  @left <= disc.x <= @right and @front <= disc.y <= @back
}

// Returns none if the center is outside even the largest floor.
pub fn Disc.at(center: Point, diameter: Length) -> Disc? {
  claim (result is not none) == (0 <= center.x <= max_length and 0 <= center.y <= max_length)
  claim if result is some(disc) {
    disc.x == center.x and disc.y == center.y and disc.diameter == diameter
  }

  Disc { x: try Coordinate.of(center.x), y: try Coordinate.of(center.y), diameter }
}

pub fn Disc.center(self) -> Point { Point { x: @x, y: @y } }

// Discs that only touch don't overlap.
pub fn Disc.overlaps(self, other: Disc) -> Bool {
  claim result == not are_apart(self, other)

  is_shorter(@x - other.x, @y - other.y, @diameter + other.diameter)
}

// Returns whether this overlaps every disc of that diameter whose center is among `centers`.
pub fn Disc.blocks_all(self, centers: Square, diameter: Length) -> Bool {
  claim every disc: Disc {
    if result and disc.diameter == diameter and centers.has_center_of(disc) {
      not are_apart(self, disc)
    }
  }

  farthest_x = max(@x - centers.left, centers.right - @x)
  farthest_y = max(@y - centers.front, centers.back - @y)

  // No center is farther away than the farthest corner.
  prove every disc: Disc {
    if centers.has_center_of(disc) {
      squared_length(@x - disc.x, @y - disc.y) <= squared_length(farthest_x, farthest_y)
    }
  } by {
    // It's no farther along either axis.
    length_grows(@x - disc.x, @y - disc.y, farthest_x, farthest_y)
  }

  is_shorter(farthest_x, farthest_y, @diameter + diameter)
}

// Returns whether this overlaps any disc of that diameter whose center is among `centers`.
pub fn Disc.blocks_any(self, centers: Square, diameter: Length) -> Bool {
  claim every disc: Disc {
    if not result and disc.diameter == diameter and centers.has_center_of(disc) {
      are_apart(self, disc)
    }
  }

  nearest_x = max(max(centers.left - @x, @x - centers.right), 0)
  nearest_y = max(max(centers.front - @y, @y - centers.back), 0)
  prove every disc: Disc {
    if centers.has_center_of(disc) {
      squared_length(nearest_x, nearest_y) <= squared_length(@x - disc.x, @y - disc.y)
    }
  } by {
    length_grows(nearest_x, nearest_y, @x - disc.x, @y - disc.y)
  }

  is_shorter(nearest_x, nearest_y, @diameter + diameter)
}

// Returns the smallest rectangle that holds the floor.
pub fn Floor.bounds(self) -> Rectangle {
  match self {
    :rectangular(rectangle) => rectangle
    :round(diameter) => Rectangle { width: diameter, depth: diameter }
  }
}

// Returns whether the whole disc is on the floor. It may touch a wall.
pub fn Floor.holds(self, disc: Disc) -> Bool {
  claim result == is_within(disc, self)

  @holds_circle(disc.x, disc.y, disc.diameter)
}

pub fn Floor.has(self, point: Point) -> Bool {
  0 <= point.x <= max_length and 0 <= point.y <= max_length and @holds_circle(point.x, point.y, 0)
}

// Returns the square of twice the distance from the floor's middle to a point.
pub fn Floor.from_middle(self, x: Coordinate, y: Coordinate) -> Int {
  square(2 * x - @bounds().width) + square(2 * y - @bounds().depth)
}

// Returns the most that `from_middle` can be for any of `centers`.
pub fn Floor.farthest_in(self, centers: Square) -> Int {
  claim every disc: Disc {
    if centers.has_center_of(disc) { remoteness(disc, self) <= result }
  }

  Rectangle { width, depth } = @bounds()
  farthest_x = max(width - 2 * centers.left, 2 * centers.right - width)
  farthest_y = max(depth - 2 * centers.front, 2 * centers.back - depth)
  prove every disc: Disc {
    if centers.has_center_of(disc) {
      squared_length(2 * disc.x - width, 2 * disc.y - depth)
        <= squared_length(farthest_x, farthest_y)
    }
  } by {
    length_grows(2 * disc.x - width, 2 * disc.y - depth, farthest_x, farthest_y)
  }

  square(farthest_x) + square(farthest_y)
}

// Lengths are doubled here and below, because a radius may end in half a millimeter.
fn Floor.holds_circle(self, x: Coordinate, y: Coordinate, diameter: Coordinate) -> Bool {
  match self {
    :rectangular(sides) => diameter <= 2 * x <= 2 * sides.width - diameter
      and diameter <= 2 * y <= 2 * sides.depth - diameter
    :round(across) => diameter <= across
      and square(2 * x - across) + square(2 * y - across) <= square(across - diameter)
  }
}

// Returns whether the offset (dx, dy) is shorter than the radius of a circle with this diameter.
fn is_shorter(dx: Int, dy: Int, diameter: Int) -> Bool {
  square(2 * dx) + square(2 * dy) < square(diameter)
}

fn square(n: Int) -> Int { n * n }

spec fn squared_length(dx: Int, dy: Int) -> Int { dx * dx + dy * dy }

proof fn length_grows(dx: Int, dy: Int, longer_x: Int, longer_y: Int) {
  claim if dx.abs() <= longer_x.abs() and dy.abs() <= longer_y.abs() {
    squared_length(dx, dy) <= squared_length(longer_x, longer_y)
  }
}

pub proof fn center_is_in_bounds(disc: Disc, floor: Floor) {
  claim if is_within(disc, floor) {
    disc.x < floor.bounds().width and disc.y < floor.bounds().depth
  }

  // A center beyond the bounds, on either axis, would be at least a radius from the middle.
  if floor is :round(across) {
    length_grows(across, 0, 2 * disc.x - across, 2 * disc.y - across)
    length_grows(0, across, 2 * disc.x - across, 2 * disc.y - across)
  }
}
