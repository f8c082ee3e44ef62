// Shapes on the oven's floor. They're in whole millimeters, so that whether two overlap is exact.

// The longest side of a floor. The stone's memory and time grow with the floor's area.
pub const max_length = 5000

pub type Coordinate = Int where 0 <= it <= max_length
pub type Length = Int where 100 <= it <= max_length

// A position in millimeters. x runs from the left wall to the right, and y from the door to the
// back.
pub data Point { x: Int, y: Int }

// A circle, by its center and its diameter in millimeters.
pub data Disc { x: Coordinate, y: Coordinate, diameter: Length }

pub data Rectangle { width: Length, depth: Length }

// The points from (left, front) to (right, back), with both included.
pub data Square { left: Coordinate, front: Coordinate, right: Coordinate, back: Coordinate }

// The floor's outline in millimeters. A round one has a diameter, and touches the lines x = 0 and
// y = 0.
pub type Floor = rectangular(Rectangle) | round(Length)

// The centers are at least as far apart as the two radii together.
pub spec fn are_apart(a: Disc, b: Disc) -> Bool {
  distance_squared = (a.x - b.x) * (a.x - b.x) + (a.y - b.y) * (a.y - b.y)
  4 * distance_squared >= (a.diameter + b.diameter) * (a.diameter + b.diameter)
}

// No part of the disc is beyond a wall.
pub spec fn is_within(disc: Disc, floor: Floor) -> Bool {
  match floor {
    :rectangular(sides) => 2 * min(disc.x, sides.width - disc.x) >= disc.diameter
      and 2 * min(disc.y, sides.depth - disc.y) >= disc.diameter
    :round(across) => {
      (dx, dy, slack) = (2 * disc.x - across, 2 * disc.y - across, across - disc.diameter)
      slack >= 0 and dx * dx + dy * dy <= slack * slack
    }
  }
}

// Returns none if the center is outside even the largest floor.
pub fn Disc.at(center: Point, diameter: Length) -> Disc? {
  Disc { x: try Coordinate.of(center.x), y: try Coordinate.of(center.y), diameter }
}

pub fn Disc.center(self) -> Point { Point { x: @x, y: @y } }

// Discs that only touch don't overlap.
pub fn Disc.overlaps(self, other: Disc) -> Bool {
  claim result == not are_apart(self, other)

  is_shorter(@x - other.x, @y - other.y, @diameter + other.diameter)
}

// Returns whether this overlaps every disc of that diameter whose center is among `centers`.
pub fn Disc.blocks_all(self, centers: Square, diameter: Length) -> Bool {
  farthest_x = max(@x - centers.left, centers.right - @x)
  farthest_y = max(@y - centers.front, centers.back - @y)
  is_shorter(farthest_x, farthest_y, @diameter + diameter)
}

// Returns whether this overlaps any disc of that diameter whose center is among `centers`.
pub fn Disc.blocks_any(self, centers: Square, diameter: Length) -> Bool {
  nearest_x = max(max(centers.left - @x, @x - centers.right), 0)
  nearest_y = max(max(centers.front - @y, @y - centers.back), 0)
  is_shorter(nearest_x, nearest_y, @diameter + diameter)
}

// Returns the smallest rectangle that holds the floor.
pub fn Floor.bounds(self) -> Rectangle {
  match self {
    :rectangular(rectangle) => rectangle
    :round(diameter) => Rectangle { width: diameter, depth: diameter }
  }
}

// Returns whether the whole disc is on the floor. It may touch a wall.
pub fn Floor.holds(self, disc: Disc) -> Bool {
  claim result == is_within(disc, self)

  @holds_circle(disc.x, disc.y, disc.diameter)
}

pub fn Floor.has(self, point: Point) -> Bool {
  0 <= point.x <= max_length and 0 <= point.y <= max_length and @holds_circle(point.x, point.y, 0)
}

// Lengths are doubled here and below, because a radius may end in half a millimeter.
fn Floor.holds_circle(self, x: Coordinate, y: Coordinate, diameter: Coordinate) -> Bool {
  match self {
    :rectangular(sides) => diameter <= 2 * x <= 2 * sides.width - diameter
      and diameter <= 2 * y <= 2 * sides.depth - diameter
    :round(across) => diameter <= across
      and square(2 * x - across) + square(2 * y - across) <= square(across - diameter)
  }
}

// Returns whether the offset (dx, dy) is shorter than the radius of a circle with this diameter.
fn is_shorter(dx: Int, dy: Int, diameter: Int) -> Bool {
  square(2 * dx) + square(2 * dy) < square(diameter)
}

fn square(n: Int) -> Int { n * n }
