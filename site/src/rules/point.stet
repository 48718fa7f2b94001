// A place on the map, or a step across it. x runs down the valley, and y runs from the left bank
// toward the right.
pub data Point { x: F64 = 0.0, y: F64 = 0.0 }
pub Point is vector

pub fn Point.length(self) -> F64 { (@x * @x + @y * @y).sqrt() }

pub fn Point.distance_to(self, other: Point) -> F64 {
  claim if @is_near_map() and other.is_near_map() {
    (across, down) = (other.x - @x, other.y - @y)
    result >= 0.0 and (result * result - (across * across + down * down)).abs() <= 1e-6
  }

  (other - self).length()
}

pub fn Point.toward(self, other: Point, share: F64) -> Point { self + (other - self) * share }
pub fn Point.dot(self, other: Point) -> F64 { @x * other.x + @y * other.y }

// This is positive if `other` points to the right of this step.
pub fn Point.cross(self, other: Point) -> F64 { @x * other.y - @y * other.x }

// Claims about rounding need a range. The map is 1200 by 680, so this is well beyond its edges.
pub spec fn Point.is_near_map(self) -> Bool { @x.abs() <= 2000.0 and @y.abs() <= 2000.0 }
