// The necks of loops, and the size of flood that it takes to break through one.
import ./dam
import ./meander { spacing }
import ./point { Point }

// Banks that come this close fall in without any flood.
pub const touching_gap = 18.0

// Each unit in a flood carries it over this much more land.
const gap_per_unit = 4.0
pub const widest_gap = touching_gap + gap_per_unit * F64(dam.capacity)

// A shorter stretch of river than this is only a bend, and not a loop.
const fewest_loop_points = 12

// The place where two points of the channel, `from` and `to`, come closest to each other.
pub data Neck { from: Size, to: Size, gap: F64 } where from < to

// Whether a flood of this many units carries the water over this much land.
pub spec fn spans(units: Int, gap: F64) -> Bool { gap <= touching_gap + gap_per_unit * F64(units) }

// How many units one flood has to spend to break through.
pub fn Neck.price(self) -> Int {
  // It's the smallest flood that carries the water across, give or take a rounding.
  claim if 0.0 <= @gap <= widest_gap {
    result <= dam.capacity
      and spans(result, @gap - 1e-9)
      and (result == 0 or not spans(result - 1, @gap + 1e-9))
  }

  ((@gap - touching_gap) / gap_per_unit).ceil().to_int_clamped(0, 99)
}

// A neck has a whole loop behind it, and its gap is the real distance between its banks.
pub spec fn Neck.is_in(self, channel: [Point]) -> Bool {
  @from + fewest_loop_points <= @to < channel.size
    and identical(@gap, channel[@from].distance_to(channel[@to]))
    and @gap <= widest_gap
}

// Every neck that a full dam could break, from upstream to downstream.
pub fn find_all(channel: [Point]) -> List<Neck> {
  claim every neck in result { neck.is_in(channel) }

  var necks = List<Neck>()
  for from in 1..channel.size {
    var to = from + fewest_loop_points
    while to < channel.size - 1 {
      gap = channel[from].distance_to(channel[to])
      if gap <= widest_gap and is_narrowest(channel, from, to) and is_over_land(channel, from, to) {
        keep_narrower(edit necks, Neck { from, to, gap })
      }

      // The river can't come back within reach any faster than its points are spaced.
      to += ((gap - widest_gap) / (2.0 * spacing)).to_int_clamped(1, 1000)
    }
  }

  necks
}

fn is_narrowest(channel: [Point], from: Size, to: Size) -> Bool {
  gap = channel[from].distance_to(channel[to])
  for near in from - 1..=from + 1 {
    for far in to - 1..=to + 1 {
      if channel[near].distance_to(channel[far]) < gap { return false }
    }
  }

  true
}

// A short cut mustn't cross any other part of the river.
fn is_over_land(channel: [Point], from: Size, to: Size) -> Bool {
  for i in 1..channel.size {
    if i - 1 <= from <= i or i - 1 <= to <= i { continue }
    if lines_cross(channel[from], channel[to], channel[i - 1], channel[i]) { return false }
  }

  true
}

// A point that's exactly on a line counts as left of it, so nothing slips through a joint.
pub fn lines_cross(a: Point, b: Point, c: Point, d: Point) -> Bool {
  is_right_of(a, b, c) != is_right_of(a, b, d) and is_right_of(c, d, a) != is_right_of(c, d, b)
}

fn is_right_of(from: Point, to: Point, place: Point) -> Bool {
  (to - from).cross(place - from) > 0.0
}

// Banks that run side by side have several narrow spots, which count as one neck.
fn keep_narrower(edit necks: List<Neck>, found: Neck) {
  for edit neck in necks {
    if (neck.from - found.from).abs() + (neck.to - found.to).abs() < fewest_loop_points {
      if found.gap < neck.gap { neck = found }
      return
    }
  }

  necks.push(found)
}
