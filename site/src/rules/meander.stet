// How the river wears its banks away.
//
// This is Howard and Knutson's model. The current is thrown against the outer bank of a bend, and
// takes a while to cross back, so each point moves by the curvature that lies upstream of it. That
// alone makes bends grow, lean over, creep downstream and pinch in at the neck.
import ./point { Point }

// The size of the map, and where the dam stands on it.
pub const width = 1200.0
pub const height = 680.0
pub const dam_place = Point { x: 70.0, y: height / 2.0 }

// The channel is a line of points that are about this far apart.
pub const spacing = 9.0

// How far the current runs while it forgets a bend. This sets the size of the loops.
const memory = 31.0
const upstream_weight = 2.5
const tightest_radius = 22.0

// The ground gets harder toward the hills on either side, and toward the two ends of the valley.
const hard_margin = 60.0
const hills_width = 36.0
const foothills_width = 150.0

// The step that each point of the channel takes for one unit of the current's power.
pub fn drifts(channel: [Point]) -> List<Point> {
  var steps = List.filled(channel.size, Point {}), remembered = 0.0
  for i in 1..channel.size - 1 {
    (before, here, after) = (channel[i - 1], channel[i], channel[i + 1])
    bend = curvature(before, here, after)
    remembered += (bend - remembered) * min(here.distance_to(before) / memory, 1.0)
    along = after - before
    leftward = Point { x: along.y, y: -along.x } / max(along.length(), 1.0)
    step = leftward * (upstream_weight * remembered - bend)
    steps[i] = step * softness(here, step)
  }

  steps
}

// One over the radius of the bend. It's positive where the river turns right.
fn curvature(before: Point, here: Point, after: Point) -> F64 {
  sides = here.distance_to(before) * after.distance_to(here) * after.distance_to(before)
  bend = 2.0 * (here - before).cross(after - here) / max(sides, 1.0)
  bend.clamp(-1.0 / tightest_radius, 1.0 / tightest_radius)
}

// This falls from 1 on the open plain to 0 where the river mustn't go.
fn softness(place: Point, step: Point) -> F64 {
  to_hills = (if step.y < 0.0 { place.y } else { height - place.y }) - hills_width
  to_ends = min(place.x - dam_place.x - 2.0 * spacing, width + hard_margin - place.x)
  min(to_hills / foothills_width, to_ends / hard_margin).clamp(0.0, 1.0)
}

// Adds points where the channel has stretched, and drops them where it has bunched up or folded.
pub fn respaced(channel: [Point]) -> List<Point> {
  var line = List<Point>()
  for i, point in channel {
    while doubles_back(line, point) { line.truncate(line.size - 1) }
    if line.last() is some(previous) {
      gap = previous.distance_to(point)
      if gap < 0.6 * spacing and i < channel.size - 1 { continue }
      if gap > 1.4 * spacing { line.push(previous.toward(point, 0.5)) }
    }

    line.push(point)
  }

  line
}

// A hairpin in hard ground can't open out by itself, and its two sides would end up crossing.
fn doubles_back(line: [Point], next: Point) -> Bool {
  if line.size < 2 { return false }
  (before, tip) = (line[line.size - 2], line[line.size - 1])
  (tip - before).dot(next - tip) < 0.0
}

// Moves each point by its drift, with the power that the current has there.
pub fn eroded(channel: [Point], powers: [F64]) -> List<Point> {
  require powers.size == channel.size

  steps = drifts(channel)
  respaced(List.filled_by(channel.size, i => channel[i] + steps[i] * powers[i]))
}
