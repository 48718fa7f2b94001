// Floods on their way down the river, the banks that they wear at, and the cuts that they make.
import browser
import ../rules/flood { Surge, surge_length, surge_speed }
import ../rules/meander
import ../rules/point { Point }
import ./sheet { Sheet, leftward }
import ./water { river_width }

// A flood swells and ebbs over this many points of the channel.
const slope_points = 10.0

// How high the water is at each point, smoothed along the channel and between ticks.
pub fn levels(surges: [Surge], points: Size, part_tick: F64) -> List<F64> {
  var found = List.filled(points, 0.0)
  for surge in surges {
    front = F64(surge.front) + part_tick * F64(surge_speed)
    for i in max(surge.front - 2 * surge_length, 0)..min(surge.front + surge_speed, points) {
      behind = front - F64(i)
      share = min(behind, F64(surge_length) + 2.0 * slope_points - behind) / slope_points
      found[i] = max(found[i], F64(surge.height) * share.clamp(0.0, 1.0))
    }
  }

  found
}

// The water that spills over the banks goes under the channel, and the foam goes over it.
pub fn draw_overflow(map: Sheet, channel: [Point], heights: [F64]) {
  if heights.all(height => height == 0.0) { return }
  map.trace_band(channel, heights.map(it => river_width + 8.0 * min(it, 1.0) + 2.6 * it))
  map.fill("rgb(104 180 222 / 0.8)")
}

pub fn draw_foam(map: Sheet, channel: [Point], heights: [F64], seconds: F64) {
  if heights.all(height => height == 0.0) { return }
  map.trace_band(channel, heights.map(it => 11.0 * min(it, 1.0) + 0.5 * it))
  map.fill("#a9dcf3")
  map.pen.begin_path()
  for i in 0..channel.size - 1 {
    if heights[i] < 0.5 { continue }
    across =
      leftward(channel, i) * ((4.0 + 0.7 * heights[i]) * (F64(i) * 2.4 - 9.0 * seconds).sin())
    (from, to) = (channel[i] + across, channel[i].toward(channel[i + 1], 0.7) + across)
    map.pen.move_to(from.x, from.y)
    map.pen.line_to(to.x, to.y)
  }

  map.stroke("#ffffff", 1.8)
}

// Hachures mark each bank that's wearing away. The faster it's going, the longer they are.
pub fn draw_worn_banks(map: Sheet, channel: [Point], heights: [F64]) {
  map.pen.begin_path()
  for i, drift in meander.drifts(channel) {
    speed = drift.length()
    if speed < 0.008 { continue }
    outward = drift / speed
    length = min(260.0 * speed, 9.0) * (1.0 + 1.2 * min(heights[i], 1.0))
    from = channel[i] + outward * (river_width / 2.0 + 2.0)
    map.pen.move_to(from.x, from.y)
    map.pen.line_to(from.x + outward.x * length, from.y + outward.y * length)
  }

  map.stroke("rgb(96 56 28 / 0.75)", 1.2)
}

// Rings spread from a place where something has just happened. `age` runs from 0 to 1.
pub fn draw_ripples(map: Sheet, place: Point, age: F64, color: Str) {
  for lag in [0.0, 0.15, 0.3] {
    if age <= lag { continue }
    map.pen.global_alpha = 1.0 - age
    map.trace_circle(place.x, place.y, 16.0 + 75.0 * (age - lag).sqrt())
    map.stroke(color, 3.0)
  }

  map.pen.global_alpha = 1.0
}
