// The river, its lakes and the dam.
import browser
import ../rules/dam { Units, capacity }
import ../rules/meander { dam_place }
import ../rules/point { Point }
import ../rules/river { Lake }
import ./sheet { Sheet, ink }

const river_blue = "#5aa5c8"
const bank_blue = "#27597a"
pub const lake_blue = "#9bdcfa"
pub const lake_shore_blue = "#1f6fb5"
pub const river_width = 12.0

// A lake takes this many years to silt up into a marsh.
const silting_years = 45.0

pub fn draw_river(map: Sheet, channel: [Point], seconds: F64) {
  map.trace(channel)
  map.stroke(bank_blue, river_width + 2.4)
  map.stroke(river_blue, river_width)

  // This is the surveyors' sign for a border. The lakes don't get it.
  map.pen.set_line_dash([7.0, 4.0, 0.5, 4.0])
  map.pen.line_dash_offset = -14.0 * seconds
  map.stroke("rgb(255 255 255 / 0.8)", 1.3)
  map.pen.set_line_dash(List<F64>())
}

// During a game, a lake fades into the land as it silts up.
pub fn draw_lake(map: Sheet, lake: Lake, now: F64) {
  silt = siltiness(lake, now)
  trace_lake(map, lake, now, river_width)
  map.fill("rgb({140.0 + 40.0 * silt} {192.0 + 8.0 * silt} {200.0 - 28.0 * silt})")
  map.stroke("rgb(50 100 105 / {0.7 - 0.35 * silt})", 0.9)
}

// In the atlas it's the record of a cut, so it stays clear water.
pub fn draw_clear_lake(map: Sheet, lake: Lake, now: F64, width: F64) {
  trace_lake(map, lake, now, width)
  map.fill(lake_blue)
  map.stroke(lake_shore_blue, width / 10.0)
}

fn siltiness(lake: Lake, now: F64) -> F64 {
  ((now - F64(lake.year)) / silting_years).clamp(0.0, 1.0)
}

// A lake pulls back from the river as it ages, and its ends narrow to points.
fn trace_lake(map: Sheet, lake: Lake, now: F64, width: F64) {
  (age, silt) = (max(now - F64(lake.year), 0.0), siltiness(lake, now))
  dry_points = 3.0 * min(age / 2.0, 1.0) + 0.08 * silt * F64(lake.shore.size)
  widths = List.filled_by(lake.shore.size, i => {
    from_end = F64(min(i, lake.shore.size - 1 - i)) - dry_points
    (width - 3.5 * silt) * (from_end / 4.0).clamp(0.0, 1.0).sqrt()
  })

  dry = max(dry_points.to_int_clamped(0, lake.shore.size / 2), 0)
  wet = lake.shore.size - dry
  map.trace_band(lake.shore[dry..wet], widths[dry..wet])
}

// The reservoir swells and shrinks with the water that's stored.
pub fn draw_dam(map: Sheet, stored: Units) {
  map.pen.save()
  map.pen.translate(dam_place.x, dam_place.y)
  trace_reservoir(map, 1.0)
  map.fill("#e6dab8")
  map.stroke("rgb(59 47 38 / 0.4)", 0.8)
  trace_reservoir(map, 0.2 + 0.8 * F64(stored) / F64(capacity))
  map.fill(river_blue)
  map.stroke(bank_blue, 1.2)

  map.pen.line_cap = :butt
  map.pen.begin_path()
  map.pen.move_to(4, -40)
  map.pen.quadratic_curve_to(-9, 0, 4, 40)
  map.stroke(ink, 11.0)
  map.stroke("#d9cdb2", 8.0)
  map.pen.set_line_dash([1.0, 6.0])
  map.stroke(ink, 8.0)
  map.pen.restore()
}

fn trace_reservoir(map: Sheet, fullness: F64) {
  map.pen.begin_path()
  map.pen.move_to(0, -34.0 * fullness)
  map.pen.bezier_curve_to(-22, -80.0 * fullness, -44, -34.0 * fullness, -74, -58.0 * fullness)
  map.pen.line_to(-74, 46.0 * fullness)
  map.pen.bezier_curve_to(-52, 84.0 * fullness, -20, 62.0 * fullness, 0, 34.0 * fullness)
  map.pen.close_path()
}
