// A village flies the flag of the country that it wants, whichever it's in.
import browser
import ../rules/border { Country }
import ../rules/valley { Village }
import ./sheet { Sheet, deep, ink, paper, serif, wash }

pub fn draw_village(map: Sheet, village: Village, country: Country, seconds: F64) {
  is_home = country == village.wish
  map.symbol(village.place, () => {
    if not is_home { draw_longing(map, village.wish, seconds) }
    draw_flag(map, village.wish, seconds + village.place.x)
    for (x, y) in [(-9.0, 2.0), (9.0, 3.0), (0.0, 7.0)] { draw_house(map, x, y, village.wish) }
    draw_name(map, village, is_home)
  })
}

// A stranded village sits in a patch of the color that it wishes were all around it.
fn draw_longing(map: Sheet, wish: Country, seconds: F64) {
  map.trace_circle(0, -2, 22)
  map.fill(paper)
  map.fill(wash(wish, 0.55))
  map.pen.set_line_dash([3.0, 3.9])
  map.pen.line_dash_offset = -4.0 * seconds
  map.stroke(deep(wish), 1.6)
  map.pen.set_line_dash(List<F64>())
}

// Ambria has a pennant and Rosmark a swallowtail, so that color isn't the only difference.
fn draw_flag(map: Sheet, wish: Country, seconds: F64) {
  flutter = 1.4 * (4.0 * seconds).sin()
  map.trace_shape([(0.0, 0.0), (0.0, -27.0)])
  map.stroke(ink, 1.2)
  match wish {
    :ambria => map.trace_shape([(0.0, -27.0), (18.0, flutter - 21.5), (0.0, -16.0)])
    :rosmark => map.trace_shape([
      (0.0, -27.0),
      (17.0, flutter - 27.0),
      (11.0, flutter - 21.5),
      (17.0, flutter - 16.0),
      (0.0, -16.0),
    ])
  }

  map.fill(wash(wish, 1.0))
  map.stroke(ink, 0.9)
}

fn draw_house(map: Sheet, x: F64, y: F64, wish: Country) {
  map.trace_shape([(x - 5.0, y), (x - 5.0, y - 6.0), (x + 5.0, y - 6.0), (x + 5.0, y)])
  map.fill("#fffaf0")
  map.stroke(ink, 0.9)
  map.trace_shape([(x - 6.5, y - 6.0), (x, y - 12.0), (x + 6.5, y - 6.0)])
  map.fill(deep(wish))
  map.stroke(ink, 0.9)
}

fn draw_name(map: Sheet, village: Village, is_home: Bool) {
  label = if is_home { "✓ {village.name}" } else { village.name }
  map.pen.font = "bold 14px {serif}"
  half = map.pen.measure_text(label).width / 2.0 + 6.0
  map.pen.begin_path()
  map.pen.round_rect(-half, 12, 2.0 * half, 19, 4)
  map.fill(if is_home { "rgb(255 250 238 / 0.85)" } else { deep(village.wish) })
  map.write(label, 0, 22, "bold 14px", if is_home { deep(village.wish) } else { "#fffaf0" })
}
