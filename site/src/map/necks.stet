// Each neck is marked with its price, and with what cutting it would do.
import browser
import ../rules/meander { height, width }
import ../rules/outlook { Effect, Stake }
import ../rules/point { Point }
import ./sheet { Lettering, Sheet, paper }

table color(effect: Effect) -> Str {
  :helps   => "#1c7a48"
  :harms   => "#c4301c"
  :mixed   => "#6a46a8"
  :nothing => "#6f6557"
}

pub fn middle_of_neck(shore: [Point]) -> Point { shore[0].toward(shore[shore.size - 1], 0.5) }

// Shades the land that would change hands, if anyone lives on it.
pub fn draw_loop(map: Sheet, stake: Stake) {
  if stake.effect() == :nothing { return }
  map.pen.save()
  map.trace(stake.shore)
  map.pen.clip()
  map.pen.begin_path()
  middle = middle_of_neck(stake.shore)

  // The lines are fixed to the map, so that they don't crawl as the neck moves.
  nearest = ((middle.x + middle.y) / 9.0).round()
  for line in -50..50 {
    x = 9.0 * (nearest + F64(line))
    map.pen.move_to(x, 0)
    map.pen.line_to(x - height, height)
  }

  map.pen.global_alpha = 0.3
  map.stroke(color(stake.effect()), 1.3)
  map.pen.restore()
}

pub fn draw_price(map: Sheet, stake: Stake) {
  claim before Lettering.write(_, text) { text == "{stake.price}" }
  claim if stake.effect() != :nothing { Lettering.write.calls.size == 1 }

  (effect, middle) = (stake.effect(), middle_of_neck(stake.shore))
  if effect == :nothing and middle.x > width { return }
  map.trace([stake.shore[0], stake.shore[stake.shore.size - 1]])
  map.pen.set_line_dash([1.0, 4.5])
  map.stroke(color(effect), 2.4)
  map.pen.set_line_dash(List<F64>())
  map.symbol(Point { x: min(middle.x, width - 20.0), y: middle.y }, () => {
    trace_badge(map, effect)
    is_quiet = effect == :nothing
    map.fill(if is_quiet { paper } else { color(effect) })
    map.stroke(if is_quiet { color(effect) } else { "white" }, if is_quiet { 1.0 } else { 2.0 })
    map.pen.font = "bold {if is_quiet { 12 } else { 16 }}px system-ui, sans-serif"
    map.pen.fill_style = if is_quiet { color(effect) } else { "white" }
    Lettering.write(map.pen, "{stake.price}", 0, 1)
  })
}

// A neck that would strand someone is a diamond, like a warning sign.
fn trace_badge(map: Sheet, effect: Effect) {
  match effect {
    :nothing => map.trace_circle(0, 0, 10)
    :helps => map.trace_circle(0, 0, 14)
    :harms | :mixed => map.trace_shape([(0.0, -18.0), (18.0, 0.0), (0.0, 18.0), (-18.0, 0.0)])
  }
}
