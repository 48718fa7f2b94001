// A canvas that's drawn on in the map's own units, whatever its size and whichever way up it is.
import browser
import math { pi, tau }
import ../rules/border { Country }
import ../rules/meander { height, width }
import ../rules/point { Point }

pub const paper = "#f5edd8"
pub const ink = "#3b2f26"
pub const serif = `"Iowan Old Style", "Palatino Linotype", Palatino, Georgia, serif`

// A country's color, as thin or as thick as `strength` says.
pub fn wash(country: Country, strength: F64) -> Text {
  match country {
    :ambria => "rgb(232 170 44 / {strength})"
    :rosmark => "rgb(205 84 122 / {strength})"
  }
}

// The same color, dark enough to write with.
pub table deep(country: Country) -> Str {
  :ambria  => "#8f5a00"
  :rosmark => "#a32555"
}

// On a tall screen the map is upright, which means that the river runs from top to bottom.
// `scale` is screen pixels to a unit of the map, and `density` is canvas pixels to a screen pixel.
pub data Fit { scale: F64, density: F64, is_upright: Bool }

pub fn Fit.of_canvas(canvas: HTMLCanvasElement) -> Fit {
  (across, down) = (F64(canvas.client_width), F64(canvas.client_height))
  Fit {
    scale: max(max(across, down), 1.0) / width,
    density: min(window.device_pixel_ratio, 2.0),
    is_upright: down > across,
  }
}

pub data Sheet { pen: CanvasRenderingContext2D, fit: Fit }

// Sizes the canvas, which wipes it.
pub fn Sheet.new(canvas: HTMLCanvasElement, fit: Fit) -> Sheet {
  pixels = fit.scale * fit.density
  (long, short) = ((width * pixels).round(), (height * pixels).ceil())
  canvas.width = if fit.is_upright { short } else { long }
  canvas.height = if fit.is_upright { long } else { short }
  pen = canvas.get_context("2d") else panic("a new canvas always has a 2D context")
  if fit.is_upright {
    pen.translate(short, 0)
    pen.rotate(pi / 2.0)
  }

  pen.scale(long / width, short / height)
  pen.line_cap = :round
  pen.line_join = :round
  pen.text_align = :center
  pen.text_baseline = :middle
  Sheet { pen, fit }
}

// Draws a symbol around the origin, the right way up. It's enlarged on a small map, to stay
// legible.
pub fn Sheet.symbol(self, place: Point, draw: fn()) {
  size = max(1.0, 0.66 / @fit.scale)
  @pen.save()
  @pen.translate(place.x, place.y)
  if @fit.is_upright { @pen.rotate(-pi / 2.0) }
  @pen.scale(size, size)
  draw()
  @pen.restore()
}

pub fn Sheet.trace(self, line: [Point]) {
  @pen.begin_path()
  for point in line { @pen.line_to(point.x, point.y) }
}

pub fn Sheet.trace_shape(self, corners: [(F64, F64)]) {
  @pen.begin_path()
  for (x, y) in corners { @pen.line_to(x, y) }
  @pen.close_path()
}

pub fn Sheet.trace_circle(self, x: F64, y: F64, radius: F64) {
  @pen.begin_path()
  @pen.arc(x, y, radius, 0, tau)
}

// Traces a band along a line, with its own width at each point.
pub fn Sheet.trace_band(self, line: [Point], widths: [F64]) {
  @pen.begin_path()
  sides = List.filled_by(line.size, i => leftward(line, i) * (widths[i] / 2.0))
  for i, point in line { @pen.line_to(point.x + sides[i].x, point.y + sides[i].y) }
  for i, point in reverse line { @pen.line_to(point.x - sides[i].x, point.y - sides[i].y) }
  @pen.close_path()
}

// A step of length 1 toward the left bank.
pub fn leftward(line: [Point], i: Size) -> Point {
  along = line[min(i + 1, line.size - 1)] - line[max(i - 1, 0)]
  Point { x: along.y, y: -along.x } / max(along.length(), 0.001)
}

pub fn Sheet.fill(self, color: Str) {
  @pen.fill_style = color
  @pen.fill()
}

pub fn Sheet.stroke(self, color: Str, thickness: F64) {
  @pen.stroke_style = color
  @pen.line_width = thickness
  @pen.stroke()
}

pub fn Sheet.write(self, text: Str, x: F64, y: F64, font: Str, color: Str) {
  @pen.font = "{font} {serif}"
  @pen.fill_style = color
  Lettering.write(@pen, text, x, y)
}

// Every word and digit on the map goes through here, so that claims and tests can read them.
pub port Lettering {
  write(pen: CanvasRenderingContext2D, text: Str, x: F64, y: F64)
}

pub data CanvasLettering {}

pub CanvasLettering is Lettering {
  fn write(self, pen: CanvasRenderingContext2D, text: Str, x: F64, y: F64) {
    pen.fill_text(text, x, y)
  }
}
