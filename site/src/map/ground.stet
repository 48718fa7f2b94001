// The parts of the map that seldom change: the paper, the hills, the woods and the river's old
// beds.
import browser
import random
import ../rules/game { Game }
import ../rules/meander { height, width }
import ../rules/point { Point }
import ../rules/valley { Valley }
import ./sheet { Fit, Sheet, ink, paper }

const grid_size = 100

// No trees grow where the countries' names are written.
const name_margin = 210.0

// The ground is slow to draw, so it's kept on a canvas of its own, and gains one old bed a year.
pub type Backdrop { sheet: Sheet, years_drawn: Size? = none }

pub fn Backdrop.new(fit: Fit) -> Backdrop {
  Backdrop { sheet: Sheet(document.create_element("canvas"), fit) }
}

// Covers the map with the ground as it was after this many years.
pub fn Backdrop.lay_on(edit self, map: Sheet, game: Game, years: Size) {
  var drawn = @years_drawn else years + 1
  if drawn > years {
    draw_ground(@sheet, game.valley)
    drawn = 0
  }

  for survey in game.surveys[drawn..years] { draw_old_bed(@sheet, survey.channel) }
  @years_drawn = years
  map.pen.save()
  map.pen.reset_transform()
  map.pen.draw_image(@sheet.pen.canvas, 0, 0)
  map.pen.restore()
}

fn draw_ground(map: Sheet, valley: Valley) {
  // The scenery is seeded by the river, so that a valley looks the same on every visit.
  var rng = random.new(valley.river.channel.size)
  draw_paper(map, edit rng)
  for _ in 0..30 { draw_wood(map, edit rng, valley) }
  for course in valley.old_courses { draw_old_bed(map, course) }
  draw_hills(map, edit rng)
}

// Where the river has run, it leaves bare sand and a low ridge.
fn draw_old_bed(map: Sheet, channel: [Point]) {
  map.trace(channel)
  map.stroke("rgb(248 242 225 / 0.5)", 11.0)
  map.stroke("rgb(120 92 60 / 0.2)", 0.8)
}

fn anywhere(edit rng: random.Rng) -> Point {
  Point { x: rng.float() * width, y: rng.float() * height }
}

fn draw_paper(map: Sheet, edit rng: random.Rng) {
  map.pen.fill_style = paper
  map.pen.fill_rect(0, 0, width, height)
  for _ in 0..50 {
    (middle, radius) = (anywhere(edit rng), 40.0 + 120.0 * rng.float())
    stain = map.pen.create_radial_gradient(middle.x, middle.y, 0, middle.x, middle.y, radius)
    stain.add_color_stop(0, "rgb(160 125 70 / 0.06)")
    stain.add_color_stop(1, "rgb(160 125 70 / 0)")
    map.pen.fill_style = stain
    map.pen.fill_rect(middle.x - radius, middle.y - radius, 2.0 * radius, 2.0 * radius)
  }

  map.pen.begin_path()
  for at in grid_size..12 * grid_size by grid_size {
    map.pen.move_to(at, 0)
    map.pen.line_to(at, height)
    map.pen.move_to(0, at - 60)
    map.pen.line_to(width, at - 60)
  }

  map.stroke("rgb(90 70 45 / 0.09)", 0.8)
}

fn draw_wood(map: Sheet, edit rng: random.Rng, valley: Valley) {
  middle = anywhere(edit rng)
  trees = List.filled_by(rng.between(4, 16), _ => {
    middle + Point { x: 24.0 * rng.normal(), y: 14.0 * rng.normal() }
  })

  for tree in trees.sorted_by(it => if map.fit.is_upright { it.x } else { it.y }) {
    is_clear = 75.0 < tree.y < height - 60.0
      and tree.x > name_margin
      and valley.villages.all(village => village.place.distance_to(tree) > 50.0)
      and valley.river.channel.all(point => point.distance_to(tree) > 34.0)
    if is_clear { map.symbol(tree, () => draw_tree(map)) }
  }
}

fn draw_tree(map: Sheet) {
  map.pen.fill_style = "rgb(59 47 38 / 0.55)"
  map.pen.fill_rect(-0.5, -2, 1, 5)
  map.trace_circle(0, -5, 4)
  map.fill("#b4c08b")
  map.stroke("rgb(66 82 44 / 0.6)", 0.8)
}

// A range runs along each side of the valley, where the ground is too hard for the river.
fn draw_hills(map: Sheet, edit rng: random.Rng) {
  for row in [20.0, 38.0, height - 22.0, height - 5.0] {
    var x = -20.0 * rng.float()
    while x < width + 20.0 {
      size = 10.0 + 9.0 * rng.float()
      place = Point { x, y: row + 8.0 * rng.float() - 4.0 }
      if rng.chance(0.8) { map.symbol(place, () => draw_hill(map, size)) }
      x += 26.0 + 30.0 * rng.float()
    }
  }
}

fn draw_hill(map: Sheet, size: F64) {
  map.pen.begin_path()
  map.pen.move_to(-1.6 * size, 0)
  map.pen.bezier_curve_to(-0.7 * size, -0.2 * size, -0.5 * size, -size, 0, -size)
  map.pen.bezier_curve_to(0.5 * size, -size, 0.7 * size, -0.2 * size, 1.6 * size, 0)
  map.fill(paper)
  map.pen.global_alpha = 0.5
  map.stroke(ink, 0.9)
  map.pen.begin_path()
  for share in [0.2, 0.42, 0.64, 0.86] {
    map.pen.move_to(share * size, (0.78 * share - 1.0) * size)
    map.pen.line_to((share - 0.16) * size, (0.4 * share - 0.42) * size)
  }

  map.stroke(ink, 0.6)
}
