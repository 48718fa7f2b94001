// Which country a place is in. The answer depends on the main channel and on nothing else.
//
// Walk from the place to the top of the map, which is in Ambria. Every crossing of the channel is a
// change of country, so an odd number of them means that the walk began in Rosmark.
import ./point { Point }

// Ambria has the left bank, and Rosmark has the right.
pub table Country | title: Str {
  ambria          | "Ambria"
  rosmark         | "Rosmark"
}

pub fn country_at(channel: [Point], place: Point) -> Country {
  claim (result == :rosmark) == is_odd(channel, place)

  if crosses_oddly(channel, place) { :rosmark } else { :ambria }
}

// Whether a place is inside a loop, once the loop's two ends are joined.
pub fn encloses(shore: [Point], place: Point) -> Bool {
  claim result == is_inside(shore, place)

  if shore.is_empty() { return false }
  crosses_oddly(shore, place) != passes_above(shore[0], shore[shore.size - 1], place)
}

fn crosses_oddly(line: [Point], place: Point) -> Bool {
  claim result == is_odd(line, place)

  var odd = false
  for i in 1..line.size {
    if passes_above(line[i - 1], line[i], place) { odd = not odd }
  }

  odd
}

// The river is twelve thousand times as wide as this.
const hair = 0.001

// A stretch owns only one of its ends, so a walk through a joint between two counts just once.
fn passes_above(from: Point, to: Point, place: Point) -> Bool {
  spec spans_walk = from.x <= place.x < to.x or to.x <= place.x < from.x
  spec are_near_map = from.is_near_map() and to.is_near_map() and place.is_near_map()
  claim if not spans_walk and are_near_map { not result }
  claim if spans_walk and from.y < place.y and to.y < place.y { result }
  claim if from.y >= place.y and to.y >= place.y { not result }

  // Otherwise it goes by where the stretch meets the line of the walk. Rounding can only matter to
  // a place that's within a hair of the stretch.
  claim if spans_walk and are_near_map and (to.x - from.x).abs() >= hair {
    meeting = from.y + (to.y - from.y) * (place.x - from.x) / (to.x - from.x)
    result == (meeting < place.y) or (meeting - place.y).abs() <= hair
  }

  if (from.x <= place.x) == (to.x <= place.x) { return false }
  if from.y < place.y and to.y < place.y { return true }
  if from.y >= place.y and to.y >= place.y { return false }
  (to - from).cross(place - from) * (to.x - from.x) > 0.0
}

pub spec fn is_odd(line: [Point], place: Point) -> Bool {
  if line.size < 2 { return false }
  last = line.size - 1
  is_odd(line[..last], place) != passes_above(line[last - 1], line[last], place)
}

pub spec fn is_inside(shore: [Point], place: Point) -> Bool {
  shore.size > 0 and is_odd(shore, place) != passes_above(shore[0], shore[shore.size - 1], place)
}

// However the river winds, it can't swap the countries over. Land that's beyond all of the river on
// the left is Ambria's, and land that's beyond all of it on the right is Rosmark's.
pub proof fn each_country_keeps_its_side(channel: [Point], place: Point) {
  require channel.size >= 2 and channel[0].x <= place.x < channel[channel.size - 1].x
  claim if channel.all(point => point.y > place.y) { country_at(channel, place) == :ambria }
  claim if channel.all(point => point.y < place.y) { country_at(channel, place) == :rosmark }

  crossings_from_outside(channel, place)
}

proof fn crossings_from_outside(line: [Point], place: Point) {
  require line.size >= 1

  spec spans_place = (line[0].x <= place.x) != (line[line.size - 1].x <= place.x)
  claim if line.all(point => point.y > place.y) { not is_odd(line, place) }
  claim if line.all(point => point.y < place.y) { is_odd(line, place) == spans_place }

  if line.size > 1 { crossings_from_outside(line[..line.size - 1], place) }
}

// A short cut from one point of the channel to another moves everything in the loop between them to
// the other country, and moves nothing else.
pub proof fn short_cut_moves_its_loop(channel: [Point], from: Size, to: Size, place: Point) {
  require from < to < channel.size

  spec shortened = channel[..from + 1] + channel[to..]
  claim (is_odd(shortened, place) != is_odd(channel, place))
    == is_inside(channel[from..to + 1], place)

  // Whatever lies beyond the cut is the same in both channels, so it comes off a point at a time.
  if to + 1 < channel.size {
    short_cut_moves_its_loop(channel[..channel.size - 1], from, to, place)
  }
}
