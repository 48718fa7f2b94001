// Plays a game and inspects the river after every tick. The geometry here is its own, so that a
// slip in the game's can't hide itself.
import ./border
import ./flood { Flood }
import ./game { Game }
import ./meander { height, width }
import ./neck { Neck }
import ./plan
import ./point { Point }
import ./samples { at }
import ./valley { Valley }

pub fn play_inspected(valley: Valley, floods: [Flood]) -> Game {
  var played = Game(valley)
  expect_sound(played.river.channel)
  while not played.is_over() {
    lakes = played.river.lakes.size
    plan.play_tick(edit played, floods)
    expect_sound(played.river.channel)

    // These are slower, so they're kept for the maps, and for the odd shape that a cut leaves.
    if played.tick % game.ticks_per_year == 0 or played.river.lakes.size > lakes {
      expect_sides_agree(played.river.channel)
      expect_necks_found(played.river.channel, played.necks)
    }
  }

  played
}

fn expect_sound(channel: [Point]) {
  expect not meets_itself(channel)
  expect channel[0].x < 0.0 and channel[channel.size - 1].x > width
  expect channel.all(point => 0.0 < point.y < height)
}

// Goes from west to east, so that each stretch is compared only with those that are level with it.
fn meets_itself(channel: [Point]) -> Bool {
  wests = List.filled_by(channel.size - 1, i => min(channel[i].x, channel[i + 1].x))
  order = List.filled_by(wests.size, i => i).sorted_by(i => wests[i])
  for place, i in order {
    east = max(channel[i].x, channel[i + 1].x)
    for j in order[place + 1..] {
      if wests[j] > east { break }
      if (i - j).abs() > 1 and meet(channel[i], channel[i + 1], channel[j], channel[j + 1]) {
        return true
      }
    }
  }

  false
}

// Whether the stretch from a to b crosses or touches the one from c to d.
fn meet(a: Point, b: Point, c: Point, d: Point) -> Bool {
  max(a.y, b.y) >= min(c.y, d.y)
    and max(c.y, d.y) >= min(a.y, b.y)
    and max(a.x, b.x) >= min(c.x, d.x)
    and max(c.x, d.x) >= min(a.x, b.x)
    and side(a, b, c) * side(a, b, d) <= 0.0
    and side(c, d, a) * side(c, d, b) <= 0.0
}

fn side(from: Point, to: Point, place: Point) -> F64 {
  (to.x - from.x) * (place.y - from.y) - (to.y - from.y) * (place.x - from.x)
}

test "the inspection notices a river that crosses or touches itself" {
  expect meets_itself([at(0, 50), at(90, 50), at(60, 10), at(60, 90)])
  expect meets_itself([at(0, 50), at(90, 50), at(60, 10), at(60, 50), at(50, 10)])
  expect not meets_itself([at(0, 50), at(90, 50), at(60, 10), at(60, 49), at(50, 10)])
  expect not meets_itself([at(0, 0), at(0, 10), at(0, 20), at(0, 30)])
}

fn expect_sides_agree(channel: [Point]) {
  for i in 0..40 {
    place = at(17.0 + 29.5 * F64(i), 100.0 + F64(i * 137 % 480))
    expect (border.country_at(channel, place) == :rosmark) == is_on_right_bank(channel, place)
  }
}

// Another way to tell the sides apart. Someone on the right bank who watches a boat go down the
// whole river turns to the right overall, and someone on the left bank turns to the left.
fn is_on_right_bank(channel: [Point], place: Point) -> Bool {
  var turned = 0.0
  for i in 1..channel.size {
    (from, to) = (channel[i - 1] - place, channel[i] - place)
    turned += from.cross(to).atan2(from.dot(to))
  }

  turned > 0.0
}

// Tries every pair of points, where the game skips ahead. Spots that are near each other count as
// one neck, which is the narrowest of them.
fn expect_necks_found(channel: [Point], necks: [Neck]) {
  expect necks.all(neck => is_narrow_spot(channel, neck.from, neck.to))
  for from in 1..channel.size {
    for to in from + 12..channel.size - 1 {
      if not is_narrow_spot(channel, from, to) { continue }
      gap = channel[from].distance_to(channel[to])
      expect necks.any(neck => {
        (neck.from - from).abs() + (neck.to - to).abs() < 24 and neck.gap <= gap
      })
    }
  }
}

// The banks are within reach of a full dam, come no closer nearby, and have only land between.
fn is_narrow_spot(channel: [Point], from: Size, to: Size) -> Bool {
  (a, b) = (channel[from], channel[to])
  if (a.x - b.x).abs() > 66.0 or a.distance_to(b) > 66.0 { return false }
  for near in channel[from - 1..=from + 1] {
    if channel[to - 1..=to + 1].any(far => near.distance_to(far) < a.distance_to(b)) {
      return false
    }
  }

  for i in 1..channel.size {
    is_bank = [i - 1, i].any(end => end == from or end == to)
    if not is_bank and meet(a, b, channel[i - 1], channel[i]) { return false }
  }

  true
}
