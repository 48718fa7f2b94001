// These play whole games on made-up rivers, and look at every year's map.
import ./ancient
import ./border
import ./game
import ./meander { height, width }
import ./neck
import ./point { Point }
import ./samples { at, two_loops }

type Pause = Int where 0 <= it <= 200
type Hold = Int where 1 <= it <= 14

// Repeats a rhythm of floods for the whole game.
fn repeated(rhythm: [(Pause, Hold)]) -> List<Flood> {
  var floods = List<Flood>(), tick = 0
  while tick < game.last_tick and not rhythm.is_empty() {
    (pause, units) = rhythm[floods.size % rhythm.size]
    floods.push(Flood { tick: tick + pause, units })
    tick += pause + units * ticks_per_unit
  }

  floods
}

fn crosses_itself(channel: [Point]) -> Bool {
  for i in 1..channel.size {
    for j in i + 2..channel.size {
      if neck.lines_cross(channel[i - 1], channel[i], channel[j - 1], channel[j]) { return true }
    }
  }

  false
}

// Another way to tell the sides apart. Someone on the right bank who watches a boat go down the
// whole river turns to the right overall, and someone on the left bank turns to the left.
fn is_on_right_bank(channel: [Point], place: Point) -> Bool {
  var turned = 0.0
  for i in 1..channel.size {
    (from, to) = (channel[i - 1] - place, channel[i] - place)
    turned += from.cross(to).atan2(from.dot(to))
  }

  turned > 0.0
}

fn expect_sound(channel: [Point]) {
  expect not crosses_itself(channel)
  expect channel[0].x < 0.0 and channel[channel.size - 1].x > width
  expect channel.all(point => 0.0 < point.y < height)
  for i in 0..40 {
    place = at(17.0 + 29.5 * F64(i), 100.0 + F64(i * 137 % 480))
    expect (border.country_at(channel, place) == :rosmark) == is_on_right_bank(channel, place)
  }
}

test "the river is one clear border, however it's flooded" (seed: u16, rhythm: [(Pause, Hold); 3]) {
  set_time_limit(5m)
  for survey in play(ancient.empty_valley(seed), repeated(rhythm)).surveys {
    expect_sound(survey.channel)
  }
}

test "a bend that's squeezed against the end of the valley doesn't fold over itself" {
  played = play(ancient.empty_valley(36070), repeated([(0, 5), (0, 1), (0, 1)]))
  for survey in played.surveys { expect_sound(survey.channel) }
}

test "a plan's floods spend what it says" {
  played = play(two_loops(), [Flood { tick: 3, units: 1 }, Flood { tick: 90, units: 5 }])
  expect played.dam.released == 6
}

test "a number always makes the same river, and another number makes another" {
  expect ancient.empty_valley(7) == ancient.empty_valley(7)
  expect ancient.empty_valley(7).river != ancient.empty_valley(8).river
}
