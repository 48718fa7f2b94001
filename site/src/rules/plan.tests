// These play whole games on made-up rivers, and look at the river after every tick.
import ./ancient
import ./flood { ticks_per_unit }
import ./game
import ./inspection { play_inspected }
import ./samples { two_loops }

type Pause = Int where 0 <= it <= 200
type Hold = Int where 1 <= it <= 14

// Repeats a rhythm of floods for the whole game.
fn repeated(rhythm: [(Pause, Hold)]) -> List<Flood> {
  var floods = List<Flood>(), tick = 0
  while tick < game.last_tick and not rhythm.is_empty() {
    (pause, units) = rhythm[floods.size % rhythm.size]
    floods.push(Flood { tick: tick + pause, units })
    tick += pause + units * ticks_per_unit
  }

  floods
}

test "the river is one clear border, however it's flooded" (seed: u16, rhythm: [(Pause, Hold); 3]) {
  set_time_limit(5m)
  expect play_inspected(ancient.empty_valley(seed), repeated(rhythm)).is_over()
}

test "a bend that's squeezed against the end of the valley doesn't fold over itself" {
  set_time_limit(2m)
  floods = repeated([(0, 5), (0, 1), (0, 1)])
  expect play_inspected(ancient.empty_valley(36070), floods).is_over()
}

// Surges that are this close together overlap, and wear the banks harder than any one flood can.
test "a keeper who taps on every tick with a full dam can't tangle the river" {
  set_time_limit(2m)
  floods = List.filled_by(144, i => Flood { tick: i / 12 * 160 + i % 12, units: 1 })
  valley = Valley { ..ancient.empty_valley(each(202, 711)), water: 12 }
  expect play_inspected(valley, floods).dam.released == 144
}

test "a plan's floods spend what it says" {
  played = play(two_loops(), [Flood { tick: 3, units: 1 }, Flood { tick: 90, units: 5 }])
  expect played.dam.released == 6
}

test "a number always makes the same river, and another number makes another" {
  expect ancient.empty_valley(7) == ancient.empty_valley(7)
  expect ancient.empty_valley(7).river != ancient.empty_valley(8).river
}
