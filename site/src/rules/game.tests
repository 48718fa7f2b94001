import ./playing { game_at, let_water_pass, run_for }
import ./river { Lake }
import ./samples { at, two_loops }

// Holds the gate for this many units, and then waits for the water to pass.
fn Game.flood(edit self, units: Int) {
  @open_gate()
  run_for(edit self, (units - 1) * ticks_per_unit)
  @shut_gate()
  let_water_pass(edit self)
}

test "a flood breaks the necks that it can pay for, and no others" {
  units = each(1, 5, 12)
  var game = Game(two_loops())
  expect game.necks.map(neck => neck.price()) == [4, 8]
  game.flood(units)
  expect game.dam.released == units
  expect game.countries == match units {
    1 => [:rosmark, :rosmark]
    5 => [:ambria, :rosmark]
    else => [:ambria, :ambria]
  }
}

test "a flood rises a unit at a time, and the next one starts again from 1" {
  var game = Game(two_loops()), heights = List<Int>()
  for _ in 0..2 {
    game.open_gate()
    while game.dam.is_open {
      heights.extend(game.surges.filter(it => it.front == 0).map(it => Int(it.height)))
      game.advance()
    }
  }

  // The second flood has only the thaw that came during the first.
  expect heights == [1, 2, 3, 4, 5, 6, 7, 8, 9, 10, 11, 12, 1, 2, 3]
}

test "a cut is reported, along with the village that it moves" {
  var game = Game(two_loops())
  game.flood(5)
  expect game.events.map(event => event.change) == [:cut(0), :moved(0, :ambria)]
  expect game.count_home() == 2
}

test "small floods don't add up to a large one" {
  var game = Game(two_loops())
  for _ in 0..5 {
    game.open_gate()
    game.shut_gate()
    game.advance()
  }

  run_for(edit game, ticks_per_year)
  expect game.dam.released == 5 and game.river.lakes.is_empty()
}

test "a gate that's held for ever spends only what the dam held" {
  var game = Game(two_loops())
  game.open_gate()
  run_for(edit game, 3 * ticks_per_year)
  expect game.dam.released == 12 and game.dam.stored == 9
}

test "the game ends with fifty maps, and the gate stays shut" {
  var game = game_at(two_loops(), last_tick - 1)
  game.open_gate()
  expect not game.is_over() and game.surveys.size == 49
  run_for(edit game, 5)
  game.open_gate()
  expect game.is_over() and game.surveys.size == 50
  expect game.dam.released == 1 and not game.dam.is_open
}

test "a lake is on the map of the year that it was cut off, and on none before" {
  var game = game_at(two_loops(), ticks_per_year)
  game.flood(5)
  expect game.surveys[0].countries[0] == :rosmark and game.river.lakes_by(0).is_empty()
  expect game.surveys[1].countries[0] == :ambria and game.river.lakes_by(1).size == 1
}

test "fifty years of floods leave the villages and every old lake as they were" {
  var valley = two_loops()
  valley.river.lakes = List.filled_by(40, i => Lake { shore: [at(F64(i), 50)], year: i - 40 })
  var game = Game(valley)
  game.flood(12)
  run_for(edit game, last_tick)
  expect game.valley == valley
  expect game.river.lakes.size == 42 and game.river.lakes[..40] == valley.river.lakes[..]
}

test "a game lists each flood with the units that it really released, under the year it began" {
  var game = game_at(two_loops(), 39)
  game.open_gate()
  run_for(edit game, 60)
  game.flood(2)
  expect game.floods == [Flood { tick: 39, units: 12 }, Flood { tick: 99, units: 2 }]
  expect [0, 1, 2].map(year => game.flood_sizes(year)) == [[12], [], [2]]
}

test "a press at an empty dam is no flood" {
  var game = Game(Valley { ..two_loops(), water: 0 })
  game.flood(3)
  expect game.floods.is_empty()
}
