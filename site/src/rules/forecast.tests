import ./ancient
import ./charts { Chart }
import ./flood { Flood }
import ./plan
import ./playing { after_flood, drain_to, game_at, run_for }
import ./samples { at, in_rock, two_loops, village_in_each_loop }
import ./valley { Valley, Village }

test "a flood of 4 would free Upton, and one of 8 would strand Downton too" {
  all = estimates(Game(two_loops()))
  expect all.steps() == [
    Forecast { units: 4, frees: [0], strands: [] },
    Forecast { units: 8, frees: [0], strands: [1] },
  ]
  expect best(all.by_size)?.units == 4
}

test "no flood is best when none does any good" {
  var valley = two_loops()
  valley.villages[0].wish = :rosmark
  expect best(estimates(Game(valley)).by_size) is none
}

test "the best first flood in a charted valley does what was forecast" (chart: Chart) {
  valley = Valley { ..chart.valley(), water: 12 }
  start = Game(valley)
  advised = best(estimates(start).by_size) else panic("every chart opens with a cut to make")

  // The water has passed by the third map.
  after = plan.play(valley, [Flood { tick: 0, units: advised.units }]).surveys[2].countries
  for i, country in after { expect (country != start.countries[i]) == advised.moves(i) }
}

// This is River No. 77. Tansy's neck costs 9, and shares a bank with Sedgely's, which costs 11. The
// eleventh unit gets there first, since it cuts two loops on the way and needn't go round them.
test "a flood that takes a short cut can reach a dearer neck first" {
  villages: List<Village> = [
    Village { name: "Sedgely", place: at(761, 342), wish: :ambria },
    Village { name: "Tansy", place: at(832, 459), wish: :rosmark },
  ]
  valley = Valley { ..ancient.empty_valley(77), villages, water: 12 }
  expect Game(valley).countries == [:rosmark, :ambria]
  expect plan.play(valley, [Flood { tick: 0, units: 11 }]).surveys[2].countries
    == [:ambria, :ambria]
  expect estimates(Game(valley)).by_size[11 - 1].frees == [0]
}

test "where the banks hold still, a flood of any size does just what was forecast" (seed: u16) {
  set_time_limit(5m)
  start = Game(in_rock(village_in_each_loop(seed)))
  all = estimates(start)
  for units in 1..=capacity {
    expected = all.by_size[units - 1]
    for i, country in after_flood(start, units).countries {
      has_moved = country != start.countries[i]
      expect expected.frees.has(i) == (has_moved and country == :ambria)
      expect expected.strands.has(i) == (has_moved and country == :rosmark)
    }
  }
}

fn expect_outcome(forecast: Forecast, start: Game, end: Game) {
  for i, country in end.countries { expect (country != start.countries[i]) == forecast.moves(i) }
}

// Each size of flood is played as soon as the dam can pay for it, if it ever can.
test "a forecast counts only on the water and the time that are left" {
  set_time_limit(5m)
  (melt, stored) = (each(0, 1, 3), each(0, 2, 6, 12))
  var full = game_at(in_rock(Valley { ..two_loops(), melt }), last_tick - 160)
  while not full.is_over() {
    // Single units cut nothing here.
    var start = copy full
    drain_to(edit start, stored)
    all = estimates(start)
    var saving = copy start
    for units in 1..=capacity {
      while saving.dam.stored < units and not saving.is_over() { saving.advance() }
      expect_outcome(all.by_size[units - 1], start, after_flood(saving, units))
    }

    run_for(edit full, 13)
  }
}

test "on every late tick, a flood is forecast to do the same before the press and during it" {
  set_time_limit(2m)
  units = each(4, 8)
  var start = game_at(in_rock(two_loops()), last_tick - 70)
  while not start.is_over() {
    end = after_flood(start, units)
    expect_outcome(estimates(start).by_size[units - 1], start, end)
    var held = copy start
    held.open_gate()
    while held.dam.is_open and held.dam.spent <= units {
      expect_outcome(estimates(held).by_size[units - 1], held, end)
      held.advance()
    }

    start.advance()
  }
}
