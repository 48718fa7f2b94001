import ./charts { Chart }
import ./destination { Destination }
import ./game { last_tick, ticks_per_year }
import ./playing { after_flood, drain_to, game_at, hold_for, run_for }
import ./samples { in_rock, two_loops }

// Who is moved by each size of flood, from 1 up.
fn moved_by_size(game: Game) -> List<Text> {
  promises(game)[1..].map(promise => {
    freed = promise.frees.map(i => "+{game.valley.villages[i].name}")
    (freed + promise.strands.map(i => "-{game.valley.villages[i].name}")).join("")
  })
}

test "on River No. 8, no flood that the dam can pay for moves anyone" {
  set_time_limit(2m)
  expect moved_by_size(Game(Destination.uncharted(8).valley())) == List.filled(8, "")
}

test "on River No. 6, a flood of 4 frees one more village than any larger one" {
  set_time_limit(2m)
  expect moved_by_size(Game(Destination.uncharted(6).valley()))
    == ["", "", "", "+Mallow+Yarrow", "+Yarrow", "+Yarrow", "+Yarrow", "+Yarrow"]
}

test "on River No. 101, a flood of 8 frees Fenwick in place of Loachley" {
  set_time_limit(2m)
  expect moved_by_size(Game(Destination.uncharted(101).valley()))[4..]
    == ["+Loachley+Yarrow", "+Loachley+Yarrow", "+Loachley+Yarrow", "+Fenwick+Yarrow"]
}

test "on River No. 19 as 1902 begins, only a flood of 10 frees Quill" {
  set_time_limit(2m)
  moved = moved_by_size(game_at(Destination.uncharted(19).valley(), ticks_per_year))
  expect moved.map(it => it.contains("+Quill")) == List.filled_by(11, i => i + 1 == 10)
}

test "a promise goes only as far as the end of 1950" {
  set_time_limit(2m)
  var game = game_at(Chart.first_thaw.valley(), last_tick - ticks_per_year)
  expect moved_by_size(game)[4] == "+Mallow+Osier"
  while not game.is_over() {
    for promise in promises(game) {
      for i, country in after_flood(game, promise.units).countries {
        expect promise.moves(i) == (country != game.countries[i])
      }
    }

    run_for(edit game, 5)
  }
}

test "water that's on its way counts toward every size, even with the dam empty" {
  var game = Game(in_rock(two_loops()))
  hold_for(edit game, 4)
  game.shut_gate()
  expect promises(game)[0].frees == [0]
  expect moved_by_size(game) == List<Text>.filled(7, "+Upton") + ["+Upton-Downton"]
  drain_to(edit game, 0)
  expect promises(game) == [Forecast { units: 0, frees: [0], is_exact: true }]
}
