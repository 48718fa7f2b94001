import ./destination { Destination }
import ./game { last_tick, ticks_per_year }
import ./samples { after_flood, in_rock, two_loops }

fn left_alone(destination: Destination, ticks: Int = 0) -> Game {
  var game = Game(destination.valley())
  for _ in 0..ticks { game.advance() }
  game
}

// Who is moved by each size of flood, from 1 up.
fn moved_by_size(game: Game) -> List<Text> {
  promises(game)[1..].map(promise => {
    freed = promise.freed.map(i => "+{game.valley.villages[i].name}")
    (freed + promise.stranded.map(i => "-{game.valley.villages[i].name}")).join("")
  })
}

test "on River No. 8, no flood that the dam can pay for moves anyone" {
  set_time_limit(2m)
  expect moved_by_size(left_alone(:uncharted(8))) == List.filled(8, "")
}

test "on River No. 6, a flood of 4 frees one more village than any larger one" {
  set_time_limit(2m)
  expect moved_by_size(left_alone(:uncharted(6)))
    == ["", "", "", "+Mallow+Yarrow", "+Yarrow", "+Yarrow", "+Yarrow", "+Yarrow"]
}

test "on River No. 101, a flood of 8 frees Fenwick in place of Loachley" {
  set_time_limit(2m)
  expect moved_by_size(left_alone(:uncharted(101)))[4..]
    == ["+Loachley+Yarrow", "+Loachley+Yarrow", "+Loachley+Yarrow", "+Fenwick+Yarrow"]
}

test "on River No. 19 as 1902 begins, only a flood of 10 frees Quill" {
  set_time_limit(2m)
  moved = moved_by_size(left_alone(:uncharted(19), ticks: ticks_per_year))
  expect moved.map(it => it.contains("+Quill")) == List.filled_by(11, i => i + 1 == 10)
}

test "a promise goes only as far as the end of 1950" {
  set_time_limit(2m)
  var game = left_alone(:charted(:first_thaw), ticks: last_tick - ticks_per_year)
  expect moved_by_size(game)[4] == "+Mallow+Osier"
  while not game.is_over() {
    for promise in promises(game) {
      for i, country in after_flood(game, promise.units).countries {
        expect promise.moves(i) == (country != game.countries[i])
      }
    }

    for _ in 0..5 { game.advance() }
  }
}

test "water that's on its way counts toward every size, even with the dam empty" {
  var game = Game(in_rock(two_loops()))
  game.open_gate()
  while game.dam.spent < 4 { game.advance() }
  game.shut_gate()
  expect promises(game)[0].freed == [0]
  expect moved_by_size(game) == List<Text>.filled(7, "+Upton") + ["+Upton-Downton"]
  while game.dam.stored > 0 {
    game.open_gate()
    game.shut_gate()
  }

  expect promises(game) == [Forecast { units: 0, freed: [0], is_exact: true }]
}
