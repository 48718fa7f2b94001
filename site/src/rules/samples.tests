// Rivers and floods for the other tests to share. Most rivers are simple enough to work out by
// hand.
import ./ancient
import ./game { Game }
import ./meander { spacing }
import ./outlook
import ./point { Point }
import ./river { River }
import ./valley { Valley, Village }

// Floods that win First Thaw, spelled as in a link. They're in a file so that test/back.mjs can
// read them too.
const first_thaw_win_file: Str = embed "first_thaw_win.txt"
pub const first_thaw_win: Str = first_thaw_win_file.trim()
pub const winning_link: Text = "/?valley=first_thaw&floods={first_thaw_win}"

pub fn at(x: F64, y: F64) -> Point { Point { x, y } }

// A channel that runs straight from each corner to the next.
pub fn through(corners: [Point]) -> List<Point> {
  var channel: List<Point> = [corners[0]]
  for i in 1..corners.size {
    steps = (corners[i].distance_to(corners[i - 1]) / spacing).ceil().to_int_clamped(1, 1000)
    for step in 1..=steps {
      channel.push(corners[i - 1].toward(corners[i], F64(step) / F64(steps)))
    }
  }

  channel
}

// The corners of a loop that reaches into Ambria from a river at y = 340. Its neck is centered on
// `x`, and (x, 230) is well inside it.
pub fn loop_at(x: F64, gap: F64) -> List<Point> {
  half = gap / 2.0
  side = [
    at(half + 60.0, 340),
    at(half + 12.0, 330),
    at(half, 305),
    at(half + 12.0, 280),
    at(75, 240),
    at(60, 180),
  ]
  side.map(it => at(x - it.x, it.y)) + side.reversed().map(it => at(x + it.x, it.y))
}

pub fn channel_with(loops: [Point]) -> List<Point> {
  through([at(-20, 340)] + loops + [at(1260, 340)])
}

// Upton is stranded behind a neck that costs 4, and Downton is at home behind one that costs 8.
pub fn two_loops() -> Valley {
  Valley {
    river: River { channel: channel_with(loop_at(300, 31) + loop_at(800, 47)) },
    villages: [
      Village { name: "Upton", place: at(300, 230), wish: :ambria },
      Village { name: "Downton", place: at(800, 230), wish: :rosmark },
    ],
    water: 12,
  }
}

// A made-up river with a full dam, and a village in each of its loops.
pub fn village_in_each_loop(seed: Int) -> Valley {
  empty = ancient.empty_valley(seed)
  villages = outlook.stakes(Game(empty)).map(stake => {
    place = stake.shore[0].toward(stake.shore[stake.shore.size / 2], 0.7)
    Village { name: "", place, wish: :ambria }
  })

  Valley { ..empty, villages, water: 12 }
}

// The same valley, moved into the hard ground beyond the map, where no bank wears at all.
pub fn in_rock(valley: Valley) -> Valley {
  away = at(2000, 0)
  Valley {
    ..valley,
    river: River { channel: valley.river.channel.map(point => point + away) },
    villages: valley.villages.map(it => Village { ..it, place: it.place + away }),
  }
}

// A made-up river with villages of both wishes, in its loops and so near its banks that a growing
// bend may pass them. They're called "<0>", "<1>" and so on.
pub fn crowded(seed: Int) -> Valley {
  valley = village_in_each_loop(seed)
  by_banks = List.filled_by(4, i => valley.river.channel[30 + 25 * i] + at(2, 2))
  places = valley.villages.map(village => village.place) + by_banks
  villages = List.filled_by(places.size, i => {
    Village { name: "<{i}>", place: places[i], wish: if i % 2 == 0 { :ambria } else { :rosmark } }
  })

  Valley { ..valley, villages }
}
