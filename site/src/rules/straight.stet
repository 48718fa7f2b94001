// What it means to play some floods straight through from 1901. Only claims use this.
import ./flood { Flood, ticks_per_unit }
import ./game { Game, last_tick }
import ./valley { Valley }

// Whether a game is, in every part, the one that its floods draw by its tick. Only the gate may
// differ, since a flood can be let go at any time before its next unit is due.
pub spec fn is_straight(game: Game) -> Bool {
  straight = drawn(game.valley, game.floods, game.tick) else return true
  identical(some(game), if game.dam.is_open { some(straight) } else { let_go(straight) })
}

// This works back from the last thing that happened. Each flood is let go as late as it can be.
spec fn drawn(valley: Valley, floods: [Flood], tick: Int) -> Game? {
  decreases (max(tick, 0), floods.size)

  if floods.last() is some(latest) {
    earlier = floods[..floods.size - 1]
    since = tick - (latest.tick + (latest.units - 1) * ticks_per_unit)
    if since == 0 and latest.units <= 1 { return pressed(let_go(drawn(valley, earlier, tick))) }
    if tick > 0 and since == 0 {
      return ticked(
        drawn(valley, earlier + [Flood { ..latest, units: latest.units - 1 }], tick - 1)
      )
    }

    if tick > 0 and since < ticks_per_unit { return ticked(drawn(valley, floods, tick - 1)) }
  }

  if tick > 0 { ticked(let_go(drawn(valley, floods, tick - 1))) } else { begun(valley) }
}

// A claim can't call a method that edits its game. To a proof, a call that doesn't return is none.
fn begun(valley: Valley) -> Game? { Game(valley) }

fn pressed(game: Game?) -> Game? {
  var next = try game
  next.open_gate()
  next
}

fn let_go(game: Game?) -> Game? {
  var next = try game
  next.shut_gate()
  next
}

fn ticked(game: Game?) -> Game? {
  var next = try game
  next.advance()
  next
}

// Until its next unit is due, an open gate makes no difference.
proof fn gate_is_idle(game: Game) {
  require game.tick + 1 - game.last_release < ticks_per_unit
    or not game.dam.is_open
    or game.dam.spent == game.dam.allowance
    or game.tick + 1 >= last_tick
  claim if ticked(game) is some(held) and ticked(let_go(game)) is some(shut) {
    identical(let_go(held), some(shut))
  }
}

// A tick either adds a unit to the latest flood, or leaves the floods as they were.
pub proof fn stays_straight(game: Game) {
  require is_straight(game)
  claim if ticked(game) is some(next) { is_straight(next) }

  if ticked(game) is some(next) and not game.is_over() {
    spec before = drawn(game.valley, game.floods, game.tick)
    spec after = drawn(next.valley, next.floods, next.tick)
    prove identical(next.valley, game.valley) and next.tick == game.tick + 1
    if next.dam.released > game.dam.released {
      spec n = game.floods.size
      prove game.dam.is_open and next.dam.is_open and n > 0 and next.floods.size == n
      prove next.last_release == next.tick and next.floods[n - 1].units > 1
      prove identical(
        next.floods[..n - 1]
          + [Flood { ..next.floods[n - 1], units: next.floods[n - 1].units - 1 }],
        game.floods[..],
      )
      prove identical(after, ticked(before))
      prove is_straight(next)
    } else {
      prove identical(next.floods, game.floods) and next.last_release == game.last_release
      if not game.floods.is_empty() and next.tick - game.last_release < ticks_per_unit {
        prove identical(after, ticked(before))
        if before is some(straight) {
          prove straight.tick == game.tick and straight.last_release == game.last_release
          gate_is_idle(straight)
        }

        prove is_straight(next)
      } else {
        prove identical(after, ticked(let_go(before)))
        prove not next.dam.is_open
        gate_is_idle(game)
        prove is_straight(next)
      }
    }
  }
}
