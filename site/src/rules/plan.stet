// Plays a whole game from its floods, which are written down beforehand.
import ./flood { Flood }
import ./game { Game }
import ./valley { Valley, Village }

// Plays the floods out to the end of the game. Each stops early if the dam runs dry.
pub fn play(valley: Valley, floods: [Flood]) -> Game {
  claim result.is_over() and identical(result.valley, valley)

  var played = Game(valley)
  while not played.is_over() { play_tick(edit played, floods) }
  played
}

pub fn play_tick(edit played: Game, floods: [Flood]) {
  if floods.any(it => it.tick == played.tick) { played.open_gate() }
  if not floods.any(it => it.is_held_at(played.tick)) { played.shut_gate() }
  played.advance()
}

// The villages have no effect on the river, so the same floods leave it in the same place.
pub proof fn villages_do_not_steer(valley: Valley, villages: List<Village>, floods: [Flood]) {
  spec settled = Valley { ..valley, villages }
  claim if play(valley, floods) returns one and play(settled, floods) returns other {
    identical(one.river, other.river)
  }

  if play(valley, floods) returns one and play(settled, floods) returns other {
    ticks = play.given(valley, floods).passes()
    other_ticks = play.given(settled, floods).passes()
    prove ticks >= 0 and other_ticks >= 0
    prove play.given(valley, floods).reaches(ticks)
    prove play.given(settled, floods).reaches(other_ticks)
    prove identical(one, play.given(valley, floods).after(ticks).played)
    prove identical(other, play.given(settled, floods).after(other_ticks).played)
    flow_alike(valley, settled, floods, min(ticks, other_ticks))
    prove ticks == other_ticks
  }
}

// The two games keep in step, by induction on the ticks.
proof fn flow_alike(one: Valley, other: Valley, floods: [Flood], ticks: Int) {
  require ticks >= 0
  require identical(other, Valley { ..one, villages: other.villages })

  claim if play.given(one, floods).reaches(ticks) and play.given(other, floods).reaches(ticks) {
    game = play.given(one, floods).after(ticks).played
    game.flows_like(play.given(other, floods).after(ticks).played)
  }

  if ticks > 0
      and play.given(one, floods).reaches(ticks)
      and play.given(other, floods).reaches(ticks) {
    flow_alike(one, other, floods, ticks - 1)
    game = play.given(one, floods).after(ticks - 1).played
    tick_alike(game, play.given(other, floods).after(ticks - 1).played, floods)
  }
}

proof fn tick_alike(one: Game, other: Game, floods: [Flood]) {
  require one.flows_like(other)
  claim if ticked(one, floods) returns next and ticked(other, floods) returns other_next {
    next.flows_like(other_next)
  }
}

// A claim can't call play_tick itself, since that edits its game.
fn ticked(played: Game, floods: [Flood]) -> Game {
  var next = played
  play_tick(edit next, floods)
  next
}
