// A whole game's floods, written down.
import ./flood { ticks_per_unit }
import ./game { Game }
import ./valley { Valley }

pub data Flood { tick: Int, units: Int }

// Plays the floods out to the end of the game. Each stops early if the dam runs dry.
pub fn play(valley: Valley, floods: [Flood]) -> Game {
  var played = Game(valley)
  while not played.is_over() { play_tick(edit played, floods) }
  played
}

pub fn play_tick(edit played: Game, floods: [Flood]) {
  if floods.any(it => it.tick == played.tick) { played.open_gate() }
  if not floods.any(it => it.is_held_at(played.tick)) { played.shut_gate() }
  played.advance()
}

fn Flood.is_held_at(self, tick: Int) -> Bool {
  @tick <= tick < @tick + (@units - 1) * ticks_per_unit
}
