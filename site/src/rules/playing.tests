// The tests' own ways of playing a game. They never call `logbook` or `promise`, which they check.
import ./flood { Flood }
import ./game { Game }
import ./plan
import ./valley { Valley }

pub fn run_for(edit game: Game, ticks: Int) {
  for _ in 0..ticks { game.advance() }
}

pub fn run_to(edit game: Game, tick: Int) { run_for(edit game, tick - game.tick) }

// A game that has reached this tick with no flood.
pub fn game_at(valley: Valley, tick: Int) -> Game {
  var game = Game(valley)
  run_to(edit game, tick)
  game
}

// Holds the gate until this many units have left, and leaves it open.
pub fn hold_for(edit game: Game, units: Int) {
  game.open_gate()
  while game.dam.spent < units { game.advance() }
}

// Releases single units, all in this tick, until the dam holds no more than this.
pub fn drain_to(edit game: Game, stored: Int) {
  while game.dam.stored > stored {
    game.open_gate()
    game.shut_gate()
  }
}

pub fn let_water_pass(edit game: Game) {
  while not game.surges.is_empty() and not game.is_over() { game.advance() }
}

// Plays a flood, which may be of no units, until the water has left the river or the game is over.
pub fn after_flood(start: Game, units: Int) -> Game {
  floods = [Flood { tick: start.tick, units }].filter(it => it.units > 0)
  var played = copy start
  if units > 0 { plan.play_tick(edit played, floods) }
  while not played.surges.is_empty() and not played.is_over() {
    plan.play_tick(edit played, floods)
  }

  played
}
