// A flood that's begun from a pause does just what was promised there, so no estimate is better.
import ./forecast { Forecasts }
import ./game { Game }

// What was promised on a pause, and where the game then stood.
pub data Following { promised: Forecasts, tick: Int, earlier_floods: Size }

pub fn Following.begun_in(game: Game, take promised: Forecasts) -> Following {
  Following { promised, tick: game.tick, earlier_floods: game.floods.size }
}

// The promises apply while that flood pours. If it ends at the advised size, that one goes on
// applying until its water has left the river or another flood begins.
pub fn Following.applies_to(self, game: Game) -> Bool {
  latest = game.floods.last() else return false
  if game.floods.size != @earlier_floods + 1 or latest.tick != @tick { return false }
  game.dam.is_open or (@promised.advised()?.units == latest.units and not game.surges.is_empty())
}
