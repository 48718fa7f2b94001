// What a flood would really do, found by playing a copy of the game. That's too slow to do on every
// tick, so it's kept for when the years are stopped.
import ./dam { Units }
import ./forecast { Forecast }
import ./game { Game }

// One for each size that the dam can pay for. The first is for no more water at all.
pub fn promises(game: Game) -> List<Forecast> {
  require not game.dam.is_open
  claim result.size == game.dam.stored + 1
  claim every units, promise in result { promise.units == units and promise.is_exact }
  claim every units, promise in result {
    if played_out(game, units) returns end { promise.names_moves(game, end.countries) }
  }

  List.filled_by(game.dam.stored + 1, units => promise_for(game, units))
}

fn promise_for(game: Game, units: Units) -> Forecast {
  require not game.dam.is_open and units <= game.dam.stored

  end = played_out(game, units)
  Forecast {
    ..Forecast.of_moves(game, units, end.countries),
    is_exact: true,
    is_cut_short: not end.surges.is_empty(),
  }
}

// Begins a flood now, and releases nothing after it.
fn played_out(game: Game, units: Units) -> Game {
  require not game.dam.is_open and units <= game.dam.stored
  claim identical(result.valley, game.valley)

  // Unless 1950 ends first, just that much water is released, and all of it has left the river.
  claim result.is_over()
    or (result.dam.released == game.dam.released + units and result.surges.is_empty())

  var ahead = copy game
  if units > 0 { ahead.open_gate() }
  while ahead.dam.is_open and ahead.dam.spent < units {
    invariant if units > 0 and not game.is_over() {
      ahead.dam.released == game.dam.released + ahead.dam.spent
        and ahead.dam.spent <= units <= ahead.dam.allowance
    }

    ahead.advance()
  }

  ahead.shut_gate()
  prove ahead.is_over() or ahead.dam.released == game.dam.released + units
  while not ahead.surges.is_empty() and not ahead.is_over() { ahead.advance() }
  ahead
}
