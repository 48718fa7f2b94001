// These check which counsel is given when. ../words.tests holds each sentence to the truth.
import ./playing { hold_for, let_water_pass }
import ./promise
import ./samples { in_rock, two_loops }

fn counsel_in(game: Game, is_running: Bool, search: Search, begun_from: Pause? = none) -> Counsel {
  counsel(game, is_running, search, begun_from, () => forecast.estimates(game))
}

// Upton's neck costs 4, and Downton's 8.
fn hold_for_upton(is_estimate: Bool) -> Advice {
  Advice {
    kind: :hold(4, Outcome { frees: [0], strands: [] }),
    is_estimate,
    warning: :larger_flood(8, [1], is_estimate),
  }
}

test "the advice is a promise only if the years are stopped and the search has found one" {
  game = Game(in_rock(two_loops()))
  found = Search.found(promise.promises(game))
  (is_running, search, certainty): (Bool, Search, Certainty) = each(
    (true, found, :needs_pause),
    (false, :looking, :looking),
    (false, :failed, :failed),
    (false, found, :promised(12)),
  )

  given = counsel_in(game, is_running, search)
  expect given.certainty == certainty
  expect given.advice == hold_for_upton(is_estimate: certainty is not :promised(_))
}

test "a promise is followed while its flood pours, and then only if that ends at the advised size" {
  units = each(3, 4, 5)
  var game = Game(in_rock(two_loops()))
  promised = counsel_in(game, false, :found(promise.promises(game))).forecasts
  pause = Pause.of_game(game, promised)
  hold_for(edit game, units)
  expect counsel_in(game, true, :looking, pause)
    == Counsel { certainty: :following, advice: hold_for_upton(false), forecasts: promised }

  game.shut_gate()
  shut = counsel_in(game, true, :looking, pause)
  expect shut.certainty == if units == 4 { :following } else { :needs_pause }
  expect (shut.advice.kind is :enough(_)) == (units == 4)
  expect shut.forecasts == forecast.estimates(game)

  let_water_pass(edit game)
  expect counsel_in(game, true, :looking, pause).certainty == :needs_pause
}
