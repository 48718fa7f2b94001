// Decides what the keeper is told, and how sure it is. ../words only puts that into sentences.
import ./dam { Units }
import ./forecast { Forecast, Forecasts }
import ./game { Game, years }
import ./outlook

// The advice, how sure it is, and the forecasts for the gauge and the list of villages.
pub data Counsel { certainty: Certainty, advice: Advice, forecasts: Forecasts }

pub type Certainty =
  // The years are running, so there are only estimates.
  | needs_pause
  // The years are stopped, but the promises haven't come yet, or never will.
  | looking
  | failed
  // The years are stopped, and each flood that the dam can pay for has its promise.
  | promised(up_to: Units)
  // A flood was begun from such a pause, so its promises are better than any estimate.
  | following

// Even on a pause, some advice is about floods that nobody has tried, and is an estimate.
pub data Advice { kind: Kind, is_estimate: Bool = false, warning: Warning? = none }

// Villages are given by their positions in the valley's list.
pub type Kind =
  // Every wish is granted, and no flood is needed to keep it so.
  | everyone_home
  // The water on its way is promised to do good, and more would do no better.
  | enough(Outcome)
  // It's estimated to free everyone that the best flood would.
  | seems_enough
  // A flood would help, and the dam can pay for it now, or can't yet.
  | hold(units: Int, outcome: Outcome)
  | save_up(units: Int, outcome: Outcome)
  // The flood that's pouring has gone too far for the pause's advice to be true.
  | gone_past(Outcome)
  // No flood helps, and the rest say why. Here it's for want of time or water.
  | too_late
  // Only the estimate frees this village, and the promises show that it's wrong.
  | banks_would_shift(village: Size)
  // This village is behind a neck that no flood would cut.
  | other_neck_first(village: Size)
  | no_cut_yet

// What a flood does. Those that it saves or still loses are whom the water on its way would strand.
pub data Outcome {
  frees: List<Size>,
  strands: List<Size>,
  saves: List<Size> = [],
  still_loses: List<Size> = [],
}

pub type Warning =
  // The water on its way is sure to strand these villages.
  | sure_loss(villages: List<Size>)
  // This is the next size of flood that would strand someone new.
  | larger_flood(units: Int, villages: List<Size>, is_estimate: Bool)
  // Nobody is in danger now, but the banks wear even without a flood.
  | river_creeps

// How the search for a pause's promises stands. It fails if the worker's script can't be loaded.
pub type Search = looking | failed | found(List<Forecast>)

// The pause that the latest flood was begun from: what was promised, and where the game stood.
pub data Pause { promised: Forecasts, tick: Int, earlier_floods: Size }

pub fn Pause.of_game(game: Game, take promised: Forecasts) -> Pause {
  Pause { promised, tick: game.tick, earlier_floods: game.floods.size }
}

// Its promises are followed while that flood pours. If it ends at the advised size, they go on
// being followed until its water has left the river or another flood begins.
fn Pause.is_followed_in(self, game: Game) -> Bool {
  latest = game.floods.last() else return false
  if game.floods.size != @earlier_floods + 1 or latest.tick != @tick { return false }
  game.dam.is_open or (@promised.advised()?.units == latest.units and not game.surges.is_empty())
}

// The estimates take time, so they're asked for only if they're needed.
pub fn counsel(
  game: Game,
  is_running: Bool,
  search: Search,
  begun_from: Pause?,
  estimates: fn() -> Forecasts,
) -> Counsel {
  if not is_running {
    return match search {
      :looking => weighed(game, :looking, estimates())
      :failed => weighed(game, :failed, estimates())
      :found(promises) =>
        weighed(game, :promised(game.dam.stored), estimates().with_promises(promises))
    }
  }

  if begun_from is some(pause) and pause.is_followed_in(game) {
    return Counsel {
      certainty: :following,
      advice: as_promised(game, pause.promised),
      // Once the gate has shut, the gauge and the list are about a next flood.
      forecasts: if game.dam.is_open { pause.promised } else { estimates() },
    }
  }

  weighed(game, :needs_pause, estimates())
}

fn weighed(game: Game, certainty: Certainty, take forecasts: Forecasts) -> Counsel {
  Counsel { certainty, advice: weigh(game, forecasts), forecasts }
}

// The advice that these forecasts call for.
fn weigh(game: Game, all: Forecasts) -> Advice {
  coming = all.under_way
  best = all.advised() else return without_flood(game, all)

  // A promise has counted the water on its way, but an estimate has left it out.
  if not coming.is_exact and best.frees.all(village => coming.frees.has(village)) {
    return Advice { kind: :seems_enough, is_estimate: true }
  }

  (units, result) = (best.units, outcome_beside(best, coming))
  Advice {
    kind: if units <= game.dam.largest_flood() {
      :hold(units, result)
    } else {
      :save_up(units, result)
    },
    is_estimate: not best.is_exact,
    warning: warning(all, best),
  }
}

fn without_flood(game: Game, all: Forecasts) -> Advice {
  coming = all.under_way
  if game.score().grants_every_wish() {
    return Advice { kind: :everyone_home, warning: sure_loss(all, besides: []) else :river_creeps }
  }

  if coming.gain() > 0 {
    if not coming.is_exact { return Advice { kind: :seems_enough, is_estimate: true } }
    return Advice { kind: :enough(outcome(coming)) }
  }

  // No later flood has been tried, so that it's too late is an estimate even on a pause.
  if seems_too_late(game, all) {
    return Advice { kind: :too_late, is_estimate: true, warning: warning(all, none) }
  }

  Advice {
    kind: why_wait(game, all),
    is_estimate: not coming.is_exact,
    warning: warning(all, none),
  }
}

// The last year has no thaw to wait for, and little time to grow a bend and then cut it.
fn seems_too_late(game: Game, all: Forecasts) -> Bool {
  if game.surveys.size >= years - 1 { return true }
  forecast.best(all.given_time) is some(wanted) and all.by_size[wanted.units - 1].is_cut_short
}

// A green neck may be on the map even though no flood can use it, which needs explaining.
fn why_wait(game: Game, all: Forecasts) -> Kind {
  hoped_for = forecast.best(all.given_time)?.frees else []
  if first_unmoved(hoped_for, all.by_size) is some(missed) { return :banks_would_shift(missed) }

  behind_necks = outlook.stakes(game).flat_map(stake => stake.frees)
  blocked = first_unmoved(behind_necks, all.by_size + all.given_time) else return :no_cut_yet
  :other_neck_first(blocked)
}

fn first_unmoved(villages: [Size], floods: [Forecast]) -> Size? {
  villages.first_where(village => not floods.any(it => it.moves(village)))
}

// The advice while a pause's promises are being followed.
fn as_promised(game: Game, promised: Forecasts) -> Advice {
  so_far = promised.by_size[game.dam.spent - 1]
  if not game.dam.is_open {
    return Advice { kind: :enough(outcome_beside(so_far, promised.under_way)) }
  }

  meant = match promised.advised() {
    some(advised) if advised.is_exact => advised
    else => promised.under_way
  }

  // What was said on the pause stands, until the flood has gone too far for it to be true.
  if so_far.units <= meant.units or so_far.moves_same_as(meant) { return weigh(game, promised) }
  Advice { kind: :gone_past(outcome(so_far)), warning: warning(promised, so_far) }
}

fn outcome(flood: Forecast) -> Outcome { Outcome { frees: flood.frees, strands: flood.strands } }

// Compares a flood with releasing nothing, which only a promise has allowed for.
fn outcome_beside(flood: Forecast, under_way: Forecast) -> Outcome {
  if not flood.is_exact { return outcome(flood) }
  Outcome {
    frees: flood.frees,
    strands: without(flood.strands, under_way.strands),
    saves: without(under_way.strands, flood.strands),
    still_loses: under_way.strands.filter(village => flood.strands.has(village)),
  }
}

// The first danger that the advice hasn't told of. `flood` is the one that it's about, if any.
fn warning(all: Forecasts, flood: read Forecast?) -> Warning? {
  (units, told_of) = (flood?.units else 0, flood?.strands else [])

  // A promised flood's outcome has already allowed for the water on its way.
  if flood?.is_exact != true and sure_loss(all, besides: told_of) is some(loss) { return loss }
  for larger in all.by_size {
    victims = without(larger.strands, told_of)
    if larger.units > units and not victims.is_empty() {
      return :larger_flood(larger.units, victims, not larger.is_exact)
    }
  }

  none
}

fn sure_loss(all: Forecasts, besides: [Size]) -> Warning? {
  victims = without(all.under_way.strands, besides)
  if all.under_way.is_exact and not victims.is_empty() { :sure_loss(victims) } else { none }
}

fn without(villages: [Size], others: [Size]) -> List<Size> {
  villages.filter(village => not others.has(village))
}
