// What a flood of each size would do. The estimates here are quick, since they take the banks to
// stay as they are. The banks do wear while a flood runs, so ./promise has the exact answers.
import ./border { Country }
import ./dam { Units, capacity }
import ./flood { Surge, surge_length, ticks_per_unit }
import ./game { Game, last_tick, ticks_per_year }
import ./meander
import ./neck
import ./river { River }

// The villages that a flood of this many units would bring home, and those that it would strand. A
// flood is cut short if 1950 would end before it had done all that it could.
pub data Forecast {
  units: Int,
  frees: List<Size> = [],
  strands: List<Size> = [],
  is_cut_short: Bool = false,
  is_exact: Bool = false,
}

pub fn Forecast.gain(self) -> Int { @frees.size - @strands.size }
pub fn Forecast.moves(self, village: Size) -> Bool { @frees.has(village) or @strands.has(village) }

pub fn Forecast.moves_same_as(self, other: Forecast) -> Bool {
  @frees == other.frees and @strands == other.strands
}

// The forecast of a flood that would leave the villages in these countries.
pub fn Forecast.of_moves(game: Game, units: Int, countries: [Country]) -> Forecast {
  claim result.names_moves(game, countries)
  claim result.units == units and not result.is_exact

  var forecast = Forecast { units }
  for i, country in countries {
    if country == game.countries[i] { continue }
    if country == game.valley.villages[i].wish {
      forecast.frees.push(i)
    } else {
      forecast.strands.push(i)
    }
  }

  forecast
}

// It names just the villages that would change country, each by whether it would get its wish.
pub spec fn Forecast.names_moves(self, game: Game, countries: [Country]) -> Bool {
  every i: Size {
    is_moved = i < countries.size and game.countries.get(i) != countries[i]
    is_home = game.valley.villages.get(i)?.wish == countries.get(i)
    @frees.has(i) == (is_moved and is_home) and @strands.has(i) == (is_moved and not is_home)
  }
}

pub data Forecasts {
  // What the water that has already left the dam will do.
  under_way: Forecast,
  // Each size from 1 up, begun as soon as the dam can pay for it.
  by_size: List<Forecast>,
  // The same sizes, if there were no end to the years.
  given_time: List<Forecast>,
}

// The sizes at which the outcome changes, smallest first.
pub fn Forecasts.steps(self) -> List<Forecast> {
  var found = List<Forecast>(), last = Forecast { units: 0 }
  for next in @by_size {
    if not next.moves_same_as(last) { found.push(next) }
    last = next
  }

  found
}

// The flood to ask for, if any helps. A promise counts the water on its way, so it helps if it does
// better than releasing nothing. An estimate leaves that water out, so it has to beat today's
// score.
pub fn Forecasts.advised(self) -> Forecast? {
  // No promised flood leaves more villages at home than following the advice would.
  claim if @under_way.is_exact {
    followed = result else @under_way
    every other in @by_size {
      not other.is_exact
        or other.gain() < followed.gain()
        or (other.gain() == followed.gain() and (result is none or other.units >= followed.units))
    }
  }

  // Nor is water ever asked for that does no good.
  claim if result is some(chosen) {
    @by_size.has(chosen)
      and (chosen.is_exact or chosen.gain() > 0)
      and (not @under_way.is_exact or chosen.gain() > @under_way.gain())
  }

  if not @under_way.is_exact { return best(@by_size) }
  best(@by_size.filter(it => it.is_exact or it.gain() > 0), to_beat: @under_way.gain())
}

// Puts promises, which begin with a flood of no units, in the place of their estimates.
pub fn Forecasts.with_promises(self, promises: [Forecast]) -> Forecasts {
  Forecasts {
    ..self,
    under_way: promises[0],
    by_size: promises[1..] + @by_size[promises.size - 1..],
  }
}

pub fn estimates(game: Game) -> Forecasts {
  // An estimate never passes for a promise.
  claim not result.under_way.is_exact and result.by_size.all(it => not it.is_exact)

  var by_size = List<Forecast>(), given_time = List<Forecast>()
  var run = run_down(game, whole_flood(capacity))
  for units in reverse 1..=capacity {
    // The units above the highest that cut anything make no difference, so sizes can share a run.
    if units < run.highest { run = run_down(game, whole_flood(units)) }
    by_size.push(run.outcome(game, units, last_tick - soonest_start(game, units)))
    given_time.push(run.outcome(game, units, Int.max_value()))
  }

  Forecasts {
    under_way: run_down(game, game.surges).outcome(game, 0, last_tick - game.tick),
    by_size: by_size.reversed(),
    given_time: given_time.reversed(),
  }
}

// The tick at which a flood of this size could begin, or did if it's being held. That's the end of
// the game if the thaws will never pay for it.
fn soonest_start(game: Game, units: Units) -> Int {
  spec is_in_hand = game.dam.is_open and units <= game.dam.allowance
  claim if not is_in_hand {
    game.tick <= result <= last_tick and every tick in game.tick..last_tick {
      thaws = tick / ticks_per_year - game.tick / ticks_per_year
      (tick >= result) == (game.dam.stored + thaws * game.valley.melt >= units)
    }
  }

  (stored, melt) = (game.dam.stored, game.valley.melt)
  if game.dam.is_open and units <= game.dam.allowance {
    return game.last_release - (game.dam.spent - 1) * ticks_per_unit
  }

  if units <= stored { return game.tick }
  if melt == 0 { return last_tick }
  min((game.surveys.size + Int(units - stored).ceil_div(melt)) * ticks_per_year, last_tick)
}

// The surges of a flood that begins now. Those that are still to come wait in line behind the dam.
fn whole_flood(units: Units) -> List<Surge> {
  List.filled_by(units, i => Surge { height: i + 1, front: -i * surge_length })
}

// Where the villages are after each tick that changes the channel, and the highest water that cut
// anything.
data Run { stages: List<Stage> = [], highest: Int = 0 }
data Stage { ticks: Int, countries: List<Country> }

// Runs water down the river as River.flow does, but with no wear. It has to be followed tick by
// tick, since a cut gives the water behind it a head start, and can make or do away with other
// necks.
fn run_down(game: Game, take surges: List<Surge>) -> Run {
  var river = River { channel: game.river.channel }, necks = game.necks
  var run = Run {}, ticks = 0, may_be_uneven = true
  while not surges.is_empty() {
    ticks += 1
    flood.roll_on(edit surges, river.channel.size)

    // A short cut takes a few ticks to fill with points. The necks can't change at any other time.
    if may_be_uneven {
      even = meander.respaced(river.channel)
      may_be_uneven = even != river.channel
      river.channel = even
      if may_be_uneven { necks = neck.find_all(river.channel) }
    }

    while flood.first_breach(surges, necks) is some(breach) {
      run.highest = max(run.highest, flood.height_at(surges, breach.from))
      river.cut(breach, game.surveys.size)
      flood.shift_past_cut(edit surges, breach)
      necks = neck.find_all(river.channel)
      may_be_uneven = true
    }

    if may_be_uneven {
      run.stages.push(Stage { ticks, countries: game.valley.countries(river.channel) })
    }
  }

  run
}

fn Run.outcome(self, game: Game, units: Int, most_ticks: Int) -> Forecast {
  countries = @stages.last_where(it => it.ticks <= most_ticks)?.countries else game.countries
  Forecast {
    ..Forecast.of_moves(game, units, countries),
    is_cut_short: @stages.any(it => it.ticks > most_ticks),
  }
}

// The smallest of the floods that would do the most good, if any would gain more than `to_beat`.
pub fn best(all: [Forecast], to_beat: Int = 0) -> Forecast? {
  claim (result is none) == all.all(forecast => forecast.gain() <= to_beat)
  claim if result is some(chosen) {
    all.has(chosen) and every other in all {
      other.gain() < chosen.gain()
        or (other.gain() == chosen.gain() and other.units >= chosen.units)
    }
  }

  all.filter(it => it.gain() > to_beat).min_by(it => (-it.gain(), it.units))
}
