// What a flood of each size would do, if the banks stayed as they are. They do wear a little while
// it runs, so a large flood can break a neck that cost one more.
import ./dam { Units, capacity }
import ./flood { Surge, surge_length }
import ./game { Game, last_tick }
import ./meander
import ./neck
import ./river { River }

// The villages that a flood of this many units would bring home, and those that it would strand.
pub data Forecast { units: Int, freed: List<Size>, stranded: List<Size> }

pub fn Forecast.gain(self) -> Int { @freed.size - @stranded.size }
pub fn Forecast.moves(self, village: Size) -> Bool { @freed.has(village) or @stranded.has(village) }

// Only the sizes at which the outcome changes are listed, smallest first.
pub fn forecasts(game: Game) -> List<Forecast> {
  // The units above the highest that cut anything make no difference, so those sizes are skipped.
  var tried = List<Forecast>(), units = capacity
  while units > 0 {
    next = outcome(game, whole_flood(units), last_tick)
    units = next.units - 1
    tried.push(next)
  }

  var found = List<Forecast>(), last = Forecast { units: 0, freed: [], stranded: [] }
  for next in reverse tried {
    if next.freed != last.freed or next.stranded != last.stranded { found.push(next) }
    last = next
  }

  found
}

// What the water that has already left the dam will do, in the time that's left.
pub fn under_way(game: Game) -> Forecast { outcome(game, game.surges, last_tick - game.tick) }

// The surges of a flood that begins now. Those that are still to come wait in line behind the dam.
fn whole_flood(units: Units) -> List<Surge> {
  List.filled_by(units, i => Surge { height: i + 1, front: -i * surge_length })
}

// Runs water down the river as River.flow does, but with no wear. It has to be followed tick by
// tick, since a cut gives the water behind it a head start, and can make or do away with other
// necks. The forecast's `units` is the highest water that cut anything.
fn outcome(game: Game, take surges: List<Surge>, most_ticks: Int) -> Forecast {
  var river = River { channel: game.river.channel }, necks = game.necks, highest = 0
  var may_be_uneven = true
  for _ in 0..most_ticks {
    if surges.is_empty() { break }
    flood.roll_on(edit surges, river.channel.size)

    // A short cut takes a few ticks to fill with points. The necks can't change at any other time.
    if may_be_uneven {
      even = meander.respaced(river.channel)
      may_be_uneven = even != river.channel
      river.channel = even
      if may_be_uneven { necks = neck.find_all(river.channel) }
    }

    while flood.first_breach(surges, necks) is some(breach) {
      highest = max(highest, flood.height_at(surges, breach.from))
      river.cut(breach, game.surveys.size)
      flood.follow_cut(edit surges, breach)
      necks = neck.find_all(river.channel)
      may_be_uneven = true
    }
  }

  var forecast = Forecast { units: highest, freed: [], stranded: [] }
  for i, country in game.valley.countries(river.channel) {
    if country == game.countries[i] { continue }
    if country == game.valley.villages[i].wish {
      forecast.freed.push(i)
    } else {
      forecast.stranded.push(i)
    }
  }

  forecast
}

// The smallest of the floods that would do the most good, if any would do good.
pub fn best(all: [Forecast]) -> Forecast? {
  claim (result is none) == all.all(forecast => forecast.gain() <= 0)
  claim if result is some(chosen) {
    all.has(chosen) and every other in all {
      other.gain() < chosen.gain()
        or (other.gain() == chosen.gain() and other.units >= chosen.units)
    }
  }

  all.filter(forecast => forecast.gain() > 0).min_by(forecast => (-forecast.gain(), forecast.units))
}
