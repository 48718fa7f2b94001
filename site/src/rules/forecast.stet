// What a flood of each size would do, if the banks stayed as they are. They do wear a little while
// it runs, so a large flood can break a neck that cost one more.
import ./dam { capacity }
import ./flood { surge_length }
import ./game { Game }
import ./neck { Neck }
import ./point { Point }

// The villages that a flood of this many units would bring home, and those that it would strand.
pub data Forecast { units: Int, freed: List<Size>, stranded: List<Size> }

pub fn Forecast.gain(self) -> Int { @freed.size - @stranded.size }
pub fn Forecast.moves(self, village: Size) -> Bool { @freed.has(village) or @stranded.has(village) }

// Only the sizes at which the outcome changes are listed, smallest first.
pub fn forecasts(game: Game) -> List<Forecast> {
  var found = List<Forecast>(), last = Forecast { units: 0, freed: [], stranded: [] }
  for units in 1..=capacity {
    if not game.necks.any(neck => neck.price() == units) { continue }
    next = forecast_for(game, units)
    if next.freed != last.freed or next.stranded != last.stranded { found.push(next) }
    last = next
  }

  found
}

fn forecast_for(game: Game, units: Int) -> Forecast {
  cuts = necks_broken(game.necks, units)
  var channel = List<Point>()
  for i, point in game.river.channel {
    if not is_abandoned(cuts, i) { channel.push(point) }
  }

  var forecast = Forecast { units, freed: [], stranded: [] }
  for i, country in game.valley.countries(channel) {
    if country == game.countries[i] { continue }
    if country == game.valley.villages[i].wish {
      forecast.freed.push(i)
    } else {
      forecast.stranded.push(i)
    }
  }

  forecast
}

// Neighboring loops share a bank, so whichever neck the water tops first does away with the other.
fn necks_broken(necks: [Neck], units: Int) -> List<Neck> {
  var cuts = List<Neck>()
  for neck in necks.sorted_by(it => it.price() * surge_length + it.from) {
    is_gone = is_abandoned(cuts, neck.from) or is_abandoned(cuts, neck.to)
    if neck.price() <= units and not is_gone { cuts.push(neck) }
  }

  cuts
}

fn is_abandoned(cuts: [Neck], point: Size) -> Bool { cuts.any(cut => cut.from < point < cut.to) }

// The smallest of the floods that would do the most good, if any would do good.
pub fn best(all: [Forecast]) -> Forecast? {
  claim (result is none) == all.all(forecast => forecast.gain() <= 0)
  claim if result is some(chosen) {
    all.has(chosen) and every other in all {
      other.gain() < chosen.gain()
        or (other.gain() == chosen.gain() and other.units >= chosen.units)
    }
  }

  all.filter(forecast => forecast.gain() > 0).min_by(forecast => (-forecast.gain(), forecast.units))
}
