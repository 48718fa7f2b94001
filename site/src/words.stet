// The sentences that the page says about a game.
import ./rules/forecast { Forecast, Forecasts }
import ./rules/game { Change, Event, Game, ticks_per_year }
import ./rules/outlook
import ./rules/valley { Valley }

pub const first_year = 1901

pub fn advice(game: Game, all: Forecasts) -> Text {
  if game.count_home() == game.valley.villages.size {
    return "Everyone is home. Let the years run, but watch the banks, for the river never quite stops."
  }

  if all.is_enough_under_way() { return "That should do it. The flood is on its way." }
  best = forecast.best(all.by_size)
    else return why_wait(game, all) + warning(game.valley, all, Forecast { units: 0 })

  water = if game.dam.is_open { game.dam.allowance } else { game.dam.stored }
  cost = if best.stranded.is_empty() {
    ""
  } else {
    ", at the cost of {names(game.valley, best.stranded)}"
  }

  "{if water < best.units { "Save up" } else { "Hold for" }} {best.units.with_noun("unit", "units")}"
    + " to bring {names(game.valley, best.freed)} home{cost}."
    + warning(game.valley, all, best)
}

// A green neck may be on the map even though no flood can use it, which needs explaining.
fn why_wait(game: Game, all: Forecasts) -> Text {
  if all.is_too_late(game) { return "It's too late. No flood can help before 1950 ends." }
  behind_necks = outlook.stakes(game).flat_map(stake => stake.stranded)
  blocked = behind_necks.first_where(village => not all.given_time.any(it => it.moves(village)))
    else return "No cut would help yet. Small floods grow the bends and narrow the necks."

  "Another neck would give way before {game.valley.villages[blocked].name}'s. Small floods may change that."
}

// Names the next size of flood that would strand someone whom the advised one wouldn't.
fn warning(valley: Valley, all: Forecasts, advised: Forecast) -> Text {
  for larger in all.by_size {
    victims = larger.stranded.filter(village => not advised.stranded.has(village))
    if larger.units > advised.units and not victims.is_empty() {
      return " A flood of {larger.units} would strand {names(valley, victims)}."
    }
  }

  ""
}

fn names(valley: Valley, villages: [Size]) -> Text {
  all = villages.map(i => valley.villages[i].name)
  if all.size < 2 {
    all.join("")
  } else {
    "{all[..all.size - 1].join(", ")} and {all[all.size - 1]}"
  }
}

// The smallest flood that would move a village, if there is one.
pub fn prospect(all: Forecasts, village: Size) -> Text? {
  first = try all.by_size.first_where(it => it.moves(village))
  "{if first.freed.has(village) { "freed" } else { "lost" }} at {first.units}"
}

pub fn headline(valley: Valley, event: Event) -> Text {
  "{first_year + event.tick / ticks_per_year}: {happening(valley, event.change)}"
}

fn happening(valley: Valley, change: Change) -> Text {
  :moved(i, country) = change else return "The river cut off a loop."
  village = valley.villages[i]
  "{village.name} {if country == village.wish { "came home to" } else { "was stranded in" }} {country.title}."
}

pub fn verdict(game: Game) -> Text {
  (home, all) = (game.count_home(), game.valley.villages.size)
  if home == all { "Every wish granted" } else { "{home} of {all} wishes granted" }
}

pub fn summary(game: Game) -> Text {
  cuts = game.river.lakes.count(lake => lake.year >= 0)
  "In fifty years you released {game.dam.released.with_noun("unit", "units")} of water,"
    + " and the river cut off {cuts.with_noun("loop", "loops")}."
}
