// The sentences that the page says about a game.
import ./rules/forecast { Forecast, Forecasts }
import ./rules/game { Change, Event, Game, first_year, ticks_per_year }
import ./rules/link { Refusal }
import ./rules/logbook { Impossible }
import ./rules/outlook
import ./rules/score { Score }
import ./rules/valley { Valley }

pub const unreadable_game = "Your kept game couldn't be read, so this valley starts afresh."

pub fn advice(game: Game, all: Forecasts) -> Text {
  (valley, coming, no_flood) = (game.valley, all.under_way, Forecast { units: 0 })
  if game.score().grants_every_wish() and all.advised() is none {
    return "Everyone is home."
      + (loss_on_its_way(valley, all, no_flood)
        else " Let the years run, but watch the banks, for the river never quite stops.")
  }

  if all.is_enough_under_way() {
    if not coming.is_exact {
      return "{hedge(coming)}That should do it. The flood is on its way."
    }

    return "That should do it. The flood on its way will {outcome(valley, coming, no_flood)}."
  }

  best = all.advised() else return why_no_flood(game, all) + warning(valley, all, no_flood)

  water = game.dam.largest_flood()
  "{hedge(best)}{if water < best.units { "Save up" } else { "Hold for" }}"
    + " {best.units.with_noun("unit", "units")} to {outcome(valley, best, coming)}."
    + warning(valley, all, best)
}

// The advice while a flood that was begun from a pause pours, and while the advised one is on its
// way.
pub fn advice_as_promised(game: Game, promised: Forecasts) -> Text {
  (valley, so_far) = (game.valley, promised.by_size[game.dam.spent - 1])
  if not game.dam.is_open {
    return "That should do it. The flood on its way will {outcome(valley, so_far, promised.under_way)}."
  }

  meant = match promised.advised() {
    some(advised) if advised.is_exact => advised
    else => promised.under_way
  }

  // What was said on the pause stands, until the flood has gone too far for it to be true.
  if so_far.units <= meant.units or so_far.moves_same_as(meant) { return advice(game, promised) }
  effect = if not so_far.frees.is_empty() {
    outcome(valley, so_far, Forecast { units: 0 })
  } else if not so_far.strands.is_empty() {
    "strand {names(valley, so_far.strands)}"
  } else {
    "move nobody"
  }

  "If it stops now, this flood will {effect}." + warning(valley, promised, so_far)
}

fn hedge(forecast: Forecast) -> Str {
  if forecast.is_exact { "" } else { "Estimate: " }
}

// What a flood does, beside what would happen without it. Only a promise has allowed for that.
fn outcome(valley: Valley, forecast: Forecast, otherwise: Forecast) -> Text {
  doomed: List<Size> = if forecast.is_exact { otherwise.strands } else { [] }
  saved = doomed.filter(it => not forecast.strands.has(it))
  still_lost = doomed.filter(it => forecast.strands.has(it))
  costs = forecast.strands.filter(it => not doomed.has(it))

  var gains = List<Text>()
  if not saved.is_empty() { gains.push("save {names(valley, saved)}") }
  if not forecast.frees.is_empty() { gains.push("bring {names(valley, forecast.frees)} home") }
  var said = gains.join(" and ")
  if not costs.is_empty() { said.add(", at the cost of {names(valley, costs)}") }
  if not still_lost.is_empty() { said.add(", but still lose {names(valley, still_lost)}") }
  said
}

// No later flood has been tried, so that it's too late is an estimate even on a pause.
fn why_no_flood(game: Game, all: Forecasts) -> Text {
  if all.seems_too_late(game) {
    return "Estimate: It might be too late for any flood to help before 1950 ends."
  }

  hedge(all.under_way) + why_wait(game, all)
}

// A green neck may be on the map even though no flood can use it, which needs explaining.
fn why_wait(game: Game, all: Forecasts) -> Text {
  hoped_for = forecast.best(all.given_time)?.frees else []
  if hoped_for.first_where(village => not all.by_size.any(it => it.moves(village)))
      is some(missed) {
    return "The banks would shift before {game.valley.villages[missed].name} was freed. Small floods may change that."
  }

  behind_necks = outlook.stakes(game).flat_map(stake => stake.frees)
  every_forecast = all.by_size + all.given_time
  blocked = behind_necks.first_where(village => not every_forecast.any(it => it.moves(village)))
    else return "No cut would help yet. Small floods grow the bends and narrow the necks."

  "Another neck would give way before {game.valley.villages[blocked].name}'s. Small floods may change that."
}

// Names the next size of flood that would strand someone whom the advised one wouldn't.
fn warning(valley: Valley, all: Forecasts, advised: Forecast) -> Text {
  if loss_on_its_way(valley, all, advised) is some(loss) { return loss }
  for larger in all.by_size {
    victims = further_victims(larger, advised)
    if larger.units > advised.units and not victims.is_empty() {
      verb = if larger.is_exact { "would" } else { "might" }
      return " A flood of {larger.units} {verb} strand {names(valley, victims)}."
    }
  }

  ""
}

// Whom the water on its way is sure to strand. A promised flood has already allowed for that.
fn loss_on_its_way(valley: Valley, all: Forecasts, advised: Forecast) -> Text? {
  victims = further_victims(all.under_way, advised)
  if not all.under_way.is_exact or advised.is_exact or victims.is_empty() { return none }
  " The flood on its way will strand {names(valley, victims)}."
}

fn further_victims(forecast: Forecast, advised: Forecast) -> List<Size> {
  forecast.strands.filter(village => not advised.strands.has(village))
}

fn names(valley: Valley, villages: [Size]) -> Text {
  listed(villages.map(i => valley.villages[i].name))
}

fn listed(all: [Text]) -> Text {
  if all.size < 2 {
    all.join("")
  } else {
    "{all[..all.size - 1].join(", ")} and {all[all.size - 1]}"
  }
}

// The smallest flood that would move a village, if there is one.
pub fn prospect(all: Forecasts, village: Size) -> Text? {
  first = try all.by_size.first_where(it => it.moves(village))
  fate = if first.frees.has(village) { "freed" } else { "lost" }
  "{if first.is_exact { "" } else { "maybe " }}{fate} at {first.units}"
}

pub fn headline(valley: Valley, event: Event) -> Text {
  "{first_year + event.tick / ticks_per_year}: {happening(valley, event.change)}"
}

fn happening(valley: Valley, change: Change) -> Text {
  :moved(i, country) = change else return "The river cut off a loop."
  village = valley.villages[i]
  "{village.name} {if country == village.wish { "came home to" } else { "was stranded in" }} {country.title}."
}

// The end of a small map's name, as in ", floods of 1 and 5".
pub fn flood_sizes(sizes: [Int]) -> Text {
  if sizes.is_empty() { return "" }
  ", {if sizes.size == 1 { "a flood" } else { "floods" }} of {listed(sizes.map(it => "{it}"))}"
}

pub fn verdict(score: Score) -> Text {
  if score.grants_every_wish() { return "Every wish granted" }
  "{score.wishes_granted} of {score.villages} wishes granted"
}

pub fn summary(game: Game, is_shared: Bool) -> Text {
  cuts = game.count_loops_cut()
  keeper = if is_shared { "its keeper" } else { "you" }
  "In fifty years {keeper} released {game.dam.released.with_noun("unit", "units")} of water,"
    + " and the river cut off {cuts.with_noun("loop", "loops")}."
}

pub fn refusal(why: Refusal) -> Text {
  reason = match why {
    :unknown_valley => "it names no valley that's known here"
    :bad_form => "its floods aren't written like 0x6-200x9"
    :impossible(Impossible { flood, fault }) => {
      "its flood {flood.tick}x{flood.units} " + match fault {
        :no_units => "releases no water"
        :too_soon => "begins before the previous flood's last unit"
        :too_late => "has a unit after 1950 ends"
        :more_than_held(held) => "spends more than the {held.with_noun("unit", "units")} in the dam"
      }
    }
  }

  "This link was refused, since {reason}."
}
