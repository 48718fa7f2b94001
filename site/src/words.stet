// The sentences that the page says about a game.
import ./rules/adviser { Advice, Certainty, Kind, Outcome, Warning }
import ./rules/forecast { Forecasts }
import ./rules/game { Change, Event, Game, first_year, ticks_per_year }
import ./rules/link { Refusal }
import ./rules/logbook { Impossible }
import ./rules/score { Score }
import ./rules/valley { Valley }

pub const not_kept = "This browser couldn't keep your game."
pub const unreadable_game = "Your kept game couldn't be read, so this valley starts afresh."

pub fn advice(valley: Valley, given: Advice) -> Text {
  hedge = if given.is_estimate { "Estimate: " } else { "" }
  caution = given.warning.map(it => " {warning(valley, it)}") else ""
  "{hedge}{gist(valley, given.kind)}{caution}"
}

fn gist(valley: Valley, kind: Kind) -> Text {
  match kind {
    :everyone_home => "Everyone is home."
    :enough(it) => "That should do it. The flood on its way will {outcome(valley, it)}."
    :seems_enough => "That should do it. The flood is on its way."
    :hold(units, it) => "Hold for {units.with_noun("unit", "units")} to {outcome(valley, it)}."
    :save_up(units, it) => "Save up {units.with_noun("unit", "units")} to {outcome(valley, it)}."
    :gone_past(it) => "If it stops now, this flood will {outcome(valley, it)}."
    :too_late => "It might be too late for any flood to help before 1950 ends."
    :banks_would_shift(village) => "The banks would shift before {valley.villages[village].name} was freed. Small floods may change that."
    :other_neck_first(village) => "Another neck would give way before {valley.villages[village].name}'s. Small floods may change that."
    :no_cut_yet => "No cut would help yet. Small floods grow the bends and narrow the necks."
  }
}

fn outcome(valley: Valley, it: Outcome) -> Text {
  var gains = List<Text>()
  if not it.saves.is_empty() { gains.push("save {names(valley, it.saves)}") }
  if not it.frees.is_empty() { gains.push("bring {names(valley, it.frees)} home") }
  if gains.is_empty() {
    return if it.strands.is_empty() { "move nobody" } else { "strand {names(valley, it.strands)}" }
  }

  var said = gains.join(" and ")
  if not it.strands.is_empty() { said.add(", at the cost of {names(valley, it.strands)}") }
  if not it.still_loses.is_empty() { said.add(", but still lose {names(valley, it.still_loses)}") }
  said
}

fn warning(valley: Valley, it: Warning) -> Text {
  match it {
    :sure_loss(villages) => "The flood on its way will strand {names(valley, villages)}."
    :larger_flood(units, villages, is_estimate) => "A flood of {units} {if is_estimate { "might" } else { "would" }} strand {names(valley, villages)}."
    :river_creeps => "Let the years run, but watch the banks, for the river never quite stops."
  }
}

// The line under the advice.
pub fn certainty(it: Certainty) -> Text {
  match it {
    :needs_pause => "Pause for the exact answer."
    :looking => "Working out the exact answer…"
    :failed => "The exact answer couldn't be worked out."
    :promised(0) => "Exact only if you release nothing."
    :promised(up_to) => "Exact for a flood of up to {up_to.with_noun("unit", "units")}, begun now."
    :following => "Exact if you release nothing after this flood."
  }
}

fn names(valley: Valley, villages: [Size]) -> Text {
  listed(villages.map(i => valley.villages[i].name))
}

fn listed(all: [Text]) -> Text {
  if all.size < 2 {
    all.join("")
  } else {
    "{all[..all.size - 1].join(", ")} and {all[all.size - 1]}"
  }
}

// The smallest flood that would move a village, if there is one.
pub fn prospect(all: Forecasts, village: Size) -> Text? {
  first = try all.by_size.first_where(it => it.moves(village))
  fate = if first.frees.has(village) { "freed" } else { "lost" }
  "{if first.is_exact { "" } else { "maybe " }}{fate} at {first.units}"
}

pub fn headline(valley: Valley, event: Event) -> Text {
  "{first_year + event.tick / ticks_per_year}: {happening(valley, event.change)}"
}

fn happening(valley: Valley, change: Change) -> Text {
  :moved(i, country) = change else return "The river cut off a loop."
  village = valley.villages[i]
  "{village.name} {if country == village.wish { "came home to" } else { "was stranded in" }} {country.title}."
}

// The end of a small map's name, as in ", floods of 1 and 5".
pub fn flood_sizes(sizes: [Int]) -> Text {
  if sizes.is_empty() { return "" }
  ", {if sizes.size == 1 { "a flood" } else { "floods" }} of {listed(sizes.map(it => "{it}"))}"
}

pub fn verdict(score: Score) -> Text {
  if score.grants_every_wish() { return "Every wish granted" }
  "{score.wishes_granted} of {score.villages} wishes granted"
}

pub fn summary(game: Game, is_shared: Bool) -> Text {
  cuts = game.count_loops_cut()
  keeper = if is_shared { "its keeper" } else { "you" }
  "In fifty years {keeper} released {game.dam.released.with_noun("unit", "units")} of water,"
    + " and the river cut off {cuts.with_noun("loop", "loops")}."
}

pub fn refusal(why: Refusal) -> Text {
  reason = match why {
    :unknown_valley => "it names no valley that's known here"
    :bad_form => "its floods aren't written like 0x6-200x9"
    :impossible(Impossible { flood, fault }) => {
      "its flood {flood.tick}x{flood.units} " + match fault {
        :no_units => "releases no water"
        :too_soon => "begins before the previous flood's last unit"
        :too_late => "has a unit after 1950 ends"
        :more_than_held(held) => "spends more than the {held.with_noun("unit", "units")} in the dam"
      }
    }
  }

  "This link was refused, since {reason}."
}
