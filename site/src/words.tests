import ./rules/adviser { Pause }
import ./rules/ancient
import ./rules/charts { Chart }
import ./rules/dam { Units }
import ./rules/destination { Destination }
import ./rules/flood { Flood, ticks_per_unit }
import ./rules/forecast { Forecast }
import ./rules/game { last_tick }
import ./rules/plan
import ./rules/playing { after_flood, drain_to, game_at, hold_for, let_water_pass, run_for, run_to }
import ./rules/promise
import ./rules/samples { at, crowded, in_rock, two_loops, village_in_each_loop }
import ./rules/valley { Village }

fn on_pause(game: Game) -> Forecasts {
  forecast.estimates(game).with_promises(promise.promises(game))
}

// The advice that these forecasts lead to, or those of the pause that a flood was begun from.
fn advice_from(game: Game, all: Forecasts, begun_from: Pause? = none) -> Text {
  advice(game.valley, adviser.counsel(game, true, :looking, begun_from, () => all).advice)
}

fn paused_advice(game: Game) -> Text { advice_from(game, on_pause(game)) }
fn running_advice(game: Game) -> Text { advice_from(game, forecast.estimates(game)) }

test "the advice names the best flood, and the size at which one does harm" {
  expect running_advice(Game(two_loops()))
    == "Estimate: Hold for 4 units to bring Upton home. A flood of 8 might strand Downton."
  expect paused_advice(Game(in_rock(two_loops())))
    == "Hold for 4 units to bring Upton home. A flood of 8 would strand Downton."
  expect running_advice(Game(Valley { ..two_loops(), water: 3 }))
    .starts_with("Estimate: Save up 4 units to")
}

test "the advice owns up to whoever the best flood would strand" {
  var valley = two_loops()
  valley.villages[1].wish = :ambria
  valley.villages.push(Village { name: "Midway", place: at(820, 220), wish: :ambria })
  valley.villages.push(Village { name: "Nextdoor", place: at(330, 220), wish: :rosmark })
  expect running_advice(Game(valley))
    == "Estimate: Hold for 8 units to bring Upton, Downton and Midway home, at the cost of Nextdoor."
}

test "the advice changes once enough water is on its way, and not before" {
  var game = Game(Valley { ..two_loops(), water: 4 })
  game.open_gate()
  run_for(edit game, 2 * ticks_per_unit)
  expect running_advice(game).starts_with("Estimate: Hold for 4 units")
  run_for(edit game, ticks_per_unit)
  expect running_advice(game) == "Estimate: That should do it. The flood is on its way."
}

test "a flood that's too late to reach its neck isn't said to be on its way" {
  var game = game_at(in_rock(two_loops()), last_tick - 15)
  hold_for(edit game, 4)
  expect not running_advice(game).contains("That should do it.")
  run_to(edit game, last_tick)
  expect game.countries[0] == :rosmark
}

test "five ticks before the end, the advice is that it might be too late" {
  game = game_at(Chart.first_thaw.valley(), last_tick - 5)
  for all in [forecast.estimates(game), on_pause(game)] {
    expect advice_from(game, all).contains("too late") and all.steps().is_empty()
    for village in 0..4 { expect prospect(all, village) is none }
  }
}

// Upton's neck costs 4, and the last thaw comes as 1950 begins.
test "it might be too late once the thaws that are left can't pay for the flood" {
  set_time_limit(2m)
  var game = game_at(in_rock(Valley { ..two_loops(), water: 0, melt: 1 }), 47 * ticks_per_year)
  for stored in reverse 1..=3 {
    drain_to(edit game, stored)
    expect running_advice(game) == match stored {
      1 => "Estimate: It might be too late for any flood to help before 1950 ends."
      else => "Estimate: Save up 4 units to bring Upton home."
    }
  }
}

test "a flood that will arrive is said to be on its way, though it's too late for another" {
  var game = game_at(in_rock(two_loops()), last_tick - 22)
  hold_for(edit game, 4)
  game.shut_gate()
  expect forecast.best(forecast.estimates(game).by_size) is none
  expect running_advice(game) == "Estimate: That should do it. The flood is on its way."
  run_to(edit game, last_tick)
  expect game.countries[0] == :ambria
}

// This is River No. 77, where a flood of 11 cuts the next loop instead of Tansy's.
test "a flood that's too large for its neck isn't said to be enough" {
  tansy = Village { name: "Tansy", place: at(832, 459), wish: :rosmark }
  var game = Game(Valley { ..ancient.empty_valley(77), villages: [tansy], water: 11 })
  expect running_advice(game) == "Estimate: Hold for 9 units to bring Tansy home."
  game.open_gate()
  while game.dam.is_open { game.advance() }
  expect not running_advice(game).contains("That should do it.")
  let_water_pass(edit game)
  expect game.countries[0] == :ambria
}

// Once the gate is shut, the advice is to relax just when the villages that it named will get home.
fn expect_promises_kept(start: Game, units: Int) {
  floods = [Flood { tick: start.tick, units }]
  var game = copy start, readings = List<(Bool, Forecast)>()
  plan.play_tick(edit game, floods)
  while not game.surges.is_empty() and not game.is_over() {
    all = forecast.estimates(game)
    if not game.dam.is_open and forecast.best(all.by_size) is some(best) {
      readings.push((advice_from(game, all).contains("That should do it."), best))
    }

    plan.play_tick(edit game, floods)
  }

  for (was_promised, best) in readings {
    expect was_promised == best.frees.all(i => game.countries[i] == game.valley.villages[i].wish)
  }
}

test "where the banks hold still, the advice knows what a flood will do" (seed: u16, units: Units) {
  set_time_limit(5m)
  expect_promises_kept(Game(in_rock(village_in_each_loop(seed))), units)
}

test "the advice knows what a flood will do, however late in the game it begins" {
  var game = game_at(in_rock(two_loops()), last_tick - 30)
  while not game.is_over() {
    expect_promises_kept(game, 4)
    game.advance()
  }
}

test "on River No. 8, where the next neck gives way first, nothing promises Rushden" {
  set_time_limit(2m)
  game = Game(Destination.uncharted(8).valley())
  expect after_flood(game, 5).countries == game.countries
  expect not paused_advice(game).starts_with("Hold for")
}

test "a neck that only the estimate would cut is explained, when a full dam proves it wrong" {
  set_time_limit(2m)
  game = Game(Valley { ..Destination.uncharted(8).valley(), water: 12 })
  expect running_advice(game) == "Estimate: Hold for 5 units to bring Rushden home."
  expect paused_advice(game)
    == "The banks would shift before Rushden was freed. Small floods may change that."
}

test "on a pause, a warning about more than the dam holds is still an estimate" {
  expect paused_advice(Game(in_rock(Valley { ..two_loops(), water: 7 })))
    == "Hold for 4 units to bring Upton home. A flood of 8 might strand Downton."
}

fn paused_after_pouring(valley: Valley, units: Int) -> Game {
  var game = Game(in_rock(valley))
  hold_for(edit game, units)
  game.shut_gate()
  game
}

test "on a pause, the advice says whom the water on its way will move" {
  var valley = two_loops()
  expect paused_advice(paused_after_pouring(valley, 4))
    == "That should do it. The flood on its way will bring Upton home."
  expect paused_advice(paused_after_pouring(valley, 8))
    == "Everyone is home. The flood on its way will strand Downton."
  valley.villages[0].place = at(550, 500)
  expect paused_advice(paused_after_pouring(valley, 8))
    .ends_with("narrow the necks. The flood on its way will strand Downton.")
}

// What a flood really does, found by playing it.
fn played(start: Game, units: Int) -> Forecast {
  end = after_flood(start, units)
  moved = List
    .filled_by(end.countries.size, i => Size(i))
    .filter(i => end.countries[i] != start.countries[i])
  Forecast {
    units,
    frees: moved.filter(i => end.countries[i] == end.valley.villages[i].wish),
    strands: moved.filter(i => end.countries[i] != end.valley.villages[i].wish),
  }
}

fn named_in(text: Str, game: Game) -> List<Size> {
  List
    .filled_by(game.countries.size, i => Size(i))
    .filter(i => text.contains(game.valley.villages[i].name))
}

fn number(word: Str) -> Int { word.to_int() else panic("{word} isn't a number") }

// Takes the page at its word, and plays every flood that the dam can pay for.
fn expect_only_truth(game: Game) {
  all = on_pause(game)
  truths = List.filled_by(Int(game.dam.stored) + 1, units => played(game, units))
  for truth in truths[1..] {
    expect (all.steps().last_where(it => it.units <= truth.units)?.gain() else 0) == truth.gain()
  }

  for village in 0..game.countries.size {
    said = prospect(all, village) else ""
    if truths[1..].first_where(it => it.moves(village)) is some(first) {
      expect said == "{if first.frees.has(village) { "freed" } else { "lost" }} at {first.units}"
    } else {
      expect not said.starts_with("freed") and not said.starts_with("lost")
    }
  }

  expect_true_advice(game, all, truths)
}

// `truths` has what each flood that the dam can pay for does, beginning with none at all.
fn expect_true_advice(game: Game, all: Forecasts, truths: [Forecast]) {
  best = truths.min_by(it => (-it.gain(), it.units)) else panic("there's always a flood of 0")
  said = advice_from(game, all)

  // A keeper who's told nothing releases nothing, so a flood is named just when one does better.
  is_worth_saving = all.by_size[game.dam.stored..].any(it => it.gain() > max(best.gain(), 0))
  expect said.starts_with("Estimate: Save up") == is_worth_saving
  expect said.starts_with("Hold for") == (best.units > 0 and not is_worth_saving)

  doomed = truths[0].strands
  for sentence in said.split_text(". ") {
    (news, old_losses) = sentence.cut_text("but still lose")
    (gains, costs) = news.cut_text("at the cost of")
    promised = (named_in(gains, game), named_in(costs else "", game))
    match sentence.words().list() {
      ["Hold", "for", units, ..] => {
        (saved, freed) = gains.cut_text("bring")
        expect number(units) == best.units and named_in(freed else "", game) == best.frees
        expect named_in(saved, game) == doomed.filter(i => not best.strands.has(i))
        expect promised.1 == best.strands.filter(i => not doomed.has(i))
        expect named_in(old_losses else "", game) == best.strands.filter(i => doomed.has(i))
      }
      ["That", "should", ..] => expect best.units == 0 and best.gain() > 0
      ["A", "flood", "of", units, "would", ..] => {
        expect named_in(sentence, game).all(i => truths[number(units)].strands.has(i))
      }
      ["The", "flood", "on", "its", "way", "will", "bring", ..] => {
        expect promised == (truths[0].frees, truths[0].strands)
      }
      ["The", "flood", "on", "its", "way", "will", "strand", ..] => {
        expect named_in(sentence, game).all(i => truths[0].strands.has(i))
      }
      ["Estimate:", "Save", "up", units, ..] => expect number(units) > game.dam.stored
      ["A", "flood", "of", units, "might", ..] => expect number(units) > game.dam.stored
      ["No", "cut", ..] | ["Another", "neck", ..] | ["The", "banks", ..] => expect best.gain() <= 0
      // Nobody has tried the later floods, so what's said of them has to be an estimate.
      ["Estimate:", "It", "might", "be", "too", "late", ..] => expect best.gain() <= 0
      ["Small", "floods", ..] | ["Everyone", ..] | ["Let", ..] => {}
      else => panic("nothing checks the sentence \"{sentence}\"")
    }
  }
}

test "whatever is said of a flood on a pause is just what it does" (
  seed: u16,
  earlier: Units,
  ticks: u8,
) {
  set_time_limit(5m)
  var game = Game(crowded(seed))
  floods = [Flood { tick: 0, units: earlier }]
  for _ in 0..ticks % 80 { plan.play_tick(edit game, floods) }
  game.shut_gate()
  expect_only_truth(game)
}

test "to the last tick, nothing is said for certain on a pause that playing can't bear out" {
  set_time_limit(5m)
  var game = Game(in_rock(Valley { ..two_loops(), water: 0, melt: each(0, 1) }))
  for ticks_left in [200, 120, 80, 41, 40, 20, 5, 1] {
    run_to(edit game, last_tick - ticks_left)
    drain_to(edit game, 2)
    expect_only_truth(game)
  }
}

// Whether each of four villages is at home.
type Homes = [Bool; 4]

fn game_with(homes: Homes, stored: Units) -> Game {
  villages = List.filled_by(4, i => {
    Village { name: "<{i}>", place: at(550, 500), wish: if homes[i] { :rosmark } else { :ambria } }
  })

  Game(Valley { ..two_loops(), villages, water: stored })
}

// Made-up forecasts, in which each size of flood from 0 up leaves the villages as `ends` says.
fn made_up(game: Game, ends: [Homes]) -> List<Forecast> {
  List.filled_by(ends.size, units => {
    countries = List.filled_by(4, i => {
      wish = game.valley.villages[i].wish
      if ends[units][i] { wish } else if wish == :ambria { :rosmark } else { :ambria }
    })

    Forecast { ..Forecast.of_moves(game, units, countries), is_exact: units <= game.dam.stored }
  })
}

// A real river seldom has a flood that undoes another's harm, so this makes the outcomes up.
test "whatever each flood would do, none beats following the exact advice" (
  homes: Homes,
  stored: Units,
  ends: [Homes; 13],
  later_ends: [Homes; 13],
  is_cut_short: Bool,
) {
  game = game_with(homes, stored)
  sizes = made_up(game, ends).map(it => Forecast { ..it, is_cut_short })
  given_time = made_up(game, later_ends)
  all = Forecasts { under_way: sizes[0], by_size: sizes[1..], given_time: given_time[1..] }
  expect_true_advice(game, all, sizes[..stored + 1])
}

test "while a promised flood pours, the advice asks for no other, and says only what's still true" (
  homes: Homes,
  stored: Units,
  ends: [Homes; 13],
) {
  set_time_limit(3m)
  var game = game_with(homes, stored)
  sizes = made_up(game, ends)
  all = Forecasts { under_way: sizes[0], by_size: sizes[1..], given_time: sizes[1..] }
  (before, pause) = (advice_from(game, all), Pause.of_game(game, all))
  meant = sizes[if before.starts_with("Hold for") { number(before.words().list()[2]) } else { 0 }]
  game.open_gate()
  while game.dam.is_open {
    so_far = sizes[game.dam.spent]
    said = advice_from(game, all, begun_from: pause)
    if so_far.units <= meant.units or ends[so_far.units] == ends[meant.units] {
      expect said == before
    } else {
      first = said.cut_text(". ").0
      (gains, costs) = first.cut_text(if so_far.frees.is_empty() { "will" } else { "at the cost" })
      expect first.starts_with("If it stops now")
      expect (named_in(gains, game), named_in(costs else "", game))
        == (so_far.frees, so_far.strands)
    }

    run_for(edit game, ticks_per_unit)
  }
}

test "with no cut to make, the advice is to grow the bends" {
  var valley = two_loops()
  valley.villages[0].place = at(550, 500)
  expect running_advice(Game(valley))
    == "Estimate: No cut would help yet. Small floods grow the bends and narrow the necks. A flood of 8 might strand Downton."
}

test "a village's news and prospects say which way it goes" {
  valley = two_loops()
  all = forecast.estimates(Game(valley))
  expect prospect(all, 0) == "maybe freed at 4" and prospect(all, 1) == "maybe lost at 8"
  exact = on_pause(Game(in_rock(valley)))
  expect prospect(exact, 0) == "freed at 4" and prospect(exact, 1) == "lost at 8"
  expect headline(valley, Event { tick: 39, change: :moved(0, :ambria) })
    == "1901: Upton came home to Ambria."
  expect headline(valley, Event { tick: 40, change: :moved(1, :ambria) })
    == "1902: Downton was stranded in Ambria."
}
