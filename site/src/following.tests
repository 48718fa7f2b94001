// What the page says once a promised flood has begun.
import test_tabs { BrowserTab, becomes_true, css, wait }
import ./helpers {
  finish, flood, is_all_estimated, kept_game, marks, open_game, open_kept_game, prospects, text,
  units_poured, wait_for_unit,
}
import ./rules/destination { Destination }
import ./rules/game { Game }
import ./rules/playing { after_flood }

with test_tabs

test "on River No. 6, the advice never asks for more than the 4 units that it promised" {
  set_time_limit(4m)
  is_held = each(false, true)
  tab = open_game("/?valley=6")
  if is_held { tab.key_down("space") } else { tab.press("4") }
  while text(tab, ".stored") != "4 units in the dam" {
    expect text(tab, ".advice") == "Hold for 4 units to bring Mallow and Yarrow home."
    expect marks(tab) == "4 +2 | 5 +1"
    wait(100ms)
  }

  if is_held { tab.key_up("space") }
  while text(tab, ".tally") != "4 of 6 villages at home" {
    expect text(tab, ".advice")
      == "That should do it. The flood on its way will bring Mallow and Yarrow home."
    wait(100ms)
  }

  finish(tab)
  expect text(tab, ".verdict h2") == "4 of 6 wishes granted"
}

test "on River No. 6, nothing promises Mallow once a fifth unit has gone" {
  set_time_limit(2m)
  tab = open_game("/?valley=6")
  tab.press("4")
  tab.press("5")
  wait_for_unit(tab, 0)
  for _ in 0..10 {
    expect text(tab, ".advice").starts_with("Estimate: ")
    expect tab.texts(css(".prospect")).all(it => it.starts_with("maybe "))
    wait(200ms)
  }

  finish(tab)
  expect text(tab, ".verdict h2") == "3 of 6 wishes granted"
}

test "on River No. 6, a keeper who holds on past the promise is told what that does" {
  set_time_limit(2m)
  tab = open_game("/?valley=6")
  tab.key_down("space")
  wait_for_unit(tab, 5)
  expect text(tab, ".advice") == "If it stops now, this flood will bring Yarrow home."
  expect text(tab, ".certainty") == "Exact if you release nothing after this flood."
  expect marks(tab) == "4 +2 | 5 +1"
}

test "on River No. 173, a flood that nothing asked for is told what it does once it strands Islip" {
  set_time_limit(2m)
  tab = open_game("/?valley=173")
  tab.key_down("space")
  for (unit, advice) in [
    (
      4,
      "Another neck would give way before Heronby's. Small floods may change that. A flood of 5 would strand Islip.",
    ),
    (5, "If it stops now, this flood will strand Islip."),
    (8, "If it stops now, this flood will strand Islip."),
  ] {
    wait_for_unit(tab, unit)
    expect text(tab, ".advice") == advice
    expect text(tab, ".certainty") == "Exact if you release nothing after this flood."
  }
}

test "on River No. 101, the advice to save up stands until the flood would move someone" {
  set_time_limit(2m)
  tab = open_game("/?valley=101")
  tab.key_down("space")
  for (unit, advice) in [
    (1, "Estimate: Save up 9 units to bring Greylag, Loachley and Yarrow home."),
    (4, "Estimate: Save up 9 units to bring Greylag, Loachley and Yarrow home."),
    (5, "If it stops now, this flood will bring Loachley and Yarrow home."),
    (8, "If it stops now, this flood will bring Fenwick and Yarrow home."),
  ] {
    wait_for_unit(tab, unit)
    expect text(tab, ".advice") == advice
  }
}

test "a promise that an empty dam couldn't use isn't followed by a later flood" {
  set_time_limit(2m)
  tab = open_kept_game("first_thaw", "0x8", 30)
  expect text(tab, ".certainty") == "Exact only if you release nothing."
  tab.press("3")
  expect becomes_true(2s, () => text(tab, ".stored") == "3 units in the dam")
  tab.press("3")
  expect units_poured(tab) == 1 and is_all_estimated(tab)
}

fn whole_forecast(tab: BrowserTab) -> (Text, Text, Text) {
  (text(tab, ".advice"), marks(tab), prospects(tab))
}

type Way = picked | held | picked_larger_first | picked_and_taken_over

test "however a promised flood is poured, the page keeps to it until its water has left the river" {
  set_time_limit(8m)
  (valley, way): (Str, Way) = each(
    ("first_thaw", :held),
    ("creeping_bend", :picked_larger_first),
    ("drought", :picked),
    ("6", :picked_and_taken_over),
  )

  tab = open_game("/?valley={valley}")
  promised = whole_forecast(tab)
  units = promised.0.words().list()[2].to_int() else panic("a flood is promised")
  is_held = way is :held | :picked_and_taken_over
  if way is :picked_larger_first | :picked_and_taken_over { tab.press("0") }
  if is_held { tab.key_down("space") } else { tab.press("{units}") }
  while 0 < units_poured(tab) < units {
    expect whole_forecast(tab) == promised
    wait(200ms)
  }

  if is_held { tab.key_up("space") }
  outcome = promised.0.cut_text(" to ").1?.cut('.').0 else ""
  water_gone = after_flood(Game(Destination.named(valley).valley()), units).tick
  while (kept_game(tab, valley)?.tick else panic("the game is kept")) < water_gone {
    expect text(tab, ".advice") == "That should do it. The flood on its way will {outcome}."
    wait(100ms)
  }

  expect is_all_estimated(tab)
}

type Departure = smaller | larger | paused_while_pouring | paused_after | flooded_again | begun_late

test "the estimates return as soon as the keeper departs from the promise" {
  set_time_limit(5m)
  tab = open_game("/?valley=drought")
  match Departure.all[each(0..6)] {
    :smaller => flood(tab, 8)
    :larger => flood(tab, 10)
    :paused_while_pouring => for key in ["9", "p", "9"] { tab.press(key) }
    :paused_after => {
      flood(tab, 9)
      for _ in 0..2 { tab.press("p") }
    }
    :flooded_again => {
      flood(tab, 9)
      tab.press("2")
    }
    :begun_late => {
      tab.press("p")
      wait(200ms)
      tab.press("9")
    }
  }

  expect is_all_estimated(tab) and text(tab, ".certainty") == "Pause for the exact answer."
}
