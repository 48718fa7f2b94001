// These read back the forecast, as an estimate and as a promise.
import test_tabs { becomes_true, css, wait }
import ./helpers {
  finish, flood, flood_button, is_all_estimated, is_flooding, marks, one_year, open_game,
  open_kept_game, pause_as_year_begins, play_on_from, prospects, reach_end, save_picture, standing,
  text,
}

with test_tabs

test "the forecast is a promise while the years are stopped, and an estimate while they run" {
  tab = open_game()
  for _ in 0..2 {
    expect text(tab, ".advice") == "Hold for 6 units to bring Mallow and Osier home."
    expect text(tab, ".certainty") == "Exact for a flood of up to 8 units, begun now."
    expect marks(tab) == "5 +1 | 6 +2" and prospects(tab) == "Mallow freed at 6 Osier freed at 5"
    expect text(tab, ".gauge .estimate") == "9 | 10 | 11 | 12"
    tab.click("Play")
    wait(200ms)
    expect is_all_estimated(tab) and text(tab, ".certainty") == "Pause for the exact answer."
    expect marks(tab) == "6 +2?"
      and prospects(tab) == "Mallow maybe freed at 6 Osier maybe freed at 6"
    tab.click("Pause")
    wait(100ms)
  }
}

test "River No. 8 opens with no mark, and nothing promises Rushden" {
  set_time_limit(2m)
  tab = open_game("/?valley=8")
  expect text(tab, ".advice").starts_with("The banks would shift before Rushden was freed.")
  expect marks(tab) == "" and prospects(tab) == ""
}

test "River No. 6 opens with a mark for the larger flood that does less" {
  set_time_limit(2m)
  tab = open_game("/?valley=6")
  expect text(tab, ".advice") == "Hold for 4 units to bring Mallow and Yarrow home."
  expect marks(tab) == "4 +2 | 5 +1" and prospects(tab) == "Mallow freed at 4 Yarrow freed at 4"
}

test "River No. 101 opens with promises for the 8 units in the dam, and estimates beyond" {
  set_time_limit(2m)
  tab = open_game("/?valley=101")
  expect text(tab, ".advice").starts_with("Estimate: Save up 9 units")
  expect marks(tab) == "5 +2 | 8 +2 | 9 +3?"
  expect prospects(tab)
    == "Fenwick freed at 8 Greylag maybe freed at 9 Loachley freed at 5 Yarrow freed at 5"
}

test "in the Long Drought, holding for the 9 units that are promised brings both villages home" {
  set_time_limit(2m)
  tab = open_game("/?valley=drought")
  expect text(tab, ".advice") == "Hold for 9 units to bring Sedgely and Voleham home."
  expect prospects(tab) == "Sedgely freed at 6 Voleham freed at 9"
  flood(tab, 9)
  tab.click("Pause")
  wait(100ms)
  expect text(tab, ".stored") == "3 units in the dam"
  expect text(tab, ".advice").starts_with("That should do it. The flood on its way will bring ")
  tab.click("Play")
  wait(2 * one_year)
  expect text(tab, ".ledger li:nth-child(n+5) .standing") == "Home | Home"
}

test "a game that was kept with water on its way is told what that will do" {
  set_time_limit(2m)
  tab = open_kept_game("first_thaw", "0x7", 30)
  expect standing(tab) == "1901, 1 unit, 2 of 4"
  expect text(tab, ".advice") == "That should do it. The flood on its way will bring Osier home."
  expect text(tab, ".certainty") == "Exact for a flood of up to 1 unit, begun now."
}

test "River No. 19 promises Quill for 10 units as 1902 begins" {
  set_time_limit(2m)
  tab = open_game("/?valley=19")
  tab.click("Play")
  pause_as_year_begins(tab, "1902")
  expect text(tab, ".stored") == "11 units in the dam"
  expect text(tab, ".advice") == "Hold for 10 units to bring Quill home."
}

test "First Thaw can be helped as 1950 begins, but not five ticks before the end" {
  set_time_limit(2m)
  tab = open_game()
  tab.set_frame_rate(5)
  tab.click("Fast")
  expect becomes_true(30s, () => text(tab, ".year") == "1949")
  tab.click("Fast")
  pause_as_year_begins(tab, "1950")
  expect text(tab, ".advice") == "Hold for 5 units to bring Mallow and Osier home."
  tab.click("Play")
  wait(35 * 60ms + 50ms)
  expect text(tab, ".advice")
    == "Estimate: It might be too late for any flood to help before 1950 ends."
  expect marks(tab) == "" and prospects(tab) == ""
  tab.click("Pause")
  wait(100ms)
  expect text(tab, ".advice")
    == "Estimate: It might be too late for any flood to help before 1950 ends."
  expect marks(tab) == "" and prospects(tab) == ""
}

test "on River No. 118 everyone is home, and the advice is the flood that keeps them there" {
  set_time_limit(4m)
  floods = "0x8-215x9-372x1-567x8-805x4-968x11-1041x4-1061x1-1066x2-1194x4-1406x6-1537x1"
  (key, verdict) = each(("0", "Every wish granted"), ("p", "5 of 6 wishes granted"))
  tab = open_kept_game("118", floods, 1545)
  expect text(tab, ".advice").starts_with("Hold for 10 units to save Bittern.")
  expect marks(tab).starts_with("1 −1 | 10 ±0")
  tab.press(key)
  reach_end(tab)
  expect text(tab, ".verdict h2") == verdict
}

test "on River No. 156, the advice is the flood that makes up for losing Yarrow" {
  set_time_limit(4m)
  floods = "0x8-237x8-326x9-521x4-623x10-812x6-1027x2-1119x2-1202x10-1304x6-1458x10-1586x1-1721x5"
  (key, verdict) = each(("6", "5 of 6 wishes granted"), ("p", "4 of 6 wishes granted"))
  tab = open_game("/?valley=156&floods={floods}")
  play_on_from(tab, "1945")
  expect text(tab, ".advice")
    .starts_with("Hold for 6 units to bring Dabchick home, but still lose Yarrow.")
  tab.press(key)
  reach_end(tab)
  expect text(tab, ".verdict h2") == verdict
}

test "The Creeping Bend only might be too late in 1948, for a flood in 1949 wins it" {
  set_time_limit(2m)
  floods = "0x5-400x10-720x3-1040x5-1320x6-1600x7-1840x8"
  tab = open_game("/?valley=creeping_bend&floods={floods}")
  play_on_from(tab, "1948")
  expect text(tab, ".certainty").starts_with("Exact")
  expect text(tab, ".advice")
    == "Estimate: It might be too late for any flood to help before 1950 ends."
  tab.click("Play")
  pause_as_year_begins(tab, "1949")
  expect text(tab, ".advice") == "Hold for 10 units to bring Heronby home."
  tab.press("0")
  reach_end(tab)
  expect text(tab, ".verdict h2") == "Every wish granted"
}

// In a test, the exact answer takes 10 ms.
test "a press doesn't wait for the exact answer, which is then never shown" {
  tab = open_game()
  tab.press("p")
  wait(200ms)
  tab.press("p")
  expect is_all_estimated(tab) and text(tab, ".certainty") == "Working out the exact answer…"
  tab.key_down("space")
  expect is_flooding(tab) and text(tab, ".stored") == "7 units in the dam"
  wait(100ms)
  expect is_all_estimated(tab)
}

type Difference = tick | unit | valley

test "a promise is dropped as soon as the tick, the water or the valley is another" {
  set_time_limit(2m)
  (difference, has_arrived) = (each(Difference.tick, :unit, :valley), each(true, false))
  tab = open_game()
  tab.press("r")
  if has_arrived { wait(100ms) }
  expect is_all_estimated(tab) != has_arrived
  match difference {
    :tick => {
      tab.press("p")
      wait(200ms)
      tab.press("p")
    }
    :unit => {
      tab.click(flood_button)
      tab.press("p")
    }
    :valley => tab.click("4, The Long Drought")
  }

  expect is_all_estimated(tab)
  wait(100ms)
  expect prospects(tab) == match difference {
    :tick | :unit => "Mallow freed at 6 Osier freed at 5"
    :valley => "Sedgely freed at 6 Voleham freed at 9"
  }
}

test "looking ahead changes nothing, however often the keeper pauses" {
  set_time_limit(5m)
  pictures = [0, 12].map(pauses => {
    tab = open_game(browser: "{pauses} pauses")
    flood(tab, 6)
    for _ in 0..pauses {
      tab.press("p")
      wait(100ms)
      expect text(tab, ".certainty").starts_with("Exact")
      tab.press("p")
      wait(250ms)
    }

    // With Old courses on, the last map shows every year's river.
    finish(tab)
    picture = save_picture(tab)
    tab.close()
    picture
  })

  expect pictures[0] == pictures[1]
}
