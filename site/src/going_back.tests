import test_tabs { BrowserTab, TestColor, css, wait }
import ./helpers {
  Press, copy_link, finish, flood, flood_button, is_still, kept_game, one_year, open_game, paint_at,
  pause_as_year_begins, play_on_from, press_briefly, reload, standing, text,
}

with test_tabs

// The map's colors along the middle of the valley. They hold still under reduced motion.
fn map_colors(tab: BrowserTab) -> List<TestColor> {
  box = tab.bounding_box(css(".map"))
  List.filled_by(240, i => {
    tab.color_at(
      css(".map"),
      box.width * (F64(i % 80) + 0.5) / 80.0,
      box.height * F64(4 + i / 80) / 10.0,
    )
  })
}

test "on River No. 6, a flood of 5 is taken back without a trace, and one of 4 does better" {
  set_time_limit(2m)
  tab = open_game("/?valley=6")
  tab.set_reduced_motion(true)
  wait(200ms)
  untouched = map_colors(tab)
  expect tab.is_disabled("Take back")
  flood(tab, 5)
  pause_as_year_begins(tab, "1903")
  expect standing(tab) == "1903, 9 units, 3 of 6" and map_colors(tab) != untouched

  tab.click("Take back")
  wait(200ms)
  expect standing(tab) == "1901, 8 units, 2 of 6" and text(tab, ".chronicle p") == ""
  expect map_colors(tab) == untouched
  expect text(tab, ".advice") == "Hold for 4 units to bring Mallow and Yarrow home."
  expect tab.is_disabled("Take back") and is_still(tab)

  flood(tab, 4)
  finish(tab)
  expect text(tab, ".verdict h2") == "4 of 6 wishes granted"
  expect text(tab, ".verdict p")
    .ends_with("released 4 units of water, and the river cut off 2 loops.")
  expect copy_link(tab) == "/?valley=6&floods=0x4"
  tab.click("Try again")
  expect text(tab, ".best") == "Your best is 4 of 6."
}

test "each quick press takes back one more flood, and stops the years and their hurry" {
  set_time_limit(2m)
  tab = open_game()
  for _ in 0..3 {
    flood(tab, 2)
    wait(one_year)
  }

  tab.click("Fast")
  tab.double_click("Take back")
  wait(one_year)
  expect standing(tab) == "1902, 9 units, 1 of 4" and is_still(tab)
  tab.press("z")
  expect standing(tab) == "1901, 8 units, 1 of 4"

  // With none left, Z doesn't even stop the years.
  tab.press("p")
  tab.press("z")
  expect tab.is_visible("Pause")
}

test "a flood that's still held is taken back, and letting go doesn't begin another" {
  set_time_limit(2m)
  tab = open_game()
  by_key = each(true, false)
  tab.hover(flood_button)
  if by_key { tab.key_down("space") } else { tab.pointer_down() }
  wait(620ms)
  tab.press("z")
  if by_key { tab.key_repeat("space") }
  wait(1s)
  if by_key { tab.key_up("space") } else { tab.pointer_up() }
  wait(1s)
  expect standing(tab) == "1901, 8 units, 1 of 4" and is_still(tab)
}

test "a promise isn't carried over to other floods that spend as much by the same tick" {
  set_time_limit(2m)
  tab = open_game()
  flood(tab, 6)
  tab.press("p")
  wait(100ms)
  expect text(tab, ".advice").starts_with("That should do it.")

  // Six single units, and then the same wait, with no pause that's long enough for an answer.
  tab.press("z")
  for _ in 0..6 { tab.press("space") }
  wait(5 * 240ms + 140ms)
  tab.press("p")
  expect text(tab, ".certainty") == "Working out the exact answer…"
}

test "Z does nothing once the game is over" {
  set_time_limit(2m)
  tab = open_game()
  flood(tab, 6)
  finish(tab)
  tab.press("z")
  expect text(tab, ".verdict h2") == "3 of 4 wishes granted"
}

test "a second finger takes back just the flood that the first is holding" {
  set_time_limit(2m)
  tab = open_game()
  flood(tab, 2)
  tab.finger_down(flood_button, 20, 20)
  wait(620ms)
  tab.finger_down("Take back", 20, 20, finger: 2)
  tab.finger_up(finger: 2)
  tab.finger_up()
  wait(1s)
  expect standing(tab) == "1901, 6 units, 1 of 4" and is_still(tab)
  tab.tap("Take back")
  expect standing(tab) == "1901, 8 units, 1 of 4"
}

test "one press takes back one flood, however it's made" {
  set_time_limit(2m)
  way = Press.all[each(0..5)]
  tab = open_game()
  for _ in 0..3 { tab.press("space") }
  for left in [6, 7, 8] {
    press_briefly(tab, "Take back", way, shortcut: "z")
    expect standing(tab) == "1901, {left} units, 1 of 4"
  }
}

test "playing on from a year keeps only what came before it, and leads to a new atlas" {
  set_time_limit(3m)
  tab = open_game()
  flood(tab, 2)
  wait(2 * one_year)
  flood(tab, 9)
  finish(tab)
  expect text(tab, ".verdict h2") == "3 of 4 wishes granted" and tab.is_enabled("Play on from 1950")
  expect paint_at(tab, 486, 410) == :rose

  tab.type("Year", "1903")
  tab.click("Play on from 1903")
  wait(one_year)
  expect standing(tab) == "1903, 12 units, 1 of 4" and is_still(tab)
  expect tab.is_enabled("Take back") and text(tab, ".chronicle p") == ""
  finish(tab)
  expect text(tab, ".verdict h2") == "1 of 4 wishes granted" and text(tab, ".year") == "1950"
  expect text(tab, ".shelf li:has(b)") == "1901 1/4 2" and paint_at(tab, 486, 410) == :amber

  // The map that was last open has to be drawn afresh, over the game's own frames.
  tab.click("Play on from 1950")
  finish(tab)
  as_opened = map_colors(tab)
  for _ in 0..2 {
    tab.click("Old courses")
    wait(400ms)
  }

  expect map_colors(tab) == as_opened
  tab.click("Play on from 1950")
  expect text(tab, ".best") == "Your best is 3 of 4."
}

test "playing on from 1901 forgets the whole game, but not its score" {
  set_time_limit(2m)
  tab = open_game()
  tab.press("6")
  finish(tab)
  play_on_from(tab, "1901")
  expect standing(tab) == "1901, 8 units, 1 of 4" and is_still(tab)
  expect tab.is_visible(css(".premise")) and tab.is_disabled("Take back")
  expect kept_game(tab) is none and text(tab, ".best") == "Your best is 3 of 4."
  reload(tab)
  expect text(tab, ".best") == "Your best is 3 of 4."
}
