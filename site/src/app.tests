import test_tabs { css, wait }
import ./helpers {
  Press, finish, flood, flood_button, gauge, is_flooding, one_year, open_game, paint, paint_at,
  press_briefly, standing, text,
}

with test_tabs

test "the README's first game goes as it says" {
  set_time_limit(2m)
  tab = open_game()
  expect standing(tab) == "1901, 8 units, 1 of 4"
  expect text(tab, ".advice") == "Hold for 6 units to bring Mallow and Osier home."
  tab.press("6")
  wait(1500ms)
  expect text(tab, ".stored") == "2 units in the dam"
  wait(1500ms)
  expect text(tab, ".tally") == "3 of 4 villages at home"
  expect text(tab, ".standing") == "Home | Home | Home | Stranded"
  finish(tab)
  expect text(tab, ".verdict h2") == "3 of 4 wishes granted"
}

test "the years wait for the keeper, and each spring adds to the dam until it's full" {
  tab = open_game()
  wait(3s)
  expect text(tab, ".year") == "1901" and text(tab, ".stored") == "8 units in the dam"
  tab.click("Play")
  wait(one_year + 200ms)
  expect text(tab, ".year") == "1902" and gauge(tab) == "###########."
  wait(one_year)
  expect text(tab, ".stored") == "12 units in the dam"
  tab.click("Pause")
  wait(3s)
  expect text(tab, ".year") == "1903"
}

test "holding the button spends a unit at a time, until it's let go anywhere" {
  tab = open_game()
  tab.hover(flood_button)
  tab.pointer_down()
  wait(620ms)
  expect gauge(tab) == "vvv#####...." and text(tab, ".stored") == "5 units in the dam"
  tab.point_at(css(".map"), 300, 300)
  tab.pointer_up()
  wait(1s)
  expect gauge(tab) == "#####......."
}

test "a quick click spends exactly one unit" {
  tab = open_game()
  tab.click(flood_button)
  wait(1s)
  expect text(tab, ".stored") == "7 units in the dam"
}

test "a key that's held past the last unit doesn't spend the next thaw" {
  tab = open_game()
  tab.key_down("space")
  wait(2200ms)
  expect text(tab, ".stored") == "0 units in the dam" and not is_flooding(tab)
  wait(500ms)
  tab.key_repeat("space")
  wait(500ms)
  expect text(tab, ".stored") == "3 units in the dam"

  // Nor does it hold the gate open for a later click.
  tab.click(flood_button)
  wait(600ms)
  expect text(tab, ".stored") == "2 units in the dam"
}

test "Space floods even when another button has the focus, and Enter works the flood button" {
  tab = open_game()
  tab.click("Play")
  flood(tab, 2)
  expect tab.is_visible("Pause") and text(tab, ".stored") == "6 units in the dam"
  tab.press_in(flood_button, "enter")
  wait(500ms)
  expect text(tab, ".stored") == "5 units in the dam"
}

test "with a key and a finger both down, the gate shuts when the second lets go" {
  tab = open_game()
  tab.key_down("space")
  tab.finger_down(flood_button, 20, 20)
  expect text(tab, ".stored") == "7 units in the dam"
  tab.key_up("space")
  expect is_flooding(tab)
  tab.finger_up()
  expect not is_flooding(tab)
}

test "a flood stops if the touch is interrupted, or the tab is hidden" {
  tab = open_game()
  tab.finger_down(flood_button, 20, 20)
  tab.cancel_touch()
  expect not is_flooding(tab)
  tab.key_down("space")
  tab.hide()
  tab.show()
  wait(1s)
  expect text(tab, ".stored") == "6 units in the dam" and tab.is_visible("Play")
}

test "a click that can't be held, as from a screen reader, opens the gate until the next one" {
  tab = open_game()
  tab.fire_event(flood_button, "click")
  wait(620ms)
  tab.fire_event(flood_button, "click")
  wait(500ms)
  expect text(tab, ".stored") == "5 units in the dam"
}

test "a gate that a click has left open is shut by a tap" {
  tab = open_game()
  tab.fire_event(flood_button, "click")
  wait(380ms)
  tab.tap(flood_button)
  wait(1500ms)
  expect text(tab, ".stored") == "6 units in the dam"
}

test "any press shuts an open gate, and only a bare click leaves one open" {
  set_time_limit(2m)
  (first, next) = (Press.all[each(0..5)], Press.all[each(0..5)])
  tab = open_game()
  for way in [first, next] {
    was_flooding = is_flooding(tab)
    press_briefly(tab, flood_button, way)
    expect is_flooding(tab) == (way == :bare_click and not was_flooding)
  }
}

test "Fast hurries the years, but not a flood" {
  tab = open_game()
  tab.click("Fast")
  wait(one_year + 200ms)
  expect text(tab, ".year") == "1906"
  flood(tab, 4)
  expect text(tab, ".stored") == "8 units in the dam"
}

test "F hurries, R starts again, and a reload keeps the new game" {
  set_time_limit(2m)
  tab = open_game()
  tab.press("f")
  wait(one_year + 200ms)
  expect text(tab, ".year") == "1906"
  tab.press("r")
  tab.click("Give it up")
  wait(one_year)
  expect text(tab, ".year") == "1901" and text(tab, ".stored") == "8 units in the dam"

  // The new game runs at the usual pace.
  flood(tab, 6)
  wait(one_year)
  expect text(tab, ".year") == "1902" and text(tab, ".tally") == "3 of 4 villages at home"
  tab.reload()
  wait(one_year)
  expect text(tab, ".year") == "1902" and text(tab, ".tally") == "3 of 4 villages at home"
}

test "a stalled frame doesn't pour out water that the keeper couldn't see going" {
  tab = open_game()
  tab.set_frame_rate(1)
  tab.key_down("space")

  // One unit goes at the press, one at the frame a second later, and one at the frame that ends the
  // wait. By the clock, seven would have gone.
  wait(1500ms)
  tab.key_up("space")
  expect text(tab, ".stored") == "5 units in the dam"
}

test "a flood that pays for a neck turns the land behind it over to the other country" {
  tab = open_game()
  expect paint_at(tab, 100, 200) == :amber and paint_at(tab, 100, 500) == :rose
  expect paint_at(tab, 486, 410) == :amber and paint_at(tab, 434, 305) == :green
  flood(tab, 6)
  wait(4s)
  expect paint_at(tab, 486, 410) == :rose and paint_at(tab, 434, 305) != :green
  expect paint_at(tab, 100, 200) == :amber and paint_at(tab, 100, 500) == :rose
}

test "a flood that's too small spills over the banks, and leaves the border where it was" {
  tab = open_game()
  expect paint_at(tab, 120, 328) == :amber
  flood(tab, 3)
  wait(100ms)
  expect paint_at(tab, 120, 328) == :water
  wait(4s)
  expect paint_at(tab, 120, 328) == :amber and paint_at(tab, 486, 410) == :amber
}

test "the ledger, the gauge and the advice follow the villages home" {
  tab = open_game()
  expect tab.texts(css(".ledger li")) == [
    "Bittern wants Ambria Home",
    "Mallow wants Rosmark Stranded freed at 6",
    "Osier wants Rosmark Stranded freed at 5",
    "Tansy wants Ambria Stranded",
  ]
  expect text(tab, ".tally") == "1 of 4 villages at home"
  expect text(tab, ".advice") == "Hold for 6 units to bring Mallow and Osier home."
  expect text(tab, ".gauge li:has(.mark)") == "5 +1 | 6 +2"

  // The flood comes in the second year, so the first map has Mallow in the wrong country.
  tab.click("Play")
  wait(one_year + 100ms)
  flood(tab, 6)
  wait(2 * one_year)
  expect text(tab, ".standing") == "Home | Home | Home | Stranded"
  expect text(tab, ".tally") == "3 of 4 villages at home"
  expect text(tab, ".chronicle p")
    .ends_with("1902: The river cut off a loop. | 1902: Osier came home to Rosmark.")
  mallow = ".ledger li:nth-child(2) .ribbon"
  expect tab.name_of(css(mallow)) == "At home on 2 of 3 maps"
  expect tab.count(css("{mallow} .rosmark")) == 2
    and tab.attribute(css("{mallow} .ambria"), "x") == "0"
}

test "the help stops the clock, and keeps Space for its own button" {
  tab = open_game()
  expect tab.is_visible(css(".premise"))
  tab.press("p")
  wait(one_year + 200ms)
  tab.press("?")
  wait(2 * one_year)
  tab.press_in("Back to the dam", "space")
  expect not tab.is_visible(css("dialog")) and not tab.is_visible(css(".premise"))
  expect text(tab, ".year") == "1902" and text(tab, ".stored") == "11 units in the dam"
}

test "on a phone the river runs down the screen, with the button in sight" {
  tab = open_game()
  tab.resize(390, 760, pixel_ratio: 3.0)
  wait(200ms)
  (map, button) = (tab.bounding_box(css(".map")), tab.bounding_box(flood_button))
  expect not tab.overflows_horizontally(css("html")) and button.y + button.height <= 760.0
  expect paint(tab.color_at(css(".map"), 0.7 * map.width, 0.12 * map.height)) == :amber
  expect paint(tab.color_at(css(".map"), 0.3 * map.width, 0.12 * map.height)) == :rose
  expect paint(tab.color_at(css(".map"), 0.5 * map.width, 0.02 * map.height)) == :water
}

test "nothing that's pressed at random breaks the page" {
  set_time_limit(5m)
  open_game().run_random_steps(40)
}

test "the sound can be turned off in the middle of a flood, and stays off" {
  tab = open_game()
  flood(tab, 6)
  tab.click("Turn sound off")
  wait(one_year)
  expect text(tab, ".tally") == "3 of 4 villages at home"
  tab.reload()
  expect tab.is_visible("Turn sound on")
  tab.press("m")
  expect tab.is_visible("Turn sound off")
}

test "a neck that would strand a village is marked in red, and does what it warned of" {
  set_time_limit(2m)
  tab = open_game("/?valley=173")
  expect text(tab, ".advice")
    == "Another neck would give way before Heronby's. Small floods may change that. A flood of 5 would strand Islip."
  expect text(tab, ".gauge li:nth-child(5) .mark.loss") == "−1"
    and text(tab, ".prospect") == "lost at 5"
  expect paint_at(tab, 418, 400) == :red
  flood(tab, 8)
  wait(one_year)
  expect text(tab, ".tally") == "1 of 6 villages at home"
  expect text(tab, ".chronicle p").contains("1901: Islip was stranded in Ambria.")
}

test "the reservoir shrinks as it's spent, and a stranded village has a patch of its wish" {
  tab = open_game()
  expect paint_at(tab, 30, 370) == :water
  expect paint_at(tab, 1004 - 14, 258 - 12) == :amber and paint_at(tab, 455 - 14, 466 - 12) == :rose
  flood(tab, 8)
  expect paint_at(tab, 30, 370) != :water
}

// map/painter.tests reads what's written, but with a pen that leaves no mark.
test "a price is inked in white on its green badge, at the middle of the neck" {
  tab = open_game()
  scale = tab.bounding_box(css(".map")).width / 1200.0
  row = List.filled_by(15, i => tab.color_at(css(".map"), (436.5 + F64(i)) * scale, 304.3 * scale))
  expect row.any(color => color.r > 140) and row.any(color => paint(color) == :green)
}
