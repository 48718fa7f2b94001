import test_tabs { BrowserTab, becomes_true, css, open_blank_tab, wait }
import ./helpers {
  Press, copy_link, finish, flood, flood_button, gauge, is_flooding, is_still, kept_game, one_year,
  open_game, open_kept_game, pause_as_year_begins, play_on_from, press_briefly, reload, standing,
  text, visit, wait_for_unit,
}
import ./rules/samples { winning_link }

with test_tabs

fn number(size: Int) -> Text {
  if size == 1 { "Flood 1 unit" } else { "Flood {size} units" }
}

// The number that has the ring, if any does.
fn stop(tab: BrowserTab) -> Text { text(tab, ".gauge [aria-current=true]") }

test "on River No. 6, a click on 4 does what was promised" {
  set_time_limit(2m)
  tab = open_game("/?valley=6")
  expect text(tab, ".advice") == "Hold for 4 units to bring Mallow and Yarrow home."
  tab.click(number(4))
  expect tab.is_visible("Pause") and gauge(tab) == "v#######...." and stop(tab) == "4"
  expect becomes_true(1s, () => text(tab, ".stored") == "4 units in the dam")
  expect gauge(tab) == "####........" and stop(tab) == ""
  pause_as_year_begins(tab, "1903")
  expect text(tab, ".ledger li:is(:nth-child(3), :nth-child(6)) .standing") == "Home | Home"
  finish(tab)
  expect text(tab, ".verdict h2") == "4 of 6 wishes granted"
  expect text(tab, ".verdict p")
    .ends_with("released 4 units of water, and the river cut off 2 loops.")
  expect copy_link(tab) == "/?valley=6&floods=0x4"
}

test "one press of a number makes one flood, however it's made" {
  set_time_limit(5m)
  (way, size) = (Press.all[each(0..5)], each(1, 3))
  tab = open_game()
  press_briefly(tab, number(size), way, shortcut: "{size}")
  wait(one_year + 200ms)
  expect kept_game(tab)?.floods == "0x{size}" and text(tab, ".year") == "1902"
}

test "another number becomes the size of the same flood" {
  set_time_limit(5m)
  (first, after, second, ring, units, wishes) =
    each((8, 2, 5, "5", 5, 2), (3, 2, 6, "6", 6, 3), (8, 3, 2, "", 3, 1))

  tab = open_game()
  tab.click(number(first))
  wait_for_unit(tab, after)
  expect stop(tab) == "{first}"
  tab.click(number(second))
  expect stop(tab) == ring
  finish(tab)
  expect text(tab, ".verdict h2") == "{wishes} of 4 wishes granted"
  expect copy_link(tab) == "/?valley=first_thaw&floods=0x{units}"
}

test "picking more than the dam holds stops at its last unit, and an empty dam keeps no pick" {
  set_time_limit(2m)
  tab = open_game()
  tab.click(number(12))
  expect stop(tab) == "8"
  expect becomes_true(3s, () => text(tab, ".stored") == "0 units in the dam")
  tab.click("Pause")
  tab.click(number(2))
  expect stop(tab) == ""
  wait(one_year)
  expect kept_game(tab)?.floods == "0x8" and text(tab, ".stored") == "3 units in the dam"
}

test "late in 1950, the ring is on the last unit that has time to leave" {
  set_time_limit(2m)
  tab = open_kept_game("first_thaw", "", 1985)
  tab.click(number(12))
  expect stop(tab) == "4"
  wait(3s)
  expect copy_link(tab) == "/?valley=first_thaw&floods=1985x4"
}

test "pausing or taking back ends a picked flood, and leaves nothing of it for later" {
  set_time_limit(2m)
  tab = open_game()
  tab.click(number(8))
  wait_for_unit(tab, 3)
  tab.click("Pause")
  expect stop(tab) == ""
  tab.click("Play")
  finish(tab)
  expect copy_link(tab) == "/?valley=first_thaw&floods=0x3"

  tab.click("Try again")
  tab.set_frame_rate(20)
  tab.click(number(4))
  wait_for_unit(tab, 2)
  tab.press("z")
  wait(1s)
  expect standing(tab) == "1901, 8 units, 1 of 4" and is_still(tab) and stop(tab) == ""
  flood(tab, 6)
  finish(tab)
  expect copy_link(tab) == "/?valley=first_thaw&floods=0x6"
}

type Interruption = hidden | help | reloaded | other_valley

test "whatever else stops the years ends a picked flood too" {
  set_time_limit(5m)
  tab = open_game()
  tab.click(number(8))
  wait_for_unit(tab, 3)
  match Interruption.all[each(0..4)] {
    :hidden => {
      tab.hide()
      tab.show()
    }
    :help => {
      tab.press("?")
      tab.click("Back to the dam")
    }
    :reloaded => reload(tab)
    :other_valley => for valley in ["2, The Creeping Bend", "1, First Thaw"] {
      tab.click(valley)
      wait(300ms)
      expect stop(tab) == ""
    }
  }

  tab.click("Play")
  wait(2s)
  expect kept_game(tab)?.floods == "0x3"
}

type Grip = space | finger | latch

fn grip(tab: BrowserTab, how: Grip, is_down: Bool) {
  match how {
    :space => if is_down { tab.key_down("space") } else { tab.key_up("space") }
    :finger => if is_down { tab.finger_down(flood_button, 20, 20) } else { tab.finger_up() }
    :latch => tab.fire_event(flood_button, "click")
  }
}

test "holding takes a picked flood over, and no number is heard until it's let go" {
  set_time_limit(5m)
  how = Grip.all[each(0..3)]
  tab = open_game()
  tab.click(number(3))
  wait_for_unit(tab, 2)
  expect not is_flooding(tab)
  grip(tab, how, true)
  expect is_flooding(tab) and stop(tab) == ""
  wait_for_unit(tab, 4)
  tab.click(number(5))
  wait_for_unit(tab, 7)
  grip(tab, how, false)
  wait(1s)
  expect kept_game(tab)?.floods == "0x7"
}

test "a key or a finger is still holding after the dam has run dry, but a latch isn't" {
  set_time_limit(2m)
  how = Grip.all[each(0..3)]
  tab = open_game()
  grip(tab, how, true)
  wait(one_year + 200ms)
  tab.click(number(2))
  wait(1s)
  expect text(tab, ".stored")
    == if how == :latch { "1 unit in the dam" } else { "3 units in the dam" }
}

test "a picked flood is the link's flood again, across a thaw and a reload" {
  set_time_limit(3m)
  tab = open_game(winning_link)
  play_on_from(tab, "1911")
  tab.click("Take back")
  expect standing(tab).starts_with("1910, 12 units")
  tab.click(number(12))
  expect becomes_true(10s, () => text(tab, ".year") == "1913")
  reload(tab)
  finish(tab)
  expect text(tab, ".verdict h2") == "Every wish granted" and copy_link(tab) == winning_link
}

test "on a phone a tap makes one flood, a finger that scrolls makes none, and nothing moves" {
  set_time_limit(5m)
  (width, height) = each((320, 553), (568, 320))
  tab = open_blank_tab()
  tab.add_touch_screen()
  tab.resize(width, height)
  tab.set_frame_rate(20)
  visit(tab, "/")
  button = tab.bounding_box(flood_button)
  tab.finger_down(number(5), 10, 10)
  tab.finger_move(number(5), 10, -60)
  tab.finger_up()
  wait(500ms)
  expect tab.bounding_box(flood_button).y < button.y
  expect standing(tab) == "1901, 8 units, 1 of 4" and is_still(tab)

  tab.scroll_by(css(".gauge"), 0, -1000)
  tab.tap(number(5))
  for unit in 1..=4 {
    wait_for_unit(tab, unit)
    expect tab.bounding_box(flood_button) == button
  }

  finish(tab)
  expect copy_link(tab) == "/?valley=first_thaw&floods=0x5"
}

test "the keys 1 to 9 pick those sizes, and 0 picks 10" {
  set_time_limit(2m)
  tab = open_game("/?valley=drought")
  for i, key in ["2", "3", "4", "5", "6", "7", "8", "9", "0"] {
    tab.press(key)
    expect stop(tab) == "{i + 2}"
  }

  tab.press("1")
  expect stop(tab) == "" and gauge(tab) == "###########."
}

test "a number key picks once however long it's held, and not in the help or the atlas" {
  set_time_limit(3m)
  tab = open_game()
  tab.press("ctrl+6")
  tab.press("?")
  expect text(tab, ".help li:has(.picked)").contains("press 1 to 9, or 0 for 10")
  tab.press("6")
  tab.click("Back to the dam")
  wait(500ms)
  expect standing(tab) == "1901, 8 units, 1 of 4" and is_still(tab)

  tab.key_down("6")
  for _ in 0..20 {
    wait(250ms)
    tab.key_repeat("6")
  }

  tab.key_up("6")
  finish(tab)
  atlas = text(tab, "main")
  tab.press("6")
  wait(1s)
  expect text(tab, "main") == atlas and text(tab, ".verdict h2") == "3 of 4 wishes granted"
  expect copy_link(tab) == "/?valley=first_thaw&floods=0x6"
}

test "no key picks with Ctrl, Alt or Command, and Enter doesn't repeat" {
  set_time_limit(2m)
  tab = open_game()
  tab.focus(number(2))
  for modifier in ["ctrl", "alt", "meta", "ctrl+alt"] {
    for key in ["6", "enter"] {
      tab.press("{modifier}+{key}")
      expect (modifier, key, gauge(tab)) == (modifier, key, "########....")
    }
  }

  tab.key_down("enter")
  wait(500ms)
  tab.key_repeat("enter")
  wait(500ms)
  tab.key_up("enter")
  expect kept_game(tab)?.floods == "0x2"
}

test "a number key does nothing behind a dialog, wherever its focus has gone" {
  set_time_limit(2m)
  tab = open_game()
  tab.press("2")
  wait(500ms)
  tab.press(each("r", "?"))
  for _ in 0..4 {
    tab.press("6")
    tab.press("tab")
  }

  tab.click(css("dialog h2"))
  tab.press("6")
  expect tab.is_visible(css("dialog")) and kept_game(tab)?.floods == "0x2"
}

test "Space takes over from a number key, and doesn't hear another" {
  set_time_limit(2m)
  tab = open_game()
  tab.press("3")
  wait_for_unit(tab, 2)
  tab.key_down("space")
  wait_for_unit(tab, 4)
  tab.press("5")
  wait_for_unit(tab, 7)
  tab.key_up("space")
  finish(tab)
  expect copy_link(tab) == "/?valley=first_thaw&floods=0x7"
}

test "at four frames a second and in a hurry, a picked flood is still exact" {
  set_time_limit(3m)
  tab = open_game("/?valley=drought")
  tab.set_frame_rate(4)
  tab.press("0")
  wait(600ms)
  tab.click("Fast")
  expect stop(tab) == "10"
  wait(28s)
  expect text(tab, ".verdict h2") == "4 of 6 wishes granted"
  expect text(tab, ".verdict p")
    .ends_with("released 10 units of water, and the river cut off 4 loops.")
  expect copy_link(tab) == "/?valley=drought&floods=0x10"

  tab.click("Try again")
  tab.focus("How to play")
  for size in 1..=11 {
    tab.press("tab")
    expect tab.is_focused(number(size))
  }

  tab.press("enter")
  tab.press("f")
  wait(28s)
  expect copy_link(tab) == "/?valley=drought&floods=0x11"
}
