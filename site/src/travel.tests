import test_tabs { css, wait }
import ./helpers { copy_link, finish, flood, kept_game, one_year, open_game, reload, text }

with test_tabs

test "each valley has an address, and Back returns to the one before" {
  tab = open_game("/?valley=drought")
  expect text(tab, ".briefing h2") == "The Long Drought"
  expect text(tab, ".gauge p") == "12 units in the dam +1 each spring"
  tab.click("2, The Creeping Bend")
  expect tab.address() == "/?valley=creeping_bend"
  expect text(tab, ".tally") == "1 of 5 villages at home"
  tab.back()
  expect text(tab, ".tally") == "2 of 6 villages at home"
}

test "a game under way is given up only if the keeper says so" {
  tab = open_game()
  flood(tab, 6)
  wait(one_year)
  tab.click("1, First Thaw")
  wait(2 * one_year)
  tab.click("Stay")
  expect text(tab, ".year") == "1902" and text(tab, ".tally") == "3 of 4 villages at home"

  tab.click("Start again")
  tab.click("Give it up")
  wait(one_year)
  expect text(tab, ".year") == "1901" and text(tab, ".tally") == "1 of 4 villages at home"
  expect text(tab, ".stored") == "8 units in the dam" and text(tab, ".chronicle p") == ""
}

test "a new river is the same for a friend who has its address" {
  set_time_limit(2m)
  tab = open_game()
  tab.click("New river")
  expect text(tab, ".surveying").starts_with("Surveying River No. ")
  tab.press("space")
  wait(300ms)
  friend = open_game(tab.address())
  expect tab.count(css(".ledger li")) == 6 and text(tab, ".stored") == "8 units in the dam"
  expect text(friend, "aside") == text(tab, "aside")
}

test "a river's number may have a leading zero, but its game and its link don't" {
  set_time_limit(2m)
  tab = open_game("/?valley=06")
  expect text(tab, ".briefing h2") == "River No. 6"
  tab.press("4")
  finish(tab)
  expect kept_game(tab, "6")?.floods == "0x4" and kept_game(tab, "06") is none
  expect copy_link(tab) == "/?valley=6&floods=0x4"
}

test "the best score is kept, and a worse game doesn't replace it" {
  set_time_limit(2m)
  tab = open_game()
  flood(tab, 6)
  finish(tab)
  tab.type("Year", "1920")
  tab.click("Try again")
  expect text(tab, ".best") == "Your best is 3 of 4."
  finish(tab)
  expect text(tab, ".verdict h2") == "1 of 4 wishes granted" and text(tab, ".year") == "1950"
  reload(tab)
  expect text(tab, ".best") == "Your best is 3 of 4." and tab.is_visible("1, First Thaw")
}

test "a keeper who follows the advice wins the first valley" {
  set_time_limit(2m)
  tab = open_game()
  while not text(tab, ".advice").starts_with("Everyone is home.") {
    match text(tab, ".advice").words().list() {
      ["Hold", "for", units, ..] | ["Estimate:", "Hold", "for", units, ..] =>
        flood(tab, units.to_int() else panic("the advice has a number"))
      ["Estimate:", "No", "cut", ..] => flood(tab, 3)
      else => wait(1s)
    }

    wait(1500ms)
  }

  finish(tab)
  expect text(tab, ".verdict h2") == "Every wish granted" and tab.is_visible("1, First Thaw, won")
  tab.click("Next valley")
  expect text(tab, ".briefing h2") == "The Creeping Bend" and text(tab, ".best") == ""
}

test "Back, Forward and a reload ask before they lose a game that couldn't be kept" {
  set_time_limit(2m)
  tab = open_game()
  tab.set_storage_full(true)
  tab.click("2, The Creeping Bend")
  tab.click("4, The Long Drought")
  tab.back()
  expect tab.browser_messages().is_empty()
  flood(tab, 2)
  wait(one_year)

  tab.set_allowed(:dialogs, false)
  tab.back()
  tab.forward()
  expect text(tab, ".briefing h2") == "The Creeping Bend" and text(tab, ".year") == "1902"
  expect tab.address() == "/?valley=creeping_bend" and tab.browser_messages().size == 2

  tab.set_allowed(:dialogs, true)
  tab.back()
  expect text(tab, ".briefing h2") == "First Thaw" and text(tab, ".year") == "1901"
  flood(tab, 2)
  tab.reload()
  expect tab.browser_messages()[3..] == ["Leave site?"]
}

test "leaving an unkept game by a button asks just once, and a kept one doesn't ask" {
  set_time_limit(2m)
  tab = open_game()
  tab.set_storage_full(true)
  flood(tab, 2)
  expect text(tab, ".unkept") == "This browser couldn't keep your game."
  tab.click("2, The Creeping Bend")
  wait(2 * one_year)
  tab.click("Stay")
  expect text(tab, ".year") == "1901" and text(tab, ".stored") == "6 units in the dam"
  tab.click("2, The Creeping Bend")
  tab.click("Give it up")
  tab.set_storage_full(false)
  finish(tab)
  tab.back()
  expect text(tab, ".briefing h2") == "First Thaw" and tab.browser_messages().is_empty()
}
