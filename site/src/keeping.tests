import test_tabs { css, open_blank_tab, wait }
import ./helpers {
  all_that_is_kept, copy_link, finish, flood, game_in_1904, game_key, is_still, kept_game, one_year,
  open_game, reload, standing, text, visit,
}

with test_tabs

test "each valley's game is found as it was left, and nothing asks" {
  set_time_limit(2m)
  tab = game_in_1904()
  as_left = text(tab, "main")
  expect tab.stored(:local, game_key()) == `{"floods":"0x6","tick":120,"borrowed":0}`
  tab.click("5, The Tangle")
  flood(tab, 2)
  reload(tab)
  expect standing(tab).starts_with("1901, 6 units") and is_still(tab)
  tab.click("1, First Thaw")
  wait(one_year)
  expect standing(tab) == "1904, 11 units, 3 of 4" and is_still(tab)
  expect text(tab, "main") == as_left and tab.browser_messages().is_empty()
  expect tab.name_of(css(".ledger li:nth-child(2) .ribbon")) == "At home on 3 of 3 maps"

  tab.click("Take back")
  expect standing(tab) == "1901, 8 units, 1 of 4" and kept_game(tab) is none
}

test "a finished game opens at its atlas, until it's tried again" {
  set_time_limit(2m)
  tab = game_in_1904()
  reload(tab)
  finish(tab)
  atlas = text(tab, "main")
  reload(tab)
  expect text(tab, "main") == atlas and copy_link(tab) == "/?valley=first_thaw&floods=0x6"
  tab.click("Try again")
  reload(tab)
  expect standing(tab) == "1901, 8 units, 1 of 4"
}

test "a tab that's closed in the middle of a flood keeps the units that had left" {
  set_time_limit(2m)
  tab = open_game()
  tab.click("Fast")
  tab.key_down("space")
  wait(620ms)
  tab.close()
  next = open_game()
  wait(one_year)
  expect standing(next) == "1901, 5 units, 1 of 4" and is_still(next)
  expect kept_game(next)?.floods == "0x3"
}

test "starting again forgets the game, but only if the keeper agrees" {
  set_time_limit(2m)
  tab = game_in_1904()
  for (answer, after) in [
    ("Stay", "1904, 11 units, 3 of 4"),
    ("Give it up", "1901, 8 units, 1 of 4"),
  ] {
    tab.press("r")
    tab.click(answer)
    reload(tab)
    expect standing(tab) == after
  }
}

test "of two tabs in one valley, the one that was played last is kept" {
  set_time_limit(2m)
  (first, second, idle) = (open_game(), open_game(), open_game())
  first.press("space")
  flood(second, 3)
  second.press("p")
  wait(one_year)
  first.press("p")
  expect kept_game(first)?.floods == "0x1"

  // Neither of the others plays, whatever else they do.
  second.press("space")
  second.press("p")
  first.hide()
  first.show()
  first.click("2, The Creeping Bend")
  first.close()
  idle.press("r")
  reload(idle)
  expect standing(idle) == "1901, 4 units, 1 of 4"
}

test "a kept game that can't be read is reported, and the valley starts afresh" {
  set_time_limit(2m)
  tab = open_blank_tab()
  tab.store(:local, game_key(), each("\{\"floods\":", `{"floods":"0x9","tick":120}`))
  visit(tab, "/")
  expect text(tab, ".notice") == "Your kept game couldn't be read, so this valley starts afresh."
  expect standing(tab) == "1901, 8 units, 1 of 4"
  flood(tab, 2)
  expect tab.count(css(".notice")) == 0
  reload(tab)
  expect standing(tab) == "1901, 6 units, 1 of 4" and tab.count(css(".notice")) == 0
}

test "a refused link and an unreadable game share one notice, until the years move" {
  set_time_limit(2m)
  address = "/?valley=first_thaw&floods=0x9"
  tab = open_blank_tab()
  tab.store(:local, game_key(), "nonsense")
  visit(tab, address)
  expect text(tab, ".notice")
    == "This link was refused, since its flood 0x9 spends more than the 8 units in the dam."
      + " Your kept game couldn't be read, so this valley starts afresh."
  expect standing(tab) == "1901, 8 units, 1 of 4" and tab.stored(:local, game_key()) == "nonsense"

  tab.press("p")
  wait(200ms)
  expect tab.count(css(".notice")) == 0 and tab.address() == address
  expect kept_game(tab) is some(kept) and kept.floods == "" and kept.tick > 0
}

test "no key reaches a game that's being left" {
  set_time_limit(2m)
  tab = game_in_1904()
  before = all_that_is_kept(tab)
  tab.click("New river")
  for key in ["z", "r", "p", "f", "6"] { tab.press(key) }
  wait(300ms)
  expect all_that_is_kept(tab) == before and is_still(tab)
}

test "the best scores that were kept before games were are still there" {
  set_time_limit(2m)
  tab = open_blank_tab()
  tab.store(:local, "records", `{"best":{"first_thaw":{"wishes_granted":4,"villages":4}}}`)
  visit(tab, "/")
  expect text(tab, ".best") == "Your best is 4 of 4." and tab.is_visible("1, First Thaw, won")
}
