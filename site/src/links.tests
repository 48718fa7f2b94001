// Opening a link, taking its game over, and what that does to the keeper's own games and scores.
import test_tabs { BrowserTab, css, wait }
import ./helpers {
  all_that_is_kept, copy_link, finish, flood, game_in_1904, is_still, open_game,
  pause_as_year_begins, play_on_from, reload, save_picture, standing, text, visit,
}
import ./rules/samples { winning_link }

with test_tabs

fn has_no_best(tab: BrowserTab) -> Bool {
  tab.count(css(".best")) == 0 and tab.is_visible("1, First Thaw")
}

test "the winning link opens a shared atlas, and nothing of it is kept" {
  set_time_limit(2m)
  tab = open_game(winning_link)
  expect text(tab, ".shared") == "A shared game in First Thaw"
  expect text(tab, ".verdict h2") == "Every wish granted"
  expect text(tab, ".verdict p")
    == "In fifty years its keeper released 33 units of water, and the river cut off 4 loops."
  expect text(tab, ".shelf li:has(b) :is(span:first-of-type, .floods)")
    == "1902 | 6 | 1905 | 1 5 | 1907 | 4 | 1908 | 5 | 1910 | 12"
  expect tab.texts(css(".shelf .perfect span:first-of-type"))
    == List.filled_by(39, i => "{1912 + i}")
  expect copy_link(tab) == winning_link and tab.address() == winning_link
  for key in ["z", "p", "f"] { tab.press(key) }
  expect has_no_best(tab) and all_that_is_kept(tab).is_empty()
  visit(tab, "/?valley=first_thaw")
  expect standing(tab) == "1901, 8 units, 1 of 4" and has_no_best(tab)
}

test "a win that still has a link's water doesn't count, even after a reload" {
  set_time_limit(2m)
  tab = open_game(winning_link)
  play_on_from(tab, "1911")
  expect standing(tab) == "1911, 10 units, 3 of 4" and is_still(tab)
  expect tab.address() == "/?valley=first_thaw" and tab.count(css(".borrowed")) == 1
  tab.click("Take back")
  expect standing(tab).starts_with("1910, 12 units")
  flood(tab, 12)
  pause_as_year_begins(tab, "1913")
  reload(tab)
  finish(tab)
  expect text(tab, ".verdict h2") == "Every wish granted" and tab.count(css(".shared")) == 0
  expect copy_link(tab) == winning_link and has_no_best(tab)
  reload(tab)
  expect text(tab, ".verdict h2") == "Every wish granted" and has_no_best(tab)
}

test "a game counts once it has gone back past all of a link's water" {
  set_time_limit(2m)
  tab = open_game(winning_link)
  play_on_from(tab, "1902")
  expect standing(tab) == "1902, 11 units, 1 of 4" and tab.is_disabled("Take back")
  expect tab.count(css(".borrowed")) == 0
  flood(tab, 9)
  finish(tab)
  expect text(tab, ".verdict h2") == "3 of 4 wishes granted"
  expect copy_link(tab).ends_with("&floods=40x9") and text(tab, ".best") == "Your best is 3 of 4."
}

test "one unit of a link's is enough for a game not to count" {
  set_time_limit(2m)
  tab = open_game("/?valley=first_thaw&floods=36x3")
  play_on_from(tab, "1902")
  expect standing(tab) == "1902, 10 units, 1 of 4"
  finish(tab)
  expect copy_link(tab).ends_with("&floods=36x1") and has_no_best(tab)
}

test "a link's game replaces the keeper's own only if they agree" {
  set_time_limit(3m)
  (button, after) = each(
    ("Play on from 1911", "1911, 10 units, 3 of 4"),
    ("Try again", "1901, 8 units, 1 of 4"),
    ("Start again", "1901, 8 units, 1 of 4"),
  )

  tab = game_in_1904()
  visit(tab, winning_link)
  tab.type("Year", "1911")
  tab.click(button)
  expect tab.is_visible("Replace your game in First Thaw?")
  tab.click("Keep mine")
  expect tab.address() == winning_link and tab.count(css(".shared")) == 1
  tab.click("1, First Thaw")
  wait(300ms)
  expect standing(tab) == "1904, 11 units, 3 of 4"

  tab.back()
  wait(300ms)
  tab.type("Year", "1911")
  tab.click(button)
  tab.click("Replace it")
  expect standing(tab) == after and tab.address() == "/?valley=first_thaw"
  reload(tab)
  expect standing(tab) == after
}

test "a link that no keeper could have made is refused, and their own game opens untouched" {
  set_time_limit(3m)
  tab = game_in_1904()
  (as_left, kept) = (text(tab, "aside") + text(tab, ".controls"), all_that_is_kept(tab))
  for (query, reason) in [
    ("valley=first_thaw&floods=0x9", "its flood 0x9 spends more than the 8 units in the dam"),
    ("valley=first_thaw&floods=36x9", "its flood 36x9 spends more than the 8 units in the dam"),
    (
      "valley=first_thaw&floods=0x6-19x2",
      "its flood 19x2 begins before the previous flood's last unit",
    ),
    (
      "valley=first_thaw&floods=200x1-100x1",
      "its flood 100x1 begins before the previous flood's last unit",
    ),
    ("valley=first_thaw&floods=1996x2", "its flood 1996x2 has a unit after 1950 ends"),
    ("valley=first_thaw&floods=0x0", "its flood 0x0 releases no water"),
    ("valley=first_thaw&floods=0x6-", "its floods aren't written like 0x6-200x9"),
    ("valley=1000&floods=0x1", "it names no valley that's known here"),
    ("floods=0x1", "it names no valley that's known here"),
  ] {
    visit(tab, "/?{query}")
    expect text(tab, ".notice") == "This link was refused, since {reason}."
    expect text(tab, "aside") + text(tab, ".controls") == as_left
    expect text(tab, ".year") == "1904" and all_that_is_kept(tab) == kept
  }

  tab.click("Dismiss")
  expect tab.count(css(".notice")) == 0
}

test "a link with no floods opens an atlas too, which sets no best" {
  set_time_limit(2m)
  tab = open_game("/?valley=first_thaw&floods=")
  expect text(tab, ".verdict h2") == "1 of 4 wishes granted" and tab.count(css(".shared")) == 1
  expect all_that_is_kept(tab).is_empty()
}

test "a link whose flood is on the last tick has a whole atlas, and R starts its valley unasked" {
  set_time_limit(2m)
  tab = open_game("/?valley=first_thaw&floods=1999x1")
  expect text(tab, ".verdict h2") == "1 of 4 wishes granted"
  expect text(tab, ".verdict p")
    == "In fifty years its keeper released 1 unit of water, and the river cut off 0 loops."
  expect tab.name_of(css(".shelf li:last-child button")) == "1950, 1 at home, a flood of 1"
  expect text(tab, ".key > span") == "Lake | 1901–10 | 1911–20 | 1921–30 | 1931–40 | 1941–50"
  tab.click("Old courses")
  expect text(tab, ".key > span") == "Lake"

  tab.press("r")
  expect tab.count(css("dialog")) == 0 and standing(tab) == "1901, 8 units, 1 of 4"
  expect tab.address() == "/?valley=first_thaw"
}

test "a link's game that's played on shows just the latest three lines of its news" {
  set_time_limit(2m)
  tab = open_game("/?valley=drought&floods=0x10")
  play_on_from(tab, "1905")
  expect standing(tab) == "1905, 6 units, 4 of 6"
  expect tab.texts(css(".chronicle p")) == [
    "1902: The river cut off a loop.",
    "1902: Voleham came home to Ambria.",
    "1902: The river cut off a loop.",
  ]
}

test "a game that's left and resumed draws the same maps as its link does for a friend" {
  set_time_limit(3m)
  tab = game_in_1904()
  reload(tab)
  finish(tab)
  friend = open_game(copy_link(tab), browser: "friend")
  expect friend.address() == "/?valley=first_thaw&floods=0x6"
  expect text(friend, ".shelf") == text(tab, ".shelf")

  // With Old courses on, the last map shows every year's river.
  expect save_picture(tab) == save_picture(friend)
}
