import test_tabs { BrowserTab, TestColor, css, wait }
import ./helpers {
  finish, flood, flood_button, is_lake_at, one_year, open_game, paint_at, reach_end, text,
}
import ./rules/destination { Destination }
import ./rules/flood as flood_rules { Flood }
import ./rules/game { Game }
import ./rules/plan
import ./rules/point { Point }
import ./rules/river { Lake }

with test_tabs

// Mallow and Osier are freed in 1902, and Tansy never is.
fn finished_game() -> BrowserTab {
  tab = open_game()
  tab.click("Play")
  wait(one_year + 100ms)
  flood(tab, 6)
  finish(tab)
  tab
}

test "the game ends with a verdict, and fifty maps that show who had their wish" {
  set_time_limit(2m)
  tab = finished_game()
  expect text(tab, ".year") == "1950" and not tab.is_visible("Hold to flood")
  expect text(tab, ".verdict h2") == "3 of 4 wishes granted"
  expect text(tab, ".verdict p")
    == "In fifty years you released 6 units of water, and the river cut off 2 loops."
  expect tab.texts(css(".shelf span:first-of-type")) == List.filled_by(50, i => "{1901 + i}")
  expect tab.texts(css(".shelf span:last-of-type"))
    == List.filled_by(50, i => "{if i == 0 { 1 } else { 3 }}/4")

  (first, second) = (".shelf li:nth-child(1) canvas", ".shelf li:nth-child(2) canvas")
  expect paint_at(tab, 480, 400, canvas: first) == :amber
  expect paint_at(tab, 480, 400, canvas: second) == :rose
  expect paint_at(tab, 455, 466, canvas: first) == :other
  expect paint_at(tab, 455, 466, canvas: second) == :rose
}

test "each small map shows the sizes of the floods that were begun in its year" {
  set_time_limit(2m)
  tab = open_game()
  flood(tab, 2)
  flood(tab, 1)
  wait(1500ms)

  // This one runs on into 1902, and the dam runs dry before it's let go.
  flood(tab, 7)
  finish(tab)
  expect tab.texts(css(".shelf li:has(b)")) == ["1901 1/4 2 1 5"]
  expect tab.is_visible("1901, 1 at home, floods of 2, 1 and 5")
}

test "opening a map shows that year's border, lakes and villages" {
  set_time_limit(2m)
  tab = finished_game()

  // Mallow's loop was part of the river only in the first decade, whose color is purple. That shows
  // where its lake has dried.
  scale = tab.bounding_box(css(".map")).width / 1200.0
  expect tab.color_at(css(".map"), 433.0 * scale, 345.0 * scale)
    == TestColor { r: 0x95, g: 0x83, b: 0xb8, a: 255 }

  tab.click("Old courses")
  tab.click("1901, 1 at home")
  wait(400ms)
  expect text(tab, ".year") == "1901" and tab.value("Year") == "1901"
  expect text(tab, ".standing") == "Home | Stranded | Stranded | Stranded"
  expect paint_at(tab, 486, 410) == :amber

  // Only the last map counts, whichever is open.
  expect text(tab, ".verdict h2") == "3 of 4 wishes granted"

  // Mallow was stranded then, so it has a patch of rose in the amber.
  expect paint_at(tab, 441, 454) == :rose

  tab.type("Year", "1902")
  wait(400ms)
  expect text(tab, ".tally") == "3 of 4 villages at home"
  expect paint_at(tab, 486, 410) == :rose and paint_at(tab, 518, 420) == :water
  expect text(tab, ".verdict h2") == "3 of 4 wishes granted"

  tab.click("Save picture")
  wait(1s)
  expect tab.downloads().map(file => file.name) == ["wandering-border-1902.png"]
  expect tab.downloads()[0].body.contains("PNG")
}

test "the loop that's cut on River No. 8 is water on the last map, large and small" {
  set_time_limit(2m)
  tab = open_game("/?valley=8")
  flood(tab, 5)
  finish(tab)
  expect text(tab, ".verdict p").ends_with("the river cut off 1 loop.")
  expect tab.is_checked("Old courses")
  expect paint_at(tab, 677, 374, canvas: ".shelf li:last-child canvas") == :water
  expect is_lake_at(tab, 677, 374)
}

test "a replay runs from the first map to the last, unless a map is opened" {
  set_time_limit(2m)
  tab = finished_game()
  tab.click("Replay")
  expect text(tab, ".year") == "1901"
  wait(1450ms)
  expect text(tab, ".year") == "1911"
  tab.type("Year", "1930")
  wait(1s)
  expect text(tab, ".year") == "1930"
  tab.click("Replay")
  wait(8s)
  expect text(tab, ".year") == "1950" and tab.is_visible("Replay")
}

test "a picture that's saved during a replay is of the year in its name" {
  set_time_limit(2m)
  tab = finished_game()
  tab.click("Replay")
  wait(1450ms)
  for _ in 0..2 {
    tab.click("Save picture")
    wait(1s)
  }

  [during, after] = tab.downloads() else panic("two pictures were saved")
  expect during.name == "wandering-border-1911.png" and after.name == during.name
  expect during.body == after.body
}

test "Space, just after the last year, doesn't press the button that chose the valley" {
  set_time_limit(2m)
  tab = open_game()
  tab.click("2, The Creeping Bend")
  reach_end(tab)
  tab.press("space")
  expect text(tab, ".year") == "1950" and tab.count(css(".shelf li")) == 50
}

test "on a phone, a tap for the flood button just after the last year doesn't start a new game" {
  set_time_limit(2m)
  tab = open_game()
  tab.resize(390, 760)
  button = tab.bounding_box(flood_button)
  reach_end(tab)
  tab.finger_down(css("html"), button.x + 60.0, button.y + 20.0)
  tab.finger_up()
  expect text(tab, ".year") == "1950" and tab.count(css(".shelf li")) == 50
}

// The keeper goes on for a second, with Space and with every part of where the flood button was.
test "the atlas outlasts the keeper's last presses, on any screen and whatever had the focus" {
  set_time_limit(5m)
  (width, height, focused) = each(
    (360, 700, "Hold to flood"),
    (430, 900, "1, First Thaw"),
    (800, 380, "New river"),
    (1280, 800, "Start again"),
  )

  tab = open_game()
  tab.resize(width, height)
  tab.focus(focused)
  button = tab.bounding_box(flood_button)
  reach_end(tab)
  tab.press("space")
  for across in [0.1, 0.3, 0.5, 0.7, 0.9] {
    for down in [0.1, 0.5, 0.9] {
      (root, x, y) = (tab.bounding_box(css("html")), across * button.width, down * button.height)
      tab.finger_down(css("html"), button.x + x - root.x, button.y + y - root.y)
      tab.finger_up()
      expect tab.count(css(".shelf li")) == 50
    }

    wait(200ms)
  }
}

// Places along a lake that no village and no river is ever drawn over, once it has been cut off.
fn open_water(game: Game, lake: Lake) -> List<Point> {
  lake.shore[lake.shore.size / 4..lake.shore.size * 3 / 4].filter(place => {
    place.x < 1180.0
      and game.valley.villages.all(village => village.place.distance_to(place) > 50.0)
      and game.surveys[max(lake.year, 0)..].all(
        survey => survey.channel.all(point => point.distance_to(place) > 22.0)
      )
  })
}

test "every map of the atlas shows just the lakes of its year, however old they are" {
  set_time_limit(5m)
  (name, units) = each(("8", 5), ("first_thaw", 6), ("drought", 12))
  game = plan.play(Destination.named(name).valley(), [Flood { tick: 0, units }])
  lakes = game.river.lakes.filter_map(lake => (lake.year, try open_water(game, lake).first()))
  expect lakes.count(((year, _)) => year >= 0) == game.count_loops_cut()

  tab = open_game("/?valley={name}")
  flood(tab, units)
  finish(tab)
  for year in 0..50 {
    for (cut, place) in lakes {
      small = ".shelf li:nth-child({year + 1}) canvas"
      expect is_lake_at(tab, place.x, place.y, canvas: small) == (cut <= year)
    }
  }

  for _ in ["with Old courses", "without"] {
    for year in [0, 1, 2, 14, 29, 49] {
      tab.type("Year", "{1901 + year}")
      wait(400ms)
      for (cut, place) in lakes { expect is_lake_at(tab, place.x, place.y) == (cut <= year) }
    }

    tab.click("Old courses")
  }
}
