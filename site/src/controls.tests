// These measure where things are on the screen.
import test_tabs { BoundingBox, BrowserTab, css, open_blank_tab, wait }
import ./helpers { flood_button, open_game, text }

with test_tabs

const needed = [".map", ".advice", ".certainty", ".gauge", ".flood", ".pace", ".take-back"]

fn expect_all_in_view(tab: BrowserTab, width: Int, height: Int) {
  for i, selector in needed {
    box = tab.bounding_box(css(selector))
    expect box.x >= 0.0 and box.x + box.width <= F64(width)
    expect box.y >= 0.0 and box.y + box.height <= F64(height)
    for other in needed[..i] { expect not box.overlaps(tab.bounding_box(css(other))) }
  }

  // There's more than a fingertip's width between the two.
  (flood, take_back) = (tab.bounding_box(flood_button), tab.bounding_box("Take back"))
  expect take_back.x >= flood.x + flood.width + 60.0
}

const phones = [(320, 553), (320, 568), (375, 553), (390, 664), (568, 320), (667, 375)]

test "on a short phone, River No. 8 has its map, advice, gauge and buttons in view" {
  set_time_limit(2m)
  tab = open_game("/?valley=8")
  for (width, height) in phones {
    tab.resize(width, height)
    wait(100ms)
    expect_all_in_view(tab, width, height)
    button = tab.bounding_box(flood_button)
    tab.press("space")
    expect tab.is_enabled("Take back") and tab.bounding_box(flood_button) == button
    tab.tap("Take back")
  }
}

test "on a phone, Play on and Copy link need no scrolling sideways, and Play on shows the controls" {
  set_time_limit(5m)
  tab = open_game("/?valley=8&floods=0x5")
  for (width, height) in phones {
    tab.resize(width, height)
    expect not tab.overflows_horizontally(css("html"))
    for button in ["Play on from 1950", "Copy link"] {
      box = tab.bounding_box(button)
      expect box.x >= 0.0 and box.x + box.width <= F64(width)
      expect not tab.overflows_horizontally(button)
    }

    tab.click("Copy link")
    tab.click("Play on from 1950")
    wait(100ms)
    expect_all_in_view(tab, width, height)
    tab.press("f")
    wait(3s)
  }
}

test "on a phone, the reason for a refusal is in view, and covers nothing" {
  set_time_limit(2m)
  tab = open_game("/?valley=first_thaw&floods=200x1-100x1")
  for (width, height) in phones {
    tab.resize(width, height)
    expect_all_in_view(tab, width, height)
    notice = tab.bounding_box(css(".notice"))
    expect notice.y >= 0.0 and notice.y + notice.height <= tab.bounding_box(css(".map")).y
  }
}

// The smallest screen, common ones, and those on each side of a change of layout.
const upright_screens = [
  (320, 553), (320, 640), (320, 900), (360, 640), (375, 553), (375, 667), (390, 664), (412, 732),
  (430, 932), (552, 553), (640, 641), (640, 1000), (641, 642), (768, 1024), (900, 901), (901, 902),
  (1024, 1366),
]

const sideways_screens = [
  (568, 320), (568, 500), (568, 501), (568, 567), (640, 360), (667, 375), (701, 320), (844, 390),
  (900, 501), (900, 899), (901, 320), (901, 501), (901, 641), (1024, 600), (1024, 768), (1280, 640),
  (1101, 701), (1280, 641), (1920, 1080),
]

const screens: List<(Int, Int)> = upright_screens[..] + sideways_screens[..]

// Where the flood button is on each screen.
fn survey_screens(tab: BrowserTab) -> List<BoundingBox> {
  screens.map(((width, height)) => {
    tab.resize(width, height)
    expect_all_in_view(tab, width, height)
    expect not tab.overflows_horizontally(css("html"))

    // Each number's button is just its own cell, so a tap can't reach a neighbor's.
    expect tab.bounding_boxes(css(".gauge button")) == tab.bounding_boxes(css(".gauge li"))
    below_header = tab.bounding_box(css("main")).y
    for box in tab.bounding_boxes(css("header :is(h1, button)")) {
      expect box.y >= 0.0 and box.y + box.height <= below_header
    }

    tab.bounding_box(flood_button)
  })
}

test "on any screen everything is in view, and the button stays put whatever is said" {
  set_time_limit(10m)
  tab = open_blank_tab()
  if each(true, false) { tab.add_touch_screen() }
  tab.visit("/")
  tab.set_frame_rate(20)
  wait(200ms)
  buttons = survey_screens(tab)
  tab.press("p")
  wait(200ms)
  expect survey_screens(tab) == buttons

  // This river's advice is three sentences long.
  tab.visit("/?valley=173")
  wait(300ms)
  expect survey_screens(tab) == buttons
  tab.press("p")
  wait(200ms)
  expect text(tab, ".advice").size > 110 and survey_screens(tab) == buttons
}

test "on any screen the opening sentence is in view, and clear of the river" {
  set_time_limit(2m)
  tab = open_game()
  for (width, height) in screens {
    tab.resize(width, height)
    (map, premise) = (tab.bounding_box(css(".map")), tab.bounding_box(css(".premise")))

    // On a map that lies flat, First Thaw's river keeps to the top four fifths.
    river = if map.width > map.height {
      BoundingBox { ..map, height: 0.8 * map.height }
    } else {
      map
    }

    expect not premise.overlaps(river) and premise.y + premise.height <= F64(height)
    for selector in needed[1..] { expect not premise.overlaps(tab.bounding_box(css(selector))) }
  }
}
