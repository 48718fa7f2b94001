// Steps and questions that the page tests share.
import test_tabs { BrowserTab, css, open_tab, wait }

pub const flood_button = "Hold to flood"
pub const one_year = 2400ms

// A frame of 50 ms is just under a tick, and keeps the tests quick.
pub fn open_game(address: Str = "/") -> BrowserTab {
  tab = open_tab(address)
  tab.set_frame_rate(20)
  wait(200ms)
  tab
}

// The first unit goes at once, and then one goes every 240 ms. This lets go midway between two.
pub fn flood(tab: BrowserTab, units: Int) {
  tab.key_down("space")
  wait(240ms * (units - 1) + 140ms)
  tab.key_up("space")
}

pub fn text(tab: BrowserTab, selector: Str) -> Text { tab.texts(css(selector)).join(" | ") }

pub fn is_flooding(tab: BrowserTab) -> Bool {
  tab.attribute(flood_button, "aria-pressed") == "true"
}

// The gauge, with a "v" for each unit that's being poured, a "#" for a stored one, and then dots.
pub fn gauge(tab: BrowserTab) -> Text {
  "v".repeat(tab.count(css(".unit-poured")))
    + "#".repeat(tab.count(css(".unit-full")))
    + ".".repeat(tab.count(css(".unit-dry")))
}
