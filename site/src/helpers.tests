// Steps and questions that the page tests share.
import json
import test_tabs { BrowserTab, TestColor, becomes_true, css, open_blank_tab, open_tab, wait }
import ./rules/bookmark { Bookmark }

pub const flood_button = "Hold to flood"
pub const one_year = 2400ms

// A frame of 50 ms is just under a tick, and keeps the tests quick.
pub fn open_game(address: Str = "/", browser: Str = "tab") -> BrowserTab {
  tab = open_tab(address, browser: browser)
  tab.set_frame_rate(20)
  wait(200ms)
  tab
}

// A desktop has a mouse, and the phones have fingers.
pub table Device | width: Int | height: Int {
  desktop        | 1280       | 800
  phone          | 390        | 844
  small_phone    | 320        | 553
}

// Has a browser keep a valley's game at this tick, and then opens that valley or another address.
// The game is written by hand, as it was before links could be played on, with no `borrowed`.
pub fn open_kept_game(
  valley: Str,
  floods: Str,
  tick: Int,
  address: Str? = none,
  device: Device = :desktop,
  browser: Str = "tab",
) -> BrowserTab {
  tab = open_blank_tab(browser: browser)
  if device != :desktop { tab.add_touch_screen() }
  tab.resize(device.width, device.height)
  tab.set_frame_rate(20)
  tab.store(:local, game_key(valley), "\{\"floods\":\"{floods}\",\"tick\":{tick}}")
  visit(tab, address else "/?valley={valley}")
  tab
}

pub fn game_key(valley: Str = "first_thaw") -> Text { "game/{valley}" }

// The game that the browser has kept for a valley. One that can't be read fails the test.
pub fn kept_game(tab: BrowserTab, valley: Str = "first_thaw") -> Bookmark? {
  json.decode<Bookmark>(try tab.stored(:local, game_key(valley)))
}

// Each key in the browser's storage, with its text.
pub fn all_that_is_kept(tab: BrowserTab) -> List<(Text, Text?)> {
  tab.stored_keys(:local).map(key => (key, tab.stored(:local, key)))
}

// Leaves the atlas for this year, and waits for the exact answer there.
pub fn play_on_from(tab: BrowserTab, year: Str) {
  tab.type("Year", year)
  tab.click("Play on from {year}")
  wait(100ms)
}

// The first unit goes at once, and then one goes every 240 ms. This lets go midway between two.
pub fn flood(tab: BrowserTab, units: Int) {
  tab.key_down("space")
  wait(240ms * (units - 1) + 140ms)
  tab.key_up("space")
}

// A frame is shorter than a tick, so this stops at the year's first.
pub fn pause_as_year_begins(tab: BrowserTab, year: Str) {
  tab.set_frame_rate(20)
  expect becomes_true(10s, () => text(tab, ".year") == year)
  tab.click("Pause")
  wait(100ms)
}

// The year, the water and the villages, as in "1901, 8 units, 1 of 4".
pub fn standing(tab: BrowserTab) -> Text {
  (water, tally) = (text(tab, ".stored"), text(tab, ".tally"))
  "{text(tab, ".year")}, {water}, {tally}"
    .replace(" in the dam", "")
    .replace(" villages at home", "")
}

pub fn is_still(tab: BrowserTab) -> Bool {
  tab.is_visible("Play")
    and not is_flooding(tab)
    and tab.attribute("Fast", "aria-pressed") == "false"
}

// Presses Copy link, and gives what was copied, from its path on.
pub fn copy_link(tab: BrowserTab) -> Text {
  tab.click("Copy link")
  wait(100ms)
  url = tab.copied() else panic("a link was copied")
  expect url.starts_with("http") and tab.is_visible("Copied.")
  "/?{url.cut_text("/?").1 else ""}"
}

// Presses Save picture, and gives the file's bytes.
pub fn save_picture(tab: BrowserTab) -> List<u8> {
  tab.click("Save picture")
  wait(1s)
  tab.downloads().last()?.body else panic("a picture was saved")
}

// Loads a page, and waits for any game that it has to play again.
pub fn visit(tab: BrowserTab, address: Str) {
  tab.visit(address)
  wait(300ms)
}

pub fn reload(tab: BrowserTab) {
  tab.reload()
  wait(300ms)
}

// First Thaw, flooded with 6 at once and paused as 1904 begins.
pub fn game_in_1904() -> BrowserTab {
  tab = open_game()
  flood(tab, 6)
  pause_as_year_begins(tab, "1904")
  tab
}

// A bare click is one that no press leads up to, as from a screen reader or a voice command.
pub type Press = bare_click | mouse | finger | enter | shortcut

pub fn press_briefly(tab: BrowserTab, button: Str, way: Press, shortcut: Str = "space") {
  match way {
    :bare_click => tab.fire_event(button, "click")
    :mouse => tab.click(button)
    :finger => tab.tap(button)
    :enter => tab.press_in(button, "enter")
    :shortcut => tab.press(shortcut)
  }
}

pub fn text(tab: BrowserTab, selector: Str) -> Text { tab.texts(css(selector)).join(" | ") }

pub fn is_flooding(tab: BrowserTab) -> Bool {
  tab.attribute(flood_button, "aria-pressed") == "true"
}

// How many units the flood that's pouring has released. It's 0 once the gate has shut.
pub fn units_poured(tab: BrowserTab) -> Int { tab.count(css(".unit-poured")) }

pub fn wait_for_unit(tab: BrowserTab, unit: Int) {
  expect becomes_true(2s, () => units_poured(tab) == unit)
}

// The gauge, with a "v" for each unit that's being poured, a "#" for a stored one, and then dots.
pub fn gauge(tab: BrowserTab) -> Text {
  "v".repeat(units_poured(tab))
    + "#".repeat(tab.count(css(".unit-full")))
    + ".".repeat(tab.count(css(".unit-dry")))
}

// Each cell of the gauge that has a mark, as in "6 +2".
pub fn marks(tab: BrowserTab) -> Text { text(tab, ".gauge li:has(.mark)") }

pub fn prospects(tab: BrowserTab) -> Text {
  tab.texts(css(".ledger li:has(.prospect) :is(strong, .prospect)")).join(" ")
}

pub fn is_all_estimated(tab: BrowserTab) -> Bool {
  text(tab, ".advice").starts_with("Estimate: ")
    and tab.count(css(".gauge .estimate")) == 12
    and tab.texts(css(".mark")).all(mark => mark.ends_with("?"))
    and tab.texts(css(".prospect")).all(prospect => prospect.starts_with("maybe "))
}

// What a canvas shows at a place on the map, which is 1200 across.
pub type Paint = amber | rose | water | green | red | other

pub fn paint_at(tab: BrowserTab, x: F64, y: F64, canvas: Str = ".map") -> Paint {
  paint(color_on_map(tab, x, y, canvas))
}

// A lake is a clear, pale blue. The river is darker, and the dashes along it are whiter.
pub fn is_lake_at(tab: BrowserTab, x: F64, y: F64, canvas: Str = ".map") -> Bool {
  color = color_on_map(tab, x, y, canvas)
  color.b > 230 and color.b > color.g > 190 and color.b > color.r + 75
}

fn color_on_map(tab: BrowserTab, x: F64, y: F64, canvas: Str) -> TestColor {
  scale = tab.bounding_box(css(canvas)).width / 1200.0
  tab.color_at(css(canvas), x * scale, y * scale)
}

pub fn paint(color: TestColor) -> Paint {
  (r, g, b) = (color.r, color.g, color.b)
  if b > r + 20 and b > 150 { return :water }
  if g > r + 40 { return :green }
  if r > g + 100 and g > b { return :red }
  if r > b + 30 and g > b + 25 { return :amber }
  if r > g + 12 { :rose } else { :other }
}

// Hurries through whatever is left of the fifty years, and waits for the verdict's buttons.
pub fn finish(tab: BrowserTab) {
  tab.set_frame_rate(5)
  tab.click("Fast")
  wait(26s)
}

// Hurries by the keyboard, which leaves the focus alone, and stops as soon as the game has ended.
pub fn reach_end(tab: BrowserTab) {
  tab.set_frame_rate(5)
  tab.press("f")
  expect becomes_true(30s, () => tab.count(css(".verdict")) == 1)
}
