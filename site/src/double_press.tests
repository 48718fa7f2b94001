// A double click or tap does just what one does.
import test_tabs { BrowserTab, css, wait }
import ./helpers {
  Device, all_that_is_kept, flood_button, is_still, kept_game, open_kept_game, reload, standing,
  text,
}
import ./rules/game { last_tick }
import ./rules/samples { first_thaw_win }

with test_tabs

// A place in the window, which stays where it is whatever comes to be drawn there.
data Spot { x: F64, y: F64 }

// A test's steps can't name what's behind a dialog.
fn topmost(tab: BrowserTab) -> Text {
  css(if tab.count(css("dialog")) > 0 { "dialog" } else { "html" })
}

// This scrolls a button as near as it will go to the window's foot, where the controls will be.
fn spot_on(tab: BrowserTab, device: Device, button: Str, across: F64 = 0.5) -> Spot {
  tab.scroll_by(topmost(tab), 0, tab.bounding_box(button).y + 60.0 - F64(device.height))
  box = tab.bounding_box(button)
  Spot { x: box.x + across * box.width, y: box.y + box.height / 2.0 }
}

fn press_at(tab: BrowserTab, device: Device, spot: Spot) {
  top = topmost(tab)
  box = tab.bounding_box(top)
  if device == :desktop {
    tab.point_at(top, spot.x - box.x, spot.y - box.y)
    tab.pointer_down()
    tab.pointer_up()
  } else {
    tab.finger_down(top, spot.x - box.x, spot.y - box.y)
    tab.finger_up()
  }
}

fn press_twice(tab: BrowserTab, device: Device, spot: Spot, gap: Duration) {
  press_at(tab, device, spot)
  wait(gap)
  press_at(tab, device, spot)
}

test "a double click on a valley's number opens its finished game, and keeps it" {
  set_time_limit(5m)
  device = each(Device.desktop, :phone)
  tab = open_kept_game("first_thaw", "0x6", last_tick, address: "/", device: device)
  for gap in [120ms, 200ms, 400ms] {
    tab.click("Next valley")
    wait(1s)
    press_twice(tab, device, spot_on(tab, device, "1, First Thaw"), gap)
    wait(1s)
    expect text(tab, ".verdict h2") == "3 of 4 wishes granted"

    // If the valley's button had the focus, Space would start it again.
    expect tab.is_focused(css(".verdict"))
  }

  reload(tab)
  expect text(tab, ".verdict h2") == "3 of 4 wishes granted"
}

test "a double click on New river opens one river" {
  set_time_limit(2m)
  tab = open_kept_game("tangle", "", last_tick, address: "/")
  press_twice(tab, :desktop, spot_on(tab, :desktop, "New river"), 200ms)
  wait(1s)
  expect text(tab, ".briefing h2").starts_with("River No.")
  tab.back()
  expect tab.address() == "/"
}

test "on a phone, a double tap on the verdict's buttons releases no water" {
  set_time_limit(5m)
  (valley, button) =
    each(("first_thaw", "Try again"), ("first_thaw", "Next valley"), ("tangle", "Another river"))

  tab = open_kept_game(valley, "0x6", last_tick, device: :phone)
  press_twice(tab, :phone, spot_on(tab, :phone, button), 200ms)
  wait(1s)
  expect standing(tab).starts_with("1901, 8 units") and is_still(tab)
  expect tab.is_disabled("Take back")
}

test "a double tap on Play on neither floods nor takes back, but later taps on Take back all count" {
  set_time_limit(5m)
  (device, across) = (each(Device.phone, :small_phone), each(0.05, 0.95))
  tab = open_kept_game("first_thaw", first_thaw_win, last_tick, address: "/", device: device)
  tab.type("Year", "1911")
  press_twice(tab, device, spot_on(tab, device, "Play on from 1911", across: across), 120ms)
  wait(1s)
  expect standing(tab).starts_with("1911, 10 units") and is_still(tab)
  expect kept_game(tab)?.floods.ends_with("-381x5") == true

  press_twice(tab, device, spot_on(tab, device, "Take back"), 200ms)
  expect standing(tab).starts_with("1908, 11 units")
  expect kept_game(tab)?.floods.ends_with("-247x4") == true
}

const a_link = "/?valley=first_thaw&floods=0x5"

// Each row is an address, the keys that lead to a button, and a button that changes the screen.
test "whichever button changes the screen, a second press at that spot adds nothing" {
  set_time_limit(10m)
  (address, keys, button): (Str, List<Str>, Str) = each(
    ("/", [], "Play on from 1950"),
    ("/", [], "Start again"),
    (a_link, [], "1, First Thaw"),
    (a_link, [], "Try again"),
    (a_link, ["r"], "Replace it"),
    (a_link, ["r"], "Keep mine"),
    ("/?valley=tangle", ["2", "r"], "Give it up"),
    ("/?valley=tangle", ["2", "r"], "Stay"),
    ("/?valley=tangle", ["?"], "Back to the dam"),
  )

  outcomes = [1, 2].map(presses => {
    tab = open_kept_game(
      "first_thaw",
      "0x6",
      last_tick,
      address: address,
      device: :small_phone,
      browser: "{presses} presses",
    )
    for key in keys { tab.press(key) }
    tab.focus(button)
    spot = spot_on(tab, :small_phone, button, across: 0.2)
    press_at(tab, :small_phone, spot)
    wait(450ms)

    // A finger never lands on quite the same place.
    if presses == 2 {
      press_at(tab, :small_phone, Spot { x: spot.x + 9.0, y: spot.y - 9.0 })
    }

    wait(500ms)
    outcome = (tab.address(), text(tab, "main, dialog"), all_that_is_kept(tab))
    tab.close()
    outcome
  })

  expect outcomes[0] == outcomes[1]
}

test "just after Play on, a key or a tap somewhere else acts at once" {
  set_time_limit(3m)
  by_key = each(true, false)
  tab = open_kept_game("first_thaw", "0x6", last_tick, address: "/", device: :phone)
  press_at(tab, :phone, spot_on(tab, :phone, "Play on from 1950", across: 0.05))
  if by_key { tab.press_in(flood_button, "enter") } else { tab.tap("Flood 12 units") }
  expect standing(tab) == "1950, 11 units, 3 of 4"
}
