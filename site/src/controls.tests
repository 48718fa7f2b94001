// These measure where things are on the screen.
import test_tabs { BrowserTab, css, wait }
import ./keeper { open_game }

with test_tabs

const needed = [".map", ".advice", ".certainty", ".gauge", ".flood", ".pace"]

fn expect_all_in_view(tab: BrowserTab, width: Int, height: Int) {
  for i, selector in needed {
    box = tab.bounding_box(css(selector))
    expect box.x >= 0.0 and box.x + box.width <= F64(width)
    expect box.y >= 0.0 and box.y + box.height <= F64(height)
    for other in needed[..i] { expect not box.overlaps(tab.bounding_box(css(other))) }
  }
}

test "on a short phone, River No. 8 has its map, advice, gauge and buttons in view" {
  set_time_limit(2m)
  tab = open_game("/?valley=8")
  for (width, height) in [(320, 568), (375, 553), (390, 664)] {
    tab.resize(width, height)
    wait(100ms)
    expect_all_in_view(tab, width, height)
  }
}
