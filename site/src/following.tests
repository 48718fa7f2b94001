// What the page says once a promised flood has begun.
import test_tabs { BrowserTab, becomes_true, css, wait }
import ./keeper { finish, marks, open_game, text }

with test_tabs

fn units_poured(tab: BrowserTab) -> Int { tab.count(css(".unit-poured")) }

test "on River No. 6, the advice never asks for more than the 4 units that it promised" {
  set_time_limit(4m)
  is_held = each(false, true)
  tab = open_game("/?valley=6")
  if is_held { tab.key_down("space") } else { tab.press("4") }
  while text(tab, ".stored") != "4 units in the dam" {
    expect text(tab, ".advice") == "Hold for 4 units to bring Mallow and Yarrow home."
    expect marks(tab) == "4 +2 | 5 +1"
    wait(100ms)
  }

  if is_held { tab.key_up("space") }
  while text(tab, ".tally") != "4 of 6 villages at home" {
    expect text(tab, ".advice")
      == "That should do it. The flood on its way will bring Mallow and Yarrow home."
    wait(100ms)
  }

  finish(tab)
  expect text(tab, ".verdict h2") == "4 of 6 wishes granted"
}

test "on River No. 6, nothing promises Mallow once a fifth unit has gone" {
  set_time_limit(2m)
  tab = open_game("/?valley=6")
  tab.press("4")
  tab.press("5")
  expect becomes_true(2s, () => units_poured(tab) == 0)
  for _ in 0..10 {
    expect text(tab, ".advice").starts_with("Estimate: ")
    expect tab.texts(css(".prospect")).all(it => it.starts_with("maybe "))
    wait(200ms)
  }

  finish(tab)
  expect text(tab, ".verdict h2") == "3 of 6 wishes granted"
}
