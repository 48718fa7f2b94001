import test_tabs { css, wait }
import ./helpers { finish, flood, open_game, text }

data RefusedCopying {}

RefusedCopying is Copying {
  fn write(self, _text: Str) -> Copying.write { :ok(false) }
}

with test_tabs, Copying = RefusedCopying {}

test "a link that can't be copied is shown" {
  set_time_limit(2m)
  tab = open_game()
  flood(tab, 6)
  finish(tab)
  expect tab.count(css(".address")) == 0
  tab.click("Copy link")
  wait(100ms)
  expect text(tab, ".address").starts_with("http") and not tab.is_visible("Copied.")
  expect text(tab, ".address").ends_with("/?valley=first_thaw&floods=0x6")
}
