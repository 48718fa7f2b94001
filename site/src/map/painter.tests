// These read back the words and digits on the map.
import test_tabs { wait }
import ../helpers { finish, flood, one_year, open_game }
import ./sheet { Lettering }

data UnseenLettering {}

UnseenLettering is Lettering {
  fn write(self, _pen: CanvasRenderingContext2D, _text: Str, _x: F64, _y: F64) {}
}

with test_tabs, Lettering = UnseenLettering {}

// What the latest frame wrote. Each begins with the name of Ambria.
fn latest_words() -> Text {
  written = Lettering.write.calls.map(call => call.args.text)
  start = written.find_last_where(text => text == "AMBRIA") else panic("no frame has been drawn")
  written[start..].join(", ")
}

// The gaps are 41.9, 58.5 and 38.8. A fourth neck is off the end of the map, and has nobody in it.
test "each neck shows the flood that would cut it, until it's cut" {
  tab = open_game()
  expect latest_words() == "AMBRIA, ROSMARK, ✓ Bittern, Mallow, Osier, Tansy, 6, 11, 6"
  flood(tab, 6)
  wait(one_year)
  expect latest_words() == "AMBRIA, ROSMARK, ✓ Bittern, ✓ Mallow, ✓ Osier, Tansy"
}

// The gaps are 43.2, 44.1 and 37.8.
test "a quiet neck, a helpful one and a harmful one all show their prices" {
  set_time_limit(2m)
  _ = open_game("/?valley=173")
  wait(200ms)
  expect latest_words().ends_with(", 7, 7, 5")
}

test "a map in the atlas ticks the villages that were home that year" {
  set_time_limit(2m)
  tab = open_game()
  tab.click("Play")
  wait(one_year + 100ms)
  flood(tab, 6)
  finish(tab)
  expect latest_words() == "AMBRIA, ROSMARK, ✓ Bittern, ✓ Mallow, ✓ Osier, Tansy"
  tab.type("Year", "1901")
  wait(400ms)
  expect latest_words() == "AMBRIA, ROSMARK, ✓ Bittern, Mallow, Osier, Tansy"
}
