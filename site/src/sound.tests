import test_tabs { wait }
import ./helpers { Press, flood, flood_button, one_year, open_game, play_on_from, press_briefly }

data UnheardSounding {}

UnheardSounding is Sounding {
  fn ring(self, _speaker: Speaker, _frequency: F64, _loudness: F64, _length: F64, _delay: F64) {}
  fn rush(self, _speaker: Speaker, _loudness: F64) {}
}

with test_tabs, Sounding = UnheardSounding {}

// The pitch of every note so far, to the nearest hertz.
fn notes() -> Text {
  Sounding.ring.calls.map(call => call.args.frequency.to_fixed(0)).join(" ")
}

fn is_rushing() -> Bool { (Sounding.rush.calls.last()?.args.loudness else 0.0) > 0.0 }

test "each unit sounds a higher note, a cut booms, and a village that comes home chimes" {
  tab = open_game()
  flood(tab, 6)
  expect notes() == "220 247 277 311 349 392" and is_rushing()
  wait(2 * one_year)
  expect notes() == "220 247 277 311 349 392" + " 73 523 659 784".repeat(2) and not is_rushing()
}

test "a pause stops the rush of a flood, and turning the sound off stops everything" {
  tab = open_game()
  tab.click(flood_button)
  expect notes() == "220" and is_rushing()
  tab.press("p")
  expect not is_rushing()
  tab.press("p")
  expect is_rushing()
  tab.press("m")
  flood(tab, 6)
  expect not is_rushing()
  wait(one_year)
  expect notes() == "220"
}

test "sound that's turned on in the middle of a flood is heard at once" {
  tab = open_game()
  tab.press("m")
  tab.reload()
  tab.set_frame_rate(20)
  flood(tab, 6)
  tab.click("Turn sound on")
  expect is_rushing()
  wait(one_year)
  expect notes().starts_with("73 523")
}

test "the very first flood is heard, however it's begun" {
  set_time_limit(2m)
  way = Press.all[each(0..5)]
  tab = open_game()
  press_briefly(tab, flood_button, way)
  expect notes() == "220" and is_rushing()
}

test "a flood is heard as soon as the sound is on, however it's turned on" {
  set_time_limit(2m)
  way = Press.all[each(0..5)]
  tab = open_game()
  tab.press("m")
  tab.reload()
  tab.press("space")
  expect not is_rushing()
  press_briefly(tab, "Turn sound on", way, shortcut: "m")
  expect is_rushing()
}

test "going back makes no sound, and what happens again is heard again" {
  set_time_limit(2m)
  tab = open_game()
  flood(tab, 6)
  wait(2 * one_year)
  flood(tab, 2)
  so_far = notes()
  for _ in 0..2 {
    tab.press("z")
    wait(200ms)
    expect notes() == so_far and not is_rushing()
  }

  flood(tab, 6)
  wait(2 * one_year)
  expect notes() == "{so_far} 220 247 277 311 349 392" + " 73 523 659 784".repeat(2)
}

test "the news that a kept game or a link comes with makes no sound" {
  set_time_limit(2m)
  tab = open_game("/?valley=first_thaw&floods=0x6-200x2")
  play_on_from(tab, "1910")
  for valley in ["2, The Creeping Bend", "1, First Thaw"] {
    tab.click(valley)
    wait(300ms)
  }

  expect notes() == ""
  tab.press("space")
  expect notes() == "220"
}
