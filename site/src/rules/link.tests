import ./samples { first_thaw_win }

test "an address has the valley, and each flood's first tick and units" {
  floods = [Flood { tick: 0, units: 6 }, Flood { tick: 200, units: 9 }]
  expect address(:charted(:first_thaw), floods) == "/?valley=first_thaw&floods=0x6-200x9"
  expect address(:uncharted(6), []) == "/?valley=6&floods="
}

test "floods are read back just as they were written" (pairs: List<(u16, u8)>) {
  floods = pairs.map(((tick, units)) => Flood { tick, units })
  expect parse_floods(spelled(floods)) == floods
}

test "no other form is read" {
  text = each(
    "0x6-",
    "-0x6",
    "0x6--40x1",
    "-",
    "0",
    "0x",
    "x6",
    "0x6x1",
    "0X6",
    "0x6,40x1",
    " 0x6",
    "0x6 ",
    "+0x6",
    "0x+6",
    "00x6",
    "0x06",
    "0x1.5",
    "1e2x1",
    "0x-1",
    "٣x1",
    "99999999999999999999x1",
  )

  expect parse_floods(text) is none
}

fn opened(floods: Str, valley_name: Str = "first_thaw") -> Logbook {
  Link { valley_name, floods }.opened(Destination.named(valley_name).valley())
}

// The wishes, the units and the loops.
fn score(logbook: Logbook) -> (Int, Int, Int) {
  played = logbook.game
  (played.count_home(), played.dam.released, played.count_loops_cut())
}

test "a link that a keeper could have made opens a finished game, whose units are all borrowed" {
  (floods, wishes, units) = each(
    (first_thaw_win, 4, 33),
    ("", 1, 0),
    ("0x6-20x2", 3, 8),
    ("0x3-8x3", 1, 6),
    ("1995x2", 1, 2),
  )
  logbook = opened(floods)
  expect logbook.game.is_over() and spelled(logbook.game.floods) == floods
  expect score(logbook).0 == wishes and score(logbook).1 == units and logbook.borrowed == units
}

test "two floods that touch aren't one large one" {
  expect score(opened("0x3-8x3")) == (1, 6, 0) and score(opened("0x6")) == (3, 6, 2)
}

test "a link has to name its valley as the page would" {
  expect opened(
    "0x1",
    valley_name: each("1000", "0", "", "atlantis", "06", "+6"),
  ) fails :unknown_valley
}

test "a game holds a link's units until it has gone back past them all" {
  var logbook = opened(first_thaw_win)
  logbook.return_to_year(10)
  expect spelled(logbook.game.floods) == "64x6-160x1-176x5-247x4-299x5-381x5"
  expect logbook.game.surveys.size == 10 and logbook.game.dam.stored == 10
  expect score(logbook) == (3, 26, 2) and logbook.borrowed == 26

  // A unit of the keeper's own comes and goes.
  logbook.open_gate()
  for borrowed in [26, 21, 16, 12, 7, 6, 0] {
    logbook.take_back()
    expect logbook.borrowed == borrowed
    if borrowed == 21 {
      expect logbook.game.tick == 381 and logbook.game.dam.stored == 12
    }
  }
}
