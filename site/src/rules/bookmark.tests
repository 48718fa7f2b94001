import ./samples { two_loops }

test "a bookmark opens at its tick, even if a unit left on that very tick" {
  bookmark = Bookmark { floods: "0x6-20x1", tick: each(20, 21, 2000), borrowed: each(0, 7) }
  logbook = bookmark.opened(two_loops()) else panic("a keeper could have played it")
  expect logbook.game.dam.released == 7 and not logbook.game.dam.is_open
  expect Bookmark.of_game(logbook) == bookmark
}

test "a bookmark that no keeper could have left doesn't open" {
  (floods, tick) = each(("", -1), ("", 2001), ("0x6", 19), ("50x1", 49), ("0x13", 99), ("0x", 99))
  expect Bookmark { floods, tick }.opened(two_loops()) is none
}

test "nor does one that has borrowed more units than it released, or fewer than none" {
  expect Bookmark { floods: "0x6", tick: 99, borrowed: each(-1, 7) }.opened(two_loops()) is none
}
