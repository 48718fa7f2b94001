// All that has to be kept of a game, since its floods draw the rest.
import json { Json }
import ./game { last_tick }
import ./link
import ./logbook { Logbook }
import ./valley { Valley }

// The floods are spelled as they are in a link.
pub data Bookmark { floods: Text, tick: Int, borrowed: Int = 0 }
Bookmark is Json { is_saved = true }

pub fn Bookmark.of_game(logbook: Logbook) -> Bookmark {
  Bookmark {
    floods: link.spelled(logbook.game.floods),
    tick: logbook.game.tick,
    borrowed: logbook.borrowed,
  }
}

// Anyone can write to a browser's storage, so this is trusted no more than a link is.
pub fn Bookmark.opened(self, valley: Valley) -> Logbook? {
  claim if result is some(found) {
    identical(found.game.valley, valley)
      and Bookmark.of_game(found) == self
      and not found.game.dam.is_open
  }

  if not 0 <= @tick <= last_tick { return none }
  floods = try link.parse_floods(@floods)
  var logbook = Logbook.replayed(valley, floods, @tick) catch _ { return none }
  if not 0 <= @borrowed <= logbook.game.dam.released { return none }
  logbook.mark_borrowed(@borrowed)
  logbook
}
