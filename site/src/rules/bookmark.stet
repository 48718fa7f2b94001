// All that has to be kept of a game, since its floods draw the rest.
import json { Json }
import ./game { last_tick }
import ./link
import ./logbook { Logbook }
import ./valley { Valley }

// The floods are spelled as they are in a link.
pub data Bookmark { floods: Text, tick: Int }
Bookmark is Json { is_saved = true }

pub fn Bookmark.of_game(logbook: Logbook) -> Bookmark {
  Bookmark { floods: link.spelled(logbook.game.floods), tick: logbook.game.tick }
}

// Anyone can write to a browser's storage, so this is trusted no more than a link is.
pub fn Bookmark.opened(self, valley: Valley) -> Logbook? {
  if not 0 <= @tick <= last_tick { return none }
  Logbook.replayed(valley, try link.parse_floods(@floods), @tick) catch _ { return none }
}
