// Opens and saves the one game that the browser keeps for each valley.
import json
import ./bests
import ./notices
import ./rules/bookmark { Bookmark }
import ./rules/destination { Destination }
import ./rules/logbook { Logbook }
import ./rules/valley { Valley }
import ./session
import ./words

// Whose game is in the session. It's replaced whole, when a game is opened and when one is saved.
type Owner =
  // No valley has opened yet.
  | nobody
  // A link's game is only looked at. Nothing is saved until the keeper takes it over.
  | link
  // This has the game as this tab found it or last saved it, and whether that save was refused.
  | keeper(destination: Destination, last_seen: Bookmark, is_unkept: Bool)

var owner = Owner.nobody

pub live is_shared = @owner is :link
pub live has_years_to_lose = session.has_begun and @owner is :keeper(_, _, true)

// Each valley has its own key, so that tabs in different valleys can't undo each other's saves.
fn key(destination: Destination) -> Text { "game/{destination.name()}" }

pub fn has_game(destination: Destination) -> Bool {
  Storage.get(:local, key(destination)) is not none
}

pub fn open_shared_game(take logbook: Logbook) {
  session.begin(logbook)
  @owner = :link
}

pub fn open_own_game(destination: Destination, valley: Valley) {
  kept = load(destination, valley)
  if kept is none and has_game(destination) { notices.add(words.unreadable_game) }
  session.begin(kept else Logbook(valley))
  @owner = :keeper(destination, session.bookmark, false)
}

// This is none if there's no game, or if it can't be read.
fn load(destination: Destination, valley: Valley) -> Logbook? {
  saved = try Storage.get(:local, key(destination))
  (try json.try_decode<Bookmark>(saved)).opened(valley)
}

// Only playing saves, so a tab that's opened, left or closed can't undo what another has played.
task save_as_played {
  restart on session.bookmark

  if @owner is :keeper(destination, last_seen, _) and last_seen != session.bookmark {
    save_as_own(destination)
  }
}

// Makes the session's game the keeper's own in this valley, in place of any that was kept.
pub fn save_as_own(destination: Destination) {
  notices.clear()
  is_unkept = not store(destination, session.bookmark)
  @owner = :keeper(destination, session.bookmark, is_unkept)
  if session.is_over and not session.holds_borrowed_water {
    bests.offer(destination, session.game.score())
  }
}

// A game that hasn't begun just takes the old one away. Returns false if the browser refused.
fn store(destination: Destination, bookmark: Bookmark) -> Bool {
  if bookmark.tick == 0 and bookmark.floods.is_empty() {
    return Storage.set(:local, key(destination), none)
  }

  Storage.set(:local, key(destination), json.encode(bookmark))
}
