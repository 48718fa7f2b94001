// The one game that the browser keeps for each valley. Each has its own key, so that tabs in
// different valleys can't undo each other's saves.
import json
import ./rules/bookmark { Bookmark }
import ./rules/destination { Destination }
import ./rules/logbook { Logbook }
import ./rules/valley { Valley }

fn key(destination: Destination) -> Text { "game/{destination.name()}" }

pub fn has_game(destination: Destination) -> Bool {
  Storage.get(:local, key(destination)) is not none
}

// This is none if there's no game, or if it can't be read.
pub fn load(destination: Destination, valley: Valley) -> Logbook? {
  saved = try Storage.get(:local, key(destination))
  (try json.try_decode<Bookmark>(saved)).opened(valley)
}

// A game that hasn't begun just takes the old one away. Returns false if the browser refused.
pub fn save(destination: Destination, bookmark: Bookmark) -> Bool {
  if bookmark.tick == 0 and bookmark.floods.is_empty() {
    return Storage.set(:local, key(destination), none)
  }

  Storage.set(:local, key(destination), json.encode(bookmark))
}
