// The best score that the browser keeps for each valley.
import json { Json }
import storage
import ./rules/destination { Destination }
import ./rules/score { Score }

data Records { best: Map<Text, Score> = Map() }
Records is Json

live records = storage.slot("records", Records {})

pub fn best(destination: Destination) -> Score? { @records.value.best.get(destination.name()) }

pub fn is_won(destination: Destination) -> Bool {
  best(destination)?.grants_every_wish() else false
}

// Keeps a finished game's score, unless an earlier one was better.
pub fn offer(destination: Destination, score: Score) {
  name = destination.name()
  @records.change(it => {
    if score.wishes_granted >= (it.best.get(name)?.wishes_granted else 0) { it.best[name] = score }
  })
}
