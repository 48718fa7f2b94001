// A game as an address, such as /?valley=first_thaw&floods=0x6-200x9.
import ./destination { Destination }
import ./flood { Flood }
import ./game { last_tick }
import ./logbook { Impossible, Logbook }
import ./valley { Valley }

// The two parts of an address, just as they came.
pub data Link { valley_name: Text, floods: Text }
pub type Refusal = unknown_valley | bad_form | impossible(Impossible)

// `valley` is the one that the name leads to, which is the first if the name means nothing.
pub fn Link.opened(self, valley: Valley) -> Logbook {
  // It opens whole or not at all, and every unit of it is marked as a link's.
  claim if succeeds {
    identical(result.game.valley, valley)
      and result.game.is_over()
      and spelled(result.game.floods) == @floods
  }

  claim if succeeds { result.borrowed == result.game.dam.released }

  if Destination.named(@valley_name).name() != @valley_name { fail Refusal.unknown_valley }
  floods = parse_floods(@floods) else fail Refusal.bad_form
  var logbook = Logbook.replayed(valley, floods, last_tick) catch why {
    fail Refusal.impossible(why)
  }

  logbook.mark_borrowed(logbook.game.dam.released)
  logbook
}

pub fn address(destination: Destination, floods: [Flood]) -> Text {
  "/?valley={destination.name()}&floods={spelled(floods)}"
}

pub fn spelled(floods: [Flood]) -> Text { floods.map(it => "{it.tick}x{it.units}").join("-") }

// Only what `spelled` writes is read, so a sign or a leading zero is a bad form.
pub fn parse_floods(text: Str) -> List<Flood>? {
  claim if result is some(floods) { spelled(floods) == text }

  var floods = List<Flood>()
  if text.is_empty() { return floods }
  for part in text.split('-') {
    (tick, some(units)) = part.cut('x') else return none
    floods.push(Flood { tick: try tick.to_int(), units: try units.to_int() })
  }

  if spelled(floods) == text { floods } else { none }
}
