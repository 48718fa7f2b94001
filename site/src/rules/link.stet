// A game as an address, such as /?valley=first_thaw&floods=0x6-200x9.
import ./destination { Destination }
import ./plan { Flood }

pub fn address(destination: Destination, floods: [Flood]) -> Text {
  "/?valley={destination.name()}&floods={spelled(floods)}"
}

pub fn spelled(floods: [Flood]) -> Text { floods.map(it => "{it.tick}x{it.units}").join("-") }

// Only what `spelled` writes is read, so a sign or a leading zero is a bad form.
pub fn parse_floods(text: Str) -> List<Flood>? {
  claim if result is some(floods) { spelled(floods) == text }

  var floods = List<Flood>()
  if text.is_empty() { return floods }
  for part in text.split('-') {
    (tick, some(units)) = part.cut('x') else return none
    floods.push(Flood { tick: try tick.to_int(), units: try units.to_int() })
  }

  if spelled(floods) == text { floods } else { none }
}
