// Plays all 999 numbered rivers, which takes about ten minutes on four cores, so the gate doesn't.
// Run it after any change to site/src/rules:
//
//     stet build slow/every_river.stet && tmp/every_river
import parallel
import /site/src/rules/destination { river_count }
import /site/src/rules/game { Game }
import /site/src/rules/plan
import /site/src/rules/settling

// What's wrong with a river, if anything is.
fn fault_in(number: Int) -> Text? {
  settled = settling.settle(number)
  valley = settled.valley
  count = valley.villages.size
  if not 3 <= count <= 6 { return "has {count} villages" }
  if Set.of(valley.villages.map(it => it.name)).size < count { return "uses a name twice" }
  if Game(valley).count_home() == count { return "has nobody stranded" }
  if plan.play(valley, []).count_home() == count { return "is won by doing nothing" }
  if plan.play(valley, settled.winning_floods).count_home() < count { return "can't be won" }
  none
}

fn main() -> u8 {
  faults = parallel.filled_by(river_count, i => fault_in(i + 1))
  for i, found in faults {
    if found is some(fault) { Console.print("River No. {i + 1} {fault}.") }
  }

  sound = faults.count(it => it is none)
  Console.print("{sound} of {river_count} rivers are sound.")
  if sound == river_count { 0 } else { 1 }
}
