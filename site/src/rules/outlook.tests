import ./samples { at, two_loops }
import ./valley { Village }

test "a neck helps if it frees a village, and harms if it strands one" {
  all = stakes(Game(two_loops()))
  expect all.map(stake => (stake.price, stake.effect())) == [(4, :helps), (8, :harms)]
}

test "neighbors can want opposite things, and a village outside the loops isn't at stake" {
  var valley = two_loops()
  valley.villages.push(Village { name: "Nextdoor", place: at(330, 220), wish: :rosmark })
  valley.villages.push(Village { name: "Faraway", place: at(550, 100), wish: :rosmark })
  all = stakes(Game(valley))
  expect all[0].effect() == :mixed and all[0].frees == [0] and all[0].strands == [2]
  expect all[1].frees == [] and all[1].strands == [1]
}
