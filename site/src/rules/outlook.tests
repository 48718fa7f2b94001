import ./samples { at, two_loops }
import ./valley { Village }

test "a neck helps if it frees a village, and harms if it strands one" {
  all = stakes(Game(two_loops()))
  expect all.map(stake => (stake.price, stake.effect())) == [(4, :helps), (8, :harms)]
  expect [4, 5, 8].map(price => effect_at(all, price)) == [:helps, :nothing, :harms]
  expect price_to_move(all, 0) == 4 and price_to_move(all, 1) == 8
}

test "neighbors can want opposite things, and a village outside the loops has no price" {
  var valley = two_loops()
  valley.villages.push(Village { name: "Nextdoor", place: at(330, 220), wish: :rosmark })
  valley.villages.push(Village { name: "Faraway", place: at(550, 100), wish: :rosmark })
  all = stakes(Game(valley))
  expect all[0].effect() == :mixed and all[0].stranded == [0] and all[0].at_home == [2]
  expect price_to_move(all, 3) is none
}
