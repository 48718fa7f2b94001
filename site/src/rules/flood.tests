test "the water stands as high as the highest surge that's passing" {
  surges = [Surge { height: 2, front: 70 }, Surge { height: 5, front: 50 }]
  expect [17, 18, 49, 50, 69, 70].map(point => height_at(surges, point)) == [0, 5, 5, 2, 2, 0]
}

test "surges that overlap both wear the banks" {
  worn = powers([Surge { height: 1, front: 70 }, Surge { height: 1, front: 50 }], 100)
  expect (worn[10], worn[20], worn[40]) == (0.25, 6.75, 13.25)
}

test "a surge moves on each tick, and is gone once its tail has left the channel" {
  var surges: List<Surge> = [124, 123, 0].map(front => Surge { height: 1, front })
  roll_on(edit surges, 100)
  expect surges.map(surge => surge.front) == [131, 8]
}

test "a cut leaves each surge where it was, or at the neck if it was in the loop" {
  var surges: List<Surge> = [20, 60, 100].map(front => Surge { height: 1, front })
  shift_past_cut(edit surges, Neck { from: 30, to: 80, gap: 20.0 })
  expect surges.map(surge => surge.front) == [20, 31, 51]
}
