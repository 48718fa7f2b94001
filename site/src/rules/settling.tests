import ./inspection { play_inspected }

// slow/every_river.stet tries all 999.
test "a river has stranded villages, and floods that bring them all home" {
  set_time_limit(2m)
  settled = settle(each(1, 2, 3, 58, 211, 365, 500, 642, 777, 999))
  villages = settled.valley.villages
  expect 3 <= villages.size <= 6
  expect Set.of(villages.map(village => village.name)).size == villages.size
  expect Game(settled.valley).count_home() < villages.size
  expect plan.play(settled.valley, []).count_home() < villages.size
  expect play_inspected(settled.valley, settled.winning_floods).count_home() == villages.size
}
