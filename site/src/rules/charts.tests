import ./game { Game }
import ./inspection { play_inspected }
import ./plan { Flood, play }

// One way to win each valley, as the tick and the size of each flood.
fn solution(chart: Chart) -> List<(Int, Int)> {
  match chart {
    :first_thaw => [(64, 6), (160, 1), (176, 5), (247, 4), (299, 5), (381, 12)]
    :creeping_bend => [
      (24, 5), (89, 4), (179, 4), (238, 5), (324, 5), (391, 3), (441, 4), (469, 5), (560, 5),
      (643, 3), (691, 4), (721, 5), (825, 12),
    ]
    :neighbors => [
      (75, 3), (122, 5), (218, 1), (247, 4), (320, 5), (416, 5), (497, 5), (635, 5), (699, 4),
      (805, 11),
    ]
    :drought => [
      (24, 10), (315, 5), (460, 1), (499, 5), (700, 5), (884, 1), (946, 5), (1123, 3), (1373, 11),
      (1686, 4),
    ]
    :tangle => [
      (17, 4), (93, 4), (139, 4), (191, 4), (248, 4), (312, 5), (375, 1), (399, 5), (470, 10),
      (602, 2), (623, 1), (642, 2), (678, 2), (712, 4), (760, 5), (837, 2), (867, 3), (909, 4),
      (966, 5), (1062, 5), (1123, 5), (1218, 5), (1311, 12),
    ]
  }
}

test "every charted valley can be won" (chart: Chart) {
  set_time_limit(2m)
  valley = chart.valley()
  floods = solution(chart).map(((tick, units)) => Flood { tick, units })
  expect play_inspected(valley, floods).count_home() == valley.villages.size
}

test "nobody gets home in a charted valley without a flood" (chart: Chart) {
  valley = chart.valley()
  expect play(valley, []).countries == Game(valley).countries
}
