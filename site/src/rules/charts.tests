import ./game { Game }
import ./inspection { play_inspected }
import ./link
import ./plan { play }
import ./samples { first_thaw_win }

// One way to win each valley, spelled as in a link.
fn solution(chart: Chart) -> Text {
  match chart {
    :first_thaw => first_thaw_win
    :creeping_bend => "24x5-89x4-179x4-238x5-324x5-391x3-441x4-469x5-560x5-643x3-691x4-721x5-825x12"
    :neighbors => "75x3-122x5-218x1-247x4-320x5-416x5-497x5-635x5-699x4-805x11"
    :drought => "24x10-315x5-460x1-499x5-700x5-884x1-946x5-1123x3-1373x11-1686x4"
    :tangle => "17x4-93x4-139x4-191x4-248x4-312x5-375x1-399x5-470x10-602x2-623x1"
      + "-642x2-678x2-712x4-760x5-837x2-867x3-909x4-966x5-1062x5-1123x5-1218x5-1311x12"
  }
}

test "every charted valley can be won" (chart: Chart) {
  set_time_limit(2m)
  valley = chart.valley()
  floods = link.parse_floods(solution(chart)) else panic("a solution is spelled as in a link")
  expect play_inspected(valley, floods).count_home() == valley.villages.size
}

test "nobody gets home in a charted valley without a flood" (chart: Chart) {
  valley = chart.valley()
  expect play(valley, []).countries == Game(valley).countries
}
