// Makes a river from a number, by letting a faint ripple erode for a few centuries.
import math { tau }
import random
import ./meander { dam_place, spacing, width }
import ./neck
import ./point { Point }
import ./river { River }
import ./valley { Valley }

const ages = 210
const power_per_age = 14.0
const ages_per_old_course = 10

// Floods of this size came by themselves in those days, so no neck starts out cheaper.
const ancient_flood = 3

// A valley that has no villages yet.
pub fn empty_valley(seed: Int) -> Valley {
  claim result.villages.is_empty() and result.has_only_ancient_lakes()

  var river = River { channel: ripple(seed) }, old_courses = List<List<Point>>()
  for age in 0..ages {
    if age % ages_per_old_course == 0 and age > ages / 3 { old_courses.push(river.channel) }
    river.erode(List.filled(river.channel.size, power_per_age))
    while neck.find_all(river.channel).first_where(it => it.price() <= ancient_flood)
        is some(weak) {
      river.cut(weak, age - ages)
    }
  }

  Valley { river, villages: [], old_courses }
}

// Waves of uneven lengths ride on one long sway. The line starts and ends off the map.
fn ripple(seed: Int) -> List<Point> {
  var rng = random.new(seed), line = List<Point>()
  sway_phase = tau * rng.float()
  var phase = tau * rng.float(), rate = 0.0, x = -2.0 * spacing
  while x < width + 80.0 {
    if line.size % 10 == 0 { rate = 0.17 + 0.2 * rng.float() }
    phase += rate
    freedom = (min(x - dam_place.x - 20.0, width + 60.0 - x) / 80.0).clamp(0.0, 1.0)
    offset = 45.0 * phase.sin() + 45.0 * (sway_phase + x / 130.0).sin()
    line.push(Point { x, y: dam_place.y + offset * freedom })
    x += spacing
  }

  line
}
