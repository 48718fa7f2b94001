// A flood, and its water on the way down the river. Each unit from the dam travels as one surge.
import ./dam { Units }
import ./neck { Neck }

// A held gate lets a unit through this often.
pub const ticks_per_unit = 4

// A surge passes this many points of the channel in a tick. The surges of one flood touch.
pub const surge_speed = 8
pub const surge_length = surge_speed * ticks_per_unit

// How hard the current wears at the banks in a tick. Every unit adds the same, whenever it's spent.
const calm_power = 0.25
const surge_power = 6.5

// The tick at which the gate was opened, and how many units it let through.
pub data Flood { tick: Int, units: Int }

// The tick at which its last unit leaves the dam.
pub fn Flood.end(self) -> Int { @tick + (@units - 1) * ticks_per_unit }

pub spec fn Flood.ends_by(self, tick: Int) -> Bool { @tick + (@units - 1) * ticks_per_unit <= tick }

pub fn Flood.is_held_at(self, tick: Int) -> Bool { @tick <= tick < @end() }

// A flood rises as it goes on: its first unit has a height of 1, its second a height of 2, and so
// on. `front` is the first point of the channel that the surge hasn't reached.
pub data Surge { height: Units, front: Int = 0 }

pub fn Surge.covers(self, point: Size) -> Bool {
  // It's at each point for just as long as the gate takes to let a unit through.
  claim result
    == any age in 0..ticks_per_unit { 0 < @front - age * surge_speed - point <= surge_speed }

  point < @front <= point + surge_length
}

pub spec fn heights(surges: [Surge]) -> [Units] { surges.map(surge => surge.height) }

// The surges that will still be in a channel of this many points, a tick from now.
pub spec fn staying(surges: [Surge], points: Int) -> [Surge] {
  surges.filter(surge => surge.front + surge_speed - surge_length < points)
}

// How high the water stands at a point of the channel.
pub fn height_at(surges: [Surge], point: Size) -> Units {
  claim result == 0 or surges.any(surge => surge.covers(point) and surge.height == result)
  claim every surge in surges { not surge.covers(point) or surge.height <= result }

  var highest: Units = 0
  for surge in surges {
    if surge.covers(point) { highest = max(highest, surge.height) }
  }

  highest
}

pub fn powers(surges: [Surge], points: Size) -> List<F64> {
  claim result.size == points

  // The wear goes by how many units are passing, whatever their heights.
  claim every i, power in result {
    identical(power, calm_power + surge_power * F64(surges.count(it => it.covers(i))))
  }

  List.filled_by(points, i => calm_power + surge_power * F64(surges.count(it => it.covers(i))))
}

// The first neck that the water is high enough to break.
pub fn first_breach(surges: [Surge], necks: [Neck]) -> Neck? {
  claim if result is some(neck) { necks.any(it => identical(it, neck)) }
  claim if result is some(neck) { neck.price() <= height_at(surges, neck.from) }
  claim (result is none) == necks.all(neck => neck.price() > height_at(surges, neck.from))

  necks.first_where(neck => neck.price() <= height_at(surges, neck.from))
}

pub fn roll_on(edit surges: List<Surge>, points: Size) {
  spec kept = staying(old surges, points)
  claim heights(surges) == heights(kept)
  claim surges.map(surge => surge.front) == kept.map(surge => surge.front + surge_speed)

  surges.retain(surge => surge.front + surge_speed - surge_length < points)
  for edit surge in surges { surge.front += surge_speed }
}

// What `roll_on` leaves, in a form that claims can use.
pub spec fn rolled_on(surges: List<Surge>, points: Size) -> List<Surge> {
  var rolled = surges
  roll_on(edit rolled, points)
  rolled
}

// A cut renumbers the channel, so this keeps each surge where it was on the map.
pub fn shift_past_cut(edit surges: List<Surge>, neck: Neck) {
  spec removed = neck.to - neck.from - 1
  claim heights(surges) == heights(old surges)
  claim every i, was in old surges {
    surges[i].front
      == if was.front <= neck.from {
        was.front
      } else if was.front <= neck.to {
        neck.from + 1
      } else {
        was.front - removed
      }
  }

  for edit surge in surges {
    if surge.front > neck.from {
      surge.front = max(surge.front - (neck.to - neck.from - 1), neck.from + 1)
    }
  }
}
