// The main channel, and the lakes that it has left behind.
import ./border { Country }
import ./dam { Units }
import ./flood { Surge }
import ./meander
import ./neck { Neck }
import ./point { Point }

// An abandoned loop. `year` is how many years had passed when it was cut off.
pub data Lake { shore: List<Point>, year: Int }

// The lakes that a valley begins with date from before its first year.
pub fn Lake.was_cut_in_game(self) -> Bool { @year >= 0 }

// A lake's two ends are the banks of the neck that was cut.
pub spec fn Lake.was_paid_for(self, heights: [Units]) -> Bool {
  if @shore.size < 2 { return false }
  gap = @shore[0].distance_to(@shore[@shore.size - 1])
  price = Neck { from: 0, to: 1, gap }.price()
  price == 0 or heights.any(height => height >= price)
}

// One loop can lie inside another, and land that's in both changes country twice.
spec fn is_swapped_by(lakes: [Lake], place: Point) -> Bool {
  if lakes.is_empty() { return false }
  last = lakes.size - 1
  is_swapped_by(lakes[..last], place) != border.is_inside(lakes[last].shore, place)
}

pub data River { channel: List<Point>, lakes: List<Lake> = [] }

pub fn River.country_at(self, place: Point) -> Country { border.country_at(@channel, place) }

// Lakes have no say in the border.
pub proof fn lakes_are_not_border(river: River, lakes: List<Lake>, place: Point) {
  claim River { ..river, lakes }.country_at(place) == river.country_at(place)
}

// The lakes that were there by the end of a year.
pub fn River.lakes_by(self, year: Int) -> List<Lake> { @lakes.filter(lake => lake.year <= year) }

pub fn River.loop_behind(self, neck: Neck) -> [Point] { @channel[neck.from..neck.to + 1] }

pub fn River.erode(edit self, powers: [F64]) {
  claim identical(@channel, meander.eroded(old @channel, powers))
  claim identical(@lakes, old @lakes)

  @channel = meander.eroded(@channel, powers)
}

// One tick of the river's life. The surges roll on, the banks wear, and every neck that the water
// tops is cut. Returns the necks that are left.
pub fn River.flow(edit self, edit surges: List<Surge>, year: Int) -> List<Neck> {
  spec flowing = flood.staying(old surges, old @channel.size)
  claim flood.heights(surges) == flood.heights(flowing)
  claim identical(result, neck.find_all(@channel))

  // Apart from cuts, the channel changes only by one tick of wear from those surges.
  claim if @lakes.size == old @lakes.size {
    identical(@channel, meander.eroded(old @channel, flood.powers(surges, old @channel.size)))
  }

  // Apart from that wear, land changes country only by being in the loop of a new lake.
  spec powers = flood.powers(flood.rolled_on(old surges, old @channel.size), old @channel.size)
  spec worn = meander.eroded(old @channel, powers)
  claim every place: Point {
    (border.is_odd(@channel, place) != border.is_odd(worn, place))
      == is_swapped_by(@lakes[old @lakes.size..], place)
  }

  // No neck is left standing where the water is high enough to break it.
  claim every neck in result { neck.price() > flood.height_at(surges, neck.from) }

  // No loop is cut off unless its banks touch, or one surge alone is high enough to cross its neck.
  claim @lakes.size >= old @lakes.size
  claim every lake in @lakes[old @lakes.size..] { lake.was_paid_for(flood.heights(flowing)) }

  // That surge has to be at the neck.
  claim before River.cut(_, breach) {
    last flood.first_breach(passing) returned _
      and breach.price() <= flood.height_at(passing, breach.from)
  }

  claim terminates

  flood.roll_on(edit surges, @channel.size)
  @erode(flood.powers(surges, @channel.size))
  var necks = neck.find_all(@channel)
  while flood.first_breach(surges, necks) is some(breach) {
    invariant every neck in necks { neck.is_in(@channel) }

    // Each cut swaps the land in its own loop.
    invariant @lakes.size >= old @lakes.size
    invariant every place: Point {
      (border.is_odd(@channel, place) != border.is_odd(worn, place))
        == is_swapped_by(@lakes[old @lakes.size..], place)
    }

    decreases @channel.size

    @cut(breach, year)
    flood.shift_past_cut(edit surges, breach)
    necks = neck.find_all(@channel)
  }

  necks
}

// What `flow` leaves, in a form that claims can use.
pub spec fn River.flowed(self, surges: List<Surge>, year: Int) -> (River, List<Surge>) {
  var river = self, rolled = surges
  _ = river.flow(edit rolled, year)
  (river, rolled)
}

// Breaks through a neck. The loop behind it leaves the channel, and becomes a lake.
pub fn River.cut(edit self, neck: Neck, year: Int) {
  require neck.to < @channel.size
  spec shore = (old @channel)[neck.from..neck.to + 1]
  claim identical(@channel[..], (old @channel)[..neck.from + 1] + (old @channel)[neck.to..])
  claim @lakes.size == old @lakes.size + 1
    and identical(@lakes[..@lakes.size - 1], (old @lakes)[..])
  claim identical(@lakes[@lakes.size - 1].shore[..], shore) and @lakes[@lakes.size - 1].year == year

  // All the land in the loop changes country at once, and no other land does.
  claim every place: Point {
    (@country_at(place) != (old self).country_at(place)) == border.is_inside(shore, place)
  }

  spec before = @channel
  @lakes.push(Lake { shore: @loop_behind(neck), year })
  @channel.remove_range(neck.from + 1, neck.to)
  prove every place: Point {
    (border.is_odd(@channel, place) != border.is_odd(before, place))
      == border.is_inside(shore, place)
  } by {
    border.short_cut_moves_its_loop(before, neck.from, neck.to, place)
  }
}
