// The main channel, and the lakes that it has left behind.
import ./border { Country }
import ./meander
import ./neck { Neck }
import ./point { Point }

// An abandoned loop. `year` is how many years had passed when it was cut off.
pub data Lake { shore: List<Point>, year: Int }

pub data River { channel: List<Point>, lakes: List<Lake> = [] }

pub fn River.country_at(self, place: Point) -> Country { border.country_at(@channel, place) }

// Lakes have no say in the border.
pub proof fn lakes_are_not_border(river: River, lakes: List<Lake>, place: Point) {
  claim River { ..river, lakes }.country_at(place) == river.country_at(place)
}

// The lakes that were there by the end of a year.
pub fn River.lakes_by(self, year: Int) -> List<Lake> { @lakes.filter(lake => lake.year <= year) }

pub fn River.loop_behind(self, neck: Neck) -> [Point] { @channel[neck.from..neck.to + 1] }

pub fn River.erode(edit self, powers: [F64]) {
  claim identical(@lakes, old @lakes)

  @channel = meander.eroded(@channel, powers)
}

// Breaks through a neck. The loop behind it leaves the channel, and becomes a lake.
pub fn River.cut(edit self, neck: Neck, year: Int) {
  require neck.to < @channel.size
  spec shore = (old @channel)[neck.from..neck.to + 1]
  claim identical(@channel[..], (old @channel)[..neck.from + 1] + (old @channel)[neck.to..])
  claim @lakes.size == old @lakes.size + 1
    and identical(@lakes[..@lakes.size - 1], (old @lakes)[..])
  claim identical(@lakes[@lakes.size - 1].shore[..], shore) and @lakes[@lakes.size - 1].year == year

  // All the land in the loop changes country at once, and no other land does.
  claim every place: Point {
    (@country_at(place) != (old self).country_at(place)) == border.is_inside(shore, place)
  }

  spec before = @channel
  @lakes.push(Lake { shore: @loop_behind(neck), year })
  @channel.remove_range(neck.from + 1, neck.to)
  prove every place: Point {
    (border.is_odd(@channel, place) != border.is_odd(before, place))
      == border.is_inside(shore, place)
  } by {
    border.short_cut_moves_its_loop(before, neck.from, neck.to, place)
  }
}
