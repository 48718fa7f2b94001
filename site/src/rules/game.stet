// Fifty years in one valley. A game moves in whole ticks, and has no chance in it, so the same
// floods at the same ticks always draw the same maps.
import ./border { Country }
import ./dam { Dam }
import ./flood { Flood, Surge, ticks_per_unit }
import ./neck { Neck }
import ./point { Point }
import ./river { River }
import ./score { Score }
import ./valley { Valley }

pub const first_year = 1901
pub const years = 50
pub const ticks_per_year = 40
pub const last_tick = years * ticks_per_year

// The map that's drawn at the end of a year, with the country of each village.
pub data Survey { channel: List<Point>, countries: List<Country> }

// Villages and lakes are given by their positions in their lists.
pub type Change = cut(lake: Size) | moved(village: Size, country: Country)
pub data Event { tick: Int, change: Change }

pub type Game {
  pub readonly valley: Valley,
  pub readonly river: River,
  pub readonly countries: List<Country>,
  pub readonly necks: List<Neck>,
  pub readonly dam: Dam,
  pub readonly surges: List<Surge> = [],
  pub readonly tick: Int = 0,
  pub readonly surveys: List<Survey> = [],
  pub readonly events: List<Event> = [],
  pub readonly last_release: Int = 0,
  // Every flood so far, with the units that it has really released.
  pub readonly floods: List<Flood> = [],
}
  // A village's country is decided by its side of the main channel, now and on every map.
  claim @countries == @valley.countries(@river.channel)
  claim every survey in @surveys { survey.countries == @valley.countries(survey.channel) }
  // There's a map for each year that has ended, and there are never more than fifty.
  claim 0 <= @tick <= last_tick and @surveys.size == @tick / ticks_per_year
  // The dam gets one thaw a year, and no other water.
  claim @dam.received == @valley.water + @valley.melt * min(@surveys.size, years - 1)
  // The floods account for every unit that has left the dam. Each has at least one, and none begins
  // before the previous flood's last unit.
  claim @floods.sum(it => it.units) == @dam.released
  claim every it in @floods {
    1 <= it.units <= dam.capacity and 0 <= it.tick and it.ends_by(min(@tick, last_tick - 1))
  }
  claim every later in 0..@floods.size {
    every earlier in 0..later { @floods[earlier].ends_by(@floods[later].tick) }
  }
  // The latest is the one that the dam is counting.
  claim if @floods.last() is some(latest) {
    latest.units == @dam.spent
      and latest.tick + (latest.units - 1) * ticks_per_unit == @last_release
  } else {
    not @dam.is_open
  }
  claim if @dam.is_open { @tick < @last_release + ticks_per_unit }
  // The necks that the player is shown are those of the river as it is now.
  claim identical(@necks, neck.find_all(@river.channel))
  claim every neck in @necks { neck.to < @river.channel.size }
  // The game ends with the gate shut, and is scored on its last map.
  claim if @tick == last_tick {
    not @dam.is_open and @countries == @surveys[years - 1].countries
  }
  // Nothing adds, removes or moves a village, or changes its wish.
  claim every method { identical(@valley, old @valley) }
  // A lake stays for good, just as it was cut off, and so do the maps and the news.
  claim every method { begins_with(@river.lakes, old @river.lakes) }
  claim every method {
    begins_with(@surveys, old @surveys) and begins_with(@events, old @events)
  }
  // A lake is dated by the year in which it was cut off, unless the valley came with it.
  claim if @valley.has_only_ancient_lakes() { @river.lakes.all(lake => lake.year <= @surveys.size) }
  claim every method {
    every lake in @river.lakes[old @river.lakes.size..] { lake.year == old @surveys.size }
  }

spec fn begins_with<T>(list: [T], start: [T]) -> Bool {
  start.size <= list.size and identical(list[..start.size], start)
}

pub fn Game.new(take valley: Valley) -> Game {
  claim identical(result.valley, valley) and identical(result.river, valley.river)
  claim result.tick == 0 and result.surges.is_empty() and result.dam == Dam(valley.water)

  Game {
    river: valley.river,
    countries: valley.countries(valley.river.channel),
    necks: neck.find_all(valley.river.channel),
    dam: Dam(valley.water),
    valley,
  }
}

pub fn Game.is_over(self) -> Bool {
  claim result == (@surveys.size == 50)

  @tick == last_tick
}

pub fn Game.count_home(self) -> Size {
  claim if @is_over() { result == @valley.count_home(@surveys[years - 1].countries) }

  @valley.count_home(@countries)
}

pub fn Game.score(self) -> Score {
  claim result.wishes_granted == @count_home() and result.villages == @valley.villages.size

  @valley.score(@countries)
}

pub fn Game.count_loops_cut(self) -> Size { @river.lakes.count(lake => lake.was_cut_in_game()) }

// The sizes of the floods that were begun in a year, counting from 0.
pub fn Game.flood_sizes(self, year: Size) -> List<Int> {
  @floods.filter(it => it.tick / ticks_per_year == year).map(it => it.units)
}

// The first unit goes at once, so that even the briefest press is a flood.
pub fn Game.open_gate(edit self) {
  spec can_flood = not (old self).is_over() and not old @dam.is_open and old @dam.stored > 0
  claim if can_flood {
    @dam.stored == old @dam.stored - 1 and @dam.allowance == old @dam.stored
  }

  claim if can_flood { @surges == old @surges + [Surge { height: 1 }] }
  claim if can_flood { @dam.is_open and @dam.spent == 1 and @last_release == @tick }
  claim if not can_flood { identical(self, old self) }

  if not @is_over() and @dam.open() and pour(edit @dam, edit @surges) {
    @floods.push(Flood { tick: @tick, units: 1 })
    @last_release = @tick
  }
}

pub fn Game.shut_gate(edit self) {
  claim not @dam.is_open and @dam.stored == old @dam.stored
  claim identical(self, Game { ..old self, dam: @dam })

  @dam.shut()
}

pub fn Game.advance(edit self) {
  spec is_flood_on = old @dam.is_open and old @tick + 1 < last_tick
  spec is_unit_due = old @tick + 1 - old @last_release >= ticks_per_unit
  spec pours = is_flood_on and is_unit_due and old @dam.spent < old @dam.allowance
  spec is_spring = (old @tick + 1) % ticks_per_year == 0 and old @tick + 1 < last_tick
  spec thaw = if is_spring { old @valley.melt } else { 0 }

  claim if (old self).is_over() { identical(self, old self) } else { @tick == old @tick + 1 }

  // Every new surge is paid for.
  claim @surges.size - old @surges.size <= @dam.released - old @dam.released

  // Water only leaves through an open gate, which lets each unit through when it's due. Time never
  // begins a flood or adds to what one may spend, and ends it only when that has gone or the game
  // is over.
  claim @dam.released == old @dam.released + if pours { 1 } else { 0 }
  claim @dam.spent == old @dam.spent + if pours { 1 } else { 0 }
  claim @last_release == if pours { @tick } else { old @last_release }
  claim @dam.allowance == old @dam.allowance
  claim @dam.stored == min(old @dam.stored + thaw, dam.capacity) - if pours { 1 } else { 0 }
  claim @dam.is_open == (pours or (is_flood_on and not is_unit_due))

  // The nth unit of a flood makes one surge of height n, which keeps that height until it has gone.
  claim if not (old self).is_over() {
    flood.heights(@surges)
      == flood.heights(flood.staying(old @surges, old @river.channel.size))
        + if pours { [@dam.spent] } else { [] }
  }

  // Only the water moves the river.
  claim if not (old self).is_over() {
    (river, surges) = (old @river).flowed(old @surges, old @surveys.size)
    identical(@river, river)
      and identical(@surges[..], surges + if pours { [Surge { height: @dam.spent }] } else { [] })
  }

  // A flood cuts every neck that it's high enough for as it passes, and none that it isn't.
  claim if not (old self).is_over() {
    every neck in @necks { neck.price() > flood.height_at(@surges, neck.from) }
  }

  claim every lake in @river.lakes[old @river.lakes.size..] {
    lake.was_paid_for(flood.heights(old @surges))
  }

  // A new map shows the river as it is.
  claim every survey in @surveys[old @surveys.size..] { identical(survey.channel, @river.channel) }

  // The lakes on a map that has been drawn never change, and a new one shows them all.
  claim every year in 0..old @surveys.size {
    identical(@river.lakes_by(year), (old @river).lakes_by(year))
  }

  claim if @surveys.size > old @surveys.size and @valley.has_only_ancient_lakes() {
    identical(@river.lakes_by(old @surveys.size), @river.lakes)
  }

  if @is_over() { return }
  @move_river()
  @turn_clock()
}

fn pour(edit from: Dam, edit surges: List<Surge>) -> Bool {
  if not from.release() { return false }
  surges.push(Surge { height: from.spent })
  true
}

fn Game.move_river(edit self) {
  require not @is_over()

  // The news tells of every village that changes country, and of no other.
  claim every i, country in @countries {
    (country != (old @countries)[i])
      == @events[old @events.size..].has(Event { tick: @tick, change: :moved(i, country) })
  }

  first_new_lake = @river.lakes.size
  @necks = @river.flow(edit @surges, @surveys.size)
  countries = @valley.countries(@river.channel)
  @events.append(news(@tick, first_new_lake, @river.lakes.size, @countries, countries))
  @countries = countries
}

fn news(
  tick: Int,
  first_new_lake: Size,
  lakes: Size,
  before: [Country],
  after: [Country],
) -> List<Event> {
  require before.size == after.size
  claim every i, country in after {
    (country != before[i]) == result.has(Event { tick, change: :moved(i, country) })
  }

  var events = List<Event>()
  for lake in first_new_lake..lakes { events.push(Event { tick, change: :cut(lake) }) }

  for i, country in after {
    if country != before[i] { events.push(Event { tick, change: :moved(i, country) }) }
  }

  events
}

fn Game.turn_clock(edit self) {
  require not @is_over()

  @tick += 1
  if @tick % ticks_per_year == 0 {
    @surveys.push(Survey { channel: @river.channel, countries: @countries })
    if @tick == last_tick { @dam.shut() } else { @dam.fill(@valley.melt) }
  }

  if @dam.is_open and @tick - @last_release >= ticks_per_unit and pour(edit @dam, edit @surges) {
    @floods[@floods.size - 1].units += 1
    @last_release = @tick
  }
}

// Whether two games are the same in all that moves the water. Their villages may differ.
pub spec fn Game.flows_like(self, other: Game) -> Bool {
  identical(@river, other.river)
    and identical(@surges, other.surges)
    and (@dam.stored, @dam.is_open) == (other.dam.stored, other.dam.is_open)
    and (@dam.allowance, @dam.spent) == (other.dam.allowance, other.dam.spent)
    and (@tick, @last_release, @valley.melt) == (other.tick, other.last_release, other.valley.melt)
}
