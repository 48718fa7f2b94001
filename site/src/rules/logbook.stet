// A game, with the two things that work its gate for the keeper: a pick, which shuts it at a chosen
// unit, and going back, which plays the earlier floods again. Both only open and shut the gate as a
// keeper does, so neither can reach a game that a keeper couldn't.
import ./dam { Pick, Units }
import ./flood { Flood, ticks_per_unit }
import ./game { Game, last_tick, ticks_per_year }
import ./straight { is_straight }
import ./valley { Valley }

pub type Logbook {
  pub readonly game: Game,
  // How many of the game's units a link released. They're always its first.
  pub readonly borrowed: Int = 0,
  // While a picked flood pours, this is the unit at which the gate will shut by itself.
  pub readonly stops_at: Units? = none,
  // Fifty years take too long to play again, so this has the game as it stood about once a year.
  waypoints: List<Game> = [],
}
  // However a game was reached, it's the one that its floods draw when played straight through.
  claim is_straight(@game)
  claim every it in @waypoints { is_straight(it) and leads_to(it, @game) }
  claim every later in 0..@waypoints.size {
    every earlier in 0..later {
      @waypoints[earlier].floods.size <= @waypoints[later].floods.size
    }
  }
  claim 0 <= @borrowed <= @game.dam.released
  claim every method { identical(@game.valley, old @game.valley) }
  // No pick outlives its flood, and the gate is never open once the picked unit has gone.
  claim if @stops_at is some(last) {
    @game.dam.is_open and @game.dam.spent < last <= @game.dam.allowance
  }
  // That unit has time to leave before 1950 ends.
  claim if @stops_at is some(last) {
    @game.last_release + (last - @game.dam.spent) * ticks_per_unit < last_tick
  }

// A waypoint lies between two floods of the game, or after the last.
spec fn leads_to(waypoint: Game, game: Game) -> Bool {
  identical(waypoint.valley, game.valley)
    and not waypoint.dam.is_open
    and waypoint.floods.is_prefix_of(game.floods)
    and (not game.dam.is_open or waypoint.floods.size < game.floods.size)
}

// The game has had just these floods, and stands at this tick with the gate shut.
pub spec fn Logbook.stands_at(self, floods: [Flood], tick: Int) -> Bool {
  @game.floods[..] == floods and @game.tick == tick and not @game.dam.is_open
}

// Why no keeper could have released a flood.
pub type Fault = no_units | too_soon | too_late | more_than_held(Int)
pub data Impossible { flood: Flood, fault: Fault }

pub fn Logbook.new(take valley: Valley) -> Logbook { Logbook { game: Game(valley) } }

// The game that these floods have drawn by this tick, with the gate shut.
pub fn Logbook.replayed(take valley: Valley, floods: [Flood], tick: Int) -> Logbook {
  require 0 <= tick <= last_tick
  claim if succeeds {
    identical(result.game.valley, valley) and result.stands_at(floods, tick)
  }

  var logbook = Logbook(valley)
  logbook.replay(floods, tick)
  logbook
}

pub fn Logbook.mark_borrowed(edit self, units: Int) {
  require @borrowed <= units <= @game.dam.released

  @borrowed = units
}

// Holds the gate open. That takes over a picked flood, if one is pouring.
pub fn Logbook.open_gate(edit self) {
  claim @borrowed == old @borrowed
  claim if old @game.dam.is_open { @is_held() and identical(@game, old @game) }

  @stops_at = none
  @game.open_gate()
}

pub fn Logbook.shut_gate(edit self) {
  claim @borrowed == old @borrowed
  claim @stands_at(old @game.floods, old @game.tick)

  @stops_at = none
  @game.shut_gate()
}

// Whether the gate is open, and will stay so until it's let go or the water runs out.
pub fn Logbook.is_held(self) -> Bool { @game.dam.is_open and @stops_at is none }

// Begins a flood of this size, or makes it the size of the picked flood that's pouring.
pub fn Logbook.pick(edit self, size: Pick) {
  spec was = old @game
  spec can_begin = not was.dam.is_open and not was.is_over() and was.dam.stored > 0
  claim @borrowed == old @borrowed and @game.tick == was.tick
  claim @game.floods
    == was.floods + if can_begin { [Flood { tick: was.tick, units: 1 }] } else { [] }

  // The flood goes on only if it's short of this size, of what the dam held when it began, and of
  // what can leave before 1950 ends.
  claim if can_begin or old @stops_at is not none {
    water = if can_begin { was.dam.stored } else { was.dam.allowance }
    in_time = 1 + (last_tick - 1 - @game.floods[@game.floods.size - 1].tick) / ticks_per_unit
    last = min(min(size, water), in_time)
    if @game.dam.spent < last { @stops_at == last } else { not @game.dam.is_open }
  } else {
    identical(self, old self)
  }

  if @is_held() { return }
  @game.open_gate()
  @stops_at = pour_until(edit @game, size)
}

// Shuts the gate if the flood has reached this size, or spent all that it has water or time for.
// Otherwise it returns the unit at which that will be so.
fn pour_until(edit game: Game, size: Units) -> Units? {
  in_time = game.dam.spent + (last_tick - 1 - game.last_release) / ticks_per_unit
  last = min(Int(min(size, game.dam.allowance)), in_time)
  if game.dam.is_open and game.dam.spent < last { return last }
  game.shut_gate()
  none
}

pub fn Logbook.advance(edit self) {
  claim @borrowed == old @borrowed

  // Time never carries a flood past its pick, changes the pick, or makes one.
  claim if old @stops_at is some(last) { @game.dam.spent <= last }
  claim @stops_at == if @game.dam.is_open { old @stops_at } else { none }

  is_due = @game.tick >= (@waypoints.last()?.tick else 0) + ticks_per_year
  if is_due and not @game.dam.is_open { @waypoints.push(@game) }
  proof straight.stays_straight(@game)
  @game.advance()

  // A slow frame has many ticks, so the gate is shut here and not by whoever counts the frames.
  if @stops_at is some(last) { @stops_at = pour_until(edit @game, last) }
}

// Returns to just before the latest flood began, if there has been one.
pub fn Logbook.take_back(edit self) {
  spec had = old @game.floods
  claim if had.last() is some(latest) {
    @stands_at(had[..had.size - 1], latest.tick)
  } else {
    identical(self, old self)
  }

  claim @borrowed == min(old @borrowed, @game.dam.released)

  var floods = copy @game.floods
  latest = floods.pop() else return
  @go_back(floods, latest.tick)
}

// Returns to a year's first tick, counting from 0. A flood that ran on into it is cut short.
pub fn Logbook.return_to_year(edit self, year: Size) {
  require year < @game.surveys.size
  spec had = old @game.floods
  claim @game.tick == year * ticks_per_year and not @game.dam.is_open

  // Just the units that left the dam before that tick stay released, each in the flood that it was.
  claim @game.floods.size <= had.size and every i, was in had {
    kept = @game.floods.get(i) else Flood { ..was, units: 0 }
    kept.tick == was.tick and kept.units <= was.units and every unit in 0..was.units {
      (unit < kept.units) == (was.tick + unit * ticks_per_unit < @game.tick)
    }
  }

  claim @borrowed == min(old @borrowed, @game.dam.released)

  tick = year * ticks_per_year
  @go_back(released_before(@game.floods, tick), tick)
}

fn released_before(floods: [Flood], tick: Int) -> List<Flood> {
  begun = floods.find_where(it => it.tick >= tick) else floods.size
  floods[..begun].map(it => {
    Flood { ..it, units: min(it.units, (tick - it.tick).ceil_div(ticks_per_unit)) }
  })
}

fn Logbook.go_back(edit self, floods: [Flood], tick: Int) {
  proved require every it in @waypoints { it.tick >= tick or it.floods.is_prefix_of(floods) }
  claim @stands_at(floods, tick) and @borrowed == min(old @borrowed, @game.dam.released)

  // `replay` needs the type's claims to hold, and a waypoint may have released fewer units than a
  // link did. So none count as borrowed until the floods have been played again.
  borrowed = replace(edit @borrowed, 0)
  @stops_at = none
  @waypoints.retain(it => it.tick < tick)
  @game = @waypoints.last() else Game(@game.valley)
  @replay(floods[@game.floods.size..], tick) catch _ { panic("these floods were played before") }
  @borrowed = min(borrowed, @game.dam.released)
}

// Releases more floods, and stops at `tick`.
fn Logbook.replay(edit self, floods: [Flood], tick: Int) {
  require not @game.dam.is_open and @game.tick <= tick <= last_tick
  claim if succeeds { @stands_at(old @game.floods + floods, tick) }

  last_chance = min(tick, last_tick - 1)
  for i, next in floods {
    invariant @game.floods[..] == old @game.floods + floods[..i]
    invariant not @game.dam.is_open and @game.tick <= tick

    if next.units < 1 { fail Impossible { flood: next, fault: :no_units } }
    if next.tick < @game.tick { fail Impossible { flood: next, fault: :too_soon } }
    if next.tick > last_chance { fail Impossible { flood: next, fault: :too_late } }
    @run_until(next.tick)
    held = @game.dam.stored
    if next.units > held {
      fail Impossible { flood: next, fault: :more_than_held(held) }
    }

    if next.end() > last_chance { fail Impossible { flood: next, fault: :too_late } }
    @open_gate()
    @run_until(next.end())
    @shut_gate()
  }

  @run_until(tick)
}

fn Logbook.run_until(edit self, tick: Int) {
  require @game.tick <= tick <= last_tick
  claim @game.tick == tick
  claim if not old @game.dam.is_open { @stands_at(old @game.floods, tick) }

  // A held flood goes on for as long as the dam can pay for it.
  spec had = old @game.floods
  spec paid_until =
    old @game.last_release + (old @game.dam.allowance - old @game.dam.spent) * ticks_per_unit
  claim if (old self).is_held() and tick < last_tick and tick <= paid_until {
    latest = had.size - 1
    @game.dam.is_open
      and @game.floods.size == had.size
      and @game.floods[..latest] == had[..latest]
      and @game.floods[latest].tick == had[latest].tick
  }

  // A picked one goes on to its last unit, and no further.
  claim if old @stops_at is some(last) {
    latest = had.size - 1
    whole = Flood { ..had[latest], units: last }
    @game.dam.released <= old @game.dam.released - old @game.dam.spent + last
      and if whole.ends_by(min(tick, last_tick - 1)) { @stands_at(had[..latest] + [whole], tick) }
  }

  while @game.tick < tick {
    invariant if not old @game.dam.is_open { @stands_at(had, @game.tick) }
    invariant if old @stops_at is none { @stops_at is none }
    invariant if old @stops_at is some(last) {
      latest = had.size - 1
      @game.floods[..] == had[..latest] + [Flood { ..had[latest], units: @game.dam.spent }]
        and @game.dam.released == old @game.dam.released - old @game.dam.spent + @game.dam.spent
        and @game.dam.spent <= last
        and (@stops_at == last or (not @game.dam.is_open and @game.dam.spent == last))
    }

    @advance()
  }
}

// However many ticks go by, a pick that's left alone makes one flood, of just that size or of all
// that the dam held, unless 1950 ends first. Every game here is the one that its floods draw, so
// it's the game that holding for those units would have made.
pub proof fn pick_is_exact(logbook: Logbook, size: Pick, tick: Int) {
  spec game = logbook.game
  spec wanted = Flood { tick: game.tick, units: min(size, game.dam.stored) }

  require not game.dam.is_open and game.dam.stored > 0 and not game.is_over()
  require game.tick <= tick <= last_tick

  claim if left_alone(logbook, size, tick) returns later {
    later.game.dam.released <= game.dam.released + size
  }

  claim if wanted.ends_by(min(tick, last_tick - 1))
      and left_alone(logbook, size, tick) returns later {
    later.stands_at(game.floods + [wanted], tick)
  }
}

// A claim can't call a method that edits its logbook.
fn left_alone(logbook: Logbook, size: Pick, tick: Int) -> Logbook {
  var later = logbook
  later.pick(size)
  later.run_until(tick)
  later
}
