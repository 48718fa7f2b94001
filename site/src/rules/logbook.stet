// A game that can be gone back through. Going back plays the floods again, by the same gate that
// the keeper works, so it can't reach a game that a keeper couldn't.
import ./flood { ticks_per_unit }
import ./game { Game, last_tick, ticks_per_year }
import ./plan { Flood }
import ./straight { is_straight }
import ./valley { Valley }

pub type Logbook {
  pub readonly game: Game,
  // How many of the game's units a link released. They're always its first.
  pub readonly borrowed: Int = 0,
  // Fifty years take too long to play again, so this has the game as it stood about once a year.
  waypoints: List<Game> = [],
}
  // However a game was reached, it's the one that its floods draw when they're played straight
  // through.
  claim is_straight(@game)
  claim every it in @waypoints { is_straight(it) }

// Why no keeper could have released a flood.
pub type Fault = no_units | too_soon | too_late | more_than_held(Int)
pub data Impossible { flood: Flood, fault: Fault }

pub fn Logbook.new(take valley: Valley) -> Logbook { Logbook { game: Game(valley) } }

// The game that these floods have drawn by this tick, with the gate shut.
pub fn Logbook.replayed(take valley: Valley, floods: [Flood], tick: Int) -> Logbook {
  require 0 <= tick <= last_tick

  var logbook = Logbook(valley)
  logbook.follow(floods, tick)
  logbook
}

pub fn Logbook.mark_borrowed(edit self, units: Int) {
  require @borrowed <= units <= @game.dam.released

  @borrowed = units
}

pub fn Logbook.open_gate(edit self) { @game.open_gate() }
pub fn Logbook.shut_gate(edit self) { @game.shut_gate() }

pub fn Logbook.advance(edit self) {
  is_due = @game.tick >= (@waypoints.last()?.tick else 0) + ticks_per_year
  if is_due and not @game.dam.is_open { @waypoints.push(@game) }
  proof straight.stays_straight(@game)
  @game.advance()
}

// Returns to just before the latest flood began, if there has been one.
pub fn Logbook.take_back(edit self) {
  var floods = copy @game.floods
  latest = floods.pop() else return
  @go_back(floods, latest.tick)
}

// Returns to a year's first tick, counting from 0. A flood that ran on into it is cut short.
pub fn Logbook.return_to_year(edit self, year: Size) {
  require year < @game.surveys.size

  tick = year * ticks_per_year
  @go_back(released_before(@game.floods, tick), tick)
}

fn released_before(floods: [Flood], tick: Int) -> List<Flood> {
  floods.filter(it => it.tick < tick).map(it => {
    Flood { ..it, units: min(it.units, (tick - it.tick).ceil_div(ticks_per_unit)) }
  })
}

fn Logbook.go_back(edit self, floods: [Flood], tick: Int) {
  @waypoints.retain(it => it.tick < tick)
  @game = @waypoints.last() else Game(@game.valley)
  @follow(floods[@game.floods.size..], tick) catch _ { panic("these floods were played before") }
  @borrowed = min(@borrowed, @game.dam.released)
}

// Releases more floods, and stops at `tick`.
fn Logbook.follow(edit self, floods: [Flood], tick: Int) {
  require not @game.dam.is_open and @game.tick <= tick <= last_tick

  last_chance = min(tick, last_tick - 1)
  for next in floods {
    if next.units < 1 { fail Impossible { flood: next, fault: :no_units } }
    if next.tick < @game.tick { fail Impossible { flood: next, fault: :too_soon } }
    if next.tick > last_chance { fail Impossible { flood: next, fault: :too_late } }
    @run_until(next.tick)
    held = @game.dam.stored
    if next.units > held {
      fail Impossible { flood: next, fault: :more_than_held(held) }
    }

    if next.end() > last_chance { fail Impossible { flood: next, fault: :too_late } }
    @open_gate()
    @run_until(next.end())
    @shut_gate()
  }

  @run_until(tick)
}

fn Logbook.run_until(edit self, tick: Int) {
  require @game.tick <= tick <= last_tick

  while @game.tick < tick { @advance() }
}
