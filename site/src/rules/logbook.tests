import ./charts { Chart }
import ./playing { run_to }
import ./samples { two_loops }

fn floods_of(pairs: [(Int, Int)]) -> List<Flood> {
  pairs.map(((tick, units)) => Flood { tick, units })
}

fn first_thaw(pairs: [(Int, Int)]) -> Logbook {
  Logbook.replayed(Chart.first_thaw.valley(), floods_of(pairs), last_tick)
}

test "a flood that runs into the year that's returned to keeps only its earlier units" {
  var logbook = first_thaw([(36, 3)])
  logbook.return_to_year(1)
  expect logbook.game.tick == 40 and logbook.game.floods == floods_of([(36, 1)])
  expect logbook.game.dam.released == 1 and logbook.game.dam.stored == 10
}

test "a flood may begin on the tick of the last one's last unit, and is taken back by itself" {
  var logbook = first_thaw([(0, 6), (20, 1), (20, 1)])
  for left in [[(0, 6), (20, 1)][..], [(0, 6)][..]] {
    logbook.take_back()
    expect logbook.game.tick == 20 and logbook.game.floods == floods_of(left)
  }

  for _ in 0..2 {
    logbook.take_back()
    expect logbook.game == Game(Chart.first_thaw.valley())
  }
}

test "floods that no keeper could release are refused, for the first thing that's wrong" {
  (pairs, fault): (List<(Int, Int)>, Fault) = each(
    ([(0, 9)], :more_than_held(8)),
    ([(36, 9)], :more_than_held(8)),
    ([(0, 6), (20, 3)], :more_than_held(2)),
    ([(0, Int.max_value())], :more_than_held(8)),
    ([(0, 6), (19, 2)], :too_soon),
    ([(200, 1), (100, 1)], :too_soon),
    ([(-1, 1)], :too_soon),
    ([(1996, 2)], :too_late),
    ([(2000, 1)], :too_late),
    ([(Int.max_value(), 2)], :too_late),
    ([(0, 0), (0, 9)], :no_units),
  )

  expect first_thaw(pairs) fails Impossible { fault: it, .. } and it == fault
}

type Ticks = Int where 0 <= it <= 90
type Step = press | hold(Ticks) | let_go | wait(Ticks) | take_back | return_to(u8)

// The plain way to go back: note every unit as it leaves, strike some out, and start from 1901.
data Unit { tick: Int, is_first: Bool }

fn played_straight(units: [Unit], until: Int) -> Game {
  var game = Game(two_loops())
  for i, unit in units {
    run_to(edit game, unit.tick)
    if unit.is_first { game.open_gate() }
    if units.get(i + 1)?.is_first else true { game.shut_gate() }
  }

  run_to(edit game, until)
  game
}

fn Logbook.pass(edit self, ticks: Int, edit units: List<Unit>) {
  for _ in 0..ticks {
    @advance()
    if @game.dam.released > units.size { units.push(Unit { tick: @game.tick, is_first: false }) }
  }
}

test "however a game is reached, it's the one that its floods draw" (steps: [Step; 16]) {
  set_time_limit(5m)
  var logbook = Logbook(two_loops()), units = List<Unit>(), tick = 0
  for step in steps {
    match step {
      :press | :hold(_) => {
        logbook.shut_gate()
        logbook.open_gate()
        if logbook.game.dam.is_open { units.push(Unit { tick, is_first: true }) }
        if step is :hold(ticks) {
          logbook.pass(ticks / 3, edit units)
          tick += ticks / 3
        }
      }
      :let_go => logbook.shut_gate()
      :wait(ticks) => {
        logbook.pass(ticks, edit units)
        tick += ticks
      }
      :take_back => {
        latest = units.find_last_where(it => it.is_first) else continue
        tick = units[latest].tick
        units.truncate(latest)
        logbook.take_back()
        expect logbook.game == played_straight(units, tick)
      }
      :return_to(choice) => {
        if tick < ticks_per_year { continue }
        year = Int(choice) % (tick / ticks_per_year)
        tick = year * ticks_per_year
        units.retain(it => it.tick < tick)
        logbook.return_to_year(year)
        expect logbook.game == played_straight(units, tick)
      }
    }
  }

  logbook.shut_gate()
  expect Logbook.replayed(two_loops(), logbook.game.floods, tick).game == logbook.game
}

test "there's a recent waypoint to go back from, even if the gate is open at every new year" {
  logbook = first_thaw(List.filled_by(49, year => (year * ticks_per_year + 36, 3)))
  ticks = [0] + logbook.waypoints.map(it => it.tick) + [last_tick]
  for i in 1..ticks.size { expect ticks[i] - ticks[i - 1] <= 2 * ticks_per_year }
}

// First Thaw begins with 8 units, and has 3 more at each fortieth tick.
fn first_thaw_at(tick: Int) -> Logbook { Logbook.replayed(Chart.first_thaw.valley(), [], tick) }

test "a picked flood shuts the gate as its last unit leaves, and never waits for a thaw" {
  size: Pick = each(1..=12)
  units = min(size, 8)
  var logbook = first_thaw_at(30)
  logbook.pick(size)
  for _ in 0..4 * (units - 1) {
    expect logbook.game.dam.is_open and logbook.stops_at == units
    logbook.advance()
  }

  expect not logbook.game.dam.is_open and logbook.stops_at is none
  logbook.run_until(100)
  expect logbook.game == Logbook.replayed(logbook.game.valley, floods_of([(30, units)]), 100).game
}

test "a pick that an empty dam can't pay for isn't kept for the thaw" {
  var logbook = first_thaw_at(0)
  logbook.pick(8)
  logbook.run_until(30)
  logbook.pick(2)
  expect logbook.stops_at is none
  logbook.run_until(60)
  expect logbook.game.floods == floods_of([(0, 8)])
}

test "the end of 1950 cuts a picked flood short, and nothing can be picked after it" {
  var logbook = first_thaw_at(1992)
  logbook.pick(5)
  logbook.run_until(last_tick)
  expect logbook.stops_at is none
  logbook.pick(5)
  expect logbook.game.floods == floods_of([(1992, 2)]) and logbook.stops_at is none
}

test "on each of the last ticks, a pick stops at just the unit where holding would" {
  var start = first_thaw_at(last_tick - 50)
  while not start.game.is_over() {
    var picked = copy start, held = copy start
    picked.pick(12)
    held.open_gate()
    held.run_until(last_tick)
    expect (picked.stops_at else 1) == held.game.dam.spent
    picked.run_until(last_tick)
    expect picked.game == held.game
    start.advance()
  }
}

type FewTicks = Int where 0 <= it <= 14
type Move = pick(Pick) | press | let_go | wait(FewTicks) | take_back

// The plain way to pick: a keeper who holds the gate with a number in mind, and is never late.
data Keeper { game: Game, in_mind: Int? = none, before_floods: List<Game> = [] }

fn Keeper.press(edit self) {
  if not @game.dam.is_open and @game.dam.stored > 0 { @before_floods.push(@game) }
  @game.open_gate()
}

fn Keeper.watch_gauge(edit self) {
  size = @in_mind else return
  if @game.dam.spent >= size or @game.dam.spent == @game.dam.allowance { @game.shut_gate() }
  if not @game.dam.is_open { @in_mind = none }
}

fn Keeper.make(edit self, move: Move) {
  match move {
    :pick(_) if @game.dam.is_open and @in_mind is none => {}
    :pick(size) => {
      @press()
      @in_mind = size
    }
    :press => {
      @press()
      @in_mind = none
    }
    :let_go => @game.shut_gate()
    :wait(ticks) => for _ in 0..ticks {
      @game.advance()
      @watch_gauge()
    }
    :take_back => if @before_floods.pop() is some(earlier) { @game = earlier }
  }

  @watch_gauge()
}

test "picking does just what a keeper with perfect timing would do by holding" (moves: [Move; 20]) {
  set_time_limit(2m)
  var logbook = Logbook(two_loops()), keeper = Keeper { game: Game(two_loops()) }
  for move in moves {
    match move {
      :pick(size) => logbook.pick(size)
      :press => logbook.open_gate()
      :let_go => logbook.shut_gate()
      :wait(ticks) => for _ in 0..ticks { logbook.advance() }
      :take_back => logbook.take_back()
    }

    keeper.make(move)
    expect logbook.game == keeper.game
    expect (logbook.stops_at is none) == (keeper.in_mind is none)
  }
}
