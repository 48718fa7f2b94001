// The game that's being played, its clock, and whatever is holding the gate open.
import worker
import ./rules/adviser { Pause, Search }
import ./rules/bookmark { Bookmark }
import ./rules/charts { Chart }
import ./rules/dam { Pick }
import ./rules/forecast
import ./rules/logbook { Logbook }
import ./rules/outlook
import ./rules/promise

const tick_ms = 60.0
const fast_pace = 5.0

// A slow frame counts for no more than this, so that a stall doesn't pour water out unseen.
const longest_frame_ms = 250.0

var book = Logbook(Chart.first_thaw.valley())
pub live game = @book.game

// This counts the games, so that the map can tell a new one from the last.
pub var round = 0
pub var is_running = false
pub var is_fast = false

// How much of the next tick has gone by, which lets the map move smoothly between ticks.
pub var part_tick = 0.0

// The gate stays open until the last of these lets go.
pub type Hand = key(Text) | pointer(Int) | latch
var hands = Set<Hand>()

// An open gate is either held, or pouring a picked flood that stops at this unit.
pub live is_held = @book.is_held()
pub live stops_at = @book.stops_at

pub live stakes = outlook.stakes(@game)
pub live is_over = @game.is_over()
pub live has_begun = @game.tick > 0 or @game.dam.released > 0
pub live holds_borrowed_water = @book.borrowed > 0
pub live can_take_back = not @is_over and not @game.floods.is_empty()

pub live bookmark = Bookmark.of_game(@book)

// A valley's floods and its tick decide a game, so this tells one state of play from any other.
data Position { round: Int, bookmark: Bookmark }
live position = Position { round: @round, bookmark: @bookmark }

// The latest search for promises, which is good only for the position that it was made from.
var last_look: (Position, Search)? = none

live search: Search = match @last_look {
  some((seen_from, seen)) if seen_from == @position => seen
  else => :looking
}

// The pause that the latest flood was begun from, if it had promises. The next pause forgets it.
var begun_from: Pause? = none

live estimates = forecast.estimates(@game)
pub live counsel = adviser.counsel(@game, @is_running, @search, @begun_from, () => @estimates)
pub live forecasts = @counsel.forecasts

// This plays ahead on another core, so that no press has to wait for it.
task look_ahead {
  run while not @is_running and not @is_over
  restart on @position

  (seen_from, stopped) = (@position, @game)
  answer = await worker.run(() => promise.promises(stopped))
  @last_look = (seen_from, if answer is some(promises) { :found(promises) } else { :failed })
}

pub fn begin(take book: Logbook) {
  stand_still()
  @book = book
  @round += 1
}

pub fn take_back() {
  if not @can_take_back { return }
  stand_still()
  @book.take_back()
}

pub fn play_on(year: Size) {
  stand_still()
  @book.return_to_year(year)
}

fn stand_still() {
  pause()
  @is_fast = false
  @part_tick = 0.0
}

pub fn hold(take hand: Hand) {
  if @game.is_over() { return }
  run_for_flood()
  if not @game.dam.is_open { @hands = Set<Hand>() }

  // A latch never lets go by itself, so a real press takes over from it.
  _ = @hands.swap_remove(:latch)
  @hands.add(hand)
  @book.open_gate()
}

pub fn let_go(hand: Hand) {
  if @hands.swap_remove(hand) and @hands.is_empty() { @book.shut_gate() }
}

pub fn pick(size: Pick) {
  // A key or a finger is still holding after the dam has run dry, but a latch is forgotten.
  if @game.is_over() or @hands.any(hand => hand != :latch) { return }
  run_for_flood()
  @book.pick(size)
}

fn run_for_flood() {
  if @counsel.certainty is :promised(_) { @begun_from = Pause.of_game(@game, @forecasts) }
  @is_running = true
}

pub fn pause() {
  @is_running = false
  @begun_from = none
  @hands = Set<Hand>()
  @book.shut_gate()
}

pub fn toggle_running() {
  if @is_running { pause() } else { @is_running = not @game.is_over() }
}

pub fn toggle_fast() {
  @is_fast = not @is_fast
  if @is_fast { @is_running = not @game.is_over() }
}

task keep_time {
  run while @is_running

  var last_frame = await Window.next_frame()
  while not @game.is_over() {
    now = await Window.next_frame()

    // Time never hurries while the gate is open, or nobody could let go at the right unit.
    pace = if @is_fast and not @game.dam.is_open { fast_pace } else { 1.0 }
    @part_tick += pace * min(now - last_frame, longest_frame_ms) / tick_ms
    last_frame = now
    while @part_tick >= 1.0 {
      @book.advance()
      @part_tick -= 1.0
    }
  }

  wind_down()
  pause()
}

// On a phone the atlas's buttons appear where the flood button was, and the keeper may still be
// tapping it. So they wait for this.
pub live has_just_ended = wind_down.running

action wind_down() {
  restart if running

  await sleep(1500ms)
}

// A key that's let go in another window is never reported, and nobody is watching the river.
task pause_when_away {
  loop {
    await Window.wait_for(["blur", "visibilitychange"])
    pause()
  }
}
