// Moving between valleys, and remembering each one's game and best. The address says which is open.
import browser
import router
import widgets/dialog
import ./bests
import ./keeping
import ./rules/bookmark { Bookmark }
import ./rules/destination { Destination, river_count }
import ./rules/link { Link }
import ./rules/logbook { Logbook }
import ./rules/valley { Valley }
import ./session
import ./words

pub live here = Destination.named(router.query("valley") else "")

// How often Back or Forward has led here. The kept game may have changed in between.
pub var returns = 0

// What the address asks for. Coming back to an address asks afresh, as a reload does.
data Route { destination: Destination, link: Link?, returns: Int }

live route = Route {
  destination: @here,
  link: router.query("floods")
    .map(floods => Link { valley_name: router.query("valley") else "", floods }),
  returns: @returns,
}

// The route whose game is in the session. It lags behind `route` while a river is being made.
var arrived_by: Route? = none
live arrived_at = @arrived_by?.destination else Destination.charted(:first_thaw)
pub live is_surveying = @arrived_by != @route

// A link's game is only looked at. Nothing is saved until the keeper takes it over.
pub var is_shared = false

// What went wrong on arriving. It's shown until the game moves.
pub var notices = List<Text>()

// The game as this tab found it or last saved it, and whether the browser refused that save.
var last_seen: Bookmark? = none
var is_unkept = false

task arrive {
  restart on @route

  // Looking at a link, or being refused one, changes no game and no score.
  claim never uses Storage.set

  if not @is_surveying { return }
  session.pause()

  // Making a river or playing a game again holds the page up for a moment, so let it say so first.
  if @here is :uncharted(_) or @route.link is not none or keeping.has_game(@here) {
    await sleep(100ms)
  }

  valley = if @here == @arrived_at { session.game.valley } else { @here.valley() }
  @notices = []
  @is_shared = open_link(valley)
  if not @is_shared { open_own_game(valley) }
  @arrived_by = @route
  @last_seen = session.bookmark
  @is_unkept = false
}

task hear_returns {
  // The browser may have kept this page alive, just as it was left.
  window.on_pageshow(event => if event.persisted { come_back() })

  // The keeper is asked before a game that couldn't be kept is left, and may choose to stay.
  window.on_popstate(_ => if not @has_years_to_lose { come_back() })
}

// A question that's still open was about the game as it was left.
fn come_back() {
  go_to.stop()
  start_again.stop()
  play_on.stop()
  @returns += 1
}

// Returns false if the address has no floods, or if they're refused.
fn open_link(valley: Valley) -> Bool {
  given = @route.link else return false
  shared = given.opened(valley) catch why {
    @notices.push(words.refusal(why))
    return false
  }

  session.begin(shared)
  true
}

fn open_own_game(valley: Valley) {
  if keeping.load(@here, valley) is some(kept) { return session.begin(kept) }
  if keeping.has_game(@here) { @notices.push(words.unreadable_game) }
  session.begin(Logbook(valley))
}

// Only playing saves, so a tab that's opened, left or closed can't undo what another has played.
task save_as_played {
  restart on session.bookmark

  if @last_seen is some(seen) and seen != session.bookmark { keep_game() }
}

fn keep_game() {
  @notices = []
  @last_seen = session.bookmark
  @is_unkept = not keeping.save(@arrived_at, session.bookmark)
  if session.is_over and not session.holds_borrowed_water {
    bests.offer(@arrived_at, session.game.score())
  }
}

pub live has_years_to_lose = session.has_begun and @is_unkept
const years_lost = "The years that you've played will be lost."

// This covers Back, Forward and a reload. The page's own buttons ask in `go_to`.
task guard_game {
  run while @has_years_to_lose

  await router.ask_before_leaving("Leave this valley? {words.not_kept} {years_lost}")
}

fn gives_up(question: Str, detail: Str) -> Bool {
  session.pause()
  await dialog.confirm(question, detail: detail, accept: "Give it up", decline: "Stay")
}

// Going to the valley that's already open starts it again, unless a link's game is showing.
pub action go_to(destination: Destination) {
  skip if running

  if destination == @here and not @is_shared { return start_again() }
  if @has_years_to_lose
      and not await gives_up("Leave this valley?", "{words.not_kept} {years_lost}") {
    return
  }

  router.push("?valley={destination.name()}")
}

pub action start_again() {
  skip if running

  if @is_surveying { return }
  is_under_way = session.has_begun and not session.is_over
  if is_under_way and not await gives_up("Start this valley again?", years_lost) { return }
  if @is_shared and not await may_replace_own_game() { return }
  session.begin(Logbook(session.game.valley))
  if @is_shared { take_over() }
}

pub action play_on(year: Size) {
  skip if running

  if @is_shared and not await may_replace_own_game() { return }
  session.play_on(year)
  if @is_shared { take_over() }
}

fn may_replace_own_game() -> Bool {
  if not keeping.has_game(@here) { return true }
  await dialog.confirm(
    "Replace your game in {@here.title()}?",
    detail: years_lost,
    accept: "Replace it",
    decline: "Keep mine",
  )
}

fn take_over() {
  @is_shared = false
  @arrived_by = Route { ..@route, link: none }
  router.replace("?valley={@here.name()}")
  keep_game()
}

// Drawing the river that's open would start it again, and forget its game.
pub fn explore() {
  var next = @here
  while next == @here { next = :uncharted(1 + Random.below(river_count)) }
  go_to(next)
}

pub fn dismiss_notices() { @notices = [] }
