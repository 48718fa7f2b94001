// Moving between valleys and games. The address says which is open, and the session follows it.
import browser
import router
import ./keeping
import ./notices
import ./questions
import ./rules/destination { Destination, river_count }
import ./rules/link { Link }
import ./rules/logbook { Logbook }
import ./rules/valley { Valley }
import ./session
import ./words

pub live here = Destination.named(router.query("valley") else "")

// How often Back or Forward has led here. The kept game may have changed in between.
pub var returns = 0

// What the address asks for. Coming back to an address asks afresh, as a reload does.
data Route { destination: Destination, link: Link?, returns: Int }

live route = Route {
  destination: @here,
  link: router.query("floods")
    .map(floods => Link { valley_name: router.query("valley") else "", floods }),
  returns: @returns,
}

// The route whose game is in the session. It lags behind `route` while a river is being made. Only
// `arrive` and `take_over` set it, and each tells `keeping` whose game that is in the same step.
var arrived_by: Route? = none
live arrived_at = @arrived_by?.destination else Destination.charted(:first_thaw)
pub live is_surveying = @arrived_by != @route

task arrive {
  restart on @route

  // Looking at a link, or being refused one, changes no game and no score.
  claim never uses Storage.set

  if not @is_surveying { return }
  session.pause()

  // Making a river or playing a game again holds the page up for a moment, so let it say so first.
  if @here is :uncharted(_) or @route.link is not none or keeping.has_game(@here) {
    await sleep(100ms)
  }

  valley = if @here == @arrived_at { session.game.valley } else { @here.valley() }
  notices.clear()
  match linked_game(valley) {
    some(shared) => keeping.open_shared_game(shared)
    none => keeping.open_own_game(@here, valley)
  }

  @arrived_by = @route
}

// This is none if the address has no floods, or if they're refused.
fn linked_game(valley: Valley) -> Logbook? {
  (try @route.link).opened(valley) catch why {
    notices.add(words.refusal(why))
    return none
  }
}

// Makes a link's game the keeper's own. The address loses its floods, but nothing opens afresh.
fn take_over() {
  @arrived_by = Route { ..@route, link: none }
  router.replace("?valley={@here.name()}")
  keeping.save_as_own(@here)
}

task hear_returns {
  // The browser may have kept this page alive, just as it was left.
  window.on_pageshow(event => if event.persisted { come_back() })

  // The keeper is asked before a game that couldn't be kept is left, and may choose to stay.
  window.on_popstate(_ => if not keeping.has_years_to_lose { come_back() })
}

// A question that's still open was about the game as it was left.
fn come_back() {
  go_to.stop()
  start_again.stop()
  play_on.stop()
  @returns += 1
}

// Going to the valley that's already open starts it again, unless a link's game is showing.
pub action go_to(destination: Destination) {
  skip if running

  if destination == @here and not keeping.is_shared { return start_again() }
  if keeping.has_years_to_lose and not await questions.may_leave() { return }
  router.push("?valley={destination.name()}")
}

// Drawing the river that's open would start it again, and forget its game.
pub fn explore() {
  var next = @here
  while next == @here { next = :uncharted(1 + Random.below(river_count)) }
  go_to(next)
}

pub action start_again() {
  skip if running

  if @is_surveying { return }
  is_under_way = session.has_begun and not session.is_over
  if is_under_way and not await questions.may_start_again() { return }
  if keeping.is_shared and not await questions.may_replace_game(@here) { return }
  session.begin(Logbook(session.game.valley))
  if keeping.is_shared { take_over() }
}

pub action play_on(year: Size) {
  skip if running

  if keeping.is_shared and not await questions.may_replace_game(@here) { return }
  session.play_on(year)
  if keeping.is_shared { take_over() }
}
