// Puts the layers of the map together, on every frame.
import browser
import ../atlas
import ../rules/game { Change, Game, ticks_per_year }
import ../session
import ./floods
import ./ground
import ./history
import ./land
import ./necks
import ./sheet { Fit, Sheet, deep }
import ./villages
import ./water

// How long the map celebrates a cut, or a village's move.
const news_ticks = 28.0

pub view Map() {
  <canvas
    id="map"
    class="map"
    role="img"
    aria-label="A map of the valley"
    on.mount={await paint(element)}
  ></canvas>
}

fn paint(canvas: HTMLCanvasElement) {
  loop { await paint_until_resized(canvas) }
}

fn paint_until_resized(canvas: HTMLCanvasElement) {
  fit = Fit.of_canvas(canvas)
  map = Sheet(canvas, fit)
  var backdrop = ground.Backdrop(fit), seconds = 0.0

  // The maps in the atlas are still, so each is drawn just once.
  var drawn_page: (Size, Bool)? = none
  while Fit.of_canvas(canvas) == fit {
    if not session.is_over {
      drawn_page = none
      backdrop.lay_on(map, session.game, session.game.surveys.size)
      draw_present(map, session.game, seconds)
    } else if drawn_page != (atlas.page, atlas.shows_courses) {
      drawn_page = (atlas.page, atlas.shows_courses)
      backdrop.lay_on(map, session.game, atlas.page)
      history.draw_year(map, session.game, atlas.page, atlas.shows_courses)
    }

    now = await Window.next_frame()
    if not Window.matches_media("(prefers-reduced-motion: reduce)") { seconds = now / 1000.0 }
  }
}

fn draw_present(map: Sheet, game: Game, seconds: F64) {
  (channel, tick) = (game.river.channel[..], F64(game.tick) + session.part_tick)
  heights = floods.levels(game.surges, channel.size, session.part_tick)
  land.draw_countries(map, channel)
  for lake in game.river.lakes { water.draw_lake(map, lake, tick / F64(ticks_per_year)) }
  for stake in session.stakes { necks.draw_loop(map, stake) }
  floods.draw_overflow(map, channel, heights)
  floods.draw_worn_banks(map, channel, heights)
  water.draw_river(map, channel, seconds)
  floods.draw_foam(map, channel, heights, seconds)
  water.draw_dam(map, game.dam.stored)
  for event in game.events {
    age = (tick - F64(event.tick)) / news_ticks
    if age < 1.0 { draw_news(map, game, event.change, age) }
  }

  for i, village in game.valley.villages {
    villages.draw_village(map, village, game.countries[i], seconds)
  }

  for stake in session.stakes { necks.draw_price(map, stake) }
}

// A loop that has just been cut off glows, and ripples spread from its neck and its villages.
fn draw_news(map: Sheet, game: Game, change: Change, age: F64) {
  match change {
    :cut(lake) => {
      shore = game.river.lakes[lake].shore[..]
      map.trace(shore)
      map.fill("rgb(255 255 255 / {0.75 * (1.0 - age)})")
      floods.draw_ripples(map, necks.middle_of_neck(shore), age, "white")
    }
    :moved(village, country) => {
      floods.draw_ripples(map, game.valley.villages[village].place, age, deep(country))
    }
  }
}
