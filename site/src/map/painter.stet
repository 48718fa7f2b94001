// Puts the layers of the map together, on every frame.
import browser
import ../rules/game { Game, ticks_per_year }
import ../session
import ./ground
import ./land
import ./sheet { Fit, Sheet }
import ./villages
import ./water

pub view Map() {
  <canvas class="map" role="img" aria-label="The valley" on.mount={await paint(element)}></canvas>
}

fn paint(canvas: HTMLCanvasElement) {
  loop {
    // The sheets last until the canvas changes size.
    fit = Fit.of_canvas(canvas)
    map = Sheet(canvas, fit)
    var backdrop = ground.Backdrop(fit)
    while Fit.of_canvas(canvas) == fit {
      seconds = await Window.next_frame() / 1000.0
      backdrop.lay_on(map, session.game, session.game.surveys.size)
      draw_present(map, session.game, seconds)
    }
  }
}

fn draw_present(map: Sheet, game: Game, seconds: F64) {
  tick = F64(game.tick) + session.part_tick
  land.draw_countries(map, game.river.channel)
  for lake in game.river.lakes { water.draw_lake(map, lake, tick / F64(ticks_per_year)) }
  water.draw_river(map, game.river.channel, seconds)
  water.draw_dam(map, game.dam.stored)
  for i, village in game.valley.villages {
    villages.draw_village(map, village, game.countries[i], seconds)
  }
}
