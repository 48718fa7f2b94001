// Puts the layers of the map together.
import browser
import ../rules/game { Game }
import ./ground
import ./land
import ./sheet { Fit, Sheet }
import ./villages
import ./water

pub view Map(game: Game) {
  fn paint(canvas: HTMLCanvasElement) {
    _ = await Window.next_frame()
    map = Sheet(canvas, Fit.of_canvas(canvas))
    ground.draw_ground(map, game.valley)
    land.draw_countries(map, game.river.channel)
    for lake in game.river.lakes { water.draw_lake(map, lake, 0.0) }
    water.draw_river(map, game.river.channel)
    water.draw_dam(map, game.dam.stored)
    for i, village in game.valley.villages {
      villages.draw_village(map, village, game.countries[i], 0.0)
    }
  }

  <canvas class="map" role="img" aria-label="The valley" on.mount={await paint(element)}></canvas>
}
