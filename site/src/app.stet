import ./map/painter
import ./rules/game { Game }
import ./rules/settling

var current = Game(settling.settle(1).valley)

view Page() {
  <main><painter.Map game={@current}/></main>
}
