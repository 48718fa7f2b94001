import ./controls
import ./ledger
import ./map/painter
import ./session

view Page() {
  // Space always works the gate, even if the last thing clicked was another button.
  <div
    class="desk dark"
    on.keydown={if event.key == " " and not session.is_over { controls.hold_key(event) }}
    on.keyup={
      if event.key == " " and not session.is_over { event.prevent_default() }
      session.let_go(:key(event.key))
    }
  >
    <header>
      <h1>"The Wandering Border"</h1>
    </header>
    <main>
      <div class="table">
        <div class="frame">
          <painter.Map/>
          <p class="year" role="timer">"{session.year}"</p>
        </div>
        <controls.Controls/>
      </div>
      <aside>
        <ledger.Ledger countries={session.game.countries}/>
        <ledger.Chronicle/>
      </aside>
    </main>
  </div>
}
