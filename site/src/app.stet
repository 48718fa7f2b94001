import ./atlas
import ./controls
import ./ledger
import ./map/painter
import ./session
import ./words

view Page() {
  // Space always works the gate, even if the last thing clicked was another button.
  <div
    class="desk dark"
    on.keydown={if event.key == " " and not session.is_over { controls.hold_key(event) }}
    on.keyup={
      if event.key == " " and not session.is_over { event.prevent_default() }
      session.let_go(:key(event.key))
    }
  >
    <header>
      <h1>"The Wandering Border"</h1>
    </header>
    <Valley/>
  </div>
}

view Valley() {
  // Once the game is over, everything follows the map that's open in the atlas.
  live year = if session.is_over { atlas.page } else { session.game.surveys.size }
  live countries = session.game.surveys.get(@year)?.countries else session.game.countries

  <main>
    <div class="table">
      <div class="frame">
        <painter.Map/>
        <p class="year" role="timer">"{words.first_year + @year}"</p>
      </div>
      if session.is_over { <atlas.Reader/> } else { <controls.Controls/> }
    </div>
    <aside>
      if session.is_over { <Verdict/> }
      <ledger.Ledger countries={@countries}/>
      if not session.is_over { <ledger.Chronicle/> }
    </aside>
    if session.is_over { <atlas.Shelf/> }
  </main>
}

view Verdict() {
  <section class="verdict" role="status">
    <h2>{words.verdict(session.game)}</h2>
    <p>{words.summary(session.game)}</p>
  </section>
}
