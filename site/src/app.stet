import icons { Icon }
import widgets/dialog
import widgets/tooltips
import ./atlas
import ./controls
import ./ledger
import ./map/painter
import ./session
import ./travel
import ./words

live is_playable = not session.is_over and not travel.is_surveying

view Page() {
  // Space always works the gate, even if the last thing clicked was another button.
  <div
    class="desk dark"
    on.keydown={if event.key == " " and @is_playable { controls.hold_key(event) }}
    on.keyup={
      if event.key == " " and @is_playable { event.prevent_default() }
      session.let_go(:key(event.key))
    }
  >
    <header>
      <h1>"The Wandering Border"</h1>
      <travel.Signpost/>
      <div class="tools">
        <button
          class="ghost icon"
          aria-label="Start again"
          data-tip="Start again"
          on.click={travel.go_to(travel.here)}
        >
          <Icon name={icons.rotate_ccw}/>
        </button>
      </div>
    </header>
    if travel.is_surveying {
      <main><p class="surveying" role="status">"Surveying {travel.here.title()}…"</p></main>
    } else {
      <Valley key={session.round}/>
    }
    <dialog.ConfirmDialog/>
    <tooltips.Tooltips/>
  </div>
}

view Valley() {
  // Once the game is over, everything follows the map that's open in the atlas.
  live year = if session.is_over { atlas.page } else { session.game.surveys.size }
  live countries = session.game.surveys.get(@year)?.countries else session.game.countries

  <main>
    <div class="table">
      <div class="frame">
        <painter.Map/>
        <p class="year" role="timer">"{words.first_year + @year}"</p>
      </div>
      if session.is_over { <atlas.Reader/> } else { <controls.Controls/> }
    </div>
    <aside>
      if session.is_over { <Verdict/> } else { <travel.Briefing/> }
      <ledger.Ledger countries={@countries}/>
      if not session.is_over { <ledger.Chronicle/> }
    </aside>
    if session.is_over { <atlas.Shelf/> }
  </main>
}

view Verdict() {
  <section class="verdict light" role="status">
    <h2>{words.verdict(session.game)}</h2>
    <p>{words.summary(session.game)}</p>
    <travel.Onward/>
  </section>
}
