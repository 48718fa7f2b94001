// The fifty maps of a finished game, and the controls for leafing through them.
import browser
import icons { Icon }
import ./double_press { ScreenChanger }
import ./map/history { Decade }
import ./map/water
import ./rules/game { first_year, years }
import ./session
import ./travel
import ./words

// The map that's open, counting from 0.
pub var page: Size = years - 1
pub var shows_courses = true

// Each finished game's atlas opens at its last map.
task reopen {
  restart on session.is_over, session.round

  replay.stop()
  @page = years - 1
  @shows_courses = true
}

action replay() {
  restart if running

  for year in 0..years {
    @page = year
    await sleep(140ms)
  }
}

fn turn_to(year: Int) {
  replay.stop()
  @page = year.clamp(0, years - 1)
}

// The keeper may be asked first, and the open map should stay as it is meanwhile.
fn play_on() {
  replay.stop()
  travel.play_on(@page)
}

action save_picture() {
  skip if running

  // The map is painted a frame after a page is turned, and it may be turned again during the save.
  replay.stop()
  _ = await Window.next_frame()
  name = "wandering-border-{first_year + @page}.png"
  canvas = document.element("canvas#map")
  picture = await canvas.blob("image/png") else return
  Files.download(File([picture], name))
}

pub view Reader() {
  <section class="reader" aria-label="The open map">
    <button on.click={if replay.running { replay.stop() } else { replay() }}>
      if replay.running {
        <Icon name={icons.pause}/>"Stop"
      } else {
        <Icon name={icons.play}/>"Replay"
      }
    </button>
    <input
      type="range"
      aria-label="Year"
      min={first_year}
      max={first_year + years - 1}
      value={first_year + @page}
      on.input={turn_to(value - first_year)}
    />
    <button on.click={save_picture()}><Icon name={icons.download}/>"Save picture"</button>
    <ScreenChanger class="play-on" disabled={session.has_just_ended} on.click={play_on()}>
      <Icon name={icons.undo_2}/>"Play on from {first_year + @page}"
    </ScreenChanger>
    <div class="key">
      <span>
        <i
          class="lake"
          style.background-color={water.lake_blue}
          style.border-color={water.lake_shore_blue}
        ></i>
        "Lake"
      </span>
      <label>
        <input type="checkbox" role="switch" checked={edit @shows_courses}/>"Old courses"
      </label>
      if @shows_courses {
        for decade in Decade.all {
          <span><i style.background-color={decade.color}></i>{decade.label}</span>
        }
      }
    </div>
  </section>
}

pub view Shelf() {
  <section class="shelf" aria-labelledby="shelf-title">
    <h2 id="shelf-title">
      "Fifty years of maps"
      <small>
        "A solid dot has its wish, and a ring is stranded. Lakes are pale blue. "
        "The blue numbers are that year's floods."
      </small>
    </h2>
    <ol>
      for year in 0..session.game.surveys.size { <li><Thumbnail year={year}/></li> }
    </ol>
  </section>
}

view Thumbnail(year: Size) {
  live score = session.game.valley.score(session.game.surveys[year].countries)
  live sizes = session.game.flood_sizes(year)

  <button
    class="plain"
    class.perfect={@score.grants_every_wish()}
    aria-label="{first_year + year}, {@score.wishes_granted} at home{words.flood_sizes(@sizes)}"
    aria-current={@page == year}
    on.click={
      turn_to(year)
      Window.scroll_into_view("map")
    }
  >
    <canvas on.mount={history.draw_thumbnail(element, session.game, year)}></canvas>
    <span>"{first_year + year}"</span>
    <span>"{@score.wishes_granted}/{@score.villages}"</span>
    <small class="floods">
      for i, units in @sizes key i { <b>"{units}"</b>" " }
    </small>
  </button>
}
