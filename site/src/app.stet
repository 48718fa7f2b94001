import icons { Icon }
import page
import widgets/dialog
import widgets/shortcuts { Command }
import widgets/tooltips
import ./atlas
import ./briefing
import ./controls
import ./double_press
import ./help
import ./ledger
import ./map/painter
import ./map/sheet { CanvasLettering, Lettering }
import ./notices
import ./rules/dam { Pick }
import ./rules/game { first_year }
import ./session
import ./signpost
import ./sound { Sounding, WebSounding }
import ./travel
import ./verdict { Copying, WebCopying }

with Copying = WebCopying {}, Lettering = CanvasLettering {}, Sounding = WebSounding {}

type Shortcut = pause | take_back | hurry | restart | mute | help | pick(Pick)

const commands: List<Command<Shortcut>> = [
  Command { id: :pause, label: "Play or pause", keys: "p" },
  Command { id: :take_back, label: "Take back a flood", keys: "z" },
  Command { id: :hurry, label: "Hurry the years", keys: "f" },
  Command { id: :restart, label: "Start again", keys: "r" },
  Command { id: :mute, label: "Sound on or off", keys: "m" },
  Command { id: :help, label: "How to play", keys: "?" },
]

// The help tells of these in a sentence, since ten more rows would bury the others.
const number_keys: List<Command<Shortcut>> = List.filled_by(10, i => {
  Command { id: :pick(i + 1), label: "Flood {i + 1}", keys: "{(i + 1) % 10}" }
})

var listener = shortcuts.Listener()
var shows_help = false
live is_playable = not session.is_over and not travel.is_surveying

task close_help {
  restart on travel.returns

  @shows_help = false
}

fn run(shortcut: Shortcut) {
  match shortcut {
    // The game that's being left is out of sight.
    :pause | :take_back | :hurry | :pick(_) if travel.is_surveying => {}
    :pause => session.toggle_running()
    :take_back => session.take_back()
    :hurry => session.toggle_fast()
    :pick(size) => session.pick(size)
    :restart => travel.start_again()
    :mute => sound.toggle()
    :help => {
      session.pause()
      @shows_help = true
    }
  }
}

// Space always works the gate, even if the last thing clicked was another button.
fn press(event: KeyEvent) {
  sound.wake()
  if event.key == " " and (@is_playable or event.repeat) {
    controls.hold_key(event)
  } else if not event.repeat and @listener.press(event, commands + number_keys) is some(shortcut) {
    run(shortcut)
  }
}

// Some browsers click the focused button when Space comes up, which only a dialog should get.
fn release(event: KeyEvent) {
  if event.key == " " and @is_playable and not page.exists("dialog[open]") {
    event.prevent_default()
  }

  session.let_go(:key(event.key))
}

view Page() {
  <div
    class="desk dark"
    role="presentation"
    on.keydown={press(event)}
    on.keyup={release(event)}
    on.pointerdown={
      sound.wake()
      double_press.hear_down(event)
    }
    on.pointerup={sound.wake()}
    on.click={
      sound.wake()
      double_press.hear_click(event)
    }
  >
    <header>
      <h1>"The Wandering Border"</h1>
      <signpost.Signpost/>
      <div class="tools">
        <double_press.ScreenChanger
          class="ghost icon"
          aria-label="Start again"
          data-tip="Start again"
          on.click={run(:restart)}
        >
          <Icon name={icons.rotate_ccw}/>
        </double_press.ScreenChanger>
        <Tool
          label={if sound.is_muted { "Turn sound on" } else { "Turn sound off" }}
          on.click={run(:mute)}
        >
          <Icon name={if sound.is_muted { icons.volume_x } else { icons.volume_2 }}/>
        </Tool>
        <Tool label="How to play" on.click={run(:help)}>
          <Icon name={icons.circle_question_mark}/>
        </Tool>
      </div>
    </header>
    if travel.is_surveying {
      <main><p class="surveying" role="status">"Surveying {travel.here.title()}…"</p></main>
    } else {
      <Valley key={session.round}/>
    }
    if @shows_help {
      <help.Help commands={commands} on.close={@shows_help = false}/>
    }
    <dialog.ConfirmDialog/>
    <tooltips.Tooltips/>
  </div>
}

view Tool(label: Str, children: view(), ...button) {
  <button class="ghost icon" aria-label={label} data-tip={label} ...>children()</button>
}

view Valley() {
  // Once the game is over, everything follows the map that's open in the atlas.
  live year = if session.is_over { atlas.page } else { session.game.surveys.size }
  live countries = session.game.surveys.get(@year)?.countries else session.game.countries

  // The button that began this game may have been far down the atlas.
  task show_controls {
    run while not session.is_over

    Window.scroll("html", 0, 0)
  }

  <main>
    <div class="table" class.playing={not session.is_over}>
      <div class="stage">
        if not notices.all.is_empty() {
          <help.Notice text={notices.all.join(" ")} on.dismiss={notices.clear()}/>
        } else if travel.here == :charted(:first_thaw) and not session.has_begun {
          <help.Premise/>
        }
        <div class="mount">
          <div class="frame">
            <painter.Map/>
            <p class="year" role="timer">"{first_year + @year}"</p>
          </div>
        </div>
      </div>
      if session.is_over { <atlas.Reader/> } else { <controls.Controls/> }
    </div>
    <aside>
      if session.is_over { <verdict.Verdict/> } else { <briefing.Briefing/> }
      <ledger.Ledger countries={@countries}/>
      if not session.is_over { <ledger.Chronicle/> }
    </aside>
    if session.is_over { <atlas.Shelf/> }
  </main>
}
