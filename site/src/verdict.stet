// How a finished game went, what to play next, and a link for showing it to someone else.
import browser
import icons { Icon }
import ./briefing
import ./double_press { ScreenChanger }
import ./keeping
import ./rules/link
import ./session
import ./travel
import ./words

// This takes the focus, so that a late press of Space can't click the button that had it.
pub view Verdict() {
  <section class="verdict light" role="status" tabindex="-1" autofocus>
    if keeping.is_shared {
      <b class="shared">"A shared game in {travel.here.title()}"</b>
    }
    <h2>{words.verdict(session.game.score())}</h2>
    <p>{words.summary(session.game, keeping.is_shared)}</p>
    <briefing.Remarks/>
    <Onward/>
    <CopyLink/>
  </section>
}

// Moving on is the main button only if the valley is won.
view Onward() {
  live has_won = session.game.score().grants_every_wish()
  live next = travel.here.next_chart()

  <div class="row">
    <ScreenChanger
      class.primary={not @has_won}
      disabled={session.has_just_ended}
      on.click={travel.start_again()}
    >
      "Try again"
    </ScreenChanger>
    <ScreenChanger
      class.primary={@has_won}
      disabled={session.has_just_ended}
      on.click={if @next is some(chart) { travel.go_to(:charted(chart)) } else { travel.explore() }}
    >
      if @next is none { "Another river" } else { "Next valley" }
    </ScreenChanger>
  </div>
}

// The clipboard is reached through here, so that tests can have it refuse.
pub port Copying {
  write(text: Str) within forever -> Bool
}

pub data WebCopying {}

pub WebCopying is Copying {
  fn write(self, text: Str) -> Copying.write { :ok(Clipboard.write(text)) }
}

type Outcome = not_yet | copied | refused

view CopyLink() {
  var outcome = Outcome.not_yet
  var url = "{window.origin}{link.address(travel.here, session.game.floods)}"

  action copy_link() {
    skip if running

    @outcome = if await Copying.write(@url) is :ok(true) { :copied } else { :refused }
  }

  <div class="row">
    <button disabled={session.has_just_ended} on.click={copy_link()}>
      <Icon name={icons.link}/>"Copy link"
    </button>
    if @outcome == :copied { <span class="copied">"Copied."</span> }
  </div>
  if @outcome == :refused {
    <p>"This browser wouldn't copy it, so here it is:"</p>
    <code class="address">{@url}</code>
  }
}
