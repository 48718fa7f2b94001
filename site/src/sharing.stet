// The verdict's button for showing a game to someone else.
import browser
import icons { Icon }
import ./rules/link
import ./session
import ./travel

// The clipboard is reached through here, so that tests can have it refuse.
pub port Copying {
  write(text: Str) within forever -> Bool
}

pub data WebCopying {}

pub WebCopying is Copying {
  fn write(self, text: Str) -> Copying.write { :ok(Clipboard.write(text)) }
}

type Outcome = not_yet | copied | refused

pub view CopyLink() {
  var outcome = Outcome.not_yet
  var url = "{window.origin}{link.address(travel.here, session.game.floods)}"

  action copy_link() {
    skip if running

    @outcome = if await Copying.write(@url) is :ok(true) { :copied } else { :refused }
  }

  <div class="row">
    <button disabled={session.has_just_ended} on.click={copy_link()}>
      <Icon name={icons.link}/>"Copy link"
    </button>
    if @outcome == :copied { <span class="copied">"Copied."</span> }
  </div>
  if @outcome == :refused {
    <p>"This browser wouldn't copy it, so here it is:"</p>
    <code class="address">{@url}</code>
  }
}
