// Moving between valleys, and remembering how well each has gone. The address says which is open.
import icons { Icon }
import json { Json }
import router
import storage
import widgets/dialog
import ./rules/charts { Chart }
import ./rules/destination { Destination, river_count }
import ./session

pub live here = Destination.named(router.query("valley") else "")

// The destination whose game is in the session. It lags behind `here` while a river is being made.
var arrived_at = Destination.charted(:first_thaw)
pub live is_surveying = @arrived_at != @here

data Best { wishes_granted: Int, villages: Int }
data Records { best: Map<Text, Best> = Map() }
Best is Json
Records is Json

live records = storage.slot("records", Records {})

task arrive {
  restart on @here

  if @arrived_at == @here { return }
  session.pause()

  // Making a river holds the page up for a moment, so let it say so first.
  if @here is :uncharted(_) { await sleep(100ms) }
  session.begin(@here.valley())
  @arrived_at = @here
}

task keep_record {
  run while session.is_over

  name = @arrived_at.name()
  score = Best { wishes_granted: session.game.count_home(), villages: session.game.countries.size }
  @records.change(it => {
    if score.wishes_granted >= (it.best.get(name)?.wishes_granted else 0) { it.best[name] = score }
  })
}

live has_years_to_lose = session.has_begun and not session.is_over
const years_lost = "The years that you've played will be lost."

// This covers Back, Forward and a reload. The page's own buttons ask in `go_to`.
task guard_game {
  run while @has_years_to_lose

  await router.ask_before_leaving("Leave this valley? {years_lost}")
}

// Going to the valley that's already open starts it again.
pub action go_to(destination: Destination) {
  skip if running

  if @has_years_to_lose {
    session.pause()
    question = if destination == @here { "Start this valley again?" } else { "Leave this valley?" }
    agrees =
      await dialog.confirm(question, detail: years_lost, accept: "Give it up", decline: "Stay")
    if not agrees { return }
  }

  if destination == @here {
    session.begin(session.game.valley)
  } else {
    router.push("?valley={destination.name()}")
  }
}

fn explore() { go_to(:uncharted(1 + Random.below(river_count))) }

fn is_won(destination: Destination) -> Bool {
  best = @records.value.best.get(destination.name()) else return false
  best.wishes_granted == best.villages
}

pub view Signpost() {
  <nav aria-label="Valleys">
    for chart in Chart.all {
      <button
        class="ghost"
        class.won={is_won(:charted(chart))}
        aria-label="{Int(chart) + 1}, {chart.title}{if is_won(:charted(chart)) { ", won" } else { "" }}"
        aria-current={@here == :charted(chart)}
        data-tip={chart.title}
        on.click={go_to(:charted(chart))}
      >
        "{Int(chart) + 1}"
      </button>
    }
    <button class="ghost" aria-current={@here is :uncharted(_)} on.click={explore()}>
      <Icon name={icons.compass}/>"New river"
    </button>
  </nav>
}

pub view Briefing() {
  <section class="briefing">
    <h2>{@here.title()}</h2>
    <p>{@here.brief()}</p>
    if @records.value.best.get(@here.name()) is some(best) {
      <p class="best">"Your best is {best.wishes_granted} of {best.villages}."</p>
    }
  </section>
}

// What to do after a game. Moving on comes first only if the valley is won.
pub view Onward() {
  live has_won = session.game.count_home() == session.game.countries.size
  live is_too_soon = session.has_just_ended

  <div class="row">
    <button class.primary={not @has_won} disabled={@is_too_soon} on.click={go_to(@here)}>
      "Try again"
    </button>
    if @here.next_chart() is some(next) {
      <button class.primary={@has_won} disabled={@is_too_soon} on.click={go_to(:charted(next))}>
        "Next valley"
      </button>
    } else {
      <button class.primary={@has_won} disabled={@is_too_soon} on.click={explore()}>
        "Another river"
      </button>
    }
  </div>
}
