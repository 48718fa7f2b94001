// The keeper's controls: the gauge, the one big button, the clock, and the way back.
import icons { Icon }
import ./double_press
import ./words
import ./rules/dam { Dam, Pick, capacity }
import ./session

pub view Controls() {
  <div class="console">
    <section class="controls" aria-label="The dam">
      <p class="advice">{words.advice(session.game.valley, session.counsel.advice)}</p>
      <p class="certainty">{words.certainty(session.counsel.certainty)}</p>
      <Gauge/>
      <FloodButton/>
      <div class="pace">
        <button on.click={session.toggle_running()}>
          if session.is_running {
            <Icon name={icons.pause}/>"Pause"
          } else {
            <Icon name={icons.play}/>"Play"
          }
        </button>
        <button aria-pressed={session.is_fast} on.click={session.toggle_fast()}>
          <Icon name={icons.fast_forward}/>"Fast"
        </button>
      </div>
      // Play and Fast stand between this and the finger that's flooding.
      <TakeBack/>
    </section>
  </div>
}

view FloodButton() {
  // This tells the click that ends a real press from one that comes by itself.
  var was_pressed = false

  <button
    class="flood"
    aria-label="Hold to flood"
    aria-pressed={session.is_held}
    class.dry={session.game.dam.stored == 0}
    on.pointerdown={
      if event.button != 0 or double_press.is_second(event) { return }
      @was_pressed = true
      session.hold(:pointer(event.id))
    }
    // With this handler, the button still hears a pointer that's let go outside it.
    on.pointermove={}
    on.pointerup={session.let_go(:pointer(event.id))}
    on.pointercancel={session.let_go(:pointer(event.id))}
    on.contextmenu.prevent={}
    on.keydown={if event.key == "Enter" { hold_key(event) }}
    on.click={
      if event.click_count == 0 or not @was_pressed { toggle_latch() }
      @was_pressed = false
    }
  >
    <Icon name={icons.waves}/>
    <span>"Hold to flood"<small>"or hold Space"</small></span>
  </button>
}

// A finger makes no click while another is holding the flood button, so this acts as it lifts.
view TakeBack() {
  var was_tapped = false

  <button
    class="take-back"
    disabled={not session.can_take_back}
    on.pointerup={
      @was_tapped = event.touch and 0.0 <= event.x <= event.width and 0.0 <= event.y <= event.height
      if @was_tapped { session.take_back() }
    }
    on.click={
      if event.click_count == 0 or not @was_tapped { session.take_back() }
      @was_tapped = false
    }
  >
    <Icon name={icons.undo_2}/>"Take back"
  </button>
}

pub fn hold_key(event: KeyEvent) {
  event.prevent_default()
  if not event.repeat { session.hold(:key(event.key)) }
}

// A screen reader or a voice command can click but not hold, so one click opens and the next shuts.
fn toggle_latch() {
  if session.is_held { session.let_go(:latch) } else { session.hold(:latch) }
}

// The nth cell is the nth unit of a flood, so during one the cells are used up from the left.
type Cell = poured | full | dry

fn cell(dam: Dam, unit: Int) -> Cell {
  if dam.is_open and unit <= dam.spent { return :poured }
  if unit <= dam.largest_flood() { :full } else { :dry }
}

view Gauge() {
  live dam = session.game.dam
  live steps = session.forecasts.steps()

  <div class="gauge">
    <ol aria-label="Pick a flood's size">
      for unit in 1..=capacity {
        <li
          class="unit-{cell(@dam, unit).name}"
          class.estimate={not session.forecasts.by_size[unit - 1].is_exact}
        >
          <PickButton size={unit}/>
          if @steps.first_where(it => it.units == unit) is some(forecast) {
            <Mark gain={forecast.gain()} is_exact={forecast.is_exact}/>
          }
        </li>
      }
    </ol>
    <p>
      <strong class="stored">"{@dam.stored.with_noun("unit", "units")} in the dam"</strong>
      <span class="muted">"+{session.game.valley.melt} each spring"</span>
    </p>
  </div>
}

// This waits for the click, which a finger that scrolls the page never makes.
view PickButton(size: Pick) {
  <button
    class="plain"
    aria-label="Flood {size.with_noun("unit", "units")}"
    aria-current={session.stops_at == size}
    on.click={session.pick(size)}
    on.keydown={if event.key == "Enter" { pick_by_enter(event, size) }}
  >
    "{size}"
  </button>
}

// Left to itself, the browser would click the button even with Ctrl, Alt or Command held.
fn pick_by_enter(event: KeyEvent, size: Pick) {
  event.prevent_default()
  if not (event.repeat or event.ctrl or event.alt or event.meta) { session.pick(size) }
}

// How many more villages would be at home after a flood of this size.
view Mark(gain: Int, is_exact: Bool) {
  <b class="mark" aria-hidden="true" class.gain={gain > 0} class.loss={gain < 0}>
    if gain > 0 { "+{gain}" } else if gain < 0 { "−{-gain}" } else { "±0" }
    if not is_exact { "?" }
  </b>
}
