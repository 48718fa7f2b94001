// The rules, as they're told to the player.
import icons { Icon }
import widgets/dialog
import widgets/shortcuts

// This lies on the first valley's map, or above it on a small screen, until the years begin.
pub view Premise() {
  <p class="premise">
    "Two countries have agreed that the river is their border, wherever it goes. "
    "You keep the dam, and have fifty years to bring every village home."
  </p>
}

// This takes its place when there's something to explain, in any valley.
pub view Notice(text: Str, on.dismiss) {
  <div class="premise notice light" role="alert">
    <p>{text}</p>
    <button class="ghost icon" aria-label="Dismiss" on.click={on.dismiss()}>
      <Icon name={icons.x}/>
    </button>
  </div>
}

pub view Help<T: Copy + Equal + Owned>(commands: [shortcuts.Command<T>], on.close) {
  <dialog.Dialog class="help" aria-labelledby="help-title" on.close={on.close()}>
    <h2 id="help-title" tabindex="-1" autofocus>"How to keep the dam"</h2>
    <ul>
      <li>
        <b class="sign water">"≈"</b>
        <p>
          <strong>"Hold the button, or Space, to flood."</strong>
          " A flood rises a unit at a time until you let go. It can spend only what the dam held when it began, and each spring's thaw is kept for the next one."
        </p>
      </li>
      <li>
        <b class="sign water picked">"4"</b>
        <p>
          <strong>"Or pick a flood's size on the gauge."</strong>
          " Click or tap a number, or press 1 to 9, or 0 for 10. The gate shuts by itself at the gold ring, which is on the last unit that will leave. Until then you can pick another number, pause to end the flood, or hold to take it over."
        </p>
      </li>
      <li>
        <b class="sign bank">"///"</b>
        <p>
          <strong>"Every unit wears the outer banks away."</strong>
          " Bends grow toward the brown marks. A village that the river passes changes country."
        </p>
      </li>
      <li>
        <b class="sign helps">"6"</b>
        <p>
          <strong>"A number on the map is the flood that would cut a neck."</strong>
          " The whole loop changes country, and its water becomes a lake, which is no border. Green necks would bring a village home."
        </p>
      </li>
      <li>
        <b class="sign harms">"9"</b>
        <p>
          <strong>"A flood doesn't choose."</strong>
          " It cuts any neck that it can pay for. Red ones would strand a village, and purple ones would trade one for another. Loops that share a bank can't both be cut, and a neck's number can change as the water passes."
        </p>
      </li>
      <li>
        <b class="sign guess">"?"</b>
        <p>
          <strong>"Pause for advice that's exact."</strong>
          " While the years are stopped, it promises what a flood will do if you begin it now and release nothing more, and keeps to that once you begin. It advises the smallest that does the most good. Otherwise, and for more water than the dam holds, it's an estimate, and says so, or says “might”, “maybe” or “?”. An estimate takes the banks to hold still, so it can miss a village or strand one without warning, and a game that “might be too late” can sometimes be won."
        </p>
      </li>
      <li>
        <b class="sign back"><Icon name={icons.undo_2}/></b>
        <p>
          <strong>"You can always go back."</strong>
          " Take back undoes your latest flood, and the atlas lets you play on from any year. This browser keeps one game for each valley, and Copy link shares a finished one. The browser's Back and Forward show the game that it has kept. Going back costs nothing, but a game doesn't count toward your best while it has water that a link released."
        </p>
      </li>
    </ul>
    <shortcuts.Sheet commands={commands}/>
    <footer><button class="primary" on.click={on.close()}>"Back to the dam"</button></footer>
  </dialog.Dialog>
}
