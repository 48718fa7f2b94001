# The Wandering Border

This is a one-button game that runs in a browser. Ambria and Rosmark have agreed that the river is
their border, wherever it goes, and some villages are stranded in the wrong country. You keep the
dam, and have fifty years, or about two minutes, to move the river until every village is at home in
the country that it wants.

You move it with floods, which wear away the outer banks of its bends. A bend grows into a loop, and
the strip of land that joins the loop to the rest of its country is its **neck**. The number on a
neck is its **price**, which is the size of flood that would cut through and hand the whole loop to
the other country. A flood cuts any neck that it can pay for, even one that you'd rather keep.

## Running it

The game is written in Stet. Run the first of these commands, and open the address that it prints.

    stet run --watch    # serves it at http://127.0.0.1:8080
    stet prove          # proves the claims
    stet test --scripts # runs the tests, and needs Chromium and node
    stet release        # writes the site to site/dist

## Your first game

1. The page opens in the valley of First Thaw. It's 1901, the dam holds 8 units of water, and 1 of
   the 4 villages is at home. The advice under the map says "Hold for 6 units to bring Mallow and
   Osier home."
2. Press **6**. The years start, six units leave the dam, and its gate shuts. Within three seconds
   the flood has cut off two loops, and 3 of the 4 villages are at home.
3. Press **F** to hurry to 1950. The game ends with "3 of 4 wishes granted", and an atlas of its
   fifty yearly maps.
4. Press **R** to try again. If you keep following the advice, Tansy will come home too.

To flood for as long as you like, **hold the big button or Space.** To pick a size instead, click or
tap a number on the gauge, or Tab to it and press Enter. The keys 1 to 9 pick those sizes, and 0
picks 10. P pauses, which makes the advice exact. Z takes a flood back, M mutes and ? explains.

The header leads to five charted valleys and 999 numbered rivers, whose addresses you can share,
such as `/?valley=173`.

## The rules

What's **proved** holds for every input. What's **only tested** is tried on chosen or generated
games. The proofs are about the game behind the page, so they don't cover what a press does, what's
drawn or said, or when something is saved, unless they say so.

A **tick** is the game's smallest step of time, a fortieth of a year. A **surge** is one unit of
water on its way down the river.

### Water and floods

**Proved**

- Water comes in whole units, and the dam holds 12. It gains only each spring's thaw, and loses only
  what it releases or has no room for.
- Water leaves only through an open gate, and a held gate lets each unit through when it's due.
- A flood never spends more than the dam held when it began, so a thaw that arrives during one is
  kept for the next.
- A flood's first surge has a height of 1, its second 2, and so on. Each keeps its height until it
  leaves the river.

**Only tested**

- Spring's water can be released at any time of the year. One press is one flood, unless it changes
  or takes over a picked one.

### The river and the border

**Proved**

- A neck is cut just when its banks touch, which takes no flood, or when one surge there is as high
  as its price at that moment. So small floods don't add up to a large one.
- A neck's price is the smallest flood that spans its gap, and is the only text on its badge. A neck
  counts as helpful or harmful by just the villages that its cut would move.
- A village's country depends only on the main channel, during the game and on every map. It's
  Rosmark if a walk to the top of the map crosses the channel an odd number of times. Rounding can
  matter only within a millionth of the map's width of the river.
- The countries never swap sides, so long as the river runs the length of the valley. Land that's
  beyond the whole river on the left is Ambria's, and on the right Rosmark's.
- A cut moves just the land in its loop to the other country. Nothing else moves the border, apart
  from each tick's wear on the banks.
- The loop becomes a lake, which is no border, and which the passing years never remove or alter.
- Nothing in a game adds, removes or moves a village, or changes its wish, so one that the river
  passes just changes sides, and never drowns. Each change of country is recorded in the news.

**Only tested**

- Bends move toward their outer banks, a little when the river is calm and faster in a flood.
- The river runs the length of the valley, and never crosses itself or leaves it.
- Every neck is found, and a second method agrees about the necks and the sides.

### Valleys, maps and scores

**Proved**

- There's one map for each year that has ended, and at most fifty. Each records the river and the
  lakes as they were then, and the passing years never alter it. Only the map of 1950 is scored.
- Every numbered river can be won, by floods that are timed to the tick. It's made by playing random
  floods first and choosing the wishes to match, so some are far harder than others.

**Only tested**

- Each charted valley can be won.
- A numbered river has three to six villages, some of which need help, and isn't won by doing
  nothing. `stet test` tries ten of them, and slow/every_river.stet tries all 999.
- Every map of the atlas shows the lakes of its year as clear water over any old courses, including
  the lakes that the valley began with. During a game, a lake fades to marsh as it ages. Each small
  map has the sizes of the floods begun that year.
- A game counts toward your best and your star however often you went back, but not while it holds a
  unit that a link released. A best never falls.

### Picking a flood's size

**Proved**

- A pick that's left alone makes one flood of just that size, the same as holding for those units
  from that tick. It's smaller only if the dam held less, or if 1950 ends first, and it then stops
  at the last unit that has the water and the time to leave.
- Another pick changes only where that flood stops, and shuts the gate at once if that many units
  have gone. Unless it's taken over, the flood releases no unit past the latest pick.
- No pick outlives its flood, or changes one that's held.

**Only tested**

- The flood begins at once, and starts the years if they're stopped. They go on after the gate
  shuts. With an empty dam, a pick only starts the years.
- While it pours, a gold ring on the gauge shows the last unit that will leave, and the flood button
  isn't shown or announced as pressed.
- The flood button or Space takes it over, and it then lasts until you let go. Pausing or Take back
  ends it. Picking does nothing while you're holding, even after the dam has run dry.
- Nothing is picked by a key that repeats or comes with Ctrl, Alt or Command, by a key in the atlas
  or a dialog, or by a finger that scrolls the page.
- However it's made, a pick does what holding with perfect timing would, even at four frames a
  second with Fast on.

### The advice

The advice, the marks on the gauge, and "freed at" and "lost at" in the list of villages all come
from one forecast for each size of flood. A forecast is one of two kinds.

- A **promise** says which villages will have changed country if you begin that flood now and
  release nothing more. It counts the bends that will pass a village, and the water that's already
  on its way. It's found by playing a copy of the game in a worker, which takes about a third of a
  second on a desktop.
- An **estimate** is a quick guess. It takes the banks to hold still, as the prices do, and for a
  new flood it leaves out any water that's ahead of it.

**Proved**

- A promise names just the villages that change country in the copy, which runs until all of that
  flood has left the river or 1950 ends.
- No estimate of a flood is labeled exact inside the game.
- A promised flood is advised only if it leaves more villages at home than releasing nothing would.
  No promised flood does better than following the advice, and none that's smaller than the advised
  one does as well. If the advice is to save up, that's by its estimate.
- The advice knows the first tick at which the thaws would pay for a flood, if they ever would.

**Only tested**

- While the years are stopped, each size that the dam can pay for has a promise, and a real flood,
  held or picked, does just what the advice, the marks and the list say.
- On a pause, the advice names the flood that was chosen from those promises, even if everyone is
  home now. It says whom that saves or frees, and whom you'd still lose. It says to save up instead
  if a larger flood is estimated to do better, and to beat today's score. The marks count from
  today's score, so a flood that saves a village can be marked "±0".
- While a flood that was begun from that pause pours, the advice, the marks and the list keep to the
  promises, and the advice never asks for more. If it goes so far that the advice is no longer true,
  that says what the units so far will do.
- If that flood ends at the advised size, the advice is that it's on its way, until its water has
  left the river, or you pause or flood again. The marks and the list are then estimates of a next
  flood. A promise is never shown for any other tick or valley.
- Everything else is an estimate: while the years run, for more than the dam holds, and until the
  promise comes. The advice is still the smallest of the floods that do the most good. It then says
  "Estimate" or "might", the list says "maybe", and the gauge has dashed cells and marks like "+2?".
- No press waits for a promise, and looking ahead changes no map. If the worker can't be loaded, the
  estimate stays, and the page says so.
- In ground that can't wear, a flood of any size does just what was estimated, and the advice says
  that it will do only when it will.
- No forecast counts on a cut after 1950, or on water that the thaws can't supply. If that's why no
  flood helps, or if none helps during 1950, the advice is that it might be too late.

### Going back

**Proved**

- However a game is reached, it's the one that its floods draw when played straight through, in its
  water, river, lakes, news and maps. So no link, kept game or going back can overspend the dam.
- Take back removes just the latest flood, even one that's being held, and stops at the tick when it
  began. Play on, in the atlas, returns to the first tick of the open year, and keeps just the units
  that left the dam before then. Both leave the gate shut.

**Only tested**

- Either way the years are stopped, Fast is off, and what came later is forgotten. That takes about
  a fifth of a second, even from 1950.

### Keeping and sharing

Copy link gives an address such as `/?valley=first_thaw&floods=0x6-200x9`, which has each flood's
first tick and the units that it released.

**Proved**

- A link or a kept game that opens has exactly the floods that it names, and a kept one is at its
  tick. Reading the floods is checked on every call, by writing them out again and comparing.
- All of a link's units are marked as a link's, until you go back past them. A kept game opens with
  as many marked as were saved.
- The code that opens a valley or a link saves nothing.

**Only tested**

- Every game that you can play opens again, in the right valley.
- The browser keeps one game and one best score for each valley. Only playing saves a game, so of
  two tabs the one that was played last is kept. Leaving asks only if the game couldn't be kept,
  whether or not it's finished.
- A kept game that can't be read is reported, and the valley starts afresh. It stays in the browser
  until that valley is played.
- Starting again forgets the game, and asks first if it's under way. The open valley's own button
  starts it again too.
- A link opens its game's atlas, and looking changes no game and no score. Play on, Try again or R
  makes it yours, and asks first if you have a game there. The valley's own button opens your game
  instead.
- A link is refused whole, with the reason, if no player could have made it or it isn't spelled just
  as Copy link would spell it. That includes `00x6`, and floods with `valley=06` or no valley. The
  link stays in the address, and the valley opens as it would without the floods.
- The browser's Back and Forward show what a reload there would, before any press counts, and change
  no kept game. That's so even if the browser kept the page alive.

### Presses, screens and sound

**Only tested**

- The years wait for the first press, and pause when the window is left. A flood ends if its touch
  is interrupted.
- During a game, Space floods whatever has the focus, so other buttons are pressed with Enter.
- A click that can't be held, as from a screen reader, opens the gate until the next press. That
  counts as holding, but only until the gate shuts.
- At the end the verdict takes the focus, and its buttons and Play on wait a moment, so that a late
  press for a flood doesn't start another game.
- When a click or a tap opens a valley, starts again, plays on, answers a question or closes the
  help, a second one within 30 pixels or on the same button does nothing for half a second. That
  time begins once the page has dealt with the first, and lasts until the valley has appeared if
  that's longer. Keys still act at once, and so do repeated presses of the flood button, the gauge
  and Take back.
- On a screen of at least 320 by 553 upright, or 568 by 320 sideways, the map, the advice, the gauge
  and the four buttons are in view together. The flood button stays put, Take back is well away from
  it, and the opening sentence is clear of the river.
- On a phone the map stands upright, unless the screen is so short that it's larger lying flat.
- The gauge, the list of villages, the atlas and the map show the game in the right words and
  colors. The right notes are played, and old news is silent.

## Known limits

- Stet's pages are experimental, and the game has only been tried in Chromium, with no real phone or
  screen reader. No test listens to the sound itself.
- The proofs don't rule out a panic, since some indexes and sums are checked as the game runs.
- An estimate can be wrong, since the banks will have moved by the time that the water comes. Of 372
  floods that were advised that way on 200 rivers, 19 missed a village that was named, and 5
  stranded one that wasn't.
- "It might be too late" is an estimate even on a pause. The page can't try every later flood, or
  any plan of several, so such a game can sometimes still be won.
- R erases a finished game at one press, with no question and no way back.
- Try again in an old tab that shows a finished game erases a newer game from another tab, unasked.
- A game that the browser couldn't keep stays on screen if Back or Forward leads to the same valley
  within one page, though a reload would drop it.
- On a small phone, prices and names can cover each other, as in Close Neighbors at 568 by 320.
- A second finger can't press Pause while the first holds the flood button. Lifting the first still
  ends the flood.
- A link to a numbered river that has some 150 floods takes about four seconds to open.

## The code

`site/src/rules/` has the rules, with no vars or views. Start with `border`, `dam` and `game`.

- `flood`, `meander`, `neck` and `river` move the river, and `destination` leads to each valley.
- `forecast` makes the estimates, `promise` makes the promises, and `adviser` decides which kind of
  advice is given when.
- `logbook` picks and goes back, and `link` and `bookmark` write a game down.

`site/src/` has the page, which starts in `app`.

- `session` has the game that's being played, and its clock.
- `travel` follows the address and changes games, with the help of `questions` and `notices`.
- `keeping` saves games, and `bests` saves scores.
- `signpost`, `briefing`, `controls`, `ledger`, `verdict`, `atlas` and `help` are the views, and
  `map/` draws on the canvas.
- `words` has the sentences, `sound` plays the notes, and `double_press` drops a second click.

The tests are in the `.tests` files beside the code. Tests of the rules share `samples.tests` and
`playing.tests`. Tests of the page share `helpers.tests`, and they read the map's text through the
port `Lettering`, hear the sound through `Sounding`, and refuse a copy through `Copying`. The
scripts in `test/` drive an ordinary Chromium, since a page test's tab never keeps a page alive for
Back. The first lines of slow/every_river.stet say how to run it.

`straight`, the spec functions of `border`, `inspection.tests`, and the tests' own ways of playing
repeat the code that they check on purpose. Don't merge them with it.

The page uses Stet's look, icons, dialog, tooltips and shortcuts. It leaves out extra/data_table,
since the villages are a short list with nothing to sort, and extra/zoomable, since the whole river
has to stay in sight. Toasts would cover the button or the map, and a menu would hide the valleys'
stars.
