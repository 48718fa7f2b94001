# The Wandering Border

A one-button game on a canvas. Ambria and Rosmark have agreed that the river is their border,
wherever it goes. You keep the dam, and have fifty years, about two minutes, to move the river so
that every village is in the country that it wants.

**Hold the button, or Space, to flood.** Every unit of water wears the outer banks away, so bends
grow and necks narrow. The number on a neck is the size of flood that would cut it, and hand the
whole loop to the other country. A flood cuts any neck that it can pay for, including those that
you'd rather it didn't. **Or pick a number on the gauge,** and the gate shuts by itself at that
size. P pauses, which makes the advice exact. Z takes a flood back, F hurries, R starts again, M
mutes and ? explains.

There are five charted valleys, and 999 numbered rivers whose addresses you can share, such as
`/?valley=173`. A game ends with an atlas of its fifty maps. Games and best scores are kept in the
browser.

    stet run --watch    # serves it at http://127.0.0.1:8080
    stet prove          # proves the claims
    stet test --scripts # runs the tests, and needs Chromium and node
    stet release        # writes the site to site/dist

It's written in Stet, whose pages are experimental. It has only been tried in Chromium.

## Picking a flood's size

A picked flood is just the one that holding for those units from that tick would be, so a promise
holds for it too. Unless it's taken over, it releases no unit past the latest pick.

- **Click or tap a number on the gauge,** or Tab to it and press Enter. The keys 1 to 9 pick those
  sizes, and 0 picks 10. The flood begins at once, and starts the years if they're stopped. The gate
  shuts as the last unit leaves, and the years go on.
- **While it pours, a gold ring on the gauge shows the last unit that will leave.** Another number
  becomes the size of that same flood. If that many units have already gone, the gate shuts at once.
- **The flood button or Space takes it over,** and it then lasts until you let go. While you're
  holding, picking does nothing.
- **Pausing or Take back ends it,** and nothing of it is left over for later.
- **Nothing is picked** by a key that repeats or comes with Ctrl, Alt or Command, by a key in the
  atlas or a dialog, or by a finger that scrolls the page.

## The advice

The advice picks the smallest of the floods that do the most good. It, the marks on the gauge, and
"freed at" and "lost at" in the list of villages all come from one forecast of each size of flood.

- **While the years are stopped, it's a promise,** for each size that the dam can pay for. Begin
  that flood now and release nothing more, and just the villages that it names will have changed
  country when its last water has left the river, or when 1950 ends. That includes a village that a
  bend passes, and whatever the water on its way will do. It's found by playing a copy of the game
  in a worker, which takes about a third of a second on a desktop. No press waits for it.
- **On a pause, a flood helps if it leaves more villages at home than releasing nothing would,**
  even if everyone is home now. The advice names whom it saves or frees, and whom you'd still lose.
  It says to save up instead if a larger flood is estimated to do better, and to beat today's score.
  The marks count from today's score, so a flood that saves a village can be marked "±0".
- **A flood that's begun from that pause keeps its promises.** While it pours, held or picked, the
  advice, the marks and the list keep to them. If it goes so far that the advice is no longer true,
  that says what the units so far will do. If it ends at the advised size, the advice is that it's
  on its way, until its water has left the river, or you pause or flood again. The marks and the
  list are then estimates of a next flood.
- **Otherwise it's an estimate:** while the years run, for more than the dam holds, and until the
  promise comes. The sentence then says "Estimate" or "might", the list says "maybe", and the gauge
  has dashed cells and marks such as "+2?". If the worker can't be loaded, the estimate stays, and
  the page says so.
- **An estimate takes the banks to hold still,** as the numbers on the necks do, and for a new flood
  it leaves out any water that's ahead of it. Of 372 floods that it advised on 200 rivers, 19 missed
  a village that it named, and 5 stranded one that it didn't.
- **Neither counts on a cut after 1950, or on water that the thaws can't supply.** If that's why no
  flood helps, the advice is that it might be too late. So it is whenever no flood helps during
  1950.
- **"It might be too late" is always an estimate,** even on a pause. The page can't try every later
  flood, or any plan of several, so such a game can sometimes still be won.

## Going back, keeping and sharing

However a game is reached, it's the one that its floods draw when they're played straight through.

- **Take back, or Z,** returns to just before the latest flood began, even one that's being held.
  **Play on,** in the atlas, returns to the first tick of the open year, and keeps just the units
  that left the dam before that tick. Either way the years are stopped, the gate is shut, Fast is
  off, and what came later is forgotten. That takes about a fifth of a second, even from 1950. Each
  small map has the sizes of the floods begun that year.
- **The browser keeps one game for each valley,** at the tick where it was left. Only playing saves
  it, so of two tabs the one that was played last is kept. Starting again forgets it. Leaving asks
  only if the game couldn't be kept. One that can't be read is reported, and the valley starts
  afresh.
- **The browser's Back and Forward show what a reload there would,** before any press counts, and
  change no kept game. That's so even if the browser kept the page alive. Only a game that couldn't
  be kept is left showing, when they lead to the same valley within a page.
- **A double click or tap does one thing.** When a click or a tap opens a valley, starts again,
  plays on or answers a question, a second at that spot within half a second does nothing. Keys
  still act at once, and so do repeated presses of the flood button, the gauge and Take back.
- **Copy link** gives an address such as `/?valley=first_thaw&floods=0x6-200x9`, with each flood's
  first tick and the units that it released. It opens that game's atlas, and looking changes no game
  and no score. Play on or Try again makes it yours, and asks first if you have a game there.
- **A link that no player could have made is refused whole,** with the reason, and the valley opens
  as it would without the floods.
- **A game counts toward your best and your star** however often you went back, but not while it
  holds a unit that a link released. A best never falls.

## The rules

These are proved for every input, apart from what each one says is only tested. Two gaps apply to
all of them:

- The proofs are about the game behind the page. What a press does, what's drawn or said, and when a
  game or a score is saved or erased are only tested, unless a rule here says otherwise.
- They don't rule out a panic, since some indexes and sums are checked as the game runs.

A tick is a fortieth of a year, and a surge is one unit of water on its way down the river.

- **Water comes in whole units, and a flood never spends more than the dam held when it began.**
  Water leaves only through an open gate, and a held gate lets each unit through when it's due. The
  dam gains only its yearly thaw, and every unit is stored, released or spilled.
- **A pick that's left alone makes one flood of just that size,** the same as holding for those
  units from that tick. It's smaller only if the dam held less, or if 1950 ends first.
- **A picked flood releases no unit past the latest pick,** unless it's taken over. Another pick
  changes only where it stops. No pick outlives its flood, or changes one that's held. The unit
  where it's to stop is one that the dam has the water and the time to release.
- **A flood is exactly as high as the water that it has spent.** Its first surge has a height of 1,
  its second 2, and so on. Each keeps its height until it leaves the river.
- **A flood cuts the necks that it can pay for, and small floods don't add up to a large one.** A
  neck is cut just when its banks touch, or one surge there is as high as its price at that moment.
  Finding the necks is only tested.
- **A neck's price is the smallest flood that spans its gap,** and is the only text on its badge. A
  neck counts as helpful or harmful by just the villages that its cut would move.
- **A village's country depends only on the main channel,** during the game and on every map. It's
  Rosmark if a walk to the top of the map crosses the channel an odd number of times. Rounding can
  matter only within a millionth of the map's width of the river.
- **The countries never swap sides.** Land that's beyond the whole river on the left is Ambria's,
  and on the right Rosmark's, so long as the river runs the length of the valley. That it does is
  only tested.
- **Lakes aren't border, and they stay.** A cut takes the loop out of the channel and keeps it as a
  lake. The passing years never remove or alter a lake, and no lake affects anyone's country.
- **A cut moves all the land in its loop to the other country, and no other land.** Nothing else
  moves the border, apart from each tick's wear on the banks. How they wear is only tested.
- **Nothing in a game adds, removes or moves a village, or changes its wish.** Each change of
  country is recorded in the news.
- **There's one map for each year that has ended, and at most fifty.** Each records the river and
  the lakes as they were then, and the passing years never alter it. The score is that of the last
  map.
- **A promise names just the villages that change country in a copy of the game.** The copy releases
  that much water, and runs until all of it has left the river or 1950 ends. That a real flood does
  the same is only tested.
- **No estimate of a flood is labeled exact inside the game.** That the advice's words mark each one
  is only tested.
- **Of the floods that are promised on a pause, none leaves more villages at home than the advised
  one would,** or than releasing nothing would if none is advised, and no smaller one does as well.
  If the advice is to save up, that's by its estimate. A promised flood is advised only if it does
  better than releasing nothing. That the promises reach this choice, and that the sentence names
  the flood that's chosen, are only tested.
- **The advice knows the first tick at which the thaws would pay for a flood,** if they ever would.
  That it then counts only the cuts that come in time is only tested. It estimates those cuts from
  today's banks, which will have moved by then.
- **Every numbered river can be won,** by floods that are timed to the tick. It's made by playing
  random floods first and choosing the wishes to match, so some are far harder than others. That it
  has villages, and that some of them need help, is only tested.
- **However a game is reached, it's the one that its floods draw when played straight through,** in
  its water, river, lakes, news and maps. So no link, kept game or going back can overspend the dam.
- **Take back removes just the latest flood, and stops at the tick when it began. Play on keeps just
  the units that left the dam before the year's first tick.** Both leave the gate shut.
- **A link or a kept game that opens has exactly the floods that it names,** and a kept one is at
  its tick. Reading the floods is checked on every call, by writing them out again and comparing.
  That every game you can play does open, in the right valley, is only tested. So is each reason
  for a refusal.
- **All of a link's units are marked as a link's,** until you go back past them. A kept game opens
  with as many marked as were saved. That they keep a game from counting is only tested.
- **The code that opens a valley or a link saves nothing.** That a second click, Back or Forward
  saves nothing either is only tested.

These are only tested:

- Bends move toward their outer banks, and faster in a flood.
- The river never crosses itself or leaves the valley. That's tried after every tick of generated
  games. Each year and after each cut, the sides and the necks are also found by a second method.
- Each charted valley can be won.
- A numbered river has three to six villages, and isn't won by doing nothing. `stet test` tries ten,
  and slow/every_river.stet tries all 999. Its first lines say how to run it.
- On a pause, the advice, the marks and the list of villages say just what each flood does, if the
  dam can pay for it now. That's tried by playing every such size on generated rivers, often with
  water on its way.
- A promise is never shown for another tick or valley, apart from the flood that follows it, and
  pausing to look ahead changes no map.
- While a promised flood is followed, the advice never asks for more. That's tried in four valleys,
  and on made-up outcomes for every size.
- Where the banks hold still, a flood of any size does just what was estimated, and the advice says
  that it will do only when it will. That's tried on generated rivers, in ground that can't wear.
- The gauge, the list of villages, the atlas and its lakes, and the words and colors on the map.
- On a screen of at least 320 by 553 upright, or 568 by 320 sideways, the map, the advice, the gauge
  and the four buttons are in view together. The flood button stays put, Take back is well away from
  it, and the opening sentence is clear of the river. That's tried on 36 screens.
- Keeping games, with two tabs, a full storage and a damaged save, and when leaving asks.
- Back and Forward are compared with a reload, by the scripts in test/. They drive an ordinary
  Chromium, since a page test's tab never keeps a page alive.
- Picking by mouse, finger and key, at four frames a second and with Fast on, and where the ring is.
  Generated picks, presses and take-backs are compared with a keeper who holds with perfect timing.
- The controls, including gestures that are interrupted, and presses that come just after the end.
- Double clicks and taps, on each button that changes the screen, and while a slow valley opens.
- Which notes are played, when a flood is heard, and that old news is silent. No test listens to the
  sound itself.

## Where the brief was silent

- A "spring flood" is spring's stored meltwater, which can be released at any time of the year. The
  dam holds 12 units, and whatever doesn't fit is lost.
- One press is one flood, unless it changes or takes over a picked one. A thaw that arrives during a
  flood is kept for the next.
- Banks that touch fall in without a flood, and the river creeps a little even when it's calm.
- Villages never drown. One that the river passes simply changes sides.
- Every map of the atlas shows the lakes of its year as clear water, over any old courses. That
  includes those that the valley began with. During a game, a lake fades to marsh as it ages.
- On a phone the map stands upright, unless the screen is so short that it's larger lying flat.
- Only the map of 1950 counts toward the score.
- The years wait for the first press, and pause when the window is left.
- During a game, Space floods whatever has the focus, so other buttons are pressed with Enter.
- A click that can't be held, as from a screen reader, opens the gate until the next press. That
  counts as holding, so it takes a picked flood over, and picking does nothing until the gate shuts.
- Picking more than the dam holds releases what it holds, as holding would, and the ring is on that
  last unit. Late in 1950 it's likewise on the last that has time to leave, and the gate shuts
  there. With an empty dam, a pick only starts the years.
- A key or a finger that's still down after the dam has run dry is still holding.
- The flood button isn't shown or announced as pressed while a picked flood pours.
- At the end the verdict takes the focus, and its buttons and Play on wait a moment, so that a late
  press for a flood doesn't start another game.
- A second press is at the first one's spot if it's within 30 pixels, or on the same button. The
  half second begins once the page has dealt with the first, and lasts until the valley has appeared
  if that's longer. Closing the help by its button counts as answering a question.
- A link has to be spelled just as Copy link would spell it, so `00x6` and `valley=06` are refused,
  as are floods with no valley. A refused link stays in the address.
- The open valley's own button starts it again. While a link's game is showing, it opens your own
  game there instead, and R does what Try again does.
- Starting again doesn't ask about a finished game, and forgets it. Leaving does ask about a
  finished game that couldn't be kept.
- A kept game that can't be read stays in the browser until that valley is played.

## The code

- `site/src/rules/` has the rules, with no vars or views. Start with `border`, `dam` and `game`. The
  estimates are in `forecast`, the exact answers in `promise`, and how long those last in
  `following`. `logbook` stops a picked flood and goes back through a game, `link` and `bookmark`
  write one down, and `straight` says what they all have to agree with.
- `site/src/map/` draws on the canvas. Its text goes through the port `Lettering`, which tests read.
- `site/src/` has the state (`session`, `travel`, `keeping`), the views, the sentences (`words`) and
  the sound. Tests hear that through the port `Sounding`, and refuse a copy through `Copying`.

The page uses Stet's look, icons, dialog, tooltips and shortcuts. It leaves these parts out:

- extra/data_table, since the villages are a short list in river order, with nothing to sort.
- extra/zoomable, since the whole river has to stay in sight.
- Toasts, which would cover the button or the map. The news and the notices have their own places.
- Menus, since the five valleys fit in a row, where their stars can be seen.
