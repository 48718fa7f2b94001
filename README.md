# The Wandering Border

A one-button game on a canvas. Ambria and Rosmark have agreed that the river is their border,
wherever it goes. You keep the dam, and have fifty years, about two minutes, to move the river so
that every village is in the country that it wants.

**Hold the button, or Space, to flood.** Every unit of water wears the outer banks away, so bends
grow and necks narrow. The number on a neck is the size of flood that would cut it, and hand the
whole loop to the other country. A flood cuts any neck that it can pay for, including those that
you'd rather it didn't. P pauses, F hurries, R starts again, M mutes and ? explains.

There are five charted valleys, and 999 numbered rivers whose addresses you can share, such as
`/?valley=173`. A game ends with an atlas of its fifty maps. Best scores are kept in the browser.

    stet run --watch    # serves it at http://127.0.0.1:8080
    stet prove          # proves the claims
    stet test           # runs the tests, and needs Chromium
    stet release        # writes the site to site/dist

It's written in Stet, whose pages are experimental. It has only been tried in Chromium.

## Questions for the owner

- **Should the advice allow for the banks moving?** It and the numbers on the necks assume that they
  hold still, but a flood wears them as it goes. In 10,000 floods that did just as the advice said,
  4% didn't bring the village home, and in 2% a cut stranded a village that it hadn't named. The
  help says to leave a margin, but a larger flood can miss too. Exact advice would mean playing the
  game ahead for each size of flood, which is too slow to do on every tick. Or the rule could
  change, so that a neck keeps its price while a flood passes.
- **Should the atlas show the lakes at first?** It opens with Old courses on, which draws the river's
  old beds in place of the lakes. The small maps show neither.
- **Should a game outlast a reload?** Only best scores are kept. The page asks before it gives up a
  game that's under way, but not before it gives up a finished game's atlas.

## The rules

These are proved, for every input:

- **Water comes in whole units, and a flood never spends more than the dam held when it began.**
  Water leaves only through an open gate, and a held gate lets each unit through when it's due. The
  dam gains only its yearly thaw, and every unit is stored, released or spilled.
- **A flood is exactly as high as the water that it has spent.** Its nth unit makes one surge of
  height n, which keeps that height until it leaves the river.
- **A flood cuts the necks that it can pay for, and small floods don't add up to a large one.** No
  neck is left where the water is as high as its price. No loop is cut off unless its banks touch,
  or one surge at its neck is that high by itself. Prices are those of the tick when the water
  passes. Finding the necks is only tested.
- **A neck's price is the smallest flood that spans its gap,** and is the only text on its badge. A
  neck counts as helpful or harmful by just the villages that its cut would move. That the page
  draws each badge, in the right place and color, is only tested.
- **A village's country depends only on the main channel,** during the game and on every map. It's
  decided by whether a walk to the top of the map crosses the channel an odd number of times.
  Whether one stretch crosses the walk is proved on and near the map, for any place that isn't
  within a millionth of the map's width of that stretch. Land that's beyond the whole river on the
  left is always Ambria's, and on the right Rosmark's, so long as the river runs the length of the
  valley. That it does is only tested.
- **Lakes aren't border, and they stay.** A cut takes the loop out of the channel and keeps it as a
  lake. Nothing removes or alters a lake, and no lake affects anyone's country.
- **A cut moves all the land in its loop to the other country, and no other land.** Nothing else
  moves the border, apart from each tick's wear on the banks.
- **Nothing in a game adds, removes or moves a village, or changes its wish.** Each change of
  country is recorded in the news.
- **There's one map for each year that has ended, and at most fifty.** Each records the river and the
  lakes as they were then, and the passing years never alter it. The score is that of the last map.
- **Every numbered river can be won,** by floods that are timed to the tick. It's made by playing
  random floods first and choosing the wishes to match, so some are far harder than others. That it
  has villages, and that some of them need help, is only tested.

The proofs cover the calls that return, so they don't rule out a panic: some indexes and sums are
checked at run time. Apart from the text on a badge, they say nothing about what's drawn, or about
the controls that work the gate.

These are only tested:

- Bends move toward their outer banks, and faster in a flood.
- The river never crosses itself or leaves the valley. That's tried after every tick of generated
  games. Each year and after each cut, the sides and the necks are also found by a second method.
- Each charted valley can be won.
- A numbered river has three to six villages, and isn't won by doing nothing. `stet test` tries ten,
  and slow/every_river.stet tries all 999. Its first lines say how to run it.
- Where the banks hold still, a flood of any size does just what was forecast, and the advice says
  that it will do only when it will. That's tried on generated rivers, in ground that can't wear.
- The gauge, the list of villages, the atlas, and the words and colors on the map.
- The controls, including gestures that are interrupted, and presses that come just after the end.
- Which notes are played, and when a flood is heard. No test listens to the sound itself.

## Where the brief was silent

- A "spring flood" is spring's stored meltwater, which can be released at any time of the year. The
  dam holds 12 units, and whatever doesn't fit is lost.
- One press is one flood. A thaw that arrives during it is kept for the next press.
- Banks that touch fall in without a flood, and the river creeps a little even when it's calm.
- Villages never drown. One that the river passes simply changes sides.
- Only the map of 1950 counts toward the score.
- The years wait for the first press, and pause when the window is left.
- A reload starts the valley again. During a game the browser asks first, as it does for Back.
- During a game, Space floods whatever has the focus, so other buttons are pressed with Enter.
- A click that can't be held, as from a screen reader, opens the gate until the next press.
- At the end the verdict takes the focus, and its buttons wait a moment, so that a late press for a
  flood doesn't start another game.

## The code

- `site/src/rules/` has the rules, with no vars or views. Start with `border`, `dam` and `game`.
- `site/src/map/` draws on the canvas. Its text goes through the port `Lettering`, which tests read.
- `site/src/` has the state (`session`, `travel`), the views, the sentences (`words`) and the sound,
  which tests hear through the port `Sounding`.

The page uses Stet's look, icons, dialog, tooltips and shortcuts. It leaves these parts out:

- extra/data_table, since the villages are a short list in river order, with nothing to sort.
- extra/zoomable, since the whole river has to stay in sight. On a phone the map turns upright.
- Toasts, which would cover the button or the map. The news has a place of its own.
- Menus, since the five valleys fit in a row, where their stars can be seen.
