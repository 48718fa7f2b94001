# Reviews

## 2027-01-09, at 5ab7cfa

Three bugs, each seen on the built site in Chromium.

### 1. The advice says "It's too late" of a game that one flood would win

- **Input.** Open `/?valley=creeping_bend&floods=0x5-400x10-720x3-1040x5-1320x6-1600x7-1840x8`,
  play on from 1948, and wait for the exact answer.
- **Right answer.** Not that it's too late, or at least not as a certainty. Let the years run to
  the first tick of 1949, and the page itself promises "Hold for 10 units to bring Heronby home."
  Picking 10 there ends with "Every wish granted". README.md says that whatever concerns more than
  the dam holds is an estimate, and is marked as one.
- **What it did.** With the years stopped and 4 of 5 at home, it says "It's too late. No flood can
  help before 1950 ends.", with no "Estimate" or "might". A player who believes it gives up a win.
- **Again, with nine years left.** Open
  `/?valley=drought&floods=0x11-120x4-160x1-280x3-320x1-640x7-880x7-1000x3-1040x1-1240x5-1320x1-1360x1-1400x2-1480x2-1600x3`
  and play on from 1942. It says the same, but picking 7 as 1948 begins grants every wish.
- In 400 random games, the sentence came up at 294 pauses on a year's first tick. At 7 of them, in
  4 games, a single later flood helped. Plans of several floods weren't searched.

### 2. A double click on a valley's button erases its finished game

- **Input.** In First Thaw press 6, finish, and click Next valley. Then double-click the "1" in the
  header to go back, with the second click about 0.2 seconds after the first is let go.
- **Right answer.** First Thaw opens at its atlas, as it does for one click. The player asked only
  to go there, and the browser is meant to keep that game.
- **What it did.** First Thaw is at 1901 and the kept game is gone, with no question. A reload
  doesn't bring it back, so its maps and its link are lost. The best score stays.
- A double tap at 390x844 does the same. So does a double click on "1" while looking at a friend's
  link to First Thaw, which erases your own game. A gap of 0.12 or 0.25 seconds lost the game, and
  0.05 didn't. An unfinished game asks first. README.md does say that the open valley's button
  starts it again, but here the player hasn't yet seen that it's open.

### 3. On a phone, a double tap on Play on also floods, or takes a flood back

- **Input.** At 390x844 or 320x553 with a touch screen, have First Thaw finished as your own game,
  with the floods `64x6-160x1-176x5-247x4-299x5-381x12`. Turn to 1911, and double-tap "Play on from
  1911", 0.12 seconds apart.
- **Right answer.** It's 1911 and stopped, with 10 units and the floods ending `381x5`, as README.md
  says and as a double click gives on a desktop.
- **What it did.** Near the button's left end, it also released a unit (`400x1`) and started the
  years. Near its right end, it went on back to 1910, and the flood `381x5` was gone from the kept
  game. The first can be taken back, and the second has to be played again.

### For the owner to decide

These follow from what README.md says, but could hurt a player.

- **R erases a finished game at one press,** with no question and no way back.
- **Try again in an old tab erases a newer game.** Leave a finished game open in one tab, play on
  from 1905 in another, and press Try again in the first. The unfinished game goes with no question.
- **The estimate can contradict a promise that's being kept.** On River No. 6, pick the promised 4.
  The advice turns to "Estimate: Hold for 5 units to bring Mallow and Yarrow home", and then to
  "Save up 5" while the 4 are on their way. The fifth unit costs Mallow.

### Tried, with nothing found

- Picking with real mouse, key and touch events: the number pad, digits that need Shift, Ctrl, a
  wide finger on the smallest gauge and just off the flood button, and a processor slowed 20 times.
- The 11 opening promises on rivers 300 to 329, each picked and compared with what happened.
- 900 random games through the rules, with up to 12 floods on one tick, picks, take-overs and going
  back. None panicked, no flood made the river cross itself or leave the valley, and each reopened
  from its kept form to the same river. 60 were opened as links in Chromium, and gave the same score
  and number of loops.
- Links with huge numbers, odd bytes, a repeated parameter and 5,001 floods. Storage that's blocked,
  a save that's cut short, a reload after a paused pick, Back under a question, R while Space is
  held, and Enter held on Take back.

No real phone, screen reader or other browser was tried.

## 2027-01-09, a second look, at 1e78aff

Two more bugs, each seen on the released site in Chromium. The code hasn't changed since the review
above, and its bugs weren't tried again.

### 4. The exact advice leaves out a flood that would make up for a loss, even one that wins

- **Input.** Open
  `/?valley=156&floods=0x8-237x8-326x9-521x4-623x10-812x6-1027x2-1119x2-1202x10-1304x6-1458x10-1586x1-1721x5`,
  play on from 1945, and wait for the exact answer.
- **Right answer.** Hold for 6. README.md says that the advice picks the smallest of the floods that
  do the most good. Picking 6 there ends with 5 of 6 wishes, and releasing nothing ends with 4. The
  list of villages beside it says that Dabchick is "freed at 6".
- **What it did.** It says "No cut would help yet. Small floods grow the bends and narrow the necks.
  The flood on its way will strand Yarrow.", over "Exact for a flood of up to 10 units, begun now."
- **Again, where it costs the win.** Set `game/118` in the browser's local storage to
  `{"floods":"0x8-215x9-372x1-567x8-805x4-968x11-1041x4-1061x1-1066x2-1194x4-1406x6-1537x1","tick":1545,"borrowed":0}`,
  which is that game paused in 1939, and open `/?valley=118`. It says "Everyone is home. The flood
  on its way will strand Bittern.", and advises no flood. Releasing nothing ends with 5 of 6. Picking
  10 saves Bittern, and ends with "Every wish granted".
- In 500 games that mixed advised and random floods, 180 of 7,675 pauses had water on its way that
  would lower the score. At 13 of those, a flood that the dam could pay for would have made up for
  it, and no flood was advised. Six were in The Tangle. The gauge marks that flood "±0".

### 5. In a single tab, Back shows an out-of-date game, and one press then erases the kept one

- **Input.** Open `/`. In the same tab go to `/?valley=173` by its address, as with a friend's link.
  Click "1" in the header, press 6, and finish. Press the browser's Back twice, and then P.
- **Right answer.** Back shows First Thaw's finished game, as a reload there would. README.md says
  that the browser keeps each valley's game at the tick where it was left, and the player has
  neither started again nor opened a second tab.
- **What it did.** Back showed First Thaw at 1901, as if it had never been played. P then replaced
  the finished game with one that has no floods, with no question. A reload doesn't bring it back.
  The best score stays.
- **Again, with an unfinished game.** Play First Thaw to 1903, and pause. In the same tab open
  `/?valley=first_thaw&floods=64x6-160x1-176x5-247x4-299x5-381x12`, play on from 1920, choose Replace
  it, and play to 1940. One Back shows the replaced game of 1903, and P saves it over that of 1940.
- It needs the browser to keep the earlier page alive for Back, which Chromium did by default.

### For the owner to decide

- **On a small phone, badges and names cover each other.** At 568x320, Close Neighbors opens with the
  names of Islip and Quill partly hidden, and a red 12 over Islip's houses.
- **A second finger can't press Pause while the first holds the flood button,** so the water runs on.
  Lifting the first finger still ends the flood.

### Tried, with nothing found

- 830 random screen sizes that README.md allows, with and without touch. On First Thaw's opening
  screen the map and the controls were in view, and no button was covered.
- 1,600 random clicks, taps, keys, resizes and Backs. Nothing threw an error, and each of 32 reloads
  showed the same game as before it.
- slow/every_river.stet, which found all 999 rivers sound.
- A link of 155 floods to River No. 999, which opened in 4 seconds, and then Z 100 times in a row.
- Best scores from two tabs, and from a page that Back restored. None fell or was lost.
- Space as a game ends, in a finished valley that has just opened, and after Take back is disabled.
  Keys in the help, and Enter held on Start again.
- Dragging from Take back, turning the phone during a flood, going offline, and Save picture on a
  phone.

No real phone, screen reader or other browser was tried.
