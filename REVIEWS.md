# Reviews

Each review describes the game as it was then. Pause now stays in view, and every bug has been mended
but the last burst that stays up, which is among README.md's known limits.

## 8 January 2027, at 87edeb4

Two bugs were found, both on the built page in Chromium. Touch was emulated, and no real phone was
tried. A tick is a 240th of a second.

### 1. Lifting a finger that was down before the results presses their buttons, and can lose a season

**Input.** On a touch screen of 844 by 390, win days 1 to 5 of season 7 (`CAREFUL` in
test/real_season.py does it). On day 6, hold a finger on the left part of the big button, at (168, 340),
until he's worn out. Lift it once the results appear.

**Right answer.** The results stay, with 5 days won and "Try this day again" on offer. The finger went
down to flare, before there was any button to choose. The ticket's case 8 asks this of Space, and both
Space and the mouse behave so.

**What it did.** Lifting the finger pressed "Play again". The page went to "Day 1 of 7, Total 0", and
the five won days and the unused second try were gone. Only the saved best was left.

- A tap of a quarter of a second does it too, if it goes down just before the results appear. That
  was seen after a sunset, on the same day and at the same spot.
- For a quick case, start day 1 of season 7 and hold for five seconds. At 667 by 375, (130, 262) on
  the big button presses "Play again", and (250, 262) takes the second try. At 360 by 640, (82, 291)
  on the garden presses "Play again".
- In First Light at 667 by 375, a late tap at (193, 294) skips the results and starts a new day.

### 2. A dot can be dark for a dive that's enough to win her

**Input.** Start day 1 of season 3. Rest for 3,160 ticks, and hold for 120.

**Right answer.** Jade's second dot is lit. That one flash, all in dive 2, takes her from 0% to won
for 187 points with no alarm. README.md says that the lit dots mark the dives that are enough by
themselves to win her with no alarm.

**What it did.** Her second dot is dark, and her dots read "Good dives: 3, 4".

So it is on day 1 of season 50, where resting for 4,844 and holding for 120 wins Goldie in dive 3, and
her dots read "Good dives: 1, 4". This is a small bug. In 400 seasons, 57 dark dots had 72 to 77 ticks
of her color that no rival could see, and two of those were played. The six gardens have none. Whoever
mends it should check that every season's gardens stay as they are.

### For the owner to decide

- **One press abandons a season.** Season or any garden's button does it without asking, even if the
  chooser is then canceled, and the days won so far aren't saved. That's as the ticket asked. At 667 by
  375, though, Pause is directly above garden 6's button.
- **A double click on "Try this day again" starts the second try** at 1280 by 720, since the second
  click lands on the garden.
- **A garden's saved score is never doubted.** With 999999 put in by hand, First Light says "Your best
  win here is 999999", which no win can beat. A season's record like that is ignored.
- **If the code for a season's rows can't be fetched,** the results have no rows and don't say why.
  Both buttons are still there.

### What else was tried, and held

- 245 days of seasons on the page, with 2,090 flashes, most at random, and 75 second tries. Charm,
  worth, marks, alarms, score, total, energy, endings and rows agreed with a separate reckoning from
  the portraits' strips, and no won admirer's portrait changed.
- 39,410 gardens were made outside the browser, and none took over 0.2 seconds. The slowest appeared on
  the page in 0.3. In 2,800 of them, each admirer could be won alone with no alarm on two seconds, as a
  second try may need. Seasons 1254, 1747 and 20270108 were won on the page.
- Space and Escape in both dialogs, Space with nothing in focus, a key or the mouse held into the
  results, two mouse buttons at once, and a dozen odd season numbers.
- Saved text that was garbage, cut short or partly wrong, storage that was full or refused, and two
  tabs that each saved a season.

## 8 January 2027, at fba50d8

This second review looked where the first didn't. It found three small bugs, and none of them changes
a score or loses anything. All were seen on the built page in Chromium, with touch emulated. The code
hasn't changed since the first review, so its two bugs are still open, and its first is the worst of
the five.

### 1. A tap on the garden can choose another garden, in place of starting the day

**Input.** On a touch screen of 360 by 640, choose Figure of Eight. During the demonstration, swipe up
as far as the page goes, to see all the portraits. Tap the garden's sky at (120, 60).

**Right answer.** The day starts in Figure of Eight. The garden is what's under the finger, and a tap
lower down, or a mouse click on that spot, does start it.

**What it did.** The page went to the demonstration of Behind the Hedge. A tap at (320, 60) started the
day, paused it and opened the season chooser.

It was also seen at 375 by 667 and 390 by 664, and in First Light, The Long Day and West Wind. It didn't
happen with the phone sideways, or at a season's dawn in any of eight windows. Whoever mends the first
review's bug 1 should try this too, though there are no results on the page here.

### 2. The last win's "+200" can stay up for good, and shows on every other day of the season

**Input.** At 1280 by 720, win all seven days of season 7 (`CLUMSY` in test/real_season.py does it).
Just after the last win, go to another tab for three seconds. Come back, and choose the row of day 2.

**Right answer.** Day 2 as it ended, as README.md says, with no burst from another day. That's what's
shown if the tab stays in view.

**What it did.** Day 7's "+200" and its violet hearts hung still in day 2's garden, where nobody loves
violet and no bird is at that spot. They never faded, and "+200" was in day 1's and day 7's gardens too.

### 3. After the browser's graphics restart, the scenery and the portraits' pictures are gone

**Input.** In Chromium with GPU drawing, start day 1 of season 7. Rest for 80 ticks and hold for 72,
which wins Tansy, and pause. Restart the GPU process, as a driver's reset would, and resume. This used
SwiftShader, and DevTools' `Browser.crashGpuProcess`.

**Right answer.** The same garden and portraits as before, since the browser gives the canvases back.
SPEC.md asks for portraits that show what every watcher saw.

**What it did.** The sky, the birds and the leaves came back, but the hills, the flowers and the dotted
path of his flight didn't. Each portrait's picture was blank until that bird saw something new. On the
second try, the scenery was still missing and Tansy's picture was still blank. The day could be played.

### For the owner to decide

- **High contrast hides the dots, the marks and the strips.** With forced colors emulated, as in
  Windows' contrast themes, lit and dark dots are both invisible. So are the marks, the strips' colors
  and the bars for energy and daylight. The words and the pictures stay.
- **In the smallest windows, it's the rivals' portraits that are cut off.** On day 7 at 320 by 568,
  only their top 19 pixels of 72 are in view, and nothing else keeps count of the alarms. README.md
  allows this.
- **Pause can be above the window during a day.** It was on day 7 at 375 by 553, which is about what a
  375 by 667 phone has left under a browser's bars. A phone has no Escape.
- **Large type squeezes the big button.** With the browser's font at 24 pixels, at 360 by 640, it's 63
  pixels wide and its words are cut off.

### What else was tried, and held

- 173 days in the six gardens, with 1,210 flashes, beside a separate model of the flight, the sun, the
  angles and the leaves. Every strip agreed to the tick, and so did marks, points, energy, endings,
  stars and saved records.
- 5,400 random steps of keys, mouse, touch and lost focus, in five windows. There was no error, he never
  flared with nothing held, no day ran behind a dialog, and the score was always the portraits' sum.
- 39 windows from 280 by 653 to 3840 by 2160, in a demonstration, in play and at a season's end. No
  button was covered or out of reach, and no portrait's words were clipped by its edge.
- Today's number in six languages and time zones, the chooser by keyboard from five states of the game,
  a tap outside How to play, turning the phone, and leaving the page and coming back with Space held.
- Saved numbers too large to hold, text nested 100,000 deep, 20,000 saved seasons, and the notice of
  full storage in the four phone windows.
- An hour of demonstration on a fast clock, and then 45 seasons with second tries. The script's memory
  stayed at about 5 MB or less.
