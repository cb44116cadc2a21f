# Reviews

## 8 January 2027, at 87edeb4

Two bugs were found, both on the built page in Chromium. Touch was emulated, and no real phone was
tried. A tick is a 240th of a second.

### 1. Lifting a finger that was down before the results presses their buttons, and can lose a season

**Input.** On a touch screen of 844 by 390, win days 1 to 5 of season 7 (`CAREFUL` in
test/real_season.py does it). On day 6, hold a finger on the left part of the big button, at (168, 340),
until he's worn out. Lift it once the results appear.

**Right answer.** The results stay, with 5 days won and "Try this day again" on offer. The finger went
down to flare, before there was any button to choose. The ticket's case 8 asks this of Space, and both
Space and the mouse behave so.

**What it did.** Lifting the finger pressed "Play again". The page went to "Day 1 of 7, Total 0", and
the five won days and the unused second try were gone. Only the saved best was left.

- A tap of a quarter of a second does it too, if it goes down just before the results appear. That
  was seen after a sunset, on the same day and at the same spot.
- For a quick case, start day 1 of season 7 and hold for five seconds. At 667 by 375, (130, 262) on
  the big button presses "Play again", and (250, 262) takes the second try. At 360 by 640, (82, 291)
  on the garden presses "Play again".
- In First Light at 667 by 375, a late tap at (193, 294) skips the results and starts a new day.

### 2. A dot can be dark for a dive that's enough to win her

**Input.** Start day 1 of season 3. Rest for 3,160 ticks, and hold for 120.

**Right answer.** Jade's second dot is lit. That one flash, all in dive 2, takes her from 0% to won
for 187 points with no alarm. README.md says that the lit dots mark the dives that are enough by
themselves to win her with no alarm.

**What it did.** Her second dot is dark, and her dots read "Good dives: 3, 4".

So it is on day 1 of season 50, where resting for 4,844 and holding for 120 wins Goldie in dive 3, and
her dots read "Good dives: 1, 4". This is a small bug. In 400 seasons, 57 dark dots had 72 to 77 ticks
of her color that no rival could see, and two of those were played. The six gardens have none. Whoever
mends it should check that every season's gardens stay as they are.

### For the owner to decide

- **One press abandons a season.** Season or any garden's button does it without asking, even if the
  chooser is then canceled, and the days won so far aren't saved. That's as the ticket asked. At 667 by
  375, though, Pause is directly above garden 6's button.
- **A double click on "Try this day again" starts the second try** at 1280 by 720, since the second
  click lands on the garden.
- **A garden's saved score is never doubted.** With 999999 put in by hand, First Light says "Your best
  win here is 999999", which no win can beat. A season's record like that is ignored.
- **If the code for a season's rows can't be fetched,** the results have no rows and don't say why.
  Both buttons are still there.

### What else was tried, and held

- 245 days of seasons on the page, with 2,090 flashes, most at random, and 75 second tries. Charm,
  worth, marks, alarms, score, total, energy, endings and rows agreed with a separate reckoning from
  the portraits' strips, and no won admirer's portrait changed.
- 39,410 gardens were made outside the browser, and none took over 0.2 seconds. The slowest appeared on
  the page in 0.3. In 2,800 of them, each admirer could be won alone with no alarm on two seconds, as a
  second try may need. Seasons 1254, 1747 and 20270108 were won on the page.
- Space and Escape in both dialogs, Space with nothing in focus, a key or the mouse held into the
  results, two mouse buttons at once, and a dozen odd season numbers.
- Saved text that was garbage, cut short or partly wrong, storage that was full or refused, and two
  tabs that each saved a season.
