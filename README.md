# A Flash of Throat

This is a one-button game that's played in a browser. A hummingbird flies his display dives while the
sun crosses a garden. Your job is to flare his throat at the instant when it sends an admirer her
favorite color, and sends nothing to a rival. There are six gardens, with three stars to earn in each,
and seasons of seven more that the game makes up.

## Play a first day

You need Stet, and Node 22.15 or later. Run this in the project's folder:

    stet run

1. Open http://127.0.0.1:8080. The first garden, First Light, is playing its demonstration.
2. Press Start. A faint ghost shows where his fan of color would fall, and each admirer has a heart that
   rides her color in it.
3. Watch Poppy, the bird at the top left, who loves orange. After about seven and a half seconds, as his
   first dive is ending, the orange heart reaches her eye.
4. Hold Space then, for half a second. Her portrait says "Won" and "+200", and the score is 200.

If you miss, her heart comes around again in the next two dives. Win Fern and Goldie too before
sunset, and the day is yours.

## How to play

Hold Space, the big button or the garden itself to flare. Escape pauses and resumes. Time is counted
in ticks, and a tick is a 240th of a second.

- **Flaring** slows time to a quarter, and each tick of it costs a tick of energy. He begins with
  three seconds of energy, which is the most that he can hold, and he can't flare with none. In the
  six gardens, each new dive restores one second.
- **An admirer** is won by 72 ticks of her favorite hue, in any number of flashes. She gives nothing
  until then, and then gives what she's worth. Her worth starts at 200 points, and loses one for each
  two ticks of other hues, down to 100.
- **A rival** raises an alarm once for each flash in which he sees any color, and each alarm costs 100
  points. Black or leaves never change anyone's points.
- **A day** is won when every admirer is. It's lost at the third alarm, or at sunset.
- **Stars** come only with a won day. The win earns one, no alarms earns another, and so do at least
  170 points for each admirer. A garden's record keeps its best score and its most stars.
- **The lit dots** on an admirer's portrait are her good dives, which differ as the sun moves.

Choosing a garden, even the same one, abandons the day without asking.

## Seasons

A season is seven days in a row, on one store of energy. The Season button offers today's local date
as its number, and takes any whole number from 1 to 99999999.

- Each day has four dives, and waits for Start with no demonstration.
- Dives restore no energy. What's left carries over, and each night adds two seconds, up to full. If it
  runs out he's worn out, and the day is lost at once.
- Only a won day leads to the next. A lost day, or the seventh, ends the season. There's then a row for
  each day, and choosing one shows that day as it ended.
- Starting over or playing again goes back to day 1, with a new second try in hand.
- Choosing a garden, pressing Season or reloading abandons the season without asking, and saves nothing
  more. In one of the six gardens, pressing Season only pauses the day, until a season is begun.

### The second try

Until the season has used it, the results of a lost day offer "Try this day again". It's offered however
the day was lost, and is for that day whichever row is chosen. Taking it reopens the season.

- He stays the night, which adds energy as any night does, and has the same garden from dawn. The page
  says "Second try" throughout.
- Nothing that he has scored is taken back, so only the admirers who aren't yet won are left to win.
  Each of them starts afresh, at 0%, worth 200, with no marks.
- The rivals have calmed down, so it takes three new alarms to chase him off. Their portraits lose the
  last flash, but keep the marks and the cost of the old alarms.
- A day that's won this way counts as won, but earns just one star.
- The day has one row, marked "second try", with its final score and ending.

## What must always hold

1. Each watcher's color comes from the angles between the sun, the feathers and that perch, and leaves
   block the view.
2. The portraits and the score always agree. The score is exactly the points on the day's portraits. A
   season's total is exactly the points on all its days' portraits, including the day being played,
   and a lost one that's below zero.
3. Each admirer can be won only once. Her portrait, her marks and her points then stay as they are for
   the rest of the day, even on a second try.
4. Every garden of every season can be won with no alarm, on two seconds of energy.
5. A season's number always gives the same gardens, whatever the player does.
6. A season never gives more than one second try.
7. A season that doesn't use its second try plays and scores exactly as it would if there were none.

## The finer points

### Color and leaves

- The angles are measured at his throat, and turning all three directions together changes nothing.
- There's color exactly when the sun and the perch are in front of the feathers, and the perch is
  within 18° of the sun's reflection.
- The hue goes by the perch's angle from the feathers, less a third of the sun's. Under 7° is red, and
  each 11° after that is the next hue, up to violet.
- A watcher sees leaves exactly when some point of the line from his throat to that watcher's eye is
  inside a clump. For this, his throat is at the nearest whole point of the garden, which is 1000
  across. Leaves never shade him from the sun.

### Portraits

- During play, a portrait changes only while he flares, and takes what can be seen from its own perch.
- Its strip has every tick of the latest flash, in order. Its picture is the strip's last color, or
  black or leaves if there was none, so an admirer who's won is pictured seeing her hue.
- An admirer's portrait gives her worth until she's won. It gains a mark, a small cross, for each wrong
  hue that she sees, once each and in the order first seen. Marks outlast later flashes, and a day
  begins with none.
- A rival's portrait keeps a mark for each alarm.
- A dive's dot is lit exactly when the dive has at least 72 instants at which flaring would show her
  her hue and no rival any color. A tick belongs to the dive in which it begins. A dive with fewer
  stays dark, even when they're all that she still needs.

### The end of a day

If several endings fall on one tick, the last win comes first, then a third alarm, then being worn
out, and then sunset. No tick changes a day that has ended.

### A season's gardens

| Days | Admirers | Rivals | Clumps of leaves |
|-|-|-|-|
| 1 and 2 | 3 | 1 | 1 |
| 3 to 5 | 3 | 2 | 2 |
| 6 and 7 | 4 | 2 | 2, swaying |

- Every garden is fair. Each admirer has at least two lit dots, and an unbroken half second in which
  she sees her hue and no rival sees color. Some admirer's first dot is lit, and every rival can be
  alarmed.
- No two birds share a name, and no two admirers a hue. Every bird and name is wholly in the picture,
  and clear of the others, the leaves and his flight.
- A garden appears within a second.
- In a season's number, spaces around it and zeros before it are ignored. A sign, a comma or a point is
  refused.

### Saved records

- A new result never lowers a garden's record, raises it above what was earned, or changes another's.
  Seasons never change the six gardens' records.
- A season is saved on the tick that it ends, if it's the best for its number: most days won, and then
  most points. That includes a season with no days won. One that ends again after its second try is
  judged again, so a second try that goes worse leaves the first result standing.
- A saved record that makes no sense is ignored by itself, and is dropped at the next save. If the
  saved text can't be read at all, the records start afresh.
- A garden's record makes no sense if it's malformed, or has stars outside 1 to 3.
- A saved season makes no sense if it's malformed, isn't under a season's number, or has days outside 0
  to 7. Nor does one with more points than its days' admirers could give, or fewer than their rivals
  could take, allowing for one second try.

### Keys, touch and sound

- The day pauses when the window loses the focus or is hidden, and on Escape even if a tooltip is
  showing.
- A key that goes down before the results doesn't press their buttons.
- A touch acts only on what was under the finger when it went down. Lifting it never presses a button,
  or moves the focus to one, that has appeared or scrolled there since.
- A press on a label in the garden's sky is a press on the garden.
- Each win chimes and each alarm scolds, and a flash hums, unless the game is muted. Every win and alarm
  is also announced to a screen reader, once and in order.

### The picture, and small windows

- The canvas is never a frame behind the rules, and each hue is the color that its name says. If the
  browser's graphics restart, the portraits and the garden come back by themselves.
- A name goes below its perch, or in front of the bird if it would hide a clump of leaves there.
- The four phone windows are 360 by 640, 375 by 667, 667 by 375 and 844 by 390. When a day starts or
  resumes in one, the garden is at least 340 pixels wide. It's in view together with its controls,
  Pause, the score and every portrait, and with a season's day, its total and any "Second try". At a
  season's end, both buttons, each row and its portraits can be reached by touch and by keyboard.
- In those windows, names are in type of at least 10 pixels, each on a plate that's clear of the flowers
  and the other names, and aiming hearts are at least 10 pixels across. Both shrink again once the
  garden is under 288 pixels wide.
- In windows as small as 320 by 568 and 568 by 320, the garden and its controls are still in view, but
  some portraits may be below the window.
- A browser's bars can leave just 375 by 553, 360 by 560, 320 by 568 or 667 by 331. When a day starts or
  resumes there, Pause, the garden, the big button and the score are wholly in view, and Pause is clear
  of the garden. At 375 by 553, so are both rivals' counts of alarms on days 3 and 7 of season 7. On a
  short upright phone, the row of gardens is at the very top, and scrolls away during a day.

## What's proved, and what's only tested

These two commands check it all, and take about ten minutes:

    stet prove --thorough
    stet test --thorough --scripts

The proofs cover the rules, and not the page. Passing the clock and the button on to the day is only
tested, and so is all that's drawn, heard or saved. The proofs also don't rule out a panic, which is
the game stopping with an error.

### Proved

- **Color and leaves.** What a watcher sees is proved to follow the rules under that heading. Where the
  sun, the bird and the swaying leaves are at each instant is only tested, and so is rounding each
  direction to a tenth of a degree.
- **Portraits and points.** The rules for an admirer, a rival, a strip, a picture and the marks are
  proved. It's also proved that the score and the total agree with the portraits, and that an admirer
  is won only once.
- **Dots.** Which dives are good is proved. The proof doesn't say that one day's play can catch every
  instant that it counts.
- **A day.** What flaring costs, how it slows time and what a dive restores are proved. So are when and
  how a day ends, and the stars that it earns.
- **A season.** It's proved how its energy carries over, which day leads to the next, and when it's
  over. It's also proved that a won day never changes, and that only a season that's over has a result,
  which is its days won and its total.
- **The second try.** It's proved when it's on offer, that asking at any other time changes nothing, and
  that there's never more than one. So is what it keeps and what it starts afresh, and that it isn't
  over before it has begun. No day is a second try unless one is taken, and any other day is proved to
  count every alarm and to have three stars to earn.
- **The same gardens.** It's proved that a day's garden depends only on the season's number and on which
  day it is. Tests pin twelve seasons' gardens, since any change to how they're made would change every
  season.
- **Records.** It's proved that a new result replaces only its own garden's or season's record, and only
  with something better.
- **Sounds.** It's proved that the points announced add up to each change in the score, that each gain
  asks for one chime, and that each loss asks for one scolding. That every win and alarm gets an
  announcement of its own is only tested.

### Checked on every call

Each time the game makes up a garden, it checks that it's fair, and plays it with perfect timing to see
that it can be won with no alarm on two seconds. It's proved that no garden is offered unless it passed
both checks, and that he never begins a day or a second try with less energy than that. It's only tested
that the two checks are right, that a garden is always found and found quickly, and that a second try
can be won on two seconds too.

### Only tested

Every other rule is only tested.

- **Tests of the rules** play the gardens. Perfect timing earns three stars in each of the six, holding
  the button all day earns none, and each dot is checked by playing its dive. The 84 gardens of twelve
  seasons, and others at random, follow the table, are fair, and are won on at most 288 ticks of energy.
- **Page tests** play whole days, seasons and second tries with keys, the mouse and fingers, in windows
  of many sizes. They read back the figures, the portraits, the rows and what's saved, and compare the
  canvas with the rules at a few instants.
- **Scripts** play the built page in Chromium, for its real frames, sounds, lettering and speed, and for
  restarts of its graphics.

Stet's pages are experimental, and this one has only been tried in Chromium, with touch emulated and a
GPU that draws in software. No real phone or screen reader has been tried. Nothing checks what the
scenery looks like, or the pitch of the notes.

## Known limits

- **High contrast hides some things.** With forced colors, as in Windows' contrast themes, the dots, the
  marks, the strips' colors and the bars for energy and daylight can't be seen. The words and the
  pictures stay.
- **Large type squeezes the big button.** With the browser's font at 24 pixels, its words are cut off at
  360 by 640.
- **The last burst can stay up.** If the tab is hidden just after a season's last win, its points and
  hearts don't fade, and are drawn in the other days' gardens when their rows are chosen.
- **A double click on "Try this day again" starts the second try** if its second click lands on the
  garden, as it does at 1280 by 720.
- **An impossible saved score for a garden is kept.** With 999999 put in by hand, the results give that
  as the best win, and no win can beat it.
- **A season's rows are missing if their code can't be fetched.** The results don't say why, but their
  buttons are still there.

## The code

The page is in site/src, and its styles are in site/style.css. `stet run --watch` serves it and follows
each edit.

| Part | Files |
|-|-|
| The rules | angles, optics, spectrum, plane, leaves, flight, scene, garden, portrait, day, news, records |
| The gardens, and the coach who plays the demonstration | gardens, coach |
| Seasons, and making up their gardens | season, season_records, gardener, fairness, layout |
| What's being played, and its phases | game, play |
| The button, the clock, saving and sound | input, clock, bests, sound |
| The views | app, top_bar, garden_view, controls, gallery, notices, results, day_rows, help, season_chooser, season_best, stars |
| The canvas painting | hues, paint/ |

A file's tests are beside it, and those that span several files are in announcements.tests,
second_try.tests, touch.tests and windows.tests. They share helpers.tests and players.tests. The scripts
are test/real_*.py, and they share driver.py and lettering.py.

Spec functions and the tests' own models look like copies of the code that they check. Keep them apart
from it, so that one slip can't change both.

The page uses Stet's look, icons, dialog, tooltips and data_table. It leaves out these parts:

- **shortcuts** reports a key's press, and flaring needs its release too.
- **tabs** selects as the arrow keys move, so a stray key would abandon a day.
- **toasts** appear in a corner, and a win has to show at the perch that the player is watching.
