# A Flash of Throat

A one-button game on a canvas. A hummingbird flies his display dives while the sun crosses a garden.
Flare his throat at the instant when it sends an admirer her favorite color, and sends nothing to a
rival. There are six gardens, with three stars to earn in each, and seasons of seven more that the
game makes up.

It's written in Stet, whose pages are experimental, and has only been tried in Chromium.

    stet run --watch
    stet prove --thorough
    stet test --thorough --scripts

## How to play

Hold Space, the big button or the garden itself to flare. Escape pauses.

- A faint ghost shows where the fan would fall, and each admirer's heart rides her color in it.
  Flare as the heart crosses her eye. It takes 0.3 seconds of her color, in any flashes, to win her.
- Until she's won, her portrait says what she's worth: what she'll give if she sees no more wrong
  colors. That starts at 200, and wrong colors wear it down as far as 100. Her points stay 0 until
  she's won.
- Her portrait keeps a mark, a small cross, for each wrong hue that she has seen, in the order first
  seen. Marks outlast later flashes and her win, she gains none once she's won, and a new day clears
  them.
- Each flash in which a rival sees any color costs 100 points, and the third alarm ends the day. If
  the last admirer is won at that same instant, the day counts as won.
- Flaring slows time to a quarter. He has three seconds of energy. In the six gardens, each new dive
  restores one.
- The sun shifts the colors, so the lit dots on a portrait mark her good dives. Count every instant of
  a dive at which flaring would show her her hue and show no rival any color. Her dot is lit exactly
  when those add up to the 72 ticks that win her. A tick belongs to the dive in which it begins. A dive
  with fewer stays dark, even when they're all she still needs.
- Choosing a garden, even the same one, abandons the day without asking.
- A touch acts only on what was under the finger when it went down. Lifting it never presses a button
  that has appeared there since, or scrolled there. A press on a label in the garden's sky is a press
  on the garden.

A portrait shows the last color of the latest flash, or black or leaves if there was none, and its
strip shows all of that flash. An admirer who's won keeps the flash that won her, whatever she sees
later, and a rival keeps a mark for each alarm. Leaves block only the view, and never shade him from
the sun. Each portrait shows what its bird saw whenever the browser can draw, so if its graphics
restart, the portraits and the garden come back by themselves.

## Seasons

A season is seven days in a row, on one store of energy. The Season button offers today's local date
as its number, and takes any whole number from 1 to 99999999. Spaces around it and zeros before it
are ignored, and a sign, a comma or a point is refused. The number alone decides the gardens, which
have four dives each.

| Days | Admirers | Rivals | Clumps of leaves |
|-|-|-|-|
| 1 and 2 | 3 | 1 | 1 |
| 3 to 5 | 3 | 2 | 2 |
| 6 and 7 | 4 | 2 | 2, swaying |

- Every garden is fair. Each admirer has at least two lit dots, and an unbroken half second in which
  she sees her hue and no rival sees color. Some admirer's first dot is lit, and every rival can be
  alarmed. No two birds share a name, and no two admirers a hue.
- Each day waits for Start, with no demonstration.
- He begins with three seconds of energy, and dives restore none. What's left carries over, and each
  night adds two seconds, up to full.
- When it runs out he's worn out, and the day is lost at once. On one tick, the last win comes first,
  then a third alarm, then being worn out, then sunset.
- A won day leads to the next. A lost day, or the seventh, ends the season. Starting over or playing
  again goes back to day 1, with a new second try in hand.
- Choosing a garden, pressing Season or reloading abandons the season without asking, and saves
  nothing. In one of the six gardens, pressing Season only pauses the day, until a season is begun.
- The total adds up every day so far, including the one being played, and a lost one that's below
  zero. At the end there's a row for each day, and choosing one shows that day as it ended.
- A season is saved on the tick that it ends, if it's the best for its number: most days won, and then
  most points. That includes a season with no days won. Seasons never change the six gardens' records.
- A saved season is ignored by itself if it's malformed, isn't under a season's number, or has days
  outside 0 to 7. So is one with more points than its days' admirers could give, or fewer than their
  rivals could take, allowing for one second try. It's dropped at the next save.

### The second try

Once in each season, the results of a lost day offer "Try this day again". It's offered however the
day was lost, and is for that day whichever row is chosen. The season has ended by then, and has been
saved if it's the best. Taking the second try reopens it.

- He stays the night, which adds two seconds of energy, up to full. He has the same garden from dawn,
  with all four dives. It waits for Start, and the page says "Second try" throughout.
- Nothing that he has scored is taken back. An admirer who's won stays won, with her portrait, her
  marks and her points, so only the others are left to win.
- The rivals have calmed down, so it takes three new alarms to chase him off. Their portraits lose the
  last flash, but keep the marks and the cost of the old alarms.
- A courtship that he left unfinished starts afresh, at 0%, worth 200, with no marks.
- A day that's won on its second try counts as won, and earns just one star. Losing it again, or
  losing any later day, ends the season for good.
- The day has one row, marked "second try", with its final score and ending.
- When the season ends again, it's saved if it's the best, so a second try that goes worse leaves the
  first result standing. Abandoning it saves nothing more.

### What must always hold

- Every garden of every season can be won with no alarm, on two seconds of energy.
- A number always gives the same gardens, whatever the player does.
- The season's total is always exactly the points on its days' portraits.
- A season never gives more than one second try.
- A season that doesn't use it plays and scores exactly as it would if there were none.

## The rules that it keeps

The proofs cover the rules, and not the page. Passing the clock and the button on to the day is only
tested, and so is all that's drawn, heard or saved. The proofs also don't rule out a panic, which is
the game stopping with an error. A tick is a 240th of a second, and energy is counted in ticks.

**Each watcher's color comes from the angles between the sun, the feathers and the perch.** It's
proved that the angles are measured at his throat, and that turning all three together changes
nothing. So is this:

- There's color exactly when the sun and the perch are in front of the feathers, and the perch is
  within 18° of the sun's reflection.
- The hue goes by the perch's angle from the feathers, less a third of the sun's. Under 7° is red, and
  each 11° after that is the next hue, up to violet.

Where the sun, the bird and the swaying leaves are at each instant is only tested. So is rounding each
direction to a tenth of a degree.

**Leaves block the view.** It's proved that a watcher sees leaves exactly when some point of the
line from his throat to that watcher's eye is inside a clump. For this, his throat is taken to be at
the nearest whole point of the garden, which is 1000 across.

**The portrait and the score always agree.** The score isn't stored, but is added up from the
portraits. All of this is proved:

- During play, a portrait changes only while he flares, and takes what can be seen from its own perch.
- Its strip has every tick of the latest flash, in order, and its picture is the strip's last color,
  or black or leaves if there was none. A new flash wipes both, unless she's been won.
- An admirer is won by 72 ticks of her favorite hue, and is then pictured seeing it. She gives 200
  points, less one for each two ticks of other hues, and never under 100.
- She gives exactly what she was worth as she was won. Her worth starts at 200, never rises during
  one try at a day, and is under 200 only if she has a mark.
- Her marks are exactly the wrong hues that she saw before she was won, once each, in the order first
  seen. A day begins with none, and a second try clears them unless she's been won.
- A rival costs 100 points for every flash in which he sees color, once for each.
- Black or leaves never change anyone's points, and the score is exactly the admirers' points less
  the cost of the alarms.

**Each admirer can be won only once.** It's proved that her portrait and her points never change for
the rest of the day, even on a second try, and that the score is at most 200 for each admirer who's
won.

**A lit dot is a good dive.** It's proved that a dive counts as good exactly when it has at least 72
instants at which flaring would show her her hue and no rival any color. Showing that as her dots is
only tested. The proof doesn't say that one day's play can catch every one of those instants.

**A day ends as it should.** It's proved that the day is won exactly when every admirer is, even at
the instant of a third alarm, of running out of energy or of sunset. Otherwise the third alarm of
that try ends it, or else being worn out, which happens only in a season, or else sunset. No tick
changes it afterward. Only a won day has stars, and it has one for the win. A first try earns another
for no alarms, and another for at least 170 points an admirer.

**Every garden of every season can be won with no alarm, on two seconds of energy.** This is checked
on every call: each time the game makes up a garden, it plays it with perfect timing, and also checks
that it's fair. It's proved that no garden is offered unless it passed both checks, and that he never
begins a day or a second try with under two seconds. These are only tested: that the two checks are
right, that a garden is always found and found quickly, and that a second try can be won on two seconds
too.

**A number always gives the same gardens.** It's proved that each day's garden depends only on the
season's number and on which day it is. Tests pin twelve seasons' gardens, since any change to how
they're made would change every season.

**The season's total is exactly the points on its days' portraits.** That's proved, and so is this:

- A season begins with 720 ticks of energy. Each tick of flaring costs one, and nothing in a day
  restores any. A night adds 480, up to 720.
- Only a won day leads to the next, and a won day never changes. The season is over exactly when its
  latest day is lost or the seventh is won.
- Only a season that's over has a result, which is its days won and its total.
- A new result replaces its number's best only if it's better, and changes no other number's.

**A season never gives more than one second try.** It's proved that the second try is on offer exactly
when the season has ended in a loss and hasn't used it, that asking at any other time changes nothing,
and that no tick or night gives it back. So is this:

- It's the same garden from dawn, with a night's energy, and isn't over before it has begun.
- Taking it changes neither the day's score, the total, the days won nor any earlier day.
- A won admirer's portrait and each rival's alarms are kept, and every other courtship starts afresh.

**A season that doesn't use its second try plays and scores as it would if there were none.** It's
proved that a season begins on a first try, and that no tick or night makes a day a second try. A first
try counts every alarm and can earn three stars, as above. That whole seasons come to the same scores
as they did before there was a second try is only tested.

**A win chimes and an alarm scolds.** It's proved that the points announced add up to each change in
the score, that each announcement of a gain asks for one chime, and that each of a loss asks for one
scolding. That every win and every alarm gets an announcement of its own is only tested.

**Flaring costs energy.** It's proved that each tick of it costs one, unless a new dive fills him up
on that same tick, that he can't flare with none, and that it slows time to a quarter.

**A garden's record never gets worse.** It's proved that a new result never lowers it, never raises it
above what was earned, and leaves the other gardens' alone.

### What's only tested

Besides what's named above, that's pausing, the announcements' words, a season's rows, and
reading saved records back.

- Page tests play whole days, and read back the figures, each portrait's picture, worth and marks,
  and the widths in a strip. At a few instants, they compare the canvas with the rules: the fan's hues
  and shadows, its ghost, the swaying leaves, the hearts, the flyer, an alarmed rival and the bursts.
- Each hue is the color that its name says, and is the same on the canvas and in the style sheet.
- The day pauses when the window loses the focus or is hidden, and on Escape even if a tooltip is
  showing. A key that goes down before the results doesn't press their buttons.
- A finger that goes down before the results, the pause or a dialog doesn't press their buttons or
  move their focus, and a tap on a scrolled demonstration only starts its day. Touch is emulated, and
  no real phone has been tried.
- Every win and alarm is announced once, in order. No real screen reader has been tried.
- When a day starts or resumes at 360 by 640, 375 by 667, 667 by 375 or 844 by 390, the garden, its
  controls, Pause, the score and every portrait are in view together, and the garden is at least 340
  pixels wide. In windows as small as 320 by 568 and 568 by 320, the garden and its controls are still
  in view, but some portraits may be below the window.
- A browser's bars can leave just 375 by 553, 360 by 560, 320 by 568 or 667 by 331. When a day starts
  or resumes there, Pause, the garden, the big button and the score are wholly in view, and Pause is
  clear of the garden. At 375 by 553, so are both rivals' counts of alarms on days 3 and 7 of season 7.
  On a short upright phone the row of gardens is at the very top, and scrolls away during a day.
- Perfect timing earns three stars in each of the six gardens, and holding the button all day earns
  none. Every dot of the six is checked by playing its dive, and so are some close calls at other
  perches.
- A saved record that makes no sense is ignored, and the other gardens' are shown and kept. If the
  saved text can't be read at all, the records start afresh.
- A clump's shadow covers just what it hides, even when he's inside it.
- test/real_browser.py plays the built page on Chromium's own frames. It checks that the canvas is
  never a frame behind the rules, and that a flash makes a sound unless it's muted. It then plays to
  the tick, and hears a win ring and an alarm rasp.
- That script also measures the six gardens in those four phone windows. Names are in type of at least
  10 pixels, each on a plate that's clear of the flowers and the other names, and aiming hearts are at
  least 10 pixels across. Both shrink again once the garden is under 288 pixels wide.
- The 84 gardens of twelve seasons, and others at random, follow the table, are fair, and are won with
  no alarm on at most 288 ticks. In gardens picked at random, every bird and name is wholly in the
  picture, and clear of the others, the leaves and his flight.
- Page tests play season 7 to the tick. They read back its energy, total, rows, portraits and best,
  and try the number's field, abandoning, and saved seasons that make no sense.
- They play second tries too, and read back the offer and its focus, the label, the portraits, the
  star, the row and what's saved.
- In the four phone windows, day 7 is wholly in view, with its number, the total and any "Second try".
  At the end, both buttons, each row and its portraits can be reached by touch and by keyboard.
- test/real_season.py plays season 7 twice, on different dates and with different flashes. It checks
  that each name is in the same place, that each garden appears within a second, and that day 7's
  names can be read on a phone. It loses that day once, and finds the same perches on its second try.
- test/real_gpu.py restarts Chromium's GPU process in a demonstration, a pause, the results and a
  second try. Each time, the whole page has to look as it does with no restart. The GPU is one that
  draws in software.
- A name goes below its perch, or in front of the bird if it would hide a clump of leaves there.

Nothing checks what the scenery looks like, or the pitch of the notes.

## Known limits

- **High contrast.** With forced colors, as in Windows' contrast themes, the dots, the marks, the
  strips' colors and the bars for energy and daylight can't be seen. The words and the pictures stay.
- **Large type.** With the browser's font at 24 pixels, the big button is squeezed at 360 by 640, and
  its words are cut off.
- **The last burst can stay up.** If the tab is hidden just after a season's last win, its points and
  hearts don't fade, and are drawn in the other days' gardens when their rows are chosen.

REVIEWS.md has the reviews' other remarks.

## The code

It's all in site/src.

| Part | Files |
|-|-|
| The rules | angles, optics, spectrum, plane, leaves, flight, scene, garden, portrait, day, news, records |
| The gardens, and the coach who plays the demonstration | gardens, coach |
| Seasons, and making up their gardens | season, season_records, gardener, fairness, layout |
| The page's state | play, sound, touch |
| The views | app, top_bar, garden_view, controls, gallery, notices, help, season_chooser, season_results, day_rows |
| The canvas painting | hues, paint/ |

The page uses Stet's look, icons, dialog, tooltips and data_table. It leaves out these parts:

- **shortcuts** reports a key's press, and flaring needs its release too.
- **tabs** selects as the arrow keys move, so a stray key would abandon a day.
- **toasts** appear in a corner, and a win has to show at the perch that the player is watching.
