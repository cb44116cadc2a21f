# A Flash of Throat

A one-button game on a canvas. A hummingbird flies his display dives while the sun crosses a garden.
Flare his throat at the instant when it sends an admirer her favorite color, and sends nothing to a
rival. There are six gardens, with three stars to earn in each.

It's written in Stet, whose pages are experimental, and has only been tried in Chromium.

    stet run --watch
    stet prove --thorough
    stet test --thorough --scripts

## How to play

Hold Space, the big button or the garden itself to flare. Escape pauses.

- A faint ghost shows where the fan would fall, and each admirer's heart rides her color in it.
  Flare as the heart crosses her eye. It takes 0.3 seconds of her color, in any flashes, to win her.
- She gives 200 points. Showing her other colors first wears that down, as far as 100.
- Each flash in which a rival sees any color costs 100 points, and the third alarm ends the day. If
  the last admirer is won at that same instant, the day counts as won.
- Flaring slows time to a quarter. He has three seconds of energy, and each new dive restores one.
- The sun shifts the colors, so the lit dots on a portrait mark the dives on which she can be won.

A portrait shows the last color of the latest flash, or black or leaves if there was none, and its
strip shows all of that flash. An admirer who's won keeps the flash that won her, and a rival keeps a
mark for each alarm. Leaves block only the view, and never shade him from the sun.

## The rules that it keeps

**Each watcher's color comes from the angles between the sun, the feathers and the perch.** It's
proved that turning all three together changes nothing, and that there's color exactly when the sun
and the perch are in front of the feathers and the perch is within 18° of the sun's reflection.
Which hue goes with which angle, and working out the angles from positions, are only tested.

**Leaves block the view.** It's proved that if any point of the line from his throat to a watcher's
eye is inside a clump, that watcher sees leaves. That a clear line is never blocked is only tested.

**The portrait and the score always agree.** The score isn't stored, but is added up from the
portraits. It's proved that a portrait changes only while he flares, and takes what can be seen from
its own perch. Only her favorite hue charms an admirer, and she has points exactly when she's won,
when her portrait shows that hue. A rival who's shown seeing color has cost 100 points for each
alarm, and black or leaves never change anyone's points. The exact bonus, and that each new flash
can alarm a rival again, are only tested.

**Each admirer can be won only once.** It's proved that her portrait and her points never change for
the rest of the day, and that the score is at most 200 for each admirer who's won.

It's also proved that every tick of flaring costs energy, that he can't flare without any, and that
adding a result never makes a garden's record worse. The proofs are about calls that return, and
don't rule out a panic.

All that's drawn or shown is only tested, as are the controls, the endings, the stars and saving.
Page tests play whole days, and read back the figures and some of the pixels. Other tests show that
perfect timing earns three stars in every garden, and that holding the button all day earns none.
Nothing checks how the sound sounds.

## The code

It's all in site/src.

| Part | Files |
|-|-|
| The rules | angles, optics, spectrum, plane, leaves, flight, scene, garden, portrait, day, news, records |
| The gardens, and the coach who plays the demonstration | gardens, coach |
| The page's state | play, sound |
| The views | app, top_bar, garden_view, controls, gallery, notices, help |
| The canvas painting | hues, paint/ |

The page uses Stet's look, icons, dialog and tooltips. It leaves out these parts:

- **shortcuts** reports a key's press, and flaring needs its release too.
- **tabs** selects as the arrow keys move, so a stray key would abandon a day.
- **toasts** appear in a corner, and a win has to show at the perch that the player is watching.
