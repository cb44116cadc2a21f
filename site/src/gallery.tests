// The beats at which each hue crosses each perch were worked out apart from this program.
import test_tabs { BrowserTab, css, role, wait }
import ./day { Day }
import ./gardens { gardens }
import ./helpers {
  black, blue, card, choose_season, color_in_garden, color_in_portrait, flare, gold, green,
  is_leafy, marks, open_page, orange, play_days, play_ticks, red, score, start, throat_seen_by,
  violet, worth,
}
import ./players { Player }
import ./season { Season }

with test_tabs

test "the portraits and the score follow each flash" {
  set_time_limit(2m)
  tab = start()
  expect card(tab, "Poppy") == "Poppy 0 Loves orange 0% Watching Worth 200" and score(tab) == "0"

  // Poppy gets orange from beat 7160 to 7592.
  wait(7500ms)
  flare(tab, 400ms)
  expect card(tab, "Poppy") == "Poppy +200 Loves orange Won Saw orange" and score(tab) == "200"
  expect card(tab, "Fern") == "Fern 0 Loves green 0% Saw black Worth 200"
  expect throat_seen_by(tab, "Poppy") == orange and throat_seen_by(tab, "Fern") == black

  // Fern gets green from 7864 to 8000, and then gold until 8088.
  wait(600ms)
  flare(tab, 200ms)
  expect card(tab, "Fern") == "Fern 0 Loves green 66% Saw green Worth 200"
  wait(100ms)
  flare(tab, 200ms)
  expect card(tab, "Fern") == "Fern 0 Loves green 66% Saw gold Worth 176" and score(tab) == "200"
  expect throat_seen_by(tab, "Poppy") == orange and throat_seen_by(tab, "Fern") == gold
  expect tab.count(css("#portrait-Fern .strip .sight-gold:only-child")) == 1

  // At 14784 both get their favorites again. The 48 ticks of gold have cost 24 points.
  wait(7s)
  flare(tab, 100ms)
  expect card(tab, "Fern") == "Fern +176 Loves green Won Saw green" and score(tab) == "376"
  expect throat_seen_by(tab, "Fern") == green
  expect tab.texts(css(".wish.sight-green")) == ["Loves green"]
  expect tab.count(css("#portrait-Goldie .now:nth-child(2)")) == 1
  expect tab.texts(css("#news p:last-child")) == ["Fern saw green and is won, for 176 points."]
}

test "each admirer's dots mark her good dives" {
  tab = start()
  expect tab.name_of(css("#portrait-Poppy .forecast")) == "Good dives: 1, 2, 3"
  expect tab.name_of(css("#portrait-Goldie .forecast")) == "Good dives: 4, 5"
  expect tab.count(css("#portrait-Poppy .good.now")) == 1
  expect tab.count(css("#portrait-Goldie .good:not(.now)")) == 2
}

test "a dot is lit for a dive that has only just enough of her color, and one flash there wins her" {
  set_time_limit(2m)
  (number, name, dots, rest, points) =
    each((3, "Jade", "2, 3, 4", 3160, "+187"), (50, "Goldie", "1, 3, 4", 4844, "+189"))
  tab = open_page()
  choose_season(tab, "{number}")
  expect tab.name_of(css("#portrait-{name} .forecast")) == "Good dives: {dots}"
  tab.click("Start")
  var model = Season(number)
  play_ticks(tab, edit model, List.filled(rest, false) + List.filled(120, true))
  expect tab.texts(css("#portrait-{name} .points")) == [points] and tab.count(css(".alarm")) == 0
}

test "a dot is dark for a dive that's one tick short" {
  set_time_limit(2m)
  tab = open_page()
  choose_season(tab, "5")
  expect tab.name_of(css("#portrait-Lilac .forecast")) == "Good dives: 1, 2"
  _ = play_days(tab, [Player {}])
  tab.click("Next day")
  expect tab.name_of(css("#portrait-Sage .forecast")) == "Good dives: 2, 3"
}

test "each flash that a rival sees costs 100 points, and the third ends the day" {
  set_time_limit(2m)
  tab = start(garden: "The Neighbor")
  wait(3200ms)
  flare(tab, 400ms)
  expect card(tab, "Rufus") == "Rufus 0 Rival Unaware Saw black"

  // Rufus gets orange from beat 3344, gold from 3512 and green from 3680.
  wait(300ms)
  flare(tab, 100ms)
  expect card(tab, "Rufus") == "Rufus -100 Rival 1 alarm Saw orange" and score(tab) == "-100"
  expect throat_seen_by(tab, "Rufus") == orange
  for _ in 0..2 {
    wait(100ms)
    flare(tab, 100ms)
  }

  wait(2s)
  expect card(tab, "Rufus") == "Rufus -300 Rival 3 alarms Saw green" and score(tab) == "-300"
  for hue in ["orange", "gold", "green"] {
    expect tab.is_visible(role(:img, "Alarmed by {hue}"))
    expect tab.name_of(css(".alarm.sight-{hue}")) == "Alarmed by {hue}"
  }

  expect tab.is_visible("Chased out of the garden") and tab.is_visible("-300 points")
}

test "a rival behind leaves is in the fan's shadow, and sees only leaves" {
  set_time_limit(2m)
  tab = start(garden: "Behind the Hedge")
  wait(22700ms)
  flare(tab, 400ms)
  expect card(tab, "Thorn") == "Thorn 0 Rival Unaware Saw leaves"
  expect card(tab, "Olive") == "Olive +200 Loves green Won Saw green"

  // These points are just in front of the two birds.
  lit = color_in_garden(tab, 200, 352)
  shaded = color_in_garden(tab, 160, 230)
  expect lit.g > lit.r + 50 and lit.g > lit.b + 30
  expect shaded.b > shaded.g and shaded.b > shaded.r
}

fn count_leafy_points(tab: BrowserTab, name: Str) -> Int {
  points = [(7, 6), (-25, 0), (25, 0), (0, -28), (0, 25)]
  points.count(((x, y)) => is_leafy(color_in_portrait(tab, name, x, y)))
}

test "a portrait is filled with leaves if that's what was seen, until the next flash" {
  set_time_limit(2m)
  tab = start(garden: "Behind the Hedge")
  expect count_leafy_points(tab, "Olive") == 0

  // Leaves hide him from Olive until beat 171.
  flare(tab, 100ms)
  expect tab.name_of(css("#portrait-Olive canvas")) == "Olive: Saw leaves"
  expect count_leafy_points(tab, "Olive") == 5
  wait(1s)
  flare(tab, 100ms)
  expect tab.name_of(css("#portrait-Olive canvas")) == "Olive: Saw black"
  expect count_leafy_points(tab, "Olive") == 0 and throat_seen_by(tab, "Olive") == black
}

test "red, violet and blue are pictured as they're named, and a new flash wipes an old color" {
  set_time_limit(2m)
  tab = start(garden: "The Long Day")

  // Ruby gets red from beat 4571 to 4800. Iris gets violet from 5414, and blue from 5454.
  wait(4800ms)
  flare(tab, 100ms)
  expect card(tab, "Ruby") == "Ruby 0 Loves red 33% Saw red Worth 200"
    and throat_seen_by(tab, "Ruby") == red
  wait(800ms)
  flare(tab, 200ms)
  expect card(tab, "Iris") == "Iris 0 Loves blue 0% Saw violet Worth 183"
  expect throat_seen_by(tab, "Iris") == violet
  expect card(tab, "Ruby") == "Ruby 0 Loves red 33% Saw black Worth 200"
  expect throat_seen_by(tab, "Ruby") == black
  wait(100ms)
  flare(tab, 100ms)
  expect card(tab, "Iris") == "Iris 0 Loves blue 33% Saw blue Worth 183"
  expect throat_seen_by(tab, "Iris") == blue
}

test "a strip shows each sight in order, as wide as it was long" {
  set_time_limit(2m)
  tab = start()

  // The flash is beats 481 to 720. Fern gets green from 501, gold from 522, and orange from 636 to
  // 706.
  wait(500ms)
  flare(tab, 1s)
  stretches = [("black", 20), ("green", 21), ("gold", 114), ("orange", 70), ("black", 15)]
  boxes = tab.bounding_boxes(css("#portrait-Fern .strip i"))
  expect boxes.size == stretches.size

  // The strip has a border of one pixel.
  whole = tab.bounding_box(css("#portrait-Fern .strip")).width - 2.0
  for i, (sight, ticks) in stretches {
    stretch = css("#portrait-Fern .strip i:nth-child({i + 1})")
    expect tab.attribute(stretch, "class") == "sight-{sight}"
    expect (boxes[i].width - whole * F64(ticks) / 240.0).abs() < 0.1
  }
}

test "a portrait shows what wrong colors have cost, after the next flash has wiped them" {
  set_time_limit(2m)
  (first_flash, expected, hues) =
    each((200ms, "Worth 200", ""), (500ms, "Worth 165", "red"), (1200ms, "Worth 100", "red"))

  tab = start()
  for name in ["Poppy", "Fern", "Goldie"] {
    expect worth(tab, name) == "Worth 200" and marks(tab, name).is_empty()
  }

  flare(tab, first_flash)
  wait(2s)
  flare(tab, 100ms)
  expect tab.texts(css("#portrait-Poppy :is(.points, .caption)")) == ["0", "Saw black"]
  expect worth(tab, "Poppy") == expected and marks(tab, "Poppy").join(" ") == hues
  expect score(tab) == "0"
}

test "her worth falls during a flash, each wrong hue leaves one mark, and a new day clears them" {
  set_time_limit(2m)
  tab = start()

  // Poppy gets red from beat 50.
  tab.key_down("space")
  wait(300ms)
  expect worth(tab, "Poppy") == "Worth 189" and marks(tab, "Poppy") == ["red"]
  wait(200ms)
  tab.key_up("space")
  wait(7900ms)
  flare(tab, 100ms)
  expect worth(tab, "Poppy") == "Worth 153" and marks(tab, "Poppy") == ["red"]

  // This rest is 1,668 ticks, which is half a frame over a whole number of them.
  wait(6900ms)
  tab.set_frame_rate(20)
  wait(50ms)
  flare(tab, 100ms)
  expect worth(tab, "Poppy") == "Worth 141" and marks(tab, "Poppy") == ["red", "gold"]
  tab.click("Pause")
  tab.click("Start over")
  expect worth(tab, "Poppy") == "Worth 200" and marks(tab, "Poppy").is_empty()
}

test "she gives what she was worth, and keeps her marks but gains no more" {
  set_time_limit(2m)
  tab = start()
  flare(tab, 500ms)
  wait(7400ms)
  expect worth(tab, "Poppy") == "Worth 165"
  flare(tab, 200ms)
  won = "Poppy +165 Loves orange Won Saw orange"
  expect card(tab, "Poppy") == won and marks(tab, "Poppy") == ["red"] and score(tab) == "165"

  // This sends her red.
  wait(400ms)
  flare(tab, 400ms)
  expect card(tab, "Poppy") == won and marks(tab, "Poppy") == ["red"] and score(tab) == "165"
}

test "whatever she's shown, a portrait has her worth and a mark for each wrong hue that she saw" {
  set_time_limit(3m)

  // Each flash is the frames to wait and then to flare.
  (index, flashes) = each(
    (0, [(0, 5), (1, 12), (60, 4), (0, 6)][..]),
    (1, [(59, 2), (1, 1), (84, 1)][..]),
    (2, [(0, 2), (4, 8), (1, 3)][..]),
    (5, [(1, 3), (18, 2), (10, 1)][..]),
  )

  garden = gardens[index]
  tab = start(garden: garden.name)
  var day = Day(garden)
  var wrong_hues = garden.watchers.map(_ => List<Text>())
  for (folded, flaring) in flashes {
    wait(100ms * folded)
    flare(tab, 100ms * flaring)
    for tick in 0..24 * (folded + flaring) {
      day.tick(tick >= 24 * folded)
      for i, watcher in garden.watchers {
        :color(hue) = day.scene().sight_from(watcher.perch) else continue
        if day.is_flaring and day.portraits[i].is_waiting() and watcher.role != :admirer(hue) {
          wrong_hues[i].push(hue.name)
        }
      }
    }

    for i, watcher in garden.watchers {
      expected = "Worth {200 - min(100, wrong_hues[i].size / 2)}"
      expect worth(tab, watcher.name) == if day.portraits[i].is_waiting() { expected } else { "" }
      expect marks(tab, watcher.name) == Set.of(wrong_hues[i]).map(hue => hue)
    }
  }
}
