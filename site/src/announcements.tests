// What a screen reader is told as the day goes on.
import test_tabs { css, wait }
import ./day { Day }
import ./gardens { gardens }
import ./helpers { card, flare, pick_garden, rest_and_flare, score, start }
import ./news

with test_tabs

test "every win and alarm of a day is announced once, in order, and a new day starts afresh" {
  set_time_limit(3m)

  // Each flash is the frames to wait and then to flare. A frame is 24 ticks.
  (index, flashes, count) = each(
    (0, [(75, 4), (6, 2), (1, 2), (70, 1)][..], 2),
    (1, [(35, 1), (1, 1), (1, 1)][..], 3),
    (1, [(35, 1), (6, 4)][..], 2),
  )

  tab = start(garden: gardens[index].name)
  var day = Day(gardens[index])
  var expected = List<Text>()
  for (folded, flaring) in flashes {
    wait(100ms * folded)
    flare(tab, 100ms * flaring)
    for tick in 0..24 * (folded + flaring) {
      expected.append(news.tick(edit day, tick >= 24 * folded).map(item => item.sentence()))
    }

    expect tab.texts(css("#news")).join("") == expected.join(" ")
  }

  expect expected.size == count
  pick_garden(tab, gardens[index].name)
  tab.click("Start")
  expect tab.texts(css("#news")).join("") == ""
}

// A screen reader speaks only what has changed.
test "a second alarm is announced, though it's just like the first" {
  set_time_limit(2m)
  tab = start(garden: "The Neighbor")

  // Rufus gets orange from beat 3344 to 3512.
  wait(3500ms)
  flare(tab, 100ms)
  first = tab.texts(css("#news"))
  expect first == ["Rufus saw orange and raised the alarm, for -100 points."]
  wait(100ms)
  flare(tab, 100ms)
  expect card(tab, "Rufus") == "Rufus -200 Rival 2 alarms Saw orange"
  expect tab.texts(css("#news")) != first
}

test "two admirers who are won on one tick are both scored and announced" {
  set_time_limit(2m)
  tab = start()
  rest_and_flare(tab, [5462, 71])
  expect score(tab) == "0" and tab.count(css("#news p")) == 0
  rest_and_flare(tab, [0, 1])
  expect score(tab) == "400" and tab.texts(css(".won h3")) == ["Poppy", "Fern"]
  expect tab.texts(css("#news p")) == [
    "Poppy saw orange and is won, for 200 points.",
    "Fern saw green and is won, for 200 points.",
  ]
}

test "a win and an alarm on one tick are both scored and announced" {
  set_time_limit(2m)
  tab = start(garden: "Figure of Eight")
  rest_and_flare(tab, [11_379, 71, 15])
  expect score(tab) == "0" and tab.count(css("#news p")) == 0
  rest_and_flare(tab, [0, 1])
  expect score(tab) == "100"
  expect tab.texts(css(":is(#portrait-Jade, #portrait-Burr) .points")) == ["+200", "-100"]
  expect tab.texts(css("#news p")) == [
    "Jade saw green and is won, for 200 points.",
    "Burr saw violet and raised the alarm, for -100 points.",
  ]
}
