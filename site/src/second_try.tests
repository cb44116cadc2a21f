// The second try, as it's played on the page. Every test plays season 7 to the tick.
import test_tabs { BrowserTab, css, wait }
import ./helpers {
  beat, best_offered, card, energy, finish_day, marks, notice_buttons, offer, open_page, outcome,
  play_day, play_days, play_ticks, points, rows, standing, worth,
}
import ./players { Player, idler }
import ./season { Season }

with test_tabs

const why = "A second try earns just one star."

fn try_again(tab: BrowserTab, edit model: Season) {
  expect tab.is_focused(offer)
  tab.press("enter")
  model.try_again()
  expect tab.is_visible("Second try") and tab.is_focused("Start")
}

test "a lost day's second try waits at dawn in the same garden, and a win leads on" {
  set_time_limit(5m)
  tab = open_page()
  var model = play_days(tab, [idler])
  expect outcome(tab) == "Season 7: 0 days won, 0 points" and rows(tab) == ["Day 1 0 Sunset, 0"]
  expect notice_buttons(tab) == ["Play again", offer] and not tab.is_visible("Second try")
  try_again(tab, edit model)
  wait(1s)
  expect tab.texts(css(".portrait h3")) == ["Fern", "Lilac", "Tansy", "Spike"]
  expect tab.texts(css(".gauge")) == ["Energy 100%", "Dive 1 of 4"] and energy(tab) == 720
  expect beat(tab) == 0

  tab.click("Start")
  expect tab.is_visible("Second try")
  tab.click("Pause")
  expect tab.is_visible("Second try")
  tab.click("Resume")
  finish_day(tab, edit model, Player {})
  expect tab.is_visible("Second try") and tab.is_visible("600 points")
  expect tab.texts(css(".results .earned")) == ["Win every admirer"] and tab.is_visible(why)
  expect notice_buttons(tab) == ["Next day"]
  tab.click("Next day")
  expect standing(tab) == "Day 2 of 7, Total 600, Score 0" and not tab.is_visible("Second try")
}

test "a day that's won on its second try has one row and one star, and a later loss is for good" {
  set_time_limit(10m)
  tab = open_page()
  var model = play_days(tab, [Player { wrong_ticks: 70 }])
  expect notice_buttons(tab) == ["Next day"] and not tab.is_visible(why)
  tab.click("Next day")
  play_day(tab, edit model, Player { wins: 0, waste: 720 })
  expect tab.is_visible("He's worn out")
  try_again(tab, edit model)
  expect energy(tab) == 480 and standing(tab) == "Day 2 of 7, Total 565, Score 0"
  play_day(tab, edit model, Player { waste: 400 - 216 })
  tab.click("Next day")
  expect energy(tab) == 560 and standing(tab) == "Day 3 of 7, Total 1,165, Score 0"

  play_day(tab, edit model, idler)
  expect notice_buttons(tab) == ["Play again"]
    and outcome(tab) == "Season 7: 2 days won, 1,165 points"
  expect rows(tab) == ["Day 1 565 Won, 3", "Day 2 600 Won second try, 1", "Day 3 0 Sunset, 0"]
  tab.click("Play again")
  model = Season(7)
  play_day(tab, edit model, idler)
  expect notice_buttons(tab) == ["Play again", offer]
}

test "an unfinished courtship starts afresh" {
  set_time_limit(5m)
  tab = open_page()
  var model = play_days(tab, [Player { wins: 0, charm: 36, wrong_ticks: 40, waste: 544 }])
  expect tab.is_visible("The day is over") and energy(tab) == 100
  expect courtship(tab, "Fern") == "Loves green 50%, Worth 180, violet"
  try_again(tab, edit model)
  expect energy(tab) == 580 and courtship(tab, "Fern") == "Loves green 0%, Worth 200, "

  presses = (Player { wins: 0, charm: 72 }).presses(model.today)
  last_flare = presses.find_last_where(is_held => is_held) else panic("he flares")
  tab.click("Start")
  play_ticks(tab, edit model, presses[..last_flare])
  expect energy(tab) == 580 - 71 and points(tab) == "0 0 0 0"
  play_ticks(tab, edit model, [true])
  expect energy(tab) == 580 - 72 and points(tab) == "+200 0 0 0"
}

fn courtship(tab: BrowserTab, name: Str) -> Text {
  progress = tab.texts(css("#portrait-{name} .standing")).join("")
  "{progress}, {worth(tab, name)}, {marks(tab, name).join(" ")}"
}

test "his wins and alarms stay on their portraits, and it takes three new alarms to chase him off" {
  set_time_limit(5m)
  tab = open_page()
  var model = play_days(tab, [Player { wins: 1, alarms: 3 }])
  expect tab.is_visible("Chased out of the garden") and points(tab) == "0 0 +200 -300"
  tansy = card(tab, "Tansy")
  try_again(tab, edit model)
  expect standing(tab) == "Day 1 of 7, Total -100, Score -100" and card(tab, "Tansy") == tansy
  expect card(tab, "Spike") == "Spike -300 Rival 3 alarms Watching"
  play_day(tab, edit model, Player { alarms: 2 })
  expect tab.is_visible("Every heart is yours") and points(tab) == "+200 +200 +200 -500"
  expect standing(tab) == "Day 1 of 7, Total 100, Score 100"
}

test "losing the second try ends the season for good, and leaves a better first result saved" {
  set_time_limit(5m)
  tab = open_page()
  var model = play_days(tab, [idler])
  try_again(tab, edit model)
  play_day(tab, edit model, Player { wins: 0, alarms: 3 })
  expect tab.is_visible("Chased out of the garden") and tab.count(css(".alarm")) == 3
  expect outcome(tab) == "Season 7: 0 days won, -300 points"
  expect rows(tab) == ["Day 1 -300 Chased off second try, 0"] and not tab.is_visible(why)
  expect notice_buttons(tab) == ["Play again"] and tab.is_focused("Play again")
  tab.reload()
  expect best_offered(tab, "7") == "Your best for this number is 0 days and 0 points."
}

test "it's for the lost day whichever row is chosen, and is saved only if the season ends again" {
  set_time_limit(10m)
  (is_finished, best) = each((false, "2 days and 1,045"), (true, "3 days and 1,645"))
  tab = open_page()
  var model =
    play_days(tab, [Player { wrong_ticks: 70 }, Player { wrong_ticks: 40, alarms: 1 }, idler])

  tab.click("Day 1")
  tab.click(offer)
  model.try_again()
  expect standing(tab) == "Day 3 of 7, Total 1,045, Score 0"
  expect tab.texts(css(".portrait h3")) == model.today.garden.watchers.map(it => it.name)
  play_day(tab, edit model, Player { is_discreet: true })
  tab.click("Next day")
  expect standing(tab) == "Day 4 of 7, Total 1,645, Score 0"
  if is_finished { play_day(tab, edit model, idler) }
  tab.reload()
  expect best_offered(tab, "7") == "Your best for this number is {best} points."
}

test "starting over in a second try goes back to day 1, with a new one in hand" {
  set_time_limit(5m)
  tab = open_page()
  var model = play_days(tab, [Player { wins: 0, alarms: 3 }])
  try_again(tab, edit model)
  for button in ["Start", "Pause", "Start over"] { tab.click(button) }
  expect standing(tab) == "Day 1 of 7, Total 0, Score 0" and not tab.is_visible("Second try")
  model = Season(7)
  play_day(tab, edit model, Player { wins: 0, waste: 720 })
  expect notice_buttons(tab) == ["Play again", offer]
}
