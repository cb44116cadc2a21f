import test_tabs { becomes_true, css, wait }
import ./gardens { gardens }
import ./helpers { open_page, pick_garden, score }

with test_tabs

test "the demonstration plays by itself, and Space starts a fresh day" {
  tab = open_page(size: (1280, 800))
  wait(800ms)
  expect tab.is_visible("Demonstration") and score(tab) == "200"
  tab.press("space")
  wait(200ms)
  expect score(tab) == "0" and tab.texts(css(".energy")) == ["Energy 100%"]
}

test "the demonstration starts over once it has won, and earns the player nothing" {
  set_time_limit(5m)
  tab = open_page()
  pick_garden(tab, "The Neighbor")
  expect becomes_true(30s, () => score(tab) == "400")
  expect becomes_true(30s, () => score(tab) == "0")
  expect tab.is_visible("Demonstration") and tab.stored(:local, "records") is none
}

test "the demonstration shows its last win in the score" {
  set_time_limit(3m)
  tab = open_page()
  expect becomes_true(30s, () => score(tab) == "400")
  expect becomes_true(30s, () => score(tab) != "400")
  expect score(tab) == "600"
}

test "every demonstration keeps all its wins on the portraits until the last burst has faded" {
  set_time_limit(5m)
  garden = gardens[each(0..gardens.size)]
  admirers = garden.watchers.count(watcher => watcher.role != :rival)
  tab = open_page()
  pick_garden(tab, garden.name)
  expect becomes_true(60s, () => tab.count(css(".portrait.won")) == admirers)
  wait(1300ms)
  expect tab.count(css(".portrait.won")) == admirers and score(tab) == "{200 * admirers}"
  expect becomes_true(1s, () => tab.count(css(".portrait.won")) < admirers)
  expect tab.is_visible("Demonstration")
}
