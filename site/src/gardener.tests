// These go by README.md's words, and by playing. They share nothing with fairness.stet.
import codec
import sha256
import ./coach
import ./day { Day }

const sampled_seasons: List<SeasonNumber> = [1, 2, 3, 4, 5, 6, 7, 8, 9, 10, 20270108, 99999999]

fn rivals_of(garden: Garden) -> List<Watcher> { garden.watchers.filter(it => it.role == :rival) }

fn is_safe_to_court(garden: Garden, admirer: Watcher, beat: Int) -> Bool {
  scene = garden.scene_at(beat)
  scene.sight_from(admirer.perch) is :color(hue)
    and admirer.role == :admirer(hue)
    and rivals_of(garden).all(rival => scene.sight_from(rival.perch) is :black | :leaves)
}

fn expect_to_follow_the_table(garden: Garden, day: DayNumber) {
  rivals = rivals_of(garden).size
  expect (garden.watchers.size - rivals, rivals, garden.boughs.size)
    == [(3, 1, 1), (3, 1, 1), (3, 2, 2), (3, 2, 2), (3, 2, 2), (4, 2, 2), (4, 2, 2)][day - 1]
  expect garden.dives == 4 and garden.boughs.all(bough => (bough.sway > 0) == (day >= 6))
  for i, watcher in garden.watchers {
    for other in garden.watchers[..i] {
      expect other.name != watcher.name and (other.role != watcher.role or other.role == :rival)
    }
  }
}

fn longest_opening(garden: Garden, admirer: Watcher) -> Int {
  var longest = 0, run = 0
  for beat in 1..=garden.sunset() {
    run = if is_safe_to_court(garden, admirer, beat) { run + 1 } else { 0 }
    longest = max(longest, run)
  }

  longest
}

fn can_alarm(garden: Garden, index: Int) -> Bool {
  var day = Day(garden, supply: :one_store, energy: 480)
  while day.ending() is none and day.portraits[index].alarms.is_empty() {
    day.tick(garden.scene_at(day.beat + 1).sight_from(garden.watchers[index].perch) is :color(_))
  }

  not day.portraits[index].alarms.is_empty()
}

fn expect_to_be_fair(garden: Garden) {
  expect garden.watchers.any(watcher => coach.good_dives(garden, watcher)[0])
  for i, watcher in garden.watchers {
    if watcher.role == :rival {
      expect can_alarm(garden, i)
    } else {
      expect coach.good_dives(garden, watcher).count(is_lit => is_lit) >= 2
      expect longest_opening(garden, watcher) >= 120
    }
  }

  var day = Day(garden, supply: :one_store, energy: 480)
  while day.ending() is none {
    var is_held = false
    for i, watcher in garden.watchers {
      if day.portraits[i].is_waiting() and is_safe_to_court(garden, watcher, day.beat + 1) {
        is_held = true
      }
    }

    day.tick(is_held)
  }

  expect day.ending() == :courted and day.alarm_count() == 0 and 480 - day.energy <= 288
}

test "all 84 gardens of twelve seasons follow the table, are fair, and are won on 288 energy" {
  set_time_limit(3m)
  day = each(1..=7)
  garden = garden_for(each(sampled_seasons), day)
  expect_to_follow_the_table(garden, day)
  expect_to_be_fair(garden)
}

test "so does any garden of any season" (season: SeasonNumber, day: DayNumber) {
  set_time_limit(5m)
  garden = garden_for(season, day)
  expect_to_follow_the_table(garden, day)
  expect_to_be_fair(garden)
}

test "no two of the 84 are alike, and each hue is somebody's favorite" {
  set_time_limit(2m)
  var perches = Set<List<Spot>>(), leaves = Set<List<Bough>>(), roles = Set<Role>()
  for season in sampled_seasons {
    for day in 1..=7 {
      garden = garden_for(season, day)
      perches.add(garden.watchers.map(watcher => watcher.perch))
      leaves.add(garden.boughs)
      for watcher in garden.watchers { roles.add(watcher.role) }
    }
  }

  expect perches.size == 84 and leaves.size == 84
  expect Hue.all.all(hue => roles.has(:admirer(hue)))
}

fn sketch(garden: Garden) -> Text {
  birds = garden.watchers.map(it => "{it.name} {it.perch.x},{it.perch.y}")
  boughs = garden.boughs.map(it => "{it.center.x},{it.center.y} r{it.radius}~{it.sway}")
  "loop {garden.flight.guides[0].x}: {birds.join(" ")}; {boughs.join(" ")}"
}

// If this fails, every season has changed, and players' records are for gardens that are gone.
test "season 7 has the gardens that it has always had" {
  expect List.filled_by(7, i => sketch(garden_for(7, i + 1))) == [
    "loop 290: Fern 461,275 Lilac 339,547 Tansy 97,364 Spike 871,158; 149,516 r30~0",
    "loop 600: Honey 135,473 Indigo 869,532 Sage 142,268 Flint 882,170; 480,313 r30~0",
    "loop 700: Skye 736,550 Lilac 94,541 Jade 360,548 Nettle 96,372 Gale 928,168; 96,257 r37~0 892,486 r32~0",
    "loop 700: Tansy 525,528 Azure 87,201 Jade 669,550 Thorn 883,438 Flint 136,482; 848,281 r36~0 397,532 r30~0",
    "loop 290: Pansy 324,528 Sage 82,501 Honey 85,279 Briar 922,276 Rusty 906,494; 546,380 r35~0 379,261 r31~0",
    "loop 620: Iris 115,491 Honey 134,327 Jade 864,525 Pansy 711,547 Rusty 365,542 Flint 905,278; 512,553 r32~33 604,243 r37~24",
    "loop 600: Skye 872,530 Pansy 79,391 Goldie 140,134 Fern 892,153 Briar 249,506 Rufus 95,546; 505,291 r35~21 739,509 r36~23",
  ]
}

test "so do twelve seasons in all" {
  set_time_limit(2m)
  sketches =
    sampled_seasons.flat_map(season => List.filled_by(7, i => sketch(garden_for(season, i + 1))))

  expect codec.hex(sha256.sha256(sketches.join("\n")))
    == "b62e056c59264d5bc40dc32a00304d5812a28c95fd89f4cd7e4d87629c219bf2"
}
