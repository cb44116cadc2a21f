import ./garden { Bough }
import ./gardens { gardens }
import ./plane { Spot }

type Length = Int where 1 <= it <= 12

test "a flash is found just when trying every start finds one" (
  runs: List<(Length, Bool)>,
  ticks: Length,
) {
  beats = runs.flat_map(((length, is_good)) => List.filled(length, is_good))
  var exists = false
  for start in 0..=beats.size - ticks by 4 {
    if beats[start..start + ticks].all(is_good => is_good) { exists = true }
  }

  expect has_flash(ticks, 0, beats.size, beat => beats[beat - 1]) == exists
}

// Poppy's dots are on dives 1 to 3, and Goldie's on 4 and 5.
const first_light = gardens[0]
const poppy = first_light.watchers[0]
const goldie = first_light.watchers[2]

fn garden_of(watchers: [Watcher]) -> Garden { Garden { ..first_light, watchers: watchers.list() } }

fn rival_at(perch: Spot) -> Watcher { Watcher { name: "Rufus", role: :rival, perch } }

test "some admirer's first dot has to be lit" {
  expect is_fair(garden_of([poppy, goldie])) and not is_fair(garden_of([goldie]))
}

test "one lit dot isn't enough" {
  unlucky = Watcher { name: "Viola", role: :admirer(:violet), perch: Spot(160, 380) }
  garden = garden_of([poppy, unlucky])
  expect has_opening(garden, unlucky, 120, 0, garden.sunset()) and not is_fair(garden)
}

test "an admirer needs an unbroken half second, however many dots she has" {
  hurried = Watcher { name: "Skye", role: :admirer(:blue), perch: Spot(160, 480) }
  garden = garden_of([poppy, hurried])
  expect coach.good_dives(garden, hurried).count(is_lit => is_lit) >= 2
  expect not is_fair(garden) and can_be_won_unseen(garden)
}

test "a rival has to be within reach of an alarm" {
  garden = garden_of([poppy, rival_at(Spot(890, 530))])
  expect is_fair(garden)
  expect not is_fair(Garden { ..garden, boughs: [Bough { center: Spot(890, 530), radius: 30 }] })
}

test "a garden can't be won unseen if a rival shares an admirer's view" {
  garden = garden_of([poppy, rival_at(poppy.perch)])
  expect not can_be_won_unseen(garden) and not is_fair(garden)
}
