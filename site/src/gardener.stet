// Makes up the gardens of a season. It plants at random, and keeps the first garden that's fair.
//
// Friends and saved records know a season by its number, so any change to what's drawn from the
// generator, or to what's accepted, changes every season. A test pins them.
import random { Rng }
import ./fairness { half_second, has_opening }
import ./flight { beats_per_dive }
import ./garden { Bough, Garden, Role, Watcher }
import ./gardens { double_swoop, gardens, single_loops }
import ./layout { Layout }
import ./optics { Hue }
import ./plane { Spot }
import ./portrait { charm_to_win }

pub const days_per_season = 7
const dives_per_day = 4

// After so many spots, it gives up on one bird or clump.
const most_tries = 150

pub type SeasonNumber = Int where 1 <= it <= 99_999_999
pub type DayNumber = Int where 1 <= it <= days_per_season

pub data Plan { admirers: Int, rivals: Int, clumps: Int, sways: Bool = false }

pub table plan_for(day: DayNumber) -> Plan {
  1..=2 => Plan { admirers: 3, rivals: 1, clumps: 1 }
  3..=5 => Plan { admirers: 3, rivals: 2, clumps: 2 }
  else  => Plan { admirers: 4, rivals: 2, clumps: 2, sways: true }
}

// The names are short, to leave room for six of them on a phone.
table names_for(role: Role) -> List<Text> {
  :admirer(:red)    => ["Ruby", "Cherry", "Rosie", "Garnet"]
  :admirer(:orange) => ["Poppy", "Amber", "Ginger", "Coral"]
  :admirer(:gold)   => ["Goldie", "Honey", "Tansy", "Daisy"]
  :admirer(:green)  => ["Fern", "Ivy", "Olive", "Sage", "Jade"]
  :admirer(:blue)   => ["Iris", "Skye", "Indigo", "Azure"]
  :admirer(:violet) => ["Viola", "Lilac", "Aster", "Pansy"]
  :rival            => ["Rufus", "Thorn", "Briar", "Rusty", "Flint", "Gale", "Nettle", "Spike", "Burr"]
}

pub fn garden_for(season: SeasonNumber, day: DayNumber) -> Garden {
  claim fairness.is_fair(result) and fairness.can_be_won_unseen(result)

  var rng = random.stream(season, day)
  loop {
    garden = plant(edit rng, "Season {season}, day {day}", plan_for(day)) else continue
    if fairness.is_fair(garden) and fairness.can_be_won_unseen(garden) { return garden }
  }
}

// Returns none if it runs out of good spots.
fn plant(edit rng: Rng, name: Str, plan: Plan) -> Garden? {
  // The double swoop leaves too few good perches for a fourth admirer.
  flights = single_loops[..] + if plan.admirers <= 3 { [double_swoop] } else { [] }
  flight = flights[rng.below(flights.size)]
  haze = gardens[rng.below(gardens.size)].haze
  var garden = Garden { name, advice: "", dives: dives_per_day, flight, watchers: [], haze }
  var room = Layout(flight)

  // Few perches suit an admirer, so she has first choice.
  for hue in rng.sample(Hue.all, Hue.all.size) {
    names = names_for(:admirer(hue))
    admirer = names[rng.below(names.size)]
    if garden.watchers.size < plan.admirers {
      _ = add_watcher(edit rng, edit room, edit garden, admirer, :admirer(hue))
    }
  }

  if garden.watchers.size < plan.admirers { return none }
  for rival in rng.sample(names_for(:rival), plan.rivals) {
    if not add_watcher(edit rng, edit room, edit garden, rival, :rival) { return none }
  }

  for _ in 0..plan.clumps {
    if not add_bough(edit rng, edit room, edit garden, plan.sways) { return none }
  }

  if not garden.watchers.any(watcher => has_chance(garden, watcher, 0)) { return none }
  garden
}

fn add_watcher(
  edit rng: Rng,
  edit room: Layout,
  edit garden: Garden,
  name: Str,
  role: Role,
) -> Bool {
  for _ in 0..most_tries {
    watcher = Watcher { name, role, perch: Spot(70 + rng.below(861), 130 + rng.below(421)) }
    footprint = layout.of_watcher(watcher)
    if not room.has_room_for(footprint) or not is_promising(garden, watcher) { continue }
    grown = Garden { ..garden, watchers: garden.watchers + [watcher] }
    if role == :rival and not is_all_promising(grown) { continue }
    garden = grown
    room.add(footprint)
    return true
  }

  false
}

fn add_bough(edit rng: Rng, edit room: Layout, edit garden: Garden, sways: Bool) -> Bool {
  for _ in 0..most_tries {
    bough = Bough {
      center: Spot(90 + rng.below(821), 200 + rng.below(361)),
      radius: 30 + rng.below(11),
      sway: if sways { 20 + rng.below(21) } else { 0 },
    }

    footprint = layout.of_bough(bough)
    if not room.has_room_for(footprint) { continue }
    grown = Garden { ..garden, boughs: garden.boughs + [bough] }
    if not is_all_promising(grown) { continue }
    garden = grown
    room.add(footprint)
    return true
  }

  false
}

fn is_all_promising(garden: Garden) -> Bool {
  garden.watchers.all(watcher => is_promising(garden, watcher))
}

// This asks a little more than fairness does, and is much quicker to find out.
fn is_promising(garden: Garden, watcher: Watcher) -> Bool {
  if watcher.role == :rival { return fairness.is_exposed(garden, watcher, charm_to_win) }
  has_opening(garden, watcher, half_second, 0, garden.sunset())
    and List.filled_by(garden.dives, dive => has_chance(garden, watcher, dive)).count(it => it) >= 2
}

// Whether one flash in this dive could win her.
fn has_chance(garden: Garden, admirer: Watcher, dive: Int) -> Bool {
  has_opening(garden, admirer, charm_to_win, dive * beats_per_dive, (dive + 1) * beats_per_dive)
}
