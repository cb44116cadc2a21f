// One day in a garden, which is played a tick at a time.
import ./flight { beats_per_dive }
import ./garden { Garden }
import ./portrait { Portrait, tick_by_tick }
import ./scene { Scene, Sight }

pub const ticks_per_second = 240

// The garden slows down while he flares, so that a hue lingers long enough to aim.
pub const cruising_pace = 4
pub const flaring_pace = 1

// Each tick of flaring costs one unit of energy.
pub const full_energy = 720
pub const energy_per_dive = 240

pub const most_alarms = 3

// The third star needs this many points for each admirer.
const fine_points = 170

// In a season he lives on one store of energy, which dives don't restore.
pub type Supply = each_dive | one_store

pub type Ending = courted | chased_off | worn_out | sunset

pub type Day {
  pub readonly garden: Garden,
  pub readonly portraits: List<Portrait>,
  pub readonly supply: Supply = :each_dive,
  pub readonly beat: Int = 0,
  pub readonly energy: Int = full_energy,
  pub readonly is_flaring: Bool = false,
  pub readonly is_second_try: Bool = false,
  // The alarms of a first try stay on the portraits, but no longer count toward chasing him off.
  pub readonly old_alarms: Int = 0,
}
  claim 0 <= @energy <= full_energy and @beat >= 0
  claim @portraits.size == @garden.watchers.size
  claim every i, watcher in @garden.watchers { @portraits[i].role == watcher.role }
  claim if @is_second_try { @old_alarms >= 0 } else { @old_alarms == 0 }

pub fn Day.new(garden: Garden, supply: Supply = :each_dive, energy: Int = full_energy) -> Day {
  require 0 <= energy <= full_energy
  claim identical(result.garden, garden) and result.supply == supply
  claim (result.beat, result.energy, result.is_flaring) == (0, energy, false)
  claim not result.is_second_try
  claim every portrait in result.portraits { portrait.points() == 0 and portrait.seen is none }
  claim every portrait in result.portraits { portrait.charm == 0 and portrait.wrong_ticks == 0 }
  claim every portrait in result.portraits { portrait.worth() == 200 and portrait.marks.is_empty() }

  Day { garden, supply, energy, portraits: garden.watchers.map(watcher => Portrait(watcher.role)) }
}

// That's how a day in one of the six gardens is made.
pub proof fn begins_full_by_default(garden: Garden) {
  claim Day(garden).energy == 720 and Day(garden).supply == :each_dive
}

pub fn Day.scene(self) -> Scene { @garden.scene_at(@beat) }

// Counts from 0.
pub fn Day.dive(self) -> Int {
  claim 0 <= result < @garden.dives and result * 7680 <= @beat
  claim @beat < (result + 1) * 7680 or result == @garden.dives - 1

  min(@beat / beats_per_dive, @garden.dives - 1)
}

pub fn Day.score(self) -> Int {
  // Each win and each alarm on a portrait is counted once, and nothing else is.
  claim result == @portraits.sum(gift) - 100 * @portraits.sum(portrait => portrait.alarms.size)

  // However long she's courted, no admirer is ever worth more than one win.
  claim result <= 200 * @portraits.count(portrait => portrait.is_won())

  @portraits.sum(portrait => portrait.points())
}

// What a watcher has given him.
spec fn gift(portrait: Portrait) -> Int {
  if portrait.is_won() { 200 - min(100, portrait.wrong_ticks / 2) } else { 0 }
}

pub fn Day.alarm_count(self) -> Int { @portraits.sum(portrait => portrait.alarms.size) }

pub fn Day.ending(self) -> Ending? {
  // Winning the last admirer wins the day, whatever else happens at that instant.
  spec has_won = every portrait in @portraits { portrait.role == :rival or portrait.is_won() }
  spec alarms = @portraits.sum(portrait => portrait.alarms.size)
    - if @is_second_try { @old_alarms } else { 0 }
  claim (result == :courted) == has_won
  claim (result == :chased_off) == (not has_won and alarms >= 3)

  // Only in a season does running out of energy end the day, and there it comes before sunset.
  spec is_spent = @supply == :one_store and @energy == 0
  claim (result == :worn_out) == (not has_won and alarms < 3 and is_spent)
  claim (result is none)
    == (not has_won and alarms < 3 and not is_spent and @beat < @garden.dives * 7680)

  if not @portraits.any(portrait => portrait.is_waiting()) { return :courted }
  if @alarm_count() - @old_alarms >= most_alarms { return :chased_off }
  if @supply == :one_store and @energy == 0 { return :worn_out }
  if @beat >= @garden.sunset() { return :sunset }
  none
}

pub fn Day.is_lost(self) -> Bool { @ending() is some(:chased_off | :worn_out | :sunset) }

// The same day from dawn, with all that he has scored.
pub fn Day.second_try(self, energy: Int) -> Day {
  require 0 < energy <= full_energy
  claim identical(result.garden, @garden) and result.supply == @supply and result.is_second_try
  claim (result.beat, result.energy, result.is_flaring) == (0, energy, false)
  claim result.score() == @score() and result.old_alarms == @alarm_count()
  claim every i, before in @portraits { identical(result.portraits[i], before.after_night()) }

  // However it was lost, it isn't lost again before it has begun, or won for nothing.
  claim if @is_lost() { result.ending() is none }

  Day {
    garden: copy @garden,
    portraits: @portraits.map(portrait => portrait.after_night()),
    supply: @supply,
    energy,
    is_second_try: true,
    old_alarms: @alarm_count(),
  }
}

pub fn Day.fine_score(self) -> Int {
  fine_points * @portraits.count(portrait => portrait.role is :admirer(_))
}

// Winning everyone earns a star. On a first try, there's one more for no alarms, and one for a fine
// score.
pub fn Day.goals(self) -> List<Bool> {
  spec is_won = @ending() == :courted
  spec is_unseen = every portrait in @portraits { portrait.alarms.is_empty() }
  spec admirers = @portraits.count(portrait => portrait.role != :rival)
  claim if not @is_second_try {
    result == [is_won, is_won and is_unseen, is_won and @score() >= 170 * admirers]
  }

  claim if @is_second_try { result == [is_won] }

  has_won = @ending() == :courted
  if @is_second_try { return [has_won] }
  [has_won, has_won and @alarm_count() == 0, has_won and @score() >= @fine_score()]
}

pub fn Day.stars(self) -> Int {
  spec is_unseen = every portrait in @portraits { portrait.alarms.is_empty() }
  spec admirers = @portraits.count(portrait => portrait.role != :rival)
  claim if @ending() != :courted { result == 0 }
  claim if @ending() == :courted and @is_second_try { result == 1 }
  claim if @ending() == :courted and not @is_second_try {
    result == 1 + (if is_unseen { 1 } else { 0 }) + (if @score() >= 170 * admirers { 1 } else { 0 })
  }

  @goals().count(is_earned => is_earned)
}

pub fn Day.tick(edit self, is_held: Bool) {
  spec was_over = old @ending() is not none
  claim identical(@garden, old @garden) and @supply == old @supply
  claim @is_second_try == old @is_second_try and @old_alarms == old @old_alarms
  claim if was_over { identical(self, old self) }
  claim if not was_over { @is_flaring == (is_held and old @energy > 0) }
  claim if not was_over and @supply == :one_store {
    @energy == old @energy - if @is_flaring { 1 } else { 0 }
  }

  claim if not was_over and @supply == :each_dive {
    @energy == min(
      full_energy,
      old @energy - (if @is_flaring { 1 } else { 0 }) + (@dive() - old @dive()) * energy_per_dive,
    )
  }

  // Time always moves on, and flaring slows it to a quarter.
  claim if not was_over {
    @beat == old @beat + if @is_flaring { 1 } else { 4 }
  }

  // Folded feathers show nothing to anybody.
  claim if not @is_flaring { identical(@portraits, old @portraits) }

  // An admirer can be won only once: nothing about her changes afterward, including her points.
  claim every i, before in old @portraits {
    if before.is_won() { identical(@portraits[i], before) }
  }

  // Her worth never rises, and she gives just what she was worth as she was won.
  claim every i, before in old @portraits { @portraits[i].worth() <= before.worth() }
  claim every i, before in old @portraits {
    if @portraits[i].is_won() { @portraits[i].points() == before.worth() }
  }

  // Every portrait follows the view from its own perch, in the scene that's then drawn.
  claim if @is_flaring and not was_over {
    every i, watcher in @garden.watchers {
      follows(
        old @portraits[i],
        @portraits[i],
        @garden.scene_at(@beat).sight_from(watcher.perch),
        not old @is_flaring,
      )
    }
  }

  if @ending() is not none { return }
  was_flaring = @is_flaring
  last_dive = @dive()
  @is_flaring = is_held and @energy > 0
  @beat += if @is_flaring { flaring_pace } else { cruising_pace }
  if @is_flaring { @energy -= 1 }
  if @supply == :each_dive and @dive() > last_dive {
    @energy = min(full_energy, @energy + energy_per_dive)
  }

  if not @is_flaring { return }

  scene = @scene()
  sights = @garden.watchers.map(watcher => scene.sight_from(watcher.perch))
  show(edit @portraits, sights, not was_flaring)
}

fn show(edit portraits: List<Portrait>, sights: [Sight], is_new_flash: Bool) {
  require sights.size == portraits.size
  claim portraits.size == old portraits.size
  claim every i, sight in sights { follows(old portraits[i], portraits[i], sight, is_new_flash) }

  for i, sight in sights {
    if is_new_flash { portraits[i].blink() }
    portraits[i].see(sight)
  }
}

// What one tick of a flash does to a portrait and its points, given what the watcher could see.
spec fn follows(before: Portrait, after: Portrait, sight: Sight, is_new_flash: Bool) -> Bool {
  if after.role != before.role { return false }
  if before.is_won() { return identical(after, before) }

  // The strip has every tick of this flash, in order, and nothing of an earlier one.
  earlier = if is_new_flash { [] } else { tick_by_tick(before.glimpses) }
  if tick_by_tick(after.glimpses) != earlier + [sight] { return false }

  // A wrong hue leaves a mark on its first tick, after any others, and nothing else changes them.
  marks = match (before.role, sight) {
    (:admirer(favorite), :color(hue)) if hue != favorite and not before.marks.has(hue) =>
      before.marks + [hue]
    else => before.marks
  }

  if after.marks != marks { return false }

  // A color stays in the picture for the rest of its own flash, and no longer.
  had_color = not is_new_flash and before.seen is some(:color(_))
  :color(hue) = sight
    else return after.seen == (if had_color { before.seen } else { some(sight) })
      and after.points() == before.points()
      and (after.charm, after.wrong_ticks) == (before.charm, before.wrong_ticks)
      and after.alarms == before.alarms

  after.seen == sight and match before.role {
    :rival if had_color => after.points() == before.points() and after.alarms == before.alarms
    :rival => after.points() == before.points() - 100 and after.alarms == before.alarms + [hue]
    :admirer(favorite) if hue == favorite =>
      (after.charm, after.wrong_ticks) == (before.charm + 1, before.wrong_ticks)
    :admirer(_) => (after.charm, after.wrong_ticks) == (before.charm, before.wrong_ticks + 1)
  }
}
