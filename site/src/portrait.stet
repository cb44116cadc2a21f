// A portrait is the record of what one watcher has seen. Points come from nowhere else, so the
// score can't disagree with it.
import ./garden { Role }
import ./optics { Hue }
import ./scene { Sight }

// An admirer is won once she has seen her favorite hue for this many ticks, in any flashes.
pub const charm_to_win = 72
pub const win_points = 100

// She gives a bonus too, which shrinks by a point for each two ticks of other hues before that.
pub const best_bonus = 100
const ticks_per_lost_point = 2

pub const alarm_penalty = 100

// A stretch of a flash during which the sight didn't change.
pub data Glimpse { sight: Sight, ticks: Int }

pub type Portrait {
  pub readonly role: Role,
  // The last color in the latest flash, or its last sight if it has had no color.
  pub readonly seen: Sight? = none,
  // All of the latest flash, in order.
  pub readonly glimpses: List<Glimpse> = [],
  pub readonly charm: Int = 0,
  pub readonly wrong_ticks: Int = 0,
  // The wrong hues that an admirer saw before she was won, in the order that she first saw them.
  pub readonly marks: List<Hue> = [],
  // For each flash that alerted a rival, the hue that did it.
  pub readonly alarms: List<Hue> = [],
}
  claim 0 <= @charm <= charm_to_win and @wrong_ticks >= 0
  // An admirer who has been won is pictured seeing her favorite hue.
  claim if @role is :admirer(favorite) {
    @alarms.is_empty() and (@charm < charm_to_win or @seen == Sight.color(favorite))
  }
  // A rival who's pictured seeing any color has raised an alarm.
  claim if @role is :rival {
    @charm == 0 and (@seen is not some(:color(_)) or @alarms.size > 0)
  }
  // She has a mark just when she has seen a wrong hue, and never two for the same one.
  claim @marks.is_empty() == (@wrong_ticks == 0)
  claim every hue: Hue { @marks.count(mark => mark == hue) <= 1 }
  // The picture agrees with the strip.
  claim @seen == picture_of(tick_by_tick(@glimpses))
  claim every glimpse in @glimpses { glimpse.ticks >= 1 }

// The sights that a strip stands for, with one for each tick.
pub spec fn tick_by_tick(glimpses: [Glimpse]) -> [Sight] { glimpses.flat_map(ticks_of) }

spec fn ticks_of(glimpse: Glimpse) -> [Sight] {
  range_list(0, glimpse.ticks).map(_ => glimpse.sight)
}

spec fn picture_of(sights: [Sight]) -> Sight? {
  colors = sights.filter(sight => sight is :color(_))
  if colors.is_empty() { sights.last() } else { colors.last() }
}

pub fn Portrait.new(role: Role) -> Portrait { Portrait { role } }

pub fn Portrait.is_won(self) -> Bool {
  claim result == (@role is :admirer(_) and @charm >= 72)

  @charm == charm_to_win
}

pub fn Portrait.is_waiting(self) -> Bool { @role is :admirer(_) and not @is_won() }

pub fn Portrait.shows_color(self) -> Bool { @seen is some(:color(_)) }

// What she gives when she's won, if she sees no more of the wrong hues first.
pub fn Portrait.worth(self) -> Int {
  claim result == 200 - min(100, @wrong_ticks / 2)

  // She never loses worth without a mark to show why.
  claim result == 200 or not @marks.is_empty()

  win_points + max(0, best_bonus - @wrong_ticks / ticks_per_lost_point)
}

pub fn Portrait.points(self) -> Int {
  claim if @is_won() { 100 <= result <= 200 } else { result == -100 * @alarms.size }
  claim if @is_won() { result == 200 - min(100, @wrong_ticks / 2) }

  if @is_won() { @worth() } else { -alarm_penalty * @alarms.size }
}

// What's left of it for a second try at the day.
pub fn Portrait.after_night(self) -> Portrait {
  claim result.role == @role and result.points() == @points() and result.alarms == @alarms
  claim if @is_won() { identical(result, self) }

  // An unfinished courtship starts afresh, and a rival has calmed down.
  claim if not @is_won() {
    result.charm == 0
      and result.wrong_ticks == 0
      and result.worth() == 200
      and result.marks.is_empty()
      and result.seen is none
      and result.glimpses.is_empty()
  }

  if @is_won() { self } else { Portrait { role: @role, alarms: @alarms } }
}

// Clears the picture for a new flash.
pub fn Portrait.blink(edit self) {
  claim @points() == old @points()
  claim @worth() == old @worth() and @marks == old @marks

  if @is_won() { return }
  @seen = none
  @glimpses.clear()
}

// Records one tick of a flash.
pub fn Portrait.see(edit self, sight: Sight) {
  claim if old @is_won() { identical(self, old self) }

  // The picture takes every color, and black or leaves never paint over one.
  claim if not old @is_won() {
    @seen == if sight is :color(_) or not old @shows_color() { some(sight) } else { old @seen }
  }

  // The strip gains this one tick, and keeps the rest.
  claim if not old @is_won() {
    tick_by_tick(@glimpses) == tick_by_tick(old @glimpses) + [sight]
  }

  // Her favorite hue charms an admirer, and nothing else does.
  spec is_favorite = sight is :color(hue) and old @role == :admirer(hue)
  claim @charm == min(charm_to_win, old @charm + if is_favorite { 1 } else { 0 })

  // The first color that a rival sees in a flash alerts him, and nothing else does.
  spec is_alarming = old @role == :rival and sight is :color(_) and not old @shows_color()
  claim @alarms.size == old @alarms.size + if is_alarming { 1 } else { 0 }

  if @is_won() { return }
  had_color = @shows_color()
  add_tick(edit @glimpses, sight)
  if sight is :color(_) or not had_color { @seen = sight }
  :color(hue) = sight else return
  match @role {
    :admirer(favorite) if hue == favorite => @charm += 1
    :admirer(_) => {
      @wrong_ticks += 1
      if not @marks.has(hue) { @marks.push(hue) }
    }
    :rival => if not had_color { @alarms.push(hue) }
  }
}

fn add_tick(edit glimpses: List<Glimpse>, sight: Sight) {
  proved require every glimpse in glimpses { glimpse.ticks >= 1 }
  claim every glimpse in glimpses { glimpse.ticks >= 1 }
  claim tick_by_tick(glimpses) == tick_by_tick(old glimpses) + [sight]

  if glimpses.last()?.sight == sight {
    // Only the last stretch grows.
    spec earlier = glimpses[..glimpses.size - 1]
    glimpses[glimpses.size - 1].ticks += 1
    prove glimpses == earlier + [glimpses[glimpses.size - 1]]
  } else {
    glimpses.push(Glimpse { sight, ticks: 1 })
  }
}
