// The state of the game that's on the page.
import ./bests
import ./coach
import ./day { ticks_per_second }
import ./game { Game, demonstration_of }
import ./gardener { SeasonNumber }
import ./news { News }
import ./paint/effects { Effects }
import ./sound

// A stalled frame slows the game down, so that it can't skip past an opening.
const longest_frame_ms = 100.0

// A day's last flash stays for this long, before the results or the next demonstration.
const lingering_time = 1500ms

// The coach plays the demonstration. A season has none, and each of its days waits at dawn.
pub type Phase = demonstration | waiting | playing | paused | lingering | over

// Whatever is holding the button down. He flares until all of them have let go.
pub type Hold = key(Text) | pointer(Int)

pub var game = demonstration_of(0)
pub var phase = Phase.demonstration

// Once a season is over, any of its days can be shown again as it ended.
var chosen_day: Int? = none
pub live shown_day = @chosen_day else @game.day_number()
pub live today = @game.day(@shown_day)
pub live garden = @today.garden

// The game changes on every tick, so a view that needs only these isn't drawn again for each.
pub live garden_index = if @game is :in_garden(index, _) { some(index) } else { none }
pub live season_number = if @game is :in_season(season, _) { some(season.number) } else { none }
pub live is_season_over = @phase == :over and @game is :in_season(season, _) and season.is_over()

pub var effects = Effects()
pub var todays_news: List<News> = []
var holds = Set<Hold>()
var owed_ticks = 0.0

// A press that's over before the next tick still counts for that tick.
var has_fresh_press = false

pub fn choose_garden(index: Int) {
  @game = demonstration_of(index)
  open_day(:demonstration)
}

pub fn begin_season(number: SeasonNumber) {
  @game = @game.replaced_by_season(number)
  open_day(:waiting)
}

pub fn abandon_season() {
  if @game is :in_season(_, last_index) { choose_garden(last_index) }
}

// The player takes over from a demonstration, or lets a season's day leave its dawn.
pub fn start_day() {
  if @phase == :demonstration { start_over() } else if @phase == :waiting { run() }
}

pub fn start_over() {
  @game = @game.started_over()
  open_day(:waiting)
  if @game is :in_garden(_, _) { run() }
}

pub fn pass_night() {
  if edit @game is :in_season(season, _) { season.pass_night() }
  open_day(:waiting)
}

pub fn try_again() {
  if edit @game is :in_season(season, _) { season.try_again() }
  open_day(:waiting)
}

pub fn look_back(day: Int) { @chosen_day = day }

// Nothing of the last day stays on the page.
fn open_day(phase: Phase) {
  @phase = phase
  @chosen_day = none
  @effects = Effects()
  @todays_news = []
}

pub fn pause() {
  if @phase == :playing { @phase = :paused }
}

pub fn resume() {
  if @phase == :paused { run() }
}

// A release may have gone unheard while the game was stopped, so this begins with nothing held.
fn run() {
  @holds = Set<Hold>()
  @has_fresh_press = false
  @phase = :playing
}

pub fn press(hold: Hold) {
  if @phase is :demonstration | :waiting { return start_day() }
  @holds.add(hold)
  @has_fresh_press = true
}

pub fn release(hold: Hold) { @holds.swap_remove(hold) }

task pause_when_away {
  loop {
    await Window.wait_for(["blur", "visibilitychange"])
    pause()
  }
}

// Plays the ticks that have come due in one frame.
pub fn advance(frame_ms: F64) {
  if @phase is :paused | :over { return }
  elapsed_ms = min(frame_ms, longest_frame_ms)
  @effects.advance(elapsed_ms / 1000.0, @today.is_flaring)
  @owed_ticks += elapsed_ms * F64(ticks_per_second) / 1000.0
  while @owed_ticks >= 1.0 {
    @owed_ticks -= 1.0
    if @phase == :playing { tick() } else if @phase == :demonstration { demonstrate() }
  }
}

task linger {
  run while @phase == :lingering

  await sleep(lingering_time)
  @phase = :over
}

task repeat_demonstration {
  run while @phase == :demonstration and @today.ending() is not none

  await sleep(lingering_time)
  @game = @game.started_over()
  open_day(:demonstration)
}

fn tick() {
  happened = @game.tick(@has_fresh_press or not @holds.is_empty())
  for item in happened { @effects.add_burst(item) }
  sound.accompany(@today, happened)
  @todays_news.extend(happened)
  @has_fresh_press = false
  if @today.ending() is not none {
    @phase = :lingering
    bests.save(@game)
  }
}

fn demonstrate() {
  is_held = coach.should_flare(@today)
  for item in @game.tick(is_held) { @effects.add_burst(item) }
}
