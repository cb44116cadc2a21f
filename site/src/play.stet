// The game that's on the page, and the steps that take it from one phase to the next.
import ./bests
import ./coach
import ./game { Game, demonstration_of }
import ./gardener { SeasonNumber }
import ./news { News }
import ./paint/effects { Effects }
import ./sound

// A day's last flash stays for this long, before the results or the next demonstration.
const lingering_time = 1500ms

// The coach plays the demonstration. A season has none, and each of its days waits at dawn.
pub type Phase = demonstration | waiting | playing | paused | lingering | over

pub var game = demonstration_of(0)
pub var phase = Phase.demonstration

// Once a season is over, any of its days can be shown again as it ended.
var chosen_day: Int? = none
pub live shown_day = @chosen_day else @game.day_number()
pub live today = @game.day(@shown_day)
pub live garden = @today.garden

// The game changes on every tick, so a view that needs only these isn't drawn again for each.
pub live garden_index = if @game is :in_garden(index, _) { some(index) } else { none }
pub live season_number = if @game is :in_season(season, _) { some(season.number) } else { none }
pub live is_season_over = @phase == :over and @game is :in_season(season, _) and season.is_over()

pub var effects = Effects()
pub var todays_news: List<News> = []

pub fn choose_garden(index: Int) {
  @game = demonstration_of(index)
  open_day(:demonstration)
}

pub fn begin_season(number: SeasonNumber) {
  @game = @game.replaced_by_season(number)
  open_day(:waiting)
}

pub fn abandon_season() {
  if @game is :in_season(_, last_index) { choose_garden(last_index) }
}

// The player takes over from a demonstration, or lets a season's day leave its dawn.
pub fn start_day() {
  if @phase == :demonstration { start_over() } else if @phase == :waiting { @phase = :playing }
}

pub fn start_over() {
  @game = @game.started_over()
  open_day(if @game is :in_season(_, _) { :waiting } else { :playing })
}

pub fn pass_night() {
  if edit @game is :in_season(season, _) { season.pass_night() }
  open_day(:waiting)
}

pub fn try_again() {
  if edit @game is :in_season(season, _) { season.try_again() }
  open_day(:waiting)
}

pub fn look_back(day: Int) { @chosen_day = day }

// Nothing of the last day stays on the page.
fn open_day(phase: Phase) {
  @phase = phase
  @chosen_day = none
  @effects = Effects()
  @todays_news = []
}

pub fn pause() {
  if @phase == :playing { @phase = :paused }
}

pub fn resume() {
  if @phase == :paused { @phase = :playing }
}

pub fn advance_effects(seconds: F64) { @effects.advance(seconds, @today.is_flaring) }

pub fn tick(is_held: Bool) {
  happened = @game.tick(is_held)
  for item in happened { @effects.add_burst(item) }
  sound.accompany(@today, happened)
  @todays_news.extend(happened)
  if @today.ending() is not none {
    @phase = :lingering
    bests.save(@game)
  }
}

// The coach's tick is only seen. It isn't heard, announced or saved.
pub fn demonstrate() {
  is_held = coach.should_flare(@today)
  for item in @game.tick(is_held) { @effects.add_burst(item) }
}

task linger {
  run while @phase == :lingering

  await sleep(lingering_time)
  @phase = :over
}

task repeat_demonstration {
  run while @phase == :demonstration and @today.ending() is not none

  await sleep(lingering_time)
  @game = @game.started_over()
  open_day(:demonstration)
}
