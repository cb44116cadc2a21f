// The state of the game that's on the page.
import storage
import ./coach
import ./day { Day, ticks_per_second }
import ./gardener { SeasonNumber }
import ./gardens { gardens }
import ./news { News }
import ./paint/effects { Effects }
import ./records { Best, Records }
import ./season { Season }
import ./season_records { SeasonRecords }
import ./sound

// A stalled frame slows the game down, so that it can't skip past an opening.
const longest_frame_ms = 100.0

// A day's last flash stays for this long, before the results or the next demonstration.
const lingering_time = 1500ms

// The coach plays the demonstration. A season has none, and each of its days waits at dawn.
pub type Phase = demonstration | waiting | playing | paused | lingering | over

// Whatever is holding the button down. He flares until all of them have let go.
pub type Hold = key(Text) | pointer(Int)

pub var phase = Phase.demonstration
pub var garden_index = 0
var garden_day = coach.before_first_flash(gardens[0])

// While there's a season, it takes the place of the day in one of the six gardens.
pub var this_season: Season? = none

// Once a season is over, any of its days can be shown again as it ended.
var chosen_day: Int? = none
pub live shown_day = @chosen_day else @this_season?.day_number() else 1

pub live today = match @this_season {
  some(played) => played.earlier.get(@shown_day - 1) else played.today
  none => @garden_day
}

pub live is_season_over = @phase == :over and @this_season?.is_over() == true
pub live garden = @today.garden

pub var effects = Effects()
pub var todays_news: List<News> = []
var holds = Set<Hold>()
var owed_ticks = 0.0

// A press that's over before the next tick still counts for that tick.
var has_fresh_press = false

live saved = storage.slot("records", Records {}, from_text: records.read)
pub live bests = @saved.value.by_garden
live saved_seasons = storage.slot("seasons", SeasonRecords {}, from_text: season_records.read)
pub live season_bests = @saved_seasons.value

pub fn visit(index: Int) {
  @garden_index = index
  @this_season = none
  begin(coach.before_first_flash(gardens[index]))
  @phase = :demonstration
}

// In a season, this goes back to day 1.
pub fn start() {
  if @this_season?.number is some(number) { return begin_season(number) }
  begin(Day(@garden))
  resume()
}

pub fn begin_season(number: SeasonNumber) {
  @this_season = Season(number)
  wait_at_dawn()
}

pub fn pass_night() {
  if edit @this_season is some(played) { played.pass_night() }
  wait_at_dawn()
}

pub fn try_again() {
  if edit @this_season is some(played) { played.try_again() }
  wait_at_dawn()
}

pub fn look_back(day: Int) { @chosen_day = day }

fn wait_at_dawn() {
  clear_last_day()
  @phase = :waiting
}

fn begin(take fresh_day: Day) {
  @garden_day = fresh_day
  clear_last_day()
}

fn clear_last_day() {
  @chosen_day = none
  @effects = Effects()
  @todays_news = []
}

pub fn pause() {
  if @phase == :playing { @phase = :paused }
}

// A release may have gone unheard while the game was stopped, so this begins with nothing held.
pub fn resume() {
  @holds = Set<Hold>()
  @has_fresh_press = false
  @phase = :playing
}

pub fn press(hold: Hold) {
  if @phase == :demonstration { return start() }
  if @phase == :waiting { return resume() }
  @holds.add(hold)
  @has_fresh_press = true
}

pub fn release(hold: Hold) { @holds.swap_remove(hold) }

task pause_when_away {
  loop {
    await Window.wait_for(["blur", "visibilitychange"])
    pause()
  }
}

// Plays the ticks that have come due in one frame.
pub fn advance(frame_ms: F64) {
  if @phase is :paused | :over { return }
  elapsed_ms = min(frame_ms, longest_frame_ms)
  @effects.advance(elapsed_ms / 1000.0, @today.is_flaring)
  @owed_ticks += elapsed_ms * F64(ticks_per_second) / 1000.0
  while @owed_ticks >= 1.0 {
    @owed_ticks -= 1.0
    if @phase == :playing { tick() } else if @phase == :demonstration { demonstrate() }
  }
}

task linger {
  run while @phase == :lingering

  await sleep(lingering_time)
  @phase = :over
}

task repeat_demonstration {
  run while @phase == :demonstration and @today.ending() is not none

  await sleep(lingering_time)
  begin(Day(@garden))
}

fn tick() {
  is_held = @has_fresh_press or not @holds.is_empty()
  happened = if edit @this_season is some(played) {
    played.tick(is_held)
  } else {
    news.tick(edit @garden_day, is_held)
  }

  for item in happened { @effects.add_burst(item) }
  sound.accompany(@today, happened)
  @todays_news.extend(happened)
  @has_fresh_press = false
  if @today.ending() is not none { finish() }
}

fn finish() {
  @phase = :lingering
  if @this_season is some(played) { return save_season(played) }
  if @today.stars() == 0 { return }
  name = copy @garden.name
  latest = Best { score: @today.score(), stars: @today.stars() }
  @saved.change(it => it.add(name, latest))
}

fn save_season(played: Season) {
  outcome = season_records.outcome_of(played) else return
  number = played.number
  @saved_seasons.change(it => it.add(number, outcome))
}

fn demonstrate() {
  is_held = coach.should_flare(@today)
  for item in news.tick(edit @garden_day, is_held) { @effects.add_burst(item) }
}
