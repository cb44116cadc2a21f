// The player's best result in each season, which is saved apart from the six gardens' records.
import json { Json }
import ./day { most_alarms }
import ./gardener { SeasonNumber, days_per_season, plan_for }
import ./portrait { alarm_penalty, best_bonus, win_points }
import ./season { Season }

pub data Outcome { days_won: Int, points: Int } where 0 <= days_won <= 7
pub Outcome is Json

// Each is under its season's number, written plainly.
pub data SeasonRecords { by_number: Map<Text, Outcome> = Map() }
pub SeasonRecords is Json

// A season that's still going has none, so an abandoned one can't be saved.
pub fn outcome_of(played: Season) -> Outcome? {
  claim (result is not none) == played.is_over()
  claim if result is some(it) {
    it.days_won == played.days_won() and it.points == played.total()
  }

  if not played.is_over() { return none }
  Outcome { days_won: played.days_won(), points: played.total() }
}

pub fn SeasonRecords.best_for(self, number: SeasonNumber) -> Outcome? { @by_number.get("{number}") }

pub fn SeasonRecords.add(edit self, number: SeasonNumber, latest: Outcome) {
  // Most days won comes first, and then most points.
  claim @best_for(number) == match old @best_for(number) {
    some(best) if best.days_won > latest.days_won => best
    some(best) if best.days_won == latest.days_won and best.points > latest.points => best
    else => latest
  }

  // No other season's record changes, or is lost.
  claim every other: Text {
    other == "{number}" or @by_number.get(other) == (old @by_number).get(other)
  }

  edit kept = @by_number.get_or_insert("{number}", latest)
  if (latest.days_won, latest.points) > (kept.days_won, kept.points) { kept = latest }
}

// A season's record that makes no sense is left out, and costs none of the others.
pub fn read(text: Str) -> SeasonRecords? {
  options = json.Options { allow_duplicates: true, keep_deeper_raw: true }
  saved = json.parse_with(text, options) catch _ { return none }
  var records = SeasonRecords {}
  for entry in try saved.at("by_number").as_object() {
    number = season.read_number(entry.name) else continue
    outcome = json.try_decode<Outcome>(entry.value.json()) else continue
    if entry.name == "{number}" and outcome.is_within_reach() { records.add(number, outcome) }
  }

  records
}

// Points that nobody could earn would keep every real result from being the best.
fn Outcome.is_within_reach(self) -> Bool {
  var fewest = 0, most = 0, worst_try = 0
  for played in 1..=min(@days_won + 1, days_per_season) {
    plan = plan_for(played)
    most += plan.admirers * (win_points + best_bonus)

    // Every rival may see the flash that ends the day.
    cost = (most_alarms - 1 + plan.rivals) * alarm_penalty
    fewest -= cost
    worst_try = max(worst_try, cost)
  }

  // A second try can raise a day's alarms all over again, but wins nobody twice.
  fewest - worst_try <= @points <= most
}
