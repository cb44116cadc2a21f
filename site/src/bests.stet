// The player's best results, as they're saved in the browser.
import storage
import ./day { Day }
import ./game { Game }
import ./records { Best, Records }
import ./season { Season }
import ./season_records { SeasonRecords }

live saved_gardens = storage.slot("records", Records {}, from_text: records.read)
live saved_seasons = storage.slot("seasons", SeasonRecords {}, from_text: season_records.read)

pub live of_gardens = @saved_gardens.value.by_garden
pub live of_seasons = @saved_seasons.value

// This is for the tick on which a day ends. Only a won garden or a season that's over has a result.
pub fn save(game: Game) {
  match game {
    :in_garden(_, day) => save_garden(day)
    :in_season(season, _) => save_season(season)
  }
}

fn save_garden(day: Day) {
  if day.stars() == 0 { return }
  name = copy day.garden.name
  latest = Best { score: day.score(), stars: day.stars() }
  @saved_gardens.change(it => it.add(name, latest))
}

fn save_season(season: Season) {
  outcome = season_records.outcome_of(season) else return
  number = season.number
  @saved_seasons.change(it => it.add(number, outcome))
}
