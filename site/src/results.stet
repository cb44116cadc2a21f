// What's said at the end of a day, or of a season, and the buttons that lead on from there.
import icons { Icon }
import ./bests
import ./day { Day, Ending }
import ./day_rows { DayRows }
import ./gardens { gardens }
import ./play
import ./season { Season }
import ./season_best { SeasonBest }

pub view Results() {
  match play.game {
    :in_garden(index, day) => <GardenResults index={index} day={day}/>
    :in_season(season, _) if season.is_over() => <SeasonResults season={season}/>
    :in_season(season, _) => <DayResults day={season.today}>
      <button class="primary" autofocus on.click={play.pass_night()}>"Next day"</button>
    </DayResults>
  }
}

view GardenResults(index: Int, day: Day) {
  can_go_on = day.ending() == :courted and index + 1 < gardens.size

  <DayResults day={day}>
    <button class.primary={not can_go_on} autofocus={not can_go_on} on.click={play.start_over()}>
      "Play again"
    </button>
    if can_go_on {
      <button class="primary" autofocus on.click={play.choose_garden(index + 1)}>
        "Next garden"
      </button>
    }
  </DayResults>
}

// Its children are the buttons.
view DayResults(day: Day, children: view()) {
  ending = day.ending() else return
  goals = ["Win every admirer", "Do it with no alarms", "Do it with {day.fine_score()} points"]

  <section class="notice results">
    <h2>{headline(ending)}</h2>
    <p class="total"><b>{day.score().with_commas()}</b> " points"</p>
    if bests.of_gardens.get(day.garden.name) is some(best) {
      <p class="muted">"Your best win here is {best.score}."</p>
    }
    <ul>
      for i, is_earned in day.goals() key i {
        <li class.earned={is_earned}>
          <span role="img" aria-label={if is_earned { "Earned" } else { "Missed" }}>
            <Icon name={icons.star}/>
          </span>
          {goals[i]}
        </li>
      }
    </ul>
    if day.is_second_try { <OneStarNote/> }
    <footer>children()</footer>
  </section>
}

view SeasonResults(season: Season) {
  ending = season.today.ending() else return
  can_try_again = season.offers_second_try()

  <section class="notice season-results">
    <hgroup>
      <h2>{headline(ending)}</h2>
      <p class="outcome">
        "Season {season.number}: " <b>{season.days_won().with_noun("day", "days")}</b> " won, "
        <b>{season.total().with_commas()}</b> " points"
      </p>
      <SeasonBest number={season.number}/>
      // Day 7 has no results of its own.
      if ending == :courted and season.today.is_second_try { <OneStarNote/> }
    </hgroup>
    <DayRows season={season}/>
    <footer>
      <button
        class.primary={not can_try_again}
        autofocus={not can_try_again}
        on.click={play.start_over()}
      >
        "Play again"
      </button>
      if can_try_again {
        <button class="primary" autofocus on.click={play.try_again()}>"Try this day again"</button>
      }
    </footer>
  </section>
}

table headline(ending: Ending) -> Str {
  :courted    => "Every heart is yours"
  :chased_off => "Chased out of the garden"
  :worn_out   => "He's worn out"
  :sunset     => "The day is over"
}

view OneStarNote() {
  <p class="one-star muted">"A second try earns just one star."</p>
}
