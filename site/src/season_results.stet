// The end of a season, and the best result for its number.
import ./bests
import ./day_rows { DayRows }
import ./gardener { SeasonNumber }
import ./notices { OneStarNote, headline }
import ./play
import ./season { Season }

pub view SeasonResults(season: Season) {
  ending = season.today.ending() else return
  can_try_again = season.offers_second_try()

  <section class="notice season-results">
    <hgroup>
      <h2>{headline(ending)}</h2>
      <p class="outcome">
        "Season {season.number}: " <b>{season.days_won().with_noun("day", "days")}</b> " won, "
        <b>{season.total().with_commas()}</b> " points"
      </p>
      <SeasonBest number={season.number}/>
      // Day 7 has no results of its own.
      if ending == :courted and season.today.is_second_try { <OneStarNote/> }
    </hgroup>
    <DayRows season={season}/>
    <footer>
      <button
        class.primary={not can_try_again}
        autofocus={not can_try_again}
        on.click={play.start_over()}
      >
        "Play again"
      </button>
      if can_try_again {
        <button class="primary" autofocus on.click={play.try_again()}>"Try this day again"</button>
      }
    </footer>
  </section>
}

pub view SeasonBest(number: SeasonNumber) {
  <p class="best muted">
    if bests.of_seasons.best_for(number) is some(best) {
      "Your best for this number is {best.days_won.with_noun("day", "days")} and "
      "{best.points.with_commas()} points."
    } else {
      "You have no best for this number yet."
    }
  </p>
}
