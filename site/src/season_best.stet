// The line that gives the player's best result for a season's number.
import ./bests
import ./gardener { SeasonNumber }

pub view SeasonBest(number: SeasonNumber) {
  <p class="best muted">
    if bests.of_seasons.best_for(number) is some(best) {
      "Your best for this number is {best.days_won.with_noun("day", "days")} and "
      "{best.points.with_commas()} points."
    } else {
      "You have no best for this number yet."
    }
  </p>
}
