// Asks which season to play.
import locale
import widgets/dialog { Dialog }
import ./play
import ./season
import ./season_best { SeasonBest }

pub view SeasonChooser(on.close) {
  var typed = todays_number()
  var was_refused = false
  live number = season.read_number(@typed)

  fn begin() {
    chosen = @number else {
      @was_refused = true
      return Window.focus("season-number")
    }

    on.close()
    play.begin_season(chosen)
  }

  <Dialog class="chooser" aria-label="Choose a season" on.close={on.close()}>
    <form on.submit={begin()}>
      <h2>"Choose a season"</h2>
      <p>"Seven new gardens, on one store of energy. A number gives everyone the same ones."</p>
      <label>
        "Season number"
        <input
          id="season-number"
          inputmode="numeric"
          autocomplete="off"
          autofocus
          aria-invalid={@was_refused}
          value={edit @typed}
          on.input={@was_refused = false}
        />
      </label>
      <div class="verdict" aria-live="polite">
        if @number is some(number) {
          <SeasonBest number={number}/>
        } else if @was_refused {
          <p class="danger" role="alert">"Type a whole number from 1 to 99999999."</p>
        }
      </div>
      <footer>
        <button type="button" on.click={on.close()}>"Cancel"</button>
        <button class="primary">"Begin season"</button>
      </footer>
    </form>
  </Dialog>
}

fn todays_number() -> Text {
  date = locale.local_date(Clock.now()) else return ""
  "{date.year}{date.month.zero_pad(2)}{date.day.zero_pad(2)}"
}
