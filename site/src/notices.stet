// What's laid over the garden before a day, during a pause, and at the end.
import icons { Icon }
import ./bests
import ./day { Day, Ending }
import ./gardens { gardens }
import ./play
import ./season_results { SeasonResults }

pub view Notice() {
  match play.phase {
    :demonstration => <Welcome key={play.garden_index}/>
    :paused => <Pause/>
    :over => match play.game {
      :in_garden(index, day) => <GardenResults index={index} day={day}/>
      :in_season(season, _) if season.is_over() => <SeasonResults season={season}/>
      :in_season(season, _) => <DayResults day={season.today}>
        <button class="primary" autofocus on.click={play.pass_night()}>"Next day"</button>
      </DayResults>
    }
    :waiting | :playing | :lingering => {}
  }
}

view Welcome() {
  <section class="notice welcome">
    <div>
      <h2>"Show each admirer her favorite color"</h2>
      <p>{play.garden.advice}</p>
    </div>
    <button class="primary" autofocus on.click={play.start_day()}>"Start"</button>
  </section>
}

view Pause() {
  <section class="notice">
    <h2>"Paused"</h2>
    if play.season_number is not none { <p class="muted">"Starting over goes back to day 1."</p> }
    <footer>
      <button on.click={play.start_over()}>"Start over"</button>
      <button class="primary" autofocus on.click={play.resume()}>"Resume"</button>
    </footer>
  </section>
}

pub table headline(ending: Ending) -> Str {
  :courted    => "Every heart is yours"
  :chased_off => "Chased out of the garden"
  :worn_out   => "He's worn out"
  :sunset     => "The day is over"
}

pub view OneStarNote() {
  <p class="one-star muted">"A second try earns just one star."</p>
}

view GardenResults(index: Int, day: Day) {
  can_go_on = day.ending() == :courted and index + 1 < gardens.size

  <DayResults day={day}>
    <button class.primary={not can_go_on} autofocus={not can_go_on} on.click={play.start_over()}>
      "Play again"
    </button>
    if can_go_on {
      <button class="primary" autofocus on.click={play.choose_garden(index + 1)}>
        "Next garden"
      </button>
    }
  </DayResults>
}

// Its children are the buttons.
view DayResults(day: Day, children: view()) {
  ending = day.ending() else return
  goals = ["Win every admirer", "Do it with no alarms", "Do it with {day.fine_score()} points"]

  <section class="notice results">
    <h2>{headline(ending)}</h2>
    <p class="total"><b>{day.score().with_commas()}</b> " points"</p>
    if bests.of_gardens.get(day.garden.name) is some(best) {
      <p class="muted">"Your best win here is {best.score}."</p>
    }
    <ul>
      for i, is_earned in day.goals() key i {
        <li class.earned={is_earned}>
          <span role="img" aria-label={if is_earned { "Earned" } else { "Missed" }}>
            <Icon name={icons.star}/>
          </span>
          {goals[i]}
        </li>
      }
    </ul>
    if day.is_second_try { <OneStarNote/> }
    <footer>children()</footer>
  </section>
}
