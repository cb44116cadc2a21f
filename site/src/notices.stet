// What's laid over the garden before a day, during a pause, and at the end.
import ./play
import ./results { Results }

pub view Notice() {
  match play.phase {
    :demonstration => <Welcome key={play.garden_index}/>
    :paused => <Pause/>
    :over => <Results/>
    :waiting | :playing | :lingering => {}
  }
}

view Welcome() {
  <section class="notice welcome">
    <div>
      <h2>"Show each admirer her favorite color"</h2>
      <p>{play.garden.advice}</p>
    </div>
    <button class="primary" autofocus on.click={play.start_day()}>"Start"</button>
  </section>
}

view Pause() {
  <section class="notice">
    <h2>"Paused"</h2>
    if play.season_number is not none { <p class="muted">"Starting over goes back to day 1."</p> }
    <footer>
      <button on.click={play.start_over()}>"Start over"</button>
      <button class="primary" autofocus on.click={play.resume()}>"Resume"</button>
    </footer>
  </section>
}
