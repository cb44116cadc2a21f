// The score, and the portraits that it's the sum of.
import browser
import ./coach
import ./garden { Watcher }
import ./gardener { days_per_season }
import ./paint/cameo
import ./play
import ./portrait { Portrait, charm_to_win }
import ./scene { Sight }

pub view Gallery() {
  // At a season's end, Tab goes from its rows to their portraits, and brings those into view.
  <section
    class="gallery"
    aria-label="What the watchers saw"
    tabindex={if play.is_season_over { some(0) } else { none }}
  >
    <header>
      match play.game {
        :in_garden(_, day) => <h2>{day.garden.name}</h2>
        :in_season(season, _) => {
          <h2>"Day {play.shown_day} of {days_per_season}"</h2>
          <p class="season-total">"Total " <b>{season.total().with_commas()}</b></p>
        }
      }
      <p class="score">"Score " <b>{play.today.score().with_commas()}</b></p>
    </header>
    <ul>
      for i, watcher in play.garden.watchers key watcher.name {
        portrait = play.today.portraits.get(i) else continue
        <Card watcher={watcher} portrait={portrait}/>
      }
    </ul>
    <p class="legend">
      "Each strip is the last flash as that bird saw it. Lit dots are an admirer's good dives."
    </p>
  </section>
}

view Card(watcher: Watcher, portrait: Portrait) {
  <li
    id="portrait-{watcher.name}"
    class="portrait"
    class.won={portrait.is_won()}
    class.alerted={not portrait.alarms.is_empty()}
  >
    // A new key makes a new canvas, so the picture is painted again whenever it would differ.
    <canvas
      key="{caption(portrait)} {portrait.is_won()}"
      width="224"
      height="160"
      role="img"
      aria-label="{watcher.name}: {caption(portrait)}"
      on.mount={keep_painted(element, portrait)}
    ></canvas>
    <div class="facts">
      <hgroup><h3>{watcher.name}</h3> <p class="points">{signed(portrait.points())}</p></hgroup>
      <p class="standing"><Standing portrait={portrait}/></p>
      <p>
        <span class="caption">{caption(portrait)}</span>
        if portrait.is_waiting() { <Forecast watcher={watcher}/> }
      </p>
      if portrait.role != :rival { <Prospect portrait={portrait}/> }
      <div class="strip" aria-hidden="true">
        for i, glimpse in portrait.glimpses key i {
          <i class="sight-{word_for(glimpse.sight)}" style.flex-grow={glimpse.ticks}></i>
        }
      </div>
    </div>
  </li>
}

// The browser wipes every canvas when its graphics restart.
fn keep_painted(canvas: HTMLCanvasElement, portrait: Portrait) {
  pen = canvas.get_context("2d") else return
  cameo.paint(pen, portrait)
  canvas.on_contextrestored(_ => cameo.paint(pen, portrait))
}

view Standing(portrait: Portrait) {
  match portrait.role {
    :admirer(favorite) => {
      <span class="wish sight-{favorite.name}">"Loves {favorite.name}"</span>
      <span>
        if portrait.is_won() { "Won" } else { "{100 * portrait.charm / charm_to_win}%" }
      </span>
    }
    :rival => {
      <span>
        "Rival"
        for i, hue in portrait.alarms key i {
          <i class="alarm sight-{hue.name}" role="img" aria-label="Alarmed by {hue.name}"></i>
        }
      </span>
      <span>
        if portrait.alarms.is_empty() {
          "Unaware"
        } else {
          {portrait.alarms.size.with_noun("alarm", "alarms")}
        }
      </span>
    }
  }
}

// What an admirer would still give, and the wrong hues that have worn it down.
view Prospect(portrait: Portrait) {
  <p class="prospect">
    if portrait.is_waiting() { <span class="worth">"Worth {portrait.worth()}"</span> }
    <span class="marks">
      for i, hue in portrait.marks key i {
        <i class="mark sight-{hue.name}" role="img" aria-label="Wrong color: {hue.name}"></i>
      }
    </span>
  </p>
}

// A dot for each dive, which is lit if she can be won on that one.
view Forecast(watcher: Watcher) {
  live good_dives = coach.good_dives(play.garden, watcher)
  live label = "Good dives: {numbers_of(@good_dives)}"

  <span class="forecast" role="img" aria-label={@label} data-tip={@label}>
    for dive, is_good in @good_dives key dive {
      <i class.good={is_good} class.now={dive == play.today.dive()}></i>
    }
  </span>
}

fn numbers_of(good_dives: [Bool]) -> Text {
  var numbers = List<Text>()
  for dive, is_good in good_dives {
    if is_good { numbers.push("{dive + 1}") }
  }

  numbers.join(", ")
}

fn caption(portrait: Portrait) -> Text {
  sight = portrait.seen else return "Watching"
  "Saw {word_for(sight)}"
}

fn word_for(sight: Sight) -> Literal {
  match sight {
    :black => "black"
    :leaves => "leaves"
    :color(hue) => hue.name
  }
}

fn signed(points: Int) -> Text {
  if points > 0 { "+{points}" } else { "{points}" }
}
