// The end of a season, with a row for each day that was played.
import fields
import icons { Icon }
import extra/data_table { column }
import ./day { Ending }
import ./gardener { SeasonNumber }
import ./notices { headline }
import ./play
import ./season { Season }

data DayRow { day: Int, score: Int, stars: Int, ending: Text }
DayRow is fields.Fields

table word_for(ending: Ending) -> Str {
  :courted    => "Won"
  :chased_off => "Chased off"
  :worn_out   => "Worn out"
  :sunset     => "Sunset"
}

fn rows_of(season: Season) -> List<DayRow> {
  var rows = List<DayRow>()
  for i, day in season.days() {
    ending = day.ending() else continue
    rows.push(DayRow {
      day: i + 1,
      score: day.score(),
      stars: day.stars(),
      ending: word_for(ending),
    })
  }

  rows
}

pub view SeasonResults(season: Season) {
  live columns = [
    column("day", "Day", sortable: false),
    column("score", "Score", sortable: false, numeric: true),
    column("stars", "Stars", sortable: false),
    column("ending", "Ending", sortable: false),
  ]

  live table = data_table.table(rows_of(season), row => "{row.day}", @columns)

  ending = season.today.ending() else return

  <section class="notice season-results">
    <hgroup>
      <h2>{headline(ending)}</h2>
      <p class="outcome">
        "Season {season.number}: " <b>{season.days_won().with_noun("day", "days")}</b> " won, "
        <b>{season.total().with_commas()}</b> " points"
      </p>
      <SeasonBest number={season.number}/>
    </hgroup>
    <data_table.Table table={@table} label="The season's days" cards={false}>
      view cell(row, field) { <Cell row={row} field={field}/> }
    </data_table.Table>
    <footer>
      <button class="primary" autofocus on.click={play.start()}>"Play again"</button>
    </footer>
  </section>
}

pub view SeasonBest(number: SeasonNumber) {
  <p class="best muted">
    if play.season_bests.best_for(number) is some(best) {
      "Your best for this number is {best.days_won.with_noun("day", "days")} and "
      "{best.points.with_commas()} points."
    } else {
      "You have no best for this number yet."
    }
  </p>
}

view Cell(row: DayRow, field: Str) {
  match field {
    "day" => <button
      class="plain row-link"
      aria-current={row.day == play.shown_day}
      on.click={play.look_back(row.day)}
    >
      "Day {row.day}"
    </button>
    "score" => "{row.score.with_commas()}"
    "stars" => <span class="stars" role="img" aria-label={row.stars.with_noun("star", "stars")}>
      for star in 0..3 {
        <i class.earned={star < row.stars}><Icon name={icons.star}/></i>
      }
    </span>
    else => "{row.ending}"
  }
}
