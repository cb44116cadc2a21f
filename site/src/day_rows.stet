// A row for each day of a season that's over. Choosing one shows that day again.
import fields
import icons { Icon }
import extra/data_table { column }
import ./day { Ending }
import ./play
import ./season { Season }

data DayRow { day: Int, score: Int, stars: Int, ending: Text, is_second_try: Bool }
DayRow is fields.Fields

table word_for(ending: Ending) -> Str {
  :courted    => "Won"
  :chased_off => "Chased off"
  :worn_out   => "Worn out"
  :sunset     => "Sunset"
}

fn rows_of(season: Season) -> List<DayRow> {
  var rows = List<DayRow>()
  for i, day in season.days() {
    ending = day.ending() else continue
    rows.push(DayRow {
      day: i + 1,
      score: day.score(),
      stars: day.stars(),
      ending: word_for(ending),
      is_second_try: day.is_second_try,
    })
  }

  rows
}

// The table's code is large, so it's fetched once the game has started.
pub lazy view DayRows(season: Season) {
  live columns = [
    column("day", "Day", sortable: false),
    column("score", "Score", sortable: false, numeric: true),
    column("stars", "Stars", sortable: false),
    column("ending", "Ending", sortable: false),
  ]

  live table = data_table.table(rows_of(season), row => "{row.day}", @columns)

  <data_table.Table table={@table} label="The season's days" cards={false}>
    view cell(row, field) { <Cell row={row} field={field}/> }
  </data_table.Table>
}

view Cell(row: DayRow, field: Str) {
  match field {
    "day" => <button
      class="plain row-link"
      aria-current={row.day == play.shown_day}
      on.click={play.look_back(row.day)}
    >
      "Day {row.day}"
    </button>
    "score" => "{row.score.with_commas()}"
    "stars" => <span class="stars" role="img" aria-label={row.stars.with_noun("star", "stars")}>
      for star in 0..3 {
        <i class.earned={star < row.stars}><Icon name={icons.star}/></i>
      }
    </span>
    else => {
      "{row.ending}"
      if row.is_second_try { " " <small>"second try"</small> }
    }
  }
}
