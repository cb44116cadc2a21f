// A row for each day of a season that's over. Choosing one shows that day again.
import extra/data_table { column }
import ./day { Day, Ending }
import ./play
import ./season { Season }
import ./stars { Stars }

// The table gives the frame, the headings and the look. Its code is large, so it's fetched once the
// game has started.
pub lazy view DayRows(season: Season) {
  live columns = [
    column("day", "Day", numeric: true, has_data: false),
    column("score", "Score", numeric: true, has_data: false),
    column("stars", "Stars", numeric: true, has_data: false),
    column("ending", "Ending", has_data: false),
  ]

  live numbers = List.filled_by(season.day_number(), i => i + 1)
  live table = data_table.table(@numbers, number => "{number}", @columns)

  <data_table.Table table={@table} label="The season's days" cards={false}>
    view body() {
      for i, day in season.days() key i { <DayRow number={i + 1} day={day}/> }
    }
  </data_table.Table>
}

view DayRow(number: Int, day: Day) {
  ending = day.ending() else return
  stars = day.stars()

  // The headings are row 1.
  <tr aria-rowindex={number + 1}>
    <td class="numeric">
      <button
        class="plain row-link"
        aria-current={number == play.shown_day}
        on.click={play.look_back(number)}
      >
        "Day {number}"
      </button>
    </td>
    <td class="numeric">{day.score().with_commas()}</td>
    <td class="numeric">
      <Stars earned={stars} class="stars" role="img" aria-label={stars.with_noun("star", "stars")}/>
    </td>
    <td>
      {word_for(ending)}
      if day.is_second_try { " " <small>"second try"</small> }
    </td>
  </tr>
}

table word_for(ending: Ending) -> Str {
  :courted    => "Won"
  :chased_off => "Chased off"
  :worn_out   => "Worn out"
  :sunset     => "Sunset"
}
