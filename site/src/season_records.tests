import ./coach
import ./players { Player }

fn outcome(days_won: Int, points: Int) -> Outcome { Outcome { days_won, points } }

test "the best has the most days won, and then the most points" {
  var records = SeasonRecords {}
  records.add(8, outcome(0, -300))
  for (latest, best) in [
    (outcome(2, 1145), outcome(2, 1145)),
    (outcome(2, 1100), outcome(2, 1145)),
    (outcome(3, 900), outcome(3, 900)),
    (outcome(2, 1600), outcome(3, 900)),
    (outcome(3, 901), outcome(3, 901)),
  ] {
    records.add(7, latest)
    expect records.best_for(7) == best and records.best_for(8) == outcome(0, -300)
  }
}

test "a record that makes no sense is left out by itself" {
  bad = each(
    `"8":{"days_won":9,"points":900}`,
    `"8":{"days_won":-1,"points":0}`,
    `"8":{"days_won":2.5,"points":900}`,
    `"8":{"days_won":2,"points":1801}`,
    `"8":{"days_won":7,"points":4601}`,
    `"8":{"days_won":0,"points":-601}`,
    `"8":{"days_won":2,"points":-1401}`,
    `"8":{"days_won":2,"points":"many"}`,
    `"8":{"days_won":2}`,
    `"8":null`,
    `"7":null`,
    `"0":{"days_won":3,"points":900}`,
    `"007":{"days_won":3,"points":900}`,
    `"spring":{"days_won":3,"points":900}`,
  )

  sound = `"7":{"days_won":2,"points":1145}`
  records = read("\{\"by_number\":\{{each("{bad},{sound}", "{sound},{bad}")}}}")
  expect records.map(it => json.encode(it)) == "\{\"by_number\":\{{sound}}}"
}

test "whatever else is saved beside a sound record, that one is kept" (other: json.Sample) {
  text = json.fill(`{"by_number":{"8":[?],"7":{"days_won":7,"points":4600}}}`, other.tree())
  expect read(text)?.best_for(7) == some(outcome(7, 4600))
}

expect read(each("", "oops", "[]", `{"by_number":5}`, `{"by_number":{"7":`)) is none

// It's the best if the first try's result has gone from the browser meanwhile.
test "a day on which he was chased off twice is read back" {
  var played = Season(7), records = SeasonRecords {}
  for _ in 0..2 {
    for is_held in (Player { wins: 0, alarms: 3 }).presses(played.today) {
      _ = played.tick(is_held)
    }

    played.try_again()
  }

  records.add(7, outcome_of(played) else panic("it's over"))
  expect read(json.encode(records))?.best_for(7) == some(outcome(0, -600))
}

// The player is the coach, who also taps at random, and gives up courting on some day.
// He may take the second try.
test "any season that's played to its end is read back as it was saved" (
  number: SeasonNumber,
  last_day: gardener.DayNumber,
  gap: u8,
  tries_again: Bool,
) {
  set_time_limit(5m)
  var played = Season(number), ticks = 0
  while not played.is_over() {
    expect outcome_of(played) is none
    ticks += 1
    is_tap = ticks % (2 + 4 * Int(gap)) == 0
    _ = played.tick(is_tap or (played.day_number() < last_day and coach.should_flare(played.today)))
    played.pass_night()
    if tries_again { played.try_again() }
  }

  var records = SeasonRecords {}
  records.add(number, outcome_of(played) else panic("it's over"))
  expect read(json.encode(records))?.best_for(number)
    == some(outcome(played.days_won(), played.total()))
}
