test "each garden keeps its best score and its most stars" {
  var records = Records {}
  records.add("a", Best { score: 400, stars: 2 })
  records.add("b", Best { score: 600, stars: 3 })
  records.add("a", Best { score: 500, stars: 1 })
  expect records.by_garden.get("a") == Best { score: 500, stars: 2 }
}

// What may be saved under a garden's name.
type Entry = sound(Best) | stars(Int) | score(json.Sample) | other(json.Sample) | nested(u8)

fn Entry.written(self) -> Text {
  match self {
    :sound(best) => json.encode(best)
    :stars(stars) => json.fill(`{"score": 500, "stars": ?}`, stars)
    :score(score) => json.fill(`{"score": [?], "stars": 2}`, score.tree())
    :other(value) => json.encode(value.tree())
    :nested(depth) => "[".repeat(Int(depth) + 1) + "]".repeat(Int(depth) + 1)
  }
}

test "each garden's record is read and kept just as if it were saved alone" (entries: List<Entry>) {
  var members = List<Text>(), expected = Map<Text, Best>()
  for i, entry in entries {
    members.push("\"garden {i}\":{entry.written()}")
    if json.try_decode<Best>(entry.written()) is some(best) { expected["garden {i}"] = best }
  }

  var records = read("\{\"by_garden\":\{{members.join(",")}}}") else Records {}
  expect records.by_garden == expected

  latest = Best { score: 600, stars: 3 }
  records.add("just won", latest)
  expected["just won"] = latest
  expect read(json.encode(records))?.by_garden == expected
}

test "a null, or a garden that's saved twice, doesn't spoil a sound record" {
  bad = each(`"b":null`, `"a":null`, `"b":{"score":1,"stars":1,"stars":2}`)
  records = read(`{"by_garden":{"a":{"score":500,"stars":1},BAD}}`.replace("BAD", bad))
  expect records.map(it => json.encode(it)) == `{"by_garden":{"a":{"score":500,"stars":1}}}`
}

expect read(each("", "oops", "[]", `{"by_garden":5}`, `{"by_garden":{"a":`)) is none
