test "each garden keeps its best score and its most stars" {
  var records = Records {}
  records.add("a", Best { score: 400, stars: 2 })
  records.add("b", Best { score: 600, stars: 3 })
  records.add("a", Best { score: 500, stars: 1 })
  expect records.by_garden.get("a") == Best { score: 500, stars: 2 }
}
