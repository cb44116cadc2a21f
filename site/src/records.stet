// The player's best results, which are saved in the browser.
import json { Json }

pub data Best { score: Int, stars: Int } where 1 <= stars <= 3
pub Best is Json

pub data Records { by_garden: Map<Text, Best> = Map() }
pub Records is Json

// A garden's record that makes no sense is left out, and costs none of the others.
pub fn read(text: Str) -> Records? {
  if json.try_decode<Records>(text) is some(whole) { return whole }

  options = json.Options { allow_duplicates: true, keep_deeper_raw: true }
  saved = json.parse_with(text, options) catch _ { return none }
  var records = Records {}
  for entry in try saved.at("by_garden").as_object() {
    if json.try_decode<Best>(entry.value.json()) is some(best) { records.add(entry.name, best) }
  }

  records
}

// The best score and the most stars may come from different days.
pub fn Records.add(edit self, garden: Str, latest: Best) {
  claim @by_garden.get(garden) is some(best) and is_as_good(best, latest)
  claim every name, before in old @by_garden {
    @by_garden.get(name) is some(after) and is_as_good(after, before)
  }

  // Nothing is recorded that wasn't earned, and no other garden's record changes.
  spec earlier = (old @by_garden).get(garden) else latest
  claim @by_garden.get(garden) is some(best)
    and (best.score == latest.score or best.score == earlier.score)
    and (best.stars == latest.stars or best.stars == earlier.stars)
  claim every name, after in @by_garden { name == garden or (old @by_garden).get(name) == after }

  edit kept = @by_garden.get_or_insert(garden, latest)
  kept = Best { score: max(kept.score, latest.score), stars: max(kept.stars, latest.stars) }
}

spec fn is_as_good(a: Best, b: Best) -> Bool { a.score >= b.score and a.stars >= b.stars }
