import ../gardener
import ../gardens { gardens }

// The widths are for letters from narrower to wider than any usual font's.
test "at any size, no name's plate hides a clump of leaves, however it sways" {
  garden = gardens[each(0..gardens.size)]
  (zoom, letter_width) = (each(1.0, 1.6, 2.1, 2.5), each(6.0, 8.0, 10.0))
  for watcher in garden.watchers {
    half = Vector(F64(watcher.name.size) * letter_width / 2.0 + 4.0, 9.0) * zoom
    center = plate_center(watcher, garden.boughs, half)
    for beat in 0..11_000 by 250 {
      for clump in garden.scene_at(beat).clumps {
        leaves = clump.center.vector()
        nearest = Vector(
          leaves.x.clamp(center.x - half.x, center.x + half.x),
          leaves.y.clamp(center.y - half.y, center.y + half.y),
        )

        expect (nearest - leaves).length() >= F64(clump.radius)
      }
    }
  }
}

// The corners of a rectangle.
type Box = (Vector, Vector)

fn are_apart(a: Box, b: Box) -> Bool {
  a.1.x < b.0.x or b.1.x < a.0.x or a.1.y < b.0.y or b.1.y < a.0.y
}

// This goes by where things are painted, and not by the room that the layout allows for them.
test "in any season, birds and names are whole, and clear of each other, the leaves and his flight" (
  season: gardener.SeasonNumber,
  day: gardener.DayNumber,
) {
  set_time_limit(5m)
  garden = gardener.garden_for(season, day)
  for zoom in [1.0, 2.1, 2.5] {
    var boxes = List<Box>()
    for watcher in garden.watchers {
      eye = watcher.perch.vector()
      half = Vector(F64(watcher.name.size) * 5.0 + 3.8, 8.8) * zoom
      center = plate_center(watcher, garden.boughs, half)
      boxes.push((eye - Vector(53.0, 37.0), eye + Vector(53.0, 62.0)))
      boxes.push((center - half, center + half))
    }

    for i, box in boxes {
      expect box.0.x >= 0.0 and box.0.y >= 0.0 and box.1.x <= 1000.0 and box.1.y <= 660.0
      expect boxes[..i].all(other => are_apart(box, other))
    }

    for beat in 0..11_000 by 50 {
      scene = garden.scene_at(beat)
      rounds = scene.clumps.map(clump => (clump.center.vector(), F64(clump.radius)))
        + [(scene.bird.position, 40.0)]
      for i, (center, radius) in rounds {
        expect rounds[..i].all(other => (other.0 - center).length() > other.1 + radius)
        for (low, high) in boxes {
          nearest = Vector(center.x.clamp(low.x, high.x), center.y.clamp(low.y, high.y))
          expect (nearest - center).length() > radius
        }
      }
    }
  }
}
