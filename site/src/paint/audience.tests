import ../gardens { gardens }

// The widths are for letters from narrower to wider than any usual font's.
test "at any size, no name's plate hides a clump of leaves, however it sways" {
  garden = gardens[each(0..gardens.size)]
  (zoom, letter_width) = (each(1.0, 1.6, 2.1, 2.5), each(6.0, 8.0, 10.0))
  for watcher in garden.watchers {
    half = Vector(F64(watcher.name.size) * letter_width / 2.0 + 4.0, 9.0) * zoom
    center = plate_center(watcher, garden.boughs, half)
    for beat in 0..11_000 by 250 {
      for clump in garden.scene_at(beat).clumps {
        leaves = clump.center.vector()
        nearest = Vector(
          leaves.x.clamp(center.x - half.x, center.x + half.x),
          leaves.y.clamp(center.y - half.y, center.y + half.y),
        )

        expect (nearest - leaves).length() >= F64(clump.radius)
      }
    }
  }
}
