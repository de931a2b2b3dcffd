import ./rules/geometry { Spot }

test "a box counts every track that ends in it, and none that's a square away" (
  ends: List<Spot>,
  middle: Spot,
  reach: u8,
) {
  tracks = ends.map(at => Track { from: at, to: at, lure: none })
  radius = Int(reach) * 20 + 7
  box = Rectangle {
    left: middle.x - radius,
    top: middle.y - radius,
    right: middle.x + radius,
    bottom: middle.y + radius,
  }

  distances = ends.map(at => max((at.x - middle.x).abs(), (at.y - middle.y).abs()))
  expect distances.count(distance => distance <= radius)
    <= Crowding.of(tracks).under(box)
    <= distances.count(distance => distance < radius + 20)
}
