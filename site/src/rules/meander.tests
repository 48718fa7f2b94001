// A gentle wave across the whole map, whose bends reach 40 to either side.
fn wave() -> List<Point> {
  List.filled_by(128, i => {
    x = F64(i) * spacing
    Point { x, y: height / 2.0 + 40.0 * (x / 50.0).sin() }
  })
}

fn after(take channel: List<Point>, steps: Int, power: F64) -> List<Point> {
  var worn = channel
  for _ in 0..steps { worn = eroded(worn, List.filled(worn.size, power)) }
  worn
}

fn reach(channel: [Point]) -> F64 {
  var furthest = 0.0
  for point in channel { furthest = max(furthest, (point.y - height / 2.0).abs()) }
  furthest
}

test "the tip of every bend moves toward its outer bank" {
  channel = wave()
  steps = drifts(channel)
  for i in 20..110 {
    offset = channel[i].y - height / 2.0
    if offset.abs() > 38.0 { expect steps[i].y * offset > 0.0 }
  }
}

test "a stronger current wears the bends away faster" {
  calm = reach(after(wave(), 100, 1.0)) - 40.0
  flooded = reach(after(wave(), 100, 6.0)) - 40.0
  expect calm > 0.0 and flooded > 4.0 * calm
}

test "a straight river stays straight" {
  straight = List.filled_by(128, i => Point { x: F64(i) * spacing, y: 300.0 })
  expect after(straight, 20, 10.0) == straight
}

test "the river's ends stay put, and its points stay evenly spaced" {
  worn = after(wave(), 150, 12.0)
  expect worn.first() == wave().first() and worn.last() == wave().last()
  for i in 1..worn.size - 1 { expect 5.0 < worn[i].distance_to(worn[i - 1]) < 15.0 }
}
