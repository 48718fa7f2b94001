fn at(x: F64, y: F64) -> Point { Point { x, y } }

// The river runs along y = 100, apart from one loop that reaches up to y = 20. The loop overhangs
// its neck, which is between x = 90 and x = 110.
fn horseshoe() -> List<Point> {
  [at(0, 100), at(90, 100), at(60, 60), at(100, 20), at(140, 60), at(110, 100), at(200, 100)]
}

test "land in a loop belongs to the bank that its neck joins" {
  expect country_at(horseshoe(), at(95, 60)) == :rosmark
  expect country_at(horseshoe(), at(30, 60)) == :ambria
  expect country_at(horseshoe(), at(30, 140)) == :rosmark
}

test "land under an overhang is outside the loop" {
  expect country_at(horseshoe(), at(70, 90)) == :ambria
  expect country_at(horseshoe(), at(80, 70)) == :rosmark
  expect country_at(horseshoe(), at(130, 90)) == :ambria
  expect country_at(horseshoe(), at(120, 70)) == :rosmark
}

test "a place in line with a joint or with the tip of a bend is counted properly" {
  expect country_at(horseshoe(), at(100, 60)) == :rosmark
  expect country_at(horseshoe(), at(60, 80)) == :ambria
  expect country_at(horseshoe(), at(140, 80)) == :ambria
  expect country_at(horseshoe(), at(90, 150)) == :rosmark
}

test "a loop encloses what's between its shore and its neck" {
  channel = horseshoe()
  expect encloses(channel[1..6], at(100, 99))
  expect not encloses(channel[1..6], at(100, 101))
  expect not encloses(channel[1..6], at(70, 90))
}

// The same question in whole numbers, where nothing is rounded. A place that's right on a stretch
// counts as above it.
fn is_overhead(from: (Int, Int), to: (Int, Int), place: (Int, Int)) -> Bool {
  (left, right) = (min(from, to), max(from, to))
  run = right.0 - left.0
  left.0 <= place.0 < right.0
    and left.1 * run + (right.1 - left.1) * (place.0 - left.0) < place.1 * run
}

fn on_map(spot: (Int, Int)) -> Point { at(F64(spot.0), F64(spot.1)) }

test "every stretch on a small grid is judged exactly, whichever way it runs" {
  spots = List.filled_by(25, i => (i % 5, i / 5))
  for from in spots {
    for to in spots {
      for place in spots {
        expect passes_above(on_map(from), on_map(to), on_map(place)) == is_overhead(from, to, place)
      }
    }
  }
}
