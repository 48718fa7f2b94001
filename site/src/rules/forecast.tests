import ./samples { two_loops }

test "a flood of 4 would free Upton, and one of 8 would strand Downton too" {
  all = forecasts(Game(two_loops()))
  expect all == [
    Forecast { units: 4, freed: [0], stranded: [] },
    Forecast { units: 8, freed: [0], stranded: [1] },
  ]
  expect best(all)?.units == 4
}

test "no flood is best when none does any good" {
  var valley = two_loops()
  valley.villages[0].wish = :rosmark
  expect best(forecasts(Game(valley))) is none
}

// The gaps of 30, 34 and 46 cost 3, 4 and 7.
test "of two necks that share a bank, only the first to be topped is broken" {
  downstream = Neck { from: 90, to: 170, gap: 30.0 }
  (close_second, dear) =
    (Neck { from: 40, to: 120, gap: 34.0 }, Neck { from: 40, to: 120, gap: 46.0 })
  expect necks_broken([dear, downstream], 12) == [downstream]
  expect necks_broken([close_second, downstream], 3) == [downstream]
  expect necks_broken([close_second, downstream], 4) == [close_second]
}
