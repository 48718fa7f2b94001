import ./samples { at, channel_with, loop_at, through }

fn price_of(gap: F64) -> Int { Neck { from: 0, to: 20, gap }.price() }

test "a neck costs a unit for every four paces that its banks are from touching" {
  expect [10.0, 18.0, 18.1, 22.0, 22.1, 66.0].map(gap => price_of(gap)) == [0, 0, 1, 1, 2, 12]
}

test "each loop has one neck, and they're listed from upstream" {
  necks = find_all(channel_with(loop_at(300, 50) + loop_at(800, 30)))
  expect necks.map(neck => neck.gap) == [50.0, 30.0]
}

test "a plain river, or a neck that a full dam couldn't break, has nothing to cut" {
  expect find_all(channel_with([at(600, 340)])).is_empty()
  expect find_all(channel_with(loop_at(300, 70))).is_empty()
  expect find_all([]).is_empty()
}

test "a short cut can't jump over another reach of the river" {
  channel = through([at(0, 0), at(0, 200), at(25, 200), at(25, 0), at(50, 0), at(50, 200)])
  necks = find_all(channel)
  expect not necks.is_empty() and necks.all(neck => neck.gap == 25.0)
}
