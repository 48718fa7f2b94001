import ./samples { at, channel_with, loop_at }

test "a cut hands over its loop, and the lake that's left is no border" {
  var river = River { channel: channel_with(loop_at(300, 30) + loop_at(800, 30)) }
  (in_first, in_second, beyond_first) = (at(300, 230), at(800, 230), at(300, 100))
  expect river.country_at(in_first) == :rosmark and river.country_at(beyond_first) == :ambria

  river.cut(neck.find_all(river.channel)[0], 7)
  expect river.country_at(in_first) == :ambria and river.country_at(beyond_first) == :ambria
  expect river.country_at(in_second) == :rosmark
  expect river.lakes.map(lake => lake.year) == [7]
  expect border.encloses(river.lakes[0].shore, in_first)
}
