import ./samples { at, channel_with, loop_at, two_loops }

test "a cut hands over its loop, and the lake that's left is no border" {
  var river = River { channel: channel_with(loop_at(300, 30) + loop_at(800, 30)) }
  (in_first, in_second, beyond_first) = (at(300, 230), at(800, 230), at(300, 100))
  expect river.country_at(in_first) == :rosmark and river.country_at(beyond_first) == :ambria

  river.cut(neck.find_all(river.channel)[0], 7)
  expect river.country_at(in_first) == :ambria and river.country_at(beyond_first) == :ambria
  expect river.country_at(in_second) == :rosmark
  expect river.lakes.map(lake => lake.year) == [7]
  expect border.encloses(river.lakes[0].shore, in_first)
}

// The necks cost 4 and 8, and a surge that's just arriving has had no time to wear them.
test "a surge cuts a neck only if it's as high as the price" {
  (which, price) = each((0, 4), (1, 8))
  height = each(3, 4, 7, 8)
  var river = two_loops().river
  target = neck.find_all(river.channel)[which]
  var surges: List<Surge> = [Surge { height, front: target.from }]
  necks = river.flow(edit surges, 0)
  expect (river.lakes.size, necks.size) == if height >= price { (1, 1) } else { (0, 2) }
}

test "banks that touch fall in without a flood, and the river creeps when it's calm" {
  var river = River { channel: channel_with(loop_at(300, 30) + loop_at(800, 17)) }
  var surges = List<Surge>()
  expect river.flow(edit surges, 0).size == 1
  expect river.lakes.size == 1 and border.encloses(river.lakes[0].shore, at(800, 230))

  before = river.channel
  _ = river.flow(edit surges, 0)
  expect river.channel != before and river.lakes.size == 1
}
