test "an address has the valley, and each flood's first tick and units" {
  floods = [Flood { tick: 0, units: 6 }, Flood { tick: 200, units: 9 }]
  expect address(:charted(:first_thaw), floods) == "/?valley=first_thaw&floods=0x6-200x9"
  expect address(:uncharted(6), []) == "/?valley=6&floods="
}

test "floods are read back just as they were written" (pairs: List<(u16, u8)>) {
  floods = pairs.map(((tick, units)) => Flood { tick, units })
  expect parse_floods(spelled(floods)) == floods
}

test "no other form is read" {
  text = each(
    "0x6-",
    "-0x6",
    "0x6--40x1",
    "-",
    "0",
    "0x",
    "x6",
    "0x6x1",
    "0X6",
    "0x6,40x1",
    " 0x6",
    "0x6 ",
    "+0x6",
    "0x+6",
    "00x6",
    "0x06",
    "0x1.5",
    "1e2x1",
    "0x-1",
    "٣x1",
    "99999999999999999999x1",
  )

  expect parse_floods(text) is none
}
