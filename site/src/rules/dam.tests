// Holds the gate open until it drops, and returns how many units went through.
fn drain(edit dam: Dam) -> Int {
  var count = 0
  while dam.release() { count += 1 }
  count
}

test "a flood spends what the dam holds, and then the gate drops" {
  var dam = Dam(5)
  expect dam.open()
  expect drain(edit dam) == 5
  expect dam.stored == 0 and not dam.is_open
}

test "an empty dam won't open, and a shut one releases nothing" {
  var empty = Dam(0), shut = Dam(4)
  expect not empty.open()
  expect not shut.release() and shut.stored == 4
}

test "a thaw in the middle of a flood is kept for the next one" {
  var dam = Dam(4)
  expect dam.open() and dam.release()
  dam.fill(3)
  expect not dam.open()
  expect drain(edit dam) == 3
  expect dam.stored == 3
}

test "water that doesn't fit spills" {
  var dam = Dam(10)
  dam.fill(3)
  expect dam.stored == 12 and dam.spilled == 1
}
