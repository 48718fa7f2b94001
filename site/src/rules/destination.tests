test "a destination is found again by its name" (destination: Destination) {
  expect Destination.named(destination.name()) == destination
}

test "a name that means nothing leads to the first valley" {
  expect Destination.named(each("", "0", "1000", "-3", "atlantis")) == :charted(:first_thaw)
}
