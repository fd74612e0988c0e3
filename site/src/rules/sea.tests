test "a floe's ledges rise like stairs, and one die never reaches a fish" (sea: Sea, index: u8) {
  ledges = hunt_in(sea, :open_sea, index).now.floe.ledges
  expect 6 < ledges[0].height < ledges[1].height < ledges[2].height
}

test "the dice are fair" {
  var counts = [0; 6]
  for index in 0..1000 {
    for die in hunt_in(7, :open_sea, index).now.dice { counts[die - 1] += 1 }
  }

  expect counts.all(count => 900 < count < 1100)
}

test "a sea is the same each time, and unlike the next" {
  expect hunt_in(7, :open_sea, 3) == hunt_in(7, :open_sea, 3)
  expect hunt_in(7, :open_sea, 3) != hunt_in(8, :open_sea, 3)
    and hunt_in(7, :open_sea, 3) != hunt_in(7, :open_sea, 4)
}
