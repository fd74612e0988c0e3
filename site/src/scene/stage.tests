import ../rules/samples { reef_floe, thick_floe }

const fives = Wave { face: 5, size: 3 }
const building = Stage { hunter: :player, number: 1, floe: thick_floe, wave: fives, outcome: none }

test "the wave rises to its height, and waits there until it's sent" {
  motion = settled(building)
  expect motion.wave_height == 15.0 and motion.crest_x() == wave_start
  expect settled(Stage { ..building, outcome: :sent(fives) }).crest_x() > width
}

test "a wave that collapses sinks where it stands" {
  motion = settled(Stage { ..building, outcome: :collapsed(fives) })
  expect motion.wave_height < 0.01 and motion.crest_x() == wave_start
}

test "a new hunt's wave starts over, even if it goes at once" {
  sent = Stage { ..building, outcome: :sent(fives) }
  var motion = settled(sent)
  motion.advance(Stage { ..sent, number: 2 }, 0.0)
  expect motion.crest_x() == wave_start
}

test "a wave that's too tall stands until it's sent, and then falls at the reef" {
  sixes = Wave { face: 6, size: 3 }
  standing = Stage { ..building, floe: reef_floe, wave: sixes }
  expect settled(standing).wave_height == 18.0 and settled(standing).since_break() == 0.0
  broken = settled(Stage { ..standing, outcome: :sent(sixes) })
  expect wave_start < broken.crest_x() < reef_x and broken.wave_height < 0.01
}

test "a wave that isn't too tall goes over the reef" {
  motion = settled(Stage { ..building, floe: reef_floe, outcome: :sent(fives) })
  expect motion.crest_x() > width and motion.since_break() == 0.0
}
