test "a wave is as high as its dice add up to" {
  expect wave_of([4, 1, 4, 6, 4, 2], 4) == Wave { face: 4, size: 3 }
  expect wave_of([4, 1, 4, 6, 4, 2], 4).height() == 12
  expect wave_of([4, 1, 4, 6, 4, 2], 5).height() == 0
}

test "a reroll leaves the kept dice in their places" {
  expect reroll([4, 1, 4, 6, 4, 2], 4, [1, 2, 3, 4, 5, 6]) == [4, 2, 4, 4, 4, 6]
}

test "the fewer dice are rolled, the less likely a match is" {
  chances = faces.map(size => Wave { face: 3, size }.chance_to_grow())
  expect chances == [60, 52, 42, 31, 17, 0]
}
