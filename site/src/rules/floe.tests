import ./samples { glacier_floe, reef_floe, thick_floe, thin_floe }

test "a wave washes every ledge that it reaches, even if only just" {
  expect thick_floe.fish_washed_by(Wave { face: 3, size: 2 }) == 0
  expect thick_floe.fish_washed_by(Wave { face: 4, size: 2 }) == 1
  expect thick_floe.fish_washed_by(Wave { face: 5, size: 3 }) == 3
  expect thick_floe.fish_washed_by(Wave { face: 5, size: 4 }) == 7
}

test "four of a kind tip thin ice, and five tip thick ice" {
  expect thin_floe.fish_washed_by(Wave { face: 1, size: 3 }) == 0
  expect thin_floe.fish_washed_by(Wave { face: 1, size: 4 }) == 7
  expect thick_floe.fish_washed_by(Wave { face: 1, size: 4 }) == 0
  expect thick_floe.fish_washed_by(Wave { face: 1, size: 5 }) == 7
}

test "the best wave is the one that catches most, which isn't always the highest" {
  expect thin_floe.best_wave([6, 6, 1, 1, 1, 1]) == Wave { face: 1, size: 4 }
  expect thick_floe.best_wave([1, 1, 1, 1, 6, 6]) == Wave { face: 6, size: 2 }
  expect thick_floe.best_wave([1, 2, 3, 6, 4, 5]) == Wave { face: 6, size: 1 }
}

test "only height counts at a glacier, even with six alike" {
  expect [1, 2, 3, 4].map(face => glacier_floe.fish_washed_by(Wave { face, size: 6 }))
    == [0, 1, 3, 7]
  expect glacier_floe.best_wave([6, 1, 1, 1, 1, 1]) == Wave { face: 6, size: 1 }
}

test "a wave of 16 gets over a reef, and a taller one catches nothing and tips nothing" {
  expect reef_floe.fish_washed_by(Wave { face: 5, size: 3 }) == 3
  expect reef_floe.fish_washed_by(Wave { face: 4, size: 4 }) == 7
  too_tall = each(Wave { face: 6, size: 3 }, Wave { face: 4, size: 5 }, Wave { face: 3, size: 6 })
  expect reef_floe.fish_washed_by(too_tall) == 0 and not reef_floe.is_tipped_by(too_tall)
}

test "at a reef, a wave that breaks is the best only if no set catches a fish" {
  expect reef_floe.best_wave([6, 4, 6, 2, 4, 6]) == Wave { face: 4, size: 2 }
  expect reef_floe.best_wave([4, 6, 6, 6, 6, 5]) == Wave { face: 6, size: 4 }
}
