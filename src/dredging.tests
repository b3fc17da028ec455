test "as many tows as the bed's area catch half of it, split by effort" {
  expect share(1_200, 40, [4_000]) == [600]
  expect share(1_200, 40, [1_000, 3_000]) == [150, 450]
  expect share(1_200, 40, [3_000, 0, 1_000]) == [450, 0, 150]
}

test "a second boat thins the first one's catch" {
  expect share(1_200, 40, [4_000, 4_000]) == [400, 400]
}

test "an odd scallop goes to nobody" {
  expect share(1, 1, [100_000, 100_000]) == [0, 0]
  expect share(4, 1, [100_000, 100_000, 100_000]) == [1, 1, 1]
}

test "an empty bed, and a bed with no boats" {
  expect share(0, 40, [4_000]) == [0]
  expect share(1_200, 40, []).is_empty()
}

test "the largest fleet leaves something on the fullest, smallest bed" {
  efforts: List<Effort> = List.filled(max_skippers, 100 * max_tows)
  expect share(1_000_000_000_000, 1, efforts).sum() == 999_990_000_000
}

test "wide rings put less effort on small scallops" {
  expect Dredge { tows: 10, ring: 102 }.effort_on(4) == 500
  expect Dredge { tows: 10, ring: 76 }.effort_on(4) == 1_000
}
