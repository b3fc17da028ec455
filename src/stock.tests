test "an undredged group loses only its natural deaths" {
  expect toll(1_000, 0, 0, 0, 40).died == 500
  expect toll(1_000, 0, 4, 0, 40).died == 100
}

test "dredging crushes spat that it can't catch" { expect toll(1_000, 0, 0, 40, 40).died == 600 }

test "only what isn't caught can die, and the oldest all do" {
  expect toll(1_000, 1_000, 4, 40, 40).died == 0
  expect toll(1_000, 300, 9, 40, 40).died == 700
}

test "survivors move up one age group, and spat settle in the youngest" {
  tolls = List.filled_by(age_count, age => toll(1_000, if age == 4 { 500 } else { 0 }, age, 0, 40))
  lines = turn_over(tolls, 77)
  expect lines.map(line => line.closing) == [77, 500, 750, 880, 900, 450, 900, 880, 820, 650]
  expect lines[4] == Movement {
    opening: 1_000,
    caught: 500,
    died: 50,
    aged_out: 450,
    aged_in: 900,
    settled: 0,
    closing: 900,
  }
}

expect meat_grams([9, 0, 0, 0, 2, 0, 0, 0, 0, 1]) == 82
