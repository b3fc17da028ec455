expect cost(:outer_bank, 10) == 6_500

test "estimates are unbiased, and mostly within their margin" {
  var rng = random.new(1)
  stations = Stations(each(4, 16, 64))
  surveys = List.filled_by(200, _ => estimate(List.filled(10, 1_000_000), stations, edit rng))
  counts = surveys.flat_map(found => found.count_by_age)
  expect 980_000 < counts.sum() / 2_000 < 1_020_000

  margin = surveys[0].margin_percent * 10_000
  expect 1_860 <= counts.count(count => (count - 1_000_000).abs() <= margin) <= 1_940
}

test "a survey finds nothing where there's nothing" {
  var rng = random.new(1)
  expect estimate(List.filled(10, 0), 1, edit rng)
    == Estimate { count_by_age: List.filled(10, 0), meat_kg: 0, margin_percent: 113 }
}
