// A bay with scallops of just one age, on just one bed.
fn lone_group(bed: Bed, age: Int, count: Count) -> Stock {
  var counts: Stock = List.filled(bed_count, List.filled(age_count, 0))
  counts[Int(bed)][age] = count
  counts
}

fn ordinary(wind: Wind) -> Weather { Weather { wind, luck: List.filled(bed_count, 100) } }

test "larvae settle downstream, and the wind decides which way that is" {
  parents = lone_group(:gull_ledge, 5, 400_000)
  expect settle(parents, ordinary(:westerly), 1) == [0, 207_600, 364_100, 158_250, 264_250, 193_200]
  expect settle(parents, ordinary(:easterly), 1) == [454_300, 247_200, 154_550, 0, 0, 0]
}

test "nothing settles without grown parents" {
  young = lone_group(each(Bed.all), each(0..3), 1_000_000)
  expect settle(young, ordinary(each(Wind.all)), 1).sum() == 0
}

test "no number of larvae overfills a bed" {
  teeming: Stock = List.filled(bed_count, List.filled(age_count, 1_000_000_000_000))
  expect settle(teeming, ordinary(:westerly), 1)[0] == 699_300
}

test "the weather changes from year to year, and repeats with its seed" {
  years = List.filled_by(100, year => weather(7, year))
  expect 15 <= years.count(sky => sky.wind is :easterly) <= 35
  expect years.any(sky => sky.luck.any(luck => luck > 400))
  expect weather(7, 3) == years[3] and weather(8, 3) != years[3]
}

test "every bed begins with scallops of every age" (seed: u64, fleet_size: FleetSize) {
  expect first_stock(seed, fleet_size).all(counts => counts.all(count => count > 0))
}

// By chance, an age group's thickest bed is a later year's luckiest one time in six.
test "the first stock doesn't foretell the weather" {
  (age, year) = (each(0..age_count), each(1..age_count))
  hits = List.filled_by(120, seed => u64(seed)).count(seed => {
    (counts, luck) = (first_stock(seed, 1), weather(seed, year).luck)
    Bed.all.find_max_by(bed => counts[Int(bed)][age] / bed.size) == luck.find_max_by(it => it)
  })

  expect hits < 40
}
