import ./bay { RingMm, bed_count }
import ./books { Books }
import ./measures { Measure }

// A bay for four boats, where only the Middle Ground has scallops. They're all of age 5.
fn sea_with(count: dredging.Count) -> Sea {
  var sea = Sea { seed: 1, fleet_size: 4, stock: List.filled(bed_count, List.filled(age_count, 0)) }
  sea.stock[Int(Bed.middle_ground)][5] = count
  sea
}

fn towing(tows: Tows, ring: RingMm = 90) -> Orders {
  Orders { ring, tows: Map.of_pairs([(Bed.middle_ground, tows)]), close: Set() }
}

fn limited_to(limit_kg: Value) -> Measures {
  var in_force = Measures()
  in_force[:catch_limit(:middle_ground)] = Measure { value: limit_kg, last_year: 2 }
  in_force
}

test "catch, fuel and crushing go by the tows that the season leaves" {
  fleet = [towing(100), towing(50), towing(2)]
  Books { ledger, entries, report, .. } =
    books.write_up(sea_with(100_000), 2, Set(), limited_to(500), [], fleet, fleet)
  expect report.seasons.get(:middle_ground) == 33
  expect grams_landed(sea_with(100_000), fleet, :middle_ground, 34) == 508_113

  trips =
    entries.map(entry => entry.trips.map(trip => (trip.tows, trip.caught_by_age[5], trip.fuel)))
  expect trips == [[(33, 12_267, 12_400)], [(16, 5_947, 7_300)], []]
  expect entries[2].profit() == 0
  line = ledger[Int(Bed.middle_ground)][5]
  expect line.caught == 18_214 and line.died == 13_541
}

test "a limit is counted in grams, and leaves other beds alone" {
  var fleet = [towing(100), towing(50), towing(2)]
  for edit orders in fleet { orders.tows[:south_gut] = 7 }
  (limit_kg, percent, landed) = each(
    (1_104, 100, [(100, 26_881), (50, 13_440), (2, 537)]),
    (1_103, 99, [(99, 26_829), (49, 13_279), (1, 271)]),
  )
  Books { entries, report, .. } =
    books.write_up(sea_with(100_000), 2, Set(), limited_to(limit_kg), [], fleet, fleet)
  expect report.seasons.get(:middle_ground) == percent and report.seasons.size == 1
  for boat, entry in entries {
    expect (entry.trips[0].tows, entry.trips[0].caught_by_age[5]) == landed[boat]
    expect entry.trips[1].tows == 7
  }
}

// 220 tows land half of the bed, which is 27 kg.
test "a catch of exactly the limit is within it" {
  expect longest_season(sea_with(2_000), [towing(220)], :middle_ground, 27) == 100
  expect longest_season(sea_with(2_002), [towing(220)], :middle_ground, 27) == 99
}

test "a season can shrink to nothing, and is whole where nobody fishes" {
  (sea, tight) = (sea_with(100_000), limited_to(1))
  expect seasons(sea, Set(), tight, [towing(100)]).get(:middle_ground) == 0
  expect seasons(sea, Set(), tight, []).get(:middle_ground) == 100
  expect seasons(sea, Set.of([Bed.middle_ground]), tight, [towing(100)]).get(:middle_ground) == 100
}

// The first boat's 87th tow lowers the fleet's catch by one scallop.
test "the longest season within the limit is found, even if a shorter one is over it" {
  (sea, fleet) = (sea_with(700), [towing(100), towing(50), towing(2)])
  expect grams_landed(sea, fleet, :middle_ground, 86) == 7_020
  expect longest_season(sea, fleet, :middle_ground, 7) == 87
}
