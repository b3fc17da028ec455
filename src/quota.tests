import ./bay { RingMm, bed_count }
import ./books { Books }
import ./measures { Measure }

// A bay for four boats, where only the Middle Ground has scallops. They're all of age 5.
fn sea_with(count: dredging.Count) -> Sea {
  var sea = Sea { seed: 1, fleet_size: 4, stock: List.filled(bed_count, List.filled(age_count, 0)) }
  sea.stock[Int(Bed.middle_ground)][5] = count
  sea
}

fn towing(tows: Tows, ring: RingMm = 90) -> Orders {
  Orders { ring, tows: Map.of_pairs([(Bed.middle_ground, tows)]), close: Set() }
}

fn limited_to(limit_kg: Value) -> Measures {
  var in_force = Measures()
  in_force[:catch_limit(:middle_ground)] = Measure { value: limit_kg, last_year: 2 }
  in_force
}

test "catch, fuel and crushing go by the tows that the season leaves" {
  fleet = [towing(100), towing(50), towing(2)]
  Books { ledger, entries, report, .. } =
    books.write_up(sea_with(100_000), 2, Set(), limited_to(500), fleet, [])
  expect report.season_tows.get(:middle_ground) == 24
  expect grams_landed(sea_with(100_000), fleet, :middle_ground, 25) == 516_159

  trips =
    entries.map(entry => entry.trips.map(trip => (trip.tows, trip.caught_by_age[5], trip.fuel)))
  expect trips == [[(24, 8_888, 9_700)], [(24, 8_888, 9_700)], [(2, 740, 3_100)]]
  line = ledger[Int(Bed.middle_ground)][5]
  expect line.caught == 18_516 and line.died == 13_580
}

test "a limit is counted in grams, and leaves other beds alone" {
  var fleet = [towing(100), towing(50), towing(2)]
  for edit orders in fleet { orders.tows[:south_gut] = 107 }
  (limit_kg, season, landed) = each(
    (1_104, none, [(100, 26_881), (50, 13_440), (2, 537)]),
    (1_103, some(99), [(99, 26_684), (50, 13_477), (2, 539)]),
  )
  Books { entries, report, .. } =
    books.write_up(sea_with(100_000), 2, Set(), limited_to(limit_kg), fleet, [])
  expect report.season_tows.get(:middle_ground) == season and not report.season_tows.has(:south_gut)
  for boat, entry in entries {
    expect (entry.trips[0].tows, entry.trips[0].caught_by_age[5]) == landed[boat]
    expect entry.trips[1].tows == 107
  }
}

fn season_for(count: dredging.Count, fleet: [Orders], limit_kg: Value) -> Season? {
  choose_seasons(sea_with(count), Set(), limited_to(limit_kg), fleet).get(:middle_ground)
}

// 220 tows land half of the bed, which is 27 kg.
test "a catch of exactly the limit is within it" {
  expect season_for(2_000, [towing(220)], 27) is none
  expect season_for(2_000, [towing(1_000)], 27) == 220
  expect season_for(2_002, [towing(220)], 27) == 219
}

test "a season can shrink to nothing, and isn't set where nobody fishes" {
  expect season_for(100_000, [towing(100)], 1) == 0
  expect season_for(100_000, [], 1) is none
  expect choose_seasons(sea_with(100_000), Set.of([Bed.middle_ground]), limited_to(1), [
    towing(100),
  ]).is_empty()
}

// The first boat's 79th tow lowers the fleet's catch by one scallop.
test "the longest season within the limit is found, even if a shorter one is over it" {
  fleet = [towing(100), towing(50), towing(2)]
  expect grams_landed(sea_with(700), fleet, :middle_ground, 78) == 7_020
  expect season_for(700, fleet, 7) == 79
}

// The bed is so bare that the big boat's second tow makes the others' shares round down to 0.
test "a season isn't 0 while a longer one is within the limit, even if one tow each is too much" {
  sea = Sea { ..sea_with(5_600), fleet_size: 100 }
  fleet = [towing(150)] + List.filled(99, towing(1))
  expect grams_landed(sea, fleet, :middle_ground, 1) == 2_700
  expect grams_landed(sea, fleet, :middle_ground, 38) == 999
  expect grams_landed(sea, fleet, :middle_ground, each(39..=150)) > 1_000
  expect choose_seasons(sea, Set(), limited_to(1), fleet).get(:middle_ground) == 38
}
