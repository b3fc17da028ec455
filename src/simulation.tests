fn towing(bed: Bed, tows: Tows, ring: RingMm = 60) -> Orders {
  Orders { ring, tows: Map.of_pairs([(bed, tows)]), close: Set() }
}

// A bay for two boats, with 10,000 scallops in every age group. The Eddy's area is 50.
fn even_sea() -> Sea {
  Sea { seed: 1, fleet_size: 2, stock: List.filled(bed_count, List.filled(age_count, 10_000)) }
}

test "two boats share a bed by their tows, and the ledger has their sum" {
  outcome = play(even_sea(), 1, Set(), [towing(:the_eddy, 10), towing(:the_eddy, 40)])
  expect outcome.landed(:the_eddy, 0)[5] == 1_000 and outcome.landed(:the_eddy, 1)[5] == 4_000
  expect outcome.ledger[Int(Bed.the_eddy)][5].caught == 5_000
  expect outcome.landed(:outer_bank, 0).sum() == 0
}

test "wide rings let small scallops through, for a boat with narrow ones to catch" {
  outcome = play(even_sea(), 1, Set(), [towing(:the_eddy, 25, 110), towing(:the_eddy, 25, 60)])
  expect outcome.landed(:the_eddy, 0)[3] == 0 and outcome.landed(:the_eddy, 1)[3] == 3_333
  expect outcome.landed(:the_eddy, 0)[8] == 2_500 and outcome.landed(:the_eddy, 1)[8] == 2_500
}

test "a closed bed fares as if nobody had gone to sea" {
  outcome = play(even_sea(), 1, Set.of([Bed.the_eddy]), [towing(:the_eddy, 1_000)])
  expect outcome.landed(:the_eddy, 0).sum() == 0
  expect outcome.ledger == play(even_sea(), 1, Set(), []).ledger
}

test "dredging the Outer Bank costs Gull Ledge its spat" {
  spat = [0, 1_000].map(
    tows => play(even_sea(), 2, Set(), [towing(:outer_bank, Tows(tows))]).ledger[Int(
      Bed.gull_ledge
    )][0].settled
  )
  expect spat[1] < spat[0]
}

test "the order of the fleet changes nothing" (
  seed: u64,
  closed: Set<Bed>,
  first: Orders,
  second: Orders,
  third: Orders,
) {
  sea = Sea(seed, 3)
  (one, other) =
    (play(sea, 1, closed, [first, second, third]), play(sea, 1, closed, [third, first, second]))
  expect one.ledger == other.ledger
  expect Bed.all.all(
    bed => one.landed(bed, 0) == other.landed(bed, 1) and one.landed(bed, 2) == other.landed(bed, 0)
  )
}
