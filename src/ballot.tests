fn voting(beds: [Bed]) -> Orders { Orders { ring: 90, tows: Map(), close: Set.of(beds) } }

test "each bed needs its own majority" {
  fleet = [voting([:the_eddy, :south_gut]), voting([:the_eddy]), voting([:outer_bank])]
  expect closures(fleet) == Set.of([Bed.the_eddy])
}

test "a tie leaves a bed open, and so does a year with no votes" {
  expect closures([voting([:the_eddy]), voting([])]).is_empty()
  expect closures([]).is_empty()
}

test "the fleet may close the whole bay" { expect closures([voting(Bed.all)]).size == 6 }
