expect Bed.all.size == bed_count

test "currents never make larvae" { expect drift(each(Wind.all), each(Bed.all)).sum() <= 100 }

test "rings keep half of the scallops that are their own size" {
  expect percent_kept(102, 4) == 50
  expect percent_kept(102, 3) == 7
  expect percent_kept(102, 2) == 0
  expect percent_kept(102, 6) == 100
}
