test "notice has run from the very moment that it gave" {
  may_end_at = Moment.from_seconds(1_800_000_000)
  expect check_has_run(may_end_at, may_end_at - 1ms) fails error.Error { status: 409, .. }
  check_has_run(may_end_at, may_end_at + each(0s, 1ms, 24h))
}
