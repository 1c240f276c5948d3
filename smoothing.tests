expect default_grid.size == 300
expect grid([0.5], [], [0.5]).is_empty()

test "a grid is ordered by level, trend and season" {
  all = grid([0.0, 1.0], [0.25, 0.5], [0.125, 0.75])
  expect all.map(settings => "{settings.level} {settings.trend} {settings.season}") == [
    "0 0.25 0.125", "0 0.25 0.75", "0 0.5 0.125", "0 0.5 0.75",
    "1 0.25 0.125", "1 0.25 0.75", "1 0.5 0.125", "1 0.5 0.75",
  ]
}

test "a weight is a number from 0 to 1" {
  expect Weight.of(F32(each(0.0, 1.0))) is not none
  expect Weight.of(each(F32(-0.01), F32(1.01), F32.nan(), F32.infinity())) is none
}
