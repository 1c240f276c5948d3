import system { FakeStdout }

test "the demo prints a baking list" {
  var stdout = FakeStdout.new()
  with Console = edit stdout { main() }
  expect stdout.out.utf8_lossy().lines() == [
    "Sourdough     bake 83, give or take 3 (level 0.02, trend 0.2, season 0.2)",
    "Croissant     bake 156, give or take 8 (level 0.5, trend 0.2, season 0.5)",
    "Stollen       bake 4, give or take 3 (level 0.7, trend 0.2, season 0.5)",
    "Cardamom bun  too new, needs at least 4 more days",
    "Lunch roll    never sold on this weekday",
  ]
}
