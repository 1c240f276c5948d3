import system { FakeStdout }

test "the demo prints a baking list" {
  var stdout = FakeStdout.new()
  with Console = edit stdout { expect main() == 0 }
  expect stdout.out.utf8_lossy().lines() == [
    "Sourdough     bake 12 trays of 8 (forecast 83 ± 4, need 89)",
    "Croissant     bake 6 trays of 24 (forecast 156 ± 8, need 179, 35 short)",
    "Stollen       bake 1 tray of 4 (forecast 4 ± 3, need 4)",
    "Cardamom bun  too new, needs at least 4 more days",
    "Lunch roll    never sold on this weekday",
  ]
}
