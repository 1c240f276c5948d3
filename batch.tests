import ./samples { days }

fn Batch.lane(self, lane: Size) -> List<F32> { @sales.map(row => row[lane]) }

test "histories end together, and what's left over is closed" {
  batch = Batch([days("8 0"), days("9 9 9 9"), days("1 x 3")], [2, 0])
  expect batch.lane(0) == [1.0, no_sales, 3.0]
  expect batch.lane(1) == [no_sales, 8.0, 0.0]
  expect batch.lane(each(2..width)) == [no_sales, no_sales, no_sales]
}

test "each weekday's first sales are marked, however late they come" {
  batch = Batch([days("x 2 3 4 5 6 7  1 2"), days("1 2")], [0, 1])
  expect batch.first_sales == [0, 1, 1, 1, 1, 1, 1, 3, 2]
}

expect Batch([], []).sales.is_empty()
