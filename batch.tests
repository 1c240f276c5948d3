import ./samples { days }

fn Batch.scored(self, lane: Size) -> List<F32> { @sales.map(row => row[lane]) }

fn Batch.firsts(self, lane: Size) -> List<F32> {
  @first_sales.map(row => if row is some(firsts) { firsts[lane] } else { no_sales })
}

const x = no_sales

test "histories end together, and what's left over is closed" {
  batch = Batch([days("8 0"), days("9 9 9 9"), days("1 x 3")], [2, 0])
  expect batch.firsts(0) == [1.0, x, 3.0]
  expect batch.firsts(1) == [x, 8.0, 0.0]
  expect batch.firsts(each(2..width)) == [x, x, x]
  expect batch.scored(each(0..width)) == [x, x, x]
}

test "each weekday's first sales are set apart, however late they come" {
  batch = Batch([days("x 2 3 4 5 6 7  1 9 8"), days("1 2 x")], [0, 1])
  expect batch.firsts(0) == [x, 2.0, 3.0, 4.0, 5.0, 6.0, 7.0, 1.0, x, x]
  expect batch.scored(0) == [x, x, x, x, x, x, x, x, 9.0, 8.0]
  expect batch.firsts(1) == [x, x, x, x, x, x, x, 1.0, 2.0, x]
  expect batch.first_sales[9] is none
}

expect Batch([], []).sales.is_empty()
