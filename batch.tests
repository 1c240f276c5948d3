import ./samples { days, sold_for }

fn Batch.scored(self, lane: Size) -> List<F32> { @demand.map(row => row[lane]) }

fn Batch.firsts(self, lane: Size) -> List<F32> { @first_seasons.map(row => row[lane]) }

const x = blank

test "histories end together, and what's left over is closed" {
  batch = Batch([days("8 0 x x x x x  6 5"), days("9 9 9 9"), days("1 x 3 x x x x  2 x 4")], [2, 0])
  expect batch.firsts(0) == [1.0, 0.0, 3.0, 0.0, 0.0, 0.0, 0.0]
  expect batch.firsts(1) == [0.0, 8.0, 0.0, 0.0, 0.0, 0.0, 0.0]
  expect batch.scored(0) == [2.0, x, 4.0]
  expect batch.scored(1) == [x, 6.0, 5.0]
  expect batch.scored(each(2..width)) == [x, x, x]
  expect batch.weekdays == [0, 1, 2] and batch.days == 10
  expect batch.scored_days[..3] == [2, 2, 0]
  expect batch.peak_demand[..3] == [4.0, 8.0, 0.0]
}

test "each weekday's first demand is set apart, however late it comes" {
  batch = Batch([days("x 2 3 x 5 6 7  1 9 8 4"), days("1 2 x")], [0, 1])
  expect batch.firsts(0) == [1.0, 2.0, 3.0, 0.0, 5.0, 6.0, 7.0]
  expect batch.firsts(1) == [0.0, 1.0, 2.0, 0.0, 0.0, 0.0, 0.0]
  expect batch.scored(0) == [9.0, 8.0, x]
  expect batch.late_starts.map(start => (start.row, start.demand[0], start.demand[1]))
    == [(2, 4.0, x)]
}

test "a day when every lane is closed has no row" {
  batch = Batch([days("1 2 3 4 5 6 7  1 x x 4"), days("1 2 3 4 5 6 7  x x 3 x")], [0, 1])
  expect batch.weekdays == [0, 2, 3]
}

test "every day is read, wherever a history starts and ends in a block" {
  longest = each(63, 64, 65, 100)
  histories = List.filled_by(width, lane => {
    List.filled_by(longest - 3 * lane, at => Day.sold(u32(1000 * lane + at)))
  })

  batch = Batch(histories, List<Size>.filled_by(width, lane => lane))
  for lane, history in histories {
    later = List.filled_by(history.size - 7, at => F32(1000 * lane + 7 + at))
    expect batch.scored(lane) == List.filled(3 * lane, x) + later
    expect batch.scored_days[lane] == later.size
  }
}

test "the largest order isn't taken for a closed day" {
  expect Batch([sold_for(8, u32.max_value())], [0]).scored(0) == [F32(u32.max_value())]
}

expect Batch([], []).demand.is_empty()
