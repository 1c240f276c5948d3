import ./batch { Batch, blank }
import ./plain
import ./samples { days }

// What the last day counts as, which a batch and the plain version have to agree on.
fn last_counts_as(history: [Day]) -> u32 {
  units = plain.demands(history)[history.size - 1] else panic("the last day is closed")
  batch = Batch([copy history], [0])
  held = if batch.demand.last() is some(row) {
    row
  } else {
    batch.first_seasons[(history.size - 1) % 7]
  }

  expect held[0] == F32(units)
  units
}

// Days that are a week apart, with the shop closed between them.
fn weekly(text: Str) -> List<Day> { days(text.words().list().join(" x x x x x x ")) }

test "a sold-out day counts as its units and their square root, as far as a u32 goes" {
  expect last_counts_as(days("0!")) == 0
  expect last_counts_as(days("1!")) == 2
  expect last_counts_as(days("80!")) == 88
  expect last_counts_as(days("81!")) == 90
  expect last_counts_as(days("4294901759!")) == 4_294_967_294
  expect last_counts_as(days(each("4294901761!", "4294967295!"))) == 4_294_967_295
}

test "or as the middle one of the three weeks before, if that's more" {
  expect last_counts_as(weekly(each("60 70 90 5!", "70 90 60 5!", "90 60 70 5!"))) == 70
  expect last_counts_as(weekly("60 70 90 64!")) == 72
}

test "closed days are skipped, and the lower of two is taken" {
  expect last_counts_as(weekly(each("x 60 90 5!", "90 x 60 5!", "60 90 x 5!", "90 60 5!"))) == 60
  expect last_counts_as(weekly(each("90 x x 5!", "90 x 5!", "90 5!"))) == 90
  expect last_counts_as(weekly("90 0 x 5!")) == 7
  expect last_counts_as(weekly("100 x x x 5!")) == 7
}

test "an earlier sold-out day lends what it counts as, and not what it sold" {
  history = weekly("100 60 5! 90 5! 99! 0!")
  expect [2, 4, 5, 6].map(weeks => last_counts_as(history[..7 * weeks + 1])) == [60, 60, 108, 90]
}

test "a batch counts each day as the plain version does, across its blocks" (
  a: List<Day>,
  b: List<Day>,
) {
  histories: List<List<Day>> = [a + b + a, b + a + a + b + b]
  batch = Batch(histories, [0, 1])
  for lane, history in histories {
    var was_open = [false; week], scored = List<F32>(), peak: u32 = 0
    for at, amount in plain.demands(history) {
      units = amount else continue
      if was_open[at % week] { scored.push(F32(units)) }
      (was_open[at % week], peak) = (true, max(peak, units))
    }

    expect batch.demand.map(row => row[lane]).filter(units => units != blank) == scored
    expect batch.peak_demand[lane] == F32(peak)
  }
}
