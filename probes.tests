import random
import ./bench/made_up
import ./history { Day }

// One probe on one product, a day at a time and in F64. Returns its squared error, and [w, a, b, c]
// for each scored day.
fn model(history: [Day], gains: Gains) -> (F64, List<[F64; 4]>) {
  (alpha, beta, gamma) = (F64(gains.level), F64(gains.trend), F64(gains.season))
  var level = 0.0, trend = 0.0, seasons: [F64?; 7] = [none; 7]
  var misses = List<F64?>.filled(history.size, none)
  for at, day in history {
    :sold(units) = day else continue
    season = seasons[at % 7] else {
      seasons[at % 7] = F64(units) - level
      continue
    }

    miss = F64(units) - (level + trend + season)
    (level, trend) = (level + trend + alpha * miss, trend + beta * miss)
    seasons[at % 7] = season + gamma * miss
    misses[at] = miss
  }

  var a = 0.0, b = 0.0, c = [0.0; 7], squares = 0.0, terms = List<[F64; 4]>()
  for at, day in reverse history {
    if misses[at] is some(miss) {
      w = miss - alpha * a - beta * b - gamma * c[at % 7]
      terms.push([w, a, b, c[at % 7]])
      (a, b, squares) = (a + w, b + a + w, squares + miss * miss)
      c[at % 7] += w
    } else if day is :sold(_) {
      a -= c[at % 7]
    }
  }

  (squares, terms)
}

test "the sums are those of a plain model" (seed: u32) {
  var rng = random.new(seed)
  histories = List.filled_by(3, _ => made_up.history(edit rng, 30 + rng.below(70)))
  sums = run(Batch(histories, [0, 1, 2]))
  for lane, history in histories {
    (i, j) = (rng.between(1, 3), rng.below(2))
    ((squares, xs), (_, ys)) = (model(history, probes[i]), model(history, probes[j]))
    expect (F64(sums.squared_error[i][lane]) - squares).abs() <= 0.001 * squares

    for (sum, parts) in [
      (sums.weight, [1.0, 0.0, 0.0, 0.0]),
      (sums.level, [0.0, 1.0, 0.0, 0.0]),
      (sums.trend, [0.0, 0.0, 1.0, 0.0]),
      (sums.season, [0.0, 0.0, 0.0, 1.0]),
      (sums.level_plus_season, [0.0, 1.0, 0.0, 1.0]),
      (sums.trend_plus_season, [0.0, 0.0, 1.0, 1.0]),
    ] {
      var exact = 0.0, size = 0.0
      for at in 0..xs.size {
        var x = 0.0, y = 0.0
        for part in 0..4 {
          (x, y) = (x + parts[part] * xs[at][part], y + parts[part] * ys[at][part])
        }

        (exact, size) = (exact + x * y, size + x * x + y * y)
      }

      expect (F64(sum[pair(i, j)][lane]) - exact).abs() <= 0.001 * size
    }
  }
}

expect run(Batch([], [])).weight == no_pairs
