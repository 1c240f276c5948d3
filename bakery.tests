import random
import sim
import ./bench/made_up
import ./samples {
  closed_for, croissants, days, fitted, halves, last_step, one_week, overflowing, overreacting,
  rounded, sold_for, sold_out_for, three_weeks, unmoving, weeks_beginning,
}

// A product's outcome in a call of its own, which the plain version has to give too.
fn agreed(history: [Day], candidates: [Settings] = default_grid, ahead: Int = 1) -> Outcome {
  answer = forecast_all([copy history], candidates, DaysAhead(ahead))[0]
  expect answer == plain.forecast(history, candidates, DaysAhead(ahead))
  answer
}

fn about_twenty(count: Size) -> List<Day> {
  List.filled_by(count, at => Day.sold(u32(18 + at % 5)))
}

// Histories of all lengths, with many near the shortest that can be fitted. Some have sold out.
fn any_histories(edit rng: random.Rng, count: Size) -> List<List<Day>> {
  List.filled_by(count, _ => {
    size = rng.below(if rng.chance(0.5) { 25 } else { 90 })
    var history = made_up.history(edit rng, size)
    if rng.chance(0.3) { made_up.sell_out(edit rng, edit history, rng.float()) }
    history
  })
}

// There are few weights to choose from, and they include both ends, so ties are common.
fn any_candidates() -> List<Settings> {
  weights: List<Weight> = [0.0, 0.1, 0.3, 0.9, 1.0]
  List.filled_by(1 + Sim.below(10), _ => {
    Settings { level: sim.one_of(weights), trend: sim.one_of(weights), season: sim.one_of(weights) }
  })
}

// --- Each product gets its own outcome, which is the plain version's ---

expect forecast_all([]).is_empty()

test "each product in a batch gets its own outcome" {
  outcomes = forecast_all([
    [],
    days("1 2 3 4 5 6 7  1 2 3 4 5 6"),
    days("1 2 3 4 5 6 7  1 2 3 4 5 6 7"),
    days("x 2 3 4 5 6 7  x 2 3 4 5 6 7  x 2 3 4 5 6 7"),
    closed_for(100),
  ])

  expect outcomes == [
    :too_short(7),
    :too_short(1),
    :fitted(Forecast { units: 1.0, typical_error: 0.0, settings: default_grid[0] }),
    :unseen_weekday,
    :too_short(7),
  ]
}

test "outcomes come back in the order of the histories, across several batches" {
  count = each(15, 16, 17, 50)
  histories = List.filled_by(count, at => sold_for(14 + at * 7 % 11, u32(at)))
  units = forecast_all(histories, [halves]).map(result => fitted(result).units)
  expect units == List.filled_by(count, at => F32(at))
}

test "each product gets what the plain version gives it alone, in any company" (
  seed: u32,
  ahead: DaysAhead,
) {
  var rng = random.new(seed)
  var histories = any_histories(edit rng, rng.below(40))
  candidates = any_candidates()
  for _ in 0..2 {
    for product, result in forecast_all(histories, candidates, ahead) {
      expect result == plain.forecast(histories[product], candidates, ahead)
    }

    rng.shuffle(edit histories)
  }
}

test "so does a product with any sales and closures at all" (
  a: List<Day>,
  b: List<Day>,
  ahead: DaysAhead,
) {
  histories: List<List<Day>> = [a + b + a, b + a + a + b + b, b]
  candidates = any_candidates()
  expect forecast_all(histories, candidates, ahead)
    == plain.forecast_all(histories, candidates, ahead)
}

// --- The best settings are chosen ---

test "the best settings win from any place in the list, and a tie goes to the first" {
  // With a level weight of 1 the season's weight makes no difference, so all such settings tie.
  jump = days("10 10 10 10 10 10 10  10 50 50 50 50 50 50")
  (count, first_best) = (each(1..10), each(0..9))
  if first_best >= count { return }
  candidates = List.filled_by(count, at => {
    Settings { level: if at < first_best { 0.5 } else { 1.0 }, trend: 0.0, season: F32(at) / 16.0 }
  })

  expect fitted(agreed(jump, candidates)).settings == candidates[first_best]
}

test "no candidate fits better by itself than the one that's chosen" (seed: u32) {
  var rng = random.new(seed)
  histories = any_histories(edit rng, 8)
  candidates = any_candidates()
  chosen = forecast_all(histories, candidates)
  for candidate in candidates {
    for product, single in forecast_all(histories, [candidate]) {
      if single is :fitted(other) {
        expect fitted(chosen[product]).typical_error <= other.typical_error
      }
    }
  }
}

test "settings that overflow are passed over, and spoil no other lane" {
  expect fitted(agreed(overflowing, [overreacting, halves, overreacting])).settings == halves

  outcomes = forecast_all([overflowing, sold_for(14, 5)], [overreacting])
  expect outcomes[0] == :unstable
  expect fitted(outcomes[1]).units == 5.0
}

// --- A forecast continues the sales, and is never negative ---

test "a weekly pattern is continued, whichever weekday tomorrow is" {
  pattern: List<u32> = [20, 22, 25, 24, 40, 90, 60]
  size = each(14..22)
  forecast = fitted(agreed(List.filled_by(size, at => Day.sold(pattern[at % 7]))))
  expect forecast.units == F32(pattern[size % 7])
  expect forecast.typical_error == 0.0
}

test "a steady rise is continued" {
  forecast = fitted(agreed(List.filled_by(140, at => Day.sold(u32(50 + 2 * at)))))
  expect forecast.units.is_near(330.0, 0.1)
}

test "a weekday that opens late starts from the level of its time" {
  // Sales have doubled by the time of the first Sunday, which sells 25 more than other days.
  no_sundays = days("x 50 50 50 50 50 50  x 100 100 100 100 100 100  x 100 100 100 100 100 100")
  history = no_sundays + days("125 100 100 100 100 100 100")
  expect fitted(agreed(history, [Settings { level: 1.0, trend: 0.0, season: 0.0 }])).units == 125.0
}

test "a fall that would pass zero stops there" {
  falling = days("90 90 90 90 90 90 90  90 90 75 60 45 30 15 0")
  expect fitted(agreed(falling, [last_step])).units == 0.0
}

// --- A closed day isn't a day without demand ---

test "closed days aren't days without demand" {
  holiday = closed_for(each(0..16))
  forecast = fitted(agreed(sold_for(14, 30) + holiday))
  expect forecast.units == 30.0 and forecast.typical_error == 0.0
}

test "a closed day doesn't shift the weekdays" {
  expect fitted(agreed(days("70 1 2 3 4 5 6  70 1 x 3 4 5 6  70 1 2 x x 5 6"))).units == 70.0
}

test "a product that's only baked on Saturdays is forecast for Saturdays" {
  weeks = List.filled_by(8 * 7, at => if at % 7 == 0 { Day.sold(12) } else { Day.closed })
  expect fitted(agreed(weeks)).units == 12.0
  expect agreed(weeks + [Day.sold(12)]) == :unseen_weekday
}

test "with no sell-outs, a late start or one to three closed weeks keep tomorrow's outcome" (
  seed: u32,
) {
  var rng = random.new(seed)
  history = made_up.history(edit rng, 60)
  at = rng.below(61)
  late_start = closed_for(rng.below(10)) + history
  holiday = history[..at] + closed_for(7 * rng.between(1, 3)) + history[at..]
  outcomes = forecast_all([history, late_start, holiday], any_candidates())
  expect outcomes[1] == outcomes[0] and outcomes[2] == outcomes[0]
}

// --- A sold-out day counts as an estimate of its demand ---

test "selling out raises a forecast, and running out early after usual weeks doesn't lower it" {
  expect rounded(agreed(days("80! 62 x 40 38 44 55").repeat(3))) == "88.00 ± 0.00"
  expect rounded(agreed(three_weeks + days("10! 62 x 40 38 44 55"))) == "80.00 ± 0.00"
}

test "settings are fitted to what the sold-out days count as" {
  answer = agreed(weeks_beginning(days("100 60 5! 90 5! 99! 0!")))
  expect rounded(answer) == "87.02 ± 9.85"
  expect fitted(answer).settings == Settings { level: 0.02, trend: 0.0, season: 0.3 }
  expect answer == agreed(weeks_beginning(days("100 60 60 90 60 108 90")))
  expect rounded(agreed(weeks_beginning(days("100 x x x 5!")))) == "93.80 ± 18.62"
}

test "a sold-out day is an open day, for every flag" {
  expect agreed(sold_out_for(13, 9)) == :too_short(1)
  expect rounded(agreed(sold_out_for(14, 9) + closed_for(84))) == "12.00 ± 0.00"
  expect agreed(sold_out_for(14, 9) + closed_for(91)) == :stale(98)
}

// --- The weekday asked about has to have been on sale lately ---

test "it's the weekday asked about that has to have been seen" {
  expect agreed(three_weeks, ahead: 3) == :unseen_weekday

  closed_tomorrow = three_weeks + days("80 62")
  expect agreed(closed_tomorrow, ahead: 1) == :unseen_weekday
  expect rounded(agreed(closed_tomorrow, ahead: 2)) == "40.00 ± 0.00"
  expect agreed(one_week, ahead: 4) == :too_short(7)
  expect agreed([], ahead: 7) == :too_short(7)
}

test "last season's sales don't pass for today's" {
  stollen = sold_for(35, 40) + days("20 10 5 2 1 0 0") + closed_for(323)
  expect agreed(stollen) == :stale(329)
  expect agreed(stollen + sold_for(6, 40)) == :stale(336)

  reopened = agreed(stollen + sold_for(7, 40))
  expect rounded(reopened) == "40.23 ± 7.27"
  expect fitted(reopened).settings == Settings { level: 0.9, trend: 0.0, season: 0.05 }
}

test "nor does one Sunday two years ago, whatever has sold on other weekdays" {
  var history = days("500 20 20 20 20 20 20")
  for _ in 0..103 { history += days("x 20 20 20 20 20 20") }
  expect agreed(history) == :stale(728)
}

test "a weekday is stale after more than 91 days, and not at 91" {
  expect rounded(agreed(three_weeks + closed_for(84))) == "80.00 ± 0.00"
  expect rounded(agreed(three_weeks + closed_for(90))) == "55.00 ± 0.00"
  expect agreed(three_weeks + closed_for(91)) == :stale(98)
}

test "a weekday's age is counted back from the day asked about" {
  without_second = days("80 x x 40 38 44 55")
  expect rounded(agreed(three_weeks + without_second.repeat(12), ahead: 2)) == "62.00 ± 0.00"
  expect agreed(three_weeks + without_second.repeat(13), ahead: 2) == :stale(98)
  expect rounded(agreed(three_weeks + without_second.repeat(13), ahead: 1)) == "80.00 ± 0.00"

  // It can be more than the history's 99 days.
  first_day_only = days("9 1 1 1 1 1 1  x 1 1 1 1 1 1  x 1") + closed_for(83)
  expect agreed(first_day_only, ahead: 7) == :stale(105)
}

test "closed weeks at the end keep tomorrow's outcome, until its weekday is stale" (seed: u32) {
  var rng = random.new(seed)
  history = made_up.history(edit rng, 40) + days("9 x x x x x x")
  weeks = rng.below(26)
  outcomes = forecast_all([history, history + closed_for(7 * weeks)], any_candidates())
  expect outcomes[1] == if weeks <= 12 { outcomes[0] } else { Outcome.stale(7 + 7 * weeks) }
}

test "a day that sold nothing clears the flag, and the whole history counts again" {
  history = three_weeks + closed_for(91) + days("0 x x x x x x")
  expect rounded(agreed(history)) == "74.48 ± 22.19"
  expect fitted(agreed(history)).settings == Settings { level: 0.02, trend: 0.0, season: 0.05 }
}

test "a short history and an unseen weekday are flagged before a stale one" {
  expect agreed(one_week + closed_for(98)) == :too_short(7)
  expect agreed(three_weeks + closed_for(93)) == :unseen_weekday
}

test "a stale weekday is flagged before a wild fit, or one that overflows" {
  expect agreed(about_twenty(730) + closed_for(98), [overreacting]) == :stale(105)
  expect agreed(about_twenty(4000) + closed_for(98), [overreacting]) == :stale(105)
}

// --- A fit that's over three times the most really sold is unstable ---

test "a wild forecast is flagged, and so is a wild typical error" {
  expect agreed(about_twenty(each(730, 731)), [overreacting]) == :unstable

  calm = fitted(agreed(about_twenty(730)))
  expect calm.units.to_fixed(2) == "20.09" and calm.typical_error.to_fixed(1) == "1.5"
}

test "exactly three times a product's own largest sales is forecast, and more isn't" {
  thirty = days("10 0 0 0 0 0 0  10 0 0 0 0 0 10")
  thirty_one = days("10 0 0 0 0 1 0  10 0 0 0 0 0 10")
  answer = agreed(thirty, [last_step])
  expect fitted(answer).units == 30.0 and rounded(answer) == "30.00 ± 3.78"
  expect agreed(thirty_one, [last_step]) == :unstable

  outcomes = forecast_all([thirty, thirty_one, sold_for(each(14, 70), 1000)], [last_step])
  expect outcomes[0] == answer and outcomes[1] == :unstable
}

test "the typical error has the same limit" {
  exact = days("10 0 10 0 10 10 0  0 10 0 10 0 0 0")
  expect fitted(agreed(exact, [last_step])).typical_error == 30.0

  // This would be 0 ± 30.12.
  expect agreed(days("0 0 10 0 10 0 10  5 10 0 10 0 10 10"), [last_step]) == :unstable
}

test "a forecast far below zero counts as 0 units" {
  // The model gives -72, and the limit is 66.
  expect rounded(agreed(about_twenty(146), [overreacting])) == "0.00 ± 22.66"
}

test "a worse fit doesn't take a wild one's place" {
  // The best fit would be 35 ± 5.
  history = days("10 0 10 10 10 10 0  10 0 5 0 0 5 10")
  worse = List.filled(each(1, 30), unmoving)
  expect rounded(agreed(history, worse)) == "10.00 ± 7.07"
  expect agreed(history, worse + [last_step]) == :unstable
}

test "the largest sales count from a day that's old and isn't scored" {
  history = days("10 11 0 0 0 1 0") + closed_for(98) + days("10 0 0 0 0 0 10")
  expect fitted(agreed(history, [last_step])).units == 31.0
}

test "the limit goes by what was really sold, on sold-out days too" {
  // The last day counts as 13, for 36 units.
  expect agreed(days("10 0 0 0 0 0 0  10 0 0 0 0 0 10!"), [last_step]) == :unstable
  expect fitted(agreed(days("4 0 0 0 0 0 0  4 0 0 0 0 0 10!"), [last_step])).units == 30.0
}

test "a product that nobody buys is forecast at 0, though its limit is 0" {
  expect rounded(agreed(sold_for(14, 0))) == "0.00 ± 0.00"
}

test "a steep trend is wild from the day that it passes the limit, and a fall stops at 0" {
  jump = sold_for(13, 0) + days("10")
  expect fitted(agreed(jump, [last_step], ahead: 2)).units == 30.0
  expect agreed(jump, [last_step], ahead: 3) == :unstable

  fall = sold_for(13, 50) + days("40")
  (count, units) = each((3, 10), (4, 0), (7, 0))
  expect fitted(agreed(fall, [last_step], ahead: count)).units == F32(units)
}

test "a steep trend is only wild by the steps that it takes" {
  jump = sold_for(7, 0) + days("0 0 0 0 0 0 0  x 0 x 0 0 0 10")
  expect fitted(agreed(jump, [last_step], ahead: 4)).units == 30.0
  expect agreed(jump, [last_step], ahead: 5) == :unstable
}

// --- A later day gets its own weekday's season, and its steps of trend ---

test "1 day ahead is the default" (seed: u32) {
  var rng = random.new(seed)
  (histories, candidates) = (any_histories(edit rng, 4), any_candidates())
  expect forecast_all(histories, candidates, DaysAhead(1)) == forecast_all(histories, candidates)
}

test "each day ahead gets its own weekday's usual amount" {
  (count, units) = each((1, 80), (2, 62), (4, 40), (5, 38), (6, 44), (7, 55))
  forecast = fitted(agreed(three_weeks, ahead: count))
  expect forecast.units == F32(units) and forecast.typical_error == 0.0
}

test "any weekly pattern is continued to any day ahead, whichever weekday today is" (
  usual: [u32; 7],
  extra: u8,
  ahead: DaysAhead,
) {
  size = 14 + Int(extra) % 14
  history = List.filled_by(size, at => Day.sold(usual[at % 7]))
  forecast = fitted(agreed(history, [halves], ahead: ahead.count))
  expect forecast.units == F32(usual[(size - 1 + ahead.count) % 7])
}

test "after a week with no closed day, the trend takes a step for each day ahead" {
  rising = sold_for(7, 50) + days("52 54 56 58 60 62 64")
  (count, units) = each((1, 66), (2, 68), (7, 78))
  expect rounded(agreed(rising, [last_step], ahead: count)) == "{units}.00 ± 0.76"
}

test "the trend takes no step for the weekday that the shop was closed last week" {
  (count, units) = each((2, "169.13"), (4, "110.77"))
  answer = agreed(croissants, ahead: count)
  expect rounded(answer) == "{units} ± 8.12"
  expect fitted(answer).settings == Settings { level: 0.5, trend: 0.2, season: 0.5 }
}

test "a day in between takes no step unless the product was on sale a week before it" {
  rising = sold_for(7, 50) + days("52 54 56 58 60 62 64")
  expect fitted(agreed(rising + closed_for(7), [last_step], ahead: 7)).units == 66.0

  (count, units) = each((1, 76), (2, 78), (3, 78), (4, 80), (5, 80), (6, 82), (7, 84))
  answer = agreed(rising + days("66 x 61! x 70 72 74"), [last_step], ahead: count)
  expect rounded(answer) == "{units}.00 ± 0.58"
}

test "a day that sold nothing takes its step, and each product in a batch has its own" {
  rising = sold_for(7, 0) + days("0 2 4 6 8 10 12")
  histories = [rising, rising + closed_for(7), days("x x x") + rising + days("x 14 x x x x x")]
  outcomes = forecast_all(histories, [last_step], DaysAhead(3))
  expect outcomes.map(result => fitted(result).units) == [18.0, 14.0, 18.0]
}
