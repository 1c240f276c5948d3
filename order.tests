import random
import ./bakery
import ./bench/made_up
import ./horizon { DaysAhead, tomorrow }
import ./plain
import ./samples {
  closed_for, croissants, days, fitted, last_step, one_week, rounded, sold_for, sold_out_for,
  three_weeks, unmoving, weeks_beginning,
}
import ./smoothing { Settings, default_grid }

// The products' answers, which the plain version has to give too.
fn answers(
  products: [Product],
  candidates: [Settings] = default_grid,
  ahead: DaysAhead = tomorrow,
) -> List<OrderOutcome> {
  all = bakery.order_all(products, candidates, ahead)
  expect all == plain.order_all(products, candidates, ahead)
  all
}

fn ordered(
  product: Product,
  candidates: [Settings] = default_grid,
  ahead: DaysAhead = tomorrow,
) -> Order {
  answer = answers([product], candidates, ahead)[0]
  :ordered(order) = answer else panic("expected an order, but got {answer}")
  order
}

fn needs(
  history: [Day],
  covers: [Int],
  settings: Settings = unmoving,
  ahead: DaysAhead = tomorrow,
) -> List<Int> {
  covers.map(cover => Int(ordered(Product(history, cover, 1), [settings], ahead).need))
}

// Tomorrow's order in words, with trays of 12.
fn summary(history: [Day], cover: Int = 90, candidates: [Settings] = default_grid) -> Text {
  order = ordered(Product(history, cover, 12), candidates)
  "{rounded(:fitted(order.forecast))}, need {order.need}, {order.trays.with_noun("tray", "trays")}"
}

// --- A product's numbers have to be in range ---

test "numbers that are out of range are refused" {
  cover = each(0, 100, -1, Int.max_value())
  expect Product(three_weeks, cover, 12) fails InvalidProduct.cover(_)
  expect Product(three_weeks, 90, each(0, Int.min_value())) fails InvalidProduct.tray_size(_)
  expect Product(three_weeks, 90, 12, -1) fails InvalidProduct.max_trays(-1)
  expect Product(three_weeks, 0, 0, -1) fails InvalidProduct.cover(0)
}

expect "{InvalidProduct.cover(100)}" == "the cover must be from 1 to 99, not 100"

test "a wrong tray size is named before a wrong most trays" {
  (tray_size, message) = each(
    (0, "a tray must hold at least 1 unit, not 0"),
    (12, "the most trays must be at least 0, not -1"),
  )

  var refusal: Text = ""
  _ = Product(three_weeks, 90, tray_size, -1) catch problem { refusal = "{problem}" }
  expect refusal == message
}

// --- An order is the plain version's, and carries the forecasting call's answer ---

test "a flagged product gets its flag and no order" {
  histories = [one_week, three_weeks, three_weeks + days("x x"), three_weeks + closed_for(91)]
  all = answers(histories.map(history => Product(history, 80, 12)))
  expect all is [:too_short(7), :ordered(Order { trays: 7, .. }), :unseen_weekday, :stale(98)]
  expect answers([]).is_empty()
}

test "each product gets the plain version's order, with the forecasting call's answer" (
  seed: u32,
  ahead: DaysAhead,
) {
  var rng = random.new(seed)
  products = List.filled_by(rng.below(20), _ => {
    var history = made_up.history(edit rng, rng.below(if rng.chance(0.1) { 450 } else { 120 }))
    made_up.sell_out(edit rng, edit history, rng.float())
    made_up.product(edit rng, history)
  })

  candidates = [default_grid[rng.below(default_grid.size)], last_step]
  forecasts = bakery.forecast_all(products.map(product => product.history), candidates, ahead)
  for at, answer in answers(products, candidates, ahead) {
    if answer is :ordered(order) {
      expect forecasts[at] == :fitted(order.forecast)
    } else {
      expect "{forecasts[at]}" == "{answer}"
    }
  }
}

// --- The margin is one of the past misses ---

test "the margin is the miss at the cover's rank, and may be negative" {
  history = days("50 50 50 50 50 50 50  47 48 49 50 52 55 59")
  expect ordered(Product(history, 50, 1), [unmoving]).forecast.units == 50.0
  expect needs(history, [1, 50, 51, 75, 76, 99]) == [47, 50, 52, 55, 59, 59]
}

fn rising_weeks(count: Size) -> List<Day> {
  weeks_beginning(List.filled_by(count, at => Day.sold(u32(100 + at))))
}

test "a weekday goes by its own latest 52 misses, once it has 13" {
  expect needs(rising_weeks(13), [1, 50, 80]) == [100, 100, 100]
  expect needs(rising_weeks(14), [1, 50, 80]) == [101, 107, 112]
  expect needs(rising_weeks(60), [1, 50, 80]) == [108, 134, 150]
}

test "until then it goes by the latest 52 of all weekdays" {
  // The misses are 49, 30 and then 51 of 0.
  history = sold_for(7, 50) + days("99 80") + sold_for(51, 50)
  expect needs(history, [99]) == [80]
}

test "the margin goes by the misses of the weekday asked about" {
  history = List.filled_by(14 * 7, at => Day.sold(if at % 7 == 2 { u32(100 + at / 7) } else { 20 }))
  expect ordered(Product(history, 50, 1), [unmoving], DaysAhead(3)).forecast.units == 100.0
  expect needs(history, [1, 50, 80], ahead: DaysAhead(3)) == [101, 107, 112]
  expect needs(history, [1, 50, 80], ahead: DaysAhead(1)) == [20, 20, 20]

  // The same weekday is 7 days ahead once it's today's.
  expect needs(history + days("20 20 x"), [1, 50, 80], ahead: DaysAhead(7)) == [101, 107, 112]
}

test "a closed day has no miss, and takes no miss's place" {
  holiday = closed_for(21)
  expect needs(rising_weeks(13) + holiday, [1, 50, 80]) == [100, 100, 100]
  expect needs(rising_weeks(60) + holiday, [1, 50, 80]) == [108, 134, 150]
}

test "a sold-out day's miss goes by what it counts as" {
  expect needs(sold_for(13, 50) + days("50!"), [99]) == [57]
}

// --- The need is a whole number, from 0 to twice the most really sold lately ---

test "a half is rounded up" {
  halfway = Settings { level: 0.5, trend: 0.0, season: 0.0 }
  order = ordered(Product(sold_for(13, 10) + days("11"), 50, 1), [halfway])
  expect order.forecast.units == 10.5 and order.need == 11
}

test "a need below zero is 0, which takes no trays" {
  order = ordered(Product(days("5 50 50 50 50 50 50  5 0 50 50 50 50 50"), 1, 12), [unmoving])
  expect order.need == 0 and order.trays == 0
}

test "the need stops at twice the most that was really sold lately" {
  history = days("10 0 0 0 0 0 0  10 0 0 0 0 0 10")
  order = ordered(Product(history, 99, 1), [last_step])
  expect order.forecast.units == 30.0 and order.need == 20

  sold_out = history[..13] + days("10!")
  expect answers([Product(sold_out, 99, 1)], [last_step]) == [:unstable]

  // The forecast is 26 and the margin 13.
  expect needs(sold_for(13, 0) + days("10!"), [99], last_step) == [20]
}

test "that limit is exact, where F32 would round it" {
  units: u32 = each(16_777_219, 4_294_967_295)
  history = sold_for(13, 0) + [Day.sold(units)]
  expect needs(history, [99], last_step) == [2 * Int(units)]
}

test "a need can be more than a day's sales can" {
  order = ordered(Product(sold_out_for(14, 4_294_967_295), 50, 2))
  expect order.need == 4_294_967_296 and order.trays == 2_147_483_648
}

// A year of about 200 a day.
const busy_year = List.filled_by(364, at => Day.sold(u32(160 + 20 * (at % 5))))

test "a product that nobody has bought for 91 days isn't baked" {
  (count, need, trays) = each((182, 0, 0), (91, 0, 0), (90, 44, 4))
  order = ordered(Product(busy_year + sold_for(count, 0), 90, 12))
  expect order.need == need and order.trays == trays
  if count == 182 {
    expect order.forecast.units.to_fixed(2) == "0.00"
    expect order.forecast.typical_error.to_fixed(2) == "31.37"
  }
}

test "old misses can't take a need past twice the recent sales" {
  slower = ordered(Product(busy_year + sold_for(182, 20), 90, 12))
  expect slower.forecast.units.to_fixed(2) == "19.11" and slower.need == 40 and slower.trays == 4

  spiked = ordered(Product(sold_for(364, 100) + days("600") + sold_for(188, 100), 97, 12))
  expect spiked.forecast.units.to_fixed(2) == "105.80" and spiked.need == 200 and spiked.trays == 17
}

test "nor can what sold-out days count as, so a need may be below its forecast" {
  history = sold_for(56, 20) + sold_for(14, 200) + sold_out_for(364, 20)
  order = ordered(Product(history, 90, 12))
  expect order.forecast.units.to_fixed(2) == "200.69" and order.need == 40 and order.trays == 4
}

test "each product in a call has the limit of its own 91 days" {
  counts: List<Size> = [24, 25, 26, 57, 58, 90, 91]
  products = counts.map(count => Product(sold_for(7, 100) + sold_out_for(count, 5), 90, 12))
  for at, answer in answers(products) {
    :ordered(order) = answer else panic("expected an order, but got {answer}")
    expect rounded(:fitted(order.forecast)) == "100.00 ± 0.00"
    expect (order.need, order.trays) == if counts[at] < 91 { (100, 9) } else { (10, 1) }
  }
}

test "after a long closure, the limit goes by just the days since reopening" {
  history = sold_for(28, 100) + closed_for(98) + sold_for(7, 10)
  expect summary(history, candidates: [unmoving]) == "100.00 ± 45.00, need 20, 2 trays"
}

test "one open day brings an old weekday's sales back into the forecast, but not the limit" {
  history = weeks_beginning(days("500") + closed_for(103) + days("20"))
  expect summary(history) == "467.98 ± 19.22, need 40, 4 trays"
}

test "the 91 days are counted back from the day asked about" {
  (count, need) = each((1, 100), (6, 100), (7, 20))
  product = Product(sold_for(14, 100) + sold_for(85, 10), 99, 12)
  order = ordered(product, [unmoving], DaysAhead(count))
  expect order.forecast.units == 100.0 and order.need == need
}

test "however sales rise, fall, sell out or stop, a need is within twice the recent ones" (
  seed: u32,
  ahead: DaysAhead,
) {
  var rng = random.new(seed), history = List<Day>()
  for _ in 0..3 {
    (count, usual) = (rng.below(110), rng.below(6).pow(4))
    var stretch = List.filled_by(count, _ => Day.sold(u32(usual + rng.below(usual + 1))))
    if rng.chance(0.3) { made_up.sell_out(edit rng, edit stretch, 1.0) }
    history += stretch + closed_for(rng.below(10))
  }

  product = made_up.product(edit rng, history)
  :ordered(order) = answers([product], [default_grid[rng.below(300)]], ahead)[0] else return
  expect history.last_items(92 - ahead.count).any(day => {
    day is :sold(units) | :sold_out(units) and order.need <= 2 * Int(units)
  })
}

// --- The trays hold the need, up to their limit ---

test "the trays are the fewest that hold the need" {
  (tray_size, trays) = each((12, 7), (16, 5), (1, 80), (Int.max_value(), 1))
  order = ordered(Product(three_weeks, 90, tray_size))
  expect order.need == 80 and order.trays == trays
}

test "a limit cuts the trays, and not the need" {
  (max_trays, trays) = each((5, 5), (0, 0), (7, 7), (Int.max_value(), 7))
  order = ordered(Product(three_weeks, 90, 12, max_trays))
  expect order.need == 80 and order.trays == trays
}

// --- More cover never bakes less, and a cover is about what you get ---

test "more cover never gets fewer trays, whatever the sales" (
  a: List<Day>,
  b: List<Day>,
  tray: u8,
  ahead: DaysAhead,
) {
  covers = [1, 10, 33, 50, 51, 80, 98, 99]
  products = covers.map(cover => Product(a + b + a + b, cover, 1 + Int(tray)))
  trays = answers(products, [default_grid[100]], ahead).map(answer => {
    if answer is :ordered(order) { Int(order.trays) } else { -1 }
  })

  expect trays.is_sorted()
}

test "baking each order for half a year at cover 80 doesn't hide steady demand" {
  var rng = random.new(each(1..4)), history = List<Day>(), days_with_enough = 0
  for day in 0..14 + 182 {
    demand = u32(rng.between(60, 100))
    baked = if day < 14 {
      100
    } else {
      u32(ordered(Product(history, 80, 1), [default_grid[61]]).trays)
    }

    history.push(if demand >= baked { :sold_out(baked) } else { :sold(demand) })
    if day >= 14 and demand <= baked { days_with_enough += 1 }
  }

  expect ordered(Product(history, 80, 1)).forecast.units.is_near(80.0, 12.0)
  expect 70 <= days_with_enough * 100 / 182 <= 90
}

// --- An order can be for a later day ---

test "an order is for tomorrow unless it says otherwise" {
  products = [Product(croissants, 90, 24)]
  expect bakery.order_all(products) == answers(products, ahead: DaysAhead(1))
}

test "an order for a later day follows the trend" {
  (count, units, need, trays) = each((2, "169.13", 192, 8), (4, "110.77", 134, 6))
  order = ordered(Product(croissants, 90, 24), ahead: DaysAhead(count))
  expect order.forecast.units.to_fixed(2) == units and order.need == need and order.trays == trays
  expect order.forecast.typical_error.to_fixed(2) == "8.12"
  expect order.forecast.settings == Settings { level: 0.5, trend: 0.2, season: 0.5 }
}

test "a later weekday that sells out is ordered at what it counts as" {
  history = days("80 62! x 40 38 44 55").repeat(3)
  products = [Product(history, 90, 12), Product(history, 90, 12, 5)]
  (at, trays) = each((0, 6), (1, 5))
  order = ordered(products[at], ahead: DaysAhead(2))
  expect order.forecast.units == 69.0 and order.need == 69 and order.trays == trays
}

test "a Saturday loaf gets the same order however early it's asked for" {
  count = each(1..=7)
  weeks = List.filled_by(20 * 7, at => if at % 7 == 0 {
    Day.sold(u32(120 - at / 7 * 5))
  } else {
    Day.closed
  })

  order = ordered(Product(weeks[..weeks.size + 1 - count], 90, 12), ahead: DaysAhead(count))
  expect order.forecast.units.to_fixed(2) == "20.09" and order.need == 20 and order.trays == 2
  expect order.forecast.typical_error.to_fixed(2) == "2.05"
}

test "waiting through a product's usual closed days doesn't change its order" (
  seed: u32,
  ahead: DaysAhead,
) {
  var rng = random.new(seed)
  var history = made_up.history(edit rng, 70 + rng.below(50))
  made_up.sell_out(edit rng, edit history, 0.2)

  // It's never on sale on the weekdays that it waits through, and half the time on just one.
  (wait, is_weekly) = (rng.below(ahead.count), rng.chance(0.5))
  for at in 0..history.size {
    count = (at - history.size).floor_mod(7) + 1
    if count <= wait or (is_weekly and count != ahead.count) { history[at] = :closed }
  }

  early = made_up.product(edit rng, history)
  var late = copy early
  late.history += closed_for(wait)
  expect bakery.order_all([early], ahead: ahead)
    == bakery.order_all([late], ahead: DaysAhead(ahead.count - wait))
}

// --- The limits that README.md warns of ---

test "a product that sells out at 0 stays at no trays, until someone bakes one anyway" {
  history = sold_for(14, 0) + sold_out_for(364, 0)
  expect summary(history, cover: 99) == "0.00 ± 0.00, need 0, 0 trays"
  expect summary(history + days("12! 0! 0! 0! 0! 0! 0!"), cover: 99)
    == "1.00 ± 0.77, need 16, 2 trays"
}

test "a sold-out day doesn't look back past three closed weeks" {
  (usual, ran_out) = (sold_for(28, 100), sold_out_for(7, 10))
  expect summary(usual + ran_out) == "100.00 ± 0.00, need 100, 9 trays"
  expect summary(usual + closed_for(21) + ran_out) == "11.65 ± 16.51, need 13, 2 trays"
}

test "a new product's opening day weighs heavily on its weekday" {
  expect summary(days("200") + sold_for(13, 40)) == "189.33 ± 60.54, need 193, 17 trays"
}

test "two special orders in a row look like a new level" {
  history = sold_for(730, 20) + sold_for(2, 500)
  expect summary(history) == "543.15 ± 17.83, need 543, 46 trays"

  limited = ordered(Product(history, 90, 12, max_trays: 10))
  expect limited.need == 543 and limited.trays == 10
}
