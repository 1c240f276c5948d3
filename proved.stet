// Rules about what a baker would expect, which don't restate the model's equations. This file has
// the rules and the terms that state them, and their lemmas are in its parts.
part proofs/cover, proofs/waiting, proofs/pattern

import ./assumption { can_trust_search }
import ./bakery { Day, DaysAhead, Order, Outcome, Product, Settings }
import ./demand { counts_as }
import ./history {
  asked_day, exact_most_sold, rounded_most_sold, scored_among_first, steps_to, was_open_lately,
}
import ./model
import ./plain
import ./smoothing { Gains, gains }

// Asking for more cover never loses a product its order, and never lowers its need or its trays,
// whatever is asked for the other products.
pub proof fn more_cover_never_bakes_less(
  products: [Product],
  changed: [Product],
  candidates: [Settings],
  at: Size,
  ahead: DaysAhead,
) {
  require not candidates.is_empty(), at < products.size, changed.size == products.size
  require every i, product in products { changed[i].history == product.history }

  spec was = products[at]
  spec now = changed[at]

  require now.cover >= was.cover, now.tray_size == was.tray_size, now.max_trays == was.max_trays

  spec before = bakery.order_all(products, candidates, ahead)[at]
  spec after = bakery.order_all(changed, candidates, ahead)[at]
  claim if before is :ordered(less) {
    after is :ordered(more) and more.need >= less.need and more.trays >= less.trays
  }

  prove products.map(product => product.history) == changed.map(product => product.history)
  prove identical(model.carried_by(before), model.carried_by(after))
  if before is :ordered(less) and after is :ordered(more) {
    order_grows(was, now, less, more, ahead)
  }
}

// A product's forecasts for different days have the same settings and the same typical error. Like
// the choice of settings itself, that's proved for a long list only if its floors hold.
pub proof fn every_day_has_the_same_fit(
  histories: [List<Day>],
  candidates: [Settings],
  at: Size,
  one: DaysAhead,
  other: DaysAhead,
) {
  require not candidates.is_empty(), at < histories.size
  require can_trust_search(histories, at, candidates)

  spec first = bakery.forecast_all(histories, candidates, one)[at]
  spec second = bakery.forecast_all(histories, candidates, other)[at]
  claim if first is :fitted(a) and second is :fitted(b) {
    identical(a.settings, b.settings) and identical(a.typical_error, b.typical_error)
  }
}

// `late` is `early`, and then any number of closed days.
spec fn adds_closed_days(late: [Day], early: [Day]) -> Bool {
  early.size <= late.size and every at, day in late { day == (early.get(at) else :closed) }
}

// Both calls ask about the same day with the same sales, and the product is only ever on sale on
// that day's weekday.
spec fn asks_weekly_product_again(
  early: [Day],
  far: DaysAhead,
  late: [Day],
  near: DaysAhead,
) -> Bool {
  asked = asked_day(early, far)
  adds_closed_days(late, early)
    and asked_day(late, near) == asked
    and every at, day in early { day is :closed or at % 7 == asked % 7 }
}

// A product that's sold on one weekday gets the same forecast or flag however early it's asked for.
// For a long list of settings, that's proved only if its floors hold.
pub proof fn asking_early_keeps_the_forecast(
  early: [List<Day>],
  late: [List<Day>],
  candidates: [Settings],
  at: Size,
  far: DaysAhead,
  near: DaysAhead,
) {
  require not candidates.is_empty(), at < early.size, at < late.size
  require asks_weekly_product_again(early[at], far, late[at], near)
  require can_trust_search(early, at, candidates), can_trust_search(late, at, candidates)
  claim identical(
    bakery.forecast_all(early, candidates, far)[at],
    bakery.forecast_all(late, candidates, near)[at],
  )

  spec first = plain.forecast(early[at], candidates, far)
  spec second = plain.forecast(late[at], candidates, near)
  answer_still_holds(early[at], far, late[at], near, candidates, first)
  model.has_one_answer(late[at], candidates, first, second, near)
}

// It gets the same need and trays too.
pub proof fn asking_early_keeps_the_order(
  early: [Product],
  late: [Product],
  candidates: [Settings],
  at: Size,
  far: DaysAhead,
  near: DaysAhead,
) {
  require not candidates.is_empty(), at < early.size, at < late.size

  spec was = early[at]
  spec now = late[at]
  spec early_sales = early.map(product => product.history)
  spec late_sales = late.map(product => product.history)

  require now.cover == was.cover, now.tray_size == was.tray_size, now.max_trays == was.max_trays
  require asks_weekly_product_again(was.history, far, now.history, near)
  require can_trust_search(early_sales, at, candidates)
  require can_trust_search(late_sales, at, candidates)

  claim identical(
    bakery.order_all(early, candidates, far)[at],
    bakery.order_all(late, candidates, near)[at],
  )

  asking_early_keeps_the_forecast(early_sales, late_sales, candidates, at, far, near)
  if bakery.order_all(early, candidates, far)[at] is :ordered(order) {
    order_still_holds(was, far, now, near, order)
  }
}

// Each day that the product was on sale counts as its weekday's usual amount.
spec fn follows(history: [Day], usual: [u32; 7]) -> Bool {
  every at in 0..history.size {
    if counts_as(history, at) is some(units) { units == usual[at % 7] }
  }
}

// Closed days don't lower a forecast or shift its weekdays. However they fall, a product with the
// same sales each week is forecast at exactly its usual amount for the weekday asked about, and is
// never unstable.
pub proof fn closures_keep_the_pattern(
  histories: [List<Day>],
  candidates: [Settings],
  at: Size,
  usual: [u32; 7],
  ahead: DaysAhead,
) {
  require not candidates.is_empty(), at < histories.size, follows(histories[at], usual)

  spec answer = bakery.forecast_all(histories, candidates, ahead)[at]
  claim answer is not :unstable
  claim if answer is :fitted(forecast) {
    forecast.units == F32(usual[(histories[at].size - 1 + ahead.count) % 7])
      and forecast.typical_error == 0.0
  }

  spec history = histories[at]
  never_misses(history, usual, gains(candidates[0]), history.size)
  prove every settings in candidates { not model.is_wild(history, settings, ahead) } by {
    is_never_wild(history, usual, settings, ahead)
  }

  if answer is :fitted(forecast) {
    spec end = model.after(history, gains(forecast.settings), history.size)
    never_misses(history, usual, gains(forecast.settings), history.size)
    spec scored = scored_among_first(history, history.size)
    spec season = end.seasons[asked_day(history, ahead) % 7] else 0.0
    ends_at_rest(
      end.level,
      end.trend,
      season,
      end.squared_error,
      usual[asked_day(history, ahead) % 7],
      scored,
      steps_to(history, ahead.count),
    )
  }
}
