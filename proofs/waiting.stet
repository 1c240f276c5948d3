// Closed days at the end of a history change nothing but the steps of trend.
part of proved

proof fn counts_the_same(late: [Day], early: [Day], at: Int) {
  require adds_closed_days(late, early)
  decreases at
  claim counts_as(late, at) == counts_as(early, at)

  if not (0 <= at < early.size) { return }
  counts_the_same(late, early, at - 7)
  counts_the_same(late, early, at - 14)
  counts_the_same(late, early, at - 21)
}

proof fn fits_the_same(late: [Day], early: [Day], shares: Gains, count: Int) {
  require adds_closed_days(late, early), 0 <= count <= late.size
  decreases count
  claim identical(
    model.after(late, shares, count),
    model.after(early, shares, min(count, early.size)),
  )

  if count == 0 { return }
  fits_the_same(late, early, shares, count - 1)
  counts_the_same(late, early, count - 1)
}

proof fn misses_the_same(late: [Day], early: [Day], shares: Gains, count: Int, only: Int?) {
  require adds_closed_days(late, early), 0 <= count <= late.size
  decreases count
  claim identical(
    model.misses(late, shares, count, only),
    model.misses(early, shares, min(count, early.size), only),
  )

  if count == 0 { return }
  misses_the_same(late, early, shares, count - 1, only)
  fits_the_same(late, early, shares, count - 1)
  counts_the_same(late, early, count - 1)
}

proof fn sells_the_same(late: [Day], early: [Day], count: Int) {
  require adds_closed_days(late, early), 0 <= count <= late.size
  decreases count
  claim scored_among_first(late, count) == scored_among_first(early, min(count, early.size))
  claim identical(rounded_most_sold(late, count), rounded_most_sold(early, min(count, early.size)))

  if count > 0 { sells_the_same(late, early, count - 1) }
}

proof fn most_sold_is_the_same(late: [Day], early: [Day], first: Int, end: Int) {
  require adds_closed_days(late, early), 0 <= first <= end <= late.size, first <= early.size
  decreases end
  claim exact_most_sold(late, first, end) == exact_most_sold(early, first, min(end, early.size))

  if end > first { most_sold_is_the_same(late, early, first, end - 1) }
}

// No day in between is on the weekday asked about.
proof fn takes_one_step(history: [Day], ahead: DaysAhead, count: Int) {
  require every at, day in history { day is :closed or at % 7 == asked_day(history, ahead) % 7 }
  require count <= ahead.count
  decreases count
  claim steps_to(history, count) == 1

  if count > 1 { takes_one_step(history, ahead, count - 1) }
}

proof fn projects_the_same(
  early: [Day],
  far: DaysAhead,
  late: [Day],
  near: DaysAhead,
  settings: Settings,
) {
  require asks_weekly_product_again(early, far, late, near)

  spec shares = gains(settings)
  claim identical(model.squared_error(late, shares), model.squared_error(early, shares))
  claim identical(model.projection(late, shares, near), model.projection(early, shares, far))
  claim model.is_wild(late, settings, near) == model.is_wild(early, settings, far)

  fits_the_same(late, early, shares, late.size)
  sells_the_same(late, early, late.size)

  // The early call takes a single step of trend.
  takes_one_step(early, far, far.count)

  // So does the late one, which is why their forecasts match.
  takes_one_step(late, near, near.count)
}

proof fn answer_still_holds(
  early: [Day],
  far: DaysAhead,
  late: [Day],
  near: DaysAhead,
  candidates: [Settings],
  answer: Outcome,
) {
  require asks_weekly_product_again(early, far, late, near)
  require model.explains(early, candidates, answer, far)
  require model.has_best_settings(early, candidates, answer, far)
  claim model.explains(late, candidates, answer, near)
  claim model.has_best_settings(late, candidates, answer, near)

  sells_the_same(late, early, late.size)
  prove every settings in candidates {
    identical(
      model.squared_error(late, gains(settings)),
      model.squared_error(early, gains(settings)),
    ) and model.is_wild(late, settings, near) == model.is_wild(early, settings, far)
  } by {
    projects_the_same(early, far, late, near, settings)
  }

  prove was_open_lately(late, near) == was_open_lately(early, far)
  if answer is :fitted(forecast) { projects_the_same(early, far, late, near, forecast.settings) }
}

proof fn order_still_holds(
  was: Product,
  far: DaysAhead,
  now: Product,
  near: DaysAhead,
  order: Order,
) {
  require now.cover == was.cover, now.tray_size == was.tray_size, now.max_trays == was.max_trays
  require asks_weekly_product_again(was.history, far, now.history, near)
  require model.is_order_for(was, order, far)
  claim model.is_order_for(now, order, near)

  spec early = was.history
  spec late = now.history
  spec shares = gains(order.forecast.settings)
  spec asked = asked_day(early, far)

  // The misses are either those of the weekday asked about or those of all weekdays.
  misses_the_same(late, early, shares, late.size, asked % 7)
  misses_the_same(late, early, shares, late.size, none)
  most_sold_is_the_same(late, early, max(0, asked - 91), late.size)
}
