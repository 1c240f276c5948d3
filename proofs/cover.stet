// Each step from a cover to its trays keeps the order of its inputs.
part of proved

// A miss that wasn't finite would have left the error so, and couldn't be ranked.
proof fn misses_are_finite(history: [Day], shares: Gains, count: Int, only: Int?) {
  require 0 <= count <= history.size, model.after(history, shares, count).squared_error.is_finite()
  decreases count
  claim every miss in model.misses(history, shares, count, only) { miss.is_finite() }

  if count > 0 { misses_are_finite(history, shares, count - 1, only) }
}

proof fn margin_grows(taken: [F32], less: Int, more: Int) {
  require 1 <= taken.size <= 52, 1 <= less <= more <= 99
  require every miss in taken { miss.is_finite() }
  claim model.margin(taken, less) <= model.margin(taken, more)
}

proof fn rounding_keeps_order(less: F32, more: F32) {
  require less <= more
  claim less.round() <= more.round()

  if less == more or not (less.is_finite() and more.is_finite()) { return }
  prove less.abs() <= F32.max_value() and more.abs() <= F32.max_value()
  prove less.round() <= more.round()
}

proof fn clamping_keeps_order(less: F32, more: F32, limit: Size) {
  require less <= more
  claim less.to_int_clamped(0, limit) <= more.to_int_clamped(0, limit)
}

proof fn need_grows(units: F32, less: F32, more: F32, limit: Size) {
  require units.is_finite(), less <= more

  spec low = (units + less).round()
  spec high = (units + more).round()
  claim low.to_int_clamped(0, limit) <= high.to_int_clamped(0, limit)

  rounding_keeps_order(units + less, units + more)
  clamping_keeps_order(low, high, limit)
}

proof fn order_grows(was: Product, now: Product, less: Order, more: Order, ahead: DaysAhead) {
  require now.history == was.history, identical(less.forecast, more.forecast)
  require now.cover >= was.cover, now.tray_size == was.tray_size, now.max_trays == was.max_trays
  require model.is_order_for(was, less, ahead), model.is_order_for(now, more, ahead)

  spec history = was.history
  spec shares = gains(less.forecast.settings)

  require less.forecast.units.is_finite(), model.squared_error(history, shares).is_finite()

  claim more.need >= less.need and more.trays >= less.trays

  spec taken = model.recent_misses(history, shares, ahead)

  // The misses are either those of the weekday asked about or those of all weekdays.
  misses_are_finite(history, shares, history.size, asked_day(history, ahead) % 7)
  misses_are_finite(history, shares, history.size, none)
  margin_grows(taken, was.cover, now.cover)
  need_grows(
    less.forecast.units,
    model.margin(taken, was.cover),
    model.margin(taken, now.cover),
    model.need_limit(history, ahead),
  )
}
