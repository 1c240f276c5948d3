// The closed days before a history change nothing but the numbers of its weekdays.
part of layout

proof fn counts_match(lanes: Lanes, k: Int, day: Int) {
  require lanes.is_valid(), 0 <= k < lanes.products.size, 0 <= day <= lanes.days
  decreases day

  spec history = lanes.histories[lanes.products[k]]
  spec count = max(0, day - lanes.start(k))
  claim lanes.scored_before(k, day) == scored_among_first(history, count)
  claim every weekday in 0..7 {
    lanes.was_open(k, (weekday + lanes.start(k)) % 7, day)
      == was_open_before(history, weekday, count)
  }

  if day == 0 { return }
  counts_match(lanes, k, day - 1)
  if count > 0 {
    prove ((count - 1) % 7 + lanes.start(k)) % 7 == (day - 1) % 7
    prove lanes.was_open(k, (day - 1) % 7, day - 1)
      == was_open_before(history, (count - 1) % 7, count - 1)
    prove every weekday in 0..7 {
      ((weekday + lanes.start(k)) % 7 == (day - 1) % 7) == (weekday == (count - 1) % 7)
    }
  }
}

pub proof fn counts_scored_days(lanes: Lanes, batch: Batch, k: Int) {
  require lanes.is_valid(), lanes.are_in(batch), 0 <= k < lanes.products.size

  spec history = lanes.histories[lanes.products[k]]
  claim batch.scored_days[k] == scored_among_first(history, history.size)

  counts_match(lanes, k, lanes.days)
}
