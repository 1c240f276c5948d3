// Makes a call, and returns its answers and how long it took.
pub fn timed<T: Owned>(call: fn() -> List<T>) -> (List<T>, Duration) {
  start = Clock.monotonic()
  answers = call()
  (answers, Clock.monotonic() - start)
}
