// Hunts for a floor that's above the plain version's error. Random sales seldom come near one, so
// it changes each history a little at a time, and keeps the changes that bring its floors closer.
//
// Usage: hunt [ROUNDS]
import random
import ../batch { Batch, width }
import ../floors { Floors }
import ../history { Day }
import ../plain
import ../probes
import ../smoothing { Settings, Weight, gains }
import ./made_up

const steps = 300

// The floors are tightest at the probes' own gains, so that's where a slip would show.
pub fn probe_settings() -> List<Settings> {
  probes.probes.map(probe => Settings {
    level: Weight(probe.level),
    trend: Weight(probe.trend / probe.level),
    season: Weight(probe.season / (1.0 - probe.level)),
  })
}

fn any_settings(edit rng: random.Rng) -> Settings {
  weights = List.filled_by(3, _ => match rng.below(6) {
    0 => Weight(0.0)
    1 => Weight(1.0)
    else => Weight(F32(rng.float().powi(3)))
  })

  Settings { level: weights[0], trend: weights[1], season: weights[2] }
}

// For each history, its highest floor as a share of that candidate's error.
fn closeness(histories: [List<Day>], candidates: [Settings]) -> List<F64> {
  batch = Batch(histories, List<Size>.filled_by(histories.size, lane => lane))
  rows = Floors(batch).find(candidates.map(gains))
  List.filled_by(histories.size, lane => {
    var highest = 0.0
    for at, settings in candidates {
      share = F64(rows[at][lane]) / F64(plain.squared_error(histories[lane], settings))
      if share > highest { highest = share }
    }

    highest
  })
}

// Moves one day's sales toward or away from another's, or by about one rounding.
fn nudged(edit rng: random.Rng, history: [Day]) -> List<Day> {
  var next = copy history
  (at, other) = (rng.below(history.size), rng.below(history.size))
  if history[at] is :sold(units) and history[other] is :sold(others) {
    reach = if rng.chance(0.5) { F64(others) - F64(units) } else { max(1.0, F64(units) * 1e-7) }
    moved = F64(units) + reach * rng.normal()
    next[at] = :sold(u32(moved.round().to_int_clamped(0, u32.max_value())))
  }

  next
}

// Returns the closest that it came, and where.
fn climb(edit rng: random.Rng) -> (F64, List<Day>, List<Settings>) {
  days = rng.between(14, if rng.chance(0.8) { 40 } else { 200 })
  candidates = if rng.chance(0.5) {
    probe_settings()
  } else {
    List.filled_by(4, _ => any_settings(edit rng))
  }

  var histories = List.filled_by(width, _ => made_up.odd_history(edit rng, days))
  var best = closeness(histories, candidates)
  for _ in 0..steps {
    tried = histories.map(history => nudged(edit rng, history))
    for lane, share in closeness(tried, candidates) {
      if share >= best[lane] { (best[lane], histories[lane]) = (share, tried[lane]) }
    }
  }

  lane = best.find_max_by(share => share) else panic("a batch has lanes")
  (best[lane], histories[lane], candidates)
}

fn rounds_asked_for() -> Size? {
  match Env.args() {
    [] => 500
    [rounds] => Size.of(try rounds.to_int())
    else => none
  }
}

fn main() -> u8 {
  rounds = rounds_asked_for() else {
    Log.line("usage: hunt [ROUNDS]")
    return 2
  }

  var rng = random.new(1), closest = 0.0
  for round in 0..rounds {
    (share, history, candidates) = climb(edit rng)
    if share > 1.0 {
      book = history.map(day => if day is :sold(units) { "{units}" } else { "x" }).join(" ")
      Console.print("round {round}: a floor is {share} times its error")
      Console.print("sales: {book}\nsettings: {candidates}")
      return 1
    }

    closest = max(closest, share)
  }

  Console.print("{rounds} rounds: the closest floor was {closest} of its error")
  0
}
