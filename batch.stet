// Lays out several products' histories side by side, one in each lane of a vector. It holds each
// day's demand, which for a sold-out day is an estimate, and not what was really sold.
part proofs/batch

import masks
import ./demand { closed, peak_demand_among_first }
import ./history { Day, Weekday, scored_among_first, week }
import ./layout { Lanes }

// One AVX-512 vector, or two of AVX2's.
pub const width = 16

pub type Row = [F32; width]

// Marks a lane that has nothing in a row, as on a closed day. Demand is never negative.
pub const blank: F32 = -1.0

// The first demand of a weekday, in the lanes that have already been scored on other weekdays.
// Their season starts from the level of its time, which depends on the settings.
pub data LateStart { row: Size, demand: Row }

// The histories all end on the last day. A shorter one is padded at its start with closed days,
// which change nothing in a fit, and so is a lane that has no product. A day has no row if nothing
// happens on it in any lane, as on the shop's holidays.
pub type Batch {
  // For each row, the demand that settings are scored on, and its weekday.
  pub readonly demand: List<Row>,
  pub readonly weekdays: List<Weekday>,

  // Until a day is scored the level is 0, so a weekday's season starts as its first demand.
  pub readonly first_seasons: [Row; week] = [[0.0; width]; week],

  // In the order of their rows.
  pub readonly late_starts: List<LateStart> = [],

  // The size of the longest history. Weekday 0 is that of its first day.
  pub readonly days: Size,

  pub readonly scored_days: [Int; width] = [0; width],
  pub readonly peak_demand: Row = [0.0; width],
}
  claim @weekdays.size == @demand.size <= @days
  claim every start in @late_starts { start.row < @demand.size }
  claim every at in 1..@late_starts.size { @late_starts[at - 1].row < @late_starts[at].row }

// How many rows to reserve. The allocator keeps freed blocks of each size, so it takes less memory
// if batches ask for few sizes. The spare room is never touched.
pub fn room_for(rows: Size) -> Int { rows.round_up(1024) }

// Lane k gets the product whose position in `histories` is products[k].
pub fn Batch.new(histories: [List<Day>], products: [Size]) -> Batch {
  require products.size <= width
  proved require every product in products { product < histories.size }
  spec lanes = Lanes { histories, products, days: result.days }
  claim lanes.is_valid() and lanes.are_in(result)

  // The whole count of each product's scored days is right.
  claim every k, product in products {
    result.scored_days[k] == scored_among_first(histories[product], histories[product].size)
  }

  // So is its peak demand, on any day, whether it's scored or not.
  claim every k, product in products {
    result.peak_demand[k] == peak_demand_among_first(histories[product], histories[product].size)
  }

  days = products.map(product => histories[product].size).max() else 0
  var batch = Batch { demand: [], weekdays: [], days }
  batch.demand.reserve_exact(room_for(days))
  batch.weekdays.reserve_exact(room_for(days))
  batch.demand.grow_by(days, [0.0; width])
  batch.weekdays.grow_by(days, 0)

  // `read_block` only prefetches the later blocks. Asking for every history's first ones at once is
  // quicker than waiting for each in turn.
  for product in products {
    for line in 0..prefetched_blocks * lines_per_block {
      histories[product].prefetch(line * days_per_line)
    }
  }

  var block: Block = [[closed; width]; block_days], progress = Progress {}
  spec all = Lanes { histories, products, days }
  spec var done = 0
  for first_day in 0..days by block_days {
    // The days so far are laid out.
    invariant done == min(first_day, days)
      and batch.is_done_to(all, done, progress)
      and are_counts(batch.scored_days, all, done)
      and are_peak_demands(batch.peak_demand, all, done)

    // The block still has the days before, so it's closed wherever a history has yet to start.
    invariant done == days or every k in 0..width { is_read_to(block, all, k, done, 0) }

    read_block(edit block, histories, products, days - first_day, proof_only(all))
    batch.add(
      block,
      min(block_days, days - first_day),
      edit progress,
      proof_only(all),
      proof_only(first_day),
    )
    spec done = min(first_day + block_days, days)
  }

  spec whole = batch
  batch.demand.truncate(progress.rows)
  batch.weekdays.truncate(progress.rows)
  proof rows_stay(all, days, whole.demand, whole.weekdays, batch.demand, batch.weekdays)
  prove every k, product in products {
    batch.scored_days[k] == scored_among_first(histories[product], histories[product].size)
  } by {
    layout.counts_scored_days(all, batch, k)
  }

  prove every k, product in products {
    batch.peak_demand[k] == peak_demand_among_first(histories[product], histories[product].size)
  } by {
    layout.peak_demand_matches(all, k, days)
  }

  batch
}

// The late starts cut the rows into stretches, so that a hot loop needn't look for them. Returns
// where the stretch starts and ends. Each but stretch 0 starts with late_starts[stretch - 1].
pub fn Batch.rows_of(self, stretch: Size) -> (Size, Size) {
  require stretch <= @late_starts.size
  claim result.0 <= result.1 <= @demand.size
  claim if stretch > 0 { result.0 < result.1 }

  start = if stretch == 0 { 0 } else { @late_starts[stretch - 1].row }
  (start, @late_starts.get(stretch)?.row else @demand.size)
}

// Sets a season to the demand less the level, in the lanes that start late.
pub inline fn LateStart.set_season(self, level: Row, edit season: Row) {
  claim every k in 0..width {
    identical(season[k], if @demand[k] != blank { @demand[k] - level[k] } else { (old season)[k] })
  }

  for k in 0..width {
    (start, kept) = (@demand[k] - level[k], season[k])
    season[k] = if @demand[k] != blank { start } else { kept }
  }
}

const block_days = 32

// A Day takes 5 bytes, so prefetching every 12th never skips a cache line of 64 bytes. It takes
// three such steps to cover a block.
const days_per_line = 12
const lines_per_block = block_days.ceil_div(days_per_line)

// A history's days are prefetched this many blocks before they're read.
const prefetched_blocks = 2

// Some days of every lane, on their way from the histories to the rows. Vector instructions can't
// read a Day, so as little as possible is done to each before it's here.
type Block = [[Int; width]; block_days]

inline fn units_or_closed(day: Day) -> Int {
  proved require day is not :sold_out(_)

  if day is :sold(units) { Int(units) } else { closed }
}

// What a lane's next day counts as. A block is longer than three weeks and is written in order, so
// the days before its start are still at its end, left over from the block before.
inline fn count_day(block: Block, lane: Size, at: Size, day: Day) -> Int {
  require lane < width, at < block_days

  :sold_out(units) = day else return units_or_closed(day)
  demand.estimate(
    units,
    block[(at + block_days - week) % block_days][lane],
    block[(at + block_days - 2 * week) % block_days][lane],
    block[(at + block_days - 3 * week) % block_days][lane],
  )
}

// Fills the block with the days from `days_left` before the end. The days outside a history are
// left as they are. It has no vector code, but `simd` keeps it from being inlined, which is slower.
simd fn read_block(
  edit block: Block,
  histories: [List<Day>],
  products: [Size],
  days_left: Size,
  lanes: ProofOnly<Lanes>,
) {
  require products.size <= width
  spec first = lanes.days - days_left
  spec count = min(block_days, days_left)
  proved require lanes.is_valid() and lanes.histories == histories and lanes.products == products
  proved require every k in 0..width { is_read_to(block, lanes, k, first, 0) }

  claim every k in 0..width { has_lane(block, lanes, k, first, count) }

  for lane, product in products {
    // The lanes before this one are read, and the rest are as they were.
    invariant every k in 0..width {
      if k < lane {
        has_lane(block, lanes, k, first, count)
      } else {
        every day in 0..block_days { block[day][k] == (old block)[day][k] }
      }
    }

    history = histories[product]
    from = history.size - days_left
    for line in 0..lines_per_block {
      history.prefetch(from + prefetched_blocks * block_days + line * days_per_line)
    }

    spec was = block
    fills_block = from >= 0 and days_left >= block_days
    if not fills_block {
      // This loop would do for any block. The two below are only there for speed, since their fixed
      // length lets them be unrolled.
      for day in max(0, -from)..min(block_days, days_left) {
        invariant is_read_to(block, lanes, lane, first, day) and keeps_others(block, was, lane)

        block[day][lane] = count_day(block, lane, day, history[from + day])
      }

      continue
    }

    // It's quicker to look for sold-out days first than to branch on each day, and `count` is
    // quicker than `any`, as it has no branch either.
    days = history[from..from + block_days]
    if days.count(day => day is :sold_out(_)) > 0 {
      for day in 0..block_days {
        invariant is_read_to(block, lanes, lane, first, day) and keeps_others(block, was, lane)

        proof counts_next_day(block, lanes, lane, first, day)
        block[day][lane] = count_day(block, lane, day, days[day])
      }
    } else {
      for day in 0..block_days { block[day][lane] = units_or_closed(days[day]) }
    }
  }
}

// How far a batch has been laid out. The masks have a bit for each lane.
type Progress {
  rows: Size = 0,
  weekday: Weekday = 0,
  was_open: [u16; week] = [0; week],
  was_scored: u16 = 0,
}

// Adds the rows for a block's first few days.
fn Batch.add(
  edit self,
  block: Block,
  days: Size,
  edit progress: Progress,
  lanes: ProofOnly<Lanes>,
  first: ProofOnly<Int>,
) {
  require days <= block_days
  proved require first + days <= lanes.days
  proved require every day in 0..days { is_day(block[day], lanes, first + day) }
  proved require @is_done_to(lanes, first, progress) and are_counts(@scored_days, lanes, first)
  proved require are_peak_demands(@peak_demand, lanes, first)
  claim @is_done_to(lanes, first + days, progress) and are_counts(@scored_days, lanes, first + days)
  claim are_peak_demands(@peak_demand, lanes, first + days)

  var done: Size = 0
  while done < days {
    (count, open) =
      @add_usual(block[done..days], edit progress, lanes, proof_only(first + done)) else return
    if @start_weekday(progress.rows, open, edit progress, lanes, proof_only(first + done + count)) {
      progress.rows += 1
    }

    progress.weekday = (progress.weekday + 1) % week
    done += count + 1
  }
}

// Adds a row for each day until one has a lane's first demand for its weekday. That day's row is
// written but left unfinished, and the result is its position in `days` and its open lanes.
simd fn Batch.add_usual(
  edit self,
  days: [[Int; width]],
  edit progress: Progress,
  lanes: ProofOnly<Lanes>,
  first: ProofOnly<Int>,
) -> (Size, u16)? {
  require days.size <= block_days
  proved require first + days.size <= lanes.days
  proved require every at, day in days { is_day(day, lanes, first + at) }
  proved require @is_done_to(lanes, first, progress) and are_counts(@scored_days, lanes, first)
  proved require are_peak_demands(@peak_demand, lanes, first)
  claim if result is some((count, open)) {
    count < days.size
      and @is_done_to(lanes, first + count, progress)
      and are_counts_with_open(@scored_days, lanes, first + count)
      and are_peak_demands(@peak_demand, lanes, first + count + 1)
      and is_whole_row(@demand[progress.rows], open, lanes, first + count)
      and @weekdays[progress.rows] == progress.weekday
  } else {
    @is_done_to(lanes, first + days.size, progress)
      and are_counts(@scored_days, lanes, first + days.size)
      and are_peak_demands(@peak_demand, lanes, first + days.size)
  }

  var rows = progress.rows, weekday = progress.weekday, was_scored = progress.was_scored
  var counts = [u32(0); width], peak = [F32(0); width], unusual: (Size, u16)? = none
  for at, day in days {
    invariant unusual is none and @demand.size == lanes.days and @weekdays.size == lanes.days
    invariant rows == lanes.rows_before(first + at) and weekday == (first + at) % 7

    // A usual day starts no weekday, so `was_open` stays right without being written.
    invariant are_open_masks(progress.was_open, lanes, first + at)
      and is_scored_mask(was_scored, lanes, first + at)

    invariant lanes.are_rows(first + at, @demand, @weekdays)
    invariant lanes.are_late_starts(first + at, @late_starts)
    invariant lanes.are_first_seasons(first + at, @first_seasons)
    invariant every k in 0..width {
      counts[k] <= at and @scored_days[k] + counts[k] == lanes.scored_before(k, first + at)
    }

    invariant every k in 0..width {
      peak[k] >= 0.0 and max(@peak_demand[k], peak[k]) == lanes.peak_demand_before(k, first + at)
    }

    spec today = first + at
    spec before = self
    spec counted = counts
    spec was_peak = peak
    proof reads_day(day, lanes, today)
    var row = [F32(0); width]
    for k in 0..width {
      invariant every i in 0..width {
        counts[i] == counted[i] + Int(i < k and lanes.is_open(i, today))
      }

      invariant every i in 0..width {
        is_more = i < k and lanes.demand(i, today) > was_peak[i]
        identical(peak[i], if is_more { lanes.demand(i, today) } else { was_peak[i] })
      }

      // Only `closed` wraps, and it isn't used. AVX2 can convert a u32, but not an Int.
      units = F32(u32.wrap(day[k]))
      row[k] = if day[k] == closed { blank } else { units }
      counts[k] += if row[k] == blank { 0 } else { 1 }
      peak[k] = if row[k] > peak[k] { row[k] } else { peak[k] }
    }

    @demand[rows] = row
    @weekdays[rows] = weekday
    open = masks.bitmask_x16(k => row[k] != blank)
    prove is_whole_row(row, open, lanes, today)
    proof rows_stay(lanes, today, before.demand, before.weekdays, @demand, @weekdays)
    if open & ~progress.was_open[weekday] != 0 {
      unusual = (at, open)
      break
    }

    proof usual_day(lanes, today, row, open, progress.was_open, was_scored)
    was_scored |= open
    rows += Int(open != 0)
    weekday = if weekday == week - 1 { 0 } else { weekday + 1 }
  }

  (progress.rows, progress.weekday, progress.was_scored) = (rows, weekday, was_scored)
  for k in 0..width { @scored_days[k] += counts[k] }
  for k in 0..width { @peak_demand[k] = max(@peak_demand[k], peak[k]) }
  unusual
}

// Takes the first demand of its weekday out of a row. Returns whether the row is still needed.
fn Batch.start_weekday(
  edit self,
  row: Size,
  open: u16,
  edit progress: Progress,
  lanes: ProofOnly<Lanes>,
  day: ProofOnly<Int>,
) -> Bool {
  proved require day < lanes.days and @is_done_to(lanes, day, progress) and row == progress.rows
  proved require are_counts_with_open(@scored_days, lanes, day)
  proved require is_whole_row(@demand[row], open, lanes, day) and @weekdays[row] == day % 7
  claim progress.rows == old progress.rows and progress.weekday == old progress.weekday
  claim are_counts(@scored_days, lanes, day + 1)
  claim @is_done_to(lanes, day + 1, Progress {
    ..progress,
    rows: row + Int(result),
    weekday: (day + 1) % 7,
  })

  proof day_masks(lanes, day, @demand[row], open, progress.was_open, progress.was_scored)
  weekday = @weekdays[row]
  scored = open & progress.was_open[weekday]
  late = open & ~scored & progress.was_scored
  progress.was_open[weekday] |= open
  progress.was_scored |= scored

  var late_demand = [blank; width], left = u64(open & ~scored)
  spec var from = 0
  while left != 0 {
    invariant left < 65_536 and @demand.size == lanes.days
    invariant every k in 0..width {
      has_bit(left, k) == (k >= from and has_bit(open & ~scored, k))
    }

    invariant every k in 0..width {
      is_moved = k < from and has_bit(open & ~scored, k)
      identical(@demand[row][k], if is_moved { blank } else { lanes.demand(k, day) })
        and @scored_days[k] == (old @scored_days)[k] - Int(is_moved)
    }

    invariant every k in 0..width {
      is_moved = k < from and lanes.is_late(k, day)
      identical(late_demand[k], if is_moved { lanes.demand(k, day) } else { blank })
    }

    invariant every other in 0..week {
      every k in 0..width {
        is_moved = other == weekday and k < from and lanes.is_early(k, day)
        kept = (old @first_seasons)[other][k]
        identical(@first_seasons[other][k], if is_moved { lanes.demand(k, day) } else { kept })
      }
    }

    k = masks.first_set_bit(left)
    spec from = k + 1
    left = masks.clear_first_set_bit(left)
    units = replace(edit @demand[row][k], blank)
    if (late >> k) & 1 == 1 { late_demand[k] = units } else { @first_seasons[weekday][k] = units }
    @scored_days[k] -= 1
  }

  proof next_open_masks(
    lanes,
    day,
    (old @demand)[row],
    open,
    old progress.was_open,
    progress.was_open,
  )
  proof early_starts(lanes, day, old @first_seasons, @first_seasons)
  proof rows_stay(lanes, day, old @demand, @weekdays, @demand, @weekdays)
  proof one_more_row(lanes, day, @demand, @weekdays)
  proof if late != 0 {
    one_more_late_start(lanes, day, @late_starts, LateStart { row, demand: late_demand })
  }

  if late != 0 { @late_starts.push(LateStart { row, demand: late_demand }) }
  scored | late != 0
}
