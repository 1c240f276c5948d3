// Lays out several products' histories side by side, one in each lane of a vector.
import masks
import ./history { Day, Weekday, week }

// One AVX-512 vector, or two of AVX2's.
pub const width = 16

pub type Row = [F32; width]

// Marks a lane that has nothing in a row, as on a closed day. Real sales are never negative.
pub const no_sales: F32 = -1.0

// The first sales of a weekday, in the lanes that have already been scored on other weekdays. Their
// season starts from the level of its time, which depends on the settings.
pub data LateStart { row: Size, sales: Row }

// The histories all end on the last day. A shorter one is padded at its start with closed days,
// which change nothing in a fit, and so is a lane that has no product. A day has no row if nothing
// happens on it in any lane, as on the shop's holidays.
pub data Batch {
  // For each row, the sales that settings are scored on, and their weekday.
  sales: List<Row>,
  weekdays: List<Weekday>,

  // Until a day is scored the level is 0, so a weekday's season starts as its first sales.
  first_seasons: [Row; week] = [[0.0; width]; week],

  // In the order of their rows.
  late_starts: List<LateStart> = [],

  // The size of the longest history. Weekday 0 is that of its first day.
  days: Size,

  scored_days: [Int; width] = [0; width],
  most_sales: Row = [0.0; width],
}

// How many rows to reserve. The allocator keeps freed blocks of each size, so it takes less memory
// if batches ask for few sizes. The spare room is never touched.
pub fn room_for(rows: Size) -> Int { rows.round_up(1024) }

// Lane k gets the product whose position in `histories` is products[k].
pub fn Batch.new(histories: [List<Day>], products: [Size]) -> Batch {
  require products.size <= width

  days = products.map(product => histories[product].size).max() else 0
  var batch = Batch { sales: [], weekdays: [], days }
  batch.sales.reserve_exact(room_for(days))
  batch.weekdays.reserve_exact(room_for(days))
  batch.sales.grow_by(days, [0.0; width])
  batch.weekdays.grow_by(days, 0)

  // Asking for every history's first days at once is quicker than waiting for each in turn.
  for product in products {
    for ahead in 0..6 { histories[product].prefetch(12 * ahead) }
  }

  var block: Block = [[closed; width]; block_days], progress = Progress {}
  for first_day in 0..days by block_days {
    read_block(edit block, histories, products, days - first_day)
    batch.add(block, min(block_days, days - first_day), edit progress)
  }

  batch.sales.truncate(progress.rows)
  batch.weekdays.truncate(progress.rows)
  batch
}

// The late starts cut the rows into stretches, so that a hot loop needn't look for them. Returns
// where the stretch starts and ends. Each but stretch 0 starts with late_starts[stretch - 1].
pub fn Batch.rows_of(self, stretch: Size) -> (Size, Size) {
  require stretch <= @late_starts.size

  start = if stretch == 0 { 0 } else { @late_starts[stretch - 1].row }
  (start, @late_starts.get(stretch)?.row else @sales.size)
}

// Sets a season to the sales less the level, in the lanes that start late.
pub inline fn LateStart.set_season(self, level: Row, edit season: Row) {
  for k in 0..width {
    (start, kept) = (@sales[k] - level[k], season[k])
    season[k] = if @sales[k] != no_sales { start } else { kept }
  }
}

const block_days = 32

// Some days of every lane, on their way from the histories to the rows. Vector instructions can't
// read a Day, so as little as possible is done to each before it's here.
type Block = [[Int; width]; block_days]

const closed = -1

inline fn units_or_closed(day: Day) -> Int {
  if day is :sold(units) { Int(units) } else { closed }
}

// Fills the block with the days from `days_left` before the end. The days outside a history are
// left as they are. It has no vector code, but `simd` keeps it from being inlined, which is slower.
simd fn read_block(edit block: Block, histories: [List<Day>], products: [Size], days_left: Size) {
  require products.size <= width

  var has_edge = days_left < block_days
  if not has_edge {
    for lane, product in products {
      history = histories[product]
      from = history.size - days_left
      for ahead in 0..3 { history.prefetch(from + 2 * block_days + 12 * ahead) }
      if from < 0 {
        has_edge = true
        continue
      }

      days = history[from..from + block_days]
      for day in 0..block_days { block[day][lane] = units_or_closed(days[day]) }
    }
  }

  if not has_edge { return }
  for lane, product in products {
    history = histories[product]
    from = history.size - days_left
    if from >= 0 and days_left >= block_days { continue }
    for day in max(0, -from)..min(block_days, days_left) {
      block[day][lane] = units_or_closed(history[from + day])
    }
  }
}

// How far a batch has been laid out. The masks have a bit for each lane.
type Progress {
  rows: Size = 0,
  weekday: Weekday = 0,
  was_open: [u16; week] = [0; week],
  was_scored: u16 = 0,
}

// Adds the rows for a block's first few days.
fn Batch.add(edit self, block: Block, days: Size, edit progress: Progress) {
  require days <= block_days

  var done: Size = 0
  while done < days {
    (count, open) = @add_usual(block[done..days], edit progress) else return
    if @start_weekday(progress.rows, open, edit progress) { progress.rows += 1 }
    progress.weekday = (progress.weekday + 1) % week
    done += count + 1
  }
}

// Adds a row for each day until one has a lane's first sales for its weekday. That day's row is
// written but left unfinished, and the result is its position in `days` and its open lanes.
simd fn Batch.add_usual(edit self, days: [[Int; width]], edit progress: Progress) -> (Size, u16)? {
  require days.size <= block_days

  var rows = progress.rows, weekday = progress.weekday, was_scored = progress.was_scored
  var counts = [u32(0); width], most = [F32(0); width], unusual: (Size, u16)? = none
  for at, day in days {
    var row = [F32(0); width]
    for k in 0..width {
      // Only `closed` wraps, and it isn't used. AVX2 can convert a u32, but not an Int.
      units = F32(u32.wrap(day[k]))
      row[k] = if day[k] == closed { no_sales } else { units }
      counts[k] += if row[k] == no_sales { 0 } else { 1 }
      most[k] = if row[k] > most[k] { row[k] } else { most[k] }
    }

    @sales[rows] = row
    @weekdays[rows] = weekday
    open = masks.bitmask_x16(k => row[k] != no_sales)
    if open & ~progress.was_open[weekday] != 0 {
      unusual = (at, open)
      break
    }

    was_scored |= open
    rows += Int(open != 0)
    weekday = if weekday == week - 1 { 0 } else { weekday + 1 }
  }

  (progress.rows, progress.weekday, progress.was_scored) = (rows, weekday, was_scored)
  for k in 0..width { @scored_days[k] += counts[k] }
  for k in 0..width { @most_sales[k] = max(@most_sales[k], most[k]) }
  unusual
}

// Takes the first sales of its weekday out of a row. Returns whether the row is still needed.
fn Batch.start_weekday(edit self, row: Size, open: u16, edit progress: Progress) -> Bool {
  weekday = @weekdays[row]
  scored = open & progress.was_open[weekday]
  late = open & ~scored & progress.was_scored
  progress.was_open[weekday] |= open
  progress.was_scored |= scored

  var late_sales = [no_sales; width], left = u64(open & ~scored)
  while left != 0 {
    k = masks.first_set_bit(left)
    left = masks.clear_first_set_bit(left)
    units = replace(edit @sales[row][k], no_sales)
    if (late >> k) & 1 == 1 { late_sales[k] = units } else { @first_seasons[weekday][k] = units }
    @scored_days[k] -= 1
  }

  if late != 0 { @late_starts.push(LateStart { row, sales: late_sales }) }
  scored | late != 0
}
