// Lays out several products' histories side by side, one in each lane of a vector.
import ./history { Day, week }

// One AVX-512 vector, or two of AVX2's.
pub const width = 16

pub type Row = [F32; width]

// Stands in for the sales of a closed day. Real sales are never negative.
pub const no_sales: F32 = -1.0

// The histories all end on the last day. A shorter one is padded at its start with closed days,
// which change nothing in a fit, and so is a lane that has no product.
pub data Batch {
  sales: List<Row>,

  // For each day, a bit for each lane whose product is on sale on that weekday for the first time.
  first_sales: List<u32>,
} where first_sales.size == sales.size

// Lane k gets the product whose position in `histories` is products[k].
pub fn Batch.new(histories: [List<Day>], products: [Size]) -> Batch {
  require products.size <= width

  days = products.map(product => histories[product].size).max() else 0
  var sales = List.filled(days, [no_sales; width]), first_sales = List.filled(days, u32(0))
  for lane, product in products {
    history = histories[product]
    var was_open = [false; week]
    for at, day in history {
      :sold(units) = day else continue
      row = days - history.size + at
      sales[row][lane] = F32(units)
      if not was_open[at % week] {
        was_open[at % week] = true
        first_sales[row] |= u32(1) << lane
      }
    }
  }

  Batch { sales, first_sales }
}
