// Lays out several products' histories side by side, one in each lane of a vector.
import ./history { Day, week }

// One AVX-512 vector, or two of AVX2's.
pub const width = 16

pub type Row = [F32; width]

// Marks a lane that has nothing in a row, as on a closed day. Real sales are never negative.
pub const no_sales: F32 = -1.0

// The histories all end on the last day. A shorter one is padded at its start with closed days,
// which change nothing in a fit, and so is a lane that has no product.
pub data Batch {
  // For each day, the sales that settings are scored on.
  sales: List<Row>,

  // The sales of products that are open on that weekday for the first time. Most days have none.
  first_sales: List<Row?>,
} where first_sales.size == sales.size

// Lane k gets the product whose position in `histories` is products[k].
pub fn Batch.new(histories: [List<Day>], products: [Size]) -> Batch {
  require products.size <= width

  days = products.map(product => histories[product].size).max() else 0
  var sales = List.filled(days, [no_sales; width]), first_sales = List<Row?>.filled(days, none)
  for lane, product in products {
    history = histories[product]
    var was_open = [false; week]
    for at, day in history {
      :sold(units) = day else continue
      row = days - history.size + at
      if was_open[at % week] {
        sales[row][lane] = F32(units)
      } else {
        var firsts = first_sales[row] else [no_sales; width]
        firsts[lane] = F32(units)
        first_sales[row] = firsts
        was_open[at % week] = true
      }
    }
  }

  Batch { sales, first_sales }
}
