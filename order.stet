// What a baker says about a product to get an order for it, and what they get.
import ./history { Day }
import ./outcome { Forecast }

// The percentage of days on which there should be enough.
pub type Cover = Int where 1 <= it <= 99

pub type TraySize = Int where it >= 1
pub type Count = Int where it >= 0

// Only `Product.new` can set the numbers, so one that's out of range can't cause a panic.
pub type Product {
  pub history: List<Day>,
  pub readonly cover: Cover,
  pub readonly tray_size: TraySize,
  pub readonly max_trays: Count?,
}

// Each holds the value that was refused.
pub type InvalidProduct = cover(Int) | tray_size(Int) | max_trays(Int)

InvalidProduct is Shown {
  fn text(self) -> Text {
    match self {
      :cover(cover) => "the cover must be from 1 to 99, not {cover}"
      :tray_size(units) => "a tray must hold at least 1 unit, not {units}"
      :max_trays(trays) => "the most trays must be at least 0, not {trays}"
    }
  }
}

pub fn Product.new(
  take history: List<Day>,
  cover: Int,
  tray_size: Int,
  max_trays: Int? = none,
) -> Product fails InvalidProduct {
  claim succeeds == (1 <= cover <= 99 and tray_size >= 1 and (max_trays else 0) >= 0)
  claim if succeeds {
    result.history == old history
      and result.cover == cover
      and result.tray_size == tray_size
      and result.max_trays == max_trays
  }

  if not (1 <= cover <= 99) { fail :cover(cover) }
  if tray_size < 1 { fail :tray_size(tray_size) }
  if max_trays is some(trays) and trays < 0 { fail :max_trays(trays) }
  Product { history, cover, tray_size, max_trays }
}

pub data Order {
  forecast: Forecast,

  // The units that give the product its cover, up to twice its largest recent sales. The trays hold
  // fewer if they're at their limit.
  need: Count,

  trays: Count,
}

// The flags are those of an Outcome.
pub type OrderOutcome = ordered(Order) | too_short(Size) | unseen_weekday | stale(Size) | unstable
