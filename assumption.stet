// The one thing about the search that the proofs assume, which is that no floor is too high. It's
// for claims alone.
import ./batch { Batch, width }
import ./history { Day }
import ./model
import ./search
import ./smoothing { Gains, Settings }

// The search can't have skipped this product's best settings. Up to 24 are all tried, so a claim
// with this condition is simply true of them. For a longer list, it rests on the floors.
pub spec fn can_trust_search(histories: [List<Day>], product: Int, candidates: [Settings]) -> Bool {
  require 0 <= product < histories.size

  candidates.size <= 24 or floors_hold(histories, product, candidates)
}

// No floor of this product's is above the error that it stands for, in any batch that these
// histories could make. FLOORS.md argues that this is always so, but it isn't proved.
pub spec fn floors_hold(histories: [List<Day>], product: Int, candidates: [Settings]) -> Bool {
  opaque

  require 0 <= product < histories.size

  gains = candidates.map(smoothing.gains)
  every products: List<Size> {
    if products.size <= width and products.all(each => each < histories.size) {
      every lane in 0..products.size {
        if products[lane] == product {
          has_true_floors(Batch(histories, products), lane, histories[product], gains)
        }
      }
    }
  }
}

pub spec fn has_true_floors(batch: Batch, lane: Int, history: [Day], gains: [Gains]) -> Bool {
  opaque

  require 0 <= lane < width

  every at, each in gains {
    not (model.squared_error(history, each) < search.floor_of(batch, gains, at)[lane])
  }
}
