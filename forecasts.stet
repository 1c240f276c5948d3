// Forecasts one batch of products: lays it out, finds each lane's best fit and makes its outcome.
part proofs/forecasts

import ./assumption { can_trust_search, floors_hold, has_true_floors }
import ./batch { Batch, width }
import ./flags
import ./history as sales { Day }
import ./horizon { DaysAhead }
import ./lanes { Target }
import ./layout { Lanes }
import ./model
import ./outcome { Outcome }
import ./search
import ./smoothing { Gains, Settings }

// Lane k of the result is for the product whose position in `histories` is products[k]. The
// outcomes are made here, while the batch's histories are still in this core's cache.
pub fn batch_outcomes(
  histories: [List<Day>],
  products: [Size],
  candidates: [Settings],
  gains: [Gains],
  ahead: DaysAhead,
) -> [Outcome; width] {
  require products.size <= width
  proved require every product in products { product < histories.size }
  proved require not candidates.is_empty() and identical(gains, candidates.map(smoothing.gains))
  claim every lane, product in products {
    keeps_rules(histories, product, candidates, result[lane], ahead)
  }

  batch = Batch(histories, products)
  target = Target(batch, histories, products, ahead)
  fits = search.best_fits(batch, gains, target)
  var all = [Outcome.unstable; width]
  for lane, product in products {
    // The lanes so far have their right outcomes.
    invariant every done in 0..lane {
      keeps_rules(histories, products[done], candidates, all[done], ahead)
    }

    all[lane] = flags.outcome_of(histories[product], fits[lane], candidates, ahead)
    spec fit = fits[lane]
    proof fit_keeps_rules(
      histories,
      products,
      batch,
      lane,
      candidates,
      gains,
      fit,
      all[lane],
      ahead,
      target,
    )
  }

  all
}
