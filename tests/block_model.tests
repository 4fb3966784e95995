// A slow and plain answer for bands that alternate more than twice. Nothing here calls the
// package's own arithmetic.
import math { pi }
import passband { Band, BlockShape, Requirements }
import ./model

// A group, and how far each shape can set it apart from the keep bands.
pub data Group { band: Band, separations: List<F64> }

// Reject bands are in one group if the same keep bands lie below them.
pub fn groups(wanted: Requirements) -> List<Group> {
  var found = List<Group>()
  for below in 0..=wanted.keep.size {
    members = wanted.reject.filter(band => wanted.keep.count(kept => kept.to < band.from) == below)
    from = members.map(band => band.from).min() else continue
    to = members.map(band => band.to).max() else continue
    (keep, reject) = (warped(wanted.keep, wanted), warped(members, wanted))
    separations = BlockShape.all.map(shape => separation(shape, keep, reject))
    found.push(Group { band: Band { from, to }, separations })
  }

  found
}

// Returns the ends of the bands, from low to high.
fn warped(bands: [Band], wanted: Requirements) -> List<F64> {
  rate = wanted.sample_rate
  model.sweep(bands, rate, 1).map(hz => (pi * hz / rate).tan().abs()).sorted_by(it => it)
}

// It's 1 or less if the shape doesn't fit.
fn separation(shape: BlockShape, keep: [F64], reject: [F64]) -> F64 {
  match shape {
    :low_pass => reject[0] / keep[keep.size - 1]
    :high_pass => keep[0] / reject[reject.size - 1]
    :band_pass => best_nesting(keep, reject)
    :band_stop => best_nesting(reject, keep)
  }
}

// Searches for the center that the outer edges are the most times farther from than the inner ones.
fn best_nesting(inner: [F64], outer: [F64]) -> F64 {
  var low = inner[0], high = inner[inner.size - 1]
  if low == 0.0 or high > 1e15 { return 0.0 }  // It reaches 0 Hz or half the sample rate.
  for _ in 0..100 {
    (left, right) = (low + (high - low) / 3.0, high - (high - low) / 3.0)
    if nesting(inner, outer, left) < nesting(inner, outer, right) {
      low = left
    } else {
      high = right
    }
  }

  nesting(inner, outer, low)
}

fn nesting(inner: [F64], outer: [F64], center: F64) -> F64 {
  within = inner.map(edge => model.distance(edge, center)).sorted_by(it => it)
  beyond = outer.map(edge => model.distance(edge, center)).sorted_by(it => it)
  beyond[0] / within[within.size - 1]
}

pub fn Group.share_db(self, wanted: Requirements, shape: BlockShape, order: Int) -> F64 {
  apart = @separations[Int(shape)]
  if apart <= 1.0 { return F64.infinity() }

  // Two passes square the power gain.
  scale = if wanted.timing is :zero_delay { 20.0 } else { 10.0 }
  reduction = F64(10).pow(wanted.reduction_db / scale) - 1.0
  scale * (reduction / model.polynomial(wanted.family, order, apart).powi(2)).log1p() / F64(10).ln()
}

pub fn Group.least_share_db(self, wanted: Requirements, order: Int) -> F64 {
  BlockShape.all.map(shape => @share_db(wanted, shape, order)).sorted_by(it => it)[0]
}

// Returns the fewest poles of any choice that fits, and the least that such a choice's shares add
// up to. Of the choices so far that have equally many poles, it keeps just the best.
pub fn cheapest(wanted: Requirements) -> (Int, F64)? {
  var totals = Map.of_pairs([(0, 0.0)])
  for group in groups(wanted) {
    var longer = Map<Int, F64>()
    for shape in BlockShape.all {
      for order in 1..=wanted.max_order {
        share = group.share_db(wanted, shape, order)
        added = if shape is :band_pass | :band_stop { 2 * order } else { order }
        for poles, total in totals {
          if total + share > wanted.ripple_db { continue }
          edit best = longer.get_or_insert(poles + added, F64.infinity())
          best = min(best, total + share)
        }
      }
    }

    totals = longer
  }

  totals.map((poles, total) => (poles, total)).min_by(it => it.0)
}
