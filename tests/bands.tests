// Requirements with any number of bands, in any arrangement.
import passband { Band, Family, Requirements, BlockShape, design }
import ./cases { drawn_evenly }
import ./model { pole_count }

type Role = kept | rejected | free

// The last slot goes up to half the sample rate.
fn slot(index: Int) -> Band { Band.between(110.0 * F64(index), 110.0 * F64(index) + 60.0) }

fn arranged(roles: [Role], family: Family) -> Requirements {
  var keep = List<Band>(), reject = List<Band>()
  for index in [3, 1, 4, 0, 2] {
    match roles[index] {
      :kept => keep.push(slot(index))
      :rejected => reject.push(slot(index))
      :free => {}
    }
  }

  Requirements { sample_rate: 1000.0, keep, reject, ripple_db: 0.5, reduction_db: 30.0, family }
}

// Joins each run of bands that have the same role, and stretches the outer ones to the ends.
fn merged(roles: [Role], wanted: Requirements) -> Requirements {
  var runs = List<(Role, Band)>()
  for index, role in roles {
    if role is :free { continue }
    if runs.last() is some((last, _)) and last == role {
      runs[runs.size - 1].1.to = slot(index).to
    } else {
      runs.push((role, slot(index)))
    }
  }

  runs[0].1.from = 0.0
  runs[runs.size - 1].1.to = F64.infinity()
  Requirements {
    ..wanted,
    keep: runs.filter(run => run.0 is :kept).map(run => run.1),
    reject: runs.filter(run => run.0 is :rejected).map(run => run.1),
  }
}

// Restates two runs of bands as a band filter's three, with the run of this role in the middle.
fn surrounded(roles: [Role], role: Role, wanted: Requirements) -> Requirements? {
  (first, last) = (try roles.find(role), try roles.find_last_where(it => it == role))
  if first == 0 or last == 4 { return none }

  plain = merged(roles, wanted)
  near = if role is :kept { plain.reject[0] } else { plain.keep[0] }
  end = if near.from == 0.0 { 500.0 } else { 0.0 }
  inner: List<Band> = [Band.between(slot(first).from, slot(last).to)]
  outer: List<Band> = [near, Band.between(end, end)]
  (keep, reject) = if role is :kept { (inner, outer) } else { (outer, inner) }
  Requirements { ..wanted, keep, reject }
}

fn searched_order(wanted: Requirements) -> Int {
  var order = 1
  while not model.is_possible(wanted, order) { order += 1 }
  order
}

// A band filter takes the place of a low-pass or a high-pass only if it has fewer poles.
fn cheapest(roles: [Role], wanted: Requirements, plain: BlockShape) -> (BlockShape, Int) {
  var best = (plain, searched_order(merged(roles, wanted)))
  if plain is :band_pass | :band_stop { return best }

  var fewest = best.1
  for (role, shape) in [(Role.kept, BlockShape.band_pass), (Role.rejected, BlockShape.band_stop)] {
    order = searched_order(surrounded(roles, role, wanted) else continue)
    if 2 * order < fewest { (best, fewest) = ((shape, order), 2 * order) }
  }

  best
}

test "each arrangement of up to five bands gets its shape, its gains and the lowest order" {
  roles = [each(Role.all), each(Role.all), each(Role.all), each(Role.all), each(Role.all)]
  var pattern = roles.filter(role => role is not :free)
  pattern.dedup()
  for family in Family.all {
    wanted = arranged(roles, family)
    shape: BlockShape = match pattern {
      [] | [:rejected] => {
        expect design(wanted) fails :nothing_to_keep
        continue
      }
      [:kept] => {
        expect design(wanted) fails :nothing_to_reject
        continue
      }
      [:kept, :rejected] => :low_pass
      [:rejected, :kept] => :high_pass
      [:rejected, :kept, :rejected] => :band_pass
      [:kept, :rejected, :kept] => :band_stop
      else => {
        chained = design(wanted)
        expect chained.shape == :several_blocks
        expect chained.blocks.size == pattern.count(role => role is :rejected)
        model.expect_gains(chained.sections, wanted)
        continue
      }
    }

    filter = design(wanted)
    backward = Requirements {
      ..wanted,
      keep: wanted.keep.reversed(),
      reject: wanted.reject.reversed(),
    }

    expect design(backward).sections == filter.sections
    expect (filter.blocks[0].shape, filter.order) == cheapest(roles, wanted, shape)
    expect filter.shape.name == filter.blocks[0].shape.name
    model.expect_gains(filter.sections, wanted)
  }
}

test "hum can be rejected without saying what happens above it" {
  filter = design(Requirements {
    sample_rate: 1000.0,
    keep: [Band.below(45.0)],
    reject: [Band.between(49.0, 51.0)],
    ripple_db: 0.1,
    reduction_db: 60.0,
  })

  expect filter.shape == :band_stop and filter.order == 6
  model.expect_gains(filter.sections, filter.requirements)
}

test "the order limit refuses only if no shape is within it, and names the lowest that would do" {
  wanted = arranged([:kept, :rejected, :rejected, :free, :free], :butterworth)
  plain = design(wanted)
  banded = design(Requirements { ..wanted, max_order: plain.order - 1 })
  expect (plain.shape, banded.shape) == (:low_pass, :band_stop)
  expect pole_count(plain.sections) < pole_count(banded.sections)

  refusal = passband.OrderTooHigh { needed: banded.order, max_order: 1 }
  expect design(Requirements { ..wanted, max_order: 1 }) fails passband.DesignError.order_too_high(
    refusal
  )
}

test "a band that's too narrow for a band filter still gets a low-pass" {
  wanted = Requirements {
    ..cases.everyday(:low_pass, :butterworth),
    keep: [Band.between(1e-3, F64(1e-3).nextafter(1.0))],
    reject: [Band.above(2e-3)],
  }

  expect design(wanted).shape == :low_pass
}

// The filter for all three bands shows what's enough for any two of them. That isn't so for a
// chain, where one block may then have to do the work of two.
test "leaving out a band filter's outer band never costs more poles, or gets a refusal" (
  seed: u64,
) {
  drawn = cases.Drawn { ..drawn_evenly(seed), shape: each(BlockShape.band_pass, :band_stop) }
  enough = design(drawn.requirements()) catch _ { return }
  for dropped in 0..2 {
    var less = drawn.requirements()
    edit outer = if drawn.shape is :band_pass { less.reject } else { less.keep }
    _ = outer.remove(dropped)

    filter = design(less)
    expect pole_count(filter.sections) <= pole_count(enough.sections)
    expect design(Requirements { ..less, max_order: enough.order }) succeeds
    if not drawn.is_cramped() { model.expect_gains(filter.sections, less) }
  }
}
