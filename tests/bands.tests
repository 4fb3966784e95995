// Requirements with any number of bands, in any arrangement.
import passband { Band, Family, Filter, Requirements, Shape, design }
import ./cases { drawn_evenly }
import ./model

type Role = kept | rejected | free

// The last slot goes up to half the sample rate.
fn slot(index: Int) -> Band { Band.between(110.0 * F64(index), 110.0 * F64(index) + 60.0) }

fn arranged(roles: [Role], family: Family) -> Requirements {
  var keep = List<Band>(), reject = List<Band>()
  for index in [3, 1, 4, 0, 2] {
    match roles[index] {
      :kept => keep.push(slot(index))
      :rejected => reject.push(slot(index))
      :free => {}
    }
  }

  Requirements { sample_rate: 1000.0, keep, reject, ripple_db: 0.5, reduction_db: 30.0, family }
}

// Joins each run of bands that have the same role, and stretches the outer ones to the ends.
fn merged(roles: [Role], wanted: Requirements) -> Requirements {
  var runs = List<(Role, Band)>()
  for index, role in roles {
    if role is :free { continue }
    if runs.last() is some((last, _)) and last == role {
      runs[runs.size - 1].1.to = slot(index).to
    } else {
      runs.push((role, slot(index)))
    }
  }

  runs[0].1.from = 0.0
  runs[runs.size - 1].1.to = F64.infinity()
  Requirements {
    ..wanted,
    keep: runs.filter(run => run.0 is :kept).map(run => run.1),
    reject: runs.filter(run => run.0 is :rejected).map(run => run.1),
  }
}

test "each arrangement of up to five bands gets its shape, its gains and the lowest order" {
  roles = [each(Role.all), each(Role.all), each(Role.all), each(Role.all), each(Role.all)]
  var pattern = roles.filter(role => role is not :free)
  pattern.dedup()
  for family in Family.all {
    wanted = arranged(roles, family)
    shape: Shape = match pattern {
      [] | [:rejected] => {
        expect design(wanted) fails :nothing_to_keep
        continue
      }
      [:kept] => {
        expect design(wanted) fails :nothing_to_reject
        continue
      }
      [:kept, :rejected] => :low_pass
      [:rejected, :kept] => :high_pass
      [:rejected, :kept, :rejected] => :band_pass
      [:kept, :rejected, :kept] => :band_stop
      else => {
        expect design(wanted) fails :too_many_transitions
        continue
      }
    }

    filter = design(wanted)
    backward = Requirements {
      ..wanted,
      keep: wanted.keep.reversed(),
      reject: wanted.reject.reversed(),
    }

    expect design(backward).sections == filter.sections
    expect filter.shape == shape
    expect model.is_possible(merged(roles, wanted), filter.order)
    expect not model.is_possible(merged(roles, wanted), filter.order - 1)
    model.expect_gains(filter.sections, wanted)
  }
}

test "hum can be rejected without saying what happens above it" {
  filter = design(Requirements {
    sample_rate: 1000.0,
    keep: [Band.below(45.0)],
    reject: [Band.between(49.0, 51.0)],
    ripple_db: 0.1,
    reduction_db: 60.0,
  })

  expect filter.shape == :band_stop and filter.order == 6
  model.expect_gains(filter.sections, filter.requirements)
}

fn poles(filter: Filter) -> Int {
  filter.sections.sum(section => if section.a2 == 0.0 and section.b2 == 0.0 { 1 } else { 2 })
}

// The filter for all three bands shows what's enough for any two of them.
test "asking for less never costs more poles, or gets a refusal" (seed: u64) {
  drawn = cases.Drawn { ..drawn_evenly(seed), shape: each(Shape.band_pass, :band_stop) }
  enough = design(drawn.requirements()) catch _ { return }
  for dropped in 0..2 {
    var less = drawn.requirements()
    edit outer = if drawn.shape is :band_pass { less.reject } else { less.keep }
    _ = outer.remove(dropped)

    filter = design(less)
    expect poles(filter) <= poles(enough)
    expect design(Requirements { ..less, max_order: enough.order }) succeeds
    if not drawn.is_cramped() { model.expect_gains(filter.sections, less) }
  }
}
