// Designs Butterworth and Chebyshev filters from the frequencies to keep and reject, and applies
// them to whole recordings.

pub module

must only panic explicitly

import ./src/block { Plan, whole_shape }
import ./src/cleaning { filtered, is_all_finite }
import ./src/dropout { bridged, has_fault, is_first_fault, is_lost }
import ./src/mapping { alternates_too_often, choices, has_shape }
import ./src/order { balanced_losses, formula_order, is_enough, is_fair_refusal, is_lowest }
import ./src/planning { fits, is_fair_to_groups, is_no_dearer }
import ./src/prototype
import ./src/requirements { has_conflict, has_sound_bands, is_conflict, is_first_mistake, is_valid }
import ./src/response { are_gains_of, covers_its_points, has_band_ends, is_in }
import ./src/section
import ./src/settling
import ./src/stage

pub type Band = requirements.Band
pub type Requirements = requirements.Requirements
pub type Family = requirements.Family
pub type Timing = requirements.Timing
pub type Order = requirements.Order
pub type DropoutLength = requirements.DropoutLength
pub type DesignError = requirements.DesignError
pub type Overlap = requirements.Overlap
pub type OrderTooHigh = requirements.OrderTooHigh
pub type RecordingError = cleaning.RecordingError
pub type Shape = block.Shape
pub type Block = block.Block
pub type BlockShape = mapping.BlockShape
pub type Section = section.Section
pub type Response = response.Response
pub type Point = response.Point
pub type SettledPart = settling.SettledPart

pub type Filter {
  pub readonly requirements: Requirements,
  pub readonly shape: Shape,
  // The highest of the blocks' orders.
  pub readonly order: Order,
  // From low frequencies to high. A filter of a plain shape is its own one block.
  pub readonly blocks: List<Block>,
  // In the order that samples go through them.
  pub readonly sections: List<Section>,
  pub readonly response: Response,
  // How many samples are unsettled at a recording's start, and with zero delay, at its end too.
  // It includes room for the longest dropout that's allowed.
  pub readonly settling_count: Int,
}
  claim @order <= @requirements.max_order
  claim @shape == whole_shape(@blocks)
  claim (every block in @blocks { block.order <= @order })
    and any block in @blocks { block.order == @order }

  claim @sections.size == @blocks.sum(block => block.section_count())

  // The response was measured on these very sections, and at both ends of every band.
  claim are_gains_of(@response.points, @sections, @requirements)
  claim has_band_ends(@response.points, @requirements)
  claim covers_its_points(@response, @requirements)
  claim @response.ripple_db <= @requirements.ripple_db * 1.000001
  claim @response.reduction_db >= @requirements.reduction_db * 0.999999

  // The count depends on the filter alone.
  claim @settling_count >= 1 and @settling_count == settling.count(@sections, @requirements)
  claim @settling_count >= @requirements.max_dropout

// The filter's measured response is `filter.response`.
pub data Cleaned { filter: Filter, samples: List<F64> }

// Returns which of the samples have settled.
pub fn Cleaned.settled_part(self) -> SettledPart {
  claim result == @filter.settled_part(@samples.size)
  claim result.start <= result.end <= @samples.size

  @filter.settled_part(@samples.size)
}

// Designs a filter and applies it. For several recordings, call `design` once and then `apply`.
pub fn clean(wanted: Requirements, recording: [F64]) -> Cleaned fails DesignError | RecordingError {
  claim if succeeds { result.samples.size == recording.size }

  // It returns and refuses just what the two calls do, so all of their claims hold for it too.
  claim if succeeds {
    identical(result.filter, design(wanted))
      and identical(result.samples, result.filter.apply(recording))
  }

  claim if design(wanted) fails expected { fails DesignError(error) and identical(error, expected) }
  claim if design(wanted) returns filter {
    (if filter.apply(recording) succeeds { succeeds })
      and if filter.apply(recording) fails expected {
        fails RecordingError(error) and error == expected
      }
  }

  filter = design(wanted)
  samples = filter.apply(recording)
  Cleaned { filter, samples }
}

// Returns the filter of the lowest order that meets the requirements. If several shapes fit, it's
// the one with the fewest poles. If none does, it's the chain of blocks with the fewest.
pub fn design(wanted: Requirements) -> Filter fails DesignError {
  // It holds my requirements, so `Filter`'s claims are about my limit and my figures.
  claim if succeeds { identical(result.requirements, wanted) }

  // No filter both keeps and rejects a frequency, and I'm told which two bands would.
  claim if succeeds { not has_conflict(wanted) }
  claim if has_sound_bands(wanted) and has_conflict(wanted) { fails :overlap(_) }
  claim if fails :overlap(named) { is_conflict(wanted, named) }

  // Mistakes come first, and then the order.
  claim if not is_valid(wanted) { fails error and is_first_mistake(wanted, error) }
  claim if is_valid(wanted) and fails { fails :order_too_high(_) | :beyond_precision }

  // Bands that alternate once or twice get one block, of the lowest order for a shape that fits.
  claim if succeeds and not alternates_too_often(wanted) {
    result.blocks is [only] and has_shape(wanted, only.shape)
  }

  claim if succeeds and not alternates_too_often(wanted) {
    any mapping in choices(wanted) {
      result.blocks[0].shape == mapping.shape
        and is_lowest(result.order, formula_order(wanted, mapping))
    }
  }

  // If any shape gives a filter, I get one, and it has no more poles than that.
  claim if is_valid(wanted) {
    every mapping in choices(wanted) {
      if planning.single_block(wanted, mapping) is some(plan)
          and assemble(wanted, [plan]) is some(other) {
        succeeds and result.poles() <= other.poles()
      }
    }
  }

  claim if is_valid(wanted) and not alternates_too_often(wanted) {
    (fails :order_too_high(_)) == every mapping in choices(wanted) {
      not is_enough(wanted.max_order, formula_order(wanted, mapping))
    }
  }

  claim if not alternates_too_often(wanted) and fails :order_too_high(refusal) {
    any mapping in choices(wanted) {
      is_fair_refusal(refusal, formula_order(wanted, mapping), wanted.max_order)
    }
  }

  // Bands that alternate more than twice get the blocks with the fewest poles whose shares fit.
  claim if succeeds {
    (result.shape is :several_blocks) == alternates_too_often(wanted)
  }

  claim if succeeds and alternates_too_often(wanted) {
    fits(result.blocks, wanted) and every other: List<Block> {
      if fits(other, wanted) { is_no_dearer(result.blocks, other, wanted) }
    }
  }

  claim if is_valid(wanted) and alternates_too_often(wanted) {
    (fails :order_too_high(_)) == not any blocks: List<Block> { fits(blocks, wanted) }
  }

  claim if alternates_too_often(wanted) and fails :order_too_high(refusal) {
    is_fair_to_groups(refusal, wanted)
  }

  // Wherever they were measured, the sections keep what I asked to keep, and reject what I asked to
  // reject. The frequencies in between are only tested.
  claim if succeeds {
    every point in result.response.points {
      if is_in(wanted.keep, point.hz) {
        result.gain_db(point.hz).abs() <= wanted.ripple_db * 1.000001
      }
    }
  }

  claim if succeeds {
    every point in result.response.points {
      if is_in(wanted.reject, point.hz) {
        -result.gain_db(point.hz) >= wanted.reduction_db * 0.999999
      }
    }
  }

  requirements.check(wanted)
  mappings = choices(wanted)
  filter = if mappings.is_empty() {
    // No one shape fits bands that alternate more than twice.
    assemble(wanted, planning.chain(wanted))
  } else {
    assemble_best(wanted, planning.single_blocks(wanted, mappings))
  }

  filter else fail :beyond_precision
}

// Each of the rivals could be the whole filter. This returns the one with the fewest poles that
// rounding doesn't spoil, and the first of them if several tie.
fn assemble_best(wanted: Requirements, rivals: [Plan]) -> Filter? {
  proved require every plan in rivals { plan.order <= wanted.max_order }
  claim if result is some(filter) {
    identical(filter.requirements, wanted)
      and any plan in rivals { filter.blocks == [plan.block()] }
  }

  claim every plan in rivals {
    if assemble(wanted, [plan]) is not none {
      result is some(filter) and filter.blocks[0].poles() <= plan.block().poles()
    }
  }

  var best: Filter? = none
  for index, plan in rivals {
    invariant if best is some(filter) {
      identical(filter.requirements, wanted)
        and any tried in rivals { filter.blocks == [tried.block()] }
    }

    invariant every tried in rivals[..index] {
      if assemble(wanted, [tried]) is not none {
        best is some(filter) and filter.blocks[0].poles() <= tried.block().poles()
      }
    }

    if best is some(filter) and filter.poles() <= plan.block().poles() { continue }
    best = assemble(wanted, [plan]) else continue
  }

  best
}

// Builds the planned blocks, and measures them as one filter. Returns none if rounding spoils them.
fn assemble(wanted: Requirements, plans: [Plan]) -> Filter? {
  proved require not plans.is_empty(), every plan in plans { plan.order <= wanted.max_order }
  claim if result is some(filter) {
    identical(filter.requirements, wanted) and filter.blocks == plans.map(it => it.block())
  }

  var sections = List<Section>(), blocks = List<Block>(), highest: Order = 1
  for index, plan in plans {
    invariant if index == 0 {
      highest == 1
    } else {
      any block in blocks { block.order == highest }
    }

    Plan { mapping, order, .. } = plan
    losses = balanced_losses(wanted, plan)
    stages = prototype.stages(wanted.family, order, losses, mapping.selectivity)
    sections.append(stage.to_sections(stages, mapping) catch _ { return none })
    blocks.push(plan.block())
    highest = max(highest, order)
  }

  measured = response.measure(sections, wanted, plans)
  if not measured.meets(wanted, sections) { return none }
  Filter {
    requirements: wanted,
    shape: whole_shape(blocks),
    order: highest,
    blocks,
    sections,
    response: measured,
    settling_count: settling.count(sections, wanted),
  }
}

// Returns the number of poles in all of the blocks. For zero delay, that's in one of the two
// passes.
pub fn Filter.poles(self) -> Int { @blocks.sum(block => block.poles()) }

// Returns what `apply` does to a tone. It's 0 for no change, negative for a loss, and minus
// infinity where nothing gets through. A tone above half the sample rate counts as its alias.
pub fn Filter.gain_db(self, hz: F64) -> F64 { response.total_gain_db(@sections, @requirements, hz) }

// Returns which samples will have settled, in a recording of `size` samples. To within the
// allowance that README.md gives, they'd be the same if the recording had started earlier or
// stopped later.
pub fn Filter.settled_part(self, size: Size) -> SettledPart {
  // It's always safe to slice.
  claim 0 <= result.start <= result.end <= size

  // It holds every sample that's far enough from the ends, and no other.
  claim every index in 0..size {
    (result.start <= index < result.end)
      == (index >= @settling_count
        and index <= size - 1 - @requirements.max_dropout
        and if @requirements.timing is :zero_delay { index <= size - 1 - @settling_count })
  }

  claim if result.is_empty() { result.start == 0 and result.end == 0 }

  settling.settled_part(@settling_count, @requirements, size)
}

// Returns the cleaned recording, after bridging any dropouts that the requirements allow. Each call
// starts afresh, so pass a whole recording, and not pieces.
pub fn Filter.apply(self, recording: [F64]) -> List<F64> fails RecordingError {
  claim if succeeds { result.size == recording.size and is_all_finite(result) }
  claim if succeeds {
    identical(result, filtered(@sections, @requirements.timing, bridged(recording)))
  }

  // A recording is refused only for what can't be bridged, or a sample that isn't finite coming
  // out.
  claim (fails :not_finite(_)) == has_fault(recording, @requirements.max_dropout)
  claim if fails :not_finite(index) { is_first_fault(recording, @requirements.max_dropout, index) }
  claim if fails :overflow {
    not is_all_finite(filtered(@sections, @requirements.timing, bridged(recording)))
  }

  claim if recording.is_empty() { succeeds }

  // No infinity gets through, and nor do more NaN in a row than I allowed.
  claim if succeeds {
    every x in recording { x.is_finite() or x.is_nan() }
  }

  claim if succeeds {
    every start in 0..recording.size {
      every end in start..recording.size + 1 {
        if is_lost(recording, start, end) { end - start <= @requirements.max_dropout }
      }
    }
  }

  // A recording that has lost nothing is filtered just as it is.
  claim if is_all_finite(recording) {
    not (fails :not_finite(_))
      and if succeeds {
        identical(result, filtered(@sections, @requirements.timing, recording))
      }
  }

  cleaning.apply(@sections, @requirements.timing, @requirements.max_dropout, recording)
}
