import passband { Band, DesignError, Order, OrderTooHigh, Overlap, Requirements, design }
import ./cases { drawn_evenly, drawn_with_many_bands, ecg, everyday, sway }

// In the order in which they're reported.
type Mistake =
  | sample_rate
  | keep_band
  | reject_band
  | overlap
  | no_keep
  | no_reject
  | ripple
  | reduction
  | order
  | order_of_blocks

fn with_mistakes(mistakes: [Mistake]) -> Requirements {
  var wanted = everyday(:low_pass, :butterworth)
  if mistakes.has(:no_keep) { wanted.keep = [] }
  if mistakes.has(:no_reject) { wanted.reject = [] }
  for mistake in mistakes {
    match mistake {
      :sample_rate => wanted.sample_rate = -1.0
      :keep_band => wanted.keep.push(Band.between(9.0, 8.0))
      :reject_band => wanted.reject.push(Band.above(600.0))
      :overlap => wanted.reject.push(Band.between(5.0, 6.0))
      :no_keep | :no_reject => {}
      :ripple => wanted.ripple_db = 0.0
      :reduction => wanted.reduction_db = 301.0
      :order => wanted.max_order = 12
      :order_of_blocks => {
        if not mistakes.has(:no_keep) { wanted.keep.push(Band.between(85.0, 90.0)) }
        if not mistakes.has(:no_reject) { wanted.reject.push(Band.between(70.0, 75.0)) }
      }
    }
  }

  wanted
}

table refusal(mistake: Mistake) -> DesignError {
  :sample_rate     => :bad_sample_rate
  :keep_band       => :bad_band(Band.between(9.0, 8.0))
  :reject_band     => :band_too_high(Band.above(600.0))
  :overlap         => :overlap(Overlap { keep: Band.below(60.0), reject: Band.between(5.0, 6.0) })
  :no_keep         => :nothing_to_keep
  :no_reject       => :nothing_to_reject
  :ripple          => :bad_ripple
  :reduction       => :bad_reduction
  :order           => :order_too_high(OrderTooHigh { needed: 13, max_order: 12 })
  :order_of_blocks => :order_too_high(OrderTooHigh { needed: 61, max_order: 32, group: Band.above(100.0) })
}

test "of two mistakes, the first in the documented order is reported" {
  expect design(with_mistakes([])) succeeds
  first = each(Mistake.all)
  for second in Mistake.all[Int(first)..] {
    // Nothing can overlap an empty list.
    if first is :overlap and second is :no_keep | :no_reject { continue }

    // These two are the same mistake, made with few bands or with many.
    if first is :order and second is :order_of_blocks { continue }
    expect design(with_mistakes([second, first])) fails refusal(first)
  }
}

test "each refusal's message says what's at fault" {
  (error, words) = each(
    (DesignError.bad_sample_rate, "sample_rate must be"),
    (DesignError.bad_ripple, "ripple_db must be a finite number"),
    (DesignError.bad_reduction, "reduction_db must be above ripple_db, and at most 300"),
    (DesignError.nothing_to_keep, "no band to keep"),
    (DesignError.nothing_to_reject, "no band to reject"),
    (refusal(:keep_band), "the band 9 to 8 Hz must start"),
    (refusal(:reject_band), "the band 600 Hz and up doesn't fit"),
    (refusal(:order_of_blocks), "around the reject group 100 Hz and up"),
    (DesignError.order_too_high(OrderTooHigh { needed: none, max_order: 9 }), "an unlimited order"),
    (DesignError.beyond_precision, "too few digits"),
  )

  expect "{error}".contains(words)
}

fn message(wanted: Requirements) -> Text {
  _ = design(wanted) catch error { return "{error}" }
  "designed"
}

fn steep(reject_from: F64, max_order: Order) -> Requirements {
  Requirements {
    ..sway(),
    keep: [Band.below(45.0)],
    reject: [Band.above(reject_from)],
    timing: :forward,
    max_order,
  }
}

test "a refusal that needs a limit over 100 says that there's none, whatever mine is" {
  max_order = each(32, 100)
  held = OrderTooHigh { needed: 379, max_order }
  expect design(steep(46.0, max_order)) fails DesignError.order_too_high(held)
  expect message(steep(46.0, max_order))
    == "the requirements need order 379, but max_order can't be over 100: leave more room between "
      + "the bands, or ask for more ripple or less reduction"
}

test "a refusal says that no limit will do from order 101, and names my own up to order 100" {
  expect message(steep(48.88, 32))
    .starts_with("the requirements need order 101, but max_order can't be over 100:")
  expect message(steep(48.9, 32))
    .starts_with("the requirements need order 100, but max_order is 32:")
  expect design(steep(48.9, 100)).order == 100
}

test "a chain's refusal says when no limit will do, and still names the group" {
  var wanted = ecg()
  wanted.keep[0].to = 48.95
  expect message(wanted)
    == "the requirements need order 114, but max_order can't be over 100: leave more room around "
      + "the reject group 49 to 51 Hz, or ask for more ripple or less reduction"
}

// Returns the limit that a reader of the message would try next, if it sends her to one.
fn advised_limit(words: Str) -> Int? {
  if words.contains("but max_order can't be over 100:") { return none }
  rest = words.strip_prefix("the requirements need order ") else panic("it names no order")
  rest.cut(',').0.to_int() else panic("its order isn't a number")
}

test "a message sends me to the limit that's needed exactly when I can set it" (
  max_order: Order,
  group: Band?,
  large: Int?,
) {
  for needed in List.filled_by(200, extra => Int.of(max_order + 1 + extra)) + [large, none] {
    if needed is some(n) and n <= max_order { continue }  // It's proved that no refusal holds that.

    words = "{DesignError.order_too_high(OrderTooHigh { needed, max_order, group })}"
    settable = if needed is some(n) { Order.of(n) } else { none }
    expect advised_limit(words) == settable
    expect words.contains("but max_order is {max_order}:") == (settable is not none)
  }
}

test "if I follow a refusal's advice, I can set that limit, and it's enough" (seed: u64) {
  set_time_limit(120s)
  wanted = Requirements {
    ..each(drawn_evenly(seed).requirements(), drawn_with_many_bands(seed)),
    max_order: 2,
  }

  if not (design(wanted) fails :order_too_high(_)) { return }
  limit = advised_limit(message(wanted)) else return
  expect Order.of(limit) is not none
  expect not message(Requirements { ..wanted, max_order: limit }).contains("max_order")
}
