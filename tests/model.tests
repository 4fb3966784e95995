// Slow and plain answers to compare with. Nothing here calls the package's own arithmetic.
import math { pi }
import passband { Band, Family, Requirements, Section, Timing }

// Returns evenly spaced frequencies in each band, with both of its ends.
pub fn sweep(bands: [Band], sample_rate: F64, steps: Size) -> List<F64> {
  var points = List<F64>()
  for band in bands {
    to = min(band.to, sample_rate / 2.0)
    for i in 0..=steps {
      points.push(band.from + (to - band.from) * F64(i) / F64(steps))
    }
  }

  points
}

// Returns the distance from 0 of the section's farther pole.
pub fn pole_radius(section: Section) -> F64 {
  half = section.a1 / 2.0
  discriminant = half.mul_add(half, -section.a2)
  if discriminant < 0.0 { section.a2.sqrt() } else { half.abs() + discriminant.sqrt() }
}

// A first-order section has one pole, and any other has two.
pub fn pole_count(sections: [Section]) -> Int {
  sections.sum(section => if section.a2 == 0.0 and section.b2 == 0.0 { 1 } else { 2 })
}

// Says whether any filter of this family and order could meet the requirements. It uses no
// closed formula, and searches for a band filter's best center.
pub fn is_possible(wanted: Requirements, order: Int) -> Bool {
  keep =
    sweep(wanted.keep, wanted.sample_rate, 1).map(hz => (pi * hz / wanted.sample_rate).tan().abs())
  reject = sweep(wanted.reject, wanted.sample_rate, 1)
    .map(hz => (pi * hz / wanted.sample_rate).tan().abs())
  var best = separation(keep, reject, 0.0)
  if keep.size != reject.size {
    inner = if keep.size == 2 { keep } else { reject }
    var low = inner[0], high = inner[1]
    for _ in 0..200 {
      (left, right) = (low + (high - low) / 3.0, high - (high - low) / 3.0)
      if separation(keep, reject, left) < separation(keep, reject, right) {
        low = left
      } else {
        high = right
      }
    }

    best = separation(keep, reject, low)
  }

  // Two passes square the power gain.
  scale = if wanted.timing is :zero_delay { 20.0 } else { 10.0 }
  ripple = F64(10).pow(wanted.ripple_db / scale) - 1.0
  reduction = F64(10).pow(wanted.reduction_db / scale) - 1.0
  ripple * polynomial(wanted.family, order, best).powi(2) >= reduction
}

// Returns how many times farther from the center one set of edges is than the other.
fn separation(keep: [F64], reject: [F64], center: F64) -> F64 {
  kept = keep.map(w => distance(w, center)).sorted_by(it => it)
  rejected = reject.map(w => distance(w, center)).sorted_by(it => it)
  max(rejected[0] / kept[kept.size - 1], kept[0] / rejected[rejected.size - 1])
}

pub fn distance(frequency: F64, center: F64) -> F64 {
  if center == 0.0 { frequency } else { (frequency - center * center / frequency).abs() }
}

pub fn polynomial(family: Family, order: Int, x: F64) -> F64 {
  if family is :butterworth { return x.powi(order) }
  var before = x, value = 1.0
  for _ in 0..order {
    if not value.is_finite() { break }  // Another step would subtract one infinity from another.
    (before, value) = (value, 2.0 * x * value - before)
  }

  value
}

pub fn largest_difference(a: [F64], b: [F64]) -> F64 {
  require a.size == b.size

  var largest = 0.0
  for i, x in a { largest = max(largest, (x - b[i]).abs()) }
  largest
}

// Applies each section's difference equation in turn, starting from silence.
pub fn from_silence(sections: [Section], recording: [F64]) -> List<F64> {
  var x = [0.0, 0.0] + copy recording
  for s in sections {
    var y: List<F64> = [0.0, 0.0]
    for n in 2..x.size {
      y.push(s.b0 * x[n] + s.b1 * x[n - 1] + s.b2 * x[n - 2] - s.a1 * y[n - 1] - s.a2 * y[n - 2])
    }

    x = y
  }

  copy x[2..]
}

// Returns the factor by which one pass multiplies a tone's power, which is also the factor by which
// two multiply its amplitude. The frequency is in cycles per sample.
pub fn power_gain(sections: [Section], frequency: F64) -> F64 {
  angle = 2.0 * pi * frequency
  var gain = 1.0
  for s in sections {
    gain *= power([s.b0, s.b1, s.b2], angle) / power([1.0, s.a1, s.a2], angle)
  }

  gain
}

fn power(c: [F64; 3], angle: F64) -> F64 {
  real = c[0] + c[1] * angle.cos() + c[2] * (2.0 * angle).cos()
  imaginary = c[1] * angle.sin() + c[2] * (2.0 * angle).sin()
  real * real + imaginary * imaginary
}

// Returns the factor by which a tone that has gone on for ever is multiplied, and the angle by
// which it's moved on.
pub fn endless_tone(sections: [Section], timing: Timing, frequency: F64) -> (F64, F64) {
  gain = power_gain(sections, frequency)
  if timing is :zero_delay { return (gain, 0.0) }

  angle = 2.0 * pi * frequency
  shift = sections.sum(s => phase([s.b0, s.b1, s.b2], angle) - phase([1.0, s.a1, s.a2], angle))
  (gain.sqrt(), shift)
}

fn phase(c: [F64; 3], angle: F64) -> F64 {
  ((c[0] - c[2]) * angle.sin()).atan2(c[1] + (c[0] + c[2]) * angle.cos())
}

// What zero delay means, with no passes and no padding. A recording is the straight line between
// its ends, plus sine waves that are 0 at both. Each is scaled by its gain, and none is moved.
pub fn without_delay(sections: [Section], recording: [F64]) -> List<F64> {
  last = recording.size - 1
  line = straight_line(recording)
  var cleaned = line.map(x => power_gain(sections, 0.0) * x)
  for half_cycles in 1..last {
    wave = List.filled_by(recording.size, n => (pi * F64(half_cycles * n) / F64(last)).sin())
    var amplitude = 0.0
    for n, x in recording { amplitude += (x - line[n]) * wave[n] * 2.0 / F64(last) }

    gain = power_gain(sections, F64(half_cycles) / F64(2 * last))
    for n, edit x in cleaned { x += gain * amplitude * wave[n] }
  }

  cleaned
}

fn straight_line(recording: [F64]) -> List<F64> {
  last = recording.size - 1
  List.filled_by(recording.size, n => {
    along = F64(n) / F64(max(last, 1))
    (1.0 - along) * recording[0] + along * recording[last]
  })
}

// Checks the coefficients themselves against what was asked, without the package's own measuring.
pub fn expect_gains(sections: [Section], wanted: Requirements) {
  scale = if wanted.timing is :zero_delay { 20.0 } else { 10.0 }
  for hz in sweep(wanted.keep, wanted.sample_rate, 100) {
    gain_db = scale * power_gain(sections, hz / wanted.sample_rate).log10()
    expect gain_db.abs() <= wanted.ripple_db
  }

  for hz in sweep(wanted.reject, wanted.sample_rate, 100) {
    expect scale * power_gain(sections, hz / wanted.sample_rate).log10() <= -wanted.reduction_db
  }
}

// The most that a settled sample may differ by, in a recording that stays within 1 of some level.
pub fn allowance(wanted: Requirements) -> F64 {
  left = F64(10).pow(-wanted.reduction_db / 20.0)
  taken = 1.0 - F64(10).pow(-wanted.ripple_db / 20.0)
  min(left, taken) / 10.0
}

// Returns how much each sample counts toward the cleaned one in the middle, `reach` to each side.
pub fn weights(sections: [Section], timing: Timing, reach: Size) -> List<F64> {
  knock = List.filled_by(2 * reach + 1, n => if n == reach { 1.0 } else { 0.0 })
  once = from_silence(sections, knock).reversed()
  if timing is :zero_delay { from_silence(sections, once) } else { once }
}

// Returns the recording of 1s and -1s whose middle sample is changed most by cleaning only those
// from `first` to `last`. Each sample takes the sign of the weight that it loses by the cut.
pub fn worst_recording(weights: [F64], timing: Timing, first: Int, last: Int) -> List<F64> {
  lost_weights(weights, timing, first, last).map(weight => F64(1).copysign(weight))
}

pub fn lost_weights(weights: [F64], timing: Timing, first: Int, last: Int) -> List<F64> {
  var lost = copy weights
  for n, weight in weights {
    for (source, factor) in guess(timing, first, last, n) { lost[source] -= factor * weight }
  }

  lost
}

// Returns the samples of a stretch that stand in for sample n, with the factor on each.
fn guess(timing: Timing, first: Int, last: Int, n: Int) -> List<(Int, F64)> {
  if timing is :forward or first == last { return [(n.clamp(first, last), 1.0)] }

  // Two half turns, one about each end, move the stretch along by twice its rise.
  period = 2 * (last - first)
  (rises, at) = (2.0 * F64((n - first).floor_div(period)), first + (n - first).floor_mod(period))
  if at <= last { return [(at, 1.0), (last, rises), (first, -rises)] }
  [(2 * last - at, -1.0), (last, rises + 2.0), (first, -rises)]
}
