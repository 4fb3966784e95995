// Rejects all 959 harmonics of mains hum at 96,000 Hz, which takes too long to design in a test.
import passband { Requirements }
import ../tests/notches { harmonics }

fn main() -> u8 {
  filter = passband.design(Requirements {
    ..harmonics(959, 96_000.0),
    ripple_db: 6.0,
    reduction_db: 6.1,
    family: :chebyshev_1,
    timing: :forward,
  })

  // The owner worked out that the least count that would do is 55,680.
  (blocks, poles, count) = (filter.blocks.size, filter.poles(), filter.settling_count)
  settled = filter.settled_part(192_000)
  is_fair = 55_680 <= count <= 167_040 and settled.end - settled.start >= 24_960
  if not (blocks == 959 and poles == 3834 and is_fair) {
    Log.line("it has {blocks} blocks, {poles} poles and a settling count of {count}")
    return 1
  }

  0
}
