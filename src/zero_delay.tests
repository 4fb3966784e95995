import ./cleaning { apply }

test "a filter with no ringing still gets a run-up for its own delays" {
  // Forward and backward, this averages each sample and its neighbors with weights 1, 4, 6, 4, 1.
  smoother = Section([1.0, 2.0, 1.0], [4.0, 0.0, 0.0])
  expect apply([smoother], :zero_delay, 0, [0.0, 16.0, 0.0, 0.0, 0.0]) == [0.0, 5.0, 4.0, 1.0, 0.0]
}
