import ./samples { Row, Sample, sample_from }

test "a bridge is a section whose loss would make one more cut-off group" {
  sample = sample_from(u64(each(0..300)))
  expect sample.adjusted().bridges.is_bridge
    == List.filled_by(sample.chosen_rows().size, index => sample.is_bridge(index))
}

test "a long line is all bridges, unless it ends at a second benchmark" {
  is_tied = each(true, false)
  var fixed_heights = List<Height?>.filled(5_001, none)
  fixed_heights[0] = 0
  if is_tied { fixed_heights[5_000] = 0 }
  rows = List.filled_by(5_000, mark => Row { from: mark, to: mark + 1, difference: 0, length: 1 })
  bridges = Sample { fixed_heights, rows }.adjusted().bridges
  expect bridges.is_bridge.all(is_bridge => is_bridge != is_tied)
  expect bridges.is_beyond.count(is_beyond => is_beyond) == if is_tied { 0 } else { 5_000 }
}
