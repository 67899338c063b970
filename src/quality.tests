import ./samples { sample_from }

test "an allowance is the tolerance times the root of the length, and at least a tenth" {
  expect allowance(4, 4e6) == 80
  expect allowance(4, 3.5e6) == 75   // from 74.8
  expect allowance(4, 1.99e6) == 56  // from 56.4
  expect allowance(4, 100) == 1      // from 0.4
  expect allowance(0.01, 1) == 1
  expect allowance(1000, 1e11) == 3_162_278
}

test "a misclosure is over only if its size exceeds the allowance" {
  sign = each(1, -1)
  expect not Check { misclosure: 80 * sign, allowance: 80 }.is_over()
  expect Check { misclosure: 81 * sign, allowance: 80 }.is_over()
}

test "a height is unchecked exactly when leaving out some one section would cut its mark off" {
  sample = sample_from(u64(each(0..300)))
  for mark, is_unchecked in assess(sample.adjusted(), 4).is_unchecked {
    expect is_unchecked == (not sample.is_cut_off(mark) and sample.is_unchecked_mark(mark))
  }
}
