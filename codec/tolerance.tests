test correction {
  105, 100, 5             => 0
  106, 100, 5             => 1
  94, 100, 5              => -1
  117, 100, 5             => 2
  32_767, -32_768, 0      => 65_535
  -32_768, 32_767, 65_535 => 0
}

test "a step past the end of the range stops there" {
  expect corrected(32_760, correction(32_767, 32_760, 5), 5) == 32_767
  expect corrected(-32_760, correction(-32_768, -32_760, 5), 5) == -32_768
}

test "any prediction is brought within tolerance" (pairs: List<(i16, i16)>, tolerance: u16) {
  samples = pairs.map(pair => pair.0)
  var played = pairs.map(pair => pair.1), corrections = List<Correction>.filled(pairs.size, 0)
  find_corrections(samples, played, tolerance, edit corrections)
  apply_corrections(edit played, corrections, tolerance)
  for i, sample in samples { expect (Int(played[i]) - sample).abs() <= tolerance }
}
