import ./model

test "every pair of pitches makes the interval that the model gives it" {
  for upper in 0..128 {
    for lower in 0..=upper {
      name = model.interval_names[(upper - lower) % 12]
      expect between(upper, lower).name == name and between(lower, upper).name == name
    }
  }
}
