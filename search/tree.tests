test "each half of a fingerprint tells settings and positions apart by itself" {
  var halves = Set<u64>()
  for setting in 0..100 {
    for position in -50..50 {
      (first, second) = toggled((0, 0), setting, position)
      expect halves.add(first) and halves.add(second)
    }
  }
}
