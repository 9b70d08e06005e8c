test batch_start {
  3, 2                => 2
  3, 63               => 3
  1000, 1             => 16
  1000, 64            => 1000
  Int.max_value(), 64 => Int.max_value()
}
