fn tally_at(value: Int, size: FlashSize) -> Tally {
  var tally = Tally.new(size)
  for _ in 0..value { tally.increment() }
  tally
}

test "the bytes are laid out as the module's comment shows" {
  expect tally_at(0, 3).chip.bytes == [0xFF, 0xFF, 0xFF]
  expect tally_at(1, 3).chip.bytes == [0xFF, 0xFE, 0xFF]
  expect tally_at(9, 3).chip.bytes == [0xFF, 0x00, 0xFE]
  expect tally_at(16, 3).chip.bytes == [0xFF, 0x00, 0x00]
  expect tally_at(17, 3).chip.bytes == [0xFE, 0xFF, 0xFF]
  expect tally_at(18, 3).chip.bytes == [0xFE, 0xFE, 0xFF]
}

test highest_value {
  2    => 908
  16   => 12_220
  4096 => 3_308_860
}

test "every value reads back, until the flash wears out" {
  size = each(2, 3, 16)
  var tally = Tally.new(size)
  for value in 1..=highest_value(size) {
    before = copy tally.chip
    tally.increment()
    expect read(tally.chip.bytes) == value

    // It erases only when there's no bit left to clear.
    expect (tally.chip.erasures > before.erasures) == before.bytes[1..].all(byte => byte == 0)
  }

  expect tally.increment() fails flash.WornOut {}
  expect tally.chip.erasures == 100
  expect read(tally.chip.bytes) == highest_value(size)
}
