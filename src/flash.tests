test "programming clears bits, and can't set them again" {
  var chip = Flash.new(2)
  chip.program(1, 0b1111_0000)
  chip.program(1, 0b0011_1111)
  expect chip.bytes == [0xFF, 0b0011_0000]

  chip.program(1, 0xFF)
  expect chip.bytes == [0xFF, 0b0011_0000]
  expect chip.erasures == 0
}

test "the flash survives a hundred erasures, and refuses the next" {
  var chip = Flash.new(2)
  for count in 1..=100 {
    chip.program(0, 0)
    chip.erase()
    expect chip.bytes == [0xFF, 0xFF]
    expect chip.erasures == count
  }

  chip.program(0, 0x42)
  expect chip.erase() fails WornOut {}
  expect chip.bytes == [0x42, 0xFF]
  expect chip.erasures == 100
}
