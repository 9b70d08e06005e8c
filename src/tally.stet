// Keeps a rising number on flash, erasing only when it has run out of marks.
//
// Byte 0 holds the number of finished laps, inverted so that blank flash reads as zero. Each bit of
// the other bytes is a mark, and adding one clears the next of them. When no mark is left, adding
// one erases the flash and writes the next lap's number. So a lap has one more step than marks.
//
//     FF FF FF  0        FF 00 FE   9        FE FF FF  17
//     FF FE FF  1        FF 00 00  16        FE FE FF  18
must not panic

import ./flash { Flash, FlashSize, blank }

pub fn steps_per_lap(size: FlashSize) -> Size { 8 * (size - 1) + 1 }

// The highest number that this much flash can store. Adding one more wears the tally out.
pub fn highest_value(size: FlashSize) -> Size { (flash.max_erasures + 1) * steps_per_lap(size) - 1 }

// The number at which a tally on this much flash is erased for the last time.
pub fn last_erasure_at(size: FlashSize) -> Size { flash.max_erasures * steps_per_lap(size) }

fn marks_in(byte: u8) -> Int { (~byte).count_ones() }

// Reads the number from the flash's bytes alone, as someone who found the scrap would.
pub fn read(bytes: [u8]) -> Int {
  require 2 <= bytes.size <= 4096

  Int(~bytes[0]) * steps_per_lap(bytes.size) + bytes[1..].sum(marks_in)
}

// `marks` saves searching the flash for the next bit to clear.
pub type Tally { pub readonly chip: Flash, marks: Size }
  claim 2 <= @chip.bytes.size <= 4096 and @marks < steps_per_lap(@chip.bytes.size)
  claim Int(~@chip.bytes[0]) == @chip.erasures
  claim every at in 1..@chip.bytes.size {
    @chip.bytes[at] == byte_with_marks(@marks - 8 * (at - 1))
  }
  claim @chip.bytes[1..].sum(marks_in) == @marks

spec fn byte_with_marks(count: Int) -> u8 {
  if count <= 0 { 0xFF } else if count >= 8 { 0 } else { blank <<% count }
}

pub fn Tally.new(size: FlashSize) -> Tally {
  claim read(result.chip.bytes) == 0
  claim result.chip.bytes.size == size and result.chip.erasures == 0

  Tally { chip: Flash.new(size), marks: 0 }
}

// Stores the next number, or fails with `flash.WornOut`.
pub fn Tally.increment(edit self) {
  claim if succeeds { read(@chip.bytes) == read((old @chip).bytes) + 1 }
  claim if fails { identical(self, old self) and @chip.erasures == 100 }
  claim fails == (read((old @chip).bytes) == highest_value(@chip.bytes.size))
  claim @chip.bytes.size == (old @chip).bytes.size

  // It erases only when there's no mark left to clear, and otherwise sets no bit.
  claim if @chip.erasures == (old @chip).erasures {
    every at in 0..@chip.bytes.size { (@chip.bytes[at] & ~(old @chip).bytes[at]) == 0 }
  } else {
    every at in 1..@chip.bytes.size { (old @chip).bytes[at] == 0 }
  }

  claim Flash.erase.calls.size == @chip.erasures - (old @chip).erasures + Int(fails)
  claim Flash.new never called

  if @marks + 1 < steps_per_lap(@chip.bytes.size) {
    @chip.program(1 + @marks / 8, ~(u8(1) << (@marks % 8)))
    @marks += 1
  } else {
    laps = ~@chip.bytes[0]
    @chip.erase()
    @chip.program(0, ~(laps + 1))
    @marks = 0
  }
}
