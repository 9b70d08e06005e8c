// A simulated scrap of NOR flash, with a single erase block. Its fields can only change through the
// two operations that a real chip has.
must not panic

pub const max_erasures = 100
pub const max_size = 4096
pub const blank: u8 = 0xFF

pub type Erasures = Int where 0 <= it <= max_erasures

// The smallest scrap that has room for a tally, up to a whole sector of an ordinary chip.
pub type FlashSize = Int where 2 <= it <= max_size, "must be from 2 to 4096 bytes"

pub data WornOut {}

pub type Flash { pub readonly bytes: List<u8>, pub readonly erasures: Erasures }
  // No bit goes from 0 to 1 unless an erasure is counted, and wear is never undone.
  claim every method {
    @bytes.size == (old @bytes).size
      and @erasures >= old @erasures
      and (@erasures > old @erasures
        or every at in 0..@bytes.size { (@bytes[at] & ~(old @bytes)[at]) == 0 })
  }

pub fn Flash.new(size: FlashSize) -> Flash {
  claim result.bytes.size == size and result.erasures == 0
  claim every byte in result.bytes { byte == blank }

  Flash { bytes: List.filled(size, blank), erasures: 0 }
}

// Clears the bits that are 0 in `pattern`. A 1 leaves its bit as it was.
pub fn Flash.program(edit self, at: Size, pattern: u8) {
  require at < @bytes.size

  claim @bytes[at] == (old @bytes)[at] & pattern
  claim every other in 0..@bytes.size { other == at or @bytes[other] == (old @bytes)[other] }
  claim @erasures == old @erasures

  @bytes[at] &= pattern
}

// Sets every bit.
pub fn Flash.erase(edit self) {
  claim fails == (old @erasures == 100)
  claim if fails { identical(self, old self) }
  claim if succeeds {
    @erasures == old @erasures + 1 and every byte in @bytes { byte == blank }
  }

  if @erasures == max_erasures { fail WornOut {} }
  @erasures += 1
  @bytes.fill(blank)
}
