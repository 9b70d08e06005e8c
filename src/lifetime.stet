// One wheel's life, from blank flash to its last turn.
import random
import ./flash { Erasures, FlashSize }
import ./morris { Waits }
import ./tally { Tally }

// A float can hold each of these exactly, which drawing a wait relies on.
pub type Turns = Int where 1 <= it <= 1 << 53

// What's found on the flash at the end. `worn_out_at` is the turn that it couldn't record.
pub data Lifetime { value: Int, erasures: Erasures, worn_out_at: Turns? }

// Skips from each increment straight to the next. `waits` has to cover every value that fits on
// this much flash.
pub fn live(turns: Turns, flash_size: FlashSize, waits: Waits, edit rng: random.Rng) -> Lifetime {
  // What's read back is the number of increments, less the one that wore the flash out.
  claim result.value == Tally.increment.calls.size - Int(result.worn_out_at is not none)
  claim 0 <= result.value <= turns
  claim (result.worn_out_at is not none) == (Tally.increment failed _)
  claim if result.worn_out_at is some(turn) {
    turn <= turns and result.erasures == 100 and result.value == tally.highest_value(flash_size)
  }

  // Each wait is drawn from `waits`, for the value that's stored and just the turns that are left.
  // None is dropped, so a counter can't seem to last by stopping early.
  claim before Waits.draw(source, value, turns_left, _) {
    identical(source, waits)
      and value == Tally.increment.calls.size
      and turns_left == turns - Waits.draw.calls.sum(call => (call.result else none) else 0)
  }

  claim Waits.draw.calls.size == result.value + 1
  claim (result.worn_out_at is none) == (last Waits.draw returned none)
  claim if result.worn_out_at is some(turn) {
    turn == Waits.draw.calls.sum(call => (call.result else none) else 0)
  }

  // It has one scrap of flash, and reports every erasure of it that wasn't refused.
  claim flash.Flash.new.calls.size == 1
  claim result.erasures == flash.Flash.erase.calls.size - Int(result.worn_out_at is not none)

  var counter = Tally.new(flash_size), stored = 0, turn = 0, worn_out_at: Turns? = none
  while waits.draw(stored, turns - turn, edit rng) is some(wait) {
    invariant Waits.draw.calls.size == stored and Tally.increment.calls.size == stored
    invariant turn == Waits.draw.calls.sum(call => (call.result else none) else 0)

    // The flash reads back the last value stored at every step, and not just at the end.
    invariant tally.read(counter.chip.bytes) == stored

    turn += wait
    counter.increment() catch flash.WornOut(_) {
      worn_out_at = turn
      break
    }

    stored += 1
  }

  Lifetime { value: tally.read(counter.chip.bytes), erasures: counter.chip.erasures, worn_out_at }
}
