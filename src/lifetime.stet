// One wheel's life, from blank flash to its last turn.
import random
import ./flash { Erasures, FlashSize }
import ./morris { Growth, Waits }
import ./tally { Tally }

// A float can hold each of these exactly, which drawing a wait relies on.
pub type Turns = Int where 1 <= it <= 1 << 53

// What's found on the flash at the end. `worn_out_at` is the turn that it couldn't record.
pub data Lifetime { value: Int, erasures: Erasures, worn_out_at: Turns? }

spec fn rng_after(start: random.Rng, draws: Int) -> random.Rng {
  if draws <= 0 { start } else { morris.next_float(rng_after(start, draws - 1)).1 }
}

// The turn on which a counter would reach `value`, with no limit on its flash or its turns.
pub spec fn turn_reaching(value: Size, growth: Growth, start: random.Rng) -> Int {
  claim result >= 0

  if value == 0 { return 0 }

  turn_reaching(value - 1, growth, start)
    + morris.wait_at(growth, value - 1, rng_after(start, value - 1))
}

proof fn higher_comes_later(low: Size, high: Size, growth: Growth, start: random.Rng) {
  claim if low <= high {
    turn_reaching(low, growth, start) <= turn_reaching(high, growth, start)
  }

  decreases high

  if low < high { higher_comes_later(low, high - 1, growth, start) }
}

// Whether this life is that unlimited counter's, up to the end of its turns or of its flash.
pub spec fn follows_its_waits(
  life: Lifetime,
  turns: Turns,
  flash_size: FlashSize,
  growth: Growth,
  start: random.Rng,
) -> Bool {
  highest = tally.highest_value(flash_size)
  wears_out_at = turn_reaching(highest + 1, growth, start)
  (every value in 0..=highest {
    (life.value >= value) == (turn_reaching(value, growth, start) <= turns)
  })
    and (life.erasures == 100)
      == (turn_reaching(tally.last_erasure_at(flash_size), growth, start) <= turns)
    and match life.worn_out_at {
      some(turn) => turn == wears_out_at and turn <= turns and life.erasures == 100
      none => turns < wears_out_at
    }
}

// Skips from each increment straight to the next. `waits` has to cover every value that fits on
// this much flash.
pub fn live(turns: Turns, flash_size: FlashSize, waits: Waits, edit rng: random.Rng) -> Lifetime {
  // What's read back is the number of increments, less the one that wore the flash out.
  claim result.value == Tally.increment.calls.size - Int(result.worn_out_at is not none)
  claim 0 <= result.value <= turns
  claim (result.worn_out_at is not none) == (Tally.increment failed _)
  claim if result.worn_out_at is some(turn) {
    turn <= turns and result.erasures == 100 and result.value == tally.highest_value(flash_size)
  }

  // Each wait is drawn from `waits`, for the value that's stored and just the turns that are left.
  // None is dropped, so a counter can't seem to last by stopping early.
  claim before Waits.draw(source, value, turns_left, _) {
    identical(source, waits)
      and value == Tally.increment.calls.size
      and turns_left == turns - Waits.draw.calls.sum(call => (call.result else none) else 0)
  }

  claim Waits.draw.calls.size == result.value + 1
  claim (result.worn_out_at is none) == (last Waits.draw returned none)
  claim if result.worn_out_at is some(turn) {
    turn == Waits.draw.calls.sum(call => (call.result else none) else 0)
  }

  // It has one scrap of flash, and reports every erasure of it that wasn't refused.
  claim flash.Flash.new.calls.size == 1
  claim result.erasures == flash.Flash.erase.calls.size - Int(result.worn_out_at is not none)

  // The flash and the turns only decide where it stops.
  claim follows_its_waits(result, turns, flash_size, waits.growth, old rng)

  spec start = rng
  var counter = Tally.new(flash_size), stored = 0, turn = 0, worn_out_at: Turns? = none
  while waits.draw(stored, turns - turn, edit rng) is some(wait) {
    invariant Waits.draw.calls.size == stored and Tally.increment.calls.size == stored
    invariant turn == Waits.draw.calls.sum(call => (call.result else none) else 0)
    invariant turn == turn_reaching(stored, waits.growth, start)
      and identical(rng, rng_after(start, stored))

    // The flash reads back the last value stored at every step, and not just at the end.
    invariant tally.read(counter.chip.bytes) == stored

    turn += wait
    counter.increment() catch flash.WornOut(_) {
      worn_out_at = turn
      break
    }

    stored += 1
  }

  prove every value in 0..=tally.highest_value(flash_size) + 1 {
    if value <= stored {
      turn_reaching(value, waits.growth, start) <= turn_reaching(stored, waits.growth, start)
    } else {
      turn_reaching(stored + 1, waits.growth, start) <= turn_reaching(value, waits.growth, start)
    }
  } by {
    higher_comes_later(value, stored, waits.growth, start)
    higher_comes_later(stored + 1, value, waits.growth, start)
  }

  Lifetime { value: tally.read(counter.chip.bytes), erasures: counter.chip.erasures, worn_out_at }
}
