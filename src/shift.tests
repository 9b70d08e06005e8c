expect growth_of(0) == 100.0
expect growth_of(1) == 50.0
expect growth_of(9) == 0.1953125
expect growth_of(19) == 0.00019073486328125

test nearest {
  1000.0 => 0
  100.0  => 0
  70.72  => 0
  70.71  => 1
  35.36  => 1
  35.35  => 2
  0.143  => 9
  0.03   => 12
}

// 25 √2 is 35.355339059327376…, which lies between these two neighboring floats.
expect nearest(35.35533905932738) == 1
expect nearest(35.35533905932737) == 2

fn ratio(a: F64, b: F64) -> F64 {
  if a > b { a / b } else { b / a }
}

test "no other shift is as near by ratio, for any three-digit rate from 0.0001% to 999%" {
  shifts = List.filled_by(30, shift => shift)
  for exponent in -6..=0 {
    for digits in 100..=999 {
      growth = F64.from_decimal(digits, exponent)
      expect nearest(growth) == shifts.min_by(shift => ratio(growth, 100.0 * 0.5.powi(shift)))
    }
  }
}
