// The arithmetic behind `buckets_are_in_order`.

part of ranking

// Whether it's `savings / bytes`, rounded down to `precision` bits after the highest. Both sides
// are multiplied by 2^64, which makes them whole numbers.
spec fn Rounded.is_floor_of(self, savings: Int, bytes: Int, precision: Precision) -> Bool {
  1 <= @octave <= 120
    and 1 << precision <= @digits < 2 << precision
    and is_quotient(@digits, savings << 64, bytes * (1 << (@octave + 23 - precision)))
}

spec fn is_quotient(quotient: Int, number: Int, divisor: Int) -> Bool {
  quotient * divisor <= number < (quotient + 1) * divisor
}

proof fn scaling(savings: Int, width: Int) {
  require 1 <= width <= 80, 1 << (width - 1) <= savings < 1 << width
  claim 1 << 79 <= savings << (80 - width) < 1 << 80
  claim (savings << (80 - width)) >> 16 == (savings << 64) / (1 << width)

  cases width
}

proof fn leading_bits(number: u64, precision: Precision) {
  require number >= 1 << 23
  claim number.bit_width() >= 24
  claim 1 << precision <= number >> (number.bit_width() - 1 - precision) < 2 << precision
}

// Rounding down three times is the same as doing it once.
proof fn floors_combine(number: Int, width: Int, scaled: Int, bytes: Int, dropped: Int) {
  require number >= 0, width >= 0, bytes > 0, dropped >= 0, scaled == number / (1 << width)
  claim is_quotient((scaled / bytes) >> dropped, number, bytes * (1 << (width + dropped)))

  divide_again(scaled / bytes, number, (1 << width) * bytes, 1 << dropped)
}

proof fn divide_again(quotient: Int, number: Int, divisor: Int, second: Int) {
  require quotient >= 0, divisor > 0, second > 0, is_quotient(quotient, number, divisor)
  claim is_quotient(quotient / second, number, divisor * second)
}

proof fn rounding_keeps_order(
  savings: Savings,
  bytes: Growth,
  other_savings: Savings,
  other_bytes: Growth,
  precision: Precision,
) {
  require savings > 0, bytes > 0, other_savings > 0, other_bytes > 0
  require savings * other_bytes >= other_savings * bytes

  a = rounded_down(savings, bytes, precision)
  b = rounded_down(other_savings, other_bytes, precision)
  claim a.octave > b.octave or (a.octave == b.octave and a.digits >= b.digits)

  a_place = a.octave + 23 - precision
  b_place = b.octave + 23 - precision
  bounds_keep_order(
    savings << 64,
    bytes,
    (a.digits + 1) * (1 << a_place),
    other_savings << 64,
    other_bytes,
    b.digits * (1 << b_place),
  )
}

// If n/d is at least m/e, then what's above the first is above what's below the second.
proof fn bounds_keep_order(n: Int, d: Int, above: Int, m: Int, e: Int, below: Int) {
  require d > 0, e > 0, n * e >= m * d, n < above * d, below * e <= m
  claim below < above
}
