// The first, the last of the first 64, and the second of the next.
const bits: Bits = [Int.min_value() + 1, 1 << 62]

test "each place has a bit of its own" {
  for place in 0..128 { expect is_set(bits, place) == (place is 0 | 63 | 65) }
}
