// A register is a meter's row of decimal digits.
pub module

// A swap needs two digits, and 18 are the most that fit in an Int.
pub type Digits = Int where 2 <= it <= 18, "must be from 2 to 18"

// A digit's place, counted from the right. The units are at 0.
pub type Place = Int where 0 <= it <= 18

pub type Reading = Int where 0 <= it < 1_000_000_000_000_000_000

// What one in this place is worth.
table place_value(place: Place) -> Int {
  0  => 1
  1  => 10
  2  => 100
  3  => 1_000
  4  => 10_000
  5  => 100_000
  6  => 1_000_000
  7  => 10_000_000
  8  => 100_000_000
  9  => 1_000_000_000
  10 => 10_000_000_000
  11 => 100_000_000_000
  12 => 1_000_000_000_000
  13 => 10_000_000_000_000
  14 => 100_000_000_000_000
  15 => 1_000_000_000_000_000
  16 => 10_000_000_000_000_000
  17 => 100_000_000_000_000_000
  18 => 1_000_000_000_000_000_000
}

claim place_value(0) == 1
claim every place in 0..18 { place_value(place + 1) == 10 * place_value(place) }

// The number of readings that a register can show. It rolls over to 0 on reaching this.
pub fn size(digits: Digits) -> Int { place_value(digits) }

spec fn digit(number: Int, place: Place) -> Int { number / place_value(place) % 10 }

// Whether `swapped` is `reading` with two different digits exchanged, at `place` and to its left,
// and with the digits on either side of those unchanged.
spec fn is_swap_at(swapped: Int, reading: Int, place: Int) -> Bool {
  0 <= place <= 16
    and digit(reading, place) != digit(reading, place + 1)
    and digit(swapped, place) == digit(reading, place + 1)
    and digit(swapped, place + 1) == digit(reading, place)
    and swapped % place_value(place) == reading % place_value(place)
    and swapped / place_value(place + 2) == reading / place_value(place + 2)
}

// Whether the two numbers differ in exactly two adjacent digits, which have changed places.
pub spec fn is_swap(swapped: Int, reading: Int) -> Bool {
  swapped != reading and any place in 0..17 { is_swap_at(swapped, reading, place) }
}

// Exchanges the digit at `place` with the one to its left. Leading zeros count as digits.
pub fn swap_digits(reading: Reading, digits: Digits, place: Place) -> Reading {
  require reading < size(digits), place + 1 < digits
  claim result < size(digits)
  claim (result == reading) == (digit(reading, place) == digit(reading, place + 1))
  claim result == reading or is_swap_at(result, reading, place) by { cases place }
  claim result == reading or is_swap(result, reading)

  unit = place_value(place)
  right = reading / unit % 10
  left = reading / place_value(place + 1) % 10
  reading + (right - left) * 9 * unit
}

expect swap_digits(1234, 4, 0) == 1243
expect swap_digits(1234, 4, 2) == 2134
expect swap_digits(34, 4, 1) == 304
expect swap_digits(1224, 4, 1) == 1224

test "a swap matches exchanging two characters" (reading: Reading) {
  place = each(0..17)
  var expected = copy reading.zero_pad(18).bytes
  expected.swap(17 - place, 16 - place)
  expect swap_digits(reading, 18, place).zero_pad(18).bytes == expected
}
