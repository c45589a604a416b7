// A NaN has every bit of its exponent set, and some bit of its fraction.
test "every 16-bit value but a NaN comes back from 32 bits unchanged" {
  for number in 0..65_536 {
    bits = u16(number)
    if (bits & 0x7fff) > 0x7c00 {
      expect widen(bits).is_nan()
    } else {
      expect narrow(widen(bits)) == bits
    }
  }
}

test "every finite 16-bit value is decoded as IEEE 754 says, and encoded as it came" {
  for number in 0..65_536 {
    bytes = u16(number).le_bytes()
    exponent = (number >> 10) & 31
    fraction = number & 1_023
    if exponent == 31 {
      expect decode(bytes, :f16) is none
      continue
    }

    magnitude = if exponent == 0 {
      F32(fraction).ldexp(-24)
    } else {
      F32(1_024 + fraction).ldexp(exponent - 25)
    }

    values = decode(bytes, :f16) else panic("it's finite")
    expect values == [if number < 32_768 { magnitude } else { -magnitude }]
    expect encode(values, :f16) == copy bytes[..]
  }
}

test "32-bit values keep their bits, unless one isn't finite" (words: List<u32>) {
  var bytes = List<u8>()
  for word in words { bytes.put_le32(word) }
  if words.any(word => ((word >> 23) & 255) == 255) {
    expect decode(bytes, :f32) is none
  } else {
    expect encode(decode(bytes, :f32) else panic("they're finite"), :f32) == bytes
  }
}

test "values are in order, with the low byte first" {
  expect encode([1.0, -2.0], :f32) == [0, 0, 0x80, 0x3f, 0, 0, 0, 0xc0]
  expect encode([1.0, -2.0], :f16) == [0, 0x3c, 0, 0xc0]
  expect decode([0, 0x3c, 0, 0xc0], :f16) == [1.0, -2.0]
}

test "16 bits round to the nearest value, and a tie goes to the even one" {
  expect encode([2_049.0, 2_051.0, 65_519.0, 1e-9], :f16)
    == encode([2_048.0, 2_052.0, 65_504.0, 0.0], :f16)
}

test "a value that the format can't hold isn't encoded" {
  expect encode([1.0, each(65_520.0, -65_520.0)], :f16) is none
  expect encode([1.0, each(F32.infinity(), F32.nan())], each(Format.all)) is none
}
