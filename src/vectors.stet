// Converts parameters and gradients to and from bytes, as little-endian IEEE 754 floats.
must only panic explicitly

import half { F16 }

pub const max_size = 1 << 26

// How many parameters a model has.
pub type VectorSize = Int where 1 <= it <= max_size

// It's shared, so that passing it between a connection and the server's state copies nothing.
pub type Vector = Frozen<List<F32>>

pub table Format | width: Size {
  f32            | 4
  f16            | 2
}

fn widen(bits: u16) -> F32 { F16.from_bits(bits).to_f32() }

// Rounds to the nearest 16-bit value. A number that's too large becomes an infinity.
fn narrow(value: F32) -> u16 { F16.from_f32(value).bits() }

// The value at a position in a vector's bytes.
pub spec fn value_at(bytes: [u8], format: Format, index: Int) -> F32 {
  match format {
    :f32 => F32.from_bits(bytes.le32(4 * index) else 0)
    :f16 => F16.from_bits(bytes.le16(2 * index) else 0).to_f32()
  }
}

// What a value becomes when it's sent in a format.
pub spec fn rounded(value: F32, format: Format) -> F32 {
  match format {
    :f32 => value
    :f16 => F16.from_f32(value).to_f32()
  }
}

// The bytes hold exactly these values, in order.
pub spec fn holds(bytes: [u8], format: Format, values: [F32]) -> Bool {
  bytes.size == values.size * format.width
    and every index, value in values { identical(value_at(bytes, format, index), value) }
}

// The bytes hold these values, each rounded to the format.
pub spec fn holds_rounded(bytes: [u8], format: Format, values: [F32]) -> Bool {
  bytes.size == values.size * format.width and every index, value in values {
    identical(value_at(bytes, format, index), rounded(value, format))
  }
}

// Returns none if a value is an infinity or a NaN.
pub fn decode(bytes: [u8], format: Format) -> List<F32>? {
  require bytes.size % format.width == 0

  claim if result is some(values) {
    values.size * format.width == bytes.size and every value in values { value.is_finite() }
  }

  claim if result is some(values) { holds(bytes, format, values) }
  claim (result is none)
    == any index in 0..bytes.size / format.width { not value_at(bytes, format, index).is_finite() }

  values = match format {
    :f32 => List.filled_by(bytes.size / 4, i => F32.from_bits(bytes.le32(4 * i) else never))
    :f16 => List.filled_by(bytes.size / 2, i => widen(bytes.le16(2 * i) else never))
  }

  if values.all(value => value.is_finite()) { values } else { none }
}

// Returns none if a value would be an infinity or a NaN in this format.
pub fn encode(values: [F32], format: Format) -> List<u8>? {
  require values.size <= max_size

  claim if result is some(bytes) { holds_rounded(bytes, format, values) }
  claim (result is none) == any value in values { not rounded(value, format).is_finite() }

  var bytes = List<u8>()
  bytes.reserve(values.size * format.width)
  match format {
    :f32 => for value in values {
      if not value.is_finite() { return none }
      bytes.put_le32(value.bits())
    }
    :f16 => for value in values {
      bits = narrow(value)
      if not widen(bits).is_finite() { return none }
      bytes.put_le16(bits)
    }
  }

  bytes
}
