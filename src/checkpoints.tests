fn sample() -> List<u8> {
  encode(Version { number: 258, parameters: Frozen.of([1.0, -2.0]) }) else panic("it's finite")
}

// Files that are already saved have to stay readable. The checksum is from Python's zlib.
test "a file's layout is fixed" {
  expect sample() == concat([
    "SSP1",
    u32(0x74454ce1).le_bytes(),
    [2, 1, 0, 0, 0, 0, 0, 0],
    [0, 0, 0x80, 0x3f, 0, 0, 0, 0xc0],
  ])
}

test "a version reads back bit for bit" (number: Size, values: List<F32>) {
  file = encode(Version { number, parameters: Frozen.of(values) })
  expect (file is none) == values.any(value => not value.is_finite())
  version = decode(file else return) else panic("it isn't damaged")
  expect version.number == number
  expect version.parameters.value.map(value => value.bits()) == values.map(value => value.bits())
}

test "a file that's cut short or has a changed bit is refused" {
  for index in 0..sample().size {
    expect decode(sample()[..index]) is none
    for bit in 0..8 {
      var file = sample()
      file[index] ^= u8(1 << bit)
      expect decode(file) is none
    }
  }
}

test "a file that ends partway through a parameter is refused, even with the right checksum" {
  rest = concat([sample()[8..], List.filled(each(1..4), u8(0))])
  expect decode(concat(["SSP1", crc.crc32(0, rest).le_bytes(), rest])) is none
}

test "a version that would overflow at the next clock is refused" {
  file = encode(Version { number: Int.max_value(), parameters: Frozen.of([1.0]) })
  expect decode(file else panic("it's finite")) is none
}

test "only a checkpoint's own name has a number" {
  expect number_in("version-120.checkpoint") == 120
  expect number_in(each("120", "version-0120.checkpoint", "version-120.checkpoint.old")) is none
}
