import ./model

test "well-known patterns" {
  expect to_weight(0x0000) == 0 and to_weight(0x8000) == 0
  expect to_weight(0x0001) == 1
  expect to_weight(0x3c00) == 1 << 24
  expect to_weight(0x7bff) == 65_504 << 24
  expect to_weight(0x7e00) fails :nan
  expect to_weight(0x7c00) fails :infinite
  expect to_weight(0xfc00) fails :infinite
  expect to_weight(0x8001) fails :negative
}

test "all 65,536 patterns are read as IEEE 754 defines them" {
  for pattern in 0..=0xffff {
    bits = u16(pattern)
    match model.binary16(bits) {
      :nan => expect to_weight(bits) fails :nan
      :infinite => expect to_weight(bits) fails :infinite
      :finite(steps) if steps < 0 => expect to_weight(bits) fails :negative
      :finite(steps) => expect to_weight(bits) == steps
    }
  }
}
