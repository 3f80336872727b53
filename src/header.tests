// 258 records of 300 bins, each a quarter of a phi wide, from -0.5 phi.
const example: [u8; 16] = [
  'L', 'S', 'Z', '1', 2, 1, 0, 0, 0x78, 0xec, 0xff, 0xff, 0xc4, 0x09, 0x2c, 0x01,
]

test "a header, worked by hand" {
  expect parse(example)
    == Header { record_count: 258, first_edge: -5000, bin_width: 2500, bin_count: 300 }
}

test "a header that can't be used is refused" {
  expect parse("") fails :wrong_magic
  expect parse(concat(["LSZ2", example[4..]])) fails :wrong_magic
  expect parse(example[..each(4..16)]) fails :cut_short
  expect parse(concat([example[..12], [0, 0, 1, 0]])) fails :no_width
  expect parse(concat([example[..12], [1, 0, 0, 0]])) fails :no_bins
}

test "a bin is named by its exact edges" {
  expect parse(example).bin_name(0) == "phi -0.5 to -0.25"
  expect parse(example).bin_name(1) == "phi -0.25 to 0"
  expect parse(example).bin_name(41) == "phi 9.75 to 10"

  widest = Header { record_count: 0, first_edge: 0x7fff_ffff, bin_width: 65_535, bin_count: 65_535 }
  expect widest.bin_name(65_534) == "phi 644225.4337 to 644231.9872"
}
