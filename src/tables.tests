test "every possible share is written in decimal" {
  shares = List.filled_by(10_001, share => share)
  var output = copy "earlier\n".bytes
  add_bin_row(edit output, 42, shares)
  expect output.utf8() == "earlier\n42,{shares.map(share => "{share}").join(",")}\n"
}
