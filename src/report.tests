import ./report_helpers { tiny_code }

test "the shifts are printed as a grid" {
  expect shift_table(tiny_code()).lines() == ["   1  0  -  0", "   0  0  0  5", "   1  -  0 20"]
}
