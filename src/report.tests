// The claims on the printout take `distance` as given.
test "a printed distance reads back as the same number" (millimetres: Size) {
  metres = Metres.units(millimetres)
  expect distance(metres).strip_suffix(" m") is some(number) and Metres.read(number) == metres
}

test distance {
  0     => "0 m"
  0.001 => "0.001 m"
  10.05 => "10.05 m"
  1000  => "1000 m"
}
