import ./samples { header }

test "ports and lanes are numbered as they're declared, even after their use" {
  manifest = resolve(syntax.parse("vehicle V lane B at 0 length 5 to Tiree cargo hay\n{header}"))
  expect manifest.vehicles is [only] and only.lane == 1 and only.port == 1
}
