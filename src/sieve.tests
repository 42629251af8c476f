// No answer depends on this, so no claim would notice if the sieve let everything through.
test "loads that no rule covers are sieved out" {
  sieve = Sieve([
    Rule { first: "fuel", second: "hay", line: 1 },
    Rule { first: "gas", second: "gas", line: 2 },
  ])
  expect not sieve.may_cover(["fuel", "gas"], ["cars", "fuel"])
  expect sieve.may_cover(["cars", "hay"], ["gas", "fuel"])
  expect sieve.may_cover(["fuel", "gas"], ["cars", "gas"])
}

test "a rule is still found when there are more groups than bits" {
  rules = List.filled_by(bit_count, n => Rule { first: "a{n}", second: "b{n}", line: n })
  sieve = Sieve(rules)
  expect rules.all(rule => sieve.may_cover([rule.second], [rule.first]))
}
