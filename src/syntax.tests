import random
import ./samples { errors, header }

fn placed(position: Str, length: Str) -> Text {
  "vehicle V lane A at {position} length {length} to Coll cargo hay"
}

test "each kind of line is read, with its line number" {
  input = "port Coll\n\nlane A\ngroup hay # dry\nsegregate hay fuel\n{placed("1.25", "16.5")}"
  expect parse(input) == Draft {
    ports: [Declaration { name: "Coll", line: 1 }],
    lanes: [Lane { name: "A", line: 3 }],
    groups: [Declaration { name: "hay", line: 4 }],
    rules: [Rule { first: "hay", second: "fuel", line: 5 }],
    vehicles: [
      Entry {
        name: "V",
        line: 6,
        lane: "A",
        front: 1.25,
        rear: 17.75,
        port: "Coll",
        load: ["hay"],
      },
    ],
  }
}

test "a file from Windows reads the same" {
  expect parse("\u{feff}port Coll\r\nlane A\r\n") == parse("port Coll\nlane A\n")
}

test "every line that can't be read is reported" {
  hint = "with quotes around any name that has spaces"
  expect errors("prot Coll\nlane A\nport Port Ellen\nsegregate a b c\ngroup \"hay") == [
    "1: expected port, lane, group, segregate, vehicle or urgent, but found \"prot\"",
    "3: expected `port NAME`, {hint}",
    "4: expected `segregate GROUP GROUP`, {hint}, and `along METRES across METRES` may follow",
    "5: a quote isn't closed",
  ]
}

test "a vehicle needs each of its parts, and nothing more" {
  input = each(
    "vehicle V lane A at 0 length 5 to Coll",
    "vehicle V lane A length 5 at 0 to Coll cargo hay",
    "vehicle V lane A at 0 length 5 to Coll cargo hay fuel",
    "vehicle V lane A at 0 length 5 to Coll cargo",
    "vehicle V lane A at 0 length 5 to Coll cargo hay +",
    "vehicle V lane A at 0 length 5 to Coll cargo + hay",
    "vehicle V lane A at 0 length 5 to Coll cargo hay +fuel",
    "vehicle V lane A at 0 length 5 to Coll cargo hay + + fuel",
    "vehicle V lane A at 0 length 5 to Coll cargo hay + fuel and gas",
  )
  expect errors(input) is [only] and only.starts_with("1: expected `vehicle NAME lane LANE at")
}

test "a lane may have a width, which is written like a length" {
  expect parse("lane A width 2.5").lanes == [Lane { name: "A", line: 1, width: 2.5 }]
  expect errors("lane A width 0.000\nlane B width 3m\nlane C 3") == [
    "1: the width has to be more than 0",
    `2: can't read the width "3m": write metres to at most 3 decimals, as in 16.5`,
    "3: expected `lane NAME`, with quotes around any name that has spaces, and `width METRES` may follow",
  ]
  line = each("lane A width", "lane A width 3 4", "port A width 3", "group A width 3")
  expect errors(line) is [only] and only.starts_with("1: expected `")
}

test "a rule gives both distances or neither, and each is written like a length" {
  expect parse("segregate a b along 6 across .5").rules
    == [Rule { first: "a", second: "b", line: 1, distances: Distances { along: 6, across: 0.5 } }]
  expect errors("segregate a b along 0 across 3\nsegregate a b along 6 across 0") == [
    "1: the distance along has to be more than 0",
    "2: the distance across has to be more than 0",
  ]
  rest = each("along 6", "across 3", "across 3 along 6", "along 6 across", "along 6 across 3 m")
  expect errors("segregate a b {rest}") is [only] and only.starts_with("1: expected `segregate")
}

test "an urgent line has exactly one name" {
  expect parse("urgent Vet\nurgent \"Fire 1\" # hurry").urgent
    == [Mention { name: "Vet", line: 1 }, Mention { name: "Fire 1", line: 2 }]
  expect errors(each("urgent", "urgent # Vet", "urgent Doctor Vet", "urgent Vet width 3"))
    == ["1: expected `urgent NAME`, with quotes around any name that has spaces"]
}

fn load_of(cargo: Str) -> List<Text> {
  parse("vehicle V lane A at 0 length 5 to Coll cargo {cargo}").vehicles[0].load
}

test "a load's groups are read in order, and only a + between two of them separates" {
  expect load_of("paint + hay + fuel") == ["paint", "hay", "fuel"]
  expect load_of("paint+hay") == ["paint+hay"]
  expect load_of(`"paint + hay"`) == ["paint + hay"]
  expect load_of("+") == ["+"]
  expect load_of("+ + hay") == ["+", "hay"]
}

test "only a group's name can't have a + inside it" {
  name = each("a+b", "a + b", "+++", "+a+b+", "é+é", "F+ ", " +F")
  expect errors("port \"{name}\"\nlane \"{name}\"\ngroup \"{name}\"")
    == ["3: a group's name can't have a + inside it; write a mixed load as GROUP + GROUP"]
}

test "a group's name may start or end with a +" {
  name = each("+", "++", "F+", "+F", "+é+", "+ +")
  expect parse("group \"{name}\"").groups == [Declaration { name, line: 1 }]
}

test "a distance is never rounded or guessed" {
  word = each("-1", "+1", "1e3", "4,5", "4m", "1.2.3", ".", "0.0001", "99999999999999999999")
  advice = "\"{word}\": write metres to at most 3 decimals, as in 16.5"
  expect errors(placed(word, "5")) == ["1: can't read the position {advice}"]
  expect errors(placed("5", word)) == ["1: can't read the length {advice}"]
}

test "a vehicle has some length, and a rear that can be measured" {
  expect errors(header + placed("0", "0.001")).is_empty()
  expect errors(placed("0", "0.000")) == ["1: the length has to be more than 0"]
  expect errors(placed("9000000000000000", "9000000000000000"))
    == ["1: the position and the length add up to too much"]
}

// std's reader also takes a sign or an exponent, which a manifest may not have.
test "a distance is read as std reads it" (seed: u64) {
  var rng = random.new(seed), word = ""
  for _ in 0..rng.below(each(6, 24)) { word.push("00001259.."[rng.below(10)]) }
  expect (some(read_metres("length", word)) catch _ { none }) == Metres.read(word)
}

test "the largest distance is read, and the next is refused" {
  expect read_metres("length", "9223372036854775.807").units == Int.max_value()
  expect read_metres("length", "9223372036854775.808") fails
}
