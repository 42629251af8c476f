// Which names count as the same, and which can't be seen. These go through whole manifests, since
// it's a name's key that decides whether it's declared twice.
import random
import unicode
import ./samples { errors, header, manifest_with }

// The claims and the code both use names.key, so no proof checks which names are alike.
test "a name is the same whatever its case, its outer spaces or the way its accent was typed" {
  name = each("KØD É", " kød é", "kød é ", "kød e\u{301}")
  expect errors("{header}group \"kød é\"\ngroup \"{name}\"")
    == ["7: the cargo group \"{name}\" is already declared on line 6"]
}

test "an accent other than an i's own dot makes a new name, as does punctuation" {
  (first, second) = each(
    ("BO", "BÖ"),
    ("καύσιμα", "ΚΑΥΣΙΜΑ"),
    ("fuel", "fuel,"),
    ("í", "í\u{307}"),
    ("fuel", "fuel\u{2801}"),
  )
  expect errors("{header}group {first}\ngroup {second}").is_empty()
}

test "a name is used just as it's declared, even with another i or a blank" {
  name = each("sir", "SIR", "sır\u{2800}")
  expect errors("{header}group sır\nsegregate {name} hay")
    == ["7: the cargo group \"{name}\" is never declared"]
}

test "a group that reads the same as another doesn't escape its rule" {
  input = manifest_with([
    "group fuel\u{200b}",
    "vehicle Tanker lane A at 0 length 12 to Coll cargo fuel\u{200b}",
    "vehicle Straw lane A at 12 length 8 to Coll cargo hay",
  ])
  expect errors(input) == ["10: the cargo group \"fuel\u{200b}\" is already declared on line 7"]
}

test "a lane that reads the same as another doesn't hide a trapped vehicle" {
  input = manifest_with([
    "lane \"Port side\"",
    "lane \"Port\u{a0}side\"",
    "vehicle Van lane \"Port side\" at 0 length 6 to Tiree cargo cars",
    "vehicle Car lane \"Port\u{a0}side\" at 6 length 4 to Coll cargo cars",
  ])
  expect errors(input) == ["11: the lane \"Port\u{a0}side\" is already declared on line 10"]
}

test "a group that's declared again in Turkish capitals, or with a blank, doesn't escape its rule" {
  (first, second) = each(("yanıcı", "YANICI"), ("içki", "İçki"), ("fuel", "fuel\u{2800}"))
  expect errors("""
    port Coll
    lane A
    lane B
    group hay
    group {first}
    group {second}
    segregate {first} hay
    vehicle Bales lane A at 0 length 5 to Coll cargo hay
    vehicle Tanker lane B at 0 length 5 to Coll cargo {second}
    """)
    == ["6: the cargo group \"{second}\" is already declared on line 5"]
}

test "a port can't be declared again without its Turkish capital" {
  expect errors("port İzmir\nport izmir\nlane A")
    == [`2: the port "izmir" is already declared on line 1`]
}

test "a lane whose name can't be seen doesn't keep its neighbors apart" {
  input = manifest_with([
    "lane \u{a0}",
    "lane C",
    "vehicle Tanker lane B at 0 length 12 to Coll cargo fuel",
    "vehicle Straw lane C at 0 length 8 to Coll cargo hay",
  ])
  expect errors(input) == ["10: a word has only invisible characters, such as U+00A0"]
}

test "the sequence never lists a vehicle whose name can't be seen" {
  input = manifest_with(["vehicle \u{200b} lane A at 0 length 4 to Coll cargo cars"])
  expect errors(input) == ["10: a word has only invisible characters, such as U+200B"]
}

test "the sequence never lists a vehicle that's named with a blank Braille pattern" {
  expect errors("""
    port Coll
    lane A
    group cars
    vehicle \u{2800} lane A at 0 length 5 to Coll cargo cars
    """)
    == ["4: a word has only invisible characters, such as U+2800"]
}

// Nobody has to think of a letter for this to try it.
test "every letter is the same as its capital and its small letter" {
  ranges = unicode.category_ranges(each("Ll", "Lu", "Lt")) else panic("Unicode has that category")
  for range in ranges.chunks(2) {
    for code in range[0]..=range[1] {
      letter = Char.of(u32(code)) else panic("it's a character")
      for other in [unicode.upper_char(letter), unicode.lower_char(letter)] {
        expect errors("{header}group x{letter}\ngroup x{other}")
          == ["7: the cargo group \"x{other}\" is already declared on line 6"]
      }
    }
  }
}

// Draws a range first, so that the long runs of unassigned characters don't crowd out the rest.
fn char_with(property: Str, edit rng: random.Rng) -> Char {
  ranges = unicode.property_ranges(property) else panic("Unicode has that property")
  at = 2 * rng.below(ranges.size / 2)
  char = Char.of(u32(rng.between(ranges[at], ranges[at + 1]))) else panic("it's a character")
  if char.is_unsafe_to_print() { char_with(property, edit rng) } else { char }
}

// Types the name in any case, with any of the four i's for an i, any run of blanks for a space, and
// invisible characters anywhere.
fn retyped(name: Str, edit rng: random.Rng) -> Text {
  var typed = ""
  for char in (if rng.chance(0.5) { name } else { unicode.nfd(" {name} ") }).chars {
    if char == ' ' {
      for _ in 0..rng.between(1, 2) {
        typed.push_char(
          if rng.chance(0.2) { '\u{2800}' } else { char_with("White_Space", edit rng) }
        )
      }
    } else if char == 'i' {
      typed += ["i", "ı", "I", "İ"][rng.below(4)]
    } else {
      typed.push_char(if rng.chance(0.2) { unicode.upper_char(char) } else { char })
    }

    if rng.chance(0.2) {
      typed.push_char(char_with("Default_Ignorable_Code_Point", edit rng))
    }
  }

  if rng.chance(0.5) { typed } else { unicode.nfd(typed) }
}

// Some of these differ only by an accent, or by where a space is.
const readings: List<Text> = [
  "fuel", "fuel oil", "fueloil", "B AB 12", "BA B 12", "é", "e", "ė", "干 草", "sir", "sír", "sịr",
  "sị́r", "siṙ",
]

test "two names are the same just when they read the same, however they're typed" (seed: u64) {
  var rng = random.new(seed)
  (keyword, kind, rest) = each(
    ("port", "port", ""),
    ("lane", "lane", ""),
    ("group", "cargo group", ""),
    ("vehicle", "vehicle", "lane A at 0 length 5 to Coll cargo hay"),
  )
  other_rest = rest.replace("lane A", "lane B")  // So that two vehicles don't overlap.
  for a in readings {
    for b in readings {
      first = retyped(a, edit rng)
      second = retyped(b, edit rng)
      found = errors("{header}{keyword} \"{first}\" {rest}\n{keyword} \"{second}\" {other_rest}")
      if a == b {
        expect found == ["7: the {kind} \"{second}\" is already declared on line 6"]
      } else {
        expect found.is_empty()
      }
    }
  }
}
