import random
import unicode
import ./samples { errors, header }

test "ports and lanes are numbered as they're declared, even after their use" {
  manifest = resolve(syntax.parse("vehicle V lane B at 0 length 5 to Tiree cargo hay\n{header}"))
  expect manifest.vehicles is [only] and only.lane == 1 and only.port == 1
}

test "a vehicle's port, lane and cargo group have to be declared, with the same spelling" {
  expect errors("{header}vehicle V lane C at 0 length 5 to Mull cargo Hay") == [
    `6: the port "Mull" is never declared`,
    `6: the lane "C" is never declared`,
    `6: the cargo group "Hay" is never declared`,
  ]
}

test "each group of a load has to be declared, and written once" {
  vehicle = "{header}vehicle V lane A at 0 length 5 to Coll cargo"
  expect errors("{vehicle} gas + hay + oil")
    == [`6: the cargo group "gas" is never declared`, `6: the cargo group "oil" is never declared`]
  expect errors("{vehicle} hay + hay + hay")
    == [`6: the cargo group "hay" is written more than once in this load`]
  expect errors("{vehicle} gas + hay + gas") == [
    `6: the cargo group "gas" is never declared`,
    `6: the cargo group "gas" is written more than once in this load`,
  ]
}

test "a rule doesn't declare its groups" {
  expect errors("{header}segregate hay feul\nsegregate gas hay")
    == [`6: the cargo group "feul" is never declared`, `7: the cargo group "gas" is never declared`]
}

test "a rule that names one undeclared group twice gets one error" {
  expect errors("{header}segregate feul feul") == [`6: the cargo group "feul" is never declared`]
}

test "an urgent line may be repeated, above or below its vehicle's" {
  vehicle = "vehicle Vet lane A at 0 length 5 to Coll cargo hay"
  expect errors("urgent Vet\n{header}{vehicle}\nurgent Vet").is_empty()
}

test "each urgent line has to spell a vehicle's name exactly" {
  name = each("vet", "Vet ", "Vet\u{200b}", "Ve", "Coll", "A", "hay")
  vehicle = "vehicle Vet lane A at 0 length 5 to Coll cargo hay"
  message = "the vehicle \"{name}\" is never declared"
  expect errors("{header}urgent \"{name}\"\n{vehicle}\nurgent Vet\nurgent \"{name}\"")
    == ["6: {message}", "9: {message}"]
}

test "an urgent line is checked even if the deck is empty" {
  expect errors("{header}urgent Vet") == [`6: the vehicle "Vet" is never declared`]
}

test "no name is declared twice, even in another case" {
  vehicle = "vehicle V lane A at 0 length 5 to Coll cargo hay"
  expect errors("{header}group HAY\nlane B\nport Coll\n{vehicle}\n{vehicle}") == [
    `6: the cargo group "HAY" is already declared on line 5`,
    `7: the lane "B" is already declared on line 4`,
    `8: the port "Coll" is already declared on line 1`,
    `10: the vehicle "V" is already declared on line 9`,
  ]
}

// The claims and the code both use names.key, so no proof checks which names are alike.
test "a name is a repeat whatever its case, its outer spaces or the way its accent was typed" {
  name = each("KØD É", " kød é", "kød é ", "kød e\u{301}")
  expect errors("{header}group \"kød é\"\ngroup \"{name}\"")
    == ["7: the cargo group \"{name}\" is already declared on line 6"]
}

// Draws a range first, so that the long runs of unassigned characters don't crowd out the rest.
fn char_with(property: Str, edit rng: random.Rng) -> Char {
  ranges = unicode.property_ranges(property) else panic("Unicode has that property")
  at = 2 * rng.below(ranges.size / 2)
  char = Char.of(u32(rng.between(ranges[at], ranges[at + 1]))) else panic("it's a character")
  if char.is_unsafe_to_print() { char_with(property, edit rng) } else { char }
}

// Types the name in any case, with any of the four i's for an i, any run of blanks for a space, and
// invisible characters anywhere.
fn retyped(name: Str, edit rng: random.Rng) -> Text {
  var typed = ""
  for char in (if rng.chance(0.5) { name } else { unicode.nfd(" {name} ") }).chars {
    if char == ' ' {
      for _ in 0..rng.between(1, 2) {
        typed.push_char(
          if rng.chance(0.2) { '\u{2800}' } else { char_with("White_Space", edit rng) }
        )
      }
    } else if char == 'i' {
      typed += ["i", "ı", "I", "İ"][rng.below(4)]
    } else {
      typed.push_char(if rng.chance(0.2) { unicode.upper_char(char) } else { char })
    }

    if rng.chance(0.2) {
      typed.push_char(char_with("Default_Ignorable_Code_Point", edit rng))
    }
  }

  if rng.chance(0.5) { typed } else { unicode.nfd(typed) }
}

// Some of these differ only by an accent, or by where a space is.
const readings: List<Text> = [
  "fuel", "fuel oil", "fueloil", "B AB 12", "BA B 12", "é", "e", "ė", "干 草", "sir", "sír", "sịr",
  "sị́r", "siṙ",
]

test "two names are repeats just when they read the same, however they're typed" (seed: u64) {
  var rng = random.new(seed)
  (keyword, kind, rest) = each(
    ("port", "port", ""),
    ("lane", "lane", ""),
    ("group", "cargo group", ""),
    ("vehicle", "vehicle", "lane A at 0 length 5 to Coll cargo hay"),
  )
  other_rest = rest.replace("lane A", "lane B")  // So that two vehicles don't overlap.
  for a in readings {
    for b in readings {
      first = retyped(a, edit rng)
      second = retyped(b, edit rng)
      found = errors("{header}{keyword} \"{first}\" {rest}\n{keyword} \"{second}\" {other_rest}")
      if a == b {
        expect found == ["7: the {kind} \"{second}\" is already declared on line 6"]
      } else {
        expect found.is_empty()
      }
    }
  }
}

// Nobody has to think of a letter for this to try it.
test "every letter is a repeat of its capital and its small letter" {
  ranges = unicode.category_ranges(each("Ll", "Lu", "Lt")) else panic("Unicode has that category")
  for range in ranges.chunks(2) {
    for code in range[0]..=range[1] {
      letter = Char.of(u32(code)) else panic("it's a character")
      for other in [unicode.upper_char(letter), unicode.lower_char(letter)] {
        expect errors("{header}group x{letter}\ngroup x{other}")
          == ["7: the cargo group \"x{other}\" is already declared on line 6"]
      }
    }
  }
}

test "an accent other than an i's own dot makes a new name, as does punctuation" {
  (first, second) = each(
    ("BO", "BÖ"),
    ("καύσιμα", "ΚΑΥΣΙΜΑ"),
    ("fuel", "fuel,"),
    ("í", "í\u{307}"),
    ("fuel", "fuel\u{2801}"),
  )
  expect errors("{header}group {first}\ngroup {second}").is_empty()
}

test "a name is used just as it's declared, even with another i or a blank" {
  name = each("sir", "SIR", "sır\u{2800}")
  expect errors("{header}group sır\nsegregate {name} hay")
    == ["7: the cargo group \"{name}\" is never declared"]
}

test "a rule may be repeated, and different kinds of thing may share a name" {
  expect errors("{header}group A\nsegregate hay A\nsegregate hay A\nsegregate A hay").is_empty()
}

test "an empty file is no manifest" {
  expect errors("") == ["0: no port is declared", "0: no lane is declared"]
}
