// How a name looks to the person who reads it.
import unicode

const blank_braille: Char = '\u{2800}'
const dot_above: Char = '\u{307}'

// Unicode doesn't count the blank Braille pattern as a space, but it looks like one.
pub fn is_blank(char: Char) -> Bool { char.is_space() or char == blank_braille }

// Two names have the same key if they differ only in case, in how an accent or a space was typed,
// or in characters that don't show. Where the spaces are still counts, as on a number plate.
pub fn key(name: Str) -> Text {
  var shown = ""
  for char in name.chars {
    if is_blank(char) {
      shown.push(' ')
    } else if not unicode.is_default_ignorable(char) {
      shown.push_char(char)
    }
  }

  folded = unicode.name_key(unicode.words(shown).join(" "))

  // with_plain_i only changes an ı or a dot, which few names have. The rest skip it, to save
  // normalizing them twice more.
  if folded.is_ascii() or folded.chars.all(char => char != 'ı' and char != dot_above) {
    return folded
  }

  unicode.name_key(with_plain_i(folded))
}

// Turkish pairs i with İ and ı with I, so all four are one letter. In lower case, and with its
// accents taken apart, İ is an i and a dot.
fn with_plain_i(folded: Str) -> Text {
  var plain = "", is_on_i = false
  for char in unicode.nfd(folded).chars {
    if is_on_i and char == dot_above { continue }
    letter: Char = if char == 'ı' { 'i' } else { char }
    plain.push_char(letter)
    is_on_i = letter == 'i' or (is_on_i and goes_before_the_dot(letter))
  }

  plain
}

// True for a mark, such as one below the letter, that Unicode moves between an i and its dot.
fn goes_before_the_dot(char: Char) -> Bool {
  unicode.nfd("{dot_above}{char}") == "{char}{dot_above}"
}
