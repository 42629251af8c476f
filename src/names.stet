// How a name looks to the person who reads it.
import unicode

// Two names have the same key if they differ only in case, in how an accent or a space was typed,
// or in characters that don't show. Where the spaces are still counts, as on a number plate.
pub fn key(name: Str) -> Text {
  var shown = ""
  for char in name.chars {
    if not unicode.is_default_ignorable(char) { shown.push_char(char) }
  }

  unicode.name_key(unicode.words(shown).join(" "))
}
