// Splits one line of a manifest into words.

pub data Unreadable { message: Text }

// Words are separated by spaces or tabs, and one in double quotes may have spaces inside.
pub fn split(line: [u8]) -> List<Text> fails Unreadable {
  text = printable_text(line)
  var words = List<Text>(), rest = text.trim()
  if rest.starts_with("#") { return words }

  // After the start of a line, only a # on its own begins a comment. Otherwise `cargo fuel #2`
  // would pass for `cargo fuel`.
  while not (rest.is_empty() or rest == "#" or rest.starts_with("# ")) {
    (word, after) = first_word(rest)
    words.push(word)
    rest = after.trim_start()
  }

  words
}

// Comments are checked too, since an editor may show a lone CR in one as the start of a new line.
fn printable_text(line: [u8]) -> Text fails Unreadable {
  decoded = line.utf8() else fail Unreadable { message: "the line isn't UTF-8 text" }
  text = decoded.replace("\t", " ")
  for char in text.chars {
    if char.is_unsafe_to_print() {
      code = Int(char).hex(4).upper_ascii()
      fail Unreadable { message: "the line has the control character U+{code}" }
    }
  }

  text
}

// Returns the word that the text starts with, and what follows it.
fn first_word(text: Str) -> (Str, Str) fails Unreadable {
  quoted = text.strip_prefix("\"") else {
    (word, after) = text.cut(' ')
    if word.has('"') {
      fail Unreadable { message: "quotes have to go around a whole name" }
    }

    return (word, after else "")
  }

  (name, some(after)) = quoted.cut('"') else fail Unreadable { message: "a quote isn't closed" }
  if name.is_blank() { fail Unreadable { message: "a name can't be blank" } }
  if not (after.is_empty() or after.starts_with(" ")) {
    fail Unreadable { message: "quotes have to go around a whole name" }
  }

  (name, after)
}
