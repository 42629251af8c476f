// Splits one line of a manifest into words.
import unicode
import ./grammar { is_printable, is_visible, word_at_start, words_in, words_of }
import ./names

pub data Unreadable { message: Text }

// Words are separated by spaces or tabs, and one in double quotes may have spaces inside.
pub fn split(line: [u8]) -> List<Text> fails Unreadable {
  claim succeeds == (words_of(line) is not none)
  claim if succeeds { words_of(line) == result.map(word => word.bytes) }

  // Every name is one of these words, so nothing is declared under a name that can't be seen.
  claim if succeeds {
    every word in result { is_visible(word) }
  }

  text = printable_text(line)
  var words = List<Text>(), rest = text.trim_start_chars(" ")
  proof spaces_are_skipped(text)
  if rest.starts_with("#") { return words }

  // After the start of a line, only a # on its own begins a comment. Otherwise `cargo fuel #2`
  // would pass for `cargo fuel`.
  while not (rest.is_empty() or rest == "#" or rest.starts_with("# ")) {
    invariant not rest.starts_with(" ")
    invariant words_in(text)
      == if words_in(rest) is some(more) {
        some(words.map(word => word.bytes) + more)
      } else {
        none
      }

    (word, after) = first_word(rest)
    check_visible(word)
    words.push(word)
    proof spaces_are_skipped(after)
    rest = after.trim_start_chars(" ")
  }

  words
}

// Comments are checked too, since an editor may show a lone CR in one as the start of a new line.
fn printable_text(line: [u8]) -> Text fails Unreadable {
  claim succeeds == is_printable(line)
  claim if succeeds { result == line.replace("\t", " ") }

  text = line.utf8() else fail Unreadable { message: "the line isn't UTF-8 text" }
  for char in text.chars {
    invariant is_printable(line)
      == every other in _rest.chars { other == '\t' or not other.is_unsafe_to_print() }

    if char != '\t' and char.is_unsafe_to_print() {
      fail Unreadable { message: "the line has the control character {code_of(char)}" }
    }
  }

  text.replace("\t", " ")
}

// Returns the word that the text starts with, and what follows it.
fn first_word(text: Str) -> (Str, Str) fails Unreadable {
  proved require not text.is_empty() and not text.starts_with(" ")
  claim succeeds == (word_at_start(text) is not none)
  claim if succeeds {
    word_at_start(text) is some((word, size))
      and result.0 == word
      and result.1 == text.bytes[size..]
  }

  quoted = text.strip_prefix("\"") else {
    end = text.find_or_end(' ')
    word = text[..end]
    if word.has('"') {
      fail Unreadable { message: "quotes have to go around a whole name" }
    }

    return (word, text[end..])
  }

  (name, some(after)) = quoted.cut('"') else fail Unreadable { message: "a quote isn't closed" }
  if not (after.is_empty() or after.starts_with(" ")) {
    fail Unreadable { message: "quotes have to go around a whole name" }
  }

  (name, after)
}

fn check_visible(word: Str) fails Unreadable {
  claim succeeds == is_visible(word)

  if word.chars.any(char => not names.is_blank(char) and not unicode.is_default_ignorable(char)) {
    return
  }

  hidden = word.chars.first_where(char => char != ' ')
    else fail Unreadable { message: "a name can't be blank" }
  fail Unreadable { message: "a word has only invisible characters, such as {code_of(hidden)}" }
}

fn code_of(char: Char) -> Text { "U+{Int(char).hex(4).upper_ascii()}" }

proof fn spaces_are_skipped(text: [u8]) {
  claim words_in(text.trim_start_chars(" ")) == words_in(text)

  if text.starts_with(" ") { spaces_are_skipped(text[1..]) }
}
