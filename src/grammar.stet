// What a manifest's text says, as README.md describes it. None of this is built. The reader is
// proved to agree with it, so it mustn't call the reader's code.
import unicode

pub spec fn lines_of(input: [u8]) -> List<List<u8>> {
  text = input.strip_prefix("\u{feff}") else input
  text.parts('\n').map(line => line.strip_suffix("\r") else line)
}

// Lines are numbered from 1. Returns none if there's no such line, or it can't be split into words.
pub spec fn words_on(lines: [List<u8>], number: Int) -> List<List<u8>>? {
  words_of(try lines.get(number - 1))
}

// Returns the numbers of the lines that start with the keyword, up to line `last`.
pub spec fn lines_with(keyword: [u8], lines: [List<u8>], last: Int) -> List<Int> {
  range_list(1, last + 1).filter(
    number => words_on(lines, number) is some(words) and words.size > 0 and words[0] == keyword
  )
}

pub spec fn unreadable_lines(lines: [List<u8>], last: Int) -> List<Int> {
  range_list(1, last + 1)
    .filter(number => not (words_on(lines, number) is some(words) and is_statement(words)))
}

// A blank line or a comment has no words.
pub spec fn is_statement(words: [List<u8>]) -> Bool {
  words.size == 0
    or (words.size == 2 and (words[0] == "port" or words[0] == "lane"))
    or (words.size == 2 and words[0] == "group" and is_group_name(words[1]))
    or (words.size == 4 and words[0] == "lane" and words[2] == "width" and is_length(words[3]))
    or (words.size == 2 and words[0] == "urgent")
    or (words.size == 3 and words[0] == "segregate")
    or (is_distance_form(words) and is_length(words[4]) and is_length(words[6]))
    or (is_vehicle_form(words) and is_extent(words[5], words[7]))
}

// A + may only be its first character or its last.
pub spec fn is_group_name(word: [u8]) -> Bool {
  every at in 1..word.size - 1 { word[at] != '+' }
}

pub spec fn is_distance_form(words: [List<u8>]) -> Bool {
  words.size == 7 and words[0] == "segregate" and words[3] == "along" and words[5] == "across"
}

pub spec fn is_vehicle_form(words: [List<u8>]) -> Bool {
  words.size >= 12
    and words[0] == "vehicle"
    and words[2] == "lane"
    and words[4] == "at"
    and words[6] == "length"
    and words[8] == "to"
    and words[10] == "cargo"
    and is_load(words[11..])
}

// A + on its own can name a group, so only its place makes it a separator.
pub spec fn is_load(words: [List<u8>]) -> Bool {
  words.size % 2 == 1 and every at, word in words { at % 2 == 0 or word == "+" }
}

pub spec fn is_length(word: [u8]) -> Bool {
  millimetres(word) is some(size) and 0 < size <= Int.max_value()
}

pub spec fn is_extent(position: [u8], length: [u8]) -> Bool {
  millimetres(position) is some(front)
    and millimetres(length) is some(size)
    and size > 0
    and front + size <= Int.max_value()
}

// Every real line meets the limit on size, but a proof's lists have none.
pub spec fn is_printable(line: [u8]) -> Bool {
  line.size <= Size.max_items()
    and line.utf8() is some(text)
    and every char in text.chars { char == '\t' or not char.is_unsafe_to_print() }
}

// Returns none if the line can't be split into words.
pub spec fn words_of(line: [u8]) -> List<List<u8>>? {
  opaque

  if not is_printable(line) { return none }
  text = line.replace("\t", " ")
  if text.trim_start_chars(" ").starts_with("#") { [] } else { words_in(text) }
}

pub spec fn words_in(text: [u8]) -> List<List<u8>>? {
  decreases text.size

  if text.size == 0 or text == "#" or text.starts_with("# ") { return [] }
  if text[0] == ' ' { return words_in(text[1..]) }
  (word, size) = try word_at_start(text)
  if not is_visible(word) { return none }
  [word] + try words_in(text[size..])
}

// Returns the word, and how many bytes it takes up with any quotes.
pub spec fn word_at_start(text: [u8]) -> (List<u8>, Int)? {
  claim if result is some((_, size)) { 0 < size <= text.size }

  if text.starts_with("\"") {
    close = 1 + try text[1..].find('"')
    name = text[1..close]
    is_whole = close + 1 == text.size or text[close + 1] == ' '
    if is_whole { (name, close + 1) } else { none }
  } else {
    word = text[..text.find_or_end(' ')]
    if word.size == 0 or word.has('"') { none } else { (word, word.size) }
  }
}

// True if the word has a character that a reader can see. U+2800 is the blank Braille pattern.
pub spec fn is_visible(word: [u8]) -> Bool {
  word.size <= Size.max_items() and word.utf8() is some(text) and any char in text.chars {
    not char.is_space() and char != '\u{2800}' and not unicode.is_default_ignorable(char)
  }
}

// Leaves out what only separates words.
spec fn ink(text: [u8]) -> [u8] { text.filter(byte => byte != ' ' and byte != '"') }

// The harm would be a line that's read as less than it says. Its words have every character but
// the spaces and quotes, in order, until its end or a #.
pub proof fn nothing_is_dropped(text: [u8]) {
  claim if words_in(text) is some(words) {
    kept = words.flat_map(word => ink(word))
    ink(text) == kept or (kept + "#").is_prefix_of(ink(text))
  }

  decreases text.size

  if text.size == 0 or text == "#" or text.starts_with("# ") { return }
  if text[0] == ' ' {
    nothing_is_dropped(text[1..])
  } else if word_at_start(text) is some((word, size)) {
    nothing_is_dropped(text[size..])
    prove ink(text[..size]) == ink(word)
    prove ink(text) == ink(word) + ink(text[size..])
  }
}

// Reads metres, written as digits with at most one point. Nothing is rounded.
pub spec fn millimetres(word: [u8]) -> Int? {
  opaque

  claim if result is some(number) { number >= 0 }

  (whole, after_point) = word.cut('.')
  decimals = after_point else []
  is_number = whole.size + decimals.size > 0
    and (every byte in whole { '0' <= byte <= '9' })
    and every at, byte in decimals {
      if at < 3 { '0' <= byte <= '9' } else { byte == '0' }
    }

  if not is_number { return none }
  1000 * value_of_digits(whole, 10)
    + 100 * digit(decimals, 0)
    + 10 * digit(decimals, 1)
    + digit(decimals, 2)
}

spec fn digit(decimals: [u8], at: Int) -> Int { (decimals.get(at) else '0') - '0' }
