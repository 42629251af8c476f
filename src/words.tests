fn shown(line: [u8]) -> Text {
  words = split(line) catch e { return "error: {e.message}" }
  words.join("|")
}

test "words are separated by any run of spaces and tabs" {
  expect shown("") == ""
  expect shown(" \t ") == ""
  expect shown("  port \t Tórshavn ") == "port|Tórshavn"
}

test "other blanks don't separate words" {
  expect shown("port a\u{a0}b c\u{2800}d") == "port|a\u{a0}b|c\u{2800}d"
}

test "quotes keep spaces and comment marks in a name" {
  expect shown(`port "Port Ellen" "# 2"`) == "port|Port Ellen|# 2"
}

test "a comment is a whole line, or follows a # on its own" {
  expect shown(` #port "Oban`) == ""
  expect shown(`port Oban # the "first`) == "port|Oban"
  expect shown("port Oban #") == "port|Oban"
  expect shown("cargo fuel #2") == "cargo|fuel|#2"
}

test "stray quotes are refused" {
  expect shown(`port "Oban`) == "error: a quote isn't closed"
  expect shown(`port " "`) == "error: a name can't be blank"
  expect shown(`port ""`) == "error: a name can't be blank"
  expect shown(`port Ob"an"`) == "error: quotes have to go around a whole name"
  expect shown(`port "Ob"an`) == "error: quotes have to go around a whole name"
}

// The grammar and the reader both ask the library which characters can't be seen.
test "a word needs a character that can be seen, whether or not it's in quotes" {
  code = each(0xa0, 0xad, 0x2003, 0x200b, 0x2060, 0x2800, 0x3000, 0x3164, 0xfe0f, 0xfeff, 0xe0020)
  char = Char.of(u32(code)) else panic("each of those is a character")
  line = each("{char}", "port {char}", "port \" {char} \"", "port Oban {char}{char}")
  expect shown(line)
    == "error: a word has only invisible characters, such as U+{code.hex(4).upper_ascii()}"
  expect shown("port {char}Oban") == "port|{char}Oban"
}

test "a comment can't hide what looks like another line" {
  expect shown("# rules\rsegregate fuel hay") == "error: the line has the control character U+000D"
  expect shown("# \u{2028}segregate a b") == "error: the line has the control character U+2028"
}

test "bytes that aren't UTF-8 are refused" {
  expect shown([0x70, 0xff]) == "error: the line isn't UTF-8 text"
}

// The grammar and the reader both ask std which characters these are, so no proof checks the list.
test "a control character or a direction mark is refused, in a name or a comment" {
  code = each(0, 0x08, 0x0b, 0x0c, 0x1b, 0x7f, 0x85, 0x9b, 0x61c, 0x200e, 0x200f, 0x202e, 0x2066)
  char = Char.of(u32(code)) else panic("each of those is a character")
  line = each("port O{char}ban", "port \"{char}Oban\"", "port Oban{char}", "port Oban # {char}")
  expect shown(line) == "error: the line has the control character U+{code.hex(4).upper_ascii()}"
}
