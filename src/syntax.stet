// Reads a manifest's lines into a Draft, whose names haven't been looked up yet.
import ./deck { Length, Metres }
import ./grammar {
  is_distance_form, is_extent, is_group_name, is_length, is_load, is_statement, is_vehicle_form,
  lines_of, lines_with, millimetres, unreadable_lines, words_on,
}
import ./problems { Problem, Rejected }
import ./rulebook { Distances, Rule }
import ./words { Unreadable }

pub data Declaration { name: Text, line: Int }

pub data Lane { name: Text, line: Int, width: Length? = none }

// A use of a name, which some other line has to declare.
pub data Mention { name: Text, line: Int }

pub fn Mention.new(name: Text, line: Int) -> Mention { Mention { name, line } }

pub data Entry {
  name: Text,
  line: Int,
  lane: Text,
  front: Metres,
  rear: Metres,
  port: Text,
  load: List<Text>,
} where front < rear

// Each list is in the order of the manifest's lines.
pub data Draft {
  ports: List<Declaration> = [],
  lanes: List<Lane> = [],
  groups: List<Declaration> = [],
  rules: List<Rule> = [],
  vehicles: List<Entry> = [],
  urgent: List<Mention> = [],
}

pub fn Draft.lane_declarations(self) -> List<Declaration> {
  @lanes.map(lane => Declaration { name: lane.name, line: lane.line })
}

pub fn Draft.vehicle_declarations(self) -> List<Declaration> {
  @vehicles.map(entry => Declaration { name: entry.name, line: entry.line })
}

table Keyword | form: Str               | extra: Str? {
  port        | "port NAME"             | none
  lane        | "lane NAME"             | "width METRES"
  group       | "group NAME"            | none
  segregate   | "segregate GROUP GROUP" | "along METRES across METRES"
  vehicle     | "vehicle NAME lane LANE at METRES length METRES to PORT cargo GROUP" | "+ GROUP"
  urgent      | "urgent NAME"           | none
}

// True if the draft has one item for each statement, in order, which says what its line says.
pub spec fn Draft.is_read_from(self, input: [u8]) -> Bool {
  lines = lines_of(input)
  unreadable_lines(lines, lines.size).is_empty() and @has_lines_up_to(lines, lines.size)
}

spec fn Draft.has_lines_up_to(self, lines: [List<u8>], last: Int) -> Bool {
  are_declared(@ports, "port", lines, last)
    and are_declared(@groups, "group", lines, last)
    and @lanes.map(lane => lane.line) == lines_with("lane", lines, last)
    and (every lane in @lanes { lane.is_on_its_line(lines) })
    and @urgent.map(urgent => urgent.line) == lines_with("urgent", lines, last)
    and (every urgent in @urgent { has_just_the_name(lines, urgent.line, urgent.name) })
    and @rules.map(rule => rule.line) == lines_with("segregate", lines, last)
    and (every rule in @rules { is_on_its_line(rule, lines) })
    and @vehicles.map(entry => entry.line) == lines_with("vehicle", lines, last)
    and every entry in @vehicles { entry.is_on_its_line(lines) }
}

spec fn are_declared(items: [Declaration], keyword: [u8], lines: [List<u8>], last: Int) -> Bool {
  items.map(item => item.line) == lines_with(keyword, lines, last)
    and every item in items { has_just_the_name(lines, item.line, item.name) }
}

// True if the name is all that follows the line's keyword.
spec fn has_just_the_name(lines: [List<u8>], line: Int, name: Text) -> Bool {
  words_on(lines, line) is some(words) and words.size == 2 and words[1] == name
}

spec fn Lane.is_on_its_line(self, lines: [List<u8>]) -> Bool {
  width = @width else return has_just_the_name(lines, @line, @name)
  words_on(lines, @line) is some(words)
    and words.size == 4
    and words[1] == @name
    and millimetres(words[3]) == width.units
}

spec fn is_on_its_line(rule: Rule, lines: [List<u8>]) -> Bool {
  words_on(lines, rule.line) is some(words)
    and words.size >= 3
    and words[1] == rule.first
    and words[2] == rule.second
    and match rule.distances {
      none => words.size == 3
      some(needed) => is_distance_form(words)
        and millimetres(words[4]) == needed.along.units
        and millimetres(words[6]) == needed.across.units
    }
}

spec fn Entry.is_on_its_line(self, lines: [List<u8>]) -> Bool {
  words_on(lines, @line) is some(words)
    and is_vehicle_form(words)
    and words[1] == @name
    and words[3] == @lane
    and millimetres(words[5]) == @front.units
    and millimetres(words[7]) == @rear.units - @front.units
    and words[9] == @port
    and words.size == 10 + 2 * @load.size
    and every at, group in @load { words[11 + 2 * at] == group }
}

pub fn parse(input: [u8]) -> Draft fails Rejected {
  spec lines = lines_of(input)
  claim succeeds == unreadable_lines(lines, lines.size).is_empty()
  claim if succeeds { result.is_read_from(input) }
  claim if fails Rejected { problems: reported } {
    reported.map(problem => problem.line else 0) == unreadable_lines(lines, lines.size)
  }

  var draft = Draft {}, problems = List<Problem>()
  for index, bytes in split_lines(input) {
    invariant problems.map(problem => problem.line else 0) == unreadable_lines(lines, index)
    invariant if problems.is_empty() { draft.has_lines_up_to(lines, index) }

    line = index + 1
    draft.add(words.split(bytes), line) catch e {
      problems.push(Problem { line, message: e.message })
    }
  }

  if not problems.is_empty() { fail Rejected { problems } }
  draft
}

fn split_lines(input: [u8]) -> List<[u8]> {
  claim result == lines_of(input)

  text = input.strip_prefix("\u{feff}") else input
  text.split('\n').map(line => line.strip_suffix("\r") else line)
}

fn Draft.add(edit self, statement: [Text], line: Int) fails Unreadable {
  claim succeeds == is_statement(statement.map(word => word.bytes))
  claim every lines: List<List<u8>> {
    if succeeds
        and line >= 1
        and words_on(lines, line) == statement.map(word => word.bytes)
        and (old self).has_lines_up_to(lines, line - 1) {
      @has_lines_up_to(lines, line)
    }
  }

  match statement {
    [] => {}
    ["port", name] => @ports.push(Declaration { name, line })
    ["lane", name] => @lanes.push(Lane { name, line })
    ["lane", name, "width", width] =>
      @lanes.push(Lane { name, line, width: read_length("width", width) })
    ["group", name] => {
      check_group_name(name)
      @groups.push(Declaration { name, line })
    }
    ["segregate", first, second] => @rules.push(Rule { first, second, line })
    ["segregate", first, second, "along", along, "across", across] => {
      distances = Distances {
        along: read_length("distance along", along),
        across: read_length("distance across", across),
      }

      @rules.push(Rule { first, second, line, distances })
    }
    ["vehicle", name, "lane", lane, "at", position, "length", length, "to", port, "cargo", ..] => {
      load = read_load(statement[11..]) else fail Unreadable { message: expected_form("vehicle") }
      (front, rear) = read_extent(position, length)
      @vehicles.push(Entry { name, line, lane, front, rear, port, load })
    }
    ["urgent", name] => @urgent.push(Mention { name, line })
    [keyword, ..] => fail Unreadable { message: expected_form(keyword) }
  }
}

fn expected_form(word: Str) -> Text {
  keyword = Keyword.from_name(word)
    else return "expected port, lane, group, segregate, vehicle or urgent, but found \"{word}\""
  form = "expected `{keyword.form}`, with quotes around any name that has spaces"
  if keyword.extra is some(extra) { "{form}, and `{extra}` may follow" } else { form }
}

// A group that's named like a mixed load would escape the rules on its parts.
fn check_group_name(name: [u8]) fails Unreadable {
  claim succeeds == is_group_name(name)

  if name.size > 2 and name[1..name.size - 1].has('+') {
    fail Unreadable {
      message: "a group's name can't have a + inside it; write a mixed load as GROUP + GROUP",
    }
  }
}

fn read_load(cargo: [Text]) -> List<Text>? {
  claim (result is not none) == is_load(cargo.map(word => word.bytes))
  claim if result is some(load) {
    cargo.size == 2 * load.size - 1 and every at, group in load { cargo[2 * at] == group }
  }

  if cargo.size % 2 == 0 { return none }
  var load = List<Text>()
  for at, word in cargo {
    invariant load.size == (at + 1) / 2 and every i, group in load { cargo[2 * i] == group }

    if at % 2 == 0 { load.push(word) } else if word != "+" { return none }
  }

  load
}

// Returns how far a vehicle's front and rear are from the exit.
fn read_extent(position: Str, length: Str) -> (Metres, Metres) fails Unreadable {
  claim succeeds == is_extent(position, length)
  claim if succeeds { result.0 < result.1 }
  claim if succeeds {
    millimetres(position) == result.0.units
      and millimetres(length) == result.1.units - result.0.units
  }

  front = read_metres("position", position)
  size = read_length("length", length)
  rear = front.checked_add(size)
    else fail Unreadable { message: "the position and the length add up to too much" }
  (front, rear)
}

fn read_length(what: Str, word: Str) -> Length fails Unreadable {
  claim succeeds == is_length(word)
  claim if succeeds { millimetres(word) == result.units }

  Length.of(read_metres(what, word))
    else fail Unreadable { message: "the {what} has to be more than 0" }
}

fn read_metres(what: Str, word: Str) -> Metres fails Unreadable {
  claim succeeds == (millimetres(word) is some(exact) and exact <= Int.max_value())
  claim if succeeds { millimetres(word) == result.units }

  (whole, after_point) = word.bytes.cut('.')
  decimals = after_point else []
  if whole.size + decimals.size > 0 and decimals[min(decimals.size, 3)..].all(byte => byte == '0') {
    digits = whole + [decimals.get(0) else '0', decimals.get(1) else '0', decimals.get(2) else '0']
    if digits.parse_digits(10) is some(units) { return Metres.units(units) }
  }

  fail Unreadable {
    message: "can't read the {what} \"{word}\": write metres to at most 3 decimals, as in 16.5",
  }
}
