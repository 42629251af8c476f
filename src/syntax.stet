// Reads a manifest's lines into a Draft, whose names haven't been looked up yet.
import ./deck { Metres }
import ./grammar { millimetres }
import ./problems { Problem, Rejected }
import ./words { Unreadable }

pub data Declaration { name: Text, line: Int }
pub data Rule { first: Text, second: Text, line: Int }

pub data Entry {
  name: Text,
  line: Int,
  lane: Text,
  front: Metres,
  rear: Metres,
  port: Text,
  group: Text,
} where front < rear

// Each list is in the order of the manifest's lines.
pub data Draft {
  ports: List<Declaration> = [],
  lanes: List<Declaration> = [],
  groups: List<Declaration> = [],
  rules: List<Rule> = [],
  vehicles: List<Entry> = [],
}

table Keyword | form: Str {
  port        | "port NAME"
  lane        | "lane NAME"
  group       | "group NAME"
  segregate   | "segregate GROUP GROUP"
  vehicle     | "vehicle NAME lane LANE at METRES length METRES to PORT cargo GROUP"
}

pub fn parse(input: [u8]) -> Draft fails Rejected {
  var draft = Draft {}, problems = List<Problem>(), line = 0
  for bytes in (input.strip_prefix("\u{feff}") else input).split('\n') {
    line += 1
    draft.add(words.split(bytes.strip_suffix("\r") else bytes), line) catch e {
      problems.push(Problem { line, message: e.message })
    }
  }

  if not problems.is_empty() { fail Rejected { problems } }
  draft
}

fn Draft.add(edit self, statement: [Text], line: Int) fails Unreadable {
  match statement {
    [] => {}
    ["port", name] => @ports.push(Declaration { name, line })
    ["lane", name] => @lanes.push(Declaration { name, line })
    ["group", name] => @groups.push(Declaration { name, line })
    ["segregate", first, second] => @rules.push(Rule { first, second, line })
    [
      "vehicle",
      name,
      "lane",
      lane,
      "at",
      position,
      "length",
      length,
      "to",
      port,
      "cargo",
      group,
    ] => {
      (front, rear) = read_extent(position, length)
      @vehicles.push(Entry { name, line, lane, front, rear, port, group })
    }
    [keyword, ..] => fail Unreadable { message: expected_form(keyword) }
  }
}

fn expected_form(word: Str) -> Text {
  keyword = Keyword.from_name(word)
    else return "expected port, lane, group, segregate or vehicle, but found \"{word}\""
  "expected `{keyword.form}`, with quotes around any name that has spaces"
}

// Returns how far a vehicle's front and rear are from the exit.
fn read_extent(position: Str, length: Str) -> (Metres, Metres) fails Unreadable {
  claim if succeeds { result.0 < result.1 }

  front = read_metres("position", position)
  size = read_metres("length", length)
  if size <= 0 {
    fail Unreadable { message: "the length has to be more than 0" }
  }

  rear = front.checked_add(size)
    else fail Unreadable { message: "the position and the length add up to too much" }
  (front, rear)
}

fn read_metres(what: Str, word: Str) -> Metres fails Unreadable {
  claim succeeds == (millimetres(word) is some(exact) and exact <= Int.max_value())
  claim if succeeds { millimetres(word) == result.units }

  (whole, after_point) = word.bytes.cut('.')
  decimals = after_point else []
  if whole.size + decimals.size > 0 and decimals[min(decimals.size, 3)..].all(byte => byte == '0') {
    digits = whole + [decimals.get(0) else '0', decimals.get(1) else '0', decimals.get(2) else '0']
    if digits.parse_digits(10) is some(units) { return Metres.units(units) }
  }

  fail Unreadable {
    message: "can't read the {what} \"{word}\": write metres to at most 3 decimals, as in 16.5",
  }
}
