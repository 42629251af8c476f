// Compares the whole program, from text to text, with a slow model that's written from the spec's
// words. The model cuts the deck into cells at every bumper, and shares no code with the program.
import random
import ./review

// These look like keywords, comments, numbers or each other, or they need quotes.
const names: List<Text> = ["port", "lane", "cargo", "segregate", "#", "#2", "a # b", "4.5", "1."]
  + ["Tiree", "Tire", "Castle Bay", "Tórshavn", "Torshavn", "干草", "it's", `a\b`, `{n}`]
  + ["+", "F+", "a+b", "a + b", "width", "along", "urgent"]

const lane_count = 4  // So that there can be two lanes between a pair.

// Distances are in millimetres.
data Parked {
  name: Text = "",
  line: Int = 0,
  lane: Int,
  at: Int,
  end: Int,
  port: Int,
  load: List<Int>,
}

data Apart { line: Int = 0, first: Int, second: Int, along_across: (Int, Int)? = none }

data Plan {
  ports: List<Text>,
  lanes: List<Text>,
  widths: List<Int?> = [],
  groups: List<Text>,
  vehicles: List<Parked> = [],
  rules: List<Apart> = [],
  statements: List<List<Text>> = [],  // The words of each line.
}

// Mostly a whole metre or a millimetre from one, so that bumpers often touch or just overlap.
fn random_distance(edit rng: random.Rng, low: Int, high: Int) -> Int {
  1000 * rng.between(low, high) + match rng.below(8) {
    0 => -1
    1 => 1
    2 => rng.below(1000)
    else => 0
  }
}

fn random_load(edit rng: random.Rng) -> List<Int> {
  rng.sample([0, 1, 2, 3], if rng.below(6) == 0 { rng.between(2, 3) } else { 1 })
}

fn Plan.cargo(self, v: Parked) -> Text { v.load.map(group => @groups[group]).join(" + ") }

fn random_plan(edit rng: random.Rng) -> Plan {
  // A group that's named like a mixed load hides every other fault, so most plans have none.
  group_names = if rng.below(4) == 0 { names } else { names.filter(name => not looks_mixed(name)) }
  var plan = Plan {
    ports: rng.sample(names, 3),
    lanes: rng.sample(names, lane_count),
    groups: rng.sample(group_names, 4),
  }

  for _ in plan.lanes {
    plan.widths.push(if rng.below(20) == 0 { none } else { random_distance(edit rng, 1, 2) })
  }

  for _ in 0..rng.below(4) {
    var rule = Apart { first: rng.below(4), second: rng.below(4) }
    if rng.below(2) == 0 {
      rule.along_across = (random_distance(edit rng, 1, 6), random_distance(edit rng, 1, 4))
    }

    plan.rules.push(rule)
  }

  // Most lanes are loaded sensibly, or hardly any plan would pass.
  for lane in 0..lane_count {
    var at = 0, port = 0
    is_careless = rng.below(10) == 0
    for _ in 0..rng.below(5) {
      gap = random_distance(edit rng, if is_careless { -3 } else { 0 }, 1)
      at = max(at + if is_careless { gap } else { gap.abs() }, 0)
      if rng.below(40) == 0 { at = max(at - 1, 0) }
      port = if rng.below(8) == 0 { rng.below(3) } else { min(port + rng.below(2), 2) }
      end = at + random_distance(edit rng, 1, 4)
      plan.vehicles.push(Parked { lane, at, end, port, load: random_load(edit rng) })
      at = end
    }
  }

  rng.shuffle(edit plan.vehicles)
  for index, name in rng.sample(names, plan.vehicles.size) { plan.vehicles[index].name = name }
  plan.write_statements(edit rng)
  plan
}

type Kind = blank | port | lane | group | rule | vehicle | urgent

// Mixes the kinds of statement, but keeps each kind in order. One plan in four gets bad names.
fn Plan.write_statements(edit self, edit rng: random.Rng) {
  var kinds = List<Kind>()
  urgent_lines = if @vehicles.is_empty() or rng.below(3) == 0 { 0 } else { rng.between(1, 6) }
  counts = [rng.below(4), 3, lane_count, 4, @rules.size, @vehicles.size, urgent_lines]
  for kind in Kind.all { kinds.grow_by(counts[Int(kind)], kind) }
  rng.shuffle(edit kinds)

  is_sloppy = rng.below(4) == 0
  for index, kind in kinds {
    turn = kinds[..index].count(earlier => earlier == kind)
    line = index + 1
    var words: List<Text> = match kind {
      :blank => []
      :port => ["port", @ports[turn]]
      :lane => if @widths[turn] is some(width) {
        ["lane", @lanes[turn], "width", spelled(width, edit rng)]
      } else {
        ["lane", @lanes[turn]]
      }
      :group => ["group", @groups[turn]]
      :rule => {
        @rules[turn].line = line
        var rule: List<Text> = [
          "segregate",
          @groups[@rules[turn].first],
          @groups[@rules[turn].second],
        ]
        if @rules[turn].along_across is some((along, across)) {
          rule += ["along", spelled(along, edit rng), "across", spelled(across, edit rng)]
        }

        rule
      }
      :vehicle => {
        @vehicles[turn].line = line
        v = @vehicles[turn]
        ["vehicle", v.name, "lane", @lanes[v.lane], "at", spelled(v.at, edit rng)]
          + ["length", spelled(v.end - v.at, edit rng), "to", @ports[v.port]]
          + ["cargo", @groups[v.load[0]]]
          + v.load[1..].flat_map(group => ["+", @groups[group]])
      }
      :urgent => ["urgent", @vehicles[rng.below(@vehicles.size)].name]
    }

    if is_sloppy { misspell(edit words, edit rng) }
    @statements.push(words)
  }

  if is_sloppy and rng.below(2) == 0 { @repeat_a_line(edit rng) }
}

// Returns where a statement uses a name, and the keyword that has to declare it.
fn mentions(words: [Text]) -> List<(Int, Text)> {
  match words {
    ["segregate", ..] => [(1, "group"), (2, "group")]
    ["urgent", ..] => [(1, "vehicle")]
    ["vehicle", ..] => {
      var found: List<(Int, Text)> = [(3, "lane"), (9, "port")]
      for at in 11..words.size by 2 { found.push((at, "group")) }
      found
    }
    else => []
  }
}

fn misspell(edit words: List<Text>, edit rng: random.Rng) {
  while words.first() == "vehicle" and rng.below(12) == 0 { words += ["+", words[11]] }
  for (at, _) in mentions(words) {
    if rng.below(10) == 0 {
      words[at] = pick([words[at].upper_ascii(), "{words[at]} ", "{words[at]}s", "Mull"], edit rng)
    }
  }
}

// Copies a line to the end, maybe in capitals. That's only harmless for a rule, a blank line or an
// exact copy of an urgent line.
fn Plan.repeat_a_line(edit self, edit rng: random.Rng) {
  original = 1 + rng.below(@statements.size)
  var words = @statements[original - 1]
  if @rules.first_where(rule => rule.line == original) is some(rule) {
    @rules.push(Apart { ..rule, line: @statements.size + 1 })
  } else if not words.is_empty() and rng.below(2) == 0 {
    words[1] = words[1].upper_ascii()
  }

  @statements.push(words)
}

fn pick(choices: [Text], edit rng: random.Rng) -> Text { choices[rng.below(choices.size)] }

fn metres(millimetres: Int) -> Text {
  "{millimetres / 1000}.{(millimetres % 1000).zero_pad(3)}".trim_end_chars("0").trim_suffix(".")
}

fn spelled(millimetres: Int, edit rng: random.Rng) -> Text {
  in_full = "{millimetres / 1000}.{(millimetres % 1000).zero_pad(3)}"
  pick([metres(millimetres), in_full, "0{in_full}0", in_full.trim_start_chars("0")], edit rng)
}

// Writes the statements with any of the spacing, quotes, comments and line endings that are
// allowed.
fn manifest_text(plan: Plan, edit rng: random.Rng) -> Text {
  var lines = List<Text>()
  for words in plan.statements {
    var line = pick(["", "", " ", "\t"], edit rng)
    for at, word in words {
      if at > 0 { line += pick([" ", " ", "   ", "\t"], edit rng) }
      is_quoted = word.has(' ') or word == "#" or rng.below(8) == 0
      line += if is_quoted { "\"{word}\"" } else { word }
    }

    if words.is_empty() { line += pick(["", "#port Oban"], edit rng) }
    line += pick(["", "", " ", " #", "\t#\tlane Z", ` # "odd`], edit rng)
    lines.push(line)
  }

  ending = pick(["\n", "\r\n"], edit rng)
  pick(["", "\u{feff}"], edit rng) + lines.join(ending) + pick(["", ending], edit rng)
}

// Each error is a line and a message.
type Errors = List<(Int, Text)>

fn looks_mixed(name: Str) -> Bool { name.trim_prefix("+").trim_suffix("+").has('+') }

fn Plan.check_lines(self, edit errors: Errors) {
  for index, words in @statements {
    if words is ["group", name] and looks_mixed(name) {
      message = "a group's name can't have a + inside it; write a mixed load as GROUP + GROUP"
      errors.push((index + 1, message))
    }
  }
}

fn Plan.check_names(self, edit errors: Errors) {
  for index, words in @statements {
    for (at, keyword) in mentions(words) {
      if not @statements.any(other => other.starts_with([keyword, words[at]])) {
        errors.push_unique((index + 1, "the {noun(keyword)} \"{words[at]}\" is never declared"))
      }

      if at >= 11
          and mentions(words).any(((other, _)) => other > at and words[other] == words[at]) {
        message = "the cargo group \"{words[at]}\" is written more than once in this load"
        errors.push_unique((index + 1, message))
      }
    }

    if words is [keyword, name, ..] and keyword != "segregate" and keyword != "urgent" {
      first = @statements[..index].find_where(
        other => other.first() == keyword and other[1].equals_no_case_ascii(name)
      )
      if first is some(at) {
        message = "the {noun(keyword)} \"{name}\" is already declared on line {at + 1}"
        errors.push((index + 1, message))
      }
    }
  }
}

fn Plan.check_widths(self, edit errors: Errors) {
  rule = @statements.find_where(words => words is ["segregate", _, _, _, ..]) else return
  for index, words in @statements {
    if words is ["lane", name] {
      errors.push(
        (index + 1, "the lane \"{name}\" needs a width, since line {rule + 1} gives distances")
      )
    }
  }
}

fn noun(keyword: Str) -> Str {
  if keyword == "group" { "cargo group" } else { keyword }
}

// Returns where each cell starts. A vehicle covers all of a cell or none of it.
fn Plan.cells(self) -> List<Int> { @vehicles.flat_map(v => [v.at, v.end]).sorted() }

fn Plan.occupants(self, lane: Int, cell: Int) -> List<Parked> {
  @vehicles.filter(v => v.lane == lane and v.at <= cell < v.end)
}

// Returns the vehicles in a lane, as they're met on a walk from its exit.
fn Plan.queue(self, lane: Int) -> List<Parked> {
  var met = List<Parked>()
  for cell in @cells() {
    for v in @occupants(lane, cell) { met.push_unique(v) }
  }

  met
}

// Parks the vehicles one by one, and blames each whose place is already taken.
fn Plan.check_overlaps(self, edit errors: Errors) {
  for lane, name in @lanes {
    queue = @queue(lane)
    for turn, v in queue {
      in_the_way = queue[..turn].filter(other => @occupants(lane, v.at).has(other))
      if in_the_way.min_by(other => -other.end) is some(other) {
        ahead = "{other.name} ({extent(other)}, line {other.line})"
        errors.push((v.line, "{v.name} ({extent(v)}) overlaps {ahead} in lane {name}"))
      }
    }
  }
}

fn extent(v: Parked) -> Text { "{metres(v.at)} m to {metres(v.end)} m" }

// Sails the route, and returns a line for each port and each vehicle that can drive off there.
// A vehicle that misses its port is added to `errors`, and is towed away when its lane clears.
fn Plan.sail(self, edit errors: Errors) -> List<Text> {
  var queues = List.filled_by(lane_count, lane => @queue(lane)), log = List<Text>()
  for port, name in @ports {
    var leaving = List<Parked>()
    for edit queue in queues {
      var last_to_drive: Parked? = none
      while queue.size > 0 and queue[0].port <= port {
        v = queue.remove(0)
        leaving.push(v)
        if v.port == port {
          last_to_drive = v
        } else {
          other = last_to_drive else panic("something kept it aboard")
          blocker = "{other.name} (for {name}, line {other.line})"
          errors.push((v.line, "{v.name} (for {@ports[v.port]}) is trapped behind {blocker}"))
        }
      }
    }

    if port > 0 { log.push("") }
    log.push("{name}: {leaving.size} {if leaving.size == 1 { "vehicle" } else { "vehicles" }}")
    for turn, v in @urgent_first(leaving) {
      log.push("{turn + 1}. {v.name} lane {@lanes[v.lane]} {metres(v.at)} m {@cargo(v)}")
    }
  }

  log
}

// The officer reads down the urgent lines, and waves each one's lane on until that vehicle is off.
fn Plan.urgent_first(self, take waiting: List<Parked>) -> List<Parked> {
  var gone = List<Parked>()
  for words in @statements {
    ["urgent", name] = words else continue
    lane = waiting.first_where(v => v.name == name)?.lane else continue
    while waiting.any(v => v.name == name) {
      next = waiting.find_where(v => v.lane == lane) else panic("it's still in its lane")
      gone.push(waiting.remove(next))
    }
  }

  gone + waiting
}

fn Apart.is_about(self, v: Parked, other: Parked) -> Bool {
  v.load.any(a => other.load.any(b => [a, b].sorted() == [@first, @second].sorted()))
}

// Returns how `v` is a neighbor of one that's ahead of it, or in the lane before.
fn Plan.relation(self, v: Parked, other: Parked) -> Text? {
  queue = @queue(v.lane)
  if queue.find(other) is some(at) and queue.get(at + 1) == v { return "nose to tail with" }
  is_beside = @cells()
    .any(cell => @occupants(v.lane, cell) == [v] and @occupants(v.lane - 1, cell) == [other])
  if is_beside { "alongside" } else { none }
}

// Returns the error for a rule about the two vehicles' cargo, if they break it.
fn Plan.breach(self, rule: Apart, v: Parked, other: Parked) -> Text? {
  subject = "{v.name} ({@cargo(v)})"
  neighbor = "{other.name} ({@cargo(other)}, line {other.line})"
  (least_along, least_across) = rule.along_across
    else return "{subject} is {try @relation(v, other)} {neighbor}, which line {rule.line} forbids"

  along = if other.end <= v.at {
    v.at - other.end
  } else if v.end <= other.at {
    other.at - v.end
  } else {
    0
  }

  var across = 0
  for lane in other.lane + 1..v.lane { across += @widths[lane] else panic("widths were checked") }
  if along >= least_along or across >= least_across { return none }
  "{subject} is {metres(along)} m along and {metres(across)} m across from {neighbor}, but "
    + "line {rule.line} needs {metres(least_along)} m along or {metres(least_across)} m across"
}

// Tries every rule on every two vehicles.
fn Plan.check_pairs(self, edit errors: Errors) {
  for v in @vehicles {
    for other in @vehicles.filter(other => (other.lane, other.at) < (v.lane, v.at)) {
      rules = @rules.filter(rule => rule.is_about(v, other)).sorted_by(rule => rule.line)
      if rules.filter_map(rule => @breach(rule, v, other)) is [earliest, ..] {
        errors.push((v.line, earliest))
      }
    }
  }
}

fn Plan.check_loads(self, edit errors: Errors) {
  for v in @vehicles {
    broken = @rules.filter(rule => v.load.count(group => [rule.first, rule.second].has(group)) == 2)
    if broken.min_by(rule => rule.line) is some(rule) {
      message = "{v.name} ({@cargo(v)}) carries groups that line {rule.line} segregates"
      errors.push((v.line, message))
    }
  }
}

fn shown(errors: Errors) -> List<Text> {
  errors.sorted().map(((line, message)) => "{line}: {message}")
}

fn expected_verdict(plan: Plan) -> List<Text> {
  var errors = Errors()
  plan.check_lines(edit errors)
  if not errors.is_empty() { return shown(errors) }
  plan.check_names(edit errors)
  plan.check_widths(edit errors)
  if not errors.is_empty() { return shown(errors) }
  plan.check_overlaps(edit errors)
  if not errors.is_empty() { return shown(errors) }
  log = plan.sail(edit errors)
  plan.check_loads(edit errors)
  plan.check_pairs(edit errors)
  if errors.is_empty() { log } else { shown(errors) }
}

// Returns the program's whole answer, without the padding that lines up its columns.
fn actual_verdict(text: Str) -> List<Text> {
  printed = review.review(text) catch e {
    errors = e.problems.map(problem => (problem.line else 0, problem.message))
    if not errors.map(error => error.0).is_sorted() { return ["the errors aren't in line order"] }
    return shown(errors)
  }

  printed.lines().map(line => line.words().list().join(" "))
}

test "the program agrees with the model" (seed: u64) {
  var rng = random.new(seed)
  for _ in 0..20 {
    plan = random_plan(edit rng)
    expect actual_verdict(manifest_text(plan, edit rng)) == expected_verdict(plan)
  }
}

test "the random plans reach every kind of verdict" {
  var rng = random.new(1), verdicts = List<Text>()
  for _ in 0..500 {
    verdicts.push(expected_verdict(random_plan(edit rng)).join(" "))
  }

  for kind in [
    "vehicles", "never declared", "already declared", "overlaps", "trapped", "nose", "alongside",
    "more than once", "carries", "needs a width", "along or", "+ inside",
  ] {
    expect verdicts.count(verdict => verdict.contains(kind)) >= 20
  }

  expect verdicts.count(verdict => verdict.count("overlaps") > 1) >= 20
}

test "the random plans often have urgent vehicles that are misspelled, free or blocked" {
  var rng = random.new(1), misspelled = 0, free = 0, blocked = 0
  for _ in 0..500 {
    plan = random_plan(edit rng)
    verdict = expected_verdict(plan)
    if verdict.any(line => line.contains(": the vehicle") and line.ends_with("never declared")) {
      misspelled += 1
    }

    if not verdict.any(line => line.starts_with("1. ")) { continue }
    for v in plan.vehicles.filter(v => plan.statements.has(["urgent", v.name])) {
      is_first = plan.queue(v.lane).first_where(other => other.port == v.port) == v
      if is_first { free += 1 } else { blocked += 1 }
    }
  }

  expect misspelled >= 20 and free >= 20 and blocked >= 20
}
