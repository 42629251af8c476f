// Compares the whole program, from text to text, with a slow model that's written from the spec's
// words. The model draws the deck as a grid of one-metre cells, and shares no code with the
// program.
import random
import ./review

const ports: List<Text> = ["Tiree", "Coll", "Oban"]  // Calling order isn't alphabetical order.
const lanes: List<Text> = ["port", "middle", "starboard"]
const groups: List<Text> = ["cars", "fuel", "hay", "gas"]
const deck_length = 16

data Parked { lane: Int, at: Int, length: Int, port: Int, group: Int }
data Plan { vehicles: List<Parked>, rules: List<(Int, Int)> }

fn random_plan(edit rng: random.Rng) -> Plan {
  var plan = Plan { vehicles: [], rules: [] }
  for _ in 0..rng.below(3) { plan.rules.push((rng.below(4), rng.below(4))) }

  // Most lanes are loaded sensibly, or hardly any plan would pass.
  for lane in 0..3 {
    var at = 0, port = 0
    for _ in 0..rng.below(4) {
      at += if at > 0 and rng.below(20) == 0 { -1 } else { rng.below(3) }
      port = if rng.below(6) == 0 { rng.below(3) } else { min(port + rng.below(2), 2) }
      length = 1 + rng.below(3)
      plan.vehicles.push(Parked { lane, at, length, port, group: rng.below(4) })
      at += length
    }
  }

  rng.shuffle(edit plan.vehicles)
  plan
}

// Vehicle n is named Vn, and is on line n.
fn manifest_text(plan: Plan) -> Text {
  var text = ""
  for index, v in plan.vehicles {
    text += "vehicle V{index + 1} lane {lanes[v.lane]} at {v.at} length {v.length}"
    text += " to {ports[v.port]} cargo {groups[v.group]}\n"
  }

  for (a, b) in plan.rules { text += "segregate {groups[a]} {groups[b]}\n" }
  for port in ports { text += "port {port}\n" }
  for lane in lanes { text += "lane {lane}\n" }
  for group in groups { text += "group {group}\n" }
  text
}

// Returns the lines of the vehicles that cover a cell.
fn Plan.occupants(self, lane: Int, cell: Int) -> List<Int> {
  var lines = List<Int>()
  for index, v in @vehicles {
    if v.lane == lane and v.at <= cell < v.at + v.length { lines.push(index + 1) }
  }

  lines
}

// Returns the lines of the vehicles in a lane, as they're met on a walk from its exit.
fn Plan.queue(self, lane: Int) -> List<Int> {
  var lines = List<Int>()
  for cell in 0..deck_length { lines.append(@occupants(lane, cell)) }
  lines.dedup()
  lines
}

fn Plan.has_collision(self) -> Bool {
  for lane in 0..3 {
    for cell in 0..deck_length {
      if @occupants(lane, cell).size > 1 { return true }
    }
  }

  false
}

fn Plan.forbids(self, line: Int, other_line: Int) -> Bool {
  pair = (@vehicles[line - 1].group, @vehicles[other_line - 1].group)
  @rules.has(pair) or @rules.has((pair.1, pair.0))
}

// Sails the route, and returns a line for each port and each vehicle that can drive off there.
// A vehicle that misses its port is added to `errors`, and is towed away when its lane clears.
fn Plan.sail(self, edit errors: Set<Text>) -> List<Text> {
  var queues = List.filled_by(3, lane => @queue(lane)), log = List<Text>()
  for port, name in ports {
    log.push("{name}:")
    for edit queue in queues {
      while queue.first() is some(line) and @vehicles[line - 1].port <= port {
        if @vehicles[line - 1].port < port { errors.add("{line} trapped") }
        log.push("V{line}")
        queue.remove(0)
      }
    }
  }

  log
}

fn Plan.check_neighbors(self, edit errors: Set<Text>) {
  for lane in 0..3 {
    queue = @queue(lane)
    for at in 1..queue.size {
      if @forbids(queue[at], queue[at - 1]) { errors.add("{queue[at]} nose V{queue[at - 1]}") }
    }

    for cell in 0..deck_length {
      if @occupants(lane, cell) is [left] and @occupants(lane + 1, cell) is [right] {
        if @forbids(left, right) { errors.add("{right} alongside V{left}") }
      }
    }
  }
}

fn expected_verdict(plan: Plan) -> List<Text> {
  if plan.has_collision() { return ["overlaps"] }
  var errors = Set<Text>()
  log = plan.sail(edit errors)
  plan.check_neighbors(edit errors)
  if errors.is_empty() { log } else { errors.keys().sorted() }
}

// Cuts the program's answer down to the model's words.
fn actual_verdict(plan: Plan) -> List<Text> {
  printed = review.review(manifest_text(plan)) catch e {
    if e.problems.all(problem => problem.message.contains("overlaps")) { return ["overlaps"] }
    return e.problems.map(problem => "{problem.line else 0} {gist(problem.message)}").sorted()
  }

  var log = List<Text>()
  for line in printed.lines() {
    if line.words().list() is [first, second, ..] {
      log.push(if first.ends_with(":") { first } else { second })
    }
  }

  log
}

fn gist(message: Str) -> Text {
  match message.words().list() {
    [_, _, _, "is", "trapped", ..] => "trapped"
    [_, _, "is", "nose", "to", "tail", "with", other, ..] => "nose {other}"
    [_, _, "is", "alongside", other, ..] => "alongside {other}"
    else => message
  }
}

test "the program agrees with the model" (seed: u64) {
  var rng = random.new(seed)
  for _ in 0..20 {
    plan = random_plan(edit rng)
    expect actual_verdict(plan) == expected_verdict(plan)
  }
}

test "the random plans reach every kind of verdict" {
  var rng = random.new(1), verdicts = List<Text>()
  for _ in 0..500 {
    verdicts.push(expected_verdict(random_plan(edit rng)).join(" "))
  }

  for kind in ["Tiree:", "overlaps", "trapped", "nose", "alongside"] {
    expect verdicts.count(verdict => verdict.contains(kind)) >= 20
  }
}
