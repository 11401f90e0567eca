// Reads a scenario: the settings, the yard at the start, and what happens to it. README.md has the
// format. Each line is checked against those above it, so a scenario that parses can be run.
import ./frames { NodeId, Seconds }
import ./yard { Spot }
import ./tuning { Positive, Tuning }

pub type Kind = reefer | box | gateway

pub data Member { name: Text, kind: Kind }

pub type Percent = u32 where it <= 100

// Loses a share of the frames throughout the yard, on top of what each link loses.
pub data Interference { percent: Percent, is_only_acks: Bool, until: Seconds }

pub type Action =
  | raise_mast(NodeId, Spot, tier: u32)
  | arrive(NodeId, Spot)
  | move(NodeId, Spot)
  | give_notice(NodeId)  // A `depart` line does this at once, and the container is then departing.
  | leave(NodeId)        // This follows when the notice runs out.
  | outage(NodeId, until: Seconds)
  | restart(NodeId)
  | interfere(Interference)

pub data Event { at: Seconds, action: Action }

pub type Scenario {
  pub readonly length: Positive = 3600,  // in seconds
  pub readonly interval: Positive = 60,  // the seconds between a container's readings
  pub readonly tuning: Tuning = Tuning { capacity: 16, hop_penalty: 1 },
  pub readonly members: List<Member> = [],  // A NodeId is a position in this list.
  pub readonly events: List<Event> = [],    // in the order in which they happen
}

pub data Mistake { line_number: Int, message: Text }

data BadLine { message: Text }

pub fn parse(text: Str) -> Scenario uses nothing {
  var parser = Parser {}
  with_only_lf = text.replace("\r\n", "\n").replace("\r", "\n")
  for index, line in with_only_lf.lines() {
    parser.read_line(before_comment(line.words().list())) catch e {
      fail Mistake { line_number: index + 1, message: e.message }
    }
  }

  parser.scenario.events.sort_by(event => event.at)
  parser.scenario
}

// A comment begins with a word that begins with `#`, so it can't cut one short.
fn before_comment(words: [Str]) -> [Str] {
  claim fails == any at, word in words {
    word.has('#') and words[..at + 1].all(each => not each.starts_with("#"))
  }

  claim if succeeds {
    result.is_prefix_of(words)
      and result.all(word => not word.has('#'))
      and (result.size == words.size or words[result.size].starts_with("#"))
  }

  at = words.find_where(word => word.has('#')) else return words
  if not words[at].starts_with("#") {
    fail BadLine { message: "a `#` can't be inside a word, as in {words[at]}" }
  }

  words[..at]
}

type Parser {
  scenario: Scenario = Scenario {},
  now: Seconds = 0,
  ids: Map<Text, NodeId> = Map(),
  leaves_at: Map<NodeId, Seconds> = Map(),
  mast_spots: Set<Spot> = Set(),
  stack_spots: Set<Spot> = Set(),
}

fn Parser.read_line(edit self, words: [Str]) {
  match words {
    [] => {}
    ["at", time, ..] => {
      @advance_to(parse_time(time))
      @read_event(words[2..])
    }
    _ if @now > 0 => fail BadLine {
      message: "a line without `at` has to come before those with it",
    }
    ["run", time] => @scenario.length = above_zero(parse_time(time))
    ["interval", time] => @scenario.interval = above_zero(parse_time(time))
    ["capacity", count] => @scenario.tuning.capacity = above_zero(parse_number(count))
    ["penalty", count] => @scenario.tuning.hop_penalty = parse_number(count)
    ["patience", time] => @scenario.tuning.patience = above_zero(parse_time(time))
    else => @read_event(words)
  }
}

fn Parser.advance_to(edit self, time: Seconds) {
  if time < @now {
    fail BadLine { message: "this is earlier than the line before it" }
  }

  if time >= @scenario.length { fail BadLine { message: "the run has ended by then" } }
  @now = time
}

fn Parser.read_event(edit self, words: [Str]) {
  match words {
    ["gateway", name, place, "tier", tier] => {
      spot = parse_spot(place)
      if @stack_spots.has(spot) or not @mast_spots.add(spot) {
        fail BadLine { message: "a gateway needs a spot of its own, and {place} has been used" }
      }

      @schedule(:raise_mast(@enroll(name, :gateway), spot, above_zero(parse_number(tier))))
    }
    ["reefers", place, _, ..] => @read_arrivals(:reefer, place, words[2..])
    ["boxes", place, _, ..] => @read_arrivals(:box, place, words[2..])
    ["move", name, "to", place] => @schedule(:move(@container(name), @stack_spot(place)))
    ["depart", name, "in", notice] => {
      id = @container(name)
      if @leaves_at.has(id) { fail BadLine { message: "{name} is already departing" } }
      at = @now + parse_time(notice)
      @leaves_at[id] = at
      @schedule(:give_notice(id))
      @scenario.events.push(Event { at, action: :leave(id) })
    }
    ["outage", name, "for", span] => {
      id = @present(name)
      if @scenario.members[id].kind is :box { fail BadLine { message: "{name} has no radio" } }
      @schedule(:outage(id, @now + parse_time(span)))
    }
    ["restart", name] => {
      id = @container(name)
      if @scenario.members[id].kind is :box { fail BadLine { message: "{name} has no radio" } }
      @schedule(:restart(id))
    }
    ["noise" | "lose-acks", share, "for", span] => @schedule(:interfere(Interference {
      percent: parse_percent(share),
      is_only_acks: words[0] == "lose-acks",
      until: @now + parse_time(span),
    }))
    else => fail BadLine { message: expected_form(words.first()) }
  }
}

const forms: List<Text> = [
  "run TIME",
  "interval TIME",
  "capacity COUNT",
  "penalty COUNT",
  "patience TIME",
  "at TIME EVENT",
  "gateway NAME X,Y tier COUNT",
  "reefers X,Y NAME...",
  "boxes X,Y NAME...",
  "move NAME to X,Y",
  "depart NAME in TIME",
  "outage NAME for TIME",
  "restart NAME",
  "noise N% for TIME",
  "lose-acks N% for TIME",
]

fn expected_form(keyword: Str?) -> Text {
  word = keyword else return "expected an event after the time"
  form = forms.first_where(each => each.starts_with("{word} ")) else return "unknown word: {word}"
  "expected a line like `{form}`"
}

fn Parser.schedule(edit self, action: Action) { @scenario.events.push(Event { at: @now, action }) }

fn Parser.read_arrivals(edit self, kind: Kind, place: Str, names: [Str]) {
  spot = @stack_spot(place)
  for name in names { @schedule(:arrive(@enroll(name, kind), spot)) }
}

fn Parser.enroll(edit self, name: Str, kind: Kind) -> NodeId {
  if not name.bytes.all(byte => byte.is_letter() or byte.is_digit() or byte is '-' | '_') {
    fail BadLine { message: "a name has only ASCII letters, digits, - and _, unlike {name}" }
  }

  if name == "at" {
    fail BadLine { message: "`at` can't be a name: `at TIME` goes at the start of a line" }
  }

  if @ids.has(name) { fail BadLine { message: "the name {name} has been used" } }
  id = @scenario.members.size
  @ids[name] = id
  @scenario.members.push(Member { name, kind })
  id
}

// Finds a container or a gateway that's in the yard at this line's time.
fn Parser.present(self, name: Str) -> NodeId {
  id = @ids.get(name) else fail BadLine { message: "nothing named {name} has arrived" }
  if @leaves_at.get(id) is some(at) and at <= @now { fail BadLine { message: "{name} has left" } }
  id
}

fn Parser.container(self, name: Str) -> NodeId {
  id = @present(name)
  if @scenario.members[id].kind is :gateway { fail BadLine { message: "{name} isn't a container" } }
  id
}

fn Parser.stack_spot(edit self, place: Str) -> Spot {
  spot = parse_spot(place)
  if @mast_spots.has(spot) { fail BadLine { message: "a gateway stands at {place}" } }
  @stack_spots.add(spot)
  spot
}

fn to_u32(digits: Str) -> u32? { u32.of(try digits.parse_digits(10)) }

fn parse_number(word: Str) -> u32 {
  to_u32(word) else fail BadLine { message: "expected a whole number below 2^32, not {word}" }
}

fn above_zero(number: u32) -> Positive {
  Positive.of(number) else fail BadLine { message: "this can't be 0" }
}

fn to_percent(word: Str) -> Percent? { Percent.of(try to_u32(try word.strip_suffix("%"))) }

fn parse_percent(word: Str) -> Percent {
  to_percent(word) else fail BadLine { message: "expected a share from 0% to 100%, not {word}" }
}

fn parse_spot(word: Str) -> Spot {
  (x, some(y)) = word.cut(',') else fail BadLine { message: "expected a spot like 3,1, not {word}" }
  Spot { x: parse_number(x), y: parse_number(y) }
}

fn parse_time(word: Str) -> u32 {
  for (suffix, unit) in [("s", 1), ("m", 60), ("h", 3600)] {
    digits = word.strip_suffix(suffix) else continue
    count = to_u32(digits) else break
    return u32.of(Int(count) * unit) else break
  }

  fail BadLine { message: "expected a time like 90s, 5m or 2h, below 2^32 seconds, not {word}" }
}
