import random

const sample = """
  run 2h        # A comment.
  interval 90s
  capacity 5
  penalty 0

  gateway G 0,0 tier 3
  reefers 1,0 A B
  at 1m depart A in 2m
  at 2m move A to 2,7
  at 3m boxes 1,0 W-1
  """

test "a scenario has its settings, its members, and its events in time order" {
  scenario = parse(sample)
  expect (scenario.length, scenario.interval) == (7200, 90)
  expect scenario.tuning == Tuning { capacity: 5, hop_penalty: 0 }
  expect scenario.members.map(member => "{member.name} {member.kind}")
    == ["G gateway", "A reefer", "B reefer", "W-1 box"]
  expect scenario.events == [
    Event { at: 0, action: :raise_mast(0, Spot { x: 0, y: 0 }, 3) },
    Event { at: 0, action: :arrive(1, Spot { x: 1, y: 0 }) },
    Event { at: 0, action: :arrive(2, Spot { x: 1, y: 0 }) },
    Event { at: 60, action: :give_notice(1) },
    Event { at: 120, action: :move(1, Spot { x: 2, y: 7 }) },
    Event { at: 180, action: :leave(1) },
    Event { at: 180, action: :arrive(3, Spot { x: 1, y: 0 }) },
  ]
}

test "an empty scenario has the default settings" {
  scenario = parse("")
  expect (scenario.length, scenario.interval) == (3600, 60)
  expect scenario.tuning == Tuning { capacity: 16, hop_penalty: 1 }
}

test "patience is a time, and there's none unless it's given" {
  expect parse("patience 9s\npatience 2m").tuning.patience == 120
  expect parse("").tuning.patience is none
}

// Puts these lines after two good ones, and returns the complaint.
fn mistake_in(lines: Str) -> Text {
  _ = parse("gateway G 0,0 tier 1\nreefers 1,0 A\n{lines}") catch e {
    return "{e.line_number}: {e.message}"
  }

  "none"
}

test mistake_in {
  "fly A"                                    => "3: unknown word: fly"
  "move A 2,0"                               => "3: expected a line like `move NAME to X,Y`"
  "reefers 2,0"                              => "3: expected a line like `reefers X,Y NAME...`"
  "at 5s"                                    => "3: expected an event after the time"
  "at 5s run 1h"                             => "3: expected a line like `run TIME`"
  "capacity 0"                               => "3: this can't be 0"
  "interval 0s"                              => "3: this can't be 0"
  "patience 0s"                              => "3: this can't be 0"
  "at 5s patience 9s"                        => "3: expected a line like `patience TIME`"
  "penalty -1"                               => "3: expected a whole number below 2^32, not -1"
  "move A to 2"                              => "3: expected a spot like 3,1, not 2"
  "move A to 0,0"                            => "3: a gateway stands at 0,0"
  "move G to 2,0"                            => "3: G isn't a container"
  "move B to 2,0"                            => "3: nothing named B has arrived"
  "boxes 2,0 a_B-9"                          => "none"
  "boxes 2,0 A"                              => "3: the name A has been used"
  "boxes 2,0 W\noutage W for 1m"             => "4: W has no radio"
  "noise 101% for 1m"                        => "3: expected a share from 0% to 100%, not 101%"
  "lose-acks 5 for 1m"                       => "3: expected a share from 0% to 100%, not 5"
  "at 59m move A to 2,0"                     => "none"
  "at 1h move A to 2,0"                      => "3: the run has ended by then"
  "at 9s move A to 2,0\nat 8s move A to 3,0" => "4: this is earlier than the line before it"
  "depart A in 5s\nat 4s depart A in 5s"     => "4: A is already departing"
  "depart A in 5s\nat 5s move A to 2,0"      => "4: A has left"
}

test "only a reefer that's in the yard can be restarted" {
  (lines, mistake) = each(
    ("restart A", "none"),
    ("restart", "3: expected a line like `restart NAME`"),
    ("restart A A", "3: expected a line like `restart NAME`"),
    ("restart G", "3: G isn't a container"),
    ("boxes 2,0 W\nrestart W", "4: W has no radio"),
    ("restart B\nreefers 2,0 B", "3: nothing named B has arrived"),
    ("depart A in 5s\nat 4s restart A", "none"),
    ("depart A in 5s\nat 5s restart A", "4: A has left"),
    ("depart A in 0s\nrestart A", "4: A has left"),
    ("restart A\ndepart A in 0s", "none"),
  )
  expect mistake_in(lines) == mistake
}

test "`restart` is still a legal name" {
  expect parse("reefers 1,0 A restart\nat 9s restart restart").events.last()
    == Event { at: 9, action: :restart(1) }
}

test "a bad time, name, mast or order of lines is refused" {
  time = each("5", "m", "1.5h", "4294967296s", "1193047h")
  expect mistake_in("run {time}")
    == "3: expected a time like 90s, 5m or 2h, below 2^32 seconds, not {time}"
  expect mistake_in("boxes 2,0 a,b")
    == "3: a name has only ASCII letters, digits, - and _, unlike a,b"
  place = each("0,0", "1,0")
  expect mistake_in("gateway H {place} tier 2")
    == "3: a gateway needs a spot of its own, and {place} has been used"
  expect mistake_in("at 1s move A to 2,0\nrun 1s")
    == "4: a line without `at` has to come before those with it"
}

test "in every kind of event, `at TIME` is accepted at the start and refused anywhere else" {
  event = each(
    "gateway H 9,9 tier 1",
    "reefers 2,0 B C",
    "boxes 2,0 W X",
    "move A to 2,0",
    "depart A in 9s",
    "outage A for 9s",
    "restart A",
    "noise 5% for 9s",
    "lose-acks 5% for 9s",
  )
  expect mistake_in("at 5m {event}") == "none"

  words = event.words().list()
  place = each(1..=words.size)
  misplaced = "{words[..place].join(" ")} at 5m {words[place..].join(" ")}"
  expect mistake_in("{each("", "at 1m ")}{misplaced}").starts_with("3: ")
}

type Meaning = read(Scenario) | refused(Mistake)

fn meaning_of(text: Str) -> Meaning {
  :read(parse(text) catch e { return :refused(e) })
}

const every_kind_of_line: List<Text> = [
  "run 2h",
  "interval\t90s",
  "  capacity 15 ",
  "penalty\u{c}0",
  "patience 10s",
  "",
  "gateway G1 0,0 tier 3",
  "reefers 1,0 A1 B22",
  "boxes 2,0 W-1 W-2",
  "at 1m depart A1 in 2m",
  "at 2m move A1 to 2,7",
  "at 3m outage G1 for 5s",
  "at 3m restart B22",
  "at 4m noise 10% for 5s",
  "at 4m lose-acks 10% for 5s",
]

// Returns the scenario above, with another line in place of one of them.
fn with_line(index: Int, line: Str) -> Text {
  var lines = copy every_kind_of_line
  lines[index] = line
  lines.join("\n")
}

test "wherever a `#` is put, it begins a comment between words, or its whole word is refused" {
  index = each(0..every_kind_of_line.size)
  line = every_kind_of_line[index]
  at = each(0..=line.size)
  (before, after) = (line[..at], line[at..])
  meaning = meaning_of(with_line(index, "{before}#{after}"))
  if at == 0 or line[at - 1].is_space() {
    expect meaning == meaning_of(with_line(index, before))
  } else {
    word = "{before}#{after}".words().first_where(each => each.has('#')) else panic("it's there")
    message = "a `#` can't be inside a word, as in {word}"
    expect meaning == :refused(Mistake { line_number: index + 1, message })
  }
}

test "a comment may hold anything" (text: Text) {
  comment = "#{text.replace("\r", "").replace("\n", "")} C#1 ##"
  commented = every_kind_of_line.map(line => "{comment}\n{line} {comment}").join("\n")
  expect meaning_of(commented) == :read(parse(every_kind_of_line.join("\n")))
}

// `is_wrong` puts a mistake on the last line, whose number then has to be right.
test "a scenario means the same whichever line endings it has" (seed: Int, is_wrong: Bool) {
  var rng = random.new(seed), lines = List<Text>()
  for line in every_kind_of_line {
    while rng.chance(0.4) {
      lines.push(if rng.chance(0.5) { "" } else { "# note" })
    }

    lines.push(if rng.chance(0.3) { "{line} # note" } else { line })
  }

  if is_wrong { lines.push("at 5m fly A1") }
  var text = if rng.chance(0.2) { "\u{feff}" } else { "" }
  for index, line in lines {
    text += line
    if index == lines.size - 1 and rng.chance(0.5) { break }

    // An LF straight after a CR would be part of the same ending.
    text += ["\r", "\r\n", "\n"][rng.below(if text.ends_with("\r") { 2 } else { 3 })]
  }

  expect meaning_of(text)
    == if is_wrong {
      Meaning.refused(Mistake { line_number: lines.size, message: "unknown word: fly" })
    } else {
      :read(parse(every_kind_of_line.join("\n")))
    }
}
