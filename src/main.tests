// These tests run the real main on a simulated machine.
import server/scenarios { CommandResult, run_command }

const wall: [u8] = embed "../examples/wall.txt"

fn with_tool(scene: fn()) {
  text = wall.utf8() else panic("the example is text")
  scenarios.run(main, autostart: false, files: [("wall.txt", text)], scene)
}

// A's link never loses a frame, and nobody hears B or C, so the report can be worked out by hand.
const small = """
  run 4s
  interval 1s
  capacity 2
  gateway G 0,0 tier 1
  reefers 1,0 A
  reefers 9,0 B
  reefers 0,9 C
  at 1s outage G for 1s
  at 3s depart B in 0s
  """

const small_report = """
  Readings
    taken                 11
    delivered              3
    still queued           3
    left undelivered       2
    no room in own radio   3

  Delays
    median               1s
    95th percentile      1s
    longest              1s
    oldest still queued  4s

  Traffic
    transfers sent              4
    refused by full radios      0
    acknowledgments lost        0
    copies dropped at gateways  0

  Timeline
    from  delivered  median delay  queued at end
      0s          1            0s              2
      1s          0             -              5
      2s          1            1s              5
      3s          1            1s              3

  Most congested radios
    radio  peak queue  full for  refused  no room for own
    C               2        3s        0                2
    B               2        2s        0                1
    A               2        0s        0                0

  Departures
    container  left at  held  handed off  undelivered
    B               3s     2           0            2

  Readings that left undelivered
    aboard  reading of  taken at
    B       B                 0s
    B       B                 1s

  """

test "the whole report of a small yard" with scenarios {
  with_tool(() => {
    expect run_command("", input: small) == CommandResult { stdout: small_report }
  })
}

test "--readings lists what the gateways got" with scenarios {
  with_tool(() => {
    rows = run_command("--readings", input: small).stdout.lines().map(line => copy line)
    expect rows[0] == "container,taken_s,celsius,gateway,delivered_s" and rows.size == 4
    for at, (taken, delivered) in [(0, 0), (1, 2), (2, 3)] {
      celsius = rows[at + 1].split(',').get(2) else panic("a row has five fields")
      expect rows[at + 1] == "A,{taken},{celsius},G,{delivered}"
      expect celsius.size == 5 and celsius.to_float() is some(value) and -19.0 <= value <= -17.0
    }
  })
}

test "--containers has a row for each reefer, even one that left or was never heard"
    with scenarios {
  input = """
    run 20s
    interval 1s
    capacity 4
    gateway G 0,0 tier 1
    reefers 1,0 B
    boxes 9,9 X
    reefers 9,9 A
    at 3s outage G for 6s
    at 5s reefers 30,0 D
    at 12s depart D in 2s
    at 15s outage B for 2s
    at 19s reefers 40,0 C
    at 19s depart C in 0s
    """
  heading = "container,taken,delivered,stalest_s\n"
  with_tool(() => {
    expect run_command("--seed 1 --containers", input)
      == CommandResult { stdout: "{heading}B,18,12,7\nA,20,0,20\nD,7,0,7\nC,0,0,0\n" }
    expect run_command("--containers", input: "") == CommandResult { stdout: heading }
  })
}

test "with patience, --containers shows that a whole row is heard" with scenarios {
  input = """
    run 1h
    interval 15m
    capacity 2
    patience 10s
    gateway G 0,0 tier 1
    reefers 1,0 R1
    reefers 2,0 R2
    reefers 3,0 R3
    reefers 4,0 R4
    reefers 5,0 R5
    reefers 6,0 R6
    """
  stdout = """
    container,taken,delivered,stalest_s
    R1,4,4,900
    R2,4,4,901
    R3,4,4,903
    R4,4,4,903
    R5,4,4,904
    R6,4,4,925

    """
  with_tool(() => {
    expect run_command("--seed 1 --containers", input) == CommandResult { stdout }
  })
}

test "--containers with --readings is a bad option, whatever the scenario" with scenarios {
  with_tool(() => {
    expect run_command("--containers --readings", input: each(small, "fly A")) == CommandResult {
      exit_code: 2,
      stderr: "reefers: give --readings or --containers, not both (see --help)\n",
    }
  })
}

test "an empty yard has nothing to report" with scenarios {
  with_tool(() => {
    stdout = run_command("", input: "").stdout
    expect stdout.contains("median               -\n")
    expect stdout.ends_with("Departures\n  none\n\nReadings that left undelivered\n  none\n")
  })
}

test "a seed repeats a run, and another seed changes it" with scenarios {
  with_tool(() => {
    yard = "run 5m\ngateway G 0,0 tier 1\nreefers 3,0 A B\nreefers 4,1 C"
    first = run_command("--seed 7", input: yard)
    expect run_command("--seed 7", input: yard) == first
    expect run_command("--seed 8", input: yard).stdout != first.stdout
  })
}

test "in the example, readings stop at the wall and then go around it" with scenarios {
  with_tool(() => {
    lines = run_command("wall.txt").stdout.lines().map(line => copy line)
    top = lines.find("Timeline") else panic("the report has a timeline")
    delivered = lines[top + 2..top + 14].filter_map(line => (try line.words().get(1)).to_int())
    expect delivered.map(count => count / 100) == [1, 1, 1, 0, 0, 3, 1, 1, 1, 2, 1, 1]
    expect delivered[3..5] == [0, 0]
  })
}

test "bad input is named, with its exit code" with scenarios {
  with_tool(() => {
    expect run_command("", input: "\nmove A to 1,1")
      == CommandResult { exit_code: 1, stderr: "reefers: line 2: nothing named A has arrived\n" }
    expect run_command("x")
      == CommandResult { exit_code: 2, stderr: "reefers: \"x\": no such file or folder\n" }
    expect run_command("--seed many").exit_code == 2
    scenarios.write_file("binary", [u8(0xff)])
    expect run_command("binary")
      == CommandResult { exit_code: 1, stderr: "reefers: the scenario isn't UTF-8\n" }
  })
}

test "`at` as a name is a mistake, and there's no report" with scenarios {
  (line, input) = each(
    (2, "gateway G 0,0 tier 1\nreefers 1,0 A at 5m\n"),
    (3, "run 10m\nreefers 1,0 A\nat 1m gateway at 0,0 tier 1\n"),
    (1, "boxes 1,0 at\n"),
  )
  with_tool(() => {
    message = "`at` can't be a name: `at TIME` goes at the start of a line"
    expect run_command("", input)
      == CommandResult { exit_code: 1, stderr: "reefers: line {line}: {message}\n" }
  })
}

test "a patience of 0 is a mistake, and there's no report" with scenarios {
  with_tool(() => {
    expect run_command("", input: "run 10m\npatience 0s\ngateway G 0,0 tier 1\nreefers 1,0 R1\n")
      == CommandResult { exit_code: 1, stderr: "reefers: line 2: this can't be 0\n" }
  })
}

test "restarting a box or a gateway is a mistake, and there's no report" with scenarios {
  (input, message) = each(
    ("reefers 1,0 A\nboxes 2,0 Steel7\nat 5m restart Steel7\n", "line 3: Steel7 has no radio"),
    (
      "gateway Mast2 0,0 tier 1\nreefers 1,0 A\nrestart A\nat 5m restart Mast2\n",
      "line 4: Mast2 isn't a container",
    ),
  )
  with_tool(() => {
    expect run_command("", input) == CommandResult { exit_code: 1, stderr: "reefers: {message}\n" }
  })
}

test "--readings shows that a restarted radio kept its readings, in order" with scenarios {
  input = """
    run 1m
    interval 10s
    gateway G 0,0 tier 1
    reefers 1,0 A
    at 12s outage G for 33s
    at 40s restart A
    """
  stdout = """
    container,taken_s,celsius,gateway,delivered_s
    A,4,-18.1,G,4
    A,14,-17.5,G,45
    A,24,-17.1,G,46
    A,34,-19.0,G,47
    A,44,-18.0,G,48
    A,54,-17.9,G,54

    """
  with_tool(() => {
    expect run_command("--seed 1 --readings", input) == CommandResult { stdout }
  })
}

test "a `#` inside a word is a mistake, and there's no report" with scenarios {
  (line, word, input) =
    each((2, "C#1", "gateway G 0,0 tier 1\nreefers 2,0 C#1 C#2\n"), (1, "2h#", "run 2h# note\n"))
  with_tool(() => {
    message = "a `#` can't be inside a word, as in {word}"
    expect run_command("", input)
      == CommandResult { exit_code: 1, stderr: "reefers: line {line}: {message}\n" }
  })
}

test "a comment begins a line or follows white space, and may hold a `#`" with scenarios {
  input = """
    #Bay#7
    run 10s # not#2
    interval 1s\t#tab
      # indented
    gateway G 0,0 tier 1
    reefers 1,0 A #B

    """
  with_tool(() => {
    expect run_command("--containers", input)
      == CommandResult { stdout: "container,taken,delivered,stalest_s\nA,10,10,1\n" }
  })
}

test "a CR alone ends a line and its comment" with scenarios {
  input = "# A small yard\rrun 10s\rinterval 1s # each second\rgateway G 0,0 tier 1\r"
    + "reefers 1,0 A\rreefers 9,0 B\r"
  with_tool(() => {
    expect run_command("--containers", input)
      == CommandResult { stdout: "container,taken,delivered,stalest_s\nA,10,10,1\nB,10,0,10\n" }
  })
}

test "a message's line number counts every kind of line ending" with scenarios {
  with_tool(() => {
    expect run_command("", input: "run 10m\r\n# the yard\rreefers 1,0 A\n\rat 1m move Z to 2,0\r\n")
      == CommandResult { exit_code: 1, stderr: "reefers: line 5: nothing named Z has arrived\n" }
  })
}
