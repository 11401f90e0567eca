// These tests run the real main on a simulated machine.
import server/scenarios { CommandResult, run_command }

const wall: [u8] = embed "../examples/wall.txt"

fn with_tool(scene: fn()) {
  text = wall.utf8() else panic("the example is text")
  scenarios.run(main, autostart: false, files: [("wall.txt", text)], scene)
}

// A's link never loses a frame, and nobody hears B or C, so the report can be worked out by hand.
const small = """
  run 4s
  interval 1s
  capacity 2
  gateway G 0,0 tier 1
  reefers 1,0 A
  reefers 9,0 B
  reefers 0,9 C
  at 1s outage G for 1s
  at 3s depart B in 0s
  """

const small_report = """
  Readings
    taken                 11
    delivered              3
    still queued           3
    left undelivered       2
    no room in own radio   3

  Delays
    median               1s
    95th percentile      1s
    longest              1s
    oldest still queued  4s

  Traffic
    transfers sent              4
    refused by full radios      0
    acknowledgments lost        0
    copies dropped at gateways  0

  Timeline
    from  delivered  median delay  queued at end
      0s          1            0s              2
      1s          0             -              5
      2s          1            1s              5
      3s          1            1s              3

  Most congested radios
    radio  peak queue  full for  refused  no room for own
    C               2        3s        0                2
    B               2        2s        0                1
    A               2        0s        0                0

  Departures
    container  left at  held  handed off  undelivered
    B               3s     2           0            2

  Readings that left undelivered
    aboard  reading of  taken at
    B       B                 0s
    B       B                 1s

  """

test "the whole report of a small yard" with scenarios {
  with_tool(() => {
    expect run_command("", input: small) == CommandResult { stdout: small_report }
  })
}

test "--readings lists what the gateways got" with scenarios {
  with_tool(() => {
    rows = run_command("--readings", input: small).stdout.lines().map(line => copy line)
    expect rows[0] == "container,taken_s,celsius,gateway,delivered_s" and rows.size == 4
    for at, (taken, delivered) in [(0, 0), (1, 2), (2, 3)] {
      celsius = rows[at + 1].split(',').get(2) else panic("a row has five fields")
      expect rows[at + 1] == "A,{taken},{celsius},G,{delivered}"
      expect celsius.size == 5 and celsius.to_float() is some(value) and -19.0 <= value <= -17.0
    }
  })
}

test "--containers with --readings is a bad option, whatever the scenario" with scenarios {
  with_tool(() => {
    expect run_command("--containers --readings", input: each(small, "fly A")) == CommandResult {
      exit_code: 2,
      stderr: "reefers: give --readings or --containers, not both (see --help)\n",
    }
  })
}

test "an empty yard has nothing to report" with scenarios {
  with_tool(() => {
    stdout = run_command("", input: "").stdout
    expect stdout.contains("median               -\n")
    expect stdout.ends_with("Departures\n  none\n\nReadings that left undelivered\n  none\n")
    expect run_command("--containers", input: "")
      == CommandResult { stdout: "container,taken,delivered,stalest_s\n" }
  })
}

test "a seed repeats a run, and another seed changes it" with scenarios {
  with_tool(() => {
    yard = "run 5m\ngateway G 0,0 tier 1\nreefers 3,0 A B\nreefers 4,1 C"
    first = run_command("--seed 7", input: yard)
    expect run_command("--seed 7", input: yard) == first
    expect run_command("--seed 8", input: yard).stdout != first.stdout
  })
}

test "in the example, readings stop at the wall and then go around it" with scenarios {
  with_tool(() => {
    lines = run_command("wall.txt").stdout.lines().map(line => copy line)
    top = lines.find("Timeline") else panic("the report has a timeline")
    delivered = lines[top + 2..top + 14].filter_map(line => (try line.words().get(1)).to_int())
    expect delivered.map(count => count / 100) == [1, 1, 1, 0, 0, 3, 1, 1, 1, 2, 1, 1]
    expect delivered[3..5] == [0, 0]
  })
}

test "bad input is named, with its exit code" with scenarios {
  with_tool(() => {
    expect run_command("", input: "\nmove A to 1,1")
      == CommandResult { exit_code: 1, stderr: "reefers: line 2: nothing named A has arrived\n" }
    expect run_command("x")
      == CommandResult { exit_code: 2, stderr: "reefers: \"x\": no such file or folder\n" }
    expect run_command("--seed many").exit_code == 2
    scenarios.write_file("binary", [u8(0xff)])
    expect run_command("binary")
      == CommandResult { exit_code: 1, stderr: "reefers: the scenario isn't UTF-8\n" }
  })
}

test "a scenario that isn't UTF-8 is refused, even if that's only in a comment" with scenarios {
  latin1_degree = [u8(0xb0)]
  with_tool(() => {
    expect run_command("", input: concat(["run 1s # -18 ", latin1_degree, "C\n"]))
      == CommandResult { exit_code: 1, stderr: "reefers: the scenario isn't UTF-8\n" }
  })
}
