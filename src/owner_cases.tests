// The owner's cases, each run through the real main. This is the only test file that has them, and
// those that give a whole report have it in owner_reports/. A test that takes a seed holds on any.
//
// They're written out here because examples.jsonl and ticket.jsonl are rewritten between tickets,
// so no test may read those.
import server/scenarios { CommandResult, run_command }
import ./main

const reports = embed "owner_reports/"

fn run(arguments: Str, input: Str, files: [(Str, [u8])] = []) -> CommandResult {
  var ended = CommandResult {}
  scenarios.run(main.main, autostart: false, files: files, () => {
    ended = run_command(arguments, input)
  })

  ended
}

// Returns how a run ends if it prints the report in owner_reports/NAME.txt.
fn report(name: Str) -> CommandResult {
  file = reports.first_where(each => each.0 == "{name}.txt") else panic("the report has a file")
  CommandResult { stdout: file.1.utf8() else panic("a report is text") }
}

// Copies

test "a reading that's handed back to a radio that still holds it is queued once" (seed: Int)
    with scenarios {
  input = """
    run 10s
    interval 1s
    reefers 0,0 A
    at 3s reefers 1,0 B
    at 3s lose-acks 100% for 1s
    at 4s depart B in 3s
    """
  expect run("--seed {seed}", input) == report("handed_back")
}

test "a reading that's sent again after an outage isn't queued twice" (seed: Int) with scenarios {
  input = """
    run 15s
    interval 1s
    reefers 0,0 A
    at 2s reefers 1,0 B
    at 2s lose-acks 100% for 1s
    at 3s outage A for 5s
    at 10s outage B for 3s
    """
  expect run("--seed {seed}", input) == report("resent_after_outage")
}

// Moves

test "a container that's moved and given notice hands everything to the gateway beside it" (
  seed: Int,
) with scenarios {
  input = """
    run 24s
    interval 1s
    gateway G 0,0 tier 1
    gateway H 20,0 tier 1
    reefers 1,0 A
    outage G for 6s
    at 16s move A to 21,0
    at 16s depart A in 6s
    """
  expect run("--seed {seed}", input) == report("move_with_notice")
}

test "a radio that's moved while it's switched off sends nothing to its old gateway" (seed: Int)
    with scenarios {
  input = """
    run 10s
    interval 1s
    gateway G 0,0 tier 1
    reefers 1,0 A
    at 4s outage A for 3s
    at 5s move A to 20,0
    """
  expect run("--seed {seed}", input) == report("move_while_off")
}

test "a radio isn't told when its neighbor is moved away" (seed: Int) with scenarios {
  input = """
    run 10s
    interval 1s
    penalty 99
    gateway G 0,0 tier 1
    reefers 1,0 B
    reefers 2,0 A
    at 4s move B to 9,9
    at 4s boxes 1,0 X
    at 4s depart A in 3s
    """
  expect run("--seed {seed}", input) == report("neighbor_moved")
}

test "a reefer comes down to a gateway's level as the boxes under it go" with scenarios {
  input = """
    run 10s
    interval 1s
    gateway G 0,0 tier 1
    boxes 1,0 X1 X2 X3 X4 X5
    reefers 1,0 A
    at 4s move X1 to 9,9
    at 4s move X2 to 9,9
    at 4s move X3 to 9,9
    at 4s depart X4 in 0s
    at 4s depart X5 in 0s
    """
  expect run("--seed 1", input) == report("boxes_taken_away")
}

// Blanks

test "one blank lets readings past a radio with room for one" with scenarios {
  input = """
    run 1m
    interval 20s
    capacity 1
    patience 3s
    gateway G 0,0 tier 1
    reefers 1,0 R1
    reefers 2,0 R2
    """
  expect run("--seed 1", input) == report("one_blank")
}

test "blanks don't push readings at full neighbors" with scenarios {
  input = """
    run 30s
    interval 1s
    patience 2s
    gateway G 0,0 tier 1
    reefers 1,0 R1
    reefers 2,0 R2
    reefers 3,0 R3
    """
  expect run("--seed 1", input) == report("full_neighbors")
}

test "a row with patience, a high penalty and two outages" with scenarios {
  input = """
    run 30s
    interval 7s
    capacity 1
    penalty 3
    patience 5s
    gateway G 0,0 tier 1
    reefers 1,0 R1
    reefers 2,0 R2
    reefers 3,0 R3
    reefers 4,0 R4
    at 16s outage R4 for 1s
    at 28s outage R2 for 10s
    """
  expect run("--seed 1", input) == report("patience_and_outages")
}

test "a row with patience, total noise, a departure and a move" with scenarios {
  input = """
    run 1m
    interval 7s
    capacity 3
    patience 1s
    gateway G 0,0 tier 1
    reefers 1,0 R1
    reefers 2,0 R2
    reefers 3,0 R3
    reefers 4,0 R4
    at 17s noise 100% for 10s
    at 32s depart R4 in 10s
    at 46s move R2 to 2,0
    """
  expect run("--seed 1", input) == report("patience_and_noise")
}

test "a row with patience and lost acknowledgments" with scenarios {
  input = """
    run 1m
    interval 7s
    capacity 2
    patience 2s
    gateway G 0,0 tier 1
    reefers 1,0 R1
    reefers 2,0 R2
    reefers 3,0 R3
    at 21s lose-acks 100% for 3s
    at 26s noise 100% for 1s
    at 42s lose-acks 100% for 10s
    at 59s move R2 to 2,0
    """
  expect run("--seed 1", input) == report("patience_and_lost_acks")
}

test "with patience, --containers shows that a whole row is heard" with scenarios {
  input = """
    run 1h
    interval 15m
    capacity 2
    patience 10s
    gateway G 0,0 tier 1
    reefers 1,0 R1
    reefers 2,0 R2
    reefers 3,0 R3
    reefers 4,0 R4
    reefers 5,0 R5
    reefers 6,0 R6
    """
  stdout = """
    container,taken,delivered,stalest_s
    R1,4,4,900
    R2,4,4,901
    R3,4,4,903
    R4,4,4,903
    R5,4,4,904
    R6,4,4,925

    """
  expect run("--seed 1 --containers", input) == CommandResult { stdout }
}

// Restarts

test "--readings shows that a restarted radio kept its readings, in order" with scenarios {
  input = """
    run 1m
    interval 10s
    gateway G 0,0 tier 1
    reefers 1,0 A
    at 12s outage G for 33s
    at 40s restart A
    """
  stdout = """
    container,taken_s,celsius,gateway,delivered_s
    A,4,-18.1,G,4
    A,14,-17.5,G,45
    A,24,-17.1,G,46
    A,34,-19.0,G,47
    A,44,-18.0,G,48
    A,54,-17.9,G,54

    """
  expect run("--seed 1 --readings", input) == CommandResult { stdout }
}

test "a restarted radio waits for its relay's next beacon" with scenarios {
  input = """
    run 84s
    interval 20s
    gateway G 0,0 tier 1
    reefers 1,0 A
    reefers 2,0 B
    at 62s restart B
    """
  expect run("--seed 1", input) == report("restart_awaits_beacon")
}

test "a row with patience, whose middle radio restarts" with scenarios {
  input = """
    run 48s
    interval 20s
    patience 3s
    gateway G 0,0 tier 1
    reefers 1,0 A
    reefers 2,0 B
    reefers 3,0 C
    at 14s restart B
    """
  expect run("--seed 1", input) == report("restart_with_patience")
}

test "a moved radio learns of its neighbor early, when that restarts" with scenarios {
  input = """
    run 48s
    interval 20s
    gateway G 0,0 tier 1
    reefers 1,0 A
    reefers 2,0 B
    at 21s move B to 2,0
    at 23s restart A
    """
  expect run("--seed 1", input) == report("restart_after_move")
}

test "a relay that has restarted passes on a retry as a second copy" with scenarios {
  input = """
    run 48s
    interval 20s
    patience 1s
    gateway G 0,0 tier 1
    reefers 1,0 A
    reefers 2,0 B
    at 6s lose-acks 100% for 1s
    at 7s outage B for 7s
    at 12s restart A
    """
  expect run("--seed 1", input) == report("restart_makes_copy")
}

test "a radio with patience is restarted while it's switched off" with scenarios {
  input = """
    run 84s
    interval 20s
    patience 5s
    gateway G 0,0 tier 1
    reefers 1,0 A
    reefers 2,0 B
    at 55s move B to 2,0
    at 67s outage B for 6s
    at 69s restart B
    """
  expect run("--seed 1", input) == report("restart_while_off")
}

// Departures

test "a container whose notice runs out as the run ends leaves with its readings" with scenarios {
  input = """
    reefers 0,0 A
    at 59m depart A in 60s
    """
  expect run("--seed 1", input) == report("leaves_at_end")
}

test "containers that leave as the run ends are still in the timeline, and a later one stays"
    with scenarios {
  input = """
    run 12s
    interval 1s
    penalty 99
    gateway G 0,0 tier 1
    reefers 1,0 A
    reefers 10,0 B
    reefers 11,0 C
    reefers 20,0 D
    outage G for 7s
    at 3s depart D in 10s
    at 4s depart B in 8s
    at 4s lose-acks 100% for 8s
    at 4s outage G for 7s
    at 4s depart A in 8s
    """
  expect run("--seed 1", input) == report("several_leave_at_end")
}

test "a reading whose copies leave on two containers is listed with the later one" with scenarios {
  input = """
    run 8s
    interval 1s
    penalty 99
    reefers 0,0 A
    at 3s reefers 1,0 B
    at 3s lose-acks 100% for 5s
    at 3s depart A in 2s
    at 6s depart B in 1s
    """
  expect run("--seed 1", input) == report("copies_leave")
}

// Faults

test "the readings that an outage prevents are reported as missed" with scenarios {
  input = """
    gateway G 0,0 tier 1
    reefers 1,0 A
    outage A for 59m
    """
  expect run("--seed 1", input) == report("missed_in_outage")
}

test "a reading is missed once in overlapping outages, and none comes due after notice"
    with scenarios {
  input = """
    run 24s
    interval 1s
    capacity 4
    gateway G 0,0 tier 1
    reefers 1,0 A
    reefers 10,0 B
    at 2s outage A for 5s
    at 4s outage A for 5s
    at 6s outage B for 10s
    at 9s depart B in 3s
    at 12s outage G for 2s
    at 22s outage A for 1h
    """
  expect run("--seed 1", input) == report("missed_once")
}

test "a later fault never ends an earlier one" with scenarios {
  input = """
    run 12s
    interval 1s
    gateway G 0,0 tier 1
    reefers 1,0 A
    at 1s outage A for 3s
    at 2s outage A for 0s
    at 6s noise 100% for 3s
    at 7s noise 0% for 5s
    """
  expect run("--seed 1", input) == report("overlapping_faults")
}

test "a yard with lossy links and every kind of event, which pins the random draws" with scenarios {
  input = """
    run 10m
    interval 10s
    capacity 6
    patience 3s
    gateway G 0,1 tier 2
    gateway H 9,1 tier 1
    reefers 3,0 A B
    reefers 3,1 C D
    reefers 4,2 E
    reefers 5,1 F J
    reefers 6,0 K
    at 1m noise 30% for 2m
    at 2m lose-acks 50% for 2m
    at 2m lose-acks 50% for 1m
    at 3m boxes 1,1 W1 W2 W3
    at 4m outage H for 90s
    at 5m depart B in 3s
    at 6m restart F
    at 7m move E to 7,2
    at 8m outage A for 30s
    """
  expect run("--seed 7", input) == report("lossy_links")
}

// The report and the options

test "--containers has a row for each reefer, even one that left or was never heard"
    with scenarios {
  input = """
    run 20s
    interval 1s
    capacity 4
    gateway G 0,0 tier 1
    reefers 1,0 B
    boxes 9,9 X
    reefers 9,9 A
    at 3s outage G for 6s
    at 5s reefers 30,0 D
    at 12s depart D in 2s
    at 15s outage B for 2s
    at 19s reefers 40,0 C
    at 19s depart C in 0s
    """
  stdout = """
    container,taken,delivered,stalest_s
    B,18,12,7
    A,20,0,20
    D,7,0,7
    C,0,0,0

    """
  expect run("--seed 1 --containers", input) == CommandResult { stdout }
}

test "the report names five radios, ranked by their time full and then by their peak"
    with scenarios {
  input = """
    run 6s
    interval 1s
    capacity 4
    reefers 0,0 F
    at 1s reefers 10,0 E
    at 1s reefers 20,0 D
    at 3s reefers 30,0 C
    at 3s outage C for 2s
    at 3s reefers 40,0 B
    at 4s reefers 50,0 A
    """
  expect run("--seed 1", input) == report("five_congested")
}

test "--readings with --containers is refused" with scenarios {
  expect run("--readings --containers", input: "run 1s\n") == CommandResult {
    exit_code: 2,
    stderr: "reefers: give --readings or --containers, not both (see --help)\n",
  }
}

// Reading a scenario

test "names that only look like `at` or a time are legal" (seed: Int) with scenarios {
  input = """
    run 3s
    interval 1s
    gateway At 0,0 tier 1
    reefers 1,0 at1
    boxes 5,5 5m
    """
  expect run("--seed {seed}", input) == report("names_like_at")
}

test "`at` as a name is a mistake, and there's no report" with scenarios {
  (line, input) = each(
    (2, "gateway G 0,0 tier 1\nreefers 1,0 A at 5m\n"),
    (3, "run 10m\nreefers 1,0 A\nat 1m gateway at 0,0 tier 1\n"),
    (1, "boxes 1,0 at\n"),
  )
  message = "`at` can't be a name: `at TIME` goes at the start of a line"
  expect run("", input)
    == CommandResult { exit_code: 1, stderr: "reefers: line {line}: {message}\n" }
}

test "a patience of 0 is a mistake, and there's no report" with scenarios {
  expect run("", input: "run 10m\npatience 0s\ngateway G 0,0 tier 1\nreefers 1,0 R1\n")
    == CommandResult { exit_code: 1, stderr: "reefers: line 2: this can't be 0\n" }
}

test "restarting a box or a gateway is a mistake, and there's no report" with scenarios {
  (input, message) = each(
    ("reefers 1,0 A\nboxes 2,0 Steel7\nat 5m restart Steel7\n", "line 3: Steel7 has no radio"),
    (
      "gateway Mast2 0,0 tier 1\nreefers 1,0 A\nrestart A\nat 5m restart Mast2\n",
      "line 4: Mast2 isn't a container",
    ),
  )
  expect run("", input) == CommandResult { exit_code: 1, stderr: "reefers: {message}\n" }
}

test "a `#` inside a word is a mistake, and there's no report" with scenarios {
  (line, word, input) =
    each((2, "C#1", "gateway G 0,0 tier 1\nreefers 2,0 C#1 C#2\n"), (1, "2h#", "run 2h# note\n"))
  message = "a `#` can't be inside a word, as in {word}"
  expect run("", input)
    == CommandResult { exit_code: 1, stderr: "reefers: line {line}: {message}\n" }
}

test "a comment begins a line or follows white space, and may hold a `#`" with scenarios {
  input = """
    #Bay#7
    run 10s # not#2
    interval 1s\t#tab
      # indented
    gateway G 0,0 tier 1
    reefers 1,0 A #B

    """
  expect run("--containers", input)
    == CommandResult { stdout: "container,taken,delivered,stalest_s\nA,10,10,1\n" }
}

test "a CR alone ends a line and its comment" with scenarios {
  input = "# A small yard\rrun 10s\rinterval 1s # each second\rgateway G 0,0 tier 1\r"
    + "reefers 1,0 A\rreefers 9,0 B\r"
  expect run("--containers", input)
    == CommandResult { stdout: "container,taken,delivered,stalest_s\nA,10,10,1\nB,10,0,10\n" }
}

test "a message's line number counts every kind of line ending" with scenarios {
  expect run("", input: "run 10m\r\n# the yard\rreefers 1,0 A\n\rat 1m move Z to 2,0\r\n")
    == CommandResult { exit_code: 1, stderr: "reefers: line 5: nothing named Z has arrived\n" }
}

test "every word after a reefer's spot is a name" with scenarios {
  input = """
    run 5s
    interval 1s
    gateway G 0,0 tier 1
    reefers 9,0 B tier 2
    reefers 20,0 C in 5m
    """
  stdout = """
    container,taken,delivered,stalest_s
    B,5,0,5
    tier,5,0,5
    2,5,0,5
    C,5,0,5
    in,5,0,5
    5m,5,0,5

    """
  expect run("--containers", input) == CommandResult { stdout }
}

test "a file may begin with a byte-order mark, and the later of two settings wins" with scenarios {
  yard = "\u{feff}# Saved with a byte-order mark\r\nrun 1h\r\ninterval 1s\r\nrun 4s\r\n"
    + "gateway G 0,0 tier 1\r\nreefers 1,0 A\r\n"
  expect run("--containers yard.txt", input: "", files: [("yard.txt", yard)])
    == CommandResult { stdout: "container,taken,delivered,stalest_s\nA,4,4,1\n" }
}
