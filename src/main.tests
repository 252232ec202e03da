// These tests run the real main on a simulated machine. They cover the command line, the report and
// the exit codes. Those in src/command/ run it in the same way, with a file for each subject.
import server/scenarios { CommandResult, run_command, start_command }
import ./inspection { Desks }
import ./samples { Store, Stuck }

// The machine has `store` in the file store.json.
fn with_store(store: Str, scene: fn()) {
  scenarios.run(main, autostart: false, files: [("store.json", store)], scene)
}

pub fn run_with(store: Str, arguments: Str) -> CommandResult {
  var outcome: CommandResult? = none
  with_store(store, () => { outcome = run_command(arguments) })
  outcome else panic("the command has run")
}

test "a wave is delivered, and the other bags are stored" with scenarios {
  store = Store { lanes: ["d1 A1 e1", "B1", "c1 ."] }
  stdout = """
    d1  d  stored     in lane L3, position 2
    A1  A  delivered  at its flight
    e1  e  stored     in lane L1, position 1
    B1  B  delivered  at its flight
    c1  c  stored     in lane L3, position 1
    2 delivered, 3 stored, 0 diverted, 0 missed

    """

  with_store(store.json(), () => {
    expect run_command("store.json A B") == CommandResult { stdout }
    expect run_command("- B A", input: store.json()) == CommandResult { stdout }
  })
}

const example_store: [u8] = embed "../examples/store.json"

test "the example store gives the report that README.md shows" with scenarios {
  stdout = """
    1001  EK002   stored     in lane L4, position 1
    1002  BA117   delivered  at its flight
    1003  LH903   delivered  at its flight
    1004  LH903   delivered  at its flight, after inspection
    1005  BA117   delivered  at its flight
    1006  AF1681  stored     in lane L2, position 1
    1007  BA117   missed     in lane L3, position 1
    1008  EK002   stored     in lane L4, position 2, after inspection
    4 delivered, 3 stored, 0 diverted, 1 missed
    lane L3 is still stuck
    lane L1 is drained

    """

  store = example_store.utf8_lossy()
  expect run_with(store, "store.json BA117 LH903") == CommandResult { exit_code: 1, stdout }
}

test "without its desk, the example store's diverted bags stay at inspection" with scenarios {
  stdout = """
    1001  EK002   stored     in lane L4, position 1
    1002  BA117   delivered  at its flight
    1003  LH903   delivered  at its flight
    1004  LH903   diverted   at inspection: unreadable tag
    1005  BA117   delivered  at its flight
    1006  AF1681  stored     in lane L2, position 1
    1007  BA117   missed     in lane L3, position 1
    1008  EK002   diverted   at inspection: out of order
    3 delivered, 2 stored, 2 diverted, 1 missed
    lane L3 is still stuck
    lane L1 is drained

    """

  store = example_store.utf8_lossy().replace(`"inspection": {"desks": 1, "seconds": 60},`, "")
  expect run_with(store, "store.json BA117 LH903") == CommandResult { exit_code: 1, stdout }
}

test "a bag that can't make its flight is missed" with scenarios {
  store = Store { lanes: ["A1 A2"], closings: [("A", 39)] }
  stdout = """
    A1  A  delivered  at its flight
    A2  A  missed     in lane L1, position 1
    1 delivered, 0 stored, 0 diverted, 1 missed

    """

  expect run_with(store.json(), "store.json A") == CommandResult { exit_code: 1, stdout }
}

test "a flight that's named twice is called once" with scenarios {
  store = Store { lanes: ["A1 B1"], loop_capacity: 2, closings: [("A", 34)] }
  stdout = """
    A1  A  missed     in lane L1, position 1
    B1  B  delivered  at its flight
    1 delivered, 0 stored, 0 diverted, 1 missed

    """

  with_store(store.json(), () => {
    expect run_command("- B A B", input: store.json()) == CommandResult { exit_code: 1, stdout }
  })
}

test "an empty store has only totals" with scenarios {
  store = Store { lanes: [] }
  expect run_with(store.json(), "store.json A")
    == CommandResult { stdout: "0 delivered, 0 stored, 0 diverted, 0 missed\n" }
}

test "--log lists every movement before the report" with scenarios {
  store = Store {
    lanes: ["c1 A1 d1", "B1", "."],
    unreadable: ["A1"],
    swapped: [("d1", "B1")],
    stuck: [Stuck { lane: "L2", until: 20 }],
  }

  stdout = """
        5s  lane L1 releases c1, for lane L3
        5s  lane L2 is stuck
       10s  lane L1 releases a bag with an unreadable tag, for inspection
       20s  lane L2 is cleared
       25s  lane L2 releases d1 out of order, for inspection
       35s  c1 reaches lane L3
       40s  A1 reaches inspection
       55s  d1 reaches inspection
       60s  lane L1 releases B1, for flight B
       90s  B1 reaches flight B
    c1  c  stored     in lane L3, position 1
    A1  A  diverted   at inspection: unreadable tag
    d1  d  diverted   at inspection: out of order
    B1  B  delivered  at its flight
    1 delivered, 1 stored, 2 diverted, 0 missed
    lane L2 was stuck, and has been cleared

    """

  expect run_with(store.json(), "--log store.json A B") == CommandResult { exit_code: 1, stdout }
}

test "bad input is refused before anything moves" with scenarios {
  store = Store { lanes: ["A1"] }
  with_store(store.json(), () => {
    expect run_command("store.json X")
      == CommandResult { exit_code: 2, stderr: "early-bags: there's no flight named X\n" }
    expect run_command("store.json A XY9")
      == CommandResult { exit_code: 2, stderr: "early-bags: there's no flight named XY9\n" }
    expect run_command("x A")
      == CommandResult { exit_code: 2, stderr: "early-bags: \"x\": no such file or folder\n" }
    expect run_command("- A", input: "[").exit_code == 2
    expect run_command("store.json").exit_code == 2
  })
}

test "a draining field that's neither true nor false is bad input" with scenarios {
  store = Store { lanes: ["~A1"] }
  stderr = "early-bags: \"lanes[0].draining\": must be true or false\n"
  expect run_with(store.json().replace("true", `"yes"`), "store.json A")
    == CommandResult { exit_code: 2, stderr }
}

test "zero desks are bad input" with scenarios {
  store = Store { lanes: ["A1"], desks: Desks { count: 1, seconds: 60 } }
  stderr = "early-bags: \"inspection.desks\": must be at least 1\n"
  with_store(store.json(), () => {
    expect run_command("- A", input: store.json().replace(`"desks":1`, `"desks":0`))
      == CommandResult { exit_code: 2, stderr }
  })
}

test "a reader that goes away ends the tool with 141" with scenarios {
  store = Store { lanes: ["A1"] }
  with_store(store.json(), () => {
    process = start_command("store.json A")
    process.close_output()
    expect process.wait_for_exit(1m) == 141
  })
}
