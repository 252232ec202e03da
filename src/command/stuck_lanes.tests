// Runs the command on stores whose lanes stick.
import server/scenarios { CommandResult }
import ../main { run_with }
import ../samples { Store, Stuck }

test "the bags in a lane that stays stuck are missed, and the lane is named" with scenarios {
  store = Store {
    lanes: ["A1", "A2"],
    stuck: [Stuck { lane: "L1" }, Stuck { lane: "L2", until: 60 }],
  }

  stdout = """
    A1  A  missed     in lane L1, position 1
    A2  A  delivered  at its flight
    1 delivered, 0 stored, 0 diverted, 1 missed
    lane L1 is still stuck
    lane L2 was stuck, and has been cleared

    """

  expect run_with(store.json(), "store.json A") == CommandResult { exit_code: 1, stdout }
}

test "a lane isn't called cleared while a second fault keeps it stuck" with scenarios {
  stuck: List<Stuck> = each(
    [Stuck { lane: "L1", until: 580 }, Stuck { lane: "L1" }],
    [Stuck { lane: "L1" }, Stuck { lane: "L1", until: 580 }],
    [Stuck { lane: "L1", from: 580 }, Stuck { lane: "L1", until: 580 }],
  )
  store = Store { lanes: ["A1"], stuck }
  stdout = """
        5s  lane L1 is stuck
    A1  A  missed  in lane L1, position 1
    0 delivered, 0 stored, 0 diverted, 1 missed
    lane L1 is still stuck

    """

  expect run_with(store.json(), "--log store.json A") == CommandResult { exit_code: 1, stdout }
}

// This is README.md's warning.
test "a lane that sticks again after its last release is still called cleared" with scenarios {
  store = Store {
    lanes: ["A1"],
    closings: [("A", 7200)],
    stuck: [
      Stuck { lane: "L1", from: 20, until: 50 },
      Stuck { lane: "L1", until: 20 },
      Stuck { lane: "L1", from: 60 },
    ],
  }

  stdout = """
        5s  lane L1 is stuck
       50s  lane L1 is cleared
       55s  lane L1 releases A1, for flight A
       85s  A1 reaches flight A
    A1  A  delivered  at its flight
    1 delivered, 0 stored, 0 diverted, 0 missed
    lane L1 was stuck, and has been cleared

    """

  expect run_with(store.json(), "--log store.json A") == CommandResult { stdout }
}
