// Runs the command on stores with draining lanes.
import server/scenarios { CommandResult }
import ../inspection { Desks }
import ../main { run_with }
import ../samples { Store, Stuck }

test "a draining lane is dug only as far as the wave's last bag" with scenarios {
  store = Store {
    lanes: ["~c1 A1 d1 c2", ". . ."],
    loop_capacity: 2,
    closings: [("c", 5000), ("d", 9000)],
  }

  stdout = """
    c1  c  stored     in lane L2, position 1
    A1  A  delivered  at its flight
    d1  d  stored     in lane L1, position 1
    c2  c  stored     in lane L1, position 2
    1 delivered, 3 stored, 0 diverted, 0 missed
    lane L1 is draining: 2 left

    """

  expect run_with(store.json(), "store.json A") == CommandResult { stdout }
}

test "a lane that began empty is drained, and one that isn't draining has no line" with scenarios {
  store = Store {
    lanes: ["d1 A1", "c1 .", "~. ."],
    loop_capacity: 1,
    closings: [("c", 5000), ("d", 9000)],
  }

  stdout = """
    d1  d  stored     in lane L2, position 2
    A1  A  delivered  at its flight
    c1  c  stored     in lane L2, position 1
    1 delivered, 2 stored, 0 diverted, 0 missed
    lane L3 is drained

    """

  json = store.json().replace(`"L2",`, `"L2","draining":false,`)
  expect run_with(json, "store.json A") == CommandResult { stdout }
}

test "the lines on draining lanes follow those on stuck ones, and a lane can have both"
    with scenarios {
  store = Store {
    lanes: ["~A1", "~A2 c1", "A3 ."],
    loop_capacity: 2,
    closings: [("c", 5000), ("d", 9000)],
    stuck: [Stuck { lane: "L2" }, Stuck { lane: "L3", until: 50 }],
  }

  stdout = """
    A1  A  delivered  at its flight
    A2  A  missed     in lane L2, position 1
    c1  c  stored     in lane L2, position 2
    A3  A  delivered  at its flight
    2 delivered, 1 stored, 0 diverted, 1 missed
    lane L2 is still stuck
    lane L3 was stuck, and has been cleared
    lane L1 is drained
    lane L2 is draining: 2 left

    """

  expect run_with(store.json(), "store.json A") == CommandResult { exit_code: 1, stdout }
}

test "a bag in the way leaves a draining lane, though that would be its best fit" with scenarios {
  store = Store {
    lanes: ["~c1 A1 .", "d1 ."],
    loop_capacity: 1,
    closings: [("c", 5000), ("d", 9000)],
  }

  stdout = """
        5s  lane L1 releases c1, for lane L2
       35s  c1 reaches lane L2
       40s  lane L1 releases A1, for flight A
       70s  A1 reaches flight A
    c1  c  stored     in lane L2, position 2
    A1  A  delivered  at its flight
    d1  d  stored     in lane L2, position 1
    1 delivered, 2 stored, 0 diverted, 0 missed
    lane L1 is drained

    """

  expect run_with(store.json(), "--log store.json A") == CommandResult { stdout }
}

test "when every lane has a bag that leaves later, a tie goes to the latest" with scenarios {
  store = Store {
    lanes: ["~c1 A1", "d1 .", "e1 ."],
    closings: [("A", 7200), ("c", 8000), ("d", 8001), ("e", 20000)],
  }

  stdout = """
    c1  c  stored     in lane L3, position 2
    A1  A  delivered  at its flight
    d1  d  stored     in lane L2, position 1
    e1  e  stored     in lane L3, position 1
    1 delivered, 3 stored, 0 diverted, 0 missed
    lane L1 is drained

    """

  expect run_with(store.json(), "store.json A") == CommandResult { stdout }
}

test "draining lanes are passed over for another lane's bag" with scenarios {
  store = Store {
    lanes: ["d1 A1", "~c1 .", "~. ."],
    loop_capacity: 1,
    closings: [("c", 5000), ("d", 9000)],
  }

  stdout = """
    d1  d  stored     in lane L1, position 1
    A1  A  delivered  at its flight
    c1  c  stored     in lane L2, position 1
    1 delivered, 2 stored, 0 diverted, 0 missed
    lane L2 is draining: 1 left
    lane L3 is drained

    """

  expect run_with(store.json(), "store.json A") == CommandResult { stdout }
}

test "a bag from inspection doesn't go back to the draining lane that it left" with scenarios {
  store = Store {
    lanes: ["~c1 A1", "d1 ."],
    loop_capacity: 2,
    closings: [("c", 5000), ("d", 9000)],
    desks: Desks { count: 1, seconds: 60 },
    unreadable: ["c1"],
  }

  stdout = """
        5s  lane L1 releases a bag with an unreadable tag, for inspection
       10s  lane L1 releases A1, for flight A
       35s  c1 reaches inspection
       40s  A1 reaches flight A
       95s  c1 is inspected
      100s  inspection releases c1, for lane L2
      130s  c1 reaches lane L2
    c1  c  stored     in lane L2, position 2, after inspection
    A1  A  delivered  at its flight
    d1  d  stored     in lane L2, position 1
    1 delivered, 2 stored, 0 diverted, 0 missed
    lane L1 is drained

    """

  expect run_with(store.json(), "--log store.json A") == CommandResult { stdout }
}

test "a bag stays at inspection while only a draining lane has room" with scenarios {
  store = Store {
    lanes: ["~A1 A2 .", "d1"],
    loop_capacity: 2,
    closings: [("c", 5000), ("d", 9000)],
    desks: Desks { count: 1, seconds: 60 },
    swapped: [("A2", "d1")],
    stuck: [Stuck { lane: "L2" }],
  }

  stdout = """
    A1  A  delivered  at its flight
    A2  A  missed     probably in lane L2, position 1
    d1  d  diverted   at inspection: out of order
    1 delivered, 0 stored, 1 diverted, 1 missed
    lane L2 is still stuck
    lane L1 is drained

    """

  expect run_with(store.json(), "store.json A") == CommandResult { exit_code: 1, stdout }
}

test "a bag that's riding back to a draining lane is rerouted once another has room"
    with scenarios {
  store = Store { lanes: ["~c1 A1", "A2"], closings: [("c", 5000), ("d", 9000)] }
  stdout = """
        5s  lane L1 releases c1, for lane L1
        5s  lane L2 releases A2, for flight A
        5s  c1 is rerouted to lane L2
       10s  lane L1 releases A1, for flight A
       35s  c1 reaches lane L2
       35s  A2 reaches flight A
       40s  A1 reaches flight A
    c1  c  stored     in lane L2, position 1
    A1  A  delivered  at its flight
    A2  A  delivered  at its flight
    2 delivered, 1 stored, 0 diverted, 0 missed
    lane L1 is drained

    """

  expect run_with(store.json(), "--log store.json A") == CommandResult { stdout }
}

test "the bag that was released first is rerouted, and only to a working lane" with scenarios {
  store = Store {
    lanes: ["~c1 c2 A1", "A2"],
    closings: [("c", 5000), ("d", 9000)],
    stuck: [Stuck { lane: "L2", until: 22 }],
  }

  stdout = """
        5s  lane L1 releases c1, for lane L1
        5s  lane L2 is stuck
       10s  lane L1 releases c2, for lane L1
       15s  lane L1 releases A1, for flight A
       22s  lane L2 is cleared
       27s  lane L2 releases A2, for flight A
       27s  c1 is rerouted to lane L2
       35s  c1 reaches lane L2
       40s  c2 reaches lane L1
       45s  A1 reaches flight A
       57s  A2 reaches flight A
    c1  c  stored     in lane L2, position 1
    c2  c  stored     in lane L1, position 1
    A1  A  delivered  at its flight
    A2  A  delivered  at its flight
    2 delivered, 2 stored, 0 diverted, 0 missed
    lane L2 was stuck, and has been cleared
    lane L1 is draining: 1 left

    """

  expect run_with(store.json(), "--log store.json A") == CommandResult { stdout }
}

test "of two bags released in one second, the first lane's is rerouted" with scenarios {
  store = Store {
    lanes: ["~B1 c1 B2", "~A1 c2 A2", "A3"],
    loop_capacity: 9,
    stuck: [Stuck { lane: "L3", until: 20 }],
  }

  stdout = """
        5s  lane L1 releases B1, for flight B
        5s  lane L2 releases A1, for flight A
        5s  lane L3 is stuck
       10s  lane L2 releases c2, for lane L2
       10s  lane L1 releases c1, for lane L1
       15s  lane L2 releases A2, for flight A
       15s  lane L1 releases B2, for flight B
       20s  lane L3 is cleared
       25s  lane L3 releases A3, for flight A
       25s  c1 is rerouted to lane L3
       35s  B1 reaches flight B
       35s  A1 reaches flight A
       40s  c2 reaches lane L2
       40s  c1 reaches lane L3
       45s  A2 reaches flight A
       45s  B2 reaches flight B
       55s  A3 reaches flight A
    B1  B  delivered  at its flight
    c1  c  stored     in lane L3, position 1
    B2  B  delivered  at its flight
    A1  A  delivered  at its flight
    c2  c  stored     in lane L2, position 1
    A2  A  delivered  at its flight
    A3  A  delivered  at its flight
    5 delivered, 2 stored, 0 diverted, 0 missed
    lane L3 was stuck, and has been cleared
    lane L1 is drained
    lane L2 is draining: 1 left

    """

  expect run_with(store.json(), "--log store.json A B") == CommandResult { stdout }
}

// This is README.md's warning.
test "with desks, draining can cost a bag its flight" with scenarios {
  store = Store {
    lanes: ["A1 .", "e1 e2 C1 C2", "D1 A2", "D2 A3"],
    loop_capacity: 12,
    release_seconds: 2,
    ride_seconds: 2,
    closings: [("A", 38), ("C", 23), ("D", 18)],
    desks: Desks { count: 3, seconds: 5 },
    unreadable: ["A1", "e1", "C1", "C2", "A2", "D2", "A3"],
  }

  expect run_with(store.json(), "store.json A C D").exit_code == 0

  draining = Store { ..store, lanes: store.lanes.map(lane => "~{lane}") }
  outcome = run_with(draining.json(), "store.json A C D")
  expect outcome.exit_code == 1
  expect outcome.stdout.contains("C2  C  diverted   at inspection: unreadable tag\n")
}
