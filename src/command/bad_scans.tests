// Runs the command on stores with unreadable tags and misplaced bags.
import server/scenarios { CommandResult }
import ../main { run_with }
import ../samples { Store, Stuck }

test "an unreadable tag is found only if its bag is released" with scenarios {
  store = Store { lanes: ["A1 c1"], unreadable: ["A1", "c1"] }
  stdout = """
    A1  A  diverted  at inspection: unreadable tag
    c1  c  stored    in lane L1, position 1
    0 delivered, 1 stored, 1 diverted, 0 missed

    """

  expect run_with(store.json(), "store.json A") == CommandResult { exit_code: 1, stdout }
}

// c1 is really in L2 and d1 in L3. Finding c2 in c1's place only shows that c1 isn't there.
test "a misplaced bag that's never released is reported where the record has it" with scenarios {
  store = Store { lanes: ["c1 A1", "d1", "c2"], swapped: [("c1", "c2"), ("c1", "d1")] }
  stdout = """
    c1  c  stored     probably in lane L3, position 1
    A1  A  delivered  at its flight
    d1  d  stored     in lane L2, position 1
    c2  c  diverted   at inspection: out of order
    1 delivered, 2 stored, 1 diverted, 0 missed

    """

  expect run_with(store.json(), "store.json A") == CommandResult { stdout }
}

// A1 is really in L3. Finding X1 in its place only suggests that it's in X1's.
test "a missed bag that a correction has moved is only probably there" with scenarios {
  store = Store {
    lanes: ["A1", "X1", "X2"],
    loop_capacity: 3,
    closings: [("A", 40), ("X", 7200)],
    swapped: [("A1", "X1"), ("A1", "X2")],
  }

  stdout = """
    A1  A  missed    probably in lane L2, position 1
    X1  X  diverted  at inspection: out of order
    X2  X  stored    in lane L3, position 1
    0 delivered, 1 stored, 1 diverted, 1 missed

    """

  expect run_with(store.json(), "store.json A") == CommandResult { exit_code: 1, stdout }
}

// Corrections move both X1 and X3 to where they really are, but only X1 is then scanned.
test "even a right guess is only probable until the bag is scanned as expected" with scenarios {
  store = Store {
    lanes: ["X1 A1 Z1", "X2 A2", "X3 A3 Z2", "X4"],
    loop_capacity: 1,
    closings: [("A", 1000), ("X", 5000), ("Z", 9000)],
    swapped: [("X1", "X2"), ("X3", "X4")],
  }

  stdout = """
    X1  X  stored     in lane L2, position 1
    A1  A  delivered  at its flight
    Z1  Z  stored     in lane L1, position 1
    X2  X  diverted   at inspection: out of order
    A2  A  delivered  at its flight
    X3  X  stored     probably in lane L4, position 1
    A3  A  delivered  at its flight
    Z2  Z  stored     in lane L3, position 1
    X4  X  diverted   at inspection: out of order
    3 delivered, 4 stored, 2 diverted, 0 missed

    """

  expect run_with(store.json(), "store.json A") == CommandResult { stdout }
}

// L2's second release is reserved at 32 s, and a correction changes its front bag at 35 s.
test "a wave's bag that a correction puts at a busy gate goes to its flight" with scenarios {
  store = Store {
    lanes: ["A1", "c1 c2 A2"],
    closings: [("A", 7200), ("c", 20000)],
    swapped: [("A1", "c2")],
    stuck: [Stuck { lane: "L2", until: 27 }],
  }

  stdout = """
        5s  lane L1 releases c2 out of order, for inspection
        5s  lane L2 is stuck
       27s  lane L2 is cleared
       32s  lane L2 releases c1, for lane L1
       35s  c2 reaches inspection
       37s  lane L2 releases A1, for flight A
       42s  lane L2 releases A2, for flight A
       62s  c1 reaches lane L1
       67s  A1 reaches flight A
       72s  A2 reaches flight A
    A1  A  delivered  at its flight
    c1  c  stored     in lane L1, position 1
    c2  c  diverted   at inspection: out of order
    A2  A  delivered  at its flight
    2 delivered, 1 stored, 1 diverted, 0 missed
    lane L2 was stuck, and has been cleared

    """

  expect run_with(store.json(), "--log store.json A") == CommandResult { stdout }
}

test "any other bag that a correction puts at a busy gate is stored again" with scenarios {
  store = Store {
    lanes: ["c1 A2", "c2 A1"],
    closings: [("A", 7200), ("c", 20000)],
    swapped: [("c1", "A1")],
    stuck: [Stuck { lane: "L2", until: 27 }],
  }

  stdout = """
        5s  lane L1 releases A1 out of order, for inspection
        5s  lane L2 is stuck
       10s  lane L1 releases A2, for flight A
       27s  lane L2 is cleared
       32s  lane L2 releases c2, for lane L1
       35s  A1 reaches inspection
       37s  lane L2 releases c1, for lane L1
       40s  A2 reaches flight A
       62s  c2 reaches lane L1
       67s  c1 reaches lane L1
    c1  c  stored     in lane L1, position 2
    A2  A  delivered  at its flight
    c2  c  stored     in lane L1, position 1
    A1  A  diverted   at inspection: out of order
    1 delivered, 2 stored, 1 diverted, 0 missed
    lane L2 was stuck, and has been cleared

    """

  expect run_with(store.json(), "--log store.json A") == CommandResult { exit_code: 1, stdout }
}

test "a correction is too late for that second's bag, though it's logged first" with scenarios {
  store = Store {
    lanes: ["A1", "c1 A2"],
    closings: [("A", 7200), ("c", 20000)],
    swapped: [("A1", "c1")],
    stuck: [Stuck { lane: "L2", until: 30 }],
  }

  stdout = """
        5s  lane L1 releases c1 out of order, for inspection
        5s  lane L2 is stuck
       30s  lane L2 is cleared
       35s  c1 reaches inspection
       35s  lane L2 releases A1 out of order, for inspection
       40s  lane L2 releases A2, for flight A
       65s  A1 reaches inspection
       70s  A2 reaches flight A
    A1  A  diverted   at inspection: out of order
    c1  c  diverted   at inspection: out of order
    A2  A  delivered  at its flight
    1 delivered, 0 stored, 2 diverted, 0 missed
    lane L2 was stuck, and has been cleared

    """

  expect run_with(store.json(), "--log store.json A") == CommandResult { exit_code: 1, stdout }
}

test "a rebooked bag that's a second too late for its flight is stored again" with scenarios {
  store = Store {
    lanes: ["A1", "c1 B1"],
    closings: [("A", 66), ("c", 20000)],
    swapped: [("A1", "c1")],
    stuck: [Stuck { lane: "L2", until: 32 }],
  }

  stdout = """
        5s  lane L1 releases c1 out of order, for inspection
        5s  lane L2 is stuck
       32s  lane L2 is cleared
       35s  c1 reaches inspection
       37s  lane L2 releases A1, for lane L1
       42s  lane L2 releases B1, for flight B
       67s  A1 reaches lane L1
       72s  B1 reaches flight B
    A1  A  missed     in lane L1, position 1
    c1  c  diverted   at inspection: out of order
    B1  B  delivered  at its flight
    1 delivered, 0 stored, 1 diverted, 1 missed
    lane L2 was stuck, and has been cleared

    """

  expect run_with(store.json(), "--log store.json A B") == CommandResult { exit_code: 1, stdout }
}
