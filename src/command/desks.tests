// Runs the command on stores whose diverted bags can be inspected, and come back.
import server/scenarios { CommandResult }
import ../inspection { Desks }
import ../main { run_with }
import ../samples { Store, Stuck }

test "a bag is inspected, and comes back just in time for its flight" with scenarios {
  store = Store {
    lanes: ["A1"],
    loop_capacity: 2,
    closings: [("A", 130)],
    desks: Desks { count: 1, seconds: 60 },
    unreadable: ["A1"],
  }

  stdout = """
        5s  lane L1 releases a bag with an unreadable tag, for inspection
       35s  A1 reaches inspection
       95s  A1 is inspected
      100s  inspection releases A1, for flight A
      130s  A1 reaches flight A
    A1  A  delivered  at its flight, after inspection
    1 delivered, 0 stored, 0 diverted, 0 missed

    """

  expect run_with(store.json(), "--log store.json A") == CommandResult { stdout }
}

test "a place is held for an inspected bag while inspection's gate is busy" with scenarios {
  store = Store {
    lanes: ["A1", "A2", "B1 B2", "B3 B4"],
    loop_capacity: 2,
    closings: [("A", 110), ("B", 7200)],
    desks: Desks { count: 2, seconds: 35 },
    unreadable: ["A1", "A2"],
  }

  stdout = """
    A1  A  delivered  at its flight, after inspection
    A2  A  delivered  at its flight, after inspection
    B1  B  delivered  at its flight
    B2  B  delivered  at its flight
    B3  B  delivered  at its flight
    B4  B  delivered  at its flight
    6 delivered, 0 stored, 0 diverted, 0 missed

    """

  expect run_with(store.json(), "store.json A B") == CommandResult { stdout }
}

test "a desk passes over a bag that's too late, and the others are stored again" with scenarios {
  store = Store {
    lanes: ["c1 c2 D1 A1 B1"],
    loop_capacity: 6,
    closings: [("A", 189), ("B", 190), ("D", 900), ("c", 9000)],
    desks: Desks { count: 1, seconds: 60 },
    unreadable: ["c1", "c2", "D1", "A1", "B1"],
  }

  stdout = """
        5s  lane L1 releases a bag with an unreadable tag, for inspection
       10s  lane L1 releases a bag with an unreadable tag, for inspection
       15s  lane L1 releases a bag with an unreadable tag, for inspection
       20s  lane L1 releases a bag with an unreadable tag, for inspection
       25s  lane L1 releases a bag with an unreadable tag, for inspection
       35s  c1 reaches inspection
       40s  c2 reaches inspection
       45s  D1 reaches inspection
       50s  A1 reaches inspection
       55s  B1 reaches inspection
      110s  A1 is inspected
      115s  inspection releases A1, for flight A
      145s  A1 reaches flight A
      170s  D1 is inspected
      175s  inspection releases D1, for flight D
      205s  D1 reaches flight D
      230s  c1 is inspected
      235s  inspection releases c1, for lane L1
      265s  c1 reaches lane L1
      290s  c2 is inspected
      295s  inspection releases c2, for lane L1
      325s  c2 reaches lane L1
    c1  c  stored     in lane L1, position 1, after inspection
    c2  c  stored     in lane L1, position 2, after inspection
    D1  D  delivered  at its flight, after inspection
    A1  A  delivered  at its flight, after inspection
    B1  B  diverted   at inspection: unreadable tag
    2 delivered, 2 stored, 1 diverted, 0 missed

    """

  expect run_with(store.json(), "--log store.json A B D") == CommandResult { exit_code: 1, stdout }
}

// A1 reaches the only desk 5 s after c1.
test "a desk is held for a riding bag that can't wait out another's inspection" with scenarios {
  store = Store {
    lanes: ["c1 A1"],
    closings: [("A", each(135, 150, 189)), ("c", 20000)],
    desks: Desks { count: 1, seconds: 60 },
    unreadable: ["c1", "A1"],
  }

  stdout = """
        5s  lane L1 releases a bag with an unreadable tag, for inspection
       10s  lane L1 releases a bag with an unreadable tag, for inspection
       35s  c1 reaches inspection
       40s  A1 reaches inspection
      100s  A1 is inspected
      105s  inspection releases A1, for flight A
      135s  A1 reaches flight A
      160s  c1 is inspected
      165s  inspection releases c1, for lane L1
      195s  c1 reaches lane L1
    c1  c  stored     in lane L1, position 1, after inspection
    A1  A  delivered  at its flight, after inspection
    1 delivered, 1 stored, 0 diverted, 0 missed

    """

  expect run_with(store.json(), "--log store.json A") == CommandResult { stdout }
}

test "no desk is held for a bag that can wait" with scenarios {
  store = Store {
    lanes: ["c1 A1"],
    closings: [("A", 190), ("c", 20000)],
    desks: Desks { count: 1, seconds: 60 },
    unreadable: ["c1", "A1"],
  }

  stdout = """
        5s  lane L1 releases a bag with an unreadable tag, for inspection
       10s  lane L1 releases a bag with an unreadable tag, for inspection
       35s  c1 reaches inspection
       40s  A1 reaches inspection
       95s  c1 is inspected
      100s  inspection releases c1, for lane L1
      130s  c1 reaches lane L1
      155s  A1 is inspected
      160s  inspection releases A1, for flight A
      190s  A1 reaches flight A
    c1  c  stored     in lane L1, position 1, after inspection
    A1  A  delivered  at its flight, after inspection
    1 delivered, 1 stored, 0 diverted, 0 missed

    """

  expect run_with(store.json(), "--log store.json A") == CommandResult { stdout }
}

test "a wave's bag that's still in a lane can lose the desk to one that's staying" with scenarios {
  store = Store {
    lanes: ["c1 A1"],
    loop_capacity: 1,
    closings: [("A", 170)],
    desks: Desks { count: 1, seconds: 60 },
    unreadable: ["c1", "A1"],
  }

  stdout = """
        5s  lane L1 releases a bag with an unreadable tag, for inspection
       35s  c1 reaches inspection
       40s  lane L1 releases a bag with an unreadable tag, for inspection
       70s  A1 reaches inspection
       95s  c1 is inspected
      100s  inspection releases c1, for lane L1
      130s  c1 reaches lane L1
    c1  c  stored    in lane L1, position 1, after inspection
    A1  A  diverted  at inspection: unreadable tag
    0 delivered, 1 stored, 1 diverted, 0 missed

    """

  expect run_with(store.json(), "--log store.json A") == CommandResult { exit_code: 1, stdout }
}

// The record takes A1 for c3 until it arrives.
test "one of two desks is held for a bag that's known only by its scan" with scenarios {
  store = Store {
    lanes: ["c1 c2 c3 A2", "A1"],
    loop_capacity: 6,
    closings: [("A", 150), ("c", 20000)],
    desks: Desks { count: 2, seconds: 60 },
    unreadable: ["c1", "c2"],
    swapped: [("c3", "A1")],
    stuck: [Stuck { lane: "L2" }],
  }

  stdout = """
        5s  lane L1 releases a bag with an unreadable tag, for inspection
        5s  lane L2 is stuck
       10s  lane L1 releases a bag with an unreadable tag, for inspection
       15s  lane L1 releases A1 out of order, for inspection
       20s  lane L1 releases A2, for flight A
       35s  c1 reaches inspection
       40s  c2 reaches inspection
       45s  A1 reaches inspection
       50s  A2 reaches flight A
       95s  c1 is inspected
      100s  inspection releases c1, for lane L1
      105s  A1 is inspected
      110s  inspection releases A1, for flight A
      130s  c1 reaches lane L1
      140s  A1 reaches flight A
      155s  c2 is inspected
      160s  inspection releases c2, for lane L1
      190s  c2 reaches lane L1
    c1  c  stored     in lane L1, position 1, after inspection
    c2  c  stored     in lane L1, position 2, after inspection
    c3  c  stored     probably in lane L2, position 1
    A2  A  delivered  at its flight
    A1  A  delivered  at its flight, after inspection
    2 delivered, 3 stored, 0 diverted, 0 missed
    lane L2 is still stuck

    """

  expect run_with(store.json(), "--log store.json A") == CommandResult { stdout }
}

// The only lane sticks once c1 and A1 have left it for inspection.
test "a bag with no working lane stays at inspection, and holds up no other" with scenarios {
  store = Store {
    lanes: ["c1 A1 A2"],
    loop_capacity: 3,
    closings: [("c", 9000)],
    desks: Desks { count: 1, seconds: 20 },
    unreadable: ["c1", "A1"],
    stuck: [Stuck { lane: "L1", from: 12 }],
  }

  stdout = """
    c1  c  diverted   at inspection: unreadable tag
    A1  A  delivered  at its flight, after inspection
    A2  A  missed     in lane L1, position 1
    1 delivered, 0 stored, 1 diverted, 1 missed
    lane L1 is still stuck

    """

  expect run_with(store.json(), "store.json A") == CommandResult { exit_code: 1, stdout }
}

test "an inspected bag is stored once a lane is cleared" with scenarios {
  store = Store {
    lanes: ["c1 A1 A2"],
    loop_capacity: 3,
    closings: [("c", 9000)],
    desks: Desks { count: 1, seconds: 20 },
    unreadable: ["c1", "A1"],
    stuck: [Stuck { lane: "L1", from: 12, until: 300 }],
  }

  stdout = """
    c1  c  stored     in lane L1, position 1, after inspection
    A1  A  delivered  at its flight, after inspection
    A2  A  delivered  at its flight
    2 delivered, 1 stored, 0 diverted, 0 missed
    lane L1 was stuck, and has been cleared

    """

  expect run_with(store.json(), "store.json A") == CommandResult { stdout }
}

test "a bag that's going back to storage takes no place that a flight needs" with scenarios {
  store = Store {
    lanes: ["c1 A1 A2 A3 A4"],
    loop_capacity: 3,
    ride_seconds: 9,
    closings: [("A", 34), ("c", 9000)],
    desks: Desks { count: 1, seconds: 2 },
    unreadable: ["c1"],
  }

  stdout = """
    c1  c  stored     in lane L1, position 1, after inspection
    A1  A  delivered  at its flight
    A2  A  delivered  at its flight
    A3  A  delivered  at its flight
    A4  A  delivered  at its flight
    4 delivered, 1 stored, 0 diverted, 0 missed

    """

  expect run_with(store.json(), "store.json A") == CommandResult { stdout }
}
