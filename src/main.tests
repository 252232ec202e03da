// These tests run the real main on a simulated machine.
import server/scenarios { CommandResult, run_command, start_command }
import ./inspection { Desks }
import ./samples { Store, Stuck }

fn with_store(store: Str, scene: fn()) {
  scenarios.run(main, autostart: false, files: [("store.json", store)], scene)
}

test "a wave is delivered, and the other bags are stored" with scenarios {
  store = Store { lanes: ["d1 A1 e1", "B1", "c1 ."] }
  stdout = """
    d1  d  stored     in lane L3, position 2
    A1  A  delivered  at its flight
    e1  e  stored     in lane L1, position 1
    B1  B  delivered  at its flight
    c1  c  stored     in lane L3, position 1
    2 delivered, 3 stored, 0 diverted, 0 missed

    """

  with_store(store.json(), () => {
    expect run_command("store.json A B") == CommandResult { stdout }
    expect run_command("- B A", input: store.json()) == CommandResult { stdout }
  })
}

const example_store: [u8] = embed "../examples/store.json"

test "the example store gives the report that README.md shows" with scenarios {
  stdout = """
    1001  EK002   stored     in lane L4, position 1
    1002  BA117   delivered  at its flight
    1003  LH903   delivered  at its flight
    1004  LH903   delivered  at its flight, after inspection
    1005  BA117   delivered  at its flight
    1006  AF1681  stored     in lane L2, position 1
    1007  BA117   missed     in lane L3, position 1
    1008  EK002   stored     in lane L4, position 2, after inspection
    4 delivered, 3 stored, 0 diverted, 1 missed
    lane L3 is still stuck
    lane L1 is drained

    """

  with_store(example_store.utf8_lossy(), () => {
    expect run_command("store.json BA117 LH903") == CommandResult { exit_code: 1, stdout }
  })
}

test "without its desk, the example store's diverted bags stay at inspection" with scenarios {
  stdout = """
    1001  EK002   stored     in lane L4, position 1
    1002  BA117   delivered  at its flight
    1003  LH903   delivered  at its flight
    1004  LH903   diverted   at inspection: unreadable tag
    1005  BA117   delivered  at its flight
    1006  AF1681  stored     in lane L2, position 1
    1007  BA117   missed     in lane L3, position 1
    1008  EK002   diverted   at inspection: out of order
    3 delivered, 2 stored, 2 diverted, 1 missed
    lane L3 is still stuck
    lane L1 is drained

    """

  store = example_store.utf8_lossy().replace(`"inspection": {"desks": 1, "seconds": 60},`, "")
  with_store(store, () => {
    expect run_command("store.json BA117 LH903") == CommandResult { exit_code: 1, stdout }
  })
}

test "a bag that can't make its flight is missed" with scenarios {
  store = Store { lanes: ["A1 A2"], closings: [("A", 39)] }
  stdout = """
    A1  A  delivered  at its flight
    A2  A  missed     in lane L1, position 1
    1 delivered, 0 stored, 0 diverted, 1 missed

    """

  with_store(store.json(), () => {
    expect run_command("store.json A") == CommandResult { exit_code: 1, stdout }
  })
}

fn expect_all_delivered(store: Store, wave: Str) {
  tags = store.lanes.join(" ").words().map(tag => "{tag}")
  lines = tags.map(tag => "{tag}  {tag[..1]}  delivered  at its flight\n")
  stdout = "{lines.join("")}{tags.size} delivered, 0 stored, 0 diverted, 0 missed\n"
  with_store(store.json(), () => {
    expect run_command("store.json {wave}") == CommandResult { stdout }
  })
}

test "calling a later flight doesn't make a sooner one's bag miss it" with scenarios {
  store = Store {
    lanes: ["B1 B2 A1", "B3 B4", "B5 B6"],
    loop_capacity: 3,
    closings: [("A", 60), ("B", 7200)],
  }

  expect_all_delivered(store, "A B")
}

test "places are held for each of the flights that close sooner" with scenarios {
  store = Store {
    lanes: ["C1 C2", "C3 C4 C5 B1", "C6 C7 A1", "C8 C9"],
    closings: [("A", 45), ("B", 80), ("C", 7200)],
  }

  expect_all_delivered(store, "C B A")
}

test "a later flight has the places that a sooner one doesn't need" with scenarios {
  store = Store {
    lanes: ["B1 B2 A1", "B3 B4 B5"],
    loop_capacity: 6,
    closings: [("A", 45), ("B", 46)],
  }

  expect_all_delivered(store, "A B")
}

test "a lane is held no more places than its gate can start in one trip" with scenarios {
  store = Store {
    lanes: ["A1 A2 A3 A4 A5 A6 A7 A8", "B1 B2 B3 B4 B5 B6 B7 B8"],
    loop_capacity: 6,
    release_seconds: 10,
    ride_seconds: 10,
    closings: [("A", 90), ("B", 91)],
  }

  expect_all_delivered(store, "A B")
}

test "no place is held for a lane that's known to be stuck" with scenarios {
  store = Store {
    lanes: ["A1 A2 A3", "B1 B2 B3 B4"],
    loop_capacity: 2,
    closings: [("A", 100), ("B", 101)],
    stuck: [Stuck { lane: "L1" }],
  }

  stdout = """
    A1  A  missed     in lane L1, position 1
    A2  A  missed     in lane L1, position 2
    A3  A  missed     in lane L1, position 3
    B1  B  delivered  at its flight
    B2  B  delivered  at its flight
    B3  B  delivered  at its flight
    B4  B  delivered  at its flight
    4 delivered, 0 stored, 0 diverted, 3 missed
    lane L1 is still stuck

    """

  with_store(store.json(), () => {
    expect run_command("store.json A B") == CommandResult { exit_code: 1, stdout }
  })
}

test "no place is held for a bag that can't make its flight" with scenarios {
  store = Store {
    lanes: ["A1 X1 X2 A2", "B1 B2"],
    loop_capacity: 3,
    closings: [("A", 40), ("B", 45), ("X", 7200)],
  }

  stdout = """
    A1  A  delivered  at its flight
    X1  X  stored     in lane L1, position 1
    X2  X  stored     in lane L1, position 2
    A2  A  missed     in lane L1, position 3
    B1  B  delivered  at its flight
    B2  B  delivered  at its flight
    3 delivered, 2 stored, 0 diverted, 1 missed

    """

  with_store(store.json(), () => {
    expect run_command("store.json A B") == CommandResult { exit_code: 1, stdout }
  })
}

test "an unreadable tag is found only if its bag is released" with scenarios {
  store = Store { lanes: ["A1 c1"], unreadable: ["A1", "c1"] }
  stdout = """
    A1  A  diverted  at inspection: unreadable tag
    c1  c  stored    in lane L1, position 1
    0 delivered, 1 stored, 1 diverted, 0 missed

    """

  with_store(store.json(), () => {
    expect run_command("store.json A") == CommandResult { exit_code: 1, stdout }
  })
}

// c1 is really in L2 and d1 in L3. Finding c2 in c1's place only shows that c1 isn't there.
test "a misplaced bag that's never released is reported where the record has it" with scenarios {
  store = Store { lanes: ["c1 A1", "d1", "c2"], swapped: [("c1", "c2"), ("c1", "d1")] }
  stdout = """
    c1  c  stored     probably in lane L3, position 1
    A1  A  delivered  at its flight
    d1  d  stored     in lane L2, position 1
    c2  c  diverted   at inspection: out of order
    1 delivered, 2 stored, 1 diverted, 0 missed

    """

  with_store(store.json(), () => {
    expect run_command("store.json A") == CommandResult { stdout }
  })
}

// A1 is really in L3. Finding X1 in its place only suggests that it's in X1's.
test "a missed bag that a correction has moved is only probably there" with scenarios {
  store = Store {
    lanes: ["A1", "X1", "X2"],
    loop_capacity: 3,
    closings: [("A", 40), ("X", 7200)],
    swapped: [("A1", "X1"), ("A1", "X2")],
  }

  stdout = """
    A1  A  missed    probably in lane L2, position 1
    X1  X  diverted  at inspection: out of order
    X2  X  stored    in lane L3, position 1
    0 delivered, 1 stored, 1 diverted, 1 missed

    """

  with_store(store.json(), () => {
    expect run_command("store.json A") == CommandResult { exit_code: 1, stdout }
  })
}

// Corrections move both X1 and X3 to where they really are, but only X1 is then scanned.
test "even a right guess is only probable until the bag is scanned as expected" with scenarios {
  store = Store {
    lanes: ["X1 A1 Z1", "X2 A2", "X3 A3 Z2", "X4"],
    loop_capacity: 1,
    closings: [("A", 1000), ("X", 5000), ("Z", 9000)],
    swapped: [("X1", "X2"), ("X3", "X4")],
  }

  stdout = """
    X1  X  stored     in lane L2, position 1
    A1  A  delivered  at its flight
    Z1  Z  stored     in lane L1, position 1
    X2  X  diverted   at inspection: out of order
    A2  A  delivered  at its flight
    X3  X  stored     probably in lane L4, position 1
    A3  A  delivered  at its flight
    Z2  Z  stored     in lane L3, position 1
    X4  X  diverted   at inspection: out of order
    3 delivered, 4 stored, 2 diverted, 0 missed

    """

  with_store(store.json(), () => {
    expect run_command("store.json A") == CommandResult { stdout }
  })
}

// L2's second release is reserved at 32 s, and a correction changes its front bag at 35 s.
test "a wave's bag that a correction puts at a busy gate goes to its flight" with scenarios {
  store = Store {
    lanes: ["A1", "c1 c2 A2"],
    closings: [("A", 7200), ("c", 20000)],
    swapped: [("A1", "c2")],
    stuck: [Stuck { lane: "L2", until: 27 }],
  }

  stdout = """
        5s  lane L1 releases c2 out of order, for inspection
        5s  lane L2 is stuck
       27s  lane L2 is cleared
       32s  lane L2 releases c1, for lane L1
       35s  c2 reaches inspection
       37s  lane L2 releases A1, for flight A
       42s  lane L2 releases A2, for flight A
       62s  c1 reaches lane L1
       67s  A1 reaches flight A
       72s  A2 reaches flight A
    A1  A  delivered  at its flight
    c1  c  stored     in lane L1, position 1
    c2  c  diverted   at inspection: out of order
    A2  A  delivered  at its flight
    2 delivered, 1 stored, 1 diverted, 0 missed
    lane L2 was stuck, and has been cleared

    """

  with_store(store.json(), () => {
    expect run_command("--log store.json A") == CommandResult { stdout }
  })
}

test "any other bag that a correction puts at a busy gate is stored again" with scenarios {
  store = Store {
    lanes: ["c1 A2", "c2 A1"],
    closings: [("A", 7200), ("c", 20000)],
    swapped: [("c1", "A1")],
    stuck: [Stuck { lane: "L2", until: 27 }],
  }

  stdout = """
        5s  lane L1 releases A1 out of order, for inspection
        5s  lane L2 is stuck
       10s  lane L1 releases A2, for flight A
       27s  lane L2 is cleared
       32s  lane L2 releases c2, for lane L1
       35s  A1 reaches inspection
       37s  lane L2 releases c1, for lane L1
       40s  A2 reaches flight A
       62s  c2 reaches lane L1
       67s  c1 reaches lane L1
    c1  c  stored     in lane L1, position 2
    A2  A  delivered  at its flight
    c2  c  stored     in lane L1, position 1
    A1  A  diverted   at inspection: out of order
    1 delivered, 2 stored, 1 diverted, 0 missed
    lane L2 was stuck, and has been cleared

    """

  with_store(store.json(), () => {
    expect run_command("--log store.json A") == CommandResult { exit_code: 1, stdout }
  })
}

test "the bags in a lane that stays stuck are missed, and the lane is named" with scenarios {
  store = Store {
    lanes: ["A1", "A2"],
    stuck: [Stuck { lane: "L1" }, Stuck { lane: "L2", until: 60 }],
  }

  stdout = """
    A1  A  missed     in lane L1, position 1
    A2  A  delivered  at its flight
    1 delivered, 0 stored, 0 diverted, 1 missed
    lane L1 is still stuck
    lane L2 was stuck, and has been cleared

    """

  with_store(store.json(), () => {
    expect run_command("store.json A") == CommandResult { exit_code: 1, stdout }
  })
}

test "a lane isn't called cleared while a second fault keeps it stuck" with scenarios {
  stuck: List<Stuck> = each(
    [Stuck { lane: "L1", until: 580 }, Stuck { lane: "L1" }],
    [Stuck { lane: "L1" }, Stuck { lane: "L1", until: 580 }],
    [Stuck { lane: "L1", from: 580 }, Stuck { lane: "L1", until: 580 }],
  )
  store = Store { lanes: ["A1"], stuck }
  stdout = """
        5s  lane L1 is stuck
    A1  A  missed  in lane L1, position 1
    0 delivered, 0 stored, 0 diverted, 1 missed
    lane L1 is still stuck

    """

  with_store(store.json(), () => {
    expect run_command("--log store.json A") == CommandResult { exit_code: 1, stdout }
  })
}

test "--log lists every movement before the report" with scenarios {
  store = Store {
    lanes: ["c1 A1 d1", "B1", "."],
    unreadable: ["A1"],
    swapped: [("d1", "B1")],
    stuck: [Stuck { lane: "L2", until: 20 }],
  }

  stdout = """
        5s  lane L1 releases c1, for lane L3
        5s  lane L2 is stuck
       10s  lane L1 releases a bag with an unreadable tag, for inspection
       20s  lane L2 is cleared
       25s  lane L2 releases d1 out of order, for inspection
       35s  c1 reaches lane L3
       40s  A1 reaches inspection
       55s  d1 reaches inspection
       60s  lane L1 releases B1, for flight B
       90s  B1 reaches flight B
    c1  c  stored     in lane L3, position 1
    A1  A  diverted   at inspection: unreadable tag
    d1  d  diverted   at inspection: out of order
    B1  B  delivered  at its flight
    1 delivered, 1 stored, 2 diverted, 0 missed
    lane L2 was stuck, and has been cleared

    """

  with_store(store.json(), () => {
    expect run_command("--log store.json A B") == CommandResult { exit_code: 1, stdout }
  })
}

test "a bag is inspected, and comes back just in time for its flight" with scenarios {
  store = Store {
    lanes: ["A1"],
    loop_capacity: 2,
    closings: [("A", 130)],
    desks: Desks { count: 1, seconds: 60 },
    unreadable: ["A1"],
  }

  stdout = """
        5s  lane L1 releases a bag with an unreadable tag, for inspection
       35s  A1 reaches inspection
       95s  A1 is inspected
      100s  inspection releases A1, for flight A
      130s  A1 reaches flight A
    A1  A  delivered  at its flight, after inspection
    1 delivered, 0 stored, 0 diverted, 0 missed

    """

  with_store(store.json(), () => {
    expect run_command("--log store.json A") == CommandResult { stdout }
    expect run_command("- A", input: store.json().replace(`"desks":1`, `"desks":0`))
      == CommandResult {
        exit_code: 2,
        stderr: "early-bags: \"inspection.desks\": must be at least 1\n",
      }
  })
}

test "a place is held for an inspected bag while inspection's gate is busy" with scenarios {
  store = Store {
    lanes: ["A1", "A2", "B1 B2", "B3 B4"],
    loop_capacity: 2,
    closings: [("A", 110), ("B", 7200)],
    desks: Desks { count: 2, seconds: 35 },
    unreadable: ["A1", "A2"],
  }

  stdout = """
    A1  A  delivered  at its flight, after inspection
    A2  A  delivered  at its flight, after inspection
    B1  B  delivered  at its flight
    B2  B  delivered  at its flight
    B3  B  delivered  at its flight
    B4  B  delivered  at its flight
    6 delivered, 0 stored, 0 diverted, 0 missed

    """

  with_store(store.json(), () => {
    expect run_command("store.json A B") == CommandResult { stdout }
  })
}

test "a desk passes over a bag that's too late, and the others are stored again" with scenarios {
  store = Store {
    lanes: ["c1 c2 D1 A1 B1"],
    loop_capacity: 6,
    closings: [("A", 189), ("B", 190), ("D", 900), ("c", 9000)],
    desks: Desks { count: 1, seconds: 60 },
    unreadable: ["c1", "c2", "D1", "A1", "B1"],
  }

  stdout = """
        5s  lane L1 releases a bag with an unreadable tag, for inspection
       10s  lane L1 releases a bag with an unreadable tag, for inspection
       15s  lane L1 releases a bag with an unreadable tag, for inspection
       20s  lane L1 releases a bag with an unreadable tag, for inspection
       25s  lane L1 releases a bag with an unreadable tag, for inspection
       35s  c1 reaches inspection
       40s  c2 reaches inspection
       45s  D1 reaches inspection
       50s  A1 reaches inspection
       55s  B1 reaches inspection
      110s  A1 is inspected
      115s  inspection releases A1, for flight A
      145s  A1 reaches flight A
      170s  D1 is inspected
      175s  inspection releases D1, for flight D
      205s  D1 reaches flight D
      230s  c1 is inspected
      235s  inspection releases c1, for lane L1
      265s  c1 reaches lane L1
      290s  c2 is inspected
      295s  inspection releases c2, for lane L1
      325s  c2 reaches lane L1
    c1  c  stored     in lane L1, position 1, after inspection
    c2  c  stored     in lane L1, position 2, after inspection
    D1  D  delivered  at its flight, after inspection
    A1  A  delivered  at its flight, after inspection
    B1  B  diverted   at inspection: unreadable tag
    2 delivered, 2 stored, 1 diverted, 0 missed

    """

  with_store(store.json(), () => {
    expect run_command("--log store.json A B D") == CommandResult { exit_code: 1, stdout }
  })
}

// A1 reaches the only desk 5 s after c1.
test "a desk is held for a riding bag that can't wait out another's inspection" with scenarios {
  store = Store {
    lanes: ["c1 A1"],
    closings: [("A", each(135, 150, 189)), ("c", 20000)],
    desks: Desks { count: 1, seconds: 60 },
    unreadable: ["c1", "A1"],
  }

  stdout = """
        5s  lane L1 releases a bag with an unreadable tag, for inspection
       10s  lane L1 releases a bag with an unreadable tag, for inspection
       35s  c1 reaches inspection
       40s  A1 reaches inspection
      100s  A1 is inspected
      105s  inspection releases A1, for flight A
      135s  A1 reaches flight A
      160s  c1 is inspected
      165s  inspection releases c1, for lane L1
      195s  c1 reaches lane L1
    c1  c  stored     in lane L1, position 1, after inspection
    A1  A  delivered  at its flight, after inspection
    1 delivered, 1 stored, 0 diverted, 0 missed

    """

  with_store(store.json(), () => {
    expect run_command("--log store.json A") == CommandResult { stdout }
  })
}

test "no desk is held for a bag that can wait" with scenarios {
  store = Store {
    lanes: ["c1 A1"],
    closings: [("A", 190), ("c", 20000)],
    desks: Desks { count: 1, seconds: 60 },
    unreadable: ["c1", "A1"],
  }

  stdout = """
        5s  lane L1 releases a bag with an unreadable tag, for inspection
       10s  lane L1 releases a bag with an unreadable tag, for inspection
       35s  c1 reaches inspection
       40s  A1 reaches inspection
       95s  c1 is inspected
      100s  inspection releases c1, for lane L1
      130s  c1 reaches lane L1
      155s  A1 is inspected
      160s  inspection releases A1, for flight A
      190s  A1 reaches flight A
    c1  c  stored     in lane L1, position 1, after inspection
    A1  A  delivered  at its flight, after inspection
    1 delivered, 1 stored, 0 diverted, 0 missed

    """

  with_store(store.json(), () => {
    expect run_command("--log store.json A") == CommandResult { stdout }
  })
}

// The record takes A1 for c3 until it arrives.
test "one of two desks is held for a bag that's known only by its scan" with scenarios {
  store = Store {
    lanes: ["c1 c2 c3 A2", "A1"],
    loop_capacity: 6,
    closings: [("A", 150), ("c", 20000)],
    desks: Desks { count: 2, seconds: 60 },
    unreadable: ["c1", "c2"],
    swapped: [("c3", "A1")],
    stuck: [Stuck { lane: "L2" }],
  }

  stdout = """
        5s  lane L1 releases a bag with an unreadable tag, for inspection
        5s  lane L2 is stuck
       10s  lane L1 releases a bag with an unreadable tag, for inspection
       15s  lane L1 releases A1 out of order, for inspection
       20s  lane L1 releases A2, for flight A
       35s  c1 reaches inspection
       40s  c2 reaches inspection
       45s  A1 reaches inspection
       50s  A2 reaches flight A
       95s  c1 is inspected
      100s  inspection releases c1, for lane L1
      105s  A1 is inspected
      110s  inspection releases A1, for flight A
      130s  c1 reaches lane L1
      140s  A1 reaches flight A
      155s  c2 is inspected
      160s  inspection releases c2, for lane L1
      190s  c2 reaches lane L1
    c1  c  stored     in lane L1, position 1, after inspection
    c2  c  stored     in lane L1, position 2, after inspection
    c3  c  stored     probably in lane L2, position 1
    A2  A  delivered  at its flight
    A1  A  delivered  at its flight, after inspection
    2 delivered, 3 stored, 0 diverted, 0 missed
    lane L2 is still stuck

    """

  with_store(store.json(), () => {
    expect run_command("--log store.json A") == CommandResult { stdout }
  })
}

// The only lane sticks once c1 and A1 have left it for inspection.
test "a bag with no working lane stays at inspection, and holds up no other" with scenarios {
  store = Store {
    lanes: ["c1 A1 A2"],
    loop_capacity: 3,
    closings: [("c", 9000)],
    desks: Desks { count: 1, seconds: 20 },
    unreadable: ["c1", "A1"],
    stuck: [Stuck { lane: "L1", from: 12 }],
  }

  stdout = """
    c1  c  diverted   at inspection: unreadable tag
    A1  A  delivered  at its flight, after inspection
    A2  A  missed     in lane L1, position 1
    1 delivered, 0 stored, 1 diverted, 1 missed
    lane L1 is still stuck

    """

  with_store(store.json(), () => {
    expect run_command("store.json A") == CommandResult { exit_code: 1, stdout }
  })
}

test "an inspected bag is stored once a lane is cleared" with scenarios {
  store = Store {
    lanes: ["c1 A1 A2"],
    loop_capacity: 3,
    closings: [("c", 9000)],
    desks: Desks { count: 1, seconds: 20 },
    unreadable: ["c1", "A1"],
    stuck: [Stuck { lane: "L1", from: 12, until: 300 }],
  }

  stdout = """
    c1  c  stored     in lane L1, position 1, after inspection
    A1  A  delivered  at its flight, after inspection
    A2  A  delivered  at its flight
    2 delivered, 1 stored, 0 diverted, 0 missed
    lane L1 was stuck, and has been cleared

    """

  with_store(store.json(), () => {
    expect run_command("store.json A") == CommandResult { stdout }
  })
}

test "a bag that's going back to storage takes no place that a flight needs" with scenarios {
  store = Store {
    lanes: ["c1 A1 A2 A3 A4"],
    loop_capacity: 3,
    ride_seconds: 9,
    closings: [("A", 34), ("c", 9000)],
    desks: Desks { count: 1, seconds: 2 },
    unreadable: ["c1"],
  }

  stdout = """
    c1  c  stored     in lane L1, position 1, after inspection
    A1  A  delivered  at its flight
    A2  A  delivered  at its flight
    A3  A  delivered  at its flight
    A4  A  delivered  at its flight
    4 delivered, 1 stored, 0 diverted, 0 missed

    """

  with_store(store.json(), () => {
    expect run_command("store.json A") == CommandResult { stdout }
  })
}

test "a draining lane is dug only as far as the wave's last bag" with scenarios {
  store = Store {
    lanes: ["~c1 A1 d1 c2", ". . ."],
    loop_capacity: 2,
    closings: [("c", 5000), ("d", 9000)],
  }

  stdout = """
    c1  c  stored     in lane L2, position 1
    A1  A  delivered  at its flight
    d1  d  stored     in lane L1, position 1
    c2  c  stored     in lane L1, position 2
    1 delivered, 3 stored, 0 diverted, 0 missed
    lane L1 is draining: 2 left

    """

  with_store(store.json(), () => {
    expect run_command("store.json A") == CommandResult { stdout }
  })
}

test "a lane that began empty is drained, and one that isn't draining has no line" with scenarios {
  store = Store {
    lanes: ["d1 A1", "c1 .", "~. ."],
    loop_capacity: 1,
    closings: [("c", 5000), ("d", 9000)],
  }

  stdout = """
    d1  d  stored     in lane L2, position 2
    A1  A  delivered  at its flight
    c1  c  stored     in lane L2, position 1
    1 delivered, 2 stored, 0 diverted, 0 missed
    lane L3 is drained

    """

  with_store(store.json().replace(`"L2",`, `"L2","draining":false,`), () => {
    expect run_command("store.json A") == CommandResult { stdout }
  })
}

test "the lines on draining lanes follow those on stuck ones, and a lane can have both"
    with scenarios {
  store = Store {
    lanes: ["~A1", "~A2 c1", "A3 ."],
    loop_capacity: 2,
    closings: [("c", 5000), ("d", 9000)],
    stuck: [Stuck { lane: "L2" }, Stuck { lane: "L3", until: 50 }],
  }

  stdout = """
    A1  A  delivered  at its flight
    A2  A  missed     in lane L2, position 1
    c1  c  stored     in lane L2, position 2
    A3  A  delivered  at its flight
    2 delivered, 1 stored, 0 diverted, 1 missed
    lane L2 is still stuck
    lane L3 was stuck, and has been cleared
    lane L1 is drained
    lane L2 is draining: 2 left

    """

  with_store(store.json(), () => {
    expect run_command("store.json A") == CommandResult { exit_code: 1, stdout }
  })
}

test "a bag in the way leaves a draining lane, though that would be its best fit" with scenarios {
  store = Store {
    lanes: ["~c1 A1 .", "d1 ."],
    loop_capacity: 1,
    closings: [("c", 5000), ("d", 9000)],
  }

  stdout = """
        5s  lane L1 releases c1, for lane L2
       35s  c1 reaches lane L2
       40s  lane L1 releases A1, for flight A
       70s  A1 reaches flight A
    c1  c  stored     in lane L2, position 2
    A1  A  delivered  at its flight
    d1  d  stored     in lane L2, position 1
    1 delivered, 2 stored, 0 diverted, 0 missed
    lane L1 is drained

    """

  with_store(store.json(), () => {
    expect run_command("--log store.json A") == CommandResult { stdout }
  })
}

test "when every lane has a bag that leaves later, a tie goes to the latest" with scenarios {
  store = Store {
    lanes: ["~c1 A1", "d1 .", "e1 ."],
    closings: [("A", 7200), ("c", 8000), ("d", 8001), ("e", 20000)],
  }

  stdout = """
    c1  c  stored     in lane L3, position 2
    A1  A  delivered  at its flight
    d1  d  stored     in lane L2, position 1
    e1  e  stored     in lane L3, position 1
    1 delivered, 3 stored, 0 diverted, 0 missed
    lane L1 is drained

    """

  with_store(store.json(), () => {
    expect run_command("store.json A") == CommandResult { stdout }
  })
}

test "draining lanes are passed over for another lane's bag" with scenarios {
  store = Store {
    lanes: ["d1 A1", "~c1 .", "~. ."],
    loop_capacity: 1,
    closings: [("c", 5000), ("d", 9000)],
  }

  stdout = """
    d1  d  stored     in lane L1, position 1
    A1  A  delivered  at its flight
    c1  c  stored     in lane L2, position 1
    1 delivered, 2 stored, 0 diverted, 0 missed
    lane L2 is draining: 1 left
    lane L3 is drained

    """

  with_store(store.json(), () => {
    expect run_command("store.json A") == CommandResult { stdout }
  })
}

test "a bag from inspection doesn't go back to the draining lane that it left" with scenarios {
  store = Store {
    lanes: ["~c1 A1", "d1 ."],
    loop_capacity: 2,
    closings: [("c", 5000), ("d", 9000)],
    desks: Desks { count: 1, seconds: 60 },
    unreadable: ["c1"],
  }

  stdout = """
        5s  lane L1 releases a bag with an unreadable tag, for inspection
       10s  lane L1 releases A1, for flight A
       35s  c1 reaches inspection
       40s  A1 reaches flight A
       95s  c1 is inspected
      100s  inspection releases c1, for lane L2
      130s  c1 reaches lane L2
    c1  c  stored     in lane L2, position 2, after inspection
    A1  A  delivered  at its flight
    d1  d  stored     in lane L2, position 1
    1 delivered, 2 stored, 0 diverted, 0 missed
    lane L1 is drained

    """

  with_store(store.json(), () => {
    expect run_command("--log store.json A") == CommandResult { stdout }
  })
}

test "a bag stays at inspection while only a draining lane has room" with scenarios {
  store = Store {
    lanes: ["~A1 A2 .", "d1"],
    loop_capacity: 2,
    closings: [("c", 5000), ("d", 9000)],
    desks: Desks { count: 1, seconds: 60 },
    swapped: [("A2", "d1")],
    stuck: [Stuck { lane: "L2" }],
  }

  stdout = """
    A1  A  delivered  at its flight
    A2  A  missed     probably in lane L2, position 1
    d1  d  diverted   at inspection: out of order
    1 delivered, 0 stored, 1 diverted, 1 missed
    lane L2 is still stuck
    lane L1 is drained

    """

  with_store(store.json(), () => {
    expect run_command("store.json A") == CommandResult { exit_code: 1, stdout }
  })
}

test "a bag that's riding back to a draining lane is rerouted once another has room"
    with scenarios {
  store = Store { lanes: ["~c1 A1", "A2"], closings: [("c", 5000), ("d", 9000)] }
  stdout = """
        5s  lane L1 releases c1, for lane L1
        5s  lane L2 releases A2, for flight A
        5s  c1 is rerouted to lane L2
       10s  lane L1 releases A1, for flight A
       35s  c1 reaches lane L2
       35s  A2 reaches flight A
       40s  A1 reaches flight A
    c1  c  stored     in lane L2, position 1
    A1  A  delivered  at its flight
    A2  A  delivered  at its flight
    2 delivered, 1 stored, 0 diverted, 0 missed
    lane L1 is drained

    """

  with_store(store.json(), () => {
    expect run_command("--log store.json A") == CommandResult { stdout }
  })
}

test "the bag that was released first is rerouted, and only to a working lane" with scenarios {
  store = Store {
    lanes: ["~c1 c2 A1", "A2"],
    closings: [("c", 5000), ("d", 9000)],
    stuck: [Stuck { lane: "L2", until: 22 }],
  }

  stdout = """
        5s  lane L1 releases c1, for lane L1
        5s  lane L2 is stuck
       10s  lane L1 releases c2, for lane L1
       15s  lane L1 releases A1, for flight A
       22s  lane L2 is cleared
       27s  lane L2 releases A2, for flight A
       27s  c1 is rerouted to lane L2
       35s  c1 reaches lane L2
       40s  c2 reaches lane L1
       45s  A1 reaches flight A
       57s  A2 reaches flight A
    c1  c  stored     in lane L2, position 1
    c2  c  stored     in lane L1, position 1
    A1  A  delivered  at its flight
    A2  A  delivered  at its flight
    2 delivered, 2 stored, 0 diverted, 0 missed
    lane L2 was stuck, and has been cleared
    lane L1 is draining: 1 left

    """

  with_store(store.json(), () => {
    expect run_command("--log store.json A") == CommandResult { stdout }
  })
}

test "a draining field that's neither true nor false is bad input" with scenarios {
  store = Store { lanes: ["~A1"], loop_capacity: 1, closings: [("c", 5000), ("d", 9000)] }
  with_store(store.json().replace("true", `"yes"`), () => {
    expect run_command("store.json A") == CommandResult {
      exit_code: 2,
      stderr: "early-bags: \"lanes[0].draining\": must be true or false\n",
    }
  })
}

test "an empty store has only totals" with scenarios {
  store = Store { lanes: [] }
  with_store(store.json(), () => {
    expect run_command("store.json A")
      == CommandResult { stdout: "0 delivered, 0 stored, 0 diverted, 0 missed\n" }
  })
}

test "bad input is refused before anything moves" with scenarios {
  store = Store { lanes: ["A1"] }
  with_store(store.json(), () => {
    expect run_command("store.json X")
      == CommandResult { exit_code: 2, stderr: "early-bags: there's no flight named X\n" }
    expect run_command("x A")
      == CommandResult { exit_code: 2, stderr: "early-bags: \"x\": no such file or folder\n" }
    expect run_command("- A", input: "[").exit_code == 2
    expect run_command("store.json").exit_code == 2
  })
}

test "a reader that goes away ends the tool with 141" with scenarios {
  store = Store { lanes: ["A1"] }
  with_store(store.json(), () => {
    process = start_command("store.json A")
    process.close_output()
    expect process.wait_for_exit(1m) == 141
  })
}
