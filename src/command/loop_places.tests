// Runs the command on waves whose flights compete for places on the loop.
import server/scenarios { CommandResult }
import ../main { run_with }
import ../samples { Store, Stuck }

fn expect_all_delivered(store: Store, wave: Str) {
  tags = store.lanes.join(" ").words().map(tag => "{tag}")
  lines = tags.map(tag => "{tag}  {tag[..1]}  delivered  at its flight\n")
  stdout = "{lines.join("")}{tags.size} delivered, 0 stored, 0 diverted, 0 missed\n"
  expect run_with(store.json(), "store.json {wave}") == CommandResult { stdout }
}

test "calling a later flight doesn't make a sooner one's bag miss it" with scenarios {
  store = Store {
    lanes: ["B1 B2 A1", "B3 B4", "B5 B6"],
    loop_capacity: 3,
    closings: [("A", 60), ("B", 7200)],
  }

  expect_all_delivered(store, "A B")
}

test "places are held for each of the flights that close sooner" with scenarios {
  store = Store {
    lanes: ["C1 C2", "C3 C4 C5 B1", "C6 C7 A1", "C8 C9"],
    closings: [("A", 45), ("B", 80), ("C", 7200)],
  }

  expect_all_delivered(store, "C B A")
}

test "a later flight has the places that a sooner one doesn't need" with scenarios {
  store = Store {
    lanes: ["B1 B2 A1", "B3 B4 B5"],
    loop_capacity: 6,
    closings: [("A", 45), ("B", 46)],
  }

  expect_all_delivered(store, "A B")
}

test "a lane is held no more places than its gate can start in one trip" with scenarios {
  store = Store {
    lanes: ["A1 A2 A3 A4 A5 A6 A7 A8", "B1 B2 B3 B4 B5 B6 B7 B8"],
    loop_capacity: 6,
    release_seconds: 10,
    ride_seconds: 10,
    closings: [("A", 90), ("B", 91)],
  }

  expect_all_delivered(store, "A B")
}

test "no place is held for a lane that's known to be stuck" with scenarios {
  store = Store {
    lanes: ["A1 A2 A3", "B1 B2 B3 B4"],
    loop_capacity: 2,
    closings: [("A", 100), ("B", 101)],
    stuck: [Stuck { lane: "L1" }],
  }

  stdout = """
    A1  A  missed     in lane L1, position 1
    A2  A  missed     in lane L1, position 2
    A3  A  missed     in lane L1, position 3
    B1  B  delivered  at its flight
    B2  B  delivered  at its flight
    B3  B  delivered  at its flight
    B4  B  delivered  at its flight
    4 delivered, 0 stored, 0 diverted, 3 missed
    lane L1 is still stuck

    """

  expect run_with(store.json(), "store.json A B") == CommandResult { exit_code: 1, stdout }
}

test "no place is held for a bag that can't make its flight" with scenarios {
  store = Store {
    lanes: ["A1 X1 X2 A2", "B1 B2"],
    loop_capacity: 3,
    closings: [("A", 40), ("B", 45), ("X", 7200)],
  }

  stdout = """
    A1  A  delivered  at its flight
    X1  X  stored     in lane L1, position 1
    X2  X  stored     in lane L1, position 2
    A2  A  missed     in lane L1, position 3
    B1  B  delivered  at its flight
    B2  B  delivered  at its flight
    3 delivered, 2 stored, 0 diverted, 1 missed

    """

  expect run_with(store.json(), "store.json A B") == CommandResult { exit_code: 1, stdout }
}

test "two lanes that share the loop for one flight can both miss it" with scenarios {
  store = Store {
    lanes: ["c1 c2 A1", "c3 c4 A2"],
    loop_capacity: 3,
    closings: [("A", 45), ("c", 20000)],
  }

  stdout = """
    c1  c  stored  in lane L1, position 2
    c2  c  stored  in lane L1, position 3
    A1  A  missed  in lane L1, position 1
    c3  c  stored  in lane L2, position 3
    c4  c  stored  in lane L2, position 1
    A2  A  missed  in lane L2, position 2
    0 delivered, 4 stored, 0 diverted, 2 missed

    """

  expect run_with(store.json(), "store.json A") == CommandResult { exit_code: 1, stdout }
}
