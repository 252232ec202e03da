import ./inspection { Desks }
import ./samples { Store, Stuck }

// Each arrival as "SECOND TAG PLACE".
fn arrivals(store: Store) -> List<Text> {
  start = store.scenario()
  run(start).events.filter_map(event => {
    :arrived(ride) = event.change else return none
    place = match ride.to {
      :flight(_) => "flight"
      :lane(id) => start.site.lane_names[id]
      :inspection(diversion) => diversion.name
    }

    "{event.time} {start.site.tags[ride.bag.id]} {place}"
  })
}

test "several lanes release at once" {
  expect arrivals(Store { lanes: ["A1 A4", "A2", "A3"] })
    == ["35 A1 flight", "35 A2 flight", "35 A3 flight", "40 A4 flight"]
}

test "lanes wait for room on the loop, and the flight that closes first goes first" {
  expect arrivals(Store { lanes: ["B1", "A1", "A2"], loop_capacity: 1 })
    == ["35 A1 flight", "70 A2 flight", "105 B1 flight"]
}

test "bags in the way are stored again, and those behind the wave's last bag stay put" {
  expect arrivals(Store { lanes: ["d1 c1 A1 e1", "c2 .", "."] })
    == ["35 d1 L2", "40 c1 L3", "45 A1 flight"]
}

test "two lanes that want the last free place don't both get it" {
  expect simulate(only: [], () => arrivals(Store { lanes: ["d1 A1 e1", "d2 A2 e2", "c1 ."] }))
    == ["35 d1 L3", "35 d2 L2", "40 A1 flight", "40 A2 flight"]
}

test "a full store with room for one bag on the loop is still dug out" {
  expect arrivals(Store { lanes: ["c1 d1 A1", "e1"], loop_capacity: 1 })
    == ["35 c1 L1", "70 d1 L1", "105 A1 flight"]
}

test "a draining lane takes its own bag back if no other lane can, so the wave isn't held up" {
  other = each("d1", "~d1 .", "~.")
  expect arrivals(Store { lanes: ["~c1 A1", other], closings: [("A", 40)] })
    == ["35 c1 L1", "40 A1 flight"]
}

test "a draining lane takes its own bag back once the only lane with room is found stuck" {
  expect arrivals(Store { lanes: ["~c1 c2 A1", "A2 . ."], stuck: [Stuck { lane: "L2" }] })
    == ["35 c1 L2", "40 c2 L1", "45 A1 flight"]
}

test "two draining lanes that want the last free place don't both get it, and neither waits" {
  expect simulate(only: [], () => arrivals(Store { lanes: ["~d1 A1", "~d2 A2", "c1 ."] }))
    == ["35 d1 L3", "35 d2 L2", "40 A1 flight", "40 A2 flight"]
}

// L2 has no room until its bag comes out, 5 s after it's cleared.
test "a bag is rerouted until the second before it arrives" {
  cleared = each(29, 30)
  store = Store { lanes: ["~c1 A1", "A2"], stuck: [Stuck { lane: "L2", until: cleared }] }
  expect arrivals(store)[0] == if cleared == 29 { "35 c1 L2" } else { "35 c1 L1" }
}

// c2 and c1 both come out at 10 s, c2 first as its lane's deadline is sooner. L3 has room from
// 25 s.
test "of two bags released in one second, the one whose lane is listed first is rerouted" {
  store = Store {
    lanes: ["~B1 c1 B2", "~A1 c2 A2", "A3"],
    loop_capacity: 9,
    stuck: [Stuck { lane: "L3", until: 20 }],
  }

  expect simulate(only: [], () => arrivals(store)).filter(line => line.contains(" c"))
    == ["40 c2 L2", "40 c1 L3"]
}

// L2's only place comes free at 5 s, when L3's next bag would fit there too.
test "a riding bag gets a free place before a new release does" {
  store = Store { lanes: ["~c1 A1", "A2", "~A3 c2 A4"], loop_capacity: 9 }
  expect arrivals(store).filter(line => line.contains(" c")) == ["35 c1 L2", "40 c2 L3"]
}

test "a bag stays in its lane if its flight closes while it waits for the loop" {
  expect arrivals(Store { lanes: ["A1", "A2", "A3"], loop_capacity: 1, closings: [("A", 104)] })
    == ["35 A1 flight", "70 A2 flight"]
}

test "a bag is delivered in the second that its flight closes, but no later" {
  expect arrivals(Store { lanes: ["c1 A1 A2"], closings: [("A", 40)] })
    == ["35 c1 L1", "40 A1 flight"]
}

// The tags of a flight's bags that end up in a lane.
fn left_behind(store: Store, wave: [Text], flight: Str) -> List<Text> {
  start = store.scenario(wave)
  tags = run(start).account.lanes.flat_map(lane => lane.bags.map(bag => start.site.tags[bag.id]))
  tags.filter(tag => tag.starts_with(flight)).sorted()
}

// This test and the next are README.md's warnings about calling later flights.
test "a third flight can take a place that's spare at first, and that the second later lacks" {
  store = Store {
    lanes: ["A1 A2 A3 A4 A5 A6", "B1 B2 B3 B4 B5 B6", "C1"],
    loop_capacity: 9,
    ride_seconds: 10,
    closings: [("A", 40), ("B", 41), ("C", 7200)],
  }

  expect left_behind(store, ["A", "B"], "B").is_empty()
  expect left_behind(store, ["A", "B", "C"], "B") == ["B6"]
}

test "digging for a later flight can revive a hopeless bag, and cost another its place" {
  store = Store { lanes: ["B1 B2 B3 B4 A1", "B5 B6 A2"], closings: [("A", 60), ("B", 7200)] }

  expect left_behind(store, ["A"], "A") == ["A1"]
  expect left_behind(store, ["A", "B"], "A") == ["A1", "A2"]
}

// This is README.md's warning.
test "one flight's bags can cost each other the flight, though either could make it" {
  store = Store {
    lanes: ["c1 c2 A1", "c3 c4 A2"],
    loop_capacity: 3,
    closings: [("A", 45), ("c", 20000)],
  }

  expect left_behind(store, ["A"], "A") == ["A1", "A2"]
  expect left_behind(Store { ..store, lanes: ["c1 c2 A1", "c3 c4 c5"] }, ["A"], "A").is_empty()
}

test "a store with no lanes or none of the wave's bags has nothing to do" {
  expect arrivals(Store { lanes: [] }).is_empty()
  expect arrivals(Store { lanes: ["", "c1 ."] }).is_empty()
}

test "a bag with an unreadable tag goes to inspection, whether or not it's in the wave" {
  expect arrivals(Store { lanes: ["c1 A1 A2"], unreadable: ["c1", "A1"] })
    == ["35 c1 unreadable", "40 A1 unreadable", "45 A2 flight"]
}

test "the place that a diverted bag had reserved goes to the next one" {
  expect arrivals(Store { lanes: ["d1 d2 A1 e1", "c1 ."], unreadable: ["d1"] })
    == ["35 d1 unreadable", "40 d2 L2", "45 A1 flight"]
}

test "two neighbors in each other's places both go to inspection" {
  expect arrivals(Store { lanes: ["c1 A1 A2"], swapped: [("c1", "A1")] })
    == ["35 A1 out_of_order", "40 c1 out_of_order", "45 A2 flight"]
}

test "a wave's bag is fetched from another lane once inspection shows that it's there" {
  expect arrivals(Store { lanes: ["A1", "c1 c2"], swapped: [("A1", "c2")] })
    == ["35 c2 out_of_order", "70 c1 L1", "75 A1 flight"]
}

test "a misplaced bag is followed through a chain of wrong records" {
  store = Store { lanes: ["A1", "c1", "c2"], swapped: [("A1", "c1"), ("A1", "c2")] }

  expect arrivals(store) == ["35 c1 out_of_order", "70 c2 out_of_order", "105 A1 flight"]
}

test "a misplaced bag with an unreadable tag isn't mistaken for the expected one" {
  store = Store { lanes: ["A1", "c1"], unreadable: ["c1"], swapped: [("A1", "c1")] }

  expect arrivals(store) == ["35 c1 unreadable", "70 A1 flight"]
}

// B1 is identified at 35 s, when a place on flight B is reserved for what's really A1.
test "a correction in the very second that a bag comes out is too late for it" {
  store = Store { lanes: ["A1", "c1 c2 c3 c4 c5 c6 B1"], loop_capacity: 9, swapped: [("A1", "B1")] }

  expect arrivals(store).filter(line => not line.contains(" c"))
    == ["35 B1 out_of_order", "65 A1 out_of_order"]
}

// L2's release runs from 32 s to 37 s. At 35 s a correction shows that it's really A1's.
test "a rebooked bag flies if it can make its flight by the release that has already begun" {
  store = Store {
    lanes: ["A1", "c1 B1"],
    swapped: [("A1", "c1")],
    stuck: [Stuck { lane: "L2", until: 32 }],
  }

  expect arrivals(Store { ..store, closings: [("A", 67)] })
    == ["35 c1 out_of_order", "67 A1 flight", "72 B1 flight"]
  expect arrivals(Store { ..store, closings: [("A", 66)] })
    == ["35 c1 out_of_order", "67 A1 L1", "72 B1 flight"]
}

// At 35 s, a correction puts d1 at the front of L2. That leaves L2 empty, and c2 is a closer fit.
test "a rebooked bag isn't ranked as if it were in front of itself" {
  store = Store {
    lanes: ["d1 A1 e1", "A2", "c2 ."],
    swapped: [("d1", "A2")],
    stuck: [Stuck { lane: "L2", until: 32 }],
  }

  expect arrivals(store) == ["35 A2 out_of_order", "40 A1 flight", "67 d1 L3"]
}

// At 35 s, corrections put c1 at the front of L4, and then c2 at that of L3. L5 has one place.
test "two releases that are rebooked in one second go in the lanes' order" {
  store = Store {
    lanes: ["~c1 A1", "~c2 A2", "~A3", "~A4", "."],
    loop_capacity: 9,
    swapped: [("c1", "A4"), ("c2", "A3")],
    stuck: [Stuck { lane: "L3", until: 33 }, Stuck { lane: "L4", until: 32 }],
  }

  expect simulate(only: [], () => arrivals(store)).last_items(2) == ["67 c1 L4", "68 c2 L5"]
}

test "a stuck lane gives its place on the loop to another" {
  store = Store { lanes: ["A1", "B1"], loop_capacity: 1, stuck: [Stuck { lane: "L1" }] }

  expect arrivals(store) == ["40 B1 flight"]
}

test "a lane carries on once it's cleared, even if it sticks again" {
  stuck: List<Stuck> = each(
    [Stuck { lane: "L1", from: 10, until: 100 }, Stuck { lane: "L1", from: 50, until: 200 }],
    [Stuck { lane: "L1", from: 10, until: 100 }, Stuck { lane: "L1", from: 103, until: 200 }],
  )
  expect arrivals(Store { lanes: ["A1 A2"], stuck }) == ["35 A1 flight", "235 A2 flight"]
}

// L1 has the closest fit for d1, but its gate is stuck from the start and for good.
test "no bag is sent to a stuck lane when one of its two faults ends" {
  store = Store {
    lanes: ["A1 c1 .", "e1 e2 e3 e4 d1 B1 e5", "."],
    loop_capacity: 9,
    closings: [("A", 50)],
    stuck: [Stuck { lane: "L1", until: 20 }, Stuck { lane: "L1", from: 10 }],
  }

  expect arrivals(store).last_items(2) == ["55 d1 L3", "60 B1 flight"]
}

test "a lane that's cleared too late for one flight still serves the next" {
  expect arrivals(Store { lanes: ["A1 B1"], stuck: [Stuck { lane: "L1", until: 566 }] })
    == ["601 A1 L1", "606 B1 flight"]
}

test "a bag that's already on its way to a lane is stored there, though the gate has stuck" {
  expect arrivals(Store { lanes: ["d1 A1 e1", "A2 c1 ."], stuck: [Stuck { lane: "L2" }] })
    == ["35 d1 L2", "40 A1 flight"]
}

test "a huge loop, and a lane that's cleared a century later, take no longer to simulate" {
  store = Store {
    lanes: ["c1 A1"],
    loop_capacity: 1 << 55,
    closings: [("A", 4_000_000_000)],
    stuck: [Stuck { lane: "L1", until: 3999999960 }],
  }

  expect arrivals(store) == ["3999999995 c1 L1", "4000000000 A1 flight"]
}

// Each finished inspection as "SECOND TAG".
fn inspections(store: Store) -> List<Text> {
  start = store.scenario()
  run(start).events.filter_map(event => {
    :inspected(bag) = event.change else return none
    "{event.time} {start.site.tags[bag.id]}"
  })
}

test "a desk takes the wave's bags by closing time, then the others, and ties by arrival" {
  store = Store {
    lanes: ["e1 d1 c1 B1 A2 A1"],
    loop_capacity: 9,
    desks: Desks { count: 1, seconds: 60 },
    unreadable: ["e1", "d1", "c1", "B1", "A2", "A1"],
  }

  expect inspections(store) == ["95 e1", "155 A2", "215 A1", "275 B1", "335 d1", "395 c1"]
}

test "several desks work at once, however many there are" {
  store = Store {
    lanes: ["A1", "A2", "A3"],
    desks: Desks { count: 2, seconds: 60 },
    unreadable: ["A1", "A2", "A3"],
  }

  expect simulate(only: [], () => inspections(store)) == ["95 A1", "95 A2", "155 A3"]
  expect inspections(Store { ..store, desks: Desks { count: Int.max_value(), seconds: 60 } })
    == ["95 A1", "95 A2", "95 A3"]
}

test "a wave's bag is inspected only if it could then make its flight" {
  store = Store {
    lanes: ["A1"],
    closings: [("A", 130)],
    desks: Desks { count: 1, seconds: 60 },
    unreadable: ["A1"],
  }

  expect inspections(store) == ["95 A1"]
  expect inspections(Store { ..store, closings: [("A", 129)] }).is_empty()
}

test "a desk that finishes as a bag arrives can choose that bag" {
  store = Store {
    lanes: ["c1 c2 A1"],
    desks: Desks { count: 1, seconds: 10 },
    unreadable: ["c1", "c2", "A1"],
  }

  expect inspections(store) == ["45 c1", "55 A1", "65 c2"]
}

// B1 reaches the desk at 35 s, and A1 at 40 s. Whichever goes second misses its flight.
test "a desk is held from a wave's bag only for one that closes strictly sooner" {
  store = Store {
    lanes: ["B1 A1"],
    closings: [("A", 899)],
    desks: Desks { count: 1, seconds: 500 },
    unreadable: ["B1", "A1"],
  }

  expect inspections(store) == ["540 A1"]
  expect inspections(Store { ..store, closings: [("A", 900)] }) == ["535 B1"]
}

test "no desk is held for a bag that would be too late even with one" {
  store = Store {
    lanes: ["c1 A1"],
    closings: [("A", 134)],
    desks: Desks { count: 1, seconds: 60 },
    unreadable: ["c1", "A1"],
  }

  expect inspections(store) == ["95 c1"]
}

test "a desk is held for each bag that needs one, and the rest are used" {
  store = Store {
    lanes: ["c1 A1", "c2 A2"],
    closings: [("A", 150)],
    desks: Desks { count: 3, seconds: 60 },
    unreadable: ["c1", "A1", "c2", "A2"],
  }

  expect simulate(only: [], () => inspections(store)) == ["95 c1", "100 A1", "100 A2", "155 c2"]
}

// The second bag out is really c2. The desk waits for it as A1, which is still in L2.
test "an unreadable bag holds a desk as the one that the record takes it for" {
  store = Store {
    lanes: ["c1 A1", "c2"],
    closings: [("A", 150)],
    desks: Desks { count: 1, seconds: 60 },
    unreadable: ["c1", "A1", "c2"],
    swapped: [("A1", "c2")],
  }

  expect inspections(store) == ["100 c1", "160 c2"]
}

// B1 comes out in A1's place. Once it's identified, the third bag on the loop is taken for A1.
test "a correction changes which unreadable bag a desk is held for" {
  store = Store {
    lanes: ["A1 c1 B1"],
    desks: Desks { count: 1, seconds: 500 },
    unreadable: ["A1", "c1", "B1"],
    swapped: [("A1", "B1")],
  }

  expect inspections(store).first() == "545 A1"
}

// This is README.md's warning. The loop has no room for A1 until c1 reaches the desk.
test "no desk is held for a bag that's still in a lane" {
  store = Store {
    lanes: ["c1 A1"],
    loop_capacity: 1,
    closings: [("A", 170)],
    desks: Desks { count: 1, seconds: 60 },
    unreadable: ["c1", "A1"],
  }

  expect inspections(store) == ["95 c1"]
}

test "a run waits for the last desk, even if that takes centuries" {
  store = Store {
    lanes: ["c1 c2 A1"],
    desks: Desks { count: 1, seconds: 4_000_000_000 },
    unreadable: ["c1", "c2", "A1"],
  }

  expect inspections(store) == ["4000000035 c1", "8000000035 c2"]
}

fn deliveries(store: Store) -> List<Text> {
  arrivals(store).filter(line => line.ends_with("flight"))
}

// A1 is inspected at 70 s, just as the loop's one place comes free.
test "in a tie, inspection goes after a bag at the front of a lane, and before a deeper one" {
  store = Store {
    lanes: ["A1", "A2", "A3"],
    loop_capacity: 1,
    desks: Desks { count: 1, seconds: 35 },
    unreadable: ["A1"],
  }

  expect deliveries(store) == ["70 A2 flight", "105 A3 flight", "140 A1 flight"]
  expect deliveries(Store { ..store, lanes: ["A1", "A2", "c1 A3"] })
    == ["70 A2 flight", "105 A1 flight", "175 A3 flight"]
}

test "an inspected bag stays at inspection if its flight closes while it waits for the loop" {
  store = Store {
    lanes: ["A1", "A2", "A3"],
    loop_capacity: 1,
    closings: [("A", 139)],
    desks: Desks { count: 1, seconds: 35 },
    unreadable: ["A1"],
  }

  expect deliveries(store) == ["70 A2 flight", "105 A3 flight"]
}

// This is README.md's warning. A1 is at its desk from 70 s to 90 s, and c1 takes the loop at 70 s.
test "a bag that's going back to storage can take the place that one at a desk will need" {
  closes = each(139, 140)
  store = Store {
    lanes: ["c1 A1"],
    loop_capacity: 1,
    closings: [("A", closes)],
    desks: Desks { count: 1, seconds: 20 },
    unreadable: ["c1", "A1"],
  }

  expect inspections(store) == ["55 c1", "90 A1"]
  expect arrivals(store).has("105 c1 L1")
  expect arrivals(store).has("140 A1 flight") == (closes == 140)
}

// Nothing leaves L2 until it's cleared at 300 s, and L1 is empty long before that.
test "an inspected bag waits for room in a lane that isn't draining, and holds up no other" {
  store = Store {
    lanes: ["~c1 A1", "B1"],
    desks: Desks { count: 1, seconds: 20 },
    unreadable: ["c1", "A1"],
    stuck: [Stuck { lane: "L2", until: 300 }],
  }

  expect arrivals(store)
    == ["35 c1 unreadable", "40 A1 unreadable", "110 A1 flight", "335 B1 flight", "340 c1 L2"]
}
