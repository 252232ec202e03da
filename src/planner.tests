import ./samples { Store }

// A move in the store's own names.
data NamedMove { from: Text, tag: Text, to: Text }

// Plans and reserves as many moves as can start at once.
fn opening_moves(store: Store, stuck: [Text] = []) -> List<NamedMove> {
  var start = store.scenario()
  site = start.site
  stuck_ids =
    Set.of(stuck.map(name => LaneId(site.lane_names.find(name) else panic("no such lane"))))
  var moves = List<NamedMove>()
  while next_move(site, start.account, stuck_ids, 0) is some(move) {
    expect start.account.reserve(move.from, move.bag, move.to, site.timing(0))
    :lane(from) = move.from else panic("nothing is at inspection")
    to = match move.to {
      :flight(id) => "flight {site.flights[id].name}"
      :lane(id) => site.lane_names[id]
      :inspection(_) => "inspection"
    }

    moves.push(NamedMove { from: site.lane_names[from], tag: site.tags[move.bag.id], to })
  }

  moves
}

fn first_move(store: Store) -> NamedMove? { copy opening_moves(store).first() }

fn opening_lanes(store: Store) -> List<Text> { opening_moves(store).map(move => move.from) }

fn stored_in(lanes: List<Text>) -> Text { opening_moves(Store { lanes })[0].to }

test "lanes start in order of closing time and then depth, until the loop is full" {
  lanes: List<Text> = ["B1", "c1 A1", "c2", "A2 A3"]
  expect opening_lanes(Store { lanes, loop_capacity: 5 }) == ["L4", "L2", "L1"]
  expect opening_lanes(Store { lanes, loop_capacity: 2 }) == ["L4", "L2"]
}

test "a later flight's lane starts only if that leaves the places that sooner ones need" {
  lanes: List<Text> = ["B1", "c1 A1", "c2", "A2 A3"]
  expect opening_lanes(Store { lanes, loop_capacity: 4 }) == ["L4", "L2"]
}

test "no place is held from a flight that closes in the same second" {
  lanes: List<Text> = ["A1 A2", "c1 B1"]
  expect opening_moves(Store { lanes, loop_capacity: 2, closings: [("A", 899)] }).size == 1
  expect opening_moves(Store { lanes, loop_capacity: 2, closings: [("A", 900)] }).size == 2
}

test "a bag behind a busy gate is judged from the second that the release ends" {
  lanes: List<Text> = ["A1 A2", "B1"]
  expect opening_moves(Store { lanes, loop_capacity: 2, closings: [("A", 40)] }).size == 1
  expect opening_moves(Store { lanes, loop_capacity: 2, closings: [("A", 39)] }).size == 2
}

test "a bag in the way is stored behind the bags that leave just before it" {
  expect stored_in(["d1 A1 e1", ".", "e2 .", "c1 ."]) == "L4"
  expect stored_in(["e1 A1", "c1 .", "d1 .", "."]) == "L3"
}

test "failing that, it takes an empty lane, and then the one where the fewest bags leave later" {
  expect stored_in(["c1 A1 e1", "d1 .", "."]) == "L3"
  expect stored_in(["c1 A1 e1 e2", "d1 d2 .", "c2 c3 e3 ."]) == "L3"
}

test "bags that are about to leave a lane aren't counted as in the way" {
  expect stored_in(["c1 A1 e1", "d1 .", "e2 e3 B1 c2 ."]) == "L3"
}

test "when every other lane is full, a bag goes to the back of its own" {
  expect stored_in(["c1 A1 e1", "c2"]) == "L1"
}

test "draining lanes are passed over, and the others are ranked as usual" {
  expect stored_in(["d1 A1 e1", ".", "e2 .", "~c1 ."]) == "L2"
  expect stored_in(["~c1 A1", "d1 d2 .", "~.", "e1 ."]) == "L4"
}

test "bags that are on their way to a lane take its places and count as in front" {
  expect opening_moves(Store { lanes: ["d1 A1", "d2 A2", "c1 ."] }).map(move => move.to)
    == ["L3", "L2"]
  expect opening_moves(Store { lanes: ["e1 A1", "d2 A2", "c1 . ."] }).map(move => move.to)
    == ["L3", "L2"]
}

test "a lane is dug out only while its bag can still make the flight" {
  expect first_move(Store { lanes: ["A1"], closings: [("A", 35)] })
    == NamedMove { from: "L1", tag: "A1", to: "flight A" }
  expect first_move(Store { lanes: ["A1"], closings: [("A", 34)] }) is none
  expect first_move(Store { lanes: ["c1 c2 A1"], closings: [("A", 45)] }) is not none
  expect first_move(Store { lanes: ["c1 c2 A1"], closings: [("A", 44)] }) is none
  expect first_move(Store { lanes: ["c1 c2 A1"], loop_capacity: 2, closings: [("A", 70)] })
    is not none
  expect first_move(Store { lanes: ["c1 c2 A1"], loop_capacity: 2, closings: [("A", 69)] }) is none
}

test "a bag that's too late for its flight is stored again if it's in another's way" {
  expect first_move(Store { lanes: ["A1 B1"], closings: [("A", 0)] })
    == NamedMove { from: "L1", tag: "A1", to: "L1" }
}

test "a stuck lane is neither dug out nor given bags" {
  store = Store { lanes: ["A1", "d1 B1 e1", "c1 ."] }
  expect opening_moves(store, stuck: ["L1", "L3"])
    == [NamedMove { from: "L2", tag: "d1", to: "L2" }]
}
