import ./samples { sample }
import ./scenario { Scenario }

fn first_move(start: Scenario) -> Move? { next_move(start.site, start.account, Set(), 0) }

// Plans and reserves as many moves as can start at once.
fn opening_moves(take start: Scenario) -> List<Move> {
  var moves = List<Move>()
  while first_move(start) is some(move) {
    expect start.account.reserve(move.from, move.bag, move.to, 35)
    moves.push(move)
  }

  moves
}

fn opening_lanes(start: Scenario) -> List<LaneId> {
  opening_moves(start)
    .map(move => if move.from is :lane(id) { id } else { panic("nothing is at inspection") })
}

fn stored_in(lanes: [Str]) -> LaneId? {
  :lane(id) = (try first_move(sample(lanes))).to else return none
  id
}

test "lanes start in order of closing time and then depth, until the loop is full" {
  lanes: [Str] = ["B1", "c1 A1", "c2", "A2 A3"]
  expect opening_lanes(sample(lanes, loop_capacity: 5)) == [3, 1, 0]
  expect opening_lanes(sample(lanes, loop_capacity: 2)) == [3, 1]
}

test "a later flight's lane starts only if that leaves the places that sooner ones need" {
  lanes: [Str] = ["B1", "c1 A1", "c2", "A2 A3"]
  expect opening_lanes(sample(lanes, loop_capacity: 4)) == [3, 1]
}

test "no place is held from a flight that closes in the same second" {
  lanes: [Str] = ["A1 A2", "c1 B1"]
  expect opening_moves(sample(lanes, loop_capacity: 2, a_closes: 899)).size == 1
  expect opening_moves(sample(lanes, loop_capacity: 2, a_closes: 900)).size == 2
}

test "a bag behind a busy gate is judged from the second that the release ends" {
  lanes: [Str] = ["A1 A2", "B1"]
  expect opening_moves(sample(lanes, loop_capacity: 2, a_closes: 40)).size == 1
  expect opening_moves(sample(lanes, loop_capacity: 2, a_closes: 39)).size == 2
}

test "a bag in the way is stored behind the bags that leave just before it" {
  expect stored_in(["d1 A1 e1", ".", "e2 .", "c1 ."]) == 3
  expect stored_in(["e1 A1", "c1 .", "d1 .", "."]) == 2
}

test "failing that, it takes an empty lane, and then the one where the fewest bags leave later" {
  expect stored_in(["c1 A1 e1", "d1 .", "."]) == 2
  expect stored_in(["c1 A1 e1 e2", "d1 d2 .", "c2 c3 e3 ."]) == 2
}

test "bags that are about to leave a lane aren't counted as in the way" {
  expect stored_in(["c1 A1 e1", "d1 .", "e2 e3 B1 c2 ."]) == 2
}

test "when every other lane is full, a bag goes to the back of its own" {
  expect stored_in(["c1 A1 e1", "c2"]) == 0
}

test "draining lanes are passed over, and the others are ranked as usual" {
  expect stored_in(["d1 A1 e1", ".", "e2 .", "~c1 ."]) == 1
  expect stored_in(["~c1 A1", "d1 d2 .", "~.", "e1 ."]) == 3
}

test "bags that are on their way to a lane take its places and count as in front" {
  expect opening_moves(sample(["d1 A1", "d2 A2", "c1 ."])).map(move => move.to)
    == [:lane(2), :lane(1)]
  expect opening_moves(sample(["e1 A1", "d2 A2", "c1 . ."])).map(move => move.to)
    == [:lane(2), :lane(1)]
}

test "a lane is dug out only while its bag can still make the flight" {
  expect first_move(sample(["A1"], a_closes: 35))
    == Move { from: :lane(0), bag: Bag { id: 0, flight: 0 }, to: :flight(0) }
  expect first_move(sample(["A1"], a_closes: 34)) is none
  expect first_move(sample(["c1 c2 A1"], a_closes: 45)) is not none
  expect first_move(sample(["c1 c2 A1"], a_closes: 44)) is none
  expect first_move(sample(["c1 c2 A1"], loop_capacity: 2, a_closes: 70)) is not none
  expect first_move(sample(["c1 c2 A1"], loop_capacity: 2, a_closes: 69)) is none
}

test "a bag that's too late for its flight is stored again if it's in another's way" {
  expect first_move(sample(["A1 B1"], a_closes: 0))
    == Move { from: :lane(0), bag: Bag { id: 0, flight: 0 }, to: :lane(0) }
}

test "a stuck lane is neither dug out nor given bags" {
  start = sample(["A1", "d1 B1 e1", "c1 ."])
  expect next_move(start.site, start.account, Set.of([0, 2]), 0)
    == Move { from: :lane(1), bag: Bag { id: 1, flight: 3 }, to: :lane(1) }
}
