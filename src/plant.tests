// These tests misuse the conveyors on purpose, to show that a faulty controller would be stopped.
import ./panics { outcome_of }
import ./samples { sample }

// Releases the front bag of lane 0, and unloads it at `to`.
fn unloading(lanes: [Str], to: Destination, now: Time) -> Text {
  outcome_of(() => {
    var conveyors = Conveyors(sample(lanes, a_closes: 600))
    _ = conveyors.release(0, 5)
    _ = conveyors.unload(to, now)
  })
}

test "a flight takes only its own bags, if it's departing and until it closes" {
  expect unloading(["A1"], :flight(0), 600) == "ok"
  expect unloading(["A1"], :flight(0), 601) == "a bag has reached a flight that has closed"
  expect unloading(["A1"], :flight(1), 35) == "a bag has reached the wrong flight"
  expect unloading(["c1"], :flight(2), 35) == "a bag has reached a flight that isn't departing"
}

test "a full lane takes no bag" {
  expect unloading(["c1", "c2 ."], :lane(1), 35) == "ok"
  expect unloading(["c1", "c2"], :lane(1), 35) == "the loop has jammed: a bag's lane is full"
}

fn releasing_two(loop_capacity: Int) -> Text {
  outcome_of(() => {
    var conveyors = Conveyors(sample(["A1", "A2"], loop_capacity))
    for lane in 0..2 { _ = conveyors.release(lane, 5) }
  })
}

test "a full loop takes no bag" {
  expect releasing_two(loop_capacity: 2) == "ok"
  expect releasing_two(loop_capacity: 1) == "the loop has jammed: it has no room for this bag"
}

// Takes A1 and A2 to inspection at 35 s, where there's one desk that takes 60 s.
fn two_at_inspection() -> Conveyors {
  var conveyors = Conveyors(sample(["A1", "A2", "A3"], desks: Desks { count: 1, seconds: 60 }))
  for lane in 0..2 {
    _ = conveyors.release(lane, 5)
    _ = conveyors.unload(:inspection(:out_of_order), 35)
  }

  conveyors
}

fn inspecting(ids: [BagId]) -> Text {
  outcome_of(() => {
    var conveyors = two_at_inspection()
    for id in ids { conveyors.start_inspection(Bag { id, flight: 0 }, 35) }
  })
}

test "a desk takes one bag at a time, of those that are waiting" {
  expect inspecting([1]) == "ok"
  expect inspecting([0, 1]) == "a desk has been given two bags"
  expect inspecting([2]) == "a desk has been given a bag that isn't waiting"
}
