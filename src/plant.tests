// These tests misuse the conveyors on purpose, to show that a faulty controller would be stopped.
import ./panics { outcome_of }
import ./samples { Store }

fn Conveyors.release_front(edit self, lane: LaneId) {
  _ = @release(:lane(lane), copy @lanes[lane].bags[0], 5)
}

// Releases the front bag of the first lane, and unloads it at `to`.
fn unloading(lanes: List<Text>, to: Destination, now: Time) -> Text {
  outcome_of(() => {
    var conveyors = Conveyors(Store { lanes, closings: [("A", 600)] }.scenario())
    conveyors.release_front(0)
    _ = conveyors.unload(to, now)
  })
}

test "a flight takes only its own bags, if it's departing and until it closes" {
  expect unloading(["A1"], :flight(0), 600) == "ok"
  expect unloading(["A1"], :flight(0), 601) == "a bag has reached a flight that has closed"
  expect unloading(["A1"], :flight(1), 35) == "a bag has reached the wrong flight"
  expect unloading(["c1"], :flight(2), 35) == "a bag has reached a flight that isn't departing"
}

test "a full lane takes no bag" {
  expect unloading(["c1", "c2 ."], :lane(1), 35) == "ok"
  expect unloading(["c1", "c2"], :lane(1), 35) == "the loop has jammed: a bag's lane is full"
}

fn releasing_two(loop_capacity: Int) -> Text {
  outcome_of(() => {
    var conveyors = Conveyors(Store { lanes: ["A1", "A2"], loop_capacity }.scenario())
    for lane in 0..2 { conveyors.release_front(lane) }
  })
}

test "a full loop takes no bag" {
  expect releasing_two(loop_capacity: 2) == "ok"
  expect releasing_two(loop_capacity: 1) == "the loop has jammed: it has no room for this bag"
}

// Takes A1 and A2 to inspection at 35 s, where there's one desk that takes 60 s.
fn two_at_inspection() -> Conveyors {
  var conveyors = Conveyors(
    Store { lanes: ["A1", "A2", "A3"], desks: Desks { count: 1, seconds: 60 } }.scenario()
  )
  for lane in 0..2 {
    conveyors.release_front(lane)
    _ = conveyors.unload(:inspection(:out_of_order), 35)
  }

  conveyors
}

fn inspecting(ids: [BagId]) -> Text {
  outcome_of(() => {
    var conveyors = two_at_inspection()
    for id in ids { conveyors.start_inspection(Bag { id, flight: 0 }, 35) }
  })
}

test "a desk takes one bag at a time, of those that are waiting" {
  expect inspecting([1]) == "ok"
  expect inspecting([0, 1]) == "a desk has been given two bags"
  expect inspecting([2]) == "a desk has been given a bag that isn't waiting"
}

// Gives A1 to the desk, and tries to release it `times` times at `now`.
fn releasing_from_inspection(now: Time, times: Size) -> Text {
  outcome_of(() => {
    var conveyors = two_at_inspection()
    bag = Bag { id: 0, flight: 0 }
    conveyors.start_inspection(bag, 35)
    _ = conveyors.finish_inspection(now)
    for _ in 0..times { _ = conveyors.release(:inspection, bag, now) }
  })
}

test "a bag leaves inspection only once, after its desk's full time" {
  refusal = "inspection has been asked for a bag that isn't ready"
  expect releasing_from_inspection(95, times: 1) == "ok"
  expect releasing_from_inspection(94, times: 1) == refusal
  expect releasing_from_inspection(95, times: 2) == refusal
}
