const red = Bag { id: 0, flight: 0 }
const blue = Bag { id: 1, flight: 1 }
const green = Bag { id: 2, flight: 1 }
const due = 35
const at_once = Timing { begins: 0, ends: 5, due }
const after_desk = Timing { begins: 95, ends: 100, due: 130 }

// Lanes 0 and 1 are full, and lane 2 has one free place.
fn small_account(loop_capacity: Size) -> Account {
  lanes: List<Lane> = [
    Lane { capacity: 2, bags: [red, blue] },
    Lane { capacity: 1, bags: [green] },
    Lane { capacity: 1, bags: [] },
  ]

  Account.open(lanes, loop_capacity, Desks { count: 1, seconds: 60 })
    else panic("these lanes are valid")
}

test "an account can't start with an overfull lane or a repeated bag" {
  expect Account.open([Lane { capacity: 1, bags: [red, blue] }], 1) is none
  expect Account.open([Lane { capacity: 1, bags: [red] }, Lane { capacity: 1, bags: [red] }], 1)
    is none
}

test "a lane's last free place goes to one bag, from its reservation until it arrives" {
  var account = small_account(2)
  expect account.reserve(:lane(0), red, :lane(2), at_once)
  expect not account.reserve(:lane(1), green, :lane(2), at_once)

  _ = account.release(:lane(0), :read_as(red))
  expect not account.reserve(:lane(1), green, :lane(2), at_once)

  expect account.arrive() == Ride { bag: red, scan: :read_as(red), to: :lane(2), due }
  expect not account.reserve(:lane(1), green, :lane(2), at_once)
  expect account.lanes.map(lane => lane.bags) == [[blue], [green], [red]]
}

test "a place on the loop is held until the bag has left it" {
  var account = small_account(1)
  expect account.reserve(:lane(0), red, :flight(0), at_once)
  expect not account.reserve(:lane(1), green, :flight(1), at_once)

  _ = account.release(:lane(0), :read_as(red))
  expect not account.reserve(:lane(1), green, :flight(1), at_once)

  _ = account.arrive()
  expect account.reserve(:lane(1), green, :flight(1), at_once)
}

test "a bag can go round to the back of its own full lane, and keeps that place" {
  var account = small_account(2)
  expect account.reserve(:lane(0), red, :lane(0), at_once)
  _ = account.release(:lane(0), :read_as(red))
  expect not account.reserve(:lane(1), green, :lane(0), at_once)

  _ = account.arrive()
  expect account.lanes[0].bags == [blue, red]
}

test "a draining lane takes back its own bag, but no other, even once it has room" {
  lanes: List<Lane> = [Lane { capacity: 3, bags: [red] }, Lane { capacity: 2, bags: [green, blue] }]

  var account = Account.open(lanes, 3, Desks { count: 1, seconds: 60 }, draining: Set.of([0]))
    else panic("it's valid")
  expect not account.reserve(:lane(1), green, :lane(0), at_once)
  expect account.reserve(:lane(0), red, :lane(0), at_once)

  _ = account.release(:lane(0), :unreadable)
  _ = account.arrive()
  account.start_inspection(red, 35)
  _ = account.finish_inspection(95)
  expect not account.reserve(:lane(1), green, :lane(0), after_desk)
  expect not account.reserve(:inspection, red, :lane(0), after_desk)
}

test "only a bag that's riding to a draining lane is rerouted, and only to a free place" {
  lanes: List<Lane> = [
    Lane { capacity: 2, bags: [red] },
    Lane { capacity: 1, bags: [green] },
    Lane { capacity: 1, bags: [] },
    Lane { capacity: 1, bags: [] },
  ]

  var account = Account.open(lanes, 2, draining: Set.of([0])) else panic("it's valid")
  expect account.reserve(:lane(0), red, :lane(0), at_once)
  _ = account.release(:lane(0), :read_as(red))
  expect not account.reroute(0, 0) and not account.reroute(0, 1)

  expect account.reroute(0, 2)
  expect not account.reroute(0, 3)
  expect not account.reserve(:lane(1), green, :lane(2), at_once)
  expect account.arrive() == Ride { bag: red, scan: :read_as(red), to: :lane(2), due }
}

test "nothing is reserved for another flight, an empty lane or a gate that's in use" {
  var account = small_account(3)
  expect not account.reserve(:lane(0), red, :flight(1), at_once)
  expect not account.reserve(:lane(2), red, :lane(2), at_once)
  expect account.reserve(:lane(0), red, :flight(0), at_once)
  expect not account.reserve(:lane(0), red, :lane(2), at_once)
}

table BadScan | scan: Scan     | diversion: Diversion {
  no_tag      | :unreadable    | :unreadable
  other_bag   | :read_as(blue) | :out_of_order
}

test "a bad scan diverts the bag, and frees the place that it had reserved" {
  bad = each(BadScan.all)
  var account = small_account(2)
  expect account.reserve(:lane(0), red, :lane(2), at_once)
  expect account.release(:lane(0), bad.scan).to == :inspection(bad.diversion)
  expect account.reserve(:lane(1), green, :lane(2), at_once)
}

test "an identified bag changes places with the one that it was taken for" {
  var account = small_account(2)
  expect account.reserve(:lane(1), green, :flight(1), at_once)
  _ = account.release(:lane(1), :read_as(blue))
  account.identify(blue)
  expect account.arrive().bag == blue
  expect account.lanes.map(lane => lane.bags) == [[red, green], [], []]
  expect account.inspection.waiting == [Diverted { bag: blue, why: :out_of_order }]
}

test "a lane's gate can't be reserved for a bag that isn't at its front" {
  var account = small_account(2)
  expect not account.reserve(:lane(0), blue, :flight(1), at_once)
}

// The green bag has left lane 1, and is waiting at inspection.
fn green_diverted(loop_capacity: Size) -> Account {
  var account = small_account(loop_capacity)
  expect account.reserve(:lane(1), green, :flight(1), at_once)
  _ = account.release(:lane(1), :unreadable)
  _ = account.arrive()
  account
}

test "a bag can come back only once its desk has finished" {
  var account = green_diverted(2)
  expect not account.reserve(:inspection, green, :flight(1), after_desk)

  account.start_inspection(green, 35)
  expect not account.reserve(:inspection, green, :flight(1), after_desk)

  _ = account.finish_inspection(95)
  expect account.reserve(:inspection, green, :flight(1), after_desk)
  expect account.release(:inspection, :read_as(green))
    == Ride { bag: green, scan: :read_as(green), to: :flight(1), due: 130 }
  expect account.inspection.contents().is_empty()
}

test "a bag that's coming back needs its own flight or a free place, and room on the loop" {
  var account = green_diverted(1)
  account.start_inspection(green, 35)
  _ = account.finish_inspection(95)
  expect not account.reserve(:inspection, green, :flight(0), after_desk)
  expect not account.reserve(:inspection, green, :lane(0), after_desk)

  expect account.reserve(:lane(0), red, :flight(0), after_desk)
  expect not account.reserve(:inspection, green, :lane(2), after_desk)

  account.cancel(:lane(0))
  expect account.reserve(:inspection, green, :lane(2), after_desk)
}
