const red = Bag { id: 0, flight: 0 }
const blue = Bag { id: 1, flight: 1 }
const green = Bag { id: 2, flight: 1 }
const due = 35

// Lanes 0 and 1 are full, and lane 2 has one free place.
fn small_account(loop_capacity: Size) -> Account {
  lanes: List<Lane> = [
    Lane { capacity: 2, bags: [red, blue] },
    Lane { capacity: 1, bags: [green] },
    Lane { capacity: 1, bags: [] },
  ]

  Account.open(lanes, loop_capacity) else panic("these lanes are valid")
}

test "an account can't start with an overfull lane or a repeated bag" {
  expect Account.open([Lane { capacity: 1, bags: [red, blue] }], 1) is none
  expect Account.open([Lane { capacity: 1, bags: [red] }, Lane { capacity: 1, bags: [red] }], 1)
    is none
}

test "a lane's last free place goes to one bag, from its reservation until it arrives" {
  var account = small_account(2)
  expect account.reserve(0, :lane(2), due)
  expect not account.reserve(1, :lane(2), due)

  _ = account.release(0, :read_as(red))
  expect not account.reserve(1, :lane(2), due)

  expect account.arrive() == Ride { bag: red, to: :lane(2), due }
  expect not account.reserve(1, :lane(2), due)
  expect account.lanes.map(lane => lane.bags) == [[blue], [green], [red]]
}

test "a place on the loop is held until the bag has left it" {
  var account = small_account(1)
  expect account.reserve(0, :flight(0), due)
  expect not account.reserve(1, :flight(1), due)

  _ = account.release(0, :read_as(red))
  expect not account.reserve(1, :flight(1), due)

  _ = account.arrive()
  expect account.reserve(1, :flight(1), due)
}

test "a bag can go round to the back of its own full lane, and keeps that place" {
  var account = small_account(2)
  expect account.reserve(0, :lane(0), due)
  _ = account.release(0, :read_as(red))
  expect not account.reserve(1, :lane(0), due)

  _ = account.arrive()
  expect account.lanes[0].bags == [blue, red]
}

test "nothing is reserved for another flight, an empty lane or a gate that's in use" {
  var account = small_account(3)
  expect not account.reserve(0, :flight(1), due)
  expect not account.reserve(2, :lane(2), due)
  expect account.reserve(0, :flight(0), due)
  expect not account.reserve(0, :lane(2), due)
}

table BadScan | scan: Scan     | diversion: Diversion {
  no_tag      | :unreadable    | :unreadable
  other_bag   | :read_as(blue) | :out_of_order
}

test "a bad scan diverts the bag, and frees the place that it had reserved" {
  bad = each(BadScan.all)
  var account = small_account(2)
  expect account.reserve(0, :lane(2), due)
  expect account.release(0, bad.scan).to == :inspection(bad.diversion)
  expect account.reserve(1, :lane(2), due)
}

test "an identified bag changes places with the one that it was taken for" {
  var account = small_account(2)
  expect account.reserve(1, :flight(1), due)
  _ = account.release(1, :read_as(blue))
  account.identify(blue)
  expect account.arrive().bag == blue
  expect account.lanes.map(lane => lane.bags) == [[red, green], [], []]
  expect account.inspection.waiting == [Diverted { bag: blue, why: :out_of_order }]
}
