// The account of where every bag is, and of which places are reserved. The planner only proposes
// moves. This module decides whether they're safe, in whatever order the lanes and the loop act.
import ./inspection { Desks, Diverted, Inspection }
import ./site { Time, Timing }

// Bags, flights and lanes are numbered from 0, in the order of the input.
pub type BagId = Size
pub type FlightId = Size
pub type LaneId = Size

pub data Bag { id: BagId, flight: FlightId }

// The front of the lane is the first of its bags.
pub data Lane { capacity: Size, bags: List<Bag> }

// The ways onto the loop.
pub type Gate = lane(LaneId) | inspection

pub type Scan = read_as(Bag) | unreadable
pub type Diversion = unreadable | out_of_order
pub type Destination = flight(FlightId) | lane(LaneId) | inspection(Diversion)

// A place on the loop and a place at `to`, which are held for the next bag through gate `from`.
// Its `timing` is the same wherever its scan sends it.
pub data Reservation { bag: Bag, from: Gate, to: Destination, timing: Timing }

// `bag` is what the record has here, which a correction may change. `scan` is what the gate saw.
pub data Ride { bag: Bag, scan: Scan, to: Destination, due: Time }

pub type Account {
  pub readonly bags: List<Bag>,  // Every bag that was in a lane at the start.
  pub readonly loop_capacity: Size,
  pub readonly lanes: List<Lane>,
  pub readonly first_sizes: List<Size>,  // How many bags each lane began with.
  pub readonly draining: Set<LaneId>,    // The lanes that are waiting to be serviced.
  pub readonly reservations: List<Reservation> = [],
  pub readonly on_loop: List<Ride> = [],  // The first of these is the next to arrive.
  pub readonly delivered: List<Ride> = [],
  pub readonly inspection: Inspection,
  pub readonly guessed: Set<Bag> = Set(),  // The bags that are in a lane only by a correction.
}
  // **One place.** No bag is lost, duplicated or made up.
  claim every bag: Bag {
    copies_in(@lanes, bag)
        + rides_of(@on_loop, bag)
        + rides_of(@delivered, bag)
        + @inspection.copies_of(bag)
      == if @bags.has(bag) { 1 } else { 0 }
  }

  // **No jam.** The loop and each lane have room for all that they hold or have been promised.
  claim @on_loop.size + @reservations.size <= @loop_capacity
  claim every id in 0..@lanes.size {
    @lanes[id].bags.size + promised(@reservations, @on_loop, id) <= @lanes[id].capacity
  }

  // **Never refilled.** A draining lane never holds or is promised more bags than it began with.
  claim @first_sizes.size == @lanes.size
  claim every id in 0..@lanes.size {
    if @draining.has(id) {
      @lanes[id].bags.size + promised(@reservations, @on_loop, id) <= @first_sizes[id]
    }
  }

  claim every method {
    @draining == old @draining and @first_sizes == old @first_sizes
  }

  // **One at a time.** A gate holds at most one reservation.
  claim every gate: Gate { @reservations.count(each => each.from == gate) <= 1 }

  // **Own flight.** No bag is sent to another bag's flight.
  claim every reservation in @reservations { suits(reservation.bag, reservation.to) }
  claim every ride in @on_loop { suits(ride.bag, ride.to) }
  claim every ride in @delivered { ride.to == :flight(ride.bag.flight) }

  // **Guessed.** Only a correction makes a bag's place a guess, and it stays one until the bag
  // leaves that lane.
  claim every bag in @guessed { copies_in(@lanes, bag) > 0 }
  claim every method except [release, identify] { @guessed == old @guessed }

  // The rules above can't be met by forgetting a bag, or by making the loop or a lane larger, or
  // by changing the desks.
  claim every method {
    @bags == old @bags
      and @loop_capacity == old @loop_capacity
      and @inspection.desks == old @inspection.desks
      and @lanes.size == old @lanes.size
      and every id in 0..@lanes.size { @lanes[id].capacity == (old @lanes)[id].capacity }
  }

// The lane that a gate's bags come out of. Inspection's gate has none.
pub fn Gate.own_lane(self) -> LaneId? {
  claim every id: LaneId { (result == id) == (self == :lane(id)) }

  if self is :lane(id) { id } else { none }
}

pub spec fn Gate.is_lane(self, id: Int) -> Bool { self is :lane(own) and own == id }

pub spec fn copies_in(lanes: [Lane], bag: Bag) -> Int {
  lanes.sum(lane => lane.bags.count(each => each == bag))
}

pub spec fn rides_of(rides: [Ride], bag: Bag) -> Int { rides.count(ride => ride.bag == bag) }

// A bag that's going back into its own lane needs no more room there until it has left.
spec fn promised(reservations: [Reservation], on_loop: [Ride], id: Int) -> Int {
  reservations.count(each => each.to is :lane(to) and to == id and not each.from.is_lane(id))
    + on_loop.count(ride => ride.to is :lane(to) and to == id)
}

spec fn suits(bag: Bag, to: Destination) -> Bool {
  if to is :flight(flight) { flight == bag.flight } else { true }
}

spec fn same_apart_from(lanes: [Lane], earlier: [Lane], changed: Int) -> Bool {
  lanes.size == earlier.size
    and every id in 0..lanes.size { id == changed or lanes[id] == earlier[id] }
}

// What's in `bag`'s place once `first` and `second` have changed places.
spec fn after_swap(bag: Bag, first: Bag, second: Bag) -> Bag {
  if bag == first { second } else if bag == second { first } else { bag }
}

// Returns none if a lane is over its capacity or a bag is listed twice.
pub fn Account.open(
  take lanes: List<Lane>,
  loop_capacity: Size,
  desks: Desks? = none,
  take draining: Set<LaneId> = Set(),
) -> Account? {
  claim if result is some(account) {
    account.lanes == old lanes
      and account.first_sizes == old lanes.map(lane => lane.bags.size)
      and account.draining == old draining
      and account.loop_capacity == loop_capacity
      and account.reservations.is_empty()
      and account.on_loop.is_empty()
      and account.delivered.is_empty()
      and account.inspection == Inspection(desks)
      and account.guessed.is_empty()
  }

  var bags = List<Bag>(), seen = Set<Bag>()
  for at, lane in lanes {
    invariant every bag: Bag {
      copies_in(lanes[..at], bag) == if seen.has(bag) { 1 } else { 0 }
    }

    invariant every bag: Bag { seen.has(bag) == bags.has(bag) }

    if lane.bags.size > lane.capacity { return none }
    for position, next in lane.bags {
      invariant every bag: Bag {
        copies_in(lanes[..at], bag) + lane.bags[..position].count(each => each == bag)
          == if seen.has(bag) { 1 } else { 0 }
      }

      if not seen.add(next) { return none }
      bags.push(next)
    }
  }

  first_sizes: List<Size> = lanes.map(lane => lane.bags.size)
  Account { bags, loop_capacity, lanes, first_sizes, draining, inspection: Inspection(desks) }
}

pub fn Account.loop_has_room(self) -> Bool {
  claim result == (@loop_capacity - @on_loop.size - @reservations.size >= 1)

  @on_loop.size + @reservations.size < @loop_capacity
}

pub fn Account.reservation(self, from: Gate) -> Reservation? {
  claim (result is not none) == @reservations.any(each => each.from == from)
  claim if result is some(reservation) {
    reservation.from == from and @reservations.has(reservation)
  }

  copy @reservations.first_where(each => each.from == from)
}

fn Account.lane_has_room(self, id: LaneId) -> Bool {
  claim result
    == (@lanes[id].bags.size + promised(@reservations, @on_loop, id) < @lanes[id].capacity)

  reserved =
    @reservations.count(each => each.to is :lane(to) and to == id and each.from != :lane(id))
  riding = @on_loop.count(ride => ride.to is :lane(to) and to == id)
  @lanes[id].bags.size + reserved + riding < @lanes[id].capacity
}

// Whether a lane can be promised a bag that isn't its own.
fn Account.can_store_in(self, id: LaneId) -> Bool {
  id < @lanes.size and not @draining.has(id) and @lane_has_room(id)
}

// How many of a lane's places are neither filled nor promised.
pub spec fn Account.room_in(self, id: LaneId) -> Int {
  lane = @lanes.get(id) else return 0
  lane.capacity - lane.bags.size - promised(@reservations, @on_loop, id)
}

// A lane can release only its front bag, and inspection any bag that it has finished with.
pub spec fn Account.can_release(self, from: Gate, bag: Bag) -> Bool {
  match from {
    :lane(id) => @lanes.get(id)?.bags.first() == bag
    :inspection => @inspection.ready.any(each => each.bag == bag)
  }
}

// Whether a lane's release is reserved for a bag that the record no longer has at its front.
pub spec fn Account.is_stale(self, reservation: Reservation) -> Bool {
  reservation.from is :lane(_) and not @can_release(reservation.from, reservation.bag)
}

// Whether `bag` may be given gate `from`, a place on the loop and a place at `to`.
pub spec fn Account.allows(self, from: Gate, bag: Bag, to: Destination) -> Bool {
  @can_release(from, bag)
    and @on_loop.size + @reservations.size < @loop_capacity
    and not @reservations.any(each => each.from == from)
    and suits(bag, to)
    and if to is :lane(id) {
      from == :lane(id) or (@room_in(id) > 0 and not @draining.has(id))
    } else {
      true
    }
}

// Reserves the loop and `to` for a gate's next bag. Returns false if that isn't safe.
pub fn Account.reserve(edit self, from: Gate, bag: Bag, to: Destination, timing: Timing) -> Bool {
  claim result == old @allows(from, bag, to)

  // A bag can always go back into its own lane, so full lanes can't bring the store to a halt.
  claim if from is :lane(id) and to == :lane(id) {
    result
      == old (@lanes.get(id)?.bags.first() == bag
        and @loop_has_room()
        and @reservation(from) is none)
  }

  claim if result {
    @reservations == old @reservations + [Reservation { bag, from, to, timing }]
  } else {
    @reservations == old @reservations
  }

  claim self == Account { ..old self, reservations: @reservations }

  has_bag = match from {
    :lane(id) => @lanes.get(id)?.bags.first() == bag
    :inspection => @inspection.is_ready(bag)
  }

  has_place = match to {
    :flight(flight) => flight == bag.flight
    :lane(id) => from == :lane(id) or @can_store_in(id)
    :inspection(_) => true
  }

  if not has_bag or not has_place or not @loop_has_room() or @reservation(from) is not none {
    return false
  }

  @reservations.push(Reservation { bag, from, to, timing })
  true
}

// Gives back the places that were reserved for a bag that isn't coming out of its lane.
pub fn Account.cancel(edit self, from: Gate) {
  claim @reservation(from) is none
  claim self
    == Account { ..old self, reservations: old @reservations.filter(each => each.from != from) }

  @reservations.retain(each => each.from != from)
}

// Moves a gate's next bag onto the loop, and returns where its scan sends it.
pub fn Account.release(edit self, from: Gate, scan: Scan) -> Ride {
  // **Reserved first.** A release uses up its own gate's reservation, and moves only one bag.
  // That's a lane's front bag, or the inspected one that was reserved.
  claim old @reservation(from) is some(used)
    and is_permutation(old @reservations, @reservations + [used])
  claim @reservation(from) is none
  claim match from {
    :lane(id) => old @lanes[id].bags == [result.bag] + @lanes[id].bags
      and same_apart_from(@lanes, old @lanes, id)
      and @inspection == old @inspection
    :inspection => (old @reservation(from))?.bag == result.bag
      and (old @inspection).is_ready(result.bag)
      and @lanes == old @lanes
      and @inspection.waiting == old @inspection.waiting
      and @inspection.at_desks == old @inspection.at_desks
  }

  claim @on_loop == old @on_loop + [result] and @delivered == old @delivered
  claim every bag: Bag {
    @guessed.has(bag) == (bag != result.bag and (old @guessed).has(bag))
  }

  // **Inspection.** A bag goes on to its reserved place only if it's read as the expected one.
  claim result.scan == scan
  claim if scan != :read_as(result.bag) { result.to is :inspection(_) }
  claim if old @reservation(from) is some(reservation) {
    result.due == reservation.timing.due
      and result.to == match scan {
        :unreadable => :inspection(:unreadable)
        :read_as(bag) if bag == reservation.bag and bag == result.bag => reservation.to
        :read_as(_) => :inspection(:out_of_order)
      }
  }

  at = @reservations.find_where(each => each.from == from) else panic("nothing is reserved")
  reservation = @reservations.remove(at)
  prove @reservations.count(other => other.from == from) == 0
  prove every other in @reservations { other.from != from }
  bag = match from {
    :lane(id) => @lanes[id].bags.remove(0)
    :inspection => {
      @inspection.release(reservation.bag)
      reservation.bag
    }
  }

  @guessed.swap_remove(bag)  // Either the scan confirms it, or it goes to inspection.
  to: Destination = match scan {
    :read_as(scanned) if scanned == reservation.bag and scanned == bag => reservation.to
    :read_as(_) => :inspection(:out_of_order)
    :unreadable => :inspection(:unreadable)
  }

  ride = Ride { bag, scan, to, due: reservation.timing.due }
  @on_loop.push(ride)
  ride
}

pub spec fn Account.is_bound_for_draining(self, ride: Ride) -> Bool {
  ride.to is :lane(id) and @draining.has(id)
}

// Sends a bag that's riding back to a draining lane to lane `to` instead. It's `at` that position
// on the loop. Returns false if that isn't safe.
pub fn Account.reroute(edit self, at: Size, to: LaneId) -> Bool {
  require at < @on_loop.size

  claim result
    == old (@is_bound_for_draining(@on_loop[at]) and @room_in(to) > 0 and not @draining.has(to))

  // **Same arrival.** Only that bag's destination changes.
  claim self == Account { ..old self, on_loop: @on_loop } and @on_loop.size == old @on_loop.size
  claim every position, ride in old @on_loop {
    @on_loop[position]
      == if result and position == at { Ride { ..ride, to: :lane(to) } } else { ride }
  }

  :lane(from) = @on_loop[at].to else return false
  if not @draining.has(from) or not @can_store_in(to) { return false }

  @on_loop[at].to = :lane(to)
  true
}

// Records that the next bag to reach inspection is really `found`. The bag that it was taken for
// moves to where `found` was thought to be. If that's wrong too, a later scan will show it.
pub fn Account.identify(edit self, found: Bag) {
  require @on_loop.first() is some(next) and next.to is :inspection(_)

  claim @on_loop[0].bag == found
  claim @on_loop.map(ride => ride.to) == old @on_loop.map(ride => ride.to)

  // **Corrected.** The two bags change places in the account, and every other bag stays put.
  spec expected = old @on_loop[0].bag
  claim every at, ride in old @on_loop {
    @on_loop[at] == Ride { ..ride, bag: after_swap(ride.bag, expected, found) }
  }

  claim every id, lane in old @lanes {
    @lanes[id].bags == lane.bags.map(bag => after_swap(bag, expected, found))
  }

  claim @reservations == old @reservations
  claim @delivered == old @delivered and @inspection == old @inspection

  // A bag that this moves into a lane is a guess there. Any other is one if it was, and stays put.
  claim every bag: Bag {
    @guessed.has(bag)
      == (copies_in(@lanes, bag) > 0 and (bag == expected or (old @guessed).has(bag)))
  }

  // A bag that's on its way to a flight or a lane is still the one that was scanned.
  claim every at, ride in old @on_loop { ride.to is :inspection(_) or @on_loop[at] == ride }

  assumed = @on_loop[0].bag
  if @on_loop.find_where(ride => ride.bag == found and ride.to is :inspection(_)) is some(at) {
    @on_loop[at].bag = assumed
  } else {
    id = @lanes.find_where(lane => lane.bags.has(found))
      else panic("a bag that has been recognized isn't found again elsewhere")
    depth = @lanes[id].bags.find(found) else panic("the lane has that bag")
    @lanes[id].bags[depth] = assumed
    @guessed.swap_remove(found)
    @guessed.add(assumed)
  }

  @on_loop[0].bag = found

  // Each of the two bags was in just one place, so no other place has to change.
  prove copies_in(old @lanes, expected) == 0
  prove copies_in(@lanes, found) == 0
  prove every lane in @lanes { not lane.bags.has(found) }
  prove every id, lane in old @lanes {
    every depth, bag in lane.bags { @lanes[id].bags[depth] == after_swap(bag, expected, found) }
  }
}

// Takes the next bag off the loop, and puts it where it was going.
pub fn Account.arrive(edit self) -> Ride {
  require not @on_loop.is_empty()

  // **In order.** The bag goes behind the others at its destination, and no other bag moves.
  claim old @on_loop == [result] + @on_loop and @reservations == old @reservations
  claim if result.to is :lane(id) {
    @lanes[id].bags == old @lanes[id].bags + [result.bag]
      and same_apart_from(@lanes, old @lanes, id)
  } else {
    @lanes == old @lanes
  }

  claim @delivered
    == if result.to is :flight(_) { old @delivered + [result] } else { old @delivered }
  claim if result.to is :inspection(why) {
    @inspection.waiting == old @inspection.waiting + [Diverted { bag: result.bag, why }]
      and @inspection.at_desks == old @inspection.at_desks
      and @inspection.ready == old @inspection.ready
  } else {
    @inspection == old @inspection
  }

  ride = @on_loop.remove(0)
  match ride.to {
    :flight(_) => @delivered.push(ride)
    :lane(id) => @lanes[id].bags.push(ride.bag)
    :inspection(why) => @inspection.admit(Diverted { bag: ride.bag, why })
  }

  ride
}

pub fn Account.start_inspection(edit self, bag: Bag, now: Time) {
  claim self == Account { ..old self, inspection: @inspection }

  @inspection.start(bag, now)
}

pub fn Account.finish_inspection(edit self, now: Time) -> Bag {
  claim self == Account { ..old self, inspection: @inspection }

  @inspection.finish(now)
}
