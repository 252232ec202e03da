// The controller asks the planner for each move, enters it in the account and records the event.
// The tasks of a run share it through `Control`, whose methods each run without interruption.
import ./account { Account, Bag, Destination, Gate, LaneId, Ride, Scan }
import ./events { Event }
import ./planner { Rebooking }
import ./policy
import ./scenario { Scenario }
import ./site { Site, Time }

// The account, the lanes that are known to be stuck, and all that has happened so far.
pub type Progress {
  pub readonly site: Site,
  pub readonly account: Account,
  pub readonly stuck: Set<LaneId> = Set(),
  pub readonly events: List<Event> = [],
}
  // **One trip.** Each reservation allows a full release and then a full ride.
  claim every reservation in @account.reservations {
    reservation.timing.ends == reservation.timing.begins + @site.release_seconds
      and reservation.timing.due == reservation.timing.ends + @site.ride_seconds
  }

  // **Still open.** A bag is bound only for a departing flight that's open when the bag is due.
  claim every reservation in @account.reservations {
    takes_bags(@site, reservation.to, reservation.timing.due)
  }
  claim every ride in @account.on_loop { takes_bags(@site, ride.to, ride.due) }
  claim every ride in @account.delivered { takes_bags(@site, ride.to, ride.due) }

  // No bag has ever arrived at another's flight, or one that wasn't departing or had closed.
  claim every event in @events {
    if event.change is :arrived(Ride { bag, to: :flight(id), .. }) {
      id == bag.flight and takes_bags(@site, :flight(id), event.time)
    }
  }

  // **Inspected first.** No bag has ever left inspection before a desk had spent the full time on
  // it.
  claim every event in @events {
    if event.change is :released(:inspection, ride) { was_inspected(@events, @account, ride.bag) }
  }

  claim every each in @account.inspection.ready { was_inspected(@events, @account, each.bag) }
  claim every desk in @account.inspection.at_desks {
    had_full_time(@events, @account, desk.diverted.bag, desk.until)
  }

  claim every method { @site == old @site and @account.bags == old @account.bags }
  claim every method {
    @account.draining == old @account.draining and @account.first_sizes == old @account.first_sizes
  }

  claim every method except [record_stuck, record_cleared] { @stuck == old @stuck }

  claim every reservation in @account.reservations {
    if reservation.from is :lane(id) { not @stuck.has(id) }
  }

  // **Still reserved.** A reservation lasts until its own gate has tried to use it. `rebook_next`
  // changes only what a stale one is for.
  claim every method except [record_release, record_stuck, rebook_next] {
    every reservation in old @account.reservations { @account.reservations.has(reservation) }
  }

spec fn takes_bags(site: Site, to: Destination, time: Time) -> Bool {
  :flight(id) = to else return true
  site.flights.get(id) is some(flight) and flight.is_in_wave and time <= flight.closes
}

// Whether a desk took this bag a full inspection before `end`.
spec fn had_full_time(events: [Event], account: Account, bag: Bag, end: Time) -> Bool {
  desks = account.inspection.desks else return false
  any event in events {
    event.change == :taken_to_desk(bag) and event.time + desks.seconds == end
  }
}

spec fn was_inspected(events: [Event], account: Account, bag: Bag) -> Bool {
  any event in events {
    event.change == :inspected(bag) and had_full_time(events, account, bag, event.time)
  }
}

spec fn keeps_other_reservations(account: Account, earlier: Account, gate: Gate) -> Bool {
  every reservation in earlier.reservations {
    reservation.from == gate or account.reservations.has(reservation)
  }
}

pub fn Progress.new(start: Scenario) -> Progress {
  require start.account.reservations.is_empty()
  require start.account.on_loop.is_empty() and start.account.delivered.is_empty()
  require start.account.inspection.at_desks.is_empty() and start.account.inspection.ready.is_empty()
  claim result.site == start.site and result.account == start.account

  Progress { site: start.site, account: start.account }
}

pub shared port Control = Progress {
  reserve_next,
  rebook_next,
  reroute_next,
  reserved_bag,
  record_release,
  record_stuck,
  record_cleared,
  next_stop,
  record_arrival,
  assign_desk,
  record_inspection,
  snapshot,
}

// Reserves the planner's next move, if it has one, and returns the gate that may release.
fn Progress.reserve_next(edit self, now: Time) -> Gate? {
  // **Never refused.** The planner can't stop a run by proposing a move that isn't safe.
  claim Account.reserve never returned false

  // **As planned.** What's reserved is the planner's move for the store as it is now.
  spec planned = old planner.next_move(@site, @account, @stuck, now)
  claim result == planned?.from
  claim if planned is some(move) {
    @account.reservations.last() is some(reservation)
      and reservation.bag == move.bag
      and reservation.to == move.to
  }

  // **Not stuck.** No reservation is made for a lane that's known to be stuck, or for a place in
  // one.
  claim if result is some(gate) {
    @account.reservations.last() is some(reservation)
      and @account.reservations == old @account.reservations + [reservation]
      and reservation.from == gate
      and reservation.timing.begins == now
      and every id in @stuck {
        reservation.from != :lane(id) and reservation.to != :lane(id)
      }
  } else {
    @account == old @account
  }

  move = try planner.next_move(@site, @account, @stuck, now)
  if not @account.reserve(move.from, move.bag, move.to, @site.timing(now)) {
    panic("the planner proposed an unsafe move")
  }

  @events.push(Event { time: now, change: :reserved(move.from, move.bag, move.to) })
  move.from
}

// Rebooks the release that the planner chooses, if there is one, and returns its lane.
pub fn Progress.rebook_next(edit self, now: Time) -> LaneId? {
  claim Account.reserve never returned false

  // **As planned.** What's rebooked is the planner's choice for the store as it is now.
  spec planned = old planner.next_rebooking(@site, @account, @stuck, now)
  claim result == planned?.lane
  claim if planned is some(rebooking) {
    @account.reservations.last() is some(reservation)
      and reservation.bag == rebooking.bag
      and reservation.to == rebooking.to
  } else {
    @account == old @account
  }

  // **Rebooked.** The release keeps its time and its place on the loop, and nothing else changes.
  // Its bag is booked for its flight if it can make it, and otherwise for a working lane.
  claim if result is some(lane) {
    @account.reservations.last() is some(reservation)
      and reservation.from == :lane(lane)
      and not @account.is_stale(reservation)
      and reservation.timing == (old @account.reservation(:lane(lane)))?.timing
      and @account.reservations
        == old @account.reservations.filter(other => other.from != :lane(lane)) + [reservation]
      and if takes_bags(@site, :flight(reservation.bag.flight), reservation.timing.due) {
        reservation.to == :flight(reservation.bag.flight)
      } else {
        reservation.to is :lane(id) and not @stuck.has(id)
      }
  }

  claim @account.lanes == old @account.lanes and @account.on_loop == old @account.on_loop

  Rebooking { lane, bag, to } = try planner.next_rebooking(@site, @account, @stuck, now)
  from: Gate = :lane(lane)
  timing = @account.reservation(from)?.timing else panic("that lane's release is reserved")
  spec earlier = @account
  @account.cancel(from)

  // Canceling frees just the place that the planner counted on.
  prove if to is :lane(id) { id < @account.lanes.size }
  prove if to is :lane(id) and id != lane {
    policy.room_for(earlier, lane, id) > 0 and not @account.draining.has(id)
  }

  prove if to is :lane(id) and id != lane {
    @account.room_in(id) == policy.room_for(earlier, lane, id)
  }

  if not @account.reserve(from, bag, to, timing) { panic("the planner proposed an unsafe move") }

  @events.push(Event { time: now, change: :rebooked(lane, bag, to) })
  lane
}

// Reroutes the bag that the planner chooses, if there is one, and returns it.
fn Progress.reroute_next(edit self, now: Time) -> Bag? {
  claim Account.reroute never returned false

  spec planned = old planner.next_reroute(@site, @account, @stuck, now)
  claim (result is none) == (planned is none)
  claim if planned is some(route) {
    @account.on_loop.get(route.at)?.to == :lane(route.to)
  } else {
    @account == old @account
  }

  route = try planner.next_reroute(@site, @account, @stuck, now)
  if not @account.reroute(route.at, route.to) { panic("the planner proposed an unsafe move") }

  bag = @account.on_loop[route.at].bag
  @events.push(Event { time: now, change: :rerouted(bag, route.to) })
  bag
}

fn Progress.reserved_bag(self, gate: Gate) -> Bag? {
  claim (result is not none) == @account.reservations.any(each => each.from == gate)
  claim if result is some(bag) {
    @account.reservations.any(each => each.from == gate and each.bag == bag)
  }

  @account.reservation(gate)?.bag
}

fn Progress.record_release(edit self, gate: Gate, scan: Scan, now: Time) {
  claim old @reserved_bag(gate) is not none and @reserved_bag(gate) is none
  claim keeps_other_reservations(@account, old @account, gate)
  claim before Account.release(_, from, read) { from == gate and read == scan }

  ride = @account.release(gate, scan)
  @events.push(Event { time: now, change: :released(gate, ride) })
}

fn Progress.record_stuck(edit self, lane: LaneId, now: Time) {
  claim @reserved_bag(:lane(lane)) is none
  claim keeps_other_reservations(@account, old @account, :lane(lane))
  claim every id: LaneId { @stuck.has(id) == (id == lane or (old @stuck).has(id)) }

  @account.cancel(:lane(lane))
  @stuck.add(lane)
  @events.push(Event { time: now, change: :stuck(lane) })
}

fn Progress.record_cleared(edit self, lane: LaneId, now: Time) {
  claim every id: LaneId { @stuck.has(id) == (id != lane and (old @stuck).has(id)) }

  @stuck.swap_remove(lane)
  @events.push(Event { time: now, change: :cleared(lane) })
}

fn Progress.next_stop(self) -> Destination {
  claim @account.on_loop.first()?.to == result

  @account.on_loop[0].to
}

fn Progress.record_arrival(edit self, identified: Bag?, now: Time) {
  // The proofs about closing times rely on this check of the clock. Those about a desk's full time
  // rely on the one in `Inspection.finish`.
  require @account.on_loop.first()?.due == now
  claim @events.last() is some(Event { change: :arrived(ride), time })
    and time == now
    and ride.to == old @account.on_loop[0].to
    and ride.bag == (identified else old @account.on_loop[0].bag)

  if identified is some(bag) { @account.identify(bag) }
  ride = @account.arrive()
  @events.push(Event { time: now, change: :arrived(ride) })
}

// Gives a free desk the bag that the planner chooses, if there is one, and returns it.
fn Progress.assign_desk(edit self, now: Time) -> Bag? {
  claim result == old planner.next_to_inspect(@site, @account, now)
  claim if result is some(bag) {
    @account.inspection.at_desks.last()?.diverted.bag == bag
  } else {
    @account == old @account
  }

  bag = try planner.next_to_inspect(@site, @account, now)
  @account.start_inspection(bag, now)
  @events.push(Event { time: now, change: :taken_to_desk(bag) })
  bag
}

fn Progress.record_inspection(edit self, bag: Bag, now: Time) {
  if @account.finish_inspection(now) != bag { panic("the account has another bag at that desk") }
  @events.push(Event { time: now, change: :inspected(bag) })
}

fn Progress.snapshot(self) -> Progress { self }
