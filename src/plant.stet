// The simulated conveyors. They hold the real bags and never look at the account, so they panic if
// the controller ever overfills the loop, a lane or the desks, or sends a bag to a flight that
// can't take it.
import ./account { Bag, BagId, Destination, Gate, Lane, LaneId, Scan }
import ./inspection { Desks }
import ./scenario { Scenario, Stoppage }
import ./site { Flight, Seconds, Time }

pub shared port Plant = Conveyors {
  release,
  next_arrival,
  unload,
  start_inspection,
  next_finish,
  finish_inspection,
}

// A stuck gate signals when it has been cleared, which may be never.
pub type GateResult = released(Scan) | stuck(cleared_at: Time?)

type Rider { bag: Bag, arrives: Time }

pub type Conveyors {
  lanes: List<Lane>,
  loop_capacity: Size,
  ride_seconds: Seconds,
  flights: List<Flight>,
  unreadable: Set<BagId>,
  stoppages: List<Stoppage>,
  desks: Desks?,
  riders: Deque<Rider> = Deque(),
  waiting: Set<Bag> = Set(),
  at_desks: Deque<(Bag, Time)> = Deque(),  // Each bag, and when its desk will finish.
  inspected: Set<Bag> = Set(),
}
  claim every later in 0..@stoppages.size {
    every earlier in 0..later { @stoppages[earlier].from <= @stoppages[later].from }
  }

// Returns the lanes as they really are, which is as recorded but for the swaps.
fn actual_lanes(start: Scenario) -> List<Lane> {
  var lanes = start.account.lanes, places = Map<BagId, (LaneId, Size)>()
  for id, lane in lanes {
    for depth, bag in lane.bags { places[bag.id] = (id, depth) }
  }

  for (first, second) in start.faults.swapped {
    (first_lane, first_depth) = places[first]
    (second_lane, second_depth) = places[second]
    moved = lanes[first_lane].bags[first_depth]
    lanes[first_lane].bags[first_depth] = replace(edit lanes[second_lane].bags[second_depth], moved)
    places[first] = (second_lane, second_depth)
    places[second] = (first_lane, first_depth)
  }

  lanes
}

pub fn Conveyors.new(start: Scenario) -> Conveyors {
  Conveyors {
    lanes: actual_lanes(start),
    loop_capacity: start.account.loop_capacity,
    ride_seconds: start.site.ride_seconds,
    flights: start.site.flights,
    unreadable: start.faults.unreadable,
    stoppages: start.faults.stoppages.sorted_by(stoppage => stoppage.from),
    desks: start.account.inspection.desks,
  }
}

fn covers(stoppage: Stoppage, now: Time) -> Bool {
  stoppage.from <= now and not (stoppage.until is some(end) and end <= now)
}

spec fn is_stuck(stoppages: [Stoppage], gate: Gate, time: Time) -> Bool {
  stoppages.any(
    stoppage => gate == :lane(stoppage.lane)
      and stoppage.from <= time < (stoppage.until else time + 1)
  )
}

// Moves a bag past the scanner and onto the loop. Inspection's gate fetches the `expected` one, but
// a lane's takes whichever is at the front.
fn Conveyors.release(edit self, gate: Gate, expected: Bag, now: Time) -> GateResult {
  claim (result is :stuck(_)) == is_stuck(@stoppages, gate, now)

  // **Really cleared.** A stuck gate signals the first second at which it works again, if any.
  claim if result is :stuck(some(cleared)) {
    now < cleared and not is_stuck(@stoppages, gate, cleared)
  }

  claim if result is :stuck(cleared) {
    every time: Time {
      if now <= time < (cleared else time + 1) { is_stuck(@stoppages, gate, time) }
    }
  }

  // One stoppage may begin before another ends. They're in order, so one pass follows them all.
  var works_at = now
  for stoppage in @stoppages {
    if gate == :lane(stoppage.lane) and covers(stoppage, works_at) {
      works_at = stoppage.until else return :stuck(none)
    }
  }

  if works_at > now { return :stuck(works_at) }
  if @riders.size == @loop_capacity { panic("the loop has jammed: it has no room for this bag") }

  bag = match gate {
    :lane(id) => @lanes[id].bags.remove(0)
    :inspection if @inspected.swap_remove(expected) => expected
    :inspection => panic("inspection has been asked for a bag that isn't ready")
  }

  @riders.push_back(Rider { bag, arrives: now + @ride_seconds })
  :released(if @unreadable.has(bag.id) { :unreadable } else { :read_as(bag) })
}

fn Conveyors.next_arrival(self) -> Time? { @riders.first()?.arrives }

// Takes the first bag off the loop. At inspection someone identifies it by hand, and it's returned.
fn Conveyors.unload(edit self, to: Destination, now: Time) -> Bag? {
  bag = (@riders.pop_front() else panic("the loop is empty")).bag
  match to {
    :lane(id) => {
      edit lane = @lanes[id]
      if lane.bags.size == lane.capacity { panic("the loop has jammed: a bag's lane is full") }
      lane.bags.push(bag)
    }
    :flight(id) => {
      if id != bag.flight { panic("a bag has reached the wrong flight") }
      if not @flights[id].is_in_wave { panic("a bag has reached a flight that isn't departing") }
      if now > @flights[id].closes { panic("a bag has reached a flight that has closed") }
    }
    :inspection(_) => {
      @waiting.add(bag)
      return bag
    }
  }

  none
}

fn Conveyors.start_inspection(edit self, bag: Bag, now: Time) {
  desks = @desks else panic("there are no desks")
  if @at_desks.size == desks.count { panic("a desk has been given two bags") }
  if not @waiting.swap_remove(bag) { panic("a desk has been given a bag that isn't waiting") }
  @at_desks.push_back((bag, now + desks.seconds))
}

fn Conveyors.next_finish(self) -> Time? { @at_desks.first()?.1 }

// Returns a bag that a desk has finished with by now, if there is one. It has a new tag.
fn Conveyors.finish_inspection(edit self, now: Time) -> Bag? {
  (bag, until) = try copy @at_desks.first()
  if now < until { return none }

  _ = @at_desks.pop_front()
  @unreadable.swap_remove(bag.id)
  @inspected.add(bag)
  bag
}
