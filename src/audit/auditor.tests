// The auditor replays a run's events on its own copy of the real bags and of the record, beside a
// slow model of the planner. It calls nothing of the account, the planner or the conveyors, so that
// one slip can't change both it and them.
import ../account { Bag, Destination, Gate, LaneId, Ride }
import ../inspection { Desks }
import ../report { Entry, Place }
import ../retrieval
import ../scenario { Scenario, Stoppage }
import ../site { Site, Time }

// The places that are held for a gate's next bag, until it `opens`.
data Hold { expected: Bag, to: Destination, opens: Time }

data Trip { bag: Bag, to: Destination, arrives: Time }

type Auditor {
  start: Scenario,
  lanes: List<List<Bag>>,
  holds: Map<Gate, Hold> = Map(),
  stuck: Set<LaneId> = Set(),  // The lanes that have been found stuck, and not cleared since.
  found_stuck: Map<LaneId, Time> = Map(),  // When each lane was last found stuck.
  trips: List<Trip> = [],
  at_inspection: List<Bag> = [],     // These are in the order that they arrived.
  at_desks: Map<Bag, Time> = Map(),  // When each desk should finish.
  inspected: Set<Bag> = Set(),
  places: Map<Bag, Place> = Map(),  // Where the bags that have left storage are.
  released: Set<Bag> = Set(),
  misplaced: Set<Bag>,
  taken_for: Map<Bag, Bag>,  // For each real bag, the one that the record should have in its place.
  relabeled: Map<Bag, Time> = Map(),  // When a correction last changed that, if one has.
}

fn Auditor.new(start: Scenario) -> Auditor {
  recorded = start.account.bags
  var real = copy recorded
  for (a, b) in start.faults.swapped {
    real = real.map(bag => if bag.id == a {
      recorded[b]
    } else if bag.id == b {
      recorded[a]
    } else {
      bag
    })
  }

  Auditor {
    start,
    lanes: start.account.lanes.map(lane => lane.bags.map(bag => real[bag.id])),
    misplaced: Set.of(recorded.filter(bag => real[bag.id] != bag)),
    taken_for: Map.of(recorded, bag => (real[bag.id], bag)),
  }
}

fn Auditor.recorded_lane(self, id: LaneId) -> List<Bag> { @lanes[id].map(bag => @taken_for[bag]) }

// How many more bags a lane could take after those that are reserved or on their way.
fn Auditor.room_in(self, id: LaneId) -> Int {
  @start.account.lanes[id].capacity
    - @lanes[id].size
    - @trips.count(trip => trip.to == :lane(id))
    - @holds.count((from, hold) => hold.to == :lane(id) and from != :lane(id))
}

fn Auditor.is_draining(self, id: LaneId) -> Bool { @start.account.draining.has(id) }

fn Auditor.stoppages_at(self, lane: LaneId, now: Time) -> List<Stoppage> {
  @start.faults.stoppages.filter(
    stoppage => stoppage.lane == lane and stoppage.from <= now < (stoppage.until else now + 1)
  )
}

// Tries the gate every second until it works, or until no fault is left that will end.
fn Auditor.works_again(self, lane: LaneId, since: Time) -> Time? {
  last_end = @start.faults.stoppages.filter_map(stoppage => stoppage.until).max() else return none
  for now in since..=last_end {
    if @stoppages_at(lane, now).is_empty() { return now }
  }

  none
}

fn Auditor.closes(self, bag: Bag) -> Time { @start.site.flights[bag.flight].closes }

// Plays out a lane that has the loop to itself, to see if the bag at `depth` would make its flight.
fn Auditor.can_make_flight(self, bag: Bag, depth: Size, now: Time) -> Bool {
  var gate_free = now, arrivals = List<Time>()
  for position in 0..=depth {
    loop_free = arrivals.get(position - @start.account.loop_capacity) else now
    gate_free = max(gate_free, loop_free) + @start.site.release_seconds
    arrivals.push(gate_free + @start.site.ride_seconds)
  }

  @start.site.flights[bag.flight].is_in_wave and arrivals[depth] <= @closes(bag)
}

// Of some bags at inspection that could leave it now, the one that should go first.
fn Auditor.first_of(self, bags: [Bag], now: Time) -> Bag? {
  if bags.filter(bag => @can_make_flight(bag, 0, now)).min_by(bag => @closes(bag)) is some(bag) {
    return bag
  }

  copy bags.first_where(bag => not @start.site.flights[bag.flight].is_in_wave)
}

fn Auditor.ready(self) -> List<Bag> { @at_inspection.filter(bag => @inspected.has(bag)) }

// The riding bags that could make their flights by getting a desk on arrival, but not by waiting
// out an inspection begun now. Only a readable one is known for what it really is.
fn Auditor.needing_desks(self, desks: Desks, now: Time) -> List<Bag> {
  @trips.filter_map(trip => {
    :inspection(why) = trip.to else return none
    bag = if why is :unreadable { @taken_for[trip.bag] } else { trip.bag }
    can_go_at_once = @can_make_flight(bag, 0, trip.arrives + desks.seconds)
    can_wait = @can_make_flight(bag, 0, max(trip.arrives, now + desks.seconds) + desks.seconds)
    if can_go_at_once and not can_wait { bag } else { none }
  })
}

fn Auditor.next_for_desk(self, now: Time) -> Bag? {
  desks = try @start.account.inspection.desks
  waiting = @at_inspection.filter(bag => not @at_desks.has(bag) and not @inspected.has(bag))
  choice = try @first_of(waiting, now + desks.seconds)
  sooner = @needing_desks(desks, now).count(
    bag => not @start.site.flights[choice.flight].is_in_wave or @closes(bag) < @closes(choice)
  )
  if desks.count - @at_desks.size - 1 >= sooner { choice } else { none }
}

fn Auditor.take_to_desk(edit self, bag: Bag, now: Time) {
  desks = @start.account.inspection.desks else panic("there are no desks")
  expect @step(now) == :fill_desks and @next_for_desk(now) == bag
  @at_desks[bag] = now + desks.seconds
}

fn Auditor.finish_inspection(edit self, bag: Bag, now: Time) {
  expect @step(now) == :end_inspections
  expect @at_desks.swap_remove(bag) == now
  expect @inspected.add(bag)
}

// A bag that can still make its flight, and how many releases that aren't yet reserved it takes.
data Demand { closes: Time, releases: Size }

fn Auditor.demands_in(self, id: LaneId, now: Time) -> List<Demand> {
  var bags = @recorded_lane(id), gate_free = now, demands = List<Demand>()
  if @holds.get(:lane(id)) is some(hold) {
    _ = bags.remove(0)
    gate_free = hold.opens
  }

  for depth, bag in bags {
    if @can_make_flight(bag, depth, gate_free) {
      demands.push(Demand { closes: @closes(bag), releases: depth + 1 })
    }
  }

  demands
}

// How many places a lane needs for those of its bags that close before `deadline`.
fn places_needed(site: Site, demands: [Demand], deadline: Time) -> Int {
  last = demands.last_where(bag => bag.closes < deadline) else return 0
  starts = List.filled_by(last.releases, earlier => earlier * site.release_seconds)
  starts.count(second => second < site.release_seconds + site.ride_seconds)
}

// Each of inspection's bags is judged as if it went next, and they go in order of closing time.
fn Auditor.demands_at_inspection(self, now: Time) -> List<Demand> {
  hold = @holds.get(:inspection)
  closings = @ready()
    .filter(bag => hold?.expected != bag and @can_make_flight(bag, 0, hold?.opens else now))
    .map(bag => @closes(bag))
    .sorted()
  List.filled_by(closings.size, at => Demand { closes: closings[at], releases: at + 1 })
}

// Whether a working lane that isn't draining has room.
fn Auditor.has_storage(self) -> Bool {
  for id in 0..@lanes.size {
    if not @stuck.has(id) and not @is_draining(id) and @room_in(id) > 0 { return true }
  }

  false
}

// A bag that's going back to storage from inspection is less urgent than any other.
fn Auditor.bag_to_store(self, gate: Gate) -> Demand? {
  if gate is not :inspection or @ready().all(bag => @start.site.flights[bag.flight].is_in_wave) {
    return none
  }

  if @has_storage() { Demand { closes: Int.max_value(), releases: 1 } } else { none }
}

// The gate that should get the next place on the loop, if any should. Every gate is tried.
fn Auditor.next_gate(self, now: Time) -> Gate? {
  free_places = @start.account.loop_capacity - @holds.size - @trips.size
  var demands = Map<Gate, List<Demand>>(), allowed = List<(Demand, Gate)>()
  for id in 0..@lanes.size {
    if not @stuck.has(id) { demands[:lane(id)] = @demands_in(id, now) }
  }

  demands[:inspection] = @demands_at_inspection(now)
  for gate, own in demands {
    if @holds.has(gate) { continue }
    first = own.min_by(bag => bag.closes) else @bag_to_store(gate) else continue
    others = demands.filter_map((other, bags) => if other != gate {
      places_needed(@start.site, bags, first.closes)
    } else {
      none
    })

    if free_places - 1 >= others.sum() { allowed.push((first, gate)) }
  }

  allowed.min_by(((first, _)) => (first.closes, first.releases))?.1
}

// The first lane whose release is reserved for a bag that the record doesn't have at its front.
fn Auditor.stale_lane(self) -> LaneId? {
  for id in 0..@lanes.size {
    if @holds.get(:lane(id)) is some(hold) and hold.expected != @recorded_lane(id)[0] { return id }
  }

  none
}

// What happens within a second, in order. No step begins until the one before it is over.
type Step = move_and_clear | rebook | reroute | end_inspections | fill_desks | start_releases

// The first step of this second that still has something to do, or else the last.
fn Auditor.step(self, now: Time) -> Step {
  if @trips.any(trip => trip.arrives <= now)
      or @holds.any((_, hold) => hold.opens <= now)
      or @stuck.any(lane => @works_again(lane, @found_stuck[lane]) == now) {
    return :move_and_clear
  }

  if @stale_lane() is not none { return :rebook }
  if @trips.any(trip => trip.to is :lane(id) and @is_draining(id)) and @has_storage() {
    return :reroute
  }

  if @at_desks.any((_, until) => until <= now) { return :end_inspections }
  if @next_for_desk(now) is not none { return :fill_desks }

  :start_releases
}

fn Auditor.is_at_rest(self, now: Time) -> Bool {
  @step(now) == :start_releases and @next_gate(now) is none
}

// When each bag leaves that would still be in front of one that's sent to this lane now.
fn Auditor.queue_in(self, id: LaneId, now: Time) -> List<Time> {
  var queue = List<Bag>()
  for depth, bag in @recorded_lane(id) {
    queue.push(bag)
    if @can_make_flight(bag, depth, now) or (depth == 0 and @holds.has(:lane(id))) { queue.clear() }
  }

  for trip in @trips {
    if trip.to == :lane(id) { queue.push(trip.bag) }
  }

  for _, hold in @holds {
    if hold.to == :lane(id) { queue.push(hold.expected) }
  }

  queue.map(bag => @closes(bag))
}

// Working lanes with room are ranked by the fewest bags that leave later, then the latest bag, and
// then their order. Draining lanes are passed over, and if that leaves none, the bag goes back into
// its own.
fn Auditor.check_storage(self, bag: Bag, own_lane: LaneId?, chosen: LaneId, now: Time) {
  var ranks = Map<LaneId, (Int, Time, LaneId)>()
  for id in 0..@lanes.size {
    if @stuck.has(id) or @is_draining(id) or (own_lane != id and @room_in(id) == 0) { continue }
    queue = @queue_in(id, now)
    ranks[id] = (queue.count(closes => closes > @closes(bag)), -(queue.max() else -1), id)
  }

  expect ranks.get(chosen) == ranks.values().min()
  if ranks.is_empty() { expect own_lane == chosen }
}

fn Auditor.reserve(edit self, from: Gate, expected: Bag, to: Destination, now: Time) {
  expect @step(now) == :start_releases
  expect not @holds.has(from)
  expect @holds.size + @trips.size < @start.account.loop_capacity
  if to is :lane(id) {
    expect not @stuck.has(id) and (from == :lane(id) or @room_in(id) > 0)
  }

  match from {
    :lane(id) => expect not @stuck.has(id) and expected == @recorded_lane(id)[0]
    :inspection => expect @first_of(@ready(), now) == expected
  }

  expect @next_gate(now) == from
  expect (to == :flight(expected.flight)) == @can_make_flight(expected, 0, now)
  own_lane: LaneId? = if from is :lane(id) { id } else { none }
  if to is :lane(id) { @check_storage(expected, own_lane, id, now) }
  @holds[from] = Hold { expected, to, opens: now + @start.site.release_seconds }
}

fn Auditor.rebook(edit self, lane: LaneId, expected: Bag, to: Destination, now: Time) {
  expect @step(now) == :rebook and @stale_lane() == lane and expected == @recorded_lane(lane)[0]

  // The release stays reserved while its bag has nowhere to go.
  from: Gate = :lane(lane)
  opens = @holds[from].opens
  @holds[from] = Hold { expected, to: :inspection(:out_of_order), opens }
  if @can_make_flight(expected, 0, opens - @start.site.release_seconds) {
    expect to == :flight(expected.flight)
  } else {
    :lane(id) = to else panic("a bag in the way is booked for {to}")
    @check_storage(expected, lane, id, now)
  }

  @holds[from].to = to
}

fn Auditor.reroute(edit self, bag: Bag, to: LaneId, now: Time) {
  expect @step(now) == :reroute

  ranked = @trips.filter_map(trip => if trip.to is :lane(id) and @is_draining(id) {
    (trip.arrives, id, trip.bag)
  } else {
    none
  })

  expect ranked.min_by(((arrives, id, _)) => (arrives, id))?.2 == bag
  @check_storage(bag, none, to, now)
  for edit trip in @trips {
    if trip.bag == bag { trip.to = :lane(to) }
  }
}

// Each try at opening a gate uses up a reservation, whether or not a bag comes out.
fn Auditor.use_hold(edit self, gate: Gate, now: Time) -> Hold {
  hold = @holds.swap_remove(gate) else panic("{gate} opened with no reservation")
  expect hold.opens == now
  hold
}

fn Auditor.find_stuck(edit self, lane: LaneId, now: Time) {
  _ = @use_hold(:lane(lane), now)
  expect not @stoppages_at(lane, now).is_empty()
  @stuck.add(lane)
  @found_stuck[lane] = now
}

fn Auditor.clear(edit self, lane: LaneId, now: Time) {
  expect @stuck.has(lane) and @works_again(lane, @found_stuck[lane]) == now
  @stuck.swap_remove(lane)
}

fn Auditor.leave_lane(edit self, id: LaneId, now: Time) -> Bag {
  bag = @lanes[id].remove(0)
  expect @released.add(bag)  // No bag comes out of a lane twice.
  expect @stoppages_at(id, now).is_empty()
  bag
}

fn Auditor.leave_inspection(edit self, bag: Bag) -> Bag {
  expect @ready().has(bag)
  @at_inspection.retain(other => other != bag)
  _ = @places.swap_remove(bag)
  bag
}

fn Auditor.release(edit self, from: Gate, to: Destination, now: Time) {
  hold = @use_hold(from, now)
  bag = match from {
    :lane(id) => @leave_lane(id, now)
    :inspection => @leave_inspection(hold.expected)
  }

  arrives = now + @start.site.ride_seconds
  @trips.push(Trip { bag, to, arrives })
  expect @trips.size <= @start.account.loop_capacity

  // Whatever was booked, a readable bag that the record had here before this second isn't diverted.
  is_readable = not @start.faults.unreadable.has(bag.id) or @inspected.has(bag)
  was_on_record = @taken_for[bag] == bag and @relabeled.get(bag) != now
  if from is :lane(_) {
    expect (to is not :inspection(_)) == (is_readable and was_on_record)
  }

  if not is_readable {
    expect to == :inspection(:unreadable)
  } else if bag != hold.expected {
    expect to == :inspection(:out_of_order) and @misplaced.has(bag)
  } else {
    expect to == hold.to and to is not :inspection(_)
  }

  flight = @start.site.flights[bag.flight]
  can_fly = flight.is_in_wave and arrives <= flight.closes
  match to {
    :flight(id) => expect id == bag.flight and can_fly
    :lane(id) => expect not can_fly and @room_in(id) >= 0
    :inspection(_) => {}
  }
}

fn Auditor.arrive(edit self, ride: Ride, now: Time) {
  expect @trips.remove(0) == Trip { bag: ride.bag, to: ride.to, arrives: now }
  expect ride.due == now
  match ride.to {
    :flight(_) => @places[ride.bag] = :flight
    :lane(id) => {
      @lanes[id].push(ride.bag)
      if @is_draining(id) { expect @lanes[id].size <= @start.account.lanes[id].bags.size }
    }
    :inspection(diversion) => {
      @places[ride.bag] = :inspection(diversion)
      @at_inspection.push(ride.bag)
      @correct_record(ride.bag, now)
    }
  }
}

// The bag that `found` was taken for is now thought to be wherever `found` was.
fn Auditor.correct_record(edit self, found: Bag, now: Time) {
  mistaken = @start.account.bags.first_where(bag => @taken_for[bag] == found)
    else panic("the record has every bag")
  @taken_for[mistaken] = @taken_for[found]
  @taken_for[found] = found
  @relabeled[mistaken] = now
}

// The bags that a correction has put in a place that no scanner has seen.
fn Auditor.guesses(self) -> Set<Bag> {
  Set.of(@relabeled.keys().filter(real => not @released.has(real)).map(real => @taken_for[real]))
}

// A bag that's in a lane is reported where the record has it.
fn Auditor.entries(self) -> List<Entry> {
  var places = copy @places
  guesses = @guesses()
  for id in 0..@lanes.size {
    for depth, bag in @recorded_lane(id) { places[bag] = :lane(id, depth, guesses.has(bag)) }
  }

  @start.account.bags.map(bag => Entry {
    bag,
    place: places[bag],
    has_left_inspection: @inspected.has(bag) and not @at_inspection.has(bag),
  })
}

fn Auditor.stuck_lane_lines(self) -> List<Text> {
  @found_stuck.map((lane, since) => if @works_again(lane, since) is none {
    "lane L{lane + 1} is still stuck\n"
  } else {
    "lane L{lane + 1} was stuck, and has been cleared\n"
  })
}

// This counts the real bags.
fn Auditor.draining_lane_lines(self) -> List<Text> {
  var lines = List<Text>()
  for id, bags in @lanes {
    if not @is_draining(id) { continue }
    lines.push(match bags.size {
      0 => "lane L{id + 1} is drained\n"
      else => "lane L{id + 1} is draining: {bags.size} left\n"
    })
  }

  lines
}

// The words of a bag's line in the report.
fn expected_line(site: Site, entry: Entry) -> Text {
  flight = site.flights[entry.bag.flight]
  in_lane = if entry.place is :lane(_, _, true) { "probably in lane" } else { "in lane" }
  outcome = match entry.place {
    :flight => "delivered at its flight"
    :inspection(:unreadable) => "diverted at inspection: unreadable tag"
    :inspection(:out_of_order) => "diverted at inspection: out of order"
    :lane(id, depth, _) if flight.is_in_wave => "missed {in_lane} L{id + 1}, position {depth + 1}"
    :lane(id, depth, _) => "stored {in_lane} L{id + 1}, position {depth + 1}"
  }

  ending = if entry.has_left_inspection { ", after inspection" } else { "" }
  "T{entry.bag.id} {flight.name} {outcome}{ending}"
}

fn check_wording(site: Site, entries: [Entry]) {
  lines = entries.map(entry => expected_line(site, entry))
  totals = ["delivered", "stored", "diverted", "missed"].map(
    status => "{lines.count(line => line.contains(status))} {status}"
  )
  printed = report.format_bags(site, entries)
  expect printed.lines().map(line => line.words().list().join(" ")) == lines + [totals.join(", ")]

  left_behind = entries.count(entry => site.flights[entry.bag.flight].is_in_wave)
    - lines.count(line => line.contains("delivered"))
  expect report.is_wave_delivered(site, entries) == (left_behind == 0)
}

// Audits a run, and returns its report's entries.
pub fn audit(start: Scenario) -> List<Entry> {
  end = retrieval.run(start)
  var auditor = Auditor(start), now: Time = 0
  for event in end.events {
    // The clock never moves on while there's a release or an inspection that could start.
    expect event.time >= now
    for second in now..event.time { expect auditor.is_at_rest(second) }
    now = event.time
    match event.change {
      :reserved(gate, bag, to) => auditor.reserve(gate, bag, to, event.time)
      :rebooked(lane, bag, to) => auditor.rebook(lane, bag, to, event.time)
      :released(gate, ride) => auditor.release(gate, ride.to, event.time)
      :rerouted(bag, lane) => auditor.reroute(bag, lane, event.time)
      :arrived(ride) => auditor.arrive(ride, event.time)
      :taken_to_desk(bag) => auditor.take_to_desk(bag, event.time)
      :inspected(bag) => auditor.finish_inspection(bag, event.time)
      :stuck(lane) => auditor.find_stuck(lane, event.time)
      :cleared(lane) => auditor.clear(lane, event.time)
    }
  }

  expect auditor.trips.is_empty() and auditor.holds.is_empty() and auditor.at_desks.is_empty()
  expect auditor.is_at_rest(now)
  expect end.account.reservations.is_empty() and end.stuck == auditor.stuck

  entries = report.entries(end.account)
  expect entries == auditor.entries()
  check_wording(start.site, entries)
  expect report.format_stuck_lanes(start.site, end) == auditor.stuck_lane_lines().join("")
  expect report.format_draining_lanes(start.site, end.account)
    == auditor.draining_lane_lines().join("")

  // Only a misplaced bag that was never released can be anywhere but where it's reported. Its line
  // then warns of that, unless the record had it in that very place from the start.
  first_taken_for = Auditor(start).taken_for
  for entry in entries {
    :lane(id, depth, is_guess) = entry.place else continue
    real = auditor.lanes[id][depth]
    if real == entry.bag { continue }
    expect auditor.misplaced.has(entry.bag) and not auditor.released.has(entry.bag)
    expect is_guess or first_taken_for[real] == entry.bag
  }

  entries
}
