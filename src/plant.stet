// The simulated conveyors. They hold the real bags and never look at the account, so they panic if
// the controller ever overfills the loop or a lane.
import ./account { Bag, BagId, Destination, Lane, LaneId, Scan }
import ./scenario { Scenario, Seconds, Time }

pub shared port Plant = Conveyors { release, next_arrival, unload }

type Rider { bag: Bag, arrives: Time }

pub type Conveyors {
  lanes: List<Lane>,
  loop_capacity: Size,
  ride_seconds: Seconds,
  unreadable: Set<BagId>,
  riders: Deque<Rider> = Deque(),
}

pub fn Conveyors.new(start: Scenario) -> Conveyors {
  Conveyors {
    lanes: start.account.lanes,
    loop_capacity: start.account.loop_capacity,
    ride_seconds: start.site.ride_seconds,
    unreadable: start.faults.unreadable,
  }
}

// Moves a lane's front bag past the scanner and onto the loop.
fn Conveyors.release(edit self, lane: LaneId, now: Time) -> Scan {
  if @riders.size == @loop_capacity { panic("the loop has jammed: it has no room for this bag") }

  bag = @lanes[lane].bags.remove(0)
  @riders.push_back(Rider { bag, arrives: now + @ride_seconds })
  if @unreadable.has(bag.id) { :unreadable } else { :read_as(bag) }
}

fn Conveyors.next_arrival(self) -> Time? { @riders.first()?.arrives }

// Takes the first bag off the loop.
fn Conveyors.unload(edit self, to: Destination) {
  bag = (@riders.pop_front() else panic("the loop is empty")).bag
  match to {
    :lane(id) => {
      edit lane = @lanes[id]
      if lane.bags.size == lane.capacity { panic("the loop has jammed: a bag's lane is full") }
      lane.bags.push(bag)
    }
    :flight(flight) => if flight != bag.flight { panic("a bag has reached the wrong flight") }
    :inspection(_) => {}
  }
}
