// Reads the description of a store, checks it, and turns its names into numbers.
import json { Json }
import ./account { Account, Bag, BagId, FlightId, Lane, LaneId }
import ./inspection { DeskCount, Desks }
import ./site { Flight, InputTime, Seconds, Site, Time }

type LoopCapacity = Size where it >= 1, "must be at least 1"
type Name = Text where is_word(it), "must be one word"

data StoreInput {
  loop_capacity: LoopCapacity,
  release_seconds: Seconds,
  ride_seconds: Seconds,
  flights: List<FlightInput>,
  lanes: List<LaneInput>,
  inspection: InspectionInput?,
  faults: FaultsInput = FaultsInput {},
}

StoreInput is Json { null_is_none = false }

data FlightInput { name: Name, closes: InputTime }

data LaneInput { name: Name, capacity: Size, bags: List<BagInput>, draining: Bool = false }
  where bags.size <= capacity, "has more bags than its capacity"

data BagInput { tag: Name, flight: Name }

data InspectionInput { desks: DeskCount, seconds: Seconds }

data FaultsInput {
  unreadable: List<Name> = [],
  swapped: List<(Name, Name)> = [],
  stuck: List<StoppageInput> = [],
}

data StoppageInput { lane: Name, from: InputTime = 0, until: InputTime? }
  where until is none or (until is some(end) and from < end), "must end after it begins"

// A lane's gate is stuck from one second up to another, or for good if `until` is none.
pub data Stoppage { lane: LaneId, from: Time, until: Time? }

// What will go wrong. Only the simulated conveyors are told, so the controller has to find out.
pub data Faults {
  unreadable: Set<BagId>,
  swapped: List<(BagId, BagId)>,  // Each pair changed places before the run, in this order.
  stoppages: List<Stoppage>,
}

pub data Scenario { site: Site, account: Account, faults: Faults }

pub table Kind | noun: LogLine {
  flight       | "flight"
  lane         | "lane"
  bag          | "bag"
}

pub type Invalid = malformed(json.Error) | repeated(Kind, Text) | unknown(Kind, Text)

pub Invalid is Shown {
  fn text(self) -> LogLine {
    match self {
      :malformed(error) => "{error}"
      :repeated(kind, name) => "{kind.noun} {name} is listed twice"
      :unknown(kind, name) => "there's no {kind.noun} named {name}"
    }
  }
}

// Names go in the columns of the report, so they can't be blank or have spaces.
fn is_word(name: Str) -> Bool {
  not name.is_empty() and name.char_list().all(c => not c.is_space() and not c.is_unsafe_to_print())
}

// Gives each name of one kind its position as an id.
type Directory { kind: Kind, ids: Map<Text, Size> }

fn Directory.new(kind: Kind, names: [Text]) -> Directory {
  var ids = Map<Text, Size>()
  for id, name in names {
    if ids.has(name) { fail Invalid.repeated(kind, name) }
    ids[name] = id
  }

  Directory { kind, ids }
}

fn Directory.id(self, name: Str) -> Size { @ids.get(name) else fail Invalid.unknown(@kind, name) }

fn FaultsInput.resolve(self, bags: Directory, lanes: Directory) -> Faults {
  Faults {
    unreadable: Set.of(@unreadable.map(tag => bags.id(tag))),
    swapped: @swapped.map(((first, second)) => (bags.id(first), bags.id(second))),
    stoppages: @stuck.map(stoppage => Stoppage {
      lane: lanes.id(stoppage.lane),
      from: stoppage.from,
      until: stoppage.until,
    }),
  }
}

// `wave` has the names of the departing flights.
pub fn parse(source: [u8], wave: [Text]) -> Scenario {
  input = json.decode_strict<StoreInput>(source) catch e { fail Invalid.malformed(e) }
  lane_names: List<Text> = input.lanes.map(lane => lane.name)
  tags: List<Text> = input.lanes.flat_map(lane => lane.bags.map(bag => bag.tag))
  flight_ids = Directory(:flight, input.flights.map(flight => flight.name))
  lane_ids = Directory(:lane, lane_names)
  bag_ids = Directory(:bag, tags)

  departing = Set.of(wave.map(name => flight_ids.id(name)))
  flights = List.filled_by(input.flights.size, id => Flight {
    name: input.flights[id].name,
    closes: input.flights[id].closes,
    is_in_wave: departing.has(id),
  })

  lanes = input.lanes.map(lane => Lane {
    capacity: lane.capacity,
    bags: lane.bags.map(bag => Bag { id: bag_ids.id(bag.tag), flight: flight_ids.id(bag.flight) }),
  })

  draining = Set.of(input.lanes.filter(lane => lane.draining).map(lane => lane_ids.id(lane.name)))
  desks = input.inspection.map(given => Desks { count: given.desks, seconds: given.seconds })
  Scenario {
    site: Site {
      release_seconds: input.release_seconds,
      ride_seconds: input.ride_seconds,
      flights,
      lane_names,
      tags,
    },
    account: Account.open(lanes, input.loop_capacity, desks, draining)
      else panic("the lanes were checked"),
    faults: input.faults.resolve(bag_ids, lane_ids),
  }
}
