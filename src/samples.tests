// How the tests write a small store. A lane is its bags' tags from front to back, with a dot for
// each free place, as in "c1 A1 .". A tag's first letter is its flight. A draining lane begins with
// a tilde, as in "~c1 A1 .". The lanes are named L1, L2 and so on.
import json { Json }
import ./inspection { Desks }
import ./scenario { Scenario }

// These flights are in every store, with the second that each closes.
const usual_closings: List<(Text, Int)> = [
  ("A", 600),
  ("B", 900),
  ("c", 3000),
  ("d", 4000),
  ("e", 5000),
]

pub data Store {
  lanes: List<Text>,
  loop_capacity: Int = 4,
  release_seconds: Int = 5,
  ride_seconds: Int = 30,
  closings: List<(Text, Int)> = [],  // Other flights, and other times for the usual ones.
  desks: Desks? = none,
  unreadable: List<Text> = [],
  swapped: List<(Text, Text)> = [],
  stuck: List<Stuck> = [],
}

// Unless it says otherwise, a lane is stuck from the start and for good.
pub data Stuck { lane: Text, from: Int? = none, until: Int? = none }

pub fn Store.scenario(self, wave: [Text] = ["A", "B"]) -> Scenario { scenario.parse(@json(), wave) }

// These aren't the parser's types, so a field that's renamed there fails the tests.
data StoreJson {
  loop_capacity: Int,
  release_seconds: Int,
  ride_seconds: Int,
  flights: List<FlightJson>,
  lanes: List<LaneJson>,
  inspection: InspectionJson?,
  faults: FaultsJson,
}

StoreJson is Json

data FlightJson { name: Text, closes: Int }
data LaneJson { name: Text, draining: Bool?, capacity: Int, bags: List<BagJson> }
data BagJson { tag: Text, flight: Text }
data InspectionJson { desks: Int, seconds: Int }
data FaultsJson { unreadable: List<Text>, swapped: List<(Text, Text)>, stuck: List<Stuck> }

pub fn Store.json(self) -> Text {
  var closings = Map.of_pairs(usual_closings)
  for (name, closes) in @closings { closings[name] = closes }

  json.encode(StoreJson {
    loop_capacity: @loop_capacity,
    release_seconds: @release_seconds,
    ride_seconds: @ride_seconds,
    flights: closings.map((name, closes) => FlightJson { name, closes }),
    lanes: List.filled_by(@lanes.size, id => lane_json("L{id + 1}", @lanes[id])),
    inspection: @desks.map(each => InspectionJson { desks: each.count, seconds: each.seconds }),
    faults: FaultsJson { unreadable: @unreadable, swapped: @swapped, stuck: @stuck },
  })
}

fn lane_json(name: Str, lane: Str) -> LaneJson {
  places = lane.trim_prefix("~").words().list()
  LaneJson {
    name,
    draining: if lane.starts_with("~") { true } else { none },
    capacity: places.size,
    bags: places.filter(tag => tag != ".").map(tag => BagJson { tag, flight: tag[..1] }),
  }
}
