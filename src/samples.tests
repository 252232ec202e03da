// Small stores for tests. A lane is written as its bags' tags from front to back, with a dot for
// each free place, as in "c1 A1 .". A tag's first letter is its flight.
import ./scenario { Scenario }

// The flights with capital letters are the wave. A bag's trip takes 5 + 30 seconds.
pub fn store_json(
  lanes: [Str],
  loop_capacity: Int = 4,
  a_closes: Int = 600,
  faults: Str = "",
) -> Text {
  closings: [(Str, Int)] = [("A", a_closes), ("B", 900), ("c", 3000), ("d", 4000), ("e", 5000)]
  flights = closings.map(((name, closes)) => "\{\"name\":\"{name}\",\"closes\":{closes}}")
  entries = List.filled_by(lanes.size, id => lane_json("L{id}", lanes[id]))
  """
    \{"loop_capacity":{loop_capacity},"release_seconds":5,"ride_seconds":30,
    "flights":[{flights.join(",")}],"lanes":[{entries.join(",")}],"faults":\{{faults}}}
    """
}

fn lane_json(name: Str, lane: Str) -> Text {
  places = lane.words().list()
  bags =
    places.filter(tag => tag != ".").map(tag => "\{\"tag\":\"{tag}\",\"flight\":\"{tag[..1]}\"}")
  "\{\"name\":\"{name}\",\"capacity\":{places.size},\"bags\":[{bags.join(",")}]}"
}

pub fn sample(
  lanes: [Str],
  loop_capacity: Int = 4,
  a_closes: Int = 600,
  faults: Str = "",
) -> Scenario {
  scenario.parse(store_json(lanes, loop_capacity, a_closes, faults), ["A", "B"])
}
