// What can happen during a run. The log and the report's lines on stuck lanes are made from these.
import ./account { Bag, Destination, Gate, LaneId, Ride }
import ./site { Time }

pub type Change =
  | reserved(Gate, Bag, Destination)
  | rebooked(LaneId, Bag, Destination)
  | released(Gate, Ride)
  | rerouted(Bag, LaneId)
  | arrived(Ride)
  | taken_to_desk(Bag)
  | inspected(Bag)
  | stuck(LaneId)
  | cleared(LaneId)

pub data Event { time: Time, change: Change }
