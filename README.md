# Call Out the Early Bags

`early-bags` retrieves a wave of flights' luggage from simulated first-in, first-out storage lanes.
Several lanes release at once onto one shared loop. Bags in the way ride the loop and are stored
again, and at the end every bag is reported as delivered, stored, diverted or missed.

## Running it
Build it with `stet build`, which writes tmp/main. Give it a store and the departing flights:

    $ tmp/main examples/store.json BA117 LH903
    1001  EK002   stored     in lane L4, position 1
    1002  BA117   delivered  at its flight
    1003  LH903   delivered  at its flight
    1004  LH903   diverted   at inspection: unreadable tag
    1005  BA117   delivered  at its flight
    1006  AF1681  stored     in lane L2, position 1
    1007  BA117   missed     in lane L3, position 1
    1008  EK002   diverted   at inspection: out of order
    3 delivered, 2 stored, 2 diverted, 1 missed
    lane L3 is still stuck

When a bag is identified at inspection, the one that it was taken for is guessed to be in its place.
If that's in a lane, the line ends like "probably in lane L2, position 1", until the bag has been
released and scanned as expected. **A misplaced bag that no correction touched is still reported
plainly,** where the record has it.

`--log` lists every movement first, and a store of `-` is read from standard input. Time is
simulated, so nothing waits, and the same input always gives the same report.

It exits with 0 if all of the wave's bags were delivered, 1 if any was missed or diverted, 2 for bad
input, and 3 if the report couldn't be written, or 141 if that was because its pipe had closed.

## The store
[examples/store.json](examples/store.json) has every field. Times are whole seconds from the start
of the run, up to 4,000,000,000. Names and tags are single words, and none is listed twice.

| Field | Meaning |
|-|-|
| `loop_capacity` | How many bags the loop holds |
| `release_seconds` | How long a lane's gate takes to put one bag on the loop |
| `ride_seconds` | How long a bag then rides, wherever it's going |
| `flights` | Each flight's `name`, and `closes`, the last second at which it takes a bag |
| `lanes` | Each lane's `name`, `capacity` and `bags` as recorded, from front to back |
| `faults.unreadable` | The tags that no scanner can read |
| `faults.swapped` | Pairs of bags that have changed places, unknown to the record |
| `faults.stuck` | A `lane` whose gate is stuck `from` one second (default 0) `until` another (default never) |

Faults are optional. The controller isn't told of them, and finds out as it releases bags.

## How it decides
- A lane is dug out only for a bag that could make its flight if the loop were empty and left to
  that lane. It may still be missed. Behind a busy gate, that's judged from the second that the
  release ends. The lane's *deadline* is the soonest closing time among such bags.
- Places on the loop are held for sooner flights. A lane gets one only if that leaves as many free
  as the other lanes need for such bags that close strictly before its deadline.
- A lane needs a place for each release that isn't yet reserved, up to its last such bag. But it
  never needs more than its gate can start in one trip, which is release plus ride seconds, divided
  by release seconds and rounded up. A lane that's known to be stuck needs none.
- Whenever that allows a release, it starts, and the free gate with the soonest deadline goes first.
- With no faults, a wave's first flight that loses no bag alone loses none in the wave. Otherwise
  **calling later flights can still cost a sooner one a bag**, and NOTES.md shows two ways.
- A bag in the way goes to the lane where the fewest bags in front of it leave later. In a tie it
  takes the closest fit. It can always go to the back of its own lane, so a full store keeps moving.
- A stuck lane gives back its reservation, and the others carry on until it's cleared.

Each gate is a task, as are the loop and the dispatcher (src/retrieval.stet). src/planner.stet
proposes each move, and src/account.stet decides whether it's safe. [NOTES.md](NOTES.md) has the
rules, and what was decided where the spec is silent.

## What's proved, and what's tested
The proofs are about the account and the simulated controller, in whatever order the lanes and the
loop act. They don't say that the account matches the real bags, or that a run ends.

**Proved of every move:**
- A gate opens only after the account has said that its lane holds a reservation, which is a place
  on the loop and a place to go. That reservation lasts until the gate tries to use it, and the next
  try needs another.
- In the account, neither the loop nor a lane ever holds or is promised more bags than it has room
  for.
- Every bag is in exactly one place in the account. A release takes one lane's front bag, and an
  arrival adds one at the back of a lane or takes it out of the store. No other bag moves.
- The account sends a bag to inspection if its scan is unreadable, or isn't of the bag that was
  reserved and is at the front of the lane. Any other bag goes to its reserved place, and each is
  unloaded where the account sends it. An arrival is recorded only for a bag that was just unloaded.
- A bag that's identified at inspection changes places in the account with the one that it was
  taken for, and every other bag stays put.
- A bag that arrives at a flight is, by the account, that flight's own, and the flight is in the
  wave. The bag was due there by closing time. That it arrives when it's due is checked as it runs.
- A simulated gate that's stuck signals the first second at which it works again, if there is one,
  however its faults overlap.
- The list that the report prints has every bag once, at the place where the account has it.
- A place is worded with "probably" exactly when a correction has moved that bag into the lane, and
  it hasn't left since. Putting those words on the bag's line is only tested.

**Proved of the planner,** each time that it's asked (src/policy.stet has the terms):
- Every move that it proposes is reserved, and the account accepts it.
- It reserves nothing for a lane that's known to be stuck, and no place in one.
- It never gives a lane a place on the loop that the others need, as counted above, for flights that
  close before that lane's deadline.
- It starts a release whenever any other place is free and a lane with a free, working gate has a
  bag that could still make its flight if that lane had the loop to itself. Of those lanes, it takes
  one with the bag whose flight closes first.
- A front bag that can make its flight is sent there. Any other goes to a working lane with room,
  and no such lane would put it behind fewer bags that leave later. That counts the bags on their
  way there, and not those that are reserved, wanted or in front of a wanted one.

**Checked on every move,** by stopping the program with no report:
- Each bag comes off the loop in the very second that it's due.
- The simulated conveyors keep the real bags apart from the account. They check that the loop and
  the lanes don't overflow, and that a bag reaches only its own flight, departing and still open.
- A bag that's identified at inspection is one that the account has in a lane, or on its way to
  inspection.

**Only tested:** that no run is stopped by those checks, that the account matches the real bags,
reading the store, how the planner breaks ties, the simulated clock, that each lane has one task and
that the tasks wake each other, that a stuck lane waits for its gate's signal, that every run ends
with an empty loop, that no wanted bag is left behind when there's time, that later flights don't
delay a first flight that loses no bag alone if there are no faults, the log, the exit code, and
each bag's status and the rest of its wording in the report.

src/audit.tests replays random stores with every kind of fault, some with empty lanes. It keeps its
own copy of the real bags and of the record, and a slow model of the planner. It checks every
reservation, release, arrival and cleared lane against those, and each line of the report.
test/large.sh runs 20,000 bags.

Each move looks at every stored bag, so the time grows with the square of the store's size. With a
tenth of the bags called from random places, 20,000 take about 1 s and 90,000 take 30 to 40 s.
