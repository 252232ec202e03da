# Call Out the Early Bags

`early-bags` retrieves a wave of flights' luggage from simulated first-in, first-out storage lanes.
Several lanes release at once onto one shared loop. Bags in the way ride the loop and are stored
again. Those with a bad scan go to inspection, and come back if it has desks. At the end every bag
is reported as delivered, stored, diverted or missed.

## Running it
Build it with `stet build`, which writes tmp/main. Give it a store and the departing flights:

    $ tmp/main examples/store.json BA117 LH903
    1001  EK002   stored     in lane L4, position 1
    1002  BA117   delivered  at its flight
    1003  LH903   delivered  at its flight
    1004  LH903   delivered  at its flight, after inspection
    1005  BA117   delivered  at its flight
    1006  AF1681  stored     in lane L2, position 1
    1007  BA117   missed     in lane L3, position 1
    1008  EK002   stored     in lane L4, position 2, after inspection
    4 delivered, 3 stored, 0 diverted, 1 missed
    lane L3 is still stuck
    lane L1 is drained

A bag that has left inspection has the status of where it ends. One that's still there, inspected or
not, is diverted, "at inspection: unreadable tag" or "at inspection: out of order". That's how 1004
and 1008 end if the store has no `inspection`.

When a bag is identified at inspection, the one that it was taken for is guessed to be in its place.
If that's in a lane, the line ends like "probably in lane L2, position 1", until the bag has been
released and scanned as expected. **A misplaced bag that no correction touched is still reported
plainly,** where the record has it.

`--log` lists every movement first, and a store of `-` is read from standard input. Time is
simulated, so nothing waits, and the same input always gives the same report.

It exits with 0 if all of the wave's bags were delivered, 1 if any was missed or diverted, 2 for bad
input, and 3 if the report couldn't be written, or 141 if that was because its pipe had closed.

## The store
[examples/store.json](examples/store.json) has every field. Times are whole seconds from the start
of the run, up to 4,000,000,000. Names and tags are single words, and none is listed twice.

| Field | Meaning |
|-|-|
| `loop_capacity` | How many bags the loop holds |
| `release_seconds` | How long a lane's gate takes to put one bag on the loop |
| `ride_seconds` | How long a bag then rides, wherever it's going |
| `flights` | Each flight's `name`, and `closes`, the last second at which it takes a bag |
| `lanes` | Each lane's `name`, `capacity` and `bags` as recorded, from front to back |
| A lane's `draining` | `true` if the lane is to be emptied for servicing. The default is `false` |
| `inspection` | How many `desks` there are, and how many `seconds` each takes over a bag. Both are at least 1 |
| `faults.unreadable` | The tags that no scanner can read |
| `faults.swapped` | Pairs of bags that have changed places, unknown to the record |
| `faults.stuck` | A `lane` whose gate is stuck `from` one second (default 0) `until` another (default never) |

`inspection` and `faults` are optional. The controller isn't told of the faults, and finds out as it
releases bags.

## How it decides
- A lane is dug out only for a bag that could make its flight if the loop were empty and left to
  that lane. It may still be missed. Behind a busy gate, that's judged from the second that the
  release ends. The lane's *deadline* is the soonest closing time among such bags.
- Places on the loop are held for sooner flights. A lane gets one only if that leaves as many free
  as the other lanes need for such bags that close strictly before its deadline.
- A lane needs a place for each release that isn't yet reserved, up to its last such bag. But it
  never needs more than its gate can start in one trip, which is release plus ride seconds, divided
  by release seconds and rounded up. A lane that's known to be stuck needs none.
- Whenever that allows a release, it starts, and the free gate with the soonest deadline goes first.
- With no faults, a flight that closes before all the others in the wave, and loses no bag alone,
  loses none in the wave. Otherwise **calling later flights can still cost a sooner one a bag**, and
  NOTES.md shows two ways.
- **One flight's bags can cost each other the flight,** even with no faults, since each lane is
  judged as if it had the loop to itself. Take a loop of 3, a trip of 5 + 30 s, and lanes "c1 c2 A1"
  and "c3 c4 A2", where A closes at 45 s. Either bag could fly, but both are missed.
- A bag in the way goes to the lane where the fewest bags in front of it leave later. It can always
  go to the back of its own lane, so a full store keeps moving. Draining lanes are passed over, as
  described below.
- In a tie it takes the lane with the latest-leaving bag in front of it, and then the one that's
  listed first. A lane with no bag in front comes last. That's the closest fit if none of those bags
  leaves later than it does, but **the furthest if each of the tied lanes has one that does.**
- A stuck lane gives back its reservation, and the others carry on until it's cleared.
- When a correction changes the front bag of a lane whose release is reserved, that release is
  *rebooked* for the bag now on record. It keeps its time and its place on the loop, and gives back
  its old destination. A wave's bag is booked for its flight if this release is in time, and any
  other as a bag in the way. The log has no line for this. **A correction in the very second that
  the bag comes out is too late,** and the bag is diverted.
- Within a second, bags come out, lanes are cleared and bags arrive. Then releases are rebooked, in
  the lanes' order, and bags are rerouted from draining lanes. Then inspections end and desks
  choose, and last, new releases start.

Each gate is a task, as are the loop, the dispatcher and the desks' timer (src/retrieval.stet).
src/planner.stet proposes each move, and src/account.stet decides whether it's safe.
[NOTES.md](NOTES.md) has the rules, and what was decided where the spec is silent.

## Coming back from inspection
Any number of bags can wait for a desk, which inspects one at a time and gives it a readable tag.
Inspection has one gate onto the loop, which takes `release_seconds` and never sticks. With a trip
of 5 + 30 s and `"inspection": {"desks": 1, "seconds": 60}`, `--log` shows:

        5s  lane L1 releases a bag with an unreadable tag, for inspection
       35s  A1 reaches inspection
       95s  A1 is inspected
      100s  inspection releases A1, for flight A
      130s  A1 reaches flight A

- A free desk takes the wave's bag that closes soonest, of those that could make their flights after
  inspection, a release and a ride. Failing that, it takes a bag that isn't in the wave.
- But it takes that bag only if this leaves a desk free for each bag that *needs* one and closes
  strictly sooner. A bag that isn't in the wave counts as closing after every flight.
- A wave's bag that's riding to inspection needs a desk if it could make its flight by getting one
  on arrival, but not by waiting out an inspection begun now. It's known by its scanned tag or, if
  that's unreadable, by the current record.
- **No desk is held for a bag that's still in a lane,** so a bag with hours to spare can still cost
  that one its flight. Each riding bag is judged alone, so two that could each wait out one
  inspection hold no desk, though the second may then be too late.
- The gate releases the inspected bag that closes soonest, of those that can make their flights. A
  wave's bag that can't stays at inspection.
- Failing that, it sends a bag that isn't in the wave to a working lane that has room and isn't
  draining, chosen as for a bag in the way. While there's none, that bag waits, and holds up no
  other.
- Ties go to the bag that reached inspection first.
- On the loop, the gate counts as a lane that's listed last, with its next bag at the front. It
  needs a place for each inspected, unreserved bag that can make a sooner flight, up to one trip's
  worth. While it's busy, each is judged from the second that the release ends.
- A bag that's going back to storage needs no place held, and its deadline is later than every
  flight's. But none is held for a bag that isn't yet inspected either, so **a bag that's going back
  to storage can cost one at a desk its flight.**
- The run ends once no desk is working and nothing more can move.

## Draining a lane
A lane has to be empty before it's serviced. Mark it, or any number of lanes, like this:

    {"name": "L1", "capacity": 4, "draining": true, "bags": [{"tag": "1001", "flight": "EK002"}]}

- A draining lane is passed over when a lane is chosen for a bag in the way, or for one from
  inspection. That one stays at inspection while only draining lanes have room.
- It's dug out for the wave's bags like any other, and no sooner. No bag is moved just to empty it.
- Its own bag is booked back into it if that's in the way and there's nowhere else, which is when
  every other lane is full, draining or known to be stuck. Otherwise the wave's bags could be
  trapped.
- While that bag rides, it's *rerouted* as soon as a working lane that isn't draining has room. The
  lane is chosen as for a bag from inspection, and the arrival time stays. The log says "c1 is
  rerouted to lane L2". The bag released earliest goes first, and in a tie the one whose lane is
  listed first. **If no lane has room before the second that it arrives, it goes back in.**

The report ends with a line for each draining lane, in the order of the input, after any on stuck
lanes. It's "lane L1 is drained" if the lane ends empty, and otherwise like "lane L1 is draining: 3
left".

## What's proved, and what's tested
The *account* is the controller's record of where each bag is, and the *planner* chooses its moves.
The proofs are about those two, in whatever order the gates, the desks and the loop act. They don't
say that a bag really is where the account has it, that a run ends, or that a bag that had time gets
delivered.

**Proved of every move:**
- A gate, a lane's or inspection's, opens only with a reservation, which is a place on the loop and
  a place to go. A reservation lasts until its gate tries to use it, and is good for one try.
  Rebooking changes only its bag and its destination, and rerouting only a riding bag's lane.
- Neither the loop nor a lane ever holds or is promised more bags than it has room for.
- A draining lane never holds or is promised more bags than it began with.
- Every bag is in exactly one place, even while it's at inspection.
- A release takes one lane's front bag, or the inspected bag that was reserved. An arrival puts one
  at the back of a lane, at its flight or among those waiting for a desk. No other bag moves.
- A released bag goes to inspection if its tag is unreadable, or if it isn't both the reserved bag
  and the one recorded at the front of the lane. Any other goes to its reserved place.
- Each bag is unloaded where the account sends it, and only then is it recorded as having arrived.
- A bag that's identified at inspection changes places in the account with the one that it was
  taken for, and every other bag stays put.
- No bag leaves inspection until a desk has had it for the full time, and the desks never hold more
  bags than there are desks.
- A bag arrives at a flight only if that's its own, is in the wave and hasn't closed.
- A simulated gate that's stuck signals the first second at which it works again, if there is one,
  however its faults overlap.

**Proved of the list that the report is made from.** Turning it into the bags' lines and the totals,
and printing the report, are only tested.
- It has every bag once, at the place where the account has it.
- A place is "probably" exactly when a correction put the bag in that lane, and it hasn't left
  since.
- A bag is "after inspection" exactly when a desk has had it and it's no longer at inspection.
- Each draining lane gets one line, which says "drained" exactly when the account has no bag in that
  lane. The number in "3 left" is only tested.

**Proved of the planner,** each time that it's asked (src/policy.stet has the terms). Here a bag *is
in time* if it's in the wave, and could make its flight if its gate had the loop to itself.
- The account accepts and reserves every move that the planner proposes.
- A lane that's known to be stuck gets no new release, and no place is reserved in it.
- No gate gets a place on the loop that the others need for flights that close before its deadline,
  as counted under "How it decides". That covers inspection's gate too.
- If a place is free beyond those, a free, working gate starts whenever it has a bag that's in time.
  The gate whose bag closes soonest goes first. Failing that, inspection releases an inspected bag
  that isn't in the wave, if a working lane that isn't draining has room.
- No desk is taken that a riding bag needs for a sooner flight, as counted under "Coming back from
  inspection".
- Any other free desk takes the bag that closes soonest, of those that would be in time once
  inspected. Failing that, it takes one that isn't in the wave, and failing that, none.
- Inspection's gate chooses in the same order. A wave's bag leaves inspection only for its flight.
- When a release is reserved or rebooked, its bag is booked for its flight if that release is in
  time, and otherwise for a working lane with room.
- No working lane that has room and isn't draining would put that bag behind fewer bags that leave
  later. That counts the bags on their way there, and not those that are due to come out: the ones
  that are being released, in time or in front of one that's in time.
- A draining lane is booked no bag but its own, and that only if no working lane that isn't draining
  has room at that moment.
- If a release is reserved for a bag that the record no longer has at its lane's front, the first
  such lane is rebooked, for the bag that's there.
- If a bag is riding to a draining lane and a working lane that isn't draining has room, one such
  bag is rerouted, to a lane that's chosen as above. Which bag goes first is only tested.
- On each turn, the dispatcher rebooks and then reroutes until there's no more of either to do,
  before it starts a release or waits. That it gets a turn after every movement is only tested.

**Checked on every move,** by stopping the program with no report:
- Each bag comes off the loop, and off its desk, in the very second that it's due. The proofs about
  closing times and a desk's full time rely on this.
- No bag is inspected twice.
- The simulated conveyors keep the real bags apart from the account. They check that the loop and
  the lanes don't overflow, and that a bag reaches only its own flight, departing and still open.
  They check that a desk has one bag at a time, and that only inspected bags leave inspection.
- A bag that's identified at inspection is one that the account has in a lane, or on its way to
  inspection.

**Only tested:**
- No run is stopped by those checks, and every run ends with an empty loop and idle desks.
- Each bag really is where the report says, unless it was misplaced and never released.
- A readable bag is never diverted if the record put it at that lane's front before the second it
  came out.
- With no bag misplaced, one that reaches inspection in time never loses out only to later bags that
  the desks took after its release.
- Given time, no bag of the wave is left in a lane, unless a lane is stuck for good. If there are
  also desks and no draining lanes, no bag is left at inspection.
- With no desks, draining lanes delay no delivery. With desks they can, though rarely, even cost a
  bag its flight, as [REVIEWS.md](REVIEWS.md) shows.
- With no faults, later flights don't delay a first flight that loses no bag alone. Flights that
  close in the same second count as one, and can cost each other bags.
- Reading the store, the log, the exit code, and each bag's status and wording in the report.
- How the planner breaks ties, the simulated clock, and the order of things within a second.
- Each gate has one task, the tasks wake each other and ask the planner when they should, and a
  stuck lane waits for its gate's signal.

src/audit.tests replays random stores with every kind of fault, some with empty lanes, desks or
draining lanes. It keeps its own copy of the real bags and of the record, and a slow model of the
planner. It checks every reservation, rebooking, release, rerouting, arrival, inspection and cleared
lane against those, and each line of the report. test/large.sh runs 20,000 bags, with desks and
without, with a quarter of the lanes draining, and with full lanes and 3,000 bags misplaced.

Each move can look at every stored bag, so the time grows with the square of the store's size. With
a tenth of the bags called from random places, 20,000 take about 1 s and 90,000 take 20 to 30 s. A
bag that comes back from inspection makes two moves.
