# Call Out the Early Bags

Bags that are checked in early wait at an airport in conveyor lanes, which release only from the
front. `early-bags` simulates fetching the bags for a *wave*, which is a set of departing flights.
Several lanes release at once onto one shared loop, which must never be overfilled. Bags in the way
ride the loop and are stored again. At the end, the program reports what became of every bag.

The program starts from *the record*, which is its list of the bags in each lane. The record can be
wrong, so each bag is scanned as it comes out. If its tag can't be read, or it isn't the bag that
was expected, it goes to inspection, where someone identifies it. If it turns out to be another bag,
the two change places in the record, which is called a *correction*. If inspection has desks, the
bag can then get a new tag and come back.

## Running a wave
Build the program with `stet build`, which writes tmp/main. Then give it a file that describes the
store, and the departing flights:

    $ tmp/main examples/store.json BA117 LH903
    1001  EK002   stored     in lane L4, position 1
    1002  BA117   delivered  at its flight
    1003  LH903   delivered  at its flight
    1004  LH903   delivered  at its flight, after inspection
    1005  BA117   delivered  at its flight
    1006  AF1681  stored     in lane L2, position 1
    1007  BA117   missed     in lane L3, position 1
    1008  EK002   stored     in lane L4, position 2, after inspection
    4 delivered, 3 stored, 0 diverted, 1 missed
    lane L3 is still stuck
    lane L1 is drained

Each bag's line has its tag, its flight, its status and where it ends. Position 1 is a lane's front.

| Status | Where the bag ends |
|-|-|
| `delivered` | It has reached its flight. |
| `stored` | It's in a lane, and its flight isn't in the wave. |
| `missed` | It's in a lane, though its flight is in the wave. |
| `diverted` | It's at inspection, whether or not it was inspected or is in the wave. |

A diverted bag's line says why, with "at inspection: unreadable tag" or "at inspection: out of
order". That's how 1004 and 1008 end if the store has no desks. A correction is only a guess about
the bag that was expected. If it puts that bag in a lane, the line ends like "probably in lane L2,
position 1", unless the bag has been released since.

With `--log`, the program lists every movement before the report. A store of `-` is read from
standard input. Here the only bag can't be read, and comes back from a desk just as its flight
closes:

    $ echo '{"loop_capacity": 2, "release_seconds": 5, "ride_seconds": 30,
        "flights": [{"name": "A", "closes": 130}],
        "lanes": [{"name": "L1", "capacity": 1, "bags": [{"tag": "A1", "flight": "A"}]}],
        "inspection": {"desks": 1, "seconds": 60},
        "faults": {"unreadable": ["A1"]}}' | tmp/main --log - A
        5s  lane L1 releases a bag with an unreadable tag, for inspection
       35s  A1 reaches inspection
       95s  A1 is inspected
      100s  inspection releases A1, for flight A
      130s  A1 reaches flight A
    A1  A  delivered  at its flight, after inspection
    1 delivered, 0 stored, 0 diverted, 0 missed

Time is simulated, so nothing waits, and the same input always gives the same report.

The program exits with 0 if all of the wave's bags were delivered, and with 1 if any of them was
missed or diverted. It exits with 2 for bad input. If the report couldn't be written, it exits with
3, or with 141 if that was because its pipe had closed.

## The store
[examples/store.json](examples/store.json) has every field. Times are whole seconds from the start
of the run, up to 4,000,000,000. Names and tags are single words, and none is listed twice.

| Field | Meaning |
|-|-|
| `loop_capacity` | How many bags the loop holds |
| `release_seconds` | How long a lane's gate takes to put one bag on the loop |
| `ride_seconds` | How long a bag then rides, wherever it's going |
| `flights` | Each flight's `name`, and `closes`, the last second at which it takes a bag |
| `lanes` | Each lane's `name`, `capacity` and `bags` as recorded, from front to back |
| A lane's `draining` | `true` if the lane is to be emptied for servicing. The default is `false` |
| `inspection` | How many `desks` there are, and how many `seconds` each takes over a bag. Both are at least 1 |
| `faults.unreadable` | The tags that no scanner can read |
| `faults.swapped` | Pairs of bags that have changed places, unknown to the record |
| `faults.stuck` | A `lane` whose gate is stuck `from` one second (default 0) `until` another (default never) |

`inspection` and `faults` are optional. Only the simulated conveyors are told of the faults, and the
rest of the program finds out as it releases bags. A release and a ride together are a *trip*.

## Warnings
In these examples, a lane is written from front to back, and a bag's letter is its flight. Lanes are
full, and a trip takes 5 + 30 s, unless the example says otherwise. The rules behind them are under
"How it decides".

**The report can be wrong about what was never seen.**
- A misplaced bag that no correction touched is reported plainly, where the record has it. That can
  be a missed bag.
- The report knows only of lanes that were found stuck, as they were last seen. So a lane that's
  called cleared may be stuck again. If "A1" is stuck until 50 s, and for good from 60 s, its bag
  comes out at 55 s and the lane is called cleared. A stuck lane that's never tried isn't named at
  all, and other lanes' bags may be stored in it.

**A bag that could have made its flight may still miss it.**
- One flight's bags can cost each other the flight, even with no faults, since each lane is judged
  as if it had the loop to itself. Take a loop of 3 and lanes "c1 c2 A1" and "c3 c4 A2", where A
  closes at 45 s. Either bag could fly, but both are missed. It can happen even when another order
  would deliver them all. Flights that close in the same second count as one, and can cost each
  other bags too.
- Calling a later flight can cost a sooner one a bag, since a bag with no hope can seem able to make
  its flight once its lane is dug for the later one. It then competes for places on the loop. Take a
  loop of 4 and lanes "B1 B2 B3 B4 A1" and "B5 B6 A2", where A closes at 60 s. Called alone, A gets
  A2. Called with B, it gets neither.
- Calling a third flight can cost the second a bag. A lane's own bags on the loop don't count
  against its need, so a long lane has a trip's worth of places in use, and as many again held idle.
  The second flight is then held back, and can lack a place that the third took while it was spare.
  Take a loop of 9, a trip of 5 + 10 s, and a lane of six bags each for flights that close at 40 and
  41 s. All are delivered, but call one bag for a flight two hours off as well, and the second
  flight loses one.
- A correction in the very second that a bag comes out is too late for it, and the bag is diverted.
  That's so even if the log lists the arrival at inspection first.
- No desk is held for a bag that's still in a lane, so a bag with hours to spare can take the desk
  and cost that one its flight.
- Each bag that's riding to inspection is judged alone. So two that could each wait out one
  inspection hold no desk, though the second may then be too late.
- No place on the loop is held for a bag that isn't yet inspected, so a bag that's going back to
  storage can cost one at a desk its flight.
- With desks, draining a lane can, rarely, cost a bag its flight. A search of 120,000 random stores
  once found one such store, which is in src/command/draining.tests.

**A bag may be stored where you wouldn't expect.**
- A draining lane can take its own bag back. That happens if no other lane can store the bag before
  the second that it arrives.
- When lanes tie for a bag, and each of them has a bag that leaves later than it does, it goes
  behind the latest of those bags. That's the furthest fit, and not the closest.

**A very large store is slow.** Each move can look at every stored bag, so the time grows with the
square of the store's size. With a tenth of the bags called from random places, 20,000 take about
1 s and 90,000 take 20 to 30 s. A bag that comes back from inspection makes two moves.

## How it decides
Each lane has a *gate* onto the loop. Before a release starts, it's given a *reservation*, which is
a place on the loop and a place to go. A bag *can make its flight* if it's in the wave, and would
get there by closing time if the loop were empty and left to its gate. Behind a busy gate, that's
judged from the second that the release ends.

- A lane is dug out only for a bag that can make its flight. The lane's *deadline* is the soonest
  closing time among such bags.
- Places on the loop are held for sooner flights. A lane gets one only if that leaves as many free
  as the other lanes need for such bags that close strictly before its deadline.
- A lane needs a place for each release that isn't yet reserved, up to its last such bag. But it
  never needs more than its gate can start in one trip, which is release plus ride seconds, divided
  by release seconds and rounded up. A lane that's known to be stuck needs none.
- Whenever that allows a release, it starts, and the free gate with the soonest deadline goes first.
- With no faults, a flight that closes before all the others in the wave, and loses no bag alone,
  loses none in the wave.
- A bag in the way goes to the lane where the fewest bags in front of it leave later. It can always
  go to the back of its own lane, so a full store keeps moving. Draining lanes are passed over, as
  described below.
- In a tie it takes the lane with the latest-leaving bag in front of it, and then the one that's
  listed first. A lane with no bag in front comes last. That's the closest fit if none of those bags
  leaves later than it does.
- A stuck lane gives back its reservation, and the others carry on until it's cleared.
- The record is corrected when a diverted bag reaches inspection, and not when it's scanned. If a
  later scan agrees with the corrected record, that bag goes on as usual.
- When a correction changes the front bag of a lane whose release is reserved, that release is
  *rebooked* for the bag now on record. It keeps its time and its place on the loop, and gives back
  its old destination. The bag is booked for its flight if it can make it by this release, and
  otherwise as a bag in the way. The log has no line for this.

Each second has these steps, in order:
1. The releases, rides and stoppages that end in that second all end. The log can list these in any
   mix, so a bag's arrival may come before or after another's release.
2. Releases are rebooked, in the lanes' order.
3. Bags are rerouted from draining lanes.
4. Inspections end, and then the desks choose their next bags.
5. New releases start.

[NOTES.md](NOTES.md) has the rules that must always hold, and the finer points.

### Coming back from inspection
Any number of bags can wait for a desk, which inspects one at a time and gives it a readable tag.
Inspection has one gate onto the loop, which takes `release_seconds` and never sticks.

- A free desk takes the wave's bag that closes soonest, of those that could make their flights after
  inspection, a release and a ride. Failing that, it takes a bag that isn't in the wave.
- But it takes that bag only if this leaves a desk free for each bag that *needs* one and closes
  strictly sooner. A bag that isn't in the wave counts as closing after every flight.
- A wave's bag that's riding to inspection needs a desk if it could make its flight by getting one
  on arrival, but not by waiting out an inspection begun now. It's known by its scanned tag or, if
  that's unreadable, by the current record.
- The gate releases the inspected bag that closes soonest, of those that can make their flights. A
  wave's bag that can't stays at inspection.
- Failing that, it sends a bag that isn't in the wave to a working lane that has room and isn't
  draining, chosen as for a bag in the way. While there's none, that bag waits, and holds up no
  other.
- Ties go to the bag that reached inspection first.
- On the loop, the gate counts as a lane that's listed last, with its next bag at the front. It
  needs a place for each inspected, unreserved bag that can make a sooner flight, up to one trip's
  worth. While it's busy, each is judged from the second that the release ends.
- A bag that's going back to storage needs no place held, and its deadline is later than every
  flight's.
- The run ends once no desk is working and nothing more can move.

### Draining a lane
A lane has to be empty before it's serviced. Mark it, or any number of lanes, like this:

    {"name": "L1", "capacity": 4, "draining": true, "bags": [{"tag": "1001", "flight": "EK002"}]}

- A draining lane is passed over when a lane is chosen for a bag in the way, or for one from
  inspection. That one stays at inspection while only draining lanes have room.
- It's dug out for the wave's bags like any other, and no sooner. No bag is moved just to empty it.
- Its own bag is booked back into it if that's in the way and there's nowhere else, which is when
  every other lane is full, draining or known to be stuck. Otherwise the wave's bags could be
  trapped.
- While that bag rides, it's *rerouted* as soon as a working lane that isn't draining has room. The
  lane is chosen as for a bag from inspection, and the arrival time stays. The log says "c1 is
  rerouted to lane L2". The bag released earliest goes first, and in a tie the one whose lane is
  listed first.

The report ends with a line for each draining lane, in the order of the input, after any on stuck
lanes. It's "lane L1 is drained" if the lane ends empty, and otherwise like "lane L1 is draining: 3
left".

## What's proved, and what's tested
The *account* is the record of the lanes, together with the reservations and the bags that are
anywhere else. The *planner* chooses each move, and a task called the *dispatcher* asks it for them.
The proofs are about those, in whatever order the gates, the desks and the loop act. They don't say
that a bag really is where the account has it, that a run ends, or that a bag that had time gets
delivered.

**Proved of every move:**
- A gate, a lane's or inspection's, opens only with a reservation, which is a place on the loop and
  a place to go. A reservation lasts until its gate tries to use it, and is good for one try.
  Rebooking changes only its bag and its destination, and rerouting only a riding bag's lane.
- Neither the loop nor a lane ever holds or is promised more bags than it has room for.
- A draining lane never holds or is promised more bags than it began with.
- Every bag is in exactly one place, even while it's at inspection.
- A release takes one lane's front bag, or the inspected bag that was reserved. An arrival puts one
  at the back of a lane, at its flight or among those waiting for a desk. No other bag moves.
- A released bag goes to inspection if its tag is unreadable, or if it isn't both the reserved bag
  and the one recorded at the front of the lane. Any other goes to its reserved place.
- Each bag is unloaded where the account sends it, and only then is it recorded as having arrived.
- A bag that's identified at inspection changes places in the account with the one that it was
  taken for, and every other bag stays put.
- No bag leaves inspection until a desk has had it for the full time, and the desks never hold more
  bags than there are desks.
- A bag arrives at a flight only if that's its own, is in the wave and hasn't closed.
- A simulated gate that's stuck signals the first second at which it works again, if there is one,
  however its faults overlap.

**Proved of the list that the report is made from.** Turning it into the bags' lines and the totals,
and printing the report, are only tested.
- It has every bag once, at the place where the account has it.
- A place is "probably" exactly when a correction put the bag in that lane, and it hasn't left
  since.
- A bag is "after inspection" exactly when a desk has had it and it's no longer at inspection.
- Each draining lane gets one line, which says "drained" exactly when the account has no bag in that
  lane. The number in "3 left" is only tested.

**Proved of the planner,** each time that it's asked:
- The account accepts and reserves every move that the planner proposes.
- A lane that's known to be stuck gets no new release, and no place is reserved in it.
- No gate gets a place on the loop that the others need for flights that close before its deadline,
  as counted under "How it decides". That covers inspection's gate too.
- If a place is free beyond those, a free, working gate starts whenever it has a bag that can make
  its flight. The gate whose bag closes soonest goes first. Failing that, inspection releases an
  inspected bag that isn't in the wave, if a working lane that isn't draining has room.
- No desk is taken that a riding bag needs for a sooner flight, as counted under "Coming back from
  inspection".
- Any other free desk takes the bag that closes soonest, of those that could make their flights once
  inspected. Failing that, it takes one that isn't in the wave, and failing that, none.
- Inspection's gate chooses in the same order. A wave's bag leaves inspection only for its flight.
- When a release is reserved or rebooked, its bag is booked for its flight if it can make it by
  that release, and otherwise for a working lane with room.
- No working lane that has room and isn't draining would put that bag behind fewer bags that leave
  later. That counts the bags on their way there, and not those that are due to come out: the ones
  that are being released, can make their flights or are in front of one that can.
- A draining lane is booked no bag but its own, and that only if no working lane that isn't draining
  has room at that moment.
- If a release is reserved for a bag that the record no longer has at its lane's front, the first
  such lane is rebooked, for the bag that's there.
- If a bag is riding to a draining lane and a working lane that isn't draining has room, one such
  bag is rerouted, to a lane that's chosen as above. Which bag goes first is only tested.
- On each turn, the dispatcher rebooks and then reroutes until there's no more of either to do,
  before it starts a release or waits. That it gets a turn after every movement is only tested.

**Checked on every move,** by stopping the program with no report:
- Each bag comes off the loop, and off its desk, in the very second that it's due. The proofs about
  closing times and a desk's full time rely on this.
- No bag is inspected twice.
- The simulated conveyors keep the real bags apart from the account. They check that the loop and
  the lanes don't overflow, and that a bag reaches only its own flight, departing and still open.
  They check that a desk has one bag at a time, and that only inspected bags leave inspection.
- A bag that's identified at inspection is one that the account has in a lane, or on its way to
  inspection.

**Only tested:**
- No run is stopped by those checks, and every run ends with an empty loop and idle desks.
- Each bag really is where the report says, unless it was misplaced and never released.
- A readable bag is never diverted if the record put it at that lane's front before the second it
  came out.
- With no bag misplaced, one that reaches inspection with time to make its flight never loses out
  only to later bags that the desks took after its release.
- Given time, no bag of the wave is left in a lane, unless a lane is stuck for good. If there are
  also desks and no draining lanes, no bag is left at inspection.
- With no desks, draining lanes delay no delivery.
- With no faults, later flights don't delay a first flight that loses no bag alone. Flights that
  close in the same second count as one.
- The store is read correctly, and the log, the exit code, and each bag's status and wording in the
  report are right.
- The planner breaks ties as described, the simulated clock keeps time, and a second's steps go in
  order.
- Each gate has one task, the tasks wake each other and ask the planner when they should, and a
  stuck lane waits for its gate's signal.

The audit replays random stores with every kind of fault, some with empty lanes, desks or draining
lanes. It keeps its own copy of the real bags and of the record, and a slow model of the planner. It
checks every reservation, rebooking, release, rerouting, arrival, inspection and cleared lane
against those, and each line of the report. test/large.sh runs 20,000 bags, with desks and without,
with a quarter of the lanes draining, and with full lanes and 3,000 bags misplaced.

To check all of this, run `stet prove --thorough` and then `stet test --thorough --scripts`.

## Finding your way in the code
| In src/ | What it does |
|-|-|
| main.stet | It's the command, which reads the store, runs the wave and prints the report. |
| scenario.stet, site.stet | The first reads and checks a store. The second has its flights and times. |
| account.stet, inspection.stet | They say where each bag is, and decide whether a move is safe. |
| planner.stet, planner/ | They choose gates, lanes and bags for desks, and mend bookings. |
| policy.stet | It defines the terms of the planner's claims, and is never run. |
| controller.stet, events.stet | They enter the planner's moves in the account, and list what happened. |
| retrieval.stet, retrieval/ | They run the tasks: the gates, the loop, the dispatcher and the desks' timer. |
| plant.stet, timeline.stet | They simulate the conveyors and the clock. |
| report.stet, event_log.stet | They write the report and the log. |
| samples.tests | It has `Store`, which is how a test writes a store. |
| command/ | These tests run the whole command, with a file for each subject. |
| audit/ | It has the random stores, the auditor and the tests that use them. |

policy.stet, the other spec functions, the auditor and the simulated conveyors look like copies of
the code that they check. Keep them apart from it, so that one slip can't change both.
