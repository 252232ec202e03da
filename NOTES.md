# Notes

## Open questions about the spec
None.

## Rules that must always hold
1. A bag is released only when it has a reserved place to go and the loop has room.
2. The loop never jams: it's never over capacity, and no bag finds its lane full.
3. Every bag is in exactly one place in the account, even if it's waiting for a desk, at one or
   coming back.
4. A bag whose scan contradicts the expected order goes to manual inspection, as does one whose tag
   can't be read. A readable bag never does if the record put it at that lane's front before the
   second it came out.
5. No bag is sent to another bag's flight, to one that isn't departing or to one that has closed.
6. Every run ends with an empty loop, and reports each bag once.
7. No gate, a lane's or inspection's, takes a place on the loop that's needed for a flight that
   closes sooner, as README.md counts them.
8. No other free place stays idle while a free, working gate has a bag that can make its flight, or
   inspection's has one to store and a working lane that isn't draining has room.
9. A bag's line says "probably" exactly when it's in a lane by a correction that no scan has
   confirmed.
10. No bag leaves inspection until a desk has spent the full time on it. No desk has two bags at
    once, and no bag is inspected twice.
11. No desk is taken that a riding bag needs for a flight that closes sooner, as README.md counts
    them. No other desk stays idle while a bag is waiting that isn't in the wave, or that could make
    its flight after inspection, a release and a ride.
12. A draining lane never holds more bags than it began with.
13. A lane is reported as drained only if no bag is left in it.
14. No bag rides on toward a draining lane while a working lane that isn't draining has room.

## Other rules
- Every bag is on record. The record may have bags in each other's places, but it has the right
  number in each lane.
- Chutes and inspection never fill up. Only the lanes and the loop run out of room.
- `"inspection": null` is bad input. A store with no desks leaves the field out.
- The log lists a second's finished inspections after that second's other lines.
- A busy desk doesn't count as left free, even if it will finish before the riding bag arrives.
- Each riding bag counts once when desks are held. So if one is scanned as A1, and the record takes
  an unreadable one for A1, both can hold a desk.
- A wave's bag that ends at inspection is diverted, not missed. A missed bag is still in a lane.
- A bag that has missed its flight still counts as leaving when that flight closes, since it's then
  taken out by hand. So others may be stored behind it in preference to an empty lane.
- When a rerouted bag's lane is chosen, all the bags that are booked for a lane count as in front of
  it, even those that will arrive later.
- A gate is tested only in the second in which the bag comes out. A fault that ends before then
  delays nothing, and isn't reported.
- The record is corrected when a diverted bag reaches inspection and is identified, and not by a
  scan. The bag that was expected is then taken to be where the identified one was recorded. If a
  later scan agrees with that corrected order, the bag goes on as usual.
- Stale releases are rebooked one at a time. So a lane that's listed later still holds its old
  destination while an earlier one chooses.
- A lane is known to be stuck only once a release from it fails. From then until it's cleared, no
  place is reserved in it, but bags that were already on their way are stored there.
- A lane's faults that overlap or touch are one stoppage, in whatever order they're listed. The lane
  is cleared in the first second that none of them covers.
- The report names only lanes that were found to be stuck. One that sticks again after its last
  release is still reported as cleared.
- A run waits, in simulated time, for every stuck lane that will be cleared.
- A lane's own bags on the loop don't count against its need, so a long lane has a trip's worth of
  places in use, and as many again held idle. The second flight is then held back, and can lack a
  place that a third took while it was spare. Take a loop of 9, a trip of 5 + 10 s, and a lane of
  six bags each for flights that close at 40 and 41 s. All are delivered, but call one bag for a
  flight two hours off as well, and the second flight loses one.
- "Can still make its flight" supposes an empty loop. So a bag with no hope can look in time once
  its lane is dug for a later flight, and then competes for places. Take a loop of 4, a trip of
  5 + 30 s, and lanes "B1 B2 B3 B4 A1" and "B5 B6 A2", where A closes at 60 s. Called alone, A gets
  A2. Called with B, it gets neither.
