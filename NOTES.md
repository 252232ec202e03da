# Notes
README.md explains the terms.

## Rules that must always hold
1. A bag is released only when it has a reserved place to go and the loop has room. The loop never
   jams: it's never over capacity, and no bag finds its lane full.
2. Every bag is in exactly one place in the account, even if it's waiting for a desk, at one or
   coming back. Every run ends with an empty loop, and reports each bag once.
3. A bag whose scan contradicts the expected order goes to manual inspection, as does one whose tag
   can't be read. A readable bag never does if the record put it at that lane's front before the
   second it came out.
4. No bag is sent to another bag's flight, to one that isn't departing or to one that has closed.
5. No gate, a lane's or inspection's, takes a place on the loop that's needed for a flight that
   closes sooner, as README.md counts them. No other free place stays idle while a free, working
   gate has a bag that can make its flight, or inspection's has one to store and a working lane that
   isn't draining has room.
6. No bag leaves inspection until a desk has spent the full time on it. No desk has two bags at
   once, and no bag is inspected twice.
7. No desk is taken that a riding bag needs for a flight that closes sooner, as README.md counts
   them. No other desk stays idle while a bag is waiting that isn't in the wave, or that could make
   its flight after inspection, a release and a ride.
8. A draining lane never holds more bags than it began with, and no bag rides on toward one while a
   working lane that isn't draining has room.
9. A bag's line says "probably" exactly when it's in a lane by a correction that no scan has
   confirmed.
10. A lane is reported as drained only if no bag is left in it.

## Other rules
- Every bag is on record. The record may have bags in each other's places, but it has the right
  number in each lane.
- Flights and inspection never fill up. Only the lanes and the loop run out of room.
- `"inspection": null` is bad input. A store with no desks leaves the field out.
- Releases that start together at 0 s join the loop in the lanes' order, and later ones in the order
  that they were reserved.
- When desks are held, a busy one doesn't count as left free, even if it will finish before the
  riding bag arrives. Each riding bag counts once, so if one is scanned as A1, and the record takes
  an unreadable one for A1, both can hold a desk.
- A bag that has missed its flight still counts as leaving when that flight closes, since it's then
  taken out by hand. So others may be stored behind it in preference to an empty lane.
- When a rerouted bag's lane is chosen, all the bags that are booked for a lane count as in front of
  it, even those that will arrive later.
- Stale releases are rebooked one at a time. So a lane that's listed later still holds its old
  destination while an earlier one chooses.
- A lane is found stuck only if its gate is stuck in the second in which a bag should come out, so a
  stoppage that ends before then delays nothing. From then until it's cleared, no place is reserved
  in it, but bags that were already on their way are stored there.
- A lane's stoppages that overlap or touch count as one, in whatever order they're listed. A lane
  that's found stuck is cleared in the first second that none of them covers. If there is such a
  second, the run waits for it, in simulated time.
