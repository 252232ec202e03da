# Notes

## Open questions about the spec
- **Can a flight's chute or manual inspection fill up?** The spec gives them no size, so they take
  every bag, and only the lanes and the loop run out of room. If inspection can fill up, each
  release has to reserve a place there too, since any bag may be diverted.
- **Is a bag "missed" if its flight is departing and it ends up at inspection?** It's reported as
  diverted, since that says where to find it. "Missed" means that it's still in a lane.
- **Can a lane hold a bag that isn't on record at all?** Not here. The record may have bags in each
  other's places, but it has every bag, and the right number in each lane.

## Rules that must always hold
1. A bag is released only when it has a reserved place to go and the loop has room.
2. The loop never jams: it's never over capacity, and no bag finds its lane full.
3. Every bag is in exactly one place in the account.
4. A bag whose scan contradicts the expected order goes to manual inspection, as does one whose tag
   can't be read.
5. No bag is sent to another bag's flight, to one that isn't departing or to one that has closed.
6. Every run ends with an empty loop, and reports each bag once.

## Other rules
- The record is corrected when a diverted bag reaches inspection and is identified, and not by a
  scan. The bag that was expected is then taken to be where the identified one was recorded. If a
  later scan agrees with that corrected order, the bag goes on as usual.
- A release is checked against the order as it stood when the release was reserved.
- A misplaced bag that's never released is reported where the record has it.
- A lane is known to be stuck only once a release from it fails. From then until it's cleared, no
  place is reserved in it, but bags that were already on their way are stored there.
- A run waits, in simulated time, for every stuck lane that will be cleared.
