# Reviews
Each review describes the commit that it names. Since then, gaps 1 and 2 of the first and gap 3 of
the second have been mended, and README.md now describes the second's gaps 1 and 2.

## 2027-01-09, of 064c079
**No bug was found.**

### What was tried
- A separate simulator of the rules, written after reading the code, gave the built program's report
  and exit code for 60,000 random stores. They had tight closing times, full and empty lanes, chains
  of swaps, unreadable tags, overlapping stuck gates, desks and draining lanes. It had to be told
  one thing that no page says: the releases that start at 0 s join the loop in the lanes' order, and
  later ones in the order that they were reserved.
- In 19,000 waves with no faults, a first flight that only just lost no bag alone lost none.
- The edges of closing times and of the numbers' limits; odd names; nulls, repeated and misspelled
  fields; a store that's empty, cut short, piped or behind a link; and a full or closed output.
- Stores of 20,000 bags in ten shapes, from one lane to 20,000, each took under 3 s. Three runs of
  90,000 bags took 22 to 29 s.

### Known gaps, for the owner to decide
Each of these follows the rules as written, and each was seen. Lanes are given from front to back,
and a bag's letter is its flight. Unless it says otherwise, the lanes are full, the loop holds 4, a
trip is 5 + 30 s, and only A is called, which closes in two hours.

1. **A draining lane takes its own bag back when a 5 s wait would have drained it.** With L1 "c1 A1"
   draining and L2 "A2", c1 goes back to L1. The report says "lane L1 is draining: 1 left", though
   L2 is empty from 5 s. The ticket says that a draining lane is passed over. NOTES.md's open
   question and README.md justify the exception by trapped bags, but none would be trapped here.
   Should it wait for room while the flight has time? Over ten stores of 960 bags with 4 of 40 lanes
   draining, 23 bags went back when the lanes began full, and none when each had a place to spare.
2. **A readable bag in its right place can be diverted.** Take L1 "A1" and L2 "c1 c2 A2", with A1
   and c2 swapped and L2 stuck until 27 s. At 35 s the record is corrected to put A1 at the front of
   L2. At 37 s it's scanned there, but is "out of order", since the release was reserved before the
   correction. With no desks it ends at inspection, two hours before its flight closes.
3. **A lane can be reported as cleared while it's stuck for good.** With L1 "A1" stuck until 10 s
   and again from 20 s, the report says "lane L1 was stuck, and has been cleared". A stuck lane
   that's never tried isn't named at all, and other lanes' bags are stored in it.
4. **With desks, draining can cost a bag its flight.** It's rare: one of 120,000 random stores. Take
   a loop of 12, a trip of 2 + 2 s, three desks of 5 s, and lanes "A1" (of capacity 2), "e1 e2 C1
   C2", "D1 A2" and "D2 A3". Only e2 and D1 can be read. A, C and D are called, and close at 38, 23
   and 18 s. All their bags are delivered, but with every lane draining, C2 stays at inspection.

These were seen too, and the owner has already settled them in earlier tickets:
- A misplaced bag that no correction touched is reported plainly, in the wrong lane. That can be a
  missed one: swap L1 "A1" with L2 "c1", and let L1 stay stuck.
- Calling a later flight can cost a sooner one a bag, in both of the ways that NOTES.md shows.
- A bag that's going back to storage can cost one at a desk its flight. Take a loop of 1, a desk of
  20 s and "c1 A1", both unreadable, where A closes at 130 s.

## 2027-01-09, of 42e1ab6
**No bug was found.** This second review looked where the one above didn't.

### What was tried
- The `--log` of 40,000 random stores, of up to 14 lanes, was replayed against the real bags. Every
  line was possible, no gate, desk, lane or loop was overused, and the report and the exit code
  followed from the log. Some had every tag unreadable, or every bag shuffled. The replay doesn't
  judge the planner's choices.
- Each of those gave the same log and report when it was restated: flights and faults reordered or
  repeated, stoppages split, a lane of no capacity and a flight of no bags added, and all times
  multiplied by up to 200,000.
- Options in any place, odd file names, a byte-order mark, UTF-16, two stores in one file, the report
  piped back in, slow and non-blocking pipes, signals during a run, and 300 runs on busy cores.
- 200,000 lanes with two bags took 0.5 s. 20,000 bags for 2,000 flights took under 4 s, even when
  all were unreadable or shuffled, or with 40,000 stoppages.

### Known gaps, for the owner to decide
Each was seen. The notation and the defaults are as above.

1. **"The closest fit" is the furthest when every lane has a later bag.** Take L1 "c1 A1" draining,
   and L2 "d1" and L3 "e1" with a place to spare in each. C, D and E close at 8,000, 8,001 and
   20,000 s. README.md says that a tie takes the closest fit, which reads as L2, but c1 goes to L3.
   A next wave of C and D then has to move e1 as well. It isn't counted as a bug, since the audit
   expects it, and it keeps L2's place for a bag that could follow d1. Either the choice or that
   sentence should change.
2. **A flight's own bags can cost each other the flight, with no faults.** Take a loop of 3 and
   lanes "c1 c2 A1" and "c3 c4 A2", where A closes at 45 s. Either bag could be delivered, but the
   lanes share the loop, and both are missed. It happens even when all could fly. Take a loop of 3,
   a trip of 10 + 10 s, and lanes "A1", "A2", "A3" and "c1 c2 c3 A4", where A closes at 60 s. A4 is
   missed, and the loop is idle from 20 s. Starting its lane at 0, 10, 20 and 30 s, and the others
   at 0, 20 and 40 s, would deliver all four. README.md says only that a bag "may still be missed".
3. **A bag that isn't in the wave can take the desk that a wave's bag needs.** Take "c1 A1", both
   unreadable, and one desk of 60 s, where A closes at 150 s. The desk takes c1 at 35 s, though A1
   is 5 s behind it, and A1 ends at inspection. If c1 can be read, A1 flies at 135 s. The ticket on
   inspection asked for this, but README.md warns only of such a bag taking a place on the loop.
