#!/bin/sh
# Runs four large stores, each with 20,000 bags in 400 lanes and every kind of fault.
set -eu

# Writes NAME.json. Lanes L0 to L399 have 50 bags each, which are T0 to T19999 in order. In every
# store, T0 and T4100 are unreadable, T41 and T19999 have changed places, L7 is stuck for good and
# L8 is stuck until 9000 s. The rest is given as SETTING=NUMBER:
#
#   loop        The loop's capacity.
#   ride        The seconds that a ride takes. A release takes 4.
#   spare       The most free places that a lane has. The lanes take turns at having 0 up to that.
#   desks       How many desks there are, if any. Each takes 20 s.
#   unreadable  If it's 1, every tenth tag is unreadable too.
#   draining    How many lanes are draining, from L0 on.
#   shuffled    If it's 1, each fifth bag of L10 to L199 has changed places with the one that's 11
#               deeper in the lane 200 further on, if there is one.
make_store() {
  name=$1
  shift
  awk 'END {
    printf "{\"loop_capacity\":%d,\"release_seconds\":4,\"ride_seconds\":%d,", loop, ride
    printf "\"flights\":["
    for (f = 0; f < 41; f++) {
      printf "%s{\"name\":\"F%d\",\"closes\":%d}", f ? "," : "", f, 20000 + 600 * f
    }

    printf "],\"lanes\":["
    for (lane = 0; lane < 400; lane++) {
      printf "%s{\"name\":\"L%d\",", lane ? "," : "", lane
      if (lane < draining) printf "\"draining\":true,"
      printf "\"capacity\":%d,\"bags\":[", 50 + lane % (spare + 1)
      for (i = 0; i < 50; i++) {
        bag = lane * 50 + i
        printf "%s{\"tag\":\"T%d\",\"flight\":\"F%d\"}", i ? "," : "", bag, bag * 17 % 41
      }
      printf "]}"
    }

    printf "],"
    if (desks) printf "\"inspection\":{\"desks\":%d,\"seconds\":20},", desks

    printf "\"faults\":{\"unreadable\":["
    if (unreadable) for (bag = 5; bag < 20000; bag += 10) printf "\"T%d\",", bag
    printf "\"T0\",\"T4100\"],\"swapped\":["
    if (shuffled) for (bag = 501; bag < 10000; bag += 5) {
      if (bag % 50 < 39) printf "[\"T%d\",\"T%d\"],", bag, bag + 10011
    }
    printf "[\"T41\",\"T19999\"]],"
    printf "\"stuck\":[{\"lane\":\"L7\"},{\"lane\":\"L8\",\"from\":0,\"until\":9000}]}}"
  }' "$@" /dev/null > "$name.json"
}

# Calls four flights from NAME.json, with any options that follow, and saves the output in NAME.out.
# L7's bags are always missed, so it has to exit with 1. Each bag has to have one line.
run_wave() {
  name=$1
  shift
  code=0
  "$PROGRAM" "$@" "$name.json" F0 F1 F2 F3 > "$name.out" || code=$?
  test "$code" = 1
  test "$(grep -c '^T' "$name.out")" = 20000
  test "$(awk '/^T/ { print $1 }' "$name.out" | sort -u | wc -l)" -eq 20000
}

make_store plain loop=100 ride=40 spare=3 desks=0 unreadable=0 draining=0 shuffled=0
run_wave plain

# Bags are missed only in the lane that stays stuck, and only the wave's are delivered.
grep -qx 'lane L7 is still stuck' plain.out
awk '$3 == "missed" && $6 != "L7," { print; bad = 1 }
  $3 == "delivered" && $2 !~ /^F[0-3]$/ { print; bad = 1 }
  $3 == "stored" && $2 ~ /^F[0-3]$/ { print; bad = 1 }
  END { exit bad }' plain.out

# The same input gives the same report.
mv plain.out first.out
run_wave plain
cmp plain.out first.out

# With desks, and a tenth of the tags unreadable, the diverted bags all come back.
make_store desks loop=100 ride=40 spare=3 desks=3 unreadable=1 draining=0 shuffled=0
run_wave desks
test "$(grep -c ', after inspection$' desks.out)" -gt 1000
awk '$3 == "diverted" || ($3 == "missed" && $6 != "L7,") { print; bad = 1 }
  $3 == "delivered" && $2 !~ /^F[0-3]$/ { print; bad = 1 }
  END { exit bad }' desks.out

# With lanes L0 to L99 draining, the same bags are delivered, and none of those lanes grows. Each
# has a line, in order, with the number of bags that the report puts in it.
make_store draining loop=100 ride=40 spare=3 desks=3 unreadable=1 draining=100 shuffled=0
run_wave draining
awk '$3 == "delivered" { print $1 }' desks.out > delivered
awk '$3 == "delivered" { print $1 }' draining.out | cmp - delivered
awk 'match($0, /in lane L[0-9]+/) { left[substr($0, RSTART + 9, RLENGTH - 9)]++ }
  END {
    for (lane = 0; lane < 100; lane++) {
      if (left[lane] > 50) exit 1
      print "lane L" lane " is " (left[lane] ? "draining: " left[lane] " left" : "drained")
    }
  }' draining.out > expected
tail -n 100 draining.out | cmp - expected

# Now every lane is full, and all of them release at once. The first bag of a shuffled pair is
# identified while the second's release is under way, 11 releases later. That needs a ride of 41 s.
# With 40 s, it would be identified just as that release was being reserved, so none would be stale.
make_store full loop=10000 ride=41 spare=0 desks=3 unreadable=1 draining=100 shuffled=1
run_wave full --log

# Rerouted bags arrive where they were sent, which is never a draining lane. Of a pair, only the bag
# that comes out first is out of order.
awk '$4 == "rerouted" { sent[$2] = $7; count++; if (substr($7, 2) + 0 < 100) { print; bad = 1 } }
  $3 == "reaches" && ($2 in sent) && $5 != sent[$2] { print; bad = 1 }
  $6 == "out" { diverted[substr($5, 2) + 0] }
  END {
    for (bag in diverted) if ((bag + 10011) in diverted) { print "T" bag; bad = 1 }
    exit bad || count == 0
  }' full.out
