#!/bin/sh
# Runs a large airport's store, with 20,000 bags in 400 lanes and every kind of fault.
set -eu

awk 'BEGIN {
  printf "{\"loop_capacity\":100,\"release_seconds\":4,\"ride_seconds\":40,\"flights\":["
  for (f = 0; f < 41; f++) {
    printf "%s{\"name\":\"F%d\",\"closes\":%d}", f ? "," : "", f, 20000 + 600 * f
  }
  printf "],\"lanes\":["
  for (lane = 0; lane < 400; lane++) {
    printf "%s{\"name\":\"L%d\",\"capacity\":%d,\"bags\":[", lane ? "," : "", lane, 50 + lane % 4
    for (i = 0; i < 50; i++) {
      bag = lane * 50 + i
      printf "%s{\"tag\":\"T%d\",\"flight\":\"F%d\"}", i ? "," : "", bag, bag * 17 % 41
    }
    printf "]}"
  }
  printf "],\"faults\":{\"unreadable\":[\"T0\",\"T4100\"],\"swapped\":[[\"T41\",\"T19999\"]],"
  printf "\"stuck\":[{\"lane\":\"L7\"},{\"lane\":\"L8\",\"from\":0,\"until\":9000}]}}"
}' > store.json

code=0
"$PROGRAM" store.json F0 F1 F2 F3 > out || code=$?
test "$code" = 1

# Each bag has one line.
test "$(grep -c '^T' out)" = 20000
test "$(awk '/^T/ { print $1 }' out | sort -u | wc -l)" -eq 20000

# Bags are missed only in the lane that stays stuck, and only the wave's are delivered.
grep -qx 'lane L7 is still stuck' out
awk '$3 == "missed" && $6 != "L7," { print; bad = 1 }
  $3 == "delivered" && $2 !~ /^F[0-3]$/ { print; bad = 1 }
  $3 == "stored" && $2 ~ /^F[0-3]$/ { print; bad = 1 }
  END { exit bad }' out

# The same input gives the same report.
"$PROGRAM" store.json F0 F1 F2 F3 | cmp - out

# With desks, and a tenth of the tags unreadable, the diverted bags all come back.
tags=$(awk 'BEGIN { for (bag = 5; bag < 20000; bag += 10) printf "\"T%d\",", bag }')
sed -e 's/"faults":/"inspection":{"desks":3,"seconds":20},&/' -e "s/\"unreadable\":\[/&$tags/" \
  store.json > desks.json

code=0
"$PROGRAM" desks.json F0 F1 F2 F3 > back || code=$?
test "$code" = 1
test "$(awk '/^T/ { print $1 }' back | sort -u | wc -l)" -eq 20000
test "$(grep -c ', after inspection$' back)" -gt 1000
awk '$3 == "diverted" || ($3 == "missed" && $6 != "L7,") { print; bad = 1 }
  $3 == "delivered" && $2 !~ /^F[0-3]$/ { print; bad = 1 }
  END { exit bad }' back

# With lanes L0 to L99 draining, the same bags are delivered, and none of those lanes grows. Each
# has a line, in order, with the number of bags that the report puts in it.
sed 's/"name":"L[0-9][0-9]\{0,1\}",/&"draining":true,/g' desks.json > draining.json

code=0
"$PROGRAM" draining.json F0 F1 F2 F3 > drained || code=$?
test "$code" = 1
test "$(awk '/^T/ { print $1 }' drained | sort -u | wc -l)" -eq 20000
awk '$3 == "delivered" { print $1 }' back > delivered
awk '$3 == "delivered" { print $1 }' drained | cmp - delivered
awk 'match($0, /in lane L[0-9]+/) { left[substr($0, RSTART + 9, RLENGTH - 9)]++ }
  END {
    for (lane = 0; lane < 100; lane++) {
      if (left[lane] > 50) exit 1
      print "lane L" lane " is " (left[lane] ? "draining: " left[lane] " left" : "drained")
    }
  }' drained > expected
tail -n 100 drained | cmp - expected

# Now every lane is full, and all of them release at once. Each fifth bag of L10 to L199 has changed
# places with one that's 11 deeper in another lane, whose release is under way when it's identified.
pairs=$(awk 'BEGIN {
  for (bag = 501; bag < 10000; bag += 5) {
    if (bag % 50 < 39) printf "[\"T%d\",\"T%d\"],", bag, bag + 10011
  }
}')
sed -e 's/"capacity":5[0-3]/"capacity":50/g' -e 's/"loop_capacity":100/&00/' \
  -e 's/"ride_seconds":40/"ride_seconds":41/' -e "s/\"swapped\":\[/&$pairs/" \
  draining.json > full.json

code=0
"$PROGRAM" --log full.json F0 F1 F2 F3 > log || code=$?
test "$code" = 1
test "$(awk '/^T/ { print $1 }' log | sort -u | wc -l)" -eq 20000

# Rerouted bags arrive where they were sent, which is never a draining lane. Of a pair, only the bag
# that comes out first is out of order.
awk '$4 == "rerouted" { sent[$2] = $7; count++; if (substr($7, 2) + 0 < 100) { print; bad = 1 } }
  $3 == "reaches" && ($2 in sent) && $5 != sent[$2] { print; bad = 1 }
  $6 == "out" { diverted[substr($5, 2) + 0] }
  END {
    for (bag in diverted) if ((bag + 10011) in diverted) { print "T" bag; bad = 1 }
    exit bad || count == 0
  }' log
