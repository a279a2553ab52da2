#!/bin/sh
# Runs large meshes and heavy traffic through the built program, $PROGRAM.
set -eu

expect_lines() {
  file=$1
  shift
  for line in "$@"; do
    grep -qxF -- "$line" "$file" || { echo "expected '$line' in:"; cat "$file"; exit 1; }
  done
}

# A square grid, in which 20 nodes each send to one on the far side. The root crashes between two
# rounds of traffic, so every node renumbers and every correspondent has to be found again.
grid() {
  awk -v side="$1" 'BEGIN {
    count = side * side
    for (n = 0; n < count; n++) {
      if ((n + 1) % side) print "link n" n, "n" n + 1
      if (n + side < count) print "link n" n, "n" n + side
    }
    for (n = 1; n <= 20; n++) print "at 150 send n" n, "n" count - n, "every 550 until 700"
    print "at 500 crash n0"
    print "end 1000"
  }'
}

# The tables are no larger with 2,500 nodes than with 100.
for side in 10 50; do
  grid $side | "$PROGRAM" --summary > report
  expect_lines report 'Packets: 40' '  delivered: 40' '  most neighbors: 4' '  most correspondents: 1'
  grep -q ', 1 root$' report
done

# On a ring, word of a dead root could chase itself around forever.
awk 'BEGIN {
  for (n = 0; n < 400; n++) print "link n" n, "n" (n + 1) % 400
  print "at 300 send n5 n395 every 1300 until 1600"
  print "at 400 crash n0"
  print "end 3000"
}' | "$PROGRAM" --summary > report
expect_lines report '  delivered: 2' 'At the end: 400 nodes, 1 root' '  deepest address: 398' \
  '  hops: 400 taken, 400 at best, 400 by the tree alone'

# 150 nodes lose a tenth of what crosses each link. This prints how many of 1,000 packets arrive.
delivered_with_retries() {
  awk -v retries="$1" 'BEGIN {
    for (n = 0; n < 150; n++) {
      if ((n + 1) % 15) print "link n" n, "n" n + 1, "loss 10"
      if (n + 15 < 150) print "link n" n, "n" n + 15, "loss 10"
    }
    for (n = 1; n <= 20; n++) print "at 100 send n" n, "n" 150 - n, "every 20 until 1080"
    print "retries", retries
    print "end 2000"
  }' | "$PROGRAM" --summary | sed -n 's/^  delivered: //p'
}

[ "$(delivered_with_retries 0)" -lt 333 ]
[ "$(delivered_with_retries 3)" -gt 950 ]

# On a long link, the sender holds 500 packets at once, and the receiver remembers 7,500.
printf 'link a b delay 250 retries 15\nat 1000 send a b\nat 2000 send a b every 1 until 201999
end 203000\n' | "$PROGRAM" --summary > report
expect_lines report '  delivered: 200001' 'Repeats: 0' '  most held: 500'

# The gateway g moves from below b while 10,000 packets from 1,000 nodes are on their way to it.
awk 'BEGIN {
  print "link a b\nlink b g\nlink a c\nlink c d\nlink d g"
  print "at 30 send b g\nat 70 cut b g\nend 130"
  for (n = 0; n < 1000; n++) {
    print "link a s" n, "delay 8"
    print "at 30 send s" n, "g"
    print "at 101 send s" n, "g every 1 until 110"
  }
}' | "$PROGRAM" --summary > report
expect_lines report 'Packets: 11001' '  delivered: 11001' 'Readdressed packets: 10000'

# 100,000 packets wait at s while g moves. s drops the first itself, and keeps the rest.
awk 'BEGIN {
  print "link r s\nlink s g\nat 20 send s g\nat 30 cut r s\nat 30 cut s g\nat 30 link r g"
  for (n = 0; n < 1000; n++) print "at 100 send s g every 1 until 199"
  print "at 200 link r s\nend 260"
}' | "$PROGRAM" --summary > report
expect_lines report 'Packets: 100001' '  delivered: 100000' '  dropped with no route: 1'
