#!/bin/sh
# Recuts a book of 5,000 pages, and one page of 10,000 panels, and counts what comes out.
set -eu

awk 'BEGIN {
  for (page = 0; page < 5000; page++) {
    print "=="
    print "+----------+ +------+"
    print "| .----.   | |      |"
    print "| | Hi |------> ANA |"
    print "| `----`   | |      |"
    print "+----------+ +------+"
  }
}' > book
"$PROGRAM" book > out 2> err
[ ! -s err ]
[ "$(grep -c '^| \[' out)" = 10000 ]
[ "$(grep -c '^| ANA:' out)" = 5000 ]

awk 'BEGIN {
  split("+------------+ ,| .----.     | ,| | Hi |-> A | ,| `----`     | ,+------------+ ", part, ",")
  for (line = 0; line < 500; line++) {
    for (column = 0; column < 100; column++) printf "%s", part[line % 5 + 1]
    print ""
  }
}' > poster
"$PROGRAM" poster > out 2> err
[ ! -s err ]
[ "$(grep -c '^| \[' out)" = 10000 ]
[ "$(grep -c '^| A:' out)" = 10000 ]

# In each of these 3,000 rows, a guess at what the balloons hide has to be taken back.
awk 'BEGIN {
  for (row = 0; row < 3000; row++) {
    print "+--.---.---------+"
    print "|  | A |         |"
    print "|  `---`         |"
    print "|    +------+    |"
    print "|    |      |    |"
    print "|    +------+    |"
    print "|         .---.  |"
    print "|         | B |  |"
    print "+---------`---`--+"
    print ""
  }
}' > scroll
timeout 30 "$PROGRAM" scroll > out 2> err
[ "$(grep -c '^| \[' out)" = 3000 ]
[ "$(grep -c '^| | \[' out)" = 3000 ]
