#!/bin/sh
# Recuts a book of 5,000 pages, and one page of 10,000 panels, and counts what comes out.
set -eu

awk 'BEGIN {
  for (page = 0; page < 5000; page++) {
    print "=="
    print "+----------+ +------+"
    print "| .----.   | |      |"
    print "| | Hi |------> ANA |"
    print "| `----`   | |      |"
    print "+----------+ +------+"
  }
}' > book
"$PROGRAM" book > out 2> err
[ ! -s err ]
[ "$(grep -c '^| \[' out)" = 10000 ]
[ "$(grep -c '^| ANA:' out)" = 5000 ]

awk 'BEGIN {
  split("+------------+ ,| .----.     | ,| | Hi |-> A | ,| `----`     | ,+------------+ ", part, ",")
  for (line = 0; line < 500; line++) {
    for (column = 0; column < 100; column++) printf "%s", part[line % 5 + 1]
    print ""
  }
}' > poster
"$PROGRAM" poster > out 2> err
[ ! -s err ]
[ "$(grep -c '^| \[' out)" = 10000 ]
[ "$(grep -c '^| A:' out)" = 10000 ]
