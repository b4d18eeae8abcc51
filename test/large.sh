#!/bin/sh
# Recuts seven large inputs, and counts what comes out: a book, a poster, a page of thoughts, a page
# that's numbered backward, a scroll of hidden borders, a winding tail and a page of tangled tails.
set -eu

# Each of these 5,000 pages has a tail that crosses a gutter.
awk 'BEGIN {
  for (page = 0; page < 5000; page++) {
    print "=="
    print "+----------+ +------+"
    print "| .----.   | |      |"
    print "| | Hi |------> ANA |"
    print "| `----`   | |      |"
    print "+----------+ +------+"
  }
}' > book
"$PROGRAM" book > out 2> err
[ ! -s err ]
[ "$(grep -c '^| \[' out)" = 10000 ]
[ "$(grep -c '^| ANA:' out)" = 5000 ]

# This is one page of 10,000 panels, each with a balloon.
awk 'BEGIN {
  split("+------------+ ,| .----.     | ,| | Hi |-> A | ,| `----`     | ,+------------+ ", part, ",")
  for (line = 0; line < 500; line++) {
    for (column = 0; column < 100; column++) printf "%s", part[line % 5 + 1]
    print ""
  }
}' > poster
"$PROGRAM" poster > out 2> err
[ ! -s err ]
[ "$(grep -c '^| \[' out)" = 10000 ]
[ "$(grep -c '^| A:' out)" = 10000 ]

# Half of these 10,000 panels are insets, and a trail passes behind the border of each.
awk 'BEGIN {
  split("+---------+ ,| .----.  | ,| | Hm |  | ,| `----`  | ,|   o     | ,| +-----+ | ,| | o   | | ,| | A   | | ,| +-----+ | ,+---------+ ", part, ",")
  for (line = 0; line < 500; line++) {
    for (column = 0; column < 100; column++) printf "%s", part[line % 10 + 1]
    print ""
  }
}' > thoughts
"$PROGRAM" thoughts > out 2> err
[ ! -s err ]
[ "$(grep -c '^| \[1.[0-9]*\] *|$' out)" = 5000 ]
[ "$(grep -c '^| | A (thought):' out)" = 5000 ]

# The numbers of these 10,000 panels, and of their balloons, all run backward.
awk 'BEGIN {
  split("+----------------+ ,| #%-13d | ,| .-----------.  | ,| | #%-5d Hi |  | ,| `-----------`  | ,+----------------+ ", part, ",")
  for (line = 0; line < 600; line++) {
    for (column = 0; column < 100; column++) {
      number = 10000 - int(line / 6) * 100 - column
      if (line % 6 == 1 || line % 6 == 3) printf part[line % 6 + 1], number
      else printf "%s", part[line % 6 + 1]
    }
    print ""
  }
}' > backward
"$PROGRAM" backward --by-numbers > out 2> err
[ "$(grep -c '^| \[' out)" = 10000 ]
[ "$(grep -c '^| | Hi |' out)" = 10000 ]
[ "$(grep -c 'but the layout puts it before 1.1, which is numbered 1$' err)" = 9999 ]
[ "$(wc -l < err)" -eq 9999 ]

# In each of these 3,000 rows, a guess at what the balloons hide has to be taken back.
awk 'BEGIN {
  for (row = 0; row < 3000; row++) {
    print "+--.---.---------+"
    print "|  | A |         |"
    print "|  `---`         |"
    print "|    +------+    |"
    print "|    |      |    |"
    print "|    +------+    |"
    print "|         .---.  |"
    print "|         | B |  |"
    print "+---------`---`--+"
    print ""
  }
}' > scroll
timeout 30 "$PROGRAM" scroll > out 2> err
[ "$(grep -c '^| \[' out)" = 3000 ]
[ "$(grep -c '^| | \[' out)" = 3000 ]

# One tail winds down 20,000 lines, and bends on each.
awk 'BEGIN {
  split("  |     ,   \\    ,   |    ,  /     ", part, ",")
  print "+--------+\n| .----. |\n| | Hi | |\n| `----` |"
  for (line = 0; line < 20000; line++) print "|" part[line % 4 + 1] "|"
  print "|ANA     |\n+--------+"
}' > winding
timeout 30 "$PROGRAM" winding > out 2> err
[ ! -s err ]
grep -q '^| ANA:' out

# In each of these 2,500 panels, a slanting tail ends beside an arrow, and another crosses it.
awk 'BEGIN {
  split("+------------------+ ,|       .-.  .-.   | ,|       |a|  |b|   | ,|       `-`  `-`   | ,| .-.     \\ A \\    | ,| |c|----------->C | ,| `-`           \\B | ,+------------------+ ", part, ",")
  for (line = 0; line < 400; line++) {
    for (column = 0; column < 50; column++) printf "%s", part[line % 8 + 1]
    print ""
  }
}' > tangles
"$PROGRAM" tangles > out 2> err
for name in A B C; do [ "$(grep -c "^| $name:" out)" = 2500 ]; done
[ ! -s err ]
