#!/bin/sh
# Runs the built program, $PROGRAM, in an empty folder, up to the largest sizes that it takes.
set -eu

# Drills with these options, and checks that the picture is whole, that the cells add up, and that
# the last tips in the report stay inside the hole.
drill() {
  echo "$*"
  rm -f out.svg
  "$PROGRAM" out.svg "$@" > report
  tail -n 1 out.svg | grep -qx '</svg>'
  awk '
    $1 == "Cut:" { cut = $(NF - 1) }
    $1 == "Uncut:" { uncut = $(NF - 1) }
    $1 == "Total:" { totals += 1; if (cut + uncut != $(NF - 1)) wrong = 1 }
    END { exit wrong || totals == 0 }
  ' report
  grep 'Outside:' report | tail -n 1 | grep -q 'nothing'
}

# The Reuleaux triangle is known to miss 1.23% of its square. The count is from a brute-force model,
# and is 8 more if the tips go straight from step to step.
drill --cells 1000
grep -q 'Uncut: .*(1.23%), 12296 cells' report

# The most sides, and then the widest plate.
drill --sides 64 --guide 10000 --cells 1000
drill --sides 3 --guide 1 --cells 1000 --tip 2@0
grep -q 'mm past the hole' report

# The smallest hole in the largest guide, where an edge strays by most of a cell between two steps.
drill --sides 64 --guide 10000 --hole 3 --cells 200 --tip 62@0
grep -q 'Uncut: .*, 0 cells' report

# The largest sheet, with the most play. Its rotor has 62 arcs for each of its 63 corners.
drill --sides 64 --guide 10000 --cells 1000 --rounding 1 --play 10 --sheet bit.svg
test "$(grep -c '^  Arc:' report)" -eq 3906
tail -n 1 bit.svg | grep -qx '</svg>'

# The longest tips, on a step that no float holds exactly.
drill --sides 64 --guide 10000 --cells 1000 --step 0.7
grep -q 'Default tips: --tip 101802.4@0 ' report

# The README's first example, whose report it shows in full.
drill --tip 13@0
diff - report <<'END'
Guide:   4 sides of 20 mm
Rotor:   3 corners, 11.547 mm from its center
Fit:     touches every side and crosses none, within 0.000001 mm
Center:  wanders up to 1.631 mm from the middle
Hole:    4 sides of 20 mm

Your tips: --tip 13@0
  Cut:     400.000 mm² (100.00%), 160000 cells
  Uncut:   0.000 mm² (0.00%), 0 cells
  Total:   400.000 mm² (100.00%), 160000 cells
  Outside: 107.190 mm², up to 1.453 mm past the hole

Suggested tips: --tip 11.547@0
  Cut:     395.100 mm² (98.78%), 158040 cells
  Uncut:   4.900 mm² (1.22%), 1960 cells
  Total:   400.000 mm² (100.00%), 160000 cells
  Outside: nothing
END

# The README's example of angles that suit a coarse step.
drill --step 1
grep -q 'Uncut: .*(10.97%)' report
drill --step 1 --tip 11@4.5 --tip 11@115.5 --tip 11@240
grep -q 'Uncut: .*(6.82%)' report

# Checks that these two names are refused as one file.
refuse() {
  status=0
  "$PROGRAM" "$1" --cells 10 --sheet "$2" > report 2> message || status=$?
  test "$status" -eq 2
  test ! -s report
  grep -q -e --sheet message
}

# A link counts even before there's a file at its end.
mkdir folder
ln -s . here
ln -s ../new.svg folder/link.svg
ln -s folder/link.svg chain.svg
for name in here/new.svg folder/../new.svg folder/link.svg chain.svg; do
  refuse new.svg "$name"
  refuse "$name" new.svg
  test ! -e new.svg
done

ln out.svg hard.svg
refuse out.svg hard.svg
