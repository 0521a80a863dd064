#!/bin/sh
# Runs a bill of 5,000 sections and 90,000 provisions, far longer than any real one, through $PROGRAM.
set -eu

# Takes the opening bracket of a paragraph's label, and the words for "sections", "to" and "paragraph".
write_bill() {
  awk -v bracket="$1" -v sections="$2" -v to="$3" -v paragraph="$4" 'BEGIN {
    split("i ii iii iv v", numerals, " ")
    for (section = 1; section <= 5000; section++) {
      printf "Heading\n%d (1) X %s %d %s %d:\n", section, sections, (section > 20 ? section - 20 : 1), to, section
      for (at = 1; at <= 10; at++) {
        printf "%s%s) x %s %sa)\n", bracket, substr("abcdefghij", at, 1), paragraph, bracket
        if (at == 8) for (n = 1; n <= 5; n++) printf "(%s) x,\n", numerals[n]
      }
      print "(2) X."
    }
  }'
}

write_bill '(' sections to paragraph > en
write_bill '' articles à alinéa > fr
"$PROGRAM" en fr > out
test "$(tail -n 1 out)" = '90,000 provisions in English, 90,000 in French. The versions agree.'

# One section is inserted in the French. It's missing from the English, and 20 ranges take it in.
awk '/^2501 / { print "2500.1 X." } { print }' fr > amended
code=0
"$PROGRAM" --problems en amended > out || code=$?
test "$code" = 1
test "$(grep -c 'only the French reaches 2500.1,' out)" = 20
test "$(tail -n 1 out)" = '90,000 provisions in English, 90,001 in French. 21 problems found.'
