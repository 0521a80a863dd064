#!/bin/sh
# Runs a bill of 5,000 sections and 90,000 provisions, far longer than any real one, through $PROGRAM.
set -eu

# Takes the opening bracket of a paragraph's label, and the words for "sections", "to" and "paragraph".
write_sections() {
  awk -v bracket="$1" -v sections="$2" -v to="$3" -v paragraph="$4" 'BEGIN {
    split("i ii iii iv v", numerals, " ")
    for (section = 1; section <= 5000; section++) {
      printf "Heading\n%d (1) X %s %d %s %d:\n", section, sections, (section > 20 ? section - 20 : 1), to, section
      for (at = 1; at <= 10; at++) {
        printf "%s%s) x %s %sa)\n", bracket, substr("abcdefghij", at, 1), paragraph, bracket
        if (at == 8) for (n = 1; n <= 5; n++) printf "(%s) x,\n", numerals[n]
      }
      print "(2) X."
    }
  }'
}

write_sections '(' sections to paragraph > sections.en
write_sections '' articles à alinéa > sections.fr
"$PROGRAM" sections.en sections.fr > out
test "$(tail -n 1 out)" = '90,000 provisions in English, 90,000 in French. The versions agree.'

# One section is inserted in the French. It's missing from the English, and 20 ranges take it in.
awk '/^2501 / { print "2500.1 X." } { print }' sections.fr > inserted.fr
code=0
"$PROGRAM" --problems sections.en inserted.fr > out || code=$?
test "$code" = 1
test "$(grep -c 'only the French reaches 2500.1,' out)" = 20
test "$(tail -n 1 out)" = '90,000 provisions in English, 90,001 in French. 21 problems found.'

# Ninety lines stand for as many provisions, and the French line for the last thousand is one short.
write_repeals() {
  awk -v to="$1" -v end="$2" 'BEGIN {
    for (n = 1; n < 90000; n += 1000) printf "%d %s %d [X]\n", n, to, (n > 89000 ? end : n + 999)
  }'
}

write_repeals to 90000 > repeals.en
write_repeals à 89999 > repeals.fr
code=0
"$PROGRAM" --problems repeals.en repeals.fr > out || code=$?
test "$code" = 1
test "$(tail -n 1 out)" = '90,000 provisions in English, 89,999 in French. 1 problem found.'

# The first bill is refused if its French comes first.
code=0
"$PROGRAM" sections.fr sections.en > out 2> err || code=$?
test "$code" = 2
test ! -s out
grep -q swapped err

# 10,000 definitions in opposite orders, 10,000 quotations, and a schedule whose items cite each definition.
write_amendments() {
  awk -v own="$1" -v other="$2" -v amends="$3" -v schedule="$4" -v cite="$5" 'BEGIN {
    print "1 X:"
    for (at = 1; at <= 10000; at++) {
      n = own == "word" ? at : 10001 - at
      printf "%s %d X\n(a) x;\n(b) x. (%s %d)\n", own, n, other, n
    }
    for (n = 2; n <= 10001; n++) printf "%d X %s:\n(c) x;\n(d) x;\n", n, amends
    print schedule
    for (n = 1; n <= 10000; n++) printf "%d " cite "\n", n, n
  }'
}

write_amendments word mot 'amended by adding' SCHEDULE 'The definition word %d in section 1.' > amendments.en
write_amendments mot word 'par adjonction' ANNEXE 'La définition de mot %d à l’article 1.' > amendments.fr
"$PROGRAM" amendments.en amendments.fr > out
test "$(grep -c 'both refer to 1 "word' out)" = 10000
test "$(grep -c ' quoted (d)' out)" = 10000
test "$(tail -n 1 out)" = '70,002 provisions in English, 70,002 in French. The versions agree.'

# 10,000 marked definitions in each version, 10,000 names for a schedule, and 10,000 added paragraphs.
write_formulas() {
  awk -v mark="$1" -v schedule="$2" -v name="$3" -v list="$4" 'BEGIN {
    print "1 X:"
    for (n = 1; n <= 10000; n++) printf "word %d X\n(a) x. (%s)\n", n, mark
    for (n = 2; n <= 20000; n += 2) printf "%d %s:\n\n%s\n\n%d %s:\n(b) x.\n", n, schedule, name, n + 1, list
  }'
}

write_formulas 'Version anglaise seulement' 'The schedule is amended by adding' 'Agency under section 1' \
  'Strike out “and” at the end of paragraph (a) and by adding' > formulas.en
write_formulas 'French version only' 'L’annexe est modifiée par adjonction' 'Agence visée à l’article 1' \
  'X par adjonction' > formulas.fr
"$PROGRAM" formulas.en formulas.fr > out
test "$(grep -c '(not needed)' out)" = 40000
test "$(grep -c 'both refer to external Schedule, external 1$' out)" = 10000
test "$(tail -n 1 out)" = '50,001 provisions in English, 50,001 in French. The versions agree.'

# 30,000 quotations for one version: French ones that wrap, English headings, and French definitions.
write_versions() {
  awk -v french="$1" -v english="$2" 'BEGIN {
    for (n = 1; n <= 30000; n += 3) {
      printf "%d %s:\n(1) Voir le paragraphe\n(9) du Code.\n(2) à (3) [X]\n", n, french
      printf "%d %s:\nFees under section 8\n\n", n + 1, english
      printf "%d %s:\nruche Selon l’article 7. (hive)\n", n + 2, french
    }
  }'
}

write_versions 'The French version is amended by adding' 'The English version of the title is amended by adding' > versions.en
write_versions 'La version française, par adjonction' 'Le titre de la version anglaise, par adjonction' > versions.fr
"$PROGRAM" versions.en versions.fr > out
test "$(grep -c 'both refer to external [(]*[789]' out)" = 30000
test "$(tail -n 1 out)" = '70,000 provisions in English, 70,000 in French. The versions agree.'

# 10,000 Parts that each start again and cite their own first item, and 10,000 that are numbered throughout.
write_parts() {
  awk -v schedule="$1" -v part="$2" -v cite="$3" 'BEGIN {
    print schedule " 1"
    for (n = 1; n <= 10000; n++) printf "%s %d\n1 Lead\n2 1,4-Dioxane\n3 " cite "\n", part, n, n
    print schedule " 2"
    for (n = 1; n <= 10000; n++) printf "%s %d\n%d Tin\n", part, n, n
  }'
}

write_parts SCHEDULE PART 'Item 1, if applicable, of Part %d of Schedule 1' > parts.en
write_parts ANNEXE PARTIE 'L’article 1 de la partie %d de l’annexe 1' > parts.fr
"$PROGRAM" parts.en parts.fr > out
test "$(grep 'both refer to Schedule 1 Part [0-9]* item 1$' out | sort -u | wc -l)" -eq 10000
test "$(grep -c 'Schedule 2 item' out)" = 10000
test "$(tail -n 1 out)" = '40,002 provisions in English, 40,002 in French. The versions agree.'
