#!/bin/sh
# Runs the built program on families far larger and deeper than anyone's research.
set -eu

# The numbers in names have six digits, since a name with a year in it is refused.

# 100,000 descendants, three to a couple, each with a spouse from outside.
awk 'BEGIN {
  for (i = 1; i <= 100000; i++) {
    printf "person p%d\n name: Pat%06d Lee\n born: about 1950\n", i, i
    if (i > 1) printf " parents: p%d s%d\n", int((i + 1) / 3), int((i + 1) / 3)
    printf "person s%d\n name: Sam%06d Roe\nmarriage p%d s%d\n", i, i, i, i
  }
}' > wide
"$PROGRAM" book wide --for p100000 --share > book
[ "$(grep -c '^[0-9]*\. ' book)" = 100000 ]
if grep -m1 'about 1950' book; then exit 1; fi

# 10,000 generations of two, who are both parents of the next two. The lines of descent double at
# each one, so following every line would never end.
awk 'BEGIN {
  for (i = 0; i < 20000; i++) {
    printf "person p%d\n name: Pat%06d Lee\n", i, i
    if (i > 1) printf " parents: p%d p%d\n", i - i % 2 - 2, i - i % 2 - 1
  }
}' > deep
"$PROGRAM" book deep --for p19999 --format html > book
[ "$(grep -c "class='entry'" book)" = 19999 ]
grep -q 'Pat000000 Lee is your 9997-times-great-grandparent' book

# Each of those ancestors is on two lines, and the last numbers have over 3,000 digits. 2^9999 is
# 9975 and so on, and ends in 4688.
"$PROGRAM" book deep --for p19999 --from p19999 --ancestors | grep '^A[0-9]' | cut -d' ' -f1 > labels
[ "$(wc -l < labels)" -eq 39994 ]
grep -Eq '^A9975[0-9]{3002}4688\.$' labels

# Every ancestor for 17 generations, each with the number in their name.
awk 'BEGIN {
  for (i = 1; i < 262144; i++) {
    printf "person p%d\n name: Pat%06d Lee\n sex: %s\n", i, i, i % 2 ? "female" : "male"
    if (i < 131072) printf " parents: p%d p%d\n", 2 * i + 1, 2 * i
  }
}' > full
"$PROGRAM" book full --for p1 --ancestors --share > book
[ "$(awk '/^A[0-9]/ && $2 == sprintf("Pat%06d", substr($1, 2))' book | wc -l)" -eq 262142 ]

# 50,000 descendants, each with a public note to print and one to leave out. 2,000 ancestors have a
# partner's sketch and another marriage, which their pointers tell.
awk 'BEGIN {
  for (i = 1; i <= 50000; i++) {
    printf "person p%d\n name: Pat%06d Lee\n born: about 1950\n", i, i
    printf " public note: A twin.\n public note: Came in 1950.\n"
    if (i < 2001) printf " parents: p%d s%d\n", i + 1, i + 1
    if (i > 2001) printf " parents: p%d\n", int(i / 3) + 1334
    printf "person s%d\n name: Sam%06d Roe\nperson x%d\n name: Max%06d Coe\n", i, i, i, i
    printf "marriage s%d x%d\n", i, i
  }
}' > noted
"$PROGRAM" book noted --for p1 --from p2001 --ancestors --share --format html > book 2> err
[ "$(grep -c 'A twin\.' book)" -eq 50000 ]
[ "$(grep -c 'left out' err)" -eq 50000 ]
[ "$(grep -c 'see under No.*married Max' book)" -eq 2000 ]
if grep -m1 'in 1950' book; then exit 1; fi

# 100,000 generations with no dates, but for a marriage at the bottom, which shows that all of them
# are dead. With a birth in 1950 at the top, no day fits the birth of whoever had that marriage.
awk 'BEGIN {
  for (i = 1; i <= 100000; i++) {
    printf "person p%d\n name: Pat%06d Lee\n note: Kept bees.\n", i, i
    if (i > 1) printf " parents: p%d\n", i - 1
  }
  printf "person s\n name: Sam Roe\nmarriage s p100000\n divorced: 1750\n"
}' > early
"$PROGRAM" book early --for p1 --share --format html > book 2> err
[ "$(grep -c 'Kept bees\.' book)" -eq 100000 ]
[ ! -s err ]
awk '{ print } NR == 1 { print " born: 1950" }' early > slip
if "$PROGRAM" book slip --for p1 > book 2> err; then exit 1; fi
[ "$(wc -l < err)" -eq 1 ]
grep -q "no day fits p100000's birth" err
