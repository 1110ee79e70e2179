#!/bin/sh
# Runs the built program, $PROGRAM, on the largest numbers that it takes, and at a nation's size.
set -eu

expect_text() {
  grep -qF -- "$1" out || { echo "expected '$1', but got: $(head -20 out)"; exit 1; }
}

# Ten billion people cross the largest area, so the totals don't fit in 64 bits.
edge=1000000000
area=-$edge,-$edge,$edge,$edge
printf 'name,x,y\nNear,%s,%s\nFar,-%s,-%s\n' $edge $edge $edge $edge > offices
printf 'x,y,people\n%s,%s,10000000000\n' $edge $edge > people
"$PROGRAM" report offices people --area $area --close Near > out
expect_text 'Extra travel: 40,000,000,000,000,000,000 in all, 4,000,000,000.00 on average'
expect_text 'average, 4,000,000,000 to 4,000,000,000 each'
expect_text '10,000,000,000 people at (1000000000, 1000000000), 4,000,000,000 from Far'
expect_text 'Hardest hit: 10,000,000,000 people at (1000000000, 1000000000), 4,000,000,000 from Far, up from 0'
"$PROGRAM" moves offices people --area $area --close Near > out
expect_text '10000000000,Near,Far,0,4000000000,4000000000'
"$PROGRAM" regions offices --area $area --close Near > out
expect_text '"Far","","4000000000000000000",'
"$PROGRAM" map offices people --area $area > out
expect_text "points='1000,1050 1000,90 40,90'"

# So they do if a plan moves their office, which is as far as a shortlist can reach.
printf 'action,name,x,y\nmove,Near,-%s,-%s\n' $edge $edge > plan
"$PROGRAM" report offices people --area $area --plan plan > out
expect_text 'Same office, different trip: 10,000,000,000 people'
expect_text 'Extra travel: 40,000,000,000,000,000,000 in all, 4,000,000,000.00 on average'

# The largest count is a multiple of the largest N.
"$PROGRAM" report offices people --area $area --round 1000000000 > out
grep -q '^Total  *10,000,000,000 ' out
expect_text 'People are rounded to multiples of 1,000,000,000.'

# An area of ties is exact to the last digit too.
printf 'name,x,y\nA,0,0\nB,1,1\n' > offices
"$PROGRAM" regions offices --area $area | tr -d '"' > out
expect_text 'tie,A,B,999999999000000000,POLYGON ((1 -1000000000, 1000000000 -1000000000, 1000000000 0, 1 0,'

# 1,200 offices, and three people at each of a million points.
area=0,0,1000,1000
awk 'BEGIN { print "name,x,y"; for (i = 0; i < 1200; i++) print "O" i "," i * i % 997 "," i * 37 % 991 }' > offices
awk 'BEGIN { print "x,y,people"; for (x = 0; x < 1000; x++) for (y = 0; y < 1000; y++) print x "," y ",3" }' > people

"$PROGRAM" report offices people --area $area --close O7 --open New,500,500 > out
grep -q '^Total  *3,000,000 ' out
served=$(awk '$1 == "O7" { gsub(",", "", $4); print $4; exit }' out)

# Rounded, each office is within N of its count, they still add up, and the proposals are the same.
"$PROGRAM" report offices people --area $area --close O7 --open New,500,500 --round 10000 > rounded
grep -q '^Total  *3,000,000 ' rounded
sed '/^Total/q' out > exact
sed '/^Total/q' rounded | paste exact - | tr -d , | awk '
  /^O[0-9]/ { rows++; total += $9; if ($9 % 10000 || ($9 - $4) ^ 2 >= 10000 ^ 2 || $5 != $10) wrong++ }
  END { exit !(rows == 1200 && total == 3000000 && wrong == 0) }'
sed '1,/^Total/d' out > exact
sed '1,/^People are rounded/d' rounded | cmp - exact

# The closure moves all of that office's people, and nobody else.
"$PROGRAM" moves offices people --area $area --close O7 > out
awk -F, -v served="$served" '
  NR > 1 { moved += $4; if ($5 != "O7") others++ }
  END { exit !(served > 0 && moved == served && others == 0) }' out

"$PROGRAM" regions offices --area $area > out
tr -d '"' < out | awk -F, '$1 == "region" { total += $4 } END { exit total != 1000000 }'

# The map has every point and every office's mark, but labels only the one that closes.
"$PROGRAM" map offices people --area $area --close O7 > map
grep -c '<title>3 people at' map > out
expect_text 1000000
[ "$(grep -c '^<g transform=".*<title>O' map)" -eq 1200 ]
[ "$(grep -c 'paint-order' map)" -eq 1 ]
grep -q '>O7 (closed)</text>' map
rm map

# A plan of a hundred changes gives the regions and populations of a list that's edited by hand.
awk -F, '
  BEGIN { print "action,name,x,y" > "plan" }
  { site = NR * 97 % 1000 "," NR * NR % 1000 }
  NR % 36 == 2 { print "close," $1 ",," > "plan"; next }
  NR % 36 == 14 { print "move," $1 "," site > "plan"; print $1 "," site; next }
  NR % 36 == 26 { print "open,N" NR "," site > "plan"; opened = opened "N" NR "," site "\n" }
  { print }
  END { printf "%s", opened }' offices > edited
[ "$(wc -l < plan)" -eq 101 ]

"$PROGRAM" regions offices --area $area --plan plan > out
"$PROGRAM" regions edited --area $area | cmp - out

"$PROGRAM" report edited people --area $area > by_hand
"$PROGRAM" report offices people --area $area --plan plan > out
expect_text "$(grep '^Worst served' by_hand)"
tr -d , < by_hand | awk '/^[ON][0-9]/ { print $1, $4 }' | grep -v ' 0$' | sort > expected
tr -d , < out | awk '
  /^Plan/ { is_plan = 1 }
  /^[ON][0-9]/ { people[$1] = is_plan ? $NF : $4 }
  END { for (office in people) if (people[office] > 0) print office, people[office] }' | sort > actual
[ -s expected ]
cmp expected actual

affected=$("$PROGRAM" moves offices people --area $area --plan plan | tail -n +2 | wc -l)
"$PROGRAM" map offices people --area $area --plan plan | grep '<title>3 people at' | grep -vc '#5b6570' > out
[ "$(cat out)" -eq "$affected" ]
