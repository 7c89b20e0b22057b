#!/bin/sh
# Runs the built program, $PROGRAM, on formulas of exactly the largest size, in several shapes.
set -eu

limit=1048576

# Pads the formula on standard input to the limit with empty lines, and scales it to the largest
# dough. The overall weights have to total that, and the flours 100.0%.
scale() {
  cat > formula
  size=$(wc -c < formula)
  [ "$size" -le "$limit" ]
  yes '' | head -c $((limit - size)) >> formula
  timeout 30 "$PROGRAM" 1000000 formula > out
  totals=$(tr -d '.%' < out | awk '
    /^=/ { is_overall = !is_overall; next }
    is_overall { weight += $2; if ($1 == "flour") flour += $3 }
    END { printf "%d %d", weight, flour }')
  [ "$totals" = '10000000 1000' ] || { echo "the totals in tenths are $totals"; exit 1; }
}

expect_line() {
  grep -qxF -- "$1" out || { echo "expected the line '$1'"; exit 1; }
}

# Sections nested 50,000 deep, which each pass on all of their weight.
awk 'BEGIN {
  print "[dough]\nflour 100 wheat"
  for (i = 1; i <= 50000; i++) printf "use 100 %x\n[%x]\n", i, i
  print "add 1 water"
}' | scale
expect_line 'add 500000.0 100.0% water'

# One section whose 87,000 remainders nearly all tie. The flour's is smaller, so the 70,519 tenths
# that are left over go to the earliest adds.
awk 'BEGIN {
  print "[dough]\nflour 100 wheat"
  for (i = 1; i <= 87000; i++) printf "add 1 %d\n", i
}' | scale
expect_line 'add 11.5 70519'
expect_line 'add 11.4 70520'

# 50,000 flours, which share only 1,000 tenths of a percent.
awk 'BEGIN {
  print "[dough]"
  for (i = 1; i <= 50000; i++) printf "flour 0.002 %d\n", i
}' | scale
expect_line 'flour 20.0 0.1% 1000'
expect_line 'flour 20.0 0.0% 1001'

# 25,000 sections that all use one starter.
awk 'BEGIN {
  print "[dough]\nflour 100 wheat"
  for (i = 1; i <= 25000; i++) printf "use 0.004 %d\n", i
  for (i = 1; i <= 25000; i++) printf "[%d]\nuse 1 starter\n", i
  print "[starter]\nflour 100 rye"
}' | scale
expect_line '[starter] 500000.0'

# One line that holds nearly all of the input: a long number, and a name of many words.
awk 'BEGIN {
  printf "[dough]\nflour "
  for (i = 0; i < 500000; i++) printf "0"
  printf "100"
  for (i = 0; i < 270000; i++) printf " a"
}' | scale
expect_line '= flour 1000000.0'

# A name of 131,000 words, each after a run of three kinds of space.
awk 'BEGIN {
  printf "[dough]\nflour 100"
  for (i = 0; i < 131000; i++) printf "\302\240\343\200\200\t\303\251"
}' | scale
awk 'BEGIN {
  printf "flour 1000000.0"
  for (i = 0; i < 131000; i++) printf " \303\251"
  print ""
}' > expected
sed -n 2p out | cmp expected -

# One more byte is too many.
echo >> formula
code=0
"$PROGRAM" 1000000 formula > out 2> err || code=$?
[ "$code" = 1 ]
echo 'error: too-large' | diff - err
