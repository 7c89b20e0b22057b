#!/bin/sh
# Runs the built program, $PROGRAM, on days whose files have exactly the largest size.
set -eu

limit=1048576

# Pads standard input to the limit with empty lines, and saves it under a name.
save() {
  cat > "$1"
  size=$(wc -c < "$1")
  [ "$size" -le "$limit" ]
  yes '' | head -c $((limit - size)) >> "$1"
}

plan() {
  timeout 30 "$PROGRAM" day "$@" > out
}

expect_line() {
  grep -qxF -- "$1" out || { echo "expected the line '$1'"; exit 1; }
}

expect_failure() {
  message=$1
  shift
  code=0
  plan "$@" 2> err || code=$?
  [ "$code" = 1 ]
  echo "$message" | diff - err
  diff /dev/null out
}

# Sections nested 50,000 deep, in three files at once. Each has a loss, which rounds up to 0.1 g.
awk 'BEGIN {
  print "[dough]\nflour 100 wheat"
  for (i = 1; i <= 50000; i++) printf "use 100 %x\n[%x]\n", i, i
  print "add 1 water"
}' | save deep
awk 'BEGIN {
  print "make 1 2 dough"
  for (i = 1; i <= 50000; i++) printf "loss 0.001 %x\n", i
}' | save orders
plan orders deep deep deep
expect_line 'add 5001.0 water'
expect_line '= total 5002.0'
[ "$(wc -l < out)" -eq 200008 ]  # No chunk of the sheet is lost or repeated.

# 25,000 sections that are each ordered, and all use one starter.
awk 'BEGIN {
  print "[dough]\nflour 100 wheat"
  for (i = 1; i <= 25000; i++) printf "use 0.004 %d\n", i
  for (i = 1; i <= 25000; i++) printf "[%d]\nuse 1 starter\n", i
  print "[starter]\nflour 100 rye"
}' | save wide
awk 'BEGIN { for (i = 0; i < 50000; i++) printf "make 4 5 %d\n", i % 25000 + 1 }' | save orders
plan orders wide
expect_line '[starter] 1000000.0'
[ "$(grep -c '^= into 40.0 ' out)" = 25000 ]

# 5,000 files that share a levain. The day's total is far more than any mix may weigh.
awk 'BEGIN {
  for (i = 1; i <= 5000; i++) {
    name = "loaf" i
    printf "[%d]\nflour 100 f%d\nuse 0.01 levain\n[levain]\nadd 1 water\n", i, i > name
    close(name)
    printf "make 1000 1000 %d\n", i
  }
}' | save orders
plan orders loaf*
expect_line '[levain] 500000.0'
expect_line '= total 5000000000.0'

# The longest sheet for its files' size repeats a long name for each of 20,000 uses, in 10 GB. It
# comes a chunk at a time, and the reader leaves after the first 100 MB.
awk 'BEGIN {
  printf "["
  for (i = 0; i < 500000; i++) printf "n"
  print "]\nflour 100 wheat"
  for (i = 1; i <= 20000; i++) printf "use 1 %x\n", i
  for (i = 1; i <= 20000; i++) printf "[%x]\nadd 1 w\n", i
}' | save long
head -n 1 long | sed 's/^./make 1 1 /; s/.$//' | save orders
{
  code=0
  timeout 10 "$PROGRAM" day orders long 2> err || code=$?
  echo "$code" > code
} | head -c 100000000 | wc -c > size
[ "$(cat size)" -eq 100000000 ]
echo 1 | diff - code
echo 'error: unwritable' | diff - err

# Those sections are numbered in hexadecimal, so one is named a, and the others can't add that.
sed 's/^add 1 w$/add 1 a/' long > clashing
expect_failure 'clashing: line 20004: conflict' orders clashing

# 87,000 items in 100 batches. All but the wheat weigh 1.0 g, which only goes round the first ten.
awk 'BEGIN {
  print "[dough]\nflour 100 wheat"
  for (i = 1; i <= 87000; i++) printf "add 1 %x\n", i
}' | save many
printf 'make 1 87100 dough\nbatches 100 dough\n' | save orders
plan orders many
expect_line '= batch 10 8701.0'
expect_line '= batch 11 1.0'
[ "$(wc -l < out)" -eq $((87003 + 100 * 87002 + 87003)) ]

# Each of the 50,000 nested sections weighs 10.0 g, and is made in 100 batches.
awk 'BEGIN {
  print "make 1 20 dough"
  for (i = 1; i <= 50000; i++) printf "batches 00100 %x\n", i
}' | save orders
plan orders deep
[ "$(grep -c '^= batch [0-9]* 0.1$' out)" = 5000000 ]

# As many orders as fit, and then as many of the heaviest, whose loss wouldn't fit in 64 bits.
printf '[a]\nflour 100 wheat\n' > small
yes 'make 1 1 a' | head -n 95325 | save orders
plan orders small
expect_line '= total 95325.0'
{ echo 'loss 10000 a'; yes 'make 100000 1000000 a' | head -n 47661; } | save orders
expect_failure 'error: too-heavy' orders small

# One more byte is too many, in either kind of file.
echo >> orders
expect_failure 'orders: error: too-large' orders small
echo >> wide
expect_failure 'wide: error: too-large' orders deep wide
