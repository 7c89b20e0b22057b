#!/bin/sh
# Tries the built program, $PROGRAM, on real files and streams. It runs in an empty folder.
set -eu

# Takes an exit code, the one line expected on standard error, and then the arguments.
expect_failure() {
  expected_code=$1 message=$2
  shift 2
  code=0
  "$PROGRAM" "$@" > out 2> err || code=$?
  [ "$code" = "$expected_code" ] || { echo "$*: exit code $code, not $expected_code"; exit 1; }
  printf '%s\n' "$message" | diff - err
  diff /dev/null out
}

printf '[dough]\nflour 100 wheat\nadd 60 water\n' > loaf
cat > expected <<'END'
[dough] 800.0
flour 500.0 wheat
add 300.0 water
= overall
flour 500.0 100.0% wheat
add 300.0 60.0% water
= flour 500.0
END

cat loaf | "$PROGRAM" 800 > out
diff expected out

# A file's name may look like an option.
for name in loaf.txt - --help; do
  cp loaf "./$name"
  "$PROGRAM" 800 "$name" > out < /dev/null
  diff expected out
done

# A name is printed byte for byte.
printf '[a\342\200\214b]\nflour 100 wheat\n' | "$PROGRAM" 1 > out
printf '[a\342\200\214b] 1.0\n' > expected
head -n 1 out | cmp expected -

# One that could move a terminal's cursor is never printed.
printf '[a\033\rb]\nflour 100 wheat\n' | expect_failure 1 'line 1: syntax' 1

expect_failure 2 'error: usage'
expect_failure 2 'error: missing' 800 nothing
expect_failure 2 'error: unreadable' 800 .
expect_failure 2 'error: unreadable' 800 < .
expect_failure 1 'error: too-large' 800 /dev/zero
yes | expect_failure 1 'error: too-large' 800
echo '[dough]' | expect_failure 1 'line 1: empty' 800

# A day's files may be anywhere, and look like options too.
mkdir week
echo 'make 2 400 dough' > week/orders
"$PROGRAM" day week/orders --help "$PWD/loaf" - > out < /dev/null
tail -n 1 out | grep -qx '= total 800.0'

# A failure has the file's name byte for byte, even if it isn't UTF-8 or has a direction mark.
for name in "$(printf 'p\342te')" "$(printf 'a\342\200\217b')" '{"a\b"}'; do
  expect_failure 2 "$name: error: missing" day week/orders "$name"
done

expect_failure 2 'week: error: unreadable' day week loaf
expect_failure 1 '/dev/zero: error: too-large' day /dev/zero loaf
expect_failure 1 '/dev/zero: error: too-large' day week/orders loaf /dev/zero

# In a folder whose path is too long for the runtime to check, a file is refused as SPEC.md's Limits
# say. It can still be given on standard input.
folder=$(printf '%0200d' 0)
(
  for _ in $(seq 21); do mkdir "$folder"; cd -P "$folder"; done
  printf '[d]\nflour 100 w\n' > f
  code=0
  "$PROGRAM" 1 f > out 2> err || code=$?
  [ "$code" = 2 ]
  diff /dev/null out
  printf 'Limits: denied a read\nerror: unreadable\n' > expected
  sed '1s/ of "f".*//' err | diff expected -
  "$PROGRAM" 1 < f > out
  tail -n 1 out | grep -qx '= flour 1.0'
)
rm -r "$folder"

if [ -c /dev/full ]; then
  for command in 800 'day week/orders'; do
    code=0
    "$PROGRAM" $command loaf > /dev/full 2> err || code=$?
    [ "$code" = 1 ]
    echo 'error: unwritable' | diff - err
  done
fi

# The reader leaves partway through a report that's too long for the pipe, and keeps what it got.
{ cat loaf; awk 'BEGIN { for (i = 1; i <= 50000; i++) print "add 1", i }'; } > long
{
  code=0
  "$PROGRAM" 800 long 2> err || code=$?
  echo "$code" > code
} | head -n 1 > out
echo 1 | diff - code
echo 'error: unwritable' | diff - err
echo '[dough] 800.0' | diff - out
