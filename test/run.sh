#!/bin/sh
# Tests the output and exit codes of the built program, $PROGRAM. It runs in an empty folder.
set -e

# Runs a command, saves what it prints in the files out and err, and checks its exit code.
expect_exit() {
  expected_code=$1
  shift
  code=0
  "$@" > out 2> err || code=$?
  if [ "$code" != "$expected_code" ]; then
    echo "$*: expected exit code $expected_code, but got $code: $(cat err)"
    exit 1
  fi
}

expect_text() {
  grep -qF -- "$2" "$1" || { echo "expected '$2' in $1, but got: $(cat "$1")"; exit 1; }
}

printf 'name text 3\ndue amount 5 places=2 sign=floating\nending=lf\n' > old
printf 'name text 4\ndue amount 8 places=3 point=dot sign=trailing\nending=lf\n' > new
printf 'Ann00125\nBo -0999\n' > bills

expect_exit 0 "$PROGRAM" check bills old new
expect_text out '2 records can be converted'

# A second name would have no journal beside it.
ln -s bills soft
expect_exit 1 "$PROGRAM" convert soft old new
expect_text err 'symbolic link'
ln bills hard
expect_exit 1 "$PROGRAM" convert bills old new
expect_text err 'hard links'
rm soft hard

# Whatever has the journal's name may stand for a begun conversion, even if it can't be read.
for make in 'ln -s gone' 'ln -s gone/journal' 'ln -s bills.widen' mkdir mkfifo; do
  $make bills.widen
  for command in 'status bills' 'check bills old new' 'lookup bills old new 1' 'convert bills old new'
  do
    expect_exit 3 timeout 20 "$PROGRAM" $command
  done
  rm -d bills.widen  # This fails if a command removed it.
done

# Another program has the file open to add to it, or has locked it.
exec 7>> bills
expect_exit 1 "$PROGRAM" convert bills old new 7>&-
expect_text err 'in use'
exec 7>&-
expect_exit 1 flock bills "$PROGRAM" convert bills old new
expect_text err 'in use'

# A reader holds a POSIX lock, or an OFD lock, on the second record.
for kind in F_SETLK F_OFD_SETLK; do
  expect_exit 1 python3 -c '
import fcntl, struct, subprocess, sys
file = open("bills")
fcntl.fcntl(file, getattr(fcntl, sys.argv[1]), struct.pack("hhqqi4x", fcntl.F_RDLCK, 0, 9, 9, 0))
sys.exit(subprocess.call(sys.argv[2:]))' $kind "$PROGRAM" convert bills old new
  expect_text err 'in use'
done

expect_exit 0 "$PROGRAM" convert bills old new
printf 'Ann 001.250+\nBo  009.990-\n' | cmp - bills

# Next month's file is written over the converted one, or moved to its name.
for put in cp mv; do
  expect_exit 0 "$PROGRAM" convert bills old new --remove-journal
  test "$(echo bills*)" = bills
  expect_exit 0 "$PROGRAM" check bills new new
  printf 'Cy 00050\n' > incoming
  $put incoming bills
  expect_exit 0 "$PROGRAM" convert bills old new
  printf 'Cy  000.500+\n' | cmp - bills
done

# Output may go to a log on the disk that's nearly full.
printf 'Ann00125\n' > more
for command in 'status more' 'check more old new' 'lookup more old new 1' 'convert more old new'; do
  expect_exit 3 sh -c '"$@" > /dev/full' sh "$PROGRAM" $command
  expect_text err 'standard output: the disk is full'
done

mkfifo pipe
for name in pipe /dev/null . missing; do
  expect_exit 3 timeout 20 "$PROGRAM" status $name
done

expect_exit 3 "$PROGRAM" check missing old new
expect_text err 'no such file or folder'

expect_exit 0 "$PROGRAM" --help
expect_text out usage
