#!/bin/sh
# Runs each command of $PROGRAM with its output on a full disk.
set -eu

echo 'fan 1 on' > lines
"$PROGRAM" init store > /dev/full
"$PROGRAM" add store lines
"$PROGRAM" mark store v1
for user in ann bob; do echo "user $user logged in" | "$PROGRAM" add store; done

# A report fails. A change doesn't, since it's saved before its summary is printed.
for report in 'cat store' 'search store' 'kinds store' 'values store 1 --kind 1' \
    'compare store v1' 'info store'; do
  code=0
  "$PROGRAM" $report > /dev/full 2> errors || code=$?
  [ $code = 1 ]
  grep -q 'the disk is full' errors
done

for change in 'add store lines' 'mark store v2' 'unify store 2 3' 'merge store'; do
  "$PROGRAM" $change > /dev/full 2> errors
  grep -q 'the change was saved' errors
done
