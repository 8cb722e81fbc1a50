#!/bin/sh
# Tries the built program, $PROGRAM, on a real disk.
set -eu

echo 'cutoff 9001 slew=40' | "$PROGRAM" bank save 'warm pad'
"$PROGRAM" bank load 'warm pad' | grep -x 'cutoff 9001 slew=40'

# A save keeps both files' permissions, and leaves no other file.
chmod 640 bank/*
"$PROGRAM" bank change 'warm pad' 'noise 5'
test "$(stat -c %a bank/* | uniq)" = 640
test "$(ls -A bank | tr '\n' ,)" = 'warm pad.pat,warm pad.preset,'

# A save waits for another program's lock on the bank, as a backup would take.
code=0
flock bank timeout 1 "$PROGRAM" bank change 'warm pad' 'noise 6' || code=$?
test "$code" = 124
"$PROGRAM" bank load 'warm pad' | grep -x 'noise 5'

# A companion that's a link to nowhere counts as damaged, and is kept.
ln -sf gone 'bank/warm pad.pat'
"$PROGRAM" bank startup
test "$(readlink 'bank/warm pad.damaged-1')" = gone
"$PROGRAM" bank old load 'warm pad' | grep -x 'cutoff 70'

# A dismiss that can't print the list keeps it.
"$PROGRAM" bank change 'warm pad' 'route 1 lfo pitch 301 via=wheel'
"$PROGRAM" bank old change 'warm pad' 'route 1 lfo shape 2'
code=0
"$PROGRAM" bank dismiss 'warm pad' >/dev/full || code=$?
test "$code" = 1
"$PROGRAM" bank load 'warm pad' | grep 'set aside: route 1 lfo pitch 301 via=wheel'
