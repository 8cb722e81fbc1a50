#!/bin/sh
# Tries the built program, $PROGRAM, on a real disk.
set -eu

echo 'cutoff 9001 slew=40' | "$PROGRAM" bank save 'warm pad'
"$PROGRAM" bank load 'warm pad' | grep -x 'cutoff 9001 slew=40'

# A save keeps both files' permissions, and leaves no other file.
chmod 640 bank/*
"$PROGRAM" bank change 'warm pad' 'noise 5'
test "$(stat -c %a bank/* | uniq)" = 640
test "$(ls -A bank | tr '\n' ,)" = 'warm pad.pat,warm pad.preset,'

# A save waits for another program's lock on the bank, as a backup would take.
code=0
flock bank timeout 1 "$PROGRAM" bank change 'warm pad' 'noise 6' || code=$?
test "$code" = 124
"$PROGRAM" bank load 'warm pad' | grep -x 'noise 5'

# A companion that's a link to nowhere is reported and left, and is made again once that's removed.
ln -sf gone 'bank/warm pad.pat'
code=0
"$PROGRAM" bank startup 2>complaints || code=$?
test "$code" = 1
grep 'warm pad.pat is a symbolic link' complaints
test "$(readlink 'bank/warm pad.pat')" = gone
rm 'bank/warm pad.pat'
"$PROGRAM" bank startup
"$PROGRAM" bank old load 'warm pad' | grep -x 'cutoff 70'

# A dismiss that can't print the list keeps it.
"$PROGRAM" bank change 'warm pad' 'route 1 lfo pitch 301 via=wheel'
"$PROGRAM" bank old change 'warm pad' 'route 1 lfo shape 2'
code=0
"$PROGRAM" bank dismiss 'warm pad' >/dev/full || code=$?
test "$code" = 1
"$PROGRAM" bank load 'warm pad' | grep 'set aside: route 1 lfo pitch 301 via=wheel'

# A sound comes back through a pipe, whose two ends both lock the bank.
echo 'cutoff 9001 slew=40' | "$PROGRAM" piped save pad
"$PROGRAM" piped load pad >before
echo torn >piped/pad.pat
"$PROGRAM" piped old change pad 'noise 10'
"$PROGRAM" piped earlier pad | timeout 20 "$PROGRAM" piped save pad
"$PROGRAM" piped load pad | cmp - before

# A rich file that's a link to nowhere isn't missing, so a stale companion doesn't take its place.
echo 'cutoff 9001' | "$PROGRAM" linked save pad
cp linked/pad.pat stale
"$PROGRAM" linked change pad 'cutoff 2001'
mv linked/pad.pat linked/pad.pending-b
mv stale linked/pad.pat
mv linked/pad.preset away
ln -s later linked/pad.preset
for command in startup 'load pad'; do
  code=0
  "$PROGRAM" linked $command || code=$?
  test "$code" = 1
  test "$(ls -A linked | tr '\n' ,)" = 'pad.pat,pad.pending-b,pad.preset,'
done

mv away linked/pad.preset
"$PROGRAM" linked load pad | grep -x 'cutoff 2001'

# Names whose files can't be read or saved hold up neither a rename nor a change.
echo 'cutoff 9001' | "$PROGRAM" odd save pad
"$PROGRAM" odd old rename pad warm
mkdir odd/folder.preset
mkfifo odd/pipe.preset
ln -s loop.preset odd/loop.preset
ln -s ../before odd/outside.preset
ln -s warm.pat odd/z.pat
cp odd/warm.pat "odd/$(printf '%0250d' 0).pat"
"$PROGRAM" odd change warm 'noise 5'
"$PROGRAM" odd load warm | grep -x 'cutoff 9001'
test ! -e odd/pad.preset

# Startup goes on past a file that's too large to be a preset. These are sparse.
echo 'cutoff 9001' | "$PROGRAM" crowded save pad
truncate -s 200G crowded/a.preset crowded/b.pat
code=0
"$PROGRAM" crowded startup >report 2>complaints || code=$?
rm crowded/a.preset crowded/b.pat
test "$code" = 1
test "$(cat report)" = 'pad: in step'
test "$(grep -c -e 'a.preset is damaged' -e 'b.pat is damaged' complaints)" = 2

# A delete leaves a preset whose files are links, and what they lead to, even with an edit waiting.
echo 'cutoff 9001' | "$PROGRAM" aliased save pad
"$PROGRAM" aliased old change pad 'noise 10'
cat aliased/pad.* >target
ln -s pad.preset aliased/alias.preset
ln -s pad.pat aliased/alias.pat
code=0
"$PROGRAM" aliased delete alias 2>complaints || code=$?
test "$code" = 1
grep 'alias.preset and alias.pat are symbolic links' complaints
rm aliased/alias.preset aliased/alias.pat
cat aliased/* | cmp - target

# The folder outlasts its last preset, and a delete makes none.
test "$("$PROGRAM" aliased delete pad)" = 'pad: deleted'
"$PROGRAM" aliased startup >report
test ! -s report
rmdir aliased
code=0
"$PROGRAM" aliased delete pad 2>complaints || code=$?
test "$code" = 1
grep 'named pad' complaints
test ! -e aliased
