#!/bin/sh
# Tries the built program, $PROGRAM, on a real disk.
set -eu

# exits_with CODE COMMAND...
exits_with() {
  expected=$1
  shift
  code=0
  "$@" || code=$?
  test "$code" = "$expected"
}

# complains WORDS BANK COMMAND... expects the program to exit with 1 and a message that has WORDS.
complains() {
  words=$1
  shift
  exits_with 1 "$PROGRAM" "$@" 2>complaints
  grep "$words" complaints
}

files_in() { ls -A "$1" | tr '\n' ,; }

## Permissions, locks and pipes

echo 'cutoff 9001 slew=40' | "$PROGRAM" bank save 'warm pad'
"$PROGRAM" bank load 'warm pad' | grep -x 'cutoff 9001 slew=40'

# A save keeps both files' permissions, and leaves no other file.
chmod 640 bank/*
"$PROGRAM" bank change 'warm pad' 'noise 5'
test "$(stat -c %a bank/* | uniq)" = 640
test "$(files_in bank)" = 'warm pad.pat,warm pad.preset,'

# A save waits for another program's lock on the bank, as a backup would take.
exits_with 124 flock bank timeout 1 "$PROGRAM" bank change 'warm pad' 'noise 6'
"$PROGRAM" bank load 'warm pad' | grep -x 'noise 5'

# A dismiss that can't print the list keeps it.
"$PROGRAM" bank change 'warm pad' 'route 1 lfo pitch 301 via=wheel'
"$PROGRAM" bank old change 'warm pad' 'route 1 lfo shape 2'
exits_with 1 "$PROGRAM" bank dismiss 'warm pad' >/dev/full
"$PROGRAM" bank load 'warm pad' | grep 'set aside: route 1 lfo pitch 301 via=wheel'

# A sound comes back through a pipe, whose two ends both lock the bank.
echo 'cutoff 9001 slew=40' | "$PROGRAM" piped save pad
"$PROGRAM" piped load pad >before
echo torn >piped/pad.pat
"$PROGRAM" piped old change pad 'noise 10'
"$PROGRAM" piped earlier pad | timeout 20 "$PROGRAM" piped save pad
"$PROGRAM" piped load pad | cmp - before

## Symbolic links, which are all refused alike

# A companion that's a link to nowhere is reported and left, and is made again once that's removed.
echo 'cutoff 9001 slew=40' | "$PROGRAM" dangling save 'warm pad'
ln -sf gone 'dangling/warm pad.pat'
complains 'warm pad.pat is a symbolic link' dangling startup
test "$(readlink 'dangling/warm pad.pat')" = gone
rm 'dangling/warm pad.pat'
"$PROGRAM" dangling startup
"$PROGRAM" dangling old load 'warm pad' | grep -x 'cutoff 70'

# A rich file that's a link to nowhere isn't missing, so a stale companion doesn't take its place.
echo 'cutoff 9001' | "$PROGRAM" linked save pad
cp linked/pad.pat stale
"$PROGRAM" linked change pad 'cutoff 2001'
mv linked/pad.pat linked/pad.pending-b
mv stale linked/pad.pat
mv linked/pad.preset away
ln -s later linked/pad.preset
for command in startup 'load pad'; do
  complains 'pad.preset is a symbolic link' linked $command
  test "$(files_in linked)" = 'pad.pat,pad.pending-b,pad.preset,'
done

mv away linked/pad.preset
"$PROGRAM" linked load pad | grep -x 'cutoff 2001'

# A delete leaves a preset whose files are links, and what they lead to, even with an edit waiting.
echo 'cutoff 9001' | "$PROGRAM" aliased save pad
"$PROGRAM" aliased old change pad 'noise 10'
cat aliased/pad.* >target
ln -s pad.preset aliased/alias.preset
ln -s pad.pat aliased/alias.pat
complains 'alias.preset and alias.pat are symbolic links' aliased delete alias
rm aliased/alias.preset aliased/alias.pat
cat aliased/* | cmp - target

# Links hold up neither a rename nor a change. Nor do other files that can't be read or saved.
echo 'cutoff 9001' | "$PROGRAM" odd save pad
"$PROGRAM" odd old rename pad warm
ln -s loop.preset odd/loop.preset
ln -s ../before odd/outside.preset
ln -s warm.pat odd/z.pat
mkdir odd/folder.preset
mkfifo odd/pipe.preset
cp odd/warm.pat "odd/$(printf '%0250d' 0).pat"
"$PROGRAM" odd change warm 'noise 5'
"$PROGRAM" odd load warm | grep -x 'cutoff 9001'
test ! -e odd/pad.preset

## Huge files and empty banks

# Startup goes on past a file that's too large to be a preset. These are sparse.
echo 'cutoff 9001' | "$PROGRAM" crowded save pad
truncate -s 200G crowded/a.preset crowded/b.pat
trap 'rm crowded/a.preset crowded/b.pat' EXIT
exits_with 1 "$PROGRAM" crowded startup >report 2>complaints
test "$(cat report)" = 'pad: in step'
test "$(grep -c -e 'a.preset is damaged' -e 'b.pat is damaged' complaints)" = 2

# The folder outlasts its last preset, and a delete makes none.
echo 'cutoff 9001' | "$PROGRAM" emptied save pad
"$PROGRAM" emptied old change pad 'noise 10'
test "$("$PROGRAM" emptied delete pad)" = 'pad: deleted'
"$PROGRAM" emptied startup >report
test ! -s report
rmdir emptied
complains 'named pad' emptied delete pad
test ! -e emptied
