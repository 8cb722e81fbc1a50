# Reviews

Nothing below is still open. The link and the replaced bank are fixed, and NOTES.md now says what a
mistaken `save` does. The owner had the first review's questions 1 and 2 changed, and the second's
question 2, and settled the others as built.

## 2027-01-08, at a603999

Tried on the built program:
- 2,700 random histories over four names, with old edits, copies, renames, and torn or deleted
  companions. Their 38,000 commands mostly ran with a kill or a failing system call injected. `load`
  and `earlier` of every name were compared before and after each. No delete left half a preset,
  changed another or was undone. In 36 histories a command changed what another name loads, each
  time after a disk error had kept a new name from being taken in (question 1).
- Odd names (dashes, newlines, Latin-1, 245 to 248 bytes), links and hard links, banks inside a
  bank, files that resemble the saver's, a full disk, and the program piped into itself.
- Two deletes, a change and a startup at once, 150 times. Deleting the source of 5,000 waiting
  copies, which took 2.4 s.

Real power cuts, files that aren't permitted, and disks that ignore case weren't tried.

### One bug: through a link, a stale companion overrides the newer sound

It takes a preset whose files are links to another's, and a save of that other one which stops.

    echo 'cutoff 9001 slew=40' | presets bank save pad
    presets bank old copy pad lead; presets bank startup
    ln -s pad.pat bank/fav.pat; ln -s pad.preset bank/fav.preset
    strace -f -o /dev/null -e 'inject=/^rename:signal=KILL:when=2' \
      presets bank change pad 'cutoff 2001' 'route 1 lfo pitch 301 via=wheel'
    presets bank load fav

**Right:** `cutoff 2001 slew=40` and route 1, as `load pad` prints, and as `load fav` does after
`startup`. NOTES.md says that such a link can be loaded, SPEC.md that a stale companion never
overrides a newer sound, and README.md that `load` prints the sound as `startup` would leave it.

**It did:** print `cutoff 9030 slew=40` and no route, a sound that nobody saved, with no warning and
exit code 0. `earlier fav` prints the newer sound, though the old firmware edited nothing.

`fav` comes right once `pad`'s save is finished, but another preset can be harmed for good. Go on
with `old copy lead x` and `startup`. That should print `x: copied from lead`, as it does without
the links. It prints `x: made under the old firmware` and `could be a copy of: fav, lead`, and `x`
is saved with `cutoff 9030` and no slew.

### For the owner to decide

Each of these was seen, and follows README.md or NOTES.md, but could hurt a user.

1. **Should a change wait for a copy that couldn't be taken in, as `delete` does?** Run
   `old copy pad keep`, then `change pad 'cutoff 2001'` with only its first write failing. It exits
   with 0 and says nothing. `keep` is then imported without its precision, hidden settings or
   route 9, and `pad` has no earlier sound to get the former cutoff from.
2. **Should `delete` say, or refuse, when it takes NAME for a rename?** Copy `pad` to `pad2`, and
   give `pad2` a route 10. Under the old firmware the two look alike, so delete pad2.pat there, and
   `old copy pad tmp`. `delete tmp` prints only `tmp: deleted`, but `pad2` is gone for good, though
   deleting a companion isn't meant to delete a preset.
3. **Should a preset that was both edited and renamed stay deleted?** After `old change pad 'noise 4'`,
   `old rename pad warm` and `delete warm`, `startup` brings `pad` back.
4. **Should `delete` clear away what makes every `startup` exit with 1?** It refuses a torn copy (an
   empty x.pat with no rich file), a companion with a 248-byte name, and `fav` above once `pad` has
   been deleted. Each has to be removed by hand.
5. **Should bringing back an earlier sound keep the one that it replaces?** After
   `earlier pad | save pad`, nothing holds the sound that was edited under the old firmware.

## 2027-01-09, at 8085a89

The code is as it was at the last review, so that bug and those questions still stand. This one
looked elsewhere, on the built program:
- Files and folders that are read-only, unreadable or another user's, and a bank that's replaced
  while a command runs.
- 22,000 runs of `startup` and `load`, with one of 18 errors injected at each file call in turn, on a
  stale companion, a rename and a copy. Only EPERM, EINVAL and ENXIO did harm (question 2).
- 10,000 random edits to routes with few distinct ends, most of them after a killed save. No route
  that the old firmware left alone was lost, and none was doubled without being listed.
- Banks that two earlier releases left in the middle of a save, and a bank of 20,000 presets, which
  took 17 s to import and 0.5 s to start after that.
- Odd text (a byte order mark, CRLF, NUL, huge numbers), banks and presets named like commands,
  closed standard streams, and limits on file size and on open files.

Real power cuts and disks that ignore case still weren't tried.

### Bug 1: a bank that's replaced during a command loses a preset to the other bank

It takes a folder that's moved into the bank's place, as in a restore, or a link to the bank that's
pointed elsewhere, while a command is running. The `strace` only holds the command still for that.

    echo 'cutoff 9001 slew=40' | presets bank save pad
    echo 'resonance 3003 slew=7' | presets gig save pad
    strace -o /dev/null -e inject=newfstatat:delay_exit=2s:when=1 \
      presets bank change pad 'cutoff 2001' &
    sleep 1; mv bank home; mv gig bank; wait
    presets bank load pad

**Right:** a sound with `resonance 3003 slew=7`, whichever bank gets the change, or if it fails.
Nobody touched that control, and README.md says to restore a bank as a whole folder.

**It did:** print `cutoff 2001 slew=40` and `resonance 0`, which is the other bank's sound with the
change. `change` exited with 0 and said nothing, and there's no earlier sound, so the restored `pad`
is gone for good. `home` never got the change.

With `inject=fsync:delay_exit=2s:when=2`, `change` says "the sound is saved" and exits with 1. `load`
then prints `cutoff 0 slew=40` and `resonance 2967`, a mix of the two that nobody saved, and
`startup` reports "edited under the old firmware", though that never ran.

With no injection, I pointed a link at a second bank while `startup` folded edits into 300 presets.
That damaged the second bank in 7 tries of 20, once with exit code 0.

### Bug 2, harmless: a mistaken `save` doesn't take in new names

    echo 'cutoff 9001' | presets bank save pad; presets bank old copy pad x
    echo 'cutof 5' | presets bank save lead
    presets bank startup

**Right:** `x: in step`, as after a mistaken `change`. NOTES.md says that `save` takes in every new
name even if it then fails for a mistaken line, and that no later startup reports those as new.

**It did:** print `x: copied from pad under the old firmware`. Nothing is lost.

### For the owner to decide

Each of these was seen, and follows README.md or NOTES.md, but could hurt a user. In them, `pad` has
`cutoff 9001 slew=40` and a route 9, and `lead` is another preset.

1. **Should presets that trade names be followed?** Swap `pad` and `lead` by three `old rename`s.
   `startup` takes both for edits, so each sound loses its precision and gets the other's hidden
   settings and hidden routes, though no control was touched. `earlier` has each under its former
   name. `old rename pad pad-old` and then `old rename lead pad` mixes `pad` in the same way.
2. **Should a file that isn't permitted hold up new names, as a failing disk does?** After
   `old copy pad keep`, make pad.preset unreadable and run `change lead 'noise 1'`. It exits with 0
   and says nothing, and `keep` has been imported with `cutoff 9030`, no slew and no route 9. One
   passing EPERM in `startup` does the same. If it's keep.pat that's unreadable, `delete pad` goes
   ahead, and then there's nothing left to `inherit` from.
3. **Should a copy of a stale companion name its source?** Kill `change pad 'noise 2001'` before its
   last rename, and run `old copy pad keep`. `startup` says `keep: made under the old firmware` and
   imports it coarse, with no "could be a copy of" to suggest `inherit`.
4. **Should `delete` respect a write-protected preset?** After `chmod 444 bank/pad.*`, `change`
   refuses it, but `delete` removes it for good, without a word about that.
5. **Should `dismiss` keep the bank locked while it prints?** Piping it into a loop that passes each
   "set aside" line to `change` works with 800 listed routes. With 6,400, each waits for the other
   until one is killed.
